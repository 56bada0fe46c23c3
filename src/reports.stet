// Deliveries and sales, which shopkeepers report, and fittings, which mechanics do.
//
// A report is known by the paper that it came from, so one that's sent again, on any day and by
// anyone, changes nothing.
import error
import json { Json }
import sql { Row }
import time { Date }
import server/db { Page, Tx }
import server/http { Created }
import server/row
import server/verbs { Verbs }
import ./access { Bearer, Permit, Person }
import ./api { Line, Named, Paging, SomeLines }
import ./catalog
import ./delivery_notes
import ./places { Pump }
import ./reference { Reference }
import ./shelf { Change, Kind, Shelf }
import ./stock

pub fn add_routes(edit router: http.Router<Bearer>) {
  router.change("POST /shops/:id/deliveries", record_delivery)
  router.change("POST /shops/:id/sales", record_sale)
  router.change("POST /pumps/:id/fittings", record_fitting)
  router.query("GET /reports", list_reports)
  router.query("GET /reports/:id", show_report)
  router.change("DELETE /reports/:id", withdraw)
  router.query("GET /shops/:id/unmatched", list_unmatched)
}

// ## Recording

// What tells a shop's reports apart. A receipt has one sale, and a fitting for each job.
data Heading { kind: Kind, reference: Reference, job: Job? = none }
  where (kind == :fitting) == (job is not none)

data Job { pump_id: Int, fitted_on: Date }

data Recorded is Json { id: Int, is_repeat: Bool }

data NewDelivery is Json { note: Reference, parts: SomeLines, is_separate: Bool = false }

fn record_delivery(person: Person, edit tx: Tx, id: Int, new: NewDelivery) -> Created<Recorded> {
  shop = error.found(tx.find<Named>(access.shops(), id))
  permit = person.permit_to_report(:delivery, shop.id)
  catalog.check_parts(edit tx, new.parts)

  heading = Heading { kind: :delivery, reference: new.note }
  if find_repeat(edit tx, permit, heading, new.parts) is some(repeat) { return Created(repeat) }
  if not new.is_separate {
    delivery_notes.check_not_from_trip(edit tx, shop.id, new.parts)
  }

  Created(save(edit tx, permit, heading, new.parts))
}

data NewSale is Json { receipt: Reference, parts: SomeLines }

fn record_sale(person: Person, edit tx: Tx, id: Int, new: NewSale) -> Created<Recorded> {
  shop = error.found(tx.find<Named>(access.shops(), id))
  permit = person.permit_to_report(:sale, shop.id)
  catalog.check_parts(edit tx, new.parts)

  heading = Heading { kind: :sale, reference: new.receipt }
  if find_repeat(edit tx, permit, heading, new.parts) is some(repeat) { return Created(repeat) }
  Created(save(edit tx, permit, heading, new.parts))
}

data NewFitting is Json { shop_id: Int, receipt: Reference, fitted_on: Date, parts: SomeLines }

fn record_fitting(person: Person, edit tx: Tx, id: Int, new: NewFitting) -> Created<Recorded> {
  pump = error.found(tx.find<Pump>(access.pumps(), id))
  places.check_shops(edit tx, [new.shop_id])
  permit = person.permit_to_report(:fitting, new.shop_id)
  catalog.check_parts(edit tx, new.parts)

  job = Job { pump_id: pump.id, fitted_on: new.fitted_on }
  heading = Heading { kind: :fitting, reference: new.receipt, job }
  if find_repeat(edit tx, permit, heading, new.parts) is some(repeat) { return Created(repeat) }
  check_date(new.fitted_on)
  Created(save(edit tx, permit, heading, new.parts))
}

// Fails if a report stands under this heading with other parts. Call it before any check that's
// only for new reports, since a repeat is accepted whatever has changed since the first.
fn find_repeat(edit tx: Tx, permit: Permit, heading: Heading, parts: [Line]) -> Recorded? {
  id = try find_standing(edit tx, permit, heading)
  if lines_of(edit tx, id) != parts.sorted_by(line => line.part_id) {
    fail error.conflict(
      "Report {id} has this number, with other parts.",
      code: "reported_differently",
    )
  }

  Recorded { id, is_repeat: true }
}

fn find_standing(edit tx: Tx, permit: Permit, heading: Heading) -> Int? {
  tx.one<Int>("""
    select id from {access.reports_at(permit)}
    where reference = {heading.reference} and kind = {heading.kind} and not is_withdrawn
      and pump_id is not distinct from {heading.job?.pump_id}
      and fitted_on is not distinct from {heading.job?.fitted_on}
    """)
}

data ReportLine is Row { report_id: Int, shop_id: Int, line: Line }

fn save(edit tx: Tx, permit: Permit, heading: Heading, parts: [Line]) -> Recorded {
  change_stock(edit tx, permit, heading.kind, heading.reference, parts, is_withdrawal: false)
  id = row.required(tx.execute_one<Int>("""
    insert into {access.reports_at(permit)} (kind, shop_id, reference, pump_id, fitted_on, account_id)
    values ({heading.kind}, {permit.shop_id}, {heading.reference}, {heading.job?.pump_id},
      {heading.job?.fitted_on}, {permit.account_id})
    returning id
    """))

  rows = parts.map(line => ReportLine { report_id: id, shop_id: permit.shop_id, line })
  _ = tx.insert_all(access.report_lines_at(permit), rows)
  Recorded { id, is_repeat: false }
}

const earliest_fitting = Date { year: 2000, month: 1, day: 1 }

// Tomorrow is allowed, since Malawi's day begins before UTC's.
fn check_date(fitted_on: Date) {
  if fitted_on < earliest_fitting or fitted_on > time.date(Clock.now() + 24h) {
    fail error.with_field(error.bad_request("must be from 2000-01-01 until tomorrow"), "fitted_on")
  }
}

fn lines_of(edit tx: Tx, report_id: Int) -> List<Line> {
  tx.all<Line>(
    "select * from {access.report_lines()} where report_id = {report_id} order by part_id"
  )
}

data Tally is Json, Row { receipt: Reference, part_id: Int, sold: Size, fitted: Size }

// What the shop's standing reports say was sold and fitted, for each receipt and part.
fn tallies_at(permit: Permit) -> sql.Rows<Tally> {
  """
    select reference as receipt, part_id,
      coalesce(sum(quantity) filter (where kind = 'sale'), 0)::bigint as sold,
      coalesce(sum(quantity) filter (where kind = 'fitting'), 0)::bigint as fitted
    from {access.reports_at(permit)} join {access.report_lines()} on report_id = report.id
    where kind <> 'delivery' and not is_withdrawn group by reference, part_id
    """
}

// This adds up the stored reports, so call it before storing or withdrawing the one it's for.
fn change_stock(
  edit tx: Tx,
  permit: Permit,
  kind: Kind,
  number: Reference,
  parts: [Line],
  is_withdrawal: Bool,
) {
  has_sale = find_standing(edit tx, permit, Heading { kind: :sale, reference: number }) is not none
  found = tx.all<Tally>("select * from {tallies_at(permit)} tally where receipt = {number}")
  tallies = Map.of(found, tally => (tally.part_id, (tally.sold, tally.fitted)))

  // A sale decides whether its fittings count, even for the parts that it doesn't list.
  var quantities = Map.of(parts, line => (line.part_id, Size(line.quantity)))
  if kind == :sale {
    for part_id, _ in tallies { _ = quantities.get_or_insert(part_id, 0) }
  }

  var counts = Map<Int, Size>()
  for part_id in quantities.keys().sorted() {
    on_hand = stock.on_hand(edit tx, permit.shop_id, part_id)
    (sold, fitted) = tallies.get(part_id) else (0, 0)
    before = Shelf { on_hand, sold: if has_sale { sold } else { none }, fitted }
    change = Change { kind, quantity: quantities[part_id], is_withdrawal }
    after = before.after(change) else fail error.conflict(
      "The shop has only {on_hand} of part {part_id} on record.",
      code: "not_in_stock",
    )

    counts[part_id] = after.on_hand
  }

  stock.set_on_hand(edit tx, permit, counts)
}

// ## Reviewing and correcting

data Report is Json, Row {
  id: Int,
  kind: Kind,
  shop_id: Int,
  reference: Reference,
  pump_id: Int?,
  fitted_on: Date?,
  account_id: Int,
  reported_at: Moment,
  is_withdrawn: Bool,
}

data Filter is http.Query { shop_id: Int? = none, reference: Reference? = none }

fn list_reports(person: Person, edit tx: Tx, filter: Filter, paging: Paging) -> Page<Report> {
  var rows = access.reports_seen_by(person)
  if filter.shop_id is some(shop_id) { rows = rows.where("shop_id = {shop_id}") }
  if filter.reference is some(number) { rows = rows.where("reference = {number}") }
  tx.page<Report>(rows, "id desc", paging.page())
}

data ReportView is Json { report: Report, parts: List<Line> }

fn show_report(person: Person, edit tx: Tx, id: Int) -> ReportView {
  report = error.found(tx.find<Report>(access.reports_seen_by(person), id))
  ReportView { report, parts: lines_of(edit tx, id) }
}

// Undoes a mistaken report. It stays in the list, and its number can be reported again.
fn withdraw(person: Person, edit tx: Tx, id: Int) {
  report = error.found(tx.find<Report>(access.reports_seen_by(person), id))
  permit = person.permit_to_withdraw(report.kind, report.shop_id)
  if report.is_withdrawn { return }

  parts = lines_of(edit tx, id)
  change_stock(edit tx, permit, report.kind, report.reference, parts, is_withdrawal: true)
  tx.must_change("update {access.reports_at(permit)} set is_withdrawn = true where id = {id}")
}

// Lists the receipts under which more was fitted than sold. Each is a sale that's still to be
// reported, or else a mistake in a receipt's number or parts.
fn list_unmatched(person: Person, edit tx: Tx, id: Int, paging: Paging) -> Page<Tally> {
  shop = error.found(tx.find<Named>(access.shops(), id))
  permit = person.permit_to_report(:sale, shop.id)
  tx.page<Tally>(tallies_at(permit).where("fitted > sold"), "receipt, part_id", paging.page())
}
