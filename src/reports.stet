// Deliveries and sales, which shopkeepers report, and fittings, which mechanics do.
//
// A report is known by the paper that it came from, so one that's sent again, on any day and by
// anyone, changes nothing.
import error
import json { Json }
import sql { Row }
import time { Date }
import server/db { Page, Tx }
import server/http { Created }
import server/row
import server/verbs { Verbs }
import ./access { Bearer, Permit, Person }
import ./api { Line, Named, Paging, SomeLines }
import ./catalog
import ./delivery_notes
import ./places { Pump }
import ./reference { Reference }
import ./shelf { Change, Kind, Shelf }
import ./stock

pub fn add_routes(edit router: http.Router<Bearer>) {
  router.change("POST /shops/:id/deliveries", record_delivery)
  router.change("POST /shops/:id/sales", record_sale)
  router.change("POST /pumps/:id/fittings", record_fitting)
  router.query("GET /reports", list_reports)
  router.query("GET /reports/:id", show_report)
  router.change("DELETE /reports/:id", withdraw)
  router.query("GET /shops/:id/unmatched", list_unmatched)
}

// ## Recording

// What tells one report from another. A receipt has one sale, and a fitting for each pump and day.
data Heading {
  kind: Kind,
  shop_id: Int,
  reference: Reference,
  pump_id: Int? = none,
  fitted_on: Date? = none,
}

data Recorded is Json { id: Int, is_repeat: Bool }

data NewDelivery is Json { note: Reference, parts: SomeLines, is_separate: Bool = false }

fn record_delivery(person: Person, edit tx: Tx, id: Int, new: NewDelivery) -> Created<Recorded> {
  shop = error.found(tx.find<Named>(access.shops(), id))
  record(
    person,
    edit tx,
    Heading { kind: :delivery, shop_id: shop.id, reference: new.note },
    new.parts,
    may_be_from_trip: not new.is_separate,
  )
}

data NewSale is Json { receipt: Reference, parts: SomeLines }

fn record_sale(person: Person, edit tx: Tx, id: Int, new: NewSale) -> Created<Recorded> {
  shop = error.found(tx.find<Named>(access.shops(), id))
  record(
    person,
    edit tx,
    Heading { kind: :sale, shop_id: shop.id, reference: new.receipt },
    new.parts,
  )
}

data NewFitting is Json { shop_id: Int, receipt: Reference, fitted_on: Date, parts: SomeLines }

fn record_fitting(person: Person, edit tx: Tx, id: Int, new: NewFitting) -> Created<Recorded> {
  pump = error.found(tx.find<Pump>(access.pumps(), id))
  places.check_shops(edit tx, [new.shop_id])
  heading = Heading {
    kind: :fitting,
    shop_id: new.shop_id,
    reference: new.receipt,
    pump_id: pump.id,
    fitted_on: new.fitted_on,
  }

  record(person, edit tx, heading, new.parts)
}

data ReportLine is Row { report_id: Int, shop_id: Int, line: Line }

fn record(
  person: Person,
  edit tx: Tx,
  heading: Heading,
  parts: [Line],
  may_be_from_trip: Bool = false,
) -> Created<Recorded> {
  permit = person.permit_to_report(heading.kind, heading.shop_id)
  catalog.check_parts(edit tx, parts)

  if find_earlier(edit tx, permit, heading) is some(id) {
    if lines_of(edit tx, id) != parts.sorted_by(line => line.part_id) {
      fail error.conflict(
        "Report {id} has this number, with other parts.",
        code: "reported_differently",
      )
    }

    return Created(Recorded { id, is_repeat: true })
  }

  if heading.fitted_on is some(date) { check_date(date) }
  if may_be_from_trip {
    delivery_notes.check_not_from_trip(edit tx, permit.shop_id, parts)
  }

  change_stock(edit tx, permit, heading, parts, is_withdrawal: false)

  id = row.required(tx.execute_one<Int>("""
    insert into {access.reports_at(permit)} (kind, shop_id, reference, pump_id, fitted_on, account_id)
    values ({heading.kind}, {heading.shop_id}, {heading.reference}, {heading.pump_id},
      {heading.fitted_on}, {permit.account_id})
    returning id
    """))

  rows = parts.map(line => ReportLine { report_id: id, shop_id: permit.shop_id, line })
  _ = tx.insert_all(access.report_lines_at(permit), rows)
  Created(Recorded { id, is_repeat: false })
}

fn find_earlier(edit tx: Tx, permit: Permit, heading: Heading) -> Int? {
  tx.one<Int>("""
    select id from {access.reports_at(permit)}
    where reference = {heading.reference} and kind = {heading.kind} and not is_withdrawn
      and pump_id is not distinct from {heading.pump_id}
      and fitted_on is not distinct from {heading.fitted_on}
    """)
}

const earliest_fitting = Date { year: 2000, month: 1, day: 1 }

// Tomorrow is allowed, since Malawi's day begins before UTC's.
fn check_date(fitted_on: Date) {
  if fitted_on < earliest_fitting or fitted_on > time.date(Clock.now() + 24h) {
    fail error.with_field(error.bad_request("must be from 2000-01-01 until tomorrow"), "fitted_on")
  }
}

fn lines_of(edit tx: Tx, report_id: Int) -> List<Line> {
  tx.all<Line>(
    "select * from {access.report_lines()} where report_id = {report_id} order by part_id"
  )
}

data Tally is Row { part_id: Int, sold: Size, fitted: Size }

// By part, for each that's sold or fitted under this receipt.
fn tallies_of(edit tx: Tx, permit: Permit, number: Reference) -> Map<Int, Tally> {
  tallies = tx.all<Tally>("""
    select part_id, coalesce(sum(quantity) filter (where kind = 'sale'), 0)::bigint as sold,
      coalesce(sum(quantity) filter (where kind = 'fitting'), 0)::bigint as fitted
    from {access.reports_at(permit)} join {access.report_lines()} on report_id = report.id
    where reference = {number} and kind <> 'delivery' and not is_withdrawn
    group by part_id order by part_id
    """)

  Map.of(tallies, tally => (tally.part_id, tally))
}

// This adds up the stored reports, so call it before storing or withdrawing the one it's for.
fn change_stock(edit tx: Tx, permit: Permit, heading: Heading, parts: [Line], is_withdrawal: Bool) {
  sale = Heading { kind: :sale, shop_id: heading.shop_id, reference: heading.reference }
  has_sale = find_earlier(edit tx, permit, sale) is not none
  tallies = tallies_of(edit tx, permit, heading.reference)

  // A sale decides whether its fittings count, even for the parts that it doesn't list.
  var quantities = Map.of(parts, line => (line.part_id, Size(line.quantity)))
  if heading.kind == :sale {
    for part_id, _ in tallies { _ = quantities.get_or_insert(part_id, 0) }
  }

  var counts = Map<Int, Size>()
  for part_id in quantities.keys().sorted() {
    on_hand = stock.on_hand(edit tx, permit.shop_id, part_id)
    tally = tallies.get(part_id) else Tally { part_id, sold: 0, fitted: 0 }
    before = Shelf { on_hand, sold: if has_sale { tally.sold } else { none }, fitted: tally.fitted }
    change = Change { kind: heading.kind, quantity: quantities[part_id], is_withdrawal }
    after = before.after(change) else fail error.conflict(
      "The shop has only {on_hand} of part {part_id} on record.",
      code: "not_in_stock",
    )

    counts[part_id] = after.on_hand
  }

  stock.set_on_hand(edit tx, permit, counts)
}

// ## Reviewing and correcting

data Report is Json, Row {
  id: Int,
  kind: Kind,
  shop_id: Int,
  reference: Reference,
  pump_id: Int?,
  fitted_on: Date?,
  account_id: Int,
  reported_at: Moment,
  is_withdrawn: Bool,
}

data Filter is http.Query { shop_id: Int? = none, reference: Reference? = none }

fn list_reports(person: Person, edit tx: Tx, filter: Filter, paging: Paging) -> Page<Report> {
  var rows = access.reports_seen_by(person)
  if filter.shop_id is some(shop_id) { rows = rows.where("shop_id = {shop_id}") }
  if filter.reference is some(number) { rows = rows.where("reference = {number}") }
  tx.page<Report>(rows, "id desc", paging.page())
}

data ReportView is Json { report: Report, parts: List<Line> }

fn show_report(person: Person, edit tx: Tx, id: Int) -> ReportView {
  report = error.found(tx.find<Report>(access.reports_seen_by(person), id))
  ReportView { report, parts: lines_of(edit tx, id) }
}

// Undoes a mistaken report. It stays in the list, and its number can be reported again.
fn withdraw(person: Person, edit tx: Tx, id: Int) {
  report = error.found(tx.find<Report>(access.reports_seen_by(person), id))
  permit = person.permit_to_withdraw(report.kind, report.shop_id)
  if report.is_withdrawn { return }

  heading = Heading { kind: report.kind, shop_id: report.shop_id, reference: report.reference }
  parts = lines_of(edit tx, id)
  change_stock(edit tx, permit, heading, parts, is_withdrawal: true)
  tx.must_change("update {access.reports_at(permit)} set is_withdrawn = true where id = {id}")
}

data Unmatched is Json, Row { receipt: Reference, part_id: Int, sold: Size, fitted: Size }

// Lists the receipts under which more was fitted than sold. Each is a sale that's still to be
// reported, or else a mistake in a receipt's number or parts.
fn list_unmatched(person: Person, edit tx: Tx, id: Int, paging: Paging) -> Page<Unmatched> {
  shop = error.found(tx.find<Named>(access.shops(), id))
  permit = person.permit_to_report(:sale, shop.id)
  tallies: sql.Rows<Unmatched> = """
    select reference as receipt, part_id,
      coalesce(sum(quantity) filter (where kind = 'sale'), 0)::bigint as sold,
      coalesce(sum(quantity) filter (where kind = 'fitting'), 0)::bigint as fitted
    from {access.reports_at(permit)} join {access.report_lines()} on report_id = report.id
    where not is_withdrawn group by reference, part_id
    """

  tx.page<Unmatched>(tallies.where("fitted > sold"), "receipt, part_id", paging.page())
}
