// Making a trip's stops, which is when its parts leave and reach the shops' stock, and withdrawing
// those that were made by mistake.
import error
import json { Json }
import server/db { Tx }
import server/http
import server/verbs { Verbs }
import ./access { Bearer, Permit, Person }
import ./api
import ./idle
import ./network { Stock }
import ./reliance { Reliance, Sequel }
import ./stock
import ./survey { Survey }
import ./targets { Days }
import ./trip_line { TripLine }
import ./trips { Stop, Trip }
import ./van { Van }

pub fn add_routes(edit router: http.Router<Bearer>) {
  // A stop checks each community that reaches its shop, and has to do so in its transaction.
  router.with(http.Options { cpu: 10s }, slow => {
    slow.change("POST /trips/:id/stops/:number", make_stop)
    slow.change("DELETE /trips/:id/stops/:number", withdraw_stop)
  })
}

// The most to move. It isn't a count of the shelf, so what's idle still goes by the records.
data Cap is Json { part_id: Int, quantity: Size }
type Caps = List<Cap> where api.are_distinct(it.map(cap => cap.part_id)), "must list each part once"
data Visit is Json { at_most: Caps = [] }

// A stop is made once. A repeat is shown what was moved the first time.
fn make_stop(person: Person, edit tx: Tx, id: Int, number: Int, visit: Visit) -> Stop {
  trip = error.found(tx.find<Trip>(access.trips(), id))
  all_lines = trips.lines_of(edit tx, id)
  var lines = all_lines.filter(line => line.stop == number)
  first = copy error.found(lines.first())
  permit = person.permit_to_make_stop(first.shop_id)
  if first.moved is not none { return trips.as_stop(lines) }
  check_open(trip)

  var wanted = Map.of(lines, line => (line.part_id, line.planned))
  for cap in visit.at_most.sorted_by(each => each.part_id) {
    edit count = wanted.get(cap.part_id)
      else fail error.bad_request("This stop has no part {cap.part_id}.", code: "unknown_part")

    count = min(count, cap.quantity)
  }

  moved = match first.action {
    :collect => collect(edit tx, permit, wanted, trip.days)
    :deliver => unload(edit tx, permit, wanted, lines, all_lines)
  }

  turn = 1 + (all_lines.map(line => line.turn).max() else 0)
  for edit line in lines {
    line.moved = moved[line.part_id]
    tx.must_change("""
      update {access.trip_lines_at(permit)} set moved = {line.moved}, turn = {turn}
      where trip_id = {id} and stop = {number} and part_id = {line.part_id}
      """)
  }

  trips.as_stop(lines)
}

fn check_open(trip: Trip) {
  if not trip.is_open {
    fail error.conflict("This trip is closed.", code: "trip_closed")
  }
}

// The shop can give up all of `taken`, which is by part, and no pump loses a repair.
spec fn can_give_up(found: Survey, shop: Int, taken: Map<Int, Size>) -> Bool {
  any after: Stock {
    is_left_by(found.stock, shop, taken, after)
      and idle.keeps_coverage(found.network, found.stock, after)
  }
}

spec fn is_left_by(before: Stock, shop: Int, taken: Map<Int, Size>, after: Stock) -> Bool {
  every other: Int {
    every part: Int {
      network.on_shelf(before, other, part) - network.on_shelf(after, other, part)
        == if other == shop { taken.get(part) else 0 } else { 0 }
    }
  }
}

// The shop still has its target of each part that's taken.
spec fn keeps_targets(found: Survey, days: Int, shop: Int, taken: Map<Int, Size>) -> Bool {
  every part, count in taken {
    count == 0
      or network.on_shelf(found.stock, shop, part) - count
        >= targets.target(found.network, days, shop, part)
  }
}

// Takes only what's idle now. Since the trip was planned, a sale or a new pump may have made these
// the parts that someone relies on, or that the shop needs for its target.
fn collect(edit tx: Tx, permit: Permit, wanted: Map<Int, Size>, days: Days?) -> Map<Int, Size> {
  claim if succeeds {
    any survey.around_shop(_, shop) returned found {
      shop == permit.shop_id
        and can_give_up(found, shop, result)
        and if days is some(count) { keeps_targets(found, count, shop, result) }
    }
  }

  var around = survey.around_shop(edit tx, permit.shop_id), taken = Map<Int, Size>()
  var counts = Map<Int, Size>()
  kept = targets.for_trip(around.network, days)
  spec start = around
  for part, count in wanted {
    invariant identical(around.network, start.network)
    invariant every done: Int { not (taken.has(done) and _rest.has(done)) }
    invariant is_left_by(start.stock, permit.shop_id, taken, around.stock)
    invariant idle.keeps_coverage(start.network, start.stock, around.stock)
    invariant every done: Int {
      (taken.get(done) else 0) <= targets.excess(kept, start.stock, permit.shop_id, done)
    }

    most = min(count, targets.excess(kept, around.stock, permit.shop_id, part))
    taken[part] = idle.take_from(edit around.stock, around.network, permit.shop_id, part, most)

    // This is read for each part, since Postgres ends a transaction that's silent for 3 seconds.
    counts[part] = stock.on_hand(edit tx, permit.shop_id, part) - taken[part]
  }

  stock.set_on_hand(edit tx, permit, counts)
  taken
}

// Leaves as many as the van can spare. It's refused if making it this early would leave it short,
// or would leave a collection short.
fn unload(
  edit tx: Tx,
  permit: Permit,
  wanted: Map<Int, Size>,
  lines: [TripLine],
  all_lines: [TripLine],
) -> Map<Int, Size> {
  loaded = Van(trips.load_of(edit tx, lines[0].trip_id), all_lines)
  waiting = all_lines.filter(line => line.action == :collect and line.moved is none)
  var left = Map<Int, Size>()
  for line in lines {
    (part, most) = (line.part_id, loaded.can_leave(line))
    if most < wanted[part] and waiting.first_where(other => other.part_id == part) is some(source) {
      fail collect_first(source)
    }

    left[part] = min(wanted[part], most)
  }

  check_still_idle(edit tx, waiting, permit.shop_id, left)
  var counts = copy left
  for part, edit count in counts { count += stock.on_hand(edit tx, permit.shop_id, part) }
  stock.set_on_hand(edit tx, permit, counts)
  left
}

// Fails if leaving these parts at the shop would make a pump rely on any that are `waiting` to be
// collected. They'd have to stay, and the people that they were planned for would go without.
fn check_still_idle(edit tx: Tx, waiting: [TripLine], shop: Int, parts: Map<Int, Size>) {
  if waiting.is_empty() { return }

  around = survey.around_shop(edit tx, shop)
  var delivered = copy around.stock
  for part, count in parts { delivered.get_or_insert((shop, part), 0) += count }

  collected = trip_line.after_collections(delivered, waiting)
  short = idle.find_shortage(around.network, around.stock, delivered, collected) else return
  cause = waiting.first_where(line => line.part_id == short.part and short.shops.has(line.shop_id))
  fail collect_first(cause else panic("only a collection lowers the stock"))
}

fn collect_first(line: TripLine) -> error.Error {
  error.conflict("Collect part {line.part_id} at stop {line.stop} first.", code: "collect_first")
}

// ## Withdrawing

// Puts back what a stop moved, and leaves it still to be made.
fn withdraw_stop(person: Person, edit tx: Tx, id: Int, number: Int) {
  trip = error.found(tx.find<Trip>(access.trips(), id))
  all_lines = trips.lines_of(edit tx, id)
  lines = all_lines.filter(line => line.stop == number)
  first = error.found(lines.first())
  permit = person.permit_to_make_stop(first.shop_id)
  check_open(trip)
  if first.moved is none { return }

  load = trips.load_of(edit tx, id)
  loaded = Van(load, all_lines)
  corrected = Map.of(lines, line => {
    on_hand = stock.on_hand(edit tx, permit.shop_id, line.part_id)
    (line.part_id, shelf_without(line, on_hand, loaded.aboard[line.part_id]))
  })

  if Sequel.of(load, all_lines, number) is some(sequel) { check_not_relied_on(edit tx, sequel) }
  stock.set_on_hand(edit tx, permit, corrected)
  tx.must_change("""
    update {access.trip_lines_at(permit)} set moved = null, turn = 0
    where trip_id = {id} and stop = {number}
    """)
}

// How many of a part the shop has once the line's move is undone. `aboard` is what the van has.
fn shelf_without(line: TripLine, on_hand: Size, aboard: Size) -> Size {
  spec added = if line.action == :deliver { line.moved else 0 } else { -(line.moved else 0) }
  claim if succeeds { result + added == on_hand }

  // It's refused just if the shelf or the van would be left with less than nothing.
  claim fails == (on_hand - added < 0 or aboard + added < 0)

  moved = line.moved else return on_hand
  match line.action {
    :collect if aboard < moved => fail error.conflict(
      "The van has only {aboard} of part {line.part_id}, and this stop took {moved}. The rest have been delivered.",
      code: "not_in_van",
    )
    :deliver if on_hand < moved => fail error.conflict(
      "The shop has only {on_hand} of part {line.part_id} on record, and this stop left {moved}.",
      code: "not_in_stock",
    )
    else => on_hand - line.added_to_shop()
  }
}

fn check_not_relied_on(edit tx: Tx, sequel: Sequel) {
  if sequel.find_van_reliance() is some(later) { fail withdraw_first(later) }

  around = survey.around_shops(edit tx, sequel.shops())
  later = sequel.find_shelf_reliance(around.network, around.stock) else return
  fail withdraw_first(later)
}

fn withdraw_first(later: Reliance) -> error.Error {
  harm: Literal = match later.reason {
    :top_up_has_promised_parts => "a top-up has parts that the van needs for a promised repair"
    :delivery_counts_on_parts_to_collect | :collection_needs_withdrawn_delivery
      | :collection_needs_delayed_delivery =>
        "the trip's collections take parts that a pump needs for a repair"
  }

  error.conflict(
    "Withdraw stop {later.stop} first. With that stop and without this one, {harm}.",
    code: "withdraw_first",
  )
}
