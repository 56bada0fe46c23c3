// A plain model of a small district. It makes each change both here and on the scene's server, and
// expects the reply that README.md and NOTES.md call for.
import json { Json }
import random { Rng }
import server/test_db
import ./api
import ./needs { Needs }
import ./network { Community, Network, Repair, Stock }
import ./places { Minutes }
import ./plan { Forecast }
import ./samples { afridev, bearing, malda, rod, seal }
import ./scene { add, admin, named }
import ./shelf { Kind }
import ./trip_line { Action }
import ./trips { Stop, StopPart }

const shops = [1, 2, 3, 4]
const all_parts = [seal, rod, bearing]

data Village { people: Int, minutes_to: List<(Int, Int)> }
data Pump { village: Int, model: Int, is_retired: Bool }
data Report { kind: Kind, shop: Int, number: Int, parts: Map<Int, Int> }

// What a stop left at a shop, or is to leave there.
data Drop { trip: Int, stop: Int, parts: Map<Int, Int> }

// Each map's keys are the server's ids.
pub type Model {
  rng: Rng,
  travel_limit: Int = 60,
  repairs: Map<Int, Repair> = Map(),
  villages: Map<Int, Village> = Map(),
  pumps: Map<Int, Pump> = Map(),
  reports: Map<Int, Report> = Map(),
  left_by_trips: Map<(Int, Int), Int> = Map(),  // By (shop, part), less what they collected.
  past_drops: Map<Int, List<Drop>> = Map(),     // By shop.
  coming_drops: Map<Int, Drop> = Map(),         // By shop.
  load: Map<Int, Int> = Map(),
  van: Map<Int, Int> = Map(),
  promised: Map<(Int, Int), Int> = Map(),  // By (stop, part), what a delivery has for repairs.
  made: List<Stop> = [],                   // The open trip's, in the order that they were made.
  last_number: Int = 0,
}

pub fn Model.set_up(seed: u32) -> Model {
  var model = Model { rng: random.new(seed) }
  for shop in shops { _ = add("/shops", named("Shop {shop}")) }
  for part in all_parts { _ = add("/parts", named("Part {part}")) }
  for name in ["Afridev", "Malda"] { _ = add("/models", named(name)) }
  for _ in 0..3 { model.add_repair() }
  for _ in 0..5 { model.add_village() }
  for shop in shops {
    for part in all_parts {
      if model.one_in(3) { model.deliver(shop, part) }
    }
  }

  model
}

pub fn Model.one_in(edit self, count: Int) -> Bool { @rng.below(count) == 0 }

fn Model.pick(edit self, choices: [Int]) -> Int { choices[@rng.below(choices.size)] }

fn Model.new_number(edit self) -> Int {
  @last_number += 1
  @last_number
}

// ## What the server should show

// By (shop, part), worked out from the start. A count is below zero if too much was taken.
fn Model.counts(self) -> Map<(Int, Int), Int> {
  var counts = copy @left_by_trips
  for _, Report { kind, shop, number, parts } in @reports {
    is_sold = @reports.any((_, other) => other.kind == :sale and other.number == number)
    if kind == :fitting and is_sold { continue }

    for part, quantity in parts {
      counts.get_or_insert((shop, part), 0) += if kind == :delivery { quantity } else { -quantity }
    }
  }

  counts
}

fn Model.is_overdrawn(self) -> Bool { @counts().any((_, count) => count < 0) }

fn Model.network(self) -> Network {
  communities = @villages.map((id, village) => Community {
    id,
    people: village.people,
    models: @models_at(id),
    minutes_to: Map.of(village.minutes_to, ((shop, minutes)) => (shop, Minutes(minutes))),
  })

  Network { travel_limit: @travel_limit, repairs: @repairs.values(), communities }
}

fn Model.stock(self) -> Stock {
  Map.of(@counts().entry_list(), entry => (entry.key, Size(entry.value)))
}

// Each (community, repair) that's covered.
pub fn Model.covered(self) -> Set<(Int, Int)> { samples.covered(@network(), @stock()) }

fn Model.models_at(self, village: Int) -> Map<Int, Size> {
  in_use = @pumps.values().filter(pump => pump.village == village and not pump.is_retired)
  Map.of(in_use, pump => (pump.model, Size(in_use.count(other => other.model == pump.model))))
}

pub fn Model.people_in(self, villages: [Int]) -> Int { villages.sum(id => @villages[id].people) }

pub fn villages_of(repairs: Set<(Int, Int)>) -> List<Int> {
  Set.of(repairs.map(((village, _)) => village)).keys().sorted()
}

pub fn Model.check_stock(self) {
  counts = @counts()
  for shop in shops {
    for part in all_parts {
      expect scene.on_hand(shop, part) == (counts.get((shop, part)) else 0)
    }
  }
}

pub fn Model.check_coverage(self) {
  covered = @covered()
  var shown = Set<(Int, Int)>()
  for id, _ in @villages {
    page = json.parse(admin().get("/communities/{id}/coverage").body)
    for pump in page.at("pumps").items() {
      for repair in pump.at("repairs").items() {
        if repair.at("is_covered").bool() { shown.add((id, repair.at("id").int())) }
      }
    }
  }

  expect shown == covered

  with_some = villages_of(covered)
  with_all = with_some.filter(village => @repairs.all((id, repair) => {
    covered.has((village, id)) or not @models_at(village).has(repair.model_id)
  }))

  with_none = @villages.keys().filter(id => not @models_at(id).is_empty() and not with_some.has(id))
  overview = json.parse(admin().get("/coverage").body)
  expect overview.at("people").int() == @people_in(with_some + with_none)
  expect overview.at("people_with_a_repair").int() == @people_in(with_some)
  expect overview.at("people_with_every_repair").int() == @people_in(with_all)
  expect overview.at("communities_with_no_repair").items().map(item => item.at("id").int())
    == with_none.sorted_by(id => -@villages[id].people)
}

pub fn Model.check_needs(self, days: Int) {
  (wanted, stock) = (samples.targets_of(@network(), days), @stock())
  reply = admin().get("/needs?days={days}")
  shown = json.decode<Needs>(reply.body).shops.flat_map(shop => shop.parts.map(part => {
    ((shop.shop_id, part.part_id), Int(part.target), Int(part.in_stock), Int(part.short))
  }))

  expect shown == wanted.keys().sorted().map(shelf => {
    (target, held) = (Int(wanted[shelf]), Int(stock.get(shelf) else 0))
    (shelf, target, held, max(target - held, 0))
  })

  expect reply.json_at("load") == scene.lines(samples.load_for(wanted, stock))
  cut_off = @villages.filter((id, village) => {
    not @models_at(id).is_empty() and village.minutes_to.all(way => way.1 > @travel_limit)
  })

  expect reply.int_at("people_with_no_shop") == @people_in(cut_off.keys())
}

// ## Changes

// Changes something that coverage depends on. A change to stock or a parts list involves `part`.
pub fn Model.change(edit self, part: Int) {
  shop = @pick(shops)
  match @rng.below(12) {
    0 => @deliver(shop, part)
    1 | 2 => @sell_or_fit(shop, part)
    3 => @withdraw(part)
    4 | 5 => @set_travel_limit()
    6 => @add_repair()
    7 => @replace_repair(part)
    8 => @remove_repair()
    9 => @add_village()
    10 => @replace_village()
    else => @replace_pump()
  }
}

fn Model.deliver(edit self, shop: Int, part: Int) {
  parts = Map.of_pairs([(part, 1 + @rng.below(6))])
  @report(Report { kind: :delivery, shop, number: @new_number(), parts })
}

// Sends a delivery note for a stop's parts as they were planned or moved, or one that's a little
// off.
pub fn Model.send_note_like(edit self, stop: Stop) {
  is_as_planned = @one_in(3)
  var parts = Map.of(stop.parts, line => {
    (line.part_id, Int(if is_as_planned { line.planned } else { line.moved else line.planned }))
  })

  if @one_in(3) { parts[@pick(all_parts)] = @rng.below(3) }
  parts.retain((_, quantity) => quantity > 0)
  if parts.is_empty() { return }

  shop = if @one_in(6) { @pick(shops) } else { stop.shop_id }
  @report(Report { kind: :delivery, shop, number: @new_number(), parts }, is_separate: @one_in(6))
}

// Gives a shop enough that some of it is likely to be above its targets.
pub fn Model.overstock(edit self) {
  parts = Map.of(all_parts, part => (part, 1 + @rng.below(20)))
  @report(Report { kind: :delivery, shop: @pick(shops), number: @new_number(), parts })
}

// Empties a shop, so that the next trip has a reason to go back.
pub fn Model.sell_out(edit self, shop: Int) {
  counts = @counts()
  var parts = Map.of(all_parts, part => (part, counts.get((shop, part)) else 0))
  parts.retain((_, quantity) => quantity > 0)
  if not parts.is_empty() {
    @report(Report { kind: :sale, shop, number: @new_number(), parts })
  }
}

fn Model.sell_or_fit(edit self, shop: Int, part: Int) {
  var kinds = [Kind.sale, Kind.fitting]
  @rng.shuffle(edit kinds)
  number = @new_number()
  for kind in kinds[..1 + @rng.below(2)] {
    @report(Report { kind, shop, number, parts: Map.of_pairs([(part, 1 + @rng.below(2))]) })
  }
}

fn Model.report(edit self, report: Report, is_separate: Bool = false) {
  number = "{report.number}"
  var parts = report.parts.map((part, quantity) => (part, quantity))
  @rng.shuffle(edit parts)
  reply = match report.kind {
    :delivery if is_separate => scene.deliver_separately(admin(), report.shop, number, parts)
    :delivery => scene.deliver(admin(), report.shop, number, parts)
    :sale => scene.sell(admin(), report.shop, number, parts)
    :fitting => scene.fit(admin(), 1, report.shop, number, parts)
  }

  if report.kind == :delivery and not is_separate {
    for candidate in [@past_drops.get(report.shop)?.last(), @coming_drops.get(report.shop)] {
      if candidate is some(drop) and drop.parts == report.parts {
        expect reply.status() == 409 and reply.text_at("code") == "left_by_trip"
        expect reply.contains("stop {drop.stop} of trip {drop.trip}")
        return
      }
    }
  }

  var tried = copy self
  tried.reports[0] = report
  expect reply.status() == if tried.is_overdrawn() { 409 } else { 201 }
  if reply.status() == 201 { @reports[reply.int_at("id")] = report }
}

fn Model.withdraw(edit self, part: Int) {
  ids = @reports.keys().filter(id => @reports[id].parts.has(part))
  if ids.is_empty() { return }
  id = @pick(ids)

  var tried = copy self
  _ = tried.reports.swap_remove(id)
  expect admin().delete("/reports/{id}").status() == if tried.is_overdrawn() { 409 } else { 204 }
  if not tried.is_overdrawn() { self = tried }
}

// Travel times are drawn from these too, so that shops are often exactly at the limit.
const times = [30, 60, 61, 120]

fn Model.set_travel_limit(edit self) {
  @travel_limit = @pick(times)
  expect admin().put("/travel-limit", "\{\"minutes\":{@travel_limit}}").status() == 204
}

fn Model.parts_list_with(edit self, part: Int) -> List<(Int, Int)> {
  all_parts.filter(each => each == part or @one_in(4)).map(each => (each, 1 + @rng.below(3)))
}

fn Model.any_model(edit self) -> Int { @pick([afridev, afridev, afridev, malda]) }

const rates = [0, 50, 100, 200]

fn Model.add_repair(edit self) {
  (model_id, parts) = (@any_model(), @parts_list_with(@pick(all_parts)))
  rate = @pick(rates)
  id = add("/models/{model_id}/repairs", scene.rated_repair("Repair {@new_number()}", parts, rate))
  @repairs[id] = Repair { id, model_id, parts: samples.parts(parts), per_100_pumps: rate }
}

fn Model.replace_repair(edit self, part: Int) {
  (id, parts) = (@pick(@repairs.keys()), @parts_list_with(part))
  expect admin().put("/repairs/{id}", scene.repair("Repair {@new_number()}", parts)).status() == 204
  @repairs[id].parts = samples.parts(parts)
}

fn Model.remove_repair(edit self) {
  if @repairs.size == 1 { return }
  id = @pick(@repairs.keys())
  expect admin().delete("/repairs/{id}").status() == 204
  _ = @repairs.swap_remove(id)
}

fn Model.any_village(edit self) -> Village {
  home = @pick(shops)
  others = shops.filter(shop => shop != home and @one_in(2)).map(shop => (shop, @pick(times)))
  Village { people: 50 * @rng.below(8), minutes_to: others + [(home, 30)] }
}

fn Model.add_village(edit self) {
  village = @any_village()
  id = add("/communities", scene.community("Village", village.people, village.minutes_to))
  @villages[id] = village
  for _ in 0..1 + @rng.below(2) {
    model = @any_model()
    @pumps[add("/pumps", scene.pump(id, model))] = Pump { village: id, model, is_retired: false }
  }
}

fn Model.replace_village(edit self) {
  (id, village) = (@pick(@villages.keys()), @any_village())
  body = scene.community("Village", village.people, village.minutes_to)
  expect admin().put("/communities/{id}", body).status() == 204
  @villages[id] = village
}

fn Model.replace_pump(edit self) {
  id = @pick(@pumps.keys())
  pump = Pump { village: @pick(@villages.keys()), model: @any_model(), is_retired: @one_in(2) }
  body = scene.pump(pump.village, pump.model, pump.is_retired)
  expect admin().put("/pumps/{id}", body).status() == 204
  @pumps[id] = pump
}

// ## Trips

pub data Trip is Json { id: Int, days: Int?, forecast: Forecast, stops: List<Stop> }

// The load is small, so that most trips have to collect.
pub fn Model.plan_trip(edit self, days: Int? = none) -> Trip {
  @van = Map.of(all_parts, part => (part, @pick([0, 0, 0, 1, 3])))
  @load = @van
  load = all_parts.filter(part => @van[part] > 0).map(part => (part, @van[part]))
  trip = json.decode<Trip>(scene.plan_trip(load, days).body)
  for stop in trip.stops { @expect_drop(trip, stop) }

  // No reply shows these. restock.tests checks that they're just what the repairs need.
  saved = test_db.rows("""
    select stop, part_id, planned - top_up from trip_line join trip on trip.id = trip_id
    where is_open and action = 'deliver'
    """)

  @promised = Map.of(saved, row => {
    numbers = row.map(text => text?.to_int() else panic("these columns are numbers"))
    ((numbers[0], numbers[1]), numbers[2])
  })

  trip
}

fn Model.expect_drop(edit self, trip: Trip, stop: Stop) {
  if stop.action == :collect { return }
  parts = Map.of(stop.parts, line => (line.part_id, Int(line.planned)))
  @coming_drops[stop.shop_id] = Drop { trip: trip.id, stop: stop.number, parts }
}

pub fn Model.close_trip(edit self, trip: Trip) {
  expect scene.close_trip(trip.id).status() == 200
  @coming_drops.clear()
  @made.clear()
}

// Makes a stop here, one part at a time, and expects the server to move as many. `at_most` is by
// part.
pub fn Model.make_stop(edit self, trip: Trip, stop: Stop, at_most: [(Int, Int)] = []) -> Stop {
  var expected = copy stop, parts = Map<Int, Int>()
  for edit line in expected.parts {
    most = min(line.planned, Map.of_pairs(at_most).get(line.part_id) else line.planned)
    var moved = 0
    while moved < most and @keeps_promises(@made, stop, line.part_id, moved + 1) {
      if not @move_one(stop, line.part_id, trip.days) { break }
      moved += 1
    }

    line.moved = moved
    if moved > 0 { parts[line.part_id] = moved }
  }

  if stop.action == :deliver {
    _ = @coming_drops.swap_remove(stop.shop_id)
    if not parts.is_empty() {
      drop = Drop { trip: trip.id, stop: stop.number, parts }
      @past_drops.get_or_insert(stop.shop_id, []).push(drop)
    }
  }

  made = json.decode<Stop>(scene.stop_at(admin(), stop.number, at_most, trip.id).body)
  expect made == expected
  @made.push(made)
  made
}

// What the van has of a part after these stops.
fn Model.aboard(self, made: [Stop], part: Int) -> Int {
  @load[part] - made.sum(stop => {
    stop.parts.sum(line => if line.part_id == part { added_by(stop, line) } else { 0 })
  })
}

// Whether a stop that follows those `made` can move `count` of a part, and top nothing up with what
// another is to leave for a repair.
fn Model.keeps_promises(self, made: [Stop], stop: Stop, part: Int, count: Int) -> Bool {
  own = @promised.get((stop.number, part)) else return true
  others = @promised.filter((key, _) => {
    key.1 == part and key.0 != stop.number and made.all(done => done.number != key.0)
  })

  count <= own or @aboard(made, part) - count >= others.values().sum()
}

// Returns false if there's none to move, if a pump would lose a repair by it, or if the shop needs
// it for its target.
fn Model.move_one(edit self, stop: Stop, part: Int, days: Int?) -> Bool {
  if stop.action == :collect and days is some(count) {
    target = network.on_shelf(samples.targets_of(@network(), count), stop.shop_id, part)
    if network.on_shelf(@stock(), stop.shop_id, part) <= target { return false }
  }

  to_shop = if stop.action == :deliver { 1 } else { -1 }
  var tried = copy self
  tried.left_by_trips.get_or_insert((stop.shop_id, part), 0) += to_shop
  tried.van[part] -= to_shop
  if tried.van[part] < 0 or tried.is_overdrawn() { return false }
  if not tried.covered().has_all(@covered()) { return false }
  self = tried
  true
}

// ## Withdrawing stops

pub fn Model.has_made(self, stop: Stop) -> Bool { @made.any(made => made.number == stop.number) }

pub fn Model.withdraw_stop(edit self, trip: Trip, number: Int) {
  reply = scene.withdraw_at(admin(), number, trip.id)
  var tried = copy self
  if tried.undo_stop(trip, number) is some(code) {
    expect reply.status() == 409 and reply.text_at("code") == code
  } else {
    expect reply.status() == 204
    self = tried
  }

  shown = admin().get("/trips/{trip.id}")
  expect json.decode<Trip>(shown.body).stops == trip.stops.map(
    stop => copy (@made.first_where(made => made.number == stop.number) else stop)
  )

  aboard = json.decode<List<api.Line>>(shown.json_at("in_van"))
  expect aboard.map(line => (line.part_id, Int(line.quantity))).sorted()
    == all_parts.filter(part => @van[part] > 0).map(part => (part, @van[part]))
}

// Returns the code that the server should refuse it with, if any.
fn Model.undo_stop(edit self, trip: Trip, number: Int) -> Text? {
  before = copy self
  stop = @made.remove(try @made.find_where(made => made.number == number))
  for line in stop.parts {
    @left_by_trips.get_or_insert((stop.shop_id, line.part_id), 0) -= added_by(stop, line)
    @van[line.part_id] += added_by(stop, line)
  }

  @past_drops.get_or_insert(stop.shop_id, [])
    .retain(drop => (drop.trip, drop.stop) != (trip.id, number))
  @expect_drop(trip, stop)

  if @is_overdrawn() { return "not_in_stock" }
  if @van.any((_, count) => count < 0) { return "not_in_van" }
  if @in_order().size < @made.size { return "withdraw_first" }
  order = before.in_order()
  at = try order.find_where(made => made.number == number)
  had = before.faults(trip, order[at + 1..])
  harmless = @faults(trip, order[at + 1..])
    .filter(fault => { stop.action == :collect and fault.action == :collect })

  caused = @faults(trip, @in_order()[at..]).filter(fault => not (had + harmless).has(fault))
  if caused.is_empty() { none } else { "withdraw_first" }
}

// The stops that have been made, with each put off until the van could have made it.
fn Model.in_order(self) -> List<Stop> {
  var order = List<Stop>()
  while @made.first_where(stop => not order.has(stop) and @could_follow(order, stop))
      is some(next) {
    order.push(copy next)
  }

  order
}

fn Model.could_follow(self, earlier: [Stop], stop: Stop) -> Bool {
  stop.parts.all(line => {
    count = added_by(stop, line)
    count <= @aboard(earlier, line.part_id) and @keeps_promises(earlier, stop, line.part_id, count)
  })
}

fn added_by(stop: Stop, line: StopPart) -> Int {
  (line.moved else 0) * if stop.action == :deliver { 1 } else { -1 }
}

data Fault { stop: Int, action: Action, village: Int, repair: Int }

// Goes back through the latest stops, and lists the repairs that a collection ended, or that a
// delivery completed with parts that were still to be collected.
fn Model.faults(self, trip: Trip, latest: [Stop]) -> List<Fault> {
  var stock = @stock(), found = List<Fault>()
  var waiting = trip.stops.filter(stop => not @has_made(stop))
  for stop in reverse latest {
    var left = copy stock
    for other in waiting.filter(each => each.action == :collect) {
      for line in other.parts { lower(edit left, other.shop_id, line.part_id, line.planned) }
    }

    after = samples.covered(@network(), stock)
    for line in stop.parts {
      lower(edit stock, stop.shop_id, line.part_id, added_by(stop, line))
    }

    before = samples.covered(@network(), stock)
    repairs = match stop.action {
      :collect => before.difference(after)
      :deliver => after.difference(before).difference(samples.covered(@network(), left))
    }

    for (village, repair) in repairs {
      found.push(Fault { stop: stop.number, action: stop.action, village, repair })
    }

    waiting.push(stop)
  }

  found
}

fn lower(edit stock: Stock, shop: Int, part: Int, count: Int) {
  stock[(shop, part)] = max(network.on_shelf(stock, shop, part) - count, 0)
}
