import random { Rng }
import ./api { Line }
import ./samples { bearing, covered, network_of, rod, seal, stock_of, village }

const plenty = samples.parts([(seal, 99), (rod, 99), (bearing, 99)])

// A stop at the shop with its own number, which added bearings or, if that's negative, took them.
fn made(stop: Int, added: Int, turn: Size) -> TripLine {
  action: Action = if added < 0 { :collect } else { :deliver }
  planned = Size(added.abs())
  TripLine {
    trip_id: 1,
    stop,
    shop_id: stop,
    action,
    part_id: bearing,
    planned,
    moved: planned,
    turn,
  }
}

// One village reaches shops 1 to 3, and needs two bearings. `held` is what each shop has now.
fn reliance_on(withdrawn: Int, load: [Line], lines: [TripLine], held: [Int]) -> Reliance? {
  stock = stock_of(List.filled_by(3, at => (at + 1, bearing, held[at])))
  district = network_of([village(1, 300, [1, 2, 3])])
  sequel = try Sequel.of(load, lines, withdrawn)
  sequel.find_van_reliance() else sequel.find_shelf_reliance(district, stock)
}

fn reliant(lines: [TripLine], held: [Int], withdrawn: Int) -> Int? {
  reliance_on(withdrawn, plenty, lines, held)?.stop
}

test "a top-up relies on the collection that lets the van keep a promise" {
  (top_up, promised) =
    (TripLine { ..made(2, 2, turn: 2), top_up: 2 }, as_unmade(made(3, 2, turn: 0)))
  lines = [made(1, -2, turn: 1), top_up, promised]
  expect reliance_on(1, samples.parts([(bearing, 2)]), lines, held: [2, 2, 0])
    == Reliance { stop: 2, reason: :top_up_has_promised_parts }
}

test "a delivery relies on the collection of parts that it would have made a repair with" {
  expect reliance_on(1, plenty, [made(1, -1, turn: 1), made(2, 1, turn: 2)], held: [0, 1, 0])
    == Reliance { stop: 2, reason: :delivery_counts_on_parts_to_collect }
}

test "a collection relies on the delivery that replaced its parts" {
  expect reliance_on(2, plenty, [made(1, -2, turn: 2), made(2, 2, turn: 1)], held: [0, 2, 0])
    == Reliance { stop: 1, reason: :collection_needs_withdrawn_delivery }
}

test "a collection relies on the one that supplied such a delivery, if the van had no others" {
  lines = [made(1, -2, turn: 3), made(2, 2, turn: 2), made(4, -2, turn: 1)]
  expect reliance_on(4, [], lines, held: [0, 2, 0])
    == Reliance { stop: 1, reason: :collection_needs_delayed_delivery }
  expect reliance_on(4, plenty, lines, held: [0, 2, 0]) is none
}

test "of two deliveries that back a collection up, either can be withdrawn, but not both" {
  lines = [made(1, -2, turn: 3), made(2, 2, turn: 1), made(3, 2, turn: 2)]
  expect reliant(lines, held: [0, 2, 2], withdrawn: each(2, 3)) is none
  expect reliant(lines[..2], held: [0, 2, 0], withdrawn: 2) == 1
}

test "a delivery that came after a collection doesn't back it up, sold or not" {
  lines = [made(1, -2, turn: 2), made(2, 2, turn: 1), made(3, 2, turn: 3)]
  expect reliant(lines, held: [0, 2, each(0, 2)], withdrawn: 2) == 1
}

test "a collection by an earlier build may have come after that build's deliveries, and no others" {
  expect reliant([made(1, -2, turn: 0), made(2, 2, turn: 0)], held: [0, 2, 0], withdrawn: 2) == 1
  expect reliant([made(1, -2, turn: 0), made(2, 2, turn: 0)], held: [2, 2, 0], withdrawn: 2) is none
  expect reliant([made(1, -2, turn: 0), made(2, 2, turn: 1)], held: [0, 2, 0], withdrawn: 2) is none
}

test "a collection relies on no other collection, nor on a delivery that makes no difference" {
  expect reliant([made(1, -1, turn: 1), made(2, -1, turn: 2)], held: [0, 0, 0], withdrawn: 1)
    is none
  expect reliant([made(1, -2, turn: 2), made(2, 1, turn: 1)], held: [0, 1, 0], withdrawn: 2) is none
}

// ## A plain model of a trip

type Tour {
  district: Network,
  stock: Stock,
  lines: List<TripLine>,
  load: List<Line> = plenty,
  order: List<Int> = [],
  turns: Size = 0,
}

// Its stops are arbitrary, as they are once the stock has changed since the planning.
fn Tour.random(edit rng: Rng) -> Tour {
  (district, stock) = samples.random_district(edit rng, shops: 4)
  var lines = List<TripLine>()
  for shop_id in 1..=4 {
    for part_id in [seal, rod, bearing] {
      if rng.below(2) == 0 { continue }
      held = on_shelf(stock, shop_id, part_id)
      (stop, action) = if held > 0 {
        (shop_id, Action.collect)
      } else {
        (4 + shop_id, Action.deliver)
      }

      planned = 1 + rng.below(if held > 0 { held } else { 2 })
      lines.push(TripLine { trip_id: 1, stop, shop_id, action, part_id, planned })
    }
  }

  Tour { district, stock, lines: lines.sorted_by(line => line.stop) }
}

fn Tour.covered(self) -> Set<(Int, Int)> { covered(@district, @stock) }

// The repairs that are covered without the parts that are still to be collected.
fn Tour.secure(self) -> Set<(Int, Int)> {
  var left = copy @stock
  for line in @lines {
    if line.action == :collect and line.moved is none {
      left[(line.shop_id, line.part_id)] -= line.planned
    }
  }

  covered(@district, left)
}

fn Tour.aboard(self, part: Int) -> Int {
  loaded = @load.sum(line => if line.part_id == part { line.quantity } else { 0 })
  loaded + @moved(:collect, part) - @moved(:deliver, part)
}

fn Tour.moved(self, action: Action, part: Int) -> Int {
  @lines.sum(line => if line.action == action and line.part_id == part {
    line.moved else 0
  } else {
    0
  })
}

fn Tour.is_overdrawn(self) -> Bool { [seal, rod, bearing].any(part => @aboard(part) < 0) }

// Only a haul has top-ups, and its one part is the bearing.
fn Tour.breaks_a_promise(self) -> Bool {
  deliveries = @lines.filter(line => line.action == :deliver)
  owed = deliveries.sum(line => if line.moved is none { line.planned - line.top_up } else { 0 })
  deliveries.any(line => line.moved is not none and line.top_up > 0) and @aboard(bearing) < owed
}

// Makes these stops in full. It's none if one would cost a repair, or would have to wait.
fn Tour.after(self, order: [Int]) -> Tour? {
  var tour = copy self
  for stop in order {
    had = tour.covered()
    tour.order.push(stop)
    tour.turns += 1
    for edit line in tour.lines {
      if line.stop != stop { continue }
      (line.moved, line.turn) = (line.planned, tour.turns)
      tour.stock.get_or_insert((line.shop_id, line.part_id), 0) += if line.action == :collect {
        -line.planned
      } else {
        line.planned
      }
    }

    if tour.is_overdrawn() or tour.breaks_a_promise() { return none }
    has = tour.covered()
    if not has.has_all(had) or not tour.secure().has_all(has.difference(had)) { return none }
  }

  tour
}

fn Tour.reliant(self, stop: Int) -> Int? {
  sequel = try Sequel.of(@load, @lines, stop)
  (sequel.find_van_reliance() else sequel.find_shelf_reliance(@district, @stock))?.stop
}

test "a stop can be withdrawn just if the others could have been made without it" {
  set_time_limit(2m)
  var refusals = Map<(Bool, Bool), Int>()
  for seed in 0..20_000 {
    var rng = random.new(seed)
    start = Tour.random(edit rng)
    var stops = Set.of(start.lines.map(line => line.stop)).keys(), tour = copy start
    rng.shuffle(edit stops)
    for stop in stops { tour = tour.after([stop]) else continue }

    for stop in tour.order {
      later = tour.reliant(stop)
      expect (later is none) == (start.after(tour.order.filter(other => other != stop)) is not none)
      if later is some(number) {
        expect tour.order.find(number) is some(at) and tour.order[..at].has(stop)
        refusals.increment((stop > 4, number > 4))
      }
    }
  }

  // Each pair of actions came up, apart from a collection that relies on another.
  expect refusals.size == 3 and refusals.all((_, count) => count >= 20)
}

// ## Trips whose van has little to spare

// Stops 1 to 3 collect bearings at the shops with those numbers, and stops 4 to 6 leave them.
fn Tour.haul(edit rng: Rng) -> Tour {
  villages = List.filled_by(3, at => {
    village(at + 1, 100, [1, 2, 3, 4, 5, 6].filter(_ => rng.below(3) == 0))
  })

  var stock = Stock()
  has_days = rng.below(2) == 0
  lines = List.filled_by(6, at => {
    count = 1 + rng.below(2)
    if at < 3 { stock[(at + 1, bearing)] = count + rng.below(3) }
    top_up = if at >= 3 and has_days { rng.below(count + 1) } else { 0 }
    TripLine { ..made(at + 1, if at < 3 { -count } else { count }, turn: 0), moved: none, top_up }
  })

  load = if rng.below(2) == 0 { [] } else { samples.parts([(bearing, 1 + rng.below(2))]) }
  Tour { district: network_of(villages), stock, lines, load }
}

fn Tour.undone(self, stop: Int) -> Tour {
  var tour = copy self
  tour.order.retain(other => other != stop)
  edit line = tour.lines[stop - 1]
  tour.stock[(stop, bearing)] += if line.action == :collect { line.planned } else { -line.planned }
  (line.moved, line.turn) = (none, 0)
  tour
}

// It's none if the withdrawal is refused.
fn Tour.without(self, stop: Int) -> Tour? {
  rest = @undone(stop)
  if rest.is_overdrawn() or @reliant(stop) is not none { none } else { rest }
}

// Whether some withdrawals that leave the stop `kept` alone end with this one's.
fn Tour.can_reach(self, stop: Int, kept: Int = 0) -> Bool {
  @order.any(next => {
    next != kept and @without(next) is some(rest) and (next == stop or rest.can_reach(stop, kept))
  })
}

// Makes a stop or withdraws it, if that's allowed.
fn Tour.step(edit self, edit rng: Rng) {
  stop = 1 + rng.below(6)
  self = (if @order.has(stop) { @without(stop) } else { @after([stop]) }) else return
}

test "whatever has happened, the advice of refusals comes to an end" {
  set_time_limit(3m)
  var refusals = 0
  for seed in 0..10_000 {
    var rng = random.new(seed), tour = Tour.haul(edit rng)
    for _ in 0..rng.below(30) { tour.step(edit rng) }
    for shop in 1..=3 {
      tour.stock[(shop, bearing)] = rng.below(tour.stock[(shop, bearing)] + 1)
    }

    // An earlier build made the first few.
    for stop in tour.order.first_items(rng.below(2) * rng.below(7)) {
      tour.lines[stop - 1].turn = 0
    }

    for stop in tour.order {
      expect tour.can_reach(stop)
      if tour.undone(stop).is_overdrawn() { continue }
      named = tour.reliant(stop) else continue
      expect tour.can_reach(named, kept: stop)
      refusals += 1
    }
  }

  expect refusals >= 200
}

// A circle mustn't be broken at a pump's expense.
test "making and withdrawing stops costs no pump a repair that it had, and breaks no promise" {
  set_time_limit(3m)
  for seed in 0..10_000 {
    var rng = random.new(seed), tour = Tour.haul(edit rng)
    had = tour.covered()
    for _ in 0..60 {
      tour.step(edit rng)
      expect tour.covered().has_all(had) and not tour.breaks_a_promise()
    }
  }
}
