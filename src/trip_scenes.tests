// Trips and helpers that the tests of stops, promises and withdrawals share.
import json
import server/scenarios { Reply }
import ./model
import ./samples { bearing, seal }
import ./scene {
  add, add_district, admin, community, deliver, mpale, plan_trip, pump, repair, shop_a, shop_b,
  shop_c, stop_at, tsoka, with_server,
}
import ./trips { Stop }

// ## Setting up

// Tsoka has four bearings and needs two. Stop 1 collects the others, and stop 2 is at Mpale.
pub fn with_trip(steps: fn()) {
  with_server(() => {
    add_district()
    _ = deliver(admin(), tsoka, "1", [(bearing, 4)])
    expect plan_trip([]).int_at("forecast.people_gaining") == 800
    steps()
  })
}

// Mpale's pump becomes one that a single bearing mends, and Tsoka grows to 900 people.
pub fn add_mixed_district() {
  add_district()
  malda = add("/models", scene.named("Malda"))
  _ = add("/models/{malda}/repairs", repair("Handle", [(bearing, 1)]))
  _ = admin().put("/pumps/{mpale}", pump(mpale, malda))
  _ = admin().put("/communities/{tsoka}", community("Tsoka", 900, [(tsoka, 20)]))
}

// Mpale has four pumps near shop A, and Chiwe is near B. `held` is by shop.
pub fn with_seals(chiwe_pumps: Int, held: [(Int, Int)], steps: fn()) {
  with_server(() => {
    scene.add_seals_district(chiwe_pumps: chiwe_pumps)
    for (shop, count) in held { _ = deliver(admin(), shop, "1", [(seal, count)]) }
    steps()
  })
}

// The van has Chiwe's two seals, for stop 3. Stop 1 is to collect the two that top A up at stop 2.
pub fn with_promised_load(steps: fn()) {
  with_seals(chiwe_pumps: 1, held: [(shop_a, 6), (shop_c, 2)], () => {
    trip = plan_trip([(seal, 2)], days: 365)
    expect planned_seals(trip) == [(shop_c, -2), (shop_a, 2), (shop_b, 2)]
    steps()
  })
}

// ## Driving and looking

pub fn moved_at(number: Int, at_most: [(Int, Int)] = []) -> Int {
  stop_at(admin(), number, at_most).int_at("parts.0.moved")
}

// The driver makes the first stop in `order` that the server allows, until none is left.
pub fn drive(take order: List<Stop>) {
  var at = 0
  while not order.is_empty() {
    reply = stop_at(admin(), order[at].number)
    if reply.status() == 409 and reply.text_at("code") == "collect_first" {
      at += 1
      continue
    }

    expect json.decode<Stop>(reply.body).parts.all(part => part.moved == part.planned)
    _ = order.remove(at)
    at = 0
  }
}

// Each stop's shop, and how many it's to leave there. That's negative to collect.
pub fn planned_seals(trip: Reply) -> List<(Int, Int)> {
  json.decode<model.Trip>(trip.body).stops.map(stop => {
    (stop.shop_id, stop.parts[0].planned * if stop.action == :collect { -1 } else { 1 })
  })
}

// The trip, the reports and each shop's stock.
pub fn records() -> List<Text> {
  ["/trips/1", "/reports", "/shops/1/stock", "/shops/2/stock", "/shops/3/stock"].map(
    path => admin().get(path).body
  )
}
