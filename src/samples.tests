// Small networks for tests, with a travel limit of an hour.
import ./api { Line }
import ./network { Community, Network, Repair, Stock }
import ./places { Minutes, People }

pub const seal = 1
pub const rod = 2
pub const bearing = 3

pub const afridev = 1
pub const malda = 2

pub fn parts(counts: [(Int, Int)]) -> List<Line> {
  counts.map(((part_id, quantity)) => Line { part_id, quantity })
}

pub const plunger = Repair { id: 1, model_id: afridev, parts: parts([(seal, 2), (rod, 1)]) }
pub const handle = Repair { id: 2, model_id: afridev, parts: parts([(bearing, 2)]) }
pub const foot_valve = Repair { id: 3, model_id: malda, parts: parts([(seal, 1)]) }

// A community that's half an hour from each of `shops`.
pub fn village(id: Int, people: People, shops: [Int], model: Int = afridev) -> Community {
  Community {
    id,
    people,
    models: Set.of([model]),
    minutes_to: Map.of(shops, shop => (shop, Minutes(30))),
  }
}

pub fn network_of(communities: [Community]) -> Network {
  Network {
    travel_limit: 60,
    repairs: [plunger, handle, foot_valve],
    communities: copy communities,
  }
}

// Each is (shop, part, quantity).
pub fn stock_of(shelves: [(Int, Int, Int)]) -> Stock {
  Map.of(shelves, ((shop, part, quantity)) => ((shop, part), Size(quantity)))
}
