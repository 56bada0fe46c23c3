// Reads the network and the stock from the database, as they are in one transaction.
import sql { Row }
import server/db { Tx }
import ./access
import ./api { Line }
import ./catalog { Rate }
import ./network { Community, Network, Repair, Stock }
import ./places { Journey, People }

pub data Survey { network: Network, stock: Stock }

pub fn everywhere(edit tx: Tx) -> Survey { load(edit tx, access.communities()) }

pub fn of_community(edit tx: Tx, id: Int) -> Survey {
  load(edit tx, access.communities().where("id = {id}"))
}

// Has every community that the shop's stock could matter to.
pub fn around_shop(edit tx: Tx, id: Int) -> Survey { around_shops(edit tx, [id]) }

pub fn around_shops(edit tx: Tx, ids: [Int]) -> Survey {
  load(edit tx, access.communities().where("""
    id in (select way.community_id from {access.travel_times()} way where way.shop_id = any({ids}))
    """))
}

data Populated is Row { id: Int, people: People, models: List<Int> }  // A model for each pump.
data Shelved is Row { shop_id: Int, part_id: Int, quantity: Size }

// A community with no pump in use is left out, since it has nothing to repair.
fn load(edit tx: Tx, chosen: sql.Rows<access.Communities>) -> Survey {
  travel_limit = places.travel_limit(edit tx)
  populated = tx.all<Populated>("""
    select community.id, people, array_agg(model_id order by model_id) as models
    from {chosen} join {access.pumps()} on pump.community_id = community.id
    where not is_retired group by community.id, people order by community.id
    """)

  // Longer journeys never count, and may be most of the table.
  journeys = tx.all<Journey>("""
    select community_id, shop_id, minutes
    from {access.travel_times()} join {chosen} on community.id = community_id
    where minutes <= {travel_limit} order by community_id, minutes, shop_id
    """)

  var communities = Map.of(populated, found => {
    var models = Map<Int, Size>()
    for model in found.models { models.get_or_insert(model, 0) += 1 }
    (found.id, Community { id: found.id, people: found.people, models, minutes_to: Map() })
  })

  for journey in journeys {
    edit community = communities.get(journey.community_id) else continue
    community.minutes_to[journey.shop_id] = journey.minutes
  }

  shelves =
    tx.all<Shelved>("select * from {access.stock()} where quantity > 0 order by shop_id, part_id")
  Survey {
    network: Network {
      travel_limit,
      repairs: load_repairs(edit tx),
      communities: communities.values(),
    },
    stock: Map.of(shelves, shelf => ((shelf.shop_id, shelf.part_id), shelf.quantity)),
  }
}

data Required is Row { repair_id: Int, model_id: Int, per_100_pumps: Rate, line: Line }

fn load_repairs(edit tx: Tx) -> List<Repair> {
  rows = tx.all<Required>("""
    select repair_id, model_id, per_100_pumps, part_id, quantity
    from {access.repairs()} join {access.repair_parts()} on repair_id = repair.id
    order by repair_id, part_id
    """)

  var repairs = Map<Int, Repair>()
  for Required { repair_id, model_id, per_100_pumps, line } in rows {
    empty = Repair { id: repair_id, model_id, parts: [], per_100_pumps }
    repairs.get_or_insert(repair_id, empty).parts.push(line)
  }

  repairs.values()
}
