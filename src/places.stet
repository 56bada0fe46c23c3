// The map: shops, communities and their pumps, and how long it takes to travel between them.
import error
import json { Json }
import sql { Row }
import server/db { Page, Tx }
import server/http { Created, SignedIn }
import server/row
import server/verbs { Verbs }
import ./access { Bearer, Coordinator }
import ./api { Added, Name, Named, NewName, Paging }

pub fn add_routes(edit router: http.Router<Bearer>) {
  router.read("GET /shops", list_shops)
  router.change("POST /shops", add_shop)
  router.read("GET /communities", list_communities)
  router.change("POST /communities", add_community)
  router.query("GET /communities/:id", show_community)
  router.change("PUT /communities/:id", replace_community)
  router.read("GET /pumps", list_pumps)
  router.change("POST /pumps", add_pump)
  router.change("PUT /pumps/:id", replace_pump)
  router.query("GET /travel-limit", show_travel_limit)
  router.change("PUT /travel-limit", set_travel_limit)
}

// ## Shops

fn list_shops(_: SignedIn<Bearer>, paging: Paging) -> Page<Named> {
  db.page<Named>(access.shops(), "id", paging.page())
}

fn add_shop(coordinator: Coordinator, edit tx: Tx, new: NewName) -> Created<Added> {
  added = tx.execute_one<Added>("""
    insert into {access.shops_for(coordinator)} (name) values ({new.name})
    on conflict (name) do nothing returning id
    """)

  Created(added else fail error.conflict(code: "name_taken"))
}

// Fails with 400 if one of these, which came in a request's body, isn't a shop.
pub fn check_shops(edit tx: Tx, ids: [Int]) {
  known = Set.of(tx.all<Int>("select id from {access.shops()} where id = any({ids})"))
  if ids.first_where(id => not known.has(id)) is some(id) {
    fail error.bad_request("There is no shop {id}.", code: "unknown_shop")
  }
}

// ## Communities

pub type People = Int where 0 <= it <= 100_000_000
pub type Minutes = Int where 0 <= it <= 100_000

data TravelTime is Json, Row { shop_id: Int, minutes: Minutes }

type TravelTimes = List<TravelTime>
  where api.are_distinct(it.map(time => time.shop_id)), "must list each shop once"

data NewCommunity is Json { name: Name, people: People, travel_times: TravelTimes }
pub data Community is Json, Row { id: Int, name: Text, people: People }
data CommunityView is Json { id: Int, name: Text, people: People, travel_times: List<TravelTime> }

fn list_communities(_: SignedIn<Bearer>, paging: Paging) -> Page<Community> {
  db.page<Community>(access.communities(), "id", paging.page())
}

fn add_community(coordinator: Coordinator, edit tx: Tx, new: NewCommunity) -> Created<Added> {
  added = row.required(tx.execute_one<Added>("""
    insert into {access.communities_for(coordinator)} (name, people)
    values ({new.name}, {new.people}) returning id
    """))

  set_travel_times(coordinator, edit tx, added.id, new.travel_times)
  Created(added)
}

fn show_community(_: SignedIn<Bearer>, edit tx: Tx, id: Int) -> CommunityView {
  found = error.found(tx.find<Community>(access.communities(), id))
  travel_times = tx.all<TravelTime>(
    "select * from {access.travel_times()} where community_id = {id} order by minutes, shop_id"
  )

  CommunityView { id, name: found.name, people: found.people, travel_times }
}

fn replace_community(coordinator: Coordinator, edit tx: Tx, id: Int, new: NewCommunity) {
  tx.must_change("""
    update {access.communities_for(coordinator)} set name = {new.name}, people = {new.people}
    where id = {id}
    """)

  set_travel_times(coordinator, edit tx, id, new.travel_times)
}

pub data Journey is Row { community_id: Int, shop_id: Int, minutes: Minutes }

fn set_travel_times(coordinator: Coordinator, edit tx: Tx, community_id: Int, times: [TravelTime]) {
  check_shops(edit tx, times.map(time => time.shop_id))
  rows = access.travel_times_for(coordinator)
  tx.execute("delete from {rows} where community_id = {community_id}")
  journeys =
    times.map(time => Journey { community_id, shop_id: time.shop_id, minutes: time.minutes })
  _ = tx.insert_all(rows, journeys)
}

// ## Pumps

data NewPump is Json { name: Name, community_id: Int, model_id: Int, is_retired: Bool = false }

pub data Pump is Json, Row {
  id: Int,
  name: Text,
  community_id: Int,
  model_id: Int,
  is_retired: Bool,
}

fn list_pumps(_: SignedIn<Bearer>, paging: Paging) -> Page<Pump> {
  db.page<Pump>(access.pumps(), "id", paging.page())
}

fn check_pump(edit tx: Tx, new: NewPump) {
  if tx.find<Community>(access.communities(), new.community_id) is none {
    fail error.bad_request("There is no community {new.community_id}.", code: "unknown_community")
  }

  if tx.find<Named>(access.models(), new.model_id) is none {
    fail error.bad_request("There is no model {new.model_id}.", code: "unknown_model")
  }
}

fn add_pump(coordinator: Coordinator, edit tx: Tx, new: NewPump) -> Created<Added> {
  check_pump(edit tx, new)
  Created(row.required(tx.execute_one<Added>("""
    insert into {access.pumps_for(coordinator)} (name, community_id, model_id, is_retired)
    values ({new.name}, {new.community_id}, {new.model_id}, {new.is_retired}) returning id
    """)))
}

fn replace_pump(coordinator: Coordinator, edit tx: Tx, id: Int, new: NewPump) {
  check_pump(edit tx, new)
  tx.must_change("""
    update {access.pumps_for(coordinator)}
    set name = {new.name}, community_id = {new.community_id}, model_id = {new.model_id},
      is_retired = {new.is_retired}
    where id = {id}
    """)
}

// ## The travel limit

data Limit is Json { minutes: Minutes }

pub fn travel_limit(edit tx: Tx) -> Minutes {
  row.required(tx.one<Minutes>("select minutes from {access.travel_limit()}"))
}

fn show_travel_limit(_: SignedIn<Bearer>, edit tx: Tx) -> Limit {
  Limit { minutes: travel_limit(edit tx) }
}

fn set_travel_limit(coordinator: Coordinator, edit tx: Tx, new: Limit) {
  tx.must_change("update {access.travel_limit_for(coordinator)} set minutes = {new.minutes}")
}
