// Who has a complete repair nearby, and what the others are missing.
import error
import json { Json }
import server/db { Tx }
import server/http { SignedIn }
import server/verbs { Verbs }
import ./access { Bearer }
import ./api { Named }
import ./network { Community, Repair, has_a_repair, has_every_repair, is_in_reach, stock_within }
import ./places { Pump }
import ./survey { Survey }

pub fn add_routes(edit router: http.Router<Bearer>) {
  router.read("GET /coverage", show_coverage)
  router.query("GET /communities/:id/coverage", show_community)
}

// ## Everywhere

data Overview is Json {
  people: Int = 0,
  people_with_a_repair: Int = 0,
  people_with_every_repair: Int = 0,
  communities_with_no_repair: List<places.Community> = [],  // The largest come first.
}

fn show_coverage(_: SignedIn<Bearer>, request: http.Request) -> Overview {
  (found, named) = db.snapshot(tx => {
    (survey.everywhere(edit tx), tx.all<places.Community>("select * from {access.communities()}"))
  })

  request.compute(() => overview(found, Map.of(named, community => (community.id, community))))
}

fn overview(found: Survey, named: Map<Int, places.Community>) -> Overview {
  require every community in found.network.communities { named.has(community.id) }

  spec communities = found.network.communities
  claim result.people == communities.sum(community => community.people)
  claim result.people_with_a_repair == communities.sum(community => {
    if has_a_repair(found.network, community, found.stock) { community.people } else { 0 }
  })

  claim result.people_with_every_repair == communities.sum(community => {
    if has_every_repair(found.network, community, found.stock) { community.people } else { 0 }
  })

  // Each community with no repair is listed once, and no other is.
  claim is_permutation(
    result.communities_with_no_repair,
    communities
      .filter(community => not has_a_repair(found.network, community, found.stock))
      .map(community => named[community.id]),
  )

  claim every at in 1..result.communities_with_no_repair.size {
    result.communities_with_no_repair[at - 1].people >= result.communities_with_no_repair[at].people
  }

  var totals = Overview {}
  for community in found.network.communities {
    totals.people += community.people
    match found.network.cover(community, found.stock) {
      :no_repair => totals.communities_with_no_repair.push(named[community.id])
      :some_repairs => totals.people_with_a_repair += community.people
      :every_repair => {
        totals.people_with_a_repair += community.people
        totals.people_with_every_repair += community.people
      }
    }
  }

  totals.communities_with_no_repair.sort_by(community => (-community.people, community.id))
  totals
}

// ## One community

data Source is Json { shop_id: Int, minutes: Int, quantity: Int }
data PartView is Json { part_id: Int, needed: Int, missing: Int, shops: List<Source> }
data RepairView is Json { id: Int, name: Text, is_covered: Bool, parts: List<PartView> }
data PumpView is Json { id: Int, name: Text, repairs: List<RepairView> }
data CommunityView is Json { pumps: List<PumpView> }

fn show_community(_: SignedIn<Bearer>, edit tx: Tx, id: Int) -> CommunityView {
  _ = error.found(tx.find<Named>(access.communities(), id))
  found = survey.of_community(edit tx, id)
  community = found.network.communities.first() else return CommunityView { pumps: [] }

  names =
    Map.of(tx.all<Named>("select * from {access.repairs()}"), repair => (repair.id, repair.name))
  in_use = tx.all<Pump>(
    "select * from {access.pumps()} where community_id = {id} and not is_retired order by id"
  )
  pumps = in_use.map(pump => {
    repairs = found.network.repairs
      .filter(repair => repair.model_id == pump.model_id)
      .map(repair => describe(found, community, repair, names[repair.id]))
    PumpView { id: pump.id, name: pump.name, repairs }
  })

  CommunityView { pumps }
}

fn describe(found: Survey, community: Community, repair: Repair, name: Str) -> RepairView {
  spec limit = found.network.travel_limit
  claim result.is_covered
    == (community.models.has(repair.model_id)
      and is_in_reach(limit, community, found.stock, repair))
  claim result.parts.size == repair.parts.size and every at, line in repair.parts {
    result.parts[at].part_id == line.part_id
      and result.parts[at].needed == line.quantity
      and result.parts[at].missing
        == max(line.quantity - stock_within(limit, community, found.stock, line.part_id), 0)
  }

  // A mechanic is never told that a repair is covered while a part of it is missing.
  claim if result.is_covered {
    every part in result.parts { part.missing == 0 }
  }

  parts = repair.parts.map(line => {
    shops = community.minutes_to.map((shop_id, minutes) => {
      Source { shop_id, minutes, quantity: network.on_shelf(found.stock, shop_id, line.part_id) }
    })

    PartView {
      part_id: line.part_id,
      needed: line.quantity,
      missing: max(line.quantity - found.network.nearby(community, found.stock, line.part_id), 0),
      shops: shops.filter(shop => shop.quantity > 0),
    }
  })

  is_covered = found.network.covers(community, found.stock, repair)
  RepairView { id: repair.id, name, is_covered, parts }
}
