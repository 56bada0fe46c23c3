import random
import ./changes { changed }
import ./network { Network, Stock }
import ./samples { bearing, load_of, network_of, parts, rod, seal, stock_of, village }

// It has no targets, and room for every shop.
fn draft_of(district: Network, stock: Stock, load: Map<Int, Size>) -> Draft {
  Draft(Brief { district, stock, wanted: Stock(), load, max_shops: 9 })
}

test "an offer is just what's lacking, and counts everyone that it would serve" {
  district = network_of([village(1, 300, [1]), village(2, 50, [1, 2]), village(3, 7, [2])])
  var draft = draft_of(district, stock_of([(2, seal, 1)]), load_of([(seal, 2), (rod, 1)]))
  expect draft.offers_at(1).map(offer => (offer.parts, offer.gain.first_repairs))
    == [(parts([(seal, 2), (rod, 1)]), 350), (parts([(seal, 1), (rod, 1)]), 50)]
}

test "an offer takes from the van first, and then from idle shelves" {
  var draft = draft_of(
    network_of([village(1, 300, [1])]),
    stock_of([(2, bearing, 5)]),
    load_of([(bearing, 1)]),
  )
  offer = draft.offers_at(1)[0]
  expect draft.accept(offer) is not none
  expect draft.changes == Map.of_pairs([((2, bearing), -1), ((1, bearing), 2)])
  expect draft.gain == Gain { first_repairs: 300, repairs: 300 }
}

test "an offer that can't be filled puts back what it took" {
  var draft = draft_of(network_of([village(1, 300, [1])]), stock_of([(2, bearing, 1)]), Map())
  offer = draft.offers_at(1)[0]
  expect draft.accept(offer) is none
  expect draft.supply(bearing) == 1 and draft.visited.is_empty()
  expect draft.changes.all((_, change) => change == 0)
}

// A plain model of a shop's offers, from the stock alone.
fn plain_offers(district: Network, stock: Stock, shop: Int) -> Map<Gap, Gain> {
  near = district.communities.filter(each => {
    each.people > 0 and each.minutes_to.get(shop) is some(time) and time <= district.travel_limit
  })

  had = samples.covered(district, stock)
  var offers = Map<Gap, Gain>()
  for community in near {
    for repair in district.repairs {
      if not community.models.has(repair.model_id) or had.has((community.id, repair.id)) {
        continue
      }

      var gap = Gap(), after = copy stock
      for line in repair.parts {
        short = line.quantity - district.nearby(community, stock, line.part_id)
        if short <= 0 { continue }
        gap.push(Line { part_id: line.part_id, quantity: short })
        after.get_or_insert((shop, line.part_id), 0) += short
      }

      gained = samples.covered(district, after).difference(had)
      var gain = Gain {}
      for other in near {
        count = gained.count(((id, _)) => id == other.id)
        gain.repairs += count * other.people
        if count > 0 and not had.any(((id, _)) => id == other.id) {
          gain.first_repairs += other.people
        }
      }

      offers[gap] = gain
    }
  }

  offers
}

test "whatever has been placed or collected, the running totals give the offers that the stock does" {
  set_time_limit(2m)
  for seed in 0..1000 {
    var rng = random.new(seed)
    (district, before) = samples.random_district(edit rng, shops: 4)
    load = load_of([seal, rod, bearing].map(part => (part, rng.below(6))))
    var draft = draft_of(district, before, load)
    for _ in 0..8 {
      var offers = List<Offer>()
      for shop in draft.shop_ids() {
        found = draft.offers_at(shop)
        expected = plain_offers(district, changed(before, draft.changes), shop)
          .filter((gap, _) => gap.all(line => draft.may_find(line)))
        expect Map.of(found, offer => (copy offer.parts, offer.gain)) == expected
        offers += found
      }

      _ = draft.accept(rng.choice(offers) else break)
    }
  }
}
