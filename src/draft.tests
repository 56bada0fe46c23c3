import ./samples { bearing, load_of, network_of, parts, rod, seal, stock_of, village }

test "an offer is just what's lacking, and counts everyone that it would serve" {
  district = network_of([village(1, 300, [1]), village(2, 50, [1, 2]), village(3, 7, [2])])
  var draft = Draft(district, stock_of([(2, seal, 1)]), load_of([(seal, 2), (rod, 1)]), 9)
  expect draft.offers_at(1).map(offer => (offer.parts, offer.gain.first_repairs))
    == [(parts([(seal, 2), (rod, 1)]), 350), (parts([(seal, 1), (rod, 1)]), 50)]
}

test "an offer takes from the van first, and then from idle shelves" {
  var draft = Draft(
    network_of([village(1, 300, [1])]),
    stock_of([(2, bearing, 5)]),
    load_of([(bearing, 1)]),
    9,
  )
  offer = draft.offers_at(1)[0]
  expect draft.accept(offer) is not none
  expect draft.changes == Map.of_pairs([((2, bearing), -1), ((1, bearing), 2)])
  expect draft.gain == Gain { first_repairs: 300, repairs: 300 }
}

test "an offer that can't be filled puts back what it took" {
  var draft = Draft(network_of([village(1, 300, [1])]), stock_of([(2, bearing, 1)]), Map(), 9)
  offer = draft.offers_at(1)[0]
  expect draft.accept(offer) is none
  expect draft.supply(bearing) == 1 and draft.visited.is_empty()
  expect draft.changes.all((_, change) => change == 0)
}
