import ./brief { Brief }
import ./network { Network, Repair, Stock }
import ./samples { afridev, load_of, network_of, rod, seal, village }

// A repair of one seal and another of one rod, with one of each in the van. So every offer that
// serves as many people has the same value.
fn search_in(take district: Network) -> Search {
  district.repairs = [seal, rod].map(part => {
    Repair { id: part, model_id: afridev, parts: samples.parts([(part, 1)]) }
  })

  load = load_of([(seal, 1), (rod, 1)])
  start = Draft(Brief { district, stock: Stock(), wanted: Stock(), load, max_shops: 9 })
  Search(start, Set.of([seal, rod]))
}

fn shop_and_part(offer: Offer) -> (Int, Int) { (offer.shop, offer.parts[0].part_id) }

test "of equal choices, a draft takes the first shop's, and there the last repair's" {
  search = search_in(network_of([village(1, 300, [5]), village(2, 300, [4])]))

  // The second choice is no tie, since only shop 4 still has a first repair to give.
  expect search.finished().accepted.map(shop_and_part) == [(5, rod), (4, seal)]
}

test "equal choices are tried from the last shop's last repair" {
  search = search_in(network_of([village(1, 300, [5]), village(2, 300, [4])]))
  expect search.choices().map(choice => shop_and_part(choice.offer))
    == [(4, rod), (4, seal), (5, rod), (5, seal)]
}
