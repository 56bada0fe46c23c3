// Tells a plan's top-ups from the parts that its promised repairs need, so that the top-ups can go
// without if the van turns out short.
import ./changes { Changes, changed }
import ./network { Community, Network, Stock }

// Returns how many of each delivery's parts are top-ups. Every repair that's covered after the trip
// would be covered without any of them, and needs all of the rest.
//
// `placed` has the plan's changes before the top-ups were shared. It isn't the whole answer, since
// a top-up can complete a repair or replace its parts, and a placement can turn out needless.
pub fn find_top_ups(district: Network, stock: Stock, placed: Changes, changes: Changes) -> Changes {
  var slack = Slack(district, changed(stock, changes)), top_ups = Changes()
  deliveries = changes.filter((_, change) => change > 0)

  // The placed parts go last, since they cover the repairs with the fewest.
  for shelf, count in deliveries {
    top_ups[shelf] = slack.give_up(shelf, count - (placed.get(shelf) else 0).clamp(0, count))
  }

  for shelf, count in deliveries {
    top_ups[shelf] += slack.give_up(shelf, count - top_ups[shelf])
  }

  top_ups
}

// What the covered repairs leave unused. Communities are known by their place in the district's
// list.
type Slack {
  near: Map<Int, List<Size>>,  // By shop, the communities that reach it.

  // By part, how many each community could do without. It's none if no covered repair needs any.
  spare: Map<Int, List<Int?>> = Map(),
}

fn Slack.new(district: Network, stock: Stock) -> Slack {
  var slack = Slack { near: district.communities_by_shop() }
  for at, community in district.communities {
    for part, count in spare_near(district, community, stock) {
      edit spare = slack.spare.get_or_insert_by(part, () => district.communities.map(_ => none))
      spare[at] = count
    }
  }

  slack
}

// Has each part that the community's covered repairs need. It adds a part up just once, since a
// town can have a hundred shops and hundreds of repairs.
fn spare_near(district: Network, community: Community, stock: Stock) -> Map<Int, Int> {
  var nearby = Map<Int, Int>(), spare = Map<Int, Int>()
  for repair in district.repairs {
    is_covered = community.models.has(repair.model_id) and repair.parts.all(line => {
      part = line.part_id
      nearby.get_or_insert_by(part, () => district.nearby(community, stock, part)) >= line.quantity
    })

    if not is_covered { continue }
    for line in repair.parts {
      left_over = nearby[line.part_id] - line.quantity
      edit least = spare.get_or_insert(line.part_id, left_over)
      least = min(least, left_over)
    }
  }

  spare
}

// Takes up to `most` off a shelf, as far as no repair needs them, and returns how many that is.
fn Slack.give_up(edit self, shelf: (Int, Int), most: Int) -> Int {
  (shop, part) = shelf
  near = @near.get(shop) else return most
  edit spare = @spare.get(part) else return most

  var count = most
  for at in near {
    if spare[at] is some(unneeded) { count = min(count, unneeded) }
  }

  for at in near {
    if edit spare[at] is some(unneeded) { unneeded -= count }
  }

  count
}
