// Shares one part among the shops that are short of it.

pub data LowShelf { shop: Int, held: Int, target: Int } where 0 <= held <= target and target > 0

pub fn LowShelf.short(self) -> Int { @target - @held }

pub fn total_short(shelves: [LowShelf]) -> Int { shelves.sum(shelf => shelf.short()) }

// Shares up to `count` as if one at a time, each to the shop that then has the smallest fraction of
// its target, with ties to the lower id. Returns how many go to each shelf.
pub fn evenly(shelves: [LowShelf], count: Size) -> List<Int> {
  if count >= total_short(shelves) { return shelves.map(shelf => shelf.short()) }

  // There may be millions, so this searches for the highest level that all can be brought up to.
  levels = shelves.map(shelf => shelf.target).max() else panic("some shop is short")
  var reached = 0, too_high = levels
  while too_high - reached > 1 {
    level = (reached + too_high) / 2
    if shelves.sum(shelf => shelf.to_reach(level, levels)) <= count {
      reached = level
    } else {
      too_high = level
    }
  }

  // The levels are so close that no shop needs more than one part to reach the next.
  var shares = shelves.map(shelf => shelf.to_reach(reached, levels))
  raised = List.filled_by(shelves.size, at => LowShelf {
    ..shelves[at],
    held: shelves[at].held + shares[at],
  })

  var order = List.filled_by(shelves.size, at => at)
  order.sort_with((one, other) => raised[one].comes_before(raised[other]))
  for at in order[..count - shares.sum()] { shares[at] += 1 }
  shares
}

// How many more it needs to have `level / levels` of its target.
fn LowShelf.to_reach(self, level: Int, levels: Int) -> Int {
  wanted = @target.mul_div(level, levels, :ceiling) else panic("it's no more than the target")
  max(wanted - @held, 0)
}

fn LowShelf.comes_before(self, other: LowShelf) -> Bool {
  (own, theirs) = (i128(@held) * other.target, i128(other.held) * @target)
  own < theirs or (own == theirs and @shop < other.shop)
}
