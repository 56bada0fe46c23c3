// Chooses a trip's placements. Finding the very best is NP-hard, so this takes the best value at
// each step, and then spends a fixed amount of work on trying other choices.
//
// Choices of equal value go by the district's order:
// - Within a shop, the one whose gap is latest in `Draft.gap_order` comes first.
// - Between shops, finishing a draft takes the earliest in `Draft.shop_ids`, while the other
//   choices are tried from the latest.
// A trial has to do better than the best draft so far to replace it.
import ./draft { Draft, Offer }

// About half a second. It's counted as `Draft.work` and not by the clock, so that the same data
// always gives the same plan.
const work_on_other_choices = 20_000_000

pub fn best_draft(take start: Draft, parts: Set<Int>) -> Draft {
  var settled = Search(start, parts)
  var best = settled.finished()
  var work_left = work_on_other_choices
  loop {
    for choice in settled.choices() {
      if work_left <= 0 { return best.draft }
      var trial = copy settled
      work_left -= trial.draft.work_to_copy()
      if trial.accept(choice.offer) { trial.finish() }
      work_left -= trial.draft.work - settled.draft.work
      if trial.accepted.size > settled.accepted.size and trial.score() > best.score() {
        best = trial
      }
    }

    next = best.accepted.get(settled.accepted.size) else return best.draft
    if not settled.accept(next) { panic("the best draft began with these same offers") }
  }
}

// The gain for each share of the trip's means that's used up. Ties go to a shop that would have to
// be topped up anyway.
type Value = (F64, F64, Int)
type Choice { offer: Offer, value: Value }

// A shop's choices, with the best last. Breaking their ties goes through all of the shop's areas,
// so it waits until one of them is wanted.
type Menu { choices: List<Choice>, are_ties_broken: Bool = false }

type Search {
  draft: Draft,
  supply: Map<Int, Int>,          // By part, at the start.
  menus: Map<Int, Menu> = Map(),  // By shop.
  accepted: List<Offer> = [],
}

fn Search.new(take start: Draft, parts: Set<Int>) -> Search {
  supply = Map.of(parts.keys(), part => (part, start.supply(part)))
  var search = Search { draft: start, supply }
  for shop in search.draft.shop_ids() { search.review(shop) }
  search
}

fn Search.review(edit self, shop: Int) {
  offers = if @draft.may_visit(shop) { @draft.offers_at(shop) } else { [] }
  var choices = offers
    .filter(offer => offer.parts.all(line => line.quantity <= @supply[line.part_id]))
    .map(offer => Choice { offer, value: @value_of(offer) })

  choices.sort_by(choice => choice.value)
  @menus[shop] = Menu { choices }
}

// A scarce part costs more than a plentiful one, and one more shop to visit has a cost too.
fn Search.value_of(self, offer: Offer) -> Value {
  var cost = if @draft.visited.has(offer.shop) { 0.0 } else { 1.0 / F64(@draft.max_shops) }
  for line in offer.parts { cost += F64(line.quantity) / F64(@supply[line.part_id]) }
  (
    F64(offer.gain.first_repairs) / cost,
    F64(offer.gain.repairs) / cost,
    @draft.toward_targets(offer),
  )
}

// Every choice, with the best first.
fn Search.choices(self) -> List<Choice> {
  @menus.keys().flat_map(shop => @break_ties(shop)).sorted_by(choice => choice.value).reversed()
}

// Returns a shop's choices in their full order, with the best last.
fn Search.break_ties(self, shop: Int) -> List<Choice> {
  choices = @menus[shop].choices
  if choices.size < 2 { return choices }

  order = @draft.gap_order(shop)
  choices.sorted_by(choice => (choice.value, order[choice.offer.parts]))
}

fn Search.accept(edit self, offer: Offer) -> Bool {
  affected = @draft.accept(offer) else return false
  @accepted.push(offer)
  for shop in affected { @review(shop) }
  true
}

// Takes the best choice until none is left.
fn Search.finish(edit self) {
  while @pop_best() is some(choice) { _ = @accept(choice.offer) }
}

fn Search.finished(self) -> Search {
  var search = copy self
  search.finish()
  search
}

fn Search.pop_best(edit self) -> Choice? {
  var best: (Int, Value)? = none
  for shop, menu in @menus {
    choice = menu.choices.last() else continue
    if not @draft.may_visit(shop) { continue }
    if best is some((_, value)) and choice.value <= value { continue }
    best = (shop, choice.value)
  }

  (shop, _) = try best
  if not @menus[shop].are_ties_broken {
    @menus[shop] = Menu { choices: @break_ties(shop), are_ties_broken: true }
  }

  @menus[shop].choices.pop()
}

// Of two trips that gain the same, the one with fewer shops and fewer parts to handle is better.
fn Search.score(self) -> (Int, Int, Int, Int) {
  handled = @draft.changes.values().sum(change => change.abs())
  (@draft.gain.first_repairs, @draft.gain.repairs, -@draft.visited.size, -handled)
}
