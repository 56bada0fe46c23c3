# Notes

## Rules that must always hold
1. A pump counts as covered for a repair only when every required part is in stock, in the number
   required, within the travel limit.
2. Moving idle parts never removes a pump's coverage, even while they're in the van, and even if
   the stock has changed since the trip was planned.
3. A part reported as both sold and fitted leaves the stock exactly once. Under a receipt with a sale
   standing, exactly the parts sold have left, whatever fittings are reported or withdrawn, in any
   order and however often.
4. No part appears from nowhere. A shop's stock is what came in less what went out, and is never
   below zero, and a trip delivers only what it loaded or collected.
5. The number of people said to gain from a trip is true if nothing else changes and its stops are
   made in full, in any order that's allowed. It counts nobody twice.
6. A shopkeeper changes no other shop's stock, and never reports a fitting. Only the coordinator
   changes the pumps, the parts lists and the travel times, or plans a trip.
7. A token that has been ended or replaced saves nothing more, even by a request that was on its way.
8. A refused report changes no stock, and a refused withdrawal changes nothing.
9. A trip with `days` never takes a shop below its target, even if things have changed since it was
   planned.
10. Top-ups never cost a pump a repair that it has or that the trip promises it. A top-up never gets parts
    that the van needs for a promised repair still to be delivered.
11. A trip's `still_short` comes true if nothing else changes and its stops are made in full, in any
    order that's allowed.
12. Withdrawing a stop straight after making it leaves the stock, the van and the trip just as they were
    before it.
13. A stop's parts go back once, however often its withdrawal is sent.
14. The order of a list's lines makes no difference to any report, stop or withdrawal, whatever is sent at
    the same moment.
15. While an open trip has stops made, one of them can be withdrawn, unless a shop no longer has what a
    stop left. `withdraw_first` never names a stop that is in turn waiting for this one.

## Other rules
- The travel limit starts at 60 minutes, and a shop that's exactly at it is within reach. A shop with
  no travel time is out of reach. All of a community's pumps share its travel times.
- The parts of all shops within reach are added together, so no one shop has to hold a whole repair.
- One set of parts covers every pump that can reach it. Nothing is reserved for a pump.
- A community has a repair if any of its pumps in use has one. With no pump in use it isn't counted,
  and a model with no parts lists has no repair.
- A fitting is matched to its sale by the shop and the receipt's number. A mistyped number, even 17
  for R-17, takes the parts twice until the fitting is withdrawn, which that shop's keeper may do.
- A fitting with no sale takes its parts at once, whichever mechanic reports it.
- A new fitting is dated from 2000-01-01 until tomorrow, by UTC, or gets 400. One that's already saved
  stands whatever its date, and can be repeated, until it's withdrawn.
- A new part gets 409 `name_taken` if its name differs from another's only in the case of A to Z, or in
  spaces at its ends. A name is saved as it's sent, and parts that were already alike stay apart.
- Receipt and delivery numbers ignore case, punctuation and leading zeros, so "r 0042" is R-42 and
  "M.G. 7" is MG-7. Punctuation means spaces and `- / . #`, and any other character is refused.
- Punctuation between two digits counts, as between a book and its page. So 1-23, 12-3 and 123 are
  three receipts, and "1 234" isn't 1234.
- A shop's number is used for one sale and one delivery, ever, so a new receipt book needs a prefix.
  A fitting is known by its shop, receipt, pump and day.
- The same report again gets its first id and `is_repeat`. With other parts it gets 409, and is
  corrected by withdrawing it first. A delivery can't be withdrawn if that leaves less than nothing.
- A report that would take more than the shop has on record is refused, and can be sent again once
  the missing delivery is recorded.
- A fitting under a standing sale is never refused for lack of stock, and takes nothing, even of a
  part that the sale doesn't list. If that part really left, it stays on record until a sale lists it.
- Withdrawing a sale makes its fittings count again. If that would put any part below zero, it gets
  409 `not_in_stock`, so those fittings have to be withdrawn before the sale can be corrected.
- There's no stock count. A lost part is recorded as a sale, and a found one as a delivery.
- A note for what a trip leaves gets `left_by_trip` (README.md) only if it's new, as one that was
  withdrawn is. The last stop counts however long ago it was, and is named if the coming one matches too.
- One trip is open at a time. Planning it moves and reserves nothing, and its forecast isn't updated.
- First repairs come first: a trip serves those with no complete repair nearby, and only then do
  further repairs count, each by the people that it reaches.
- A trip is the best that a limited search finds. That completes each repair at one shop, so it can
  miss a trip that spreads a kit over several. A later placement can also make an earlier one
  needless, as with up to 4% of the parts in made-up districts.
- A trip has no driving route. It lists its collections and then its deliveries.
- A trip uses new stock before idle parts. It places parts to complete repairs and then, if it has
  `days`, to top shops up to their targets. The rest stays in the van, and it collects only what it
  plans to leave. Shops that it only collects from or tops up count toward `max_shops`.
- A stop is recorded at the shop, before parts are taken. It's corrected by withdrawing it while its trip
  is open, and then counts as still to be made, for `left_by_trip` too. No record of the mistake is kept.
- Withdrawing a delivery can end the coverage that it gave, and leave its shop below its target.
- A stop is withdrawn whole or not at all. If the shop no longer has all that a delivery left, it gets 409
  `not_in_stock`. If the van no longer has all that a collection took, it gets 409 `not_in_van`.
- A withdrawal gets 409 `withdraw_first`, which names a stop made since, if that one relies on it. A
  collection relies on a delivery without which it would have cost a pump a repair. A delivery relies on
  a stop without which it would have completed a repair with parts that were still to be collected.
  Both are judged by the reports, pumps and travel times as they are now.
- A top-up also relies on a stop without which the van would lack a promised repair's parts.
- A delivery counts as made only once the van could spare its parts. So withdrawing the collection that supplied
  it moves it after the one that now does. That's refused if a stop in between relies on the delivery.
- A part is idle if it can leave its shelf without any pump losing a repair. On a trip with `days` it
  also has to be above its shop's target. One without can leave a busy shop parts for just one repair.
- What's idle goes by the records. If they say 4, the shelf has 3 and a repair needs 2, a collection
  still takes 2, even with an `at_most` of 3. Missing parts have to be reported first.
- A collection takes only what's still idle. A delivery leaves its own promised repairs' parts as far as
  the van has them, even if a later one then goes without. It tops up from what the van has beyond what the
  other deliveries still to be made need for theirs, and so may leave none.
- A promised repair is any that the whole plan brings within reach, first or further. Which parts those need
  is settled at planning, and the rest are top-ups. A trip without `days` has no top-ups.
- Stops can be made in any order. But a delivery is refused, and told which collection to make first,
  if it would fall short without it, or would complete a repair with parts that it's to take.
- `at_most` limits what a stop moves, and doesn't correct the records.
- What's in the van when a trip closes goes back to the charity's store, which isn't tracked.
- A list has up to 500 parts, or 100 for a repair, and up to a million of each.
- A repair's `per_100_pumps` starts at 0, and a change that leaves it out, or sends null, keeps it.
- A community's own shop is its nearest within the travel limit, with ties to the lower id. A shop's
  targets come from its own communities' pumps in use, even where nobody is counted as living.
- `load` and `still_short` are true totals, even past a list's limits. A trip refuses such a load, so
  it has to be split over several.
- Without `max_shops`, loading a part's whole shortfall brings every shop to its target for that part.
  So it does with `max_shops`, if the repairs leave room. With any less, repairs go where they serve the
  most people, which may be a shop with no target, so `still_short` can be more than was left out.
- A scarce part's top-ups go as if one at a time, each to the shop that then has the smallest fraction
  of its target, with ties to the lower id.
- When `max_shops` forces a choice, shops already on the trip come first. Next is the shop that could
  be given the most of what those can't use, then one with idle parts that they lack, then a pair to
  move idle parts between. Any room that's left goes to shops that are due a share of a scarce part.
- A top-up takes idle parts that a promised repair relies on only as far as other top-ups replace them,
  and never from a shop that's being left the same part. So it can pass up a few idle parts.
