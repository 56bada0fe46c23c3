# Notes

README.md explains the words that are used here.

## Rules that must always hold
1. A pump counts as covered for a repair only when every required part is in stock, in the number
   required, within the travel limit.
2. Moving idle parts never removes a pump's coverage, even while they're in the van, and a trip with
   `days` never takes a shop below its target. Both hold even if things have changed since the planning.
3. A part reported as both sold and fitted leaves the stock exactly once. Under a receipt with a sale
   standing, exactly the parts sold have left, whatever fittings are reported or withdrawn, in any
   order and however often.
4. No part appears from nowhere. A shop's stock is what came in less what went out, and is never
   below zero, and a trip delivers only what it loaded or collected.
5. A trip's forecast, of who gains and what's `still_short`, comes true if nothing else changes and its
   stops are made in full, in any order that's allowed. It counts nobody twice.
6. Top-ups never cost a pump a repair that it has or that the trip promises it. A top-up never gets parts
   that the van needs for a promised repair still to be delivered.
7. A shopkeeper changes no other shop's stock, and never reports a fitting. Only the coordinator
   changes the pumps, the parts lists and the travel times, or plans a trip.
8. A token that has been ended or replaced saves nothing more, even by a request that was on its way.
9. A refused report changes no stock, and a refused withdrawal changes nothing.
10. The order of a list's lines makes no difference to any report, stop or withdrawal, whatever is sent at
    the same moment.
11. A stop's parts go back once, however often its withdrawal is sent. Withdrawing it straight after
    making it leaves the stock, the van and the trip just as they were before it.
12. While an open trip has stops made, one of them can be withdrawn, unless a shop no longer has what a
    stop left. `withdraw_first` never names a stop that is in turn waiting for this one.

## Other rules

### The district
- The travel limit starts at 60 minutes. A shop with no travel time is out of reach, and all of a
  community's pumps share its travel times.
- One set of parts covers every pump that can reach it. Nothing is reserved for a pump.
- A community has a repair if any of its pumps in use has one. With no pump in use it isn't counted,
  and a model with no parts lists has no repair.
- Of two shops that are equally near, a community's own is the one with the lower id. Targets count its
  pumps in use, even where nobody is counted as living.
- A repair's `per_100_pumps` starts at 0, and a change that leaves it out, or sends null, keeps it.
- A new part gets 409 `name_taken` if its name differs from another's only in the case of A to Z, or in
  spaces at its ends. A name is saved as it's sent, and parts that were already alike stay apart. The
  names of shops and models clash only if they're exactly the same.

### Reports
- Receipt and delivery numbers ignore case, punctuation and leading zeros, so "r 0042" is R-42 and
  "M.G. 7" is MG-7. But punctuation between two digits counts, so 1-23, 12-3 and 123 are three receipts,
  and "1 234" isn't 1234. Punctuation means spaces and `- / . #`, and any other character is refused.
- A shop's number is used for one sale and one delivery, ever, so a new receipt book needs a prefix.
  A fitting is known by its shop, receipt, pump and day.
- The same report again gets its first id and `is_repeat`. With other parts it gets 409, and is
  corrected by withdrawing it first.
- Only a new report is checked for its date or for `left_by_trip`, so one that stands can always be repeated.
  One that was withdrawn counts as new.
- A new fitting is dated from 2000-01-01 until tomorrow, by UTC, or gets 400.
- For `left_by_trip`, a shop's last stop counts however long ago it was, and is named if the coming one
  matches too.
- A fitting is matched to its sale by the shop and the receipt's number. With no sale it takes its parts at
  once, whichever mechanic reports it. So a mistyped number, even 17 for R-17, takes the parts twice until
  the fitting is withdrawn.
- A fitting under a standing sale is never refused for lack of stock, and takes nothing, even of a
  part that the sale doesn't list. If that part really left, it stays on record until a sale lists it.
- A report or its withdrawal gets 409 `not_in_stock` if it would leave less than nothing on record. The report
  can be sent again once the missing delivery is recorded. Withdrawing a sale makes its fittings count again,
  so those may have to be withdrawn first.
- There's no stock count. A lost part is recorded as a sale, and a found one as a delivery.

### Planning
- One trip is open at a time. Planning it moves and reserves nothing, and its forecast isn't updated.
- A trip has no driving route. It lists its collections and then its deliveries.
- First repairs come first. Only then do further repairs count, each by the people that it reaches.
- The search completes each repair at one shop, so it can miss a trip that spreads a kit over several. A later
  placement can also make an earlier one needless, as with up to 4% of the parts in made-up districts.
- A trip uses new stock before idle parts, and collects only what it plans to leave. The rest of its load
  stays in the van, and goes back to the charity's store, which isn't tracked, when the trip closes.
- A trip without `days` knows no targets, so it can leave a busy shop parts for just one repair.
- `load` and `still_short` are true totals, even past a list's limits. A trip refuses such a load, so
  it has to be split over several.
- Loading a part's whole shortfall brings every shop to its target for that part, unless the repairs leave no
  room within `max_shops`. With any less, repairs go where they serve the most people, which may be a shop
  with no target, so `still_short` can be more than was left out.
- A scarce part's top-ups go as if one at a time, each to the shop that then has the smallest fraction
  of its target, with ties to the lower id.
- Shops that a trip only collects from or tops up count toward `max_shops`. When that forces a choice, shops
  already on the trip come first. Next is the shop that could be given the most of what those can't use, then
  one with idle parts that they lack, then a pair to move idle parts between. Any room that's left goes to
  shops that are due a share of a scarce part.
- A top-up takes idle parts that a promised repair relies on only as far as other top-ups replace them,
  and never from a shop that's being left the same part. So it can pass up a few idle parts.

### Stops
- A stop is recorded at the shop, before parts are taken.
- Stops can be made in any order. But a delivery also gets `collect_first`, which names the collection, if it
  would complete a repair with parts that are still to be collected.
- A collection takes only what's still idle, by the records. `at_most` limits what a stop moves, and doesn't
  correct them. If they say 4, the shelf has 3 and a repair needs 2, a collection still takes 2, even with an
  `at_most` of 3. Missing parts have to be reported first.
- Which of a delivery's parts are for promised repairs is settled at planning. It leaves those as far as the
  van has them, even if a later delivery then goes without. It tops up from what the van has beyond what the
  other deliveries still to be made need for theirs, and so may leave none.
- A stop is withdrawn whole or not at all. It then counts as still to be made, for `left_by_trip` too, and
  no record of the mistake is kept. Withdrawing a delivery can end the coverage that it gave, and leave its
  shop below its target.
- For `withdraw_first`, a later stop relies on the withdrawn one in four cases. All go by the reports, pumps
  and travel times as they are now.
  - Without it, a top-up would have parts that the van needs for a promised repair.
  - Without it, a delivery would have completed a repair with parts that were still to be collected.
  - It's a delivery, without which a collection would have cost a pump a repair.
  - It's a collection that supplied such a delivery. A delivery counts as made only once the van could spare
    its parts, so that one would move to after the collection that relies on it.
