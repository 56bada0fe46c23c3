# Notes

## Open questions
SPEC.md is silent on these. Each has the answer that the program gives today.

- **Must one shop hold the whole repair?** No. The parts of all shops within the travel limit are
  added together.
- **How is a fitted part known to be a sold one?** By the shop and its receipt number, which the
  shopkeeper and the mechanic both report. A mistyped number, even 17 for R-17, takes the part twice
  until that report is withdrawn.
- **How far is a mechanic trusted?** Any mechanic's fitting with no sale, with any date, lowers any
  shop's stock at once, even to nothing. The alternative is to wait for the sale.
- **Should a collection begin with a count of the shelf?** It doesn't, and judges what's idle by the
  records. If they say 4, the shelf has 3 and a repair needs 2, it still takes 2, even with an
  `at_most` of 3. Missing parts have to be reported first. The alternative is to ask for a count.
- **Does punctuation between two digits count?** Yes, it separates two numbers, as of a book and its
  page. So 1-23, 12-3 and 123 are three receipts, and "1 234" isn't 1234.
- **What is an idle part?** One that can leave its shelf without any pump losing a repair. How fast
  it sells isn't considered, so a busy shop can be left with parts for just one repair.
- **Who are "the most people"?** First, those with no complete repair nearby. Only then do further
  repairs count, each by the people that it reaches.
- **Does a trip have to be the very best?** It's the best that a limited search finds. That completes
  each repair at one shop, so it can miss a trip that spreads a kit over several. A later placement
  can also make an earlier one needless, as with up to 4% of the parts in made-up districts. The
  alternative is an exact solver, which may not finish for a whole country.
- **What if a report takes more than the shop has on record?** It's refused, and can be sent again
  once the missing delivery is recorded.
- **Does a trip need a driving route?** Only times from communities to shops are known, so a trip
  lists its collections and then its deliveries, and the driver picks the roads.

## Rules that must always hold
1. A pump counts as covered for a repair only when every required part is in stock, in the number
   required, within the travel limit.
2. Moving idle parts never removes a pump's coverage, even while they're in the van, and even if
   the stock has changed since the trip was planned.
3. A part reported as both sold and fitted leaves the stock exactly once. Under a receipt with a sale
   standing, exactly the parts sold have left, whatever fittings are reported or withdrawn, in any
   order and however often.
4. No part appears from nowhere. A shop's stock is what came in less what went out, and is never
   below zero, and a trip delivers only what it loaded or collected.
5. The number of people said to gain from a trip is true if nothing else changes and its stops are
   made in full, in any order that's allowed. It counts nobody twice.
6. A shopkeeper changes no other shop's stock, and never reports a fitting. Only the coordinator
   changes the pumps, the parts lists and the travel times, or plans a trip.
7. A token that has been ended or replaced saves nothing more, even by a request that was on its way.
8. A refused report or withdrawal changes no stock.

## Other rules
- The travel limit starts at 60 minutes, and a shop that's exactly at it is within reach. A shop with
  no travel time is out of reach. All of a community's pumps share its travel times.
- One set of parts covers every pump that can reach it. Nothing is reserved for a pump.
- A community has a repair if any of its pumps in use has one. With no pump in use it isn't counted,
  and a model with no parts lists has no repair.
- Receipt and delivery numbers ignore case, punctuation and leading zeros, so "r 0042" is R-42 and
  "M.G. 7" is MG-7. Punctuation means spaces and `- / . #`, and any other character is refused.
- A shop's number is used for one sale and one delivery, ever, so a new receipt book needs a prefix.
  A fitting is known by its shop, receipt, pump and day.
- The same report again gets its first id and `is_repeat`. With other parts it gets 409, and is
  corrected by withdrawing it first. A delivery can't be withdrawn if that leaves less than nothing.
- A fitting under a standing sale is never refused for lack of stock, and takes nothing, even of a
  part that the sale doesn't list. If that part really left, it stays on record until a sale lists it.
- Withdrawing a sale makes its fittings count again. If that would put any part below zero, it gets
  409 `not_in_stock`, so those fittings have to be withdrawn before the sale can be corrected.
- There's no stock count. A lost part is recorded as a sale, and a found one as a delivery.
- Only a new note can get `left_by_trip`, which includes one that was withdrawn and is sent again. The
  last stop counts however long ago it was, and is the one named if the coming stop matches too.
- One trip is open at a time. Planning it moves and reserves nothing, and its forecast isn't updated.
- A trip uses new stock before idle parts, and places parts only to complete a repair. The rest
  stays in the van. Shops that it only collects from count toward `max_shops`.
- A stop is recorded once, at the shop, before parts are taken. It can't be withdrawn.
- A collection takes only what's still idle, and a delivery leaves only what the van has.
- Stops can be made in any order. But a delivery is refused, and told which collection to make first,
  if it would fall short without it, or would complete a repair with parts that it's to take.
- `at_most` limits what a stop moves, and doesn't correct the records.
- What's in the van when a trip closes goes back to the charity's store, which isn't tracked.
- A list has up to 500 parts, or 100 for a repair, and up to a million of each.
