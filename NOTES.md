# Notes

## Open questions
SPEC.md is silent on these. Each has the answer that the program gives today.

- **Must one shop hold the whole repair?** No. The parts of all shops within the travel limit are
  added together.
- **How is a fitted part known to be a sold one?** By the shop and its receipt number, which the
  shopkeeper and the mechanic both report. A mistyped number takes the part twice until that report
  is withdrawn.
- **What is an idle part?** One that can leave its shelf without any pump losing a repair. How fast
  it sells isn't considered, so a busy shop can be left with parts for just one repair.
- **Who are "the most people"?** First, those with no complete repair nearby. Only then do further
  repairs count, each by the people that it reaches.
- **What if a report takes more than the shop has on record?** It's refused, and can be sent again
  once the missing delivery is recorded.
- **Does a trip need a driving route?** Only times from communities to shops are known, so a trip
  lists its collections and then its deliveries, and the driver picks the roads.

## Rules that must always hold
1. A pump counts as covered for a repair only when every required part is in stock, in the number
   required, within the travel limit.
2. Moving idle parts never removes a pump's coverage, even while they're in the van, and even if
   the stock has changed since the trip was planned.
3. A part reported as both sold and fitted leaves the stock exactly once, whichever report comes
   first and however often either is sent.
4. No part appears from nowhere. A shop's stock is what came in less what went out, and is never
   below zero, and a trip delivers only what it loaded or collected.
5. The number of people said to gain from a trip is true if the trip goes as planned, and counts
   nobody twice.
6. A shopkeeper records only their own shop's deliveries and sales, and only the coordinator changes
   the pumps, the parts lists and the travel times, or plans a trip.
