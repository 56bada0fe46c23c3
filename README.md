# Pump Spares Within Reach

An HTTP service on Postgres that tracks hand pump parts in village shops. It finds the communities
with no complete repair nearby, plans the next restocking trip, including moving idle parts between
shops, and says how many people gain. It also says what to load so that each shop's stock lasts until
the next trip. NOTES.md has the rules.

## Running it
Postgres 14 or later has to be installed. This builds the program, and serves it at
http://127.0.0.1:8080 on a development database:

    export ADMIN_TOKEN=$(openssl rand -hex 16)
    stet build
    kit/bin/with-database tmp/main

In production, set `DATABASE_URL`, and `HOST`, `PORT` and `HOSTS` as needed. `ADMIN_TOKEN` signs in
the first coordinator, and is ended only by changing it. In a shell with the same token:

    api() { curl -s -w '\n' -H "Authorization: Bearer $ADMIN_TOKEN" "127.0.0.1:8080$1" ${2:+--json "$2"}; }
    api /parts '{"name": "U-seal"}'
    api /models '{"name": "Afridev"}'
    api /models/1/repairs '{"name": "New seals", "per_100_pumps": 500, "parts": [{"part_id": 1, "quantity": 2}]}'
    api /shops '{"name": "Mpale Grocery"}'
    api /communities '{"name": "Mpale", "people": 300, "travel_times": [{"shop_id": 1, "minutes": 25}]}'
    api /pumps '{"name": "School borehole", "community_id": 1, "model_id": 1}'
    api /coverage                                            # Mpale has no repair
    api /trips '{"load": [{"part_id": 1, "quantity": 10}]}'  # 300 people gain
    api /trips/1/stops/1 '{}'                                # two seals are delivered
    api /trips/1/close '{}'
    api /shops/1/sales '{"receipt": "R-17", "parts": [{"part_id": 1, "quantity": 1}]}'
    api /pumps/1/fittings '{"shop_id": 1, "receipt": "r17", "fitted_on": "2027-01-08", "parts": [{"part_id": 1, "quantity": 1}]}'
    api /shops/1/stock                                       # one seal is left

To stock each shop until the next trip, ask what to load, and plan with that load and the same `days`:

    api '/needs?days=90'    # the target is 4 seals, so "load" is [{"part_id":1,"quantity":3}]
    api /trips '{"days": 90, "load": [{"part_id": 1, "quantity": 3}]}'  # "still_short" is []
    api /trips/2/stops/1 '{}'                                           # three seals are delivered
    api /trips/2/close '{}'

A community's own shop is its nearest within the travel limit. For each repair that its own
communities' pumps can need, a shop expects pumps × `per_100_pumps` × `days` ÷ 36,500 jobs, rounded up
and at least one. Its target for a part is what all those jobs need. Targets are averages from the
rates, so a shop can still run out. Asking for more `days` than there are between trips gives a margin.

A trip with `days` completes repairs first, and then tops shops up from the rest of its load and from
idle parts. It never takes a shop below its target. Earlier builds know nothing of targets, so don't
let one serve while such a trip is open.

If the van turns out short, as after a sale at a shop that it collects from, top-ups go without before any
promised repair does. A top-up that would be cut short gets 409 `collect_first` while a collection of that
part is still to be made. A trip that an earlier build planned finishes as it would have then, with each
delivery leaving whatever the van has.

Earlier builds took "M.G. 7" and "MG7" for two receipts. A migration joins them, and gives back any
part that left twice. If the same report stands under both spellings, startup stops at the step
`join_letters_in_references`. Withdraw one of the two with the earlier build, and start again.

Earlier builds also took whatever was fitted beyond a receipt's sale. The step `believe_sales` gives
those parts back at startup, and changes no report. Stop every older copy first, since one that's
still serving gets 500 for such reports, and none will start afterward.

## Routes
Each but `GET /healthz` needs a bearer token. A coordinator may call them all, and the last column says who else may.
`parts`, `load` and `at_most` are lists of `{part_id, quantity}`. A list that replies with `items`
takes `limit`, and `after` with the last page's `next`.

| Route | Body, or what it shows | Also for |
|-|-|-|
| `POST /accounts` | `name`, `role` (`coordinator`, `shopkeeper` or `mechanic`), and a shopkeeper's `shop_id` | |
| `GET /accounts`; `POST`, `DELETE /accounts/:id/token` | Lists accounts; issues or ends a token | |
| `POST /parts`, `/models`, `/shops` | `name` | |
| `POST /models/:id/repairs`; `PUT`, `DELETE /repairs/:id` | `name`, `parts`, optional `per_100_pumps` (jobs a year, 0 to 10,000) | |
| `POST /communities`, `PUT /communities/:id` | `name`, `people`, `travel_times` of `{shop_id, minutes}` | |
| `POST /pumps`, `PUT /pumps/:id` | `name`, `community_id`, `model_id`, optional `is_retired` | |
| `PUT /travel-limit` | `minutes` | |
| `GET /me`, `/parts`, `/models`, `/models/:id`, `/shops`, `/communities`, `/communities/:id`, `/pumps`, `/travel-limit` | What was set above | Everyone |
| `POST /shops/:id/deliveries` | `note` (its number), `parts`, optional `is_separate` | That shop's keeper |
| `POST /shops/:id/sales` | `receipt`, `parts` | That shop's keeper |
| `POST /pumps/:id/fittings` | `shop_id`, `receipt`, `fitted_on`, `parts` | Mechanics |
| `GET /reports`, `/reports/:id` | Those three kinds, filtered by `shop_id` and `reference` | A keeper for their shop, a mechanic for their own |
| `DELETE /reports/:id` | Withdraws a mistaken report | The same, so a keeper can withdraw a fitting |
| `GET /shops/:id/unmatched` | Receipts with more fitted than sold | That shop's keeper |
| `GET /shops/:id/stock` | What's on the shelves | Everyone |
| `GET /coverage` | People covered, and the communities with no repair | Everyone |
| `GET /communities/:id/coverage` | Each pump's repairs, where the parts are and what's missing | Everyone |
| `GET /needs?days=90` | Each shop's targets, stock and shortfall, the `load` to make that up, and `people_with_no_shop` | Everyone |
| `POST /trips` | `load`, optional `max_shops` and `days` (1 to 365). Replies with the stops, who gains and, with `days`, what's `still_short` | |
| `GET /trips`, `/trips/:id` | The forecast, the stops and what's in the van | Everyone |
| `POST /trips/:id/stops/:number` | Optional `at_most`. Replies with how many to take or leave | That shop's keeper |
| `DELETE /trips/:id/stops/:number` | Withdraws a mistaken stop of the open trip | That shop's keeper |
| `POST /trips/:id/close` | Ends or abandons a trip | |

A stop adds what it leaves to the stock, so it needs no delivery note. A new note gets 409
`left_by_trip` if its parts and quantities are exactly what the last stop to leave anything at that
shop really left, or what the open trip still plans to leave there. If it's a different delivery, send
it with `"is_separate": true`. A note with other parts or quantities isn't caught, nor is one for an
earlier stop, and it adds the parts again until it's withdrawn.

Withdrawing a stop puts what it moved back in the van or the shop, and it can then be made again. The
other stops, the forecast and the reports stay as they are. A stop that isn't made gets 204 too. A
refusal gets 409, and changes nothing:

| Code | Why | What to do |
|-|-|-|
| `trip_closed` | The trip is closed. | |
| `not_in_stock` | The shop no longer has all that the stop left. | Withdraw the sale or fitting that took them, correct the stop, and report it again. |
| `not_in_van` | Some of what the stop collected has been delivered. | Withdraw those deliveries first, starting with the latest. |
| `withdraw_first` | A later stop relies on this one, as when a collection took parts that were only idle thanks to this delivery, or a top-up took parts that the van could only spare thanks to this stop. | Withdraw the stop that it names first. |

Following that advice comes to an end, since a refusal only sends you to a later stop, and nothing but
`not_in_stock` holds the last one back. A delivery counts as later than any collection that it can't have
been made without, as when the one that first supplied it has been withdrawn.

Earlier builds don't record the order of stops. Theirs count as made before this build's, so don't let both
record a trip's stops. Among them, each delivery counts as made as early as the van had its parts, and
otherwise they go by number. Where the real order was different, `withdraw_first` can name a stop needlessly,
or miss one that did rely on this one. A pump can then lack a repair, or the forecast fail, until that stop
is withdrawn too.

## How sure it is
**Proved,** for all inputs to these calculations. Each goes by the pumps, travel times, stock and reports
that it's given, at that moment. Reading the right ones from the database, and saving the answer, are only
tested.

| What's proved | What's only tested |
|-|-|
| A repair counts as covered exactly when the shops within the travel limit have, between them, enough of every part on its list. | |
| The three totals in `/coverage` are exact, and it lists just the communities with no repair, largest first. A community's page says exactly how many of each part a repair lacks. | The order of ties, and which pumps, repairs and shops that page lists. |
| When a collection is made, what it takes costs no pump a repair. | That it takes all the planned parts that are still idle. The `withdraw_first` check, which guards this rule when a delivery is withdrawn later. |
| A collection takes no part below its shop's target for a given number of days. | That the stop uses its trip's `days`. |
| While the collections still to be made are of idle parts, the check on an early delivery objects exactly when it would make a pump rely on those parts. | Working out the stock that the delivery and collections would leave, and refusing the stop. |
| For each part, the most that a delivery may leave covers its own promised repairs as far as the van has them. It's more only if the van then still has what the other deliveries still to be made need for theirs, and no more than that is held back. | Which of a plan's parts are for promised repairs, counting what's in the van, and that the stop keeps to this number. The `withdraw_first` check, which guards this rule when a stop is withdrawn later. |
| A forecast's two totals and its list are exactly those who gain if the planned moves are made in full, with no community counted twice. Its `still_short` is exactly what the shops would then lack of their targets. The trip's stops have those same moves. | That the plan helps anyone, and that its stops can be made in full. |
| Targets are worked out exactly as described above, and are enough for any one repair in a shop's own communities. The `load` in `/needs` is exactly what the shops lack of them. | The rest of `/needs`, including the figures that it shows for each shop. |
| For each part, withdrawing a stop changes the shop's count by exactly what was moved. It's refused for lack of that part exactly when the shop or the van would go below zero. | Counting what's in the van, the other refusals, and that all of a stop's parts go back together and only once. |
| For each part, a receipt with a sale takes exactly what was sold, after any order of reports and withdrawals, and none of its fittings is refused for lack of stock. With no sale, it takes what was fitted. | Finding a receipt's sale and all of its parts, adding up its reports, and noticing repeats. |
| For each part, a report or its withdrawal is refused for lack of stock exactly when the count would go below zero. Withdrawing a report straight away restores the count. | That a refusal leaves the report's other parts alone. |
| A receipt's number ignores case, leading zeros, which separator is used, and any separator that isn't between two digits. It keeps every letter and every digit from 1 to 9, in order. | That 10 and 100 are different receipts, as are 1-23 and 12-3. |
| The check on roles allows a coordinator any change to a shop's stock. It allows a shopkeeper any at their own shop, except reporting a fitting. It allows a mechanic only to report and withdraw fittings, at any shop. | Signing in, ending a token, that each route makes the right check, and that a mechanic withdraws only their own fittings. |

**Checked as it runs:**
- Each plan is rehearsed, and isn't saved if it collects a part that a pump's repair relies on, or delivers
  one that's not in the van. If nothing else changes, a plan that passes is proved to cost no pump a
  repair, whichever of its stops are made.
- At each commit, the database checks that every shelf with a report or a finished stop has its stock
  on record, that this equals what those add up to and isn't negative, and that a trip has delivered
  no more than it had.

**Only tested,** besides the table's last column:
- Stock, coverage, needs, stops and forecasts agree with a plain model on random districts, while reports,
  parts lists, pumps, travel times and the limit change between a plan and its stops.
- A delivery note is refused as a trip's just when that model says so.
- A forecast, with its `still_short`, comes true in whatever order the stops are made, withdrawn and made again.
- Withdrawals of stops agree with that model. One straight after its stop leaves no trace, and the parts go
  back once. If nothing else changes, a stop is relied on just if the others couldn't have been made without it.
- On random trips with stops made, withdrawn and made again, every stop can be withdrawn in the end, and none
  that a refusal names is waiting for the refused one. If nothing else changes, no pump loses a repair that it
  had, and no top-up is left with a promised repair's parts.
- The order of a list's lines changes neither a refusal nor the order in which shelves are locked. Twenty sales
  sent at once take about 0.2 seconds in any order (test/burst.py).
- The limits on a fitting's date, and which names of parts are alike.
- Top-ups undo no repair that the trip placed, pass no target, are shared as if one at a time, and keep
  to `max_shops`. Loading a part's whole shortfall fills its targets.
- The step `believe_sales` corrects the stock once, and leaves the reports as they are.
- Reports, withdrawals and stops that come at the same moment, reports whose replies are lost, and
  stops and their withdrawals that are cut off by a crash.
- A shop's reports are hidden from other shops' keepers, and from mechanics who didn't make them.
  Anyone can see the stock change, and a mechanic can learn of a receipt by reporting a fitting under
  its number.

The planner is a search, and isn't certain to find the best trip. In 9,997 of 10,000 small random
districts, it gave a first repair to at least as many people as the best sharing of the new stock.
The tests keep 300 of those. In 2,000 more, a trip to two shops helps someone whenever moving one
shop's idle parts to another would, though not always as many people.

These are measured times for a first trip, on four cores, with 400 empty shops, 20,000 communities, 40 parts
and 30 repairs (slow/first_trip.sh, where `SIDE` sets how close the shops are):

| Shops in reach of a community | The load from `/needs`, with `days` 90 | 100 of each part |
|-|-|-|
| 2 | 5 s | 1.5 s |
| 18 | 15 s | 11 s |
| 34 | 18 s | 15 s |
| 59 | 28 s | 25 s |
| 98 | 36 s, with 100,000 of each part | 33 s |
| 194 | 84 s, with 100,000 of each part | 64 s |

A plan that takes over two minutes is stopped with 503. None from empty shelves was, even with 283 shops in
reach. But gathering idle parts is much slower than placing new ones: with 34 in reach, a few of one part at
each shop and a load of just 10 of each, planning can get 503. A larger load or a small `max_shops` leaves less
to gather. Dozens of long parts lists can also take too long. With two shops in reach and stock on the shelves
(slow/country.sh), a plan takes 2 to 8 seconds.

At that size, `/needs` and the overview work with 59 shops in reach, though now and then the overview gets 500
for its CPU time. With 76 they get 507 until the travel limit is lowered.

A stop takes about a second where 1,500 communities each reach
100 shops (test/crowded.py), and is given up to ten. A sale whose fittings list 5,000 different parts
takes about a second (test/paperwork.py). Topping up 500 parts at each of 400 shops takes about 25
seconds to plan and save (test/full_van.py with `SHOPS=400`).

Withdrawing a stop of that trip takes under a second. It takes about a second in that town, with up
to 98 later stops to check. It gets 503 if that check alone takes over three.
