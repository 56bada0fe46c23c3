# Pump Spares Within Reach

A charity in Malawi supplies seals, rods and bearings to village shops, so that mechanics can fix
hand pumps quickly. This program is an HTTP service on Postgres that helps it decide where those
parts should go.

Shopkeepers report deliveries and sales, and mechanics report the parts that they fit. From that,
the service knows what each shop has, and finds the communities with no complete repair nearby. It
tells the coordinator what to load for the next restocking trip, plans where to leave it, and says
how many people gain. NOTES.md has the finer rules.

## The words that it uses
- A **repair** is a list of parts for one job on one model of pump.
- A shop is **within reach** of a community if the journey is no longer than the travel limit. A
  repair is **covered** there if the shops within reach have, between them, all of its parts.
- A community with no repair covered gains a **first repair** when one becomes covered. Any other
  that it gains is a **further repair**.
- A community's **own shop** is its nearest within reach.
- A shop's **target** for a part is how many it needs to last a given number of `days`. For each
  repair that its own communities' pumps can need, it expects pumps × `per_100_pumps` × `days` ÷
  36,500 jobs, rounded up and at least one. The target is what all those jobs need.
- A part is **idle** if it can leave its shelf without any pump losing a repair. On a trip with
  `days`, it also has to be above its shop's target.
- A **trip** takes a van with a **load** of new parts to the shops. At each **stop**, the van either
  collects idle parts or delivers some.
- A **promised repair** is one that the trip's whole plan brings within reach, first or further.
- A **top-up** is a delivered part that no promised repair needs, and that brings a shop closer to
  its target. Only a trip with `days` has top-ups.
- A **report** is a delivery note, a sale or a fitting. A mistaken report or stop can be
  **withdrawn**, which undoes it.

## Running it
You need Stet, curl, and Postgres 14 or later. Run this section's commands in one shell, from the top
of the project. These build the program, and serve it at http://127.0.0.1:8080 on a new, empty
database:

    stet build
    export ADMIN_TOKEN=$(openssl rand -hex 16)
    DATA=$(mktemp -d) kit/bin/with-database tmp/main &
    until curl -sf 127.0.0.1:8080/healthz; do sleep 1; done
    api() { curl -s -w '\n' -H "Authorization: Bearer $ADMIN_TOKEN" "127.0.0.1:8080$1" ${2:+--json "$2"}; }

First describe the district. This one has one village, whose pump needs two seals for a repair:

    api /parts '{"name": "U-seal"}'
    api /models '{"name": "Afridev"}'
    api /models/1/repairs '{"name": "New seals", "per_100_pumps": 500, "parts": [{"part_id": 1, "quantity": 2}]}'
    api /shops '{"name": "Mpale Grocery"}'
    api /communities '{"name": "Mpale", "people": 300, "travel_times": [{"shop_id": 1, "minutes": 25}]}'
    api /pumps '{"name": "School borehole", "community_id": 1, "model_id": 1}'

Then plan a trip, record its stop, and close it:

    api /coverage                                            # Mpale has no repair
    api /trips '{"load": [{"part_id": 1, "quantity": 10}]}'  # 300 people gain
    api /trips/1/stops/1 '{}'                                # two seals are delivered
    api /trips/1/close '{}'

The shopkeeper sells a seal, and the mechanic reports fitting it. Both give the same receipt, so the
seal leaves the stock only once:

    api /shops/1/sales '{"receipt": "R-17", "parts": [{"part_id": 1, "quantity": 1}]}'
    api /pumps/1/fittings '{"shop_id": 1, "receipt": "r17", "fitted_on": "2027-01-08", "parts": [{"part_id": 1, "quantity": 1}]}'
    api /shops/1/stock  # one seal is left

To stock each shop until the next trip, ask what to load, and plan with that load and the same
`days`. The last command stops the server.

    api '/needs?days=90'  # the target is 4 seals, so "load" is [{"part_id":1,"quantity":3}]
    api /trips '{"days": 90, "load": [{"part_id": 1, "quantity": 3}]}'  # "still_short" is []
    api /trips/2/stops/1 '{}'                                           # three seals are delivered
    api /trips/2/close '{}'
    kill $!

In production, run the program itself with `DATABASE_URL` and `ADMIN_TOKEN` set, and `HOST`, `PORT`
and `HOSTS` as needed. `ADMIN_TOKEN` signs in the first coordinator, and is ended only by changing it.

## Routes
Every route but `GET /healthz` needs a bearer token. A coordinator may call them all, and the last
column says who else may. `parts`, `load` and `at_most` are lists of `{part_id, quantity}`. A route
that replies with `items` takes `limit`, and `after` with the last page's `next`.

| Route | Body, or what it shows | Also for |
|-|-|-|
| `POST /accounts` | `name`, `role` (`coordinator`, `shopkeeper` or `mechanic`), and a shopkeeper's `shop_id` | |
| `GET /accounts`; `POST`, `DELETE /accounts/:id/token` | Lists accounts; issues or ends a token | |
| `POST /parts`, `/models`, `/shops` | `name` | |
| `POST /models/:id/repairs`; `PUT`, `DELETE /repairs/:id` | `name`, `parts`, optional `per_100_pumps` (jobs a year, 0 to 10,000) | |
| `POST /communities`, `PUT /communities/:id` | `name`, `people`, `travel_times` of `{shop_id, minutes}` | |
| `POST /pumps`, `PUT /pumps/:id` | `name`, `community_id`, `model_id`, optional `is_retired` | |
| `PUT /travel-limit` | `minutes` | |
| `GET /me`, `/parts`, `/models`, `/models/:id`, `/shops`, `/communities`, `/communities/:id`, `/pumps`, `/travel-limit` | What was set above | Everyone |
| `POST /shops/:id/deliveries` | `note` (its number), `parts`, optional `is_separate` | That shop's keeper |
| `POST /shops/:id/sales` | `receipt`, `parts` | That shop's keeper |
| `POST /pumps/:id/fittings` | `shop_id`, `receipt`, `fitted_on`, `parts` | Mechanics |
| `GET /reports`, `/reports/:id` | Those three kinds, filtered by `shop_id` and `reference` | A keeper for their shop, a mechanic for their own |
| `DELETE /reports/:id` | Withdraws a mistaken report | The same, so a keeper can withdraw a fitting |
| `GET /shops/:id/unmatched` | Receipts with more fitted than sold | That shop's keeper |
| `GET /shops/:id/stock` | What's on the shelves | Everyone |
| `GET /coverage` | People covered, and the communities with no repair | Everyone |
| `GET /communities/:id/coverage` | Each pump's repairs, where the parts are and what's missing | Everyone |
| `GET /needs?days=90` | Each shop's targets, stock and shortfall, the `load` to make that up, and `people_with_no_shop` | Everyone |
| `POST /trips` | `load`, optional `max_shops` and `days` (1 to 365). Replies with the stops, who gains and, with `days`, what's `still_short` | |
| `GET /trips`, `/trips/:id` | The forecast, the stops and what's in the van | Everyone |
| `POST /trips/:id/stops/:number` | Optional `at_most`. Replies with how many to take or leave | That shop's keeper |
| `DELETE /trips/:id/stops/:number` | Withdraws a mistaken stop of the open trip | That shop's keeper |
| `POST /trips/:id/close` | Ends or abandons a trip | |

A `PUT` of a pump replaces all of it. So one without `is_retired` puts a retired pump back in use.

### Sending a request again
A report that's sent again changes nothing while the first one stands, and neither does a stop or a
withdrawal. But a repeat can arrive late, after someone has made a correction. It then looks like a
new request, so it brings a withdrawn report back, or withdraws a stop that has been made again.

The `Idempotency-Key` header guards against that. Give each request that changes something a new key,
and send the same key with its retries. For a day, a repeat from the same account changes nothing, and
gets the first reply, or 409 `already_done` if that was over 1 MiB. A different request with that key
gets 409 `key_reused`. After a day, the key is forgotten. A refused request doesn't use its key up, and
`POST /accounts/:id/token` ignores the header.

### Planning a trip
A trip completes repairs first. If it has `days`, it then tops shops up from the rest of its load and
from idle parts, and it never takes a shop below its target. Targets are averages from the rates, so
a shop can still run out. Asking for more `days` than there are between trips gives a margin.

The van can turn out short, as after a sale at a shop that it collects from. Top-ups then go without
before any promised repair does. A delivery that would be cut short gets 409 `collect_first` while a
collection of that part is still to be made.

### Delivery notes for a trip's parts
A stop adds what it leaves to the stock, so it needs no delivery note. A new note gets 409
`left_by_trip` if its parts and quantities are exactly what the last stop to leave anything at that
shop really left, or what the open trip still plans to leave there. If it's a different delivery, send
it with `"is_separate": true`. A note with other parts or quantities isn't caught, nor is one for an
earlier stop, and it adds the parts again until it's withdrawn.

### Withdrawing a stop
Withdrawing a stop puts what it moved back in the van or the shop, and it can then be made again. The
other stops, the forecast and the reports stay as they are. The reply is 204, even if the stop hadn't
been made. A refusal gets 409, and changes nothing:

| Code | Why | What to do |
|-|-|-|
| `trip_closed` | The trip is closed. | |
| `not_in_stock` | The shop no longer has all that the stop left. | Withdraw the sale or fitting that took them, correct the stop, and report it again. |
| `not_in_van` | Some of what the stop collected has been delivered. | Withdraw those deliveries first, starting with the latest. |
| `withdraw_first` | A later stop relies on this one, as when a collection took parts that were only idle thanks to this delivery, or a top-up took parts that the van could only spare thanks to this stop. | Withdraw the stop that it names first. |

Following that advice comes to an end, since a refusal only sends you to a later stop, and nothing but
`not_in_stock` holds the last one back. A delivery counts as later than any collection that it can't have
been made without, as when the one that first supplied it has been withdrawn.

## What is proved, and what is only tested
### Proved
The first column holds for all inputs to these calculations. Each goes by the pumps, travel times,
stock and reports that it's given at that moment. Reading the right ones from the database, and saving
the answer, are only tested.

| What's proved | What's only tested |
|-|-|
| A repair counts as covered exactly when the shops within the travel limit have, between them, enough of every part on its list. | |
| The three totals in `/coverage` are exact, and it lists just the communities with no repair, largest first. A community's page says exactly how many of each part a repair lacks. | The order of ties, and which pumps, repairs and shops that page lists. |
| When a collection is made, what it takes costs no pump a repair. | That it takes all the planned parts that are still idle. The `withdraw_first` check, which guards this rule when a delivery is withdrawn later. |
| A collection takes no part below its shop's target for a given number of days. | That the stop uses its trip's `days`. |
| While the collections still to be made are of idle parts, the check on an early delivery objects exactly when it would make a pump rely on those parts. | Working out the stock that the delivery and collections would leave, and refusing the stop. |
| For each part, the most that a delivery may leave covers its own promised repairs as far as the van has them. It's more only if the van then still has what the other deliveries still to be made need for theirs, and no more than that is held back. | Which of a plan's parts are for promised repairs, counting what's in the van, and that the stop keeps to this number. The `withdraw_first` check, which guards this rule when a stop is withdrawn later. |
| A forecast's two totals and its list are exactly those who gain if the planned moves are made in full, with no community counted twice. Its `still_short` is exactly what the shops would then lack of their targets. The trip's stops have those same moves. | That the plan helps anyone, and that its stops can be made in full. |
| Targets are worked out exactly as described above, and are enough for any one repair in a shop's own communities. The `load` in `/needs` is exactly what the shops lack of them. | The rest of `/needs`, including the figures that it shows for each shop. |
| For each part, withdrawing a stop changes the shop's count by exactly what was moved. It's refused for lack of that part exactly when the shop or the van would go below zero. | Counting what's in the van, the other refusals, and that all of a stop's parts go back together and only once. |
| For each part, a receipt with a sale takes exactly what was sold, after any order of reports and withdrawals, and none of its fittings is refused for lack of stock. With no sale, it takes what was fitted. | Finding a receipt's sale and all of its parts, adding up its reports, and noticing repeats. |
| For each part, a report or its withdrawal is refused for lack of stock exactly when the count would go below zero. Withdrawing a report straight away restores the count. | That a refusal leaves the report's other parts alone. |
| A receipt's number ignores case, leading zeros, which separator is used, and any separator that isn't between two digits. It keeps every letter and every digit from 1 to 9, in order. | That 10 and 100 are different receipts, as are 1-23 and 12-3. |
| The check on roles allows a coordinator any change to a shop's stock. It allows a shopkeeper any at their own shop, except reporting a fitting. It allows a mechanic only to report and withdraw fittings, at any shop. | Signing in, ending a token, that each route makes the right check, and that a mechanic withdraws only their own fittings. |

### Checked as it runs
- Each plan is rehearsed, and isn't saved if it collects a part that a pump's repair relies on, or delivers
  one that's not in the van. If nothing else changes, a plan that passes is proved to cost no pump a
  repair, whichever of its stops are made.
- At each commit, the database checks that every shelf with a report or a finished stop has its stock
  on record, that this equals what those add up to and isn't negative, and that a trip has delivered
  no more than it had.

### Only tested
Besides the table's second column, tests check the following:
- Stock, coverage, needs, stops and forecasts agree with a plain model on random districts, while reports,
  parts lists, pumps, travel times and the limit change between a plan and its stops.
- A delivery note is refused as a trip's just when that model says so.
- A forecast, with its `still_short`, comes true in whatever order the stops are made, withdrawn and made again.
- Withdrawals of stops agree with that model. One straight after its stop leaves no trace, and the parts go
  back once. If nothing else changes, a stop is relied on just if the others couldn't have been made without it.
- On random trips with stops made, withdrawn and made again, every stop can be withdrawn in the end, and none
  that a refusal names is waiting for the refused one. If nothing else changes, no pump loses a repair that it
  had, and no top-up is left with a promised repair's parts.
- Top-ups undo no repair that the trip placed, pass no target, are shared as if one at a time, and keep
  to `max_shops`. Loading a part's whole shortfall fills its targets.
- The order of a list's lines changes neither a refusal nor the order in which shelves are locked.
- The stock stays right when reports, withdrawals and stops come at the same moment, when a report's reply
  is lost, and when a crash cuts off a stop or its withdrawal.
- An `Idempotency-Key` keeps a late repeat from undoing a correction, and lasts a day.
- A fitting's date keeps to its limits, and a part is refused if its name is like another's.
- A shop's reports are hidden from other shops' keepers, and from mechanics who didn't make them.
  Anyone can see the stock change, and a mechanic can learn of a receipt by reporting a fitting under
  its number.
- An earlier build's database opens. Where that corrects the stock, it does so once.

The planner is a search, and isn't certain to find the best trip. In 9,997 of 10,000 small random
districts, it gave a first repair to at least as many people as the best sharing of the new stock.
The tests keep 300 of those. In 2,000 more, a trip to two shops helps someone whenever moving one
shop's idle parts to another would, though not always as many people.

## Limits and measured times
A list has up to 500 parts, or 100 for a repair, and up to a million of each. `max_shops` is from 1 to
100,000.

These are measured times for a first trip, on four cores, with 400 empty shops, 20,000 communities, 40 parts
and 30 repairs (slow/first_trip.sh, where `SIDE` sets how close the shops are):

| Shops in reach of a community | The load from `/needs`, with `days` 90 | 100 of each part |
|-|-|-|
| 2 | 5 s | 1.5 s |
| 18 | 15 s | 11 s |
| 34 | 18 s | 15 s |
| 59 | 28 s | 25 s |
| 98 | 36 s, with 100,000 of each part | 33 s |
| 194 | 84 s, with 100,000 of each part | 64 s |

A plan that takes over two minutes is stopped with 503. No plan from empty shelves took that long, even
with 283 shops in reach. But gathering idle parts is much slower than placing new ones. With 34 shops in
reach, a few of one part at each shop and a load of just 10 of each, planning can get 503. A larger load or
a small `max_shops` leaves less to gather. Dozens of long parts lists can also take too long. With two shops
in reach and stock on the shelves (slow/country.sh), a plan takes 2 to 8 seconds.

At that size, `/needs` and `/coverage` work with 59 shops in reach, though now and then `/coverage` gets 500
for its CPU time. With 76 they get 507 until the travel limit is lowered.

- In a town where 1,500 communities each reach 100 shops (test/crowded.py), a stop takes about a second, and
  is given up to ten. Withdrawing one also takes about a second, with up to 98 later stops to check. It gets
  503 if that check alone takes over three.
- A trip that tops up 500 parts at each of 400 shops takes about 25 seconds to plan and save
  (test/full_van.py with `SHOPS=400`). Withdrawing one of its stops takes under a second.
- A sale whose fittings list 5,000 different parts takes about a second (test/paperwork.py).
- Twenty sales sent at once take about 0.2 seconds, in whatever order they list their parts (test/burst.py).

## Upgrading from an earlier build
This build brings an earlier one's database up to date when it starts. Stop every older copy first,
and don't let one serve beside it. An older copy can get 500 for some reports, knows nothing of a
trip's targets, and doesn't record the order of its stops.

**Receipts.** Earlier builds took "M.G. 7" and "MG7" for two receipts. A migration joins them, and gives
back any part that left twice. If the same report stands under both spellings, startup stops at the step
`join_letters_in_references`. Withdraw one of the two with the earlier build, and start again.

**Fittings.** Earlier builds also took whatever was fitted beyond a receipt's sale. The step
`believe_sales` gives those parts back, and changes no report. No build from before that step will start
afterward.

**An open trip.** A trip that an earlier build planned finishes as it would have then, with each delivery
leaving whatever the van has.

**Its stops.** Those that an earlier build recorded count as made before this build's. Among them, each
delivery counts as made as early as the van had its parts, and otherwise they go by number. Where the real
order was different, `withdraw_first` can name a stop needlessly, or miss one that did rely on the withdrawn
one. A pump can then lack a repair, or the forecast fail, until that stop is withdrawn too.
