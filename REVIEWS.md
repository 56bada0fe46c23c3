# Reviews

## 2027-01-08, at 311c01f
Three bugs were found, and each is a request that's wrongly refused. None loses or makes up a part.

### What was tried
All of it was on the built program, with Postgres.
- About 3,400 random districts against a separate model, with stops made, limited, withdrawn and made
  again in any order, with and without sales. Stock, the van, coverage, targets and forecasts held.
- Strangers and other roles, odd names, dates, numbers and `at_most`, paging, and repeats.
- Up to 40 callers making and withdrawing stops at once, and a kill and restart in the middle of that.
- An open trip from the real build before the ticket (f5170e7).
- 400 shops with 20,000 communities, the largest load, crowded towns, and 4,000 reports at one shop.

### Bugs
In 1 and 2 there's one repair, which needs 2 seals and has `per_100_pumps` 100.

**1. After the upgrade, a trip that was made in its listed order can have no stop that can be withdrawn.**
- Input: Mpale (300 people, 4 pumps) is 20 minutes from A, and 40 from B and C. Chiwe (500 people, 2
  pumps) is 20 from B, and 40 from A and C. C has 1 seal. On the build before the ticket, plan a trip with
  1 seal and `days` 365. Stop 1 collects 1 at C, stop 2 leaves 1 at A, and stop 3 leaves 1 at B. Make 1, 2
  and 3. Start today's build, and send `DELETE /trips/1/stops/3`.
- Right answer: 204, with B empty and 1 seal in the van. It's the last stop made and nothing has changed
  since, so rule 12 applies, and the ticket's case 7 says that an older database's stops can be withdrawn.
  That's the answer if today's build makes the same stops.
- What it did: stops 3 and 2 each get 409 `withdraw_first`, "Withdraw stop 1 first". Stop 1 gets 409
  `not_in_van`, for which README.md says to withdraw the deliveries first. README.md warns that older
  stops are checked in either order, but not that each remedy can lead back to the other.

**2. Today's build alone can also leave two stops that each have to be withdrawn before the other.**
- Input: Mpale (300 people) is 20 minutes from B and 40 from C. Chiwe (500) is 20 from C, and a third
  village (200) is 20 from D. Each has one pump. A has 2 seals, and B has 4. Plan a trip with an empty
  load. Stops 1 and 2 collect 2 each at A and B, and stops 3 and 4 leave 2 each at C and D. Make 1, 3 and
  2, in that order, and withdraw 1, which gets 204. A sells 2 seals, and B sells 1. Withdraw 3, and then 2.
- Right answer: both can be withdrawn, in some order, as README.md's remedies promise. C still has both
  seals. They'd end up at B, which would have 3, so Mpale would keep its repair.
- What it did: stop 3 gets 409 `withdraw_first`, "Withdraw stop 2 first", though stop 2 was harmless
  without it when it was made. Stop 2 gets 409 `not_in_van`. Making stop 1 again moves nothing, and both
  are still refused.

**3. In a very crowded town, an early delivery gets 503 well within its ten seconds.**
- Input: 1,500 communities each reach the same 100 shops, which have 5 each of 100 parts. An outpost
  reaches only its own empty shop. Each has one pump, whose model has 20 repairs that each need 1 of every
  part, with `per_100_pumps` 100. Plan with 1 of each part and `days` 365. Before any collection, make
  stop 100, the delivery in the town, with an `at_most` of 1 of each part.
- Right answer: 200. The van has the parts, and README.md says that a stop is given up to ten seconds. It
  gives a limit of three only for withdrawals.
- What it did: 503 "it can't be done now" after 5.1 seconds, on both tries. The stop works once the
  collections are made. Few real districts would be this dense.

### Gaps for the owner to decide
Each was tried, and each looks deliberate.
- **A keeper can erase a real delivery without a trace.** A's keeper withdrew the coordinator's stop of 8
  seals. They were then on record in the van, and nothing showed that the stop was ever made or who withdrew it.
- **A late repeat undoes a correction.** A stop is withdrawn and made again with `at_most` 5. If the
  withdrawal then arrives again, the 5 go back too. If the stop's first request arrives again just after a
  withdrawal, it records all 8, and the one with `at_most` 5 gets 200 and changes nothing. An
  `Idempotency-Key` header prevents both, but README.md doesn't mention it.
- **`withdraw_first` makes the driver withdraw a collection that really happened.** Made again without
  the mistaken delivery, it takes 0. So 2 seals are on record at the shop while they're in the van, and
  nothing says to take them back.
- **A sale can lift `withdraw_first`.** Mpale needs 2 seals, and has 1 at A and 1 at C. The trip leaves 2
  at B by mistake, collects A's, and leaves 1 at C. Withdrawing B's stop is refused, until C sells 1. Then it
  gets 204, and Mpale has no repair, though it would have one had the collection been withdrawn first.
- **One sale blocks the correction of a forgotten `at_most`.** With 8 recorded, 5 left, and 2 sold and
  fitted, both reports have to be withdrawn first. The keeper can do that, but can't report the fitting again.
- **A note sent during a correction counts twice.** With a stop of 8 withdrawn, a note for the real 5 is
  accepted, as the ticket's case 5 asks. Making the stop with `at_most` 5 then puts 10 on record.
- Earlier tickets settled these, and they still hold. A note for a stop's parts and one more adds them
  again. A fitting under 17 for R-17 takes its parts twice. Any mechanic can empty any shop's record
  with a fitting that has no sale.

## 2027-01-08, a second look, at a0c8972
Three more bugs were found. The first costs people a promised repair, and the others are good requests
that fail. None loses or makes up a part. The three bugs above weren't tried again.

### What was tried
All of it was on the built program, with Postgres, in places that the review above doesn't list.
- About 13,800 plans on 1,150 small random districts, with and without `days` and `max_shops`. None passed
  `max_shops`, collected a part it didn't leave, or kept parts in the van that would complete a repair at
  one shop or top one up.
- Upgrades from the first release (ff2e29a) of 13 random databases, each with an open trip and mixed
  spellings, and then two copies taking reports at once. Stock and `unmatched` matched a separate model.
- Stops amid steady sales at other shops, bursts of sales at one shop, and cut database connections.
- `Idempotency-Key` with another account, another body and an ended token.
- 400 shops with 20,000 communities and more shops in reach, top-ups under `max_shops` at 400 shops, all
  400 stops of a trip with 500 parts, a list of 200 long forecasts, and a community with 300 pumps.

### Bugs
**4. When a collection comes up short, a top-up takes the parts of a promised repair.**
- Input: one repair needs 2 seals, and has `per_100_pumps` 100. Mpale (300 people, 4 pumps) is 20 minutes
  from A, and Chiwe (500 people, 1 pump) is 20 from B. A has 2 seals, B has none and C has 8. Plan a trip
  with an empty load and `days` 365. It promises Chiwe its first repair: stop 1 collects 8 at C, stop 2
  leaves 6 at A as a top-up, and stop 3 leaves 2 at B. C sells 1 seal. Make stops 1, 2 and 3, in that order.
- Right answer: B gets its 2 of the 7 in the van, and Chiwe has its repair. NOTES.md's rule 10 says that
  top-ups never cost a pump a repair that the trip promises it. Unlike rules 5 and 11, it has no "if
  nothing else changes". The same trip without `days`, and so without the top-up, gives Chiwe its repair
  after the same sale.
- What it did: every stop got 200, with no warning. A got all 6, and so has 8 for Mpale, which was covered
  already. B got 1, and Chiwe's 500 people still have no repair.

**5. A country's first trip can't be planned at about half the density that README.md says works.**
- Input: the district of test/district.py, with `SHOPS=400`, `COMMUNITIES=20000` and 17 in place of the 75
  in `side`. A community then has 34 shops in reach on average, and 54 at most. There are 30 repairs, of 1 to 4
  parts each. Leave out `trade`, so that the shelves are empty. Plan with `days` 90 and the `load` from
  `/needs?days=90`.
- Right answer: 201. README.md says that at this size a plan takes 1 to 15 seconds, and works with 60 shops
  in reach of each community. It warns of the two minutes only for dozens of long parts lists.
- What it did: 503 "it can't be done now" after 120 seconds, on both tries. So did a load of 100 of each
  part with no `days`. With 18 shops in reach the plan took 77 seconds, and with 5 it took 27. At 34, a
  small load with `max_shops` 12 took 12 seconds, and the script's own trips, which follow `trade`, all work.

**6. Sales sent together at one shop stall, and can all fail, if they list their parts in different orders.**
- Input: a shop has plenty of parts 1, 2 and 3. Send it several sales at the same moment, as a phone might
  when it gets a signal again. Each has its own receipt, and sells one of each part. Half list them as
  1, 2, 3, and half as 3, 2, 1.
- Right answer: 201 for each, at once. The order of a receipt's lines means nothing, and README.md lists
  reports that come at the same moment as tested. With every list in the same order, 20 take under a second.
- What it did, in ten rounds of each size: 2 sales usually took a second, and 4 took up to 14 seconds. With
  10, half of the rounds took 24 to 30 seconds, and in one all ten got 503. With 20, six rounds had 503s, for
  98 of the 200 sales. The stock stayed right for those accepted. It varies: in a second run, on a smaller
  database, none failed, but 20 took 9 to 22 seconds and held up another shop's sale for as long as 6.

### More gaps for the owner to decide
Each was tried, and each looks deliberate.
- **A new receipt book with no prefix loses sales.** If its receipt 1 sells the same parts as the old book's
  did, it gets 201 with `is_repeat`, and takes nothing. Nor does its fitting, dated a year later. A shop that
  had sold all 4 seals showed 2, and 300 people counted as covered.
- **A late repeat brings back a withdrawn report.** A mistaken note for 50 seals was withdrawn. The same
  request, sent again with no `Idempotency-Key`, put the 50 back on record.
- **A collection goes by the records, even when the driver can see fewer.** With 4 on record and an `at_most`
  of 3 for the 3 on the shelf, the driver is told to take 2. That leaves 1, and the repair needs 2.
- **Closing a trip too soon can't be undone, and gives no warning.** With 2 seals collected and their
  delivery not yet recorded, it got 200. They were then in no shop's stock, and the stop got `trip_closed`.
- **A keeper can make their stop as soon as the trip is planned.** The parts then count as on the shelf, and
  the village as covered, though the van hasn't left.
- **A community that's sent twice is counted twice,** so 300 people became 600. It can't be deleted, and
  counts until its pumps are retired or its people are set to 0.
- **Renaming a retired pump puts it back in use,** unless the `PUT` repeats `is_retired`. A repair's
  `per_100_pumps`, by contrast, is kept when it's left out.
