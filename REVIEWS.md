# Reviews
The bug in members' names, and cases 1, 4, 10 and 12, have since been fixed.

## 2027-01-09, at 5e0382a
One bug, in members' names. None was found in routing, extensions, statements or access.

### Bug: `/join` takes names that README.md rules out, and some can never be given a contract
README.md says that names have up to 40 lower-case letters, digits and hyphens. NOTES.md says that anyone may join under any free name, and that an open contract may be assigned to any member.

**An email address.** `POST /join` with `{"name":"dee@mill.example","password":"a long password"}`. The office then sells a tract to `dee@mill.example`, or assigns a contract to that name, and the admin sends `PUT /members/dee@mill.example/role`.
- *Right:* either the join gets 400, or she's a member and all three work.
- *Seen:* the join gets 200, and she can log in and read the roads. The sale and the assignment get 400, `buyer: isn't a member`, and the appointment gets 404. Joining again gets 409 `taken`. No route can make the account usable, and no error says why.

**A look-alike.** With `ann` a member, `POST /join` as `аnn`, whose first letter is Cyrillic (U+0430). The office assigns Ann's contract to that name, as it might by pasting it from a message.
- *Right:* the join gets 400. The office's check of the name is all that guards a sale, and these two look the same.
- *Seen:* both get 200. The reply's `buyer` reads as Ann's name, and Ann gets 404 for the contract. `Zed`, `a b`, `a_b` and a name of 41 letters can join too.

### For the owner to decide
Each was seen in the built server. README.md or NOTES.md allows for all but the fourth. Day 0 is today, and contracts and hauls are for 40,000 kg unless it says otherwise.

1. **An assignment can earn days that the forest never took** (the open question in NOTES.md). Creek, single-operator, is the only road. Ann has two contracts for days 1 to 30, and books hauling under both. The first is assigned to Bo. The one that she *keeps* loses all 30 hauls, and its deadline goes to day 60, with nothing closed. With a single contract, today's haul is suspended, and earns a day. If there's a second road, but it was closed before the sale, the days are still earned, and with it open none is. That sits badly with rule 6.
2. **Undoing a mistaken assignment doesn't undo its harm.** Ann books days 5 to 7 on ridge, and then Bo books them on creek, single-operator. Ridge closes, so Ann waits. Her contract is assigned to Bo, and straight back. Now Ann has creek, Bo's own three hauls are suspended as `road_taken`, and his deadline has moved by three days.
3. **A heavier truck can earn a day on the buyer's other contract,** which rule 9 as worded forbids. X (from a) and y (from c) are single-operator roads to the highway. Bo's landing has a short road to a and a long one to c, each for at most 30,000 kg. Ann has a contract at a, and one at top, which has a short road, main, to the highway and a long one to c. For days 1 to 5, Ann books 40,001 kg from a, Bo books 30,000 kg and gets y, and Ann books from top. Main closes, and the contract at top earns five days. Without the heavier booking, it earns none.
4. **An admin can never be demoted.** The admin appoints Bo as `admin`. Setting him back to `buyer` gets 403 `outranked`, whether the first admin asks, or Bo, or a new admin from `ADMIN_NAME`. No password can be changed either, so a departed admin or a leaked password keeps its access for good.
5. **A token haul earns days that were sold as closed to the contract's truck.** The only road is closed to trucks over 20,000 kg on days 1 to 10. Ann and Bo then each buy those days, and Ann books a truck of 1 kg. The road is then closed to everything. Ann earns ten days, and Bo none.
6. **A buyer can be shut out, and earn nothing.** One who books a single-operator road for a year leaves a neighbor with a 409 for his whole term, and no extension. That happens even if her light truck has another road, since she's given the shortest and never moved (rule 4).
7. **Retiring a single-operator road and recording it again frees it today.** Ann hauls on creek on day 0, the office does that, and Bo is booked on creek on day 0 (rule 2).
8. **A forester who buys timber can extend their own contract.** Closing their own road as wet for a year moved a deadline from day 20 to day 385.
9. **Setting `TIME_ZONE` back reopens a day that had passed.** A lift that had been refused as `in_the_past` was then taken, and removed that day's credit.

### Tried, with nothing found
- 1,140 random histories of 110 steps through the built server, against a model written for this review. They had sales of both kinds, assignments, surveys, seasons, lifts, kills and a change of day. Each step compared routes, reasons, single-operator roads, deadlines and statements. None ran past a second day.
- Strangers and each role, another buyer's page cursors, idempotency keys reused or repeated after a demotion, and 149 races for one road.
- 15 kills during writes. A journal that's cut short is refused at startup. 40 stores from the first finished build (08dd69a) kept their bookings and deadlines on upgrading, and could be assigned.
- Years 0000 and 9999, a season of 02-29, repeated and unknown fields, a landing on the highway, and README.md's example.
- A route of 4,999 roads of 1,000 km each. Also 200 buyers on about 4,700 roads, with a tenth of them single-operator, or 150 single-operator exits, or a season on each. No closure, lift or assignment took over 2.5 s, and listing the contracts took at most 5.4 s. slow/full.sh passes in about the times that README.md gives.

## 2027-01-09, again, at 9d57d6d
No new bug. The one above, in members' names, is still there.

### For the owner to decide
Each was seen in the built server, and README.md or NOTES.md allows for it. They're numbered on from those above, with the same defaults, and the worst is first.

10. **A sale made during an "until it dries" closure loses its right to an extension.** NOTES.md says to give such a closure a late last day, and lift it. Ridge, the only road, is closed through day 365. Ann buys days 10 to 40, the closure is lifted from day 2, and Bo buys the same days. Both book them, and a new storm closes ridge on days 15 to 34. Both lose 20 hauls. Bo's deadline goes to day 60, but Ann's stays at day 40 and her statement is empty, since her whole term was sold as closed. The sale gives no warning. Should a known closure still count on days from which it has been lifted?
11. **A buyer can lose her whole term to a new closure, and earn nothing.** Ann and Bo buy days 1 to 30. Bo books them on ridge, which then closes for all 30, so he's sent round by creek, single-operator. Ann now asks to haul, and gets 409 and no extension. Unlike case 6, it's the closure that shut her out, since they could have shared ridge.
12. **A one-day closure can cost another buyer a month.** From camp there's ridge (1,000 m), loop (2,000 m, at most 30,000 kg) and creek (9,000 m, single-operator). Both contracts are for days 1 to 30. On ridge, Ann books them all with 30,000 kg, and then Bo books days 2 to 30. Loop closes on day 1 alone, and then ridge on days 1 to 30. Ann keeps to her first day's detour by creek all month, though loop is open and shorter. Bo's 29 hauls are suspended, and his deadline goes to day 59. Without loop's closure, both haul every day.
13. **Correcting a closure can take away the days that it gave back.** The only way to correct one is to lift it and post it again. Ann buys days 1 to 10, her tract is closed on days 1 to 5, and she books days 11 to 15 on creek, single-operator and the only road that bears her. Bo's hauls on those days lose their own road, and wait for creek. The office lifts Ann's closure, and at once posts the same one. Bo now has creek, and her five hauls are suspended as `road_taken`. Her deadline is still day 15, so she can haul on none of her five days.
14. **Booking cutting can end a buyer's hauling, with no warning.** Ridge, the only road, was closed on days 11 to 20 before Ann bought days 1 to 10. It then closes on days 1 to 5, and she books hauling on days 21 to 25. She books cutting on days 11 to 15, and gets a plain 201 with nothing skipped. Her deadline has dropped from day 25 to day 15, and all five hauls are suspended as `outside_contract`.
15. **A weakened bridge goes on carrying trucks if the office only tries a survey.** Recording that the only road now bears 10,000 kg gets 409 `strands_contract`, and the hauls of 40,000 kg stay `booked` over it. The error does say to post a closure, but nothing is saved until someone does.
16. **The same timber can be sold twice, with no warning.** North is sold to Ann and to Bo for the same days, and both are booked to cut it on day 1.
17. **Lifted closures bury the live ones.** `GET /closures` lists each until its original last day, and has no way to leave the lifted ones out. One that's given the latest last day, for "until it dries", is listed for 30 years.

### Tried, with nothing found
- 280 random histories of 260 steps, against a new model, in which up to 75 days passed. They ran on a scratch copy whose only change to the program was a setting that shifts today's date. Each step compared safety, reasons, single-operator roads, deadlines and statements, and checked that no past day had changed.
- Eight years of use on that copy, with 2,000 roads, 1,800 contracts and 13,500 closures. A closure of the only exit took 1.8 s, and a restart under 1 s.
- A real midnight in the built server, while eight callers booked, canceled, closed, lifted and assigned. No cancellation that began after it was taken for the new day.
- 90 stores from the three releases whose upgrades the last review didn't try (9c6bfdb, b3491e0 and 683cbd7). They kept their bookings and deadlines, and went on taking writes.
- A limit on file size during a closure (507, and its retry was saved once), a second server on the same data, also through a link (refused), and the data folder replaced while in use (writes get 503).
- Odd numbers, dates, seasons, ids, cursors and buyers' names, and an idempotency key reused with another query or for a very large reply.
- 200 contracts on about 4,700 roads, with two exits that close in turn each week, or a storm every fortnight, or 120 single-operator exits and hauls on five days a week. No closure took over 2.5 s, and no list over 4.6 s. With routes of 1,000 roads, all closed for 30 years, listing the 200 took 20 s.
