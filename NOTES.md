# Notes

## Open questions
None.

## Rules that must always hold
1. My truck is only sent along a route that's open that day, and bears its weight from the landing all the way to the highway.
2. No two buyers are ever given the same single-operator road during the same day, even one after the other.
3. Nobody works on a tract while it's closed to that work, or outside their contract's term.
4. My work is never refused or left suspended while there's a way to do it.
5. Each day that the forest takes from me is credited exactly once, however many closures overlap. In calendar days, it extends my contract by one day. In working days, each day that I lose from my term as sold comes back as exactly one day that I can work.
6. Closures that were known at the sale earn no extension. In working days, one neither eats a day that I'm given back nor earns me another. A wet closure with no season stops counting as known on the days from its lift (rule 13).
7. No other buyer can see or change my contracts and bookings.
8. Only I book under my contract, and only I, the office or the admin cancel.
9. Booking a heavier truck than my contract's never earns me a day that I wouldn't have earned without booking.
10. My statement's days add up to exactly how far my deadline has moved. It has no day twice, and never blames a lost day on a closure that was known at the sale.
11. An assignment isn't a new sale. Just the same closures count as known at the sale, and every day that has passed keeps its credit.
12. Once my contract has been assigned to someone else, I can no longer see it, book under it or cancel its days, unless my role lets me.
13. Once a wet closure with no season is lifted, having bought during it costs me no credit for the days from its lift.
14. Unless a closure, survey or retirement follows my sale, my deadline doesn't move, whatever is assigned.
15. Only the admin whom `ADMIN_NAME` names can lower an admin, and an admin always remains.

## Other rules
- A sale happens when the office records it, and whatever had been recorded by then was known. Sales, closures and lifts can't be backdated.
- Staff may buy timber, and keep their role's powers when they do.
- Anyone may join under any free name of the form that README.md gives, so the office checks a buyer's name before a sale or an assignment. Only joining asks for that form, so an earlier account or one from `ADMIN_NAME` may have another.
- A day needn't be booked to be lost. It's lost if either cutting or hauling is stopped, and it's still one day.
- A sale's extension is in working days unless it asks for calendar days, and that never changes. Contracts that were stored before there was a choice are in calendar days, which run even through a closure that was known at the sale.
- In working days, a day after the last as sold is lost like any other. If it isn't, it's used when any booked work goes ahead on it, or when both cutting and hauling with the contract's truck are possible. Otherwise it's passed over. The contract runs until it has used as many as it lost from its term as sold.
- Whether a day is used ignores other buyers, so it's used even if one of them has the only road.
- Whatever is open on a day that would be passed over may be booked, even with a heavier truck. That uses the day and brings the deadline forward, even within one request.
- A day that was sold as closed earns nothing, even if that closure is lifted and another takes its place, unless it was wet and had no season. That goes for a tract or a soil as for a road.
- A lift that was stored before rule 13 came in only counts for the sales after it, so that no deadline moved. Lifting that closure again, from an earlier day, counts for every sale on all the days from then.
- A closure that starts today takes the whole of today, and a lift from today gives all of it back, except for a single-operator road that another buyer has had.
- Every closure has a last day. For "until it dries", post it as `wet` with no season, give a late one and lift it.
- Days to come are credited as soon as their closure is posted, so a lift can shorten an extension. Days that have passed keep their credit.
- A day of an extension can be booked, and can itself be lost. If the extension shrinks, work past the new deadline is suspended, and it's restored if the extension grows again.
- Hauling isn't lost on a day when the buyer's booked haul goes ahead, as it may with a lighter truck than the contract's.
- Single-operator means one buyer a day, and not a road that's reserved for a named buyer.
- Once a buyer's haul has had a single-operator road today, it stays theirs until midnight, whatever becomes of the haul. Any of their contracts may use it. To everyone else it's taken, as if the haul were still on it. A road that's given up before its day begins is free.
- If a survey makes a road single-operator today, it goes to the first-booked haul that's on it and can stay, and earlier use doesn't count. A survey that lets buyers share a road frees it at once. A road that's retired and recorded again is a new road, which nobody has had.
- Booking is first come, first served, even if one buyer takes another's only road for a year. The office or the admin can release those days by canceling them, with the same replies and effects as for their buyer.
- A day that's refused because another buyer has the road earns nothing. One that was booked and is then suspended for that reason does, unless it's canceled, an assignment suspended it, or its truck is heavier than the contract's.
- A heavier truck than the contract's may be booked, and is routed like any other. While it's suspended, its day is credited as if it hadn't been booked. A heavier haul that was stored before this rule came in still earns like any other, so that no deadline moved.
- A haul that was going ahead gives up its roads when it falls past the deadline. If its day comes back, then until the haul goes ahead again, the day is credited as if it hadn't been booked.
- Every day of the week is a working day.
- A statement goes by the booked truck whenever its suspended haul would earn the day by itself, even if the contract's truck lost the day too. A haul that's credited as if it hadn't been booked is left out of the statement as well, so it never makes `road_taken` true.
- If a statement changes between two pages, the later page starts with the whole entry that now has its first day. So it may repeat days, and skips none.
- A new booking gets the shortest route that's free. Nobody is moved off a road that they can still use to make room for someone else.
- Detours go to displaced hauls in the order that they were booked. A haul is only given one with a single-operator road if no shorter route is free for it that day, though it isn't moved if one comes free later. It may keep to an earlier day's detour that has no such road, even if there's a shorter one. It goes back to its booked route once that's free, which can be ahead of an earlier haul that's waiting.
- Booking a suspended day again replaces it, if the new work fits. A day that's going ahead has to be canceled first, and today can't be canceled.
- A new survey of a road applies from today. A road's ends can't change, so retire it and record it again, after lifting its closures.
- A sale is refused if no roads bear its truck, and so is a survey or a retirement that would leave an open contract like that. For a bridge that has weakened, post a closure with `trucks_over`.
- A tract's soil and landing can't change once it's sold. It may be sold more than once, even for the same days.
- A contract counts as open, even after its deadline, until the office closes it out. Until then it may be assigned to any member, any number of times. After that, even naming its own buyer gets `closed`.
- An assigned contract's bookings keep their trucks, routes and places in line. But a single-operator road that the former buyer has had today stays theirs until midnight, so today's haul goes round it or is suspended as `road_taken`.
- If an assigned haul shared a single-operator road on a later day with one that the former buyer still has, the first-booked keeps it, and the other is rerouted or suspended. Hauls that an assignment brings under one buyer may share a road at once, and then stop earning for the wait.
- A haul that was going ahead until an assignment suspended it, under any contract, is credited as if it hadn't been booked, until it goes ahead again. One that was already suspended keeps its credit. So does one that an assignment suspended before rule 14 came in, so that no deadline moved.
- Someone who can no longer see a contract gets 404 even for repeating a booking or a cancellation under its `idempotency-key`.
- A buyer can tell that someone has a single-operator road on a day, since they're refused it or sent round it. They're never told who.
- Today is by the server's clock and `TIME_ZONE`. If either is set back, days that had passed can be changed again. On those days, a contract that has since been assigned still hauls as the buyer who had it then.
- `ADMIN_NAME` has to name an admin as the server starts. A member who's made one later is an ordinary admin until the next start. If it names no admin, nobody can lower one.
- Accounts can't be deleted or renamed, and there's no way to change a password.
