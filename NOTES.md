# Notes

## Rules that must always hold
1. My truck is only sent along a route that's open that day, and bears its weight from the landing all the way to the highway.
2. No two buyers are ever given the same single-operator road during the same day, even one after the other.
3. Nobody works on a tract while it's closed to that work, or outside their contract's term.
4. My work is never refused or left suspended while there's a way to do it.
5. Each day that the forest takes from me is credited exactly once, however many closures overlap. In calendar days, it extends my contract by one day. In working days, each day that I lose from my term as sold comes back as exactly one day that I can work.
6. Closures that were known at the sale earn no extension. In working days, one neither eats a day that I'm given back nor earns me another. Once a wet closure with no season is lifted, it no longer counts as known on the days from its lift, so having bought during it costs me no credit for them.
7. No other buyer can see or change my contracts and bookings, even one who had the contract before it was assigned to me. Staff keep just what their role allows.
8. Only I book under my contract, and only I, the office or the admin cancel.
9. A haul with a heavier truck than its contract's never earns its own day for that contract, unless the day would be lost without the booking.
10. My statement's days add up to exactly how far my deadline has moved. It has no day twice, and never blames a lost day on a closure that was known at the sale.
11. An assignment isn't a new sale. Just the same closures count as known at the sale, and every day that has passed keeps its credit.
12. Unless a closure, survey or retirement follows my sale, my deadline doesn't move, whatever is assigned.
13. Only the admin whom `ADMIN_NAME` names can lower an admin, and an admin always remains.

## Other rules

### Sales and assignments
- A sale happens when the office records it, and whatever had been recorded by then was known. Sales, closures and lifts can't be backdated.
- A sale is refused if no roads bear its truck, and so is a survey or a retirement that would leave an open contract like that. For a bridge that has weakened, post a closure with `trucks_over`.
- A tract's soil and landing can't change once it's sold. It may be sold more than once, even for the same days.
- A contract counts as open, even after its deadline, until the office closes it out. Until then it may be assigned to any member, any number of times. After that, even naming its own buyer gets `closed`.
- An assigned contract's bookings keep their trucks, routes and places in line. But a single-operator road that the former buyer has had today stays theirs, and if the two buyers' hauls would share one on a later day, the first-booked keeps it. The other haul is rerouted or suspended. Hauls that an assignment brings under one buyer may share a road at once, and then stop earning for the wait.

### Roads and closures
- A new survey of a road applies from today. A road's ends can't change, so retire it and record it again, after lifting its closures.
- Every closure has a last day. For "until it dries", post it as `wet` with no season, give a late one and lift it.
- A closure that starts today takes the whole of today, and a lift from today gives all of it back, except for a single-operator road that another buyer has had.
- Once a buyer's haul has had a single-operator road today, it stays theirs until midnight, whatever becomes of the haul. Any of their contracts may use it, and to everyone else it's taken. A road that's given up before its day begins is free.
- If a survey makes a road single-operator today, it goes to the first-booked haul that's on it and can stay, and earlier use doesn't count. A survey that lets buyers share a road frees it at once. A road that's retired and recorded again is a new road, which nobody has had.

### Bookings
- Every day of the week is a working day.
- Booking is first come, first served, even if one buyer takes another's only road for a year. The office or the admin can release those days by canceling them.
- A new booking gets the shortest route that's free, and may have a heavier truck than the contract's. Nobody is moved off a road that they can still use to make room for someone else.
- Detours go to displaced hauls in the order that they were booked. A haul is only given one with a single-operator road if no shorter route is free for it that day, though it isn't moved if one comes free later. It may keep to an earlier day's detour that has no such road, even if there's a shorter one. It goes back to its booked route once that's free, which can be ahead of an earlier haul that's waiting.
- Booking a suspended day again replaces it, if the new work fits. A day that's going ahead has to be canceled first, and today can't be canceled.
- A day of an extension can be booked. If the extension shrinks, work past the new deadline is suspended and gives up its roads, and it's restored if the extension grows again.

### Extensions and statements
- Days to come are credited as soon as their closure is posted, so a lift can shorten an extension. Days that have passed keep their credit, and a day of an extension can itself be lost.
- A day that was sold as closed earns nothing, even if that closure is lifted and another takes its place, except as rule 6 says. That goes for a tract or a soil as for a road, and whichever of the lift and the new closure was recorded first.
- A day that's refused because another buyer has the only road earns nothing, and isn't passed over. A haul that's booked and then suspended for that reason does earn its day, unless it's canceled or the next line applies.
- A suspended haul is credited as if it hadn't been booked, and is left out of the statement, in two cases. One is that its truck is heavier than the contract's. The other is that it was going ahead until it fell past the deadline or an assignment of any contract suspended it, and hasn't gone ahead since. A haul that was already suspended by then keeps its credit.
- Whatever is open on a day that would be passed over may be booked, even with a heavier truck. That uses the day and brings the deadline forward, even within one request.
- A statement names the closures of the tract, of its soil, and of each road of any route that bears the truck and passes no junction twice, open or not. The truck is the booked one whenever its suspended haul would earn the day by itself, and otherwise the contract's.
- If a statement changes between two pages, the later page starts with the whole entry that now has its first day. So it may repeat days, and skips none.

### Members
- Anyone may join under any free name, so the office checks a buyer's name before a sale or an assignment. A name from `ADMIN_NAME` needn't have the form that README.md gives.
- Accounts can't be deleted or renamed, and there's no way to change a password.
- Staff may buy timber, and keep their role's powers when they do.
- `ADMIN_NAME` has to name an admin as the server starts. Naming another member gives them nothing, and one who's made an admin later is an ordinary admin until the next start. If it names no admin, nobody can lower one.
- Someone who can no longer see a contract gets 404 even for repeating a booking or a cancellation under its `idempotency-key`.
- A buyer can tell that someone has a single-operator road on a day, since they're refused it or sent round it. They're never told who.

### The clock, and older data
- Today is by the server's clock and `TIME_ZONE`. If either is set back, days that had passed can be changed again. On those days, a contract that has since been assigned still hauls as the buyer who had it then.
- Data that an earlier release stored, before a rule came in, keeps the effect that it had. Such a contract is in calendar days. Such a haul earns like any other, even if it's heavier than its contract's or an assignment suspended it. Such a lift only counts for the sales after it, though lifting that closure again, from an earlier day, counts for every sale on all the days from then. Such an account keeps its name, whatever its form.
