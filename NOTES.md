# Notes

## Open questions
- **Does a day have to be booked to be lost?** We say no. A closure that takes a contract day earns it back whether or not the buyer had booked it, so nobody gains by booking roads that they don't need.
- **Is a day lost if only the cutting or only the hauling is stopped?** We say yes, and it's still one day.
- **What if an extension runs into a closure that was known at the sale?** Those days are used up like any others, since a known closure earns nothing. The office may prefer to skip them.
- **What is a stretch "that only one operator may use"?** We take it to be one buyer on each day, and not a road that's reserved for a named buyer.

## Rules that must always hold
1. My truck is only sent along a route that's open that day, and bears its weight from the landing all the way to the highway.
2. I never meet another operator on a single-operator road.
3. Nobody works on a tract while it's closed to that work, or outside their contract's term.
4. My work is never refused or left suspended while there's a way to do it.
5. Each day that the forest takes from me extends my contract by exactly one day, however many closures overlap.
6. Closures that were known at the sale earn no extension.
7. No other buyer can see or change my contracts and bookings.
