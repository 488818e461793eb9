# Logging Seasons and Forest Roads

An HTTP service that books timber buyers' cutting and hauling around seasonal closures and shared forest roads, and credits the contract days that the forest takes away.

## Running it

    stet build
    ADMIN_NAME=ada ADMIN_PASSWORD='a long password' TIME_ZONE=America/Denver tmp/main

It listens on `HOST` and `PORT` (127.0.0.1:8080), and keeps its data in the folder `DATA` (data/). `TIME_ZONE` (UTC) decides when a day begins. Behind a public name, list that name in `HOSTS`.

The admin whom `ADMIN_NAME` names as the server starts may set any other member's role, even an admin's, so keep it set. To replace the first admin, start the server with a new `ADMIN_NAME` that no member has, and an `ADMIN_PASSWORD` for it. That adds the new admin, who then sets the former one's role to `buyer`. Naming a member who isn't an admin gives them nothing.

This sells a tract, books a week's hauling, and closes its road for two of those days. It needs curl and GNU date.

```sh
call() { curl -s -X "$2" "127.0.0.1:8080$3" -H "Authorization: Bearer $1" -H 'Content-Type: application/json' -d "$4"; echo; }
field() { sed -E "s/.*\"$1\":\"([^\"]*)\".*/\1/"; }
day() { date -d "+$1 days" +%F; }

ada=$(curl -s 127.0.0.1:8080/login -d 'name=ada&password=a long password' | field token)
ann=$(curl -s 127.0.0.1:8080/join -d 'name=ann&password=another password' | field token)

call $ada PUT /roads/ridge '{"from":"camp","to":"highway","meters":3000}'
call $ada PUT /roads/creek '{"from":"camp","to":"highway","meters":8000,"max_kg":30000,"single_operator":true}'
call $ada PUT /tracts/north '{"soil":"clay","landing":"camp"}'
id=$(call $ada POST /contracts '{"buyer":"ann","tract":"north","truck_kg":40000,"first":"'$(day 1)'","last":"'$(day 90)'"}' | field id)

call $ann POST /contracts/$id/bookings '{"work":"hauling","truck_kg":40000,"first":"'$(day 1)'","last":"'$(day 7)'"}'
call $ada POST /closures '{"place":{"road":"ridge"},"reason":"wet","first":"'$(day 2)'","last":"'$(day 3)'"}'
call $ann GET /contracts/$id/bookings   # Two days are suspended, since the creek's bridge is too weak.
call $ann GET /contracts/$id            # "extension_days":2
call $ann GET /contracts/$id/statement  # Those two days, and the closure that took them.
```

## The API
Anyone may join, as a `buyer`. The `admin` appoints each `forester` and each member of the `office`, and each role may do what the ones before it may, except to book for someone else.

| Request | Who | Body or query |
|-|-|-|
| `POST /join`, `/login`, `/logout` | anyone | `name`, `password`. Send the reply's `token` as a bearer token |
| `PUT /members/:name/role` | admin | `role`. It applies from the member's next request. An admin's own role gets 403 `outranked`, and so does another admin's, except from the one whom `ADMIN_NAME` names |
| `PUT /roads/:name` | office | `from`, `to`, `meters`, and optionally `max_kg` and `single_operator` |
| `DELETE /roads/:name` | office | Retires the road |
| `PUT /tracts/:name` | office | `soil` (rock, gravel, sand, loam, clay or peat), `landing` |
| `POST /closures` | forester for a wet road, otherwise office | See below |
| `POST /closures/:id/lift` | the same | `from`, the first day that it no longer applies |
| `GET /roads`, `/roads/:name`, `/tracts`, `/tracts/:name`, `/closures` | any member | `/closures` takes `since`, which is today by default |
| `POST /contracts` | office | `buyer`, `tract`, `truck_kg`, `first`, `last`, and optionally `extension_in` (working_days, the default, or calendar_days) |
| `POST /contracts/:id/assign` | office | `buyer`. Hands the contract to that member. See below |
| `POST /contracts/:id/close` | office | Ends the contract tonight, and cancels its later days |
| `GET /contracts`, `/contracts/:id` | its buyer, or staff | Shows `extension_in`, `extension_days`, `passed_over_days` and `deadline`, and for one contract `lost_days` |
| `GET /contracts/:id/statement` | its buyer, or staff | Lists the lost and passed-over days. See below |
| `POST /contracts/:id/bookings` | its buyer | `work` (cutting or hauling), `first`, `last`, and for hauling `truck_kg` |
| `DELETE /contracts/:id/bookings` | its buyer, or office | `?work=…&first=…&last=…` |
| `GET /contracts/:id/bookings` | its buyer, or staff | Optionally `?since=…` |
| `GET /days/:date` | staff | Everyone's work that day |

Dates are written 2027-03-01, and a period includes both ends. Names have 1 to 40 of a to z, 0 to 9 and hyphens, and joining with any other gets 400 with the error `bad_name`. A list has `items` and `next`, which is the following page's `?from=`, and takes `limit`. Send an `idempotency-key` header to make a write safe to retry.

**Roads** run both ways between named junctions. A tract's access roads are those that meet at its `landing`, and a haul ends at the junction named `highway`. Weights are of the loaded truck. A single-operator road is one buyer's for the day, and once their haul has had it today, it's kept for them until midnight.

**A closure** has a `place`, which is `{"road":…}`, `{"tract":…}` or `{"soil":…}`, a `reason` (wet, wildlife, soil or repairs) and a `last` day. It may have a `first` day, a yearly `season`, and `stops`, which is `"everything"`, `"cutting"`, `"hauling"` or `{"trucks_over":20000}`. This closes all clay each spring:

    {"place":{"soil":"clay"},"reason":"soil","season":{"from":"03-15","through":"05-15"},"last":"2045-12-31"}

**A lift** ends a closure early. A `wet` closure with no season then no longer counts as known at any sale on the days from its lift, so another closure earns those days, whichever was recorded first. Any other closure that was known at a sale still counts, even if it's lifted. There's a limit to this: posting a lifted wet closure again makes a new one, which earns days even for those who bought knowing of the first.

**A booking** takes every day of its period that can be worked. The reply lists those as `booked`, with their routes, and the rest as `skipped`, with a reason. It's a 409 if none can be booked. Later, a day is `booked`, `rerouted` or `suspended`. The reasons are `tract_closed`, `no_route`, `road_taken`, `outside_contract` and `already_booked`.

**An assignment** takes effect at once, and the reply is the contract. Its terms, extension, statement and bookings carry over, and the former buyer becomes like any other member. Two buyers still never have one single-operator road in a day. So a haul is rerouted or suspended if its road is one that the former buyer has had today, and if the two buyers' hauls would share one on a later day, the first-booked keeps it. A haul that an assignment suspends is credited as if it hadn't been booked, until it goes ahead again. A contract that has been closed out gets 409 with the error `closed`.

**A day is lost** if cutting, or hauling with the contract's truck, was possible on it as the forest was known at the sale, and now isn't. Hauling doesn't count if the buyer hauls anyway, with a lighter truck. A day is also lost if its booked haul is suspended, and would have been possible at the sale, unless its truck is heavier than the contract's, or it only lost its road by an assignment, or by falling past the deadline for a while. `extension_days` counts the lost days. NOTES.md has the finer points.

**A day is passed over** if it comes after the `last` of a contract in working days, isn't lost, has no booked work that goes ahead, and cutting or hauling with the contract's truck is impossible on it. Whatever is open on it may still be booked, which uses the day. Each lost or passed-over day moves the deadline by one day. Contracts in calendar days pass over none, and they include all that were sold before there was a choice.

**A statement** has an entry for each run of days that read the same, in order of date:

    {"first":"2027-03-06","last":"2027-03-10","days":5,"kind":"lost","stopped":["hauling"],"road_taken":false,"closures":[…]}

`kind` is `lost` or `passed_over`. `stopped` is the work that was lost, or that's impossible on a passed-over day. `road_taken` is true if the hauling was lost by a haul that's suspended for that reason. `closures` has those in force that stop some of that work, in the order that they were posted. Each is on the tract, its soil, or a road of any route that bears the truck and passes no junction twice, open or not. The truck is the booked one if its suspended haul earned the day, and otherwise the contract's. A lost day only names closures from after the sale, and may name none, as when a survey took it.

**Limits:** 5,000 roads, counting retired ones, 200 contracts that haven't been closed out, bookings up to 365 days ahead, and other dates up to 11,000 days ahead. With all of that in use, a year's booking or an assignment took 0.6 s, and a closure that moved every truck for a year took 3 s, or up to 4 s if their detours had single-operator roads and other roads closed each day. That grows with the routes: at 1,000 roads each, it took 10 s and 2.3 GB of memory. Other writes wait meanwhile. Each day of a term is counted on every read, so with the whole forest closed for 30 years, listing all 200 contracts took 13 s, or 28 s if they all passed over those years. A page of a statement then took under 1 s.

## What's proved, and what's tested
The proofs take the store and the library's calendar as given. They're about calls that return, so that planning and counting come to an end is only tested. So are reading requests, working out today's date, and writing the replies. The rules' numbers are those in NOTES.md.

**Proved**
- *What's open.* A road admits a truck exactly if its current survey bears that weight and no closure stops it. A tract is open to some work exactly if no closure of it or of its soil stops that. A closure applies from its first day through its last, in its season, until it's lifted. The forest that's loaded has the stored roads and tracts, and every stored closure from the day asked for, each at its own place.
- *Safety (rules 1 to 3).* In each plan for a day, work only goes ahead on an open tract. Each haul has an unbroken route from its landing to the highway, on roads that are open and bear its truck. No two buyers share a single-operator road, and no haul is on one that's kept for another buyer. That today's roads do get kept is checked as it runs.
- *No needless refusal (rule 4).* The planner only refuses or suspends a day of the term if the tract is closed, or every route is unusable or has another buyer's single-operator road. It gives the true reason. It won't move another buyer to make room, even one who has another way out.
- *Detours.* A haul is only on a detour if it can't have its booked route. That one with a single-operator road was the shortest is only tested. A haul that can still use its route keeps it, or goes back to its booked one, unless it shares a single-operator road with another buyer who booked first. No haul is left suspended because a detour has just gone to one that was booked later.
- *The term (rules 3 and 5).* A contract runs until its buyer has had as many days as they bought, or until it's closed out. Lost and passed-over days don't count as had. They're exactly as defined above, and each moves the deadline by one day. A booking is refused as `outside_contract` on exactly the days outside the term. One part of the definition is only tested: telling which hauls lost their road by an assignment or by falling past the deadline, and so earn nothing.
- *Working days (rule 5).* Unless the contract is closed out, each day lost from its term as sold comes back as one that can be worked, whatever closures it runs into. That means that booked work goes ahead on it, or that both kinds of work are possible. Another buyer may still have the only road.
- *Known closures (rule 6).* Unless its haul is suspended, a day is only lost if closures or surveys from after the sale stop the work. A day on which the tract was sold as closed to all work is never lost, though it may be passed over. Here and below, a wet closure with no season isn't known on the days from its lift. Less is proved of a suspended haul: it earns nothing if neither its truck nor the contract's could have hauled that day as sold. That a haul only begins to earn when a closure, survey or retirement is recorded is checked as it runs.
- *Lifts (rule 6).* On the days from its lift, a wet closure with no season counts as known at no sale. Any other still counts at the sales before the lift, and no lift changes an earlier day. That the route lifts in this way, and that stored lifts keep their old effect, is only tested.
- *Heavier trucks (rule 9).* A new booking is marked as oversize exactly if its truck is heavier than the contract's. Its day is then only lost, or passed over, if it would be with no booking. That covers just the haul's own day and contract. It can still push other buyers into the way of a lighter haul, which earns its day even if it's the same buyer's. Heavier hauls from before this rule are unmarked, and earn like any other.
- *The statement (rule 10).* Its entries' days add up to how far the deadline has moved. They're in order, no day is in two, and each day is one of the term's that's lost or passed over, as its entry says. A lost entry names no closure that was known at the sale. Which other closures it names, `stopped`, `road_taken`, joining days into entries and paging are only tested.
- *Assignment (rule 11).* The terms as sold stay the same, apart from the buyer, and so does what was known at the sale. Each of the contract's past days keeps its bookings and its credit. Assigning it to its own buyer changes nothing. That the bookings from today on carry over is only tested. They're replanned, which can move this contract's deadline, or another's.
- *The records, whatever the request.* A sale's terms never change, apart from its buyer until it's closed out. Surveys, closures and lifts are only ever added. They and the sales are numbered in the order that they're recorded, which is what says whether one came before a sale. No closure is posted or lifted without passing the check of the caller's role. That this check admits only staff, and a forester only for a wet road, is only tested.
- *Looking up contracts (rules 7 and 8).* The lookups in src/access.stet give a buyer only the contracts that are theirs now, and never refuse them one that they ask for by its id. The one for booking admits only the contract's buyer, and the one for canceling admits exactly its buyer, the office and the admin. That each route uses those lookups, even for a repeated write, is only tested.

Safety, refusals and detours are proved of the planner, which works on one day at a time. Choosing which days to replan, handing it the right forest, kept roads and bookings in order, and saving its answer aren't proved. The checks and tests below cover those.

**Checked as it runs**
- Each answer of the route search, whether that's a route or that there is none. The proofs above rest on this check, and not on the search.
- Before a change is saved:
  - Each day that it affects is still safe, as above.
  - Whoever had a single-operator road today still has it, unless a survey lets buyers share it or it's retired (rule 2).
  - Each new booking is marked as oversize exactly if it is, and replanning or an assignment leaves the mark alone.
  - An assigned contract's bookings from today on are all its new buyer's.
  - A haul only begins to earn by being suspended if the change posts a closure, or surveys or retires a road (rule 12).
  - Each job that it affects is suspended as `outside_contract` exactly if it's outside its contract's term, as extensions grow and shrink.
  - Nothing is backdated, and no past day's job changes.
  - Only the office records tracts, roads, sales and assignments, a sold tract never changes, and only its buyer books under a contract. Only its buyer, the office or the admin cancels (rule 8).

Finding the days and jobs that a change affects is only tested.

**Only tested**
- By comparing random histories with a plain model: every day that needs replanning gets it, a new booking gets the shortest route, and so does a new detour that has a single-operator road, each day of each statement reads as it should, and the replies show all of the above. No two buyers are seen on one single-operator road during a day, and no road is kept for a buyer who hasn't had it. The histories have seasons, lifts, new and retired roads, restarts, assignments, extensions that run into known closures, and buyers who compete for one detour. `stet test src/model.tests --for 5m` tries new ones.
- By random bookings and cancellations, with no assignments: buyers only earn days that the forest took (rule 6), and a buyer who only books heavier trucks gets the same extension as one who never books, if no closure was known at the sale (rule 9).
- By random assignments, bookings, cancellations and lifts: no deadline moves if nothing closes after the sale (rule 12).
- By trying every route in random forests: which roads are on a truck's routes, and that a single-operator detour is the shortest that's free, whatever earlier days were given.
- By examples: a job that falls outside its term passes its road on at once. The random histories can miss that. They also don't check that the first-booked haul keeps a road that was shared before an assignment, which an example does.
- By trying each kind of caller, member and `ADMIN_NAME`: only the named admin lowers an admin, and one remains (rule 13).
- By random names: joining either refuses one, or makes an account that can be given a contract and a role.
- No route shows a buyer another's contract, or gives away that it exists, except that `road_taken` tells them that someone has a single-operator road.
- Two requests at once can't both get a road, and a crash can't save a closure or an assignment without its suspensions. A booking or a cancellation that races an assignment comes before it, or is refused.

test/largest.py runs the built server on the largest forest, test/longest.py on long routes, and test/detours.py on single-operator detours. slow/full.sh runs them with 200 contracts.
