# Logging Seasons and Forest Roads

This is an HTTP service for the sales office of a state forest. It books timber buyers' cutting and hauling around closures and shared roads, and gives them back the days that the forest takes away.

The office sells the timber on a **tract**, which is a piece of the forest, under a **contract** with a first and a last day. The buyer books days for cutting, and days for hauling logs from the tract's **landing**, where trucks are loaded, to the highway. Each haul needs a route that's open and bears its truck. A **single-operator** road can only be used by one buyer a day.

Staff post a **closure** when a road is too wet, say, or a tract has nesting birds. The service then reroutes or suspends the work that's affected. A day that the buyer loses is added to the contract as an **extension**, which moves its **deadline**. Closures that were known at the sale earn nothing.

[NOTES.md](NOTES.md) has the numbered rules that must always hold, and the finer points.

## A first run
This sells a tract, books a week's hauling, and closes the road for two of those days. Run it in a shell at the project's top. It needs Stet, curl, GNU date and a free port 8080.

```sh
stet build
DATA=$(mktemp -d) ADMIN_NAME=ada ADMIN_PASSWORD='a long password' tmp/main > server.log 2>&1 &
curl -s --retry 10 --retry-connrefused 127.0.0.1:8080/healthz; echo

call() { curl -s -X "$2" "127.0.0.1:8080$3" -H "Authorization: Bearer $1" -H 'Content-Type: application/json' -d "$4"; echo; }
field() { sed -E "s/.*\"$1\":\"([^\"]*)\".*/\1/"; }
days() { echo "\"first\":\"$(date -u -d "+$1 days" +%F)\",\"last\":\"$(date -u -d "+$2 days" +%F)\""; }

# Ada is the admin, and acts for the office. Ann is a buyer.
ada=$(curl -s 127.0.0.1:8080/login -d 'name=ada&password=a long password' | field token)
ann=$(curl -s 127.0.0.1:8080/join -d 'name=ann&password=another password' | field token)

call $ada PUT /roads/ridge '{"from":"camp","to":"highway","meters":3000}'
call $ada PUT /roads/creek '{"from":"camp","to":"highway","meters":8000,"max_kg":30000}'
call $ada PUT /tracts/north '{"soil":"clay","landing":"camp"}'
id=$(call $ada POST /contracts '{"buyer":"ann","tract":"north","truck_kg":40000,'$(days 1 90)'}' | field id)

call $ann POST /contracts/$id/bookings '{"work":"hauling","truck_kg":40000,'$(days 1 7)'}'
call $ada POST /closures '{"place":{"road":"ridge"},"reason":"wet",'$(days 2 3)'}'
call $ann GET /contracts/$id/bookings
call $ann GET /contracts/$id
call $ann GET /contracts/$id/statement
kill $!
```

The server logs to server.log. The first reply, `ok`, says that it's ready, and the next three repeat the roads and the tract. Look at the last five:
1. The booking has seven days that are `booked`, each with `"route":["ridge"]`.
2. The closure comes back with its `id`.
3. Two of Ann's days are now `suspended` with the reason `no_route`, since creek's bridge is too weak for her truck.
4. Her contract has `"extension_days":2`, and its `deadline` is two days after its `last`.
5. Her statement has one entry, of two `lost` days, which names the closure.

## Settings
The server listens on `HOST` and `PORT` (127.0.0.1:8080), and keeps its data in the folder `DATA` (data/). `TIME_ZONE` (UTC), such as America/Denver, decides when a day begins. Behind a public name, list that name in `HOSTS`.

Keep `ADMIN_NAME` set, since only that admin can lower another. To replace them, start the server with an `ADMIN_NAME` that no member has, and an `ADMIN_PASSWORD` for it. The new admin can then make the former one a `buyer`.

## The API
Anyone may join, as a `buyer`. The staff are each `forester`, the `office` and the `admin`, who appoints them. Each role may do what the ones before it may, except to book for someone else.

| Request | Who | Body or query |
|-|-|-|
| `GET /healthz` | anyone | Gets 200 while the server is ready for requests |
| `POST /join`, `/login`, `/logout` | anyone | `name`, `password`. Send the reply's `token` as a bearer token |
| `PUT /members/:name/role` | admin | `role`. It applies from the member's next request. An admin's own role gets 403 `outranked`, and so does another admin's, except from the one whom `ADMIN_NAME` names |
| `PUT /roads/:name` | office | `from`, `to`, `meters`, and optionally `max_kg` and `single_operator`. Each of these is a *survey* of the road |
| `DELETE /roads/:name` | office | Retires the road |
| `PUT /tracts/:name` | office | `soil` (rock, gravel, sand, loam, clay or peat), `landing` |
| `POST /closures` | forester for a wet road, otherwise office | See below |
| `POST /closures/:id/lift` | the same | `from`, the first day that it no longer applies |
| `GET /roads`, `/roads/:name`, `/tracts`, `/tracts/:name`, `/closures` | any member | `/closures` takes `since`, which is today by default |
| `POST /contracts` | office | `buyer`, `tract`, `truck_kg`, `first`, `last`, and optionally `extension_in` (working_days, the default, or calendar_days) |
| `POST /contracts/:id/assign` | office | `buyer`. See below |
| `POST /contracts/:id/close` | office | Ends the contract tonight, and cancels its later days |
| `GET /contracts`, `/contracts/:id` | its buyer, or staff | Shows `extension_in`, `extension_days`, `passed_over_days` and `deadline`, and for one contract `lost_days` |
| `GET /contracts/:id/statement` | its buyer, or staff | See below |
| `POST /contracts/:id/bookings` | its buyer | `work` (cutting or hauling), `first`, `last`, and for hauling `truck_kg` |
| `DELETE /contracts/:id/bookings` | its buyer, or office | `?work=…&first=…&last=…` |
| `GET /contracts/:id/bookings` | its buyer, or staff | Optionally `?since=…` |
| `GET /days/:date` | staff | Everyone's work that day |

Dates are written 2027-03-01, and a period includes both ends. Names have 1 to 40 of a to z, 0 to 9 and hyphens, and joining with any other gets 400 `bad_name`. A list has `items` and `next`, which is the following page's `?from=`. Its `limit` is 1 to 200, and 50 by default. Send an `idempotency-key` header to make a write safe to retry.

**Roads** run both ways between named junctions. A tract's access roads are those that meet at its `landing`, and a haul ends at the junction named `highway`. Weights are of the loaded truck.

**A closure** has a `place`, which is `{"road":…}`, `{"tract":…}` or `{"soil":…}`, a `reason` (wet, wildlife, soil or repairs) and a `last` day. It may have a `first` day, a yearly `season`, and `stops`, which is `"everything"`, `"cutting"`, `"hauling"` or `{"trucks_over":20000}`. A lift ends it early, and it then shows `lifted_from`. This closes all clay each spring:

    {"place":{"soil":"clay"},"reason":"soil","season":{"from":"03-15","through":"05-15"},"last":"2045-12-31"}

**A booking** takes every day of its period that can be worked. The reply lists those as `booked`, with their routes, and the rest as `skipped`, with a reason. It's a 409 if none can be booked. Later, a day is `booked`, `rerouted` or `suspended`. The reasons are `tract_closed`, `no_route`, `road_taken`, `outside_contract` and `already_booked`.

**An assignment** hands a contract to another member at once, with its terms, extension, statement and bookings. The reply is the contract, or 409 `closed` if it has been closed out.

**A day is lost** if cutting, or hauling with the contract's truck, was possible on it as the forest was known at the sale, and now isn't. It needn't have been booked. Hauling doesn't count if the buyer hauls anyway, with a lighter truck. A day is also lost if its booked haul is suspended, and would have been possible at the sale, with the exceptions in NOTES.md. `extension_days` counts the lost days.

**A day is passed over** if it comes after the `last` of a contract in working days, isn't lost, has no booked work that goes ahead, and cutting or hauling with the contract's truck is impossible on it. Contracts in calendar days pass over none. Each lost or passed-over day moves the deadline by one day.

**A statement** has an entry for each run of those days that read the same, in order of date:

    {"first":"2027-03-06","last":"2027-03-10","days":5,"kind":"lost","stopped":["hauling"],"road_taken":false,"closures":[…]}

`kind` is `lost` or `passed_over`. `stopped` is the work that was lost, or that's impossible on a passed-over day. `road_taken` is true if the hauling was lost by a haul that's suspended for that reason. `closures` has those in force that stop some of that work, in the order that they were posted. A lost day only names closures from after the sale, and may name none, as when a survey took it.

## Limits
There may be 5,000 roads, counting retired ones, and 200 contracts that haven't been closed out. Bookings reach 365 days ahead, and other dates 11,000. With all of that in use, a year's booking took 0.6 s, and a closure that moved every truck for a year took 3 to 4 s, or 10 s and 2.3 GB with routes of 1,000 roads. Other writes wait meanwhile. With the whole forest closed for 30 years, listing all 200 contracts took 13 to 28 s.

The rules also allow some things that may surprise you:
- Assigning a contract back doesn't always undo a mistake, since its waiting hauls may by then have taken a single-operator road from the other buyer.
- A token haul with a very light truck can earn a day that was sold as closed to the contract's truck, if a later closure suspends it.
- A forester who buys timber can extend their own contract, by closing its road as wet.
- A wet closure that's lifted and posted again is a new one, which earns days even for those who bought knowing of the first.
- A closure can only be corrected by lifting it and posting it again, and in between, hauls on the days that it gave back can lose their single-operator road to another buyer, with no credit.
- Booking cutting on days that would be passed over brings the deadline forward, which can suspend the buyer's later hauls with no warning.
- `GET /closures` lists a lifted closure until its original last day, and can't leave such closures out.

## What's proved, and what's tested
The numbers are those of the rules in NOTES.md. **Proved** holds for every input. **Checked** means that the server tests it as it runs, and saves nothing if it fails. **Tested** means that it's only tested.

The proofs take the store and the library's calendar as given. That planning and counting come to an end is only tested, as are reading requests, working out today's date and writing replies.

### Safe routes, single-operator roads and open tracts (rules 1 to 3)
- **Proved:** Each day's plan only has work on open tracts, and hauls on unbroken routes that are open and bear their trucks. No two buyers share a single-operator road, or use one that's kept for another. What's open follows exactly from the stored surveys, closures, seasons and lifts. A booking is refused as `outside_contract` on exactly the days outside its term.
- **Checked:** Each answer of the route search, which these proofs and the next rest on. Each day that a change affects is still safe, its work is suspended as `outside_contract` exactly if it's outside its term, and whoever had a single-operator road today keeps it, unless it's retired or may now be shared.
- **Tested:** Finding the days that a change affects, giving the planner the right forest and bookings, and saving its answer. Two requests at once can't both get a road, and a crash can't save a closure or an assignment without its suspensions.

### No needless refusal (rule 4)
- **Proved:** The planner only refuses or suspends a day of the term if the tract is closed or no route is usable and free, and it gives the true reason. A haul is only on a detour if it can't have its booked route. One that can still use its route keeps it, or goes back to its booked one, unless it shares a single-operator road with a buyer who booked first. No haul is left waiting because a detour has just gone to a later one.
- **Tested:** Every day that needs replanning gets it. New bookings and single-operator detours get the shortest free route.

### Each lost day is credited once (rule 5)
- **Proved:** Lost and passed-over days are exactly as defined above, and each moves the deadline by one day. In working days, each day lost from the term as sold comes back as one that can be worked, unless the contract is closed out. Another buyer may still have the only road.
- **Tested:** Telling which hauls lost their road by an assignment or by falling past the deadline, and so earn nothing.

### Known closures earn nothing (rule 6)
- **Proved:** Unless its haul is suspended, a day is only lost if closures or surveys from after the sale stop the work. A suspended haul earns nothing if neither its truck nor the contract's could have hauled as sold. A day on which the tract was sold as closed to all work is never lost. A wet closure with no season counts as known at no sale on the days from its lift. Any other still counts at the sales before its lift, and no lift changes an earlier day.
- **Tested:** The request for a lift works in that way, and older lifts keep their effect. Whatever buyers book and cancel, they only earn days that the forest took.

### Who may see, book and cancel (rules 7 and 8)
- **Proved:** The lookups in src/access.stet give a buyer only the contracts that are theirs now, and never refuse them one by its id. The one for booking admits only the buyer, and the one for canceling exactly the buyer, the office and the admin.
- **Checked:** Nobody else books or cancels.
- **Tested:** Every route uses those lookups, even for a repeated write. None gives away another buyer's contract, except by showing that a road is taken.

### Heavier trucks (rule 9)
- **Proved:** A new haul is marked exactly if its truck is heavier than the contract's. Its day is then only lost or passed over if it would be with no booking. It can still push another buyer into the way of a lighter haul, which earns its day even if it's the same buyer's.
- **Checked:** Replanning and assignments leave the mark alone.

### The statement (rule 10)
- **Proved:** Its days add up to how far the deadline has moved. They're in order, none comes twice, and each is lost or passed over as its entry says. A lost entry names no closure that was known at the sale.
- **Tested:** Which other closures it names, `stopped`, `road_taken`, joining days into entries, and paging.

### Assignments (rules 11 and 12)
- **Proved:** The terms stay the same, apart from the buyer, and so does what was known at the sale. Each of the contract's past days keeps its bookings and its credit. Assigning it to its own buyer changes nothing.
- **Checked:** Its bookings from today on are the new buyer's. A haul only begins to earn by being suspended in a change that posts a closure, or surveys or retires a road.
- **Tested:** Its bookings carry over, and no deadline moves if nothing closes after the sale.

### Admins and names (rule 13)
- **Tested:** Only the named admin lowers an admin, and one remains. Any name that can join can be given a contract and a role.

### The records
- **Proved:** No request changes a sale's terms, apart from its buyer until it's closed out. Surveys, closures and lifts are only ever added, and they and the sales are numbered in order. No closure is posted or lifted without passing the check of the caller's role.
- **Checked:** Nothing is backdated, no past day's work changes, and a sold tract never changes. Only the office records tracts, roads, sales and assignments.
- **Tested:** The check of the role admits only staff, and a forester only for a wet road.

### Running the checks
`stet prove` runs the proofs, and `stet test --scripts` runs the tests. src/model.tests compares random histories with a plain model of the rules, and `stet test src/model.tests --for 5m` tries new ones. The scripts in test/ run the built server on the largest forests, and `slow/full.sh tmp/main` runs them with 200 contracts.
