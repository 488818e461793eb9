// Answers questions about routes, and remembers enough that most days need no search. There are
// three questions:
//
// - `shortest` is for a new booking.
// - `detour` is for a haul that can't have its booked route.
// - `can_get_out` is for when it only matters whether there's a way, with other buyers left out.
import ./forest { Forest, Junction }
import ./road { RoadId, Serial, View }
import ./routing { Holds, Route, Traffic, Trip, can_drive, is_drivable }
import ./search { Barrier, Shortest }

// Buyers hold different roads, and sales knew of different closures, so each has its own evidence.
// Trucks can share theirs, since a heavier one's route or a lighter one's barrier serves both.
data Asker { landing: Junction, known: Serial, buyer: Text }

fn Asker.new(trip: Trip, traffic: Traffic) -> Asker {
  Asker { landing: trip.landing, known: trip.view.known, buyer: traffic.buyer }
}

// What each asker's last searches of one forest found. It's checked before it's used, so it can't
// go stale.
pub type Finder {
  routes: Map<Asker, Route> = Map(),            // the last route that was found
  barriers: Map<Asker, Barrier> = Map(),        // the last evidence that there was none
  detours: Map<Asker, List<Shortest>> = Map(),  // recent ones that had a single-operator road
}

// This bounds a finder's memory. A detour that's forgotten just has to be searched for again.
const detours_remembered = 32

pub fn Finder.new() -> Finder { Finder {} }

// Searches afresh, unless the last barrier still shuts the truck in.
pub fn Finder.shortest(edit self, woods: Forest, trip: Trip, traffic: Traffic) -> Shortest? {
  claim if result is some(found) { can_drive(woods, found.route, trip, traffic) }
  claim if result is none {
    every route: [RoadId] { not can_drive(woods, route, trip, traffic) }
  }

  asker = Asker(trip, traffic)
  if @barriers.get(asker) is some(known) and known.shuts_in(woods, trip, traffic) { return none }

  match search.checked(woods, trip, traffic) {
    :route(found) => {
      @routes[asker] = found.route
      found
    }
    :barrier(barrier) => {
      @barriers[asker] = barrier
      none
    }
  }
}

// Any route will do if buyers can share it. One with a single-operator road has to be the shortest,
// since taking it may shut another buyer out.
//
// A closure may move every truck for a year, so the two answers that need no search come first. Of
// the two searches, the one whose evidence will serve more days comes first.
pub fn Finder.detour(edit self, woods: Forest, trip: Trip, traffic: Traffic) -> Route? {
  claim if result is some(route) { can_drive(woods, route, trip, traffic) }
  claim if result is none {
    every route: [RoadId] { not can_drive(woods, route, trip, traffic) }
  }

  // 1. Keep to the last route, if it's in nobody's way.
  asker = Asker(trip, traffic)
  if @routes.get(asker) is some(last)
      and is_shared(woods, last, trip.view)
      and is_drivable(woods, last, trip, traffic) {
    return last
  }

  // 2. Use an earlier detour again, if all that made it the shortest still holds.
  known = @detours.get_or_insert(asker, [])
  if known.last_where(it => it.is_still_shortest(woods, trip, traffic)) is some(it) {
    return it.route
  }

  // 3. Renew the evidence of one that can still be driven, or else 4. search afresh.
  drivable: read Shortest? = known.last_where(it => is_drivable(woods, it.route, trip, traffic))
  found = drivable?.renewed(woods, trip, traffic) else try @shortest(woods, trip, traffic)
  @routes[asker] = found.route
  if not is_shared(woods, found.route, trip.view) { @remember_detour(woods, asker, found) }
  found.route
}

fn is_shared(woods: Forest, route: [RoadId], view: View) -> Bool {
  not route.any(id => woods.is_single_operator(id, view))
}

fn Finder.remember_detour(edit self, woods: Forest, asker: Asker, found: Shortest) {
  // If the clock was set back, a survey may be still to come, and make another route shorter.
  if woods.links.any(link => link.revisions.any(it => it.since > found.day)) { return }
  edit known = @detours.get_or_insert(asker, [])
  if known.size == detours_remembered { _ = known.remove(0) }
  known.push(found)
}

// With no road held, it doesn't matter who drives. This is no member's id, so a route that's found
// with other buyers left out never becomes a buyer's last route, which would change their detours.
const nobody = ""

// Whether the truck could get out if it had the roads to itself.
pub fn Finder.can_get_out(edit self, woods: Forest, trip: Trip) -> Bool {
  claim result == routing.has_way_out(woods, trip)

  no_holds = Holds()
  alone = Traffic { holds: no_holds, buyer: nobody }
  if @routes.get(Asker(trip, alone)) is some(last) and routing.is_way_out(woods, last, trip) {
    return true
  }

  @shortest(woods, trip, alone) is not none
}
