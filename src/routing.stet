// Finds the way from a landing to the highway.
//
// The search isn't trusted. It comes back with evidence, which is either a route or a barrier that
// shuts the landing in, and a proved check decides. The same evidence usually holds for the next
// day too, so most days need no search. That a route is the shortest is only tested.
import graph
import ./calendar { Day }
import ./forest { Forest, Junction, highway }
import ./road { Kg, RoadId, Serial, View }

// The roads from a landing to the highway, in the order that they're driven.
pub type Route = List<RoadId>

pub data Trip { landing: Junction, truck: Kg, view: View }

// Whether each road starts where the one before it ends, and the last ends at the highway.
pub spec fn connects(woods: Forest, route: [RoadId], from: Junction) -> Bool {
  id = route.first() else return from == highway
  link = woods.links.get(id) else return false
  (link.from == from or link.to == from)
    and connects(woods, route[1..], if link.from == from { link.to } else { link.from })
}

// Whether the truck can drive this route all the way out.
pub spec fn leads_out(woods: Forest, route: [RoadId], trip: Trip) -> Bool {
  connects(woods, route, trip.landing)
    and every id in route { woods.admits(id, trip.truck, trip.view) }
}

pub fn is_way_out(woods: Forest, route: [RoadId], trip: Trip) -> Bool {
  claim result == leads_out(woods, route, trip)

  if not route.all(id => woods.admits(id, trip.truck, trip.view)) { return false }
  var at = trip.landing
  for driven, id in route {
    invariant connects(woods, route, trip.landing) == connects(woods, route[driven..], at)

    link = woods.links[id]
    if link.from != at and link.to != at { return false }
    at = if link.from == at { link.to } else { link.from }
  }

  at == highway
}

// The single-operator roads that buyers hold on one day.
pub type Holds = Map<RoadId, Text>

// The roads that one buyer has to keep off, because others hold them.
pub data Traffic { holds: read Holds, buyer: Str }

pub fn Traffic.bars(self, id: RoadId) -> Bool {
  @holds.get(id) is some(holder) and holder != @buyer
}

pub spec fn can_drive(woods: Forest, route: [RoadId], trip: Trip, traffic: Traffic) -> Bool {
  leads_out(woods, route, trip) and every id in route { not traffic.bars(id) }
}

pub fn is_drivable(woods: Forest, route: [RoadId], trip: Trip, traffic: Traffic) -> Bool {
  claim result == can_drive(woods, route, trip, traffic)

  route.all(id => not traffic.bars(id)) and is_way_out(woods, route, trip)
}

fn is_passable(woods: Forest, id: RoadId, trip: Trip, traffic: Traffic) -> Bool {
  woods.admits(id, trip.truck, trip.view) and not traffic.bars(id)
}

// A set of junctions, which shuts a truck in if it can't use any road that leaves the set.
data Barrier { is_inside: List<Bool> }

fn Barrier.has(self, junction: Junction) -> Bool { @is_inside.get(junction) == true }

spec fn Barrier.is_sealed(self, woods: Forest, trip: Trip, traffic: Traffic) -> Bool {
  not @has(highway) and every id, link in woods.links {
    @has(link.from) == @has(link.to) or not is_passable(woods, id, trip, traffic)
  }
}

proof fn no_escape(
  barrier: Barrier,
  woods: Forest,
  route: [RoadId],
  from: Junction,
  trip: Trip,
  traffic: Traffic,
) {
  require barrier.is_sealed(woods, trip, traffic) and barrier.has(from)
  claim not (connects(woods, route, from)
    and every id in route { is_passable(woods, id, trip, traffic) })
  decreases route.size

  if route.first() is some(id) and woods.links.get(id) is some(link) {
    next = if link.from == from { link.to } else { link.from }
    if barrier.has(next) { no_escape(barrier, woods, route[1..], next, trip, traffic) }
  }
}

fn Barrier.shuts_in(self, woods: Forest, trip: Trip, traffic: Traffic) -> Bool {
  claim if result {
    every route: [RoadId] { not can_drive(woods, route, trip, traffic) }
  }

  if @has(highway) or not @has(trip.landing) { return false }
  for id, link in woods.links {
    if @has(link.from) != @has(link.to) and is_passable(woods, id, trip, traffic) { return false }
  }

  prove every route: [RoadId] { not can_drive(woods, route, trip, traffic) } by {
    no_escape(self, woods, route, trip.landing, trip, traffic)
  }

  true
}

// Any shorter route would need one of the `blocked` roads, as the forest was surveyed on `day`.
data Shortest { route: Route, blocked: List<RoadId>, day: Day }

type Evidence = route(Shortest) | barrier(Barrier)

// Dijkstra's algorithm, by meters.
fn search(woods: Forest, trip: Trip, may_use: fn(RoadId) -> Bool) -> Evidence {
  require trip.landing < woods.roads_at.size

  var frontier = graph.Search.new(woods.roads_at.size)
  var is_reached = List.filled(woods.roads_at.size, false), blocked = List<RoadId>()
  frontier.start([graph.Step { to: trip.landing, cost: 0 }])
  while frontier.next() is some((at, _)) {
    if at == highway {
      path = frontier.paths.path(highway) else panic("the highway has been reached")
      return :route(Shortest {
        route: path.edges.map(id => RoadId(id)),
        blocked,
        day: trip.view.day,
      })
    }

    is_reached[at] = true
    for id in woods.roads_at[at] {
      to = woods.links[id].across(at)
      if is_reached[to] { continue }
      if not may_use(id) {
        blocked.push(id)
        continue
      }

      _ = frontier.relax(graph.Step { to, cost: u32(woods.meters(id, trip.view)), edge: u32(id) })
    }
  }

  :barrier(barrier_around(woods, is_reached))
}

// Takes in each junction that's only joined to the highway through those that were reached. A spur
// that opens there leads nowhere, so it doesn't breach the barrier.
fn barrier_around(woods: Forest, is_reached: [Bool]) -> Barrier {
  var is_inside = List.filled(woods.roads_at.size, true), pending: List<Junction> = [highway]
  while pending.pop() is some(at) {
    if is_reached[at] or not is_inside[at] { continue }
    is_inside[at] = false
    for id in woods.roads_at[at] { pending.push(woods.links[id].across(at)) }
  }

  Barrier { is_inside }
}

// Buyers hold different roads, and sales knew of different closures, so each has its own evidence.
// Trucks can share theirs, since a heavier one's route or a lighter one's barrier serves both.
data Asker { landing: Junction, known: Serial, buyer: Text }

fn Asker.new(trip: Trip, traffic: Traffic) -> Asker {
  Asker { landing: trip.landing, known: trip.view.known, buyer: traffic.buyer }
}

// What each asker's last searches of one forest found. It's checked before it's used, so it can't
// go stale.
pub type Finder {
  routes: Map<Asker, Route> = Map(),
  barriers: Map<Asker, Barrier> = Map(),
  detours: Map<Asker, List<Shortest>> = Map(),  // those that had a single-operator road
}

// This bounds a finder's memory. A detour that's forgotten just has to be searched for again.
const detours_remembered = 32

pub fn Finder.new() -> Finder { Finder {} }

pub fn Finder.shortest_route(edit self, woods: Forest, trip: Trip, traffic: Traffic) -> Route? {
  claim if result is some(route) { can_drive(woods, route, trip, traffic) }
  claim if result is none {
    every route: [RoadId] { not can_drive(woods, route, trip, traffic) }
  }

  @search_and_check(woods, trip, traffic)?.route
}

fn Finder.search_and_check(edit self, woods: Forest, trip: Trip, traffic: Traffic) -> Shortest? {
  claim if result is some(found) { can_drive(woods, found.route, trip, traffic) }
  claim if result is none {
    every route: [RoadId] { not can_drive(woods, route, trip, traffic) }
  }

  asker = Asker(trip, traffic)
  if @barriers.get(asker) is some(known) and known.shuts_in(woods, trip, traffic) { return none }

  match search(woods, trip, id => is_passable(woods, id, trip, traffic)) {
    :route(found) => {
      if not is_drivable(woods, found.route, trip, traffic) {
        panic("the search found a bad route")
      }

      @routes[asker] = found.route
      found
    }
    :barrier(barrier) => {
      if not barrier.shuts_in(woods, trip, traffic) { panic("the search missed a road") }
      @barriers[asker] = barrier
      none
    }
  }
}

// Keeps to the buyer's last route from this landing while it can be driven, and otherwise finds the
// shortest.
fn Finder.any_route(edit self, woods: Forest, trip: Trip, traffic: Traffic) -> Route? {
  claim if result is some(route) { can_drive(woods, route, trip, traffic) }
  claim if result is none {
    every route: [RoadId] { not can_drive(woods, route, trip, traffic) }
  }

  if @routes.get(Asker(trip, traffic)) is some(known) and is_drivable(woods, known, trip, traffic) {
    return known
  }

  @shortest_route(woods, trip, traffic)
}

// Like `any_route`, but a route with a single-operator road is always the shortest, since taking it
// may shut another buyer out.
pub fn Finder.detour(edit self, woods: Forest, trip: Trip, traffic: Traffic) -> Route? {
  claim if result is some(route) { can_drive(woods, route, trip, traffic) }
  claim if result is none {
    every route: [RoadId] { not can_drive(woods, route, trip, traffic) }
  }

  asker = Asker(trip, traffic)
  if @routes.get(asker) is some(last)
      and is_shared(woods, last, trip.view)
      and is_drivable(woods, last, trip, traffic) {
    return last
  }

  known = @detours.get_or_insert(asker, [])
  if known.last_where(it => it.is_still_shortest(woods, trip, traffic)) is some(it) {
    return it.route
  }

  drivable: read Shortest? = known.last_where(it => is_drivable(woods, it.route, trip, traffic))
  found = drivable?.renewed(woods, trip, traffic) else try @search_and_check(woods, trip, traffic)
  @routes[asker] = found.route
  if not is_shared(woods, found.route, trip.view) { @remember(woods, asker, found) }
  found.route
}

fn is_shared(woods: Forest, route: [RoadId], view: View) -> Bool {
  not route.any(id => woods.is_single_operator(id, view))
}

fn Finder.remember(edit self, woods: Forest, asker: Asker, found: Shortest) {
  // If the clock was set back, a survey may be still to come, and make another route shorter.
  if woods.links.any(link => link.revisions.any(it => it.since > found.day)) { return }
  edit known = @detours.get_or_insert(asker, [])
  if known.size == detours_remembered { _ = known.remove(0) }
  known.push(found)
}

fn Shortest.is_still_shortest(self, woods: Forest, trip: Trip, traffic: Traffic) -> Bool {
  @day <= trip.view.day
    and not @blocked.any(id => is_passable(woods, id, trip, traffic))
    and is_drivable(woods, @route, trip, traffic)
}

// Searches again, as if nothing were closed or taken but those of its roads that are still blocked.
// Roads that are only blocked now and then drop out this way, and cost no more searches. Returns
// none if the route that's found can't really be driven.
fn Shortest.renewed(self, woods: Forest, trip: Trip, traffic: Traffic) -> Shortest? {
  still_blocked = Set.of(@blocked.filter(id => not is_passable(woods, id, trip, traffic)))
  evidence = search(woods, trip, id => {
    woods.can_bear(id, trip.truck, trip.view) and not still_blocked.has(id)
  })

  :route(found) = evidence else return none
  if is_drivable(woods, found.route, trip, traffic) { found } else { none }
}

// Whether the truck could get out if it had the roads to itself.
pub spec fn has_way_out(woods: Forest, trip: Trip) -> Bool {
  any route: [RoadId] { leads_out(woods, route, trip) }
}

pub fn Finder.can_get_out(edit self, woods: Forest, trip: Trip) -> Bool {
  claim result == has_way_out(woods, trip)

  no_holds = Holds()
  @any_route(woods, trip, Traffic { holds: no_holds, buyer: "" }) is not none
}
