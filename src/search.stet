// Searches for the shortest way from a landing to the highway.
//
// The search isn't trusted. It comes back with evidence, which is either a route or a barrier that
// shuts the landing in, and a proved check decides. That a route is the shortest is only tested.
import graph
import ./calendar { Day }
import ./forest { Forest, Junction, highway }
import ./road { RoadId }
import ./routing { Route, Traffic, Trip, can_drive, connects, is_drivable }

fn is_passable(woods: Forest, id: RoadId, trip: Trip, traffic: Traffic) -> Bool {
  woods.admits(id, trip.truck, trip.view) and not traffic.bars(id)
}

// A set of junctions, which shuts a truck in if it can't use any road that leaves the set.
pub type Barrier { is_inside: List<Bool> }

fn Barrier.has(self, junction: Junction) -> Bool { @is_inside.get(junction) == true }

spec fn Barrier.is_sealed(self, woods: Forest, trip: Trip, traffic: Traffic) -> Bool {
  not @has(highway) and every id, link in woods.links {
    @has(link.from) == @has(link.to) or not is_passable(woods, id, trip, traffic)
  }
}

proof fn no_escape(
  barrier: Barrier,
  woods: Forest,
  route: [RoadId],
  from: Junction,
  trip: Trip,
  traffic: Traffic,
) {
  require barrier.is_sealed(woods, trip, traffic) and barrier.has(from)
  claim not (connects(woods, route, from)
    and every id in route { is_passable(woods, id, trip, traffic) })
  decreases route.size

  if route.first() is some(id) and woods.links.get(id) is some(link) {
    next = if link.from == from { link.to } else { link.from }
    if barrier.has(next) { no_escape(barrier, woods, route[1..], next, trip, traffic) }
  }
}

pub fn Barrier.shuts_in(self, woods: Forest, trip: Trip, traffic: Traffic) -> Bool {
  claim if result {
    every route: [RoadId] { not can_drive(woods, route, trip, traffic) }
  }

  if @has(highway) or not @has(trip.landing) { return false }
  for id, link in woods.links {
    if @has(link.from) != @has(link.to) and is_passable(woods, id, trip, traffic) { return false }
  }

  prove every route: [RoadId] { not can_drive(woods, route, trip, traffic) } by {
    no_escape(self, woods, route, trip.landing, trip, traffic)
  }

  true
}

// Any shorter route would need one of the `blocked` roads, as the forest was surveyed on `day`.
pub type Shortest { pub readonly route: Route, blocked: List<RoadId>, pub readonly day: Day }

pub type Evidence = route(Shortest) | barrier(Barrier)

pub fn checked(woods: Forest, trip: Trip, traffic: Traffic) -> Evidence {
  claim if result is :route(found) { can_drive(woods, found.route, trip, traffic) }
  claim if result is :barrier(_) {
    every route: [RoadId] { not can_drive(woods, route, trip, traffic) }
  }

  evidence = explore(woods, trip, id => is_passable(woods, id, trip, traffic))
  match evidence {
    :route(found) => if not is_drivable(woods, found.route, trip, traffic) {
      panic("the search found a bad route")
    }
    :barrier(barrier) => if not barrier.shuts_in(woods, trip, traffic) {
      panic("the search missed a road")
    }
  }

  evidence
}

// Dijkstra's algorithm, by meters.
fn explore(woods: Forest, trip: Trip, may_use: fn(RoadId) -> Bool) -> Evidence {
  require trip.landing < woods.roads_at.size

  var frontier = graph.Search.new(woods.roads_at.size)
  var is_reached = List.filled(woods.roads_at.size, false), blocked = List<RoadId>()
  frontier.start([graph.Step { to: trip.landing, cost: 0 }])
  while frontier.next() is some((at, _)) {
    if at == highway {
      path = frontier.paths.path(highway) else panic("the highway has been reached")
      return :route(Shortest {
        route: path.edges.map(id => RoadId(id)),
        blocked,
        day: trip.view.day,
      })
    }

    is_reached[at] = true
    for id in woods.roads_at[at] {
      to = woods.links[id].across(at)
      if is_reached[to] { continue }
      if not may_use(id) {
        blocked.push(id)
        continue
      }

      _ = frontier.relax(graph.Step { to, cost: u32(woods.meters(id, trip.view)), edge: u32(id) })
    }
  }

  :barrier(barrier_around(woods, is_reached))
}

// Takes in each junction that's only joined to the highway through those that were reached. A spur
// that opens there leads nowhere, so it doesn't breach the barrier.
fn barrier_around(woods: Forest, is_reached: [Bool]) -> Barrier {
  var is_inside = List.filled(woods.roads_at.size, true), pending: List<Junction> = [highway]
  while pending.pop() is some(at) {
    if is_reached[at] or not is_inside[at] { continue }
    is_inside[at] = false
    for id in woods.roads_at[at] { pending.push(woods.links[id].across(at)) }
  }

  Barrier { is_inside }
}

pub fn Shortest.is_still_shortest(self, woods: Forest, trip: Trip, traffic: Traffic) -> Bool {
  @day <= trip.view.day
    and not @blocked.any(id => is_passable(woods, id, trip, traffic))
    and is_drivable(woods, @route, trip, traffic)
}

// Searches again, as if nothing were closed or taken but those of its roads that are still blocked.
// Roads that are only blocked now and then drop out this way, and cost no more searches. Returns
// none if the route that's found can't really be driven.
pub fn Shortest.renewed(self, woods: Forest, trip: Trip, traffic: Traffic) -> Shortest? {
  still_blocked = Set.of(@blocked.filter(id => not is_passable(woods, id, trip, traffic)))
  evidence = explore(woods, trip, id => {
    woods.can_bear(id, trip.truck, trip.view) and not still_blocked.has(id)
  })

  :route(found) = evidence else return none
  if is_drivable(woods, found.route, trip, traffic) { found } else { none }
}
