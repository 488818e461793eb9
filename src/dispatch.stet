// Shares the roads among one day's jobs.
import ./closure { Work }
import ./forest { Forest }
import ./job { Job, Obstacle, Status }
import ./road { RoadId, Serial, View }
import ./routing { Finder, Holds, Route, Traffic, Trip }

// The tract is open to this work, and a truck can get all the way out by this route.
spec fn is_safe_by(woods: Forest, view: View, tract: Str, work: Work, route: [RoadId]) -> Bool {
  site = woods.sites.get(tract) else return false
  woods.is_open(site, work, view) and match work {
    :cutting => true
    :hauling(truck) => routing.leads_out(woods, route, Trip { landing: site.landing, truck, view })
  }
}

spec fn is_safe(woods: Forest, view: View, planned: Job) -> Bool {
  not planned.goes_ahead() or is_safe_by(woods, view, planned.tract, planned.work, planned.route())
}

// Two operators would meet on a single-operator road.
spec fn clash(woods: Forest, view: View, a: Job, b: Job) -> Bool {
  a.buyer != b.buyer
    and any id in a.route() { woods.is_single_operator(id, view) and b.route().has(id) }
}

pub spec fn is_sound(woods: Forest, view: View, jobs: [Job]) -> Bool {
  (every a in jobs { is_safe(woods, view, a) }) and every a in jobs {
    every b in jobs { not clash(woods, view, a, b) }
  }
}

// What a sound plan means for a driver, in terms of the surveys and closures themselves: no road on
// the route is retired, too weak for the truck, or under a closure that stops it.
pub proof fn every_road_is_safe_to_drive(
  woods: Forest,
  view: View,
  jobs: [Job],
  at: Size,
  id: RoadId,
) {
  require is_sound(woods, view, jobs) and at < jobs.size and jobs[at].route().has(id)
  claim if jobs[at].work is :hauling(truck) {
    woods.links.get(id) is some(link)
      and road.current_survey(link.revisions, view) is some(survey)
      and not (survey.max_kg is some(limit) and limit < truck)
      and every it in link.closures {
        if it.is_in_force(view) {
          it.stops is :cutting or (it.stops is :trucks_over(most) and truck <= most)
        }
      }
  }
}

spec fn is_held(woods: Forest, view: View, holds: Holds, planned: Job) -> Bool {
  every id in planned.route() {
    if woods.is_single_operator(id, view) { holds.get(id) == planned.buyer }
  }
}

// Each hold is on a single-operator road that one of the holder's jobs uses.
spec fn are_in_use(woods: Forest, view: View, holds: Holds, jobs: [Job]) -> Bool {
  every id: RoadId {
    if holds.get(id) is some(holder) {
      woods.is_single_operator(id, view)
        and any user in jobs { user.buyer == holder and user.route().has(id) }
    }
  }
}

spec fn keeps(later: Holds, earlier: Holds) -> Bool {
  every id: RoadId {
    if earlier.has(id) { later.get(id) == earlier.get(id) }
  }
}

spec fn is_clear(holds: Holds, buyer: Str, route: [RoadId]) -> Bool {
  every id in route { not Traffic { holds, buyer }.bars(id) }
}

fn hold(edit holds: Holds, woods: Forest, view: View, planned: Job) {
  proved require is_clear(holds, planned.buyer, planned.route())
  claim is_held(woods, view, holds, planned) and keeps(holds, old holds)
  claim every id: RoadId {
    holds.get(id) == (old holds).get(id)
      or (holds.get(id) == planned.buyer
        and woods.is_single_operator(id, view)
        and planned.route().has(id))
  }

  for id in planned.route() {
    if woods.is_single_operator(id, view) { holds[id] = planned.buyer }
  }
}

// Whether the job could go ahead by this route.
fn can_take(woods: Forest, view: View, holds: Holds, planned: Job, route: [RoadId]) -> Bool {
  claim result
    == (is_safe_by(woods, view, planned.tract, planned.work, route)
      and is_clear(holds, planned.buyer, route))

  site = woods.sites.get(planned.tract) else return false
  traffic = Traffic { holds, buyer: planned.buyer }
  woods.is_open(site, planned.work, view) and match planned.work {
    :cutting => route.all(id => not traffic.bars(id))
    :hauling(truck) =>
      routing.is_drivable(woods, route, Trip { landing: site.landing, truck, view }, traffic)
  }
}

// Returns the roads that these jobs hold, or none if one of them is unsafe or two of them clash.
pub fn checked_holds(woods: Forest, view: View, jobs: [Job]) -> Holds? {
  claim if result is some(holds) {
    is_sound(woods, view, jobs) and every planned in jobs { is_held(woods, view, holds, planned) }
  }

  claim if result is some(holds) { are_in_use(woods, view, holds, jobs) }

  var holds = Holds()
  for done, planned in jobs {
    invariant every earlier in jobs[..done] {
      is_safe(woods, view, earlier) and is_held(woods, view, holds, earlier)
    }

    if not planned.goes_ahead() { continue }
    if not can_take(woods, view, holds, planned, planned.route()) { return none }
    hold(edit holds, woods, view, planned)
  }

  holds
}

type Choice = shortest | same_as_last

// Returns a route for the work, or fails with what's in its way.
fn find_way(
  woods: Forest,
  view: View,
  tract: Str,
  work: Work,
  traffic: Traffic,
  choice: Choice,
  edit finder: Finder,
) -> Route {
  claim if succeeds {
    is_safe_by(woods, view, tract, work, result) and is_clear(traffic.holds, traffic.buyer, result)
  }

  claim if fails {
    every route: [RoadId] {
      not (is_safe_by(woods, view, tract, work, route)
        and is_clear(traffic.holds, traffic.buyer, route))
    }
  }

  site = woods.sites[tract]
  if not woods.is_open(site, work, view) { fail Obstacle.tract_closed }
  :hauling(truck) = work else return []
  trip = Trip { landing: site.landing, truck, view }
  found = match choice {
    :shortest => finder.shortest_route(woods, trip, traffic)
    :same_as_last => finder.any_route(woods, trip, traffic)
  }

  found
    else fail if finder.can_get_out(woods, trip) { Obstacle.road_taken } else { Obstacle.no_route }
}

pub data Wish { buyer: Text, tract: Text, work: Work, serial: Serial }

// Returns a job that fits among those that are booked, or fails with what's in its way.
pub fn fit(woods: Forest, view: View, booked: [Job], wish: Wish, edit finder: Finder) -> Job {
  claim if succeeds {
    result.goes_ahead() and result.work == wish.work and is_sound(woods, view, booked + [result])
  }

  // Work is only refused if every route would be unsafe, or would meet another operator.
  claim if fails {
    every route: [RoadId] {
      not is_safe_by(woods, view, wish.tract, wish.work, route) or any other in booked {
        other.buyer != wish.buyer
          and any id in route { woods.is_single_operator(id, view) and other.route().has(id) }
      }
    }
  }

  Wish { buyer, tract, work, serial } = wish
  holds = checked_holds(woods, view, booked) else panic("only sound plans are saved")
  booked_route =
    find_way(woods, view, tract, work, Traffic { holds, buyer }, :shortest, edit finder)
  Job { buyer, tract, work, serial, booked_route }
}

// Only the status differs.
spec fn is_same_job(a: Job, b: Job) -> Bool { a == Job { ..b, status: a.status } }

// Reroutes or suspends the jobs that can't go ahead as they are, and restores those that can. A job
// keeps its roads while it can use them, and what's left goes to the others in the order given.
pub fn replan(woods: Forest, view: View, edit jobs: [Job], edit finder: Finder) {
  claim is_sound(woods, view, jobs)
  claim every at, planned in jobs { is_same_job(planned, (old jobs)[at]) }

  loop {
    holds = suspend_blocked(woods, view, edit jobs)

    // A job that leaves its detour may free a road that an earlier one is waiting for.
    has_left_detour = improve(woods, view, holds, edit jobs, edit finder)
    if not has_left_detour { return }
  }
}

// Returns the roads that the rest of the jobs hold.
fn suspend_blocked(woods: Forest, view: View, edit jobs: [Job]) -> Holds {
  claim every planned in jobs {
    is_safe(woods, view, planned) and is_held(woods, view, result, planned)
  }

  claim every at, planned in jobs { is_same_job(planned, (old jobs)[at]) }

  var holds = Holds()
  for done in 0..jobs.size {
    if not jobs[done].goes_ahead() { continue }
    if can_take(woods, view, holds, jobs[done], jobs[done].route()) {
      hold(edit holds, woods, view, jobs[done])
    } else {
      jobs[done].status = :suspended(:no_route)  // `improve` finds the real reason, or a detour.
    }
  }

  holds
}

// Returns whether any job went back from a detour to its booked route.
fn improve(
  woods: Forest,
  view: View,
  take holds: Holds,
  edit jobs: [Job],
  edit finder: Finder,
) -> Bool {
  proved require every planned in jobs {
    is_safe(woods, view, planned) and is_held(woods, view, holds, planned)
  }

  claim is_sound(woods, view, jobs)
  claim every at, planned in jobs { is_same_job(planned, (old jobs)[at]) }

  var held = holds, has_left_detour = false
  for next in 0..jobs.size {
    invariant every planned in jobs {
      is_safe(woods, view, planned) and is_held(woods, view, held, planned)
    }

    status = better_status(woods, view, held, jobs[next], edit finder) else continue
    if jobs[next].status is :rerouted(_) { has_left_detour = true }
    jobs[next].status = status
    hold(edit held, woods, view, jobs[next])
  }

  has_left_detour
}

// Returns none if the job should stay as it is.
fn better_status(
  woods: Forest,
  view: View,
  holds: Holds,
  planned: Job,
  edit finder: Finder,
) -> Status? {
  claim if result is some(status) {
    is_safe(woods, view, Job { ..planned, status })
      and is_clear(holds, planned.buyer, Job { ..planned, status }.route())
  }

  claim if result is some(:suspended(_)) {
    every route: [RoadId] {
      not (is_safe_by(woods, view, planned.tract, planned.work, route)
        and is_clear(holds, planned.buyer, route))
    }
  }

  if planned.status is :booked | :suspended(:outside_contract) { return none }
  if can_take(woods, view, holds, planned, planned.booked_route) { return :booked }
  if planned.status is :rerouted(_) { return none }

  traffic = Traffic { holds, buyer: planned.buyer }
  detour = find_way(
    woods,
    view,
    planned.tract,
    planned.work,
    traffic,
    :same_as_last,
    edit finder,
  ) catch obstacle {
    return :suspended(obstacle)
  }

  :rerouted(detour)
}
