// Shares the roads among one day's jobs.
//
// Throughout, `kept` has the single-operator roads that buyers have already had that day. Each is
// still its buyer's, whether or not any of their jobs is on it.
import ./closure { Work }
import ./forest { Forest }
import ./job { Job, Obstacle, Status, awaiting_replan }
import ./road { RoadId, Serial, View }
import ./route_finder { Finder }
import ./routing { Holds, Route, Traffic, Trip }

// The tract is open to this work, and a truck can get all the way out by this route.
spec fn is_safe_by(woods: Forest, view: View, tract: Str, work: Work, route: [RoadId]) -> Bool {
  site = woods.sites.get(tract) else return false
  woods.is_open(site, work, view) and match work {
    :cutting => true
    :hauling(truck) => routing.leads_out(woods, route, Trip { landing: site.landing, truck, view })
  }
}

spec fn is_safe(woods: Forest, view: View, planned: Job) -> Bool {
  not planned.goes_ahead() or is_safe_by(woods, view, planned.tract, planned.work, planned.route())
}

// Two operators would meet on a single-operator road.
spec fn clash(woods: Forest, view: View, a: Job, b: Job) -> Bool {
  a.buyer != b.buyer
    and any id in a.route() { woods.is_single_operator(id, view) and b.route().has(id) }
}

// No other buyer has already had any of the route's single-operator roads.
spec fn spares(woods: Forest, view: View, kept: Holds, buyer: Str, route: [RoadId]) -> Bool {
  every id in route {
    if woods.is_single_operator(id, view) and kept.get(id) is some(holder) { holder == buyer }
  }
}

pub spec fn is_sound(woods: Forest, view: View, kept: Holds, jobs: [Job]) -> Bool {
  every a in jobs {
    is_safe(woods, view, a)
      and spares(woods, view, kept, a.buyer, a.route())
      and every b in jobs { not clash(woods, view, a, b) }
  }
}

// What a sound plan means for a driver, in terms of the surveys and closures themselves: no road on
// the route is retired, too weak for the truck, or under a closure that stops it.
pub proof fn every_road_is_safe_to_drive(
  woods: Forest,
  view: View,
  kept: Holds,
  jobs: [Job],
  at: Size,
  id: RoadId,
) {
  require is_sound(woods, view, kept, jobs) and at < jobs.size and jobs[at].route().has(id)
  claim if jobs[at].work is :hauling(truck) {
    woods.links.get(id) is some(link)
      and road.current_survey(link.revisions, view) is some(survey)
      and not (survey.max_kg is some(limit) and limit < truck)
      and every it in link.closures {
        if it.is_in_force(view) {
          it.stops is :cutting or (it.stops is :trucks_over(most) and truck <= most)
        }
      }
  }
}

// No other buyer's job is on any of the route's single-operator roads.
spec fn is_free(woods: Forest, view: View, jobs: [Job], buyer: Str, route: [RoadId]) -> Bool {
  every other in jobs {
    other.buyer == buyer or every id in route {
      not (woods.is_single_operator(id, view) and other.route().has(id))
    }
  }
}

// Why work can't be done, given that it can't.
spec fn obstacle_to(woods: Forest, view: View, tract: Str, work: Work) -> Obstacle {
  site = woods.sites.get(tract) else return :tract_closed
  if not woods.is_open(site, work, view) { return :tract_closed }
  :hauling(truck) = work else return :road_taken
  if routing.has_way_out(woods, Trip { landing: site.landing, truck, view }) {
    :road_taken
  } else {
    :no_route
  }
}

spec fn is_held(woods: Forest, view: View, holds: Holds, planned: Job) -> Bool {
  every id in planned.route() {
    if woods.is_single_operator(id, view) { holds.get(id) == planned.buyer }
  }
}

// Each hold is on a single-operator road that's kept for the holder, or that one of their jobs
// uses.
spec fn are_in_use(woods: Forest, view: View, kept: Holds, holds: Holds, jobs: [Job]) -> Bool {
  every id: RoadId {
    if holds.get(id) is some(holder) {
      woods.is_single_operator(id, view)
        and (kept.get(id) == holder
          or any user in jobs { user.buyer == holder and user.route().has(id) })
    }
  }
}

// Each kept road is held by its buyer, unless a survey has since let buyers share it.
spec fn honors(woods: Forest, view: View, kept: Holds, holds: Holds) -> Bool {
  every id: RoadId {
    if woods.is_single_operator(id, view) and kept.has(id) { holds.get(id) == kept.get(id) }
  }
}

fn still_kept(woods: Forest, view: View, kept: Holds) -> Holds {
  claim every id: RoadId {
    result.get(id) == if woods.is_single_operator(id, view) { kept.get(id) } else { none }
  }

  kept.filter((id, _) => woods.is_single_operator(id, view))
}

spec fn keeps(later: Holds, earlier: Holds) -> Bool {
  every id: RoadId {
    if earlier.has(id) { later.get(id) == earlier.get(id) }
  }
}

spec fn is_clear(holds: Holds, buyer: Str, route: [RoadId]) -> Bool {
  every id in route { not Traffic { holds, buyer }.bars(id) }
}

fn hold(edit holds: Holds, woods: Forest, view: View, planned: Job) {
  proved require is_clear(holds, planned.buyer, planned.route())
  claim is_held(woods, view, holds, planned) and keeps(holds, old holds)
  claim every id: RoadId {
    holds.get(id) == (old holds).get(id)
      or (holds.get(id) == planned.buyer
        and woods.is_single_operator(id, view)
        and planned.route().has(id))
  }

  for id in planned.route() {
    if woods.is_single_operator(id, view) { holds[id] = planned.buyer }
  }
}

// Whether the job could go ahead by this route.
fn can_take(woods: Forest, view: View, holds: Holds, planned: Job, route: [RoadId]) -> Bool {
  claim result
    == (is_safe_by(woods, view, planned.tract, planned.work, route)
      and is_clear(holds, planned.buyer, route))

  site = woods.sites.get(planned.tract) else return false
  traffic = Traffic { holds, buyer: planned.buyer }
  woods.is_open(site, planned.work, view) and match planned.work {
    :cutting => route.all(id => not traffic.bars(id))
    :hauling(truck) =>
      routing.is_drivable(woods, route, Trip { landing: site.landing, truck, view }, traffic)
  }
}

// Returns the roads that are kept or that these jobs hold. It's none if a job is unsafe, or is on a
// road that another buyer has.
pub fn checked_holds(woods: Forest, view: View, kept: Holds, jobs: [Job]) -> Holds? {
  claim if result is some(holds) {
    is_sound(woods, view, kept, jobs)
      and every planned in jobs { is_held(woods, view, holds, planned) }
  }

  claim if result is some(holds) {
    are_in_use(woods, view, kept, holds, jobs) and honors(woods, view, kept, holds)
  }

  claim if is_sound(woods, view, kept, jobs) { result is not none }

  var holds = still_kept(woods, view, kept)
  for done, planned in jobs {
    invariant honors(woods, view, kept, holds)
    invariant every earlier in jobs[..done] {
      is_safe(woods, view, earlier) and is_held(woods, view, holds, earlier)
    }

    if not planned.goes_ahead() { continue }
    if not can_take(woods, view, holds, planned, planned.route()) { return none }
    hold(edit holds, woods, view, planned)
  }

  holds
}

type Choice = shortest | detour

// Returns a route for the work, or fails with what's in its way.
fn find_way(
  woods: Forest,
  view: View,
  tract: Str,
  work: Work,
  traffic: Traffic,
  choice: Choice,
  edit finder: Finder,
) -> Route {
  claim if succeeds {
    is_safe_by(woods, view, tract, work, result) and is_clear(traffic.holds, traffic.buyer, result)
  }

  claim if fails {
    every route: [RoadId] {
      not (is_safe_by(woods, view, tract, work, route)
        and is_clear(traffic.holds, traffic.buyer, route))
    }
  }

  claim if fails obstacle { obstacle == obstacle_to(woods, view, tract, work) }

  site = woods.sites[tract]
  if not woods.is_open(site, work, view) { fail Obstacle.tract_closed }
  :hauling(truck) = work else return []
  trip = Trip { landing: site.landing, truck, view }
  found = match choice {
    :shortest => finder.shortest(woods, trip, traffic)?.route
    :detour => finder.detour(woods, trip, traffic)
  }

  found
    else fail if finder.can_get_out(woods, trip) { Obstacle.road_taken } else { Obstacle.no_route }
}

pub data Wish { buyer: Text, tract: Text, work: Work, serial: Serial }

// Returns a job that fits among those that are booked, or fails with what's in its way.
pub fn fit(
  woods: Forest,
  view: View,
  kept: Holds,
  booked: [Job],
  wish: Wish,
  edit finder: Finder,
) -> Job {
  claim if succeeds {
    result.goes_ahead()
      and result.work == wish.work
      and is_sound(woods, view, kept, booked + [result])
  }

  claim if succeeds {
    result.buyer == wish.buyer and result.tract == wish.tract and result.serial == wish.serial
  }

  claim if fails obstacle { obstacle == obstacle_to(woods, view, wish.tract, wish.work) }

  // Work is only refused if every route would be unsafe, or has a road that's another operator's.
  claim if fails {
    every route: [RoadId] {
      not is_safe_by(woods, view, wish.tract, wish.work, route)
        or not spares(woods, view, kept, wish.buyer, route)
        or any other in booked {
          other.buyer != wish.buyer
            and any id in route { woods.is_single_operator(id, view) and other.route().has(id) }
        }
    }
  }

  Wish { buyer, tract, work, serial } = wish
  holds = checked_holds(woods, view, kept, booked) else panic("only sound plans are saved")
  booked_route =
    find_way(woods, view, tract, work, Traffic { holds, buyer }, :shortest, edit finder)
  Job { buyer, tract, work, serial, booked_route }
}

// Only the status differs, and neither job is outside its contract unless both are.
spec fn is_same_job(a: Job, b: Job) -> Bool {
  a == Job { ..b, status: a.status }
    and (a.status is :suspended(:outside_contract)) == (b.status is :suspended(:outside_contract))
}

spec fn could_take(
  woods: Forest,
  view: View,
  kept: Holds,
  jobs: [Job],
  planned: Job,
  route: [RoadId],
) -> Bool {
  is_safe_by(woods, view, planned.tract, planned.work, route)
    and spares(woods, view, kept, planned.buyer, route)
    and is_free(woods, view, jobs, planned.buyer, route)
}

// The job is only on a detour if it can't have its booked route. It's only suspended if it can't
// have any, and then for the true reason.
spec fn is_at_its_best(woods: Forest, view: View, kept: Holds, jobs: [Job], planned: Job) -> Bool {
  match planned.status {
    :booked | :suspended(:outside_contract) => true
    :rerouted(_) => not could_take(woods, view, kept, jobs, planned, planned.booked_route)
    :suspended(obstacle) => obstacle == obstacle_to(woods, view, planned.tract, planned.work)
      and every route: [RoadId] { not could_take(woods, view, kept, jobs, planned, route) }
  }
}

// The job is safe as it is, keeps off others' kept roads, and meets nobody who booked before it.
spec fn can_stay(woods: Forest, view: View, kept: Holds, jobs: [Job], at: Size) -> Bool {
  at < jobs.size
    and jobs[at].goes_ahead()
    and could_take(woods, view, kept, jobs[..at], jobs[at], jobs[at].route())
}

// The job is as it was, or is back on its booked route.
spec fn has_stayed(now: Job, was: Job) -> Bool { now.status == was.status or now.status is :booked }

// The job at `other` booked before the one at `at`, or never had to wait for a road.
spec fn has_priority(jobs: [Job], before: [Job], other: Int, at: Int) -> Bool {
  other < at
    or (jobs.get(other) is some(now)
      and before.get(other) is some(was)
      and was.goes_ahead()
      and has_stayed(now, was))
}

// If the job is waiting for a road, each safe route has a road that's kept for another buyer, or
// meets one who has priority.
spec fn has_had_its_turn(
  woods: Forest,
  view: View,
  kept: Holds,
  jobs: [Job],
  before: [Job],
  at: Int,
) -> Bool {
  planned = jobs.get(at) else return true
  planned.goes_ahead() or planned.status is :suspended(:outside_contract) or every route: [RoadId] {
    not is_safe_by(woods, view, planned.tract, planned.work, route)
      or not spares(woods, view, kept, planned.buyer, route)
      or any other_at, other in jobs {
        has_priority(jobs, before, other_at, at)
          and other.buyer != planned.buyer
          and any id in route { woods.is_single_operator(id, view) and other.route().has(id) }
      }
  }
}

// Reroutes or suspends the jobs that can't go ahead as they are, and restores those that can. A job
// keeps its roads while it can use them, and what's left goes to the others in the order given.
pub fn replan(woods: Forest, view: View, kept: Holds, edit jobs: [Job], edit finder: Finder) {
  claim is_sound(woods, view, kept, jobs)
  claim every at, planned in jobs { is_same_job(planned, (old jobs)[at]) }
  claim every planned in jobs { is_at_its_best(woods, view, kept, jobs, planned) }

  // Nobody is moved to make room for someone else.
  claim every at, planned in jobs {
    if can_stay(woods, view, kept, old jobs, at) { has_stayed(planned, (old jobs)[at]) }
  }

  // Nobody is left waiting because a detour went to someone who was later in line.
  claim every at in 0..jobs.size { has_had_its_turn(woods, view, kept, jobs, old jobs, at) }

  loop {
    invariant every at, planned in jobs {
      if can_stay(woods, view, kept, old jobs, at) {
        has_stayed(planned, (old jobs)[at]) and can_stay(woods, view, kept, jobs, at)
      }
    }

    invariant every at, planned in jobs {
      if planned.goes_ahead() {
        (old jobs)[at].goes_ahead() and has_stayed(planned, (old jobs)[at])
      }
    }

    holds = suspend_blocked(woods, view, kept, edit jobs)
    was_waiting = jobs.map(planned => not planned.goes_ahead())
    has_left_detour = improve(woods, view, kept, holds, edit jobs, edit finder)
    if not has_left_detour { return }

    // That may have freed a road for someone who was passed over, so the line starts again.
    suspend_again(edit jobs, was_waiting)
  }
}

fn suspend_again(edit jobs: [Job], was_waiting: [Bool]) {
  require was_waiting.size == jobs.size
  claim every at, planned in jobs {
    is_same_job(planned, (old jobs)[at])
      and if was_waiting[at] { not planned.goes_ahead() } else { planned == (old jobs)[at] }
  }

  for at in 0..jobs.size {
    if was_waiting[at] and jobs[at].goes_ahead() { jobs[at].status = awaiting_replan }
  }
}

// Returns the roads that are kept, or that the rest of the jobs hold.
fn suspend_blocked(woods: Forest, view: View, kept: Holds, edit jobs: [Job]) -> Holds {
  claim every planned in jobs {
    is_safe(woods, view, planned) and is_held(woods, view, result, planned)
  }

  claim every at, planned in jobs { is_same_job(planned, (old jobs)[at]) }
  claim are_in_use(woods, view, kept, result, jobs) and honors(woods, view, kept, result)
  claim every at, planned in jobs {
    if planned.goes_ahead() or can_stay(woods, view, kept, old jobs, at) {
      planned == (old jobs)[at]
    }
  }

  var holds = still_kept(woods, view, kept)
  for done in 0..jobs.size {
    invariant are_in_use(woods, view, kept, holds, jobs[..done])
    invariant honors(woods, view, kept, holds)

    if not jobs[done].goes_ahead() { continue }
    if can_take(woods, view, holds, jobs[done], jobs[done].route()) {
      hold(edit holds, woods, view, jobs[done])
    } else {
      jobs[done].status = awaiting_replan
    }
  }

  holds
}

// The same as `is_at_its_best`, going by the roads that are held.
spec fn is_settled(woods: Forest, view: View, holds: Holds, planned: Job) -> Bool {
  match planned.status {
    :booked | :suspended(:outside_contract) => true
    :rerouted(_) => not (is_safe_by(woods, view, planned.tract, planned.work, planned.booked_route)
      and is_clear(holds, planned.buyer, planned.booked_route))
    :suspended(obstacle) => obstacle == obstacle_to(woods, view, planned.tract, planned.work)
      and every route: [RoadId] {
        not (is_safe_by(woods, view, planned.tract, planned.work, route)
          and is_clear(holds, planned.buyer, route))
      }
  }
}

// Returns whether any job went back from a detour to its booked route.
fn improve(
  woods: Forest,
  view: View,
  kept: Holds,
  take holds: Holds,
  edit jobs: [Job],
  edit finder: Finder,
) -> Bool {
  proved require every planned in jobs {
    is_safe(woods, view, planned) and is_held(woods, view, holds, planned)
  }

  proved require are_in_use(woods, view, kept, holds, jobs) and honors(woods, view, kept, holds)
  claim is_sound(woods, view, kept, jobs)
  claim every at, planned in jobs { is_same_job(planned, (old jobs)[at]) }
  claim result or every planned in jobs { is_at_its_best(woods, view, kept, jobs, planned) }
  claim result
    or every at in 0..jobs.size { has_had_its_turn(woods, view, kept, jobs, old jobs, at) }
  claim every at, planned in jobs {
    if (old jobs)[at].goes_ahead() { has_stayed(planned, (old jobs)[at]) }
  }

  var held = holds, has_left_detour = false
  for next in 0..jobs.size {
    invariant every planned in jobs {
      is_safe(woods, view, planned) and is_held(woods, view, held, planned)
    }

    invariant honors(woods, view, kept, held)
    invariant has_left_detour or are_in_use(woods, view, kept, held, jobs)
    invariant every at in 0..next { is_settled(woods, view, held, jobs[at]) }
    invariant every at in next..jobs.size { jobs[at] == (old jobs)[at] }
    invariant has_left_detour
      or every at in 0..next { has_had_its_turn(woods, view, kept, jobs, old jobs, at) }

    status = better_status(woods, view, held, jobs[next], edit finder) else continue
    if jobs[next].status is :rerouted(_) { has_left_detour = true }
    jobs[next].status = status
    hold(edit held, woods, view, jobs[next])
  }

  has_left_detour
}

// Returns none if the job should stay as it is.
fn better_status(
  woods: Forest,
  view: View,
  holds: Holds,
  planned: Job,
  edit finder: Finder,
) -> Status? {
  claim if result is some(status) {
    is_safe(woods, view, Job { ..planned, status })
      and is_clear(holds, planned.buyer, Job { ..planned, status }.route())
  }

  claim is_settled(woods, view, holds, Job { ..planned, status: result else planned.status })
  claim if result is some(status) {
    is_same_job(Job { ..planned, status }, planned)
      and (not planned.goes_ahead() or (planned.status is :rerouted(_) and status is :booked))
  }

  if planned.status is :booked | :suspended(:outside_contract) { return none }
  if can_take(woods, view, holds, planned, planned.booked_route) { return :booked }
  if planned.status is :rerouted(_) { return none }

  traffic = Traffic { holds, buyer: planned.buyer }
  detour = find_way(
    woods,
    view,
    planned.tract,
    planned.work,
    traffic,
    :detour,
    edit finder,
  ) catch obstacle {
    return :suspended(obstacle)
  }

  :rerouted(detour)
}
