// One day's cutting or hauling under one contract.
import json { Json }
import ./closure { Work }
import ./road { RoadId, Serial }
import ./routing { Route }

// Why work can't be done on a day. With `road_taken` there is an open route, but another operator
// has a single-operator road on it.
pub type Obstacle = tract_closed | no_route | road_taken | outside_contract
pub Obstacle is Json

pub type Status = booked | rerouted(Route) | suspended(Obstacle)

// The status of a job that's in line for roads, until the replan that follows gives it a route or
// its real obstacle. It isn't a case of its own, since no change ends with a job still waiting.
pub const awaiting_replan: Status = :suspended(:no_route)

// Why a job's status changes. `forest` is a closure, a lift, a survey or a retirement. `contracts`
// is a booking, a cancellation, an assignment, or a term's growing or shrinking.
pub type Cause = forest | contracts

// Jobs with lower serial numbers were booked first. Cutting has an empty route.
//
// `buyer` is whoever has the contract on the job's day, so an assignment leaves past days alone.
//
// A job that has lapsed earns nothing by being suspended. See `set_status`.
//
// A job is oversize if its truck is heavier than its contract's. That's stored, and not worked out,
// so that the hauls that earlier releases saved stay unmarked, and keep the days that they earn.
pub data Job {
  buyer: Text,
  tract: Text,
  work: Work,
  serial: Serial,
  booked_route: Route,
  status: Status = :booked,
  has_lapsed: Bool = false,
  is_oversize: Bool = false,
}

// The roads that the job uses as things stand.
pub fn Job.route(self) -> [RoadId] {
  match @status {
    :booked => @booked_route
    :rerouted(detour) => detour
    :suspended(_) => []
  }
}

pub fn Job.goes_ahead(self) -> Bool { @status is not :suspended(_) }

// A job lapses if it's stopped by anything but the forest, as when it falls past its deadline or an
// assignment suspends it. It gives up its roads then, so it isn't the forest's doing if someone
// else takes them. It stays lapsed until it goes ahead again.
pub fn Job.set_status(edit self, take status: Status, cause: Cause) {
  would_lapse = @has_lapsed or (@goes_ahead() and cause is :contracts)
  @status = status
  @has_lapsed = would_lapse and not @goes_ahead()
}
