// One day's cutting or hauling under one contract.
import json { Json }
import ./closure { Work }
import ./road { RoadId, Serial }
import ./routing { Route }

// Why work can't be done on a day. With `road_taken` there is an open route, but another operator
// has a single-operator road on it.
pub type Obstacle = tract_closed | no_route | road_taken | outside_contract
pub Obstacle is Json

pub type Status = booked | rerouted(Route) | suspended(Obstacle)

// Jobs with lower serial numbers were booked first. Cutting has an empty route.
//
// `buyer` is whoever has the contract on the job's day, so an assignment leaves past days alone.
//
// A job has lapsed if it was going ahead until it fell outside its contract or an assignment
// suspended it, and hasn't gone ahead since. It gave up its roads then, so it isn't the forest's
// doing if someone else now has them.
//
// A job is oversize if its truck is heavier than its contract's. That's stored, and not worked out,
// so that the hauls that earlier releases saved stay unmarked, and keep the days that they earn.
pub data Job {
  buyer: Text,
  tract: Text,
  work: Work,
  serial: Serial,
  booked_route: Route,
  status: Status = :booked,
  has_lapsed: Bool = false,
  is_oversize: Bool = false,
}

// The roads that the job uses as things stand.
pub fn Job.route(self) -> [RoadId] {
  match @status {
    :booked => @booked_route
    :rerouted(detour) => detour
    :suspended(_) => []
  }
}

pub fn Job.goes_ahead(self) -> Bool { @status is not :suspended(_) }
