// Books days in the stored schedule, and keeps it right as the forest changes.
import ./calendar { Day }
import ./closure { Work, WorkKind }
import ./contract { Contract }
import ./dispatch { Wish }
import ./forest { Forest }
import ./job { Obstacle }
import ./road { View }
import ./routing { Finder }
import ./state { State }

pub type Outcome = booked | already_booked | blocked(Obstacle)

// Books each day from `first` through `last` that can be worked, and returns what became of each.
// A day that's suspended is replaced if the new work fits, as it may with a lighter truck.
pub fn book(
  edit saved: State,
  id: Str,
  sale: Contract,
  work: Work,
  first: Day,
  last: Day,
) -> List<(Day, Outcome)> {
  woods = saved.forest_from(first)
  wish = Wish { buyer: sale.buyer, tract: sale.tract, work, serial: saved.next_serial() }
  var outcomes = List<(Day, Outcome)>(), finder = Finder()
  for day in first..=last {
    key = (id, day, work.kind().name)
    outcome: Outcome = if saved.jobs.get(key)?.goes_ahead() == true {
      :already_booked
    } else if not sale.first <= day <= sale.last or sale.is_closed_by(day) {
      :blocked(:outside_contract)
    } else {
      {
        booked = saved.jobs_on(day)
        saved.jobs.put(key, dispatch.fit(woods, View.latest(day), booked, wish, edit finder))
        :booked
      } catch obstacle {
        :blocked(obstacle)
      }
    }

    outcomes.push((day, outcome))
  }

  outcomes
}

// Removes a contract's jobs of these kinds from `first` through `last`, and offers their roads to
// the jobs that are waiting for them.
pub fn cancel(edit saved: State, id: Str, kinds: [WorkKind], first: Day, last: Day) {
  for key in saved.jobs.all().from((id, first)).through((id, last)).keys() {
    if kinds.any(kind => kind.name == key.2) { saved.jobs.remove(key) }
  }

  settle(edit saved, first, last)
}

// Replans the booked days from `first` through `last`, after what's open on them has changed.
pub fn settle(edit saved: State, first: Day, last: Day) {
  woods = saved.forest_from(first)
  var finder = Finder()
  for day in saved.booked_days(first, last) { replan_day(edit saved, woods, day, edit finder) }
}

fn replan_day(edit saved: State, woods: Forest, day: Day, edit finder: Finder) {
  keys = saved.job_keys_on(day)
  var jobs = saved.jobs_on(day)
  dispatch.replan(woods, View.latest(day), edit jobs, edit finder)
  for at, planned in take jobs {
    if saved.jobs.read(keys[at], row => row.status != planned.status) == true {
      saved.jobs.put(keys[at], planned)
    }
  }
}
