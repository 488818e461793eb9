// Books days in the stored schedule, and keeps it right as the forest changes.
import ./calendar { Day }
import ./closure { Work, WorkKind }
import ./contract { Contract }
import ./dispatch { Wish }
import ./forest { Forest }
import ./job { Job, Obstacle }
import ./road { View }
import ./routing { Finder }
import ./state { State }
import ./terms { Terms }

pub type Outcome = booked | already_booked | blocked(Obstacle)

// Books each day from `first` through `last` that can be worked, and returns what became of each.
// A day that's suspended is replaced if the new work fits, as it may with a lighter truck.
pub fn book(
  edit saved: State,
  id: Str,
  sale: Contract,
  work: Work,
  first: Day,
  last: Day,
) -> List<(Day, Outcome)> {
  woods = saved.forest_from(sale.first)
  wish = Wish { buyer: sale.buyer, tract: sale.tract, work, serial: saved.next_serial() }
  var outcomes = List<(Day, Outcome)>(), finder = Finder(), running = Terms()
  for day in first..=last {
    key = (id, day, work.kind().name)
    outcome: Outcome = if not running.includes(saved, woods, id, sale, day) {
      :blocked(:outside_contract)
    } else if saved.jobs.get(key)?.goes_ahead() == true {
      :already_booked
    } else {
      {
        booked = saved.jobs_on(day)
        saved.jobs.put(key, dispatch.fit(woods, View.latest(day), booked, wish, edit finder))
        :booked
      } catch obstacle {
        :blocked(obstacle)
      }
    }

    outcomes.push((day, outcome))
  }

  // A day that's hauled after all is no longer lost, which brings the deadline forward.
  sweep(edit saved, first, replans_through: none, [id])
  outcomes
}

// Removes a contract's jobs of these kinds from `first` through `last`, and offers their roads to
// the jobs that are waiting for them.
pub fn cancel(edit saved: State, id: Str, kinds: [WorkKind], first: Day, last: Day) {
  for key in saved.jobs.all().from((id, first)).through((id, last)).keys() {
    if kinds.any(kind => kind.name == key.2) { saved.jobs.remove(key) }
  }

  sweep(edit saved, first, replans_through: last, [id])
}

// Replans the booked days from `first` through `last`, after what's open on them has changed.
pub fn settle(edit saved: State, first: Day, last: Day) {
  sweep(edit saved, first, replans_through: last, saved.open_contracts().map(((id, _)) => id))
}

// Goes through the booked days from `first` on, and keeps each job within its contract's term.
// `moved` has the contracts whose deadlines may have moved.
//
// A moved deadline can free a road, which lets another buyer haul, which moves their deadline in
// turn. But each such step only affects later days, so one pass in order of days is enough.
fn sweep(edit saved: State, first: Day, replans_through: Day?, moved: [Text]) {
  open = Map.of_pairs(saved.open_contracts())
  woods = saved.forest_from(min(first, open.values().map(sale => sale.first).min() else first))
  var suspects = Set.of(moved), running = Terms(), finder = Finder()
  for day in saved.booked_days(first, calendar.last_day) {
    var needs_replan = replans_through is some(last) and day <= last
    for id in suspects {
      sale = open.get(id) else continue
      if day <= sale.last or saved.jobs.count_under((id, day)) == 0 { continue }
      is_in_term = running.includes(saved, woods, id, sale, day)
      if mark_term(edit saved, id, day, is_in_term) { needs_replan = true }
    }

    if needs_replan {
      suspects.extend(replan_day(edit saved, woods, day, edit finder))
    }
  }
}

// Suspends a contract's jobs on a day that it no longer has, or puts them back in line for roads on
// one that it has again. Returns whether any changed.
fn mark_term(edit saved: State, id: Str, day: Day, is_in_term: Bool) -> Bool {
  var has_changed = false
  for (key, planned) in saved.jobs.all().under((id, day)).to_list() {
    was_in_term = planned.status is not :suspended(:outside_contract)
    if was_in_term == is_in_term { continue }

    // The replan that follows finds the real obstacle, if there is one.
    obstacle: Obstacle = if is_in_term { :no_route } else { :outside_contract }
    saved.jobs.put(key, Job { ..planned, status: :suspended(obstacle) })
    has_changed = true
  }

  has_changed
}

// Returns the contracts whose jobs changed.
fn replan_day(edit saved: State, woods: Forest, day: Day, edit finder: Finder) -> List<Text> {
  keys = saved.job_keys_on(day)
  var jobs = saved.jobs_on(day), changed = List<Text>()
  dispatch.replan(woods, View.latest(day), edit jobs, edit finder)
  for at, planned in take jobs {
    if saved.jobs.read(keys[at], row => row.status != planned.status) == true {
      saved.jobs.put(keys[at], planned)
      changed.push(keys[at].0)
    }
  }

  changed
}
