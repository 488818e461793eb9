// Works out how long the stored contracts run. `woods` has to have every closure since the first
// day of the contract that's asked about.
import ./calendar { Day }
import ./contract { Contract }
import ./extension { Extension, Facts, Haul }
import ./forest { Forest }
import ./state { State }

// What became of the hauling that a contract had booked from `first` until just before `until`.
fn hauls_of(saved: State, id: Str, first: Day, until: Day) -> Map<Day, Haul> {
  var hauls = Map<Day, Haul>()
  for row in saved.jobs.all().from((id, first)).before((id, until)) {
    :hauling(truck) = row.value().work else continue
    hauls[row.key().1] = if row.value().goes_ahead() { :goes_ahead } else { :suspended(truck) }
  }

  hauls
}

pub fn extension_of(saved: State, woods: Forest, id: Str, sale: Contract) -> Extension {
  hauls = hauls_of(saved, id, sale.first, calendar.last_day)
  extension.of(Facts { woods, sale, site: woods.sites[sale.tract], hauls })
}
