// Works out how long the stored contracts run. `woods` has to have every closure since the first
// day of the contract that's asked about.
import ./calendar { Day }
import ./contract { Contract }
import ./extension { Extension, Facts, Haul, Ledger }
import ./forest { Forest }
import ./routing { Finder }
import ./state { State }

// What became of the hauling that a contract had booked from `first` until just before `until`.
fn hauls_of(saved: State, id: Str, first: Day, until: Day) -> Map<Day, Haul> {
  var hauls = Map<Day, Haul>()
  for row in saved.jobs.all().from((id, first)).before((id, until)) {
    :hauling(truck) = row.value().work else continue
    hauls[row.key().1] = if row.value().goes_ahead() { :goes_ahead } else { :suspended(truck) }
  }

  hauls
}

pub fn extension_of(saved: State, woods: Forest, id: Str, sale: Contract) -> Extension {
  hauls = hauls_of(saved, id, sale.first, calendar.last_day)
  extension.of(Facts { woods, sale, site: woods.sites[sale.tract], hauls })
}

// Follows contracts through the days, in order. Whether a day is in a contract's term depends only
// on the days before it, so ask about a day once those have been planned.
pub type Terms { ledgers: Map<Text, Ledger> = Map(), finder: Finder = Finder() }

pub fn Terms.new() -> Terms { Terms {} }

pub fn Terms.includes(
  edit self,
  saved: State,
  woods: Forest,
  id: Str,
  sale: Contract,
  day: Day,
) -> Bool {
  if day <= sale.last { return sale.first <= day and not sale.is_closed_by(day) }

  edit ledger = @ledgers.get_or_insert(id, Ledger(sale))
  if day < ledger.next { panic("days are asked about in order") }
  hauls = hauls_of(saved, id, ledger.next, day)
  ledger.count_until(Facts { woods, sale, site: woods.sites[sale.tract], hauls }, day, edit @finder)
  ledger.is_running(sale)
}
