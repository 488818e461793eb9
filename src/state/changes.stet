// Finds what a change has touched, so that the rules needn't look at the rest.
part of state

// The keys of the rows that were added, edited or removed.
data Changed {
  tracts: List<Text>,
  roads: List<RoadId>,
  closures: List<Text>,
  contracts: List<Text>,
  jobs: List<JobKey>,
  kept_roads: List<Day>,
}

fn Changed.new(before: State, after: State) -> Changed {
  // A new table won't compile until it's listed here. Give it its rules too.
  State { tracts, roads, closures, contracts, jobs, kept_roads, last_serial: _ } = after
  Changed {
    tracts: changed_keys(before.tracts, tracts),
    roads: changed_keys(before.roads, roads),
    closures: changed_keys(before.closures, closures),
    contracts: changed_keys(before.contracts, contracts),
    jobs: changed_keys(before.jobs, jobs),
    kept_roads: changed_keys(before.kept_roads, kept_roads),
  }
}

// The store only shows its changes to a test, so this gives it one that every row passes.
fn changed_keys<K: store.SavedKey, V: Copy + Owned + Equal, By: store.Indexes<K, V>>(
  before: store.Table<K, V, store.InMemory, By>,
  after: store.Table<K, V, store.InMemory, By>,
) -> List<K> {
  var keys = List<K>()
  _ = after.all_changes(before, (key, _, _) => {
    keys.push(key)
    true
  })

  keys
}

// The day from which each survey or retirement applies.
fn Changed.survey_days(self, after: State) -> List<Day> {
  @roads.filter_map(id => after.roads.get(id)?.revisions.last()?.since)
}

// The days whose jobs the change could have made unsafe.
fn Changed.affected_days(self, after: State) -> List<Day> {
  var days = Set.of(@jobs.map(((_, day, _)) => day))
  days.extend(@kept_roads)
  for (_, row) in after.closures.get_all(@closures) {
    days.extend(after.booked_days(row.first, row.last))
  }

  for since in @survey_days(after) { days.extend(after.booked_days(since, calendar.last_day)) }
  days.keys()
}

// The jobs that the change could have put in or out of their contracts' terms. Those are the ones
// that it edited, and those that depend on an extension that it could have moved.
fn Changed.jobs_to_recount(self, before: State, after: State) -> List<JobKey> {
  var keys = Set<JobKey>(), moved = Set.of(@contracts)
  for key in @jobs {
    if after.jobs.has(key) { keys.add(key) }
    moved.add(key.0)
  }

  closure_days = after.closures.get_all(@closures).map(((id, row)) => {
    if before.closures.has(id) { row.lifted_from() else row.first } else { row.first }
  })

  if (closure_days + @survey_days(after)).min() is some(day) {
    moved.extend(after.contracts_beyond(day).map(((id, _)) => id))
  }

  for id in moved {
    sale = after.contracts.get(id) else continue
    last_sure_day = min(sale.last, sale.closed_on else sale.last)
    keys.extend(after.jobs.all().under(id).after((id, last_sure_day)).keys())
  }

  keys.keys()
}
