// Builds a forest from the tables.
part of state

// The forest has the stored roads and tracts, and no others.
spec fn State.is_mapped_by(self, woods: Forest) -> Bool {
  (every id: RoadId { woods.has_road(id, @roads.row(id)) })
    and every name: Text { woods.has_tract(name, @tracts.row(name)) }
}

// Each of the forest's closures is a stored one, and is at its own place.
spec fn State.has_closures_of(self, woods: Forest) -> Bool {
  every place: Place {
    every it in woods.closures_at(place) {
      it.place == place and any id: Text { @closures.row(id) == it }
    }
  }
}

// The forest is as the tables say, and lacks no closure that reaches `since` or a later day.
pub spec fn State.is_shown_by(self, woods: Forest, since: Day) -> Bool {
  @is_mapped_by(woods) and @has_closures_of(woods) and every id: Text {
    if @closures.row(id) is some(it) and since <= it.last { woods.closures_at(it.place).has(it) }
  }
}

fn State.forest_without_closures(self) -> Forest {
  claim @is_mapped_by(result)
  claim every place: Place { result.closures_at(place).is_empty() }

  var built = Forest()
  for row in @roads.all() {
    invariant every id: RoadId {
      built.has_road(id, if _rest.rows_left().has(id) { none } else { @roads.row(id) })
    }

    built.add_road(row.key(), row.value())
  }

  for row in @tracts.all() {
    invariant every id: RoadId { built.has_road(id, @roads.row(id)) }
    invariant every name: Text {
      built.has_tract(name, if _rest.rows_left().has(name) { none } else { @tracts.row(name) })
    }

    built.add_tract(row.key(), row.value())
  }

  built
}

// Returns the forest for questions about `since` and later days. Earlier closures are left out.
pub fn State.forest_from(self, since: Day) -> Forest {
  claim @is_shown_by(result, since)

  var built = @forest_without_closures()
  reaching = @closures.all_by(it => it.last).from(since).values()
  prove every id: Text {
    if @closures.row(id) is some(it) and since <= it.last { reaching.has(it) }
  }

  for done, added in reaching {
    invariant @is_mapped_by(built) and @has_closures_of(built)
    invariant every it in reaching[..done] { built.closures_at(it.place).has(it) }

    built.add_closure(added)
  }

  built
}
