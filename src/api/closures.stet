// The routes for closures.
import error
import json { Json }
import time { Date }
import server/http { Request, Response, SignedIn }
import server/verbs { Verbs }
import /src/access { Forester }
import /src/calendar
import /src/closure { Closure, Place, Reason, Stops }
import /src/land { Name, Soil }
import /src/schedule
import /src/season { Season }
import /src/state { database, State }
import ./dates
import ./pages { DatedPaging, Page }

pub fn add_routes(edit router: http.Router<Text>) {
  router.read("GET /closures", list)
  router.write("POST /closures", post)
  router.write("POST /closures/:id/lift", lift)
}

pub type NamedPlace = road(Name) | tract(Name) | soil(Soil)

data ClosureForm is Json {
  place: NamedPlace,
  reason: Reason,
  stops: Stops = :everything,
  first: Date?,  // today, unless it's given
  last: Date,
  season: Season?,
}

pub data ClosureReply is Json {
  id: Text,
  place: NamedPlace,
  reason: Reason,
  stops: Stops,
  first: Date,
  last: Date,
  season: Season?,
  lifted_from: Date?,
}

pub fn reply(state: State, id: Str, row: Closure) -> ClosureReply {
  ClosureReply {
    id,
    place: match row.place {
      :road(road_id) => :road(state.road_name(road_id))
      :tract(name) => :tract(name)
      :soil(soil) => :soil(soil)
    },
    reason: row.reason,
    stops: row.stops,
    first: calendar.date(row.first),
    last: calendar.date(row.last),
    season: row.season,
    lifted_from: row.lifted_from().map(day => calendar.date(day)),
  }
}

// Lists the closures whose last day is `since` or later, which by default is today.
fn list(_: SignedIn<Text>, request: Request, paging: DatedPaging) -> Page<ClosureReply> {
  since = paging.since?.day_number() else calendar.day_at(Clock.now())
  database.read(request, state => {
    rows = state.closures.all_by(it => it.last).from(since)
    pages.of(rows.page(paging.from, paging.limit, (id, row) => reply(state, id, row)))
  })
}

fn find_place(state: State, place: NamedPlace) -> Place {
  match place {
    :road(name) => :road(error.check_field("place", state.road_named(name), "isn't a road").0)
    :tract(name) => {
      _ = error.check_field("place", state.tracts.get(name), "isn't a tract")
      :tract(name)
    }
    :soil(soil) => :soil(soil)
  }
}

fn post(forester: Forester, request: Request, form: ClosureForm) -> Response {
  error.check(not (form.place is :road(_) and form.stops is :cutting), "nobody cuts on a road")
  database.write(request, forester.caller, (state, tx) => {
    today = calendar.day_at(tx.now)
    posted = Closure {
      place: find_place(state, form.place),
      reason: form.reason,
      stops: form.stops,
      first: dates.upcoming("first", form.first else calendar.date(today), today),
      last: dates.upcoming("last", form.last, today),
      season: form.season,
      posted: state.next_serial(),
    }

    dates.check_order(posted.first, posted.last)
    access.permit_closure(tx, posted)
    id = tx.new_id()
    state.closures.insert(id, posted)
    schedule.settle(edit state, today, posted.first, posted.last)
    http.json_of(201, reply(state, id, posted))
  })
}

data LiftForm is Json { from: Date }

fn lift(forester: Forester, request: Request, id: Str, form: LiftForm) -> Response {
  database.write(request, forester.caller, (state, tx) => {
    var lifted = error.found(state.closures.get(id))
    access.permit_closure(tx, lifted)
    today = calendar.day_at(tx.now)
    from = dates.upcoming("from", form.from, today)
    if from > lifted.last or lifted.lifts.any(earlier => earlier.from <= from) {
      fail error.conflict("the closure is over by then", code: "already_over")
    }

    lifted.lift(state.next_serial(), from)
    state.closures.put(id, lifted)
    schedule.settle(edit state, today, from, lifted.last)
    http.json_of(200, reply(state, id, lifted))
  })
}
