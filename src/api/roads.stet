// The routes for roads.
import error
import json { Json }
import server/http { Request, Response, SignedIn }
import server/verbs { Verbs }
import /src/access { Office }
import /src/calendar { Day }
import /src/land { Name }
import /src/road { Kg, Meters, Revision, Road, RoadId, Survey }
import /src/schedule
import /src/state { database, State }
import ./pages { Page, Paging }

const max_roads = 5_000

pub fn add_routes(edit router: http.Router<Text>) {
  router.read("GET /roads", list)
  router.read("GET /roads/:name", show)
  router.write("PUT /roads/:name", record)
  router.write("DELETE /roads/:name", retire)
}

data RoadForm is Json {
  from: Name,
  to: Name,
  meters: Meters,
  max_kg: Kg?,
  single_operator: Bool = false,
}

data RoadReply {
  name: Text,
  from: Text,
  to: Text,
  meters: Int,
  max_kg: Int?,
  single_operator: Bool,
}

RoadReply is Json { writes_null = true }

fn reply(found: Road) -> RoadReply {
  Survey { meters, max_kg, is_single_operator } =
    found.last_survey() else panic("a retired road can't be found by its name")
  RoadReply {
    name: found.name,
    from: found.from,
    to: found.to,
    meters,
    max_kg,
    single_operator: is_single_operator,
  }
}

fn list(_: SignedIn<Text>, request: Request, paging: Paging) -> Page<RoadReply> {
  database.read(request, state => {
    rows = state.roads.all_by(it => it.name)
    pages.of(rows.page(paging.from, paging.limit, (_, found) => reply(found)))
  })
}

fn show(_: SignedIn<Text>, name: Name) -> RoadReply {
  reply(error.found(database.state().road_named(name)).1)
}

fn record(office: Office, request: Request, name: Name, form: RoadForm) -> Response {
  error.check(form.from != form.to, "a road joins two different junctions")
  database.write(request, office.caller, (state, tx) => {
    today = calendar.day_at(tx.now)
    (id, found) = state.road_named(name) else add(edit state, name, form, today)
    if (found.from, found.to) != (form.from, form.to) {
      fail error.conflict("to move a road, retire it and record it again", code: "ends_differ")
    }

    survey = Survey {
      meters: form.meters,
      max_kg: form.max_kg,
      is_single_operator: form.single_operator,
    }

    revise(edit state, id, survey, today) catch Stranding(it) { return refusal(it) }
    http.json_of(200, reply(state.road(id)))
  })
}

fn add(edit state: State, name: Name, form: RoadForm, today: Day) -> (RoadId, Road) {
  // A retired road's closures don't pass to a new one, which would look closed and not be.
  if is_name_closed(state, name, today) {
    fail error.conflict("a retired road of that name has a closure to lift", code: "name_is_closed")
  }

  id = state.roads.size()
  if id >= max_roads {
    fail error.conflict("there are too many roads", code: "too_many_roads")
  }

  added = Road { name, from: form.from, to: form.to, revisions: [] }
  state.roads.insert(id, added)
  (id, added)
}

fn is_name_closed(state: State, name: Str, today: Day) -> Bool {
  state.closures.all_by(it => it.last).from(today).values().any(it => {
    is_over = it.lifted_from() is some(lifted) and lifted <= max(today, it.first)
    not is_over and it.place is :road(id) and state.road_name(id) == name
  })
}

fn retire(office: Office, request: Request, name: Name) -> Response {
  database.write(request, office.caller, (state, tx) => {
    (id, _) = error.found(state.road_named(name))
    revise(edit state, id, none, calendar.day_at(tx.now)) catch Stranding(it) { return refusal(it) }
    http.empty(204)
  })
}

// A revision would leave this open contract with no way out.
data Stranding { contract: Text }

fn revise(edit state: State, id: RoadId, survey: Survey?, today: Day) {
  var revised = state.road(id)
  if revised.last_survey() == survey { return }
  revised.revisions.push(Revision { serial: state.next_serial(), since: today, survey })
  state.roads.put(id, revised)
  if state.first_stranded(state.open_contracts()) is some(contract) { fail Stranding { contract } }
  schedule.settle(edit state, today, first: today, last: calendar.last_day)
}

data Refusal is Json { error: Text, message: Text, contract: Text }

// Responding with this discards the change.
fn refusal(cause: Stranding) -> Response {
  message =
    "that leaves an open contract with no way out: post a closure, or close out the contract"
  refused = Refusal { error: "strands_contract", message, contract: cause.contract }
  http.json(409, json.encode(refused))
}
