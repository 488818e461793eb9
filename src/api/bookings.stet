// The routes for booked days.
import error
import json { Json }
import time { Date }
import server/http { Request, Response, SignedIn }
import server/verbs { Verbs }
import /src/access { Forester }
import /src/calendar { Day }
import /src/closure { Work, WorkKind }
import /src/job { Job, Obstacle }
import /src/road { Kg }
import /src/schedule { Outcome }
import /src/state { database, State }
import ./dates
import ./pages { DatedPaging, Page, Paging }

// This limits how much a closure may have to replan, and how long anyone can tie up a road.
const max_days_ahead = 365

pub fn add_routes(edit router: http.Router<Text>) {
  router.read("GET /contracts/:id/bookings", list)
  router.write("POST /contracts/:id/bookings", book)
  router.write("DELETE /contracts/:id/bookings", cancel)
  router.read("GET /days/:date", list_day)
}

data JobReply is Json {
  day: Date,
  work: WorkKind,
  truck_kg: Int?,
  status: Text,
  route: List<Text>?,
  reason: Obstacle?,
}

fn reply(state: State, day: Day, row: Job) -> JobReply {
  is_on_the_road = row.work is :hauling(_) and row.goes_ahead()
  JobReply {
    day: calendar.date(day),
    work: row.work.kind(),
    truck_kg: if row.work is :hauling(truck) { truck } else { none },
    status: match row.status {
      :booked => "booked"
      :rerouted(_) => "rerouted"
      :suspended(_) => "suspended"
    },
    route: if is_on_the_road { row.route().map(id => state.road_name(id)) } else { none },
    reason: if row.status is :suspended(obstacle) { obstacle } else { none },
  }
}

fn list(caller: SignedIn<Text>, request: Request, id: Str, paging: DatedPaging) -> Page<JobReply> {
  database.read(request, state => {
    sale = access.visible_contract(state, caller, id)
    rows = state.jobs.all().under(id).from((id, paging.since?.day_number() else sale.first))
    pages.of(rows.page(paging.from, paging.limit, ((_, day, _), row) => reply(state, day, row)))
  })
}

data DayEntry is Json { contract: Text, tract: Text, booking: JobReply }

// Shows staff everyone's work on one day, in the order that it was booked.
fn list_day(_: Forester, request: Request, date: Date, paging: Paging) -> Page<DayEntry> {
  database.read(request, state => {
    rows = state.jobs.all_by(it => it.in_order).under(date.day_number())
    pages.of(rows.page(paging.from, paging.limit, ((contract, day, _), row) => {
      DayEntry { contract, tract: row.tract, booking: reply(state, day, row) }
    }))
  })
}

data BookingForm is Json { work: WorkKind, truck_kg: Kg?, first: Date, last: Date }

fn BookingForm.to_work(self) -> Work {
  match @work {
    :cutting => {
      error.check(@truck_kg is none, "cutting has no truck")
      :cutting
    }
    :hauling => :hauling(error.check_field("truck_kg", @truck_kg, "is needed for hauling"))
  }
}

fn book(caller: SignedIn<Text>, request: Request, id: Str, form: BookingForm) -> Response {
  access.permit_repeat(database.state(), caller, id)
  database.write(request, caller, (state, tx) => {
    sale = access.own_contract(state, tx, id)
    today = calendar.day_at(tx.now)
    first = dates.upcoming("first", form.first, today)
    last = dates.upcoming("last", form.last, today, max_days_ahead)
    dates.check_order(first, last)
    work = form.to_work()
    outcomes = schedule.book(edit state, id, sale, work, first, last)
    respond(state, id, work.kind(), outcomes)
  })
}

data Skipped is Json { day: Date, reason: Text }
data BookingReply is Json { booked: List<JobReply>, skipped: List<Skipped> }
data NothingBooked is Json { error: Text, message: Text, skipped: List<Skipped> }

fn respond(state: State, id: Str, kind: WorkKind, outcomes: [(Day, Outcome)]) -> Response {
  var booked = List<JobReply>(), skipped = List<Skipped>()
  for (day, outcome) in outcomes {
    match outcome {
      :booked => {
        row = state.jobs.get((id, day, kind.name)) else panic("it has just been booked")
        booked.push(reply(state, day, row))
      }
      :already_booked => skipped.push(Skipped { day: calendar.date(day), reason: "already_booked" })
      :blocked(obstacle) => skipped.push(Skipped { day: calendar.date(day), reason: obstacle.name })
    }
  }

  if not booked.is_empty() { return http.json_of(201, BookingReply { booked, skipped }) }
  message = "none of those days can be booked"
  http.json(409, json.encode(NothingBooked { error: "nothing_booked", message, skipped }))
}

data Cancellation is http.Query { work: WorkKind, first: Date, last: Date }

// Today can't be canceled, since a truck may be on the road, and the day may have been worked.
fn cancel(caller: SignedIn<Text>, request: Request, id: Str, canceled: Cancellation) -> Response {
  access.permit_repeat(database.state(), caller, id)
  database.write(request, caller, (state, tx) => {
    access.permit_canceling(state, tx, id)
    today = calendar.day_at(tx.now)
    (first, last) = (dates.upcoming("first", canceled.first, today), canceled.last.day_number())
    dates.check_order(first, last)
    if first == today {
      fail error.conflict("today has already begun", code: "day_has_begun")
    }

    schedule.cancel(edit state, id, [canceled.work], first, last)
    http.empty(204)
  })
}
