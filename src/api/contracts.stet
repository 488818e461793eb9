// The routes for contracts.
import error
import json { Json }
import time { Date }
import server/http { Request, Response, SignedIn }
import server/members { Members }
import server/verbs { Verbs }
import /src/access { Office }
import /src/calendar
import /src/closure { WorkKind }
import /src/contract { Contract }
import /src/land { Name }
import /src/road { Kg }
import /src/schedule
import /src/state { database }
import ./dates
import ./pages { Page, Paging }

const max_open_contracts = 500

pub fn add_routes(edit router: http.Router<Text>) {
  router.read("GET /contracts", list)
  router.read("GET /contracts/:id", show)
  router.write("POST /contracts", sell)
  router.write("POST /contracts/:id/close", close_out)
}

data ContractReply is Json {
  id: Text,
  buyer: Text,
  tract: Text,
  truck_kg: Int,
  first: Date,
  last: Date,
  closed_on: Date?,
}

pub fn buyer_name(people: Members, id: Str) -> Text {
  people.get(id)?.name else panic("no member is ever removed")
}

fn reply(people: Members, id: Str, row: Contract) -> ContractReply {
  ContractReply {
    id,
    buyer: buyer_name(people, row.buyer),
    tract: row.tract,
    truck_kg: row.truck,
    first: calendar.date(row.first),
    last: calendar.date(row.last),
    closed_on: row.closed_on.map(day => calendar.date(day)),
  }
}

fn list(caller: SignedIn<Text>, paging: Paging) -> Page<ContractReply> {
  page = access.visible_contracts(database.state(), caller, paging.from, paging.limit)
  people = database.members()
  Page { items: page.items.map(((id, row)) => reply(people, id, row)), next: page.next }
}

fn show(caller: SignedIn<Text>, id: Str) -> ContractReply {
  row = access.visible_contract(database.state(), caller, id)
  reply(database.members(), id, row)
}

data SaleForm is Json { buyer: Text, tract: Name, truck_kg: Kg, first: Date, last: Date }

fn sell(office: Office, request: Request, form: SaleForm) -> Response {
  database.write(request, office.caller, (state, tx) => {
    today = calendar.day_at(tx.now)
    (first, last) =
      (dates.upcoming("first", form.first, today), dates.upcoming("last", form.last, today))
    dates.check_order(first, last)
    buyer = error.check_field("buyer", tx.members.by_name(form.buyer), "isn't a member").id
    _ = error.check_field("tract", state.tracts.get(form.tract), "isn't a tract")
    if state.contracts.all_by(it => it.open_from).count() >= max_open_contracts {
      fail error.conflict("close out some contracts first", code: "too_many_contracts")
    }

    sold = state.next_serial()
    row = Contract { buyer, tract: form.tract, truck: form.truck_kg, first, last, sold }
    id = tx.new_id()
    if state.first_stranded([(id, row)]) is not none {
      fail error.conflict("no roads from that tract bear that truck", code: "no_route")
    }

    state.contracts.insert(id, row)
    http.json_of(201, reply(tx.members, id, row))
  })
}

// Ends a contract tonight, because its work is done or it's canceled.
fn close_out(office: Office, request: Request, id: Str) -> Response {
  database.write(request, office.caller, (state, tx) => {
    var row = error.found(state.contracts.get(id))
    if row.closed_on is not none { fail error.conflict("it's closed already", code: "closed") }
    today = calendar.day_at(tx.now)
    row.closed_on = today
    state.contracts.put(id, row)
    schedule.cancel(edit state, id, WorkKind.all, today + 1, calendar.last_day)
    http.json_of(200, reply(tx.members, id, row))
  })
}
