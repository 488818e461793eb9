// The routes for contracts.
import error
import json { Json }
import time { Date }
import server/http { Request, Response, SignedIn }
import server/members { Members }
import server/verbs { Verbs }
import /src/access { Office }
import /src/calendar
import /src/closure { WorkKind }
import /src/contract { Contract, ExtensionIn }
import /src/extension { Extension }
import /src/forest { Forest }
import /src/land { Name }
import /src/road { Kg }
import /src/schedule
import /src/state { database, State }
import /src/terms
import ./dates
import ./pages { Page, Paging }

const max_open_contracts = 200

pub fn add_routes(edit router: http.Router<Text>) {
  router.read("GET /contracts", list)
  router.read("GET /contracts/:id", show)
  router.write("POST /contracts", sell)
  router.write("POST /contracts/:id/assign", assign)
  router.write("POST /contracts/:id/close", close_out)
}

data ContractReply is Json {
  id: Text,
  buyer: Text,
  tract: Text,
  truck_kg: Int,
  first: Date,
  last: Date,
  extension_in: ExtensionIn,
  extension_days: Int,
  passed_over_days: Int,
  deadline: Date,
  closed_on: Date?,
  lost_days: List<Date>?,  // A list of contracts leaves these out.
}

// A contract, and the extension that it has as things stand.
data Standing { id: Text, row: Contract, granted: Extension }

fn standing_in(state: State, woods: Forest, id: Str, row: Contract) -> Standing {
  proved require state.is_shown_by(woods, row.first)

  Standing { id, row, granted: terms.extension_of(state, woods, id, row) }
}

fn standing(state: State, id: Str, row: Contract) -> Standing {
  standing_in(state, state.forest_from(row.first), id, row)
}

// This loads the forest just once for them all.
fn standings(state: State, rows: [(Text, Contract)]) -> List<Standing> {
  woods = state.forest_from(rows.map(((_, row)) => row.first).min() else return [])
  rows.map(((id, row)) => standing_in(state, woods, id, row))
}

fn buyer_name(people: Members, id: Str) -> Text {
  people.get(id)?.name else panic("no member is ever removed")
}

fn buyer_id(people: Members, name: Str) -> Text {
  error.check_field("buyer", people.by_name(name), "isn't a member").id
}

fn summary(people: Members, found: Standing) -> ContractReply {
  Standing { id, row, granted } = found
  ContractReply {
    id,
    buyer: buyer_name(people, row.buyer),
    tract: row.tract,
    truck_kg: row.truck,
    first: calendar.date(row.first),
    last: calendar.date(row.last),
    extension_in: row.extension_in,
    extension_days: granted.lost.size,
    passed_over_days: granted.passed_over.size,
    deadline: calendar.date(granted.deadline),
    closed_on: row.closed_on.map(day => calendar.date(day)),
    lost_days: none,
  }
}

fn reply(people: Members, found: Standing) -> ContractReply {
  lost_days = found.granted.lost.map(day => calendar.date(day))
  ContractReply { ..summary(people, found), lost_days }
}

fn list(caller: SignedIn<Text>, request: Request, paging: Paging) -> Page<ContractReply> {
  (found, next) = database.read(request, state => {
    page = access.visible_contracts(state, caller, paging.from, paging.limit)
    (standings(state, page.items), page.next)
  })

  people = database.members()
  Page { items: found.map(it => summary(people, it)), next }
}

fn show(caller: SignedIn<Text>, request: Request, id: Str) -> ContractReply {
  found = database.read(request, state => {
    standing(state, id, access.visible_contract(state, caller, id))
  })

  reply(database.members(), found)
}

data SaleForm is Json {
  buyer: Text,
  tract: Name,
  truck_kg: Kg,
  first: Date,
  last: Date,
  extension_in: ExtensionIn = :working_days,
}

fn sell(office: Office, request: Request, form: SaleForm) -> Response {
  database.write(request, office.caller, (state, tx) => {
    today = calendar.day_at(tx.now)
    (first, last) =
      (dates.upcoming("first", form.first, today), dates.upcoming("last", form.last, today))
    dates.check_order(first, last)
    buyer = buyer_id(tx.members, form.buyer)
    _ = error.check_field("tract", state.tracts.get(form.tract), "isn't a tract")
    if state.contracts.all_by(it => it.open_from).count() >= max_open_contracts {
      fail error.conflict("close out some contracts first", code: "too_many_contracts")
    }

    sold = state.next_serial()
    row = Contract {
      buyer,
      tract: form.tract,
      truck: form.truck_kg,
      first,
      last,
      sold,
      extension_in: form.extension_in,
    }

    id = tx.new_id()
    if state.first_stranded([(id, row)]) is not none {
      fail error.conflict("no roads from that tract bear that truck", code: "no_route")
    }

    state.contracts.insert(id, row)
    http.json_of(201, reply(tx.members, standing(state, id, row)))
  })
}

data AssignmentForm is Json { buyer: Text }

fn assign(office: Office, request: Request, id: Str, form: AssignmentForm) -> Response {
  database.write(request, office.caller, (state, tx) => {
    sale = error.found(state.contracts.get(id))
    buyer = buyer_id(tx.members, form.buyer)
    if sale.closed_on is not none {
      fail error.conflict("it has been closed out", code: "closed")
    }

    schedule.assign(edit state, id, sale, buyer, calendar.day_at(tx.now))
    http.json_of(200, reply(tx.members, standing(state, id, Contract { ..sale, buyer })))
  })
}

// Ends a contract tonight, because its work is done or it's canceled.
fn close_out(office: Office, request: Request, id: Str) -> Response {
  database.write(request, office.caller, (state, tx) => {
    var row = error.found(state.contracts.get(id))
    if row.closed_on is not none { fail error.conflict("it's closed already", code: "closed") }
    today = calendar.day_at(tx.now)
    row.closed_on = today
    state.contracts.put(id, row)
    schedule.cancel(edit state, id, WorkKind.all, today + 1, calendar.last_day)
    http.json_of(200, reply(tx.members, standing(state, id, row)))
  })
}
