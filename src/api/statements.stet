// The route for a contract's statement.
import json { Json }
import time { Date }
import server/http { Request, SignedIn }
import server/verbs { Verbs }
import /src/access
import /src/calendar
import /src/closure { WorkKind }
import /src/state { database, State }
import /src/statement { Entry, Kind, Statement }
import ./closures { ClosureReply }
import ./pages { Page, Paging }

pub fn add_routes(edit router: http.Router<Text>) {
  router.read("GET /contracts/:id/statement", list)
}

data EntryReply is Json {
  first: Date,
  last: Date,
  days: Int,
  kind: Kind,
  stopped: List<WorkKind>,
  road_taken: Bool,
  closures: List<ClosureReply>,
}

fn reply(state: State, whole: Statement, entry: Entry) -> EntryReply {
  EntryReply {
    first: calendar.date(entry.first),
    last: calendar.date(entry.last),
    days: entry.days(),
    kind: entry.reading.kind,
    stopped: entry.reading.stopped,
    road_taken: entry.reading.road_taken,
    closures: entry.reading.closures.map(at => {
      (id, row) = whole.closures[at]
      closures.reply(state, id, row)
    }),
  }
}

// The cursor is the first day of a page. As in the store's lists, anything else gets the first
// page.
fn list(caller: SignedIn<Text>, request: Request, id: Str, paging: Paging) -> Page<EntryReply> {
  database.read(request, state => {
    sale = access.visible_contract(state, caller, id)
    whole = statement.of(state, state.forest_from(sale.first), id, sale)
    from = Date.parse(paging.from)?.day_number() else sale.first
    rest = whole.entries[whole.entries.partition_point(entry => entry.last < from)..]
    Page {
      items: rest.first_items(paging.limit).map(entry => reply(state, whole, entry)),
      next: rest.get(paging.limit).map(entry => "{calendar.date(entry.first)}"),
    }
  })
}
