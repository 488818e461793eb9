// The routes for tracts.
import error
import json { Json }
import server/http { Request, Response, SignedIn }
import server/verbs { Verbs }
import /src/access { Office }
import /src/land { Name, Soil, Tract }
import /src/state { database }
import ./pages { Page, Paging }

pub fn add_routes(edit router: http.Router<Text>) {
  router.read("GET /tracts", list)
  router.read("GET /tracts/:name", show)
  router.write("PUT /tracts/:name", record)
}

data TractForm is Json { soil: Soil, landing: Name }
data TractReply is Json { name: Text, soil: Soil, landing: Text }

fn reply(name: Str, tract: Tract) -> TractReply {
  TractReply { name, soil: tract.soil, landing: tract.landing }
}

fn list(_: SignedIn<Text>, request: Request, paging: Paging) -> Page<TractReply> {
  database.read(request, state => {
    pages.of(
      state.tracts.all().page(paging.from, paging.limit, (name, tract) => reply(name, tract))
    )
  })
}

fn show(_: SignedIn<Text>, name: Name) -> TractReply {
  reply(name, error.found(database.state().tracts.get(name)))
}

fn record(office: Office, request: Request, name: Name, form: TractForm) -> Response {
  database.write(request, office.caller, (state, _) => {
    tract = Tract { soil: form.soil, landing: form.landing }
    state.tracts.put(name, tract)
    http.json_of(200, reply(name, tract))
  })
}
