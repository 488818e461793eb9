// The routes for tracts.
import json { Json }
import server/http { Request, Response }
import server/verbs { Verbs }
import /src/access { Office }
import /src/forest { Name, Soil, Tract }
import /src/state { database }

pub fn add_routes(edit router: http.Router<Text>) { router.write("PUT /tracts/:name", record) }

data TractForm is Json { soil: Soil, landing: Name }
data TractReply is Json { name: Text, soil: Soil, landing: Text }

fn reply(name: Str, tract: Tract) -> TractReply {
  TractReply { name, soil: tract.soil, landing: tract.landing }
}

fn record(office: Office, request: Request, name: Name, form: TractForm) -> Response {
  database.write(request, office.caller, (state, _) => {
    tract = Tract { soil: form.soil, landing: form.landing }
    state.tracts.put(name, tract)
    http.json_of(200, reply(name, tract))
  })
}
