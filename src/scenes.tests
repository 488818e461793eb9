// Helpers for tests that run the real server on a simulated network, disk and clock. Each scene
// begins on Monday 2027-03-01, just after 09:00 UTC.
import json
import server/scenarios { TestClient, anonymous, as_user }
import ./main

pub fn with_server(scene: fn()) {
  scenarios.run(main.main, settings: ["ADMIN_NAME=ada", "ADMIN_PASSWORD=ada password"], scene)
}

fn enter(path: Str, name: Str) -> TestClient {
  as_user(name).with_login(anonymous().post(path, "name={name}&password={name}+password", :form))
}

pub fn sign_up(name: Str) -> TestClient { enter("/join", name) }
pub fn log_in(name: Str) -> TestClient { enter("/login", name) }

pub fn appoint(name: Str, role: Str) -> TestClient {
  member = sign_up(name)
  expect log_in("ada").put("/members/{name}/role", "\{\"role\":\"{role}\"}").status() == 204
  member
}

pub data Crew { office: TestClient, forester: TestClient }

// Runs a scene in this forest, where the tract north lands at camp, and south at mill.
//
//     camp ------ ridge ------ fork ------ main ------- highway
//       |                        |                         |
//       |                      spur                        |
//       |                        |                         |
//     creek (30 t)             mill              gorge (single operator)
//       |                        |                         |
//       |                   link (30 t)                    |
//       |                        |                         |
//       +--------------------- ford -----------------------+
pub fn with_forest(scene: fn(Crew)) {
  with_server(() => {
    staff = Crew { office: appoint("olga", "office"), forester: appoint("fred", "forester") }
    for (path, body) in [
      ("/roads/ridge", `{"from":"camp","to":"fork","meters":1000}`),
      ("/roads/main", `{"from":"fork","to":"highway","meters":2000}`),
      ("/roads/spur", `{"from":"fork","to":"mill","meters":1000}`),
      ("/roads/creek", `{"from":"camp","to":"ford","meters":4000,"max_kg":30000}`),
      ("/roads/gorge", `{"from":"ford","to":"highway","meters":4000,"single_operator":true}`),
      ("/roads/link", `{"from":"ford","to":"mill","meters":3000,"max_kg":30000}`),
      ("/tracts/north", `{"soil":"clay","landing":"camp"}`),
      ("/tracts/south", `{"soil":"gravel","landing":"mill"}`),
    ] {
      expect staff.office.put(path, body).status() == 200
    }

    scene(staff)
  })
}

// Returns the closure's id.
pub fn close_road(by: TestClient, name: Str, first: Str, last: Str) -> Text {
  body = json.object().object("place", json.object().put("road", name)).put("reason", "wet")
  by.post("/closures", body.put("first", first).put("last", last).finish()).text_at("id")
}
