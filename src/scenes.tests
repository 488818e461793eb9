// Helpers for tests that run the real server on a simulated network, disk and clock. Each scene
// begins on Monday 2027-03-01, just after 09:00 UTC.
import server/scenarios { TestClient, anonymous, as_user }
import ./main

pub fn with_server(scene: fn()) {
  scenarios.run(main.main, settings: ["ADMIN_NAME=ada", "ADMIN_PASSWORD=ada password"], scene)
}

fn enter(path: Str, name: Str) -> TestClient {
  as_user(name).with_login(anonymous().post(path, "name={name}&password={name}+password", :form))
}

pub fn sign_up(name: Str) -> TestClient { enter("/join", name) }
pub fn log_in(name: Str) -> TestClient { enter("/login", name) }

pub fn appoint(name: Str, role: Str) -> TestClient {
  member = sign_up(name)
  expect log_in("ada").put("/members/{name}/role", "\{\"role\":\"{role}\"}").status() == 204
  member
}
