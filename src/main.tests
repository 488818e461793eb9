// These tests run the real server on a simulated network, disk and clock. Each begins on Monday
// 2027-03-01, just after 09:00 UTC.
import server/scenarios { TestClient, anonymous, as_user, kill, start }

fn with_server(scene: fn()) {
  scenarios.run(main, settings: ["ADMIN_NAME=ada", "ADMIN_PASSWORD=ada password"], scene)
}

fn enter(path: Str, name: Str) -> TestClient {
  as_user(name).with_login(anonymous().post(path, "name={name}&password={name}+password", :form))
}

fn sign_up(name: Str) -> TestClient { enter("/join", name) }
fn log_in(name: Str) -> TestClient { enter("/login", name) }

test "the office records a tract, and a buyer can't" with scenarios {
  with_server(() => {
    (office, ann) = (log_in("ada"), sign_up("ann"))
    tract = `{"soil":"clay","landing":"camp"}`
    expect office.put("/tracts/north", tract).body
      == `{"name":"north","soil":"clay","landing":"camp"}`
    expect ann.put("/tracts/north", tract).status() == 403
    expect anonymous().put("/tracts/north", tract).status() == 401
    expect office.put("/tracts/north", `{"soil":"mud","landing":"camp"}`).status() == 400
    expect office.put("/tracts/north", `{"soil":"clay","landing":"Camp"}`).status() == 400
  })
}
