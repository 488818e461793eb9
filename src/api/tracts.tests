import server/scenarios { anonymous, kill, start }
import /src/scenes { appoint, sign_up, with_server }

with scenarios

const clay = `{"soil":"clay","landing":"camp"}`

test "the office records a tract, and a buyer can't" {
  with_server(() => {
    (office, ann) = (appoint("olga", "office"), sign_up("ann"))
    expect office.put("/tracts/north", clay).body
      == `{"name":"north","soil":"clay","landing":"camp"}`
    expect ann.put("/tracts/north", clay).status() == 403
    expect anonymous().put("/tracts/north", clay).status() == 401
    expect office.put("/tracts/north", `{"soil":"mud","landing":"camp"}`).status() == 400
    expect office.put("/tracts/north", `{"soil":"clay","landing":"Camp"}`).status() == 400
  })
}

test "tracts outlast a crash, and any member can page through them" {
  with_server(() => {
    (office, ann) = (appoint("olga", "office"), sign_up("ann"))
    for name in ["c", "a", "b"] { expect office.put("/tracts/{name}", clay).status() == 200 }
    kill()
    start([])

    expect ann.get("/tracts/b").text_at("soil") == "clay"
    expect ann.get("/tracts/d").status() == 404
    first = ann.get("/tracts?limit=2")
    expect first.int_at("items.size") == 2 and first.text_at("items.1.name") == "b"
    rest = ann.get("/tracts?from={first.text_at("next")}")
    expect rest.text_at("items.0.name") == "c" and rest.json_at("next") == "null"
  })
}
