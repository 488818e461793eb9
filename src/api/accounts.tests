import json
import server/scenarios { Reply, TestClient }
import /src/scenes { sign_up, with_server }

with scenarios

test "only an admin appoints staff, and a demotion applies at once" {
  with_server(() => {
    (admin, olga, ann) = (scenes.log_in("ada"), scenes.appoint("olga", "office"), sign_up("ann"))
    for member in [olga, ann] {
      expect member.put("/members/ann/role", `{"role":"forester"}`).status() == 403
    }

    expect admin.put("/members/nobody/role", `{"role":"office"}`).status() == 404
    expect admin.put("/members/ada/role", `{"role":"buyer"}`).status() == 403

    tract = `{"soil":"clay","landing":"camp"}`
    expect olga.put("/tracts/north", tract).status() == 200
    expect admin.put("/members/olga/role", `{"role":"forester"}`).status() == 204
    expect olga.put("/tracts/north", tract).status() == 403
  })
}

fn set_role(by: TestClient, name: Str, role: Str) -> Reply {
  by.put("/members/{name}/role", json.object().put("role", role).finish())
}

fn is_outranked(reply: Reply) -> Bool {
  reply.status() == 403 and reply.text_at("error") == "outranked"
}

fn restart_naming(name: Str) {
  scenarios.start(["ADMIN_NAME={name}", "ADMIN_PASSWORD={name} password"])
}

test "the admin whom ADMIN_NAME names can lower another, and can be replaced" {
  with_server(() => {
    (ada, bo) = (scenes.log_in("ada"), scenes.appoint("bo", "admin"))
    _ = scenes.appoint("cy", "admin")
    for (by, name) in [(bo, "cy"), (bo, "ada"), (ada, "ada")] {
      expect is_outranked(set_role(by, name, "buyer"))
    }

    expect bo.get("/days/2027-03-01").status() == 200
    expect set_role(ada, "bo", "buyer").status() == 204
    expect bo.get("/days/2027-03-01").status() == 403

    restart_naming("eve")
    eve = scenes.log_in("eve")
    expect is_outranked(set_role(ada, "cy", "buyer"))
    expect set_role(eve, "ada", "buyer").status() == 204

    restart_naming("bo")
    expect bo.get("/days/2027-03-01").status() == 403
    for by in [bo, eve] { expect set_role(by, "cy", "buyer").status() == 403 }
  })
}
