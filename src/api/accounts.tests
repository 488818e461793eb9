import server/scenarios
import /src/scenes { sign_up, with_server }

with scenarios

test "only an admin appoints staff, and a demotion applies at once" {
  with_server(() => {
    (admin, olga, ann) = (scenes.log_in("ada"), scenes.appoint("olga", "office"), sign_up("ann"))
    for member in [olga, ann] {
      expect member.put("/members/ann/role", `{"role":"forester"}`).status() == 403
    }

    expect admin.put("/members/nobody/role", `{"role":"office"}`).status() == 404
    expect admin.put("/members/ada/role", `{"role":"buyer"}`).status() == 403

    tract = `{"soil":"clay","landing":"camp"}`
    expect olga.put("/tracts/north", tract).status() == 200
    expect admin.put("/members/olga/role", `{"role":"forester"}`).status() == 204
    expect olga.put("/tracts/north", tract).status() == 403
  })
}
