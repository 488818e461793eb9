import json
import tasks
import server/scenarios { Reply, TestClient }
import /src/scenes { Crew, is_refused, ridge, sign_up, with_camp, with_server }

with scenarios

test "only an admin appoints staff, and a demotion applies at once" {
  with_server(() => {
    (admin, olga, ann) = (scenes.log_in("ada"), scenes.appoint("olga", "office"), sign_up("ann"))
    for member in [olga, ann] {
      expect member.put("/members/ann/role", `{"role":"forester"}`).status() == 403
    }

    expect admin.put("/members/nobody/role", `{"role":"office"}`).status() == 404
    expect admin.put("/members/ada/role", `{"role":"buyer"}`).status() == 403

    tract = `{"soil":"clay","landing":"camp"}`
    expect olga.put("/tracts/north", tract).status() == 200
    expect admin.put("/members/olga/role", `{"role":"forester"}`).status() == 204
    expect olga.put("/tracts/north", tract).status() == 403
  })
}

fn set_role(by: TestClient, name: Str, role: Str) -> Reply {
  by.put("/members/{name}/role", json.object().put("role", role).finish())
}

fn is_outranked(reply: Reply) -> Bool { is_refused(reply, 403, "outranked") }

fn restart_naming(name: Str) {
  scenarios.start(["ADMIN_NAME={name}", "ADMIN_PASSWORD={name} password"])
}

test "the admin whom ADMIN_NAME names can lower another, and can be replaced" {
  with_server(() => {
    (ada, bo) = (scenes.log_in("ada"), scenes.appoint("bo", "admin"))
    _ = scenes.appoint("cy", "admin")
    for (by, name) in [(bo, "cy"), (bo, "ada"), (ada, "ada")] {
      expect is_outranked(set_role(by, name, "buyer"))
    }

    expect bo.get("/days/2027-03-01").status() == 200
    expect set_role(ada, "bo", "buyer").status() == 204
    expect bo.get("/days/2027-03-01").status() == 403

    restart_naming("eve")
    eve = scenes.log_in("eve")
    expect is_outranked(set_role(ada, "cy", "buyer"))
    expect set_role(eve, "ada", "buyer").status() == 204

    restart_naming("bo")
    expect bo.get("/days/2027-03-01").status() == 403
    for by in [bo, eve] { expect set_role(by, "cy", "buyer").status() == 403 }
  })
}

fn role_of(name: Str) -> Text {
  shown = scenarios.anonymous().post("/login", "name={name}&password={name}+password", :form)
  Role.all[shown.int_at("role")].name
}

// "Bo" names bo, and "eve" is added as the server starts.
test "whoever is named and whoever asks, only the named admin lowers an admin, and one remains" {
  set_time_limit(2m)
  names = ["ada", "bo", "olga", "ann"]
  (named, asker, target) = (each("ada", "Bo", "olga", "eve"), each(names), each(names))
  role = each("buyer", "office", "admin")
  with_server(() => {
    _ = (scenes.appoint("bo", "admin"), scenes.appoint("olga", "office"), sign_up("ann"))
    restart_naming(named)
    was = role_of(target)
    is_allowed = role_of(asker) == "admin"
      and asker != target
      and (was != "admin" or asker == named.lower_ascii())

    expect set_role(scenes.log_in(asker), target, role).status()
      == if is_allowed { 204 } else { 403 }
    expect role_of(target) == if is_allowed { role } else { was }
    expect names.any(name => role_of(name) == "admin")
  })
}

test "a name that wasn't an admin's as the server started gives nothing until it starts again" {
  with_server(() => {
    bo = sign_up("bo")
    restart_naming("bo")
    expect set_role(scenes.log_in("ada"), "bo", "admin").status() == 204
    expect is_outranked(set_role(bo, "ada", "buyer"))

    scenarios.start([])
    expect set_role(bo, "ada", "buyer").status() == 204
  })
}

test "when admins all lower each other at once, the named one remains" {
  with_server(() => {
    admins = [scenes.log_in("ada"), scenes.appoint("bo", "admin")]
    replies = simulate(only: [], () => tasks.map_index(4, i => {
      set_role(admins[i / 2], admins[i % 2].name, "buyer")
    }))

    expect replies.map(it => it.status()) == [403, 204, 403, 403]
    expect role_of("ada") == "admin" and role_of("bo") == "buyer"
  })
}

fn enter(path: Str, name: Str) -> Reply {
  body = json.object().put("name", name).put("password", "a long password")
  scenarios.anonymous().post(path, body.finish())
}

fn expect_refused(name: Str) { expect is_refused(enter("/join", name), 400, "bad_name") }

// The second has a Cyrillic first letter.
test "joining refuses any name but lower-case letters, digits and hyphens" {
  with_server(() => {
    for name in ["dee@mill.example", "\u{430}nn", "Zed", "a b", "a_b", "a".repeat(41)] {
      expect_refused(name)
      expect enter("/login", name).status() == 401
    }

    for name in ["", " ann", "ann ", "ann\n", "a\u{0}", "ADA", "a".repeat(300)] {
      expect_refused(name)
    }
  })
}

fn expect_usable(staff: Crew, name: Str) {
  member = scenarios.as_user(name).with_login(enter("/join", name))
  sale = scenes.sell(staff, member, "north")
  _ = sale.assign(staff.office, staff.office).assign(staff.office, member)
  expect set_role(scenes.log_in("ada"), name, "forester").status() == 204
}

test "whoever joins can be sold a tract, assigned a contract and given a role" {
  with_camp([ridge], staff => {
    for name in ["mill-2", "7", "a".repeat(40)] { expect_usable(staff, name) }
  })
}

// ADMIN_NAME is now the only way to come by such a name.
test "a member whose name couldn't join today still logs in, and sees their contract" {
  with_camp([ridge], staff => {
    for name in ["a_b", "ada"] { restart_naming(name) }
    expect set_role(scenes.log_in("ada"), "a_b", "buyer").status() == 204
    sale = scenes.sell(staff, scenes.log_in("a_b"), "north")
    expect sale.client.get(sale.path).text_at("buyer") == "a_b"
  })
}

// A name that's allowed gets an account that can be used, unless it's taken.
fn try_joining(staff: Crew, name: Str) {
  is_plain = name.bytes.all(byte => "abcdefghijklmnopqrstuvwxyz0123456789-".has(byte))
  if not is_plain or not 1 <= name.size <= 40 {
    expect_refused(name)
  } else if ["ada", "olga", "fred"].has(name) {
    expect enter("/join", name).status() == 409
  } else {
    expect_usable(staff, name)
  }
}

test "a name may have just the characters that README.md gives" {
  with_camp([ridge], staff => {
    for code in 0..256 { try_joining(staff, "x{Char(u8(code))}y") }
  })
}

test "any name is either refused or can be used" (name: Text) {
  with_camp([ridge], staff => try_joining(staff, name))
}
