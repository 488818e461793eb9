import server/scenarios
import /src/scenes { appoint, close, sign_up, with_server }

with scenarios

const ridge_form = `{"from":"camp","to":"highway","meters":900,"max_kg":30000}`

test "the office records a road and surveys it again" {
  with_server(() => {
    (office, ann) = (appoint("olga", "office"), sign_up("ann"))
    expect ann.put("/roads/ridge", ridge_form).status() == 403
    expect office.put("/roads/ridge", ridge_form).status() == 200
    expect ann.get("/roads/ridge").body
      == `{"name":"ridge","from":"camp","to":"highway","meters":900,"max_kg":30000,"single_operator":false}`

    rebuilt = `{"from":"camp","to":"highway","meters":900,"single_operator":true}`
    expect office.put("/roads/ridge", rebuilt).json_at("max_kg") == "null"
    expect ann.get("/roads").json_at("items.0.single_operator") == "true"

    for (good, bad) in [("highway", "camp"), ("900", "0"), ("30000", "0"), ("max_kg", "max_kgs")] {
      expect office.put("/roads/ridge", ridge_form.replace(good, bad)).status() == 400
    }
  })
}

test "a road is moved by retiring it and recording it again" {
  with_server(() => {
    (office, moved) = (appoint("olga", "office"), ridge_form.replace("camp", "ford"))
    expect office.put("/roads/ridge", ridge_form).status() == 200
    expect office.put("/roads/ridge", moved).text_at("error") == "ends_differ"

    expect office.delete("/roads/ridge").status() == 204
    expect office.get("/roads/ridge").status() == 404
    expect office.get("/roads").int_at("items.size") == 0
    expect office.put("/roads/ridge", moved).text_at("from") == "ford"
  })
}

test "recording a road again can't quietly open it" {
  with_server(() => {
    office = appoint("olga", "office")
    expect office.put("/roads/ridge", ridge_form).status() == 200
    wet = close(office, :road("ridge"), 0, 8)
    expect office.delete("/roads/ridge").status() == 204
    expect office.put("/roads/ridge", ridge_form).text_at("error") == "name_is_closed"

    scenes.lift(office, wet, 0)
    expect office.put("/roads/ridge", ridge_form).status() == 200
  })
}
