import server/scenarios
import /src/scenes {
  Term, ask_to_sell, close, creek, date, is_refused, ridge, sign_up, with_camp, with_forest,
}

with scenarios

const sale =
  `{"buyer":"ann","tract":"north","truck_kg":40000,"first":"2027-03-01","last":"2027-03-31"}`

test "a contract is seen by its buyer and by staff, and by nobody else" {
  with_forest(staff => {
    (ann, bo) = (sign_up("ann"), sign_up("bo"))
    for member in [ann, staff.forester] { expect member.post("/contracts", sale).status() == 403 }
    id = staff.office.post("/contracts", sale).text_at("id")

    for member in [ann, staff.forester, staff.office] {
      expect member.get("/contracts/{id}").text_at("buyer") == "ann"
      expect member.get("/contracts").text_at("items.0.id") == id
    }

    expect bo.get("/contracts/{id}").status() == 404
    expect bo.get("/contracts").int_at("items.size") == 0
  })
}

test "a sale needs a buyer, a tract and days that are still to come" {
  with_forest(staff => {
    _ = sign_up("ann")
    for (good, bad) in [
      ("ann", "nobody"),
      ("north", "nowhere"),
      ("2027-03-01", "2027-02-28"),
      ("2027-03-01", "2027-04-01"),
    ] {
      expect staff.office.post("/contracts", sale.replace(good, bad)).status() == 400
    }
  })
}

test "an open contract always has roads that bear its truck" {
  with_forest(staff => {
    _ = sign_up("ann")
    id = staff.office.post("/contracts", sale).text_at("id")
    weakened = `{"from":"camp","to":"fork","meters":1000,"max_kg":39999}`
    for refused in [
      staff.office.put("/roads/ridge", weakened),
      staff.office.delete("/roads/main"),
    ] {
      expect refused.status() == 409 and refused.text_at("contract") == id
    }

    expect staff.office.post("/contracts/{id}/close", "").text_at("closed_on") == "2027-03-01"
    expect staff.office.post("/contracts/{id}/close", "").status() == 409
    expect staff.office.put("/roads/ridge", weakened).status() == 200
    expect staff.office.post("/contracts", sale).text_at("error") == "no_route"
  })
}

test "a tract can be corrected until it's sold" {
  with_forest(staff => {
    _ = sign_up("ann")
    (sand, peat) = (`{"soil":"sand","landing":"camp"}`, `{"soil":"peat","landing":"camp"}`)
    expect staff.office.put("/tracts/north", sand).status() == 200
    expect staff.office.post("/contracts", sale).status() == 201
    expect staff.office.put("/tracts/north", sand).status() == 200
    expect staff.office.put("/tracts/north", peat).status() == 409
  })
}

test "a sale is in working days unless it says otherwise" {
  with_camp([ridge], staff => {
    _ = sign_up("ann")
    body =
      `{"buyer":"ann","tract":"north","truck_kg":40000,"first":"2027-03-02","last":"2027-03-21"}`
    sold = staff.office.post("/contracts", body)
    expect sold.text_at("extension_in") == "working_days" and sold.int_at("passed_over_days") == 0
    expect staff.office.post("/contracts", body.replace("}", `,"extension_in":"weeks"}`)).status()
      == 400
  })
}

test "200 contracts may be open, and a list has 50 of them unless it asks for up to 200" {
  set_time_limit(2m)
  with_camp([ridge], staff => {
    (ann, bo) = (sign_up("ann"), sign_up("bo"))
    sales = List.filled_by(200, _ => scenes.sell(staff, ann, "north", 40_000, 1, 10))
    expect is_refused(ask_to_sell(staff, bo, "north", 40_000, 1, 10), 409, "too_many_contracts")
    _ = sales[0].assign(staff.office, bo)

    expect staff.office.post("{sales[1].path}/close", "").status() == 200
    expect ask_to_sell(staff, bo, "north", 40_000, 1, 10).status() == 201
    expect is_refused(ask_to_sell(staff, bo, "north", 40_000, 1, 10), 409, "too_many_contracts")

    for (path, size) in [("/contracts", 50), ("/contracts?limit=200", 200)] {
      page = staff.office.get(path)
      expect page.int_at("items.size") == size and page.json_at("next") != "null"
    }

    for limit in [0, 201] {
      expect staff.office.get("/contracts?limit={limit}").status() == 400
    }
  })
}

test "a contract that's closed out before its first day has no days, and frees its road" {
  with_camp([creek], staff => {
    ann = scenes.sell(staff, sign_up("ann"), "north", 40_000, 5, 10)
    bo = scenes.sell(staff, sign_up("bo"), "south", 40_000, 5, 10)
    expect ann.haul(40_000, 5, 10).int_at("booked.size") == 6
    _ = close(staff.office, :tract("north"), 6, 7)
    expect ann.term() == Term { lost: [6, 7], deadline: 12 }
    expect bo.haul(40_000, 8, 10).status() == 409

    expect staff.office.post("{ann.path}/close", "").text_at("closed_on") == "{date(0)}"
    expect ann.term() == Term { deadline: 10 }
    expect ann.days().is_empty() and ann.statement().is_empty()
    expect bo.haul(40_000, 8, 10).status() == 201

    refused = ann.cut(5, 5)
    expect refused.status() == 409 and scenes.skipped(refused) == ["5 outside_contract"]
  })
}
