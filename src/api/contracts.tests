import server/scenarios
import /src/scenes { ridge, sign_up, with_camp, with_forest }

with scenarios

const sale =
  `{"buyer":"ann","tract":"north","truck_kg":40000,"first":"2027-03-01","last":"2027-03-31"}`

test "a contract is seen by its buyer and by staff, and by nobody else" {
  with_forest(staff => {
    (ann, bo) = (sign_up("ann"), sign_up("bo"))
    for member in [ann, staff.forester] { expect member.post("/contracts", sale).status() == 403 }
    id = staff.office.post("/contracts", sale).text_at("id")

    for member in [ann, staff.forester, staff.office] {
      expect member.get("/contracts/{id}").text_at("buyer") == "ann"
      expect member.get("/contracts").text_at("items.0.id") == id
    }

    expect bo.get("/contracts/{id}").status() == 404
    expect bo.get("/contracts").int_at("items.size") == 0
  })
}

test "a sale needs a buyer, a tract and days that are still to come" {
  with_forest(staff => {
    _ = sign_up("ann")
    for (good, bad) in [
      ("ann", "nobody"),
      ("north", "nowhere"),
      ("2027-03-01", "2027-02-28"),
      ("2027-03-01", "2027-04-01"),
    ] {
      expect staff.office.post("/contracts", sale.replace(good, bad)).status() == 400
    }
  })
}

test "an open contract always has roads that bear its truck" {
  with_forest(staff => {
    _ = sign_up("ann")
    id = staff.office.post("/contracts", sale).text_at("id")
    weakened = `{"from":"camp","to":"fork","meters":1000,"max_kg":39999}`
    for refused in [
      staff.office.put("/roads/ridge", weakened),
      staff.office.delete("/roads/main"),
    ] {
      expect refused.status() == 409 and refused.text_at("contract") == id
    }

    expect staff.office.post("/contracts/{id}/close", "").text_at("closed_on") == "2027-03-01"
    expect staff.office.post("/contracts/{id}/close", "").status() == 409
    expect staff.office.put("/roads/ridge", weakened).status() == 200
    expect staff.office.post("/contracts", sale).text_at("error") == "no_route"
  })
}

test "a tract can be corrected until it's sold" {
  with_forest(staff => {
    _ = sign_up("ann")
    (sand, peat) = (`{"soil":"sand","landing":"camp"}`, `{"soil":"peat","landing":"camp"}`)
    expect staff.office.put("/tracts/north", sand).status() == 200
    expect staff.office.post("/contracts", sale).status() == 201
    expect staff.office.put("/tracts/north", sand).status() == 200
    expect staff.office.put("/tracts/north", peat).status() == 409
  })
}

test "a sale is in working days unless it says otherwise" {
  with_camp([ridge], staff => {
    _ = sign_up("ann")
    body =
      `{"buyer":"ann","tract":"north","truck_kg":40000,"first":"2027-03-02","last":"2027-03-21"}`
    sold = staff.office.post("/contracts", body)
    expect sold.text_at("extension_in") == "working_days" and sold.int_at("passed_over_days") == 0
    expect staff.office.post("/contracts", body.replace("}", `,"extension_in":"weeks"}`)).status()
      == 400
  })
}
