import tasks
import server/scenarios
import /src/scenes { close_road, sell, sign_up, with_forest }

with scenarios

test "a period is booked around closures, bridges and the contract's end" {
  with_forest(staff => {
    _ = close_road(staff.forester, "ridge", "2027-03-29", "2027-03-29")
    nest =
      `{"place":{"tract":"north"},"reason":"wildlife","first":"2027-03-30","last":"2027-03-30"}`
    expect staff.office.post("/closures", nest).status() == 201
    ann = sell(staff, sign_up("ann"), "north")

    heavy = ann.haul(40_000, "2027-03-28", "2027-04-01")
    expect heavy.json_at("booked.0")
      == `{"day":"2027-03-28","work":"hauling","truck_kg":40000,"status":"booked","route":["ridge","main"]}`
    expect scenes.skipped(heavy)
      == ["03-29 no_route", "03-30 tract_closed", "04-01 outside_contract"]

    expect scenes.skipped(ann.haul(30_000, "2027-03-28", "2027-03-29")) == ["03-28 already_booked"]
    expect ann.cut("2027-03-29", "2027-03-29").status() == 201
    expect ann.days() == [
      "03-28 booked ridge main",
      "03-29 booked",
      "03-29 booked creek gorge",
      "03-31 booked ridge main",
    ]
    expect ann.client.get("{ann.path}/bookings?since=2027-03-30").int_at("items.size") == 1
  })
}

test "a request that books nothing is refused" {
  with_forest(staff => {
    ann = sell(staff, sign_up("ann"), "north")
    expect ann.cut("2027-04-01", "2027-04-02").text_at("error") == "nothing_booked"
    expect ann.cut("2027-02-28", "2027-03-02").text_at("error") == "in_the_past"
    expect ann.cut("2027-03-03", "2027-03-02").text_at("error") == "ends_before_start"
    expect ann.cut("2027-03-03", "2028-03-01").text_at("error") == "too_far_ahead"
    for work in [
      `"work":"hauling"`,
      `"work":"cutting","truck_kg":1`,
      `"work":"hauling","truck_kg":0`,
    ] {
      body = "\{{work},\"first\":\"2027-03-02\",\"last\":\"2027-03-02\"}"
      expect ann.client.post("{ann.path}/bookings", body).status() == 400
    }

    expect ann.days().is_empty()
  })
}

test "only its buyer books under a contract" {
  with_forest(staff => {
    (ann, bo) = (sell(staff, sign_up("ann"), "north"), sign_up("bo"))
    for other in [bo, staff.office] {
      expect scenes.Sale { ..ann, client: other }.cut("2027-03-02", "2027-03-02").status() == 404
    }

    expect bo.get("{ann.path}/bookings").status() == 404
    expect staff.forester.get("{ann.path}/bookings").status() == 200
  })
}

test "of two buyers who ask at once for a single-operator road, just one gets it" {
  with_forest(staff => {
    _ = close_road(staff.forester, "main", "2027-03-02", "2027-03-02")
    sales = [sell(staff, sign_up("ann"), "north"), sell(staff, sign_up("bo"), "south")]
    replies = simulate(
      only: [],
      () => tasks.map_index(2, i => sales[i].haul(30_000, "2027-03-02", "2027-03-02")),
    )
    expect replies.map(it => it.status()).sorted() == [201, 409]
    expect replies.flat_map(it => scenes.skipped(it)) == ["03-02 road_taken"]
  })
}
