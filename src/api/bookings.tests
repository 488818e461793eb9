import tasks
import server/scenarios
import /src/scenes {
  Term, close, creek, date, is_refused, ridge, run, sell, sign_up, with_camp, with_forest,
}

with scenarios

test "a period is booked around closures, bridges and the contract's end" {
  with_forest(staff => {
    _ = close(staff.forester, :road("ridge"), 28, 28)
    _ = close(staff.office, :tract("north"), 29, 29, "wildlife")
    ann = sell(staff, sign_up("ann"), "north")

    heavy = ann.haul(40_000, 27, 31)
    expect heavy.json_at("booked.0")
      == `{"day":"2027-03-28","work":"hauling","truck_kg":40000,"status":"booked","route":["ridge","main"]}`
    expect scenes.skipped(heavy) == ["28 no_route", "29 tract_closed", "31 outside_contract"]

    expect scenes.skipped(ann.haul(30_000, 27, 28)) == ["27 already_booked"]
    expect ann.cut(28, 28).status() == 201
    expect ann.days()
      == ["27 booked ridge main", "28 booked", "28 booked creek gorge", "30 booked ridge main"]
    expect ann.client.get("{ann.path}/bookings?since=2027-03-30").int_at("items.size") == 1
  })
}

test "a request that books nothing is refused" {
  with_forest(staff => {
    ann = sell(staff, sign_up("ann"), "north")
    expect ann.cut(31, 32).text_at("error") == "nothing_booked"
    expect ann.cut(-1, 1).text_at("error") == "in_the_past"
    expect ann.cut(2, 1).text_at("error") == "ends_before_start"
    expect ann.cut(2, 366).text_at("error") == "too_far_ahead"
    for work in [
      `"work":"hauling"`,
      `"work":"cutting","truck_kg":1`,
      `"work":"hauling","truck_kg":0`,
    ] {
      body = "\{{work},\"first\":\"2027-03-02\",\"last\":\"2027-03-02\"}"
      expect ann.client.post("{ann.path}/bookings", body).status() == 400
    }

    expect ann.days().is_empty()
  })
}

test "only its buyer books under a contract" {
  with_forest(staff => {
    (ann, bo) = (sell(staff, sign_up("ann"), "north"), sign_up("bo"))
    for other in [bo, staff.office] {
      expect scenes.Sale { ..ann, client: other }.cut(1, 1).status() == 404
    }

    expect bo.get("{ann.path}/bookings").status() == 404
    expect staff.forester.get("{ann.path}/bookings").status() == 200
  })
}

test "of two buyers who ask at once for a single-operator road, just one gets it" {
  with_forest(staff => {
    _ = close(staff.forester, :road("main"), 1, 1)
    sales = [sell(staff, sign_up("ann"), "north"), sell(staff, sign_up("bo"), "south")]
    replies = simulate(only: [], () => tasks.map_index(2, i => sales[i].haul(30_000, 1, 1)))
    expect replies.map(it => it.status()).sorted() == [201, 409]
    expect replies.flat_map(it => scenes.skipped(it)) == ["1 road_taken"]
  })
}

test "a suspended haul can be booked again with a lighter truck" {
  with_forest(staff => {
    ann = sell(staff, sign_up("ann"), "north")
    _ = ann.haul(40_000, 0, 0)
    _ = close(staff.forester, :road("ridge"), 0, 0)
    expect ann.haul(35_000, 0, 0).status() == 409
    expect ann.days() == ["0 suspended no_route"]
    expect ann.haul(30_000, 0, 0).status() == 201
    expect ann.days() == ["0 booked creek gorge"]
  })
}

test "a haul that's booked as its road is closed never keeps that road" {
  with_forest(staff => {
    ann = sell(staff, sign_up("ann"), "north")
    _ = simulate(only: [], () => tasks.map_index(2, i => {
      if i == 0 { _ = ann.haul(30_000, 1, 1) }
      if i == 1 { _ = close(staff.forester, :road("ridge"), 1, 1) }
    }))

    expect ann.days() is ["1 booked creek gorge"] | ["1 rerouted creek gorge"]
  })
}

test "a buyer cancels later days, and a road that they held goes to whoever waits for it" {
  with_forest(staff => {
    (ann, bo) = (sell(staff, sign_up("ann"), "north"), sell(staff, sign_up("bo"), "south"))
    for sale in [ann, bo] { _ = sale.haul(30_000, 1, 2) }
    _ = ann.cut(1, 1)
    _ = close(staff.forester, :road("main"), 1, 2)

    expect ann.cancel("hauling", 0, 1).text_at("error") == "day_has_begun"
    expect ann.cancel("hauling", -1, 1).text_at("error") == "in_the_past"
    expect scenes.Sale { ..ann, client: bo.client }.cancel("hauling", 1, 1).status() == 404
    expect ann.cancel("hauling", 1, 1).status() == 204
    expect ann.days() == ["1 booked", "2 rerouted creek gorge"]
    expect bo.days() == ["1 rerouted link gorge", "2 suspended road_taken"]
  })
}

test "the office and the admin can release a buyer's days, and can't book them" {
  releaser = each("olga", "ada")
  with_camp([creek], staff => {
    (ann, bo) =
      (sell(staff, sign_up("ann"), "north", 40_000), sell(staff, sign_up("bo"), "south", 40_000))
    _ = ann.haul(40_000, 0, 30)
    for other in [bo.client, staff.forester] {
      as_other = scenes.Sale { ..ann, client: other }
      expect as_other.cancel("hauling", 10, 19).status() == 404
    }

    as_office = scenes.Sale { ..ann, client: scenes.log_in(releaser) }
    expect is_refused(as_office.cancel("hauling", 0, 19), 409, "day_has_begun")
    expect ann.days().size == 31
    expect as_office.cancel("hauling", 10, 19).status() == 204
    expect ann.days().size == 21
    expect as_office.haul(40_000, 10, 10).status() == 404

    expect scenes.skipped(bo.haul(40_000, 9, 20)) == ["9 road_taken", "20 road_taken"]
    expect bo.days() == run(10, 19, "booked creek")
    for sale in [ann, bo] { expect sale.term() == Term { deadline: 30 } }
  })
}

test "closing out a contract gives up its later days" {
  with_forest(staff => {
    (ann, bo) = (sell(staff, sign_up("ann"), "north"), sell(staff, sign_up("bo"), "south"))
    for sale in [ann, bo] { _ = sale.haul(30_000, 0, 1) }
    _ = ann.cut(1, 1)
    _ = close(staff.forester, :road("main"), 0, 1)

    expect staff.office.post("{ann.path}/close", "").status() == 200
    expect ann.days() == ["0 rerouted creek gorge"]
    expect bo.days() == ["0 suspended road_taken", "1 rerouted link gorge"]
    expect scenes.skipped(ann.cut(0, 1)) == ["1 outside_contract"]
  })
}

test "staff see a day's work, and buyers don't" {
  with_forest(staff => {
    (ann, bo) = (sell(staff, sign_up("ann"), "north"), sell(staff, sign_up("bo"), "south"))
    _ = bo.haul(30_000, 1, 2)
    _ = ann.cut(0, 1)

    listed = staff.forester.get("/days/2027-03-02")
    expect listed.int_at("items.size") == 2 and listed.text_at("items.1.tract") == "north"
    expect listed.json_at("items.0.booking.route") == `["spur","main"]`
    expect ann.client.get("/days/2027-03-02").status() == 403
  })
}

test "a tract that lands at the highway needs no road, but can be closed to trucks" {
  with_camp([ridge], staff => {
    scenes.record_tract(staff, "verge", "clay", "highway")
    ann = sell(staff, sign_up("ann"), "verge", 40_000, 1, 10)
    booked = ann.haul(40_000, 1, 3)
    for i in 0..3 { expect booked.json_at("booked.{i}.route") == "[]" }
    expect ann.days() == run(1, 3, "booked")

    _ = close(staff.forester, :road("ridge"), 1, 10)
    expect ann.days() == run(1, 3, "booked") and ann.term() == Term { deadline: 10 }

    soft = close(staff.office, :tract("verge"), 2, 2, stops: :trucks_over(39_999))
    expect ann.days() == ["1 booked", "2 suspended tract_closed", "3 booked"]
    expect ann.term() == Term { lost: [2], deadline: 11 }
    expect ann.statement() == [("2-2 lost hauling", [soft])]
  })
}

test "days that were skipped aren't booked by a lift, until their buyer asks again" {
  with_camp([ridge], staff => {
    wet = close(staff.forester, :road("ridge"), 5, 9)
    ann = sell(staff, sign_up("ann"), "north", 40_000, 1, 20)
    expect scenes.skipped(ann.haul(40_000, 1, 20)) == run(5, 9, "no_route")

    scenes.lift(staff.forester, wet, 0)
    listed = ann.client.get("/closures")
    expect listed.text_at("items.0.id") == wet
    expect listed.text_at("items.0.lifted_from") == "{date(0)}"
    expect ann.days() == run(1, 4, "booked ridge") + run(10, 20, "booked ridge")

    expect ann.haul(40_000, 1, 20).int_at("booked.size") == 5
    _ = close(staff.forester, :road("ridge"), 7, 8)
    expect ann.days()
      == run(1, 6, "booked ridge") + run(7, 8, "suspended no_route") + run(9, 20, "booked ridge")
    expect ann.term() == Term { lost: [7, 8], deadline: 22 }
  })
}
