import tasks
import server/scenarios
import /src/scenes { close_road, close_tract, creek, ridge, sell, sign_up, with_camp, with_forest }

with scenarios

test "a period is booked around closures, bridges and the contract's end" {
  with_forest(staff => {
    _ = close_road(staff.forester, "ridge", "2027-03-29", "2027-03-29")
    nest =
      `{"place":{"tract":"north"},"reason":"wildlife","first":"2027-03-30","last":"2027-03-30"}`
    expect staff.office.post("/closures", nest).status() == 201
    ann = sell(staff, sign_up("ann"), "north")

    heavy = ann.haul(40_000, "2027-03-28", "2027-04-01")
    expect heavy.json_at("booked.0")
      == `{"day":"2027-03-28","work":"hauling","truck_kg":40000,"status":"booked","route":["ridge","main"]}`
    expect scenes.skipped(heavy)
      == ["03-29 no_route", "03-30 tract_closed", "04-01 outside_contract"]

    expect scenes.skipped(ann.haul(30_000, "2027-03-28", "2027-03-29")) == ["03-28 already_booked"]
    expect ann.cut("2027-03-29", "2027-03-29").status() == 201
    expect ann.days() == [
      "03-28 booked ridge main",
      "03-29 booked",
      "03-29 booked creek gorge",
      "03-31 booked ridge main",
    ]
    expect ann.client.get("{ann.path}/bookings?since=2027-03-30").int_at("items.size") == 1
  })
}

test "a request that books nothing is refused" {
  with_forest(staff => {
    ann = sell(staff, sign_up("ann"), "north")
    expect ann.cut("2027-04-01", "2027-04-02").text_at("error") == "nothing_booked"
    expect ann.cut("2027-02-28", "2027-03-02").text_at("error") == "in_the_past"
    expect ann.cut("2027-03-03", "2027-03-02").text_at("error") == "ends_before_start"
    expect ann.cut("2027-03-03", "2028-03-01").text_at("error") == "too_far_ahead"
    for work in [
      `"work":"hauling"`,
      `"work":"cutting","truck_kg":1`,
      `"work":"hauling","truck_kg":0`,
    ] {
      body = "\{{work},\"first\":\"2027-03-02\",\"last\":\"2027-03-02\"}"
      expect ann.client.post("{ann.path}/bookings", body).status() == 400
    }

    expect ann.days().is_empty()
  })
}

test "only its buyer books under a contract" {
  with_forest(staff => {
    (ann, bo) = (sell(staff, sign_up("ann"), "north"), sign_up("bo"))
    for other in [bo, staff.office] {
      expect scenes.Sale { ..ann, client: other }.cut("2027-03-02", "2027-03-02").status() == 404
    }

    expect bo.get("{ann.path}/bookings").status() == 404
    expect staff.forester.get("{ann.path}/bookings").status() == 200
  })
}

test "of two buyers who ask at once for a single-operator road, just one gets it" {
  with_forest(staff => {
    _ = close_road(staff.forester, "main", "2027-03-02", "2027-03-02")
    sales = [sell(staff, sign_up("ann"), "north"), sell(staff, sign_up("bo"), "south")]
    replies = simulate(
      only: [],
      () => tasks.map_index(2, i => sales[i].haul(30_000, "2027-03-02", "2027-03-02")),
    )
    expect replies.map(it => it.status()).sorted() == [201, 409]
    expect replies.flat_map(it => scenes.skipped(it)) == ["03-02 road_taken"]
  })
}

test "a wet road reroutes or suspends its hauls, and they're restored when it dries" {
  with_forest(staff => {
    (ann, bo) = (sell(staff, sign_up("ann"), "north"), sell(staff, sign_up("bo"), "south"))
    _ = ann.haul(30_000, "2027-03-02", "2027-03-03")
    _ = ann.haul(40_000, "2027-03-04", "2027-03-05")
    _ = bo.haul(30_000, "2027-03-03", "2027-03-04")
    _ = bo.cut("2027-03-03", "2027-03-03")

    wet = close_road(staff.forester, "main", "2027-03-03", "2027-03-04")
    expect ann.days() == [
      "03-02 booked ridge main",
      "03-03 rerouted creek gorge",
      "03-04 suspended no_route",
      "03-05 booked ridge main",
    ]
    expect bo.days() == ["03-03 booked", "03-03 suspended road_taken", "03-04 rerouted link gorge"]

    scenes.lift(staff.forester, wet, "2027-03-04")
    expect ann.days()[1..3] == ["03-03 rerouted creek gorge", "03-04 booked ridge main"]
    expect bo.days()[1..] == ["03-03 suspended road_taken", "03-04 booked spur main"]
  })
}

test "a suspended haul can be booked again with a lighter truck" {
  with_forest(staff => {
    ann = sell(staff, sign_up("ann"), "north")
    _ = ann.haul(40_000, "2027-03-01", "2027-03-01")
    _ = close_road(staff.forester, "ridge", "2027-03-01", "2027-03-01")
    expect ann.haul(35_000, "2027-03-01", "2027-03-01").status() == 409
    expect ann.days() == ["03-01 suspended no_route"]
    expect ann.haul(30_000, "2027-03-01", "2027-03-01").status() == 201
    expect ann.days() == ["03-01 booked creek gorge"]
  })
}

test "a new survey moves the hauls that are still to come, and no others" {
  with_forest(staff => {
    (ann, bo) = (sell(staff, sign_up("ann"), "north"), sell(staff, sign_up("bo"), "south"))
    for sale in [ann, bo] { _ = sale.haul(30_000, "2027-03-01", "2027-03-02") }
    scenarios.move_clock(24h)

    narrowed = `{"from":"fork","to":"highway","meters":2000,"single_operator":true}`
    expect staff.office.put("/roads/main", narrowed).status() == 200
    expect ann.days() == ["03-01 booked ridge main", "03-02 booked ridge main"]
    expect bo.days() == ["03-01 booked spur main", "03-02 rerouted link gorge"]
  })
}

test "a haul that's booked as its road is closed never keeps that road" {
  with_forest(staff => {
    ann = sell(staff, sign_up("ann"), "north")
    _ = simulate(only: [], () => tasks.map_index(2, i => {
      if i == 0 { _ = ann.haul(30_000, "2027-03-02", "2027-03-02") }
      if i == 1 {
        _ = close_road(staff.forester, "ridge", "2027-03-02", "2027-03-02")
      }
    }))

    expect ann.days() is ["03-02 booked creek gorge"] | ["03-02 rerouted creek gorge"]
  })
}

test "a buyer cancels later days, and a road that they held goes to whoever waits for it" {
  with_forest(staff => {
    (ann, bo) = (sell(staff, sign_up("ann"), "north"), sell(staff, sign_up("bo"), "south"))
    for sale in [ann, bo] { _ = sale.haul(30_000, "2027-03-02", "2027-03-03") }
    _ = ann.cut("2027-03-02", "2027-03-02")
    _ = close_road(staff.forester, "main", "2027-03-02", "2027-03-03")

    expect ann.cancel("hauling", "2027-03-01", "2027-03-02").text_at("error") == "day_has_begun"
    expect ann.cancel("hauling", "2027-02-28", "2027-03-02").text_at("error") == "in_the_past"
    expect scenes.Sale { ..ann, client: bo.client }.cancel("hauling", "2027-03-02", "2027-03-02")
        .status()
      == 404
    expect ann.cancel("hauling", "2027-03-02", "2027-03-02").status() == 204
    expect ann.days() == ["03-02 booked", "03-03 rerouted creek gorge"]
    expect bo.days() == ["03-02 rerouted link gorge", "03-03 suspended road_taken"]
  })
}

test "the office and the admin can release a buyer's days, and can't book them" {
  releaser = each("olga", "ada")
  with_camp([creek], staff => {
    (ann, bo) =
      (sell(staff, sign_up("ann"), "north", 40_000), sell(staff, sign_up("bo"), "south", 40_000))
    _ = ann.haul(40_000, "2027-03-01", "2027-03-31")
    for other in [bo.client, staff.forester] {
      as_other = scenes.Sale { ..ann, client: other }
      expect as_other.cancel("hauling", "2027-03-11", "2027-03-20").status() == 404
    }

    as_office = scenes.Sale { ..ann, client: scenes.log_in(releaser) }
    too_late = as_office.cancel("hauling", "2027-03-01", "2027-03-20")
    expect too_late.status() == 409 and too_late.text_at("error") == "day_has_begun"
    expect ann.days().size == 31
    expect as_office.cancel("hauling", "2027-03-11", "2027-03-20").status() == 204
    expect ann.days().size == 21
    expect as_office.haul(40_000, "2027-03-11", "2027-03-11").status() == 404

    expect scenes.skipped(bo.haul(40_000, "2027-03-10", "2027-03-21"))
      == ["03-10 road_taken", "03-21 road_taken"]
    expect bo.days() == List.filled_by(10, i => "03-{11 + i} booked creek")
    for sale in [ann, bo] { expect sale.extension() == "none, until 03-31" }
  })
}

test "closing out a contract gives up its later days" {
  with_forest(staff => {
    (ann, bo) = (sell(staff, sign_up("ann"), "north"), sell(staff, sign_up("bo"), "south"))
    for sale in [ann, bo] { _ = sale.haul(30_000, "2027-03-01", "2027-03-02") }
    _ = ann.cut("2027-03-02", "2027-03-02")
    _ = close_road(staff.forester, "main", "2027-03-01", "2027-03-02")

    expect staff.office.post("{ann.path}/close", "").status() == 200
    expect ann.days() == ["03-01 rerouted creek gorge"]
    expect bo.days() == ["03-01 suspended road_taken", "03-02 rerouted link gorge"]
    expect scenes.skipped(ann.cut("2027-03-01", "2027-03-02")) == ["03-02 outside_contract"]
  })
}

test "days of an extension can be booked, and last as long as it does" {
  with_forest(staff => {
    ann = sell(staff, sign_up("ann"), "north", truck_kg: 40_000)
    wet = close_road(staff.forester, "ridge", "2027-03-02", "2027-03-03")
    expect scenes.skipped(ann.haul(40_000, "2027-04-01", "2027-04-03"))
      == ["04-03 outside_contract"]

    scenes.lift(staff.forester, wet, "2027-03-03")
    expect ann.days() == ["04-01 booked ridge main", "04-02 suspended outside_contract"]
    _ = close_road(staff.forester, "ridge", "2027-03-10", "2027-03-10")
    expect ann.days() == ["04-01 booked ridge main", "04-02 booked ridge main"]

    // Hauling with a lighter truck wins that day back.
    expect ann.haul(30_000, "2027-03-10", "2027-03-10").status() == 201
    expect ann.extension() == "03-02, until 04-01"
    expect ann.days().last() == "04-02 suspended outside_contract"
  })
}

test "one buyer's shorter extension can shorten another's" {
  with_forest(staff => {
    (ann, bo) =
      (sell(staff, sign_up("ann"), "north", truck_kg: 40_000), sell(staff, sign_up("bo"), "south"))
    wet = close_road(staff.forester, "ridge", "2027-03-02", "2027-03-02")
    _ = staff.office.post(
      "/closures",
      `{"place":{"tract":"south"},"reason":"wildlife","last":"2027-03-01"}`,
    )
    for sale in [ann, bo] { _ = sale.haul(30_000, "2027-04-01", "2027-04-01") }
    _ = close_road(staff.forester, "main", "2027-04-01", "2027-04-01")
    _ = bo.cut("2027-04-02", "2027-04-02")
    expect bo.days() == ["04-01 suspended road_taken", "04-02 booked"]

    scenes.lift(staff.forester, wet, "2027-03-02")
    expect ann.days() == ["04-01 suspended outside_contract"]
    expect bo.days() == ["04-01 rerouted link gorge", "04-02 suspended outside_contract"]
  })
}

test "staff see a day's work, and buyers don't" {
  with_forest(staff => {
    (ann, bo) = (sell(staff, sign_up("ann"), "north"), sell(staff, sign_up("bo"), "south"))
    _ = bo.haul(30_000, "2027-03-02", "2027-03-03")
    _ = ann.cut("2027-03-01", "2027-03-02")

    listed = staff.forester.get("/days/2027-03-02")
    expect listed.int_at("items.size") == 2 and listed.text_at("items.1.tract") == "north"
    expect listed.json_at("items.0.booking.route") == `["spur","main"]`
    expect ann.client.get("/days/2027-03-02").status() == 403
  })
}

test "a haul that's resumed by another buyer's cancellation gives its extra day back" {
  with_forest(staff => {
    (ann, bo) = (sell(staff, sign_up("ann"), "north"), sell(staff, sign_up("bo"), "south"))
    for sale in [ann, bo] { _ = sale.haul(30_000, "2027-03-02", "2027-03-02") }
    _ = close_road(staff.forester, "main", "2027-03-02", "2027-03-02")
    expect bo.cut("2027-04-01", "2027-04-01").status() == 201

    expect ann.cancel("hauling", "2027-03-02", "2027-03-02").status() == 204
    expect bo.days() == ["03-02 rerouted link gorge", "04-01 suspended outside_contract"]
  })
}

// The day can also go back if TIME_ZONE is changed.
test "if the clock goes back a day, a contract that was closed out still keeps to its term" {
  with_forest(staff => {
    ann = sell(staff, sign_up("ann"), "north", truck_kg: 40_000, last: "2027-03-01")
    wet = close_road(staff.forester, "ridge", "2027-03-01", "2027-03-01")
    expect ann.cut("2027-03-02", "2027-03-02").status() == 201

    scenarios.move_clock(24h)
    expect staff.office.post("{ann.path}/close", "").text_at("closed_on") == "2027-03-02"
    scenarios.move_clock(-24h)
    scenes.lift(staff.forester, wet, "2027-03-01")
    expect ann.extension() == "none, until 03-01"
    expect ann.days() == ["03-02 suspended outside_contract"]
  })
}

test "a detour that a haul leaves goes to the first in line, and not to its buyer's later haul" {
  with_forest(staff => {
    for (path, body) in [
      ("/roads/track", `{"from":"fork","to":"highway","meters":1000,"max_kg":9000}`),
      ("/tracts/east", `{"soil":"rock","landing":"fork"}`),
    ] {
      expect staff.office.put(path, body).status() == 200
    }

    (ann, bo) = (sell(staff, sign_up("ann"), "north"), sell(staff, sign_up("bo"), "south"))
    bo_again = sell(staff, bo.client, "east")
    _ = bo.haul(9000, "2027-03-02", "2027-03-02")
    for sale in [ann, bo_again] { _ = sale.haul(30_000, "2027-03-02", "2027-03-02") }

    wet = close_road(staff.forester, "spur", "2027-03-02", "2027-03-02")
    for name in ["ridge", "main"] {
      _ = close_road(staff.forester, name, "2027-03-02", "2027-03-02")
    }

    expect bo.days() == ["03-02 rerouted link gorge"]
    expect ann.days() + bo_again.days()
      == ["03-02 suspended road_taken", "03-02 suspended no_route"]

    scenes.lift(staff.forester, wet, "2027-03-02")
    expect bo.days() == ["03-02 booked spur track"]
    expect ann.days() + bo_again.days()
      == ["03-02 rerouted creek gorge", "03-02 suspended road_taken"]
  })
}

test "a haul that goes back to its booked route today keeps its detour until midnight" {
  weak_ridge = ("ridge", `"meters":3000,"max_kg":30000`)
  with_camp([weak_ridge, ("bench", `"meters":4000`), creek], staff => {
    (ann, bo) = (sell(staff, sign_up("ann"), "north"), sell(staff, sign_up("bo"), "south", 40_000))
    _ = ann.haul(30_000, "2027-03-01", "2027-03-03")
    _ = bo.haul(40_000, "2027-03-01", "2027-03-03")
    wet = close_road(staff.forester, "ridge", "2027-03-01", "2027-03-03")
    _ = close_road(staff.forester, "bench", "2027-03-01", "2027-03-03")
    expect ann.days()[0] == "03-01 rerouted creek" and bo.days()[0] == "03-01 suspended road_taken"

    scenes.lift(staff.forester, wet, "2027-03-01")
    expect ann.days() == ["03-01 booked ridge", "03-02 booked ridge", "03-03 booked ridge"]
    expect bo.days()
      == ["03-01 suspended road_taken", "03-02 rerouted creek", "03-03 rerouted creek"]
    expect bo.extension() == "03-01, until 04-01"
  })
}

test "a haul that's suspended today keeps its road through a restart, and tomorrow's doesn't" {
  with_camp([creek], staff => {
    (ann, bo) =
      (sell(staff, sign_up("ann"), "north", 40_000), sell(staff, sign_up("bo"), "south", 40_000))
    _ = ann.haul(40_000, "2027-03-01", "2027-03-02")
    nest = close_tract(staff.office, "north", "2027-03-01", "2027-03-02")
    scenarios.kill()
    scenarios.start([])
    expect scenes.skipped(bo.haul(40_000, "2027-03-01", "2027-03-02")) == ["03-01 road_taken"]
    expect bo.days() == ["03-02 booked creek"]

    scenes.lift(staff.office, nest, "2027-03-01")
    expect ann.days() == ["03-01 booked creek", "03-02 suspended road_taken"]
    expect ann.extension() == "03-02, until 04-01"
  })
}

test "a road that's kept for a buyer serves their other contracts" {
  with_camp([creek], staff => {
    north = sell(staff, sign_up("ann"), "north", 40_000)
    south = sell(staff, north.client, "south", 40_000)
    _ = north.haul(40_000, "2027-03-01", "2027-03-01")
    _ = close_tract(staff.office, "north", "2027-03-01", "2027-03-01")
    expect south.haul(40_000, "2027-03-01", "2027-03-01").status() == 201
    expect south.days() == ["03-01 booked creek"]
  })
}

test "a haul has its road from midnight, and others go round it once it's stopped" {
  with_camp([creek, ("loop", `"meters":9000`)], staff => {
    (ann, bo) = (sell(staff, sign_up("ann"), "north"), sell(staff, sign_up("bo"), "south"))
    _ = ann.haul(30_000, "2027-03-02", "2027-03-03")
    scenarios.move_clock(24h)
    _ = close_tract(staff.office, "north", "2027-03-02", "2027-03-03")
    _ = bo.haul(30_000, "2027-03-02", "2027-03-02")
    scenarios.move_clock(24h)
    _ = bo.haul(30_000, "2027-03-03", "2027-03-03")
    expect bo.days() == ["03-02 booked loop", "03-03 booked creek"]
  })
}

test "a kept road outlasts a survey, unless that lets buyers share it" {
  with_camp([creek], staff => {
    (ann, bo) = (sell(staff, sign_up("ann"), "north"), sell(staff, sign_up("bo"), "south"))
    _ = ann.haul(40_000, "2027-03-01", "2027-03-01")
    scenes.survey_from_camp(staff, "creek", `"meters":8000,"single_operator":true,"max_kg":30000`)
    expect ann.days() == ["03-01 suspended no_route"]
    expect scenes.skipped(bo.haul(30_000, "2027-03-01", "2027-03-01")) == ["03-01 road_taken"]

    scenes.survey_from_camp(staff, "creek", `"meters":8000,"max_kg":30000`)
    expect bo.haul(30_000, "2027-03-01", "2027-03-01").status() == 201

    // Ann's use was before the road was made single-operator again, so it doesn't count.
    scenes.survey_from_camp(staff, "creek", creek.1)
    expect ann.days() + bo.days() == ["03-01 suspended road_taken", "03-01 booked creek"]
  })
}

test "a buyer who asks for a road just as its haul is stopped today never gets it" {
  with_camp([creek], staff => {
    (ann, bo) = (sell(staff, sign_up("ann"), "north"), sell(staff, sign_up("bo"), "south"))
    _ = ann.haul(30_000, "2027-03-01", "2027-03-01")
    _ = simulate(only: [], () => tasks.map_index(2, i => {
      if i == 0 { _ = bo.haul(30_000, "2027-03-01", "2027-03-01") }
      if i == 1 {
        _ = close_tract(staff.office, "north", "2027-03-01", "2027-03-01")
      }
    }))

    expect ann.days() + bo.days() == ["03-01 suspended tract_closed"]
  })
}
