import random
import server/scenarios
import /src/scenes { Road, Term, close, creek, ridge, run, sign_up, span, with_camp, with_forest }

with scenarios

const sale =
  `{"buyer":"ann","tract":"north","truck_kg":40000,"first":"2027-03-01","last":"2027-03-31"}`

test "a contract is seen by its buyer and by staff, and by nobody else" {
  with_forest(staff => {
    (ann, bo) = (sign_up("ann"), sign_up("bo"))
    for member in [ann, staff.forester] { expect member.post("/contracts", sale).status() == 403 }
    id = staff.office.post("/contracts", sale).text_at("id")

    for member in [ann, staff.forester, staff.office] {
      expect member.get("/contracts/{id}").text_at("buyer") == "ann"
      expect member.get("/contracts").text_at("items.0.id") == id
    }

    expect bo.get("/contracts/{id}").status() == 404
    expect bo.get("/contracts").int_at("items.size") == 0
  })
}

test "a sale needs a buyer, a tract and days that are still to come" {
  with_forest(staff => {
    _ = sign_up("ann")
    for (good, bad) in [
      ("ann", "nobody"),
      ("north", "nowhere"),
      ("2027-03-01", "2027-02-28"),
      ("2027-03-01", "2027-04-01"),
    ] {
      expect staff.office.post("/contracts", sale.replace(good, bad)).status() == 400
    }
  })
}

test "an open contract always has roads that bear its truck" {
  with_forest(staff => {
    _ = sign_up("ann")
    id = staff.office.post("/contracts", sale).text_at("id")
    weakened = `{"from":"camp","to":"fork","meters":1000,"max_kg":39999}`
    for refused in [
      staff.office.put("/roads/ridge", weakened),
      staff.office.delete("/roads/main"),
    ] {
      expect refused.status() == 409 and refused.text_at("contract") == id
    }

    expect staff.office.post("/contracts/{id}/close", "").text_at("closed_on") == "2027-03-01"
    expect staff.office.post("/contracts/{id}/close", "").status() == 409
    expect staff.office.put("/roads/ridge", weakened).status() == 200
    expect staff.office.post("/contracts", sale).text_at("error") == "no_route"
  })
}

test "a tract can be corrected until it's sold" {
  with_forest(staff => {
    _ = sign_up("ann")
    (sand, peat) = (`{"soil":"sand","landing":"camp"}`, `{"soil":"peat","landing":"camp"}`)
    expect staff.office.put("/tracts/north", sand).status() == 200
    expect staff.office.post("/contracts", sale).status() == 201
    expect staff.office.put("/tracts/north", sand).status() == 200
    expect staff.office.put("/tracts/north", peat).status() == 409
  })
}

test "each lost day extends a contract once, unless its closure was known at the sale" {
  with_forest(staff => {
    ann = scenes.sell(staff, sign_up("ann"), "north", truck_kg: 40_000)
    _ = close(staff.forester, :road("main"), 1, 3)
    bo = scenes.sell(staff, sign_up("bo"), "south", truck_kg: 40_000)
    expect bo.term() == Term { deadline: 30 }

    _ = close(staff.forester, :road("ridge"), 2, 4)
    _ = close(staff.forester, :road("spur"), 3, 4)
    expect ann.term() == Term { lost: span(1, 4), deadline: 34 }
    expect bo.term() == Term { lost: [4], deadline: 31 }
    expect ann.client.get("/contracts").text_at("items.0.deadline") == "2027-04-04"
  })
}

test "a haul that's suspended for a taken detour is credited, and one that's rerouted isn't" {
  with_forest(staff => {
    (ann, bo) =
      (scenes.sell(staff, sign_up("ann"), "north"), scenes.sell(staff, sign_up("bo"), "south"))
    for sold in [ann, bo] { _ = sold.haul(30_000, 1, 1) }
    _ = close(staff.forester, :road("main"), 1, 2)
    expect ann.term() == Term { deadline: 30 }
    expect bo.term() == Term { lost: [1], deadline: 31 }
  })
}

test "days that have been lost stay lost after a lift and a stronger bridge" {
  with_forest(staff => {
    ann = scenes.sell(staff, sign_up("ann"), "north", truck_kg: 40_000)
    wet = close(staff.forester, :road("ridge"), 0, 19)
    scenarios.move_clock(72h)
    scenes.lift(staff.forester, wet, 5)
    expect ann.term() == Term { lost: span(0, 4), deadline: 35 }

    scenes.record_road(staff, Road { name: "creek", to: "ford", meters: 4000 })
    expect ann.term() == Term { lost: span(0, 2), deadline: 33 }
  })
}

test "a buyer earns nothing by letting a haul drop out of the term while another takes its road" {
  // Her contract's truck can't get out on day 31, so working days pass over it, booked or not.
  (extension_in, passed_over) = each(("calendar_days", 0), ("working_days", 1))
  extended = Term { lost: [9], passed_over, deadline: 31 + passed_over }
  with_forest(staff => {
    _ = close(staff.forester, :road("main"), 31, 31)
    ann = scenes.sell(staff, sign_up("ann"), "north", truck_kg: 40_000, extension_in: extension_in)
    bo = scenes.sell(staff, sign_up("bo"), "south", last: 60)
    _ = close(staff.forester, :road("ridge"), 9, 9)
    expect ann.term() == extended
    expect ann.haul(30_000, 31, 31).status() == 201

    // Ann gives her extra day back with a lighter truck, and takes it again once Bo has the gorge.
    expect ann.haul(30_000, 9, 9).status() == 201
    expect bo.haul(30_000, 31, 31).status() == 201
    expect ann.cancel("hauling", 9, 9).status() == 204
    expect ann.days() == ["31 suspended road_taken"]
    expect ann.term() == extended
  })
}

test "a haul that a closure stops is credited, even if it drops out of the term before or after" {
  closes_first = each(true, false)
  with_forest(staff => {
    (ann, bo) = (
      scenes.sell(staff, sign_up("ann"), "north"),
      scenes.sell(staff, sign_up("bo"), "south", last: 60),
    )
    _ = close(staff.forester, :road("spur"), 31, 31)
    expect bo.haul(30_000, 31, 31).status() == 201
    nest = close(staff.office, :tract("north"), 0, 0, "wildlife")
    expect ann.haul(30_000, 31, 31).status() == 201

    if closes_first { _ = close(staff.forester, :road("main"), 31, 31) }

    scenes.lift(staff.office, nest, 0)
    expect ann.days() == ["31 suspended outside_contract"]
    _ = close(staff.office, :tract("north"), 0, 0, "wildlife")
    if not closes_first { _ = close(staff.forester, :road("main"), 31, 31) }

    expect ann.days() == ["31 suspended road_taken"]
    expect ann.term() == Term { lost: [0, 31], deadline: 32 }
  })
}

// The gorge was the only way out at the sale, and the forest has since taken just one day.
test "whatever buyers book and cancel, they only earn a day that the forest took" {
  set_time_limit(2m)
  var rng = random.new(each(0..10))
  with_forest(staff => {
    _ = close(staff.forester, :road("main"), 0, 30)
    sales = [
      scenes.sell(staff, sign_up("ann"), "north", last: 1),
      scenes.sell(staff, sign_up("bo"), "south", last: 3),
    ]
    _ = close(staff.forester, :road("gorge"), 1, 1, stops: :trucks_over(9000))

    for _ in 0..80 {
      (sold, day) = (sales[rng.below(2)], 1 + rng.below(3))
      _ = if rng.below(3) == 0 {
        sold.cancel("hauling", day, day)
      } else {
        sold.haul(9000, day, day)
      }

      for it in sales {
        hauls_anyway = it.days().any(line => line.starts_with("1 booked"))
        expect it.term().lost == if hauls_anyway { [] } else { [1] }
      }
    }
  })
}

test "a heavier truck than the contract's only earns the days that the contract's truck loses" {
  with_camp([ridge, Road { name: "flat", meters: 8000, max_kg: 40_000 }], staff => {
    ann = scenes.sell(staff, sign_up("ann"), "north", 40_000)
    _ = ann.haul(40_001, 1, 10)
    _ = close(staff.forester, :road("ridge"), 1, 10)
    expect ann.days() == run(1, 10, "suspended no_route")
    expect ann.term() == Term { deadline: 30 }

    _ = close(staff.forester, :road("flat"), 1, 4)
    expect ann.term() == Term { lost: span(1, 4), deadline: 34 }
  })
}

test "a heavier truck than the contract's earns nothing for a detour that's taken" {
  with_camp([ridge, creek], staff => {
    ann = scenes.sell(staff, sign_up("ann"), "north", 40_000)
    bo = scenes.sell(staff, sign_up("bo"), "south", 40_000)
    cy = scenes.sell(staff, sign_up("cy"), "south", 40_000)
    for sold in [ann, bo] { _ = sold.haul(40_000, 1, 3) }
    _ = cy.haul(40_001, 1, 3)
    _ = close(staff.forester, :road("ridge"), 1, 3)

    expect ann.days() == run(1, 3, "rerouted creek")
    for sold in [bo, cy] { expect sold.days() == run(1, 3, "suspended road_taken") }

    expect bo.term() == Term { lost: span(1, 3), deadline: 33 }
    expect cy.term() == Term { deadline: 30 }
  })
}

// Ann and Cy have the same contract. Ann only books heavier trucks than it's for, and Cy never
// books. Bo competes for the gorge.
test "whatever closes, booking heavier trucks earns just what not booking does" {
  set_time_limit(2m)
  var rng = random.new(each(0..20))
  with_forest(staff => {
    ann = scenes.sell(staff, sign_up("ann"), "north", 20_000, last: 2)
    cy = scenes.sell(staff, sign_up("cy"), "north", 20_000, last: 2)
    bo = scenes.sell(staff, sign_up("bo"), "south")
    var closures = List<(Text, Int)>()
    for _ in 0..40 {
      day = rng.below(5)
      match rng.below(8) {
        0 | 1 | 2 => _ = ann.haul([20_001, 30_000, 40_000][rng.below(3)], day, 4)
        3 => _ = bo.haul(30_000, day, day)
        4 | 5 => {
          name = ["ridge", "main", "spur", "creek", "gorge"][rng.below(5)]
          closures.push((close(staff.forester, :road(name), day, day), day))
        }
        6 => if closures.pop() is some((id, from)) { scenes.lift(staff.forester, id, from) }
        else => _ = ann.cancel("hauling", day, day)
      }

      expect ann.term() == cy.term()
    }
  })
}
