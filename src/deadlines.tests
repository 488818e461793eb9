// Scenes in which days are lost or passed over, and deadlines move.
import random
import server/scenarios
import ./scenes {
  Crew, Place, Road, Sale, Season, Stops, Term, close, creek, date, ridge, run, sell, sign_up, span,
  with_camp, with_forest,
}

with scenarios

// The extension of a contract that ends on day 20 runs into this.
fn close_for_spring(staff: Crew, stops: Stops = :everything) -> Text {
  close(staff.office, :soil("clay"), 21, 50, "soil", stops)
}

test "each lost day extends a contract once, unless its closure was known at the sale" {
  with_forest(staff => {
    ann = sell(staff, sign_up("ann"), "north", truck_kg: 40_000)
    _ = close(staff.forester, :road("main"), 1, 3)
    bo = sell(staff, sign_up("bo"), "south", truck_kg: 40_000)
    expect bo.term() == Term { deadline: 30 }

    _ = close(staff.forester, :road("ridge"), 2, 4)
    _ = close(staff.forester, :road("spur"), 3, 4)
    expect ann.term() == Term { lost: span(1, 4), deadline: 34 }
    expect bo.term() == Term { lost: [4], deadline: 31 }
    expect ann.client.get("/contracts").text_at("items.0.deadline") == "2027-04-04"
  })
}

test "a haul that's suspended for a taken detour is credited, and one that's rerouted isn't" {
  with_forest(staff => {
    (ann, bo) = (sell(staff, sign_up("ann"), "north"), sell(staff, sign_up("bo"), "south"))
    for sold in [ann, bo] { _ = sold.haul(30_000, 1, 1) }
    _ = close(staff.forester, :road("main"), 1, 2)
    expect ann.term() == Term { deadline: 30 }
    expect bo.term() == Term { lost: [1], deadline: 31 }
  })
}

test "a haul that waits for a road stops earning when it's canceled" {
  with_camp([ridge, creek], staff => {
    bo = sell(staff, sign_up("bo"), "south", 40_000, 1, 20)
    ann = sell(staff, sign_up("ann"), "north", 40_000, 1, 20)
    for sale in [bo, ann] { _ = sale.haul(40_000, 1, 3) }
    wet = close(staff.forester, :road("ridge"), 1, 3)
    expect ann.days() == run(1, 3, "suspended road_taken")
    expect ann.term() == Term { lost: span(1, 3), deadline: 23 }

    // The second cancellation changes nothing.
    for _ in 0..2 {
      expect Sale { ..ann, client: staff.office }.cancel("hauling", 2, 3).status() == 204
      expect ann.days() == ["1 suspended road_taken"] and bo.days() == run(1, 3, "rerouted creek")
      expect ann.term() == Term { lost: [1], deadline: 21 }
      expect ann.statement() == [("1-1 lost hauling road_taken", [wet])]
    }
  })
}

test "days that have been lost stay lost after a lift and a stronger bridge" {
  with_forest(staff => {
    ann = sell(staff, sign_up("ann"), "north", truck_kg: 40_000)
    wet = close(staff.forester, :road("ridge"), 0, 19)
    scenarios.move_clock(72h)
    scenes.lift(staff.forester, wet, 5)
    expect ann.term() == Term { lost: span(0, 4), deadline: 35 }

    scenes.record_road(staff, Road { name: "creek", to: "ford", meters: 4000 })
    expect ann.term() == Term { lost: span(0, 2), deadline: 33 }
  })
}

test "lost days come back after a closure that was known, and sooner if that's lifted" {
  with_camp([ridge], staff => {
    spring = close_for_spring(staff)
    ann = sell(staff, sign_up("ann"), "north", 40_000, 1, 20)
    expect ann.term() == Term { deadline: 20 }
    expect ann.client.get("{ann.path}/statement").body == `{"items":[],"next":null}`

    wet = close(staff.office, :road("ridge"), 5, 9)
    expect ann.term() == Term { lost: span(5, 9), passed_over: 30, deadline: 55 }
    expect scenes.skipped(ann.haul(40_000, 21, 60))
      == run(21, 50, "tract_closed") + run(56, 60, "outside_contract")
    expect ann.days() == run(51, 55, "booked ridge")
    expect ann.statement()
      == [("5-9 lost hauling", [wet]), ("21-50 passed_over cutting hauling", [spring])]

    scenes.lift(staff.office, spring, 41)
    expect ann.term() == Term { lost: span(5, 9), passed_over: 20, deadline: 45 }
    expect ann.days() == run(51, 55, "suspended outside_contract")

    // These were sold as closed, so they aren't lost.
    nest = close(staff.office, :tract("north"), 43, 44)
    expect ann.term() == Term { lost: span(5, 9), passed_over: 22, deadline: 47 }
    expect ann.statement() == [
      ("5-9 lost hauling", [wet]),
      ("21-40 passed_over cutting hauling", [spring]),
      ("43-44 passed_over cutting hauling", [nest]),
    ]
    expect ann.client.get("{ann.path}/statement").json_at("items.1.closures.0")
      == ann.client.get("/closures?since={date(50)}").json_at("items.0")
  })
}

test "working a day that would be passed over uses it, even within one request" {
  with_camp([ridge], staff => {
    _ = close_for_spring(staff, :hauling)
    ann = sell(staff, sign_up("ann"), "north", 40_000, 1, 20)
    _ = close(staff.office, :road("ridge"), 5, 9)
    expect ann.term() == Term { lost: span(5, 9), passed_over: 30, deadline: 55 }
    _ = ann.haul(40_000, 51, 55)

    _ = ann.cut(21, 22)
    expect ann.term() == Term { lost: span(5, 9), passed_over: 28, deadline: 53 }
    expect ann.days()[2..]
      == run(51, 53, "booked ridge") + run(54, 55, "suspended outside_contract")

    expect Sale { ..ann, client: staff.office }.cancel("cutting", 21, 22).status() == 204
    expect ann.term() == Term { lost: span(5, 9), passed_over: 30, deadline: 55 }
    expect ann.days() == run(51, 55, "booked ridge")

    expect scenes.skipped(ann.cut(21, 30)) == run(26, 30, "outside_contract")
    expect ann.days() == run(21, 25, "booked") + run(51, 55, "suspended outside_contract")
    expect ann.term() == Term { lost: span(5, 9), deadline: 25 }
  })
}

test "a day of the extension is only lost if it was sold as open" {
  with_camp([ridge], staff => {
    spring = close_for_spring(staff)
    ann = sell(staff, sign_up("ann"), "north", 40_000, 1, 20)
    (wet, wet_again) =
      (close(staff.office, :road("ridge"), 5, 9), close(staff.office, :road("ridge"), 49, 52))
    expect ann.term() == Term { lost: span(5, 9) + [51, 52], passed_over: 30, deadline: 57 }
    expect ann.statement() == [
      ("5-9 lost hauling", [wet]),
      ("21-48 passed_over cutting hauling", [spring]),
      ("49-50 passed_over cutting hauling", [spring, wet_again]),
      ("51-52 lost hauling", [wet_again]),
    ]
  })
}

test "a haul that cutting pushes past the deadline passes its road on" {
  with_camp([ridge, creek], staff => {
    _ = close_for_spring(staff, :hauling)
    ann = sell(staff, sign_up("ann"), "north", 40_000, 1, 20)
    bo = sell(staff, sign_up("bo"), "south", 40_000, last: 60)
    _ = close(staff.office, :tract("north"), 5, 5)
    for sale in [ann, bo] { _ = sale.haul(40_000, 51, 51) }
    _ = close(staff.office, :road("ridge"), 51, 51)
    expect bo.days() == run(51, 51, "suspended road_taken")
      and bo.term() == Term { lost: [51], deadline: 61 }

    _ = ann.cut(21, 21)
    expect bo.days() == run(51, 51, "rerouted creek") and bo.term() == Term { deadline: 60 }
  })
}

test "closing out stops the count of passed-over days" {
  with_camp([ridge], staff => {
    _ = close_for_spring(staff)
    ann = sell(staff, sign_up("ann"), "north", 40_000, 1, 20)
    _ = close(staff.office, :road("ridge"), 5, 9)
    scenarios.move_clock(23 * 24h)
    closed = scenes.log_in("olga").post("{ann.path}/close", "")
    expect closed.int_at("passed_over_days") == 3 and closed.text_at("deadline") == "{date(28)}"
    expect ann.statement().map(it => it.0)
      == ["5-9 lost hauling", "21-23 passed_over cutting hauling"]
  })
}

test "calendar days run through a closure that was known" {
  with_camp([ridge], staff => {
    _ = close_for_spring(staff)
    ann = sell(staff, sign_up("ann"), "north", 40_000, 1, 20, "calendar_days")
    wet = close(staff.office, :road("ridge"), 5, 9)
    expect ann.term() == Term { lost: span(5, 9), deadline: 25 }
    expect ann.statement() == [("5-9 lost hauling", [wet])]
    expect ann.client.get("/contracts").text_at("items.0.extension_in") == "calendar_days"
  })
}

test "a storm earns its days under a sale that was made before a wet road dried" {
  reason = each("wet", "repairs")
  with_camp([ridge], staff => {
    until_dry = close(staff.office, :road("ridge"), 0, 365, reason: reason)
    ann = sell(staff, sign_up("ann"), "north", 40_000, 10, 40)
    scenes.lift(staff.office, until_dry, 2)
    expect ann.term() == Term { deadline: 40 }

    bo = sell(staff, sign_up("bo"), "south", 40_000, 10, 40)
    for sale in [ann, bo] { expect sale.haul(40_000, 10, 40).int_at("booked.size") == 31 }

    storm = close(staff.office, :road("ridge"), 15, 34)
    for restarts in [false, true] {
      if restarts { scenarios.start([]) }
      for sale in if reason == "wet" { [ann, bo][..] } else { [bo][..] } {
        expect sale.term() == Term { lost: span(15, 34), deadline: 60 }
        expect sale.statement() == [("15-34 lost hauling", [storm])]
      }

      if reason == "repairs" { expect ann.term() == Term { deadline: 40 } }
    }
  })
}

test "a storm earns the days from a later lift, unless the lifted closure has a season" {
  has_season = each(false, true)
  with_camp([ridge], staff => {
    season: Season? = if has_season { Season { from: "01-01", through: "12-31" } } else { none }
    known = close(staff.office, :road("ridge"), 0, 365, season: season)
    ann = sell(staff, sign_up("ann"), "north", 40_000, 10, 40)
    storm = close(staff.office, :road("ridge"), 15, 34)
    expect ann.term() == Term { deadline: 40 }

    scenes.lift(staff.office, known, 25)
    expect ann.term()
      == if has_season { Term { deadline: 40 } } else { Term { lost: span(25, 34), deadline: 50 } }
    if not has_season { expect ann.statement() == [("25-34 lost hauling", [storm])] }
  })
}

test "a wet closure that's lifted and posted again is a new one, and earns its days" {
  place = each(Place.road("ridge"), :tract("north"), :soil("clay"))
  with_camp([ridge], staff => {
    known = close(staff.office, place, 5, 9)
    ann = sell(staff, sign_up("ann"), "north", 40_000, 1, 20)
    scenes.lift(staff.office, known, 5)
    _ = close(staff.office, place, 5, 9)
    expect ann.term() == Term { lost: span(5, 9), deadline: 25 }
  })
}

test "days of an extension can be booked, and last as long as it does" {
  with_forest(staff => {
    ann = sell(staff, sign_up("ann"), "north", truck_kg: 40_000)
    wet = close(staff.forester, :road("ridge"), 1, 2)
    expect scenes.skipped(ann.haul(40_000, 31, 33)) == ["33 outside_contract"]

    scenes.lift(staff.forester, wet, 2)
    expect ann.days() == ["31 booked ridge main", "32 suspended outside_contract"]
    _ = close(staff.forester, :road("ridge"), 9, 9)
    expect ann.days() == ["31 booked ridge main", "32 booked ridge main"]

    // Hauling with a lighter truck wins that day back.
    expect ann.haul(30_000, 9, 9).status() == 201
    expect ann.term() == Term { lost: [1], deadline: 31 }
    expect ann.days().last() == "32 suspended outside_contract"
  })
}

test "one buyer's shorter extension can shorten another's" {
  with_forest(staff => {
    (ann, bo) =
      (sell(staff, sign_up("ann"), "north", truck_kg: 40_000), sell(staff, sign_up("bo"), "south"))
    wet = close(staff.forester, :road("ridge"), 1, 1)
    _ = close(staff.office, :tract("south"), 0, 0, "wildlife")
    for sale in [ann, bo] { _ = sale.haul(30_000, 31, 31) }
    _ = close(staff.forester, :road("main"), 31, 31)
    _ = bo.cut(32, 32)
    expect bo.days() == ["31 suspended road_taken", "32 booked"]

    scenes.lift(staff.forester, wet, 1)
    expect ann.days() == ["31 suspended outside_contract"]
    expect bo.days() == ["31 rerouted link gorge", "32 suspended outside_contract"]
  })
}

test "a haul that's resumed by another buyer's cancellation gives its extra day back" {
  with_forest(staff => {
    (ann, bo) = (sell(staff, sign_up("ann"), "north"), sell(staff, sign_up("bo"), "south"))
    for sale in [ann, bo] { _ = sale.haul(30_000, 1, 1) }
    _ = close(staff.forester, :road("main"), 1, 1)
    expect bo.cut(31, 31).status() == 201

    expect ann.cancel("hauling", 1, 1).status() == 204
    expect bo.days() == ["1 rerouted link gorge", "31 suspended outside_contract"]
  })
}

// The day can also go back if TIME_ZONE is changed.
test "if the clock goes back a day, a contract that was closed out still keeps to its term" {
  with_forest(staff => {
    ann = sell(staff, sign_up("ann"), "north", truck_kg: 40_000, last: 0)
    wet = close(staff.forester, :road("ridge"), 0, 0)
    expect ann.cut(1, 1).status() == 201

    scenarios.move_clock(24h)
    expect staff.office.post("{ann.path}/close", "").text_at("closed_on") == "2027-03-02"
    scenarios.move_clock(-24h)
    scenes.lift(staff.forester, wet, 0)
    expect ann.term() == Term { deadline: 0 }
    expect ann.days() == ["1 suspended outside_contract"]
  })
}

test "a buyer earns nothing by letting a haul drop out of the term while another takes its road" {
  // Her contract's truck can't get out on day 31, so working days pass over it, booked or not.
  (extension_in, passed_over) = each(("calendar_days", 0), ("working_days", 1))
  extended = Term { lost: [9], passed_over, deadline: 31 + passed_over }
  with_forest(staff => {
    _ = close(staff.forester, :road("main"), 31, 31)
    ann = sell(staff, sign_up("ann"), "north", truck_kg: 40_000, extension_in: extension_in)
    bo = sell(staff, sign_up("bo"), "south", last: 60)
    _ = close(staff.forester, :road("ridge"), 9, 9)
    expect ann.term() == extended
    expect ann.haul(30_000, 31, 31).status() == 201

    // Ann gives her extra day back with a lighter truck, and takes it again once Bo has the gorge.
    expect ann.haul(30_000, 9, 9).status() == 201
    expect bo.haul(30_000, 31, 31).status() == 201
    expect ann.cancel("hauling", 9, 9).status() == 204
    expect ann.days() == ["31 suspended road_taken"]
    expect ann.term() == extended
  })
}

test "a haul that a closure stops is credited, even if it drops out of the term before or after" {
  closes_first = each(true, false)
  with_forest(staff => {
    (ann, bo) =
      (sell(staff, sign_up("ann"), "north"), sell(staff, sign_up("bo"), "south", last: 60))
    _ = close(staff.forester, :road("spur"), 31, 31)
    expect bo.haul(30_000, 31, 31).status() == 201
    nest = close(staff.office, :tract("north"), 0, 0, "wildlife")
    expect ann.haul(30_000, 31, 31).status() == 201

    if closes_first { _ = close(staff.forester, :road("main"), 31, 31) }

    scenes.lift(staff.office, nest, 0)
    expect ann.days() == ["31 suspended outside_contract"]
    _ = close(staff.office, :tract("north"), 0, 0, "wildlife")
    if not closes_first { _ = close(staff.forester, :road("main"), 31, 31) }

    expect ann.days() == ["31 suspended road_taken"]
    expect ann.term() == Term { lost: [0, 31], deadline: 32 }
  })
}

// The gorge was the only way out at the sale, and the forest has since taken just one day.
test "whatever buyers book and cancel, they only earn a day that the forest took" {
  set_time_limit(2m)
  var rng = random.new(each(0..10))
  with_forest(staff => {
    _ = close(staff.forester, :road("main"), 0, 30)
    sales = [
      sell(staff, sign_up("ann"), "north", last: 1),
      sell(staff, sign_up("bo"), "south", last: 3),
    ]
    _ = close(staff.forester, :road("gorge"), 1, 1, stops: :trucks_over(9000))

    for _ in 0..80 {
      (sold, day) = (sales[rng.below(2)], 1 + rng.below(3))
      _ = if rng.below(3) == 0 {
        sold.cancel("hauling", day, day)
      } else {
        sold.haul(9000, day, day)
      }

      for it in sales {
        hauls_anyway = it.days().any(line => line.starts_with("1 booked"))
        expect it.term().lost == if hauls_anyway { [] } else { [1] }
      }
    }
  })
}

test "a heavier truck than the contract's only earns the days that the contract's truck loses" {
  with_camp([ridge, Road { name: "flat", meters: 8000, max_kg: 40_000 }], staff => {
    ann = sell(staff, sign_up("ann"), "north", 40_000)
    _ = ann.haul(40_001, 1, 10)
    _ = close(staff.forester, :road("ridge"), 1, 10)
    expect ann.days() == run(1, 10, "suspended no_route")
    expect ann.term() == Term { deadline: 30 }

    _ = close(staff.forester, :road("flat"), 1, 4)
    expect ann.term() == Term { lost: span(1, 4), deadline: 34 }
  })
}

test "a heavier truck than the contract's earns nothing for a detour that's taken" {
  with_camp([ridge, creek], staff => {
    ann = sell(staff, sign_up("ann"), "north", 40_000)
    bo = sell(staff, sign_up("bo"), "south", 40_000)
    cy = sell(staff, sign_up("cy"), "south", 40_000)
    for sold in [ann, bo] { _ = sold.haul(40_000, 1, 3) }
    _ = cy.haul(40_001, 1, 3)
    _ = close(staff.forester, :road("ridge"), 1, 3)

    expect ann.days() == run(1, 3, "rerouted creek")
    for sold in [bo, cy] { expect sold.days() == run(1, 3, "suspended road_taken") }

    expect bo.term() == Term { lost: span(1, 3), deadline: 33 }
    expect cy.term() == Term { deadline: 30 }
  })
}

// This is why rule 9 only covers the heavier haul's own contract and day.
test "a heavier truck can push another buyer into the way of a haul that then earns its day" {
  books_heavier = each(true, false)
  roads = [
    Road { name: "x", from: "a", meters: 100, single_operator: true },
    Road { name: "y", from: "c", meters: 100, single_operator: true },
    Road { name: "b-a", from: "b", to: "a", meters: 100, max_kg: 30_000 },
    Road { name: "b-c", from: "b", to: "c", meters: 900, max_kg: 30_000 },
    Road { name: "main", from: "top", meters: 100 },
    Road { name: "top-c", from: "top", to: "c", meters: 900 },
  ]
  scenes.with_roads(roads, staff => {
    for name in ["a", "b", "top"] { scenes.record_tract(staff, name, "clay", landing: name) }
    ann = sign_up("ann")
    (at_a, at_top) = (sell(staff, ann, "a", 40_000, 1, 30), sell(staff, ann, "top", 40_000, 1, 30))
    bo = sell(staff, sign_up("bo"), "b", 30_000, 1, 30)
    if books_heavier { _ = at_a.haul(40_001, 1, 5) }
    _ = bo.haul(30_000, 1, 5)
    _ = at_top.haul(40_000, 1, 5)
    _ = close(staff.forester, :road("main"), 1, 5)

    for sale in [at_a, bo] { expect sale.term() == Term { deadline: 30 } }
    if books_heavier {
      expect bo.days() == run(1, 5, "booked b-c y")
      expect at_top.days() == run(1, 5, "suspended road_taken")
      expect at_top.term() == Term { lost: span(1, 5), deadline: 35 }
    } else {
      expect bo.days() == run(1, 5, "booked b-a x")
      expect at_top.days() == run(1, 5, "rerouted top-c y")
      expect at_top.term() == Term { deadline: 30 }
    }
  })
}

// Ann and Cy have the same contract. Ann only books heavier trucks than it's for, and Cy never
// books. Bo competes for the gorge.
test "whatever closes, booking heavier trucks earns just what not booking does" {
  set_time_limit(2m)
  var rng = random.new(each(0..20))
  with_forest(staff => {
    ann = sell(staff, sign_up("ann"), "north", 20_000, last: 2)
    cy = sell(staff, sign_up("cy"), "north", 20_000, last: 2)
    bo = sell(staff, sign_up("bo"), "south")
    var closures = List<(Text, Int)>()
    for _ in 0..40 {
      day = rng.below(5)
      match rng.below(8) {
        0 | 1 | 2 => _ = ann.haul([20_001, 30_000, 40_000][rng.below(3)], day, 4)
        3 => _ = bo.haul(30_000, day, day)
        4 | 5 => {
          name = ["ridge", "main", "spur", "creek", "gorge"][rng.below(5)]
          closures.push((close(staff.forester, :road(name), day, day), day))
        }
        6 => if closures.pop() is some((id, from)) { scenes.lift(staff.forester, id, from) }
        else => _ = ann.cancel("hauling", day, day)
      }

      expect ann.term() == cy.term()
    }
  })
}
