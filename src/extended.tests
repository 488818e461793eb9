// Extensions and their statements, as a buyer sees them.
import json { Json }
import time { Date }
import server/scenarios { Reply }
import ./scenes {
  Crew, Place, Road, Sale, Season, Stops, Term, close, creek, date, day_of, ridge, run, sell,
  sign_up, span, with_camp,
}

with scenarios

// Ann's contracts end on day 20, so their extensions run into this.
fn close_for_spring(staff: Crew, stops: Stops = :everything) -> Text {
  close(staff.office, :soil("clay"), 21, 50, "soil", stops)
}

data Named is Json { id: Text }

data Listed is Json {
  first: Date,
  last: Date,
  days: Int,
  kind: Text,
  stopped: List<Text>,
  road_taken: Bool,
  closures: List<Named>,
}

// Describes each entry, as in "5-9 lost hauling", with the ids of its closures.
fn entries(page: Reply) -> List<(Text, List<Text>)> {
  json.decode<List<Listed>>(page.json_at("items")).map(it => {
    (first, last) = (day_of(it.first), day_of(it.last))
    expect it.days == last - first + 1
    words = [it.kind] + it.stopped + if it.road_taken { ["road_taken"] } else { [] }
    ("{first}-{last} {words.join(" ")}", it.closures.map(named => named.id))
  })
}

fn statement(sale: Sale) -> List<(Text, List<Text>)> {
  entries(sale.client.get("{sale.path}/statement"))
}

test "lost days come back after a closure that was known, and sooner if that's lifted" {
  with_camp([ridge], staff => {
    spring = close_for_spring(staff)
    ann = sell(staff, sign_up("ann"), "north", 40_000, 1, 20)
    expect ann.term() == Term { deadline: 20 }
    expect ann.client.get("{ann.path}/statement").body == `{"items":[],"next":null}`

    wet = close(staff.office, :road("ridge"), 5, 9)
    expect ann.term() == Term { lost: span(5, 9), passed_over: 30, deadline: 55 }
    expect scenes.skipped(ann.haul(40_000, 21, 60))
      == run(21, 50, "tract_closed") + run(56, 60, "outside_contract")
    expect ann.days() == run(51, 55, "booked ridge")
    expect statement(ann)
      == [("5-9 lost hauling", [wet]), ("21-50 passed_over cutting hauling", [spring])]

    scenes.lift(staff.office, spring, 41)
    expect ann.term() == Term { lost: span(5, 9), passed_over: 20, deadline: 45 }
    expect ann.days() == run(51, 55, "suspended outside_contract")

    // These were sold as closed, so they aren't lost.
    nest = close(staff.office, :tract("north"), 43, 44)
    expect ann.term() == Term { lost: span(5, 9), passed_over: 22, deadline: 47 }
    expect statement(ann) == [
      ("5-9 lost hauling", [wet]),
      ("21-40 passed_over cutting hauling", [spring]),
      ("43-44 passed_over cutting hauling", [nest]),
    ]
    expect ann.client.get("{ann.path}/statement").json_at("items.1.closures.0")
      == ann.client.get("/closures?since={date(50)}").json_at("items.0")
  })
}

test "working a day that would be passed over uses it, even within one request" {
  with_camp([ridge], staff => {
    _ = close_for_spring(staff, :hauling)
    ann = sell(staff, sign_up("ann"), "north", 40_000, 1, 20)
    _ = close(staff.office, :road("ridge"), 5, 9)
    expect ann.term() == Term { lost: span(5, 9), passed_over: 30, deadline: 55 }
    _ = ann.haul(40_000, 51, 55)

    _ = ann.cut(21, 22)
    expect ann.term() == Term { lost: span(5, 9), passed_over: 28, deadline: 53 }
    expect ann.days()[2..]
      == run(51, 53, "booked ridge") + run(54, 55, "suspended outside_contract")

    expect Sale { ..ann, client: staff.office }.cancel("cutting", 21, 22).status() == 204
    expect ann.term() == Term { lost: span(5, 9), passed_over: 30, deadline: 55 }
    expect ann.days() == run(51, 55, "booked ridge")

    expect scenes.skipped(ann.cut(21, 30)) == run(26, 30, "outside_contract")
    expect ann.days() == run(21, 25, "booked") + run(51, 55, "suspended outside_contract")
    expect ann.term() == Term { lost: span(5, 9), deadline: 25 }
  })
}

test "a day of the extension is only lost if it was sold as open" {
  with_camp([ridge], staff => {
    spring = close_for_spring(staff)
    ann = sell(staff, sign_up("ann"), "north", 40_000, 1, 20)
    (wet, wet_again) =
      (close(staff.office, :road("ridge"), 5, 9), close(staff.office, :road("ridge"), 49, 52))
    expect ann.term() == Term { lost: span(5, 9) + [51, 52], passed_over: 30, deadline: 57 }
    expect statement(ann) == [
      ("5-9 lost hauling", [wet]),
      ("21-48 passed_over cutting hauling", [spring]),
      ("49-50 passed_over cutting hauling", [spring, wet_again]),
      ("51-52 lost hauling", [wet_again]),
    ]
  })
}

test "a haul that cutting pushes past the deadline passes its road on" {
  with_camp([ridge, creek], staff => {
    _ = close_for_spring(staff, :hauling)
    ann = sell(staff, sign_up("ann"), "north", 40_000, 1, 20)
    bo = sell(staff, sign_up("bo"), "south", 40_000, last: 60)
    _ = close(staff.office, :tract("north"), 5, 5)
    for sale in [ann, bo] { _ = sale.haul(40_000, 51, 51) }
    _ = close(staff.office, :road("ridge"), 51, 51)
    expect bo.days() == run(51, 51, "suspended road_taken")
      and bo.term() == Term { lost: [51], deadline: 61 }

    _ = ann.cut(21, 21)
    expect bo.days() == run(51, 51, "rerouted creek") and bo.term() == Term { deadline: 60 }
  })
}

test "closing out stops the count of passed-over days" {
  with_camp([ridge], staff => {
    _ = close_for_spring(staff)
    ann = sell(staff, sign_up("ann"), "north", 40_000, 1, 20)
    _ = close(staff.office, :road("ridge"), 5, 9)
    scenarios.move_clock(23 * 24h)
    closed = scenes.log_in("olga").post("{ann.path}/close", "")
    expect closed.int_at("passed_over_days") == 3 and closed.text_at("deadline") == "{date(28)}"
    expect statement(ann).map(it => it.0)
      == ["5-9 lost hauling", "21-23 passed_over cutting hauling"]
  })
}

test "calendar days run through a closure that was known" {
  with_camp([ridge], staff => {
    _ = close_for_spring(staff)
    ann = sell(staff, sign_up("ann"), "north", 40_000, 1, 20, "calendar_days")
    wet = close(staff.office, :road("ridge"), 5, 9)
    expect ann.term() == Term { lost: span(5, 9), deadline: 25 }
    expect statement(ann) == [("5-9 lost hauling", [wet])]
    expect ann.client.get("/contracts").text_at("items.0.extension_in") == "calendar_days"
  })
}

test "a sale is in working days unless it says otherwise" {
  with_camp([ridge], staff => {
    _ = sign_up("ann")
    body =
      `{"buyer":"ann","tract":"north","truck_kg":40000,"first":"2027-03-02","last":"2027-03-21"}`
    sold = staff.office.post("/contracts", body)
    expect sold.text_at("extension_in") == "working_days" and sold.int_at("passed_over_days") == 0
    expect staff.office.post("/contracts", body.replace("}", `,"extension_in":"weeks"}`)).status()
      == 400
  })
}

const shared_creek = Road { name: "creek", meters: 8000 }
const flat = Road { name: "flat", meters: 5000, max_kg: 30_000 }

test "a statement names no dead end and no road that's too weak, and is paged by entries" {
  with_camp([ridge, shared_creek, flat], staff => {
    scenes.record_road(staff, Road { name: "spur", to: "end", meters: 500 })
    ann = sell(staff, sign_up("ann"), "north", 40_000, 1, 20)
    (on_ridge, on_creek) =
      (close(staff.office, :road("ridge"), 3, 8), close(staff.office, :road("creek"), 5, 10))
    for name in ["flat", "spur"] { _ = close(staff.office, :road(name), 1, 20) }
    nest = close(staff.office, :tract("north"), 8, 9, stops: :cutting)
    expect ann.term() == Term { lost: span(5, 9), deadline: 25 }
    whole = statement(ann)
    expect whole == [
      ("5-7 lost hauling", [on_ridge, on_creek]),
      ("8-8 lost cutting hauling", [on_ridge, on_creek, nest]),
      ("9-9 lost cutting", [nest]),
    ]

    first_page = ann.client.get("{ann.path}/statement?limit=2")
    last_page = ann.client.get("{ann.path}/statement?limit=2&from={first_page.text_at("next")}")
    expect entries(first_page) == whole[..2] and entries(last_page) == whole[2..]
    expect last_page.json_at("next") == "null"
    for query in ["limit=3", "from=nonsense", "from={date(6)}"] {
      page = ann.client.get("{ann.path}/statement?{query}")
      expect entries(page) == whole and page.json_at("next") == "null"
    }
  })
}

test "a statement says that a road was taken, and is seen by its buyer and by staff" {
  with_camp([ridge, creek], staff => {
    ann = sell(staff, sign_up("ann"), "north", 40_000, 1, 20)
    bo = sell(staff, sign_up("bo"), "south", 40_000, 1, 20)
    for sale in [bo, ann] { _ = sale.haul(40_000, 1, 3) }
    wet = close(staff.office, :road("ridge"), 1, 3)
    expect statement(bo).is_empty()
    expect statement(ann) == [("1-3 lost hauling road_taken", [wet])]

    path = "{ann.path}/statement"
    expect staff.forester.get(path).body == ann.client.get(path).body
    expect bo.client.get(path).status() == 404
  })
}

test "a lost day isn't blamed on a closure that was known at the sale" {
  with_camp([ridge, shared_creek], staff => {
    _ = close(staff.office, :road("creek"), 1, 20)
    ann = sell(staff, sign_up("ann"), "north", 40_000, 1, 20)
    wet = close(staff.office, :road("ridge"), 5, 6)
    expect ann.term() == Term { lost: [5, 6], deadline: 22 }
    expect statement(ann) == [("5-6 lost hauling", [wet])]
  })
}

test "a statement goes by the booked truck if its haul earned the day" {
  with_camp([ridge, flat], staff => {
    ann = sell(staff, sign_up("ann"), "north", 40_000, 1, 20)
    _ = ann.haul(30_000, 2, 2)
    _ = ann.haul(40_001, 3, 3)
    (on_flat, on_ridge) =
      (close(staff.office, :road("flat"), 1, 4), close(staff.office, :road("ridge"), 1, 4))
    expect statement(ann) == [
      ("1-1 lost hauling", [on_ridge]),
      ("2-2 lost hauling", [on_flat, on_ridge]),
      ("3-4 lost hauling", [on_ridge]),
    ]
  })
}

test "a statement goes by each day's surveys, and names nothing for a day that one took" {
  with_camp([ridge, shared_creek], staff => {
    _ = close(staff.office, :road("creek"), 1, 4)
    ann = sell(staff, sign_up("ann"), "north", 40_000, 1, 20)
    wet = close(staff.office, :road("ridge"), 1, 3)
    scenarios.move_clock(72h)
    scenes.record_road(staff, Road { ..ridge, max_kg: 30_000 })
    expect statement(ann) == [("1-2 lost hauling", [wet]), ("3-4 lost hauling", [])]
  })
}

test "a storm earns its days under a sale that was made before a wet road dried" {
  reason = each("wet", "repairs")
  with_camp([ridge], staff => {
    until_dry = close(staff.office, :road("ridge"), 0, 365, reason: reason)
    ann = sell(staff, sign_up("ann"), "north", 40_000, 10, 40)
    scenes.lift(staff.office, until_dry, 2)
    expect ann.term() == Term { deadline: 40 }

    bo = sell(staff, sign_up("bo"), "south", 40_000, 10, 40)
    for sale in [ann, bo] { expect sale.haul(40_000, 10, 40).int_at("booked.size") == 31 }

    storm = close(staff.office, :road("ridge"), 15, 34)
    for restarts in [false, true] {
      if restarts { scenarios.start([]) }
      for sale in if reason == "wet" { [ann, bo][..] } else { [bo][..] } {
        expect sale.term() == Term { lost: span(15, 34), deadline: 60 }
        expect statement(sale) == [("15-34 lost hauling", [storm])]
      }

      if reason == "repairs" { expect ann.term() == Term { deadline: 40 } }
    }
  })
}

test "a storm earns the days from a later lift, unless the lifted closure has a season" {
  has_season = each(false, true)
  with_camp([ridge], staff => {
    season: Season? = if has_season { Season { from: "01-01", through: "12-31" } } else { none }
    known = close(staff.office, :road("ridge"), 0, 365, season: season)
    ann = sell(staff, sign_up("ann"), "north", 40_000, 10, 40)
    storm = close(staff.office, :road("ridge"), 15, 34)
    expect ann.term() == Term { deadline: 40 }

    scenes.lift(staff.office, known, 25)
    expect ann.term()
      == if has_season { Term { deadline: 40 } } else { Term { lost: span(25, 34), deadline: 50 } }
    if not has_season { expect statement(ann) == [("25-34 lost hauling", [storm])] }
  })
}

test "a wet closure that's lifted and posted again is a new one, and earns its days" {
  place = each(Place.road("ridge"), :tract("north"), :soil("clay"))
  with_camp([ridge], staff => {
    known = close(staff.office, place, 5, 9)
    ann = sell(staff, sign_up("ann"), "north", 40_000, 1, 20)
    scenes.lift(staff.office, known, 5)
    _ = close(staff.office, place, 5, 9)
    expect ann.term() == Term { lost: span(5, 9), deadline: 25 }
  })
}

test "a haul only takes a single-operator detour on the days when no shorter one is free" {
  with_camp(
    [
      Road { name: "ridge", meters: 1000 },
      Road { name: "loop", meters: 2000, max_kg: 30_000 },
      Road { name: "creek", meters: 9000, single_operator: true },
    ],
    staff => {
      ann = sell(staff, sign_up("ann"), "north", 40_000, 1, 30)
      bo = sell(staff, sign_up("bo"), "south", 40_000, 1, 30)
      _ = ann.haul(30_000, 1, 30)
      _ = bo.haul(40_000, 2, 30)
      _ = close(staff.office, :road("loop"), 1, 1)
      _ = close(staff.office, :road("ridge"), 1, 30)
      expect ann.days() == run(1, 1, "rerouted creek") + run(2, 30, "rerouted loop")
      expect bo.days() == run(2, 30, "rerouted creek")
      for sale in [ann, bo] { expect sale.term() == Term { deadline: 30 } }
    },
  )
}
