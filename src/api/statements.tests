import server/scenarios
import /src/scenes {
  Road, Term, close, creek, date, entries, ridge, sell, sign_up, span, with_camp,
}

with scenarios

const shared_creek = Road { name: "creek", meters: 8000 }
const flat = Road { name: "flat", meters: 5000, max_kg: 30_000 }

test "a statement names no dead end and no road that's too weak, and is paged by entries" {
  with_camp([ridge, shared_creek, flat], staff => {
    scenes.record_road(staff, Road { name: "spur", to: "end", meters: 500 })
    ann = sell(staff, sign_up("ann"), "north", 40_000, 1, 20)
    (on_ridge, on_creek) =
      (close(staff.office, :road("ridge"), 3, 8), close(staff.office, :road("creek"), 5, 10))
    for name in ["flat", "spur"] { _ = close(staff.office, :road(name), 1, 20) }
    nest = close(staff.office, :tract("north"), 8, 9, stops: :cutting)
    expect ann.term() == Term { lost: span(5, 9), deadline: 25 }
    whole = ann.statement()
    expect whole == [
      ("5-7 lost hauling", [on_ridge, on_creek]),
      ("8-8 lost cutting hauling", [on_ridge, on_creek, nest]),
      ("9-9 lost cutting", [nest]),
    ]

    first_page = ann.client.get("{ann.path}/statement?limit=2")
    last_page = ann.client.get("{ann.path}/statement?limit=2&from={first_page.text_at("next")}")
    expect entries(first_page) == whole[..2] and entries(last_page) == whole[2..]
    expect last_page.json_at("next") == "null"
    for query in ["limit=3", "from=nonsense", "from={date(6)}"] {
      page = ann.client.get("{ann.path}/statement?{query}")
      expect entries(page) == whole and page.json_at("next") == "null"
    }
  })
}

test "a statement says that a road was taken, and is seen by its buyer and by staff" {
  with_camp([ridge, creek], staff => {
    ann = sell(staff, sign_up("ann"), "north", 40_000, 1, 20)
    bo = sell(staff, sign_up("bo"), "south", 40_000, 1, 20)
    for sale in [bo, ann] { _ = sale.haul(40_000, 1, 3) }
    wet = close(staff.office, :road("ridge"), 1, 3)
    expect bo.statement().is_empty()
    expect ann.statement() == [("1-3 lost hauling road_taken", [wet])]

    path = "{ann.path}/statement"
    expect staff.forester.get(path).body == ann.client.get(path).body
    expect bo.client.get(path).status() == 404
  })
}

test "a lost day isn't blamed on a closure that was known at the sale" {
  with_camp([ridge, shared_creek], staff => {
    _ = close(staff.office, :road("creek"), 1, 20)
    ann = sell(staff, sign_up("ann"), "north", 40_000, 1, 20)
    wet = close(staff.office, :road("ridge"), 5, 6)
    expect ann.term() == Term { lost: [5, 6], deadline: 22 }
    expect ann.statement() == [("5-6 lost hauling", [wet])]
  })
}

test "a statement goes by the booked truck if its haul earned the day" {
  with_camp([ridge, flat], staff => {
    ann = sell(staff, sign_up("ann"), "north", 40_000, 1, 20)
    _ = ann.haul(30_000, 2, 2)
    _ = ann.haul(40_001, 3, 3)
    (on_flat, on_ridge) =
      (close(staff.office, :road("flat"), 1, 4), close(staff.office, :road("ridge"), 1, 4))
    expect ann.statement() == [
      ("1-1 lost hauling", [on_ridge]),
      ("2-2 lost hauling", [on_flat, on_ridge]),
      ("3-4 lost hauling", [on_ridge]),
    ]
  })
}

test "a statement goes by each day's surveys, and names nothing for a day that one took" {
  with_camp([ridge, shared_creek], staff => {
    _ = close(staff.office, :road("creek"), 1, 4)
    ann = sell(staff, sign_up("ann"), "north", 40_000, 1, 20)
    wet = close(staff.office, :road("ridge"), 1, 3)
    scenarios.move_clock(72h)
    scenes.record_road(staff, Road { ..ridge, max_kg: 30_000 })
    expect ann.statement() == [("1-2 lost hauling", [wet]), ("3-4 lost hauling", [])]
  })
}
