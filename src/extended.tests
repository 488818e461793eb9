// Extensions as a buyer sees them. Day 0 is today, and Ann buys north for days 1 to 20.
import json
import time { Date }
import server/scenarios
import ./scenes { Crew, Sale, creek, ridge, sign_up, with_camp }

with scenarios

fn day(number: Int) -> Text {
  "{Date { year: 2027, month: 3, day: 1 }.plus_days(number) else panic("it's near")}"
}

// Returns the closure's id.
fn close(staff: Crew, place: Str, first: Int, last: Int, stops: Str = "everything") -> Text {
  kind = match place {
    "clay" => "soil"
    "north" => "tract"
    else => "road"
  }

  body = json.object().object("place", json.object().put(kind, place)).put("reason", "wet")
  dated = body.put("stops", stops).put("first", day(first)).put("last", day(last))
  staff.office.post("/closures", dated.finish()).text_at("id")
}

fn close_for_spring(staff: Crew, stops: Str = "everything") -> Text {
  close(staff, "clay", 21, 50, stops)
}

fn sell_to_ann(staff: Crew, extension_in: Str? = none) -> Sale {
  scenes.sell(staff, sign_up("ann"), "north", 40_000, day(1), day(20), extension_in)
}

// Returns the numbers of lost and of passed-over days, and the deadline.
fn counts(sale: Sale) -> (Int, Int, Text) {
  shown = sale.client.get(sale.path)
  (shown.int_at("extension_days"), shown.int_at("passed_over_days"), shown.text_at("deadline"))
}

// Describes a run of days as `Sale.days` and `scenes.skipped` do.
fn run(first: Int, last: Int, words: Str) -> List<Text> {
  List.filled_by(last - first + 1, i => "{day(first + i)[5..]} {words}")
}

test "lost days come back after a closure that was known, and sooner if that's lifted" {
  with_camp([ridge], staff => {
    spring = close_for_spring(staff)
    ann = sell_to_ann(staff)
    expect counts(ann) == (0, 0, day(20))

    _ = close(staff, "ridge", 5, 9)
    expect counts(ann) == (5, 30, day(55))
    expect scenes.skipped(ann.haul(40_000, day(21), day(60)))
      == run(21, 50, "tract_closed") + run(56, 60, "outside_contract")
    expect ann.days() == run(51, 55, "booked ridge")

    scenes.lift(staff.office, spring, day(41))
    expect counts(ann) == (5, 20, day(45))
    expect ann.days() == run(51, 55, "suspended outside_contract")

    // These were sold as closed, so they aren't lost.
    _ = close(staff, "north", 43, 44)
    expect counts(ann) == (5, 22, day(47))
  })
}

test "working a day that would be passed over uses it, even within one request" {
  with_camp([ridge], staff => {
    _ = close_for_spring(staff, "hauling")
    ann = sell_to_ann(staff)
    _ = close(staff, "ridge", 5, 9)
    expect counts(ann) == (5, 30, day(55))
    _ = ann.haul(40_000, day(51), day(55))

    _ = ann.cut(day(21), day(22))
    expect counts(ann) == (5, 28, day(53))
    expect ann.days()[2..]
      == run(51, 53, "booked ridge") + run(54, 55, "suspended outside_contract")

    expect Sale { ..ann, client: staff.office }.cancel("cutting", day(21), day(22)).status() == 204
    expect counts(ann) == (5, 30, day(55))
    expect ann.days() == run(51, 55, "booked ridge")

    expect scenes.skipped(ann.cut(day(21), day(30))) == run(26, 30, "outside_contract")
    expect ann.days() == run(21, 25, "booked") + run(51, 55, "suspended outside_contract")
    expect counts(ann) == (5, 0, day(25))
  })
}

test "a day of the extension is only lost if it was sold as open" {
  with_camp([ridge], staff => {
    _ = close_for_spring(staff)
    ann = sell_to_ann(staff)
    _ = close(staff, "ridge", 5, 9)
    _ = close(staff, "ridge", 49, 52)
    expect counts(ann) == (7, 30, day(57))
  })
}

test "a haul that cutting pushes past the deadline passes its road on" {
  with_camp([ridge, creek], staff => {
    _ = close_for_spring(staff, "hauling")
    ann = sell_to_ann(staff)
    bo = scenes.sell(staff, sign_up("bo"), "south", 40_000, last: day(60))
    _ = close(staff, "north", 5, 5)
    for sale in [ann, bo] { _ = sale.haul(40_000, day(51), day(51)) }
    _ = close(staff, "ridge", 51, 51)
    expect bo.days() == run(51, 51, "suspended road_taken") and counts(bo) == (1, 0, day(61))

    _ = ann.cut(day(21), day(21))
    expect bo.days() == run(51, 51, "rerouted creek") and counts(bo) == (0, 0, day(60))
  })
}

test "closing out stops the count of passed-over days" {
  with_camp([ridge], staff => {
    _ = close_for_spring(staff)
    ann = sell_to_ann(staff)
    _ = close(staff, "ridge", 5, 9)
    scenarios.move_clock(23 * 24h)
    closed = scenes.log_in("olga").post("{ann.path}/close", "")
    expect closed.int_at("passed_over_days") == 3 and closed.text_at("deadline") == day(28)
  })
}

test "calendar days run through a closure that was known" {
  with_camp([ridge], staff => {
    _ = close_for_spring(staff)
    ann = sell_to_ann(staff, "calendar_days")
    _ = close(staff, "ridge", 5, 9)
    expect counts(ann) == (5, 0, day(25))
    expect ann.client.get("/contracts").text_at("items.0.extension_in") == "calendar_days"
  })
}

test "a sale is in working days unless it says otherwise" {
  with_camp([ridge], staff => {
    _ = sign_up("ann")
    body =
      `{"buyer":"ann","tract":"north","truck_kg":40000,"first":"2027-03-02","last":"2027-03-21"}`
    sold = staff.office.post("/contracts", body)
    expect sold.text_at("extension_in") == "working_days" and sold.int_at("passed_over_days") == 0
    expect staff.office.post("/contracts", body.replace("}", `,"extension_in":"weeks"}`)).status()
      == 400
  })
}
