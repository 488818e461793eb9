// Contracts that are assigned to another buyer.
import random
import tasks
import server/scenarios
import ./scenes {
  Road, Sale, Term, close, creek, is_refused, log_in, ridge, run, sell, sign_up, span, with_camp,
}

with scenarios

const weak_creek = Road { name: "creek", meters: 8000, max_kg: 30_000 }

fn expect_shut_out(sale: Sale) {
  expect sale.client.get("/contracts").int_at("items.size") == 0
  for refused in [
    sale.client.get(sale.path),
    sale.client.get("{sale.path}/bookings"),
    sale.client.get("{sale.path}/statement"),
    sale.haul(40_000, 8, 8),
    sale.cancel("hauling", 1, 1),
  ] {
    expect refused.status() == 404
  }
}

test "a contract and its bookings go to the new buyer, and the former one is shut out" {
  with_camp([ridge, weak_creek], staff => {
    ann = sell(staff, sign_up("ann"), "north", 40_000, 0, 20)
    _ = ann.haul(40_000, 0, 5)
    _ = ann.cut(1, 2)
    sold = ann.client.get(ann.path)

    bo = ann.assign(staff.office, sign_up("bo"))
    expect bo.client.get(bo.path).body == sold.body.replace(`"ann"`, `"bo"`)
    expect bo.term() == Term { deadline: 20 }
    expect bo.days() == (run(0, 5, "booked ridge") + run(1, 2, "booked")).sorted()
    listed = bo.client.get("/contracts")
    expect listed.int_at("items.size") == 1 and listed.text_at("items.0.id") == sold.text_at("id")
    expect_shut_out(ann)

    expect bo.cancel("hauling", 5, 5).status() == 204
    expect bo.haul(40_000, 6, 7).status() == 201
    scenarios.kill()
    scenarios.start([])
    expect bo.client.get(bo.path).text_at("buyer") == "bo" and bo.days().size == 9
    expect_shut_out(ann)
  })
}

test "the extension and the statement carry over" {
  with_camp([ridge, weak_creek], staff => {
    _ = close(staff.office, :soil("clay"), 21, 30, "soil")
    ann = sell(staff, sign_up("ann"), "north", 40_000, 0, 20)
    _ = close(staff.forester, :road("ridge"), 5, 9)
    (shown, statement) = (ann.client.get(ann.path), ann.client.get("{ann.path}/statement"))
    expect ann.term() == Term { lost: span(5, 9), passed_over: 10, deadline: 35 }
    expect statement.int_at("items.size") == 2

    bo = ann.assign(staff.office, sign_up("bo"))
    expect bo.client.get(bo.path).body == shown.body.replace(`"ann"`, `"bo"`)
    expect bo.client.get("{bo.path}/statement").body == statement.body
    expect scenes.skipped(bo.haul(40_000, 31, 40)) == run(36, 40, "outside_contract")
    expect bo.days() == run(31, 35, "booked ridge")
  })
}

test "rerouted and suspended hauls carry over, and are restored for the new buyer" {
  with_camp([ridge, weak_creek], staff => {
    ann = sell(staff, sign_up("ann"), "north", 40_000, 0, 20)
    _ = ann.haul(30_000, 1, 2)
    _ = ann.haul(40_000, 3, 4)
    wet = close(staff.forester, :road("ridge"), 1, 4)

    bo = ann.assign(staff.office, sign_up("bo"))
    expect bo.days() == run(1, 2, "rerouted creek") + run(3, 4, "suspended no_route")
    expect bo.term() == Term { lost: [3, 4], deadline: 22 }

    scenes.lift(staff.forester, wet, 1)
    expect bo.days() == run(1, 4, "booked ridge")
    expect bo.term() == Term { deadline: 20 }
  })
}

test "the new buyer sees the past days, which keep their credit" {
  with_camp([ridge, weak_creek], staff => {
    ann = sell(staff, sign_up("ann"), "north", 40_000, 0, 20)
    _ = ann.haul(40_000, 0, 3)
    _ = close(staff.forester, :road("ridge"), 0, 0)
    scenarios.move_clock(24h)

    bo = ann.assign(staff.office, sign_up("bo"))
    expect bo.days() == run(0, 0, "suspended no_route") + run(1, 3, "booked ridge")
    expect bo.term() == Term { lost: [0], deadline: 21 }
  })
}

test "a contract can be assigned to its own buyer, onward, and back" {
  with_camp([ridge, weak_creek], staff => {
    sale = sell(staff, sign_up("ann"), "north", 40_000, 0, 20)
    _ = sale.haul(40_000, 1, 3)
    buyers = [sale.client, sign_up("bo"), sign_up("cy")]
    for (by, at) in [("olga", 0), ("olga", 1), ("olga", 2), ("ada", 0)] {
      expect sale.assign(log_in(by), buyers[at]).days() == run(1, 3, "booked ridge")
      for other, client in buyers {
        if other != at { expect_shut_out(Sale { ..sale, client }) }
      }
    }
  })
}

test "an assignment needs the office, a member and an open contract" {
  with_camp([ridge, weak_creek], staff => {
    (ann, bo) = (sell(staff, sign_up("ann"), "north", 40_000, 0, 20), sign_up("bo"))
    for by in [ann.client, bo, staff.forester] {
      expect ann.ask_to_assign(by, "bo").status() == 403
    }

    expect ann.ask_to_assign(staff.office, "nobody").status() == 400
    unknown = Sale { ..ann, path: "/contracts/unknown" }
    expect unknown.ask_to_assign(staff.office, "bo").status() == 404

    expect staff.office.post("{ann.path}/close", "").status() == 200
    for name in ["bo", "ann"] {
      expect is_refused(ann.ask_to_assign(staff.office, name), 409, "closed")
    }

    expect ann.client.get(ann.path).text_at("buyer") == "ann"
  })
}

test "a contract in calendar days stays so, and can be assigned after its deadline" {
  with_camp([ridge], staff => {
    ann = sell(staff, sign_up("ann"), "north", 40_000, 0, 20, "calendar_days")
    _ = ann.haul(40_000, 1, 2)
    _ = close(staff.forester, :road("ridge"), 2, 2)
    scenarios.move_clock(24h * 22)

    bo = ann.assign(staff.office, sign_up("bo"))
    expect bo.client.get(bo.path).text_at("extension_in") == "calendar_days"
    expect bo.days() == ["1 booked ridge", "2 suspended no_route"]
    expect bo.term() == Term { lost: [2], deadline: 21 }
  })
}

test "a heavier truck than the contract's earns the new buyer nothing either" {
  with_camp([ridge, Road { name: "flat", meters: 8000, max_kg: 40_000 }], staff => {
    ann = sell(staff, sign_up("ann"), "north", 40_000, 0, 20)
    _ = ann.haul(40_001, 1, 1)
    bo = ann.assign(staff.office, sign_up("bo"))
    _ = close(staff.forester, :road("ridge"), 1, 1)
    expect bo.days() == ["1 suspended no_route"] and bo.term() == Term { deadline: 20 }
  })
}

test "staff who had a contract keep just what their role allows" {
  (name, canceled) = each(("fred", 404), ("olga", 204))
  with_camp([ridge], staff => {
    former = sell(staff, sign_up("ann"), "north", 40_000, 0, 20).assign(staff.office, log_in(name))
    expect former.haul(40_000, 1, 1).status() == 201
    _ = former.assign(staff.office, sign_up("bo"))
    expect former.days() == ["1 booked ridge"]
    expect former.haul(40_000, 2, 2).status() == 404
    expect former.cancel("hauling", 1, 1).status() == canceled
  })
}

test "if the clock goes back, a day from before an assignment can be replanned and booked again" {
  with_camp([ridge, weak_creek], staff => {
    ann = sell(staff, sign_up("ann"), "north", 40_000, 0, 20)
    _ = ann.haul(40_000, 0, 0)
    scenarios.move_clock(24h)
    bo = ann.assign(staff.office, sign_up("bo"))
    scenarios.move_clock(-24h)

    _ = close(staff.forester, :road("ridge"), 0, 0)
    expect bo.days() == ["0 suspended no_route"]
    expect_shut_out(ann)
    expect bo.haul(30_000, 0, 0).status() == 201
    expect bo.days() == ["0 booked creek"]
  })
}

test "a single-operator road goes with the contract on later days, but not today" {
  has_detour = each(true, false)
  with_camp(
    if has_detour { [creek, Road { name: "loop", meters: 9000 }] } else { [creek] },
    staff => {
      ann = sell(staff, sign_up("ann"), "north", 40_000, 0, 20)
      _ = ann.haul(40_000, 0, 1)
      bo = ann.assign(staff.office, sign_up("bo"))
      today = if has_detour { "0 rerouted loop" } else { "0 suspended road_taken" }
      expect bo.days() == [today, "1 booked creek"]
      expect bo.term() == Term { deadline: 20 }

      expect bo.assign(staff.office, ann.client).days() == run(0, 1, "booked creek")
      expect ann.term() == Term { deadline: 20 }
    },
  )
}

test "a road that two contracts shared goes to the first booked, or today to the former buyer" {
  with_camp([creek], staff => {
    north = sell(staff, sign_up("ann"), "north", 40_000, 0, 20)
    south = sell(staff, north.client, "south", 40_000, 0, 20)
    _ = north.haul(40_000, 0, 1)
    _ = south.haul(40_000, 0, 2)
    _ = north.haul(40_000, 2, 3)

    bo = north.assign(staff.office, sign_up("bo"))
    expect bo.days()
      == ["0 suspended road_taken", "1 booked creek", "2 suspended road_taken", "3 booked creek"]
    expect south.days() == ["0 booked creek", "1 suspended road_taken", "2 booked creek"]
    for sale in [bo, south] { expect sale.term() == Term { deadline: 20 } }
  })
}

test "a haul that waited for a road shares it once its buyer has both contracts, from tomorrow" {
  with_camp([ridge, creek], staff => {
    ann = sell(staff, sign_up("ann"), "north", 40_000, 0, 20)
    south = sell(staff, sign_up("bo"), "south", 40_000, 0, 20)
    for sale in [ann, south] { _ = sale.haul(40_000, 0, 1) }
    _ = close(staff.forester, :road("ridge"), 0, 1)
    expect south.cut(21, 22).int_at("booked.size") == 2

    north = ann.assign(staff.office, south.client)
    expect north.days() == ["0 suspended road_taken", "1 rerouted creek"]
    expect south.days() == north.days() + ["21 booked", "22 suspended outside_contract"]
    expect south.term() == Term { lost: [0], deadline: 21 }
  })
}

test "a former buyer isn't shown an old reply by repeating its idempotency key" {
  with_camp([ridge], staff => {
    ann = sell(staff, sign_up("ann"), "north", 40_000, 0, 20)
    booker = Sale { ..ann, client: ann.client.with_header("idempotency-key", "book") }
    canceler = Sale { ..ann, client: ann.client.with_header("idempotency-key", "cancel") }
    for _ in 0..2 {
      expect booker.haul(40_000, 1, 2).status() == 201
      expect canceler.cancel("hauling", 2, 2).status() == 204
    }

    bo = ann.assign(staff.office, sign_up("bo"))
    expect booker.haul(40_000, 1, 2).status() == 404
    expect canceler.cancel("hauling", 2, 2).status() == 404
    expect bo.days() == ["1 booked ridge"]
  })
}

test "a booking or a cancellation that races an assignment comes before it, or is refused" {
  with_camp([creek], staff => {
    (ann, bo) = (sell(staff, sign_up("ann"), "north", 40_000, 0, 20), sign_up("bo"))
    _ = ann.haul(40_000, 1, 1)
    replies = simulate(only: [], () => tasks.map_index(3, i => match i {
      0 => ann.ask_to_assign(staff.office, "bo")
      1 => ann.cancel("hauling", 1, 1)
      else => ann.haul(40_000, 0, 0)
    }))

    expect replies.map(it => it.status()) is [200, 204 | 404, 201 | 404]
    left = if replies[1].status() == 204 { [] } else { run(1, 1, "booked creek") }
    added = if replies[2].status() == 201 { run(0, 0, "suspended road_taken") } else { [] }
    expect Sale { ..ann, client: bo }.days() == added + left
    expect_shut_out(ann)
  })
}

test "whatever fails, an assignment is saved with its bookings and suspensions, or not at all" {
  set_time_limit(5m)
  with_camp([creek], staff => {
    (ann, bo) = (sell(staff, sign_up("ann"), "north", 40_000, 0, 20), sign_up("bo"))
    _ = ann.haul(40_000, 0, 1)
    reply = simulate(() => ann.ask_to_assign(staff.office, "bo"))

    if staff.office.get(ann.path).text_at("buyer") == "ann" {
      expect reply.end is not :status(200) and ann.days() == run(0, 1, "booked creek")
    }

    expect ann.assign(staff.office, bo).days() == ["0 suspended road_taken", "1 booked creek"]
  })
}

test "hauls that an assignment suspends earn just the days that the forest takes" {
  with_camp([creek], staff => {
    ann = sign_up("ann")
    north = sell(staff, ann, "north", 40_000, 1, 30)
    south = sell(staff, ann, "south", 40_000, 1, 30)
    for sale in [north, south] { _ = sale.haul(40_000, 1, 30) }

    bo = north.assign(staff.office, sign_up("bo"))
    expect bo.days() == run(1, 30, "booked creek")
    expect south.days() == run(1, 30, "suspended road_taken")
    for sale in [bo, south] {
      expect sale.term().deadline == 30
      expect sale.client.get("{sale.path}/statement").int_at("items.size") == 0
    }

    _ = close(staff.forester, :road("creek"), 5, 6)
    expect bo.term().deadline == 32 and south.term().deadline == 32

    expect bo.cancel("hauling", 10, 12).status() == 204
    expect south.days()[9..12] == run(10, 12, "booked creek")
    expect bo.term().deadline == 32 and south.term().deadline == 32
  })
}

test "today's haul earns nothing when an assignment suspends it, even once the day has passed" {
  with_camp([creek], staff => {
    ann = sell(staff, sign_up("ann"), "north", 40_000, 0, 20)
    _ = ann.haul(40_000, 0, 3)
    bo = ann.assign(staff.office, sign_up("bo"))
    expect bo.days() == run(0, 0, "suspended road_taken") + run(1, 3, "booked creek")
    expect bo.term().deadline == 20

    scenarios.move_clock(24h)
    scenarios.start([])
    expect bo.term().deadline == 20
  })
}

test "a haul that was already suspended keeps its credit when it's assigned" {
  with_camp([ridge, creek], staff => {
    bo = sell(staff, sign_up("bo"), "south", 40_000, 1, 20)
    ann = sell(staff, sign_up("ann"), "north", 40_000, 1, 20)
    for sale in [bo, ann] { _ = sale.haul(40_000, 1, 3) }
    _ = close(staff.forester, :road("ridge"), 1, 3)
    expect bo.days() == run(1, 3, "rerouted creek")
    expect ann.days() == run(1, 3, "suspended road_taken") and ann.term().deadline == 23
    expect ann.assign(staff.office, sign_up("cy")).term().deadline == 23
  })
}

test "a haul that an assignment takes off a detour earns nothing, until it has gone ahead again" {
  with_camp([ridge, creek], staff => {
    north = sell(staff, sign_up("ann"), "north", 40_000, 0, 20)
    south = sell(staff, north.client, "south", 40_000, 0, 20)
    for sale in [north, south] { _ = sale.haul(40_000, 1, 1) }
    wet = close(staff.forester, :road("ridge"), 1, 1)
    expect south.days() == ["1 rerouted creek"]

    _ = north.assign(staff.office, sign_up("bo"))
    expect south.days() == ["1 suspended road_taken"] and south.term().deadline == 20

    scenes.lift(staff.forester, wet, 1)
    _ = close(staff.forester, :road("ridge"), 1, 1)
    expect south.days() == ["1 suspended road_taken"] and south.term().deadline == 21
  })
}

// The closures come before the sales, and may be lifted after them.
test "whatever is assigned, no deadline moves unless the forest changes after the sale" {
  set_time_limit(2m)
  var rng = random.new(each(0..20))
  with_camp([ridge, creek], staff => {
    var known = List.filled_by(3, i => close(staff.forester, :road("ridge"), 2 * i, 9))
    buyers = [sign_up("ann"), sign_up("bo"), sign_up("cy")]
    var sales = List.filled_by(3, _ => sell(staff, buyers[0], "north", last: 5))
    var today = 0
    for _ in 0..40 {
      (at, first) = (rng.below(3), today + rng.below(3))
      match rng.below(16) {
        0..=5 => _ = sales[at].haul(30_000, first, first + 2)
        6..=11 => sales[at] = sales[at].assign(staff.office, buyers[rng.below(3)])
        12 | 13 => _ = sales[at].cancel("hauling", first + 1, first + 1)
        14 => if known.pop() is some(id) { scenes.lift(staff.forester, id, first) }
        else => if today < 5 {
          scenarios.move_clock(24h)
          today += 1
        }
      }

      for sale in sales { expect sale.term().deadline == 5 }
    }
  })
}
