// Tests of the whole server: crashes, and checks that find each route by themselves.
import tasks
import server/access_test { Customer }
import server/request_search
import server/scenarios { Reply, TestClient }
import server/two_worlds
import ./scenes { Crew, Season, Term, close, log_in, sell, sign_up, with_forest }

with scenarios

fn close_ridge(by: TestClient, i: Int) -> Reply {
  scenes.ask_to_close(by.with_header("idempotency-key", "key-{i}"), :road("ridge"), 1, 2)
}

test "whatever fails, a closure is saved with its suspensions, and a retry adds nothing" {
  set_time_limit(5m)
  with_forest(staff => {
    ann = sell(staff, sign_up("ann"), "north", truck_kg: 40_000)
    _ = ann.haul(40_000, 1, 1)
    replies = simulate(() => tasks.map_index(2, i => close_ridge(staff.forester, i)))

    saved = ann.client.get("/closures").int_at("items.size")
    expect saved >= replies.count(it => it.end is :status(201))
    expect ann.days() == [if saved > 0 { "1 suspended no_route" } else { "1 booked ridge main" }]

    for i in 0..2 { expect close_ridge(staff.forester, i).status() == 201 }
    expect ann.client.get("/closures").int_at("items.size") == 2
    expect ann.term() == Term { lost: [1, 2], deadline: 32 }
  })
}

test "anyone may ask whether the server is ready" {
  scenes.with_server(() => { expect scenarios.anonymous().get("/healthz").status() == 200 })
}

fn in_forest(scene: fn()) { with_forest(_ => scene()) }

// A customer is one buyer, who has a contract, some hauling, and closures that affect it. Their
// tract has their name, so that their statement does too.
fn set_up_customer(name: Str) -> Customer {
  staff = Crew { office: log_in("olga"), forester: log_in("fred") }
  for tract in ["{name}-unsold", "{name}"] { scenes.record_tract(staff, tract, "clay", "camp") }

  (sale, spare) = (sell(staff, sign_up(name), name), log_in(name))
  _ = close(staff.office, :tract(name), 19, 19, "wildlife")
  _ = sale.haul(30_000, 1, 4)
  _ = sale.cancel("hauling", 4, 4)
  scenes.lift(staff.forester, close(staff.forester, :road("main"), 2, 8), 3)
  nesting = Season { from: "04-01", through: "07-15" }
  _ = close(staff.office, :tract(name), 0, 5000, "wildlife", :cutting, nesting)
  _ = sale.assign(staff.office, sale.client)
  Customer {
    people: [sale.client],
    staff: [log_in("ada"), staff.office, staff.forester],
    staff_only: [
      "PUT /members/:name/role",
      "PUT /tracts/:name",
      "PUT /roads/:name",
      "DELETE /roads/:name",
      "POST /closures",
      "POST /closures/:id/lift",
      "POST /contracts",
      "POST /contracts/:id/assign",
      "POST /contracts/:id/close",
      "GET /days/:date",
    ],
    leavers: [(spare, spare.new_request("POST", "/logout", ""))],
  }
}

test "each route keeps buyers apart" {
  set_time_limit(5m)

  // Every member may read the map and the closures.
  shared = ["GET /tracts/*", "GET /roads/*", "GET /closures"]
  access_test.run(in_forest, set_up_customer, shared.map(route => :shared(route)))
}

// A single-operator road would give it away, by being taken, so Ann keeps to the shared ones.
test "a buyer can't tell that another has a contract and bookings" {
  set_time_limit(5m)
  two_worlds.run(in_forest, worlds => {
    staff = Crew { office: log_in("olga"), forester: log_in("fred") }
    (ann, bo) = (sign_up("ann"), sell(staff, sign_up("bo"), "north"))
    _ = bo.haul(30_000, 1, 1)
    _ = worlds.secretly(owner: ann, outsiders: [bo.client, scenarios.anonymous()], () => {
      sale = sell(staff, ann, "north")
      expect sale.haul(30_000, 1, 3).status() == 201
      ann.get(sale.path)
    })

    expect bo.haul(30_000, 2, 2).status() == 201
    worlds.also_get(["/contracts?limit=1", "{bo.path}/bookings?limit=1"])
  })
}

test "no sequence of requests breaks a rule" (seed: request_search.Seed) {
  set_time_limit(5m)
  request_search.run(in_forest, seed, set_up_customer)
}
