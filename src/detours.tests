// Scenes in which hauls are rerouted or suspended, and buyers compete for single-operator roads.
import tasks
import server/scenarios
import ./scenes { Road, Term, close, creek, run, sell, sign_up, with_camp, with_forest }

with scenarios

test "a wet road reroutes or suspends its hauls, and they're restored when it dries" {
  with_forest(staff => {
    (ann, bo) = (sell(staff, sign_up("ann"), "north"), sell(staff, sign_up("bo"), "south"))
    _ = ann.haul(30_000, 1, 2)
    _ = ann.haul(40_000, 3, 4)
    _ = bo.haul(30_000, 2, 3)
    _ = bo.cut(2, 2)

    wet = close(staff.forester, :road("main"), 2, 3)
    expect ann.days() == [
      "1 booked ridge main",
      "2 rerouted creek gorge",
      "3 suspended no_route",
      "4 booked ridge main",
    ]
    expect bo.days() == ["2 booked", "2 suspended road_taken", "3 rerouted link gorge"]

    scenes.lift(staff.forester, wet, 3)
    expect ann.days()[1..3] == ["2 rerouted creek gorge", "3 booked ridge main"]
    expect bo.days()[1..] == ["2 suspended road_taken", "3 booked spur main"]
  })
}

test "a new survey moves the hauls that are still to come, and no others" {
  with_forest(staff => {
    (ann, bo) = (sell(staff, sign_up("ann"), "north"), sell(staff, sign_up("bo"), "south"))
    for sale in [ann, bo] { _ = sale.haul(30_000, 0, 1) }
    scenarios.move_clock(24h)

    narrowed = Road { name: "main", from: "fork", meters: 2000, single_operator: true }
    scenes.record_road(staff, narrowed)
    expect ann.days() == ["0 booked ridge main", "1 booked ridge main"]
    expect bo.days() == ["0 booked spur main", "1 rerouted link gorge"]
  })
}

test "a detour that a haul leaves goes to the first in line, and not to its buyer's later haul" {
  with_forest(staff => {
    scenes.record_road(staff, Road { name: "track", from: "fork", meters: 1000, max_kg: 9000 })
    scenes.record_tract(staff, "east", "rock", "fork")

    (ann, bo) = (sell(staff, sign_up("ann"), "north"), sell(staff, sign_up("bo"), "south"))
    bo_again = sell(staff, bo.client, "east")
    _ = bo.haul(9000, 1, 1)
    for sale in [ann, bo_again] { _ = sale.haul(30_000, 1, 1) }

    wet = close(staff.forester, :road("spur"), 1, 1)
    for name in ["ridge", "main"] { _ = close(staff.forester, :road(name), 1, 1) }

    expect bo.days() == ["1 rerouted link gorge"]
    expect ann.days() + bo_again.days() == ["1 suspended road_taken", "1 suspended no_route"]

    scenes.lift(staff.forester, wet, 1)
    expect bo.days() == ["1 booked spur track"]
    expect ann.days() + bo_again.days() == ["1 rerouted creek gorge", "1 suspended road_taken"]
  })
}

test "a haul only takes a single-operator detour on the days when no shorter one is free" {
  with_camp(
    [
      Road { name: "ridge", meters: 1000 },
      Road { name: "loop", meters: 2000, max_kg: 30_000 },
      Road { name: "creek", meters: 9000, single_operator: true },
    ],
    staff => {
      ann = sell(staff, sign_up("ann"), "north", 40_000, 1, 30)
      bo = sell(staff, sign_up("bo"), "south", 40_000, 1, 30)
      _ = ann.haul(30_000, 1, 30)
      _ = bo.haul(40_000, 2, 30)
      _ = close(staff.office, :road("loop"), 1, 1)
      _ = close(staff.office, :road("ridge"), 1, 30)
      expect ann.days() == run(1, 1, "rerouted creek") + run(2, 30, "rerouted loop")
      expect bo.days() == run(2, 30, "rerouted creek")
      for sale in [ann, bo] { expect sale.term() == Term { deadline: 30 } }
    },
  )
}

test "a haul that goes back to its booked route today keeps its detour until midnight" {
  weak_ridge = Road { name: "ridge", meters: 3000, max_kg: 30_000 }
  with_camp([weak_ridge, Road { name: "bench", meters: 4000 }, creek], staff => {
    (ann, bo) = (sell(staff, sign_up("ann"), "north"), sell(staff, sign_up("bo"), "south", 40_000))
    _ = ann.haul(30_000, 0, 2)
    _ = bo.haul(40_000, 0, 2)
    wet = close(staff.forester, :road("ridge"), 0, 2)
    _ = close(staff.forester, :road("bench"), 0, 2)
    expect ann.days()[0] == "0 rerouted creek" and bo.days()[0] == "0 suspended road_taken"

    scenes.lift(staff.forester, wet, 0)
    expect ann.days() == ["0 booked ridge", "1 booked ridge", "2 booked ridge"]
    expect bo.days() == ["0 suspended road_taken", "1 rerouted creek", "2 rerouted creek"]
    expect bo.term() == Term { lost: [0], deadline: 31 }
  })
}

test "a haul that's suspended today keeps its road through a restart, and tomorrow's doesn't" {
  with_camp([creek], staff => {
    (ann, bo) =
      (sell(staff, sign_up("ann"), "north", 40_000), sell(staff, sign_up("bo"), "south", 40_000))
    _ = ann.haul(40_000, 0, 1)
    nest = close(staff.office, :tract("north"), 0, 1, "wildlife")
    scenarios.kill()
    scenarios.start([])
    expect scenes.skipped(bo.haul(40_000, 0, 1)) == ["0 road_taken"]
    expect bo.days() == ["1 booked creek"]

    scenes.lift(staff.office, nest, 0)
    expect ann.days() == ["0 booked creek", "1 suspended road_taken"]
    expect ann.term() == Term { lost: [1], deadline: 31 }
  })
}

test "a road that's kept for a buyer serves their other contracts" {
  with_camp([creek], staff => {
    north = sell(staff, sign_up("ann"), "north", 40_000)
    south = sell(staff, north.client, "south", 40_000)
    _ = north.haul(40_000, 0, 0)
    _ = close(staff.office, :tract("north"), 0, 0, "wildlife")
    expect south.haul(40_000, 0, 0).status() == 201
    expect south.days() == ["0 booked creek"]
  })
}

test "a haul has its road from midnight, and others go round it once it's stopped" {
  with_camp([creek, Road { name: "loop", meters: 9000 }], staff => {
    (ann, bo) = (sell(staff, sign_up("ann"), "north"), sell(staff, sign_up("bo"), "south"))
    _ = ann.haul(30_000, 1, 2)
    scenarios.move_clock(24h)
    _ = close(staff.office, :tract("north"), 1, 2, "wildlife")
    _ = bo.haul(30_000, 1, 1)
    scenarios.move_clock(24h)
    _ = bo.haul(30_000, 2, 2)
    expect bo.days() == ["1 booked loop", "2 booked creek"]
  })
}

test "a kept road outlasts a survey, unless that lets buyers share it" {
  with_camp([creek], staff => {
    (ann, bo) = (sell(staff, sign_up("ann"), "north"), sell(staff, sign_up("bo"), "south"))
    _ = ann.haul(40_000, 0, 0)
    scenes.record_road(staff, Road { ..creek, max_kg: 30_000 })
    expect ann.days() == ["0 suspended no_route"]
    expect scenes.skipped(bo.haul(30_000, 0, 0)) == ["0 road_taken"]

    scenes.record_road(staff, Road { ..creek, max_kg: 30_000, single_operator: false })
    expect bo.haul(30_000, 0, 0).status() == 201

    // Ann's use was before the road was made single-operator again, so it doesn't count.
    scenes.record_road(staff, creek)
    expect ann.days() + bo.days() == ["0 suspended road_taken", "0 booked creek"]
  })
}

test "a buyer who asks for a road just as its haul is stopped today never gets it" {
  with_camp([creek], staff => {
    (ann, bo) = (sell(staff, sign_up("ann"), "north"), sell(staff, sign_up("bo"), "south"))
    _ = ann.haul(30_000, 0, 0)
    _ = simulate(only: [], () => tasks.map_index(2, i => {
      if i == 0 { _ = bo.haul(30_000, 0, 0) }
      if i == 1 { _ = close(staff.office, :tract("north"), 0, 0, "wildlife") }
    }))

    expect ann.days() + bo.days() == ["0 suspended tract_closed"]
  })
}
