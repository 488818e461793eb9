import ./closure { Closure, Lift }
import ./land { Tract }
import ./sample {
  Drawn, Spot, Tonnes, closed, creek_id, forest_with, gorge_id, link_id, main_id, north, ridge_id,
  spur_id,
}

fn shortest(woods: Forest, trip: Trip, holds: Holds = Map()) -> Route? {
  var finder = Finder()
  finder.shortest(woods, trip, Traffic { holds, buyer: "ann" })?.route
}

test "the shortest open route that bears the truck is found" {
  woods = forest_with([closed(:road(ridge_id), 5, 5)])
  expect shortest(woods, north(woods, 40_000, day: 4)) == [ridge_id, main_id]
  expect shortest(woods, north(woods, 30_000)) == [creek_id, gorge_id]
  expect shortest(woods, north(woods, 30_001)) is none
}

test "a route keeps off the roads that others hold" {
  woods = forest_with([closed(:road(ridge_id), 5, 5)])
  trip = north(woods, 30_000)
  expect shortest(woods, trip, Map.of_pairs([(gorge_id, "ann")])) == [creek_id, gorge_id]
  expect shortest(woods, trip, Map.of_pairs([(gorge_id, "bo")]))
    == [creek_id, link_id, spur_id, main_id]
}

// The length of the shortest way from `a` to the highway, by Bellman and Ford's method.
fn plain_distance(drawn: [Drawn], truck: Tonnes) -> Int? {
  var distances = Map.of_pairs([(Spot.a, 0)])
  for _ in Spot.all {
    for each_road in drawn.filter(it => it.limit >= truck) {
      for (from, to) in [(each_road.from, each_road.to), (each_road.to, each_road.from)] {
        by_this = (distances.get(from) else continue) + each_road.length
        distances[to] = min(by_this, distances.get(to) else by_this)
      }
    }
  }

  distances.get(Spot.highway)
}

test "a finder agrees with a plain search, whatever it found before" (
  drawn: List<Drawn>,
  trucks: List<Tonnes>,
) {
  woods = sample.drawn_forest(drawn, landing: :a)
  var finder = Finder()
  no_holds = Holds()
  for truck in trucks {
    (trip, expected) = (north(woods, truck), plain_distance(drawn, truck))
    expect finder.can_get_out(woods, trip) == (expected is not none)
    route = finder.shortest(woods, trip, Traffic { holds: no_holds, buyer: nobody })?.route
    expect route.map(ids => ids.sum(id => Int(drawn[id].length))) == expected
  }
}

type Buyer = ann | bo
type Known = Int where 1 <= it <= 2
data Question { from: Spot, truck: Tonnes, known: Known, buyer: Buyer }

// A closure was posted with serial number 1 and lifted with 2, or was posted with 2.
type Hindrance = nothing | lifted | posted | held_by(Buyer)

// Any search would replace something that the finder remembers.
test "a finder doesn't search again if only dead ends have changed, whoever else has asked" (
  drawn: List<(Drawn, Hindrance)>,
  dead_ends: List<(Spot, Bool)>,
  questions: List<Question>,
) {
  var woods = Forest(), holds = Holds(), finder = Finder()
  for id, (it, hindrance) in drawn {
    woods.add_road(id, sample.new_road("r", it.from.name, it.to.name, it.length, it.limit))
    lifts: List<Lift> = [Lift { serial: 2, from: 0 }]
    match hindrance {
      :nothing => {}
      :lifted => woods.add_closure(Closure { ..closed(:road(id), 1, 2, posted: 1), lifts })
      :posted => woods.add_closure(closed(:road(id), 1, 2, posted: 2))
      :held_by(buyer) => holds[id] = buyer.name
    }
  }

  for (from, is_closed_first) in dead_ends {
    (id, day) = (woods.links.size, if is_closed_first { 1 } else { 2 })
    woods.add_road(id, sample.new_road("r", from.name, "end-{id}", 1))
    woods.add_closure(closed(:road(id), day, day, posted: 1))
  }

  for day in 1..=2 {
    for it in questions {
      landing = woods.junctions.get(it.from.name) else continue
      trip = Trip { landing, truck: it.truck, view: View { day, known: it.known } }
      before = copy finder
      _ = finder.detour(woods, trip, Traffic { holds, buyer: it.buyer.name })
      _ = finder.can_get_out(woods, trip)
      if day == 2 { expect finder == before }
    }
  }
}

// A search would add to the detours that the finder remembers.
test "single-operator detours need few searches, though a shorter one and dead ends come and go" {
  var woods = Forest(), finder = Finder()
  for id in 0..2 {
    woods.add_road(id, sample.new_road("r", "a", "highway", 10 + id, is_single_operator: true))
  }

  for day in 2..100 {
    woods.add_road(day, sample.new_road("r", "a", "end-{day}", 1))
    woods.add_closure(closed(:road(day), day, day))
    if day % 2 == 1 { woods.add_closure(closed(:road(0), day, day)) }
  }

  woods.add_tract("north", Tract { soil: :clay, landing: "a" })
  no_holds = Holds()
  for day in 2..100 {
    expect finder.detour(woods, north(woods, 1, day), Traffic { holds: no_holds, buyer: "ann" })
      == [day % 2]
  }

  expect finder.detours.values().sum(known => known.size) <= 4
}
