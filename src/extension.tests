import ./closure { Lift }
import ./land { Tract }
import ./road { Road }
import ./sample { closed, creek_id, forest_with, main_id, ridge_id }

// Closures are posted after this sale, unless they say `posted: 1`.
const sale = Contract { buyer: "ann", tract: "north", truck: 40_000, first: 10, last: 19, sold: 50 }

fn lost(closures: [Closure], booked: [(Day, Haul)] = [], under: Contract = sale) -> List<Day> {
  (woods, bookings) = (forest_with(closures), Bookings { hauls: Map.of_pairs(booked) })
  found = of(Facts { woods, sale: under, site: woods.sites["north"] }, bookings)
  expect found.deadline == 19 + found.lost.size
  found.lost
}

test "overlapping closures earn each day once" {
  closures = [
    closed(:road(ridge_id), 11, 13),
    closed(:road(main_id), 12, 14),
    closed(:soil(:clay), 13, 13),
  ]
  expect lost(closures) == [11, 12, 13, 14]
  expect lost(closures[..] + closures) == [11, 12, 13, 14]
}

test "a closure that was known at the sale earns nothing, even under a new one" {
  known = closed(:road(ridge_id), 11, 13, posted: 1)
  expect lost([known]).is_empty()
  expect lost([known, closed(:road(main_id), 12, 15)]) == [14, 15]
}

test "a new closure that cuts the detour round a known one earns its days" {
  closures = [closed(:road(ridge_id), 11, 13, posted: 1), closed(:road(creek_id), 13, 15)]
  expect lost(closures, under: Contract { ..sale, truck: 30_000 }) == [13]
}

test "a closure earns nothing if there's a detour, or if it's somewhere else" {
  expect lost([closed(:road(ridge_id), 11, 13)], under: Contract { ..sale, truck: 30_000 })
    .is_empty()
  expect lost([closed(:tract("south"), 11, 13), closed(:soil(:gravel), 11, 13)]).is_empty()
}

test "only the contract's own days count, including those of its extension" {
  expect lost([closed(:road(ridge_id), 1, 10), closed(:road(ridge_id), 21, 30)]) == [10]
  expect lost([closed(:road(ridge_id), 1, 10), closed(:road(ridge_id), 20, 22)]) == [10, 20, 21, 22]
  expect lost([closed(:road(ridge_id), 19, 10_000)]).size == 9_982
  expect lost([closed(:road(ridge_id), 11, 30)], under: Contract { ..sale, closed_on: 12 })
    == [11, 12]
}

// `sale` has just the fields that earlier releases saved, and the store reads the rest as defaults.
test "a contract from before there were working days keeps its deadline" {
  woods = forest_with([closed(:soil(:clay), 20, 49, posted: 1), closed(:road(ridge_id), 11, 15)])
  for (under, deadline) in [(sale, 24), (Contract { ..sale, extension_in: :working_days }, 54)] {
    expect of(Facts { woods, sale: under, site: woods.sites["north"] }, Bookings {}).deadline
      == deadline
  }
}

test "a day that was sold for one kind of work is lost when that's stopped" {
  nest = closed(:tract("north"), 10, 19, posted: 1, stops: :cutting)
  expect lost([
    nest,
    closed(:road(ridge_id), 11, 11),
    closed(:soil(:clay), 12, 12, stops: :cutting),
  ]) == [11]
}

test "a lift gives days back, and those that were sold as open can be lost" {
  expect lost([
    Closure { ..closed(:road(ridge_id), 11, 15), lifts: [Lift { serial: 101, from: 13 }] },
  ]) == [11, 12]

  (known, later) = (closed(:road(ridge_id), 11, 15, posted: 1), closed(:road(main_id), 14, 14))
  expect lost([Closure { ..known, lifts: [Lift { serial: 49, from: 13 }] }, later]) == [14]
  expect lost([Closure { ..known, lifts: [Lift { serial: 51, from: 13 }] }, later]).is_empty()
}

test "a day is lost if its haul is suspended, and not if it goes ahead" {
  expect lost([], [(12, :suspended(30_000))]) == [12]
  expect lost([closed(:road(ridge_id), 11, 12)], [(12, :goes_ahead)]) == [11]
  expect lost([closed(:road(ridge_id), 12, 12, posted: 1)], [(12, :suspended(40_000))]).is_empty()
}

// North's trucks cross a square of 4,900 roads, and leave it by the roads `upper` and then `lower`.
// Those are roads 0 and 1. Roads 2 and 3 are spurs that lead nowhere.
fn large_forest(closures: [Closure]) -> Forest {
  var roads: List<Road> = [
    sample.new_road("upper", "0-0", "gate", 1),
    sample.new_road("lower", "gate", "highway", 1),
    sample.new_road("east", "0-0", "east-end", 1),
    sample.new_road("west", "0-0", "west-end", 1),
  ]
  for x in 0..50 {
    for y in 0..49 {
      roads.push(sample.new_road("road", "{x}-{y}", "{x}-{y + 1}", 1))
      roads.push(sample.new_road("road", "{y}-{x}", "{y + 1}-{x}", 1))
    }
  }

  var woods = Forest()
  for id, added in roads { woods.add_road(id, added) }
  woods.add_tract("north", Tract { soil: :clay, landing: "1-1" })
  for added in closures { woods.add_closure(added) }
  woods
}

// If each day needed a search, these two would run past their time limits.
test "days are counted quickly when a closure takes the place of one that was known" {
  set_time_limit(60s)
  known = Closure { ..closed(:road(0), 0, 9999, posted: 1), lifts: [Lift { serial: 60, from: 0 }] }
  woods = large_forest([known, closed(:road(1), 0, 9999)])
  for first in 0..8 {
    facts = Facts {
      woods,
      sale: Contract { ..sale, first, last: 9999 },
      site: woods.sites["north"],
    }

    expect of(facts, Bookings {}).lost.is_empty()
  }
}

test "days are counted quickly when spurs open and close behind a closed road" {
  spurs = List.filled_by(10_000, day => closed(:road(2 + day % 2), day, day))
  woods = large_forest(spurs + [closed(:road(1), 0, 9999)])
  for first in 0..8 {
    facts = Facts { woods, sale: Contract { ..sale, first }, site: woods.sites["north"] }
    expect of(facts, Bookings {}).lost.size == 10_000 - first
  }
}
