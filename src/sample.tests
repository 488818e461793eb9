// A small forest for tests. The tract north is on clay and lands at camp, and south is on gravel
// and lands at mill. It's the one that's drawn in scenes.tests.
import ./calendar { Day }
import ./closure { Closure, Place, Stops }
import ./forest { Forest }
import ./land { Name, Tract }
import ./road { Kg, Meters, Revision, Road, RoadId, Serial, Survey, View }
import ./routing { Trip }

pub const ridge_id: RoadId = 0
pub const main_id: RoadId = 1
pub const spur_id: RoadId = 2
pub const creek_id: RoadId = 3
pub const gorge_id: RoadId = 4
pub const link_id: RoadId = 5

pub fn new_road(
  name: Name,
  from: Name,
  to: Name,
  meters: Meters,
  max_kg: Kg? = none,
  is_single_operator: Bool = false,
) -> Road {
  survey = Survey { meters, max_kg, is_single_operator }
  Road { name, from, to, revisions: [Revision { serial: 0, since: 0, survey }] }
}

pub fn roads() -> List<Road> {
  [
    new_road("ridge", "camp", "fork", 1000),
    new_road("main", "fork", "highway", 2000),
    new_road("spur", "fork", "mill", 1000),
    new_road("creek", "camp", "ford", 4000, max_kg: 30_000),
    new_road("gorge", "ford", "highway", 4000, is_single_operator: true),
    new_road("link", "ford", "mill", 3000, max_kg: 30_000),
  ]
}

pub fn tracts() -> List<(Text, Tract)> {
  [
    ("north", Tract { soil: :clay, landing: "camp" }),
    ("south", Tract { soil: :gravel, landing: "mill" }),
  ]
}

pub fn forest_with(closures: [Closure]) -> Forest {
  var built = Forest()
  for id, added in roads() { built.add_road(id, added) }
  for (name, tract) in tracts() { built.add_tract(name, tract) }
  for added in closures { built.add_closure(added) }
  built
}

pub fn closed(
  place: Place,
  first: Day,
  last: Day,
  posted: Serial = 100,
  stops: Stops = :everything,
) -> Closure {
  Closure { place, reason: :wet, stops, first, last, season: none, posted }
}

// A trip from the tract north.
pub fn north(woods: Forest, truck: Kg, day: Int = 5) -> Trip {
  Trip { landing: woods.sites["north"].landing, truck, view: View.latest(day) }
}

// The parts of a small forest that a test generates.
pub type Spot = highway | a | b | c | d
pub type Tonnes = Int where 1 <= it <= 3
pub type Kilometers = Int where 1 <= it <= 4
pub data Drawn { from: Spot, to: Spot, length: Kilometers, limit: Tonnes }

pub fn drawn_forest(drawn: [Drawn], landing: Spot) -> Forest {
  var built = Forest()
  for id, it in drawn {
    built.add_road(id, new_road("r", it.from.name, it.to.name, it.length, it.limit))
  }

  built.add_tract("north", Tract { soil: :clay, landing: landing.name })
  built
}
