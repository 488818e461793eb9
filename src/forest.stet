// The roads, tracts and closures, arranged to answer what's open on a day.
import ./closure { Closure, Place, Work }
import ./land { Soil, Tract }
import ./road { Kg, Revision, Road, RoadId, View }

pub type Junction = Size

// The junction named "highway" stands for every public road, so a haul ends when it gets there.
pub const highway: Junction = 0

// A road and its closures.
pub data Link { from: Junction, to: Junction, revisions: List<Revision>, closures: List<Closure> }

pub fn Link.across(self, end: Junction) -> Junction {
  if @from == end { @to } else { @from }
}

// A tract and its own closures.
pub data Site { landing: Junction, soil: Soil, closures: List<Closure> }

pub type Forest {
  pub readonly links: List<Link> = [],               // by RoadId
  pub readonly roads_at: List<List<RoadId>> = [[]],  // by Junction
  pub readonly sites: Map<Text, Site> = Map(),
  pub readonly soil_closures: Map<Soil, List<Closure>> = Map(),
  pub readonly junctions: Map<Text, Junction> = Map.of_pairs([("highway", highway)]),
}
  // Two roads only meet if their ends have the same name.
  claim every name, at in @junctions {
    at < @roads_at.size and every other, other_at in @junctions { other == name or other_at != at }
  }

  claim @junctions.get("highway") == highway

pub fn Forest.new() -> Forest { Forest {} }

pub spec fn Forest.closures_at(self, place: Place) -> [Closure] {
  match place {
    :road(id) => if @links.get(id) is some(link) { link.closures } else { [] }
    :tract(name) => if @sites.get(name) is some(site) { site.closures } else { [] }
    :soil(soil) => @closures_of(soil)
  }
}

// It has this road, between these junctions and with these surveys, or else has no such road.
pub spec fn Forest.has_road(self, id: RoadId, row: Road?) -> Bool {
  recorded = row else return id >= @links.size
  @links.get(id) is some(link)
    and link.revisions == recorded.revisions
    and @junctions.get(recorded.from) == link.from
    and @junctions.get(recorded.to) == link.to
}

// It has this tract, on this soil and at this landing, or else has no such tract.
pub spec fn Forest.has_tract(self, name: Str, row: Tract?) -> Bool {
  recorded = row else return not @sites.has(name)
  @sites.get(name) is some(site)
    and site.soil == recorded.soil
    and @junctions.get(recorded.landing) == site.landing
}

pub spec fn Forest.keeps_junctions(self, earlier: Forest) -> Bool {
  every name: Text {
    if earlier.junctions.get(name) is some(at) { @junctions.get(name) == at }
  }
}

fn Forest.junction(edit self, name: Str) -> Junction {
  if @junctions.get(name) is some(known) { return known }
  added = @roads_at.size
  @junctions[name] = added
  @roads_at.push([])
  added
}

pub fn Forest.add_road(edit self, id: RoadId, added: Road) {
  require id == @links.size
  claim @links.size == id + 1 and @has_road(id, added) and @links[id].closures.is_empty()
  claim @links[..id] == old @links and identical(@sites, old @sites)
  claim identical(@soil_closures, old @soil_closures) and @keeps_junctions(old self)

  (from, to) = (@junction(added.from), @junction(added.to))
  @links.push(Link { from, to, revisions: added.revisions, closures: [] })
  @roads_at[from].push(id)
  @roads_at[to].push(id)
}

pub fn Forest.add_tract(edit self, name: Str, tract: Tract) {
  claim @has_tract(name, tract) and @sites[name].closures.is_empty()
  claim every other: Text {
    other == name or @sites.get(other) == (old @sites).get(other)
  }

  claim @links == old @links
  claim identical(@soil_closures, old @soil_closures) and @keeps_junctions(old self)

  landing = @junction(tract.landing)
  @sites[name] = Site { landing, soil: tract.soil, closures: [] }
}

// Its road or its tract has to be added first.
pub fn Forest.add_closure(edit self, added: Closure) {
  claim every place: Place {
    @closures_at(place)
      == if place == added.place {
        (old self).closures_at(place) + [added]
      } else {
        (old self).closures_at(place)
      }
  }

  claim every id: RoadId {
    every row: Road? { @has_road(id, row) == (old self).has_road(id, row) }
  }

  claim every name: Text {
    every row: Tract? { @has_tract(name, row) == (old self).has_tract(name, row) }
  }

  match added.place {
    :road(id) => @links[id].closures.push(added)
    :tract(name) => @sites[name].closures.push(added)
    :soil(soil) => @soil_closures.get_or_insert(soil, []).push(added)
  }
}

// Whether the road exists, and its weakest bridge can take this weight.
pub spec fn bears(revisions: [Revision], truck: Kg, view: View) -> Bool {
  road.current_survey(revisions, view) is some(survey) and truck <= (survey.max_kg else truck)
}

pub spec fn allow(closures: [Closure], work: Work, view: View) -> Bool {
  every it in closures { not it.bans(work, view) }
}

pub fn Forest.can_bear(self, id: RoadId, truck: Kg, view: View) -> Bool {
  claim result == (@links.get(id) is some(it) and bears(it.revisions, truck, view))

  link = @links.get(id) else return false
  survey = road.survey_in(link.revisions, view) else return false
  not (survey.max_kg is some(limit) and truck > limit)
}

// Whether the road exists, bears the truck and isn't closed to it.
pub fn Forest.admits(self, id: RoadId, truck: Kg, view: View) -> Bool {
  claim result
    == (@links.get(id) is some(it)
      and bears(it.revisions, truck, view)
      and allow(it.closures, :hauling(truck), view))

  @can_bear(id, truck, view)
    and not @links[id].closures.any(it => it.forbids(:hauling(truck), view))
}

pub fn Forest.is_single_operator(self, id: RoadId, view: View) -> Bool {
  claim result
    == (@links.get(id) is some(it)
      and road.current_survey(it.revisions, view) is some(survey)
      and survey.is_single_operator)

  link = @links.get(id) else return false
  road.survey_in(link.revisions, view)?.is_single_operator == true
}

pub fn Forest.meters(self, id: RoadId, view: View) -> road.Meters {
  road.survey_in(@links[id].revisions, view)?.meters else panic("the road exists on that day")
}

pub spec fn Forest.closures_of(self, soil: Soil) -> [Closure] {
  if @soil_closures.get(soil) is some(found) { found } else { [] }
}

// Whether neither the tract nor its soil is closed to this work.
pub fn Forest.is_open(self, site: Site, work: Work, view: View) -> Bool {
  claim result == (allow(site.closures, work, view) and allow(@closures_of(site.soil), work, view))

  if site.closures.any(it => it.forbids(work, view)) { return false }
  on_soil = @soil_closures.get(site.soil) else return true
  not on_soil.any(it => it.forbids(work, view))
}
