// Says what took each of a contract's lost and passed-over days.
import graph
import json { Json }
import ./calendar { Day }
import ./closure { Closure, Work, WorkKind }
import ./contract { Contract }
import ./extension { Facts }
import ./forest { Forest, highway }
import ./road { Kg, View }
import ./route_finder { Finder }
import ./routing { Trip }
import ./state { State }
import ./terms

pub type Kind = lost | passed_over
pub Kind is Json

// How one day reads. `closures` has positions in the statement's own list.
pub data Reading { kind: Kind, stopped: List<WorkKind>, road_taken: Bool, closures: List<Size> }

// Consecutive days that read the same.
pub data Entry { first: Day, last: Day, reading: Reading }

pub fn Entry.days(self) -> Int { @last - @first + 1 }

// `closures` has each one that an entry could name, with its id, in the order that they were
// posted.
pub data Statement { closures: List<(Text, Closure)>, entries: List<Entry> }

// Each entry begins after those before it have ended, so no day is in two.
spec fn are_in_order(entries: [Entry]) -> Bool {
  every i, entry in entries {
    entry.first <= entry.last and every earlier in entries[..i] { earlier.last < entry.first }
  }
}

spec fn total_days(entries: [Entry]) -> Int { entries.sum(entry => entry.last - entry.first + 1) }

// A lost day only names closures from after the sale.
spec fn is_fair(reading: Reading, closures: [(Text, Closure)], sale: Contract) -> Bool {
  reading.kind is :passed_over
    or every at in reading.closures { closures.get(at) is some((_, it)) and it.posted > sale.sold }
}

spec fn kind_on(saved: State, woods: Forest, id: Str, sale: Contract, day: Day) -> Kind? {
  if not terms.is_in_term(saved, woods, id, sale, day) { return none }
  if terms.is_lost(saved, woods, id, sale, day) { return :lost }
  if terms.is_passed_over(saved, woods, id, sale, day) { :passed_over } else { none }
}

pub fn of(saved: State, woods: Forest, id: Str, sale: Contract) -> Statement {
  proved require saved.is_shown_by(woods, sale.first)
  claim total_days(result.entries)
    == terms.extension_of(saved, woods, id, sale).deadline - sale.last
  claim are_in_order(result.entries)
  claim every entry in result.entries { is_fair(entry.reading, result.closures, sale) }
  claim every entry in result.entries {
    every day: Day {
      if entry.first <= day <= entry.last {
        kind_on(saved, woods, id, sale, day) == entry.reading.kind
      }
    }
  }

  granted = terms.extension_of(saved, woods, id, sale)
  facts = Facts { woods, sale, site: woods.sites[sale.tract] }
  closures =
    saved.closures.all_by(it => it.last).from(sale.first).to_list().sorted_by(it => it.1.posted)
  var entries = List<Entry>(), routes = Routes(woods), finder = Finder()
  days = (granted.lost + granted.passed_over).sorted()
  prove extension.is_rising(days)  // No day is both lost and passed over.
  lost = Set.of(granted.lost)
  for done, day in days {
    invariant total_days(entries) == done and are_in_order(entries)
    invariant every entry in entries { done > 0 and entry.last <= days[done - 1] }
    invariant every entry in entries { is_fair(entry.reading, closures, sale) }
    invariant every entry in entries {
      every listed: Day {
        if entry.first <= listed <= entry.last {
          kind_on(saved, woods, id, sale, listed) == entry.reading.kind
        }
      }
    }

    kind: Kind = if lost.has(day) { :lost } else { :passed_over }
    reading = read_day(saved, facts, id, closures, day, kind, edit routes, edit finder)
    add_day(edit entries, day, reading)
  }

  Statement { closures, entries }
}

fn add_day(edit entries: List<Entry>, day: Day, take reading: Reading) {
  proved require are_in_order(entries) and every entry in entries { entry.last < day }
  claim are_in_order(entries) and every entry in entries { entry.last <= day }
  claim total_days(entries) == total_days(old entries) + 1
  claim every at, entry in entries {
    if (old entries).get(at) is some(was) {
      entry == was
        or (entry == Entry { ..was, last: day } and was.last + 1 == day and was.reading == reading)
    } else {
      entry == Entry { first: day, last: day, reading }
    }
  }

  if entries.last() is some(previous) and previous.last + 1 == day and previous.reading == reading {
    entries[entries.size - 1].last = day
  } else {
    entries.push(Entry { first: day, last: day, reading })
  }
}

// Says what took a day, given the kind that the extension found it to be.
fn read_day(
  saved: State,
  facts: Facts,
  id: Str,
  closures: [(Text, Closure)],
  day: Day,
  kind: Kind,
  edit routes: Routes,
  edit finder: Finder,
) -> Reading {
  claim result.kind == kind and is_fair(result, closures, facts.sale)

  haul = terms.read_booked(saved, id, day).haul
  stopped = match kind {
    :lost => extension.lost_work(facts, day, haul, edit finder)
    :passed_over => extension.impossible_work(facts, day, edit finder)
  }

  if stopped.last() is some(:hauling(truck)) { routes.update(facts, truck, day) }

  var named = List<Size>()
  for at, (_, it) in closures {
    if kind is :lost and it.posted <= facts.sale.sold { continue }
    if stopped.any(work => is_in_the_way(it, facts, routes, work, day)) { named.push(at) }
  }

  road_taken = kind is :lost
    and haul is some(:suspended(truck))
    and stopped.has(:hauling(truck))
    and saved.jobs.read((id, day, "hauling"), row => row.status is :suspended(:road_taken)) == true
  Reading { kind, stopped: stopped.map(work => work.kind()), road_taken, closures: named }
}

fn is_in_the_way(it: Closure, facts: Facts, routes: Routes, work: Work, day: Day) -> Bool {
  it.forbids(work, View.latest(day)) and match it.place {
    :tract(name) => name == facts.sale.tract
    :soil(soil) => soil == facts.site.soil
    :road(id) => work is :hauling(_) and routes.has_road[id]
  }
}

// The roads of one truck's routes. Only a survey changes those, so most days need no search.
type Routes {
  survey_days: List<Day>,
  found_for: (Kg, Int)? = none,  // the truck, and how many surveys had taken effect
  has_road: List<Bool> = [],     // by RoadId
}

fn Routes.new(woods: Forest) -> Routes {
  Routes { survey_days: woods.links.flat_map(link => link.revisions.map(it => it.since)).sorted() }
}

fn Routes.update(edit self, facts: Facts, truck: Kg, day: Day) {
  wanted = (truck, @survey_days.partition_point(since => since <= day))
  if @found_for == wanted { return }
  trip = Trip { landing: facts.site.landing, truck, view: View.latest(day) }
  @has_road = roads_on_routes(facts.woods, trip)
  @found_for = wanted
}

// Returns, by RoadId, whether each road is on any of the truck's routes, open or not. Such a route
// bears the truck, and passes no junction twice.
//
// A road is on one exactly if it has a way back to the landing and a way on to the highway that
// don't meet. So join both of those to a new source, and give each road a node at its middle. The
// road is on a route if nothing but the source is on every way to its middle.
fn roads_on_routes(woods: Forest, trip: Trip) -> List<Bool> {
  claim result.size == woods.links.size

  source = woods.roads_at.size
  var edges: List<(Int, Int)> = [(source, trip.landing), (source, highway)]
  for id, link in woods.links {
    if not woods.can_bear(id, trip.truck, trip.view) { continue }
    middle = source + 1 + id
    for end in [link.from, link.to] { edges.extend([(end, middle), (middle, end)]) }
  }

  ways = graph.Graph.from_edges(source + 1 + woods.links.size, edges)
    else panic("each road joins two of the forest's junctions")
  dominators = ways.dominators(source)
  List.filled_by(woods.links.size, id => dominators.immediate_dominator(source + 1 + id) == source)
}
