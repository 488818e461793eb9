// What a route is, and whether a truck can drive one. To find one, see route_finder.stet.
import ./forest { Forest, Junction, highway }
import ./road { Kg, RoadId, View }

// The roads from a landing to the highway, in the order that they're driven.
pub type Route = List<RoadId>

pub data Trip { landing: Junction, truck: Kg, view: View }

// Whether each road starts where the one before it ends, and the last ends at the highway.
pub spec fn connects(woods: Forest, route: [RoadId], from: Junction) -> Bool {
  id = route.first() else return from == highway
  link = woods.links.get(id) else return false
  (link.from == from or link.to == from)
    and connects(woods, route[1..], if link.from == from { link.to } else { link.from })
}

// Whether the truck can drive this route all the way out.
pub spec fn leads_out(woods: Forest, route: [RoadId], trip: Trip) -> Bool {
  connects(woods, route, trip.landing)
    and every id in route { woods.admits(id, trip.truck, trip.view) }
}

// Whether the truck could get out if it had the roads to itself.
pub spec fn has_way_out(woods: Forest, trip: Trip) -> Bool {
  any route: [RoadId] { leads_out(woods, route, trip) }
}

pub fn is_way_out(woods: Forest, route: [RoadId], trip: Trip) -> Bool {
  claim result == leads_out(woods, route, trip)

  if not route.all(id => woods.admits(id, trip.truck, trip.view)) { return false }
  var at = trip.landing
  for driven, id in route {
    invariant connects(woods, route, trip.landing) == connects(woods, route[driven..], at)

    link = woods.links[id]
    if link.from != at and link.to != at { return false }
    at = if link.from == at { link.to } else { link.from }
  }

  at == highway
}

// The single-operator roads that buyers hold on one day.
pub type Holds = Map<RoadId, Text>

// The roads that one buyer has to keep off, because others hold them.
pub data Traffic { holds: read Holds, buyer: Str }

pub fn Traffic.bars(self, id: RoadId) -> Bool {
  @holds.get(id) is some(holder) and holder != @buyer
}

pub spec fn can_drive(woods: Forest, route: [RoadId], trip: Trip, traffic: Traffic) -> Bool {
  leads_out(woods, route, trip) and every id in route { not traffic.bars(id) }
}

pub fn is_drivable(woods: Forest, route: [RoadId], trip: Trip, traffic: Traffic) -> Bool {
  claim result == can_drive(woods, route, trip, traffic)

  route.all(id => not traffic.bars(id)) and is_way_out(woods, route, trip)
}
