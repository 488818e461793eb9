// Each request loads a forest of its own, from whichever day it needs. This shows that they agree.
part of terms

proof fn same_connections(
  saved: State,
  a: Forest,
  b: Forest,
  since: Day,
  route: [RoadId],
  from: Text,
) {
  require saved.is_shown_by(a, since) and saved.is_shown_by(b, since)
  claim if a.junctions.get(from) is some(in_a) and b.junctions.get(from) is some(in_b) {
    routing.connects(a, route, in_a) == routing.connects(b, route, in_b)
  }

  decreases route.size

  if route.first() is some(id) and saved.roads.row(id) is some(row) {
    next = if row.from == from { row.to } else { row.from }
    same_connections(saved, a, b, since, route[1..], next)
  }
}

proof fn same_closures(saved: State, a: Forest, b: Forest, place: Place, work: Work, view: View) {
  require saved.is_shown_by(a, view.day) and saved.is_shown_by(b, view.day)
  claim forest.allow(a.closures_at(place), work, view)
    == forest.allow(b.closures_at(place), work, view)
}

proof fn same_work(saved: State, a: Forest, b: Forest, sale: Contract, work: Work, view: View) {
  require saved.is_shown_by(a, view.day) and saved.is_shown_by(b, view.day)
  claim if a.sites.get(sale.tract) is some(in_a) and b.sites.get(sale.tract) is some(in_b) {
    extension.is_possible(Facts { woods: a, sale, site: in_a }, work, view)
      == extension.is_possible(Facts { woods: b, sale, site: in_b }, work, view)
  }

  prove a.has_tract(sale.tract, saved.tracts.row(sale.tract))
    and b.has_tract(sale.tract, saved.tracts.row(sale.tract))

  if saved.tracts.row(sale.tract) is some(tract) {
    same_closures(saved, a, b, :tract(sale.tract), work, view)
    same_closures(saved, a, b, :soil(tract.soil), work, view)
    if work is :hauling(truck) {
      prove every id: RoadId { a.admits(id, truck, view) == b.admits(id, truck, view) } by {
        prove a.has_road(id, saved.roads.row(id)) and b.has_road(id, saved.roads.row(id))
        same_closures(saved, a, b, :road(id), work, view)
      }

      prove every route: [RoadId] {
        routing.leads_out(a, route, Trip { landing: a.sites[sale.tract].landing, truck, view })
          == routing.leads_out(b, route, Trip { landing: b.sites[sale.tract].landing, truck, view })
      } by {
        same_connections(saved, a, b, view.day, route, tract.landing)
      }
    }
  }
}

proof fn same_loss(saved: State, a: Forest, b: Forest, id: Str, sale: Contract, day: Day) {
  require saved.is_shown_by(a, day) and saved.is_shown_by(b, day)
  claim is_lost(saved, a, id, sale, day) == is_lost(saved, b, id, sale, day)
  claim is_passed_over(saved, a, id, sale, day) == is_passed_over(saved, b, id, sale, day)

  same_work(saved, a, b, sale, :cutting, View.latest(day))
  same_work(saved, a, b, sale, :cutting, View { day, known: sale.sold })
  same_work(saved, a, b, sale, :hauling(sale.truck), View.latest(day))
  same_work(saved, a, b, sale, :hauling(sale.truck), View { day, known: sale.sold })
  if haul_on(saved, id, day) is some(:suspended(truck)) {
    same_work(saved, a, b, sale, :hauling(truck), View { day, known: sale.sold })
  }
}

// A contract's term depends on the tables alone, and not on which request loaded the forest.
pub proof fn every_request_sees_the_same_term(
  saved: State,
  a: Forest,
  b: Forest,
  id: Str,
  sale: Contract,
  day: Day,
) {
  require saved.is_shown_by(a, sale.first) and saved.is_shown_by(b, sale.first)
  claim days_had(saved, a, id, sale, day) == days_had(saved, b, id, sale, day)
  claim is_in_term(saved, a, id, sale, day) == is_in_term(saved, b, id, sale, day)
  decreases max(day - sale.first, 0)

  if day > sale.first {
    every_request_sees_the_same_term(saved, a, b, id, sale, day - 1)
    same_loss(saved, a, b, id, sale, day - 1)
  }
}
