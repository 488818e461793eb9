// Lemmas about the days that earn nothing.
part of extension

import /src/closure { Closure }
import /src/forest { Link }
import /src/road { RoadId }

// One of these closures was posted after the sale, and stops this work on this day.
spec fn has_later_ban(closures: [Closure], sale: Contract, work: Work, day: Day) -> Bool {
  any it in closures { it.posted > sale.sold and it.bans(work, View.latest(day)) }
}

spec fn is_shut_later(facts: Facts, work: Work, day: Day) -> Bool {
  has_later_ban(facts.site.closures, facts.sale, work, day)
    or has_later_ban(facts.woods.closures_of(facts.site.soil), facts.sale, work, day)
}

// A closure or a survey from after the sale keeps the contract's truck off this road on this day.
spec fn is_cut_later(link: Link, sale: Contract, day: Day) -> Bool {
  has_later_ban(link.closures, sale, :hauling(sale.truck), day) or any it in link.revisions {
    it.serial > sale.sold
      and it.since <= day
      and not (it.survey is some(survey) and sale.truck <= (survey.max_kg else sale.truck))
  }
}

// The truck had a way out as the forest was known at the sale, and each such way has since been
// cut.
spec fn is_cut_off_later(facts: Facts, day: Day) -> Bool {
  trip = Trip {
    landing: facts.site.landing,
    truck: facts.sale.truck,
    view: View { day, known: facts.sale.sold },
  }

  routing.has_way_out(facts.woods, trip) and every route: [RoadId] {
    if routing.leads_out(facts.woods, route, trip) {
      any id in route {
        facts.woods.links.get(id) is some(link) and is_cut_later(link, facts.sale, day)
      }
    }
  }
}

// Unless its haul is suspended, a day is only lost if what was recorded after the sale is enough to
// stop the work. That holds whatever was known, whatever has been lifted, and whatever else closes.
pub proof fn known_closures_earn_nothing(facts: Facts, day: Day, haul: Haul?) {
  require is_lost(facts, day, haul) and haul is not some(:suspended(_))
  claim is_shut_later(facts, :cutting, day)
    or is_shut_later(facts, :hauling(facts.sale.truck), day)
    or is_cut_off_later(facts, day)

  // A road that has stopped admitting the truck has a later closure or survey.
  at_sale = View { day, known: facts.sale.sold }
  prove every id: RoadId {
    if facts.woods.admits(id, facts.sale.truck, at_sale)
        and not facts.woods.admits(id, facts.sale.truck, View.latest(day)) {
      is_cut_later(facts.woods.links[id], facts.sale, day)
    }
  }
}

// Even a suspended haul earns nothing if it was already impossible at the sale.
pub proof fn a_haul_sold_as_blocked_earns_nothing(facts: Facts, day: Day, truck: Kg) {
  require not was_promised(facts, :hauling(min(truck, facts.sale.truck)), day)
  claim is_lost(facts, day, :suspended(truck)) == is_taken_away(facts, :cutting, day)
}

// The state owes nothing for a day that was closed to all work at the sale, whatever else closes.
pub proof fn a_day_sold_as_closed_earns_nothing(
  facts: Facts,
  day: Day,
  haul: Haul?,
  known: Closure,
) {
  require facts.site.closures.has(known)
    or (facts.woods.soil_closures.get(facts.site.soil) is some(on_soil) and on_soil.has(known))
  require known.stops is :everything
    and known.forbids(:cutting, View { day, known: facts.sale.sold })
  claim not is_lost(facts, day, haul)
}
