// Counts the days that the forest has taken from a contract, and those that its extension passes
// over.
//
// Nothing here is stored. The days are counted afresh from the closures, roads and bookings, whose
// past never changes, so no count can be out of date or be added to twice.
part proofs/extension

import ./calendar { Day }
import ./closure { Work }
import ./contract { Contract }
import ./forest { Forest, Site }
import ./road { Kg, View }
import ./route_finder { Finder }
import ./routing { Trip }

// What became of a day's booked hauling.
pub type Haul = goes_ahead | suspended(Kg)

// A contract's work on one day. `cuts` is whether it has cutting that goes ahead.
pub data Booked { haul: Haul?, cuts: Bool }

pub data Bookings { hauls: Map<Day, Haul> = Map(), cut_days: Set<Day> = Set() }

pub fn Bookings.on(self, day: Day) -> Booked {
  Booked { haul: @hauls.get(day), cuts: @cut_days.has(day) }
}

// All that a contract's extension depends on, besides its bookings.
pub data Facts { woods: read Forest, sale: read Contract, site: read Site }

// Whether the work could be done by an operator who had the roads to themselves.
pub spec fn is_possible(facts: Facts, work: Work, view: View) -> Bool {
  facts.woods.is_open(facts.site, work, view) and match work {
    :cutting => true
    :hauling(truck) =>
      routing.has_way_out(facts.woods, Trip { landing: facts.site.landing, truck, view })
  }
}

spec fn was_promised(facts: Facts, work: Work, day: Day) -> Bool {
  is_possible(facts, work, View { day, known: facts.sale.sold })
}

spec fn is_taken_away(facts: Facts, work: Work, day: Day) -> Bool {
  was_promised(facts, work, day) and not is_possible(facts, work, View.latest(day))
}

// A day is lost if it can't be used for cutting, or for hauling, although it could have been as the
// forest was known at the sale. Hauling isn't lost if the buyer hauls anyway, with a lighter truck.
pub spec fn is_lost(facts: Facts, day: Day, haul: Haul?) -> Bool {
  is_taken_away(facts, :cutting, day) or match haul {
    some(:goes_ahead) => false
    some(:suspended(truck)) => was_promised(facts, :hauling(truck), day)
      or is_taken_away(facts, :hauling(facts.sale.truck), day)
    none => is_taken_away(facts, :hauling(facts.sale.truck), day)
  }
}

// Some of the day's booked work goes ahead, or else both kinds of work are possible.
pub spec fn is_workable(facts: Facts, day: Day, booked: Booked) -> Bool {
  booked.cuts
    or booked.haul is some(:goes_ahead)
    or (is_possible(facts, :cutting, View.latest(day))
      and is_possible(facts, :hauling(facts.sale.truck), View.latest(day)))
}

// An extension in working days passes over each of its days that's neither lost nor workable.
pub spec fn is_passed_over(facts: Facts, day: Day, booked: Booked) -> Bool {
  facts.sale.extension_in is :working_days
    and facts.sale.last < day
    and not is_lost(facts, day, booked.haul)
    and not is_workable(facts, day, booked)
}

fn can_do(facts: Facts, work: Work, view: View, edit finder: Finder) -> Bool {
  claim result == is_possible(facts, work, view)

  if not facts.woods.is_open(facts.site, work, view) { return false }
  :hauling(truck) = work else return true
  finder.can_get_out(facts.woods, Trip { landing: facts.site.landing, truck, view })
}

fn could_do_at_sale(facts: Facts, work: Work, day: Day, edit finder: Finder) -> Bool {
  claim result == was_promised(facts, work, day)

  can_do(facts, work, View { day, known: facts.sale.sold }, edit finder)
}

// What has become of one kind of work on a day. `never_promised` work is impossible, and was so at
// the sale too.
type Prospect = possible | lost(Work) | never_promised

fn prospect_of(facts: Facts, work: Work, day: Day, edit finder: Finder) -> Prospect {
  claim (result is :possible) == is_possible(facts, work, View.latest(day))
  claim (result is :lost(_)) == is_taken_away(facts, work, day)

  if can_do(facts, work, View.latest(day), edit finder) { return :possible }
  if could_do_at_sale(facts, work, day, edit finder) { :lost(work) } else { :never_promised }
}

// Hauling is with the booked truck if its haul goes ahead or earns the day, and otherwise with the
// contract's.
fn prospect_of_hauling(facts: Facts, day: Day, haul: Haul?, edit finder: Finder) -> Prospect {
  claim is_lost(facts, day, haul) == (result is :lost(_) or is_taken_away(facts, :cutting, day))
  claim result is :lost(_)
    or (result is :possible)
      == (haul is some(:goes_ahead)
        or is_possible(facts, :hauling(facts.sale.truck), View.latest(day)))

  if haul is some(:goes_ahead) { return :possible }
  if haul is some(:suspended(truck))
      and could_do_at_sale(facts, :hauling(truck), day, edit finder) {
    return :lost(:hauling(truck))
  }

  prospect_of(facts, :hauling(facts.sale.truck), day, edit finder)
}

type Fate = lost | passed_over | used

// This runs for each day of each term, so it asks no question twice, and stops at the first loss.
fn fate_of(facts: Facts, day: Day, booked: Booked, edit finder: Finder) -> Fate {
  claim (result is :lost) == is_lost(facts, day, booked.haul)
  claim (result is :passed_over) == is_passed_over(facts, day, booked)

  cutting = prospect_of(facts, :cutting, day, edit finder)
  if cutting is :lost(_) { return :lost }
  hauling = prospect_of_hauling(facts, day, booked.haul, edit finder)
  if hauling is :lost(_) { return :lost }

  if facts.sale.extension_in is :calendar_days or day <= facts.sale.last { return :used }
  is_worked = booked.cuts or booked.haul is some(:goes_ahead)
  if is_worked or (cutting is :possible and hauling is :possible) { :used } else { :passed_over }
}

// Cutting comes first, here and in `impossible_work`.
pub fn lost_work(facts: Facts, day: Day, haul: Haul?, edit finder: Finder) -> List<Work> {
  claim result.is_empty() == not is_lost(facts, day, haul)

  var lost = List<Work>()
  if prospect_of(facts, :cutting, day, edit finder) is :lost(work) { lost.push(work) }
  if prospect_of_hauling(facts, day, haul, edit finder) is :lost(work) { lost.push(work) }
  lost
}

pub fn impossible_work(facts: Facts, day: Day, edit finder: Finder) -> List<Work> {
  [Work.cutting, Work.hauling(facts.sale.truck)].filter(work => {
    not can_do(facts, work, View.latest(day), edit finder)
  })
}

pub spec fn is_rising(days: [Day]) -> Bool {
  every i, day in days {
    every earlier in days[..i] { earlier < day }
  }
}

// A contract's lost and passed-over days before `next`.
pub type Ledger {
  pub readonly next: Day,
  pub readonly lost: List<Day> = [],
  pub readonly passed_over: List<Day> = [],
}
  // No day is credited twice.
  claim is_rising(@lost) and every day in @lost { day < @next }
  claim is_rising(@passed_over) and every day in @passed_over { day < @next }

pub fn Ledger.new(sale: Contract) -> Ledger { Ledger { next: sale.first } }

pub fn Ledger.deadline(self, sale: Contract) -> Int { sale.last + @lost.size + @passed_over.size }

// Whether `next` is one of the contract's days. That depends only on the days before it.
pub fn Ledger.is_running(self, sale: Contract) -> Bool {
  @next <= @deadline(sale) and not sale.is_closed_by(@next)
}

// Counts the day `next`. A day of the extension can be lost like any other.
pub fn Ledger.count_day(edit self, facts: Facts, booked: Booked, edit finder: Finder) {
  claim @next == old @next + 1
  claim @lost
    == if is_lost(facts, old @next, booked.haul) { old @lost + [old @next] } else { old @lost }
  claim @passed_over
    == if is_passed_over(facts, old @next, booked) {
      old @passed_over + [old @next]
    } else {
      old @passed_over
    }

  day = @next
  @next += 1
  match fate_of(facts, day, booked, edit finder) {
    :lost => @lost.push(day)
    :passed_over => @passed_over.push(day)
    :used => {}
  }
}

// The deadline is the contract's last day, plus one for each day that's lost or passed over.
pub data Extension { lost: List<Day>, passed_over: List<Day>, deadline: Day }

pub fn of(facts: Facts, bookings: Bookings) -> Extension {
  claim result.deadline == facts.sale.last + result.lost.size + result.passed_over.size
  claim is_rising(result.lost) and is_rising(result.passed_over)

  claim every day: Day {
    result.lost.has(day)
      == (facts.sale.first <= day <= result.deadline
        and not facts.sale.is_closed_by(day)
        and is_lost(facts, day, bookings.on(day).haul))
  }

  claim every day: Day {
    result.passed_over.has(day)
      == (facts.sale.first <= day <= result.deadline
        and not facts.sale.is_closed_by(day)
        and is_passed_over(facts, day, bookings.on(day)))
  }

  // A day can't earn its own place in the term, as one just after the deadline otherwise could.
  claim not result.lost.has(result.deadline) and not result.passed_over.has(result.deadline)

  claim result.deadline < calendar.last_day or facts.sale.is_closed_by(calendar.last_day)

  var ledger = Ledger(facts.sale), finder = Finder()
  while ledger.is_running(facts.sale) {
    if ledger.next == calendar.last_day {
      panic("every closure ends, and an open contract has a way out")
    }

    ledger.count_day(facts, bookings.on(ledger.next), edit finder)
  }

  Extension {
    lost: ledger.lost,
    passed_over: ledger.passed_over,
    deadline: ledger.deadline(facts.sale),
  }
}
