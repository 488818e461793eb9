// A closure of a road, a tract or every tract on one soil.
import json { Json }
import time { Date }
import ./calendar { Day }
import ./land { Name, Soil }
import ./road { Kg, RoadId, Serial, View }
import ./season { Season }

// Hauling is with a truck of this loaded weight.
pub type Work = cutting | hauling(Kg)

pub type WorkKind = cutting | hauling
pub WorkKind is Json

pub fn Work.kind(self) -> WorkKind {
  if self is :cutting { :cutting } else { :hauling }
}

pub type Place = road(RoadId) | tract(Name) | soil(Soil)

pub type Reason = wet | wildlife | soil | repairs
pub Reason is Json

pub type Stops = everything | cutting | hauling | trucks_over(Kg)
pub Stops is Json

fn Stops.includes(self, work: Work) -> Bool {
  match self {
    :everything => true
    :cutting => work is :cutting
    :hauling => work is :hauling(_)
    :trucks_over(limit) => work is :hauling(truck) and truck > limit
  }
}

// The closure no longer applies on `from`, or after it. If the lift `amends_sales`, even the sales
// before it count as having known of it. That's stored, and not worked out, so that the lifts that
// earlier releases saved move no deadline.
pub data Lift { serial: Serial, from: Day, amends_sales: Bool = false }

// A closure applies from `first` through `last`, and if it has a season, only in that season. It's
// never edited, except to add a lift, so that we can tell what was known at each sale.
pub data Closure {
  place: Place,
  reason: Reason,
  stops: Stops,
  first: Day,
  last: Day,
  season: Season?,
  posted: Serial,
  lifts: List<Lift> = [],
}

// Whether the closure covers the view's day, going by just what the view knows.
pub spec fn Closure.is_in_force(self, view: View) -> Bool {
  if view.known < @posted or view.day < @first or @last < view.day { return false }
  if @season is some(yearly) and not yearly.spans(Date.from_day_number(view.day)) { return false }
  every lift in @lifts {
    (view.known < lift.serial and not lift.amends_sales) or view.day < lift.from
  }
}

spec fn Stops.spares(self, work: Work) -> Bool {
  match work {
    :cutting => self is :hauling | :trucks_over(_)
    :hauling(truck) => self is :cutting or (self is :trucks_over(limit) and truck <= limit)
  }
}

// What `forbids` has to answer. Claims use this, so that they don't share a slip with the code.
pub spec fn Closure.bans(self, work: Work, view: View) -> Bool {
  @is_in_force(view) and not @stops.spares(work)
}

pub fn Closure.forbids(self, work: Work, view: View) -> Bool {
  claim result == @bans(work, view)

  @first <= view.day <= @last
    and @posted <= view.known
    and @stops.includes(work)
    and not @lifts.any(
      lift => (lift.amends_sales or lift.serial <= view.known) and lift.from <= view.day
    )
    and (@season is none or @season?.has(view.day) == true)
}

// Ends the closure before `from`.
pub fn Closure.lift(edit self, serial: Serial, from: Day) {
  // From that day on, a wet closure with no season is gone for every sale, whenever that was made.
  // Any other closure is only gone for later sales. Earlier days stay as they were.
  claim every view: View {
    @is_in_force(view)
      == ((old self).is_in_force(view)
        and (view.day < from
          or (view.known < serial and (@reason is not :wet or @season is not none))))
  }

  @lifts.push(Lift { serial, from, amends_sales: @reason is :wet and @season is none })
}

pub fn Closure.lifted_from(self) -> Day? { @lifts.map(lift => lift.from).min() }
