// A forest road, with each survey that it has ever had. Nothing is overwritten, because extensions
// are worked out from the roads as they were on each day, and as they were known at each sale.
import ./calendar { Day }
import ./land { Name }

// Roads are numbered from 0 as they're recorded, and never removed.
pub type RoadId = Size

pub type Kg = Int where 1 <= it <= 1_000_000
pub type Meters = Int where 1 <= it <= 1_000_000

// Numbers everything that's recorded, in order, so that no two things happen at the same time.
pub type Serial = Int

// The forest on `day`, going by what had been recorded up to serial number `known`, and by any
// later lift that amends sales.
pub data View { day: Day, known: Serial }

// The forest on `day`, going by everything that has been recorded.
pub fn View.latest(day: Day) -> View {
  claim result.day == day and every serial: Serial { serial <= result.known }

  View { day, known: Int.max_value() }
}

// `max_kg` is the limit of the road's weakest bridge, if it has one.
pub data Survey { meters: Meters, max_kg: Kg?, is_single_operator: Bool }

// A revision with no survey retires the road.
pub data Revision { serial: Serial, since: Day, survey: Survey? }

// A road can be driven both ways.
pub data Road { name: Name, from: Name, to: Name, revisions: List<Revision> }

// Whether the view knows of the revision, and it had taken effect by the view's day.
pub spec fn Revision.is_seen_in(self, view: View) -> Bool {
  not (view.known < @serial or view.day < @since)
}

// Each revision that the view sees replaces those before it.
pub spec fn current_survey(revisions: [Revision], view: View) -> Survey? {
  newest = revisions.last() else return none
  if newest.is_seen_in(view) { return newest.survey }
  current_survey(revisions[..revisions.size - 1], view)
}

// Returns none if the road hadn't been recorded yet, or had been retired.
pub fn survey_in(revisions: [Revision], view: View) -> Survey? {
  claim result == current_survey(revisions, view)

  revisions.last_where(it => it.serial <= view.known and it.since <= view.day)?.survey
}

pub fn Road.last_survey(self) -> Survey? { @revisions.last()?.survey }
