// A sale of one tract's timber.
import json { Json }
import ./calendar { Day }
import ./closure { Work }
import ./land { Name }
import ./road { Kg, Serial }

// How lost days are given back. Working days pass over any day that can't be worked.
pub type ExtensionIn = working_days | calendar_days
pub ExtensionIn is Json

// `last` is the last day as sold, before any extension. `truck` is the loaded weight that the sale
// promises a way out for. Whatever has a serial number up to `sold` was known at the sale,
// unless a lift has amended that.
pub data Contract {
  buyer: Text,
  tract: Name,
  truck: Kg,
  first: Day,
  last: Day,
  sold: Serial,
  closed_on: Day? = none,  // The office closed it out, and no later day belongs to it.
  extension_in: ExtensionIn = :calendar_days,  // as for those that earlier releases saved
} where first <= last

pub fn Contract.is_closed_by(self, day: Day) -> Bool { @closed_on is some(closed) and closed < day }

pub fn Contract.is_exceeded_by(self, work: Work) -> Bool {
  work is :hauling(truck) and truck > @truck
}
