// A sale of one tract's timber.
import ./calendar { Day }
import ./closure { Work }
import ./land { Name }
import ./road { Kg, Serial }

// `last` is the last day as sold, before any extension. `truck` is the loaded weight that the sale
// promises a way out for. Whatever has a serial number up to `sold` was known at the sale.
pub data Contract {
  buyer: Text,
  tract: Name,
  truck: Kg,
  first: Day,
  last: Day,
  sold: Serial,
  closed_on: Day? = none,  // The office closed it out, and no later day belongs to it.
} where first <= last

pub fn Contract.is_closed_by(self, day: Day) -> Bool { @closed_on is some(closed) and closed < day }

pub fn Contract.is_exceeded_by(self, work: Work) -> Bool {
  work is :hauling(truck) and truck > @truck
}
