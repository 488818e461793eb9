// Who may do what. Handlers don't test the caller themselves.
import error
import json { Json }
import server/saved_state { Tx }
import server/verbs
import ./closure { Closure }

// A higher rank may do all that a lower one may. Everyone joins as a buyer.
pub table Role | rank: Int {
  buyer        | 0
  forester     | 1
  office       | 2
  admin        | 3
}

pub Role is Json

pub type Forester = verbs.HasRole<Text, 1>
pub type Office = verbs.HasRole<Text, 2>

// Foresters post and lift the closures of wet roads. All the others are the office's.
pub fn may_manage(rank: Int, managed: Closure) -> Bool {
  is_wet_road = managed.place is :road(_) and managed.reason is :wet
  rank >= if is_wet_road { Role.forester.rank } else { Role.office.rank }
}

pub fn permit_closure(tx: Tx, managed: Closure) {
  if not may_manage(tx.role, managed) {
    fail error.forbidden("foresters only close wet roads", code: "office_only")
  }
}
