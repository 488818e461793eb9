// Who may do what. Handlers don't test the caller themselves.
import error
import json { Json }
import settings
import server/http { SignedIn, Staff }
import server/members { Members, Permission }
import server/saved_state { Tx }
import server/store
import server/verbs
import ./closure { Closure }
import ./contract { Contract }
import ./state { State }

// A higher rank may do all that a lower one may. Everyone joins as a buyer.
pub table Role | rank: Int {
  buyer        | 0
  forester     | 1
  office       | 2
  admin        | 3
}

pub Role is Json

pub type Forester = verbs.HasRole<Text, 1>
pub type Office = verbs.HasRole<Text, 2>

// The admin whom ADMIN_NAME named as the server started, if it named one.
pub type NamedAdmin { id: Text? }

pub fn NamedAdmin.from_settings(people: Members) -> NamedAdmin {
  name = settings.text("ADMIN_NAME") else return NamedAdmin { id: none }
  NamedAdmin {
    id: if people.by_name(name) is some(it) and it.role == Role.admin.rank { it.id } else { none },
  }
}

// The named admin may set anyone else's role, and other admins only those below their own. So
// nobody can lower the named admin, and there's always an admin left.
pub fn permission_to_appoint(admin: Staff<Text>, member_id: Str) -> Permission {
  is_named = settings.Given<NamedAdmin>.get().id == admin.id
  if is_named and member_id != admin.id {
    members.allowed_by_app()
  } else {
    members.as_staff(admin)
  }
}

// Foresters post and lift the closures of wet roads. All the others are the office's.
pub fn may_manage(rank: Int, managed: Closure) -> Bool {
  is_wet_road = managed.place is :road(_) and managed.reason is :wet
  rank >= if is_wet_road { Role.forester.rank } else { Role.office.rank }
}

pub fn permit_closure(tx: Tx, managed: Closure) {
  if not may_manage(tx.role, managed) {
    fail error.forbidden("foresters only close wet roads", code: "office_only")
  }
}

fn is_staff(caller: SignedIn<Text>) -> Bool { caller.role >= Role.forester.rank }

// Someone else's contract gets 404, as if it didn't exist.
pub fn visible_contract(state: State, caller: SignedIn<Text>, id: Str) -> Contract {
  claim if succeeds { result.buyer == caller.id or caller.role > Role.buyer.rank }
  claim if succeeds { state.contracts.row(id) == result }
  claim if state.contracts.row(id) is some(sale) and sale.buyer == caller.id { succeeds }

  row = error.found(state.contracts.get(id))
  if row.buyer != caller.id and not is_staff(caller) { fail error.not_found() }
  row
}

// A write that repeats an idempotency key gets its first reply without being run, so this comes
// before the write, in case the contract has since been assigned to someone else.
pub fn permit_repeat(state: State, caller: SignedIn<Text>, id: Str) {
  _ = visible_contract(state, caller, id)
}

pub fn visible_contracts(
  state: State,
  caller: SignedIn<Text>,
  cursor: Str,
  limit: Int,
) -> store.Page<(Text, Contract)> {
  claim if succeeds and caller.role <= Role.buyer.rank {
    every (_, row) in result.items { row.buyer == caller.id }
  }

  if is_staff(caller) {
    return state.contracts.all().page(cursor, limit, (id, row) => (id, row))
  }

  state.contracts
    .all_with_key(it => it.buyer, caller.id)
    .page(cursor, limit, (id, row) => (id, row))
}

// Returns a contract for its buyer to book under.
pub fn own_contract(state: State, tx: Tx, id: Str) -> Contract {
  claim if succeeds { result.buyer == tx.user_id }
  claim if state.contracts.row(id) is some(sale) and sale.buyer == tx.user_id { succeeds }

  row = error.found(state.contracts.get(id))
  if row.buyer != tx.user_id { fail error.not_found() }
  row
}

// A contract's bookings may be canceled by its buyer or the office. Anyone else gets 404.
pub fn permit_canceling(state: State, tx: Tx, id: Str) {
  claim succeeds
    == (state.contracts.row(id) is some(sale)
      and (sale.buyer == tx.user_id or tx.role > Role.forester.rank))

  row = error.found(state.contracts.get(id))
  if row.buyer != tx.user_id and tx.role < Role.office.rank { fail error.not_found() }
}
