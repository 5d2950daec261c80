// Who may do what. Handlers don't test the caller themselves.
import error
import server/http { SignedIn }
import server/saved_state { Tx }
import ./names { SponsorId }
import ./state { Role, State }
import ./terms { Stamp }

pub type Action =
  | see_sponsors
  | add_sponsor
  | add_to_catalog
  | see_deals
  | sell
  | decide
  | record_contract
  | ask_for_release
  | end_for_cause

table may(action: Action, role: Role) -> Bool {
  :see_sponsors    | :admin or :sales or :lawyer or :board => true
  :add_sponsor     | :admin or :sales or :lawyer           => true
  :add_to_catalog  | :lawyer                               => true
  :record_contract | :lawyer                               => true
  :see_deals       | :sales or :lawyer or :board           => true
  :sell            | :sales                                => true
  :decide          | :lawyer or :board                     => true
  :ask_for_release | :sales or :lawyer                     => true
  :end_for_cause   | :lawyer                               => true
  _                | _                                     => false
}

// Someone at the club, who was found to be allowed what they asked for.
pub check Employee { pub readonly name: Text, pub readonly role: Role }

pub fn employee(state: State, caller: SignedIn<Text>, action: Action) -> Employee {
  find_employee(state, caller.id, action)
}

// Use this in a change, so that a proof knows who made it.
pub fn acting_employee(state: State, tx: Tx, action: Action) -> Employee {
  find_employee(state, tx.user_id, action)
}

fn find_employee(state: State, user_id: Str, action: Action) -> Employee {
  claim succeeds == (state.people.row(user_id) is some(person) and may(action, person.role))
  claim if succeeds {
    state.people.row(user_id)?.role == result.role and result.role is not :sponsor
  }

  person = state.people.get(user_id) else fail not_allowed()
  if not may(action, person.role) { fail not_allowed() }
  Employee { name: person.name, role: person.role }
}

pub fn Employee.stamp(self, now: Moment) -> Stamp { Stamp { by: @name, at: now } }

// Someone who speaks for a sponsor.
pub check Delegate { pub readonly name: Text, pub readonly sponsor: SponsorId }

pub fn delegate(state: State, caller: SignedIn<Text>) -> Delegate {
  find_delegate(state, caller.id)
}

// Use this in a change, so that a proof knows who made it.
pub fn acting_delegate(state: State, tx: Tx) -> Delegate { find_delegate(state, tx.user_id) }

fn find_delegate(state: State, user_id: Str) -> Delegate {
  claim succeeds == (state.people.row(user_id)?.role == :sponsor)
  claim if succeeds { state.people.row(user_id)?.sponsor == result.sponsor }

  person = state.people.get(user_id) else fail not_allowed()
  Delegate { name: person.name, sponsor: person.sponsor else fail not_allowed() }
}

pub fn Delegate.stamp(self, now: Moment) -> Stamp { Stamp { by: @name, at: now } }

// Whoever reads releases. The club sees them all, and a sponsor sees its own.
pub type Reader = club(Employee) | sponsor(Delegate)

pub fn reader(state: State, caller: SignedIn<Text>) -> Reader {
  if state.people.get(caller.id)?.role == :sponsor {
    :sponsor(delegate(state, caller))
  } else {
    :club(employee(state, caller, :see_deals))
  }
}

fn not_allowed() -> error.Error {
  error.forbidden("Your role can't do that.", code: "not_allowed")
}
