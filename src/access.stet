// Who may do what. Handlers don't test the caller themselves.
import error
import server/http { SignedIn }
import ./names { SponsorId }
import ./state { Role, State }
import ./terms { Stamp }

pub type Action =
  | see_sponsors
  | add_sponsor
  | add_to_catalog
  | see_deals
  | sell
  | decide
  | record_contract

table may(action: Action, role: Role) -> Bool {
  :see_sponsors    | :admin or :sales or :lawyer or :board => true
  :add_sponsor     | :admin or :sales or :lawyer           => true
  :add_to_catalog  | :lawyer                               => true
  :record_contract | :lawyer                               => true
  :see_deals       | :sales or :lawyer or :board           => true
  :sell            | :sales                                => true
  :decide          | :lawyer or :board                     => true
  _                | _                                     => false
}

// Someone at the club, who was found to be allowed what they asked for.
pub check Employee { pub readonly name: Text, pub readonly role: Role }

pub fn employee(state: State, caller: SignedIn<Text>, action: Action) -> Employee {
  claim if succeeds {
    state.people.row(caller.id) is some(person) and person.role is not :sponsor
  }

  person = state.people.get(caller.id) else fail not_allowed()
  if not may(action, person.role) { fail not_allowed() }
  Employee { name: person.name, role: person.role }
}

pub fn Employee.stamp(self, now: Moment) -> Stamp { Stamp { by: @name, at: now } }

// Someone who speaks for a sponsor.
pub check Delegate { pub readonly name: Text, pub readonly sponsor: SponsorId }

pub fn delegate(state: State, caller: SignedIn<Text>) -> Delegate {
  claim if succeeds { state.people.row(caller.id)?.sponsor == result.sponsor }

  person = state.people.get(caller.id) else fail not_allowed()
  Delegate { name: person.name, sponsor: person.sponsor else fail not_allowed() }
}

pub fn Delegate.stamp(self, now: Moment) -> Stamp { Stamp { by: @name, at: now } }

fn not_allowed() -> error.Error {
  error.forbidden("Your role can't do that.", code: "not_allowed")
}
