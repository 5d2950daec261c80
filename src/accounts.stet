// The admin invites people, who then choose their own passwords. Nobody joins uninvited.
import error
import json { Json }
import server/account
import server/auth
import server/http { Anyone, NoLimit, Request, Response, SignedIn, Staff }
import server/members
import server/password_reset
import server/verbs { Verbs }
import ./names { SponsorId }
import ./state { database, Person, Role }

pub fn add_routes(edit router: http.Router<Text>) {
  router.read("GET /people", list)
  router.write("POST /people", invite)
  router.write("DELETE /people/:id", remove)
  router.write("POST /logout", log_out)

  // These hash a password, so they get a longer time limit.
  router.with(members.slow, group => {
    group.write("POST /join", join)
    group.write("POST /login", log_in)
  })
}

// The library lets staff remove only those with a lower role, so each new admin gets the highest.
// It never adds a name twice, even after a removal.
pub fn add_admin() {
  highest = database.members().list().items.map(member => member.role).max() else 0
  members.add_admin_from_env_with(
    "ADMIN_NAME",
    "ADMIN_PASSWORD",
    database,
    role: highest + 1,
    on_added: (draft, admin) => {
      draft.state.people.insert(admin.id, Person { name: admin.name, role: :admin })
    },
  )
}

data PersonView is Json { id: Text, name: Text, role: Role, sponsor: SponsorId? }
data People is Json { people: List<PersonView> }

fn view(id: Str, person: Person) -> PersonView {
  PersonView { id, name: person.name, role: person.role, sponsor: person.sponsor }
}

fn list(_: Staff<Text>, request: Request) -> People {
  database.read(request, state => {
    People { people: state.people.all().to_list().map(((id, person)) => view(id, person)) }
  })
}

data Invitation is Json { name: Text, role: Role, sponsor: SponsorId? }
  where role is not :admin, "can't be for an admin",
    (role is :sponsor) == (sponsor is not none), "must name a sponsor for that role, and no other"

fn invite(caller: Staff<Text>, request: Request, new: Invitation) -> Response {
  code = auth.new_token()
  database.write(request, caller, (state, tx) => {
    if new.sponsor is some(sponsor) { state.check_sponsor(sponsor) }
    member =
      password_reset.invite_by_hand(edit tx, new.name, code, members.as_staff(caller), database)
    person = Person { name: member.name, role: new.role, sponsor: new.sponsor }
    state.people.put(member.id, person)
    http.json_of(201, view(member.id, person)).with_token("code", code)
  })
}

fn remove(caller: Staff<Text>, request: Request, id: Str) -> Response {
  database.write(request, caller, (state, tx) => {
    if not state.people.has(id) { fail error.not_found() }
    members.remove_account(edit tx, id, members.as_staff(caller), database)
    state.people.remove(id)
    http.empty(204)
  })
}

data Acceptance is Json { code: Text, password: account.Password }

// The library limits this and the next one itself.
fn join(_: Anyone<NoLimit>, request: Request, form: Acceptance) -> Response {
  password_reset.finish(request, form.code, form.password, database, (_, _) => http.empty(204))
}

fn log_in(_: Anyone<NoLimit>, request: Request) -> Response {
  members.log_in_by_name(request, database)
}

fn log_out(caller: SignedIn<Text>, request: Request) -> Response {
  members.log_out(request, caller, database)
}
