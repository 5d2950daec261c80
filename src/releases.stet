// The routes by which a signed contract is ended early, or part of it is taken back.
import json { Json }
import server/http { Created, Reply, Request, Response, SignedIn }
import server/saved_state { Tx }
import server/verbs { Verbs }
import ./access { Action, Reader }
import ./catalog
import ./holdings { Holding }
import ./names { SponsorId }
import ./paging { PageSize }
import ./release { Approvals, Kind, Reason, Refusal, Release, Stage, Step, Wanted }
import ./scope { Scope, Season }
import ./state { database, State }
import ./terms { Stamp }

pub fn add_routes(edit router: http.Router<Text>) {
  router.read("GET /releases", list)
  router.read("GET /releases/:id", show)
  router.write("POST /releases", enter)
  router.write("POST /releases/:id/consent", consent)
  router.write("POST /releases/:id/refuse", refuse)
  router.write("POST /releases/:id/approve", approve)
  router.write("POST /releases/:id/reject", reject)
  router.write("POST /releases/:id/withdraw", withdraw)
}

// Only an open release has `waiting_for` and `open_deals`, and only the club is shown the latter.
data ReleaseView is Json {
  id: Text,
  contract: Text,
  sponsor: SponsorId,
  kind: Kind,
  reason: Text,
  from_season: Season?,
  scopes: List<Scope>,
  match_scopes: List<Scope>,
  stage: Stage,
  waiting_for: Step?,
  entered: Stamp,
  consent: Stamp?,
  approvals: Approvals,
  closed: Stamp?,
  open_deals: List<Text>?,
}

fn view(state: State, reader: Reader, id: Str) -> ReleaseView {
  release = state.book.release(reader, id)
  open_deals = if reader is :club(employee) and release.stage is :open {
    some(state.book.open_deals(employee, release))
  } else {
    none
  }

  entry = release.entry
  ReleaseView {
    id,
    contract: entry.contract,
    sponsor: entry.sponsor,
    kind: release.kind(),
    reason: entry.reason,
    from_season: entry.from_season,
    scopes: entry.takes.scopes,
    match_scopes: entry.takes.match_scopes,
    stage: release.stage,
    waiting_for: release.next_step(),
    entered: entry.entered,
    consent: release.consent,
    approvals: release.approvals,
    closed: release.closed,
    open_deals,
  }
}

fn show(caller: SignedIn<Text>, request: Request, id: Str) -> ReleaseView {
  database.read(request, state => view(state, access.reader(state, caller), id))
}

data Filter is http.Query { stage: Stage?, from: Text = "", limit: PageSize = 50 }
data Releases is Json { releases: List<ReleaseView>, next: Text? }

fn list(caller: SignedIn<Text>, request: Request, filter: Filter) -> Releases {
  database.read(request, state => {
    reader = access.reader(state, caller)
    page = state.book.release_page(reader, filter.stage, filter.from, filter.limit)
    Releases { releases: page.items.map(id => view(state, reader, id)), next: page.next }
  })
}

data NewRelease is Json {
  contract: Text,
  reason: Reason,
  kind: Kind,
  scopes: List<Scope> = [],
  match_scopes: List<Scope> = [],
  from_season: Season? = none,
}
  where (kind is :for_cause) == (from_season is not none),
    "must have a from_season if it's for cause, and not otherwise",
    kind is :agreed or (scopes.is_empty() and match_scopes.is_empty()),
    "can't have scopes if it's for cause"

fn enter(caller: SignedIn<Text>, request: Request, new: NewRelease) -> Response {
  database.write(request, caller, (state, tx) => {
    (action, wanted): (Action, Wanted) = if new.from_season is some(season) {
      (:end_for_cause, :for_cause(season))
    } else {
      (:ask_for_release, :agreed(Holding { scopes: new.scopes, match_scopes: new.match_scopes }))
    }

    employee = access.acting_employee(state, tx, action)
    catalog.check_scopes(state, new.scopes + new.match_scopes)
    id = state.book.add_release(employee, edit tx, new.contract, wanted, new.reason)
    Created(view(state, :club(employee), id)).respond()
  })
}

fn consent(caller: SignedIn<Text>, request: Request, id: Str) -> Response {
  database.write(request, caller, (state, tx) => {
    delegate = access.acting_delegate(state, tx)
    stamp = delegate.stamp(tx.now)
    take_step(edit state, edit tx, :sponsor(delegate), id, release => release.give_consent(stamp))
  })
}

fn refuse(caller: SignedIn<Text>, request: Request, id: Str) -> Response {
  database.write(request, caller, (state, tx) => {
    delegate = access.acting_delegate(state, tx)
    stamp = delegate.stamp(tx.now)
    take_step(edit state, edit tx, :sponsor(delegate), id, release => release.refuse(stamp))
  })
}

fn approve(caller: SignedIn<Text>, request: Request, id: Str) -> Response {
  database.write(request, caller, (state, tx) => {
    employee = access.acting_employee(state, tx, :decide)
    stamp = employee.stamp(tx.now)
    take_step(edit state, edit tx, :club(employee), id, release => match employee.role {
      :lawyer => release.approve_as_lawyer(stamp)
      :board => release.approve_as_board(stamp)
      else => panic("only the lawyer and the board may decide")
    })
  })
}

fn reject(caller: SignedIn<Text>, request: Request, id: Str) -> Response {
  database.write(request, caller, (state, tx) => {
    employee = access.acting_employee(state, tx, :decide)
    stamp = employee.stamp(tx.now)
    take_step(edit state, edit tx, :club(employee), id, release => release.reject(stamp))
  })
}

fn withdraw(caller: SignedIn<Text>, request: Request, id: Str) -> Response {
  database.write(request, caller, (state, tx) => {
    employee = access.acting_employee(state, tx, :sell)
    stamp = employee.stamp(tx.now)
    take_step(edit state, edit tx, :club(employee), id, release => release.withdraw(stamp))
  })
}

// Responds with the release as it is after the step.
fn take_step(
  edit state: State,
  edit tx: Tx,
  reader: Reader,
  id: Str,
  step: fn(edit Release) fails Refusal,
) -> Response {
  state.book.change_release(reader, edit tx, id, step)
  http.json_of(200, view(state, reader, id))
}
