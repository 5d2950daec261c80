// The routes by which a signed contract is ended early, or part of it is taken back.
import json { Json }
import server/http { Created, Reply, Request, Response, SignedIn }
import server/verbs { Verbs }
import ./access { Action, Employee }
import ./catalog
import ./holdings { Holding }
import ./names { SponsorId }
import ./release { Kind, Reason, Release, Stage, Step, Wanted }
import ./scope { Scope, Season }
import ./state { database, State }
import ./terms { Stamp }

pub fn add_routes(edit router: http.Router<Text>) {
  router.read("GET /releases/:id", show)
  router.write("POST /releases", enter)
}

data ReleaseView is Json {
  id: Text,
  contract: Text,
  sponsor: SponsorId,
  kind: Kind,
  reason: Text,
  from_season: Season?,
  scopes: List<Scope>,
  match_scopes: List<Scope>,
  stage: Stage,
  waiting_for: Step?,
  entered: Stamp,
}

fn view(id: Str, release: Release) -> ReleaseView {
  entry = release.entry
  ReleaseView {
    id,
    contract: entry.contract,
    sponsor: entry.sponsor,
    kind: release.kind(),
    reason: entry.reason,
    from_season: entry.from_season,
    scopes: entry.takes.scopes,
    match_scopes: entry.takes.match_scopes,
    stage: release.stage,
    waiting_for: release.next_step(),
    entered: entry.entered,
  }
}

fn show(caller: SignedIn<Text>, request: Request, id: Str) -> ReleaseView {
  database.read(request, state => {
    view(id, state.book.release(access.employee(state, caller, :see_deals), id))
  })
}

data NewRelease is Json {
  contract: Text,
  reason: Reason,
  kind: Kind,
  scopes: List<Scope> = [],
  match_scopes: List<Scope> = [],
  from_season: Season? = none,
}
  where (kind is :for_cause) == (from_season is not none),
    "must have a from_season if it's for cause, and not otherwise",
    kind is :agreed or (scopes.is_empty() and match_scopes.is_empty()),
    "can't have scopes if it's for cause"

fn enter(caller: SignedIn<Text>, request: Request, new: NewRelease) -> Response {
  database.write(request, caller, (state, tx) => {
    (action, wanted): (Action, Wanted) = if new.from_season is some(season) {
      (:end_for_cause, :for_cause(season))
    } else {
      (:ask_for_release, :agreed(Holding { scopes: new.scopes, match_scopes: new.match_scopes }))
    }

    employee = access.acting_employee(state, tx, action)
    catalog.check_scopes(state, new.scopes + new.match_scopes)
    id = state.book.add_release(employee, edit tx, new.contract, wanted, new.reason)
    Created(view(id, state.book.release(employee, id))).respond()
  })
}
