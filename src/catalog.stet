// The categories, territories and teams that deals may name. A misspelled or misplaced name would
// hide a conflict, so only the lawyer adds to the catalog, and nothing in it is moved or removed.
import error
import json { Json }
import server/http { Created, Reply, Request, Response, SignedIn }
import server/verbs { Verbs }
import ./access
import ./names { Name }
import ./scope { Scope }
import ./state { database, State }
import ./tree { Branch, Node }

pub fn add_routes(edit router: http.Router<Text>) {
  router.read("GET /catalog", list)
  router.write("POST /catalog", add)
}

type Kind = category | territory | team

data Entry is Json { kind: Kind, path: Node, name: Name }
data Catalog is Json { entries: List<Entry> }

fn list(_: SignedIn<Text>, request: Request) -> Catalog {
  database.read(request, state => {
    entries = Kind.all.flat_map(kind => {
      state.catalog.all()
        .under(kind.name)
        .to_list()
        .map((((_, path), name)) => Entry { kind, path, name })
    })

    Catalog { entries }
  })
}

fn add(caller: SignedIn<Text>, request: Request, new: Entry) -> Response {
  database.write(request, caller, (state, tx) => {
    _ = access.acting_employee(state, tx, :add_to_catalog)
    if is_listed(state, new.kind, new.path) {
      fail error.conflict("That path is already there.", code: "taken")
    }

    (parent, _) = new.path.cut_last('/')
    if not parent.is_empty() { check_listed(state, new.kind, Node(parent)) }
    state.catalog.insert((new.kind.name, new.path), new.name)
    Created(new).respond()
  })
}

const max_scopes = 500

// Checks all the scopes of one request, and fails with 400 if one names what isn't in the catalog.
pub fn check_scopes(state: State, scopes: [Scope]) {
  error.check(
    scopes.size <= max_scopes,
    "Send at most {max_scopes} scopes.",
    code: "too_many_scopes",
  )
  for scope in scopes {
    check_branch(state, :category, scope.category)
    check_branch(state, :territory, scope.territory)
    check_branch(state, :team, scope.team)
  }
}

fn check_branch(state: State, kind: Kind, branch: Branch) {
  check_listed(state, kind, branch.within)
  for exception in branch.except { check_listed(state, kind, exception) }
}

fn is_listed(state: State, kind: Kind, path: Node) -> Bool {
  path == tree.root or state.catalog.has((kind.name, path))
}

fn check_listed(state: State, kind: Kind, path: Node) {
  if not is_listed(state, kind, path) {
    // The message is logged too, and a path has nothing private in it.
    fail error.bad_request(
      error.any_text("The catalog has no {kind} {path}."),
      code: "not_in_catalog",
    )
  }
}
