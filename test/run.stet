// Runs the built server with far more contracts than a club has, and the largest deal that it
// takes.
import exec
import json { Json }
import settings
import web

data Session is Json { token: Text }
data Invitation is Json { code: Text }
data WaiverRequest is Json { overlap: List<json.RawJson> }
data Conflict { sponsor: Text }
data Clearance { conflicts: List<Conflict> }
data Deal is Json { id: Text, stage: Text, waiting_for: Text?, clearance: Clearance? }

const contracts = 500
const max_items = 50
const scopes_per_item = 10

// Starts the server, and waits until it says that it's ready.
fn start() -> exec.Child {
  program = settings.program("PROGRAM") else panic("PROGRAM isn't set")
  options = exec.Start {
    output: :pipe,
    overrides: exec.any_environment(),
    settings: [
      exec.EnvVar { name: "ADMIN_NAME", value: "admin" },
      exec.EnvVar { name: "ADMIN_PASSWORD", value: "admin password" },
    ],
  }

  :started(server) = exec.start(program, options) else panic("the server didn't start")
  if Exec.stream(server, :output)?.next() is none { panic("the server didn't start") }
  server
}

fn send(client: web.Client, path: Url, body: Str = "\{}") -> web.Response {
  client.post(path, :json(copy body))
}

fn log_in(url: Url, name: Str) -> web.Client {
  guest = web.Client { site: web.site(url) }
  login = json.object().put("name", name).put("password", "{name} password").finish()
  token = send(guest, "/login", login).parse_json<Session>().token
  web.Client { ..guest, auth: web.bearer_from_secret(copy token, url) }
}

fn hire(url: Url, admin: web.Client, role: Str, sponsor: Text? = none) -> web.Client {
  person = json.object().put("name", role).put("role", role).put("sponsor", sponsor).finish()
  code = send(admin, "/people", person).parse_json<Invitation>().code
  form = json.object().put("code", code).put("password", "{role} password").finish()
  _ = send(web.Client { site: web.site(url) }, "/join", form)
  log_in(url, role)
}

fn scope(category: Str, first: Int, last: Int) -> Text {
  everywhere = `"territory":{"within":"/"},"team":{"within":"/"}`
  seasons = json.object().put("first", first).put("last", last).finish()
  "\{\"category\":\{\"within\":\"{category}\"},{everywhere},\"seasons\":{seasons}}"
}

fn item(scopes: [Text]) -> Text {
  "\{\"scopes\":[{scopes.join(",")}],\"exclusive\":true,\"price\":100000000000}"
}

fn enter(sales: web.Client, sponsor: Str, items: [Text]) -> Deal {
  send(
    sales,
    "/deals",
    "\{\"sponsor\":\"{sponsor}\",\"items\":[{items.join(",")}]}",
  ).parse_json<Deal>()
}

// Returns what's left to waive.
fn waive(holder: web.Client, id: Str, scopes: [Text]) -> List<json.RawJson> {
  send(
    holder,
    "/waiver-requests/{id}/waive",
    "\{\"scopes\":[{scopes.join(",")}]}",
  ).parse_json<WaiverRequest>().overlap
}

fn main() {
  url = settings.url("URL") else panic("URL isn't set")
  var server = start()
  admin = log_in(url, "admin")
  (sales, lawyer, board) =
    (hire(url, admin, "sales"), hire(url, admin, "lawyer"), hire(url, admin, "board"))
  for id in ["holder", "bidder"] {
    _ = send(sales, "/sponsors", json.object().put("id", id).put("name", id).finish())
  }

  for n in 0..contracts {
    entry = json.object().put("kind", "category").put("path", "/c{n}").put("name", "Category")
    _ = send(lawyer, "/catalog", entry.finish())
    id = enter(sales, "holder", [item([scope("/c{n}", 2025 + n % 4, 2028 + n % 3)])]).id
    _ = send(sales, "/deals/{id}/submit")
    _ = send(lawyer, "/deals/{id}/approve", `{"version":1}`)
    _ = send(board, "/deals/{id}/approve", `{"version":1}`)
    _ = send(sales, "/deals/{id}/sign")
  }

  widest = enter(sales, "bidder", [item([scope("/", 1900, 2999)])])
  largest = enter(sales, "bidder", List.filled_by(max_items, n => {
    item(List.filled_by(scopes_per_item, k => scope("/c{n * scopes_per_item + k}", 2027, 2031)))
  }))

  // The contracts are really on the disk.
  _ = exec.stop(server, :kill, 0s)
  server = start()
  for id in [widest.id, largest.id] {
    _ = send(sales, "/deals/{id}/submit")
    deal = sales.get_json<Deal>("/deals/{id}")
    if deal.waiting_for != "waivers" or deal.clearance?.conflicts.size != contracts {
      panic("a conflict is missing")
    }
  }

  // The holder waives with the most scopes that a request takes, and then waives the rest.
  holder = hire(url, admin, "sponsor", "holder")
  for id in [widest.id, largest.id] {
    one_season_each = List.filled_by(contracts, n => scope("/c{n}", 2027 + n % 2, 2027 + n % 2))
    if waive(holder, id, one_season_each).is_empty()
        or not waive(holder, id, [scope("/", 1900, 2999)]).is_empty() {
      panic("the wrong part was waived")
    }
  }

  if exec.stop(server, :term, 10s) is not :exited(0) { panic("the server didn't stop cleanly") }
}
