// Runs the built server with overlaps that would take far too much to write out.
import exec
import json { Json }
import settings
import web
import ./driver { Deal, Staff, enter, hire, item, log_in, send, start, waive }

data Branch { within: Text, except: List<Text> = [] }
data Seasons { first: Int, last: Int }
data Scope is Json { category: Branch, territory: Branch, team: Branch, seasons: Seasons }
data Request { id: Text, overlap: List<Scope>, too_detailed: Bool = false }
data Requests is Json { requests: List<Request> }

// There are this many categories, territories and teams, and a scope for each fills a request.
const paths = 166

fn scope(category: Str, territory: Str, team: Str, first: Int, last: Int) -> Scope {
  Scope {
    category: Branch { within: category },
    territory: Branch { within: territory },
    team: Branch { within: team },
    seasons: Seasons { first, last },
  }
}

fn everything(first: Int, last: Int) -> Scope { scope("/", "/", "/", first, last) }

// Returns a scope for each path, with `/` for the other two. Path n's seasons start n % `starts`
// after `year`.
fn crossing(year: Int, starts: Int, length: Int) -> List<Scope> {
  var scopes = List<Scope>()
  for n in 0..paths {
    (path, first) = ("/p{n}", year + n % starts)
    last = first + length - 1
    scopes.push(scope(path, "/", "/", first, last))
    scopes.push(scope("/", path, "/", first, last))
    scopes.push(scope("/", "/", path, first, last))
  }

  scopes
}

fn written(scopes: [Scope]) -> List<Text> { scopes.map(it => json.encode(it)) }

fn submit(staff: Staff, sponsor: Str, scopes: [Scope]) -> Text {
  id = enter(staff.sales, sponsor, [item(written(scopes))]).id
  _ = send(staff.sales, "/deals/{id}/submit")
  id
}

fn requests_of(holder: web.Client) -> List<Request> {
  began = Clock.monotonic()
  requests = holder.get_json<Requests>("/waiver-requests").requests
  if Clock.monotonic() - began > 5s { panic("the list took over five seconds") }
  requests
}

// The holder signs `held`. Cola then wants one spot of it, and the rival wants `wide`.
fn waive_and_sign(staff: Staff, holder: web.Client, held: [Scope], wide: Scope) {
  staff.sign_submitted(submit(staff, "holder", held))
  spot = scope("/p0", "/p0", "/p0", wide.seasons.first, wide.seasons.first)
  small = Request { id: submit(staff, "cola", [spot]), overlap: [spot] }
  id = submit(staff, "rival", [wide])

  [first, second] = requests_of(holder) else panic("a request is missing")
  if first != small { panic("the small request isn't exact") }
  if second.id != id or second.too_detailed != second.overlap.is_empty() {
    panic("the wide request is neither written out nor marked")
  }

  if not waive(holder, id, written([wide])).is_empty() or requests_of(holder) != [small] {
    panic("the wide request is still there")
  }

  if staff.sales.get_json<Deal>("/deals/{id}").waiting_for != "lawyer" {
    panic("the deal is still held up")
  }

  staff.sign_submitted(id)
  _ = send(staff.sales, "/deals/{small.id}/withdraw")
}

fn main() {
  url = settings.url("URL") else panic("URL isn't set")
  server = start()
  admin = log_in(url, "admin")
  staff = Staff {
    sales: hire(url, admin, "sales"),
    lawyer: hire(url, admin, "lawyer"),
    board: hire(url, admin, "board"),
  }

  for id in ["holder", "cola", "rival"] {
    _ = send(staff.sales, "/sponsors", json.object().put("id", id).put("name", id).finish())
  }

  for kind in ["category", "territory", "team"] {
    for n in 0..paths {
      entry = json.object().put("kind", kind).put("path", "/p{n}").put("name", "Path")
      _ = send(staff.lawyer, "/catalog", entry.finish())
    }
  }

  // Each part has seasons of its own, so that it starts afresh.
  holder = hire(url, admin, "sponsor", "holder")
  waive_and_sign(staff, holder, crossing(2028, starts: 1, length: 1), everything(2028, 2028))
  waive_and_sign(staff, holder, crossing(2128, starts: 10, length: 4), everything(2128, 2140))

  if exec.stop(server, :term, 10s) is not :exited(0) { panic("the server didn't stop cleanly") }
}
