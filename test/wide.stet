// Runs the built server with overlaps that would take far too much to write out.
import exec
import json { Json }
import random
import settings
import web
import ./driver { Deal, Staff, enter, fetch, hire, item, log_in, send, start, waive }

data Branch { within: Text, except: List<Text> = [] }
data Seasons { first: Int, last: Int }
data Scope is Json { category: Branch, territory: Branch, team: Branch, seasons: Seasons }
data Request { id: Text, overlap: List<Scope>, too_detailed: Bool = false }
data Requests is Json { requests: List<Request> }

// There are this many categories, territories and teams.
const paths = 500

fn scope(category: Str, territory: Str, team: Str, first: Int, last: Int) -> Scope {
  Scope {
    category: Branch { within: category },
    territory: Branch { within: territory },
    team: Branch { within: team },
    seasons: Seasons { first, last },
  }
}

fn everything(first: Int, last: Int) -> Scope { scope("/", "/", "/", first, last) }

// Returns a scope for each of the first so many categories, territories and teams, with `/` for the
// other two. Path n's seasons start n % `starts` after `year`.
fn crossing(counts: [Int; 3], year: Int, starts: Int, length: Int) -> List<Scope> {
  var scopes = List<Scope>()
  for axis, count in counts {
    for n in 0..count {
      var within: [Text; 3] = ["/", "/", "/"]
      within[axis] = "/p{n}"
      first = year + n % starts
      scopes.push(scope(within[0], within[1], within[2], first, first + length - 1))
    }
  }

  scopes
}

const shapes: List<[Int; 3]> = [
  [166, 166, 166],
  [60, 60, 60],
  [250, 250, 0],
  [0, 250, 250],
  [500, 0, 0],
  [0, 500, 0],
  [0, 0, 500],
  [1, 1, 1],
]

fn drawn(edit rng: random.Rng, year: Int) -> List<Scope> {
  crossing(shapes[rng.below(shapes.size)], year, starts: 1 + 9 * rng.below(2), length: 4)
}

fn written(scopes: [Scope]) -> List<Text> { scopes.map(it => json.encode(it)) }

fn submit(staff: Staff, sponsor: Str, scopes: [Scope]) -> Text {
  id = enter(staff.sales, sponsor, [item(written(scopes))]).id
  _ = send(staff.sales, "/deals/{id}/submit")
  id
}

fn requests_of(holder: web.Client, limit: Duration = 5s) -> List<Request> {
  began = Clock.monotonic()
  requests = fetch(holder, "/waiver-requests").parse_json<Requests>().requests
  if Clock.monotonic() - began > limit { panic("the list took too long") }
  requests
}

// Cola wants one spot of what the holder has from `year` on, and the rival's deal `id` wants far
// more.
fn waive_and_sign(
  staff: Staff,
  holder: web.Client,
  id: Str,
  year: Int,
  last_year: Int,
  limit: Duration = 5s,
) {
  spot = scope("/p0", "/p0", "/p0", year, year)
  small = Request { id: submit(staff, "cola", [spot]), overlap: [spot] }
  [wide, other] = requests_of(holder, limit) else panic("a request is missing")
  if other != small { panic("the small request isn't exact") }
  if wide.id != id or wide.too_detailed != wide.overlap.is_empty() {
    panic("the wide request is neither written out nor marked")
  }

  left = waive(holder, id, written([everything(year, last_year)]))
  if not left.is_empty() or requests_of(holder) != [small] {
    panic("the wide request is still there")
  }

  if fetch(staff.sales, "/deals/{id}").parse_json<Deal>().waiting_for != "lawyer" {
    panic("the deal is still held up")
  }

  staff.sign_submitted(id)
  _ = send(staff.sales, "/deals/{small.id}/withdraw")
}

// However many wide deals come first, an overlap that takes a good part of a second is written out.
fn hide_nothing(staff: Staff, holder: web.Client, year: Int) {
  staff.sign_submitted(submit(staff, "holder", crossing([166; 3], year, starts: 10, length: 4)))
  staff.sign_submitted(submit(staff, "holder", crossing([50; 3], year + 20, starts: 1, length: 1)))
  wide = List.filled_by(30, _ => submit(staff, "rival", [everything(year, year + 12)]))
  last = submit(staff, "cola", [everything(year + 20, year + 20)])
  requests = requests_of(holder)
  if requests.map(it => copy it.id) != wide + [last] { panic("a request is missing") }
  if requests.last()?.overlap.size != 150 { panic("an overlap that's within reach isn't shown") }
}

// A shared deal runs into the holder's exclusive rights, and takes in one of its shared rights too.
fn waive_around_shared_right(staff: Staff, holder: web.Client, year: Int) {
  wanted = shared_item(crossing([0, paths, 0], year, starts: 1, length: 1))
  id = enter(staff.sales, "rival", [wanted]).id
  _ = send(staff.sales, "/deals/{id}/submit")
  staff.sign(enter(staff.sales, "holder", [shared_item([scope("/p0", "/", "/p0", year, year)])]).id)
  held = crossing([paths, 0, 0], year, starts: 1, length: 1)
  staff.sign_submitted(submit(staff, "holder", held))
  waive_and_sign(staff, holder, id, year, year, limit: 10s)
}

fn shared_item(scopes: [Scope]) -> Text {
  item(written(scopes)).replace(`"exclusive":true`, `"exclusive":false`)
}

fn main() {
  url = settings.url("URL") else panic("URL isn't set")
  server = start()
  admin = log_in(url, "admin")
  staff = Staff {
    sales: hire(url, admin, "sales"),
    lawyer: hire(url, admin, "lawyer"),
    board: hire(url, admin, "board"),
  }

  for id in ["holder", "cola", "rival"] {
    _ = send(staff.sales, "/sponsors", json.object().put("id", id).put("name", id).finish())
  }

  for kind in ["category", "territory", "team"] {
    for n in 0..paths {
      entry = json.object().put("kind", kind).put("path", "/p{n}").put("name", "Path")
      _ = send(staff.lawyer, "/catalog", entry.finish())
    }
  }

  // Each part has seasons of its own, so that it starts afresh.
  holder = hire(url, admin, "sponsor", "holder")
  for (year, starts, length) in [(2028, 1, 1), (2128, 10, 4)] {
    last_year = year + starts + length - 2
    staff.sign_submitted(submit(staff, "holder", crossing([166; 3], year, starts, length)))
    id = submit(staff, "rival", [everything(year, last_year)])
    waive_and_sign(staff, holder, id, year, last_year)
  }

  // The deal comes before the contract, since the club couldn't be shown every such clearance.
  var rng = random.new(1)
  for year in 2200..2360 by 20 {
    id = submit(staff, "rival", drawn(edit rng, year))
    staff.sign_submitted(submit(staff, "holder", drawn(edit rng, year)))

    // The slowest takes under 2 s, but three times that in the build of a plain `stet test`.
    waive_and_sign(staff, holder, id, year, year + 12, limit: 10s)
  }

  waive_around_shared_right(staff, holder, 2400)
  hide_nothing(staff, holder, 2500)

  if exec.stop(server, :term, 10s) is not :exited(0) { panic("the server didn't stop cleanly") }
}
