// Runs the built server with overlaps that would take far too much to write out.
import json { Json }
import random
import web
import ./driver { Club, Deal, WaiverRequest, fetch, open_club, send, start, stop, waive }
import ./sample_terms { Item, Scope, everything, scope }

data Requests is Json { requests: List<WaiverRequest> }

// There are this many categories, territories and teams.
const paths = 500

// Returns a scope for each of the first so many categories, territories and teams, with `/` for the
// other two. Path n's seasons start n % `starts` after `year`.
fn crossing(counts: [Int; 3], year: Int, starts: Int, length: Int) -> List<Scope> {
  var scopes = List<Scope>()
  for axis, count in counts {
    for n in 0..count {
      var within: [Text; 3] = ["/", "/", "/"]
      within[axis] = "/p{n}"
      first = year + n % starts
      scopes.push(scope(within[0], within[1], within[2], first, first + length - 1))
    }
  }

  scopes
}

const shapes: List<[Int; 3]> = [
  [166, 166, 166],
  [60, 60, 60],
  [250, 250, 0],
  [0, 250, 250],
  [500, 0, 0],
  [0, 500, 0],
  [0, 0, 500],
  [1, 1, 1],
]

fn drawn(edit rng: random.Rng, year: Int) -> List<Scope> {
  crossing(shapes[rng.below(shapes.size)], year, starts: 1 + 9 * rng.below(2), length: 4)
}

fn exclusively(scopes: List<Scope>) -> List<Item> { [Item { scopes }] }

fn requests_of(holder: web.Client, limit: Duration = 5s) -> List<WaiverRequest> {
  began = Clock.monotonic()
  requests = fetch(holder, "/waiver-requests").parse_json<Requests>().requests
  if Clock.monotonic() - began > limit { panic("the list took too long") }
  requests
}

// Cola wants one spot of what the holder has from `year` on, and the rival's deal `id` wants far
// more.
fn waive_and_sign(
  club: Club,
  holder: web.Client,
  id: Str,
  year: Int,
  last_year: Int,
  limit: Duration = 5s,
) {
  spot = scope("/p0", "/p0", "/p0", year, year)
  small = WaiverRequest { id: club.submit("cola", exclusively([spot])), overlap: [spot] }
  [wide, other] = requests_of(holder, limit) else panic("a request is missing")
  if other != small { panic("the small request isn't exact") }
  if wide.id != id or wide.too_detailed != wide.overlap.is_empty() {
    panic("the wide request is neither written out nor marked")
  }

  left = waive(holder, id, [everything(year, last_year)])
  if not left.is_empty() or requests_of(holder) != [small] {
    panic("the wide request is still there")
  }

  if fetch(club.sales, "/deals/{id}").parse_json<Deal>().waiting_for != "lawyer" {
    panic("the deal is still held up")
  }

  club.sign(id)
  _ = send(club.sales, "/deals/{small.id}/withdraw")
}

// However many wide deals come first, an overlap that takes a good part of a second is written out.
fn hide_nothing(club: Club, holder: web.Client, year: Int) {
  club.sign(club.submit("holder", exclusively(crossing([166; 3], year, starts: 10, length: 4))))
  club.sign(club.submit("holder", exclusively(crossing([50; 3], year + 20, starts: 1, length: 1))))
  wide = List.filled_by(30, _ => club.submit("rival", exclusively([everything(year, year + 12)])))
  last = club.submit("cola", exclusively([everything(year + 20, year + 20)]))
  requests = requests_of(holder)
  if requests.map(it => copy it.id) != wide + [last] { panic("a request is missing") }
  if requests.last()?.overlap.size != 150 { panic("an overlap that's within reach isn't shown") }
}

// A shared deal runs into the holder's exclusive rights, and takes in one of its shared rights too.
fn waive_around_shared_right(club: Club, holder: web.Client, year: Int) {
  wanted = Item { scopes: crossing([0, paths, 0], year, starts: 1, length: 1), exclusive: false }
  id = club.submit("rival", [wanted])
  shared_right = Item { scopes: [scope("/p0", "/", "/p0", year, year)], exclusive: false }
  club.sign(club.submit("holder", [shared_right]))
  held = crossing([paths, 0, 0], year, starts: 1, length: 1)
  club.sign(club.submit("holder", exclusively(held)))
  waive_and_sign(club, holder, id, year, year, limit: 10s)
}

fn main() {
  server = start()
  club = open_club()
  holder = club.new_sponsor("holder")
  for id in ["cola", "rival"] { _ = club.new_sponsor(id) }
  for kind in ["category", "territory", "team"] {
    for n in 0..paths { club.add_path(kind, "/p{n}") }
  }

  // Each part has seasons of its own, so that it starts afresh.
  for (year, starts, length) in [(2028, 1, 1), (2128, 10, 4)] {
    last_year = year + starts + length - 2
    club.sign(club.submit("holder", exclusively(crossing([166; 3], year, starts, length))))
    id = club.submit("rival", exclusively([everything(year, last_year)]))
    waive_and_sign(club, holder, id, year, last_year)
  }

  // The deal comes before the contract, since the club couldn't be shown every such clearance.
  var rng = random.new(1)
  for year in 2200..2360 by 20 {
    id = club.submit("rival", exclusively(drawn(edit rng, year)))
    club.sign(club.submit("holder", exclusively(drawn(edit rng, year))))

    // The slowest takes under 2 s, but three times that in the build of a plain `stet test`.
    waive_and_sign(club, holder, id, year, year + 12, limit: 10s)
  }

  waive_around_shared_right(club, holder, 2400)
  hide_nothing(club, holder, 2500)

  stop(server)
}
