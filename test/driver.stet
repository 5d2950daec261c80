// What the scripts share: starting the built server, and calling it as the club's people.
import exec
import json { Json }
import settings
import web
import ./sample_terms { Item, Scope }

data Session is Json { token: Text }
data Invitation is Json { code: Text }
pub data WaiverRequest is Json { id: Text, overlap: List<Scope>, too_detailed: Bool = false }
pub data Conflict { sponsor: Text }
pub data Outranked { contract: Text }
pub data Clearance { conflicts: List<Conflict>, outranks: List<Outranked> }
pub data Holding { scopes: List<json.RawJson>, match_scopes: List<json.RawJson> }

pub data Deal is Json {
  id: Text,
  stage: Text,
  waiting_for: Text?,
  clearance: Clearance?,
  holds: List<Holding> = [],
}

// Starts the server, and waits until it says that it's ready.
pub fn start() -> exec.Child {
  program = settings.program("PROGRAM") else panic("PROGRAM isn't set")
  options = exec.Start {
    output: :pipe,
    overrides: exec.any_environment(),
    settings: [
      exec.EnvVar { name: "ADMIN_NAME", value: "admin" },
      exec.EnvVar { name: "ADMIN_PASSWORD", value: "admin password" },
    ],
  }

  :started(server) = exec.start(program, options) else panic("the server didn't start")
  if Exec.stream(server, :output)?.next() is none { panic("the server didn't start") }
  server
}

pub fn stop(take server: exec.Child) {
  if exec.stop(server, :term, 10s) is not :exited(0) { panic("the server didn't stop cleanly") }
}

// The largest clearance here takes 37 MB.
pub fn send(client: web.Client, path: Url, body: Str = "\{}") -> web.Response {
  client.request(path, web.Request { method: "POST", body: :json(copy body), max_body: 64 << 20 })
}

pub fn fetch(client: web.Client, path: Url) -> web.Response {
  client.request(path, web.Request { max_body: 64 << 20 })
}

fn log_in(url: Url, name: Str) -> web.Client {
  guest = web.Client { site: web.site(url) }
  login = json.object().put("name", name).put("password", "{name} password").finish()
  token = send(guest, "/login", login).parse_json<Session>().token
  web.Client { ..guest, auth: web.bearer_from_secret(copy token, url) }
}

fn invite(url: Url, admin: web.Client, role: Str, sponsor: Text? = none) -> web.Client {
  name = sponsor else role
  person = json.object().put("name", name).put("role", role).put("sponsor", sponsor).finish()
  code = send(admin, "/people", person).parse_json<Invitation>().code
  form = json.object().put("code", code).put("password", "{name} password").finish()
  _ = send(web.Client { site: web.site(url) }, "/join", form)
  log_in(url, name)
}

pub data Club {
  url: Url,
  admin: web.Client,
  sales: web.Client,
  lawyer: web.Client,
  board: web.Client,
}

// Sets up the club's people on a server that has just started.
pub fn open_club() -> Club {
  url = settings.url("URL") else panic("URL isn't set")
  admin = log_in(url, "admin")
  Club {
    url,
    admin,
    sales: invite(url, admin, "sales"),
    lawyer: invite(url, admin, "lawyer"),
    board: invite(url, admin, "board"),
  }
}

// Adds a sponsor, and returns someone who speaks for it.
pub fn Club.new_sponsor(self, id: Str) -> web.Client {
  _ = send(@sales, "/sponsors", json.object().put("id", id).put("name", id).finish())
  invite(@url, @admin, "sponsor", id)
}

pub fn Club.add_path(self, kind: Str, path: Str) {
  entry = json.object().put("kind", kind).put("path", path).put("name", path)
  _ = send(@lawyer, "/catalog", entry.finish())
}

pub fn Club.enter(self, sponsor: Str, items: List<Item>) -> Deal {
  deal = json.object().put("sponsor", sponsor).put("items", items)
  send(@sales, "/deals", deal.finish()).parse_json<Deal>()
}

// Enters a deal and submits it, and returns its id.
pub fn Club.submit(self, sponsor: Str, items: List<Item>) -> Text {
  id = @enter(sponsor, items).id
  _ = send(@sales, "/deals/{id}/submit")
  id
}

// Takes a submitted deal that waits for no sponsor through its approvals and its signature.
pub fn Club.sign(self, id: Str, ahead_of: List<Text> = []) {
  approval = json.object().put("version", 1).put("ahead_of", ahead_of).finish()
  _ = send(@lawyer, "/deals/{id}/approve", approval)
  _ = send(@board, "/deals/{id}/approve", approval)
  _ = send(@sales, "/deals/{id}/sign")
}

pub fn Club.approve_release(self, id: Str) {
  for approver in [@lawyer, @board] { _ = send(approver, "/releases/{id}/approve") }
}

// Returns what's left to waive.
pub fn waive(holder: web.Client, id: Str, scopes: List<Scope>) -> List<Scope> {
  waiver = json.object().put("scopes", scopes)
  send(holder, "/waiver-requests/{id}/waive", waiver.finish()).parse_json<WaiverRequest>().overlap
}
