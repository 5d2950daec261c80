// What the scripts share: starting the built server, and calling it as the club's people.
import exec
import json { Json }
import settings
import web

data Session is Json { token: Text }
data Invitation is Json { code: Text }
pub data WaiverRequest is Json { overlap: List<json.RawJson> }
pub data Conflict { sponsor: Text }
pub data Outranked { contract: Text }
pub data Clearance { conflicts: List<Conflict>, outranks: List<Outranked> }
pub data Holding { scopes: List<json.RawJson>, match_scopes: List<json.RawJson> }

pub data Deal is Json {
  id: Text,
  stage: Text,
  waiting_for: Text?,
  clearance: Clearance?,
  holds: List<Holding> = [],
}

// Starts the server, and waits until it says that it's ready.
pub fn start() -> exec.Child {
  program = settings.program("PROGRAM") else panic("PROGRAM isn't set")
  options = exec.Start {
    output: :pipe,
    overrides: exec.any_environment(),
    settings: [
      exec.EnvVar { name: "ADMIN_NAME", value: "admin" },
      exec.EnvVar { name: "ADMIN_PASSWORD", value: "admin password" },
    ],
  }

  :started(server) = exec.start(program, options) else panic("the server didn't start")
  if Exec.stream(server, :output)?.next() is none { panic("the server didn't start") }
  server
}

// The largest clearance here takes 37 MB.
pub fn send(client: web.Client, path: Url, body: Str = "\{}") -> web.Response {
  client.request(path, web.Request { method: "POST", body: :json(copy body), max_body: 64 << 20 })
}

pub fn fetch(client: web.Client, path: Url) -> web.Response {
  client.request(path, web.Request { max_body: 64 << 20 })
}

pub fn log_in(url: Url, name: Str) -> web.Client {
  guest = web.Client { site: web.site(url) }
  login = json.object().put("name", name).put("password", "{name} password").finish()
  token = send(guest, "/login", login).parse_json<Session>().token
  web.Client { ..guest, auth: web.bearer_from_secret(copy token, url) }
}

pub fn hire(url: Url, admin: web.Client, role: Str, sponsor: Text? = none) -> web.Client {
  name = sponsor else role
  person = json.object().put("name", name).put("role", role).put("sponsor", sponsor).finish()
  code = send(admin, "/people", person).parse_json<Invitation>().code
  form = json.object().put("code", code).put("password", "{name} password").finish()
  _ = send(web.Client { site: web.site(url) }, "/join", form)
  log_in(url, name)
}

pub fn item(scopes: [Text]) -> Text {
  "\{\"scopes\":[{scopes.join(",")}],\"exclusive\":true,\"price\":100000000000}"
}

pub data Staff { sales: web.Client, lawyer: web.Client, board: web.Client }

// Takes a draft that nobody has to waive or be asked about all the way to its signature.
pub fn Staff.sign(self, id: Str, ahead_of: List<Text> = []) {
  _ = send(@sales, "/deals/{id}/submit")
  @sign_submitted(id, ahead_of)
}

pub fn Staff.sign_submitted(self, id: Str, ahead_of: List<Text> = []) {
  approval = json.object().put("version", 1).put("ahead_of", ahead_of).finish()
  _ = send(@lawyer, "/deals/{id}/approve", approval)
  _ = send(@board, "/deals/{id}/approve", approval)
  _ = send(@sales, "/deals/{id}/sign")
}

pub fn Staff.approve_release(self, id: Str) {
  for approver in [@lawyer, @board] { _ = send(approver, "/releases/{id}/approve") }
}

pub fn enter(sales: web.Client, sponsor: Str, items: [Text]) -> Deal {
  send(
    sales,
    "/deals",
    "\{\"sponsor\":\"{sponsor}\",\"items\":[{items.join(",")}]}",
  ).parse_json<Deal>()
}

// Returns what's left to waive.
pub fn waive(holder: web.Client, id: Str, scopes: [Text]) -> List<json.RawJson> {
  send(
    holder,
    "/waiver-requests/{id}/waive",
    "\{\"scopes\":[{scopes.join(",")}]}",
  ).parse_json<WaiverRequest>().overlap
}
