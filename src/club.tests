// Helpers for the tests that run the real server on a simulated network, disk and clock.
import json
import server/scenarios { Reply, TestClient, anonymous, as_user, wait }
import ./main
import ./ranks { Outranked }
import ./samples { matchable }
import ./scope { Scope }
import ./terms { Item, Priority }

pub fn with_server(scene: fn()) {
  scenarios.run(main.main, settings: ["ADMIN_NAME=admin", "ADMIN_PASSWORD=admin password"], scene)
}

pub fn logged_in(name: Str) -> TestClient {
  as_user(name)
    .with_login(anonymous().post("/login", "name={name}&password={name}+password", :form))
}

pub fn accept(invitation: Reply, name: Str) -> Reply {
  form = json.object().put("code", invitation.text_at("code")).put("password", "{name} password")
  anonymous().post("/join", form.finish())
}

pub fn new_employee(admin: TestClient, name: Str, role: Str) -> TestClient {
  _ = accept(
    admin.post("/people", json.object().put("name", name).put("role", role).finish()),
    name,
  )
  logged_in(name)
}

// Adds a sponsor, and returns someone who speaks for it.
pub fn new_sponsor(admin: TestClient, id: Str) -> TestClient {
  _ = admin.post("/sponsors", json.object().put("id", id).put("name", "{id} S.A.").finish())
  invitation = json.object().put("name", id).put("role", "sponsor").put("sponsor", id)
  _ = accept(admin.post("/people", invitation.finish()), id)
  logged_in(id)
}

pub data Club { admin: TestClient, sales: TestClient, lawyer: TestClient, board: TestClient }

// Sets up the club's people and a small catalog.
pub fn open_club() -> Club {
  admin = logged_in("admin")
  lawyer = new_employee(admin, "lia", "lawyer")
  for (kind, paths) in [
    ("category", "/banks /drinks /drinks/beer /drinks/water"),
    ("territory", "/br /br/sp"),
    ("team", "/men /women"),
  ] {
    for path in paths.words() {
      entry = json.object().put("kind", kind).put("path", path).put("name", path)
      _ = lawyer.post("/catalog", entry.finish())
    }
  }

  Club {
    admin,
    sales: new_employee(admin, "sara", "sales"),
    lawyer,
    board: new_employee(admin, "beto", "board"),
  }
}

pub fn add_category(club: Club, path: Str) {
  entry = json.object().put("kind", "category").put("path", path).put("name", path)
  _ = club.lawyer.post("/catalog", entry.finish())
}

pub fn deal_json(sponsor: Str, items: List<Item>) -> Text {
  json.object().put("sponsor", sponsor).put("items", items).finish()
}

// Returns the new deal's path.
pub fn Club.enter(self, sponsor: Str, items: List<Item>) -> Text {
  "/deals/{@sales.post("/deals", deal_json(sponsor, items)).text_at("id")}"
}

pub fn Club.version(self, deal: Str) -> Int { @sales.get(deal).int_at("version") }

pub fn Club.revise(self, deal: Str, items: List<Item>) -> Reply {
  @sales.put(deal, json.object().put("version", @version(deal)).put("items", items).finish())
}

pub fn Club.approve(self, approver: TestClient, deal: Str) -> Reply {
  approver.post("{deal}/approve", json.object().put("version", @version(deal)).finish())
}

pub fn Club.approve_ahead_of(self, approver: TestClient, deal: Str, ids: List<Text>) -> Reply {
  approval = json.object().put("version", @version(deal)).put("ahead_of", ids)
  approver.post("{deal}/approve", approval.finish())
}

pub fn Club.outranked_by(self, deal: Str) -> List<Outranked> {
  json.try_decode<List<Outranked>>(@sales.get(deal).json_at("clearance.outranks"))
    else panic("that's no list of entries")
}

pub fn Club.submit(self, sponsor: Str, items: List<Item>) -> Text {
  deal = @enter(sponsor, items)
  expect @sales.post("{deal}/submit", "").status() == 200
  deal
}

// Both approvals accept whatever the deal outranks.
pub fn Club.approve_fully(self, deal: Str) {
  ids = @outranked_by(deal).map(entry => copy entry.contract)
  expect @approve_ahead_of(@lawyer, deal, ids).status() == 200
  expect @approve_ahead_of(@board, deal, ids).status() == 200
}

pub fn Club.sign(self, deal: Str) {
  @approve_fully(deal)
  expect @sales.post("{deal}/sign", "").text_at("stage") == "signed"
}

pub fn Club.waiting_for(self, deal: Str) -> Text { @sales.get(deal).text_at("waiting_for") }

pub fn record(author: TestClient, sponsor: Str, item: Item, signed_on: Str) -> Reply {
  contract = json.object().put("sponsor", sponsor).put("items", [item]).put("signed_on", signed_on)
  author.post("/existing-contracts", contract.finish())
}

pub fn send_waiver(sponsor: TestClient, deal: Str, scopes: List<Scope>) -> Reply {
  path = deal.replace("/deals/", "/waiver-requests/")
  sponsor.post("{path}/waive", json.object().put("scopes", scopes).finish())
}

// Adds a sponsor whose contract lets it match within `scope`.
pub fn Club.new_matcher(self, id: Str, scope: Scope, priority: Priority) -> TestClient {
  sponsor = new_sponsor(@admin, id)
  @sign(@submit(id, [matchable(scope, priority)]))
  sponsor
}

// Returns the id of the sponsor's oldest contract.
pub fn first_contract(sponsor: TestClient) -> Text {
  sponsor.get("/contracts").text_at("contracts.0.id")
}

pub fn has_turn(sponsor: TestClient) -> Bool { sponsor.get("/offers").int_at("offers.size") > 0 }

// Returns the path of the sponsor's open turn.
pub fn turn_of(sponsor: TestClient) -> Text {
  "/offers/{sponsor.get("/offers").text_at("offers.0.id")}"
}

pub fn answer(sponsor: TestClient, verb: Str) -> Reply {
  sponsor.post("{turn_of(sponsor)}/{verb}", "")
}

// Returns the path of a deal that was made by matching `deal`.
pub fn matched_deal(club: Club, deal: Str, position: Int = 0) -> Text {
  "/deals/{club.sales.get(deal).text_at("matched_deals.{position}")}"
}

pub fn id_of(deal: Str) -> Text { deal.trim_prefix("/deals/") }

// Returns the code of a reply that has to be a 409.
pub fn refusal(reply: Reply) -> Text {
  expect reply.status() == 409
  reply.text_at("error")
}

// A simulation of a whole server tries only a dozen or so orders. So a race also tries each of
// these delays before each of its requests, and gets that many orders for every combination.
pub fn each_delay() -> Duration { each(0s, 300us, 2ms) }

pub fn after<T>(delay: Duration, request: fn() -> T) -> T {
  wait(delay)
  request()
}
