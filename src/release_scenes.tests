// Helpers for the scenes that release rights.
import json
import server/scenarios { Reply, TestClient }
import ./club { Club, id_of, new_sponsor, open_club, with_server }
import ./holdings { Holding }
import ./samples { drinks, granting, scope_of }
import ./scope { Scope }
import ./terms { Priority }

// Runs a scene in which the brewer has drinks in 2027-2030, and may match them until 2033. It gets
// the brewer and its contract.
pub fn with_drinks_contract(priority: Priority = 1, scene: fn(Club, TestClient, Str)) {
  with_server(() => {
    club = open_club()
    (brewer, _) = (new_sponsor(club.admin, "brewer"), new_sponsor(club.admin, "rival"))
    contract = club.submit("brewer", [granting(drinks("", last: 2030), drinks(""), priority)])
    club.sign(contract)
    scene(club, brewer, contract)
  })
}

pub fn agree(
  author: TestClient,
  contract: Str,
  scopes: List<Scope>,
  match_scopes: List<Scope> = [],
) -> Reply {
  body = json.object().put("contract", id_of(contract)).put("reason", "Sold its springs")
  author.post(
    "/releases",
    body.put("kind", "agreed").put("scopes", scopes).put("match_scopes", match_scopes).finish(),
  )
}

pub fn end_for_cause(author: TestClient, contract: Str, from_season: Int) -> Reply {
  body = json.object().put("contract", id_of(contract)).put("reason", "Stopped paying")
  author.post("/releases", body.put("kind", "for_cause").put("from_season", from_season).finish())
}

pub fn taken_by(release: Reply) -> Holding {
  json.try_decode<Holding>(release.body) else panic("that's no release")
}

// Adds cola, whose contract for banks lets it match drinks after the brewer, with 30 days.
pub fn add_cola_with_banks(club: Club) -> TestClient {
  cola = new_sponsor(club.admin, "cola")
  club.sign(club.submit("cola", [granting(scope_of("/banks"), drinks(""), 2, days: 30)]))
  cola
}

// Returns the path of a release that was just entered.
pub fn release_path(entered: Reply) -> Text { "/releases/{entered.text_at("id")}" }

// Takes a release that was just entered through all of its steps.
pub fn put_into_effect(club: Club, sponsor: TestClient, entered: Reply) {
  release = release_path(entered)
  if entered.text_at("kind") == "agreed" {
    expect sponsor.post("{release}/consent", "").status() == 200
  }

  expect club.lawyer.post("{release}/approve", "").status() == 200
  expect club.board.post("{release}/approve", "").text_at("stage") == "effective"
}

pub fn holds_of(club: Club, contract: Str) -> List<Holding> {
  json.try_decode<List<Holding>>(club.sales.get(contract).json_at("holds"))
    else panic("that's no list of holdings")
}
