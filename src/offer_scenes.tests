// Helpers for the scenes in which the brewer, and perhaps cola, may match the rival's offers.
import json
import server/scenarios { TestClient }
import ./club { Club, new_sponsor, open_club, with_server }
import ./samples { drinks, granting, scope_of }
import ./sold { SoldOffer }
import ./terms { Days, Item, Priority }

pub fn add_category(club: Club, path: Str) {
  entry = json.object().put("kind", "category").put("path", path).put("name", path)
  _ = club.lawyer.post("/catalog", entry.finish())
}

// Adds a sponsor whose contract for `category` lets it match drinks in 2027-2033.
fn add_matcher(club: Club, id: Str, category: Str, priority: Priority, days: Days) -> TestClient {
  add_category(club, category)
  sponsor = new_sponsor(club.admin, id)
  club.sign(club.submit(id, [granting(scope_of(category), drinks(""), priority, days)]))
  sponsor
}

pub fn add_cola(club: Club) -> TestClient { add_matcher(club, "cola", "/caps", 2, 30) }

// The scene gets the brewer and the rival.
pub fn with_brewer(scene: fn(Club, TestClient, TestClient)) {
  with_server(() => {
    club = open_club()
    scene(club, add_matcher(club, "brewer", "/pens", 1, 10), new_sponsor(club.admin, "rival"))
  })
}

// This also refuses a field that an entry shouldn't have.
pub fn sold_to_others(sponsor: TestClient) -> List<SoldOffer> {
  json.decode_strict<List<SoldOffer>>(sponsor.get("/sold-offers").json_at("sold"))
}

// Returns the items of each entry.
pub fn items_shown(sponsor: TestClient) -> List<List<Item>> {
  sold_to_others(sponsor).map(offer => copy offer.items)
}

pub fn first_contract(sponsor: TestClient) -> Text {
  sponsor.get("/contracts").text_at("contracts.0.id")
}
