// Helpers for the scenes in which the brewer, and perhaps cola, may match another's offers.
import json
import server/scenarios { TestClient }
import ./club { Club, add_category, first_contract, new_sponsor, open_club, with_server }
import ./samples { drinks, granting, scope_of }
import ./sold { SoldOffer }
import ./terms { Days, Item, Priority }

// Adds a sponsor whose contract for `category` lets it match drinks in 2027-2033.
fn add_matcher(club: Club, id: Str, category: Str, priority: Priority, days: Days) -> TestClient {
  add_category(club, category)
  sponsor = new_sponsor(club.admin, id)
  club.sign(club.submit(id, [granting(scope_of(category), drinks(""), priority, days)]))
  sponsor
}

// Adds cola, whose contract for caps lets it match drinks after the brewer, with 30 days.
pub fn add_cola_with_caps(club: Club) -> TestClient { add_matcher(club, "cola", "/caps", 2, 30) }

// Runs a scene in which the brewer has pens, and may match drinks in 2027-2033 at priority 1. It
// gets the brewer and the rival.
pub fn with_drinks_matcher(scene: fn(Club, TestClient, TestClient)) {
  with_server(() => {
    club = open_club()
    scene(club, add_matcher(club, "brewer", "/pens", 1, 10), new_sponsor(club.admin, "rival"))
  })
}

// The rival buys the right to match beer, behind the brewer and ahead of cola.
pub fn buy_priority(club: Club, cola: TestClient) {
  add_category(club, "/cars")
  cars =
    club.submit("rival", [Item { ..granting(scope_of("/cars"), drinks("/beer"), 1), price: 1 }])
  expect club.outranked_by(cars).map(entry => copy entry.contract) == [first_contract(cola)]
  club.sign(cars)
}

// Runs a scene in which the brewer may match beer first, and cola may then match any drink.
pub fn with_two_matchers(scene: fn(Club, TestClient, TestClient)) {
  with_server(() => {
    club = open_club()
    _ = new_sponsor(club.admin, "bidder")
    cola = club.new_matcher("cola", scope_of("/drinks"), 2)
    scene(club, club.new_matcher("brewer", scope_of("/drinks/beer"), 1), cola)
  })
}

// This also refuses a field that an entry shouldn't have.
pub fn sold_to_others(sponsor: TestClient) -> List<SoldOffer> {
  json.decode_strict<List<SoldOffer>>(sponsor.get("/sold-offers").json_at("sold"))
}

// Returns the items of each entry.
pub fn items_shown(sponsor: TestClient) -> List<List<Item>> {
  sold_to_others(sponsor).map(offer => copy offer.items)
}
