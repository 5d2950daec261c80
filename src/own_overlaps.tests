// A sponsor and the club are warned when a deal has something that its buyer already has.
import json
import server/scenarios { TestClient }
import ./club { Club, add_category, answer, matched_deal }
import ./offer_scenes { add_cola_with_caps, with_drinks_matcher }
import ./release_scenes { agree, end_for_cause, put_into_effect }
import ./samples { beer_in, drinks, item_of, scope_of, water_in }
import ./terms { Item, RightToMatch }

// Returns each offer's `already_yours`.
fn already_yours(sponsor: TestClient) -> List<List<Int>> {
  reply = sponsor.get("/offers")
  List.filled_by(reply.int_at("offers.size"), n => {
    json.try_decode<List<Int>>(reply.json_at("offers.{n}.already_yours"))
      else panic("that's no list")
  })
}

// Returns the paths of the deals in `own_overlaps`.
fn own_overlaps(club: Club, deal: Str) -> List<Text> {
  ids = json.try_decode<List<Text>>(club.sales.get(deal).json_at("clearance.own_overlaps"))
  (ids else panic("that's no list")).map(id => "/deals/{id}")
}

// The brewer matches two offers that both have beer, and the board rejects the first match. Returns
// the second.
fn match_twice(club: Club, brewer: TestClient) -> Text {
  _ = add_cola_with_caps(club)
  bids = [
    club.submit("rival", [beer_in(2028, 1000)]),
    club.submit("cola", [water_in(2028, 400), beer_in(2028, 1100)]),
  ]
  expect already_yours(brewer) == [[], []]
  before = brewer.get("/offers")
  expect answer(brewer, "match").status() == 204
  for field in ["id", "deadline"] {
    expect brewer.get("/offers").text_at("offers.0.{field}") == before.text_at("offers.1.{field}")
  }

  expect already_yours(brewer) == [[1]]
  expect answer(brewer, "match").status() == 204
  (first, second) = (matched_deal(club, bids[0]), matched_deal(club, bids[1]))
  expect own_overlaps(club, first) == [second] and own_overlaps(club, second) == [first]

  expect club.board.post("{first}/reject", `{"version":1}`).status() == 200
  expect own_overlaps(club, second).is_empty()
  second
}

test "a second match of one right is accepted, with a warning to both sides" with scenarios {
  with_drinks_matcher((club, brewer, _) => { _ = match_twice(club, brewer) })
}

test "the warnings go by what a signed contract still holds" with scenarios {
  with_drinks_matcher((club, brewer, _) => {
    contract = match_twice(club, brewer)
    club.sign(contract)
    for item in [beer_in(2028), beer_in(2029)] { _ = club.submit("rival", [item]) }
    expect already_yours(brewer) == [[0], []]
    draft = club.enter("brewer", [item_of(drinks("", 2028, 2028))])
    expect own_overlaps(club, draft) == [contract]
    expect club.sales.get(draft).json_at("clearance.conflicts") == "[]"

    put_into_effect(club, brewer, agree(club.sales, contract, beer_in(2028).scopes))
    expect already_yours(brewer) == [[], []] and own_overlaps(club, draft) == [contract]
  })
}

test "own_overlaps goes by the order of entry, and not of signing" with scenarios {
  with_drinks_matcher((club, _, _) => {
    add_category(club, "/cars")
    first = club.submit("rival", [item_of(scope_of("/cars", first: 2028, last: 2028))])
    second = club.submit("rival", [item_of(scope_of("/cars", first: 2029, last: 2029))])
    for deal in [second, first] { club.sign(deal) }
    draft = club.enter("rival", [item_of(scope_of("/cars", last: 2033))])
    expect own_overlaps(club, draft) == [first, second]
  })
}

type Drink = beer | water
type Season = Int where 2028 <= it <= 2029
type Fate = draft | submitted | signed | ended_from_2029 | matched | match_signed | match_rejected

// A deal for the brewer, and what became of it.
data Purchase { drink: Drink, season: Season, exclusive: Bool, fate: Fate }

fn Purchase.is_held(self) -> Bool {
  match @fate {
    :signed | :matched | :match_signed => true
    :ended_from_2029 => @season < 2029
    :draft | :submitted | :match_rejected => false
  }
}

fn item_for(drink: Drink, season: Season, exclusive: Bool) -> Item {
  item_of(drinks("/{drink.name}", season, season), exclusive: exclusive)
}

// Returns the deal's path. Its right to match has every drink, and never counts as an overlap.
fn Purchase.make(self, club: Club, brewer: TestClient) -> Text {
  item = Item {
    ..item_for(@drink, @season, @exclusive),
    right_to_match: RightToMatch { scopes: [drinks("")], priority: 2, days_to_answer: 10 },
  }

  if @fate is :draft { return club.enter("brewer", [item]) }
  is_match = @fate is :matched | :match_signed | :match_rejected
  var deal = club.submit(if is_match { "rival" } else { "brewer" }, [item])
  if is_match {
    _ = answer(brewer, "match")
    deal = matched_deal(club, deal)
  }

  if @fate is :signed | :ended_from_2029 | :match_signed { club.sign(deal) }
  if @fate is :match_rejected { _ = club.board.post("{deal}/reject", `{"version":1}`) }
  if @fate is :ended_from_2029 {
    put_into_effect(club, brewer, end_for_cause(club.lawyer, deal, 2029))
  }

  deal
}

test "whatever a sponsor has bought, the warnings name just what it still has" (
  purchases: [Purchase; 4],
  exclusive: Bool,
) with scenarios {
  set_time_limit(2m)
  with_drinks_matcher((club, brewer, _) => {
    deals = purchases.map(purchase => (copy purchase, purchase.make(club, brewer)))
    held = deals.filter(((purchase, _)) => purchase.is_held())
    goods = Drink.all.flat_map(drink => [Season(2028), 2029].map(season => (drink, season)))
    items = goods.map(((drink, season)) => item_for(drink, season, exclusive))
    _ = club.submit("rival", items)

    var positions = List<Int>()
    for position, wanted in goods {
      owned = held.filter(((purchase, _)) => (purchase.drink, purchase.season) == wanted)
      if not owned.is_empty() { positions.push(position) }
      expect own_overlaps(club, club.enter("brewer", [items[position]]))
        == owned.map(((_, deal)) => copy deal)
    }

    expect already_yours(brewer) == [positions]
    expect own_overlaps(club, club.enter("brewer", items)) == held.map(((_, deal)) => copy deal)
    expect own_overlaps(club, club.enter("rival", items)).is_empty()
  })
}
