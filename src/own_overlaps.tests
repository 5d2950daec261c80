// A sponsor and the club are warned when a deal has something that its buyer already has.
import json
import server/scenarios { TestClient }
import ./club { Club, answer, matched_deal }
import ./offer_scenes { add_cola, beer, water, with_brewer }
import ./release_scenes { agree, drinks, put_into_effect }
import ./samples { item_of }

// Returns each offer's `already_yours`.
fn already_yours(sponsor: TestClient) -> List<List<Int>> {
  reply = sponsor.get("/offers")
  List.filled_by(reply.int_at("offers.size"), n => {
    json.try_decode<List<Int>>(reply.json_at("offers.{n}.already_yours"))
      else panic("that's no list")
  })
}

// Returns the paths of the deals in `own_overlaps`.
fn own_overlaps(club: Club, deal: Str) -> List<Text> {
  ids = json.try_decode<List<Text>>(club.sales.get(deal).json_at("clearance.own_overlaps"))
  (ids else panic("that's no list")).map(id => "/deals/{id}")
}

// The brewer matches two offers that both have beer, and the board rejects the first match. Returns
// the second.
fn match_twice(club: Club, brewer: TestClient) -> Text {
  _ = add_cola(club)
  bids = [club.submit("rival", [beer(1000)]), club.submit("cola", [water(400), beer(1100)])]
  expect already_yours(brewer) == [[], []]
  before = brewer.get("/offers")
  expect answer(brewer, "match").status() == 204
  for field in ["id", "deadline"] {
    expect brewer.get("/offers").text_at("offers.0.{field}") == before.text_at("offers.1.{field}")
  }

  expect already_yours(brewer) == [[1]]
  expect answer(brewer, "match").status() == 204
  (first, second) = (matched_deal(club, bids[0]), matched_deal(club, bids[1]))
  expect own_overlaps(club, first) == [second] and own_overlaps(club, second) == [first]

  expect club.board.post("{first}/reject", `{"version":1}`).status() == 200
  expect own_overlaps(club, second).is_empty()
  second
}

test "a second match of one right is accepted, with a warning to both sides" with scenarios {
  with_brewer((club, brewer, _) => { _ = match_twice(club, brewer) })
}

test "the warnings go by what a signed contract still holds" with scenarios {
  with_brewer((club, brewer, _) => {
    contract = match_twice(club, brewer)
    club.sign(contract)
    for item in [beer(), beer(1000, 2029)] { _ = club.submit("rival", [item]) }
    expect already_yours(brewer) == [[0], []]
    draft = club.enter("brewer", [item_of(drinks("", 2028, 2028))])
    expect own_overlaps(club, draft) == [contract]
    expect club.sales.get(draft).json_at("clearance.conflicts") == "[]"

    put_into_effect(club, brewer, agree(club.sales, contract, beer().scopes))
    expect already_yours(brewer) == [[], []] and own_overlaps(club, draft) == [contract]
  })
}
