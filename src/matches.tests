// A match binds the club.
import json
import server/scenarios { TestClient }
import ./club { Club, answer, id_of, matched_deal, new_sponsor, open_club, refusal, with_server }
import ./samples { item_of, scope_of }
import ./terms { Item, Price }

fn beer(price: Price = 1000) -> Item { item_of(scope_of("/drinks/beer"), price) }

// Runs a scene in which the brewer may match beer, at priority 2.
fn with_brewer(scene: fn(Club, TestClient)) {
  with_server(() => {
    club = open_club()
    _ = new_sponsor(club.admin, "rival")
    scene(club, club.new_matcher("brewer", scope_of("/drinks/beer"), 2))
  })
}

// Submits a bid by the rival, and returns the deal that `matcher` makes by matching it.
fn bid_and_match(club: Club, matcher: TestClient, items: List<Item>) -> Text {
  bid = club.submit("rival", items)
  expect answer(matcher, "match").status() == 204
  matched = matched_deal(club, bid)
  expect club.sales.get(matched).text_at("matched_from") == id_of(bid)
  matched
}

test "sales can't reprice or withdraw a match" with scenarios {
  with_brewer((club, brewer) => {
    matched = bid_and_match(club, brewer, [beer(1000)])
    for price in [Price(9000), 900, 1000] {
      expect refusal(club.revise(matched, [beer(price)])) == "binding_match"
    }

    expect refusal(club.sales.post("{matched}/withdraw", "")) == "binding_match"
    expect club.version(matched) == 1
    club.sign(matched)
    expect club.sales.get(matched).json_at("items") == json.encode([beer(1000)])
    expect refusal(club.sales.post("{matched}/withdraw", "")) == "closed"
  })
}

test "the bidder's side of a match isn't bound, and a match can be rejected" with scenarios {
  with_brewer((club, brewer) => {
    matched = bid_and_match(club, brewer, [beer(), item_of(scope_of("/banks"))])
    rest = "/deals/{club.sales.get(matched).text_at("matched_from")}"
    expect club.revise(rest, [item_of(scope_of("/banks"), 5)]).status() == 200
    expect club.sales.post("{rest}/withdraw", "").status() == 200
    expect club.lawyer.post("{matched}/reject", `{"version":1}`).text_at("stage") == "rejected"
  })
}

test "a sponsor ahead may still match a match, and its own then binds" with scenarios {
  with_brewer((club, brewer) => {
    matched = bid_and_match(club, brewer, [beer()])
    ahead = club.new_matcher("ahead", scope_of("/drinks"), 1)
    expect answer(ahead, "match").status() == 204
    expect club.sales.get(matched).text_at("stage") == "matched"

    heir = matched_deal(club, matched)
    expect club.sales.get(heir).text_at("matched_from") == id_of(matched)
    expect refusal(club.sales.post("{heir}/withdraw", "")) == "binding_match"
    club.sign(heir)
  })
}

test "a match may be divided while it waits for a split, but not repriced" with scenarios {
  with_server(() => {
    club = open_club()
    brewer = club.new_matcher("brewer", scope_of("/drinks/beer"), 1)
    cola = club.new_matcher("cola", scope_of("/drinks"), 2)
    bid = club.submit("brewer", [item_of(scope_of("/drinks"), 1000)])
    _ = answer(cola, "match")
    matched = matched_deal(club, bid)
    expect club.waiting_for(matched) == "split"

    rest = item_of(scope_of("/drinks -/drinks/beer"), 400)
    expect refusal(club.revise(matched, [beer(600), Item { ..rest, price: 500 }]))
      == "binding_match"
    expect club.revise(matched, [beer(600), rest]).status() == 200
    expect brewer.get("/offers").json_at("offers.0.items") == json.encode([beer(600)])

    // No split is needed any more.
    halves = ["/br", "/ -/br"].map(territory => item_of(scope_of("/drinks/beer", territory), 300))
    expect refusal(club.revise(matched, halves + [rest])) == "binding_match"

    _ = answer(brewer, "match")
    expect club.sales.get(matched).json_at("items") == json.encode([rest])
    expect refusal(club.sales.post("{matched}/withdraw", "")) == "binding_match"
    for deal in [matched_deal(club, matched), matched] { club.sign(deal) }
  })
}
