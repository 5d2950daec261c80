// A match binds the club.
import json
import tasks
import server/scenarios { TestClient }
import ./club {
  Club, after, answer, each_delay, id_of, matched_deal, new_sponsor, open_club, record, refusal,
  turn_of, with_server,
}
import ./offer_scenes { add_cola_with_caps, buy_priority, with_drinks_matcher }
import ./samples { beer, beer_in, drinks, item_of, scope_of }
import ./terms { Item, Price }

// Runs a scene in which the brewer may match beer, at priority 2.
fn with_beer_matcher(scene: fn(Club, TestClient)) {
  with_server(() => {
    club = open_club()
    _ = new_sponsor(club.admin, "rival")
    scene(club, club.new_matcher("brewer", scope_of("/drinks/beer"), 2))
  })
}

// Submits a bid by the rival, and returns the deal that `matcher` makes by matching it.
fn bid_and_match(club: Club, matcher: TestClient, items: List<Item>) -> Text {
  bid = club.submit("rival", items)
  expect answer(matcher, "match").status() == 204
  matched = matched_deal(club, bid)
  expect club.sales.get(matched).text_at("matched_from") == id_of(bid)
  matched
}

test "sales can't reprice or withdraw a match" with scenarios {
  with_beer_matcher((club, brewer) => {
    matched = bid_and_match(club, brewer, [beer(1000)])
    for price in [Price(9000), 900, 1000] {
      expect refusal(club.revise(matched, [beer(price)])) == "binding_match"
    }

    expect refusal(club.sales.post("{matched}/withdraw", "")) == "binding_match"
    expect club.version(matched) == 1
    club.sign(matched)
    expect club.sales.get(matched).json_at("items") == json.encode([beer(1000)])
    expect refusal(club.sales.post("{matched}/withdraw", "")) == "closed"
  })
}

test "the bidder's side of a match isn't bound, and a match can be rejected" with scenarios {
  with_beer_matcher((club, brewer) => {
    matched = bid_and_match(club, brewer, [beer(), item_of(scope_of("/banks"))])
    rest = "/deals/{club.sales.get(matched).text_at("matched_from")}"
    expect club.revise(rest, [item_of(scope_of("/banks"), 5)]).status() == 200
    expect club.sales.post("{rest}/withdraw", "").status() == 200
    expect club.lawyer.post("{matched}/reject", `{"version":1}`).text_at("stage") == "rejected"
  })
}

test "a sponsor ahead may still match a match, and its own then binds" with scenarios {
  with_beer_matcher((club, brewer) => {
    matched = bid_and_match(club, brewer, [beer()])
    ahead = club.new_matcher("ahead", scope_of("/drinks"), 1)
    expect answer(ahead, "match").status() == 204
    expect club.sales.get(matched).text_at("stage") == "matched"

    heir = matched_deal(club, matched)
    expect club.sales.get(heir).text_at("matched_from") == id_of(matched)
    expect refusal(club.sales.post("{heir}/withdraw", "")) == "binding_match"
    club.sign(heir)
  })
}

test "a match may be divided while it waits for a split, but not repriced" with scenarios {
  with_server(() => {
    club = open_club()
    brewer = club.new_matcher("brewer", scope_of("/drinks/beer"), 1)
    cola = club.new_matcher("cola", scope_of("/drinks"), 2)
    bid = club.submit("brewer", [item_of(scope_of("/drinks"), 1000)])
    _ = answer(cola, "match")
    matched = matched_deal(club, bid)
    expect club.waiting_for(matched) == "split"

    rest = item_of(scope_of("/drinks -/drinks/beer"), 400)
    expect refusal(club.revise(matched, [beer(600), Item { ..rest, price: 500 }]))
      == "binding_match"
    expect club.revise(matched, [beer(600), rest]).status() == 200
    expect brewer.get("/offers").json_at("offers.0.items") == json.encode([beer(600)])

    // No split is needed any more.
    halves = ["/br", "/ -/br"].map(territory => item_of(scope_of("/drinks/beer", territory), 300))
    expect refusal(club.revise(matched, halves + [rest])) == "binding_match"

    _ = answer(brewer, "match")
    expect club.sales.get(matched).json_at("items") == json.encode([rest])
    expect refusal(club.sales.post("{matched}/withdraw", "")) == "binding_match"
    for deal in [matched_deal(club, matched), matched] { club.sign(deal) }
  })
}

test "a part of a divided match may be free, and the sponsor ahead is asked about both parts"
    with scenarios {
  with_drinks_matcher((club, brewer, _) => {
    cola = add_cola_with_caps(club)
    bid = club.submit("rival", [item_of(drinks("", 2028, 2028))])
    _ = answer(brewer, "decline")
    _ = answer(cola, "match")
    buy_priority(club, cola)
    matched = matched_deal(club, bid)
    expect club.waiting_for(matched) == "split"

    parts: List<Item> = [beer_in(2028, 0), item_of(drinks(" -/drinks/beer", 2028, 2028))]
    expect club.revise(matched, parts).status() == 200
    offers = brewer.get("/offers")
    expect offers.int_at("offers.size") == 1
      and offers.json_at("offers.0.items") == json.encode(parts)
  })
}

fn matches_ahead(club: Club, deal: Str) -> List<Text> {
  ids = json.decode<List<Text>>(club.sales.get(deal).json_at("clearance.matches_ahead"))
  ids.map(id => "/deals/{id}")
}

test "an open match holds up a second bid for the same right" with scenarios {
  with_beer_matcher((club, brewer) => {
    matched = bid_and_match(club, brewer, [beer(1000)])
    second = club.submit("rival", [beer(2000)])
    _ = answer(brewer, "decline")
    expect refusal(club.sales.post("{second}/sign", "")) == "waiting_for_lawyer"
    club.approve_fully(second)

    expect club.waiting_for(second) == "earlier_deals" and matches_ahead(club, second) == [matched]
    expect refusal(club.sales.post("{second}/sign", "")) == "held_by_match"
    expect refusal(club.approve(club.board, second)) == "waiting_for_earlier_deals"
    club.sign(club.submit("rival", [item_of(scope_of("/drinks/water"))]))

    expect club.board.post("{matched}/reject", `{"version":1}`).status() == 200
    expect club.waiting_for(second) == "signature"
    expect club.sales.post("{second}/sign", "").text_at("stage") == "signed"
  })
}

test "of two matches, only the earlier holds up the later" with scenarios {
  with_beer_matcher((club, brewer) => {
    cola = club.new_matcher("cola", scope_of("/drinks/beer"), 3)

    // It's the order of the matches that counts, and not that of the bids.
    second = club.enter("rival", [beer(2000)])
    earlier = bid_and_match(club, brewer, [beer(1000)])
    _ = club.sales.post("{second}/submit", "")
    _ = answer(brewer, "decline")
    _ = answer(cola, "match")
    later = matched_deal(club, second)
    expect matches_ahead(club, later) == [earlier] and matches_ahead(club, earlier).is_empty()

    club.approve_fully(later)
    expect refusal(club.sales.post("{later}/sign", "")) == "held_by_match"
    club.sign(earlier)
    expect club.waiting_for(later) == "waivers" and matches_ahead(club, later).is_empty()
  })
}

test "a match doesn't hold up an existing contract, which is named first when both are in the way"
    with scenarios {
  with_beer_matcher((club, brewer) => {
    matched = bid_and_match(club, brewer, [beer()])
    second = club.submit("rival", [beer(2000)])
    _ = answer(brewer, "decline")
    _ = new_sponsor(club.admin, "veteran")
    contract = "/deals/{record(club.lawyer, "veteran", beer(), "2020-01-15").text_at("id")}"
    for deal in [second, matched] {
      club.approve_fully(deal)
      expect club.waiting_for(deal) == "earlier_deals"
      expect refusal(club.sales.post("{deal}/sign", "")) == "unconfirmed_contract"
    }

    expect matches_ahead(club, contract).is_empty()
    club.sign(contract)
  })
}

test "when a match and a rival's signature come together, the match holds or comes too late"
    with scenarios {
  with_beer_matcher((club, brewer) => {
    ready = club.submit("rival", [beer(2000)])
    _ = answer(brewer, "decline")
    club.approve_fully(ready)
    bid = club.submit("rival", [beer(1000)])
    (turn, delays) = (turn_of(brewer), [each_delay(), each_delay()])
    (answered, signing) = simulate(
      only: [],
      () => tasks.all(
        () => after(delays[0], () => brewer.post("{turn}/match", "")),
        () => after(delays[1], () => club.sales.post("{ready}/sign", "")),
      ),
    )

    expect answered.status() == 204
    matched = club.sales.get(matched_deal(club, bid))
    if signing.status() == 200 {
      signed_at = json.decode<Moment>(signing.json_at("closed.at"))
      expect signed_at <= json.decode<Moment>(matched.json_at("entered.at"))
      expect matched.text_at("waiting_for") == "waivers"
    } else {
      expect refusal(signing) == "held_by_match" and matched.text_at("waiting_for") == "lawyer"
    }
  })
}
