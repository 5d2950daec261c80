// A sponsor whose pass was cancelled is asked again, even if the buyer has moved ahead of it.
import json
import server/scenarios { TestClient }
import ./club { Club, answer, has_turn, id_of, matched_deal, refusal }
import ./offer_scenes { add_category, add_cola, beer, first_contract, items_shown, with_brewer }
import ./release_scenes { drinks, granting }
import ./rounds { Turn }
import ./samples { scope_of }
import ./terms { Item }

// The rival buys the right to match beer, behind the brewer and ahead of cola.
fn buy_priority(club: Club, cola: TestClient) {
  add_category(club, "/cars")
  cars =
    club.submit("rival", [Item { ..granting(scope_of("/cars"), drinks("/beer"), 1), price: 1 }])
  expect club.outranked_by(cars).map(entry => copy entry.contract) == [first_contract(cola)]
  club.sign(cars)
}

// Runs a scene in which the brewer and cola declined the rival's beer, the rival moved ahead of
// cola, and the brewer has declined a lower price. It gets the brewer, cola, the rival and the
// deal.
fn after_price_cut(scene: fn(Club, TestClient, TestClient, TestClient, Str)) {
  with_brewer((club, brewer, rival) => {
    cola = add_cola(club)
    deal = club.submit("rival", [beer(1000)])
    for sponsor in [brewer, cola] { _ = answer(sponsor, "decline") }
    buy_priority(club, cola)
    expect club.revise(deal, [beer(100)]).status() == 200
    expect not has_turn(cola) and answer(brewer, "decline").status() == 204
    scene(club, brewer, cola, rival, deal)
  })
}

test "a lower price gives a new turn, though the buyer has since moved ahead" with scenarios {
  after_price_cut((club, _, cola, _, deal) => {
    expect club.waiting_for(deal) == "match_round"
    turn = json.decode<Turn>(club.sales.get(deal).json_at("round.turn"))
    expect turn.sponsor == "cola" and turn.items == [beer(100)]
    expect 720h - 1m < turn.deadline - Clock.now() <= 720h
    expect refusal(club.approve(club.lawyer, deal)) == "waiting_for_match_round"

    expect answer(cola, "decline").status() == 204
    club.sign(deal)
    expect items_shown(cola) == [[beer(100)]]
    expect club.sales.get(club.enter("rival", [beer(1000, 2029)])).json_at("clearance.to_be_asked")
      == `["brewer"]`
  })
}

test "if that sponsor matches, the bidder gets a turn on its match, and that's the last"
    with scenarios {
  after_price_cut((club, brewer, cola, rival, deal) => {
    expect has_turn(cola) and answer(cola, "match").status() == 204
    matched = matched_deal(club, deal)
    expect club.sales.get(matched).text_at("round.turn.sponsor") == "rival"

    verb = each("decline", "match")
    expect answer(rival, verb).status() == 204
    survivor = if verb == "match" { matched_deal(club, matched) } else { copy matched }
    expect club.waiting_for(survivor) == "lawyer"
    expect [brewer, cola, rival].all(sponsor => not has_turn(sponsor))
  })
}
