// What a release does to its contract, and to the deals that are open.
import json
import server/scenarios
import ./club { answer, has_turn, id_of, refusal }
import ./holdings { Holding }
import ./release_scenes { agree, drinks, holds_of, path_of, with_brewer }
import ./samples { item_of, scope_of }
import ./terms { Item }
import ./scope { Season }

fn one_season(below: Str, season: Season) -> List<Item> { [item_of(drinks(below, season, season))] }

test "an agreed release frees a deal once the board has approved it, and no sooner" with scenarios {
  with_brewer((club, brewer, contract) => {
    (deal, signed) = (club.submit("rival", one_season("/water", 2028)), club.sales.get(contract))
    _ = answer(brewer, "decline")
    entered = agree(club.sales, contract, [drinks("/water", last: 2040)])
    expect entered.json_at("open_deals") == json.encode([id_of(deal)])

    release = path_of(entered)
    expect refusal(club.lawyer.post("{release}/approve", "")) == "waiting_for_sponsor"
    _ = brewer.post("{release}/consent", "")
    expect refusal(club.board.post("{release}/approve", "")) == "waiting_for_lawyer"
    _ = club.lawyer.post("{release}/approve", "")
    expect club.waiting_for(deal) == "waivers" and club.sales.get(contract).body == signed.body
    expect club.board.post("{release}/approve", "").text_at("stage") == "effective"

    expect club.sales.get(deal).json_at("clearance.conflicts") == "[]"
    expect club.waiting_for(deal) == "lawyer"
    expect brewer.get("/waiver-requests").int_at("requests.size") == 0
    expect club.sales.get(contract).json_at("items") == signed.json_at("items")
    expect holds_of(club, contract)
      == [Holding { scopes: [drinks(" -/drinks/water", last: 2030)], match_scopes: [drinks("")] }]
    own = brewer.get("/contracts")
    expect own.json_at("contracts.0.items") == signed.json_at("items")
    expect own.json_at("contracts.0.holds") == club.sales.get(contract).json_at("holds")

    wider = club.sales.get(club.enter("rival", one_season("", 2028)))
    expect wider.json_at("clearance.proposal") == json.encode(one_season("/water", 2028))
  })
}
