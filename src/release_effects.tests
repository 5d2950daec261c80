// What a release does to its contract, and to the deals that are open.
import json
import tasks
import server/scenarios { TestClient, day, kill, start, wait }
import ./club {
  after, answer, each_delay, first_contract, has_turn, id_of, matched_deal, new_sponsor, record,
  refusal, send_waiver, turn_of,
}
import ./holdings { Holding }
import ./offer_scenes { with_drinks_matcher }
import ./release_scenes {
  add_cola_with_banks, agree, end_for_cause, holds_of, release_path, put_into_effect, taken_by,
  with_drinks_contract,
}
import ./samples { beer_in, drinks, granting, item_of, scope_of }
import ./terms { Item }
import ./scope { Scope, Season }

fn one_season(below: Str, season: Season) -> List<Item> { [item_of(drinks(below, season, season))] }

test "an agreed release frees a deal once the board has approved it, and no sooner" with scenarios {
  with_drinks_contract((club, brewer, contract) => {
    (deal, signed) = (club.submit("rival", one_season("/water", 2028)), club.sales.get(contract))
    _ = answer(brewer, "decline")
    entered = agree(club.sales, contract, [drinks("/water", last: 2040)])
    expect entered.json_at("open_deals") == json.encode([id_of(deal)])

    release = release_path(entered)
    expect refusal(club.lawyer.post("{release}/approve", "")) == "waiting_for_sponsor"
    _ = brewer.post("{release}/consent", "")
    expect refusal(club.board.post("{release}/approve", "")) == "waiting_for_lawyer"
    _ = club.lawyer.post("{release}/approve", "")
    expect club.waiting_for(deal) == "waivers" and club.sales.get(contract).body == signed.body
    expect club.board.post("{release}/approve", "").text_at("stage") == "effective"

    expect club.sales.get(deal).json_at("clearance.conflicts") == "[]"
    expect club.waiting_for(deal) == "lawyer"
    expect brewer.get("/waiver-requests").int_at("requests.size") == 0
    expect club.sales.get(contract).json_at("items") == signed.json_at("items")
    expect holds_of(club, contract)
      == [Holding { scopes: [drinks(" -/drinks/water", last: 2030)], match_scopes: [drinks("")] }]
    own = brewer.get("/contracts")
    expect own.json_at("contracts.0.items") == signed.json_at("items")
    expect own.json_at("contracts.0.holds") == club.sales.get(contract).json_at("holds")

    wider = club.sales.get(club.enter("rival", one_season("", 2028)))
    expect wider.json_at("clearance.proposal") == json.encode(one_season("/water", 2028))
  })
}

fn days_left(sponsor: TestClient) -> Int {
  deadline = json.decode<Moment>(sponsor.get("/offers").json_at("offers.0.deadline"))
  (deadline - Clock.now()).seconds().ceil_div(day.seconds())
}

test "a sponsor that's ended for cause loses its turn without a pass" with scenarios {
  with_drinks_contract((club, brewer, contract) => {
    cola = add_cola_with_banks(club)
    deal = club.submit("rival", one_season("/beer", 2028))
    lost_turn = turn_of(brewer)
    put_into_effect(club, brewer, end_for_cause(club.lawyer, contract, 2028))

    expect not has_turn(brewer) and brewer.post("{lost_turn}/match", "").status() == 404
    expect club.sales.get(deal).json_at("round.passes") == "[]" and days_left(cola) == 30
    _ = answer(cola, "decline")
    club.sign(deal)
    expect club.sales.get(deal).json_at("waivers") == "[]"

    earlier = club.sales.get(club.enter("rival", one_season("/beer", 2027)))
    expect earlier.text_at("clearance.conflicts.0.contract") == id_of(contract)
  })
}

test "a smaller right to match may need a split, and leaves a turn that's still due"
    with scenarios {
  with_drinks_contract((club, brewer, contract) => {
    wide = club.submit("rival", one_season("", 2031))
    narrow = club.submit("rival", one_season("/beer", 2032))
    turn = club.sales.get(narrow).json_at("round.turn")
    expect brewer.get("/offers").int_at("offers.size") == 2
    wait(1h)
    put_into_effect(club, brewer, agree(club.sales, contract, [], [drinks("/water")]))

    expect club.waiting_for(wide) == "split"
    for (part, below) in [("inside", " -/drinks/water"), ("outside", "/water")] {
      expect club.sales.get(wide).json_at("clearance.splits.0.{part}")
        == json.encode([drinks(below, 2031, 2031)])
    }

    expect brewer.get("/offers").int_at("offers.size") == 1
    expect club.sales.get(narrow).json_at("round.turn") == turn

    water = club.sales.get(club.enter("rival", one_season("/water", 2028)))
    expect water.text_at("clearance.conflicts.0.contract") == id_of(contract)
    expect water.json_at("clearance.to_be_asked") == "[]"
  })
}

test "a turn that loses one of its items opens again with the rest" with scenarios {
  with_drinks_contract((club, brewer, contract) => {
    deal = club.submit("rival", one_season("/beer", 2031) + one_season("/water", 2031))
    lost_turn = turn_of(brewer)
    put_into_effect(club, brewer, agree(club.sales, contract, [], [drinks("/water")]))

    expect brewer.post("{lost_turn}/match", "").status() == 404
    expect brewer.get("/offers").json_at("offers.0.items") == json.encode(one_season("/beer", 2031))
    expect club.sales.get(deal).json_at("round.passes") == "[]"
  })
}

test "a right that's gone gives a new turn no more time, and takes none from an open one"
    with scenarios {
  with_drinks_contract((club, brewer, _) => {
    longer = club.submit("brewer", [granting(scope_of("/banks"), drinks(""), 3, days: 30)])
    club.sign(longer)
    _ = club.submit("rival", one_season("/beer", 2031))
    put_into_effect(club, brewer, end_for_cause(club.lawyer, longer, 2027))
    expect days_left(brewer) == 30

    _ = answer(brewer, "decline")
    _ = club.submit("rival", one_season("/beer", 2032))
    expect days_left(brewer) == 10
  })
}

test "a match that loses its place ahead goes to those behind, and still binds" with scenarios {
  with_drinks_contract((club, brewer, contract) => {
    cola = add_cola_with_banks(club)
    deal = club.submit("rival", one_season("/beer", 2031))
    _ = answer(brewer, "match")
    matched = matched_deal(club, deal)
    club.approve_fully(matched)
    expect club.waiting_for(matched) == "signature" and not has_turn(cola)

    put_into_effect(club, brewer, agree(club.sales, contract, [], [drinks("")]))
    expect club.waiting_for(matched) == "match_round" and has_turn(cola)
    expect refusal(club.sales.post("{matched}/sign", "")) == "waiting_for_match_round"
    expect refusal(club.sales.post("{matched}/withdraw", "")) == "binding_match"
    if each(true, false) {
      _ = answer(cola, "decline")
      expect club.sales.post("{matched}/sign", "").text_at("stage") == "signed"
    } else {
      _ = answer(cola, "match")
      expect not has_turn(brewer)
      club.sign(matched_deal(club, matched))
    }
  })
}

test "a match holds up other deals even after its sponsor is ended for cause" with scenarios {
  with_drinks_matcher((club, brewer, _) => {
    bid = club.submit("rival", [beer_in(2028)])
    _ = answer(brewer, "match")
    put_into_effect(club, brewer, end_for_cause(club.lawyer, first_contract(brewer), 2027))
    _ = new_sponsor(club.admin, "cola")
    deal = club.submit("cola", [beer_in(2028)])
    club.approve_fully(deal)
    expect refusal(club.sales.post("{deal}/sign", "")) == "held_by_match"

    expect club.board.post("{matched_deal(club, bid)}/reject", `{"version":1}`).status() == 200
    expect club.sales.post("{deal}/sign", "").text_at("stage") == "signed"
  })
}

test "passes, waivers and approvals outlast a release" with scenarios {
  with_drinks_contract((club, brewer, contract) => {
    deal = club.submit("rival", one_season("", 2028))
    _ = answer(brewer, "decline")
    _ = send_waiver(brewer, deal, [drinks("")])
    club.approve_fully(deal)
    before = club.sales.get(deal)
    put_into_effect(club, brewer, agree(club.sales, contract, [drinks("/beer")], [drinks("/beer")]))

    signed = club.sales.post("{deal}/sign", "")
    for field in ["round", "waivers", "approvals"] {
      expect signed.json_at(field) == before.json_at(field)
    }
  })
}

test "a deal outranks only what's left of a right to match" with scenarios {
  with_drinks_contract(priority: 2, (club, brewer, contract) => {
    deal = club.submit("rival", [granting(scope_of("/banks"), drinks("", 2031, 2031), 1)])
    expect club.outranked_by(deal).flat_map(it => copy it.overlap) == [drinks("", 2031, 2031)]

    rest: List<Scope> = [drinks(" -/drinks/beer", 2031, 2031)]
    put_into_effect(club, brewer, agree(club.sales, contract, [], [drinks("/beer", 1900, 2999)]))
    expect club.outranked_by(deal).flat_map(it => copy it.overlap) == rest

    second = agree(club.sales, contract, [], [drinks("", 2031, 2031)])
    expect taken_by(second) == Holding { scopes: [], match_scopes: rest }
    put_into_effect(club, brewer, second)
    expect club.outranked_by(deal).is_empty()
    for approver in [club.lawyer, club.board] {
      expect club.approve(approver, deal).status() == 200
    }
  })
}

test "ending one contract leaves the sponsor's others, and outlasts a restart" with scenarios {
  with_drinks_contract((club, brewer, contract) => {
    renewal = club.submit("brewer", [item_of(drinks("/beer", 2031, 2032))])
    club.sign(renewal)
    (signed, entered) = (club.sales.get(contract), end_for_cause(club.lawyer, contract, 2027))
    put_into_effect(club, brewer, entered)
    kill()
    start([])

    ended = club.sales.get(contract)
    for field in ["stage", "items", "closed"] {
      expect ended.json_at(field) == signed.json_at(field)
    }

    expect ended.json_at("releases") == json.encode([entered.text_at("id")])
    expect holds_of(club, contract) == [Holding { scopes: [], match_scopes: [] }]

    deal = club.sales.get(club.enter("rival", [item_of(drinks(""))]))
    expect deal.json_at("clearance.to_be_asked") == "[]"
    expect deal.int_at("clearance.conflicts.size") == 1
    expect deal.text_at("clearance.conflicts.0.contract") == id_of(renewal)
    expect deal.json_at("clearance.conflicts.0.overlap")
      == json.encode([drinks("/beer", 2031, 2032)])
  })
}

test "nothing that would stop a signature stops a release" with scenarios {
  with_drinks_contract((club, brewer, contract) => {
    cola = add_cola_with_banks(club)
    waived = club.submit("rival", one_season("/beer", 2028))
    _ = answer(brewer, "decline")
    _ = answer(cola, "decline")
    _ = send_waiver(brewer, waived, [drinks("")])
    club.sign(waived)
    _ = club.submit("cola", one_season("/beer", 2028))
    _ = answer(brewer, "match")
    _ = record(club.lawyer, "cola", item_of(drinks("")), "2020-01-15")

    put_into_effect(club, brewer, end_for_cause(club.lawyer, waived, 2027))
    put_into_effect(club, brewer, end_for_cause(club.lawyer, contract, 2027))
  })
}

test "a match that's sent with the board's approval goes first, or finds no offer" with scenarios {
  with_drinks_contract((club, brewer, contract) => {
    deal = club.submit("rival", one_season("/beer", 2031))
    (turn, release) = (turn_of(brewer), release_path(end_for_cause(club.lawyer, contract, 2027)))
    _ = club.lawyer.post("{release}/approve", "")
    delays = [each_delay(), each_delay()]
    (matched, approved) = simulate(
      only: [],
      () => tasks.all(
        () => after(delays[0], () => brewer.post("{turn}/match", "")),
        () => after(delays[1], () => club.board.post("{release}/approve", "")),
      ),
    )

    expect approved.status() == 200 and not has_turn(brewer)
    if matched.status() == 204 {
      closed_at =
        [club.sales.get(deal), approved].map(it => json.decode<Moment>(it.json_at("closed.at")))
      expect closed_at[0] <= closed_at[1]
    } else {
      expect matched.status() == 404 and club.waiting_for(deal) == "lawyer"
    }
  })
}

test "whatever fails, a release and its effects are saved together" with scenarios {
  with_drinks_contract((club, brewer, contract) => {
    _ = club.submit("rival", one_season("/beer", 2031))
    release = release_path(end_for_cause(club.lawyer, contract, 2027))
    _ = club.lawyer.post("{release}/approve", "")
    retrying = club.board.with_header("idempotency-key", "k")
    first_try = simulate(() => retrying.post("{release}/approve", ""))

    is_effective = club.sales.get(release).text_at("stage") == "effective"
    if first_try.end is :status(200) { expect is_effective }
    expect has_turn(brewer) != is_effective
    expect holds_of(club, contract)[0].scopes.is_empty() == is_effective
    expect retrying.post("{release}/approve", "").status() == 200
    expect club.sales.get(contract).int_at("releases.size") == 1
  })
}
