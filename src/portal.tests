import json
import tasks
import server/scenarios { TestClient, becomes_true, day, kill, move_clock, start, wait }
import ./club {
  after, answer, each_delay, has_turn, id_of, matched_deal, new_sponsor, open_club, send_waiver,
  turn_of, with_server,
}
import ./offer_scenes { with_two_matchers }
import ./samples { banks, beer, item_of, matchable, scope_of, water }
import ./terms { Item }
import ./holdings { Holding }

fn shown_to(sponsor: TestClient) -> List<Item> {
  json.decode<List<Item>>(sponsor.get("/offers").json_at("offers.0.items"))
}

test "sponsors are asked in priority order, each about what it may match" with scenarios {
  with_two_matchers((club, brewer, cola) => {
    deal = club.enter("bidder", [beer(), water(), banks()])
    expect club.sales.get(deal).json_at("clearance.to_be_asked") == `["brewer","cola"]`
    expect not has_turn(brewer)

    _ = club.sales.post("{deal}/submit", "")
    expect shown_to(brewer) == [beer()] and not has_turn(cola)
    expect cola.post("{turn_of(brewer)}/decline", "").status() == 404
    expect club.sales.post("{turn_of(brewer)}/decline", "").status() == 403

    expect answer(brewer, "decline").status() == 204
    expect shown_to(cola) == [beer(), water()] and not has_turn(brewer)
    expect club.approve(club.lawyer, deal).text_at("error") == "waiting_for_match_round"
    _ = answer(cola, "decline")
    club.sign(deal)
  })
}

test "a lower price gives new turns, even after the approvals, and a higher one doesn't"
    with scenarios {
  with_two_matchers((club, brewer, cola) => {
    deal = club.submit("bidder", [beer(1000), banks(5000)])
    for sponsor in [brewer, cola] { _ = answer(sponsor, "decline") }
    expect club.revise(deal, [beer(1500), banks(5000)]).text_at("waiting_for") == "lawyer"

    for lowered in [[beer(1499.99), banks(5000)], [beer(1499.99), banks(4000)]] {
      club.approve_fully(deal)
      _ = club.revise(deal, lowered)
      expect club.sales.post("{deal}/sign", "").text_at("error") == "waiting_for_match_round"
      for sponsor in [brewer, cola] {
        expect shown_to(sponsor) == [beer(1499.99)]
        _ = answer(sponsor, "decline")
      }
    }

    club.sign(deal)
  })
}

test "an answer to terms that have since changed doesn't count" with scenarios {
  with_two_matchers((club, brewer, _) => {
    deal = club.submit("bidder", [beer(1000)])
    seen = turn_of(brewer)
    _ = club.revise(deal, [beer(10)])
    expect brewer.post("{seen}/decline", "").status() == 404
    expect shown_to(brewer) == [beer(10)]
    _ = club.sales.post("{deal}/withdraw", "")
    expect not has_turn(brewer)
  })
}

test "silence passes the turn on, even across a restart" with scenarios {
  with_two_matchers((club, brewer, cola) => {
    deal = club.submit("bidder", [beer()])
    move_clock(day * 10 - 1m)
    wait(10s)
    expect has_turn(brewer)

    kill()
    move_clock(day * 12)
    start([])
    expect becomes_true(10s, () => has_turn(cola))
    expect club.sales.get(deal).text_at("round.passes.0.sponsor") == "brewer"

    // Cola's ten days began when it was asked.
    move_clock(day * 7)
    wait(10s)
    expect has_turn(cola) and not has_turn(brewer)
  })
}

test "a sponsor with several rights gets the longest time, as they stand when its turn opens"
    with scenarios {
  with_server(() => {
    club = open_club()
    (brewer, _) = (new_sponsor(club.admin, "brewer"), new_sponsor(club.admin, "rival"))
    club.sign(club.submit("brewer", [matchable(scope_of("/drinks/beer"), 2, days: 2)]))
    earlier = club.submit("rival", [beer()])
    (category, days) = each(("/drinks/beer", 30), ("/drinks/water", 2))
    club.sign(club.submit("brewer", [matchable(scope_of(category), 3, days: 30)]))
    later = club.submit("rival", [beer()])

    expect brewer.get("/offers").int_at("offers.size") == 2
    for (deal, lasts) in [(earlier, day * 2), (later, day * days)] {
      deadline = json.decode<Moment>(club.sales.get(deal).json_at("round.turn.deadline"))
      expect lasts - 1m < deadline - Clock.now() <= lasts
    }
  })
}

test "a price cut just after a deadline gives a new turn, even before the job has run"
    with scenarios {
  with_two_matchers((club, brewer, cola) => {
    deal = club.submit("bidder", [beer(), banks(5000)])
    move_clock(day * 10 + 1s)
    expect club.revise(deal, [beer(), banks(4000)]).status() == 200
    wait(10s)
    expect has_turn(brewer) and not has_turn(cola)
  })
}

test "an item that's partly matchable is shown to nobody until it's split" with scenarios {
  with_two_matchers((club, brewer, cola) => {
    deal = club.submit("bidder", [item_of(scope_of("/drinks"))])
    expect club.waiting_for(deal) == "split" and not has_turn(brewer) and not has_turn(cola)

    parts = ["inside", "outside"].map(part => {
      scopes = json.decode<List<Scope>>(club.sales.get(deal).json_at("clearance.splits.0.{part}"))
      Item { scopes, exclusive: true, price: 500 }
    })

    _ = club.revise(deal, parts)
    expect shown_to(brewer) == [beer(500)]
  })
}

test "a right that's signed after a deal was approved still gets its turn" with scenarios {
  with_two_matchers((club, _, _) => {
    deal = club.submit("bidder", [banks()])
    club.approve_fully(deal)
    bank = club.new_matcher("bank", scope_of("/banks"), 1)
    expect club.sales.post("{deal}/sign", "").text_at("error") == "waiting_for_match_round"
    _ = answer(bank, "decline")
    expect club.sales.post("{deal}/sign", "").status() == 200
  })
}

test "declining to match doesn't give up an exclusive right" with scenarios {
  with_two_matchers((club, brewer, cola) => {
    club.sign(club.submit("brewer", [beer()]))
    deal = club.submit("bidder", [beer()])
    for sponsor in [brewer, cola] { _ = answer(sponsor, "decline") }
    expect club.waiting_for(deal) == "waivers"
    _ = send_waiver(brewer, deal, beer().scopes)
    club.sign(deal)
  })
}

test "the first sponsor to match takes the deal, and those behind it aren't asked" with scenarios {
  with_two_matchers((club, brewer, cola) => {
    deal = club.submit("bidder", [beer()])
    expect answer(brewer, "match").status() == 204
    expect club.sales.get(deal).text_at("stage") == "matched" and not has_turn(cola)

    survivor = matched_deal(club, deal)
    expect club.sales.get(survivor).text_at("sponsor") == "brewer"
    expect club.sales.get(survivor).json_at("items") == json.encode([beer()])
    club.sign(survivor)
  })
}

test "each sponsor takes what it matched, and the bidder keeps the rest" with scenarios {
  with_two_matchers((club, brewer, cola) => {
    deal = club.submit("bidder", [beer(), water(), banks()])
    _ = answer(brewer, "match")
    expect shown_to(cola) == [water()]
    _ = answer(cola, "match")
    expect club.sales.get(deal).json_at("items") == json.encode([banks()])
    for survivor in [deal, matched_deal(club, deal, 0), matched_deal(club, deal, 1)] {
      club.sign(survivor)
    }
  })
}

test "the price for a sponsor that matched can't be lowered behind the one ahead" with scenarios {
  with_two_matchers((club, brewer, cola) => {
    deal = club.submit("bidder", [beer()])
    _ = answer(brewer, "decline")
    _ = answer(cola, "match")
    survivor = matched_deal(club, deal)
    expect club.waiting_for(survivor) == "lawyer"
    expect club.revise(survivor, [beer(900)]).text_at("error") == "binding_match"
    expect club.sales.get(survivor).json_at("items") == json.encode([beer()])
      and not has_turn(brewer)
  })
}

test "a waiver for the bidder isn't one for the sponsor that matches" with scenarios {
  with_two_matchers((club, brewer, cola) => {
    club.sign(club.submit("brewer", [beer()]))
    deal = club.submit("bidder", [beer()])
    _ = send_waiver(brewer, deal, beer().scopes)
    _ = answer(brewer, "decline")
    _ = answer(cola, "match")
    expect club.waiting_for(matched_deal(club, deal)) == "waivers"
  })
}

test "when a match, a decline and a price cut come together, no stale answer counts"
    with scenarios {
  with_two_matchers((club, brewer, _) => {
    deal = club.submit("bidder", [beer(1000)])
    (turn, cut) =
      (turn_of(brewer), json.object().put("version", 1).put("items", [beer(10)]).finish())
    delays = [each_delay(), each_delay(), each_delay()]
    (matched, declined, revised) = simulate(
      only: [],
      () => tasks.all(
        () => after(delays[0], () => brewer.post("{turn}/match", "").status()),
        () => after(delays[1], () => brewer.post("{turn}/decline", "").status()),
        () => after(delays[2], () => club.sales.put(deal, cut).status()),
      ),
    )

    if matched == 204 {
      expect (declined, revised) == (404, 409)
      expect club.sales.get(matched_deal(club, deal)).json_at("items") == json.encode([beer(1000)])
    } else {
      expect (matched, revised) == (404, 200) and shown_to(brewer) == [beer(10)]
    }
  })
}

test "a match at the deadline either takes the deal or passes it on, and never both"
    with scenarios {
  with_two_matchers((club, brewer, cola) => {
    deal = club.submit("bidder", [beer()])
    turn = turn_of(brewer)
    move_clock(day * 10 - 5s)
    deadline = json.decode<Moment>(brewer.get("/offers").json_at("offers.0.deadline"))
    wait(deadline - Clock.now() - 2ms)
    delay = each_delay() + each(0s, 1ms, 3s)
    (sent_at, status) = simulate(only: [], () => {
      after(delay, () => (Clock.now(), brewer.post("{turn}/match", "").status()))
    })

    wait(10s)

    seen = club.sales.get(deal)
    outcome = (seen.text_at("stage"), seen.int_at("round.passes.size"), has_turn(cola))
    if status == 204 {
      matched_at = json.decode<Moment>(seen.json_at("closed.at"))
      expect sent_at < deadline and matched_at < deadline and outcome == ("matched", 0, false)
    } else {
      expect status is 404 | 409 and outcome == ("submitted", 1, true)
    }
  })
}

test "a deal that's signed along with a right to match it goes first, or waits for its turn"
    with scenarios {
  with_two_matchers((club, _, _) => {
    bank = new_sponsor(club.admin, "bank")
    deals = [
      club.submit("bank", [matchable(scope_of("/banks"), 1)]),
      club.submit("bidder", [banks()]),
    ]
    for deal in deals { club.approve_fully(deal) }
    delays = [each_delay(), each_delay()]
    replies = simulate(only: [], () => {
      tasks.map_index(2, i => after(delays[i], () => club.sales.post("{deals[i]}/sign", "")))
    })

    expect replies[0].status() == 200
    if replies[1].status() == 200 {
      signed_at = replies.map(reply => json.decode<Moment>(reply.json_at("closed.at")))
      expect signed_at[1] <= signed_at[0] and not has_turn(bank)
    } else {
      expect replies[1].text_at("error") == "waiting_for_match_round"
        and shown_to(bank) == [banks()]
    }
  })
}

test "whatever fails, a match makes one deal and takes its items from the bidder" with scenarios {
  with_two_matchers((club, brewer, _) => {
    deal = club.submit("bidder", [beer(), banks()])
    (retrying, path) = (brewer.with_header("idempotency-key", "k"), "{turn_of(brewer)}/match")
    first_try = simulate(() => retrying.post(path, ""))
    if first_try.end is :status(204) { expect not has_turn(brewer) }

    expect retrying.post(path, "").status() == 204
    expect club.sales.get("/deals?stage=submitted").int_at("deals.size") == 2
    expect club.sales.get(deal).json_at("items") == json.encode([banks()])
  })
}

test "a sponsor is shown its own signed contracts, which hold all that they signed" with scenarios {
  with_server(() => {
    club = open_club()
    (brewer, rival) = (new_sponsor(club.admin, "brewer"), new_sponsor(club.admin, "rival"))
    items: List<Item> = [banks(), matchable(scope_of("/drinks"), 1)]
    contract = club.submit("brewer", items)
    expect not club.sales.get(contract).contains("holds")
    club.sign(contract)
    _ = club.submit("brewer", [beer()])

    holds: List<Holding> = [
      Holding { scopes: items[0].scopes, match_scopes: [] },
      Holding { scopes: items[1].scopes, match_scopes: [scope_of("/drinks")] },
    ]

    own = json.object().put("id", id_of(contract)).put("items", items).put("holds", holds).finish()
    expect brewer.get("/contracts").json_at("contracts") == "[{own}]"
    expect rival.get("/contracts").json_at("contracts") == "[]"
    expect club.sales.get(contract).json_at("holds") == json.encode(holds)
    expect club.sales.get(contract).json_at("releases") == "[]"
  })
}
