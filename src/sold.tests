import server/scenarios { TestClient, becomes_true, day, kill, move_clock, start, wait }
import ./club {
  Club, answer, first_contract, has_turn, matched_deal, new_sponsor, open_club, with_server,
}
import ./offer_scenes { add_cola_with_caps, items_shown, sold_to_others, with_drinks_matcher }
import ./release_scenes { agree, end_for_cause, put_into_effect }
import ./samples { banks, beer_in, drinks, granting, item_of, matchable, scope_of, water_in }
import ./terms { Reais }
import ./scope { Season }

fn time_in(club: Club, deal: Str, field: Str) -> Moment {
  json.decode<Moment>(club.sales.get(deal).json_at(field))
}

// Declines the sponsor's turn on `deal`, and returns the time that the club has for that.
fn decline(club: Club, sponsor: TestClient, deal: Str) -> Moment {
  wait(1s)
  expect answer(sponsor, "decline").status() == 204
  time_in(club, deal, "round.passes.{club.sales.get(deal).int_at("round.passes.size") - 1}.at")
}

// Returns the time of the signing.
fn sign(club: Club, deal: Str) -> Moment {
  wait(1s)
  club.sign(deal)
  time_in(club, deal, "closed.at")
}

test "a declined deal is listed once it's signed, without its buyer" with scenarios {
  with_drinks_matcher((club, brewer, _) => {
    deal = club.submit("rival", [beer_in(2028)])
    expect brewer.get("/sold-offers").body == `{"sold":[]}`
    offered = brewer.get("/offers").json_at("offers.0.items")
    passed_at = decline(club, brewer, deal)
    club.approve_fully(deal)
    expect sold_to_others(brewer).is_empty()

    wait(1s)
    _ = club.sales.post("{deal}/sign", "")
    signed_at = time_in(club, deal, "closed.at")
    expect sold_to_others(brewer)
      == [SoldOffer { items: [beer_in(2028)], price: 1000, passed_at, signed_at }]
    reply = brewer.get("/sold-offers")
    expect reply.json_at("sold.0.items") == offered and not reply.contains("rival")
  })
}

test "a deal that was raised after the pass shows its final price" with scenarios {
  with_drinks_matcher((club, brewer, _) => {
    deal = club.submit("rival", [beer_in(2028, 1000)])
    passed_at = decline(club, brewer, deal)
    _ = club.revise(deal, [beer_in(2028, 1200)])
    signed_at = sign(club, deal)
    expect sold_to_others(brewer)
      == [SoldOffer { items: [beer_in(2028, 1200)], price: 1200, passed_at, signed_at }]
  })
}

test "a deal that was lowered is listed once, with the second pass" with scenarios {
  with_drinks_matcher((club, brewer, _) => {
    deal = club.submit("rival", [beer_in(2028, 1000)])
    _ = decline(club, brewer, deal)
    _ = club.revise(deal, [beer_in(2028, 800)])
    passed_at = decline(club, brewer, deal)
    signed_at = sign(club, deal)
    expect sold_to_others(brewer)
      == [SoldOffer { items: [beer_in(2028, 800)], price: 800, passed_at, signed_at }]
  })
}

test "silence is a pass at the deadline, and the price adds up the items" with scenarios {
  with_drinks_matcher((club, brewer, _) => {
    items: List<Item> = [beer_in(2028, 600.50), water_in(2028, 400)]
    deal = club.submit("rival", items)
    passed_at = time_in(club, deal, "round.turn.deadline")
    move_clock(day * 11)
    expect becomes_true(10s, () => not has_turn(brewer))
    signed_at = sign(club, deal)
    expect sold_to_others(brewer) == [SoldOffer { items, price: 1000.50, passed_at, signed_at }]
    expect brewer.get("/sold-offers").json_at("sold.0.price") == "1000.50"
  })
}

test "a match by a sponsor behind is listed once it's signed" with scenarios {
  with_drinks_matcher((club, brewer, rival) => {
    cola = add_cola_with_caps(club)
    bid = club.submit("rival", [beer_in(2028)])
    passed_at = decline(club, brewer, bid)
    _ = answer(cola, "match")
    expect sold_to_others(brewer).is_empty()

    signed_at = sign(club, matched_deal(club, bid))
    expect sold_to_others(brewer)
      == [SoldOffer { items: [beer_in(2028)], price: 1000, passed_at, signed_at }]
    expect not brewer.get("/sold-offers").contains("cola")
    expect sold_to_others(cola).is_empty() and sold_to_others(rival).is_empty()
  })
}

test "the latest signed is first, and the list outlasts the buyer's release and a restart"
    with scenarios {
  with_drinks_matcher((club, brewer, rival) => {
    deals = [Season(2028), 2029, 2030, 2031].map(season => club.submit("rival", [beer_in(season)]))
    for deal in deals { _ = decline(club, brewer, deal) }
    expect club.sales.post("{deals[0]}/withdraw", "").status() == 200
    expect club.board.post("{deals[1]}/reject", `{"version":1}`).status() == 200
    for deal in [deals[3], deals[2]] { _ = sign(club, deal) }
    listed = sold_to_others(brewer)
    expect items_shown(brewer) == [[beer_in(2030)], [beer_in(2031)]]

    put_into_effect(club, rival, end_for_cause(club.lawyer, deals[3], 2027))
    expect sold_to_others(brewer) == listed
    kill()
    start([])
    expect sold_to_others(brewer) == listed
  })
}

test "an item that the sponsor can't match is in neither the items nor the price" with scenarios {
  with_drinks_matcher((club, brewer, _) => {
    deal = club.submit("rival", [banks(), beer_in(2028), beer_in(2034, 7000)])
    passed_at = decline(club, brewer, deal)
    signed_at = sign(club, deal)
    expect sold_to_others(brewer)
      == [SoldOffer { items: [beer_in(2028)], price: 1000, passed_at, signed_at }]
  })
}

test "a sponsor that lost its right after it passed doesn't learn the final price" with scenarios {
  with_drinks_matcher((club, brewer, _) => {
    cola = add_cola_with_caps(club)
    deal = club.submit("rival", [beer_in(2028, 1000)])
    for sponsor in [brewer, cola] { _ = decline(club, sponsor, deal) }
    put_into_effect(club, brewer, end_for_cause(club.lawyer, first_contract(brewer), 2028))
    _ = club.revise(deal, [beer_in(2028, 1200)])
    _ = sign(club, deal)
    expect items_shown(brewer).is_empty() and items_shown(cola) == [[beer_in(2028, 1200)]]
  })
}

test "an item is shown just if one of the sponsor's rights took it in whole when it was signed"
    with scenarios {
  with_drinks_matcher((club, brewer, _) => {
    deal = club.submit("rival", [beer_in(2028, 1000), water_in(2028, 400)])
    passed_at = decline(club, brewer, deal)
    lost = each(drinks("/water"), scope_of("/drinks/water", "/br/sp"))
    release = agree(club.sales, first_contract(brewer), [], [lost])
    is_lost_first = each(true, false)
    if is_lost_first { put_into_effect(club, brewer, release) }
    signed_at = sign(club, deal)
    (items, price): (List<Item>, Reais) = if is_lost_first {
      ([beer_in(2028)], 1000)
    } else {
      ([beer_in(2028), water_in(2028)], 1400)
    }

    listed = [SoldOffer { items, price, passed_at, signed_at }]
    expect sold_to_others(brewer) == listed
    if not is_lost_first { put_into_effect(club, brewer, release) }
    expect sold_to_others(brewer) == listed
    club.sign(club.submit("brewer", [matchable(drinks("/water"), 3)]))
    expect sold_to_others(brewer) == listed
  })
}

test "an entry outlasts the loss of one season, of all of them, and a restart" with scenarios {
  with_drinks_matcher((club, brewer, _) => {
    items: List<Item> = [item_of(drinks("/beer", 2028, 2033))]
    deal = club.submit("rival", items)
    passed_at = decline(club, brewer, deal)
    listed = [SoldOffer { items, price: 1000, passed_at, signed_at: sign(club, deal) }]
    for season in [2033, 2027] {
      put_into_effect(club, brewer, end_for_cause(club.lawyer, first_contract(brewer), season))
      expect sold_to_others(brewer) == listed
    }

    kill()
    start([])
    expect sold_to_others(brewer) == listed
  })
}

test "an item that was signed after the right was lost stays hidden, even with a new right"
    with scenarios {
  with_drinks_matcher((club, brewer, _) => {
    deal = club.submit("rival", [beer_in(2028, 1000), water_in(2028, 1000)])
    passed_at = decline(club, brewer, deal)
    put_into_effect(club, brewer, agree(club.sales, first_contract(brewer), [], [drinks("/beer")]))
    _ = club.revise(deal, [beer_in(2028, 5555), water_in(2028, 1000)])
    listed = [
      SoldOffer {
        items: [water_in(2028, 1000)],
        price: 1000,
        passed_at,
        signed_at: sign(club, deal),
      },
    ]
    expect sold_to_others(brewer) == listed

    club.sign(club.submit("brewer", [matchable(drinks("/beer"), 1)]))
    expect sold_to_others(brewer) == listed
  })
}

test "a pass that a revision cancelled doesn't count" with scenarios {
  with_drinks_matcher((club, brewer, _) => {
    cola = add_cola_with_caps(club)
    (moved, lowered) =
      (club.submit("rival", [water_in(2028)]), club.submit("rival", [beer_in(2028, 1000)]))
    for deal in [moved, lowered] {
      for sponsor in [brewer, cola] { _ = decline(club, sponsor, deal) }
    }

    _ = club.revise(moved, [banks()])
    _ = club.revise(lowered, [beer_in(2028, 800)])
    _ = answer(brewer, "match")
    for deal in [moved, matched_deal(club, lowered)] { _ = sign(club, deal) }
    expect items_shown(brewer).is_empty() and items_shown(cola).is_empty()
  })
}

test "with two turns on a deal, the later pass counts, and follows its item into a match"
    with scenarios {
  with_server(() => {
    club = open_club()
    _ = new_sponsor(club.admin, "rival")
    brewer = club.new_matcher("brewer", drinks("/beer"), 1)
    club.sign(club.submit("brewer", [matchable(drinks("/water"), 2)]))
    cola = club.new_matcher("cola", drinks("/water"), 3)
    bid = club.submit("rival", [beer_in(2028), water_in(2028)])
    (on_beer, on_water) = (decline(club, brewer, bid), decline(club, brewer, bid))
    verb = each("decline", "match")
    _ = answer(cola, verb)
    signed_at = sign(club, bid)
    if verb == "decline" {
      expect sold_to_others(brewer) == [
        SoldOffer {
          items: [beer_in(2028), water_in(2028)],
          price: 1400,
          passed_at: on_water,
          signed_at,
        },
      ]
      expect items_shown(cola) == [[water_in(2028)]]
    } else {
      rest = SoldOffer { items: [beer_in(2028)], price: 1000, passed_at: on_beer, signed_at }
      expect sold_to_others(brewer) == [rest]
      matched_at = sign(club, matched_deal(club, bid))
      matched = SoldOffer {
        items: [water_in(2028)],
        price: 400,
        passed_at: on_water,
        signed_at: matched_at,
      }

      expect sold_to_others(brewer) == [matched, rest] and items_shown(cola).is_empty()
    }
  })
}

test "a deal isn't listed if a match took all that the sponsor passed on" with scenarios {
  with_drinks_matcher((club, brewer, _) => {
    cola = add_cola_with_caps(club)
    bid = club.submit("rival", [beer_in(2028), banks()])
    _ = decline(club, brewer, bid)
    _ = answer(cola, "match")
    _ = sign(club, bid)
    expect items_shown(brewer).is_empty()
    _ = sign(club, matched_deal(club, bid))
    expect items_shown(brewer) == [[beer_in(2028)]]
  })
}

test "an item that the sponsor wasn't asked about isn't shown, even within its right"
    with scenarios {
  with_server(() => {
    club = open_club()
    _ = club.new_matcher("rival", drinks("/water"), 1)
    brewer = club.new_matcher("brewer", drinks(""), 2)
    deal = club.submit("rival", [beer_in(2028), water_in(2028), banks()])
    _ = decline(club, brewer, deal)
    _ = sign(club, deal)
    club.sign(club.submit("brewer", [matchable(scope_of("/banks"), 1)]))
    expect items_shown(brewer) == [[beer_in(2028)]]
  })
}

test "an item shows the whole right to match that it was signed with, as its offer did"
    with scenarios {
  with_drinks_matcher((club, brewer, rival) => {
    item = granting(drinks("/beer", 2028, 2028), scope_of("/"), 2)
    deal = club.submit("rival", [item])
    _ = decline(club, brewer, deal)
    _ = sign(club, deal)
    put_into_effect(
      club,
      rival,
      agree(club.sales, deal, [scope_of("/", "/br")], [scope_of("/banks")]),
    )
    expect items_shown(brewer) == [[item]]
  })
}
