// The contracts from before the service, which the lawyer records.
import time
import server/scenarios
import ./club { answer, has_turn, matched_deal, new_sponsor, open_club, record, with_server }
import ./offer_scenes { sold_to_others, with_drinks_matcher, with_two_matchers }
import ./samples { banks, beer, beer_in, matchable, scope_of, water }
import ./terms { Item }

test "a contract from before the service has no round, and ranks by its own date" with scenarios {
  with_two_matchers((club, brewer, _) => {
    veteran = new_sponsor(club.admin, "veteran")
    item = Item {
      ..beer(),
      exclusive: false,
      right_to_match: matchable(scope_of("/drinks"), 1).right_to_match,
    }

    expect record(club.sales, "veteran", item, "2020-01-15").status() == 403
    expect record(club.lawyer, "veteran", item, "2027-03-02").text_at("error") == "future_date"

    contract = "/deals/{record(club.lawyer, "veteran", item, "2020-01-15").text_at("id")}"
    expect club.sales.get(contract).text_at("signed_on") == "2020-01-15"
    expect club.sales.get(contract).json_at("clearance.to_be_asked") == "[]"
    expect club.revise(contract, [water()]).text_at("error") == "signed_on_paper"
    expect club.sales.post("{contract}/sign", "").text_at("error") == "waiting_for_lawyer"
    club.sign(contract)

    _ = club.submit("bidder", [beer()])
    expect has_turn(veteran) and not has_turn(brewer)
  })
}

test "an existing contract that's dated today has no round, and is no sold offer" with scenarios {
  with_drinks_matcher((club, brewer, _) => {
    today = "{time.date(Clock.now())}"
    contract = "/deals/{record(club.lawyer, "rival", beer_in(2028), today).text_at("id")}"
    expect not has_turn(brewer)
    club.sign(contract)
    expect sold_to_others(brewer).is_empty()
  })
}

test "a contract from before the service can't be recorded over an exclusive right" with scenarios {
  with_two_matchers((club, _, _) => {
    club.sign(club.submit("brewer", [beer()]))
    expect record(club.lawyer, "bidder", beer(), "2020-01-15").text_at("waiting_for") == "waivers"
  })
}

test "of two rights with the same priority and date, the one that was entered first wins"
    with scenarios {
  with_server(() => {
    club = open_club()
    _ = new_sponsor(club.admin, "bidder")
    sponsors = ["zeta", "alpha"].map(id => {
      sponsor = new_sponsor(club.admin, id)
      recorded = record(club.lawyer, id, matchable(scope_of("/drinks"), 1), "2020-01-15")
      club.sign("/deals/{recorded.text_at("id")}")
      sponsor
    })

    deal = club.submit("bidder", [beer()])
    expect answer(sponsors[0], "match").status() == 204

    // Otherwise each could take the deal from the other, without end.
    expect not has_turn(sponsors[1])
    club.sign(matched_deal(club, deal))
  })
}

test "no deal is signed over an existing contract that's recorded but not yet confirmed"
    with scenarios {
  with_server(() => {
    club = open_club()
    for id in ["bidder", "veteran"] { _ = new_sponsor(club.admin, id) }
    (deal, unrelated) = (club.submit("bidder", [beer()]), club.submit("bidder", [banks()]))
    club.approve_fully(deal)
    held = each(beer(), matchable(scope_of("/drinks"), 1))
    contract = "/deals/{record(club.lawyer, "veteran", held, "2020-01-15").text_at("id")}"
    club.approve_fully(contract)

    expect club.sales.post("{deal}/sign", "").text_at("error") == "unconfirmed_contract"
    expect "/deals/{club.sales.get(deal).text_at("clearance.unconfirmed_contracts.0")}" == contract
    club.sign(unrelated)
    if each(true, false) {
      expect club.sales.post("{contract}/sign", "").status() == 200
      expect club.waiting_for(deal) == if held.exclusive { "waivers" } else { "match_round" }
    } else {
      _ = club.lawyer.post("{contract}/reject", `{"version":1}`)
      expect club.sales.post("{deal}/sign", "").status() == 200
    }
  })
}

test "sales can't withdraw an existing contract, but the lawyer or the board can reject it"
    with scenarios {
  with_server(() => {
    club = open_club()
    for id in ["rival", "bank"] { _ = new_sponsor(club.admin, id) }
    contract = "/deals/{record(club.lawyer, "bank", banks(), "2020-01-15").text_at("id")}"
    deal = club.submit("rival", [banks()])
    club.approve_fully(deal)
    expect club.waiting_for(deal) == "earlier_deals"

    refusal = club.sales.post("{contract}/withdraw", "")
    expect refusal.status() == 409 and refusal.text_at("error") == "signed_on_paper"
    expect refusal.contains("the lawyer or the board rejects it")
    expect club.sales.post("{deal}/sign", "").text_at("error") == "unconfirmed_contract"

    decider = if each(true, false) { club.lawyer } else { club.board }
    expect decider.post("{contract}/reject", `{"version":1}`).status() == 200
    expect club.sales.post("{deal}/sign", "").text_at("stage") == "signed"
  })
}
