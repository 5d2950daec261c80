// The club sells a place ahead of an older right to match only knowingly.
import json
import tasks
import server/scenarios
import ./club {
  Club, after, each_delay, id_of, new_sponsor, open_club, record, refusal, with_server,
}
import ./ranks { Outranked }
import ./samples { item_of, matchable, scope_of }
import ./terms { Item, Priority }
import ./scope { Scope }

// Returns an item for R$1 in `category`, which grants a right to match within `right`.
fn one_real_item(category: Str, right: Str, priority: Priority) -> Item {
  Item {
    ..item_of(scope_of(category, first: 2026, last: 2026), 1),
    right_to_match: matchable(scope_of(right), priority).right_to_match,
  }
}

// Runs a scene in which the brewer may match beer, at priority 2. It gets the brewer's contract.
fn with_right_to_outrank(scene: fn(Club, Str)) {
  with_server(() => {
    club = open_club()
    for id in ["brewer", "rival", "bank"] { _ = new_sponsor(club.admin, id) }
    contract = club.submit("brewer", [one_real_item("/drinks/beer", "/drinks/beer", 2)])
    club.sign(contract)
    scene(club, contract)
  })
}

test "a clearance shows who would be put behind, and where" with scenarios {
  with_right_to_outrank((club, contract) => {
    deal = club.enter("rival", [one_real_item("/drinks/water", "/", 1)])
    overlap: List<Scope> = [scope_of("/drinks/beer")]
    expect club.outranked_by(deal)
      == [Outranked { item: 0, contract: id_of(contract), sponsor: "brewer", overlap }]

    level = club.submit("rival", [one_real_item("/drinks/water", "/", 2)])
    expect club.outranked_by(level).is_empty()
    for approver in [club.lawyer, club.board] {
      expect club.approve(approver, level).status() == 200
    }

    expect club.sales.post("{level}/sign", "").status() == 200
  })
}

test "an existing contract outranks none" with scenarios {
  with_right_to_outrank((club, _) => {
    recorded = record(club.lawyer, "bank", one_real_item("/banks", "/", 1), "2020-01-15")
    expect recorded.json_at("clearance.outranks") == "[]"
    contract = "/deals/{recorded.text_at("id")}"
    for approver in [club.lawyer, club.board] {
      expect club.approve(approver, contract).status() == 200
    }

    expect club.sales.post("{contract}/sign", "").status() == 200
  })
}

test "no deal is signed ahead of a contract that's recorded but not yet confirmed" with scenarios {
  with_right_to_outrank((club, _) => {
    deal = club.submit("rival", [one_real_item("/drinks/water", "/banks", 1)])
    club.approve_fully(deal)
    id = record(club.lawyer, "bank", one_real_item("/banks", "/banks", 3), "2020-01-15")
      .text_at("id")

    expect club.sales.get(deal).json_at("clearance.unconfirmed_contracts") == json.encode([id])
    expect club.outranked_by(deal).is_empty() and club.waiting_for(deal) == "earlier_deals"
    expect refusal(club.sales.post("{deal}/sign", "")) == "unconfirmed_contract"

    club.sign("/deals/{id}")
    expect club.waiting_for(deal) == "lawyer"
  })
}

test "the lawyer and the board each have to name the contract that's put behind" with scenarios {
  with_right_to_outrank((club, contract) => {
    (deal, id) = (club.submit("rival", [one_real_item("/drinks/water", "/", 1)]), id_of(contract))
    for (role, approver) in [("lawyer", club.lawyer), ("board", club.board)] {
      expect refusal(club.approve(approver, deal)) == "outranks"
      expect refusal(club.approve_ahead_of(approver, deal, [id_of(deal)])) == "outranks"
      approved = club.approve_ahead_of(approver, deal, [id, "none", id])
      expect approved.json_at("approvals.{role}.ahead_of") == json.encode([id])
    }

    expect club.sales.post("{deal}/sign", "").text_at("stage") == "signed"
  })
}

test "a deal that comes to outrank another contract needs both approvals again" with scenarios {
  with_right_to_outrank((club, contract) => {
    deal = club.submit("rival", [one_real_item("/drinks/water", "/", 1)])
    loans = club.submit("bank", [one_real_item("/banks", "/banks", 3)])
    both: List<Text> = [id_of(contract), id_of(loans)]
    expect club.approve_ahead_of(club.lawyer, deal, both).status() == 200
    if each(true, false) {
      expect club.approve_ahead_of(club.board, deal, both).status() == 200
    }

    club.sign(loans)
    expect club.waiting_for(deal) == "lawyer"
    expect refusal(club.sales.post("{deal}/sign", "")) == "waiting_for_lawyer"
    expect refusal(club.approve_ahead_of(club.board, deal, both)) == "waiting_for_lawyer"
    for (approver, next) in [(club.lawyer, "board"), (club.board, "signature")] {
      for one in both {
        expect refusal(club.approve_ahead_of(approver, deal, [one])) == "outranks"
      }

      expect club.approve_ahead_of(approver, deal, both).text_at("waiting_for") == next
    }

    expect club.sales.post("{deal}/sign", "").text_at("stage") == "signed"
  })
}

test "a deal that's signed along with one that it outranks goes first, or is approved again"
    with scenarios {
  with_right_to_outrank((club, _) => {
    deals = [
      club.submit("bank", [one_real_item("/banks", "/banks", 3)]),
      club.submit("rival", [one_real_item("/drinks/water", "/banks", 1)]),
    ]

    for deal in deals { club.approve_fully(deal) }
    delays = [each_delay(), each_delay()]
    replies = simulate(only: [], () => {
      tasks.map_index(2, i => after(delays[i], () => club.sales.post("{deals[i]}/sign", "")))
    })

    expect replies[0].status() == 200
    if replies[1].status() == 200 {
      signed_at = replies.map(reply => json.decode<Moment>(reply.json_at("closed.at")))
      expect signed_at[1] <= signed_at[0]
    } else {
      expect refusal(replies[1]) == "waiting_for_lawyer"
    }
  })
}
