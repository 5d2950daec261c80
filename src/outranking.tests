// The club sells a place ahead of an older right to match only knowingly.
import json
import server/scenarios
import ./club { Club, id_of, new_sponsor, open_club, record, refusal, with_server }
import ./ranks { Outranked }
import ./samples { item_of, matchable, scope_of }
import ./terms { Item, Priority }
import ./scope

// Returns an item for R$1 in `category`, which grants a right to match within `right`.
fn granting(category: Str, right: Str, priority: Priority) -> Item {
  Item {
    ..item_of(scope_of(category, first: 2026, last: 2026), 1),
    right_to_match: matchable(scope_of(right), priority).right_to_match,
  }
}

// Runs a scene in which the brewer may match beer, at priority 2. It gets the brewer's contract.
fn with_brewer(scene: fn(Club, Str)) {
  with_server(() => {
    club = open_club()
    for id in ["brewer", "rival", "bank"] { _ = new_sponsor(club.admin, id) }
    contract = club.submit("brewer", [granting("/drinks/beer", "/drinks/beer", 2)])
    club.sign(contract)
    scene(club, contract)
  })
}

fn outranked_by(club: Club, deal: Str) -> List<Outranked> {
  json.decode<List<Outranked>>(club.sales.get(deal).json_at("clearance.outranks"))
}

test "a clearance shows who would be put behind, and where" with scenarios {
  with_brewer((club, contract) => {
    deal = club.enter("rival", [granting("/drinks/water", "/", 1)])
    overlap: List<scope.Scope> = [scope_of("/drinks/beer")]
    expect outranked_by(club, deal)
      == [Outranked { item: 0, contract: id_of(contract), sponsor: "brewer", overlap }]

    level = club.submit("rival", [granting("/drinks/water", "/", 2)])
    expect outranked_by(club, level).is_empty()
    for approver in [club.lawyer, club.board] {
      expect club.approve(approver, level).status() == 200
    }

    expect club.sales.post("{level}/sign", "").status() == 200
  })
}

test "an existing contract outranks none" with scenarios {
  with_brewer((club, _) => {
    recorded = record(club.lawyer, "bank", granting("/banks", "/", 1), "2020-01-15")
    expect recorded.json_at("clearance.outranks") == "[]"
    contract = "/deals/{recorded.text_at("id")}"
    for approver in [club.lawyer, club.board] {
      expect club.approve(approver, contract).status() == 200
    }

    expect club.sales.post("{contract}/sign", "").status() == 200
  })
}

test "no deal is signed ahead of a contract that's recorded but not yet confirmed" with scenarios {
  with_brewer((club, _) => {
    deal = club.submit("rival", [granting("/drinks/water", "/banks", 1)])
    club.approve_fully(deal)
    id = record(club.lawyer, "bank", granting("/banks", "/banks", 3), "2020-01-15").text_at("id")

    expect club.sales.get(deal).json_at("clearance.unconfirmed_contracts") == json.encode([id])
    expect outranked_by(club, deal).is_empty() and club.waiting_for(deal) == "earlier_deals"
    expect refusal(club.sales.post("{deal}/sign", "")) == "unconfirmed_contract"
  })
}
