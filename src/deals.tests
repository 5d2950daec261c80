import tasks
import server/scenarios { kill, start }
import ./club { after, deal_json, each_delay, new_sponsor, open_club, with_server }
import ./samples { item_of, scope_of }

test "a deal is entered, revised and withdrawn, and survives a crash" with scenarios {
  with_server(() => {
    club = open_club()
    _ = new_sponsor(club.admin, "brewer")
    deal = club.enter("brewer", [item_of(scope_of("/drinks"))])
    items: List<Item> = [
      item_of(scope_of("/drinks/beer"), 700.50),
      item_of(scope_of("/banks"), 200),
    ]
    expect club.revise(deal, items).int_at("version") == 2
    kill()
    start([])
    expect club.board.get(deal).json_at("items") == json.encode(items)
    expect club.board.get("/deals?stage=draft").json_at("deals.0.price") == "900.50"

    expect club.sales.post("{deal}/withdraw", "").text_at("closed.by") == "sara"
    expect club.revise(deal, items).text_at("error") == "closed"
    expect club.board.get("/deals?stage=draft").int_at("deals.size") == 0
  })
}

test "deals are listed in pages, newest first" with scenarios {
  with_server(() => {
    club = open_club()
    _ = new_sponsor(club.admin, "brewer")
    for price in [terms.Price(1), 2, 3] {
      _ = club.enter("brewer", [item_of(scope_of("/drinks"), price)])
    }

    first = club.sales.get("/deals?limit=2")
    expect first.json_at("deals.0.price") == "3.00"
    expect club.sales.get("/deals?from={first.text_at("next")}").json_at("deals.0.price") == "1.00"
  })
}

test "a deal that doesn't make sense is refused" with scenarios {
  with_server(() => {
    club = open_club()
    _ = new_sponsor(club.admin, "brewer")
    drinks = item_of(scope_of("/drinks"))
    for (sent, code) in [
      (deal_json("nobody", [drinks]), "unknown_sponsor"),
      (deal_json("brewer", [item_of(scope_of("/beer"))]), "not_in_catalog"),
      (deal_json("brewer", [item_of(scope_of("/drinks -/drinks/bear"))]), "not_in_catalog"),
      (deal_json("brewer", [item_of(scope_of("/drinks", territory: "/men"))]), "not_in_catalog"),
      (deal_json("brewer", [item_of(scope_of("/drinks", team: "/br"))]), "not_in_catalog"),
      (deal_json("brewer", [drinks, item_of(scope_of("/drinks/beer"))]), "items_overlap"),
      (deal_json("brewer", [Item { ..drinks, scopes: [] }]), "empty_item"),
      (
        deal_json("brewer", [Item { ..drinks, scopes: List.filled(501, scope_of("/")) }]),
        "too_many_scopes",
      ),
    ] {
      expect club.sales.post("/deals", sent).text_at("error") == code
    }

    good = deal_json("brewer", [drinks])
    for sent in [
      deal_json("brewer", []),
      good.replace("2029", "2026"),
      good.replace("1000.00", "-1"),
      good.replace("1000.00", "0.001"),
      good.replace(`"exclusive":true,`, ""),
    ] {
      expect club.sales.post("/deals", sent).status() == 400
    }
  })
}

fn with_right(item: Item, scopes: List<scope.Scope>) -> Item {
  Item { ..item, right_to_match: terms.RightToMatch { scopes, priority: 1, days_to_answer: 10 } }
}

// A misspelled name would hide a conflict, or leave a right to match that never applies.
test "a revision, an existing contract and a right to match are checked as a new deal is"
    with scenarios {
  with_server(() => {
    club = open_club()
    _ = new_sponsor(club.admin, "brewer")
    drinks = item_of(scope_of("/drinks"))
    deal = club.enter("brewer", [drinks])
    cases: List<(List<Item>, Text)> = [
      ([item_of(scope_of("/beer"))], "not_in_catalog"),
      ([drinks, item_of(scope_of("/drinks/beer"))], "items_overlap"),
      ([with_right(drinks, [scope_of("/beer")])], "not_in_catalog"),
      ([with_right(drinks, [])], "empty_item"),
    ]

    for (items, code) in cases {
      expect club.sales.post("/deals", deal_json("brewer", items)).text_at("error") == code
      expect club.revise(deal, items).text_at("error") == code
      contract =
        json.object().put("sponsor", "brewer").put("items", items).put("signed_on", "2020-01-15")
      expect club.lawyer.post("/existing-contracts", contract.finish()).text_at("error") == code
    }
  })
}

test "a new deal is shown its overlap with a contract, and the proposal can be signed"
    with scenarios {
  with_server(() => {
    club = open_club()
    for id in ["brewer", "cola"] { _ = new_sponsor(club.admin, id) }
    beer = scope_of("/drinks/beer", "/br")
    club.sign(club.submit("brewer", [item_of(beer)]))

    entered = club.sales.post("/deals", deal_json("cola", [item_of(scope_of("/drinks"))]))
    expect entered.text_at("clearance.conflicts.0.sponsor") == "brewer"
    expect entered.json_at("clearance.conflicts.0.overlap") == json.encode([beer])

    deal = "/deals/{entered.text_at("id")}"
    _ = club.sales.post("{deal}/submit", "")
    expect club.approve(club.lawyer, deal).text_at("error") == "waiting_for_waivers"
    proposal = json.decode<List<Item>>(entered.json_at("clearance.proposal"))
    expect club.revise(deal, proposal).int_at("clearance.conflicts.size") == 0
    club.sign(deal)
  })
}

test "each step is for one role, and a rejection is final" with scenarios {
  with_server(() => {
    club = open_club()
    brewer = new_sponsor(club.admin, "brewer")
    deal = club.submit("brewer", [item_of(scope_of("/drinks"))])
    for other in [club.sales, club.admin, brewer] {
      expect club.approve(other, deal).status() == 403
      expect other.post("{deal}/reject", `{"version":1}`).status() == 403
    }

    for other in [club.lawyer, club.board, club.admin, brewer] {
      expect other.post("{deal}/sign", "").status() == 403
    }

    expect club.approve(club.board, deal).text_at("error") == "waiting_for_lawyer"
    expect club.approve(club.lawyer, deal).text_at("approvals.lawyer.by") == "lia"
    expect club.approve(club.lawyer, deal).text_at("error") == "waiting_for_board"
    expect club.board.post("{deal}/reject", `{"version":1}`).text_at("stage") == "rejected"
    expect club.sales.post("{deal}/sign", "").text_at("error") == "closed"
  })
}

test "nobody approves, rejects or revises terms that have changed since they read them"
    with scenarios {
  with_server(() => {
    club = open_club()
    _ = new_sponsor(club.admin, "brewer")
    deal = club.submit("brewer", [item_of(scope_of("/drinks/beer"))])
    items: List<Item> = [item_of(scope_of("/drinks"))]
    _ = club.revise(deal, items)

    for approver in [club.lawyer, club.board] {
      for verb in ["approve", "reject"] {
        expect approver.post("{deal}/{verb}", `{"version":1}`).text_at("error") == "stale_version"
      }

      expect approver.post("{deal}/approve", `{"version":2}`).status() == 200
    }

    stale = json.object().put("version", 1).put("items", items).finish()
    expect club.sales.put(deal, stale).text_at("error") == "stale_version"
  })
}

test "of two approved deals for the same right, only one can be signed" with scenarios {
  with_server(() => {
    club = open_club()
    deals = ["brewer", "rival"].map(id => {
      _ = new_sponsor(club.admin, id)
      deal = club.submit(id, [item_of(scope_of("/drinks/beer"))])
      club.approve_fully(deal)
      deal
    })

    delays = [each_delay(), each_delay()]
    statuses = simulate(only: [], () => {
      tasks.map_index(
        2,
        i => after(delays[i], () => club.sales.post("{deals[i]}/sign", "").status()),
      )
    })

    expect statuses.sorted() == [200, 409]
  })
}
