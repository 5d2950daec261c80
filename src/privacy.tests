// Each test plays a scene with and without a secret, and compares all that outsiders are sent.
import json
import server/scenarios { TestClient, anonymous }
import server/two_worlds
import ./club { Club, answer, deal_json, new_sponsor, open_club, send_waiver, with_server }
import ./release_scenes { agree, release_path }
import ./samples { item_of, matchable, scope_of }
import ./terms { Item }

// `two_worlds` can't make up these requests, since their inputs have to agree.
fn try_the_clubs_writes(
  club: Club,
  deal: Str,
  outsiders: [TestClient],
  release: Str = "/releases/none",
) {
  items: List<Item> = [item_of(scope_of("/drinks"))]
  revision = json.object().put("version", 1).put("items", items).finish()
  contract = json.object()
    .put("sponsor", "bidder")
    .put("items", items)
    .put("signed_on", "2020-01-01")
    .finish()
  person = club.admin.get("/people").text_at("people.1.id")
  for outsider in outsiders {
    replies = [
      outsider.put(deal, revision),
      outsider.post("{deal}/withdraw", ""),
      outsider.post("/existing-contracts", contract),
      agree(outsider, deal, [scope_of("/")]),
      outsider.post("{release}/approve", ""),
      outsider.post("{release}/reject", ""),
      outsider.post("{release}/withdraw", ""),
      outsider.delete("/people/{person}"),
    ]

    expect replies.all(reply => reply.status() is 401 | 403)
    for step in ["consent", "refuse"] {
      expect outsider.post("{release}/{step}", "").status() is 401 | 404
    }
  }
}

test "a sponsor can't tell who is bidding, or for what else, or what a waiver is worth"
    with scenarios {
  set_time_limit(5m)
  two_worlds.run(with_server, worlds => {
    club = open_club()
    for id in ["bidder", "other"] { _ = new_sponsor(club.admin, id) }
    brewer = club.new_matcher("brewer", scope_of("/drinks/beer"), 1)
    cola = club.new_matcher("cola", scope_of("/drinks/beer"), 2)
    club.sign(club.submit("cola", [item_of(scope_of("/drinks/water"))]))

    (beer, water) = (item_of(scope_of("/drinks/beer")), item_of(scope_of("/drinks/water"), 300))
    more: List<Item> = [beer, Item { ..water, price: 400 }, item_of(scope_of("/banks"))]
    entered = worlds.secretly_either(
      owner: club.sales,
      outsiders: [brewer, cola, anonymous()],
      () => club.sales.post("/deals", deal_json("bidder", [beer, water])),
      () => club.sales.post("/deals", deal_json("other", more)),
    )

    deal = "/deals/{entered.text_at("id")}"
    _ = club.sales.post("{deal}/submit", "")
    expect brewer.get("/offers").int_at("offers.size") == 1
    expect cola.get("/waiver-requests").int_at("requests.size") == 1
    expect send_waiver(brewer, deal, [scope_of("/")]).status() == 404
    expect send_waiver(cola, deal, [scope_of("/banks")]).status() == 409
    expect send_waiver(cola, deal, [scope_of("/", last: 2027)]).status() == 200
    try_the_clubs_writes(club, deal, [brewer, cola, anonymous()])
  })
}

test "no sponsor can tell that there's a draft for its rights" with scenarios {
  set_time_limit(5m)
  two_worlds.run(with_server, worlds => {
    club = open_club()
    bidder = new_sponsor(club.admin, "bidder")
    brewer = club.new_matcher("brewer", scope_of("/drinks"), 1)
    beer = item_of(scope_of("/drinks/beer"))
    club.sign(club.submit("brewer", [beer]))
    entered = worlds.secretly(
      owner: club.sales,
      outsiders: [brewer, bidder],
      () => club.sales.post("/deals", deal_json("bidder", [beer])),
    )

    draft = "/deals/{entered.text_at("id")}"
    expect send_waiver(brewer, draft, beer.scopes).status() == 404

    // Nor do the ids of a later deal give it away.
    later = club.submit("bidder", [beer])
    expect send_waiver(brewer, later, [scope_of("/", last: 2027)]).status() == 200
    expect send_waiver(bidder, draft, beer.scopes).status() == 404
    expect brewer.get("/offers").int_at("offers.size") == 1
    expect brewer.get("/waiver-requests").int_at("requests.size") == 1
    try_the_clubs_writes(club, draft, [brewer, bidder])
  })
}

test "a sponsor can't tell that another has waived" with scenarios {
  set_time_limit(5m)
  two_worlds.run(with_server, worlds => {
    club = open_club()
    bidder = new_sponsor(club.admin, "bidder")
    brewer = new_sponsor(club.admin, "brewer")
    cola = club.new_matcher("cola", scope_of("/drinks/water"), 1)
    (beer, water) = (item_of(scope_of("/drinks/beer")), item_of(scope_of("/drinks/water")))
    club.sign(club.submit("brewer", [beer]))
    club.sign(club.submit("cola", [water]))
    deal = club.submit("bidder", [beer, water])
    _ = worlds.secretly(owner: brewer, outsiders: [cola, bidder], () => send_waiver(brewer, deal, [
      scope_of("/"),
    ]))

    expect send_waiver(cola, deal, [scope_of("/drinks/beer")]).status() == 409
    expect send_waiver(cola, deal, [scope_of("/", last: 2027)]).status() == 200
    try_the_clubs_writes(club, deal, [cola, bidder])
  })
}

test "a sponsor can't tell that a deal would put it behind, or that a match holds one up"
    with scenarios {
  set_time_limit(5m)
  two_worlds.run(with_server, worlds => {
    club = open_club()
    bidder = new_sponsor(club.admin, "bidder")
    brewer = club.new_matcher("brewer", scope_of("/drinks/beer"), 2)
    cola = club.new_matcher("cola", scope_of("/drinks/water"), 2)
    beer = item_of(scope_of("/drinks/beer"))
    club.sign(club.submit("brewer", [beer]))
    water = item_of(scope_of("/drinks/water"))
    _ = club.submit("bidder", [water])
    _ = answer(cola, "match")

    (ahead, behind) = (matchable(scope_of("/drinks"), 1), matchable(scope_of("/drinks"), 3))
    entered = worlds.secretly_either(
      owner: club.sales,
      outsiders: [brewer, bidder],
      () => club.sales.post("/deals", deal_json("bidder", [beer, ahead, water])),
      () => club.sales.post("/deals", deal_json("bidder", [beer, behind])),
    )

    deal = "/deals/{entered.text_at("id")}"
    _ = club.sales.post("{deal}/submit", "")
    expect brewer.get("/offers").int_at("offers.size") == 1
    expect send_waiver(bidder, deal, [scope_of("/")]).status() == 404
    expect send_waiver(brewer, deal, [scope_of("/", last: 2027)]).status() == 200
    try_the_clubs_writes(club, deal, [brewer, bidder])
  })
}

test "a sponsor can't tell who would gain by its release, or that another has one" with scenarios {
  set_time_limit(5m)
  two_worlds.run(with_server, worlds => {
    club = open_club()
    bidder = new_sponsor(club.admin, "bidder")
    brewer = new_sponsor(club.admin, "brewer")
    _ = new_sponsor(club.admin, "cola")
    (beer, water) = (item_of(scope_of("/drinks/beer")), item_of(scope_of("/drinks/water")))
    contracts = [club.submit("brewer", [beer]), club.submit("cola", [water])]
    for contract in contracts { club.sign(contract) }
    own = release_path(agree(club.sales, contracts[0], beer.scopes))

    draft = worlds.secretly(
      owner: club.sales,
      outsiders: [brewer, bidder],
      () => club.sales.post("/deals", deal_json("bidder", [beer])),
    )

    others = release_path(
      worlds.secretly(
        owner: club.sales,
        outsiders: [brewer, bidder],
        () => agree(club.sales, contracts[1], water.scopes),
      )
    )

    expect brewer.get(own).status() == 200 and brewer.get(others).status() == 404
    for outsider in [brewer, bidder] {
      expect send_waiver(outsider, "/deals/{draft.text_at("id")}", beer.scopes).status() == 404
      for verb in ["match", "decline"] {
        expect outsider.post("/offers/{draft.text_at("id")}/{verb}", "").status() == 404
      }
    }

    try_the_clubs_writes(club, contracts[1], [brewer, bidder], others)
  })
}

test "a sponsor can't tell who bought what it passed on, or what else went with it" with scenarios {
  set_time_limit(5m)
  two_worlds.run(with_server, worlds => {
    club = open_club()
    for id in ["bidder", "other"] { _ = new_sponsor(club.admin, id) }
    brewer = club.new_matcher("brewer", scope_of("/drinks/beer"), 1)
    cola = club.new_matcher("cola", scope_of("/drinks/water"), 1)
    beer = item_of(scope_of("/drinks/beer"))
    entered = worlds.secretly_either(
      owner: club.sales,
      outsiders: [brewer, cola, anonymous()],
      () => club.sales.post("/deals", deal_json("bidder", [beer])),
      () => club.sales.post("/deals", deal_json("other", [item_of(scope_of("/banks")), beer])),
    )

    deal = "/deals/{entered.text_at("id")}"
    _ = club.sales.post("{deal}/submit", "")
    _ = answer(brewer, "decline")
    club.sign(deal)
    expect brewer.get("/sold-offers").int_at("sold.size") == 1
    for outsider in [brewer, cola] {
      expect send_waiver(outsider, deal, [scope_of("/")]).status() == 404
      expect outsider.post("/offers/{entered.text_at("id")}/match", "").status() == 404
    }

    try_the_clubs_writes(club, deal, [brewer, cola, anonymous()])
  })
}
