// Asking for a waiver and giving one, through the server.
import json
import server/scenarios { TestClient }
import ./club { Club, new_sponsor, open_club, send_waiver, with_server }
import ./offer_scenes { with_drinks_matcher }
import ./samples { item_of, scope_of }
import ./scope { Scope }
import ./terms { Item }

// Runs a scene in which the brewer holds beer in Brazil. It gets the club, the brewer and cola.
fn with_beer_sold_in_brazil(scene: fn(Club, TestClient, TestClient)) {
  with_server(() => {
    club = open_club()
    (brewer, cola) = (new_sponsor(club.admin, "brewer"), new_sponsor(club.admin, "cola"))
    club.sign(club.submit("brewer", [item_of(scope_of("/drinks/beer", "/br"))]))
    scene(club, brewer, cola)
  })
}

test "a deal goes ahead only once the whole overlap is waived" with scenarios {
  with_beer_sold_in_brazil((club, brewer, _) => {
    deal = club.submit("cola", [item_of(scope_of("/drinks"))])
    expect brewer.get("/waiver-requests").json_at("requests.0.overlap")
      == json.encode([scope_of("/drinks/beer", "/br")])

    expect send_waiver(brewer, deal, [scope_of("/banks")]).text_at("error") == "nothing_to_waive"
    misspelled = scope_of("/drinks", "/ -/br/pp")
    expect send_waiver(brewer, deal, [misspelled]).text_at("error") == "not_in_catalog"
    rest = send_waiver(brewer, deal, [scope_of("/", "/br -/br/sp")]).json_at("overlap")
    expect rest == json.encode([scope_of("/drinks/beer", "/br/sp")])
    expect club.approve(club.lawyer, deal).text_at("error") == "waiting_for_waivers"

    expect send_waiver(brewer, deal, [scope_of("/drinks/beer", "/br/sp")]).int_at("overlap.size")
      == 0
    expect brewer.get("/waiver-requests").int_at("requests.size") == 0
    club.sign(deal)
  })
}

test "a waiver covers neither a wider version nor another deal" with scenarios {
  with_beer_sold_in_brazil((club, brewer, _) => {
    deal = club.submit("cola", [item_of(scope_of("/drinks", team: "/women"))])
    other = club.submit("cola", [item_of(scope_of("/drinks", team: "/women"))])
    _ = send_waiver(brewer, deal, [scope_of("/")])
    expect club.waiting_for(deal) == "lawyer" and club.waiting_for(other) == "waivers"

    expect club.revise(deal, [item_of(scope_of("/drinks"))])
        .json_at("clearance.conflicts.0.unwaived")
      == json.encode([scope_of("/drinks/beer", "/br", "/ -/women")])
  })
}

test "a waiver outlasts a revision that makes the deal exclusive" with scenarios {
  with_drinks_matcher((club, brewer, _) => {
    pens = scope_of("/pens", first: 2028, last: 2028)
    deal = club.submit("rival", [item_of(pens, exclusive: false)])
    expect send_waiver(brewer, deal, [pens]).status() == 200
    expect club.revise(deal, [item_of(pens)]).text_at("waiting_for") == "lawyer"
    expect brewer.get("/waiver-requests").int_at("requests.size") == 0
    club.sign(deal)
  })
}

test "after a waiver both sponsors hold the right, so a third needs both" with scenarios {
  with_beer_sold_in_brazil((club, brewer, cola) => {
    shared_deal = club.submit("cola", [item_of(scope_of("/drinks"))])
    _ = send_waiver(brewer, shared_deal, [scope_of("/")])
    club.sign(shared_deal)

    _ = new_sponsor(club.admin, "third")
    deal = club.submit("third", [item_of(scope_of("/drinks/beer", "/br"))])
    _ = send_waiver(cola, deal, [scope_of("/")])
    expect club.waiting_for(deal) == "waivers"
    _ = send_waiver(brewer, deal, [scope_of("/")])
    club.sign(deal)
  })
}

test "nobody else can waive, and a draft isn't shown" with scenarios {
  with_beer_sold_in_brazil((club, brewer, cola) => {
    deal = club.enter("cola", [item_of(scope_of("/drinks"))])
    expect brewer.get("/waiver-requests").int_at("requests.size") == 0
    expect send_waiver(brewer, deal, [scope_of("/")]).status() == 404

    _ = club.sales.post("{deal}/submit", "")
    expect send_waiver(club.lawyer, deal, [scope_of("/")]).status() == 403
    expect send_waiver(cola, deal, [scope_of("/")]).body
      == send_waiver(cola, "/deals/none", [scope_of("/")]).body
    expect club.waiting_for(deal) == "waivers"
  })
}

test "a waiver doesn't cover an exclusive right that its sponsor buys afterward" with scenarios {
  with_beer_sold_in_brazil((club, brewer, _) => {
    water = scope_of("/drinks/water")
    club.sign(club.submit("brewer", [item_of(water, exclusive: false)]))
    deal = club.submit("cola", [item_of(water)])
    _ = send_waiver(brewer, deal, [water])
    club.approve_fully(deal)

    club.sign(club.submit("brewer", [item_of(water, 9000)]))
    expect club.sales.post("{deal}/sign", "").status() == 409
    expect brewer.get("/waiver-requests").json_at("requests.0.overlap") == json.encode([water])
    _ = send_waiver(brewer, deal, [water])
    expect club.sales.post("{deal}/sign", "").status() == 200
  })
}

test "a waiver request doesn't show the edges of a rival's right to match" with scenarios {
  with_beer_sold_in_brazil((club, brewer, _) => {
    edge = scope_of("/drinks/beer", "/br/sp", "/women", last: 2028)
    _ = club.new_matcher("rival", edge, 1)
    beer = scope_of("/drinks/beer", "/br")
    deal = club.submit("cola", [item_of(beer)])
    parts = ["inside", "outside"].map(part => {
      scopes = json.decode<List<Scope>>(club.sales.get(deal).json_at("clearance.splits.0.{part}"))
      Item { scopes, exclusive: true, price: 500 }
    })

    expect club.revise(deal, parts).status() == 200
    expect brewer.get("/waiver-requests").json_at("requests.0.overlap") == json.encode([beer])
  })
}

test "two short waivers can't blow a deal up" with scenarios {
  with_beer_sold_in_brazil((club, brewer, _) => {
    deal = club.submit("cola", [item_of(scope_of("/drinks"))])
    repetitive = scope_of("/drinks/beer", "/br" + " -/br/sp".repeat(50))
    expect send_waiver(brewer, deal, [repetitive]).status() == 200
    expect send_waiver(brewer, deal, List.filled(50, scope_of("/", team: "/men"))).status() == 200

    seen = club.sales.get(deal)
    expect seen.int_at("waivers.1.scopes.size") == 1
    expect seen.int_at("clearance.conflicts.0.unwaived.size") == 1
  })
}
