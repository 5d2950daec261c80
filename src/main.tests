// These tests find each route by themselves, including any that's added later.
import json
import server/access_test { Customer }
import server/request_search
import server/scenarios { anonymous }
import server/two_worlds
import ./club {
  Club, answer, deal_json, logged_in, new_sponsor, open_club, send_waiver, with_server,
}
import ./samples { item_of, scope_of }
import ./terms { Item }

fn with_club(scene: fn()) {
  with_server(() => {
    _ = new_sponsor(open_club().admin, "bidder")
    scene()
  })
}

// Each customer is a sponsor with a category of its own. It has answered one deal in each way, and
// another is waiting for it.
fn set_up_sponsor(name: Str) -> Customer {
  club = Club {
    admin: logged_in("admin"),
    sales: logged_in("sara"),
    lawyer: logged_in("lia"),
    board: logged_in("beto"),
  }

  entry = json.object().put("kind", "category").put("path", "/{name}").put("name", name)
  _ = club.lawyer.post("/catalog", entry.finish())
  own = scope_of("/{name}")
  sponsor = club.new_matcher(name, own, 1)
  club.sign(club.submit(name, [item_of(own)]))

  _ = club.submit("bidder", [item_of(own)])
  _ = answer(sponsor, "match")
  declined = club.submit("bidder", [item_of(own)])
  _ = answer(sponsor, "decline")
  _ = send_waiver(sponsor, declined, [scope_of("/{name}", last: 2027)])
  _ = club.revise(declined, [item_of(own, 900)])
  rejected = club.enter("bidder", [item_of(own)])
  _ = club.board.post("{rejected}/reject", `{"version":1}`)
  contract =
    json.object().put("sponsor", name).put("items", [item_of(own)]).put("signed_on", "2020-01-01")
  _ = club.lawyer.post("/existing-contracts", contract.finish())

  Customer {
    people: [sponsor],
    staff: [club.sales, club.lawyer, club.board, club.admin],
    staff_only: ["/deals/*", "/existing-contracts", "/sponsors", "/people/*", "POST /catalog"],
    refused: [
      (club.admin, "/deals/*"),
      (club.admin, "POST /existing-contracts"),
      (club.board, "POST PUT /deals/* except /deals/:id/approve /deals/:id/reject"),
      (club.lawyer, "POST PUT /deals/* except /deals/:id/approve /deals/:id/reject"),
    ],
  }
}

test "each route keeps sponsors apart" with scenarios {
  set_time_limit(5m)
  access_test.run(with_club, set_up_sponsor, [
    :shared_reply("GET /catalog"),
    :shared_input("POST /join", "code"),
  ])
}

// A search sends requests only as a customer's `people`, so here the club's people are among them.
fn set_up_everyone(name: Str) -> Customer {
  customer = set_up_sponsor(name)
  Customer { people: customer.staff + customer.people }
}

test "no sequence of requests breaks a rule" (seed: request_search.Seed) with scenarios {
  set_time_limit(5m)
  request_search.run(with_club, seed, set_up_everyone, except: ["POST /login"], requests: 250)
}

test "a sponsor can't tell who is bidding, or for what else, or what a waiver is worth"
    with scenarios {
  set_time_limit(5m)
  two_worlds.run(with_server, worlds => {
    club = open_club()
    for id in ["bidder", "other"] { _ = new_sponsor(club.admin, id) }
    brewer = club.new_matcher("brewer", scope_of("/drinks/beer"), 1)
    cola = club.new_matcher("cola", scope_of("/drinks/beer"), 2)
    club.sign(club.submit("cola", [item_of(scope_of("/drinks/water"))]))

    (beer, water) = (item_of(scope_of("/drinks/beer")), item_of(scope_of("/drinks/water"), 300))
    more: List<Item> = [beer, Item { ..water, price: 400 }, item_of(scope_of("/banks"))]
    entered = worlds.secretly_either(
      owner: club.sales,
      outsiders: [brewer, cola, anonymous()],
      () => club.sales.post("/deals", deal_json("bidder", [beer, water])),
      () => club.sales.post("/deals", deal_json("other", more)),
    )

    deal = "/deals/{entered.text_at("id")}"
    _ = club.sales.post("{deal}/submit", "")
    expect brewer.get("/offers").int_at("offers.size") == 1
    expect cola.get("/waiver-requests").int_at("requests.size") == 1
    expect send_waiver(brewer, deal, [scope_of("/")]).status() == 404
    expect send_waiver(cola, deal, [scope_of("/banks")]).status() == 409
    expect send_waiver(cola, deal, [scope_of("/", last: 2027)]).status() == 200
  })
}
