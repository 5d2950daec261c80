// These tests find each route by themselves, including any that's added later.
import json
import server/access_test { Customer }
import server/request_search
import server/scenarios { anonymous }
import ./club {
  Club, answer, logged_in, new_employee, new_sponsor, open_club, send_waiver, with_server,
}
import ./release_scenes { agree, end_for_cause, release_path, put_into_effect }
import ./samples { item_of, matchable, scope_of }
import ./scope { Scope }

fn with_club(scene: fn()) {
  with_server(() => {
    _ = new_sponsor(open_club().admin, "bidder")
    scene()
  })
}

// Each customer is a sponsor with a category of its own. It has answered one deal in each way, one
// that it passed on is sold, and another is waiting for it.
fn set_up_sponsor(name: Str) -> Customer {
  club = Club {
    admin: logged_in("admin"),
    sales: logged_in("sara"),
    lawyer: logged_in("lia"),
    board: logged_in("beto"),
  }

  invitation = json.object().put("name", "{name}-sales").put("role", "sales")
  _ = club.admin.post("/people", invitation.finish())
  entry = json.object().put("kind", "category").put("path", "/{name}").put("name", name)
  _ = club.lawyer.post("/catalog", entry.finish())
  own = scope_of("/{name}")
  sponsor = club.new_matcher(name, scope_of("/{name}", last: 2030), 1)
  sold = club.submit("bidder", [item_of(scope_of("/{name}", first: 2030, last: 2030))])
  _ = answer(sponsor, "decline")
  club.sign(sold)
  held = club.submit(name, [item_of(own)])
  club.sign(held)
  last_season: List<Scope> = [scope_of("/{name}", first: 2029)]
  _ = sponsor.post("{release_path(agree(club.sales, held, last_season))}/refuse", "")
  _ = club.board.post("{release_path(end_for_cause(club.lawyer, held, 2029))}/reject", "")
  consented = release_path(agree(club.sales, held, last_season))
  _ = sponsor.post("{consented}/consent", "")
  _ = club.sales.post("{consented}/withdraw", "")
  put_into_effect(club, sponsor, agree(club.sales, held, last_season))
  _ = agree(club.sales, held, [own])

  _ = club.submit("bidder", [item_of(own)])
  _ = answer(sponsor, "match")
  declined = club.submit("bidder", [item_of(own)])
  _ = answer(sponsor, "decline")
  _ = send_waiver(sponsor, declined, [scope_of("/{name}", last: 2027)])
  _ = club.revise(declined, [item_of(own, 900)])
  rejected = club.enter("bidder", [item_of(own)])
  _ = club.revise(rejected, [matchable(own, 2)])
  _ = club.board.post("{rejected}/reject", `{"version":2}`)
  _ = club.sales.post("{club.enter("bidder", [item_of(own)])}/withdraw", "")
  contract =
    json.object().put("sponsor", name).put("items", [item_of(own)]).put("signed_on", "2020-01-01")
  _ = club.lawyer.post("/existing-contracts", contract.finish())

  Customer {
    people: [sponsor],
    staff: [club.sales, club.lawyer, club.board, club.admin],
    staff_only: [
      "/deals/*", "POST /releases", "/releases/:id/approve", "/releases/:id/reject",
      "/releases/:id/withdraw", "/existing-contracts", "/sponsors", "/people/*", "POST /catalog",
    ],
    refused: [
      (club.admin, "/deals/*"),
      (club.admin, "/releases/*"),
      (club.admin, "POST /existing-contracts"),
    ],
  }
}

// The access test tries a request that only works once, such as a signature, only as people whom
// the set-up has finished with. So this adds a lawyer and a board member who do nothing in it.
fn set_up_with_bystanders(name: Str) -> Customer {
  admin = logged_in("admin")
  bystanders = ["lawyer", "board"].map(role => new_employee(admin, "{name}-{role}", role))
  var customer = set_up_sponsor(name)
  for bystander in bystanders {
    customer.staff.push(bystander)
    customer.refused.push(
      (bystander, "POST PUT /deals/* except /deals/:id/approve /deals/:id/reject")
    )
  }

  customer
}

test "each route keeps sponsors apart" with scenarios {
  set_time_limit(5m)
  access_test.run(with_club, set_up_with_bystanders, [
    :shared_reply("GET /catalog"),
    :shared_input("POST /join", "code"),
  ])
}

// A search sends requests only as a customer's `people`, so here the club's people are among them.
fn set_up_everyone(name: Str) -> Customer {
  customer = set_up_sponsor(name)
  Customer { people: customer.staff + customer.people }
}

test "no sequence of requests breaks a rule" (seed: request_search.Seed) with scenarios {
  set_time_limit(5m)
  request_search.run(with_club, seed, set_up_everyone, except: ["POST /login"], requests: 1500)
}
