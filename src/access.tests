import json
import server/scenarios { anonymous }
import ./club { new_sponsor, open_club, with_server }
import ./samples { item_of, scope_of }

test "each route is for just the roles that README.md names" with scenarios {
  with_server(() => {
    club = open_club()
    people = [
      ("admin", club.admin),
      ("sales", club.sales),
      ("lawyer", club.lawyer),
      ("board", club.board),
      ("sponsor", new_sponsor(club.admin, "brewer")),
    ]

    // Each body is well formed, and no path names anything, so only the role decides on a 403.
    items = json.encode([item_of(scope_of("/drinks"))])
    deal = "\"sponsor\":\"nobody\",\"items\":{items}"
    for (route, body, roles) in [
      ("GET /catalog", "", "admin sales lawyer board sponsor"),
      ("GET /people", "", "admin"),
      ("POST /people", `{"name":"lia","role":"board"}`, "admin"),
      ("DELETE /people/none", "", "admin"),
      ("GET /sponsors", "", "admin sales lawyer board"),
      ("POST /sponsors", `{"id":"brewer","name":"Brewer"}`, "admin sales lawyer"),
      ("POST /catalog", `{"kind":"team","path":"/men","name":"Men"}`, "lawyer"),
      ("POST /existing-contracts", "\{{deal},\"signed_on\":\"2020-01-15\"}", "lawyer"),
      ("GET /deals", "", "sales lawyer board"),
      ("GET /deals/none", "", "sales lawyer board"),
      ("POST /deals", "\{{deal}}", "sales"),
      ("PUT /deals/none", "\{\"version\":1,\"items\":{items}}", "sales"),
      ("POST /deals/none/submit", "", "sales"),
      ("POST /deals/none/sign", "", "sales"),
      ("POST /deals/none/withdraw", "", "sales"),
      ("POST /deals/none/approve", `{"version":1}`, "lawyer board"),
      ("POST /deals/none/reject", `{"version":1}`, "lawyer board"),
      ("GET /releases", "", "sales lawyer board sponsor"),
      ("GET /releases/none", "", "sales lawyer board sponsor"),
      ("POST /releases", `{"contract":"none","reason":"x","kind":"agreed"}`, "sales lawyer"),
      (
        "POST /releases",
        `{"contract":"none","reason":"x","kind":"for_cause","from_season":2027}`,
        "lawyer",
      ),
      ("POST /releases/none/consent", "", "sponsor"),
      ("POST /releases/none/refuse", "", "sponsor"),
      ("POST /releases/none/approve", "", "lawyer board"),
      ("POST /releases/none/reject", "", "lawyer board"),
      ("POST /releases/none/withdraw", "", "sales"),
      ("GET /contracts", "", "sponsor"),
      ("GET /offers", "", "sponsor"),
      ("POST /offers/none/match", "", "sponsor"),
      ("POST /offers/none/decline", "", "sponsor"),
      ("GET /sold-offers", "", "sponsor"),
      ("GET /waiver-requests", "", "sponsor"),
      ("POST /waiver-requests/none/waive", `{"scopes":[]}`, "sponsor"),
    ] {
      [method, path] = route.words().list() else panic("a route has two words")
      let_in = people.filter(((_, person)) => person.call(method, path, body).status() != 403)
      expect (route, let_in.map(((role, _)) => role).join(" ")) == (route, roles)
      expect anonymous().call(method, path, body).status() == 401
    }
  })
}
