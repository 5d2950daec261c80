# Sponsorship conflict clearance

An HTTP service that checks a football club's proposed sponsorships against the exclusive rights that
it has already sold, and runs the rounds in which current sponsors may match an offer.

Sales enters a deal, and is shown its exact overlaps and a version that avoids them. Once it's
submitted, sponsors with a right to match answer in priority order, and sponsors whose rights it
overlaps may waive. The lawyer and then the board approve what survives, and sales signs it.

## Running it

    stet build
    ADMIN_NAME=admin ADMIN_PASSWORD='a long password' tmp/main

It listens on 127.0.0.1:8080 (`HOST`, `PORT`), and keeps its data in data/ (`DATA`). This session
needs curl and jq:

```sh
api() { curl -s "127.0.0.1:8080$2" -H "Authorization: Bearer $1" --json "${3:-null}"; }
log_in() { curl -s 127.0.0.1:8080/login -d "name=$1&password=a+long+password" | jq -r .token; }
invite() {
  code=$(api "$admin" /people "{\"name\": \"$1\", \"role\": \"$1\"}" | jq -r .code)
  curl -s 127.0.0.1:8080/join --json "{\"code\": \"$code\", \"password\": \"a long password\"}"
  log_in "$1"
}
admin=$(log_in admin); sales=$(invite sales); lawyer=$(invite lawyer); board=$(invite board)

api "$lawyer" /catalog '{"kind": "category", "path": "/drinks", "name": "Bebidas"}'
api "$lawyer" /catalog '{"kind": "category", "path": "/drinks/beer", "name": "Cerveja"}'
api "$sales" /sponsors '{"id": "brewer", "name": "Cervejaria São Jorge"}'
api "$sales" /sponsors '{"id": "cola", "name": "Refrescos do Sul"}'

enter() {
  api "$sales" /deals '{"sponsor": "'$1'", "items": [{"exclusive": true, "price": 2500000, "scopes": [{
    "category": {"within": "'$2'"}, "territory": {"within": "/"}, "team": {"within": "/"},
    "seasons": {"first": 2027, "last": 2029}}]}]}'
}
deal=/deals/$(enter brewer /drinks/beer | jq -r .id)
api "$sales" "$deal/submit"
api "$lawyer" "$deal/approve" '{"version": 1}'
api "$board" "$deal/approve" '{"version": 1}'
api "$sales" "$deal/sign"

# This shows a conflict over beer, and proposes drinks except beer.
enter cola /drinks | jq .clearance
```

## Terms
A deal is a sponsor and a list of *items*, which mustn't overlap each other. An item has a price in
reais, and *scopes*. It may also grant a right to match later offers:

```json
{
  "scopes": [{
    "category": {"within": "/drinks", "except": ["/drinks/water"]},
    "territory": {"within": "/br"},
    "team": {"within": "/"},
    "seasons": {"first": 2027, "last": 2029}
  }],
  "exclusive": true,
  "price": 2500000.00,
  "right_to_match": {"priority": 1, "days_to_answer": 10, "scopes": [{
    "category": {"within": "/drinks"},
    "territory": {"within": "/br"},
    "team": {"within": "/"},
    "seasons": {"first": 2027, "last": 2031}
  }]}
}
```

Paths come from the catalog, and `/` is everything. For an exception to an exception, add a scope.

## Routes
| Who | Route | Body, or what it gives |
|-|-|-|
| Anyone | `POST /join`, `POST /login` | `code` and `password`; `name` and `password` |
| Signed in | `GET /catalog`, `POST /logout` | |
| Admin | `GET /people`, `POST /people`, `DELETE /people/:id` | `name`, and `role`: `sales`, `lawyer`, `board`, or `sponsor` with its id in `sponsor`. Gives a `code` to hand over |
| The club | `GET /sponsors`, and all but the board `POST /sponsors` | `id`, `name` |
| Lawyer | `POST /catalog` | `kind` (`category`, `territory` or `team`), `path`, `name` |
| Lawyer | `POST /existing-contracts` | `sponsor`, `items`, `signed_on`. It's then approved and signed like a deal, with no round |
| Sales, lawyer, board | `GET /deals?stage=&from=&limit=`, `GET /deals/:id` | Signed deals are the contracts |
| Sales | `POST /deals`, `PUT /deals/:id` | `sponsor` and `items`; `version` and `items` |
| Sales | `POST /deals/:id/submit`, `/sign`, `/withdraw` | |
| Lawyer, board | `POST /deals/:id/approve`, `/reject` | The `version` that they read |
| Sponsor | `GET /offers`, `POST /offers/:id/match`, `/decline` | An offer has `items` and a `deadline` |
| Sponsor | `GET /waiver-requests`, `POST /waiver-requests/:id/waive` | `scopes`, which may be part of the request's `overlap` |

An open deal's `waiting_for` is `submission`, `split`, `match_round`, `waivers`, `lawyer`, `board` or
`signature`, and a step out of turn gets 409. Entering, revising or reading one also gives its
`clearance`: its `conflicts`, a `proposal` that can be sent back as its `items`, who is `to_be_asked`,
and the `splits` that it needs where an item lies only partly within a right to match.

## What's proved, and what isn't
**Proved,** for the functions that decide these things:
- The conflicts are exactly the overlaps. The proposal has no unwaived overlap, and keeps all else
  that the deal reached.
- Signing is refused while any part of an overlap isn't waived by the sponsor that holds it. No
  signed contract is left out of the list that deals are checked against.
- Signing is refused until each sponsor with a right to match has passed on those terms, at that price
  or less. The exceptions are a sponsor behind the buyer's own right, and an existing contract.
- Lowering an item's price, or the total, clears every pass.
- A turn that's opened has only items wholly within its sponsor's right, and nobody ahead is still
  waiting. A sponsor's offers come only from its own turns, and what it's asked to waive is within its
  own rights.
- A signed deal has both approvals, the board's never comes first, and new items clear both. No step
  changes a closed deal.

**Checked on every write,** whichever route makes it: a deal is signed only when it waits for nothing
else, among all the contracts; approvals come from the lawyer and the board; and waivers and passes
come from the sponsor itself, or a pass from its deadline.

**Only tested:** which paths lie below which, on which all the proofs rest; that a cleared deal can
be signed; that rounds move on after each change and deadline; the suggested splits; the dates that
break ties; who may call each route, and that no reply shows a sponsor more; and races, crashes and
disk faults.
