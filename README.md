# Sponsorship conflict clearance

This is an HTTP service for a football club that sells sponsorships. The club has promised its sponsors
exclusive rights by product category, territory, team and season, and has promised some of them the chance
to match any rival's offer. The service checks each new deal against those promises, asks the sponsors who
have a say, and doesn't let the deal be signed until nothing stands in its way.

## How a deal goes through
The club's lawyer keeps a *catalog* of categories, territories and teams, each named by a path such as
`/drinks/beer`. A *deal* is what one sponsor, its *buyer* or *bidder*, wants to buy. It has one or more
*items*, each with a price and with *scopes* that say which of those it covers, in which seasons. An item may
be exclusive, and it may grant a *right to match* later offers. If that right would be asked ahead of another
sponsor's, the deal *outranks* that sponsor. A deal that has been signed is a *contract*.

1. **Sales enters the deal,** and is shown its *clearance*. That has each *conflict*, which is an overlap
   with another sponsor's contract where either side is exclusive, and a *proposal* that avoids them all.
2. **Sales submits it, and the *round* begins.** Each sponsor with a right to match gets a *turn*, in order
   of priority, in which it's shown just the items that it may match. If an item lies only partly within a
   right, sales first has to *split* it into parts that have their own prices.
3. **The sponsor whose turn it is matches or passes.** A *match* moves all the items of that turn to a new
   deal for that sponsor, and binds the club to those terms. A sponsor *passes* by declining, or by staying
   silent until its deadline. Any revision but a rise in price *cancels* the passes, and the round starts again.
4. **Each sponsor that the deal conflicts with is asked for a *waiver*,** which is its consent to that one
   deal. The deal waits until the whole overlap is waived, or until sales revises it to stay out.
5. **The lawyer and then the board approve the deal, and sales signs it.** A sponsor that passed can then
   see what the items were sold for.

The lawyer records the *existing contracts* from before the service. They go through the same steps, but
have no round, and are *unconfirmed* until they're signed here. A *release* ends a contract early, or takes
part of it back.

## Running it

    stet build
    ADMIN_NAME=admin ADMIN_PASSWORD='a long password' tmp/main

The service listens on 127.0.0.1:8080, and keeps its data in data/. Set `HOST`, `PORT` or `DATA` to change
those. Run this example in a second terminal, on a service that has no data yet. It needs bash, curl and jq.

```sh
get() { curl -s "127.0.0.1:8080$2" -H "Authorization: Bearer $1"; }
post() { curl -s "127.0.0.1:8080$2" -H "Authorization: Bearer $1" --json "${3:-null}"; }
log_in() { curl -s 127.0.0.1:8080/login -d "name=$1&password=a+long+password" | jq -r .token; }
invite() {  # Takes a name, a role, and a sponsor's id in quotes.
  code=$(post "$admin" /people '{"name": "'$1'", "role": "'$2'", "sponsor": '${3:-null}'}' | jq .code)
  curl -s 127.0.0.1:8080/join --json '{"code": '$code', "password": "a long password"}'
  log_in "$1"
}
scope() {
  echo '{"category": '"$1"', "territory": {"within": "/"}, "team": {"within": "/"},
    "seasons": {"first": 2027, "last": 2029}}'
}
enter() { post "$sales" /deals '{"sponsor": "'$1'", "items": ['"$2"']}' | jq -r '"/deals/" + .id'; }
sign() {
  version=$(get "$sales" "$1" | jq '{version}')
  post "$lawyer" "$1/approve" "$version" > /dev/null
  post "$board" "$1/approve" "$version" > /dev/null
  post "$sales" "$1/sign" | jq -c '{sponsor, stage, categories: [.items[].scopes[].category]}'
}

# Set up the people, the catalog and two sponsors.
admin=$(log_in admin)
sales=$(invite sara sales); lawyer=$(invite lia lawyer); board=$(invite beto board)
for path in /drinks /drinks/beer /drinks/water; do
  post "$lawyer" /catalog '{"kind": "category", "path": "'$path'", "name": "'$path'"}' > /dev/null
done
post "$sales" /sponsors '{"id": "brewer", "name": "Cervejaria São Jorge"}' > /dev/null
post "$sales" /sponsors '{"id": "cola", "name": "Refrescos do Sul"}' > /dev/null
brewer=$(invite bia sponsor '"brewer"')
beer=$(scope '{"within": "/drinks/beer"}')
water=$(scope '{"within": "/drinks/water"}')
other_drinks=$(scope '{"within": "/drinks", "except": ["/drinks/water"]}')

echo "1. The brewer signs for beer, with a right to match water."
contract=$(enter brewer '{"scopes": ['"$beer"'], "exclusive": true, "price": 2500000,
  "right_to_match": {"scopes": ['"$water"'], "priority": 1, "days_to_answer": 10}}')
post "$sales" "$contract/submit" > /dev/null
sign "$contract"

echo "2. Cola wants water and all other drinks, and sales reads the clearance."
deal=$(enter cola '{"scopes": ['"$water"'], "exclusive": true, "price": 400000},
  {"scopes": ['"$other_drinks"'], "exclusive": true, "price": 3000000}')
get "$sales" "$deal" | jq -c '.clearance | {conflict: .conflicts[].overlap[].category},
  {proposal: [.proposal[].scopes[].category]}, {to_be_asked}'

echo "3. Sales submits the deal, and the brewer matches the offer for water."
post "$sales" "$deal/submit" | jq -c '{waiting_for}'
offer=$(get "$brewer" /offers | jq '.offers[0]')
echo "$offer" | jq -c '.items[] | {category: .scopes[].category, price: (.price + 0)}'
post "$brewer" "/offers/$(echo "$offer" | jq -r .id)/match"

echo "4. The rest of Cola's deal takes in beer, and the brewer waives that."
get "$sales" "$deal" | jq -c '{waiting_for}'
request=$(get "$brewer" /waiver-requests | jq '.requests[0]')
echo "$request" | jq -c '{asked: [.overlap[].category]}'
post "$brewer" "/waiver-requests/$(echo "$request" | jq -r .id)/waive" \
  "$(echo "$request" | jq '{scopes: .overlap}')" | jq -c '{left: .overlap}'

echo "5. The club signs Cola's deal and the brewer's match."
sign "$deal"
sign "/deals/$(get "$sales" "$deal" | jq -r '.matched_deals[0]')"
```

It prints this:

```text
1. The brewer signs for beer, with a right to match water.
{"sponsor":"brewer","stage":"signed","categories":[{"within":"/drinks/beer","except":[]}]}
2. Cola wants water and all other drinks, and sales reads the clearance.
{"conflict":{"within":"/drinks/beer","except":[]}}
{"proposal":[{"within":"/drinks/water","except":[]},{"within":"/drinks","except":["/drinks/water","/drinks/beer"]}]}
{"to_be_asked":["brewer"]}
3. Sales submits the deal, and the brewer matches the offer for water.
{"waiting_for":"match_round"}
{"category":{"within":"/drinks/water","except":[]},"price":400000}
4. The rest of Cola's deal takes in beer, and the brewer waives that.
{"waiting_for":"waivers"}
{"asked":[{"within":"/drinks/beer","except":[]}]}
{"left":[]}
5. The club signs Cola's deal and the brewer's match.
{"sponsor":"cola","stage":"signed","categories":[{"within":"/drinks","except":["/drinks/water"]}]}
{"sponsor":"brewer","stage":"signed","categories":[{"within":"/drinks/water","except":[]}]}
```

## Writing an item
A deal's items mustn't overlap each other. A price is in reais, and `right_to_match` may be left out.

```json
{
  "scopes": [{
    "category": {"within": "/drinks", "except": ["/drinks/water"]},
    "territory": {"within": "/br"},
    "team": {"within": "/"},
    "seasons": {"first": 2027, "last": 2029}
  }],
  "exclusive": true,
  "price": 2500000.00,
  "right_to_match": {"priority": 1, "days_to_answer": 10, "scopes": [{
    "category": {"within": "/drinks"},
    "territory": {"within": "/br"},
    "team": {"within": "/"},
    "seasons": {"first": 2027, "last": 2031}
  }]}
}
```

Paths come from the catalog, and `/` is everything. For an exception to an exception, add a scope. A season
is a calendar year, and priority 1 is asked first.

## Routes
Logging in gives a `token`, which the other routes take as `Authorization: Bearer`.

| Who | Route | Body, or what it gives |
|-|-|-|
| Anyone | `POST /join`, `POST /login` | `code` and `password`; `name` and `password` |
| Signed in | `GET /catalog`, `POST /logout` | |
| Admin | `GET /people`, `POST /people`, `DELETE /people/:id` | `name`, and `role`: `sales`, `lawyer`, `board`, or `sponsor` with its id in `sponsor`. Gives a `code` to hand over |
| The club | `GET /sponsors`, and all but the board `POST /sponsors` | `id`, `name` |
| Lawyer | `POST /catalog` | `kind` (`category`, `territory` or `team`), `path`, `name` |
| Lawyer | `POST /existing-contracts` | `sponsor`, `items`, `signed_on`. It's then approved and signed like a deal, with no round |
| Sales, lawyer, board | `GET /deals?stage=&from=&limit=`, `GET /deals/:id` | Signed deals are the contracts |
| Sales | `POST /deals`, `PUT /deals/:id` | `sponsor` and `items`; `version` and `items` |
| Sales | `POST /deals/:id/submit`, `/sign`, `/withdraw` | |
| Lawyer, board | `POST /deals/:id/approve`, `/reject` | The `version` that they read. An approval may have `ahead_of`, a list of contract ids |
| Sales, lawyer | `POST /releases` | `contract`, `reason` and `kind`: `agreed` with `scopes` and `match_scopes`, or for the lawyer alone `for_cause` with `from_season` |
| Sales, lawyer, board, sponsor | `GET /releases?stage=&from=&limit=`, `GET /releases/:id` | A sponsor sees only its own |
| Lawyer, board | `POST /releases/:id/approve`, `/reject` | |
| Sales | `POST /releases/:id/withdraw` | |
| Sponsor | `POST /releases/:id/consent`, `/refuse` | |
| Sponsor | `GET /contracts` | The `id`, `items` and `holds` of each of its own |
| Sponsor | `GET /offers`, `POST /offers/:id/match`, `/decline` | An offer has `items`, a `deadline` and `already_yours` |
| Sponsor | `GET /sold-offers` | In `sold`, the other sponsors' signed deals that it passed on, latest signed first. It isn't paged |
| Sponsor | `GET /waiver-requests`, `POST /waiver-requests/:id/waive` | `scopes`, which may be part of the request's `overlap`, or more than it |

## A deal's clearance
An open deal's `waiting_for` is `submission`, `split`, `match_round`, `waivers`, `lawyer`, `board`,
`earlier_deals` or `signature`, and a step out of turn gets 409. Entering, revising or reading one also
gives its `clearance`:

| Field | What it has |
|-|-|
| `conflicts` | Its overlaps with what signed contracts still hold |
| `proposal` | Its items without those, which can be sent back as its `items` unless it's a match or an existing contract |
| `to_be_asked` | The sponsors that have yet to be asked to match it |
| `splits` | How to divide each item that lies only partly within a right to match |
| `outranks` | An `item`, `contract`, `sponsor` and `overlap` wherever it grants a right to match ahead of another sponsor's. An approval gets 409 `outranks` unless its `ahead_of` names each of these contracts, and `approvals.lawyer.ahead_of` and `approvals.board.ahead_of` then show them |
| `unconfirmed_contracts` | The recorded, open contracts that it runs into or would outrank. Signing gets 409 `unconfirmed_contract` |
| `matches_ahead` | The open matches that hold it up. Signing gets 409 `held_by_match` |
| `own_overlaps` | The buyer's own signed contracts and other open matches that it overlaps, in the order of entry, whenever each was signed |

**A sponsor may pay twice for one right,** and is only warned. An offer's `already_yours` has the positions,
from 0, of the items that overlap what its contracts still hold or its open matches have, and `own_overlaps`
tells the club the same. Both go by the items' own scopes, exclusive or not, and are always current.

A deal that a sponsor made by matching has `matched_from`. Revising or withdrawing it gets 409
`binding_match`, except that sales may divide its items while it waits for `split`. Revising or
withdrawing an existing contract gets 409 `signed_on_paper`. The lawyer or the board may reject either.

## Waiver requests
A request has the deal's `id`, and in `overlap`, the part of the sponsor's own rights that it has yet to
waive. It doesn't show the buyer or the price. A *whole* waiver covers all that's asked, and a scope for
everything in 1900–2999 will do. A *partial* one is answered with what's left.

An overlap that's too much work to write out (see Limits) has `too_detailed: true` and an empty `overlap`,
and no other request has that field. The sponsor can still waive it whole, and the club can read it in the
deal's `conflicts`.

## Releases
A release takes rights out of one signed contract for good. An `agreed` one takes `scopes` from the
contract's items and `match_scopes` from its rights to match, and either may be empty or left out. One
`for_cause` takes everything from a season on, without the sponsor's consent. Entering one may get 400
`unknown_contract`, or 409 `not_signed`, `release_open` or `nothing_to_release`, in that order.

| Field | What it has |
|-|-|
| `scopes`, `match_scopes` | Exactly what it takes of what the contract still held |
| `stage` | `open`, `effective`, `refused`, `rejected` or `withdrawn` |
| `waiting_for` | While it's open: `sponsor` if it's agreed, then `lawyer`, then `board`, whose approval puts it into effect. A step out of turn gets 409 |
| `entered`, `consent`, `approvals.lawyer`, `approvals.board`, `closed` | Who took that step, and when. `closed` is the step that ended it |
| `open_deals` | While it's open, and for the club alone: other sponsors' open deals with an item that overlaps anything it takes |

The sponsor reads the `reason`, so don't name a rival in it.

A signed deal keeps its `items` as signed. Its `releases` has the ids of those in effect, and its `holds`
has each item's remaining `scopes` and `match_scopes`. Open deals go by those at once.

## Sold offers
An entry of `GET /sold-offers` is one signed deal, and doesn't name the buyer.

| Field | What it has |
|-|-|
| `items` | The items that the sponsor passed on, and that one of its rights to match took in whole at the signing. They're as signed, and the deal may have others |
| `price` | The total of just those items |
| `passed_at` | When the sponsor last passed on any item that the deal was signed with. For silence, that's the turn's deadline |
| `signed_at` | When the deal was signed |

Nothing that the sponsor or the buyer loses or gains later changes an entry. But a deal that an earlier
version signed shows an item only while one of the sponsor's rights to match takes it in whole.

## Replacing an admin
**Changing `ADMIN_PASSWORD` alone does nothing,** since it's only read for a new name. If an admin leaves,
or its password is lost or leaks:

1. Restart with a new `ADMIN_PASSWORD`, and an `ADMIN_NAME` that no admin has ever had and nobody else has
   now. If the name can't be used, nobody is added.
2. Log in as the new admin, find the old one in `GET /people`, and send `DELETE /people/:id`. That ends its
   password and tokens, and no restart brings it back.
3. **Check the list of people.** The old admin could have invited itself in any role, or kept someone's
   code, and those accounts and codes still work. Remove anyone whom you can't vouch for, and invite them
   again if they're real. Invite again anyone who has yet to join, which ends their old code.

An admin may remove any earlier admin, and gets 403 for itself or a later one. Admins that an earlier
version added can't remove each other, so add a new one.

## Limits
Times here depend on the machine.

**The size of a request**
- A request may have 256 KiB, 50 items and 500 scopes. A proposal with more scopes has to be simplified by
  hand, and a deal for everything gets two to four for each contract in its way.
- A match can be too large to divide. If it has 50 items and one needs a split, the exact division has 51
  and gets 400, so the club can't sign what was matched.

**Time and memory**
- A write whose overlaps take over about a second to work out gets 422, and saves nothing. If that's the
  board's approval of an agreed release, drop the release and enter it again in parts.
- Other open deals can stop a small write, since a new right to match or a release moves on every round.
  With 40 contracts and 400 submitted deals, each of three items that list 27 states and grant a right to
  match, signing an unrelated deal that grants a right got 422. With 800, so did approving a release for cause.
- Once the signed deals are large enough in all, small requests fail for good. That took 194 deals of 50
  items and 500 scopes and 44 smaller ones, each declined by ten sponsors. Signing a small deal that they
  had passed on then got 413, as did the board's approval of a release, and `GET /sold-offers` got 507.
  A restart doesn't help. With 800 signed deals of 81 scopes, each declined by three, signing took 0.15 s.
- A clearance has no limit on its size. With a deal for 500 territories over a contract for 500 categories,
  the club's read of that deal is 81 MB.

**Waivers**
- Writing out a request's `overlap` may take 750 million steps, and a sponsor's whole list 950 million, where
  a step is about one comparison of two paths. Such a list has taken from two to five seconds. No list along
  the way may be longer than 300,000 scopes, with five exceptions counting as one. So a deal for everything
  is written out over a contract that has a scope for each of 60 categories, 60 territories and 60 teams,
  but not 100 of each.
- A request past one of those limits is `too_detailed`. The simplest requests are written out first, so near
  a limit, that can depend on how the deal is divided and on the sponsor's other requests.
- A whole waiver is accepted however detailed it is. If it takes over 50 million steps to write out, the
  deal's `waivers` show the deal's own scopes for it, which count only within the contracts that it names.
- A partial waiver gets 409 `too_detailed` past 200 million steps, or if that sponsor's waivers and what's left
  would take over 5,000 scopes and exceptions to write down. It may run out of time first: with a deal for
  500 territories over a contract for 500 categories, it gets 422, not 409.
- A sponsor may give one deal 100 waivers.

**Prices that only the approvals check.** The lawyer and the board should read each item's price.
- A sold price can hide a discount. If a deal has beer at R$1,000,000 and banks at R$0, a sponsor that may
  match only drinks is offered the beer at that price, and is shown it as sold at that price.
- The parts of a divided match have to add up, but sales may price one at R$0 for the sponsor ahead, and
  leave the sponsor that matched with the rest at the whole price.

**Other limits**
- If two items of a contract grant the same right to match, as the parts of a split do, `to_be_asked` names
  that sponsor twice, and `splits` has the same entry twice.
- Going back to an earlier version takes a backup, since it may refuse data that a later one has saved.

## What's proved, and what's only tested
**Proved of the saved deals,** for every route and job, including any that's added later. A contract's
rights here are those that it still holds.
- No two signed deals of different sponsors still hold the same thing, where either has it exclusively,
  unless one of the sponsors waived it.
- A deal is signed only with both approvals, with every overlap waived by its holder, and once each
  sponsor with a right to match has passed on those terms, at that price or less. The exceptions are a
  sponsor behind the buyer's own right, unless the item overlaps a pass of its own that was cancelled, and
  an existing contract, which only the lawyer can record.
- No new deal is signed while it runs into, or would outrank, an existing contract that's recorded but
  still open.
- Each submitted deal has the turn that's due, unless an item needs a split. That turn has just the
  items that its sponsor may still match, all wholly within its right, and nobody ahead is still
  waiting. It opens with the longest time among that sponsor's rights that take in any of its items.
- A new deal that grants a right to match over another sponsor's signed one, with a lower priority
  number, is signed only if both approvals name that contract.
- A match names the deal that it came from. Its items change only if the sponsor whose turn it is takes
  them, or by a division while it waits for a split: each part lies in an item and has its terms, and
  the parts that lie in an item cover it and add up to its price.
- While a match is open, no other sponsor's deal that overlaps it, where either is exclusive, is signed,
  except an existing contract or an earlier match.
- A match or an existing contract is never withdrawn, and only the lawyer or the board rejects a deal.
- A lower price for any item cancels every pass on its deal, and a deal remembers each saved pass that's
  cancelled. Those sponsors are asked again about any item that overlaps what they passed on, wherever the
  buyer ranks, unless they have no right to match it or someone ahead matches first.
- Approvals come from the lawyer and then the board, and new items clear both. A waiver comes from the
  sponsor itself, and so does a pass, or else from its deadline. A new deal has passes only if it's a
  match, and then only those that were given.
- A newly signed item may be seen by just the other sponsors that passed on it and had a right that took it
  in whole as it was signed. No later change, and no later right, alters that.
- A deal keeps its buyer, and none is removed. A closed one never changes, except in what a contract
  still holds.

Two of these say nothing of deals that an earlier version saved, and aren't checked as the server
runs: that no two signed deals hold the same thing, and that each deal has the turn that's due. The rest,
apart from the order of the approvals and who may see a newly signed item, are also checked on every write.
A match that an earlier version saved has no `matched_from`, and doesn't count as one.

**Proved of the releases,** also for every route and job:
- What a contract holds changes only as a release that names it takes effect. That takes the lawyer's
  approval and then the board's, and its own sponsor's consent unless the lawyer entered it for cause.
- The contract then loses exactly the scopes that the release shows, or for cause, everything from its
  season on. The rest keeps its exclusivity, priority, days to answer and date.
- Only the sponsor refuses a release, only the lawyer or the board rejects one, and only sales withdraws
  one. One for cause is never refused or withdrawn. None is edited, opened again or removed.

All of that is also checked on every write, apart from what exactly is lost and kept.

**Proved of the functions that decide:**
- Paths nest by whole steps, so `/drinks/beer` is in `/drinks`, and `/drinks` isn't in `/drink`.
- The conflicts are exactly the overlaps. The proposal is each item less what's blocked, with its
  price, exclusivity and right to match. The splits cut each item that needs one at the right's edge.
- What a bid outranks is found exactly. An approval keeps just the contracts that are outranked when it's
  given, and a deal that comes to outrank another needs the lawyer again, and then the board.
- The matches ahead of a deal are exactly those that hold it up, and an exact division of a match that
  waits for a split is accepted.
- Deals are checked against exactly what the signed contracts still hold, each with the date that it ranks
  by. Of any two contracts' rights to match, one goes first, even at the same priority.
- A new release shows exactly what it takes of what the contract holds, unless that's nothing, and then
  it's refused. Its `open_deals` are exactly the other sponsors' open deals that overlap that.
- A sponsor can read its own releases and no others, and another's gets the same refusal as one that
  never existed. The contracts that it's shown are its own.
- A match gives the sponsor the turn's items and their passes, and leaves the bidder all the rest. No
  other sponsor is then left to be asked about those items, except perhaps the bidder, or if the sponsor
  had a cancelled pass, one that's behind the bidder.
- Of what its sponsor holds, a waiver covers just what was both offered and asked for at the time. It
  covers no contract that its sponsor signs later.
- A sponsor is shown all of its own open turns and no others, and a waiver request for just the deals that
  wait for its waiver. Each has exactly what's left to waive, or says that it's too detailed. If it answers
  another's turn, or waives a deal that asks nothing of it, it gets the same refusal as for one that never
  existed.
- `already_yours` and `own_overlaps` name exactly what overlaps the sponsor's own signed contracts and open
  matches. That they're in order and repeat nothing is only tested.
- A sponsor's sold offers come only from other sponsors' signed deals, latest signed first. Each has just
  the items that the sponsor passed on and may see, as is said above, at the prices that were signed,
  with their total. The list goes by the passes and times that are saved with each deal, and misses none
  of those deals. That a deal keeps its passes when it's signed is only tested.
- An answer in time is accepted, and so is a waiver of all that's asked for, up to the limit of 100. A
  waiver of a part may also be refused as too detailed, a limit that's checked on every call. A deal
  with nothing in its way can be approved and signed.

**Where the proofs stop.** They take the store's word for its tables and indexes, and the library's for
who is signed in. They say what a list of scopes reaches, and not how it's divided or ordered, or what an
id gives away (NOTES.md). They say nothing of time or memory, so any write can still get 422 or 413.

**Only tested:**
- Which admin may remove which, and that a removed one stays out.
- Who may call each route, and that no reply shows a sponsor more than is said above.
- That each route calls the right function with what it was sent, such as the version that an approver
  read, and then saves and sends back the answer, with the right time.
- The checks on a request's items and names, which keep the parts of a division from being empty or
  overlapping.
- Whether a deal is said to wait for the round, waivers or earlier deals, and which 409 the club gets.
- That a turn is closed when its deadline comes, and that one which runs out just before a revision is
  remembered as a pass.
- That ids sort in the order of entry, which is how the earlier of two matches is told.
- That a waiver request's wording depends on the overlap alone, how a waiver's detail is counted, and that
  an overlap of an ordinary size is written out and can be waived in part.
- That the waiver requests come in time, and that a waiver of all that's asked is saved in time.
- That a contract has one open release at most, and that a release leaves passes, waivers and approvals
  alone.
- That the lists of releases and of a sponsor's contracts leave none out, how `holds` is shown, and that no
  sold offer is listed twice.
- Races, crashes and disk faults.
