# Notes
README.md explains the terms. There are no open questions about the spec.

## Rules that must always hold
1. Nobody is signed over my exclusive right unless I have waived the whole overlap.
2. The overlaps that I'm shown are exact, and the version that's proposed to me avoids them and gives
   up nothing else.
3. Nothing that I have a right to match is signed before I've had my turn, unless it goes to a sponsor
   ahead of me, and nobody behind me in priority goes first.
4. If the price is lowered after I decline, or any other revision cancels my pass, I get a new turn on each
   item of that deal that overlaps what I passed on, wherever the buyer ranks. That's unless I've lost my
   right, or someone ahead matches first.
5. As a sponsor, I see only the terms that I'm entitled to match, and where a deal runs into my
   own rights.
6. Nothing is signed unless the lawyer and then the board approved those very terms, and the items and prices
   that were signed never change.
7. Sales can't change the terms that I matched, or withdraw them. While my match is open, nobody else is
   signed over it, except by an earlier match or an existing contract.
8. No new deal is signed ahead of my right to match unless the lawyer and the board each named my
   contract.
9. My contract loses a right only by a release that names it, which the lawyer and then the board
   approved, and which I consented to unless the lawyer entered it for cause.
10. What I still hold is protected by all of these rules. What I've lost blocks nobody, and shows me no
    offer, and no sale that was signed after I lost it.
11. A price in my list of sold offers is the price that was really signed, and nothing is there before
    it's signed. A newly signed sale stays in my list.
12. A removed admin can't get back in. Its invitations and the accounts that it made stay, so this also
    takes the new admin's check of the list of people.

## Other rules
**Deals**
- A category, territory or team is more than its listed children, so it includes those added later.
  The catalog is only added to, parents first.
- Only signed deals hold rights. Of two open deals for the same right, the first to be signed wins,
  unless one is a match or an existing contract.
- A deal that's ready but for an unconfirmed contract or a match ahead of it waits for `earlier_deals`.
  With both, signing gets `unconfirmed_contract`.
- The proposal drops an item that has nothing left.
- No sponsor hears of a draft, or of what a deal outranks.
- One approval from anyone in the role counts for the lawyer, or for the board. Either may reject an open
  deal at any time, and that's final.
- Only the approvals vouch that an existing contract is really old. A mistaken record is rejected, and the
  lawyer records it again.

**Rounds**
- A right to match covers any offer for the seasons that it names, whenever that's made, even after the
  last season that its holder sponsors.
- A tie in priority goes to the older contract, and then to the one entered first, so record existing
  contracts of one day in the order that they were signed.
- A sponsor isn't asked about an item that the buyer's own right takes in whole, if that right is ahead,
  unless rule 4 gives it a turn. If it then matches, the bidder gets a turn on that match, as does anyone
  between the two.
- A right that's gained or lost applies to open deals at once, even matched or approved ones. So if a buyer
  loses the right that put it ahead, the sponsors behind are asked.
- A turn keeps its id and deadline while its items stay the same. Otherwise it closes without a pass, an
  answer to it gets 404, and any turn that's due opens with a new id and deadline.
- An offer doesn't name the buyer. It shows the whole right to match that an item grants, even where
  that reaches beyond the sponsor's own, and the sponsor gets that right if it matches.
- The service sends no mail, so a sponsor has to look for its turn, or be told by the club. Its time runs
  even if it has no account yet, or the service is down.
- Declining doesn't give up an exclusive right. The deal still needs that sponsor's waiver.

**Matches**
- The bidder's deal lists a match in `matched_deals`, and is closed as `matched` if it has nothing left.
  Standing passes follow their items into the match, but cancelled passes, waivers and approvals don't.
- A match holds up other deals until it's signed, matched away or rejected, even while it waits for their
  buyer's waiver, or after its sponsor is ended for cause.
- A sponsor that's owed a turn may match a match. Its own then counts from when it answered, so it waits for
  any match that was made in between.
- Only standing passes count for the sold offers. If a match took only some of a deal's items, each of the
  two deals has its own entry.

**Waivers**
- A waiver is for the overlap as it was when it was given, and for the contracts that its sponsor then held,
  so a sponsor that signs even a renewal is asked again.
- A waiver outlasts revisions, even one that makes the deal exclusive, and can't be taken back. The holder
  keeps its right, so a later deal needs waivers from both sponsors.
- A waiver request's id shows when the deal was first drafted.

**Releases**
- An agreed release takes its scopes from every item and every right to match of the contract. An item with
  no scopes left still has its right to match, and the other way round.
- A release for cause may start from a season that's past.
- A sponsor's consent has no deadline, and can't be taken back. Sales may withdraw an agreed release even
  if the lawyer entered it.
- A sponsor sees its release from the moment that it's entered, with the names of those who took each step.
- `open_deals` has drafts and unconfirmed existing contracts too, whether or not anything is exclusive.
  An item overlaps by its own scopes, and not by the right to match that it grants. So it leaves out a
  deal whose only gain is that it stops outranking the contract.

**People**
- Once someone has joined, their role is for good. For a forgotten password, remove the person and invite
  them again.
- An invitation lasts a week, and a second one for the same name replaces its code and its role.
- An admin's own account sees no deals, but an admin is trusted, since it can use an invitation's code
  itself and so act as anyone.

**Data that an earlier version saved**
- An approval without `ahead_of` accepts no outranked contract, and a pass that was cancelled before deals
  remembered that gives no turn under rule 4.
