# Notes

## Open questions about the spec
None.

## Rules that must always hold
1. Nobody is signed over my exclusive right unless I have waived the whole overlap.
2. The overlaps that I'm shown are exact, and the version that's proposed to me avoids them and gives
   up nothing else.
3. Nothing that I have a right to match is signed before I've had my turn, unless it goes to a sponsor
   ahead of me, and nobody behind me in priority goes first. Once a revision has cancelled my pass, the
   buyer's place ahead excuses no item of that deal that overlaps what I passed on.
4. If the price is lowered after I decline, I get a new turn, unless I've lost my right or someone ahead
   matches first.
5. As a sponsor, I see only the terms that I'm entitled to match, and where a deal runs into my
   own rights.
6. Nothing is signed unless the lawyer and then the board approved those very terms, and the items and prices
   that were signed never change.
7. Sales can't change the terms that I matched, or withdraw them. While my match is open, nobody else is
   signed over it, except by an earlier match or an existing contract.
8. No new deal is signed ahead of my right to match unless the lawyer and the board each named my
   contract.
9. My contract loses a right only by a release that names it, which the lawyer and then the board
   approved, and which I consented to unless the lawyer entered it for cause.
10. What I still hold is protected by all of these rules. What I've lost blocks nobody, and shows me no
    offer, except a sale that was signed while I had it.
11. A price in my list of sold offers is the price that was really signed, and nothing is there before
    it's signed. A newly signed sale stays in my list, and I'm never shown one that was signed after I lost
    the right.
12. A removed admin's password and tokens never work again. Its invitations and the accounts that it made
    stay, so keeping it out also takes the new admin's check of the list of people.

## Other rules
- A category, territory or team is more than its listed children, so it includes those added later.
  The catalog is only added to, parents first.
- A season is a calendar year.
- Only signed deals hold rights. Of two open deals for the same right, the first to be signed wins,
  unless one is a match or an existing contract.
- An exclusive deal over a right that isn't exclusive needs the holder's waiver too.
- The lawyer records the contracts from before the service, and they skip the round. Only the lawyer's
  and the board's approvals vouch that such a contract is really old.
- Sales can't revise or withdraw an existing contract (409 `signed_on_paper`). The lawyer or the board
  rejects a mistaken record, and the lawyer records it again.
- A new deal can't be signed while it runs into an existing contract that's recorded but still open, or
  would outrank one. That contract has to be signed or rejected first.
- A deal that's ready but for such a contract, or for a match ahead of it, waits for `earlier_deals`.
  With both, signing gets `unconfirmed_contract`.
- A sponsor never conflicts with itself, so an overlap with its own rights only gets a warning.
  `own_overlaps` goes by the order of entry, whenever each was signed.
- The proposal keeps each item's price and right to match, and drops an item that has nothing left.
- No sponsor hears of a draft.
- A right to match covers any offer for the seasons that it names, whenever that's made, even after the
  last season that its holder sponsors.
- Priority 1 is asked first. A tie goes to the older contract, and then to the one entered first, so
  record existing contracts of one day in the order that they were signed.
- A new deal outranks another sponsor's signed contract where it grants a right to match that overlaps
  one of that contract's, with a lower priority number. Each approval has to name all such contracts in
  `ahead_of`. Any other id counts for nothing, then or later. Sponsors see none of this.
- If a deal comes to outrank a contract that its approvals didn't accept, it needs the lawyer again, and
  then the board. An approval that an earlier version saved accepted none.
- A sponsor may match only what its right covers, so the round waits until sales has split any item that
  lies partly inside a right. The service doesn't guess what a part is worth, or judge its price.
- A sponsor isn't asked about an item that the buyer's own right takes in whole, if that right is ahead,
  unless the item overlaps a pass of its own that a revision of this deal cancelled. A pass that an earlier
  version cancelled doesn't count, and no cancelled pass follows an item into a match.
- If a sponsor that's asked only for its cancelled pass matches, the bidder gets a turn on that match. So
  does anyone between the two, whom the bidder's place had kept from being asked.
- An offer doesn't name the buyer. It shows the whole right to match that an item grants, even where
  that reaches beyond the sponsor's own, and the sponsor gets that right if it matches.
- A turn lasts the longest `days_to_answer` among its sponsor's rights that take in any of its items
  whole, as they stand when it opens.
- The service sends no mail, so a sponsor has to look for its turn, or be told by the club. Its time runs
  even if it has no account yet, or the service is down.
- A sponsor matches or declines all the items of its turn. Silence until the deadline declines them.
- Declining doesn't give up an exclusive right. The deal still needs that sponsor's waiver.
- A match moves those items to a new deal for that sponsor, listed in `matched_deals`. The bidder keeps
  the rest, and a deal with nothing left is closed as `matched`. Waivers and approvals don't move.
- That new deal shows `matched_from`, and revising or withdrawing it gets 409 `binding_match`. The lawyer
  or the board may still reject it, and a sponsor that's owed a turn may still match it. A match that an
  earlier version saved has no `matched_from`, and stays an ordinary deal.
- A match of a matched deal counts from when that sponsor answered, so it waits for any match that was
  made in between.
- Whenever a match waits for a split, sales may divide its items. Each part keeps its item's exclusivity
  and its right to match, as written, and an item's parts cover exactly that item and add up to its price.
  Sales prices the parts as it likes, even at R$0, and only the approvals check those prices.
- An open match holds up any deal of another sponsor that overlaps it where either is exclusive, even
  while it waits for that very sponsor's waiver. It doesn't hold up an earlier match, or an existing
  contract.
- Any revision but a rise in price starts the round again, even for items that a sponsor can't see.
- A turn whose items change gets a new id and a new deadline, and an answer to the old one gets 404.
- A right that's signed while a deal is open applies to it, even after its approvals.
- A sponsor that's asked to waive sees the part of its own rights that the deal overlaps, without the
  buyer or the price. The request has the deal's id, which shows when it was first drafted.
- A waiver is for one deal, for the overlap as it was when it was given, and for the contracts that its
  sponsor then held. If that sponsor signs another, even a renewal, it's asked again. A waiver outlasts
  revisions, even one that makes the deal exclusive, and can't be taken back. The holder keeps its right,
  so a later deal needs waivers from both sponsors.
- The lawyer or the board may reject an open deal at any time, and that's final.
- A release takes rights out of one signed contract for good, once the board has approved it. An open one
  changes nothing. A contract has one open release at most, and a release can't be edited.
- An agreed release takes its `scopes` from every item of the contract, and its `match_scopes` from every
  right to match. An item with no scopes left still has its right to match, and the other way round.
- A release for cause takes everything from its season on, even a season that's past. Its sponsor can
  read it, but has no say, and sales can't withdraw it.
- A sponsor's consent has no deadline, and can't be taken back. Sales may withdraw an agreed release even
  if the lawyer entered it.
- A sponsor sees its release from the moment that it's entered, with the reason as it was written, and the
  names of those who took each step.
- `open_deals` has drafts and unconfirmed existing contracts too, whether or not anything is exclusive.
  An item overlaps by its own scopes, and not by the right to match that it grants. So it leaves out a
  deal whose only gain is that it stops outranking the contract.
- Conflicts, proposals, waiver requests, splits, turns and `outranks` go by what a contract still holds.
  Its priority and date stay. A contract that an earlier version saved holds all that it signed.
- Open deals follow a release at once. A turn that loses its items closes without a pass, and one that's
  still due with the same items keeps its id and deadline. Passes, waivers and approvals stay.
- If a buyer loses the right that put it ahead, the sponsors behind are asked about its open deals, even
  matched or approved ones. Its matches still bind the club, even after a release for cause, so they hold
  up other deals until they're signed, matched away or rejected.
- A sponsor's sold offers are the other sponsors' signed deals that it passed on, by declining or by silence.
  A pass outlasts a rise in price and follows its item into a match, but one that a revision cancelled
  doesn't count. If a match took only some of a deal's items, each of the two deals has its own entry.
- A sold offer doesn't show the whole deal. It has only the items that the sponsor passed on, and `price`
  adds up only those, so the sponsor can't check what the rest was sold for.
- Such an item is listed just if one of the sponsor's rights to match took it in whole when the deal was
  signed, and a deal with none isn't listed. A deal that an earlier version signed goes by today's rights.
- `passed_at` is the sponsor's last pass on any item that the deal was signed with.
- One approval from anyone in the role counts for the lawyer, or for the board.
- Once someone has joined, their role is for good. The admin's own account sees no deals. An invitation
  lasts a week, and a second one for the same name replaces its code and its role. For a forgotten
  password, remove the person and invite them again.
- An admin is trusted until a later one removes it. It can use an invitation's code itself, and so act as
  anyone. The people that it invited stay when it's removed, so the new admin has to check them (README.md).
- A request may have 256 KiB, 50 items and 500 scopes, so a proposal with more scopes has to be
  simplified by hand. A deal for everything gets two to four for each contract in its way. A write whose
  overlaps take over about a second to work out gets 422, and saves nothing. That includes the board's
  approval of an agreed release that's too detailed, which can be dropped and entered again in parts.
- A sponsor may give one deal 100 waivers. One that leaves something to waive is refused if that
  sponsor's waivers and what's left would take over 5,000 scopes and exceptions to write down.
- Whether a waiver request is `too_detailed` goes by the work that it takes. So near the limit, it can
  depend on how the deal is divided, and on the sponsor's other requests.
