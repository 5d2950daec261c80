# Notes

## Open questions about the spec
- **May a new contract rank ahead of an older right to match?** Yes, since sales chooses the priority,
  and no clearance shows it. So a R$1 deal that gives a bidder priority 1 over everything means that
  nobody at priority 2 or below is asked about that bidder's deals. Only the approvals stand in the
  way. The alternative is to need the consent of each sponsor that's pushed down.
- **Does a match bind the club?** No. Sales may raise the price of the matched deal, withdraw it, or sign
  another deal for the same right first, once that one has had its own round. The alternative is for a
  match to hold the right until the lawyer or the board rejects it.
- **How long has a sponsor with two rights to match the same item?** The days of the one that ranks
  first, and its silence then counts for both. So an old right of 2 days cuts a renewal's 30 short. The
  alternative is the longer of the two.
- **May a sponsor see a right to match that an item grants, where that reaches beyond its own?** Yes, as
  one of the item's terms, and it gets that right if it matches. This can hint at who is bidding. The
  alternative is to hide that part, and leave it out of the match.
- **Does a waiver survive the deal's becoming exclusive?** Yes. A sponsor isn't told which kind it's
  waiving for. The alternative is to tell it, and ask again.
- **May sales withdraw an existing contract that the lawyer has recorded?** Yes, until it's signed here,
  and deals that it held up can then be signed. The alternative is to leave that to the lawyer and the
  board.
- **Is the admin trusted to act as anyone?** It can use an invitation's code itself, and so approve as
  the lawyer and the board, or waive and decline as a sponsor. The alternative is to mail the codes.
- **What may a sponsor match when its right covers only part of an offer?** Only that part. A deal is
  a list of priced items, and the round waits until the salesperson has split any item that lies
  partly inside a right. The service doesn't guess what a part is worth, or judge whether the parts
  are priced fairly.
- **Does declining to match give up an exclusive right?** No. The deal still needs that sponsor's
  waiver.
- **Can an exclusive deal be signed over a right that isn't exclusive?** Only with the holder's
  waiver, since the club couldn't otherwise keep its new promise.
- **What does a sponsor see when it's asked to waive?** The part of its own rights that the deal
  overlaps, without the buyer or the price. A sponsor that's asked to match isn't told the buyer either.
- **May a sponsor know when a deal was first drafted?** It can tell, once it's asked to waive, since a
  request has the deal's id, which begins with that time. That isn't treated as a term. The alternative
  is a random id for each request.
- **Who wins if two rights have the same priority and date?** The contract that was entered first, so
  record existing contracts of one day in the order that they were signed.
- **When does a right to match end?** It covers any offer for the seasons that it names, whenever
  that's made, even after the last season that its holder sponsors.
- **How does a sponsor learn that it's its turn?** It has to look, or be told by the club, since the
  service sends no mail. Its time runs even if it has no account yet, or the service is down. The
  alternative is to start its time when it first looks.
- **How do contracts from before the service get in?** The lawyer records them, and they skip the
  round. Only the lawyer's and the board's approvals vouch that such a contract is really old.

## Rules that must always hold
1. Nobody is signed over my exclusive right unless I have waived the whole overlap.
2. The overlaps that I'm shown are exact, and the version that's proposed to me avoids them and gives
   up nothing else.
3. Nothing that I have a right to match is signed before I've had my turn, unless it goes to a sponsor
   ahead of me, and nobody behind me in priority goes first.
4. If the price is lowered after I decline, I get a new turn.
5. As a sponsor, I see only the terms that I'm entitled to match, and where a deal runs into my
   own rights.
6. Nothing is signed unless the lawyer and then the board approved those very terms, and what's signed
   never changes.

## Other rules
- A category, territory or team is more than its listed children, so it includes those added later.
  The catalog is only added to, parents first.
- A season is a calendar year.
- Only signed deals hold rights. Of two open deals for the same right, the first to be signed wins.
- A new deal can't be signed while it runs into an existing contract that's recorded but still open.
  That contract has to be signed, rejected or withdrawn first.
- A sponsor never conflicts with itself.
- The proposal keeps each item's price and right to match, and drops an item that has nothing left.
- No sponsor hears of a draft.
- Priority 1 is asked first. A tie goes to the older contract, and then to the one entered first.
- A sponsor isn't asked about an item that the buyer's own right takes in whole, if that right is ahead.
- A sponsor matches or declines all the items of its turn. Silence until the deadline declines them.
- A match moves those items to a new deal for that sponsor, listed in `matched_deals`. The bidder keeps
  the rest, and a deal with nothing left is closed as `matched`. Waivers and approvals don't move.
- Any revision but a rise in price starts the round again, even for items that a sponsor can't see.
- A turn whose items change gets a new id and a new deadline, and an answer to the old one gets 404.
- A right that's signed while a deal is open applies to it, even after its approvals.
- A waiver is for one deal, for the overlap as it was when it was given, and for the contracts that its
  sponsor then held. If that sponsor signs another, even a renewal, it's asked again. A waiver outlasts
  revisions and can't be taken back. The holder keeps its right, so a later deal needs waivers from both
  sponsors.
- The lawyer or the board may reject an open deal at any time, and that's final.
- An existing contract can't be revised. Withdraw it and record it again.
- One approval from anyone in the role counts for the lawyer, or for the board.
- Once someone has joined, their role is for good. The admin's own account sees no deals. An invitation
  lasts a week, and a second one for the same name replaces its code and its role. For a forgotten
  password, remove the person and invite them again.
- A request may have 256 KiB, 50 items and 500 scopes, so a proposal with more scopes has to be
  simplified by hand. A deal for everything gets two to four for each contract in its way. A write whose
  overlaps take over about a second to work out gets 422, and saves nothing.
- A sponsor may give one deal 100 waivers. One that leaves something to waive is refused if that
  sponsor's waivers and what's left would take over 5,000 scopes and exceptions to write down.
