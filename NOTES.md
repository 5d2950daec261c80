# Notes

## Open questions about the spec
- **What may a sponsor match when its right covers only part of an offer?** Only that part. A deal is
  a list of priced items, and the round waits until the salesperson has split any item that lies
  partly inside a right. The service doesn't guess what a part is worth.
- **Does declining to match give up an exclusive right?** No. The deal still needs that sponsor's
  waiver.
- **Can an exclusive deal be signed over a right that isn't exclusive?** Only with the holder's
  waiver, since the club couldn't otherwise keep its new promise.
- **What does a sponsor see when it's asked to waive?** The part of its own rights that the deal
  overlaps, without the buyer or the price.

## Rules that must always hold
1. Nobody is signed over my exclusive right unless I have waived the whole overlap.
2. The overlaps that I'm shown are exact, and the version that's proposed to me avoids them and gives
   up nothing else.
3. Nothing that I have a right to match is signed before I've had my turn, and nobody behind me in
   priority goes first.
4. If the price is lowered after I decline, I get a new turn.
5. As a sponsor, I see only the terms that I'm entitled to match.
6. Nothing is signed unless the lawyer and then the board approved those very terms, and what's signed
   never changes.
