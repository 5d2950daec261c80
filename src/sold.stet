// What a sponsor is shown of the deals that it passed on, once they're signed.
import json { Json }
import ./deal { Deal }
import ./rounds { Right }
import ./scope
import ./terms { Item, Reais }

// All that a sponsor learns of such a deal. `price` adds up just these items, since the deal's own
// total would give away the rest.
pub data SoldOffer is Json { items: List<Item>, price: Reais, passed_at: Moment, signed_at: Moment }

// Returns none if `sponsor` is to see nothing of this deal. `rights` are the rights to match that
// are still held, since one that's been released shows no offer.
pub fn offer_of(deal: Deal, sponsor: Str, rights: [Right]) -> SoldOffer? {
  if deal.stage is not :signed or deal.bid.sponsor == sponsor { return none }
  signed = deal.closed else panic("a signed deal is closed")

  // A deal keeps the passes on items that a match took from it, and those don't count here.
  passes = deal.round.passes.filter(pass => {
    pass.sponsor == sponsor and deal.bid.items.any(item => item.is_no_better_than(pass.item))
  })

  last_pass = try passes.max_by(pass => pass.at)
  items = deal.bid.items.filter(item => {
    passes.any(pass => item.is_no_better_than(pass.item))
      and rights.any(
        right => right.sponsor == sponsor and scope.covers(right.terms.scopes, item.scopes)
      )
  })

  if items.is_empty() { return none }
  price = items.sum(item => item.price)
  SoldOffer { items, price, passed_at: last_pass.at, signed_at: signed.at }
}
