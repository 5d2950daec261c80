// What a sponsor is shown of the deals that it passed on, once they're signed.
import json { Json }
import ./deal { Deal }
import ./rounds { Pass, Right }
import ./scope
import ./terms { Item, Reais }

// All that a sponsor learns of such a deal. `price` adds up just these items, since the deal's own
// total would give away the rest.
pub data SoldOffer is Json { items: List<Item>, price: Reais, passed_at: Moment, signed_at: Moment }

// Returns none if `sponsor` is to see nothing of this deal. `rights` are the rights to match that
// are held now, which only count for a deal that an earlier version signed.
pub fn offer_of(deal: Deal, sponsor: Str, rights: [Right]) -> SoldOffer? {
  claim (result is not none) == any item in deal.bid.items { may_see(deal, item, sponsor, rights) }
  claim if result is some(offer) { offer.is_about(deal, sponsor, rights) }

  items = deal.bid.items.filter(item => is_shown(deal, item, sponsor, rights))
  if items.is_empty() { return none }

  // A deal keeps the passes on items that a match took from it, and those don't count here.
  passes = deal.round.passes.filter(pass => {
    pass.sponsor == sponsor and deal.bid.items.any(item => item.is_no_better_than(pass.item))
  })

  last_pass = passes.max_by(pass => pass.at) else panic("an item that's shown has a pass")
  signed = deal.closed else panic("a signed deal is closed")
  price = items.sum(item => item.price)
  SoldOffer { items, price, passed_at: last_pass.at, signed_at: signed.at }
}

fn is_shown(deal: Deal, item: Item, sponsor: Str, rights: [Right]) -> Bool {
  claim result == may_see(deal, item, sponsor, rights)

  deal.stage is :signed
    and deal.bid.sponsor != sponsor
    and deal.round.passes.any(pass => pass.sponsor == sponsor and item.is_no_better_than(pass.item))
    and if deal.onlookers is some(onlookers) {
      onlookers.any(it => it.sponsor == sponsor and deal.bid.items.get(it.item) == item)
    } else {
      rights.any(
        right => right.sponsor == sponsor and scope.covers(right.terms.scopes, item.scopes)
      )
    }
}

// Whether another sponsor has signed for `item`, which this one passed on and had a right to
// match. If the deal doesn't say who had, it goes by who has.
pub spec fn may_see(deal: Deal, item: Item, sponsor: Str, rights: [Right]) -> Bool {
  deal.stage is :signed
    and deal.bid.sponsor != sponsor
    and deal.round.has_pass(sponsor, item)
    and if deal.onlookers is some(onlookers) {
      any onlooker in onlookers {
        onlooker.sponsor == sponsor and deal.bid.items.get(onlooker.item) == item
      }
    } else {
      any right in rights { right.sponsor == sponsor and right.takes_in(item) }
    }
}

// Whether it has just the items of `deal` that `sponsor` may see, with their total and the
// true times.
pub spec fn SoldOffer.is_about(self, deal: Deal, sponsor: Str, rights: [Right]) -> Bool {
  not @items.is_empty()
    and @items == deal.bid.items.filter(item => may_see(deal, item, sponsor, rights))
    and @price.units == @items.sum(item => item.price.units)
    and @signed_at == deal.closed?.at
    and (any pass in deal.round.passes {
      is_pass_on(deal, pass, sponsor) and pass.at == @passed_at
    })
    and every pass in deal.round.passes {
      if is_pass_on(deal, pass, sponsor) { pass.at <= @passed_at }
    }
}

spec fn is_pass_on(deal: Deal, pass: Pass, sponsor: Str) -> Bool {
  pass.sponsor == sponsor and any item in deal.bid.items { pass.answers(item) }
}
