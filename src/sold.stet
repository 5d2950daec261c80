// Who may see what a deal was sold for, and what they're shown.
import json { Json }
import ./deal { Deal }
import ./names { SponsorId }
import ./rounds { Pass, Right, Round }
import ./scope { Spot, reaches }
import ./terms { Contract, Item, Reais }

// ## Who sees a sale, which is settled as it's signed

// A sponsor that may see what the item at this position was sold for.
pub data Onlooker { sponsor: SponsorId, item: Int }

// Returns each sponsor that passed on one of `items`, and has a right that takes it in whole.
pub fn onlookers_of(round: Round, items: [Item], contracts: [Contract]) -> List<Onlooker> {
  claim are_onlookers(round, result, items, contracts)

  var found = List<Onlooker>()
  for position, item in items {
    for done, pass in round.passes {
      invariant every onlooker: Onlooker {
        found.has(onlooker)
          == (is_onlooker(round, onlooker, items, contracts)
            and (onlooker.item < position
              or (onlooker.item == position and any earlier in round.passes[..done] {
                earlier.sponsor == onlooker.sponsor and earlier.answers(item)
              })))
      }

      if pass.counts_for(item)
          and contracts.any(contract => lets_match(contract, pass.sponsor, item)) {
        found.push_unique(Onlooker { sponsor: pass.sponsor, item: position })
      }
    }
  }

  found
}

pub spec fn are_onlookers(
  round: Round,
  onlookers: [Onlooker],
  items: [Item],
  contracts: [Contract],
) -> Bool {
  every onlooker: Onlooker {
    onlookers.has(onlooker) == is_onlooker(round, onlooker, items, contracts)
  }
}

spec fn is_onlooker(
  round: Round,
  onlooker: Onlooker,
  items: [Item],
  contracts: [Contract],
) -> Bool {
  items.get(onlooker.item) is some(item)
    and round.has_standing_pass(onlooker.sponsor, item)
    and any contract in contracts { may_match_by(contract, onlooker.sponsor, item) }
}

// Whether `contract` is this sponsor's, and holds a right to match that takes in `item` whole.
pub spec fn may_match_by(contract: Contract, sponsor: Str, item: Item) -> Bool {
  opaque
  contract.sponsor == sponsor and any held in contract.items {
    held.right_to_match is some(right) and every spot: Spot {
      if reaches(item.scopes, spot) { reaches(right.scopes, spot) }
    }
  }
}

fn lets_match(contract: Contract, sponsor: Str, item: Item) -> Bool {
  claim result == may_match_by(contract, sponsor, item)

  contract.sponsor == sponsor and contract.items.any(held => {
    held.right_to_match is some(right) and scope.covers(right.scopes, item.scopes)
  })
}

// ## What a sponsor is shown

// All that a sponsor learns of a signed deal that it passed on. `price` adds up just these items,
// since the deal's own total would give away the rest.
pub data SoldOffer is Json { items: List<Item>, price: Reais, passed_at: Moment, signed_at: Moment }

// Returns none if `sponsor` is to see nothing of this deal. `rights` are the rights to match that
// are held now, which only count for a deal that an earlier version signed.
pub fn offer_of(deal: Deal, sponsor: Str, rights: [Right]) -> SoldOffer? {
  claim (result is not none) == any item in deal.bid.items { may_see(deal, item, sponsor, rights) }
  claim if result is some(offer) { offer.is_about(deal, sponsor, rights) }

  items = deal.bid.items.filter(item => is_shown(deal, item, sponsor, rights))
  if items.is_empty() { return none }

  // A deal keeps the passes on items that a match took from it, and those don't count here.
  passes = deal.round.passes.filter(pass => {
    pass.sponsor == sponsor and pass.counts_for_any(deal.bid.items)
  })

  last_pass = passes.max_by(pass => pass.at) else panic("an item that's shown has a pass")
  signed = deal.closed else panic("a signed deal is closed")
  price = items.sum(item => item.price)
  SoldOffer { items, price, passed_at: last_pass.at, signed_at: signed.at }
}

fn is_shown(deal: Deal, item: Item, sponsor: Str, rights: [Right]) -> Bool {
  claim result == may_see(deal, item, sponsor, rights)

  deal.stage is :signed
    and deal.bid.sponsor != sponsor
    and deal.round.is_answered_by(sponsor, item)
    and if deal.onlookers is some(onlookers) {
      onlookers.any(it => it.sponsor == sponsor and deal.bid.items.get(it.item) == item)
    } else {
      rights.any(
        right => right.sponsor == sponsor and scope.covers(right.terms.scopes, item.scopes)
      )
    }
}

// Whether another sponsor has signed for `item`, which this one passed on and had a right to
// match. If the deal doesn't say who had, it goes by who has.
pub spec fn may_see(deal: Deal, item: Item, sponsor: Str, rights: [Right]) -> Bool {
  deal.stage is :signed
    and deal.bid.sponsor != sponsor
    and deal.round.has_standing_pass(sponsor, item)
    and if deal.onlookers is some(onlookers) {
      any onlooker in onlookers {
        onlooker.sponsor == sponsor and deal.bid.items.get(onlooker.item) == item
      }
    } else {
      any right in rights { right.sponsor == sponsor and right.takes_in(item) }
    }
}

// Whether it has just the items of `deal` that `sponsor` may see, with their total and the
// true times.
pub spec fn SoldOffer.is_about(self, deal: Deal, sponsor: Str, rights: [Right]) -> Bool {
  not @items.is_empty()
    and @items == deal.bid.items.filter(item => may_see(deal, item, sponsor, rights))
    and @price.units == @items.sum(item => item.price.units)
    and @signed_at == deal.closed?.at
    and (any pass in deal.round.passes {
      is_pass_on(deal, pass, sponsor) and pass.at == @passed_at
    })
    and every pass in deal.round.passes {
      if is_pass_on(deal, pass, sponsor) { pass.at <= @passed_at }
    }
}

spec fn is_pass_on(deal: Deal, pass: Pass, sponsor: Str) -> Bool {
  pass.sponsor == sponsor and any item in deal.bid.items { pass.answers(item) }
}
