// What a sponsor already has, so that it isn't sold the same thing again without a warning.
part of book

// The scopes that a signed contract still holds, or those of an open match.
data Owned { deal: Text, scopes: List<Scope> }

// Returns the ids of the buyer's signed contracts and other open matches that `deal` overlaps, in
// the order of entry.
pub fn Book.own_overlaps(self, _: Employee, id: Str, deal: Deal) -> List<Text> {
  claim every other_id: Text {
    result.has(other_id)
      == (other_id != id
        and any item in deal.bid.items { @already_has(deal.bid.sponsor, other_id, item) })
  }

  owned = @owned_by(deal.bid.sponsor)
  var ids = List<Text>()
  for done, own in owned {
    invariant every other_id: Text {
      ids.has(other_id)
        == (other_id != id and any earlier in owned[..done] {
          earlier.deal == other_id and any item in deal.bid.items {
            any spot: Spot { reaches(item.scopes, spot) and reaches(earlier.scopes, spot) }
          }
        })
    }

    if own.deal != id and deal.bid.items.any(item => scope.meet(item.scopes, own.scopes)) {
      ids.push(own.deal)
    }
  }

  ids
}

// Returns the positions of the items that overlap anything in `owned`.
fn already_owned(items: [Item], owned: [Owned]) -> List<Int> {
  claim every position: Int {
    result.has(position)
      == (items.get(position) is some(item) and any own in owned {
        any spot: Spot { reaches(item.scopes, spot) and reaches(own.scopes, spot) }
      })
  }

  var positions = List<Int>()
  for position, item in items {
    if owned.any(own => scope.meet(item.scopes, own.scopes)) { positions.push(position) }
  }

  positions
}

// Whether deal `id` is a signed contract or an open match of `sponsor`'s, and still has some
// of `item`.
spec fn Book.already_has(self, sponsor: Str, id: Str, item: Item) -> Bool {
  any spot: Spot { reaches(item.scopes, spot) and @owns(sponsor, id, spot) }
}

spec fn Book.owns(self, sponsor: Str, id: Str, spot: Spot) -> Bool {
  @deals.row(id) is some(deal)
    and deal.bid.sponsor == sponsor
    and (deal.stage is :signed or (deal.stage.is_open and deal.matched_from is not none))
    and any held in deal.held_items() { reaches(held.scopes, spot) }
}

// This doesn't copy the deals, whose passes may be far larger than their scopes.
fn Book.owned_by(self, sponsor: Str) -> List<Owned> {
  claim every id: Text {
    every spot: Spot {
      (any own in result { own.deal == id and reaches(own.scopes, spot) })
        == @owns(sponsor, id, spot)
    }
  }

  @deals.all_with_key(it => it.owner, sponsor).keys().map(id => {
    scopes = @deals.read(id, deal => terms.scopes_of(deal.held_items()))
      else panic("it has just been seen")
    Owned { deal: id, scopes }
  })
}
