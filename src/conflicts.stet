// Where a deal runs into the rights of signed contracts, and what's left of it if it stays out.
import json { Json }
import ./names { SponsorId }
import ./scope { Scope, Spot, reaches }
import ./terms { Contract, Item }
import ./waivers { Waiver }

// What a deal's conflicts depend on, besides the contracts.
pub data Bid { sponsor: SponsorId, items: List<Item>, waivers: List<Waiver> = [] }

// `item` is a position in the deal, and `unwaived` is the part of the overlap that still blocks it.
pub data Conflict is Json {
  item: Int,
  contract: Text,
  sponsor: SponsorId,
  overlap: List<Scope>,
  unwaived: List<Scope>,
}

// Two sponsors may only share a spot if neither has it exclusively.
pub spec fn Bid.clashes(self, item: Item, contract: Contract, spot: Spot) -> Bool {
  contract.sponsor != @sponsor and reaches(item.scopes, spot) and any held in contract.items {
    (held.exclusive or item.exclusive) and reaches(held.scopes, spot)
  }
}

pub spec fn Bid.is_waived(self, contract: Contract, spot: Spot) -> Bool {
  any waiver in @waivers { waiver.is_for(contract) and reaches(waiver.scopes, spot) }
}

pub spec fn Bid.is_blocked(self, item: Item, contracts: [Contract], spot: Spot) -> Bool {
  any contract in contracts {
    @clashes(item, contract, spot) and not @is_waived(contract, spot)
  }
}

pub spec fn Bid.clashes_unwaived(self, contract: Contract, spot: Spot) -> Bool {
  not @is_waived(contract, spot) and any item in @items { @clashes(item, contract, spot) }
}

// Returns a conflict for each item and contract that overlap, even if it has been waived.
pub fn Bid.conflicts(self, contracts: [Contract]) -> List<Conflict> {
  claim every conflict in result {
    any position, item in @items {
      any contract in contracts { @is_described_by(conflict, position, item, contract) }
    }
  }

  claim every position, item in @items {
    every contract in contracts {
      every spot: Spot {
        if @clashes(item, contract, spot) {
          any conflict in result { @is_described_by(conflict, position, item, contract) }
        }
      }
    }
  }

  var found = List<Conflict>()
  for position, item in @items {
    for contract in contracts {
      if @conflict(position, item, contract) is some(conflict) { found.push(conflict) }
    }
  }

  found
}

pub spec fn Bid.is_described_by(
  self,
  conflict: Conflict,
  position: Int,
  item: Item,
  contract: Contract,
) -> Bool {
  opaque
  conflict.item == position
    and conflict.contract == contract.id
    and conflict.sponsor == contract.sponsor
    and not conflict.overlap.is_empty()
    and every spot: Spot {
      reaches(conflict.overlap, spot) == @clashes(item, contract, spot)
        and reaches(conflict.unwaived, spot)
          == (@clashes(item, contract, spot) and not @is_waived(contract, spot))
    }
}

fn Bid.conflict(self, position: Int, item: Item, contract: Contract) -> Conflict? {
  claim if result is some(conflict) {
    @is_described_by(conflict, position, item, contract)
  } else {
    every spot: Spot { not @clashes(item, contract, spot) }
  }

  overlap = @overlap(item, contract)
  if scope.is_nothing(overlap) { return none }
  Conflict {
    item: position,
    contract: contract.id,
    sponsor: contract.sponsor,
    overlap,
    unwaived: @unwaived(contract, overlap),
  }
}

// Whether every overlap has been waived in full, by the sponsor whose right it is.
pub fn Bid.is_clear(self, contracts: [Contract]) -> Bool {
  claim result == every item in @items {
    every spot: Spot { not @is_blocked(item, contracts, spot) }
  }

  not contracts.any(contract => @has_unwaived_clash(contract))
}

// This doesn't write the overlap out, so it's quick however detailed that is.
pub fn Bid.has_unwaived_clash(self, contract: Contract) -> Bool {
  claim result == any spot: Spot { @clashes_unwaived(contract, spot) }

  if not @competes_with(contract.sponsor, contract.items) { return false }
  waived = @waived(contract)
  @items.any(item => contract.items.any(held => {
    (held.exclusive or item.exclusive) and scope.meet_outside(item.scopes, held.scopes, waived)
  }))
}

// Whether it clashes anywhere with these items of `sponsor`'s, whatever has been waived.
pub fn Bid.competes_with(self, sponsor: Str, items: [Item]) -> Bool {
  claim result
    == (@sponsor != sponsor and any ours in @items {
      any theirs in items {
        (ours.exclusive or theirs.exclusive)
          and any spot: Spot { reaches(ours.scopes, spot) and reaches(theirs.scopes, spot) }
      }
    })

  @sponsor != sponsor and @items.any(ours => items.any(theirs => {
    (ours.exclusive or theirs.exclusive) and scope.meet(ours.scopes, theirs.scopes)
  }))
}

// Returns the items without what blocks them. Their prices stay, for the salesperson to rethink.
pub fn Bid.proposal(self, contracts: [Contract]) -> List<Item> {
  claim every item in result {
    every spot: Spot { not @is_blocked(item, contracts, spot) }
  }

  claim every spot: Spot {
    (any item in result { reaches(item.scopes, spot) }) == any item in @items {
      reaches(item.scopes, spot) and not @is_blocked(item, contracts, spot)
    }
  }

  // Each item that has anything left is there, on its own terms, and nothing else is.
  claim result.size <= @items.size and every kept in result {
    not kept.scopes.is_empty() and any item in @items { @is_left_of(kept, item, contracts) }
  }

  claim every item in @items {
    every spot: Spot {
      if reaches(item.scopes, spot) and not @is_blocked(item, contracts, spot) {
        any kept in result { @is_left_of(kept, item, contracts) }
      }
    }
  }

  @items.map(item => @trimmed(item, contracts)).filter(item => not item.scopes.is_empty())
}

// Whether `kept` is `item` without what blocks it, and on the same terms.
pub spec fn Bid.is_left_of(self, kept: Item, item: Item, contracts: [Contract]) -> Bool {
  kept.price == item.price
    and kept.exclusive == item.exclusive
    and kept.right_to_match == item.right_to_match
    and every spot: Spot {
      reaches(kept.scopes, spot)
        == (reaches(item.scopes, spot) and not @is_blocked(item, contracts, spot))
    }
}

fn Bid.trimmed(self, item: Item, contracts: [Contract]) -> Item {
  claim @is_left_of(result, item, contracts)

  Item { ..item, scopes: scope.without(item.scopes, @blocked(item, contracts)) }
}

pub fn Bid.blocked(self, item: Item, contracts: [Contract]) -> List<Scope> {
  claim every spot: Spot { reaches(result, spot) == @is_blocked(item, contracts, spot) }

  contracts.flat_map(contract => @unwaived(contract, @overlap(item, contract)))
}

pub fn Bid.waived(self, contract: Contract) -> List<Scope> {
  claim every spot: Spot { reaches(result, spot) == @is_waived(contract, spot) }

  @waivers.flat_map(waiver => if waiver.is_for(contract) { copy waiver.scopes } else { [] })
}

fn Bid.overlap(self, item: Item, contract: Contract) -> List<Scope> {
  claim every spot: Spot { reaches(result, spot) == @clashes(item, contract, spot) }

  if contract.sponsor == @sponsor { return [] }
  contract.items.flat_map(held => {
    if held.exclusive or item.exclusive { scope.overlap(item.scopes, held.scopes) } else { [] }
  })
}

// Returns the part of `overlap` that hasn't been waived for `contract`.
fn Bid.unwaived(self, contract: Contract, overlap: [Scope]) -> List<Scope> {
  claim every spot: Spot {
    reaches(result, spot) == (reaches(overlap, spot) and not @is_waived(contract, spot))
  }

  if overlap.is_empty() { [] } else { scope.without(overlap, @waived(contract)) }
}
