// Where a deal runs into the rights of signed contracts, and what's left of it if it stays out.
import json { Json }
import ./effort { Effort }
import ./names { SponsorId }
import ./scope { Scope, Spot, reaches }
import ./terms { Contract, Item, Stamp }

// A sponsor's consent to one deal, within these scopes, as the holder of these contracts.
pub data Waiver is Json {
  sponsor: SponsorId,
  scopes: List<Scope>,
  given: Stamp,
  contracts: List<Text>? = none,
}

// A waiver that an earlier version saved names no contracts, so its date decides.
pub fn Waiver.is_for(self, contract: Contract) -> Bool {
  @sponsor == contract.sponsor
    and if @contracts is some(ids) { ids.has(contract.id) } else { contract.signed_at <= @given.at }
}

// What a deal's conflicts depend on, besides the contracts.
pub data Bid { sponsor: SponsorId, items: List<Item>, waivers: List<Waiver> = [] }

// `item` is a position in the deal, and `unwaived` is the part of the overlap that still blocks it.
pub data Conflict is Json {
  item: Int,
  contract: Text,
  sponsor: SponsorId,
  overlap: List<Scope>,
  unwaived: List<Scope>,
}

// Two sponsors may only share a spot if neither has it exclusively.
pub spec fn Bid.clashes(self, item: Item, contract: Contract, spot: Spot) -> Bool {
  contract.sponsor != @sponsor and reaches(item.scopes, spot) and any held in contract.items {
    (held.exclusive or item.exclusive) and reaches(held.scopes, spot)
  }
}

pub spec fn Bid.is_waived(self, contract: Contract, spot: Spot) -> Bool {
  any waiver in @waivers { waiver.is_for(contract) and reaches(waiver.scopes, spot) }
}

pub spec fn Bid.is_blocked(self, item: Item, contracts: [Contract], spot: Spot) -> Bool {
  any contract in contracts {
    @clashes(item, contract, spot) and not @is_waived(contract, spot)
  }
}

// Returns a conflict for each item and contract that overlap, even if it has been waived.
pub fn Bid.conflicts(self, contracts: [Contract]) -> List<Conflict> {
  claim every conflict in result {
    any position, item in @items {
      any contract in contracts { @is_described_by(conflict, position, item, contract) }
    }
  }

  claim every position, item in @items {
    every contract in contracts {
      every spot: Spot {
        if @clashes(item, contract, spot) {
          any conflict in result { @is_described_by(conflict, position, item, contract) }
        }
      }
    }
  }

  var found = List<Conflict>()
  for position, item in @items {
    for contract in contracts {
      if @conflict(position, item, contract) is some(conflict) { found.push(conflict) }
    }
  }

  found
}

pub spec fn Bid.is_described_by(
  self,
  conflict: Conflict,
  position: Int,
  item: Item,
  contract: Contract,
) -> Bool {
  opaque
  conflict.item == position
    and conflict.contract == contract.id
    and conflict.sponsor == contract.sponsor
    and not conflict.overlap.is_empty()
    and every spot: Spot {
      reaches(conflict.overlap, spot) == @clashes(item, contract, spot)
        and reaches(conflict.unwaived, spot)
          == (@clashes(item, contract, spot) and not @is_waived(contract, spot))
    }
}

fn Bid.conflict(self, position: Int, item: Item, contract: Contract) -> Conflict? {
  claim if result is some(conflict) {
    @is_described_by(conflict, position, item, contract)
  } else {
    every spot: Spot { not @clashes(item, contract, spot) }
  }

  overlap = @overlap(item, contract)
  if scope.is_nothing(overlap) { return none }
  Conflict {
    item: position,
    contract: contract.id,
    sponsor: contract.sponsor,
    overlap,
    unwaived: @unwaived(contract, overlap),
  }
}

// Whether every overlap has been waived in full, by the sponsor whose right it is.
pub fn Bid.is_clear(self, contracts: [Contract]) -> Bool {
  claim result == every item in @items {
    every spot: Spot { not @is_blocked(item, contracts, spot) }
  }

  not contracts.any(contract => @is_blocked_by(contract))
}

pub fn Bid.needs_any_waiver(self, holder: Str, contracts: [Contract]) -> Bool {
  claim result == any contract in contracts {
    contract.sponsor == holder and any spot: Spot { @needs_waiver(contract, spot) }
  }

  contracts.any(contract => contract.sponsor == holder and @is_blocked_by(contract))
}

// This doesn't write the overlap out, so it's quick however detailed that is.
fn Bid.is_blocked_by(self, contract: Contract) -> Bool {
  claim result == any spot: Spot { @needs_waiver(contract, spot) }

  if not @meets(contract) { return false }
  waived = @waived(contract)
  @items.any(item => contract.items.any(held => {
    (held.exclusive or item.exclusive) and scope.meet_outside(item.scopes, held.scopes, waived)
  }))
}

// Whether the two would conflict if either were signed. No waiver counts, since one is only given
// for a signed contract.
pub fn Bid.competes_with(self, other: Bid) -> Bool {
  claim result
    == (@sponsor != other.sponsor and any ours in @items {
      any theirs in other.items {
        (ours.exclusive or theirs.exclusive)
          and any spot: Spot { reaches(ours.scopes, spot) and reaches(theirs.scopes, spot) }
      }
    })

  @sponsor != other.sponsor and any_clash(@items, other.items)
}

// Returns the items without what blocks them. Their prices stay, for the salesperson to rethink.
pub fn Bid.proposal(self, contracts: [Contract]) -> List<Item> {
  claim every item in result {
    every spot: Spot { not @is_blocked(item, contracts, spot) }
  }

  claim every spot: Spot {
    (any item in result { reaches(item.scopes, spot) }) == any item in @items {
      reaches(item.scopes, spot) and not @is_blocked(item, contracts, spot)
    }
  }

  // Each item that has anything left is there, on its own terms, and nothing else is.
  claim result.size <= @items.size and every kept in result {
    not kept.scopes.is_empty() and any item in @items { @is_left_of(kept, item, contracts) }
  }

  claim every item in @items {
    every spot: Spot {
      if reaches(item.scopes, spot) and not @is_blocked(item, contracts, spot) {
        any kept in result { @is_left_of(kept, item, contracts) }
      }
    }
  }

  @items.map(item => @trimmed(item, contracts)).filter(item => not item.scopes.is_empty())
}

// Whether `kept` is `item` without what blocks it, and on the same terms.
pub spec fn Bid.is_left_of(self, kept: Item, item: Item, contracts: [Contract]) -> Bool {
  kept.price == item.price
    and kept.exclusive == item.exclusive
    and kept.right_to_match == item.right_to_match
    and every spot: Spot {
      reaches(kept.scopes, spot)
        == (reaches(item.scopes, spot) and not @is_blocked(item, contracts, spot))
    }
}

// Returns what `holder` still has to waive. It's all within that sponsor's own rights.
pub fn Bid.waiver_needed(
  self,
  holder: Str,
  contracts: [Contract],
  edit effort: Effort,
) -> List<Scope> {
  claim if succeeds {
    every spot: Spot {
      reaches(result, spot) == @needs_waiver_from(holder, contracts, spot)
    }
  }

  var needed = List<Scope>(), bulk_so_far = 0
  for done, contract in contracts {
    invariant every spot: Spot {
      reaches(needed, spot) == @needs_waiver_from(holder, contracts[..done], spot)
    }

    if contract.sponsor != holder or not @meets(contract) { continue }
    part = @waiver_needed_for(contract, edit effort)
    bulk_so_far += scope.bulk(part)
    effort.check_bulk(bulk_so_far)
    needed.append(part)
  }

  needed
}

fn Bid.waiver_needed_for(self, contract: Contract, edit effort: Effort) -> List<Scope> {
  require contract.sponsor != @sponsor
  claim if succeeds {
    every spot: Spot { reaches(result, spot) == @needs_waiver(contract, spot) }
  }

  // An exclusive item runs into all that the contract holds, and a shared one into what's
  // exclusive.
  (ours, theirs) = (by_exclusivity(@items), by_exclusivity(contract.items))
  waived = @waived(contract)
  scope.overlap_outside(ours.exclusive, theirs.exclusive + theirs.shared, waived, edit effort)
    + scope.overlap_outside(ours.shared, theirs.exclusive, waived, edit effort)
}

// Returns scopes for a waiver of all that `holder` has yet to waive, without writing that out. The
// deal's own scopes will do, since a waiver only counts within the contracts that it names. But a
// shared item's mustn't take in a shared right, for which the holder hasn't been asked.
pub fn Bid.whole_waiver(self, holder: Str, contracts: [Contract]) -> List<Scope> {
  require holder != @sponsor
  claim every contract in contracts {
    every spot: Spot {
      if contract.sponsor == holder and contract.holds(spot) and not @is_waived(contract, spot) {
        reaches(result, spot) == @needs_waiver_from(holder, contracts, spot)
      }
    }
  }

  own = contracts.filter(contract => contract.sponsor == holder)
  held = by_exclusivity(own.flat_map(contract => copy contract.items))
  prove every spot: Spot {
    @needs_waiver_from(holder, contracts, spot)
      == any item in @items { @is_blocked(item, own, spot) }
  }

  var whole = List<Scope>()
  for done, item in @items {
    invariant every earlier in @items[..done] {
      every spot: Spot {
        if @is_blocked(earlier, own, spot) { reaches(whole, spot) }
      }
    }

    invariant every contract in own {
      every spot: Spot {
        if reaches(whole, spot) and contract.holds(spot) and not @is_waived(contract, spot) {
          any other in @items { @is_blocked(other, own, spot) }
        }
      }
    }

    whole.append(@whole_waiver_of(item, own, held))
  }

  whole
}

fn Bid.whole_waiver_of(self, item: Item, own: [Contract], held: ByExclusivity) -> List<Scope> {
  proved require every contract in own {
    contract.sponsor != @sponsor and every right in contract.items {
      every spot: Spot {
        if reaches(right.scopes, spot) {
          if right.exclusive { reaches(held.exclusive, spot) } else { reaches(held.shared, spot) }
        }
      }
    }
  }

  claim every spot: Spot {
    if @is_blocked(item, own, spot) { reaches(result, spot) }
  }

  claim every contract in own {
    every spot: Spot {
      if reaches(result, spot) and contract.holds(spot) {
        @clashes(item, contract, spot) or @is_blocked(item, own, spot)
      }
    }
  }

  if item.exclusive {
    return scope.meeting(item.scopes, held.exclusive + held.shared)
  }

  in_shared_rights = Item { ..item, scopes: scope.overlap(item.scopes, held.shared) }
  scope.meeting(scope.without(item.scopes, held.shared), held.exclusive)
    + @blocked(in_shared_rights, own)
}

data ByExclusivity { exclusive: List<Scope>, shared: List<Scope> }

fn by_exclusivity(items: [Item]) -> ByExclusivity {
  claim every spot: Spot {
    reaches(result.exclusive, spot)
        == (any item in items { item.exclusive and reaches(item.scopes, spot) })
      and reaches(result.shared, spot)
        == any item in items { not item.exclusive and reaches(item.scopes, spot) }
  }

  ByExclusivity {
    exclusive: items.flat_map(item => if item.exclusive { copy item.scopes } else { [] }),
    shared: items.flat_map(item => if item.exclusive { [] } else { copy item.scopes }),
  }
}

pub spec fn Bid.needs_waiver_from(self, holder: Str, contracts: [Contract], spot: Spot) -> Bool {
  any contract in contracts { contract.sponsor == holder and @needs_waiver(contract, spot) }
}

pub spec fn Bid.needs_waiver(self, contract: Contract, spot: Spot) -> Bool {
  not @is_waived(contract, spot) and any item in @items { @clashes(item, contract, spot) }
}

// Adds a waiver of `scopes`, for those of `contracts` that are `holder`'s.
pub fn Bid.with_waiver(
  self,
  holder: SponsorId,
  scopes: [Scope],
  contracts: [Contract],
  given: Stamp,
) -> Bid {
  claim result.sponsor == @sponsor and result.items == @items
  claim every contract in contracts {
    every spot: Spot {
      result.is_waived(contract, spot)
        == (@is_waived(contract, spot) or (contract.sponsor == holder and reaches(scopes, spot)))
    }
  }

  claim every later: Contract {
    if not contracts.any(contract => contract.id == later.id) {
      every spot: Spot { result.is_waived(later, spot) == @is_waived(later, spot) }
    }
  }

  ids = contracts.filter(contract => contract.sponsor == holder).map(contract => copy contract.id)
  Bid {
    ..self,
    waivers: @waivers + [Waiver { sponsor: holder, scopes: copy scopes, given, contracts: ids }],
  }
}

// Whether it has the waivers of `earlier`, and then one by `holder` that names its contracts.
pub spec fn Bid.adds_waiver_to(self, earlier: Bid, holder: Str) -> Bool {
  @waivers.last() is some(added)
    and @waivers == earlier.waivers + [added]
    and added.sponsor == holder
    and added.contracts is not none
}

pub fn Bid.waived_length(self, holder: Str) -> Int {
  @waivers.filter(waiver => waiver.sponsor == holder).sum(waiver => scope.length(waiver.scopes))
}

fn Bid.trimmed(self, item: Item, contracts: [Contract]) -> Item {
  claim @is_left_of(result, item, contracts)

  Item { ..item, scopes: scope.without(item.scopes, @blocked(item, contracts)) }
}

fn Bid.blocked(self, item: Item, contracts: [Contract]) -> List<Scope> {
  claim every spot: Spot { reaches(result, spot) == @is_blocked(item, contracts, spot) }

  contracts.flat_map(contract => @unwaived(contract, @overlap(item, contract)))
}

// Whether the two conflict anywhere, waived or not.
fn Bid.meets(self, contract: Contract) -> Bool {
  @sponsor != contract.sponsor and any_clash(@items, contract.items)
}

fn any_clash(items: [Item], others: [Item]) -> Bool {
  items.any(ours => others.any(theirs => {
    (ours.exclusive or theirs.exclusive) and scope.meet(ours.scopes, theirs.scopes)
  }))
}

fn Bid.waived(self, contract: Contract) -> List<Scope> {
  claim every spot: Spot { reaches(result, spot) == @is_waived(contract, spot) }

  @waivers.flat_map(waiver => if waiver.is_for(contract) { copy waiver.scopes } else { [] })
}

fn Bid.overlap(self, item: Item, contract: Contract) -> List<Scope> {
  claim every spot: Spot { reaches(result, spot) == @clashes(item, contract, spot) }

  if contract.sponsor == @sponsor { return [] }
  contract.items.flat_map(held => {
    if held.exclusive or item.exclusive { scope.overlap(item.scopes, held.scopes) } else { [] }
  })
}

// Returns the part of `overlap` that hasn't been waived for `contract`.
fn Bid.unwaived(self, contract: Contract, overlap: [Scope]) -> List<Scope> {
  claim every spot: Spot {
    reaches(result, spot) == (reaches(overlap, spot) and not @is_waived(contract, spot))
  }

  if overlap.is_empty() { [] } else { scope.without(overlap, @waived(contract)) }
}
