// Where a deal would put its buyer ahead of another sponsor's right to match.
import json { Json }
import ./conflicts { Bid }
import ./names { SponsorId }
import ./scope { Scope, Spot, reaches }
import ./terms { Contract, Item, Priority, RightToMatch }

// `item` is a position in the deal, and `overlap` is where it goes ahead of that contract.
pub data Outranked is Json { item: Int, contract: Text, sponsor: SponsorId, overlap: List<Scope> }

// At the same priority the older contract goes first, so only a lower number counts.
pub spec fn outranks_at(buyer: Str, item: Item, contract: Contract, spot: Spot) -> Bool {
  contract.sponsor != buyer
    and item.right_to_match is some(granted)
    and reaches(granted.scopes, spot)
    and any held in contract.items {
      held.right_to_match is some(older)
        and granted.priority < older.priority
        and reaches(older.scopes, spot)
    }
}

pub fn outranks(bid: Bid, contract: Contract) -> Bool {
  claim result == any item in bid.items {
    any spot: Spot { outranks_at(bid.sponsor, item, contract, spot) }
  }

  bid.items.any(item => not scope.is_nothing(overlap(bid.sponsor, item, contract)))
}

// Returns an entry for each item and each contract that it outranks.
pub fn outranked(bid: Bid, contracts: [Contract]) -> List<Outranked> {
  claim every entry in result {
    any position, item in bid.items {
      any contract in contracts { entry.describes(bid.sponsor, position, item, contract) }
    }
  }

  claim every position, item in bid.items {
    every contract in contracts {
      every spot: Spot {
        if outranks_at(bid.sponsor, item, contract, spot) {
          any entry in result { entry.describes(bid.sponsor, position, item, contract) }
        }
      }
    }
  }

  var found = List<Outranked>()
  for position, item in bid.items {
    for contract in contracts {
      if entry_for(bid.sponsor, position, item, contract) is some(entry) { found.push(entry) }
    }
  }

  found
}

pub spec fn Outranked.describes(
  self,
  buyer: Str,
  position: Int,
  item: Item,
  contract: Contract,
) -> Bool {
  opaque
  @item == position
    and @contract == contract.id
    and @sponsor == contract.sponsor
    and not @overlap.is_empty()
    and every spot: Spot {
      reaches(@overlap, spot) == outranks_at(buyer, item, contract, spot)
    }
}

fn entry_for(buyer: Str, position: Int, item: Item, contract: Contract) -> Outranked? {
  claim if result is some(entry) {
    entry.describes(buyer, position, item, contract)
  } else {
    every spot: Spot { not outranks_at(buyer, item, contract, spot) }
  }

  both = overlap(buyer, item, contract)
  if scope.is_nothing(both) { return none }
  Outranked { item: position, contract: contract.id, sponsor: contract.sponsor, overlap: both }
}

fn overlap(buyer: Str, item: Item, contract: Contract) -> List<Scope> {
  claim every spot: Spot {
    reaches(result, spot) == outranks_at(buyer, item, contract, spot)
  }

  granted = item.right_to_match else return []
  if contract.sponsor == buyer { return [] }

  rights_behind(granted.priority, contract.items)
    .flat_map(older => scope.overlap(granted.scopes, older.scopes))
}

// The parts of a divided item all grant the same right, which this lists once.
fn rights_behind(priority: Priority, items: [Item]) -> List<RightToMatch> {
  claim every right in result {
    priority < right.priority and any item in items { item.right_to_match == right }
  }

  claim every item in items {
    if item.right_to_match is some(right) and priority < right.priority { result.has(right) }
  }

  var rights = List<RightToMatch>()
  for item in items {
    right = item.right_to_match else continue
    if priority < right.priority { rights.push_unique(right) }
  }

  rights
}
