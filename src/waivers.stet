// What a bid asks a sponsor to waive, and what a waiver then covers. book_waivers.stet applies this
// to the saved deals.
import json { Json }
import ./canonical
import ./conflicts { Bid }
import ./effort { Effort, TooDetailed }
import ./names { SponsorId }
import ./scope { Scope, Spot, reaches }
import ./terms { Contract, Item, Stamp }

// A sponsor's consent to one deal, within these scopes, as the holder of these contracts.
pub data Waiver is Json {
  sponsor: SponsorId,
  scopes: List<Scope>,
  given: Stamp,
  contracts: List<Text>? = none,
}

// A waiver that an earlier version saved names no contracts, so its date decides.
pub fn Waiver.is_for(self, contract: Contract) -> Bool {
  @sponsor == contract.sponsor
    and if @contracts is some(ids) { ids.has(contract.id) } else { contract.signed_at <= @given.at }
}

pub type Refusal = nothing_to_waive | too_many_waivers | too_detailed

// ## Limits

// What one sponsor may make the club store for one deal. The length is as `scope.length` counts it.
const max_waivers_per_sponsor = 100
const max_waived_length = 5000

// The steps for writing out one request, and a sponsor's whole list. Each is a few seconds' work.
const request_steps = 750_000_000
const list_steps = 950_000_000

// A write has about a second. A whole waiver gets less, since it can do without its exact scopes,
// and the deal's later steps have to subtract them again.
const partial_waiver_steps = 200_000_000
const whole_waiver_steps = 50_000_000

// The memory for any one list of scopes along the way, as `scope.bulk` counts it.
const max_bulk = 1_500_000

// Returns the effort that a request may take, after `spent` steps on the others in its list.
pub fn effort_for_request(spent: Int) -> Effort {
  Effort(min(request_steps, list_steps - spent), max_bulk)
}

// ## What's asked

// Whether `bid` runs into a right of `holder` at this spot, which it has yet to waive.
pub spec fn is_asked_at(bid: Bid, holder: Str, contracts: [Contract], spot: Spot) -> Bool {
  any contract in contracts {
    contract.sponsor == holder and bid.clashes_unwaived(contract, spot)
  }
}

// This doesn't write the overlap out, so it's quick however detailed that is.
pub fn is_anything_asked(bid: Bid, holder: Str, contracts: [Contract]) -> Bool {
  claim result == any spot: Spot { is_asked_at(bid, holder, contracts, spot) }

  contracts.any(contract => contract.sponsor == holder and bid.has_unwaived_clash(contract))
}

// Returns what's asked of `holder`, in a form that doesn't show how the deal is divided. It's all
// within that sponsor's own rights.
pub fn request_to_show(
  bid: Bid,
  holder: Str,
  contracts: [Contract],
  edit effort: Effort,
) -> List<Scope> {
  claim if succeeds {
    every spot: Spot {
      reaches(result, spot) == is_asked_at(bid, holder, contracts, spot)
    }
  }

  canonical.metered_form(raw_request(bid, holder, contracts, edit effort), edit effort)
}

// Returns what's asked of `holder`, in pieces that may show how the deal is divided.
fn raw_request(bid: Bid, holder: Str, contracts: [Contract], edit effort: Effort) -> List<Scope> {
  claim if succeeds {
    every spot: Spot {
      reaches(result, spot) == is_asked_at(bid, holder, contracts, spot)
    }
  }

  var needed = List<Scope>(), bulk_so_far = 0
  for contract in contracts {
    if contract.sponsor != holder or not bid.competes_with(holder, contract.items) { continue }
    part = unwaived_overlap(bid, contract, edit effort)
    bulk_so_far += scope.bulk(part)
    effort.check_bulk(bulk_so_far)
    needed.append(part)
  }

  needed
}

fn unwaived_overlap(bid: Bid, contract: Contract, edit effort: Effort) -> List<Scope> {
  require contract.sponsor != bid.sponsor
  claim if succeeds {
    every spot: Spot {
      reaches(result, spot) == bid.clashes_unwaived(contract, spot)
    }
  }

  // An exclusive item runs into all that the contract holds, and a shared one into what's
  // exclusive.
  (ours, theirs) = (by_exclusivity(bid.items), by_exclusivity(contract.items))
  waived = bid.waived(contract)
  scope.overlap_outside(ours.exclusive, theirs.exclusive + theirs.shared, waived, edit effort)
    + scope.overlap_outside(ours.shared, theirs.exclusive, waived, edit effort)
}

data ByExclusivity { exclusive: List<Scope>, shared: List<Scope> }

fn by_exclusivity(items: [Item]) -> ByExclusivity {
  claim every spot: Spot {
    reaches(result.exclusive, spot)
        == (any item in items { item.exclusive and reaches(item.scopes, spot) })
      and reaches(result.shared, spot)
        == any item in items { not item.exclusive and reaches(item.scopes, spot) }
  }

  ByExclusivity {
    exclusive: items.flat_map(item => if item.exclusive { copy item.scopes } else { [] }),
    shared: items.flat_map(item => if item.exclusive { [] } else { copy item.scopes }),
  }
}

// ## Giving a waiver

// Keeps only what's being asked for now, so that a loosely worded waiver doesn't also cover a wider
// deal later, or a right that its sponsor buys later. Returns what's still asked for.
pub fn give(
  edit bid: Bid,
  holder: SponsorId,
  offered: [Scope],
  contracts: [Contract],
  stamp: Stamp,
) -> List<Scope> {
  // A waiver of all that's asked for is never too detailed.
  claim if is_wanted(old bid, holder, offered, contracts) {
    succeeds or (fails :too_detailed and not is_whole(old bid, holder, offered, contracts))
  } else {
    fails
  }

  claim bid.sponsor == old bid.sponsor and bid.items == old bid.items
  claim if succeeds {
    adds_waiver_to(bid, old bid, holder)
      and frees_just(bid, old bid, holder, offered, contracts)
      and leaves(bid, holder, contracts, result)
  } else {
    bid == old bid
  }

  if not is_anything_asked(bid, holder, contracts) { fail Refusal.nothing_to_waive }
  is_partial =
    is_anything_asked(with_waiver(bid, holder, offered, contracts, stamp), holder, contracts)
  prove is_partial == not is_whole(bid, holder, offered, contracts)

  outcome = if is_partial {
    waive_part(bid, holder, offered, contracts, stamp)
  } else {
    waive_whole(bid, holder, offered, contracts, stamp)
  }

  bid = outcome.bid
  outcome.left
}

// The bid with its new waiver, and what that leaves to waive.
data Outcome { bid: Bid, left: List<Scope> }

fn waive_part(
  bid: Bid,
  holder: SponsorId,
  offered: [Scope],
  contracts: [Contract],
  stamp: Stamp,
) -> Outcome {
  outcome = waive_exactly(bid, holder, offered, contracts, stamp, partial_waiver_steps)
    else fail Refusal.too_detailed
  check_count(bid, holder)

  // What's left counts too, since the waiver that finishes may store it.
  if waived_length(outcome.bid, holder) + scope.length(outcome.left) > max_waived_length {
    fail Refusal.too_detailed
  }

  outcome
}

// The waiver has its exact scopes if those are quick to write out, and otherwise the deal's own.
fn waive_whole(
  bid: Bid,
  holder: SponsorId,
  offered: [Scope],
  contracts: [Contract],
  stamp: Stamp,
) -> Outcome {
  check_count(bid, holder)
  if waive_exactly(bid, holder, offered, contracts, stamp, whole_waiver_steps) is some(exact) {
    return exact
  }

  scopes = covering_scopes(bid, holder, contracts)
  Outcome { bid: with_waiver(bid, holder, scopes, contracts, stamp), left: [] }
}

fn check_count(bid: Bid, holder: Str) {
  if bid.waivers.count(waiver => waiver.sponsor == holder) >= max_waivers_per_sponsor {
    fail Refusal.too_many_waivers
  }
}

// Waives just what's both offered and asked for. Returns none if that takes over `max_steps`.
fn waive_exactly(
  bid: Bid,
  holder: SponsorId,
  offered: [Scope],
  contracts: [Contract],
  stamp: Stamp,
  max_steps: Int,
) -> Outcome? {
  spec has_any = any spot: Spot {
    reaches(offered, spot) and is_asked_at(bid, holder, contracts, spot)
  }

  claim if fails { fails :nothing_to_waive and not has_any }
  claim if succeeds and result is some(outcome) {
    has_any and adds_waiver_to(outcome.bid, bid, holder)
  }

  claim if succeeds and result is some(outcome) {
    every contract in contracts {
      every spot: Spot {
        if contract.sponsor == holder {
          outcome.bid.clashes_unwaived(contract, spot)
            == (bid.clashes_unwaived(contract, spot) and not reaches(offered, spot))
        }
      }
    }
  }

  claim if succeeds and result is some(outcome) {
    every spot: Spot {
      reaches(outcome.left, spot) == is_asked_at(outcome.bid, holder, contracts, spot)
    }
  }

  var effort = Effort(max_steps, max_bulk)
  {
    asked = raw_request(bid, holder, contracts, edit effort)
    scopes = canonical.metered_form(scope.metered_overlap(asked, offered, edit effort), edit effort)
    if scope.is_nothing(scopes) { fail Refusal.nothing_to_waive }
    waived = with_waiver(bid, holder, scopes, contracts, stamp)
    left = request_to_show(waived, holder, contracts, edit effort)
    Outcome { bid: waived, left }
  } catch TooDetailed(_) {
    none
  }
}

// Returns scopes for a waiver of all that's asked of `holder`, without writing that out. The
// deal's own scopes will do, since a waiver only counts within the contracts that it names. But a
// shared item's mustn't take in a shared right, for which the holder hasn't been asked.
fn covering_scopes(bid: Bid, holder: Str, contracts: [Contract]) -> List<Scope> {
  require holder != bid.sponsor
  claim every contract in contracts {
    every spot: Spot {
      if contract.sponsor == holder and contract.holds(spot) and not bid.is_waived(contract, spot) {
        reaches(result, spot) == is_asked_at(bid, holder, contracts, spot)
      }
    }
  }

  own = contracts.filter(contract => contract.sponsor == holder)
  held = by_exclusivity(own.flat_map(contract => copy contract.items))
  prove every spot: Spot {
    is_asked_at(bid, holder, contracts, spot)
      == any item in bid.items { bid.is_blocked(item, own, spot) }
  }

  var whole = List<Scope>()
  for done, item in bid.items {
    invariant every earlier in bid.items[..done] {
      every spot: Spot {
        if bid.is_blocked(earlier, own, spot) { reaches(whole, spot) }
      }
    }

    invariant every contract in own {
      every spot: Spot {
        if reaches(whole, spot) and contract.holds(spot) and not bid.is_waived(contract, spot) {
          any other in bid.items { bid.is_blocked(other, own, spot) }
        }
      }
    }

    whole.append(covering_scopes_of(bid, item, own, held))
  }

  whole
}

fn covering_scopes_of(bid: Bid, item: Item, own: [Contract], held: ByExclusivity) -> List<Scope> {
  proved require every contract in own {
    contract.sponsor != bid.sponsor and every right in contract.items {
      every spot: Spot {
        if reaches(right.scopes, spot) {
          if right.exclusive { reaches(held.exclusive, spot) } else { reaches(held.shared, spot) }
        }
      }
    }
  }

  claim every spot: Spot {
    if bid.is_blocked(item, own, spot) { reaches(result, spot) }
  }

  claim every contract in own {
    every spot: Spot {
      if reaches(result, spot) and contract.holds(spot) {
        bid.clashes(item, contract, spot) or bid.is_blocked(item, own, spot)
      }
    }
  }

  if item.exclusive {
    return scope.meeting(item.scopes, held.exclusive + held.shared)
  }

  in_shared_rights = Item { ..item, scopes: scope.overlap(item.scopes, held.shared) }
  scope.meeting(scope.without(item.scopes, held.shared), held.exclusive)
    + bid.blocked(in_shared_rights, own)
}

// Adds a waiver of `scopes`, for those of `contracts` that are `holder`'s.
fn with_waiver(
  bid: Bid,
  holder: SponsorId,
  scopes: [Scope],
  contracts: [Contract],
  given: Stamp,
) -> Bid {
  claim result.sponsor == bid.sponsor and result.items == bid.items
  claim adds_waiver_to(result, bid, holder)
  claim every contract in contracts {
    every spot: Spot {
      result.is_waived(contract, spot)
        == (bid.is_waived(contract, spot) or (contract.sponsor == holder and reaches(scopes, spot)))
    }
  }

  claim every later: Contract {
    if not contracts.any(contract => contract.id == later.id) {
      every spot: Spot { result.is_waived(later, spot) == bid.is_waived(later, spot) }
    }
  }

  ids = contracts.filter(contract => contract.sponsor == holder).map(contract => copy contract.id)
  Bid {
    ..bid,
    waivers: bid.waivers + [Waiver { sponsor: holder, scopes: copy scopes, given, contracts: ids }],
  }
}

fn waived_length(bid: Bid, holder: Str) -> Int {
  bid.waivers.filter(waiver => waiver.sponsor == holder).sum(waiver => scope.length(waiver.scopes))
}

// ## What's proved of a waiver

// Whether `holder` has waivers left to give, and offers something that's asked for.
pub spec fn is_wanted(bid: Bid, holder: Str, offered: [Scope], contracts: [Contract]) -> Bool {
  bid.waivers.count(waiver => waiver.sponsor == holder) < 100 and any spot: Spot {
    reaches(offered, spot) and is_asked_at(bid, holder, contracts, spot)
  }
}

pub spec fn is_whole(bid: Bid, holder: Str, offered: [Scope], contracts: [Contract]) -> Bool {
  every spot: Spot {
    if is_asked_at(bid, holder, contracts, spot) { reaches(offered, spot) }
  }
}

// Whether `bid` has the waivers of `earlier`, and then one by `holder` that names its contracts.
pub spec fn adds_waiver_to(bid: Bid, earlier: Bid, holder: Str) -> Bool {
  bid.waivers.last() is some(added)
    and bid.waivers == earlier.waivers + [added]
    and added.sponsor == holder
    and added.contracts is not none
}

// Whether all that's newly waived since `earlier` is what was both offered and asked for. Nobody
// gives up a right that they don't have yet.
pub spec fn frees_just(
  bid: Bid,
  earlier: Bid,
  holder: Str,
  offered: [Scope],
  contracts: [Contract],
) -> Bool {
  (every contract in contracts {
    every spot: Spot {
      if contract.holds(spot) {
        bid.is_waived(contract, spot)
          == (earlier.is_waived(contract, spot)
            or (contract.sponsor == holder
              and reaches(offered, spot)
              and is_asked_at(earlier, holder, contracts, spot)))
      }
    }
  })
    and every later: Contract {
      if not contracts.any(contract => contract.id == later.id) {
        every item in bid.items {
          every spot: Spot {
            bid.is_blocked(item, [later], spot) == earlier.is_blocked(item, [later], spot)
          }
        }
      }
    }
}

// Whether `left` is just what's still asked of `holder`. Until that's nothing, there's a limit to
// what a sponsor can make the club store.
pub spec fn leaves(bid: Bid, holder: Str, contracts: [Contract], left: [Scope]) -> Bool {
  (every spot: Spot {
    reaches(left, spot) == is_asked_at(bid, holder, contracts, spot)
  })
    and if any spot: Spot { is_asked_at(bid, holder, contracts, spot) } {
      waived_length(bid, holder) <= 5000
    }
}
