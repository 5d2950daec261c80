// The round in which sponsors with a right to match answer an offer, one at a time.
//
// A round stores only the passes, standing or cancelled, and the open turn. Who is still to be
// asked is worked out afresh from the contracts, so a right that's signed in mid-round counts too.
import json { Json }
import server/store
import ./conflicts { Bid }
import ./names { SponsorId }
import ./scope { Scope, Spot, reaches }
import ./terms { Contract, Days, Item, RightToMatch }

// A right to match, and who has held it since when, by which contract.
pub data Right { sponsor: SponsorId, terms: RightToMatch, since: Moment, contract: Text }

// A sponsor didn't match this item. `by` is none if its time ran out.
pub data Pass is Json { sponsor: SponsorId, item: Item, by: Text?, at: Moment }

// A turn's terms never change. Other terms make a turn with another id.
pub data Turn is Json { id: Text, sponsor: SponsorId, items: List<Item>, deadline: Moment }

// What a sponsor had passed on, before a revision cancelled that pass.
pub data CancelledPass { sponsor: SponsorId, scopes: List<Scope> }

pub data Round { passes: List<Pass> = [], turn: Turn? = none, cancelled: List<CancelledPass> = [] }
pub Round is Json { skip cancelled }
pub Round is store.Row

// A turn that has run out is as good as a pass, even before the job has saved that.
pub spec fn Round.has_run_out(self, now: Moment) -> Bool {
  @turn is some(turn) and now >= turn.deadline
}

pub fn Pass.as_cancelled(self) -> CancelledPass {
  CancelledPass { sponsor: @sponsor, scopes: @item.scopes }
}

pub fn Round.cancel_passes(edit self) {
  claim @passes.is_empty() and @turn == old @turn
  claim @cancelled.first_items((old @cancelled).size) == old @cancelled
  claim every earlier: CancelledPass {
    @cancelled.has(earlier)
      == ((old @cancelled).has(earlier)
        or any pass in old @passes { pass.as_cancelled() == earlier })
  }

  for pass in @passes { @cancelled.push_unique(pass.as_cancelled()) }
  @passes.clear()
}

// The items that a right's holder has yet to be asked about.
pub data Due { right: Right, items: List<Item> }

// An item that lies only partly within a right. Its two parts need a price each.
pub data Split is Json { item: Int, sponsor: SponsorId, inside: List<Scope>, outside: List<Scope> }

pub fn rights_in(contracts: [Contract]) -> List<Right> {
  claim every right: Right {
    result.has(right) == any contract in contracts {
      right.sponsor == contract.sponsor
        and right.since == contract.signed_at
        and right.contract == contract.id
        and any item in contract.items { item.right_to_match == right.terms }
    }
  }

  contracts.flat_map(contract => contract.items.filter_map(item => {
    terms = try item.right_to_match
    Right { sponsor: contract.sponsor, terms, since: contract.signed_at, contract: contract.id }
  }))
}

// The lower number goes first, then the older contract, and then the one that was entered first,
// since ids sort in that order.
fn Right.rank(self) -> (Int, Int, Str) { (@terms.priority, @since.ms(), @contract[..]) }

pub spec fn Right.is_ahead_of(self, other: Right) -> Bool {
  @terms.priority < other.terms.priority
    or (@terms.priority == other.terms.priority and @since.ms() < other.since.ms())
    or (@terms.priority == other.terms.priority
      and @since.ms() == other.since.ms()
      and @contract < other.contract)
}

// If two sponsors were level, each could match a deal away from the other, without end.
pub proof fn no_two_contracts_are_level(one: Right, other: Right) {
  claim if one.contract != other.contract { one.is_ahead_of(other) != other.is_ahead_of(one) }
}

pub spec fn Right.takes_in(self, item: Item) -> Bool {
  every spot: Spot {
    if reaches(item.scopes, spot) { reaches(@terms.scopes, spot) }
  }
}

// Whether a turn that opens `now` lasts as long as the longest of the rights that bear on it.
pub spec fn Turn.has_full_time(self, rights: [Right], now: Moment) -> Bool {
  (any right in rights {
    right.bears_on(@sponsor, @items) and @deadline == now + 24h * right.terms.days_to_answer
  })
    and every right in rights {
      if right.bears_on(@sponsor, @items) { @deadline >= now + 24h * right.terms.days_to_answer }
    }
}

spec fn Right.bears_on(self, sponsor: Str, items: [Item]) -> Bool {
  @sponsor == sponsor and any item in items { @takes_in(item) }
}

// Whether the holder of `right` has yet to be asked about `item`. It needn't be if the buyer's own
// right comes first, since the buyer would be the one to match. But a sponsor whose pass was
// cancelled is owed a new turn, wherever the buyer has come to rank.
pub spec fn Round.owes(self, right: Right, item: Item, buyer: Str, rights: [Right]) -> Bool {
  opaque
  right.sponsor != buyer
    and (any spot: Spot {
      reaches(right.terms.scopes, spot) and reaches(item.scopes, spot)
    })
    and (not right.is_behind(buyer, item, rights) or @has_cancelled_pass(right.sponsor, item))
    and not @has_standing_pass(right.sponsor, item)
}

spec fn Right.is_behind(self, buyer: Str, item: Item, rights: [Right]) -> Bool {
  any own in rights {
    own.sponsor == buyer and own.is_ahead_of(self) and own.takes_in(item)
  }
}

// Whether `sponsor` has a pass that answers `item`, and that no revision has cancelled.
pub spec fn Round.has_standing_pass(self, sponsor: Str, item: Item) -> Bool {
  any pass in @passes { pass.sponsor == sponsor and pass.answers(item) }
}

// Whether a revision has cancelled a pass by `sponsor` on anything that `item` overlaps.
pub spec fn Round.has_cancelled_pass(self, sponsor: Str, item: Item) -> Bool {
  any earlier in @cancelled {
    earlier.sponsor == sponsor
      and any spot: Spot { reaches(earlier.scopes, spot) and reaches(item.scopes, spot) }
  }
}

// Whether the sponsor passed on these very terms, at this price or less.
pub spec fn Pass.answers(self, item: Item) -> Bool {
  @item.price <= item.price
    and @item.scopes == item.scopes
    and @item.exclusive == item.exclusive
    and @item.right_to_match == item.right_to_match
}

// The running code asks this, and only claims ask `answers`, so that one slip can't change both.
pub fn Pass.counts_for(self, item: Item) -> Bool {
  claim result == @answers(item)

  item.is_no_better_than(@item)
}

pub fn Pass.counts_for_any(self, items: [Item]) -> Bool { items.any(item => @counts_for(item)) }

pub fn Round.is_answered_by(self, sponsor: Str, item: Item) -> Bool {
  claim result == @has_standing_pass(sponsor, item)

  @passes.any(pass => pass.sponsor == sponsor and pass.counts_for(item))
}

fn Round.must_ask(self, right: Right, item: Item, buyer: Str, rights: [Right]) -> Bool {
  claim result == @owes(right, item, buyer, rights)

  if right.sponsor == buyer or not scope.meet(right.terms.scopes, item.scopes) { return false }
  if @is_answered_by(right.sponsor, item) { return false }
  is_behind = rights.any(own => {
    own.sponsor == buyer
      and own.rank() < right.rank()
      and scope.covers(own.terms.scopes, item.scopes)
  })

  not is_behind or @cancelled.any(earlier => {
    earlier.sponsor == right.sponsor and scope.meet(earlier.scopes, item.scopes)
  })
}

// Returns who is still to be asked, in order. The round is over when that's nobody.
pub fn Round.queue(self, bid: Bid, rights: [Right]) -> List<Due> {
  claim every due in result {
    rights.has(due.right) and not due.items.is_empty() and every item in due.items {
      bid.items.has(item) and @owes(due.right, item, bid.sponsor, rights)
    }
  }

  claim every right in rights {
    every item in bid.items {
      if @owes(right, item, bid.sponsor, rights) {
        any due in result { due.right == right and due.items.has(item) }
      }
    }
  }

  claim every due in result {
    every item in bid.items {
      if @owes(due.right, item, bid.sponsor, rights) { due.items.has(item) }
    }
  }

  claim every i in 0..result.size {
    every j in i..result.size { not result[j].right.is_ahead_of(result[i].right) }
  }

  rights
    .map(right => Due {
      right,
      items: bid.items.filter(item => @must_ask(right, item, bid.sponsor, rights)),
    })
    .filter(due => not due.items.is_empty())
    .sorted_by(due => due.right.rank())
}

// Whether the holder may be shown all of these items.
pub fn Due.is_within_right(self) -> Bool {
  claim result == every item in @items { @right.takes_in(item) }

  @items.all(item => scope.covers(@right.terms.scopes, item.scopes))
}

// Returns a split for each item and right that hold up the round, and no others.
pub fn Round.splits(self, bid: Bid, rights: [Right]) -> List<Split> {
  claim every split in result {
    any position, item in bid.items {
      any right in rights {
        @owes(right, item, bid.sponsor, rights) and split.divides(position, item, right)
      }
    }
  }

  claim every position, item in bid.items {
    every right in rights {
      if @owes(right, item, bid.sponsor, rights) and not right.takes_in(item) {
        any split in result { split.divides(position, item, right) }
      }
    }
  }

  var splits = List<Split>()
  for position, item in bid.items {
    for right in rights {
      if not @must_ask(right, item, bid.sponsor, rights) { continue }
      if split_at(position, item, right) is some(split) { splits.push(split) }
    }
  }

  splits
}

// Whether it cuts the item exactly at the edge of the right, with something left outside.
pub spec fn Split.divides(self, position: Int, item: Item, right: Right) -> Bool {
  opaque
  @item == position and @sponsor == right.sponsor and not @outside.is_empty() and every spot: Spot {
    reaches(@inside, spot) == (reaches(item.scopes, spot) and reaches(right.terms.scopes, spot))
      and reaches(@outside, spot)
        == (reaches(item.scopes, spot) and not reaches(right.terms.scopes, spot))
  }
}

fn split_at(position: Int, item: Item, right: Right) -> Split? {
  claim if result is some(split) {
    split.divides(position, item, right)
  } else {
    right.takes_in(item)
  }

  outside = scope.without(item.scopes, right.terms.scopes)
  if scope.is_nothing(outside) { return none }
  inside = scope.overlap(item.scopes, right.terms.scopes)
  Split { item: position, sponsor: right.sponsor, inside, outside }
}

// Returns the turn that should be open, which is the present one if that's still right. Nobody is
// asked while an item needs a split, since splitting it starts the round again.
pub fn Round.next_turn(self, bid: Bid, rights: [Right], now: Moment, new_id: Str) -> Turn? {
  claim @calls_for(result, bid, rights)

  // A sponsor's time neither starts again nor runs short, and new terms get a new id.
  claim if result is some(turn) {
    if @turn is some(open) and open.sponsor == turn.sponsor and open.items == turn.items {
      turn == open
    } else {
      turn.id == new_id and turn.has_full_time(rights, now)
    }
  }

  queue = @queue(bid, rights)
  if not queue.all(due => due.is_within_right()) { return none }
  Due { right, items } = try queue.first()
  if @turn is some(open) and open.sponsor == right.sponsor and open.items == items { return open }
  days = longest_days(right, items, rights)
  Turn { id: new_id, sponsor: right.sponsor, items, deadline: now + 24h * days }
}

// `first` brought the turn, but any right of its holder's that takes in one of the items may give
// more time.
fn longest_days(first: Right, items: [Item], rights: [Right]) -> Days {
  claim result >= first.terms.days_to_answer
  claim result == first.terms.days_to_answer or any right in rights {
    right.bears_on(first.sponsor, items) and result == right.terms.days_to_answer
  }

  claim every right in rights {
    if right.bears_on(first.sponsor, items) { result >= right.terms.days_to_answer }
  }

  var days = first.terms.days_to_answer
  for right in rights {
    if right.sponsor == first.sponsor
        and right.terms.days_to_answer > days
        and items.any(item => scope.covers(right.terms.scopes, item.scopes)) {
      days = right.terms.days_to_answer
    }
  }

  days
}

// Whether `turn` is the one that should be open. None should be if nobody is left to ask, or if an
// item needs a split.
pub spec fn Round.calls_for(self, turn: Turn?, bid: Bid, rights: [Right]) -> Bool {
  if turn is some(open) {
    not @needs_split(bid, rights) and any right in rights { @is_turn_of(right, open, bid, rights) }
  } else {
    @is_over(bid, rights) or @needs_split(bid, rights)
  }
}

pub spec fn Round.is_over(self, bid: Bid, rights: [Right]) -> Bool {
  every right in rights {
    every item in bid.items { not @owes(right, item, bid.sponsor, rights) }
  }
}

pub spec fn Round.needs_split(self, bid: Bid, rights: [Right]) -> Bool {
  any right in rights {
    any item in bid.items {
      @owes(right, item, bid.sponsor, rights) and not right.takes_in(item)
    }
  }
}

// A fair turn shows just what its sponsor may still match, and nobody ahead is still waiting.
pub spec fn Round.is_turn_of(self, right: Right, turn: Turn, bid: Bid, rights: [Right]) -> Bool {
  right.sponsor == turn.sponsor
    and not turn.items.is_empty()
    and (every item in turn.items {
      bid.items.has(item) and right.takes_in(item) and @owes(right, item, bid.sponsor, rights)
    })
    and (every item in bid.items {
      if @owes(right, item, bid.sponsor, rights) { turn.items.has(item) }
    })
    and every other in rights {
      every item in bid.items {
        if @owes(other, item, bid.sponsor, rights) { not other.is_ahead_of(right) }
      }
    }
}

// Whether `heir` has just those standing passes of this round that were given for `items`.
pub spec fn Round.hands_on(self, heir: Round, items: [Item]) -> Bool {
  heir.cancelled.is_empty() and every pass: Pass {
    heir.passes.has(pass) == (@passes.has(pass) and any item in items { pass.answers(item) })
  }
}

// What a sponsor has matched can't be matched away from it, except by the bidder, whose own right
// may be ahead. If the sponsor was asked only for its cancelled pass, then so may those whom the
// bidder's place had kept from being asked.
pub proof fn a_match_is_final(round: Round, heir: Round, turn: Turn, bid: Bid, rights: [Right]) {
  require round.calls_for(turn, bid, rights), round.hands_on(heir, turn.items)
  require every one in rights {
    every other in rights {
      if one.contract == other.contract { one.sponsor == other.sponsor }
    }
  }

  claim every right in rights {
    every item in turn.items {
      if heir.owes(right, item, turn.sponsor, rights) {
        right.sponsor == bid.sponsor
          or (round.has_cancelled_pass(turn.sponsor, item)
            and right.is_behind(bid.sponsor, item, rights))
      }
    }
  }
}
