// What's true of all the saved deals together. It's proved of a new book, and book_rules.stet has
// every change prove that it stays true. None of this runs.
part of book

pub proof fn a_new_book_is_valid() {
  claim Book {}.keeps_exclusive_rights() and Book {}.are_rounds_up_to_date()
}

// The club has never sold an exclusive right twice, unless one of the two sponsors agreed.
spec fn Book.keeps_exclusive_rights(self) -> Bool {
  opaque
  every one_id: Text {
    every other_id: Text {
      if @signed_bid(one_id) is some(one) and @signed_bid(other_id) is some(other) {
        one.sponsor == other.sponsor or can_coexist(one_id, one, other_id, other)
      }
    }
  }
}

// Its items have just what the contract still holds.
spec fn Book.signed_bid(self, id: Str) -> Bid? {
  if @deals.row(id) is some(deal) and deal.stage is :signed { held_bid(deal) } else { none }
}

spec fn held_bid(deal: Deal) -> Bid {
  if deal.remaining is some(items) { Bid { ..deal.bid, items } } else { deal.bid }
}

// This doesn't call `Bid.clashes`, so that a slip there wouldn't change it too.
spec fn can_coexist(one_id: Text, one: Bid, other_id: Text, other: Bid) -> Bool {
  opaque
  every ours in one.items {
    every theirs in other.items {
      every spot: Spot {
        if (ours.exclusive or theirs.exclusive)
            and reaches(ours.scopes, spot)
            and reaches(theirs.scopes, spot) {
          has_consent(one, other.sponsor, other_id, spot)
            or has_consent(other, one.sponsor, one_id, spot)
        }
      }
    }
  }
}

// Whether `holder` let `bid` have this spot, knowing that it held the contract `id`. A waiver names
// no contracts only if an earlier version saved it.
spec fn has_consent(bid: Bid, holder: Str, id: Text, spot: Spot) -> Bool {
  any waiver in bid.waivers {
    waiver.sponsor == holder
      and reaches(waiver.scopes, spot)
      and if waiver.contracts is some(ids) { ids.has(id) }
  }
}

proof fn a_clear_bid_can_coexist(book: Book, bid_id: Text, bid: Bid, contracts: [Contract]) {
  require every id: Text {
    if book.signed_bid(id) is some(other) {
      any contract in contracts {
        (contract.id, contract.sponsor, contract.items) == (id, other.sponsor, other.items)
      }
    }
  }

  claim if every item in bid.items {
    every spot: Spot { not bid.is_blocked(item, contracts, spot) }
  } {
    every id: Text {
      if book.signed_bid(id) is some(other) and other.sponsor != bid.sponsor {
        can_coexist(bid_id, bid, id, other) and can_coexist(id, other, bid_id, bid)
      }
    }
  }
}

// Taking something out of a contract makes no new overlap.
proof fn a_smaller_bid_can_coexist(id: Text, was: Bid, left: Bid, cut: Holding) {
  require (left.sponsor, left.waivers) == (was.sponsor, was.waivers)
  require holdings.are_left_of(left.items, was.items, cut)
  claim every other_id: Text {
    every other: Bid {
      (if can_coexist(id, was, other_id, other) { can_coexist(id, left, other_id, other) })
        and if can_coexist(other_id, other, id, was) { can_coexist(other_id, other, id, left) }
    }
  }
}

// Each contract holds all that it did `before`, except for just what a release of it names that
// has since taken effect. A deal that's newly signed holds all of its items.
spec fn Book.loses_only_by_release(self, before: Book) -> Bool {
  every id: Text {
    if before.signed_bid(id) is some(was) {
      @signed_bid(id) is some(now)
        and (now == was or any release_id: Text {
          @releases.row(release_id) is some(release)
            and before.releases.row(release_id)?.stage == :open
            and release.entry.contract == id
            and is_authorized(release)
            and holdings.are_left_of(now.items, was.items, release.cut())
        })
    } else {
      @signed_bid(id) is none or @signed_bid(id) == @deals.row(id)?.bid
    }
  }
}

spec fn is_authorized(release: Release) -> Bool {
  release.approvals.lawyer is not none
    and release.approvals.board is not none
    and (release.consent is not none or release.entry.from_season is not none)
}

// Nothing that a release names is still held once it has taken effect.
spec fn Book.loses_all_that_is_released(self, before: Book) -> Bool {
  every id: Text {
    if @releases.row(id) is some(release)
        and release.stage is :effective
        and before.releases.row(id)?.stage != :effective {
      before.signed_bid(release.entry.contract) is some(was)
        and @signed_bid(release.entry.contract) is some(now)
        and holdings.are_left_of(now.items, was.items, release.cut())
    }
  }
}

// Each deal has the turn that the signed rights call for. So no sponsor is skipped, asked out of
// order, shown what it can't match, or left waiting for a turn that never opens.
spec fn Book.are_rounds_up_to_date(self) -> Bool {
  every id: Text { @is_up_to_date(id) }
}

spec fn Book.is_up_to_date(self, id: Str) -> Bool {
  opaque
  if @deals.row(id) is some(deal) and deal.stage is :submitted and deal.signed_on is none {
    any rights: List<Right> { @are_the_rights(rights) and deal.is_up_to_date(rights) }
  } else {
    true
  }
}

// Each turn that has opened since `before` has the longest time that its sponsor's rights promise.
spec fn Book.gives_full_time(self, before: Book, now: Moment) -> Bool {
  every id: Text {
    if @turn_of(id) is some(turn) and @turn_of(id) != before.turn_of(id) {
      any rights: List<Right> { @are_the_rights(rights) and turn.has_full_time(rights, now) }
    }
  }
}

// No new deal that was signed since `before` goes ahead of another sponsor's right to match, unless
// both of its approvals name that right's contract. This doesn't call ranks.stet, so that a slip
// there wouldn't change it too.
spec fn Book.puts_behind_knowingly(self, before: Book) -> Bool {
  every id: Text {
    if @deals.row(id) is some(deal) and deal.stage is :signed and before.signed_bid(id) is none {
      every right: Right {
        if before.has_right(right) { respects(deal, right) }
      }
    }
  }
}

spec fn respects(deal: Deal, right: Right) -> Bool {
  opaque
  every item in deal.bid.items {
    every spot: Spot {
      if deal.signed_on is none
          and deal.bid.sponsor != right.sponsor
          and item.right_to_match is some(granted)
          and granted.priority < right.terms.priority
          and reaches(granted.scopes, spot)
          and reaches(right.terms.scopes, spot) {
        deal.approvals.lawyer is some(lawyer)
          and deal.approvals.board is some(board)
          and lawyer.ahead_of.has(right.contract)
          and board.ahead_of.has(right.contract)
      }
    }
  }
}

proof fn named_contracts_are_respected(book: Book, deal: Deal, contracts: [Contract]) {
  require every right: Right {
    if book.has_right(right) {
      any contract in contracts {
        contract.id == right.contract
          and contract.sponsor == right.sponsor
          and any held in contract.items { held.right_to_match == right.terms }
      }
    }
  }

  claim if deal.stands_on(deal.approvals.lawyer, contracts)
      and deal.stands_on(deal.approvals.board, contracts) {
    every right: Right {
      if book.has_right(right) { respects(deal, right) }
    }
  }
}

// Who sees the sale of an item is settled by the rights that were held just before it was signed.
// No later rights, and no later change, make any difference.
spec fn Book.shows_sales_as_signed(self, before: Book) -> Bool {
  every id: Text {
    if @deals.row(id) is some(deal) and deal.stage is :signed {
      if before.deals.row(id) is some(was) and was.stage is :signed {
        is_shown_like(deal, was)
      } else {
        before.settles_who_sees(deal)
      }
    }
  }
}

spec fn is_shown_like(deal: Deal, was: Deal) -> Bool {
  every item in deal.bid.items {
    every sponsor: Text {
      every later: List<Right> {
        sold.may_see(deal, item, sponsor, later) == sold.may_see(was, item, sponsor, later)
      }
    }
  }
}

spec fn Book.settles_who_sees(self, deal: Deal) -> Bool {
  opaque
  every item in deal.bid.items {
    every sponsor: Text {
      every later: List<Right> {
        sold.may_see(deal, item, sponsor, later)
          == (sponsor != deal.bid.sponsor
            and (any pass in deal.round.passes { pass.sponsor == sponsor and pass.answers(item) })
            and any contract: Contract {
              @has_contract(contract) and sold.may_match_by(contract, sponsor, item)
            })
      }
    }
  }
}

proof fn onlookers_settle_who_sees(book: Book, deal: Deal, contracts: [Contract]) {
  require every contract: Contract { contracts.has(contract) == book.has_contract(contract) }
  claim if deal.stage is :signed and deal.knows_onlookers(contracts) { book.settles_who_sees(deal) }

  if deal.onlookers is some(onlookers) and deal.knows_onlookers(contracts) {
    prove every position, item in deal.bid.items {
      every pass in deal.round.passes {
        every contract in contracts {
          if pass.answers(item) and sold.may_match_by(contract, pass.sponsor, item) {
            onlookers.has(sold.Onlooker { sponsor: pass.sponsor, item: position })
          }
        }
      }
    }
  }
}

proof fn a_turn_changes_no_sale(book: Book, deal: Deal, was: Deal) {
  require deal.differs_only_in_turn(was)
  claim if book.settles_who_sees(was) { book.settles_who_sees(deal) }
}

spec fn Book.turn_of(self, id: Str) -> Turn? { @deals.row(id)?.round.turn }

spec fn Book.are_the_rights(self, rights: [Right]) -> Bool {
  every right: Right { rights.has(right) == @has_right(right) }
}

spec fn Book.has_right(self, right: Right) -> Bool {
  @deals.row(right.contract) is some(deal) and deal.grants(right)
}

spec fn Book.has_rights_of(self, other: Book) -> Bool {
  every right: Right { @has_right(right) == other.has_right(right) }
}

// While the rights stay the same, a round goes out of date only if its own deal changes.
proof fn rounds_stay_up_to_date(before: Book, after: Book) {
  claim every id: Text {
    if after.has_rights_of(before)
        and before.is_up_to_date(id)
        and before.deals.row(id) is some(was)
        and after.deals.row(id) is some(deal)
        and (deal.stage, deal.signed_on, deal.round) == (was.stage, was.signed_on, was.round)
        and (deal.bid.sponsor, deal.bid.items) == (was.bid.sponsor, was.bid.items) {
      after.is_up_to_date(id)
    }
  }
}
