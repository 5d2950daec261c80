// What's true of all the saved deals together. It's proved of a new book, and book_rules.stet has
// every change prove that it stays true. None of this runs.
part of book

pub proof fn a_new_book_is_valid() { claim Book {}.are_rounds_up_to_date() }

// Each deal has the turn that the signed rights call for. So no sponsor is skipped, asked out of
// order, shown what it can't match, or left waiting for a turn that never opens.
spec fn Book.are_rounds_up_to_date(self) -> Bool {
  every id: Text { @is_up_to_date(id) }
}

spec fn Book.is_up_to_date(self, id: Str) -> Bool {
  opaque
  if @deals.row(id) is some(deal) and deal.stage is :submitted and deal.signed_on is none {
    any rights: List<Right> { @are_the_rights(rights) and deal.is_up_to_date(rights) }
  } else {
    true
  }
}

// Each turn that has opened since `before` has the days that its sponsor's contract promises.
spec fn Book.gives_full_time(self, before: Book, now: Moment) -> Bool {
  every id: Text {
    if @turn_of(id) is some(turn) and @turn_of(id) != before.turn_of(id) {
      any right: Right { @has_right(right) and right.gives_time_for(turn, now) }
    }
  }
}

spec fn Book.turn_of(self, id: Str) -> Turn? { @deals.row(id)?.round.turn }

spec fn Book.are_the_rights(self, rights: [Right]) -> Bool {
  every right: Right { rights.has(right) == @has_right(right) }
}

spec fn Book.has_right(self, right: Right) -> Bool {
  @deals.row(right.contract) is some(deal) and deal.grants(right)
}

spec fn Book.has_rights_of(self, other: Book) -> Bool {
  every right: Right { @has_right(right) == other.has_right(right) }
}

// While the rights stay the same, a round goes out of date only if its own deal changes.
proof fn rounds_stay_up_to_date(before: Book, after: Book) {
  claim every id: Text {
    if after.has_rights_of(before)
        and before.is_up_to_date(id)
        and before.deals.row(id) is some(was)
        and after.deals.row(id) is some(deal)
        and (deal.stage, deal.signed_on, deal.round) == (was.stage, was.signed_on, was.round)
        and (deal.bid.sponsor, deal.bid.items) == (was.bid.sponsor, was.bid.items) {
      after.is_up_to_date(id)
    }
  }
}
