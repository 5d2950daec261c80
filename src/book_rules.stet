// The rules that every change to the deals and releases follows, whichever route or job made it.
part of book

// Checks a change that `author` made. Each rule is proved too, so that no request can trip one.
pub inline fn Book.guard_rules(self, before: Book, author: Person?, edit tx: Tx) {
  @guard_closing(before, author, edit tx)
  @guard_signing(before, edit tx)
  @guard_existing_contracts(before, author, edit tx)
  @guard_approvals(before, author, edit tx)
  @guard_waivers(before, author, edit tx)
  @guard_passes(before, author, edit tx)
  @guard_matches(before, author, edit tx)
  @guard_releases(before, author, edit tx)

  // These are about all the deals at once, so they're only proved (book_invariants.stet).
  if not tx.skips_proof {
    proved require if before.keeps_exclusive_rights() { @keeps_exclusive_rights() }
    proved require if before.are_rounds_up_to_date() { @are_rounds_up_to_date() }
    proved require @gives_full_time(before, tx.now)
    proved require @puts_behind_knowingly(before)
    proved require @shows_sales_as_signed(before)
    proved require @loses_only_by_release(before)
    proved require @loses_all_that_is_released(before)
  }
}

inline fn Book.guard_closing(self, before: Book, author: Person?, edit tx: Tx) {
  closed_is_final = @deals.all_changes(before.deals, (_, was, now) => {
    deal = now else return false
    earlier = was else return true
    earlier.stage.is_open or (earlier.stage is :signed and deal.differs_only_in_holdings(earlier))
  })

  kept_closed_is_final =
    tx.keeps_rule("no deal is removed, and a closed one keeps its terms", closed_is_final)
  proved require kept_closed_is_final

  who_may_drop = @deals.all_changes(before.deals, (_, _, now) => {
    deal = now else return true
    match deal.stage {
      :withdrawn => deal.signed_on is none and deal.matched_from is none
      :rejected => author?.role == :lawyer or author?.role == :board
      else => true
    }
  })

  kept_who_may_drop =
    tx.keeps_rule("only the lawyer or the board drops what binds the club", who_may_drop)
  proved require kept_who_may_drop
}

inline fn Book.guard_signing(self, before: Book, edit tx: Tx) {
  nothing_waited_for = @deals.all_changes(before.deals, (_, was, now) => {
    if newly_signed(was, now) is some(deal) {
      was is some(ready)
        and ready.bid == deal.bid
        and ready.next_step(before.signed_contracts()) == :signature
    } else {
      true
    }
  })

  kept_nothing_waited_for =
    tx.keeps_rule("a deal is signed only when nothing else is waited for", nothing_waited_for)
  proved require kept_nothing_waited_for

  // The rule above looks at the earlier contracts, so it would miss two that clash with each other.
  signatures = @deals.total_change(before.deals, deal => if deal.stage is :signed { 1 } else { 0 })
  kept_one_at_a_time = tx.keeps_rule("deals are signed one at a time", signatures <= 1)
  proved require kept_one_at_a_time

  no_record_in_the_way = @deals.all_changes(before.deals, (_, was, now) => {
    deal = newly_signed(was, now) else return true
    before.unconfirmed_in_way_of(deal).is_empty()
  })

  kept_no_record_in_the_way =
    tx.keeps_rule("no deal is signed over a contract that's on record", no_record_in_the_way)
  proved require kept_no_record_in_the_way

  no_match_ahead = @deals.all_changes(before.deals, (id, was, now) => {
    deal = newly_signed(was, now) else return true
    before.matches_ahead_of(id, deal).is_empty()
  })

  kept_no_match_ahead =
    tx.keeps_rule("no deal is signed over a match that's ahead of it", no_match_ahead)
  proved require kept_no_match_ahead
}

inline fn Book.guard_existing_contracts(self, before: Book, author: Person?, edit tx: Tx) {
  // The date makes a deal skip the round.
  record_stays = @deals.all_changes(before.deals, (_, was, now) => {
    deal = now else return true
    earlier = was else return deal.signed_on is none or author?.role == :lawyer
    deal.signed_on == earlier.signed_on
      and (deal.signed_on is none or deal.bid.items == earlier.bid.items)
  })

  kept_record_stays =
    tx.keeps_rule("only the lawyer records a contract, and it stays so", record_stays)
  proved require kept_record_stays
}

inline fn Book.guard_approvals(self, before: Book, author: Person?, edit tx: Tx) {
  terms_as_approved = @deals.all_changes(before.deals, (_, was, now) => {
    (some(earlier), some(deal)) = (was, now) else return true
    deal.bid.sponsor == earlier.bid.sponsor
      and (deal.bid.items == earlier.bid.items
        or (deal.approvals == Approvals {} and deal.version > earlier.version))
  })

  kept_terms_as_approved =
    tx.keeps_rule("a deal keeps its buyer, and new terms need approval", terms_as_approved)
  proved require kept_terms_as_approved

  who_may_approve = @deals.all_changes(before.deals, (_, was, now) => {
    (had, has) = (was?.approvals else Approvals {}, now?.approvals else Approvals {})
    (has.lawyer is none or has.lawyer == had.lawyer or author?.role == :lawyer)
      and (has.board is none or has.board == had.board or author?.role == :board)
  })

  kept_who_may_approve =
    tx.keeps_rule("only the lawyer and the board give their approvals", who_may_approve)
  proved require kept_who_may_approve
}

inline fn Book.guard_waivers(self, before: Book, author: Person?, edit tx: Tx) {
  who_may_waive = @deals.all_changes(before.deals, (_, was, now) => {
    (had, has) = (was?.bid.waivers else [], now?.bid.waivers else [])
    has.first_items(had.size) == had and has[had.size..].all(waiver => {
      waiver.sponsor == author?.sponsor and waiver.contracts is not none
    })
  })

  kept_who_may_waive = tx.keeps_rule("only a sponsor's own people waive its rights", who_may_waive)
  proved require kept_who_may_waive
}

inline fn Book.guard_passes(self, before: Book, author: Person?, edit tx: Tx) {
  who_may_pass = @deals.all_changes(before.deals, (id, was, now) => {
    deal = now else return true
    earlier = was
      else return deal.round.passes.is_empty()
        or (author?.sponsor == deal.bid.sponsor and @is_match(id, deal, before))

    deal.round.passes.all(pass => {
      earlier.round.passes.has(pass)
        or (earlier.round.turn is some(turn)
          and turn.sponsor == pass.sponsor
          and turn.items.has(pass.item)
          and (author?.sponsor == turn.sponsor or tx.now >= turn.deadline))
    })
  })

  kept_who_may_pass =
    tx.keeps_rule("a sponsor passes only by its own answer, or by its deadline", who_may_pass)
  proved require kept_who_may_pass

  no_stale_pass = @deals.all_changes(before.deals, (_, was, now) => {
    (some(earlier), some(deal)) = (was, now) else return true

    // A turn that has run out is a pass too, which the job has yet to save.
    has_run_out = deal.round.turn is some(turn) and tx.now >= turn.deadline
    (deal.round.passes.is_empty() and not has_run_out) or is_no_cheaper(deal, earlier)
  })

  kept_no_stale_pass = tx.keeps_rule("no pass outlasts a lower price", no_stale_pass)
  proved require kept_no_stale_pass

  cancelled_passes_stay = @deals.all_changes(before.deals, (_, was, now) => {
    round = now?.round else return true
    earlier = was?.round else return round.cancelled.is_empty()
    round.cancelled.first_items(earlier.cancelled.size) == earlier.cancelled
      and earlier.passes.all(pass => {
        round.passes.has(pass) or round.cancelled.has(pass.as_cancelled())
      })
  })

  kept_cancelled_passes_stay =
    tx.keeps_rule("a deal remembers each pass that's cancelled", cancelled_passes_stay)
  proved require kept_cancelled_passes_stay
}

inline fn Book.guard_matches(self, before: Book, author: Person?, edit tx: Tx) {
  source_is_named = @deals.all_changes(before.deals, (id, was, now) => {
    deal = now else return true
    if was is some(earlier) { return deal.matched_from == earlier.matched_from }
    if deal.matched_from is none { return author?.sponsor is none }
    author?.sponsor == deal.bid.sponsor and @is_match(id, deal, before)
  })

  kept_source_is_named =
    tx.keeps_rule("a match, and nothing else, names its source for good", source_is_named)
  proved require kept_source_is_named

  terms_as_matched = @deals.all_changes(before.deals, (_, was, now) => {
    (some(earlier), some(deal)) = (was, now) else return true
    earlier.matched_from is none
      or (deal.bid.items == earlier.bid.items and deal.stage is not :matched)
      or is_matched_away(deal, earlier, author)
      or (deal.stage is :submitted
        and earlier.next_step(before.signed_contracts()) == :split
        and terms.divides(deal.bid.items, earlier.bid.items))
  })

  kept_terms_as_matched = tx.keeps_rule("a match keeps its terms", terms_as_matched)
  proved require kept_terms_as_matched
}

// One change has one author, so these also put a release's steps in order.
inline fn Book.guard_releases(self, before: Book, author: Person?, edit tx: Tx) {
  release_stays = @releases.all_changes(before.releases, (_, was, now) => {
    release = now else return false
    earlier = was else return true
    earlier.stage is :open and release.entry == earlier.entry
  })

  kept_release_stays = tx.keeps_rule("no release is removed, edited or opened again", release_stays)
  proved require kept_release_stays

  who_may_enter = @releases.all_changes(before.releases, (_, was, now) => {
    (none, some(release)) = (was, now) else return true
    before.deals.get(release.entry.contract) is some(contract)
      and contract.stage is :signed
      and contract.bid.sponsor == release.entry.sponsor
      and (author?.role == :lawyer
        or (author?.role == :sales and release.entry.from_season is none))
  })

  kept_who_may_enter = tx.keeps_rule(
    "a release names a contract and its sponsor, and only the lawyer's is for cause",
    who_may_enter,
  )
  proved require kept_who_may_enter

  who_takes_each_step = @releases.all_changes(before.releases, (_, was, now) => {
    release = now else return true
    is_sponsor = author?.sponsor == release.entry.sponsor
    (release.consent == was?.consent or is_sponsor)
      and (release.approvals.lawyer == was?.approvals.lawyer or author?.role == :lawyer)
      and match release.stage {
        :open => true
        :effective => author?.role == :board
        :refused => is_sponsor and release.entry.from_season is none
        :rejected => author?.role == :lawyer or author?.role == :board
        :withdrawn => author?.role == :sales and release.entry.from_season is none
      }
  })

  kept_who_takes_each_step =
    tx.keeps_rule("each step of a release is taken by whose it is", who_takes_each_step)
  proved require kept_who_takes_each_step

  lost_only_by_release = @deals.all_changes(before.deals, (id, was, now) => {
    deal = now else return true
    had = was?.releases else []
    if deal.releases == had and deal.remaining == was?.remaining { return true }
    release_id = deal.releases.last() else return false
    deal.releases == had + [release_id]
      and before.releases.get(release_id)?.stage == :open
      and @releases.get(release_id) is some(release)
      and release.stage is :effective
      and release.entry.contract == id
  })

  kept_lost_only_by_release =
    tx.keeps_rule("only its own release changes what a contract holds", lost_only_by_release)
  proved require kept_lost_only_by_release

  release_takes_effect = @releases.all_changes(before.releases, (id, _, now) => {
    release = now else return true
    release.stage is not :effective or @deals.get(release.entry.contract)?.releases.last() == id
  })

  kept_release_takes_effect =
    tx.keeps_rule("a release takes effect with the board's approval", release_takes_effect)
  proved require kept_release_takes_effect
}

// ## Helpers

// Returns the deal if this change signed it. A release changes one that was signed before.
fn newly_signed(was: Deal?, now: Deal?) -> Deal? {
  if now?.stage == :signed and was?.stage != :signed { now } else { none }
}

// Whether this new deal was made by matching a turn, with no passes but those of that round.
fn Book.is_match(self, id: Str, deal: Deal, before: Book) -> Bool {
  claim result
    == (deal.matched_from is some(source_id)
      and before.deals.row(source_id) is some(source)
      and is_taken_from(deal, source)
      and @deals.row(source_id)?.matched_deals.last() == id)

  source_id = deal.matched_from else return false
  source = before.deals.get(source_id) else return false
  is_taken_from(deal, source) and @deals.get(source_id)?.matched_deals.last() == id
}

fn is_taken_from(deal: Deal, source: Deal) -> Bool {
  source.round.turn is some(turn)
    and turn.sponsor == deal.bid.sponsor
    and turn.items == deal.bid.items
    and deal.round.passes.all(pass => source.round.passes.has(pass))
}

// Whether the sponsor whose turn it was has taken that turn's items, and left all the others.
fn is_matched_away(deal: Deal, earlier: Deal, author: Person?) -> Bool {
  turn = earlier.round.turn else return false
  left = earlier.bid.items.filter(item => not turn.items.has(item))
  author?.sponsor == turn.sponsor
    and if deal.stage is :matched { left.is_empty() } else { deal.bid.items == left }
}

// A match lowers the bidder's total, but it leaves each other item as it was.
fn is_no_cheaper(deal: Deal, earlier: Deal) -> Bool {
  (items, were) = (deal.bid.items, earlier.bid.items)
  if deal.matched_deals != earlier.matched_deals { return items.all(item => were.has(item)) }
  items.size == were.size and every position, item in items { item.price >= were[position].price }
}
