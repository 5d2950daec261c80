// All of the club's deals and releases. The tables are private, so the only ways to a row are the
// methods here, and each that shows one asks for someone whom access.stet has let in.
part book_owned
part book_releases
part book_signing
part book_waivers
part book_rules
part book_invariants
part book_privacy

import error
import json { Json }
import server/saved_state { Tx }
import server/store
import ./access { Delegate, Employee, Reader }
import ./canonical
import ./conflicts { Bid }
import ./deal { Approvals, Deal, Refusal, Stage, Step }
import ./effort { Effort }
import ./holdings { Holding }
import ./release as release_life { Reason, Release, Wanted }
import ./rounds { Right, Turn }
import ./scope { Scope, Spot, reaches }
import ./sold { SoldOffer }
import ./state { Person }
import ./terms { Contract, Item }
import ./waivers

data DealIndexes {
  stage: store.Index<Text>,
  turn_id: store.Index<Text>,
  turn_sponsor: store.Index<Text>,
  deadline: store.Due,
  open_match: store.Index<Text>,
  owner: store.Index<Text>,
}

DealIndexes is store.Indexes<Text, Deal> {
  fn add_keys(edit self, id: Text, deal: Deal) {
    @stage.add(deal.stage.name)
    is_open_match = deal.matched_from is not none and deal.stage.is_open
    if is_open_match { @open_match.add(id) }
    if is_open_match or deal.stage is :signed { @owner.add(deal.bid.sponsor) }
    if deal.round.turn is some(turn) {
      @turn_id.add_unique(turn.id)
      @turn_sponsor.add(turn.sponsor)
      @deadline.add(turn.deadline)
    }
  }
}

pub type Book {
  deals: store.Table<Text, Deal, store.InMemory, DealIndexes> = store.Table(),
  releases: store.Table<Text, Release, store.InMemory, ReleaseIndexes> = store.Table(),
}

pub Book is store.Tables

pub fn Book.new() -> Book { Book {} }

// ## For the club

pub fn Book.get(self, _: Employee, id: Str) -> Deal { error.found(@deals.get(id)) }

pub fn Book.contracts(self, _: Employee) -> List<Contract> { @signed_contracts() }

// Returns none once the deal is closed.
pub fn Book.next_step(self, _: Employee, id: Str, deal: Deal) -> Step? {
  claim (result == :signature)
    == (deal.next_step(@signed_contracts()) == :signature
      and @unconfirmed_in_way_of(deal).is_empty()
      and @matches_ahead_of(id, deal).is_empty())

  step = try deal.next_step(@signed_contracts())
  if step is :signature and @is_held_up(id, deal) { :earlier_deals } else { step }
}

// Lists the newest deals first.
pub fn Book.page(
  self,
  _: Employee,
  stage: Stage?,
  cursor: Str,
  limit: Int,
) -> store.Page<(Text, Deal)> {
  if stage is some(wanted) {
    @deals
      .all_with_key(it => it.stage, wanted.name)
      .reversed()
      .page(cursor, limit, (id, deal) => (copy id, copy deal))
  } else {
    @deals.all().reversed().page(cursor, limit, (id, deal) => (copy id, copy deal))
  }
}

// Returns the new deal's id.
pub fn Book.add(edit self, _: Employee, edit tx: Tx, take deal: Deal) -> Text {
  id = tx.new_id()
  @deals.insert(id, deal)
  proof rounds_stay_up_to_date(old self, self)
  id
}

// Takes any step on a deal but its signing, which is `Book.sign`'s.
pub fn Book.change(
  edit self,
  _: Employee,
  edit tx: Tx,
  id: Str,
  action: fn(edit Deal, [Contract]) fails Refusal,
) {
  var deal = error.found(@deals.get(id))
  contracts = @signed_contracts()
  action(edit deal, contracts) catch refusal {
    is_held_up = refusal is :waiting_for(:signature) and @is_held_up(id, deal)
    fail explained(if is_held_up { :waiting_for(:earlier_deals) } else { refusal })
  }

  @save(edit tx, id, deal)
}

// ## For a sponsor

// All that a sponsor is shown of its own signed contract.
pub data OwnContract is Json { id: Text, items: List<Item>, holds: List<Holding> }

pub fn Book.own_contracts(self, delegate: Delegate) -> List<OwnContract> {
  claim every own in result {
    @deals.row(own.id) is some(deal)
      and deal.stage is :signed
      and deal.bid.sponsor == delegate.sponsor
      and own.items == deal.bid.items
  }

  @in_stage(:signed)
    .filter(((_, deal)) => deal.bid.sponsor == delegate.sponsor)
    .map(((id, deal)) => OwnContract { id, items: deal.bid.items, holds: deal.holds() })
}

// All that a sponsor learns of a deal that it may match. The id is the turn's, and
// `already_yours` has positions in `items`.
pub data Offer is Json { id: Text, items: List<Item>, deadline: Moment, already_yours: List<Int> }

pub fn Book.offers(self, delegate: Delegate) -> List<Offer> {
  claim every offer in result {
    any id: Text { @shows_turn(offer, id, delegate.sponsor) }
  }

  // Silence declines, so a turn that isn't shown is a turn lost.
  claim every id: Text {
    if @deals.row(id)?.round.turn?.sponsor == delegate.sponsor {
      any offer in result { @shows_turn(offer, id, delegate.sponsor) }
    }
  }

  // I'm warned of each item that I already have any of, and of no other.
  claim every offer in result {
    every position: Int {
      offer.already_yours.has(position)
        == (offer.items.get(position) is some(item)
          and any id: Text { @already_has(delegate.sponsor, id, item) })
    }
  }

  owned = @owned_by(delegate.sponsor)
  @deals.all_with_key(it => it.turn_sponsor, delegate.sponsor).values().map(deal => {
    turn = deal.round.turn else panic("only a deal with a turn is in this index")
    already_yours = already_owned(turn.items, owned)
    Offer { id: turn.id, items: turn.items, deadline: turn.deadline, already_yours }
  })
}

// Whether deal `id` has an open turn for `sponsor`, and `offer` is that turn.
spec fn Book.shows_turn(self, offer: Offer, id: Str, sponsor: Str) -> Bool {
  @deals.row(id)?.round.turn is some(turn)
    and turn.sponsor == sponsor
    and offer == Offer {
      id: turn.id,
      items: turn.items,
      deadline: turn.deadline,
      already_yours: offer.already_yours,
    }
}

// Whether `sponsor` has an open turn with this id, and time left to answer it.
spec fn Book.awaits(self, sponsor: Str, turn_id: Str, now: Moment) -> Bool {
  any id: Text {
    @deals.row(id)?.round.turn is some(turn)
      and turn.id == turn_id
      and turn.sponsor == sponsor
      and now < turn.deadline
  }
}

pub fn Book.decline(edit self, delegate: Delegate, edit tx: Tx, turn_id: Str) {
  claim succeeds == (old self).awaits(delegate.sponsor, turn_id, old tx.now)

  var (id, deal) = @with_turn(delegate, turn_id)
  deal.decline(delegate.stamp(tx.now)) catch refusal { fail explained(refusal) }
  @save(edit tx, id, deal)
}

pub fn Book.match_offer(edit self, delegate: Delegate, edit tx: Tx, turn_id: Str) {
  claim succeeds == (old self).awaits(delegate.sponsor, turn_id, old tx.now)

  var (id, deal) = @with_turn(delegate, turn_id)
  matched_id = tx.new_id()
  matched = deal.take_by_match(id, matched_id, delegate.stamp(tx.now)) catch refusal {
    fail explained(refusal)
  }

  prove deal.signed_on is none and matched.signed_on is none
  @deals.insert(matched_id, matched)
  @deals.put(id, deal)
  prove @has_rights_of(old self)
  proof rounds_stay_up_to_date(old self, self)
  @advance(edit tx, [id, matched_id])
}

// Another sponsor's turn gets 404, as does one that's over.
fn Book.with_turn(self, delegate: Delegate, turn_id: Str) -> (Text, Deal) {
  claim if succeeds {
    @deals.row(result.0) == result.1 and result.1.signed_on is none
  }

  (id, deal) = error.found(@deals.find(it => it.turn_id, turn_id))
  if deal.round.turn?.sponsor != delegate.sponsor { fail error.not_found() }
  (id, deal)
}

// Lists the latest signed first.
pub fn Book.sold_offers(self, delegate: Delegate) -> List<SoldOffer> {
  spec held = @rights()
  claim every offer in result {
    any id: Text {
      @deals.row(id) is some(deal) and offer.is_about(deal, delegate.sponsor, held)
    }
  }

  claim every id: Text {
    if @deals.row(id) is some(deal)
        and (any item in deal.bid.items { sold.may_see(deal, item, delegate.sponsor, held) }) {
      any offer in result { offer.is_about(deal, delegate.sponsor, held) }
    }
  }

  claim every i in 0..result.size {
    every j in i..result.size { result[i].signed_at >= result[j].signed_at }
  }

  // Each price that I'm shown is one that was really signed. If an earlier version signed it, it's
  // for terms that my contract still lets me match.
  claim every offer in result {
    any id: Text {
      @deals.row(id) is some(deal) and deal.stage is :signed and every item in offer.items {
        deal.bid.items.has(item)
          and (deal.onlookers is not none or any right: Right {
            @has_right(right) and right.sponsor == delegate.sponsor and right.takes_in(item)
          })
      }
    }
  }

  rights = @rights()
  @in_stage(:signed)
    .filter_map(((_, deal)) => sold.offer_of(deal, delegate.sponsor, rights))
    .sorted_by(offer => -offer.signed_at.micros())
}

// ## For the clock

pub fn Book.deadlines(self) -> store.Times<Text> { @deals.times(it => it.deadline) }

pub fn Book.lapse(edit self, edit tx: Tx, id: Str) {
  var deal = @deals.get(id) else panic("a deal that's due is there")
  deal.lapse(tx.now)
  @save(edit tx, id, deal)
}

// ## Helpers

// Saves a deal with its round moved on. A new contract may bring rights to match, and a release may
// take some away, so either moves on every other round too.
fn Book.save(edit self, edit tx: Tx, id: Str, take deal: Deal) {
  claim @deals.row(id) is some(saved) and saved.differs_only_in_turn(old deal)
  claim every other: Text {
    if other != id { @signed_bid(other) == (old self).signed_bid(other) }
  }

  claim if (old self).are_rounds_up_to_date()
      and ((old @deals).row(id)?.stage != :signed
        or (old @deals).row(id) == old deal
        or not (old deal).releases.is_empty()) {
    @are_rounds_up_to_date()
  }

  changes_rights = not deal.releases.is_empty()
    or (deal.stage is :signed and deal.bid.items.any(item => item.right_to_match is not none))
  @deals.put(id, deal)
  proof rounds_stay_up_to_date(old self, self)
  ids: List<Text> = if changes_rights {
    @deals.all_with_key(it => it.stage, Stage.submitted.name).keys()
  } else {
    [id]
  }

  @advance(edit tx, ids)
}

// Opens the turn that's due in each of these deals.
fn Book.advance(edit self, edit tx: Tx, ids: [Text]) {
  claim every id: Text {
    if (old @deals).row(id) is some(was) {
      @deals.row(id) is some(deal) and deal.differs_only_in_turn(was)
    } else {
      @deals.row(id) is none
    }
  }

  claim every id: Text {
    if ids.has(id) or (old self).is_up_to_date(id) { @is_up_to_date(id) }
  }

  claim @gives_full_time(old self, old tx.now)

  rights = @rights()
  for done, id in ids {
    invariant every other: Text {
      if @turn_of(other) is some(turn) and @turn_of(other) != (old self).turn_of(other) {
        turn.has_full_time(rights, tx.now)
      }
    }

    invariant every other: Text {
      if ids[..done].has(other) {
        if @deals.row(other) is some(moved) { moved.is_up_to_date(rights) }
      } else {
        @deals.row(other) == (old @deals).row(other)
      }
    }

    var deal = @deals.get(id) else panic("it has just been seen")
    turn_before = deal.round.turn
    deal.advance(rights, tx.now, tx.new_id())
    if deal.round.turn != turn_before { @deals.put(id, deal) }
  }

  prove @has_rights_of(old self)
  prove @are_the_rights(rights)
  proof rounds_stay_up_to_date(old self, self)
}

fn Book.rights(self) -> List<Right> {
  claim @are_the_rights(result)

  // `rounds.a_match_is_final` needs this.
  claim every one in result {
    every other in result {
      if one.contract == other.contract { one.sponsor == other.sponsor }
    }
  }

  rounds.rights_in(@signed_contracts())
}

spec fn Book.has_contract(self, contract: Contract) -> Bool {
  @deals.row(contract.id) is some(deal) and deal.became(contract.id, contract)
}

fn Book.signed_contracts(self) -> List<Contract> {
  // Every check of a deal rests on this list being exact.
  claim every contract: Contract { result.has(contract) == @has_contract(contract) }
  claim every id: Text {
    if @deals.row(id)?.stage == :signed {
      any contract in result { contract.id == id }
    }
  }

  @in_stage(:signed).map(((id, deal)) => deal.contract(id))
}

fn Book.in_stage(self, stage: Stage) -> List<(Text, Deal)> {
  @deals.all_with_key(it => it.stage, stage.name).to_list()
}

fn explained(refusal: Refusal) -> error.Error {
  match refusal {
    :closed => error.conflict("The deal is closed.", code: "closed")
    :stale_version =>
      error.conflict("The deal has changed since that version.", code: "stale_version")
    :too_late => error.conflict("The time to answer has run out.", code: "too_late")
    :signed_on_paper => error.conflict(
      "This is an existing contract. If the record is mistaken, the lawyer or the board rejects it.",
      code: "signed_on_paper",
    )
    :binding_match => error.conflict(
      "A sponsor matched these terms. Sales may only divide them exactly, while a split is needed.",
      code: "binding_match",
    )
    :outranks =>
      error.conflict("The deal outranks a contract that ahead_of doesn't name.", code: "outranks")
    :waiting_for(step) =>
      error.conflict("The deal is waiting for: {step}.", code: "waiting_for_{step}")
  }
}
