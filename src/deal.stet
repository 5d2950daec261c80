// A deal's life, from a draft to a signed contract. Only this module can change one.
import json { Json }
import time
import server/store
import ./conflicts { Bid }
import ./holdings { Holding }
import ./names { SponsorId }
import ./ranks { Outranked }
import ./rounds { Pass, Right, Round, Turn }
import ./scope { Scope, Spot }
import ./sold { Onlooker }
import ./terms { Contract, Item, Stamp }
import ./waivers

pub table Stage | is_open: Bool {
  draft         | true
  submitted     | true
  signed        | false
  matched       | false
  rejected      | false
  withdrawn     | false
}

// What an open deal is waiting for, in order. Only the book can tell if that's `earlier_deals`.
pub type Step =
  | submission
  | split
  | match_round
  | waivers
  | lawyer
  | board
  | earlier_deals
  | signature

pub type Refusal =
  | closed
  | stale_version
  | waiting_for(Step)
  | too_late
  | signed_on_paper
  | binding_match
  | outranks

// `ahead_of` has the ids of the contracts that the deal outranked, which its approver accepted.
pub data Approval is Json { by: Text, at: Moment, ahead_of: List<Text> = [] }

pub data Approvals is Json { lawyer: Approval? = none, board: Approval? = none }

// - `version` goes up whenever the items change, so that people can say which terms they saw.
// - `signed_on` marks a contract that was signed on paper before it was entered. It has no round.
// - `matched_from` marks a deal that a sponsor made by matching that one. It binds the club.
// - `matched_deals` has the ids of the deals that sponsors made by matching parts of this one.
// - `releases` has the ids of those that took rights out of it once it was signed, and `remaining`
//   has what they left of its items.
// - `onlookers` is settled as it's signed, and is none if an earlier version signed it.
pub type Deal {
  pub readonly bid: Bid,
  pub readonly entered: Stamp,
  pub readonly signed_on: time.Date? = none,
  pub readonly stage: Stage = :draft,
  pub readonly version: Int = 1,
  pub readonly round: Round = Round {},
  pub readonly matched_deals: List<Text> = [],
  pub readonly approvals: Approvals = Approvals {},
  pub readonly closed: Stamp? = none,
  pub readonly matched_from: Text? = none,
  pub readonly releases: List<Text> = [],
  pub readonly remaining: List<Item>? = none,
  pub readonly onlookers: List<Onlooker>? = none,
}
  claim @stage.is_open == (@closed is none)
  claim if @round.turn is not none { @stage is :submitted and @signed_on is none }
  claim if @approvals.board is not none { @approvals.lawyer is not none }
  claim if @stage is :signed { @approvals.board is not none }
  claim @releases.is_empty() == (@remaining is none)
  claim if @stage is not :signed { @releases.is_empty() }

  // An approval is for the very terms that were shown, and a closed deal is final, apart from
  // what it still holds.
  claim every method {
    if @bid.items != old @bid.items { @approvals == Approvals {} and @version > old @version }
  }
  claim every method {
    @bid.sponsor == old @bid.sponsor
      and @signed_on == old @signed_on
      and @matched_from == old @matched_from
  }
  claim every method {
    if not (old @stage).is_open { @differs_only_in_holdings(old self) }
  }

pub Deal is store.Row

pub fn Deal.new(sponsor: SponsorId, items: [Item], entered: Stamp) -> Deal {
  Deal { bid: Bid { sponsor, items: copy items }, entered }
}

// It needs waivers, approvals and a signature as any deal does, which here confirm the record.
pub fn Deal.on_paper(
  sponsor: SponsorId,
  items: [Item],
  signed_on: time.Date,
  entered: Stamp,
) -> Deal {
  Deal { ..Deal(sponsor, items, entered), signed_on, stage: :submitted }
}

// Returns its items, without what releases have taken.
pub fn Deal.held_items(self) -> read List<Item> { @remaining else @bid.items }

pub fn Deal.holds(self) -> List<Holding> { @held_items().map(item => holdings.of_item(item)) }

// Takes `cut` out of what this contract holds, for good.
pub fn Deal.give_up(edit self, cut: Holding, release_id: Str) {
  require @stage is :signed
  claim holdings.are_left_of(@held_items(), (old self).held_items(), cut)
  claim @releases == old @releases + [release_id]

  @remaining = holdings.without(@held_items(), cut)
  @releases.push(release_id)
}

pub fn Deal.differs_only_in_holdings(self, earlier: Deal) -> Bool {
  // A new field won't compile until it's listed here. `Deal { ..earlier }` would copy the deal.
  Deal {
    bid,
    entered,
    signed_on,
    stage,
    version,
    round,
    matched_deals,
    approvals,
    closed,
    matched_from,
    onlookers,
    releases: _,
    remaining: _,
  } = earlier

  (@bid, @stage, @version, @round) == (bid, stage, version, round)
    and (@entered, @signed_on, @closed) == (entered, signed_on, closed)
    and (@matched_from, @matched_deals) == (matched_from, matched_deals)
    and (@approvals, @onlookers) == (approvals, onlookers)
}

// Whether `contract` is what this deal became, with the date that it ranks by.
pub spec fn Deal.became(self, id: Str, contract: Contract) -> Bool {
  @stage is :signed
    and contract.id == id
    and contract.sponsor == @bid.sponsor
    and contract.items == @held_items()
    and @ranks_from(contract.signed_at)
}

// Whether `right` is what this signed deal still holds of a right to match.
pub spec fn Deal.grants(self, right: Right) -> Bool {
  @stage is :signed
    and right.sponsor == @bid.sponsor
    and @ranks_from(right.since)
    and any item in @held_items() { item.right_to_match == right.terms }
}

spec fn Deal.ranks_from(self, moment: Moment) -> Bool {
  if @signed_on is some(date) { moment == date.start_of_day() } else { moment == @closed?.at }
}

pub fn Deal.contract(self, id: Str) -> Contract {
  require @stage is :signed
  claim @became(id, result)

  signed = @closed else panic("a signed deal is closed")
  signed_at = @signed_on.map(date => date.start_of_day()) else signed.at
  Contract { id, sponsor: @bid.sponsor, items: @held_items(), signed_at }
}

// Returns the contract that this records, if it has yet to be confirmed or thrown out.
pub fn Deal.unconfirmed_contract(self, id: Str) -> Contract? {
  claim (result is not none) == (@stage is :submitted and @signed_on is not none)
  claim if result is some(contract) {
    contract.id == id and contract.sponsor == @bid.sponsor and contract.items == @bid.items
  }

  if @stage is not :submitted { return none }
  signed_at = (try @signed_on).start_of_day()
  Contract { id, sponsor: @bid.sponsor, items: @bid.items, signed_at }
}

// Whether the holder of `contract` would have to waive this deal or be given a turn, or would be
// put behind its buyer.
pub fn Deal.runs_into(self, contract: Contract) -> Bool {
  claim result
    == (not @round.is_over(@bid, rounds.rights_in([contract]))
      or @goes_ahead_of(contract)
      or any item in @bid.items {
        any spot: Spot { @bid.is_blocked(item, [contract], spot) }
      })

  not @bid.is_clear([contract])
    or not @round.queue(@bid, rounds.rights_in([contract])).is_empty()
    or @outranks(contract)
}

// An existing contract outranks none, since its place was sold before the service.
pub spec fn Deal.goes_ahead_of(self, contract: Contract) -> Bool {
  @signed_on is none and any item in @bid.items {
    any spot: Spot { ranks.outranks_at(@bid.sponsor, item, contract, spot) }
  }
}

fn Deal.outranks(self, contract: Contract) -> Bool {
  claim result == @goes_ahead_of(contract)

  @signed_on is none and ranks.outranks(@bid, contract)
}

pub fn Deal.outranked(self, contracts: [Contract]) -> List<Outranked> {
  if @signed_on is none { ranks.outranked(@bid, contracts) } else { [] }
}

fn Deal.outranked_ids(self, contracts: [Contract]) -> List<Text> {
  claim every id: Text {
    result.has(id) == any contract in contracts { contract.id == id and @goes_ahead_of(contract) }
  }

  contracts.filter_map(contract => if @outranks(contract) { copy contract.id } else { none })
}

// Whether `approval` was given, and still accepts every contract that this deal outranks.
pub spec fn Deal.stands_on(self, approval: Approval?, contracts: [Contract]) -> Bool {
  approval is some(given) and @is_named_in_full(given.ahead_of, contracts)
}

// Returns the rights to match that this deal is subject to.
pub fn Deal.rights_among(self, contracts: [Contract]) -> List<Right> {
  if @signed_on is none { rounds.rights_in(contracts) } else { [] }
}

// Whether no sponsor stands in the deal's way, by a right to match or by an overlap.
pub spec fn Deal.is_cleared(self, contracts: [Contract]) -> Bool {
  @stage is :submitted
    and (@signed_on is not none or @round.is_over(@bid, rounds.rights_in(contracts)))
    and every item in @bid.items {
      every spot: Spot { not @bid.is_blocked(item, contracts, spot) }
    }
}

// Returns none once the deal is closed. It doesn't look at other open deals, as `Book.next_step`
// does.
pub fn Deal.next_step(self, contracts: [Contract]) -> Step? {
  claim (result is none) == not @stage.is_open
  claim (result == :submission) == (@stage is :draft)
  claim (result == :split)
    == (@stage is :submitted
      and @signed_on is none
      and @round.needs_split(@bid, rounds.rights_in(contracts)))

  spec has_lawyer = @stands_on(@approvals.lawyer, contracts)
  spec has_board = @stands_on(@approvals.board, contracts)
  claim (result == :lawyer) == (@is_cleared(contracts) and not has_lawyer)
  claim (result == :board) == (@is_cleared(contracts) and has_lawyer and not has_board)
  claim (result == :signature) == (@is_cleared(contracts) and has_lawyer and has_board)

  if not @stage.is_open { return none }
  if @stage is :draft { return :submission }
  queue = @round.queue(@bid, @rights_among(contracts))
  if not queue.all(due => due.is_within_right()) { return :split }
  if not queue.is_empty() { return :match_round }
  if not @bid.is_clear(contracts) { return :waivers }
  lawyer = @approvals.lawyer else return :lawyer
  outranked = @outranked_ids(contracts)
  if not outranked.all(id => lawyer.ahead_of.has(id)) { return :lawyer }
  board = @approvals.board else return :board
  if not outranked.all(id => board.ahead_of.has(id)) { return :board }
  :signature
}

// Any change but a rise in price starts the round again. That includes a lower price for an item
// that a sponsor can't see, or a discount could be hidden there. A match can only be divided, and
// only while its round needs that.
pub fn Deal.revise(edit self, version: Int, items: [Item], contracts: [Contract], now: Moment) {
  claim if succeeds {
    @bid.items == items and every position, item in items {
      if (old @bid.items).get(position) is some(was) and item.price < was.price {
        @round.passes.is_empty()
      }
    }
  }

  claim if succeeds
      and items.sum(item => item.price.units) < (old @bid.items).sum(item => item.price.units) {
    @round.passes.is_empty()
  }

  // Passes are kept only if each item is still there, and none is cheaper.
  claim if succeeds and (not @round.passes.is_empty() or @round.has_run_out(now)) {
    items.size == (old @bid.items).size
      and every position, item in items { item.price >= (old @bid.items)[position].price }
  }

  claim @matched_deals == old @matched_deals

  spec may_change = (old @matched_from) is none
    or ((old self).next_step(contracts) == :split and terms.is_division(items, old @bid.items))

  claim succeeds
    == (old @stage.is_open and version == old @version and @signed_on is none and may_change)

  @check_open()
  @check_version(version)

  // Otherwise any terms could be put in, and skip the round.
  if @signed_on is not none { fail Refusal.signed_on_paper }
  if @matched_from is not none
      and not (@next_step(contracts) == :split and terms.divides(items, @bid.items)) {
    fail Refusal.binding_match
  }

  // A turn may have run out just now, before the job could save that as a pass.
  @lapse(now)
  if not is_only_dearer(items, @bid.items) { @round.cancel_passes() }
  @replace_items(items)
}

fn is_only_dearer(items: [Item], earlier: [Item]) -> Bool {
  items.size == earlier.size
    and every position, item in items { item.is_no_better_than(earlier[position]) }
}

// Until this, no sponsor hears of the deal.
pub fn Deal.submit(edit self, contracts: [Contract]) {
  claim succeeds == (old @stage is :draft)
  claim if succeeds { @stage is :submitted }

  @check_step(:submission, contracts)
  @stage = :submitted
}

// Opens the turn that's due, if any. Call it whenever the deal or the rights have changed.
pub fn Deal.advance(edit self, rights: [Right], now: Moment, new_id: Str) {
  claim @is_up_to_date(rights)
  claim @differs_only_in_turn(old self)
  claim if @round.turn is some(turn) and @round.turn != old @round.turn {
    turn.has_full_time(rights, now)
  }

  if @stage is :submitted and @signed_on is none {
    @round.turn = @round.next_turn(@bid, rights, now, new_id)
  }
}

pub spec fn Deal.differs_only_in_turn(self, earlier: Deal) -> Bool {
  @round == Round { ..earlier.round, turn: @round.turn }
    and self == Deal { ..earlier, round: @round }
}

// Whether the turn that should be open is open, and no other.
pub spec fn Deal.is_up_to_date(self, rights: [Right]) -> Bool {
  if @stage is :submitted and @signed_on is none {
    @round.calls_for(@round.turn, @bid, rights)
  } else {
    @round.turn is none
  }
}

pub spec fn Deal.can_be_answered(self, now: Moment) -> Bool {
  @round.turn is some(turn) and now < turn.deadline
}

// Whether it's `earlier` with a pass for each item of the open turn, and that turn closed.
pub spec fn Deal.is_after_passing(self, earlier: Deal, by: Text?, at: Moment) -> Bool {
  earlier.round.turn is some(turn)
    and @round.turn is none
    and @round.cancelled == earlier.round.cancelled
    and @round.passes
      == earlier.round.passes + turn.items.map(item => Pass { sponsor: turn.sponsor, item, by, at })
    and self == Deal { ..earlier, round: @round }
}

pub fn Deal.decline(edit self, stamp: Stamp) {
  claim succeeds == (old self).can_be_answered(stamp.at)
  claim if succeeds { @is_after_passing(old self, stamp.by, stamp.at) } else { self == old self }

  turn = @open_turn(stamp.at)
  @pass(turn, stamp.by, stamp.at)
}

// Moves the open turn's items to a new deal with the sponsor whose turn it is, and returns that.
// Waivers and approvals stay behind, since they were given for another buyer.
pub fn Deal.take_by_match(edit self, own_id: Str, new_id: Str, stamp: Stamp) -> Deal {
  claim succeeds == (old self).can_be_answered(stamp.at)
  claim if succeeds and (old @round.turn) is some(turn) {
    result.bid == Bid { sponsor: turn.sponsor, items: turn.items }
      and result.stage is :submitted
      and result.signed_on is none
      and result.matched_from == own_id
      and result.approvals == Approvals {}
      and (old @round).hands_on(result.round, turn.items)
  }

  // The bidder keeps all its other items, and their passes and waivers.
  claim if succeeds and (old @round.turn) is some(turn) {
    if every item in old @bid.items { turn.items.has(item) } {
      @stage is :matched
    } else {
      @stage is :submitted
        and @bid.items == (old @bid.items).filter(item => not turn.items.has(item))
    }
  }

  claim @round.passes == old @round.passes and @round.cancelled == old @round.cancelled
  claim @bid.waivers == old @bid.waivers
  claim if succeeds { @matched_deals == old @matched_deals + [new_id] } else { self == old self }

  turn = @open_turn(stamp.at)
  matched = Deal {
    bid: Bid { sponsor: turn.sponsor, items: turn.items },
    entered: stamp,
    matched_from: own_id,
    stage: :submitted,
    round: Round { passes: @round.passes.filter(pass => pass.counts_for_any(turn.items)) },
  }

  @round.turn = none
  @matched_deals.push(new_id)
  left = @bid.items.filter(item => not turn.items.has(item))
  if left.is_empty() { @close(:matched, stamp) } else { @replace_items(left) }
  matched
}

// Silence counts as declining.
pub fn Deal.lapse(edit self, now: Moment) {
  claim if (old @round.turn) is some(turn) and now >= turn.deadline {
    @is_after_passing(old self, none, turn.deadline)
  } else {
    self == old self
  }

  if @round.turn is some(turn) and now >= turn.deadline { @pass(turn, none, turn.deadline) }
}

// Returns what's still asked of `holder`. Only a submitted deal asks anything.
pub fn Deal.waive(
  edit self,
  holder: SponsorId,
  offered: [Scope],
  contracts: [Contract],
  stamp: Stamp,
) -> List<Scope> {
  claim self == Deal { ..old self, bid: Bid { ..old @bid, waivers: @bid.waivers } }
  claim if @stage is :submitted and waivers.is_wanted(old @bid, holder, offered, contracts) {
    succeeds or (fails :too_detailed and not waivers.is_whole(old @bid, holder, offered, contracts))
  } else {
    fails
  }

  claim if succeeds {
    waivers.adds_waiver_to(@bid, old @bid, holder)
      and waivers.frees_just(@bid, old @bid, holder, offered, contracts)
      and waivers.leaves(@bid, holder, contracts, result)
  } else {
    self == old self
  }

  if @stage is not :submitted { fail waivers.Refusal.nothing_to_waive }
  waivers.give(edit @bid, holder, offered, contracts, stamp)
}

// If the lawyer has to approve again, then so does the board.
pub fn Deal.approve_as_lawyer(
  edit self,
  version: Int,
  contracts: [Contract],
  stamp: Stamp,
  ahead_of: [Text] = [],
) {
  claim succeeds
    == (version == @version
      and (old self).next_step(contracts) == :lawyer
      and (old self).is_named_in_full(ahead_of, contracts))
  claim if succeeds {
    @approvals.lawyer is some(given)
      and (old self).is_approval(given, stamp, contracts)
      and self == Deal { ..old self, approvals: Approvals { lawyer: given } }
  }

  @check_version(version)
  @check_step(:lawyer, contracts)
  @approvals = Approvals { lawyer: @approval(ahead_of, contracts, stamp) }
}

pub fn Deal.approve_as_board(
  edit self,
  version: Int,
  contracts: [Contract],
  stamp: Stamp,
  ahead_of: [Text] = [],
) {
  claim succeeds
    == (version == @version
      and (old self).next_step(contracts) == :board
      and (old self).is_named_in_full(ahead_of, contracts))
  claim if succeeds {
    @approvals.board is some(given)
      and (old self).is_approval(given, stamp, contracts)
      and self == Deal { ..old self, approvals: Approvals { ..old @approvals, board: given } }
  }

  @check_version(version)
  @check_step(:board, contracts)
  @approvals.board = @approval(ahead_of, contracts, stamp)
}

// Keeps only the contracts that are outranked now, so that nobody accepts one in advance.
fn Deal.approval(self, ahead_of: [Text], contracts: [Contract], stamp: Stamp) -> Approval {
  claim succeeds == @is_named_in_full(ahead_of, contracts)
  claim if succeeds { @is_approval(result, stamp, contracts) }

  outranked = @outranked_ids(contracts)
  if not outranked.all(id => ahead_of.has(id)) { fail Refusal.outranks }
  Approval { by: stamp.by, at: stamp.at, ahead_of: outranked }
}

// Whether `ids` has every contract that this deal outranks.
pub spec fn Deal.is_named_in_full(self, ids: [Text], contracts: [Contract]) -> Bool {
  every contract in contracts {
    if @goes_ahead_of(contract) { ids.has(contract.id) }
  }
}

// Whether `given` has this stamp, and accepts just the contracts that this deal outranks.
pub spec fn Deal.is_approval(self, given: Approval, stamp: Stamp, contracts: [Contract]) -> Bool {
  given.by == stamp.by and given.at == stamp.at and every id: Text {
    given.ahead_of.has(id)
      == any contract in contracts { contract.id == id and @goes_ahead_of(contract) }
  }
}

// Looks at the contracts again, since more may have been signed after the approvals.
pub fn Deal.sign(edit self, contracts: [Contract], stamp: Stamp) {
  claim succeeds == ((old self).next_step(contracts) == :signature)
  claim if succeeds {
    @stage is :signed and every item in @bid.items {
      every spot: Spot { not @bid.is_blocked(item, contracts, spot) }
    }
  }

  claim if succeeds and @signed_on is none {
    every right in rounds.rights_in(contracts) {
      every item in @bid.items {
        not (old @round).owes(right, item, @bid.sponsor, rounds.rights_in(contracts))
      }
    }
  }

  // If my pass was cancelled and I still have my right, I've passed on the new terms too.
  claim if succeeds and @signed_on is none {
    every right in rounds.rights_in(contracts) {
      every item in @bid.items {
        if right.sponsor != @bid.sponsor
            and @round.has_cancelled_pass(right.sponsor, item)
            and right.takes_in(item) {
          any pass in @round.passes { pass.sponsor == right.sponsor and pass.answers(item) }
        }
      }
    }
  }

  claim if succeeds {
    self == Deal { ..old self, stage: :signed, closed: stamp, round: @round, onlookers: @onlookers }
      and @remaining is none
  }

  claim if succeeds { @knows_onlookers(contracts) }

  @check_step(:signature, contracts)
  @onlookers = sold.onlookers_of(@round, @bid.items, contracts)
  @close(:signed, stamp)
}

pub spec fn Deal.knows_onlookers(self, contracts: [Contract]) -> Bool {
  @onlookers is some(onlookers) and sold.are_onlookers(@round, onlookers, @bid.items, contracts)
}

pub fn Deal.reject(edit self, version: Int, stamp: Stamp) {
  @check_open()
  @check_version(version)
  @close(:rejected, stamp)
}

pub fn Deal.withdraw(edit self, stamp: Stamp) {
  claim succeeds == (old @stage.is_open and @signed_on is none and @matched_from is none)

  @check_open()
  if @signed_on is not none { fail Refusal.signed_on_paper }
  if @matched_from is not none { fail Refusal.binding_match }
  @close(:withdrawn, stamp)
}

fn Deal.check_open(self) {
  if not @stage.is_open { fail Refusal.closed }
}

fn Deal.check_version(self, version: Int) {
  if version != @version { fail Refusal.stale_version }
}

fn Deal.check_step(self, wanted: Step, contracts: [Contract]) {
  step = @next_step(contracts) else fail Refusal.closed
  if step != wanted { fail Refusal.waiting_for(step) }
}

fn Deal.open_turn(self, now: Moment) -> Turn {
  turn = @round.turn else fail Refusal.too_late
  if now >= turn.deadline { fail Refusal.too_late }
  turn
}

fn Deal.pass(edit self, turn: Turn, by: Text?, at: Moment) {
  require @stage.is_open

  for item in turn.items {
    @round.passes.push(Pass { sponsor: turn.sponsor, item, by, at })
  }

  @round.turn = none
}

fn Deal.replace_items(edit self, items: [Item]) {
  require @stage.is_open

  @version += 1
  @bid.items = copy items
  @approvals = Approvals {}
}

fn Deal.close(edit self, stage: Stage, stamp: Stamp) {
  require @stage.is_open, not stage.is_open, stage is not :signed or @approvals.board is not none

  @round.turn = none
  @stage = stage
  @closed = stamp
}
