// A release's life, from its entry until it takes rights out of a contract or is dropped. Only this
// module can change one.
import json { Json }
import server/store
import ./canonical
import ./conflicts { Bid }
import ./holdings { Holding }
import ./names { SponsorId }
import ./scope { Scope, Season, Spot, reaches }
import ./terms { Contract, Stamp }

pub type Kind = agreed | for_cause

pub type Stage = open | effective | refused | rejected | withdrawn

// What an open release is waiting for, in order.
pub type Step = sponsor | lawyer | board

pub type Refusal = nothing_to_release | closed | waiting_for(Step) | for_cause

pub type Reason = Text where 1 <= it.char_count() <= 1000, "must be 1 to 1,000 characters"

// What the club asks to take, which may be more than the contract holds.
pub type Wanted = agreed(Holding) | for_cause(Season)

// What's settled when a release is entered. Only one for cause has a `from_season`.
pub data Entry {
  contract: Text,
  sponsor: SponsorId,
  reason: Reason,
  from_season: Season?,
  takes: Holding,
  entered: Stamp,
}

pub data Approvals is Json { lawyer: Stamp? = none, board: Stamp? = none }

// `closed` is the step that ended it, whichever that was.
pub type Release {
  pub readonly entry: Entry,
  pub readonly stage: Stage = :open,
  pub readonly consent: Stamp? = none,
  pub readonly approvals: Approvals = Approvals {},
  pub readonly closed: Stamp? = none,
}
  claim (@stage is :open) == (@closed is none)
  claim if @approvals.lawyer is not none { @consent is not none or @entry.from_season is not none }
  claim if @approvals.board is not none { @approvals.lawyer is not none }
  claim (@stage is :effective) == (@approvals.board is not none)
  claim every method { @entry == old @entry }
  claim every method {
    if old @stage is not :open { self == old self }
  }

pub Release is store.Row

pub fn Release.new(contract: Contract, wanted: Wanted, reason: Reason, entered: Stamp) -> Release {
  claim succeeds == any spot: Spot {
    wanted.takes_scope(contract, spot) or wanted.takes_match(contract, spot)
  }

  claim if succeeds {
    every spot: Spot {
      reaches(result.entry.takes.scopes, spot) == wanted.takes_scope(contract, spot)
        and reaches(result.entry.takes.match_scopes, spot) == wanted.takes_match(contract, spot)
    }
  }

  claim if succeeds {
    result.entry.contract == contract.id and match wanted {
      :agreed(_) => result.entry.from_season is none
      :for_cause(first) => result.entry.from_season == first
    }
  }

  takes = wanted.part_of(holdings.of_all(contract.items))
  if scope.is_nothing(takes.scopes) and scope.is_nothing(takes.match_scopes) {
    fail Refusal.nothing_to_release
  }

  from_season = if wanted is :for_cause(season) { some(season) } else { none }
  Release {
    entry: Entry {
      contract: contract.id,
      sponsor: contract.sponsor,
      reason,
      from_season,
      takes,
      entered,
    },
  }
}

pub spec fn Wanted.takes_scope(self, contract: Contract, spot: Spot) -> Bool {
  (any item in contract.items { reaches(item.scopes, spot) }) and match self {
    :agreed(asked) => reaches(asked.scopes, spot)
    :for_cause(first) => spot.season >= first
  }
}

pub spec fn Wanted.takes_match(self, contract: Contract, spot: Spot) -> Bool {
  (any item in contract.items { holdings.may_match(item, spot) }) and match self {
    :agreed(asked) => reaches(asked.match_scopes, spot)
    :for_cause(first) => spot.season >= first
  }
}

// The sponsor is shown this, so it mustn't show how the club divided what it asked for, which may
// have come from a rival's deal. For cause, the wording is the contract's own.
fn Wanted.part_of(self, held: Holding) -> Holding {
  match self {
    :agreed(asked) => Holding {
      scopes: canonical.form(scope.overlap(held.scopes, asked.scopes)),
      match_scopes: canonical.form(scope.overlap(held.match_scopes, asked.match_scopes)),
    }
    :for_cause(first) => Holding {
      scopes: scope.overlap(held.scopes, scope.all_from(first)),
      match_scopes: scope.overlap(held.match_scopes, scope.all_from(first)),
    }
  }
}

pub fn Release.kind(self) -> Kind {
  if @entry.from_season is none { :agreed } else { :for_cause }
}

// Returns what to take out of the contract. For cause, one wide scope takes just what's shown, and
// does so quickly however finely the contract is divided.
pub fn Release.cut(self) -> Holding {
  claim if @entry.from_season is some(first) {
    every spot: Spot {
      reaches(result.scopes, spot) == (spot.season >= first)
        and reaches(result.match_scopes, spot) == (spot.season >= first)
    }
  } else {
    result == @entry.takes
  }

  first = @entry.from_season else return @entry.takes
  Holding { scopes: scope.all_from(first), match_scopes: scope.all_from(first) }
}

// Whether `bid` is another sponsor's, and has an item that overlaps anything that this takes.
pub fn Release.bears_on(self, bid: Bid) -> Bool {
  claim result
    == (bid.sponsor != @entry.sponsor and any item in bid.items {
      any spot: Spot {
        reaches(item.scopes, spot)
          and (reaches(@entry.takes.scopes, spot) or reaches(@entry.takes.match_scopes, spot))
      }
    })

  bid.sponsor != @entry.sponsor and bid.items.any(item => {
    scope.meet(item.scopes, @entry.takes.scopes)
      or scope.meet(item.scopes, @entry.takes.match_scopes)
  })
}

// Returns none once the release is closed.
pub fn Release.next_step(self) -> Step? {
  if @stage is not :open { return none }
  if @kind() is :agreed and @consent is none { return :sponsor }
  if @approvals.lawyer is none { :lawyer } else { :board }
}

pub fn Release.give_consent(edit self, stamp: Stamp) {
  claim succeeds == ((old self).next_step() == :sponsor)

  @check_step(:sponsor)
  @consent = stamp
}

pub fn Release.refuse(edit self, stamp: Stamp) {
  claim succeeds == ((old self).next_step() == :sponsor)

  @check_step(:sponsor)
  @drop(:refused, stamp)
}

pub fn Release.approve_as_lawyer(edit self, stamp: Stamp) {
  claim succeeds == ((old self).next_step() == :lawyer)

  @check_step(:lawyer)
  @approvals.lawyer = stamp
}

pub fn Release.approve_as_board(edit self, stamp: Stamp) {
  claim succeeds == ((old self).next_step() == :board)
  claim if succeeds { @stage is :effective }

  @check_step(:board)
  @approvals.board = stamp
  @stage = :effective
  @closed = stamp
}

pub fn Release.reject(edit self, stamp: Stamp) {
  claim succeeds == (old @stage is :open)

  @check_open()
  @drop(:rejected, stamp)
}

pub fn Release.withdraw(edit self, stamp: Stamp) {
  claim succeeds == (old @stage is :open and @entry.from_season is none)

  @check_open()
  if @kind() is :for_cause { fail Refusal.for_cause }
  @drop(:withdrawn, stamp)
}

fn Release.check_open(self) {
  if @stage is not :open { fail Refusal.closed }
}

fn Release.check_step(self, wanted: Step) {
  step = @next_step() else fail Refusal.closed
  if step != wanted { fail Refusal.waiting_for(step) }
}

fn Release.drop(edit self, stage: Stage, stamp: Stamp) {
  require @stage is :open, stage is :refused | :rejected | :withdrawn

  @stage = stage
  @closed = stamp
}
