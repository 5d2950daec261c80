// A release's life, from its entry until it takes rights out of a contract or is dropped. Only this
// module can change one.
import server/store
import ./canonical
import ./conflicts { Bid }
import ./holdings { Holding }
import ./names { SponsorId }
import ./scope { Scope, Season, Spot, reaches }
import ./terms { Contract, Stamp }

pub type Kind = agreed | for_cause

pub type Stage = open | effective | refused | rejected | withdrawn

// What an open release is waiting for, in order.
pub type Step = sponsor | lawyer | board

pub type Refusal = nothing_to_release

pub type Reason = Text where 1 <= it.char_count() <= 1000, "must be 1 to 1,000 characters"

// What the club asks to take, which may be more than the contract holds.
pub type Wanted = agreed(Holding) | for_cause(Season)

// What's settled when a release is entered. Only one for cause has a `from_season`.
pub data Entry {
  contract: Text,
  sponsor: SponsorId,
  reason: Reason,
  from_season: Season?,
  takes: Holding,
  entered: Stamp,
}

pub type Release { pub readonly entry: Entry, pub readonly stage: Stage = :open }

pub Release is store.Row

pub fn Release.new(contract: Contract, wanted: Wanted, reason: Reason, entered: Stamp) -> Release {
  claim succeeds == any spot: Spot {
    wanted.takes_scope(contract, spot) or wanted.takes_match(contract, spot)
  }

  claim if succeeds {
    every spot: Spot {
      reaches(result.entry.takes.scopes, spot) == wanted.takes_scope(contract, spot)
        and reaches(result.entry.takes.match_scopes, spot) == wanted.takes_match(contract, spot)
    }
  }

  takes = wanted.part_of(holdings.of_all(contract.items))
  if scope.is_nothing(takes.scopes) and scope.is_nothing(takes.match_scopes) {
    fail Refusal.nothing_to_release
  }

  from_season = if wanted is :for_cause(season) { some(season) } else { none }
  Release {
    entry: Entry {
      contract: contract.id,
      sponsor: contract.sponsor,
      reason,
      from_season,
      takes,
      entered,
    },
  }
}

pub spec fn Wanted.takes_scope(self, contract: Contract, spot: Spot) -> Bool {
  (any item in contract.items { reaches(item.scopes, spot) }) and match self {
    :agreed(asked) => reaches(asked.scopes, spot)
    :for_cause(first) => spot.season >= first
  }
}

pub spec fn Wanted.takes_match(self, contract: Contract, spot: Spot) -> Bool {
  (any item in contract.items { holdings.may_match(item, spot) }) and match self {
    :agreed(asked) => reaches(asked.match_scopes, spot)
    :for_cause(first) => spot.season >= first
  }
}

// The sponsor is shown this, so it mustn't show how the club divided what it asked for, which may
// have come from a rival's deal. For cause, the wording is the contract's own.
fn Wanted.part_of(self, held: Holding) -> Holding {
  match self {
    :agreed(asked) => Holding {
      scopes: canonical.form(scope.overlap(held.scopes, asked.scopes)),
      match_scopes: canonical.form(scope.overlap(held.match_scopes, asked.match_scopes)),
    }
    :for_cause(first) => Holding {
      scopes: scope.overlap(held.scopes, scope.all_from(first)),
      match_scopes: scope.overlap(held.match_scopes, scope.all_from(first)),
    }
  }
}

pub fn Release.kind(self) -> Kind {
  if @entry.from_season is none { :agreed } else { :for_cause }
}

// Whether `bid` is another sponsor's, and has an item that overlaps anything that this takes.
pub fn Release.bears_on(self, bid: Bid) -> Bool {
  claim result
    == (bid.sponsor != @entry.sponsor and any item in bid.items {
      any spot: Spot {
        reaches(item.scopes, spot)
          and (reaches(@entry.takes.scopes, spot) or reaches(@entry.takes.match_scopes, spot))
      }
    })

  bid.sponsor != @entry.sponsor and bid.items.any(item => {
    scope.meet(item.scopes, @entry.takes.scopes)
      or scope.meet(item.scopes, @entry.takes.match_scopes)
  })
}

// Returns none once the release is closed.
pub fn Release.next_step(self) -> Step? {
  if @stage is not :open { return none }
  if @kind() is :agreed { :sponsor } else { :lawyer }
}
