// What a sponsor's rights reach, and the exact overlap and difference of two such reaches.
import json { Json }
import ./effort { Meter, Unlimited }
import ./tree { Branch, Node }

// A Brazilian season is a calendar year.
pub type Season = Int where 1900 <= it <= 2999

pub data Seasons { first: Season, last: Season } where first <= last, "can't end before they begin"

// Every combination of these categories, territories, teams and seasons.
pub data Scope { category: Branch, territory: Branch, team: Branch, seasons: Seasons }
pub Scope is Json

// One such combination. Claims use it to say what scopes mean.
pub data Spot { category: Node, territory: Node, team: Node, season: Season }

pub spec fn Seasons.has(self, season: Int) -> Bool { @first <= season <= @last }

pub spec fn Scope.has(self, spot: Spot) -> Bool {
  @category.has(spot.category)
    and @territory.has(spot.territory)
    and @team.has(spot.team)
    and @seasons.has(spot.season)
}

pub spec fn reaches(scopes: [Scope], spot: Spot) -> Bool {
  any scope in scopes { scope.has(spot) }
}

// Returns everything, in this season and all later ones.
pub fn all_from(first: Season) -> List<Scope> {
  claim every spot: Spot { reaches(result, spot) == (spot.season >= first) }

  all = Branch { within: tree.root }
  [Scope { category: all, territory: all, team: all, seasons: Seasons { first, last: 2999 } }]
}

// How much it takes to write these down: one for each scope, and one for each exception.
pub fn length(scopes: [Scope]) -> Int {
  claim result >= 0

  scopes.sum(it => 1 + it.exception_count())
}

// Returns what both `left` and `right` reach.
pub fn overlap(left: [Scope], right: [Scope]) -> List<Scope> {
  claim every spot: Spot {
    reaches(result, spot) == (reaches(left, spot) and reaches(right, spot))
  }

  var meter = Unlimited {}
  metered_overlap(left, right, edit meter)
}

// Returns what `scopes` reach and `cuts` don't.
pub fn without(scopes: [Scope], cuts: [Scope]) -> List<Scope> {
  claim every spot: Spot {
    reaches(result, spot) == (reaches(scopes, spot) and not reaches(cuts, spot))
  }

  var meter = Unlimited {}
  metered_without(not_inside_one(scopes, cuts), cuts, edit meter)
}

// Drops each scope that lies in a single cut, before the other cuts can break it into countless
// pieces. The two lists are often in the same order, so each search starts at the last hit.
fn not_inside_one(scopes: [Scope], cuts: [Scope]) -> List<Scope> {
  claim every spot: Spot {
    if reaches(result, spot) or not reaches(cuts, spot) {
      reaches(result, spot) == reaches(scopes, spot)
    }
  }

  var kept = List<Scope>(), last_hit = 0
  for scope in scopes {
    if cuts[last_hit..].find_where(cut => cut.contains(scope)) is some(skipped) {
      last_hit += skipped
    } else if not cuts[..last_hit].any(cut => cut.contains(scope)) {
      kept.push(scope)
    }
  }

  kept
}

// Whether there's anything that both reach.
pub fn meet(left: [Scope], right: [Scope]) -> Bool {
  claim result == any spot: Spot { reaches(left, spot) and reaches(right, spot) }

  left.any(one => right.any(other => one.meets(other)))
}

// Whether there's anything that both reach and `cuts` don't. It never holds their whole overlap.
pub fn meet_outside(left: [Scope], right: [Scope], cuts: [Scope]) -> Bool {
  claim result == any spot: Spot {
    reaches(left, spot) and reaches(right, spot) and not reaches(cuts, spot)
  }

  ones = not_inside_one(meeting(left, right), cuts)
  others = not_inside_one(meeting(right, ones), cuts)
  ones.any(one => not covers(cuts, overlap([one], others)))
}

// Returns those of `scopes` that meet any of `others`, whole.
pub fn meeting(scopes: [Scope], others: [Scope]) -> List<Scope> {
  claim every spot: Spot {
    if reaches(result, spot) or reaches(others, spot) {
      reaches(result, spot) == reaches(scopes, spot)
    }
  }

  scopes.filter(scope => others.any(other => scope.meets(other)))
}

// Whether `outer` reaches all that `inner` does.
pub fn covers(outer: [Scope], inner: [Scope]) -> Bool {
  claim result == every spot: Spot {
    if reaches(inner, spot) { reaches(outer, spot) }
  }

  is_nothing(without(inner, outer))
}

pub fn is_nothing(scopes: [Scope]) -> Bool {
  claim result == every spot: Spot { not reaches(scopes, spot) }

  prove if scopes.first() is some(first) { reaches(scopes, first.corner()) }
  scopes.is_empty()
}

// ## The arithmetic itself
// What these spend decides which overlaps are too detailed, so a user would notice a change.

// How much memory these take, counting one for an exception.
pub fn bulk(scopes: [Scope]) -> Int { scopes.sum(it => it.bulk()) }

// Returns what both `left` and `right` reach and `cuts` don't.
pub fn overlap_outside(
  left: [Scope],
  right: [Scope],
  cuts: [Scope],
  edit meter: any Meter,
) -> List<Scope> {
  claim if succeeds {
    every spot: Spot {
      reaches(result, spot)
        == (reaches(left, spot) and reaches(right, spot) and not reaches(cuts, spot))
    }
  }

  (ones, others) = (meeting(left, right), meeting(right, left))
  meter.spend(steps_to_compare * (ones.size + others.size) * cuts.size)
  both = metered_overlap(not_inside_one(ones, cuts), not_inside_one(others, cuts), edit meter)
  metered_without(both, cuts, edit meter)
}

pub fn metered_overlap<M: Meter>(left: [Scope], right: [Scope], edit meter: M) -> List<Scope> {
  claim if succeeds {
    every spot: Spot {
      reaches(result, spot) == (reaches(left, spot) and reaches(right, spot))
    }
  }

  var both = List<Scope>(), bulk_so_far = 0
  for done, one in left {
    invariant every spot: Spot {
      reaches(both, spot) == (reaches(left[..done], spot) and reaches(right, spot))
    }

    for tried, other in right {
      invariant every spot: Spot {
        reaches(both, spot)
          == ((reaches(left[..done], spot) and reaches(right, spot))
            or (one.has(spot) and reaches(right[..tried], spot)))
      }

      // With nothing to pay first, it's quicker just to try for the overlap.
      if M.is_limited and not one.metered_meets(other, edit meter) { continue }
      piece = one.overlap(other) else continue
      bulk_so_far += piece.bulk()
      meter.check_bulk(bulk_so_far)
      both.push(piece)
    }
  }

  both
}

// This leaves `not_inside_one` to its callers, since only they know if it's worth its steps.
// `overlap_outside` does it earlier, on far shorter lists, and canonical.stet has just one scope.
pub fn metered_without(
  take scopes: List<Scope>,
  cuts: [Scope],
  edit meter: any Meter,
) -> List<Scope> {
  claim if succeeds {
    every spot: Spot {
      reaches(result, spot) == (reaches(old scopes, spot) and not reaches(cuts, spot))
    }
  }

  for cut in cuts {
    if scopes.is_empty() { break }
    scopes = without_cut(scopes, cut, edit meter)
  }

  scopes
}

// Most scopes miss a given cut, so those are moved and not copied.
fn without_cut(take scopes: List<Scope>, cut: Scope, edit meter: any Meter) -> List<Scope> {
  claim if succeeds {
    every spot: Spot {
      reaches(result, spot) == (reaches(old scopes, spot) and not cut.has(spot))
    }
  }

  var left = List<Scope>(), bulk_so_far = 0
  left.reserve(scopes.size)
  for scope in take scopes {
    if scope.metered_meets(cut, edit meter) {
      parts = scope.without(cut)
      bulk_so_far += bulk(parts)
      left.append(parts)
    } else {
      bulk_so_far += scope.bulk()
      left.push(scope)
    }

    meter.check_bulk(bulk_so_far)
  }

  left
}

// These were fitted to timings of overlaps in many shapes.
const steps_to_compare = 4
const exceptions_per_step = 3  // Most comparisons end before they reach the exceptions.
const steps_to_build = 100
const steps_to_copy_exception = 4

// If they meet, this also pays for finding their overlap or their difference.
fn Scope.metered_meets<M: Meter>(self, other: Scope, edit meter: M) -> Bool {
  claim if succeeds { result == @meets(other) }

  if not M.is_limited { return @meets(other) }
  exceptions = @exception_count() + other.exception_count()
  meter.spend(steps_to_compare + exceptions / exceptions_per_step)
  if not @meets(other) { return false }
  meter.spend(
    steps_to_build
      + steps_to_copy_exception * exceptions
      + @category.comparisons(other.category)
      + @territory.comparisons(other.territory)
      + @team.comparisons(other.team)
  )

  true
}

// ## One scope

fn Scope.exception_count(self) -> Int {
  @category.except.size + @territory.except.size + @team.except.size
}

// A scope's own fields and its three paths take about as much memory as five exceptions.
const bulk_of_scope = 5

fn Scope.bulk(self) -> Int { bulk_of_scope + @exception_count() }

// No scope is empty, since it has this spot.
spec fn Scope.corner(self) -> Spot {
  claim @has(result)

  Spot {
    category: @category.within,
    territory: @territory.within,
    team: @team.within,
    season: @seasons.first,
  }
}

fn Scope.meets(self, other: Scope) -> Bool {
  claim result == any spot: Spot { @has(spot) and other.has(spot) }

  spec corner = Spot {
    category: @category.lower_top(other.category),
    territory: @territory.lower_top(other.territory),
    team: @team.lower_top(other.team),
    season: max(@seasons.first, other.seasons.first),
  }

  claim result == (@has(corner) and other.has(corner))

  @seasons.overlap(other.seasons) is not none
    and @territory.meets(other.territory)
    and @team.meets(other.team)
    and @category.meets(other.category)
}

fn Scope.contains(self, other: Scope) -> Bool {
  claim every spot: Spot {
    if result and other.has(spot) { @has(spot) }
  }

  @seasons.first <= other.seasons.first
    and other.seasons.last <= @seasons.last
    and @category.contains(other.category)
    and @territory.contains(other.territory)
    and @team.contains(other.team)
}

fn Scope.overlap(self, other: Scope) -> Scope? {
  claim every spot: Spot {
    (result is some(both) and both.has(spot)) == (@has(spot) and other.has(spot))
  }

  Scope {
    seasons: try @seasons.overlap(other.seasons),
    category: try @category.overlap(other.category),
    territory: try @territory.overlap(other.territory),
    team: try @team.overlap(other.team),
  }
}

// Takes off the other seasons first, then the other categories, territories and teams, so that no
// two parts overlap.
fn Scope.without(self, cut: Scope) -> List<Scope> {
  claim every spot: Spot { reaches(result, spot) == (@has(spot) and not cut.has(spot)) }

  both = @overlap(cut) else return [self]
  in_seasons = Scope { ..self, seasons: both.seasons }
  in_category = Scope { ..in_seasons, category: both.category }
  in_territory = Scope { ..in_category, territory: both.territory }
  other_seasons = @seasons.without(cut.seasons).map(seasons => Scope { ..self, seasons })
  other_categories =
    @category.without(cut.category).map(category => Scope { ..in_seasons, category })
  other_territories =
    @territory.without(cut.territory).map(territory => Scope { ..in_category, territory })
  other_teams = @team.without(cut.team).map(team => Scope { ..in_territory, team })
  prove every spot: Spot {
    reaches(other_seasons, spot) == (@has(spot) and not cut.seasons.has(spot.season))
  }

  prove every spot: Spot {
    reaches(other_categories, spot)
      == (in_seasons.has(spot) and not cut.category.has(spot.category))
  }

  prove every spot: Spot {
    reaches(other_territories, spot)
      == (in_category.has(spot) and not cut.territory.has(spot.territory))
  }

  prove every spot: Spot {
    reaches(other_teams, spot) == (in_territory.has(spot) and not cut.team.has(spot.team))
  }

  other_seasons + other_categories + other_territories + other_teams
}

fn Seasons.overlap(self, other: Seasons) -> Seasons? {
  (first, last) = (max(@first, other.first), min(@last, other.last))
  if first <= last { Seasons { first, last } } else { none }
}

fn Seasons.without(self, cut: Seasons) -> List<Seasons> {
  claim every season: Season {
    (any part in result { part.has(season) }) == (@has(season) and not cut.has(season))
  }

  var parts = List<Seasons>()
  if @first < cut.first {
    parts.push(Seasons { first: @first, last: min(@last, cut.first - 1) })
  }

  if cut.last < @last {
    parts.push(Seasons { first: max(@first, cut.last + 1), last: @last })
  }

  parts
}
