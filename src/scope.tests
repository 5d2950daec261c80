import ./drawn { DrawnScope, is_at_or_below, nodes }
import ./samples { scope_of }

test "an overlap is narrowed in all four ways" {
  held = scope_of("/drinks -/drinks/water", "/br", "/men", 2025, 2028)
  wanted = scope_of("/", "/br/sp", "/ -/men/youth", 2028, 2030)
  expect overlap([held], [wanted])
    == [scope_of("/drinks -/drinks/water", "/br/sp", "/men -/men/youth", 2028, 2028)]
}

test "scopes that differ in any one way don't meet" {
  held = scope_of("/drinks -/drinks/water", "/br", "/men", 2025, 2028)
  apart = each(
    scope_of("/drinks/water"),
    scope_of("/drinks", territory: "/ar"),
    scope_of("/drinks", team: "/women"),
    scope_of("/drinks", first: 2029),
  )

  expect not meet([held], [apart]) and without([apart], [held]) == [apart]
}

test "several scopes can cover one together" {
  parts = [scope_of("/drinks -/drinks/beer"), scope_of("/drinks/beer", last: 2028)]
  expect not covers(parts, [scope_of("/drinks")])
  expect covers(parts + [scope_of("/", first: 2029)], [scope_of("/drinks")])
}

test "a category is more than its children" {
  expect not covers([scope_of("/drinks/beer"), scope_of("/drinks/water")], [scope_of("/drinks")])
}

fn nodes_of(branch: Branch) -> List<Node> {
  nodes.filter(node => {
    is_at_or_below(node, branch.within) and not branch.except.any(top => is_at_or_below(node, top))
  })
}

fn spots_of(scopes: [Scope]) -> Set<Text> {
  var spots = Set<Text>()
  for scope in scopes {
    for category in nodes_of(scope.category) {
      for territory in nodes_of(scope.territory) {
        for team in nodes_of(scope.team) {
          for season in scope.seasons.first..=scope.seasons.last {
            spots.add("{category} {territory} {team} {season}")
          }
        }
      }
    }
  }

  spots
}

test "the arithmetic agrees with listing every spot" (
  ours: [DrawnScope; 2],
  theirs: [DrawnScope; 3],
) {
  (left, right) = (ours.map(drawn => drawn.scope()), theirs.map(drawn => drawn.scope()))
  (left_spots, right_spots) = (spots_of(left), spots_of(right))
  expect spots_of(overlap(left, right)) == left_spots.intersection(right_spots)
  expect spots_of(without(left, right)) == left_spots.difference(right_spots)
  expect meet(left, right) == left_spots.has_any(right_spots)
  expect covers(right, left) == right_spots.has_all(left_spots)
}
