import ./samples { item_of, matchable, scope_of }

fn matchable_drinks() -> Item {
  Item { ..matchable(scope_of("/drinks"), 2, days: 30), scopes: [scope_of("/drinks")] }
}

test "an item's own scopes and its right to match are cut independently" {
  (all, water, rest) =
    (scope_of("/drinks"), scope_of("/drinks/water"), scope_of("/drinks -/drinks/water"))
  for (cut, left) in [
    (
      Holding { scopes: [water], match_scopes: [] },
      Holding { scopes: [rest], match_scopes: [all] },
    ),
    (
      Holding { scopes: [], match_scopes: [water] },
      Holding { scopes: [all], match_scopes: [rest] },
    ),
    (Holding { scopes: [all], match_scopes: [] }, Holding { scopes: [], match_scopes: [all] }),
  ] {
    expect without([matchable_drinks()], cut).map(item => of_item(item)) == [left]
  }
}

test "an item that a cut misses stays as it was written" {
  (banks, all) = (item_of(scope_of("/banks")), scope_of("/drinks"))
  expect without([matchable_drinks(), banks], Holding { scopes: [all], match_scopes: [all] })[1]
    == banks
}

test "a right that several items grant is held once" {
  banks = Item { ..matchable_drinks(), scopes: [scope_of("/banks")] }
  expect of_all([matchable_drinks(), banks]) == Holding {
    scopes: matchable_drinks().scopes + banks.scopes,
    match_scopes: [scope_of("/drinks")],
  }
}
