import ./drawn { DrawnScope }
import ./samples { item_of, matchable, scope_of }

fn priced(category: Str, price: Price) -> Item { item_of(scope_of(category), price) }

test "a division keeps each item's reach, terms and price" {
  (beer, rest, banks) =
    (priced("/drinks/beer", 600), priced("/drinks -/drinks/beer", 400), priced("/banks", 50))
  wholes = [priced("/drinks", 1000), banks]
  expect divides(each([beer, rest, banks], [rest, banks, beer]), wholes)

  right_to_match = matchable(scope_of("/"), 1).right_to_match
  wrong: List<List<Item>> = [
    [beer, Item { ..rest, price: 400.01 }, banks],
    [beer, Item { ..rest, price: 399.99 }, banks],
    [beer, Item { ..rest, price: 350 }, Item { ..banks, price: 100 }],
    [beer, Item { ..rest, exclusive: false }, banks],
    [beer, Item { ..rest, right_to_match }, banks],
    [beer, priced("/drinks/water", 400), banks],
    [beer, item_of(scope_of("/drinks -/drinks/beer", last: 2030), 400), banks],
    [beer, rest],
    [beer, rest, banks, priced("/cars", 0)],
    [beer, Item { ..rest, scopes: rest.scopes + banks.scopes, price: 450 }],
  ]

  for parts in wrong { expect not divides(parts, wholes) }
}

test "an item that's free can't be dropped, nor a right to match left off a part" {
  expect not divides([priced("/drinks", 5)], [priced("/drinks", 5), priced("/banks", 0)])

  right_to_match = matchable(scope_of("/"), 1).right_to_match
  whole = Item { ..priced("/drinks", 2), right_to_match }
  (beer, rest) =
    (Item { ..priced("/drinks/beer", 1), right_to_match }, priced("/drinks -/drinks/beer", 1))
  expect divides([beer, Item { ..rest, right_to_match }], [whole])
  expect not divides([beer, rest], [whole])
}

test "a cut along any edge is a division, and neither side is one alone" (
  wanted: [DrawnScope; 3],
  edges: [DrawnScope; 2],
) {
  (scopes, edge) = (wanted.map(drawn => drawn.scope()), edges.map(drawn => drawn.scope()))
  whole = Item { scopes, exclusive: true, price: 2 }
  sides = [scope.overlap(scopes, edge), scope.without(scopes, edge)]
  if sides.any(side => side.is_empty()) { return }
  expect divides(sides.map(side => Item { ..whole, scopes: side, price: 1 }), [whole])
  for side in sides {
    expect not divides([Item { ..whole, scopes: side }], [whole])
  }
}
