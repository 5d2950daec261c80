import ./drawn { DrawnScope }
import ./samples { contract_of, item_of, scope_of, stamp_of, submitted }

test "a sponsor can't store waivers without end" {
  long: List<Item> = [item_of(scope_of("/drinks", first: 2000, last: 2200))]
  var deal = submitted("brewer", long)
  for season in 2000..2100 {
    _ = deal.waive(
      "rival",
      [scope_of("/", first: season, last: season)],
      [contract_of("rival", long)],
      stamp_of("rui"),
    )
  }

  expect deal.waive(
    "rival",
    long[0].scopes,
    [contract_of("rival", long)],
    stamp_of("rui"),
  ) fails :too_many_waivers
}

// Returns a scope for each of `categories`, with 49 exceptions of its own.
fn full_of_holes(categories: Int) -> List<Scope> {
  List.filled_by(categories, n => {
    scope_of("/c{n}", "/" + List.filled_by(49, k => " -/t{n}-{k}").join(""))
  })
}

test "a waiver can't divide the overlap too finely, and what one leaves can be waived" {
  all: List<Item> = [item_of(scope_of("/"))]
  contracts = [contract_of("rival", all)]
  var deal = submitted("brewer", all)
  expect deal.waive("rival", full_of_holes(50), contracts, stamp_of("rui")) fails :too_detailed
  expect deal.bid.waivers.is_empty()

  expect not deal.waive("rival", full_of_holes(49), contracts, stamp_of("rui")).is_empty()
  expect deal.waive("rival", all[0].scopes, contracts, stamp_of("rui")).is_empty()
}

fn asked_of_rival(items: [List<Scope>], held: [Scope]) -> List<Scope> {
  deal = submitted("brewer", items.map(scopes => Item { scopes, exclusive: true, price: 1 }))
  var effort = effort_for_request(spent: 0)
  request_to_show(
    deal.bid,
    "rival",
    [contract_of("rival", held.map(right => item_of(right)))],
    edit effort,
  )
}

test "deals with the same overlap ask for a waiver in the same words" (
  wanted: [DrawnScope; 3],
  edges: [DrawnScope; 2],
  rights: [DrawnScope; 2],
) {
  (whole, edge) = (wanted.map(drawn => drawn.scope()), edges.map(drawn => drawn.scope()))
  held = each(rights.map(drawn => drawn.scope()), [scope_of("/", first: 2025, last: 2030)])
  asked = asked_of_rival([whole], held)
  expect asked_of_rival([scope.without(whole, edge), scope.overlap(edge, whole)], held) == asked
  expect asked_of_rival([scope.overlap(held, whole.reversed())], held) == asked
}

// Returns a scope for each of 60 categories, territories and teams, with `/` for the other two.
fn crossing() -> List<Scope> {
  List
    .filled_by(60, n => "/p{n}")
    .flat_map(path => [scope_of(path), scope_of("/", path), scope_of("/", "/", path)])
}

test "an overlap that's too detailed can be waived whole, and that covers nothing more" {
  detailed = Item { scopes: crossing(), exclusive: true, price: 1 }
  contracts = [contract_of("rival", [detailed, item_of(scope_of("/", first: 2030, last: 2030))])]
  var deal = submitted("brewer", [item_of(scope_of("/"), exclusive: each(true, false))])
  expect deal.waive("rival", [scope_of("/p0")], contracts, stamp_of("rui")) fails :too_detailed

  offered: List<Scope> = each(crossing(), [scope_of("/", first: 1900, last: 2999)])
  expect deal.waive("rival", offered, contracts, stamp_of("rui")).is_empty()
  expect deal.next_step(contracts) == :lawyer
  expect deal.next_step([Contract { ..contracts[0], id: "a renewal" }]) == :waivers

  deal.revise(1, [item_of(scope_of("/", last: 2030))], contracts, Moment.epoch())
  var effort = Effort(10_000, max_bulk)
  expect request_to_show(deal.bid, "rival", contracts, edit effort) == contracts[0].items[1].scopes
}

test "a whole waiver for a shared deal doesn't cover a shared right, however detailed it is" {
  shared_right = item_of(scope_of("/banks", "/br", "/men"), exclusive: false)
  detailed = Item { scopes: crossing(), exclusive: true, price: 1 }
  contracts = [contract_of("rival", [detailed, shared_right])]
  var deal = submitted("brewer", [item_of(scope_of("/"), exclusive: false)])
  expect deal.waive("rival", [scope_of("/")], contracts, stamp_of("rui")).is_empty()
  expect deal.next_step(contracts) == :lawyer

  deal.revise(1, [item_of(scope_of("/"))], contracts, Moment.epoch())
  var effort = effort_for_request(spent: 0)
  expect request_to_show(deal.bid, "rival", contracts, edit effort) == shared_right.scopes
}

// The steps decide which overlaps are too detailed, so a change in them is a change of behavior.
test "writing out an overlap takes a fixed number of steps" {
  held = Item { scopes: crossing()[..30] + full_of_holes(3), exclusive: true, price: 1 }
  contracts = [contract_of("rival", [held])]
  wanted: List<Scope> = [scope_of("/ -/p1 -/c0/a", "/ -/p2 -/t1-1"), scope_of("/c0/a", last: 2028)]
  var deal = submitted("brewer", [Item { scopes: wanted, exclusive: true, price: 1 }])
  var first = effort_for_request(spent: 0), second = effort_for_request(spent: 0)
  _ = request_to_show(deal.bid, "rival", contracts, edit first)
  _ = deal.waive("rival", [scope_of("/c2"), scope_of("/p3", "/ -/p4")], contracts, stamp_of("rui"))
  _ = request_to_show(deal.bid, "rival", contracts, edit second)
  expect (first.spent, second.spent) == (5_077_528, 4_884_582)
}
