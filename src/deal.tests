import ./drawn { DrawnScope }
import ./samples { approved, beer, contract_of, item_of, matchable, scope_of, stamp_of, submitted }
import ./sold

test "the lawyer approves, then the board, and then it's signed" {
  var deal = Deal("brewer", [beer()], stamp_of("sara"))
  expect deal.approve_as_lawyer(1, [], stamp_of("lia")) fails :waiting_for(:submission)
  deal.submit([])
  expect deal.approve_as_board(1, [], stamp_of("beto")) fails :waiting_for(:lawyer)
  deal.approve_as_lawyer(1, [], stamp_of("lia"))
  expect deal.sign([], stamp_of("sara")) fails :waiting_for(:board)
  deal.approve_as_board(1, [], stamp_of("beto"))
  deal.sign([], stamp_of("sara"))
  expect deal.stage == :signed
  expect deal.revise(1, [beer()], [], Moment.epoch()) fails :closed
  expect deal.withdraw(stamp_of("sara")) fails :closed
  expect deal.reject(1, stamp_of("beto")) fails :closed
}

test "new terms need new approvals, from people who have seen them" {
  var deal = approved(submitted("brewer", [beer()]))
  deal.revise(1, [item_of(scope_of("/drinks"))], [], Moment.epoch())
  expect deal.sign([], stamp_of("sara")) fails :waiting_for(:lawyer)
  expect deal.approve_as_lawyer(1, [], stamp_of("lia")) fails :stale_version
  expect deal.revise(1, [beer()], [], Moment.epoch()) fails :stale_version
  deal.approve_as_lawyer(2, [], stamp_of("lia"))
  expect deal.approve_as_board(1, [], stamp_of("beto")) fails :stale_version
}

test "a conflict stops an approval, and stops a signature even after the approvals" {
  rival = contract_of("rival", [beer()])
  var waiting = submitted("brewer", [beer()]), ready = approved(submitted("brewer", [beer()]))
  expect waiting.approve_as_lawyer(1, [rival], stamp_of("lia")) fails :waiting_for(:waivers)
  expect ready.sign([rival], stamp_of("sara")) fails :waiting_for(:waivers)
}

test "a sponsor can't store waivers without end" {
  long: List<Item> = [item_of(scope_of("/drinks", first: 2000, last: 2200))]
  var deal = submitted("brewer", long)
  for season in 2000..2100 {
    _ = deal.waive(
      "rival",
      [scope_of("/", first: season, last: season)],
      [contract_of("rival", long)],
      stamp_of("rui"),
    )
  }

  expect deal.waive(
    "rival",
    long[0].scopes,
    [contract_of("rival", long)],
    stamp_of("rui"),
  ) fails :too_many_waivers
}

// Returns a scope for each of `categories`, with 49 exceptions of its own.
fn full_of_holes(categories: Int) -> List<Scope> {
  List.filled_by(categories, n => {
    scope_of("/c{n}", "/" + List.filled_by(49, k => " -/t{n}-{k}").join(""))
  })
}

test "a waiver can't divide the overlap too finely, and what one leaves can be waived" {
  all: List<Item> = [item_of(scope_of("/"))]
  contracts = [contract_of("rival", all)]
  var deal = submitted("brewer", all)
  expect deal.waive("rival", full_of_holes(50), contracts, stamp_of("rui")) fails :too_detailed
  expect deal.bid.waivers.is_empty()

  expect not deal.waive("rival", full_of_holes(49), contracts, stamp_of("rui")).is_empty()
  expect deal.waive("rival", all[0].scopes, contracts, stamp_of("rui")).is_empty()
}

test "a turn can be answered until its deadline, and lapses only then" {
  rights = rounds.rights_in([contract_of("rival", [matchable(scope_of("/drinks"), 1)])])
  var deal = submitted("brewer", [beer()])
  deal.advance(rights, Moment.epoch(), "turn")
  deadline = Moment.epoch() + 240h
  deal.lapse(deadline - 1ms)
  expect deal.decline(Stamp { by: "rui", at: deadline }) fails :too_late
  deal.decline(Stamp { by: "rui", at: deadline - 1ms })
  expect deal.round.passes[0].by == "rui"
}

fn asked_of_rival(items: [List<Scope>], held: [Scope]) -> List<Scope> {
  deal = submitted("brewer", items.map(scopes => Item { scopes, exclusive: true, price: 1 }))
  var effort = Effort.unlimited()
  deal.waiver_needed(
    "rival",
    [contract_of("rival", held.map(right => item_of(right)))],
    edit effort,
  )
}

test "deals with the same overlap ask for a waiver in the same words" (
  wanted: [DrawnScope; 3],
  edges: [DrawnScope; 2],
  rights: [DrawnScope; 2],
) {
  (whole, edge) = (wanted.map(drawn => drawn.scope()), edges.map(drawn => drawn.scope()))
  held = each(rights.map(drawn => drawn.scope()), [scope_of("/", first: 2025, last: 2030)])
  asked = asked_of_rival([whole], held)
  expect asked_of_rival([scope.without(whole, edge), scope.overlap(edge, whole)], held) == asked
  expect asked_of_rival([scope.overlap(held, whole.reversed())], held) == asked
}

test "a contract that gives something up keeps its terms as signed, and its date" {
  var deal = approved(submitted("brewer", [beer()]))
  deal.sign([], stamp_of("sara"))
  whole = deal.contract("c")
  deal.give_up(Holding { scopes: [scope_of("/", first: 2029)], match_scopes: [] }, "first")
  deal.give_up(Holding { scopes: [scope_of("/", last: 2027)], match_scopes: [] }, "second")

  left = item_of(scope_of("/drinks/beer", first: 2028, last: 2028))
  expect deal.contract("c") == Contract { ..whole, items: [left] }
  expect deal.bid.items == [beer()] and deal.releases == ["first", "second"]
}

// Returns a scope for each of 60 categories, territories and teams, with `/` for the other two.
fn crossing() -> List<Scope> {
  List
    .filled_by(60, n => "/p{n}")
    .flat_map(path => [scope_of(path), scope_of("/", path), scope_of("/", "/", path)])
}

test "an overlap that's too detailed can be waived whole, and that covers nothing more" {
  detailed = Item { scopes: crossing(), exclusive: true, price: 1 }
  contracts = [contract_of("rival", [detailed, item_of(scope_of("/", first: 2030, last: 2030))])]
  var deal = submitted("brewer", [item_of(scope_of("/"), exclusive: each(true, false))])
  expect deal.waive("rival", [scope_of("/p0")], contracts, stamp_of("rui")) fails :too_detailed

  offered: List<Scope> = each(crossing(), [scope_of("/", first: 1900, last: 2999)])
  expect deal.waive("rival", offered, contracts, stamp_of("rui")).is_empty()
  expect deal.next_step(contracts) == :lawyer
  expect deal.next_step([Contract { ..contracts[0], id: "a renewal" }]) == :waivers

  deal.revise(1, [item_of(scope_of("/", last: 2030))], contracts, Moment.epoch())
  var effort = Effort(10_000)
  expect deal.waiver_needed("rival", contracts, edit effort) == contracts[0].items[1].scopes
}

test "a whole waiver for a shared deal doesn't cover a shared right, however detailed it is" {
  shared_right = item_of(scope_of("/banks", "/br", "/men"), exclusive: false)
  detailed = Item { scopes: crossing(), exclusive: true, price: 1 }
  contracts = [contract_of("rival", [detailed, shared_right])]
  var deal = submitted("brewer", [item_of(scope_of("/"), exclusive: false)])
  expect deal.waive("rival", [scope_of("/")], contracts, stamp_of("rui")).is_empty()
  expect deal.next_step(contracts) == :lawyer

  deal.revise(1, [item_of(scope_of("/"))], contracts, Moment.epoch())
  var effort = Effort.unlimited()
  expect deal.waiver_needed("rival", contracts, edit effort) == shared_right.scopes
}

test "a deal that an earlier version signed is shown by today's rights" {
  contracts = [contract_of("rival", [matchable(scope_of("/drinks"), 1)])]
  (rights, stamp) = (rounds.rights_in(contracts), stamp_of("someone"))
  var deal = submitted("brewer", [beer()])
  deal.advance(rights, stamp.at, "turn")
  deal.decline(stamp)
  deal.approve_as_lawyer(1, contracts, stamp)
  deal.approve_as_board(1, contracts, stamp)
  deal.sign(contracts, stamp)
  expect sold.offer_of(deal, "rival", [])?.items == [beer()]

  earlier = Deal { ..deal, onlookers: none }
  expect sold.offer_of(earlier, "rival", rights)?.items == [beer()]
  expect sold.offer_of(earlier, "rival", []) is none
}

// The steps decide which overlaps are too detailed, so a change in them is a change of behavior.
test "writing out an overlap takes a fixed number of steps" {
  held = Item { scopes: crossing()[..30] + full_of_holes(3), exclusive: true, price: 1 }
  contracts = [contract_of("rival", [held])]
  wanted: List<Scope> = [scope_of("/ -/p1 -/c0/a", "/ -/p2 -/t1-1"), scope_of("/c0/a", last: 2028)]
  var deal = submitted("brewer", [Item { scopes: wanted, exclusive: true, price: 1 }])
  var first = Effort(1_000_000_000), second = Effort(1_000_000_000)
  _ = deal.waiver_needed("rival", contracts, edit first)
  _ = deal.waive("rival", [scope_of("/c2"), scope_of("/p3", "/ -/p4")], contracts, stamp_of("rui"))
  _ = deal.waiver_needed("rival", contracts, edit second)
  expect (first.spent, second.spent) == (5_077_528, 4_884_582)
}
