import ./samples { approved, beer, contract_of, item_of, matchable, scope_of, stamp_of, submitted }

test "the lawyer approves, then the board, and then it's signed" {
  var deal = Deal("brewer", [beer()], stamp_of("sara"))
  expect deal.approve_as_lawyer(1, [], stamp_of("lia")) fails :waiting_for(:submission)
  deal.submit([])
  expect deal.approve_as_board(1, [], stamp_of("beto")) fails :waiting_for(:lawyer)
  deal.approve_as_lawyer(1, [], stamp_of("lia"))
  expect deal.sign([], stamp_of("sara")) fails :waiting_for(:board)
  deal.approve_as_board(1, [], stamp_of("beto"))
  deal.sign([], stamp_of("sara"))
  expect deal.stage == :signed
  expect deal.revise(1, [beer()], [], Moment.epoch()) fails :closed
  expect deal.withdraw(stamp_of("sara")) fails :closed
  expect deal.reject(1, stamp_of("beto")) fails :closed
}

test "new terms need new approvals, from people who have seen them" {
  var deal = approved(submitted("brewer", [beer()]))
  deal.revise(1, [item_of(scope_of("/drinks"))], [], Moment.epoch())
  expect deal.sign([], stamp_of("sara")) fails :waiting_for(:lawyer)
  expect deal.approve_as_lawyer(1, [], stamp_of("lia")) fails :stale_version
  expect deal.revise(1, [beer()], [], Moment.epoch()) fails :stale_version
  deal.approve_as_lawyer(2, [], stamp_of("lia"))
  expect deal.approve_as_board(1, [], stamp_of("beto")) fails :stale_version
}

test "a conflict stops an approval, and stops a signature even after the approvals" {
  rival = contract_of("rival", [beer()])
  var waiting = submitted("brewer", [beer()]), ready = approved(submitted("brewer", [beer()]))
  expect waiting.approve_as_lawyer(1, [rival], stamp_of("lia")) fails :waiting_for(:waivers)
  expect ready.sign([rival], stamp_of("sara")) fails :waiting_for(:waivers)
}

test "a turn can be answered until its deadline, and lapses only then" {
  rights = rounds.rights_in([contract_of("rival", [matchable(scope_of("/drinks"), 1)])])
  var deal = submitted("brewer", [beer()])
  deal.advance(rights, Moment.epoch(), "turn")
  deadline = Moment.epoch() + 240h
  deal.lapse(deadline - 1ms)
  expect deal.decline(Stamp { by: "rui", at: deadline }) fails :too_late
  deal.decline(Stamp { by: "rui", at: deadline - 1ms })
  expect deal.round.passes[0].by == "rui"
}

test "a contract that gives something up keeps its terms as signed, and its date" {
  var deal = approved(submitted("brewer", [beer()]))
  deal.sign([], stamp_of("sara"))
  whole = deal.contract("c")
  deal.give_up(Holding { scopes: [scope_of("/", first: 2029)], match_scopes: [] }, "first")
  deal.give_up(Holding { scopes: [scope_of("/", last: 2027)], match_scopes: [] }, "second")

  left = item_of(scope_of("/drinks/beer", first: 2028, last: 2028))
  expect deal.contract("c") == Contract { ..whole, items: [left] }
  expect deal.bid.items == [beer()] and deal.releases == ["first", "second"]
}

test "a deal that an earlier version signed is shown by today's rights" {
  contracts = [contract_of("rival", [matchable(scope_of("/drinks"), 1)])]
  (rights, stamp) = (rounds.rights_in(contracts), stamp_of("someone"))
  var deal = submitted("brewer", [beer()])
  deal.advance(rights, stamp.at, "turn")
  deal.decline(stamp)
  deal.approve_as_lawyer(1, contracts, stamp)
  deal.approve_as_board(1, contracts, stamp)
  deal.sign(contracts, stamp)
  expect sold.offer_of(deal, "rival", [])?.items == [beer()]

  earlier = Deal { ..deal, onlookers: none }
  expect sold.offer_of(earlier, "rival", rights)?.items == [beer()]
  expect sold.offer_of(earlier, "rival", []) is none
}
