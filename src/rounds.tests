import ./samples { beer, contract_of, item_of, matchable, scope_of }
import ./terms { Priority }

fn right_of(sponsor: SponsorId, category: Str, priority: Priority, since: Duration = 0s) -> Right {
  terms = RightToMatch { scopes: [scope_of(category)], priority, days_to_answer: 10 }
  Right { sponsor, terms, since: Moment.epoch() + since, contract: "with {sponsor}" }
}

fn order(round: Round, bid: Bid, rights: [Right]) -> List<SponsorId> {
  round.queue(bid, rights).map(due => copy due.right.sponsor)
}

test "a contract's items give its rights to match" {
  contract = contract_of("brewer", [item_of(scope_of("/banks")), matchable(scope_of("/drinks"), 2)])
  expect rights_in([contract]) == [right_of("brewer", "/drinks", 2)]
}

test "sponsors are asked by priority, then by age, and only about what touches their right" {
  rights = [
    right_of("third", "/drinks", 2, since: 1h),
    right_of("bank", "/banks", 1),
    right_of("second", "/", 2),
    right_of("first", "/drinks/beer", 1, since: 2h),
  ]

  expect order(Round {}, Bid { sponsor: "new", items: [beer()] }, rights)
    == ["first", "second", "third"]
  expect order(Round {}, Bid { sponsor: "second", items: [beer()] }, rights) == ["first"]
}

test "a buyer's right that takes in only part of an item puts nobody out" {
  bid = Bid { sponsor: "brewer", items: [item_of(scope_of("/drinks"))] }
  expect order(Round {}, bid, [
    right_of("brewer", "/drinks/beer", 1),
    right_of("cola", "/drinks", 2),
  ]) == ["cola"]
}

test "a pass holds at that price or more, and for those terms alone" {
  round = Round { passes: [Pass { sponsor: "brewer", item: beer(), by: none, at: Moment.epoch() }] }
  rights = [right_of("brewer", "/drinks", 1)]
  expect order(round, Bid { sponsor: "new", items: [beer(each(1000, 1000.01))] }, rights).is_empty()

  other = each(beer(999.99), item_of(scope_of("/drinks")), Item { ..beer(), exclusive: false })
  expect order(round, Bid { sponsor: "new", items: [other] }, rights) == ["brewer"]
}

test "an item that's partly within a right has to be split before anyone is asked" {
  rights = [right_of("cola", "/drinks", 1), right_of("brewer", "/drinks/beer", 2)]
  bid = Bid { sponsor: "new", items: [item_of(scope_of("/drinks"))] }
  expect Round {}.next_turn(bid, rights, Moment.epoch(), "a") is none
  expect Round {}.splits(bid, rights) == [
    Split {
      item: 0,
      sponsor: "brewer",
      inside: beer().scopes,
      outside: [scope_of("/drinks -/drinks/beer")],
    },
  ]
}

test "an open turn keeps its id and deadline until its own terms change" {
  (rights, start) = ([right_of("brewer", "/drinks", 1)], Moment.epoch())
  bid = Bid { sponsor: "new", items: [beer(), item_of(scope_of("/banks"))] }
  round = Round { turn: Round {}.next_turn(bid, rights, start, "a") }
  expect round.turn == Turn { id: "a", sponsor: "brewer", items: [beer()], deadline: start + 240h }
  expect round.next_turn(Bid { ..bid, items: [beer()] }, rights, start + 1h, "b") == round.turn
  expect round.next_turn(Bid { ..bid, items: [beer(2000)] }, rights, start + 1h, "b")
    == Turn { id: "b", sponsor: "brewer", items: [beer(2000)], deadline: start + 241h }
}

fn Right.lasting(self, days: Days) -> Right {
  Right { ..self, terms: RightToMatch { ..@terms, days_to_answer: days } }
}

test "a turn lasts as long as its sponsor's longest right that takes in one of its items" {
  (start, first) = (Moment.epoch(), right_of("brewer", "/drinks", 1))
  items: List<Item> = [beer(), item_of(scope_of("/drinks/water")), item_of(scope_of("/banks"))]
  bid = Bid { sponsor: "new", items }
  for (other, days) in [
    (right_of("brewer", "/drinks/water", 3).lasting(30), 30),
    (right_of("brewer", "/drinks/water", 3).lasting(2), 10),
    (right_of("brewer", "/banks", 3).lasting(30), 10),  // That item is for a later turn.
    (right_of("cola", "/drinks", 3).lasting(30), 10),
  ] {
    turn = Round {}.next_turn(bid, each([first, other], [other, first]), start, "a")
    expect turn?.items == some(copy items[..2]) and turn?.deadline == start + 24h * days
  }
}

test "a longer right that takes in only part of an item gives no more time" {
  // The buyer's own right is ahead of the partial one, which so needs no split.
  rights = [
    right_of("brewer", "/drinks", 1),
    right_of("new", "/drinks", 2),
    right_of("brewer", "/drinks/beer", 3).lasting(30),
  ]

  bid = Bid { sponsor: "new", items: [item_of(scope_of("/drinks"))] }
  expect Round {}.next_turn(bid, rights, Moment.epoch(), "a")?.deadline == Moment.epoch() + 240h
}
