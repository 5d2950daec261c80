import ./samples { contract_of, item_of, matchable, scope_of }

test "an item outranks a right only where they overlap, and only with a lower number" {
  (beer, water) = (scope_of("/drinks/beer"), scope_of("/drinks/water", last: 2031))
  contracts = [
    contract_of("brewer", [matchable(beer, 3), matchable(water, 4), matchable(scope_of("/"), 2)]),
    contract_of("bank", [matchable(scope_of("/banks"), 9), item_of(scope_of("/drinks"))]),
    contract_of("ahead", [matchable(beer, 1)]),
    contract_of("buyer", [matchable(beer, 9)]),
  ]

  bid = Bid { sponsor: "buyer", items: [item_of(scope_of("/")), matchable(scope_of("/drinks"), 2)] }
  both: List<Scope> = [beer, scope_of("/drinks/water")]
  expect outranked(bid, contracts)
    == [Outranked { item: 1, contract: "with brewer", sponsor: "brewer", overlap: both }]
  expect contracts.map(contract => outranks(bid, contract)) == [true, false, false, false]
}

test "a right that several items of a contract grant is listed once" {
  beer = scope_of("/drinks/beer")
  divided = contract_of("brewer", [matchable(beer, 2), Item { ..matchable(beer, 2), price: 1 }])
  bid = Bid { sponsor: "buyer", items: [matchable(scope_of("/"), 1)] }
  expect outranked(bid, [divided]).map(entry => copy entry.overlap) == [[beer]]
}
