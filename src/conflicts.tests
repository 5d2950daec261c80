import ./samples { contract_of, item_of, scope_of, stamp_of }

fn brewer() -> Contract {
  contract_of("brewer", [item_of(scope_of("/drinks/beer -/drinks/beer/zero", "/br", last: 2028))])
}

fn drinks_bid(waivers: List<Waiver> = []) -> Bid {
  Bid { sponsor: "cola", items: [item_of(scope_of("/drinks"))], waivers }
}

fn waiver_of(sponsor: SponsorId, waived: Scope) -> Waiver {
  Waiver { sponsor, scopes: [waived], given: stamp_of(sponsor), contracts: ["with {sponsor}"] }
}

test "a conflict names the item, the contract and the exact overlap" {
  bid = Bid { sponsor: "cola", items: [item_of(scope_of("/banks")), item_of(scope_of("/drinks"))] }
  overlap = brewer().items[0].scopes
  expect bid.conflicts([contract_of("airline", [item_of(scope_of("/travel"))]), brewer()]) == [
    Conflict { item: 1, contract: "with brewer", sponsor: "brewer", overlap, unwaived: overlap },
  ]
}

test "rights can be shared only if neither is exclusive, or with oneself" {
  (is_held_exclusive, is_wanted_exclusive) = (each(false, true), each(false, true))
  held = contract_of("brewer", [item_of(scope_of("/drinks"), exclusive: is_held_exclusive)])
  items: List<Item> = [item_of(scope_of("/drinks"), exclusive: is_wanted_exclusive)]
  expect Bid { sponsor: "cola", items }.is_clear([held])
    == not (is_held_exclusive or is_wanted_exclusive)
  expect Bid { sponsor: "brewer", items }.is_clear([held])
}

test "the proposal keeps the other seasons, categories and territories, and the exception" {
  proposal = drinks_bid().proposal([brewer()])
  expect proposal.size == 1 and proposal[0].price == 1000
  expect proposal[0].scopes == [
    scope_of("/drinks", first: 2029),
    scope_of("/drinks -/drinks/beer", last: 2028),
    scope_of("/drinks/beer/zero", last: 2028),
    scope_of("/drinks/beer -/drinks/beer/zero", "/ -/br", last: 2028),
  ]
}

test "an item that's wholly taken is left out of the proposal" {
  expect drinks_bid().proposal([contract_of("rival", [item_of(scope_of("/"))])]).is_empty()
}

test "waivers add up, and count only for the sponsor that gave them" {
  first_year = waiver_of("brewer", scope_of("/", last: 2027))
  expect not drinks_bid([first_year]).is_clear([brewer()])
  expect drinks_bid([first_year]).conflicts([brewer()])[0].unwaived
    == [scope_of("/drinks/beer -/drinks/beer/zero", "/br", first: 2028, last: 2028)]
  expect drinks_bid([first_year, waiver_of("brewer", scope_of("/", first: 2028))])
    .is_clear([brewer()])
  expect not drinks_bid([waiver_of("airline", scope_of("/"))]).is_clear([brewer()])
}

test "a waiver that names no contracts counts for those that were signed by then" {
  waiver = Waiver { ..waiver_of("brewer", scope_of("/")), contracts: none }
  later = Contract { ..brewer(), id: "renewal", signed_at: waiver.given.at + 1ms }
  expect drinks_bid([waiver]).is_clear([brewer()]) and not drinks_bid([waiver]).is_clear([later])
}

test "two bids compete where either is exclusive, whatever has been waived" {
  (is_ours_exclusive, is_theirs_exclusive) = (each(false, true), each(false, true))
  (sponsor, category) = (each("brewer", "cola"), each("/drinks/beer", "/banks"))
  ours = Bid {
    ..drinks_bid([waiver_of("brewer", scope_of("/"))]),
    items: [item_of(scope_of("/cars")), item_of(scope_of("/drinks"), exclusive: is_ours_exclusive)],
  }

  theirs = item_of(scope_of(category), exclusive: is_theirs_exclusive)
  expect ours.competes_with(sponsor, [theirs])
    == ((is_ours_exclusive or is_theirs_exclusive) and sponsor == "brewer" and category != "/banks")
}
