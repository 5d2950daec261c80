// The routes never break the book's rules, so these tests break each one on purpose.
import time
import server/saved_state
import ./samples { approved, beer, contract_of, item_of, matchable, scope_of, stamp_of, submitted }
import ./names { SponsorId }
import ./state { Role }
import ./terms { Price }

fn beer_deal(sponsor: SponsorId) -> Deal { submitted(sponsor, [beer()]) }

// Signs it without looking at any contracts, as a faulty route might.
fn signed(take deal: Deal) -> Deal {
  deal.sign([], stamp_of("sara"))
  deal
}

fn book_of(deals: [Deal]) -> Book {
  var book = Book()
  for id, deal in deals { book.deals.insert("{id}", deal) }
  book
}

// Returns the first rule that the change from `before` to `after` breaks.
fn broken_rule(author: Person?, before: Book, after: Book, now: Duration = 0s) -> Text? {
  var tx = saved_state.fake_tx("someone", Moment.epoch() + now)
  after.guard_rules(before, author, edit tx)
  tx.broken_rule.map(rule => "{rule}")
}

fn is_allowed(role: Role, before: [Deal], after: [Deal]) -> Bool {
  broken_rule(Person { name: "someone", role }, book_of(before), book_of(after)) is none
}

fn speaker_for(sponsor: SponsorId) -> Person { Person { name: "someone", role: :sponsor, sponsor } }

test "no deal is removed, and a closed one keeps its terms" {
  expect not is_allowed(:sales, [beer_deal("brewer")], [])
  expect not is_allowed(:sales, [signed(approved(beer_deal("brewer")))], [beer_deal("brewer")])
}

test "a deal isn't signed over a contract, or in place of the one that was approved" {
  (ours, theirs) = (approved(beer_deal("brewer")), approved(beer_deal("rival")))
  expect is_allowed(:sales, [ours, theirs], [signed(ours), theirs])
  expect not is_allowed(:sales, [ours, signed(theirs)], [signed(ours), signed(theirs)])
  expect not is_allowed(:sales, [ours], [signed(theirs)])
}

test "two deals for the same right aren't signed in one change" {
  (ours, theirs) = (approved(beer_deal("brewer")), approved(beer_deal("rival")))
  expect broken_rule(none, book_of([ours, theirs]), book_of([signed(ours), signed(theirs)]))
    == "deals are signed one at a time"
}

fn recorded(category: Str) -> Deal {
  items = [item_of(scope_of(category))]
  Deal.on_paper("brewer", items, time.date(Moment.epoch()), stamp_of("lia"))
}

test "only the lawyer records a contract, and no other terms can be slipped into it" {
  role = each(Role.sales, Role.lawyer, Role.board)
  expect is_allowed(role, [], [recorded("/drinks/beer")]) == (role == :lawyer)
  for was in [beer_deal("brewer"), recorded("/banks")] {
    expect broken_rule(
      Person { name: "someone", role },
      book_of([was]),
      book_of([recorded("/drinks/beer")]),
    ) == "only the lawyer records a contract, and it stays so"
  }
}

test "only the lawyer or the board drops a record" {
  role = each(Role.sales, Role.lawyer, Role.board)
  var rejected = recorded("/banks")
  rejected.reject(1, stamp_of("someone"))
  expect is_allowed(role, [recorded("/banks")], [rejected]) == (role != :sales)
}

test "a deal isn't signed over another sponsor's contract that's on record" {
  (sponsor, category) = (each("brewer", "rival"), each("/drinks", "/banks"))
  ready = approved(beer_deal(sponsor))
  expect is_allowed(:sales, [recorded(category), ready], [recorded(category), signed(ready)])
    == (sponsor == "brewer" or category == "/banks")
}

test "approvals don't carry over to another buyer or to other terms" {
  var wider = Deal("brewer", [item_of(scope_of("/drinks"))], stamp_of("sara"))
  wider.submit([])
  for swapped in [approved(beer_deal("rival")), approved(wider)] {
    expect broken_rule(none, book_of([approved(beer_deal("brewer"))]), book_of([swapped]))
      == "a deal keeps its buyer, and new terms need approval"
  }
}

test "only the lawyer and the board give their approvals" {
  role = each(Role.sales, Role.lawyer, Role.board)
  var half_approved = beer_deal("brewer")
  half_approved.approve_as_lawyer(1, [], stamp_of("lia"))
  expect is_allowed(role, [beer_deal("brewer")], [half_approved]) == (role == :lawyer)
  expect is_allowed(role, [half_approved], [approved(beer_deal("brewer"))]) == (role == :board)
}

test "only a sponsor's own people waive its rights" {
  var waived = beer_deal("brewer")
  _ = waived.waive(
    "rival",
    [scope_of("/")],
    [contract_of("rival", waived.bid.items)],
    stamp_of("rui"),
  )
  expect not is_allowed(:lawyer, [beer_deal("brewer")], [waived])

  author = Person { name: "rui", role: :sponsor, sponsor: each("rival", "brewer") }
  expect (broken_rule(author, book_of([beer_deal("brewer")]), book_of([waived])) is none)
    == (author.sponsor == "rival")
}

test "a sponsor passes only by its own answer, or by its deadline" {
  var asked = beer_deal("brewer")
  asked.advance(
    rounds.rights_in([contract_of("rival", [matchable(scope_of("/"), 1)])]),
    Moment.epoch(),
    "turn",
  )
  var declined = copy asked
  declined.decline(stamp_of("sara"))
  expect not is_allowed(:sales, [asked], [declined])
}

// "first" and then "second" may match drinks.
fn advanced(take deal: Deal) -> Deal {
  contracts = [
    contract_of("first", [matchable(scope_of("/drinks"), 1)]),
    contract_of("second", [matchable(scope_of("/drinks"), 2)]),
  ]

  deal.advance(rounds.rights_in(contracts), Moment.epoch(), "turn")
  deal
}

// Returns a deal for beer and banks, in which "first" has declined and it's the turn of "second".
fn declined(beer_price: Price = 1000, banks_price: Price = 1000) -> Deal {
  items = [item_of(scope_of("/drinks/beer"), beer_price), item_of(scope_of("/banks"), banks_price)]
  var deal = Deal("brewer", items, stamp_of("sara"))
  deal.submit([])
  declined_by_first(deal)
}

fn declined_by_first(take deal: Deal) -> Deal {
  deal = advanced(deal)
  deal.decline(stamp_of("rui"))
  advanced(deal)
}

test "a new deal has passes only if it's a match, and then only those that were given" {
  var left = declined(), other = declined(beer_price: 1)
  (matched, cheap) =
    (left.take_by_match("0", "1", stamp_of("rui")), other.take_by_match("0", "1", stamp_of("rui")))
  expect broken_rule(speaker_for("second"), book_of([declined()]), book_of([left, matched])) is none

  rule = "a sponsor passes only by its own answer, or by its deadline"
  expect broken_rule(speaker_for("first"), book_of([declined()]), book_of([left, matched])) == rule
  expect broken_rule(speaker_for("second"), book_of([declined()]), book_of([declined(), matched]))
    == rule
  expect broken_rule(speaker_for("second"), book_of([declined()]), book_of([left, cheap])) == rule
  expect broken_rule(speaker_for("second"), book_of([]), book_of([matched])) == rule
}

test "a turn that has run out doesn't outlast a lower price" {
  was = advanced(beer_deal("brewer"))
  var cheaper = copy was
  cheaper.revise(1, [item_of(scope_of("/drinks/beer"), 999)], [], Moment.epoch())
  expect broken_rule(none, book_of([was]), book_of([cheaper]), 240h - 1ms) is none
  expect broken_rule(none, book_of([was]), book_of([cheaper]), 240h)
    == "no pass outlasts a lower price"
}

test "no pass outlasts a lower price, even for another item" {
  var dearer = declined(), cheaper = declined()
  dearer.revise(1, declined(banks_price: 1000.01).bid.items, [], Moment.epoch())
  expect not dearer.round.passes.is_empty() and is_allowed(:sales, [declined()], [dearer])

  cheaper.revise(1, declined(banks_price: 999.99).bid.items, [], Moment.epoch())
  expect is_allowed(:sales, [declined()], [cheaper])
  expect broken_rule(none, book_of([declined()]), book_of([declined_by_first(cheaper)]))
    == "no pass outlasts a lower price"
}

test "a deal remembers each pass that's cancelled" {
  var cheaper = declined()
  cheaper.revise(1, declined(beer_price: 1).bid.items, [], Moment.epoch())
  var forgetful = Deal("brewer", cheaper.bid.items, stamp_of("sara"))
  forgetful.submit([])
  for version in 1..3 {
    forgetful.revise(version, cheaper.bid.items, [], Moment.epoch())
  }

  for was in [declined(), cheaper] {
    expect broken_rule(none, book_of([was]), book_of([forgetful]))
      == "a deal remembers each pass that's cancelled"
  }
}

// Returns what's left of a deal for beer, and the deal that "first" made by matching it.
fn after_match(source_id: Str = "0") -> (Deal, Deal) {
  var source = advanced(beer_deal("brewer"))
  matched = source.take_by_match(source_id, "1", stamp_of("rui"))
  (source, matched)
}

test "a match, and nothing else, names its source for good" {
  (asked, (left, matched)) = (advanced(beer_deal("brewer")), after_match())
  expect broken_rule(speaker_for("first"), book_of([asked]), book_of([left, matched])) is none

  rule = "a match, and nothing else, names its source for good"
  for wrong in [beer_deal("first"), after_match(source_id: "7").1] {
    expect broken_rule(speaker_for("first"), book_of([asked]), book_of([left, wrong])) == rule
  }

  expect broken_rule(none, book_of([asked]), book_of([left, matched])) == rule
  expect broken_rule(none, book_of([matched]), book_of([beer_deal("first")])) == rule
}

test "a match keeps its terms, unless the sponsor whose turn it is takes them" {
  (rule, matched) = ("a match keeps its terms", after_match().1)
  var asked = copy matched
  ahead = contract_of("ahead", [matchable(scope_of("/"), 1)])
  asked.advance(rounds.rights_in([ahead]), Moment.epoch(), "turn")
  var taken = copy asked
  _ = taken.take_by_match("0", "1", stamp_of("ana"))

  expect broken_rule(speaker_for("ahead"), book_of([asked]), book_of([taken])) is none
  expect broken_rule(speaker_for("first"), book_of([asked]), book_of([taken])) == rule
  expect broken_rule(speaker_for("ahead"), book_of([matched]), book_of([taken])) == rule
}

test "a match is divided only while it needs a split" {
  var holder = Deal("ahead", [matchable(scope_of("/", "/br"), 1)], stamp_of("sara"))
  holder.submit([])
  holder = signed(approved(holder))

  matched = after_match().1
  var divided = copy matched
  parts = ["/br", "/ -/br"].map(territory => item_of(scope_of("/drinks/beer", territory), 500))
  divided.revise(1, parts, [holder.contract("0")], Moment.epoch())
  expect broken_rule(none, book_of([holder, matched]), book_of([holder, divided])) is none
  expect broken_rule(none, book_of([matched]), book_of([divided])) == "a match keeps its terms"
}

test "a deal isn't signed over a match that's ahead of it" {
  (matched, ready) = (after_match().1, approved(beer_deal("rival")))
  expect broken_rule(none, book_of([ready, matched]), book_of([signed(ready), matched]))
    == "no deal is signed over a match that's ahead of it"

  for free in [approved(beer_deal("first")), approved(recorded("/drinks"))] {
    expect broken_rule(none, book_of([matched, free]), book_of([matched, signed(free)])) is none
  }
}

test "a deal isn't signed ahead of a contract that its approvals didn't name" {
  var holder = Deal("holder", [matchable(scope_of("/banks"), 2)], stamp_of("sara"))
  var buyer = Deal("buyer", [matchable(scope_of("/"), 1)], stamp_of("sara"))
  holder.submit([])
  buyer.submit([])
  (held, unaware) = (signed(approved(holder)), approved(buyer))
  expect broken_rule(none, book_of([held, unaware]), book_of([held, signed(unaware)]))
    == "a deal is signed only when nothing else is waited for"

  buyer.approve_as_lawyer(1, [held.contract("0")], stamp_of("lia"), ["0"])
  buyer.approve_as_board(1, [held.contract("0")], stamp_of("beto"), ["0"])
  expect broken_rule(none, book_of([held, buyer]), book_of([held, signed(buyer)])) is none
}

// Returns a book with the brewer's contract for beer as "0", and with this release as "r".
fn book_with(release: Release?, is_cut: Bool = false) -> Book {
  var contract = signed(approved(beer_deal("brewer")))
  if is_cut {
    contract.give_up(Holding { scopes: [scope_of("/")], match_scopes: [] }, "r")
  }

  var book = book_of([contract])
  if release is some(entered) { book.releases.insert("r", entered) }
  book
}

fn each_author() -> Person {
  each(
    Person { name: "sara", role: :sales },
    Person { name: "lia", role: :lawyer },
    Person { name: "beto", role: :board },
    Person { ..speaker_for("brewer"), name: "bia" },
    Person { ..speaker_for("rival"), name: "rui" },
  )
}

fn for_cause(id: Str = "0", sponsor: SponsorId = "brewer") -> Release {
  contract = Contract { ..contract_of(sponsor, beer_deal(sponsor).bid.items), id }
  Release(contract, :for_cause(2027), "Stopped paying", stamp_of("lia"))
}

// Returns an agreed release that has had the first `steps` of its three.
fn agreed(steps: Int, id: Str = "0") -> Release {
  contract = Contract { ..contract_of("brewer", beer_deal("brewer").bid.items), id }
  wanted = Wanted.agreed(Holding { scopes: [scope_of("/")], match_scopes: [] })
  var release = Release(contract, wanted, "Sold its brewery", stamp_of("sara"))
  if steps >= 1 { release.give_consent(stamp_of("bia")) }
  if steps >= 2 { release.approve_as_lawyer(stamp_of("lia")) }
  if steps >= 3 { release.approve_as_board(stamp_of("beto")) }
  release
}

test "each step of a release is its own author's, and none is skipped" {
  var refused = agreed(0), rejected = agreed(0), withdrawn = agreed(0)
  refused.refuse(stamp_of("someone"))
  rejected.reject(stamp_of("someone"))
  withdrawn.withdraw(stamp_of("someone"))
  author = each_author()
  changes: List<(Release?, Release, Str)> = [
    (none, agreed(0), "sara lia"),
    (none, for_cause(), "lia"),
    (none, for_cause(sponsor: "rival"), ""),
    (none, for_cause(id: "7"), ""),
    (none, agreed(1), ""),
    (agreed(0), agreed(1), "bia"),
    (agreed(1), agreed(2), "lia"),
    (agreed(2), agreed(3), "beto"),
    (agreed(0), agreed(2), ""),
    (agreed(1), agreed(3), ""),
    (agreed(0), refused, "bia"),
    (agreed(0), rejected, "lia beto"),
    (agreed(0), withdrawn, "sara"),
    (agreed(0), for_cause(), ""),
    (refused, agreed(0), ""),
  ]

  for (was, now, authors) in changes {
    after = book_with(now, is_cut: now.stage is :effective)
    expect (broken_rule(author, book_with(was), after) is none) == authors.words().has(author.name)
  }

  expect broken_rule(author, book_with(agreed(0)), book_with(none))
    == "no release is removed, edited or opened again"
}

test "a contract loses a right only as its own release takes effect, and then it does" {
  board = Person { name: "beto", role: :board }
  changes: List<(Release?, Release?)> = [
    (none, none),
    (agreed(2), agreed(2)),
    (agreed(3), agreed(3)),
    (agreed(2, id: "7"), agreed(3, id: "7")),
  ]

  for (was, now) in changes {
    expect broken_rule(board, book_with(was), book_with(now, is_cut: true))
      == "only its own release changes what a contract holds"
  }

  expect broken_rule(board, book_with(agreed(3), is_cut: true), book_with(agreed(3)))
    == "only its own release changes what a contract holds"
  expect broken_rule(board, book_with(agreed(2)), book_with(agreed(3)))
    == "a release takes effect with the board's approval"
}
