// The routes never break the book's rules, so these tests break each one on purpose.
import server/saved_state
import ./samples { contract_of, item_of, matchable, scope_of, stamp_of }
import ./state { Role }

fn beer_deal(sponsor: Text) -> Deal {
  var deal = Deal(sponsor, [item_of(scope_of("/drinks/beer"))], stamp_of("sara"))
  deal.submit([])
  deal
}

fn approved(take deal: Deal) -> Deal {
  deal.approve_as_lawyer(1, [], stamp_of("lia"))
  deal.approve_as_board(1, [], stamp_of("beto"))
  deal
}

// Signs it without looking at any contracts, as a faulty route might.
fn signed(take deal: Deal) -> Deal {
  deal.sign([], stamp_of("sara"))
  deal
}

fn book_of(deals: [Deal]) -> Book {
  var book = Book()
  for id, deal in deals { book.deals.insert("{id}", deal) }
  book
}

fn is_allowed(role: Role, before: [Deal], after: [Deal]) -> Bool {
  var tx = saved_state.fake_tx("someone", Moment.epoch())
  book_of(after).guard_rules(book_of(before), Person { name: "someone", role }, edit tx)
  tx.broken_rule is none
}

test "no deal is removed, and a closed one never changes" {
  expect not is_allowed(:sales, [beer_deal("brewer")], [])
  expect not is_allowed(:sales, [signed(approved(beer_deal("brewer")))], [beer_deal("brewer")])
}

test "a deal isn't signed over a contract, or in place of the one that was approved" {
  (ours, theirs) = (approved(beer_deal("brewer")), approved(beer_deal("rival")))
  expect is_allowed(:sales, [ours, theirs], [signed(ours), theirs])
  expect not is_allowed(:sales, [ours, signed(theirs)], [signed(ours), signed(theirs)])
  expect not is_allowed(:sales, [ours], [signed(theirs)])
}

test "only the lawyer and the board give their approvals" {
  role = each(Role.sales, Role.lawyer, Role.board)
  var half_approved = beer_deal("brewer")
  half_approved.approve_as_lawyer(1, [], stamp_of("lia"))
  expect is_allowed(role, [beer_deal("brewer")], [half_approved]) == (role == :lawyer)
  expect is_allowed(role, [half_approved], [approved(beer_deal("brewer"))]) == (role == :board)
}

test "only a sponsor's own people waive its rights" {
  var waived = beer_deal("brewer"), tx = saved_state.fake_tx("someone", Moment.epoch())
  waived.waive("rival", [scope_of("/")], [contract_of("rival", waived.bid.items)], stamp_of("rui"))
  expect not is_allowed(:lawyer, [beer_deal("brewer")], [waived])

  author = Person { name: "rui", role: :sponsor, sponsor: each("rival", "brewer") }
  book_of([waived]).guard_rules(book_of([beer_deal("brewer")]), author, edit tx)
  expect (tx.broken_rule is none) == (author.sponsor == "rival")
}

test "a sponsor passes only by its own answer, or by its deadline" {
  var asked = beer_deal("brewer")
  asked.advance(
    rounds.rights_in([contract_of("rival", [matchable(scope_of("/"), 1)])]),
    Moment.epoch(),
    "turn",
  )
  var declined = copy asked
  declined.decline(stamp_of("sara"))
  expect not is_allowed(:sales, [asked], [declined])
}
