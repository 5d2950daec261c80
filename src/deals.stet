// The routes by which the club's own people work on deals.
import error
import json { Json }
import time
import server/http { Created, Reply, Request, Response, SignedIn }
import server/verbs { Verbs }
import ./access { Action, Employee }
import ./catalog
import ./conflicts { Conflict }
import ./deal { Approvals, Deal, Refusal, Stage, Step }
import ./holdings { Holding }
import ./names { SponsorId }
import ./paging { PageSize }
import ./ranks { Outranked }
import ./rounds { Round, Split }
import ./scope
import ./state { database, Role, State }
import ./terms { Contract, Item, Reais, Stamp }
import ./waivers { Waiver }

pub fn add_routes(edit router: http.Router<Text>) {
  router.read("GET /deals", list)
  router.read("GET /deals/:id", show)
  router.write("POST /deals", enter)
  router.write("POST /existing-contracts", record_contract)
  router.write("PUT /deals/:id", revise)
  router.write("POST /deals/:id/submit", submit)
  router.write("POST /deals/:id/approve", approve)
  router.write("POST /deals/:id/reject", reject)
  router.write("POST /deals/:id/sign", sign)
  router.write("POST /deals/:id/withdraw", withdraw)
}

data Clearance {
  conflicts: List<Conflict>,
  proposal: List<Item>,
  to_be_asked: List<SponsorId>,
  splits: List<Split>,
  outranks: List<Outranked>,
  unconfirmed_contracts: List<Text>,
  matches_ahead: List<Text>,
  own_overlaps: List<Text>,
}

// A closed deal has no `waiting_for` or `clearance`, and only a signed one has `releases` and
// `holds`.
data DealView is Json {
  id: Text,
  sponsor: SponsorId,
  stage: Stage,
  waiting_for: Step?,
  version: Int,
  items: List<Item>,
  entered: Stamp,
  signed_on: time.Date?,
  round: Round,
  matched_from: Text?,
  matched_deals: List<Text>,
  waivers: List<Waiver>,
  approvals: Approvals,
  closed: Stamp?,
  releases: List<Text>?,
  holds: List<Holding>?,
  clearance: Clearance? = none,
}

fn view(state: State, employee: Employee, id: Str) -> DealView {
  deal = state.book.get(employee, id)
  DealView {
    id,
    sponsor: deal.bid.sponsor,
    stage: deal.stage,
    waiting_for: state.book.next_step(employee, id, deal),
    version: deal.version,
    items: deal.bid.items,
    entered: deal.entered,
    signed_on: deal.signed_on,
    round: deal.round,
    matched_from: deal.matched_from,
    matched_deals: deal.matched_deals,
    waivers: deal.bid.waivers,
    approvals: deal.approvals,
    closed: deal.closed,
    releases: if deal.stage is :signed { deal.releases } else { none },
    holds: if deal.stage is :signed { deal.holds() } else { none },
  }
}

// A clearance can be large and slow, so the steps that leave a deal's terms alone don't send one.
fn view_with_clearance(state: State, employee: Employee, id: Str) -> DealView {
  (deal, contracts) = (state.book.get(employee, id), state.book.contracts(employee))
  if not deal.stage.is_open { return view(state, employee, id) }
  rights = deal.rights_among(contracts)
  clearance = Clearance {
    conflicts: deal.bid.conflicts(contracts),
    proposal: deal.bid.proposal(contracts),
    to_be_asked: deal.round.queue(deal.bid, rights).map(due => copy due.right.sponsor),
    splits: deal.round.splits(deal.bid, rights),
    outranks: deal.outranked(contracts),
    unconfirmed_contracts: state.book.unconfirmed_contracts(employee, deal),
    matches_ahead: state.book.matches_ahead(employee, id, deal),
    own_overlaps: state.book.own_overlaps(employee, id, deal),
  }

  DealView { ..view(state, employee, id), clearance }
}

fn show(caller: SignedIn<Text>, request: Request, id: Str) -> DealView {
  database.read(
    request,
    state => view_with_clearance(state, access.employee(state, caller, :see_deals), id),
  )
}

data Filter is http.Query { stage: Stage?, from: Text = "", limit: PageSize = 50 }
data Summary { id: Text, sponsor: SponsorId, stage: Stage, price: Reais }
data Summaries is Json { deals: List<Summary>, next: Text? }

fn list(caller: SignedIn<Text>, request: Request, filter: Filter) -> Summaries {
  database.read(request, state => {
    employee = access.employee(state, caller, :see_deals)
    page = state.book.page(employee, filter.stage, filter.from, filter.limit)
    deals = page.items.map(((id, deal)) => {
      price = deal.bid.items.sum(item => item.price)
      Summary { id, sponsor: deal.bid.sponsor, stage: deal.stage, price }
    })

    Summaries { deals, next: page.next }
  })
}

type Items = List<Item> where 1 <= it.size <= 50, "must have 1 to 50 items"

fn check_items(state: State, items: [Item]) {
  catalog.check_scopes(
    state,
    items.flat_map(item => item.scopes + (item.right_to_match?.scopes else [])),
  )
  for position, item in items {
    is_empty = item.scopes.is_empty() or item.right_to_match?.scopes.size == 0
    error.check(not is_empty, "Item {position} has an empty list of scopes.", code: "empty_item")

    // Otherwise one right would have two prices.
    if items[..position].find_where(earlier => scope.meet(earlier.scopes, item.scopes))
        is some(other) {
      fail error.bad_request("Items {other} and {position} overlap.", code: "items_overlap")
    }
  }
}

data NewDeal is Json { sponsor: SponsorId, items: Items }

fn enter(caller: SignedIn<Text>, request: Request, new: NewDeal) -> Response {
  database.write(request, caller, (state, tx) => {
    employee = access.acting_employee(state, tx, :sell)
    state.check_sponsor(new.sponsor)
    check_items(state, new.items)
    id = state.book.add(employee, edit tx, Deal(new.sponsor, new.items, employee.stamp(tx.now)))
    Created(view_with_clearance(state, employee, id)).respond()
  })
}

data ExistingContract is Json { sponsor: SponsorId, items: Items, signed_on: time.Date }

fn record_contract(caller: SignedIn<Text>, request: Request, new: ExistingContract) -> Response {
  database.write(request, caller, (state, tx) => {
    employee = access.acting_employee(state, tx, :record_contract)
    error.check(
      new.signed_on <= time.date(tx.now),
      "That date is still to come.",
      code: "future_date",
    )
    state.check_sponsor(new.sponsor)
    check_items(state, new.items)
    deal = Deal.on_paper(new.sponsor, new.items, new.signed_on, employee.stamp(tx.now))
    id = state.book.add(employee, edit tx, deal)
    Created(view_with_clearance(state, employee, id)).respond()
  })
}

data Revision is Json { version: Int, items: Items }

fn revise(caller: SignedIn<Text>, request: Request, id: Str, revision: Revision) -> Response {
  database.write(request, caller, (state, tx) => {
    employee = access.acting_employee(state, tx, :sell)
    check_items(state, revision.items)
    now = tx.now
    state.book.change(
      employee,
      edit tx,
      id,
      (deal, contracts) => deal.revise(revision.version, revision.items, contracts, now),
    )
    http.json_of(200, view_with_clearance(state, employee, id))
  })
}

fn submit(caller: SignedIn<Text>, request: Request, id: Str) -> Response {
  act(caller, request, id, :sell, (deal, contracts, _, _) => deal.submit(contracts))
}

data NewApproval is Json { version: Int, ahead_of: List<Text> = [] }

fn approve(caller: SignedIn<Text>, request: Request, id: Str, new: NewApproval) -> Response {
  act(caller, request, id, :decide, (deal, contracts, role, stamp) => {
    match role {
      :lawyer => deal.approve_as_lawyer(new.version, contracts, stamp, new.ahead_of)
      :board => deal.approve_as_board(new.version, contracts, stamp, new.ahead_of)
      else => panic("only the lawyer and the board may decide")
    }
  })
}

data Rejection is Json { version: Int }

// This doesn't go through `act`, so that the proof of who may reject can see `:decide`.
fn reject(caller: SignedIn<Text>, request: Request, id: Str, rejection: Rejection) -> Response {
  database.write(request, caller, (state, tx) => {
    employee = access.acting_employee(state, tx, :decide)
    stamp = employee.stamp(tx.now)
    state.book.change(employee, edit tx, id, (deal, _) => deal.reject(rejection.version, stamp))
    http.json_of(200, view(state, employee, id))
  })
}

fn sign(caller: SignedIn<Text>, request: Request, id: Str) -> Response {
  database.write(request, caller, (state, tx) => {
    employee = access.acting_employee(state, tx, :sell)
    state.book.sign(employee, edit tx, id)
    http.json_of(200, view(state, employee, id))
  })
}

fn withdraw(caller: SignedIn<Text>, request: Request, id: Str) -> Response {
  act(caller, request, id, :sell, (deal, _, _, stamp) => deal.withdraw(stamp))
}

// Takes one step on a deal, and responds with the deal as it then is.
fn act(
  caller: SignedIn<Text>,
  request: Request,
  id: Str,
  action: Action,
  step: pure fn(edit Deal, [Contract], Role, Stamp) fails Refusal,
) -> Response {
  database.write(request, caller, (state, tx) => {
    employee = access.acting_employee(state, tx, action)
    stamp = employee.stamp(tx.now)
    state.book.change(employee, edit tx, id, (deal, contracts) => {
      step(edit deal, contracts, employee.role, stamp)
    })

    http.json_of(200, view(state, employee, id))
  })
}
