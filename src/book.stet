// All of the club's deals. The table is private, so the only ways to a deal are the methods here,
// and each of them asks for someone whom access.stet has let in.
import error
import json { Json }
import server/saved_state { Tx }
import server/store
import ./access { Delegate, Employee }
import ./deal { Approvals, Deal, Refusal, Stage }
import ./scope { Scope }
import ./state { Person }
import ./terms { Contract }

data DealIndexes { stage: store.Index<Text> }

DealIndexes is store.Indexes<Text, Deal> {
  fn add_keys(edit self, _id: Text, deal: Deal) { @stage.add(deal.stage.name) }
}

pub type Book { deals: store.Table<Text, Deal, store.InMemory, DealIndexes> = store.Table() }
pub Book is store.Tables

pub fn Book.new() -> Book { Book {} }

// ## For the club

pub fn Book.get(self, _: Employee, id: Str) -> Deal { error.found(@deals.get(id)) }

pub fn Book.contracts(self, _: Employee) -> List<Contract> { @signed_contracts() }

// Lists the newest deals first.
pub fn Book.page(
  self,
  _: Employee,
  stage: Stage?,
  cursor: Str,
  limit: Int,
) -> store.Page<(Text, Deal)> {
  if stage is some(wanted) {
    @deals
      .all_with_key(it => it.stage, wanted.name)
      .reversed()
      .page(cursor, limit, (id, deal) => (copy id, copy deal))
  } else {
    @deals.all().reversed().page(cursor, limit, (id, deal) => (copy id, copy deal))
  }
}

// Returns the new deal's id.
pub fn Book.add(edit self, _: Employee, edit tx: Tx, take deal: Deal) -> Text {
  id = tx.new_id()
  @deals.insert(id, deal)
  id
}

pub fn Book.change(
  edit self,
  _: Employee,
  id: Str,
  action: fn(edit Deal, [Contract]) fails Refusal,
) {
  var deal = error.found(@deals.get(id))
  action(edit deal, @signed_contracts()) catch refusal { fail explained(refusal) }
  @deals.put(id, deal)
}

// ## For a sponsor

// All that a sponsor learns of a deal that runs into its rights.
pub data WaiverRequest is Json { id: Text, overlap: List<Scope> }

pub fn Book.waiver_requests(self, delegate: Delegate) -> List<WaiverRequest> {
  contracts = @signed_contracts().filter(contract => contract.sponsor == delegate.sponsor)
  @in_stage(:submitted)
    .map(((id, deal)) => WaiverRequest {
      id,
      overlap: deal.waiver_needed(delegate.sponsor, contracts),
    })
    .filter(request => not request.overlap.is_empty())
}

// Returns what's still asked of the sponsor. A deal that asks nothing of it gets 404.
pub fn Book.waive(
  edit self,
  delegate: Delegate,
  id: Str,
  scopes: [Scope],
  now: Moment,
) -> WaiverRequest {
  var deal = error.found(@deals.get(id))
  contracts = @signed_contracts()
  if deal.waiver_needed(delegate.sponsor, contracts).is_empty() { fail error.not_found() }
  deal.waive(delegate.sponsor, scopes, contracts, delegate.stamp(now)) catch refusal {
    fail explained(refusal)
  }

  @deals.put(id, deal)
  WaiverRequest { id, overlap: deal.waiver_needed(delegate.sponsor, contracts) }
}

// ## Rules and helpers

// Checks a change that `author` made, whichever route or job it came from.
pub fn Book.guard_rules(self, before: Book, author: Person?, edit tx: Tx) {
  are_final = @deals.all_changes(before.deals, (_, was, now) => {
    now is not none and (was?.stage.is_open else true)
  })

  tx.guard_rule("no deal is removed, and a closed one never changes", are_final)

  are_cleared = @deals.all_changes(before.deals, (_, was, now) => {
    if now is some(deal) and deal.stage is :signed {
      was is some(ready)
        and ready.bid == deal.bid
        and ready.next_step(before.signed_contracts()) == :signature
    } else {
      true
    }
  })

  tx.guard_rule("a deal is signed only when nothing else is waited for", are_cleared)

  are_authorized = @deals.all_changes(before.deals, (_, was, now) => {
    (had, has) = (was?.approvals else Approvals {}, now?.approvals else Approvals {})
    (has.lawyer is none or has.lawyer == had.lawyer or author?.role == :lawyer)
      and (has.board is none or has.board == had.board or author?.role == :board)
  })

  tx.guard_rule("only the lawyer and the board give their approvals", are_authorized)

  are_own_waivers = @deals.all_changes(before.deals, (_, was, now) => {
    (had, has) = (was?.bid.waivers else [], now?.bid.waivers else [])
    has.first_items(had.size) == had
      and has[had.size..].all(waiver => waiver.sponsor == author?.sponsor)
  })

  tx.guard_rule("only a sponsor's own people waive its rights", are_own_waivers)
}

fn Book.signed_contracts(self) -> List<Contract> {
  @in_stage(:signed).map(((id, deal)) => { deal.contract(id) })
}

fn Book.in_stage(self, stage: Stage) -> List<(Text, Deal)> {
  @deals.all_with_key(it => it.stage, stage.name).to_list()
}

fn explained(refusal: Refusal) -> error.Error {
  match refusal {
    :closed => error.conflict("The deal is closed.", code: "closed")
    :stale_version =>
      error.conflict("The deal has changed since that version.", code: "stale_version")
    :nothing_to_waive => error.conflict("Those scopes miss the overlap.", code: "nothing_to_waive")
    :too_many_waivers =>
      error.conflict("The deal has too many of your waivers.", code: "too_many_waivers")
    :waiting_for(step) =>
      error.conflict("The deal is waiting for: {step}.", code: "waiting_for_{step}")
  }
}
