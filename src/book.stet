// All of the club's deals. The table is private, so the only ways to a deal are the methods here,
// and each of them asks for someone whom access.stet has let in.
import error
import server/saved_state { Tx }
import server/store
import ./access { Employee }
import ./deal { Approvals, Deal, Refusal, Stage }
import ./state { Person }
import ./terms { Contract }

data DealIndexes { stage: store.Index<Text> }

DealIndexes is store.Indexes<Text, Deal> {
  fn add_keys(edit self, _id: Text, deal: Deal) { @stage.add(deal.stage.name) }
}

pub type Book { deals: store.Table<Text, Deal, store.InMemory, DealIndexes> = store.Table() }
pub Book is store.Tables

pub fn Book.new() -> Book { Book {} }

pub fn Book.get(self, _: Employee, id: Str) -> Deal { error.found(@deals.get(id)) }

pub fn Book.contracts(self, _: Employee) -> List<Contract> { @signed_contracts() }

// Lists the newest deals first.
pub fn Book.page(
  self,
  _: Employee,
  stage: Stage?,
  cursor: Str,
  limit: Int,
) -> store.Page<(Text, Deal)> {
  if stage is some(wanted) {
    @deals
      .all_with_key(it => it.stage, wanted.name)
      .reversed()
      .page(cursor, limit, (id, deal) => (copy id, copy deal))
  } else {
    @deals.all().reversed().page(cursor, limit, (id, deal) => (copy id, copy deal))
  }
}

// Returns the new deal's id.
pub fn Book.add(edit self, _: Employee, edit tx: Tx, take deal: Deal) -> Text {
  id = tx.new_id()
  @deals.insert(id, deal)
  id
}

pub fn Book.change(
  edit self,
  _: Employee,
  id: Str,
  action: fn(edit Deal, [Contract]) fails Refusal,
) {
  var deal = error.found(@deals.get(id))
  action(edit deal, @signed_contracts()) catch refusal { fail explained(refusal) }
  @deals.put(id, deal)
}

// Checks a change that `author` made, whichever route or job it came from.
pub fn Book.guard_rules(self, before: Book, author: Person?, edit tx: Tx) {
  are_final = @deals.all_changes(before.deals, (_, was, now) => {
    now is not none and (was?.stage.is_open else true)
  })

  tx.guard_rule("no deal is removed, and a closed one never changes", are_final)

  are_cleared = @deals.all_changes(before.deals, (_, was, now) => {
    if now is some(deal) and deal.stage is :signed {
      was is some(ready)
        and ready.bid == deal.bid
        and ready.next_step(before.signed_contracts()) == :signature
    } else {
      true
    }
  })

  tx.guard_rule("a deal is signed only when nothing else is waited for", are_cleared)

  are_authorized = @deals.all_changes(before.deals, (_, was, now) => {
    (had, has) = (was?.approvals else Approvals {}, now?.approvals else Approvals {})
    (has.lawyer is none or has.lawyer == had.lawyer or author?.role == :lawyer)
      and (has.board is none or has.board == had.board or author?.role == :board)
  })

  tx.guard_rule("only the lawyer and the board give their approvals", are_authorized)
}

fn Book.signed_contracts(self) -> List<Contract> {
  @deals.all_with_key(it => it.stage, Stage.signed.name).to_list().map(((id, deal)) => {
    Contract { id, sponsor: deal.bid.sponsor, items: deal.bid.items }
  })
}

fn explained(refusal: Refusal) -> error.Error {
  match refusal {
    :closed => error.conflict("The deal is closed.", code: "closed")
    :stale_version =>
      error.conflict("The deal has changed since that version.", code: "stale_version")
    :waiting_for(step) =>
      error.conflict("The deal is waiting for: {step}.", code: "waiting_for_{step}")
  }
}
