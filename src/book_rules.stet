// The rules that every change to the deals follows, whichever route or job made it.
part of book

// Checks a change that `author` made. Each rule is proved too, so that no request can trip one.
pub inline fn Book.guard_rules(self, before: Book, author: Person?, edit tx: Tx) {
  are_final = @deals.all_changes(before.deals, (_, was, now) => {
    now is not none and (was?.stage.is_open else true)
  })

  kept_final = tx.keeps_rule("no deal is removed, and a closed one never changes", are_final)
  proved require kept_final

  are_cleared = @deals.all_changes(before.deals, (_, was, now) => {
    if now is some(deal) and deal.stage is :signed {
      was is some(ready)
        and ready.bid == deal.bid
        and ready.next_step(before.signed_contracts()) == :signature
    } else {
      true
    }
  })

  kept_cleared = tx.keeps_rule("a deal is signed only when nothing else is waited for", are_cleared)
  proved require kept_cleared

  are_authorized = @deals.all_changes(before.deals, (_, was, now) => {
    (had, has) = (was?.approvals else Approvals {}, now?.approvals else Approvals {})
    (has.lawyer is none or has.lawyer == had.lawyer or author?.role == :lawyer)
      and (has.board is none or has.board == had.board or author?.role == :board)
  })

  kept_authorized =
    tx.keeps_rule("only the lawyer and the board give their approvals", are_authorized)
  proved require kept_authorized

  are_own_waivers = @deals.all_changes(before.deals, (_, was, now) => {
    (had, has) = (was?.bid.waivers else [], now?.bid.waivers else [])
    has.first_items(had.size) == had
      and has[had.size..].all(waiver => waiver.sponsor == author?.sponsor)
  })

  kept_waivers = tx.keeps_rule("only a sponsor's own people waive its rights", are_own_waivers)
  proved require kept_waivers

  are_own_passes = @deals.all_changes(before.deals, (_, was, now) => {
    (some(earlier), some(deal)) = (was, now) else return true
    deal.round.passes.all(pass => {
      earlier.round.passes.has(pass)
        or (earlier.round.turn is some(turn)
          and turn.sponsor == pass.sponsor
          and turn.items.has(pass.item)
          and (author?.sponsor == turn.sponsor or tx.now >= turn.deadline))
    })
  })

  kept_passes =
    tx.keeps_rule("a sponsor passes only by its own answer, or by its deadline", are_own_passes)
  proved require kept_passes
}
