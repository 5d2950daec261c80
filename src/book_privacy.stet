// Proves that a refusal tells a sponsor nothing about the deals and releases that it may not see.
// Nothing calls this code. The claims on `offers`, `waiver_requests`, `waive` and `release` cover
// the replies that succeed.
part of book

pub type Answer = decline | match_offer

// A turn that's another sponsor's is refused just as one that never existed.
pub fn hides_other_turns(
  edit book: Book,
  edit tx: Tx,
  delegate: Delegate,
  answer: Answer,
  turn_id: Str,
) -> ProofOnly<Bool> fails nothing {
  claim result

  spec is_own = any id: Text {
    book.turn_of(id) is some(turn) and turn.id == turn_id and turn.sponsor == delegate.sponsor
  }

  refusal = refusal_of(() => match answer {
    :decline => book.decline(delegate, edit tx, turn_id)
    :match_offer => book.match_offer(delegate, edit tx, turn_id)
  })

  not_found = error.not_found()
  proof_only(is_own or identical(refusal, some(not_found)))
}

// A deal that asks nothing of the sponsor, as a draft doesn't, is refused just as one that never
// existed. Any other refusal is one of three fixed ones.
pub fn hides_other_deals(
  edit book: Book,
  delegate: Delegate,
  id: Str,
  scopes: [Scope],
  now: Moment,
) -> ProofOnly<Bool> fails nothing {
  claim result

  spec is_asked = any spot: Spot { book.asks_waiver_at(id, delegate.sponsor, spot) }
  refusal = refusal_of(() => { _ = book.waive(delegate, id, scopes, now) })
  (not_found, missed) = (error.not_found(), explained_for_waiver(:nothing_to_waive))
  (too_many, too_detailed) =
    (explained_for_waiver(:too_many_waivers), explained_for_waiver(:too_detailed))
  proof_only(
    if is_asked {
      refusal is none
        or identical(refusal, some(missed))
        or identical(refusal, some(too_many))
        or identical(refusal, some(too_detailed))
    } else {
      identical(refusal, some(not_found))
    }
  )
}

// Another sponsor's release is refused just as one that never existed. Every route that shows a
// release, or takes a step on one, begins with this call.
pub fn hides_other_releases(book: Book, delegate: Delegate, id: Str) -> ProofOnly<Bool>
    fails nothing {
  claim result

  spec is_own = book.releases.row(id)?.entry.sponsor == delegate.sponsor
  refusal = refusal_of(() => { _ = book.release(:sponsor(delegate), id) })
  not_found = error.not_found()
  proof_only(is_own or identical(refusal, some(not_found)))
}

fn refusal_of(request: fn() fails error.Error) -> error.Error? {
  request() catch refusal { return refusal }
  none
}
