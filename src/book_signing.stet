// Signing a deal, and the other open deals that can hold that up.
part of book

pub fn Book.sign(edit self, employee: Employee, edit tx: Tx, id: Str) {
  var deal = error.found(@deals.get(id))
  contracts = @signed_contracts()
  deal.sign(contracts, employee.stamp(tx.now)) catch refusal { fail explained(refusal) }
  @check_not_held_up(id, deal)

  proof a_clear_bid_can_coexist(self, id, deal.bid, contracts)
  proof named_contracts_are_respected(self, deal, contracts)
  proof onlookers_settle_who_sees(self, deal, contracts)
  spec ready = deal
  @save(edit tx, id, deal)
  prove if @deals.row(id) is some(saved) and (old self).settles_who_sees(ready) {
    (old self).settles_who_sees(saved)
  } by {
    if @deals.row(id) is some(saved) { a_turn_changes_no_sale(old self, saved, ready) }
  }

  prove @signed_bid(id) == held_bid(ready)
  prove if (old self).keeps_exclusive_rights()
      and ready.remaining is none
      and (every item in ready.bid.items {
        every spot: Spot { not ready.bid.is_blocked(item, contracts, spot) }
      }) {
    @keeps_exclusive_rights()
  }

  prove every right: Right {
    if respects(ready, right) { @deals.row(id) is some(saved) and respects(saved, right) }
  }
}

pub fn Book.unconfirmed_contracts(self, _: Employee, deal: Deal) -> List<Text> {
  @unconfirmed_in_way_of(deal)
}

pub fn Book.matches_ahead(self, _: Employee, id: Str, deal: Deal) -> List<Text> {
  @matches_ahead_of(id, deal)
}

// ## Helpers

fn Book.check_not_held_up(self, id: Str, deal: Deal) {
  if not @unconfirmed_in_way_of(deal).is_empty() {
    fail error.conflict(
      "An existing contract in its way has to be confirmed, or rejected by the lawyer or the board.",
      code: "unconfirmed_contract",
    )
  }

  if not @matches_ahead_of(id, deal).is_empty() {
    fail error.conflict(
      "A match in its way has to be signed, or rejected by the lawyer or the board.",
      code: "held_by_match",
    )
  }
}

fn Book.is_held_up(self, id: Str, deal: Deal) -> Bool {
  not @unconfirmed_in_way_of(deal).is_empty() or not @matches_ahead_of(id, deal).is_empty()
}

// Returns the ids of the existing contracts that are recorded but not yet confirmed, and that
// `deal` runs into. Their holders can't be asked yet, but their rights may well be real.
fn Book.unconfirmed_in_way_of(self, deal: Deal) -> List<Text> {
  claim every id: Text {
    result.has(id)
      == (deal.signed_on is none
        and @deals.row(id) is some(record)
        and record.unconfirmed_contract(id) is some(contract)
        and deal.runs_into(contract))
  }

  if deal.signed_on is not none { return [] }
  unconfirmed = @in_stage(:submitted).filter_map(((id, record)) => record.unconfirmed_contract(id))
  prove every id: Text {
    if @deals.row(id) is some(record) and record.unconfirmed_contract(id) is some(contract) {
      contract.id == id and unconfirmed.has(contract)
    }
  }

  unconfirmed.filter(contract => deal.runs_into(contract)).map(contract => copy contract.id)
}

// Returns the ids of the open matches that hold up deal `id`. Ids sort in the order of entry, so of
// two matches, the earlier has the lower one. No waiver counts, since one is only given for a
// signed contract.
fn Book.matches_ahead_of(self, id: Str, deal: Deal) -> List<Text> {
  claim every other_id: Text {
    result.has(other_id)
      == (deal.signed_on is none
        and @deals.row(other_id) is some(other)
        and other.matched_from is not none
        and other.stage.is_open
        and (deal.matched_from is none or other_id < id)
        and deal.bid.competes_with(other.bid.sponsor, other.bid.items))
  }

  if deal.signed_on is not none { return [] }
  @deals.all_by(it => it.open_match).to_list().filter_map(((other_id, other)) => {
    is_earlier = deal.matched_from is none or other_id < id
    if is_earlier and deal.bid.competes_with(other.bid.sponsor, other.bid.items) {
      copy other_id
    } else {
      none
    }
  })
}
