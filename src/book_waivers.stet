// The waivers that the deals ask of a sponsor, and how one is saved.
part of book

// All that a sponsor learns of a deal that runs into its rights. `too_detailed` is true or absent.
pub data WaiverRequest is Json { id: Text, overlap: List<Scope>, too_detailed: Bool? = none }

pub fn Book.waiver_requests(self, delegate: Delegate) -> List<WaiverRequest> {
  claim every request in result { @is_request_to(request, delegate.sponsor) }

  claim every id: Text {
    every spot: Spot {
      if @asks_waiver_at(id, delegate.sponsor, spot) {
        any request in result { request.id == id }
      }
    }
  }

  contracts = @signed_contracts().filter(contract => contract.sponsor == delegate.sponsor)

  // The simplest go first, so that a wide deal takes no steps from them.
  asking = @simplest_first(@asking_waiver_of(delegate.sponsor, contracts), contracts)
  var requests = List<WaiverRequest>(), spent = 0
  for done, id in asking {
    invariant requests.size == done and every position, request in requests {
      request.id == asking[position] and @is_request_to(request, delegate.sponsor)
    }

    var effort = waivers.effort_for_request(spent)
    requests.push(@request_for(id, delegate.sponsor, contracts, edit effort))
    spent += effort.spent
  }

  requests.sorted_by(request => request.id[..])
}

// Returns what's still asked of the sponsor. A deal that asks nothing of it gets 404.
pub fn Book.waive(
  edit self,
  delegate: Delegate,
  id: Str,
  scopes: [Scope],
  now: Moment,
) -> WaiverRequest {
  claim if not (any spot: Spot { (old self).asks_waiver_at(id, delegate.sponsor, spot) }) { fails }
  claim if succeeds { result.id == id and @shows_overlap(result, delegate.sponsor) }

  var deal = error.found(@deals.get(id))
  contracts = @signed_contracts()
  if deal.stage is not :submitted
      or not waivers.is_anything_asked(deal.bid, delegate.sponsor, contracts) {
    fail error.not_found()
  }

  left = deal.waive(delegate.sponsor, scopes, contracts, delegate.stamp(now)) catch refusal {
    fail explained_for_waiver(refusal)
  }

  @deals.put(id, deal)
  prove @has_rights_of(old self)
  proof rounds_stay_up_to_date(old self, self)
  proof contracts_decide_what_is_asked(self, delegate.sponsor, contracts)
  WaiverRequest { id, overlap: left }
}

// ## Helpers

// Returns the ids of the deals that wait for a waiver from `holder`, whose contracts these are.
fn Book.asking_waiver_of(self, holder: Str, contracts: [Contract]) -> List<Text> {
  proved require @are_contracts_of(contracts, holder)
  claim every id: Text {
    result.has(id) == any spot: Spot { @asks_waiver_at(id, holder, spot) }
  }

  submitted = @in_stage(:submitted)
  var ids = List<Text>()
  for done, (id, deal) in submitted {
    invariant every other: Text {
      ids.has(other)
        == ((any row in submitted[..done] { row.0 == other })
          and any spot: Spot { @asks_waiver_at(other, holder, spot) })
    }

    if waivers.is_anything_asked(deal.bid, holder, contracts) { ids.push(id) }
  }

  ids
}

fn Book.simplest_first(self, ids: [Text], contracts: [Contract]) -> List<Text> {
  claim every id: Text { result.has(id) == ids.has(id) }

  held = contracts.flat_map(contract => terms.scopes_of(contract.items))
  intricacies = Map.of(ids, id => {
    wanted =
      @deals.read(id, deal => terms.scopes_of(deal.bid.items)) else panic("it has just been seen")
    (copy id, canonical.intricacy(scope.meeting(wanted, held) + scope.meeting(held, wanted)))
  })

  ids.sorted_by(id => intricacies.get(id) else panic("each one is there"))
}

fn Book.request_for(
  self,
  id: Str,
  holder: Str,
  contracts: [Contract],
  edit effort: Effort,
) -> WaiverRequest {
  proved require @are_contracts_of(contracts, holder)
  claim result.id == id
  claim if any spot: Spot { @asks_waiver_at(id, holder, spot) } { @is_request_to(result, holder) }

  deal = @deals.get(id) else panic("it has just been seen")
  overlap = waivers.request_to_show(deal.bid, holder, contracts, edit effort) catch _ {
    return WaiverRequest { id, overlap: [], too_detailed: true }
  }

  WaiverRequest { id, overlap }
}

spec fn Book.are_contracts_of(self, contracts: [Contract], holder: Str) -> Bool {
  every contract: Contract {
    contracts.has(contract) == (@has_contract(contract) and contract.sponsor == holder)
  }
}

// Whether deal `id` runs into a signed right of `holder` at this spot, which it has yet to waive.
spec fn Book.asks_waiver_at(self, id: Str, holder: Str, spot: Spot) -> Bool {
  @deals.row(id) is some(deal) and deal.stage is :submitted and any contract: Contract {
    @has_contract(contract)
      and contract.sponsor == holder
      and deal.bid.clashes_unwaived(contract, spot)
  }
}

proof fn contracts_decide_what_is_asked(book: Book, holder: Str, contracts: [Contract]) {
  require every contract: Contract {
    if contract.sponsor == holder { contracts.has(contract) == book.has_contract(contract) }
  }

  claim every id: Text {
    every spot: Spot {
      book.asks_waiver_at(id, holder, spot)
        == (book.deals.row(id) is some(deal)
          and deal.stage is :submitted
          and waivers.is_asked_at(deal.bid, holder, contracts, spot))
    }
  }
}

// Whether its deal asks something of `holder`, and it has just that or says that it's too detailed.
spec fn Book.is_request_to(self, request: WaiverRequest, holder: Str) -> Bool {
  (any spot: Spot { @asks_waiver_at(request.id, holder, spot) })
    and (@shows_overlap(request, holder)
      or request == WaiverRequest { id: request.id, overlap: [], too_detailed: true })
}

spec fn Book.shows_overlap(self, request: WaiverRequest, holder: Str) -> Bool {
  request == WaiverRequest { id: request.id, overlap: request.overlap } and every spot: Spot {
    reaches(request.overlap, spot) == @asks_waiver_at(request.id, holder, spot)
  }
}

fn explained_for_waiver(refusal: waivers.Refusal) -> error.Error {
  match refusal {
    :nothing_to_waive => error.conflict("Those scopes miss the overlap.", code: "nothing_to_waive")
    :too_many_waivers =>
      error.conflict("The deal has too many of your waivers.", code: "too_many_waivers")
    :too_detailed => error.conflict(
      "That divides the overlap too finely. Waive wider parts.",
      code: "too_detailed",
    )
  }
}
