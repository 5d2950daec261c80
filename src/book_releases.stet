// The releases, each of which takes rights out of one signed contract.
part of book

data ReleaseIndexes {
  stage: store.Index<Text>,
  sponsor: store.Index<Text>,
  sponsor_and_stage: store.Index<(Text, Text)>,
  open_for: store.Index<Text>,
}

ReleaseIndexes is store.Indexes<Text, Release> {
  fn add_keys(edit self, _id: Text, release: Release) {
    @stage.add(release.stage.name)
    @sponsor.add(release.entry.sponsor)
    @sponsor_and_stage.add((release.entry.sponsor, release.stage.name))

    // So a contract can't change under an open release, and what that shows stays exact.
    if release.stage is :open { @open_for.add_unique(release.entry.contract) }
  }
}

// ## For the club or a sponsor

// Another sponsor's release gets 404.
pub fn Book.release(self, reader: Reader, id: Str) -> Release {
  claim succeeds
    == (@releases.row(id) is some(release)
      and if reader is :sponsor(delegate) { delegate.sponsor == release.entry.sponsor })
  claim if succeeds { @releases.row(id) == result }

  release = error.found(@releases.get(id))
  if reader is :sponsor(delegate) and delegate.sponsor != release.entry.sponsor {
    fail error.not_found()
  }

  release
}

// Lists the ids of the releases, newest first.
pub fn Book.release_page(
  self,
  reader: Reader,
  stage: release_life.Stage?,
  cursor: Str,
  limit: Int,
) -> store.Page<Text> {
  walk = match (reader, stage) {
    (:sponsor(delegate), some(wanted)) =>
      @releases.all_with_key(it => it.sponsor_and_stage, (delegate.sponsor, wanted.name))
    (:sponsor(delegate), none) => @releases.all_with_key(it => it.sponsor, delegate.sponsor)
    (:club(_), some(wanted)) => @releases.all_with_key(it => it.stage, wanted.name)
    (:club(_), none) => return @releases.all().reversed().page(cursor, limit, (id, _) => copy id)
  }

  walk.reversed().page(cursor, limit, (id, _) => copy id)
}

// Takes one step on a release, and puts it into effect if that was the last. Another sponsor's
// gets 404.
pub fn Book.change_release(
  edit self,
  reader: Reader,
  edit tx: Tx,
  id: Str,
  step: fn(edit Release) fails release_life.Refusal,
) {
  var release = @release(reader, id)
  step(edit release) catch refusal { fail explained_for_release(refusal) }
  @releases.put(id, release)
  if release.stage is :effective {
    var contract = @deals.get(release.entry.contract) else panic("no deal is removed")
    spec was = held_bid(contract)
    contract.give_up(release.cut(), id)
    proof a_smaller_bid_can_coexist(release.entry.contract, was, held_bid(contract), release.cut())
    @save(edit tx, release.entry.contract, contract)
  }
}

// ## For the club

// Returns the ids of other sponsors' open deals that overlap what `release` takes, in the order of
// entry.
pub fn Book.open_deals(self, _: Employee, release: Release) -> List<Text> {
  claim every id: Text {
    result.has(id)
      == (@deals.row(id) is some(deal) and deal.stage.is_open and release.bears_on(deal.bid))
  }

  (@overlapping(release, :draft) + @overlapping(release, :submitted)).sorted()
}

// Returns the new release's id.
pub fn Book.add_release(
  edit self,
  employee: Employee,
  edit tx: Tx,
  contract_id: Str,
  wanted: Wanted,
  reason: Reason,
) -> Text {
  deal = @deals.get(contract_id)
    else fail error.bad_request("There's no such contract.", code: "unknown_contract")
  if deal.stage is not :signed {
    fail error.conflict("That deal isn't signed.", code: "not_signed")
  }

  if @releases.find(it => it.open_for, contract_id) is not none {
    fail error.conflict("That contract already has an open release.", code: "release_open")
  }

  release = Release(
    deal.contract(contract_id),
    wanted,
    reason,
    employee.stamp(tx.now),
  ) catch refusal {
    fail explained_for_release(refusal)
  }

  id = tx.new_id()
  @releases.insert(id, release)
  id
}

// ## Helpers

fn Book.overlapping(self, release: Release, stage: Stage) -> List<Text> {
  claim every id: Text {
    result.has(id)
      == (@deals.row(id) is some(deal) and deal.stage == stage and release.bears_on(deal.bid))
  }

  @in_stage(stage)
    .filter_map(((id, deal)) => if release.bears_on(deal.bid) { copy id } else { none })
}

fn explained_for_release(refusal: release_life.Refusal) -> error.Error {
  match refusal {
    :nothing_to_release =>
      error.conflict("The contract holds none of that.", code: "nothing_to_release")
    :closed => error.conflict("The release is closed.", code: "closed")
    :for_cause => error.conflict(
      "This release is for cause. Only the lawyer or the board may drop it, by rejecting it.",
      code: "for_cause",
    )
    :waiting_for(step) =>
      error.conflict("The release is waiting for: {step}.", code: "waiting_for_{step}")
  }
}
