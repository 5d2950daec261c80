// The releases, each of which takes rights out of one signed contract.
part of book

data ReleaseIndexes { open_for: store.Index<Text> }

ReleaseIndexes is store.Indexes<Text, Release> {
  fn add_keys(edit self, _id: Text, release: Release) {
    // So a contract can't change under an open release, and what that shows stays exact.
    if release.stage is :open { @open_for.add_unique(release.entry.contract) }
  }
}

// ## For the club

pub fn Book.release(self, _: Employee, id: Str) -> Release { error.found(@releases.get(id)) }

// Returns the new release's id.
pub fn Book.add_release(
  edit self,
  employee: Employee,
  edit tx: Tx,
  contract_id: Str,
  wanted: Wanted,
  reason: Reason,
) -> Text {
  deal = @deals.get(contract_id)
    else fail error.bad_request("There's no such contract.", code: "unknown_contract")
  if deal.stage is not :signed {
    fail error.conflict("That deal isn't signed.", code: "not_signed")
  }

  if @releases.find(it => it.open_for, contract_id) is not none {
    fail error.conflict("That contract already has an open release.", code: "release_open")
  }

  release = Release(
    deal.contract(contract_id),
    wanted,
    reason,
    employee.stamp(tx.now),
  ) catch refusal {
    fail explained_for_release(refusal)
  }

  id = tx.new_id()
  @releases.insert(id, release)
  id
}

// ## Helpers

fn explained_for_release(refusal: release_life.Refusal) -> error.Error {
  match refusal {
    :nothing_to_release =>
      error.conflict("The contract holds none of that.", code: "nothing_to_release")
  }
}
