// The stored data, and the rules that every change to it has to follow.
import error
import server/saved_state { Tx }
import server/store
import ./book { Book }
import ./names { Name, SponsorId }
import ./tree { Node }

pub data Sponsor { name: Name }

pub type Role = admin | sales | lawyer | board | sponsor

// `sponsor` is the company that they speak for.
pub data Person { name: Text, role: Role, sponsor: SponsorId? = none }
  where (role is :sponsor) == (sponsor is not none)

pub type State {
  pub people: store.Table<Text, Person> = store.Table(),  // by account id
  pub sponsors: store.Table<Text, Sponsor> = store.Table(),
  pub catalog: store.Table<(Text, Node), Name> = store.Table(),  // by kind and path
  pub book: Book = Book(),
}

pub State is store.Tables

pub const database = saved_state.Database<State>.new()

pub fn State.check_sponsor(self, id: Str) {
  error.check(@sponsors.has(id), "There's no such sponsor.", code: "unknown_sponsor")
}

pub State is saved_state.Stored {
  keeps_members = true

  fn rules(before: State, after: State, edit tx: Tx) {
    // A new table won't compile until it's listed here.
    State { people: _, sponsors, catalog, book } = after

    sponsors_stay = sponsors.all_changes(before.sponsors, (id, _, _) => sponsors.has(id))
    kept_sponsors = tx.keeps_rule("a sponsor is never removed", sponsors_stay)
    proved require kept_sponsors

    catalog_stays = catalog.all_old_rows(before.catalog, _ => false)
    kept_catalog = tx.keeps_rule("the catalog is only added to", catalog_stays)
    proved require kept_catalog

    book.guard_rules(before.book, before.people.get(tx.user_id), edit tx)
  }
}
