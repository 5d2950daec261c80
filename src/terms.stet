// What a deal sells.
import json { Json }
import ./names { SponsorId }
import ./scope { Scope }

pub type Reais = Decimal(2)
pub type Price = Reais where 0 <= it <= 100_000_000_000

pub type Priority = Int where 1 <= it <= 1000
pub type Days = Int where 1 <= it <= 365

// A right to match other sponsors' offers within these scopes. Priority 1 is asked first.
pub data RightToMatch { scopes: List<Scope>, priority: Priority, days_to_answer: Days }

// A part of a deal that has a price of its own.
pub data Item {
  scopes: List<Scope>,
  exclusive: Bool,
  price: Price,
  right_to_match: RightToMatch? = none,
}

pub Item is Json

// Whether it's the same as `other`, at that price or a higher one.
pub fn Item.is_no_better_than(self, other: Item) -> Bool {
  @price >= other.price and self == Item { ..other, price: @price }
}

// A deal that has been signed.
pub data Contract { id: Text, sponsor: SponsorId, items: List<Item>, signed_at: Moment }

// Who did something, and when.
pub data Stamp is Json { by: Text, at: Moment }
