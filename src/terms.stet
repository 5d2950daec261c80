// What a deal sells.
import json { Json }
import ./names { SponsorId }
import ./scope { Scope, Spot, reaches }

pub type Reais = Decimal(2)
pub type Price = Reais where 0 <= it <= 100_000_000_000

pub type Priority = Int where 1 <= it <= 1000
pub type Days = Int where 1 <= it <= 365

// A right to match other sponsors' offers within these scopes. Priority 1 is asked first.
pub data RightToMatch { scopes: List<Scope>, priority: Priority, days_to_answer: Days }

// A part of a deal that has a price of its own.
pub data Item {
  scopes: List<Scope>,
  exclusive: Bool,
  price: Price,
  right_to_match: RightToMatch? = none,
}

pub Item is Json

// Whether it's the same as `other`, at that price or a higher one.
pub fn Item.is_no_better_than(self, other: Item) -> Bool {
  @price >= other.price and self == Item { ..other, price: @price }
}

pub fn scopes_of(items: [Item]) -> List<Scope> {
  claim every spot: Spot {
    reaches(result, spot) == any item in items { reaches(item.scopes, spot) }
  }

  items.flat_map(item => copy item.scopes)
}

// Whether `parts` are just `wholes`, cut up and priced in parts. It relies on the checks that every
// request's items get: none is empty, and no two overlap.
pub fn divides(parts: [Item], wholes: [Item]) -> Bool {
  claim result == is_division(parts, wholes)

  parts.all(part => wholes.any(whole => part.is_part_of(whole)))
    and wholes.all(whole => whole.is_made_up_by(parts))
}

fn Item.is_made_up_by(self, parts: [Item]) -> Bool {
  claim result == @is_whole_in(parts)

  own = parts.filter(part => part.is_part_of(self))
  covered = scopes_of(own)
  prove own == parts.filter(part => part.lies_in(self))
  prove every spot: Spot {
    reaches(covered, spot)
      == any part in parts { part.lies_in(self) and reaches(part.scopes, spot) }
  }

  own.sum(part => part.price.units) == @price.units and scope.covers(covered, @scopes)
}

fn Item.is_part_of(self, whole: Item) -> Bool {
  claim result == @lies_in(whole)

  @exclusive == whole.exclusive
    and @right_to_match == whole.right_to_match
    and scope.covers(whole.scopes, @scopes)
}

pub spec fn is_division(parts: [Item], wholes: [Item]) -> Bool {
  (every part in parts {
    any whole in wholes { part.lies_in(whole) }
  }) and every whole in wholes { whole.is_whole_in(parts) }
}

// Whether those of `parts` that lie in this item cover it, and add up to its price.
spec fn Item.is_whole_in(self, parts: [Item]) -> Bool {
  opaque
  parts.filter(part => part.lies_in(self)).sum(part => part.price.units) == @price.units
    and every spot: Spot {
      if reaches(@scopes, spot) {
        any part in parts { part.lies_in(self) and reaches(part.scopes, spot) }
      }
    }
}

spec fn Item.lies_in(self, whole: Item) -> Bool {
  opaque
  @exclusive == whole.exclusive and @right_to_match == whole.right_to_match and every spot: Spot {
    if reaches(@scopes, spot) { reaches(whole.scopes, spot) }
  }
}

// A deal that has been signed. Its `items` have just what it still holds, which may be nothing.
pub data Contract { id: Text, sponsor: SponsorId, items: List<Item>, signed_at: Moment }

pub spec fn Contract.holds(self, spot: Spot) -> Bool {
  any item in @items { reaches(item.scopes, spot) }
}

// Who did something, and when.
pub data Stamp is Json { by: Text, at: Moment }
