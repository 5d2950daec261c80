// What a contract holds, and what's left of that once a part is taken out.
import json { Json }
import ./scope { Scope, Spot, reaches }
import ./terms { Item, RightToMatch }

// Where a sponsor has the rights themselves, and where it may match. The two are independent.
pub data Holding is Json { scopes: List<Scope>, match_scopes: List<Scope> }

pub fn of_item(item: Item) -> Holding {
  claim result.scopes == item.scopes
  claim every spot: Spot { reaches(result.match_scopes, spot) == may_match(item, spot) }

  Holding { scopes: item.scopes, match_scopes: item.right_to_match?.scopes else [] }
}

// Returns all that any of the items holds. The parts of a divided item all grant the same right,
// which this lists once.
pub fn of_all(items: [Item]) -> Holding {
  claim every spot: Spot {
    reaches(result.scopes, spot) == (any item in items { reaches(item.scopes, spot) })
      and reaches(result.match_scopes, spot) == any item in items { may_match(item, spot) }
  }

  granted = items.flat_map(item => of_item(item).match_scopes)
  prove every spot: Spot {
    reaches(granted, spot) == any item in items { may_match(item, spot) }
  }

  Holding { scopes: terms.scopes_of(items), match_scopes: distinct(granted) }
}

fn distinct(scopes: [Scope]) -> List<Scope> {
  claim every spot: Spot { reaches(result, spot) == reaches(scopes, spot) }

  Set.of(scopes).keys()
}

// Returns each item without `cut`. An item or a right that has nothing left stays, with no scopes.
pub fn without(items: [Item], cut: Holding) -> List<Item> {
  claim are_left_of(result, items, cut)

  items.map(item => left_of(item, cut))
}

fn left_of(item: Item, cut: Holding) -> Item {
  claim is_left_of(result, item, cut)

  right_to_match = item.right_to_match.map(right => {
    RightToMatch { ..right, scopes: scope.without(right.scopes, cut.match_scopes) }
  })

  Item { ..item, scopes: scope.without(item.scopes, cut.scopes), right_to_match }
}

pub spec fn are_left_of(left: [Item], items: [Item], cut: Holding) -> Bool {
  left.size == items.size
    and every position, item in items { is_left_of(left[position], item, cut) }
}

// Whether `left` has just what `item` has outside `cut`, on the same terms.
pub spec fn is_left_of(left: Item, item: Item, cut: Holding) -> Bool {
  (left.exclusive, left.price) == (item.exclusive, item.price)
    and left.right_to_match?.priority == item.right_to_match?.priority
    and left.right_to_match?.days_to_answer == item.right_to_match?.days_to_answer
    and every spot: Spot {
      reaches(left.scopes, spot) == (reaches(item.scopes, spot) and not reaches(cut.scopes, spot))
        and may_match(left, spot) == (may_match(item, spot) and not reaches(cut.match_scopes, spot))
    }
}

pub spec fn may_match(item: Item, spot: Spot) -> Bool {
  item.right_to_match is some(right) and reaches(right.scopes, spot)
}
