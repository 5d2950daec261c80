// Short ways to write terms in tests.
import ./deal { Deal }
import ./names { SponsorId }
import ./scope { Scope, Season, Seasons }
import ./terms { Contract, Days, Item, Price, Priority, RightToMatch, Stamp }
import ./tree { Branch, Node }

// Reads "/drinks -/drinks/beer" as drinks except beer.
pub fn branch(text: Str) -> Branch {
  nodes = text.split(' ').map(word => Node.of(word.trim_prefix("-")) else panic("that's no path"))
  Branch { within: nodes[0], except: copy nodes[1..] }
}

pub fn scope_of(
  category: Str,
  territory: Str = "/",
  team: Str = "/",
  first: Season = 2027,
  last: Season = 2029,
) -> Scope {
  Scope {
    category: branch(category),
    territory: branch(territory),
    team: branch(team),
    seasons: Seasons { first, last },
  }
}

// `below` is "" for all drinks, or a path below them such as "/beer".
pub fn drinks(below: Str, first: Season = 2027, last: Season = 2033) -> Scope {
  scope_of("/drinks{below}", first: first, last: last)
}

pub fn item_of(scope: Scope, price: Price = 1000, exclusive: Bool = true) -> Item {
  Item { scopes: [scope], exclusive, price }
}

// These are for 2027-2029, as `scope_of` has it.
pub fn beer(price: Price = 1000) -> Item { item_of(scope_of("/drinks/beer"), price) }
pub fn water(price: Price = 400) -> Item { item_of(scope_of("/drinks/water"), price) }
pub fn banks(price: Price = 5000) -> Item { item_of(scope_of("/banks"), price) }

pub fn beer_in(season: Season, price: Price = 1000) -> Item {
  item_of(drinks("/beer", season, season), price)
}

pub fn water_in(season: Season, price: Price = 400) -> Item {
  item_of(drinks("/water", season, season), price)
}

// Returns an item for `own` that grants a right to match within `right`.
pub fn granting(own: Scope, right: Scope, priority: Priority, days: Days = 10) -> Item {
  Item {
    ..item_of(own),
    right_to_match: RightToMatch { scopes: [right], priority, days_to_answer: days },
  }
}

// Returns an item for 2026 that brings a right to match within `scope`.
pub fn matchable(scope: Scope, priority: Priority, days: Days = 10) -> Item {
  Item {
    ..item_of(Scope { ..scope, seasons: Seasons { first: 2026, last: 2026 } }, exclusive: false),
    right_to_match: RightToMatch { scopes: [scope], priority, days_to_answer: days },
  }
}

pub fn contract_of(sponsor: SponsorId, items: List<Item>) -> Contract {
  Contract { id: "with {sponsor}", sponsor, items, signed_at: Moment.epoch() }
}

pub fn stamp_of(by: Str) -> Stamp { Stamp { by, at: Moment.epoch() } }

// Sara has entered and submitted it.
pub fn submitted(sponsor: SponsorId, items: List<Item>) -> Deal {
  var deal = Deal(sponsor, items, stamp_of("sara"))
  deal.submit([])
  deal
}

// Gives its first version both approvals, without looking at any contracts.
pub fn approved(take deal: Deal) -> Deal {
  deal.approve_as_lawyer(1, [], stamp_of("lia"))
  deal.approve_as_board(1, [], stamp_of("beto"))
  deal
}
