// Short ways to write terms in tests.
import ./names { SponsorId }
import ./scope { Scope, Season, Seasons }
import ./terms { Contract, Item, Price, Stamp }
import ./tree { Branch, Node }

// Reads "/drinks -/drinks/beer" as drinks except beer.
pub fn branch(text: Str) -> Branch {
  nodes = text.split(' ').map(word => Node.of(word.trim_prefix("-")) else panic("that's no path"))
  Branch { within: nodes[0], except: copy nodes[1..] }
}

pub fn scope_of(
  category: Str,
  territory: Str = "/",
  team: Str = "/",
  first: Season = 2027,
  last: Season = 2029,
) -> Scope {
  Scope {
    category: branch(category),
    territory: branch(territory),
    team: branch(team),
    seasons: Seasons { first, last },
  }
}

pub fn item_of(scope: Scope, price: Price = 1000, exclusive: Bool = true) -> Item {
  Item { scopes: [scope], exclusive, price }
}

pub fn contract_of(sponsor: SponsorId, items: List<Item>) -> Contract {
  Contract { id: "with {sponsor}", sponsor, items }
}

pub fn stamp_of(by: Str) -> Stamp { Stamp { by, at: Moment.epoch() } }
