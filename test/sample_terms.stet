// The terms that the scripts send. These types are their own, so that a script sees the server as
// any client does.
import json { Json }

pub data Branch { within: Text, except: List<Text> = [] }
pub data Seasons { first: Int, last: Int }
pub data Scope is Json { category: Branch, territory: Branch, team: Branch, seasons: Seasons }
pub data RightToMatch { scopes: List<Scope>, priority: Int, days_to_answer: Int = 365 }

// By default, it has the highest price that the server takes.
pub data Item is Json {
  scopes: List<Scope>,
  exclusive: Bool = true,
  price: Int = 100_000_000_000,
  right_to_match: RightToMatch? = none,
}

pub fn scope(category: Str, territory: Str, team: Str, first: Int, last: Int) -> Scope {
  Scope {
    category: Branch { within: category },
    territory: Branch { within: territory },
    team: Branch { within: team },
    seasons: Seasons { first, last },
  }
}

// Returns a category, in all territories and for all teams.
pub fn category(path: Str, first: Int, last: Int) -> Scope { scope(path, "/", "/", first, last) }

pub fn everything(first: Int, last: Int) -> Scope { category("/", first, last) }
