// Short ways to write scopes in tests.
import ./scope { Scope, Season, Seasons }
import ./tree { Branch, Node }

// Reads "/drinks -/drinks/beer" as drinks except beer.
pub fn branch(text: Str) -> Branch {
  nodes = text.split(' ').map(word => Node.of(word.trim_prefix("-")) else panic("that's no path"))
  Branch { within: nodes[0], except: copy nodes[1..] }
}

pub fn scope_of(
  category: Str,
  territory: Str = "/",
  team: Str = "/",
  first: Season = 2027,
  last: Season = 2029,
) -> Scope {
  Scope {
    category: branch(category),
    territory: branch(territory),
    team: branch(team),
    seasons: Seasons { first, last },
  }
}
