// Scopes for the tests that generate their inputs.
import ./scope { Scope, Seasons }
import ./tree { Branch, Node }

// Generated scopes are drawn from a tree this small, so that they often overlap.
pub const nodes: List<Node> = ["/", "/a", "/a/b", "/a/b/c", "/a/bc", "/d"]

pub type Pick = Int where 0 <= it < 6
pub data DrawnBranch { within: Pick, except: [Pick; 2] }
pub data DrawnScope { branches: [DrawnBranch; 3], seasons: [Pick; 2] }

// The model works on a path's steps, and calls nothing of the code's.
pub fn is_at_or_below(node: Str, top: Str) -> Bool {
  steps = node.split('/').filter(step => not step.is_empty())
  top_steps = top.split('/').filter(step => not step.is_empty())
  steps.first_items(top_steps.size) == top_steps
}

fn DrawnBranch.branch(self) -> Branch {
  within = nodes[@within]
  except = @except.map(pick => copy nodes[pick])
  Branch { within, except: except.filter(node => node != within and is_at_or_below(node, within)) }
}

pub fn DrawnScope.scope(self) -> Scope {
  [one, other] = @seasons
  Scope {
    category: @branches[0].branch(),
    territory: @branches[1].branch(),
    team: @branches[2].branch(),
    seasons: Seasons { first: 2025 + min(one, other), last: 2025 + max(one, other) },
  }
}
