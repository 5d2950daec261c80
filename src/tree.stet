// Categories, territories and teams each form a tree, and this module does set arithmetic on one.
//
// A node is always more than its listed children: "/drinks" except "/drinks/beer" has every other
// drink, even one that nobody has named yet. So no answer here changes when the catalog grows.
import json { Json }
import ./names { is_slug }

pub const root: Node = "/"

// A node is named by its path from the root, as in "/drinks/alcoholic/beer".
pub type Node = Text
  where it.starts_with("/") and is_spelled_right(it), "must be a path such as /drinks/beer"

fn is_spelled_right(path: Str) -> Bool {
  steps = path.strip_prefix("/") else return false
  path.size <= 200 and (steps.is_empty() or steps.split('/').all(step => is_slug(step)))
}

// Whether `node` is `ancestor` or anything below it.
pub fn lies_in(node: Node, ancestor: Node) -> Bool {
  // Whole steps have to match, so "/drinks" isn't in "/drink".
  claim result == (ancestor == root or ancestor.parts('/').is_prefix_of(node.parts('/'))) by {
    steps_of_prefix(ancestor, node)
  }

  ancestor == "/"
    or (node.starts_with(ancestor) and (node.size == ancestor.size or node[ancestor.size] == '/'))
}

proof fn steps_of_prefix(start: [u8], path: [u8]) {
  claim start.parts('/').is_prefix_of(path.parts('/'))
    == (start.is_prefix_of(path) and (path.size == start.size or path[start.size] == '/'))

  if start.is_prefix_of(path) and path.size > start.size and path[start.size] == '/' {
    // The path is `start`, a slash and the rest.
    prove path == start + ['/'] + path[start.size + 1..]

    // Splitting at that slash gives the steps of `start`, and then the rest.
    parts_join(start, '/', path[start.size + 1..])
  }

  if start.parts('/').is_prefix_of(path.parts('/')) {
    rest = path.parts('/')[start.parts('/').size..]
    prove path.parts('/') == start.parts('/') + rest
    parts_rejoin(start, start.parts('/'), ['/'])
    parts_rejoin(path, path.parts('/'), ['/'])
  }
}

// The nodes form a tree: no two lie in each other, and those above any node form one chain.
pub proof fn nodes_form_a_tree(a: Node, b: Node, c: Node) {
  claim lies_in(a, a) and lies_in(a, root)
  claim if lies_in(a, b) and lies_in(b, a) { a == b }
  claim if lies_in(a, b) and lies_in(b, c) { lies_in(a, c) }
  claim if lies_in(a, b) and lies_in(a, c) { lies_in(b, c) or lies_in(c, b) }
}

// A node and all that's below it, apart from some exceptions. It always has its own top node, so
// it's never empty.
pub data Branch { within: Node, except: List<Node> = [] }
  where except.all(node => lies_in(node, within) and not lies_in(within, node)),
    "must only have exceptions that are below `within`"

pub Branch is Json

pub spec fn Branch.has(self, node: Node) -> Bool {
  lies_in(node, @within) and every exception in @except { not lies_in(node, exception) }
}

// Whether anything is in both. It's quicker than finding out what.
pub fn Branch.meets(self, other: Branch) -> Bool {
  claim result == (@has(@lower_top(other)) and other.has(@lower_top(other)))
  claim every node: Node {
    if @has(node) and other.has(node) { result }
  }

  @holds(other.within) or other.holds(@within)
}

// If two branches share any node, they share this one.
pub spec fn Branch.lower_top(self, other: Branch) -> Node {
  if lies_in(other.within, @within) { other.within } else { @within }
}

pub fn Branch.contains(self, other: Branch) -> Bool {
  claim every node: Node {
    if result and other.has(node) { @has(node) }
  }

  self == other or (@holds(other.within) and not @except.any(exception => other.holds(exception)))
}

fn Branch.holds(self, node: Node) -> Bool {
  claim result == @has(node)

  lies_in(node, @within) and not @except.any(exception => lies_in(node, exception))
}

// Returns what's in both, or none if nothing is.
pub fn Branch.overlap(self, other: Branch) -> Branch? {
  claim every node: Node {
    (result is some(both) and both.has(node)) == (@has(node) and other.has(node))
  }

  match @way_to_overlap(other) {
    :other_as_is => other
    :cut_self => @excepting(other.except)
    :cut_other => other.excepting(@except)
    :apart => none
  }
}

// About how many pairs of exceptions `overlap` compares.
pub fn Branch.comparisons(self, other: Branch) -> Int {
  match @way_to_overlap(other) {
    :other_as_is | :apart => 0
    :cut_self => @comparisons_to_except(other.except)
    :cut_other => other.comparisons_to_except(@except)
  }
}

// `overlap` and `comparisons` both go by this, so that the count follows the work.
type WayToOverlap = other_as_is | cut_self | cut_other | apart

inline fn Branch.way_to_overlap(self, other: Branch) -> WayToOverlap {
  // Comparing two long lists of exceptions is slow, and there's often no need.
  if self == other or (@except.is_empty() and lies_in(other.within, @within)) {
    return :other_as_is
  }

  if lies_in(@within, other.within) { return :cut_self }
  if lies_in(other.within, @within) { :cut_other } else { :apart }
}

// Returns branches that together have what's in this one and not in `other`.
pub fn Branch.without(self, other: Branch) -> List<Branch> {
  claim every node: Node {
    (any part in result { part.has(node) }) == (@has(node) and not other.has(node))
  }

  // The lines below would give the same, but only by comparing every pair of exceptions, and
  // `comparisons` counts none for equal branches.
  if self == other { return [] }
  var parts = other.except.filter_map(exception => @overlap(Branch { within: exception }))
  if @excepting([other.within]) is some(outside) { parts.insert(0, outside) }
  parts
}

// Returns each node that `branches` name, in order.
pub fn named_in(branches: [Branch]) -> List<Node> {
  var named = Set<Node>()
  for branch in branches {
    named.add(branch.within)
    named.extend(branch.except)
  }

  named.keys().sorted()
}

// Divides the whole tree at each of `tops`, which are in order, and returns the cells from the top
// down.
pub fn cells(tops: [Node]) -> List<Branch> {
  claim every node: Node {
    any cell in result { cell.has(node) }
  }

  var found = List<Branch>(), rest = Branch { within: root }
  for top in reverse tops {
    invariant every node: Node {
      rest.has(node) or any cell in found { cell.has(node) }
    }

    smaller = rest.excepting([top]) else continue
    if rest.overlap(Branch { within: top }) is some(cell) { found.push(cell) }
    rest = smaller
  }

  found.push(rest)
  found.reversed()
}

// Returns what's left once `cuts` are taken out, adding only the exceptions that matter.
// `comparisons_to_except` has to count what its loop does.
fn Branch.excepting(self, cuts: [Node]) -> Branch? {
  claim every node: Node {
    (result is some(left) and left.has(node))
      == (@has(node) and every cut in cuts { not lies_in(node, cut) })
  }

  if cuts.any(cut => lies_in(@within, cut)) { return none }
  var except = copy @except
  for cut in cuts {
    if not lies_in(cut, @within) or except.any(wider => lies_in(cut, wider)) { continue }
    except.retain(kept => not lies_in(kept, cut))
    except.push(cut)
  }

  Branch { within: @within, except }
}

// About how many pairs `excepting` compares.
fn Branch.comparisons_to_except(self, cuts: [Node]) -> Int {
  added = cuts.count(cut => lies_in(cut, @within))
  added * (@except.size + added)
}
