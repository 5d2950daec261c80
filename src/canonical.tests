import ./drawn { DrawnScope }
import ./effort { Effort }
import ./samples { scope_of }

test "parts are joined, and repeats are dropped" {
  expect form([
    scope_of("/drinks/beer", first: 2029),
    scope_of("/drinks -/drinks/beer -/drinks/beer -/drinks/beer/zero"),
    scope_of("/drinks/beer", "/br", last: 2028),
    scope_of("/drinks/beer", "/ -/br", last: 2028),
  ]) == [scope_of("/drinks")]
}

test "a category is still more than its children" {
  children = [scope_of("/drinks/beer"), scope_of("/drinks/water")]
  expect form(children.reversed()) == children
}

test "no two scopes of a form overlap, and a form is its own form" (drawn: [DrawnScope; 4]) {
  parts = form(drawn.map(it => it.scope()))
  for at, part in parts { expect not scope.meet(parts[..at], [part]) }
  expect form(parts.reversed()) == parts
}

test "a limit on the work never changes a form" (drawn: [DrawnScope; 4], steps: u16) {
  scopes = drawn.map(it => it.scope())
  var effort = Effort(steps, max_bulk: 1_500_000)
  limited = metered_form(scopes, edit effort) catch _ { form(scopes) }
  expect limited == form(scopes) and effort.spent <= steps
}
