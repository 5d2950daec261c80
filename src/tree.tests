import ./samples { branch }

test "a path has one spelling" {
  expect Node.of(each("/", "/drinks", "/drinks/soft-drinks")) is not none
  expect Node.of(each("", "drinks", "/drinks/", "//", "/Drinks", "/drinks//beer", "/a/..")) is none
}

test "a node lies in its ancestors, and not in a name that only begins alike" {
  expect lies_in("/drinks/beer", each("/", "/drinks", "/drinks/beer"))
  expect not lies_in("/drinks/beer", each("/drink", "/drinks/be", "/drinks/beer/lager", "/beer"))
}

test "an exception has to be below its branch" {
  sent = each(`{"within":"/a","except":["/b"]}`, `{"within":"/a","except":["/a"]}`)
  expect json.try_decode<Branch>(sent) is none
}

test "an overlap keeps the exceptions of both sides that matter" {
  drinks = branch("/drinks -/drinks/water -/drinks/alcoholic/wine/red")
  alcoholic = branch("/drinks/alcoholic -/drinks/alcoholic/wine")
  expect drinks.overlap(alcoholic) == alcoholic
  expect drinks.overlap(branch("/drinks/water/sparkling")) is none
  expect drinks.overlap(branch("/banks")) is none
}

test "what the other side excepts is left over" {
  alcoholic = branch("/drinks/alcoholic -/drinks/alcoholic/wine")
  expect branch("/drinks").without(alcoholic)
    == [branch("/drinks -/drinks/alcoholic"), branch("/drinks/alcoholic/wine")]
  expect alcoholic.without(branch("/drinks")).is_empty()
}
