// Writes a list of scopes in a form that depends only on what they reach. So the form shows nothing
// of where they came from, and repeats nothing.
import ./effort { Meter, Unlimited }
import ./scope { Scope, Seasons, Spot, reaches }
import ./tree { Branch, Node }

type Axis = category | territory | team | seasons

pub fn form(scopes: [Scope]) -> List<Scope> {
  claim every spot: Spot { reaches(result, spot) == reaches(scopes, spot) }

  var meter = Unlimited {}
  metered_form(scopes, edit meter)
}

pub fn metered_form(scopes: [Scope], edit meter: any Meter) -> List<Scope> {
  claim if succeeds {
    every spot: Spot { reaches(result, spot) == reaches(scopes, spot) }
  }

  form_along(scopes, Axis.all, edit meter)
}

// A rough measure of how much work a form within these scopes may take, for telling which of two to
// try first.
pub fn intricacy(scopes: [Scope]) -> i128 {
  var product = i128(scopes.size) * scopes.size
  for axis in Axis.all { product *= named_along(scopes, axis).size + 1 }
  product
}

// Cuts the scopes into layers along the first axis, finds each layer's form, and joins the layers
// wherever they agree.
fn form_along(scopes: [Scope], axes: [Axis], edit meter: any Meter) -> List<Scope> {
  claim if succeeds {
    every spot: Spot { reaches(result, spot) == reaches(scopes, spot) }
  }

  decreases axes.size

  if scopes.is_empty() or axes.is_empty() { return copy scopes }
  var pieces = List<Scope>(), bulk_so_far = 0
  cuts = layers(scopes, axes[0], edit meter)
  for done, layer in cuts {
    invariant every spot: Spot {
      reaches(pieces, spot) == (reaches(cuts[..done], spot) and reaches(scopes, spot))
    }

    inside = scope.metered_overlap([layer], scopes, edit meter)

    // allow(deep-input): there are four axes.
    parts = form_along(inside, axes[1..], edit meter)
    bulk_so_far += scope.bulk(parts)
    meter.check_bulk(bulk_so_far)
    pieces.append(parts)
  }

  joined(pieces, axes[0], edit meter)
}

const whole_tree = Branch { within: tree.root }
const all_seasons = Seasons { first: 1900, last: 2999 }

const everything = Scope {
  category: whole_tree,
  territory: whole_tree,
  team: whole_tree,
  seasons: all_seasons,
}

// Divides everything at each node that the scopes name. Seasons are joined without being cut first.
fn layers(scopes: [Scope], axis: Axis, edit meter: any Meter) -> List<Scope> {
  claim if succeeds {
    every spot: Spot { reaches(result, spot) }
  }

  tops = named_along(scopes, axis)
  meter.spend(2 * tops.size * tops.size)
  match axis {
    :category => tree.cells(tops).map(category => Scope { ..everything, category })
    :territory => tree.cells(tops).map(territory => Scope { ..everything, territory })
    :team => tree.cells(tops).map(team => Scope { ..everything, team })
    :seasons => [everything]
  }
}

fn named_along(scopes: [Scope], axis: Axis) -> List<Node> {
  match axis {
    :category => tree.named_in(scopes.map(it => copy it.category))
    :territory => tree.named_in(scopes.map(it => copy it.territory))
    :team => tree.named_in(scopes.map(it => copy it.team))
    :seasons => []
  }
}

// Joins the pieces that differ only along `axis`.
fn joined(pieces: [Scope], axis: Axis, edit meter: any Meter) -> List<Scope> {
  claim if succeeds {
    every spot: Spot { reaches(result, spot) == reaches(pieces, spot) }
  }

  rows = pieces.group_by(piece => widened(piece, axis)).entry_list()
  prove every piece in pieces {
    any row in rows { row.key == widened(piece, axis) and row.value.has(piece) }
  }

  prove every row in rows {
    every piece in row.value { pieces.has(piece) }
  }

  var found = List<Scope>()
  for done, row in rows {
    invariant every spot: Spot {
      reaches(found, spot)
        == any earlier in rows[..done] { earlier.key.has(spot) and reaches(earlier.value, spot) }
    }

    found.append(joined_in(row.key, row.value, edit meter))
  }

  found
}

// What's left of a row once its gaps are taken out comes in the fewest parts, however the pieces
// were cut.
fn joined_in(row: Scope, pieces: [Scope], edit meter: any Meter) -> List<Scope> {
  claim if succeeds {
    every spot: Spot {
      reaches(result, spot) == (row.has(spot) and reaches(pieces, spot))
    }
  }

  gaps = rest_of(row, pieces, edit meter)
  rest_of(row, gaps, edit meter)
}

fn widened(piece: Scope, axis: Axis) -> Scope {
  claim every spot: Spot {
    if piece.has(spot) { result.has(spot) }
  }

  match axis {
    :category => Scope { ..piece, category: whole_tree }
    :territory => Scope { ..piece, territory: whole_tree }
    :team => Scope { ..piece, team: whole_tree }
    :seasons => Scope { ..piece, seasons: all_seasons }
  }
}

fn rest_of(row: Scope, cuts: [Scope], edit meter: any Meter) -> List<Scope> {
  claim if succeeds {
    every spot: Spot {
      reaches(result, spot) == (row.has(spot) and not reaches(cuts, spot))
    }
  }

  scope.metered_without([row], cuts, edit meter).sorted_by(part => {
    (part.category.within[..], part.territory.within[..], part.team.within[..])
  })
}
