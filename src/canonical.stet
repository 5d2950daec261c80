// Writes a list of scopes in a form that depends only on what they reach. So the form shows nothing
// of where they came from, and repeats nothing.
import ./scope { Scope, Seasons, Spot, reaches }
import ./tree { Branch }

type Axis = category | territory | team | seasons

pub fn form(scopes: [Scope]) -> List<Scope> {
  claim every spot: Spot { reaches(result, spot) == reaches(scopes, spot) }

  form_along(scopes, Axis.all)
}

// Cuts the scopes into layers along the first axis, finds each layer's form, and joins the layers
// wherever they agree.
fn form_along(scopes: [Scope], axes: [Axis]) -> List<Scope> {
  claim every spot: Spot { reaches(result, spot) == reaches(scopes, spot) }
  decreases axes.size

  if scopes.is_empty() or axes.is_empty() { return copy scopes }
  var pieces = List<Scope>()
  cuts = layers(scopes, axes[0])
  for done, layer in cuts {
    invariant every spot: Spot {
      reaches(pieces, spot) == (reaches(cuts[..done], spot) and reaches(scopes, spot))
    }

    // allow(deep-input): there are four axes.
    pieces.append(form_along(scope.overlap([layer], scopes), axes[1..]))
  }

  joined(pieces, axes[0])
}

const whole_tree = Branch { within: tree.root }
const all_seasons = Seasons { first: 1900, last: 2999 }

const everything = Scope {
  category: whole_tree,
  territory: whole_tree,
  team: whole_tree,
  seasons: all_seasons,
}

// Divides everything at each node that the scopes name. Seasons are joined without being cut first.
fn layers(scopes: [Scope], axis: Axis) -> List<Scope> {
  claim every spot: Spot { reaches(result, spot) }

  match axis {
    :category => tree.cells(scopes.map(it => copy it.category))
      .map(category => Scope { ..everything, category })
    :territory => tree.cells(scopes.map(it => copy it.territory))
      .map(territory => Scope { ..everything, territory })
    :team => tree.cells(scopes.map(it => copy it.team)).map(team => Scope { ..everything, team })
    :seasons => [everything]
  }
}

// Joins the pieces that differ only along `axis`.
fn joined(pieces: [Scope], axis: Axis) -> List<Scope> {
  claim every spot: Spot { reaches(result, spot) == reaches(pieces, spot) }

  rows = pieces.group_by(piece => widened(piece, axis)).entry_list()
  prove every piece in pieces {
    any row in rows { row.key == widened(piece, axis) and row.value.has(piece) }
  }

  prove every row in rows {
    every piece in row.value { pieces.has(piece) }
  }

  rows.flat_map(row => joined_in(row.key, row.value))
}

// What's left of a row once its gaps are taken out comes in the fewest parts, however the pieces
// were cut.
fn joined_in(row: Scope, pieces: [Scope]) -> List<Scope> {
  claim every spot: Spot {
    reaches(result, spot) == (row.has(spot) and reaches(pieces, spot))
  }

  gaps = rest_of(row, pieces)
  rest_of(row, gaps)
}

fn widened(piece: Scope, axis: Axis) -> Scope {
  claim every spot: Spot {
    if piece.has(spot) { result.has(spot) }
  }

  match axis {
    :category => Scope { ..piece, category: whole_tree }
    :territory => Scope { ..piece, territory: whole_tree }
    :team => Scope { ..piece, team: whole_tree }
    :seasons => Scope { ..piece, seasons: all_seasons }
  }
}

fn rest_of(row: Scope, cuts: [Scope]) -> List<Scope> {
  claim every spot: Spot {
    reaches(result, spot) == (row.has(spot) and not reaches(cuts, spot))
  }

  scope.without([row], cuts).sorted_by(part => {
    (part.category.within[..], part.territory.within[..], part.team.within[..])
  })
}
