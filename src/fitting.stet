// Fits the whole pattern to a client: first the blend of sizes, and then her lengths.
import ./blending
import ./client { Client }
import ./lanes { Ramp }
import ./lengths { Band }
import ./order
import ./outlines { Piece, Points }
import ./rules { Rules }
import ./units { Coordinate, Mm }

pub data Fitting {
  shapes: List<Points>,  // the new outline of each piece
  extras: List<Mm>,      // what was added to each of the rules' lengths
}

// Why a piece can't be made to fit this client.
pub data Misfit { piece: Text, message: Text }

pub fn fit(pieces: [Piece], rules: Rules, client: Client) -> Fitting {
  claim if succeeds {
    result.shapes.size == pieces.size and every i, piece in pieces {
      order.are_in_order(piece.marks, piece.points, result.shapes[i])
    }
  }

  fitting = reshape(pieces, rules, client)
  for index, piece in pieces { check_order(piece, fitting.shapes[index]) }
  fitting
}

fn check_order(piece: Piece, shape: Points) {
  claim if succeeds { order.are_in_order(piece.marks, piece.points, shape) }

  if order.crossed_marks(piece.marks, piece.points, shape) is some((first, second)) {
    names = "{piece.marks[first].name} and {piece.marks[second].name}"
    fail Misfit { piece: piece.name, message: "{names} would meet or pass each other" }
  }

  if lanes.first_fold(piece.points, shape) is some(at) {
    (x, y) =
      (units.brief(Mm.units(piece.points.xs[at])), units.brief(Mm.units(piece.points.ys[at])))
    fail Misfit { piece: piece.name, message: "its outline would fold back at {x} {y}" }
  }
}

fn reshape(pieces: [Piece], rules: Rules, client: Client) -> Fitting {
  var shapes = List.filled_by(pieces.size, index => {
    blending.blend(pieces[index].points, rules.grades[index], client)
  })

  extras = List.filled_by(rules.lengths.size, index => {
    length = rules.lengths[index]
    measured = client.lengths[index] else return Mm(0)
    length.extra(measured, pieces[length.piece].points, shapes[length.piece])
  })

  for index, piece in pieces {
    lengthen(piece, rules.grades[index].bands, extras, edit shapes[index])
  }

  Fitting { shapes, extras }
}

fn lengthen(piece: Piece, bands: [Band], extras: [Mm], edit shape: Points) {
  if Coordinate.of(bands.sum(band => extras[band.length].abs())) is none {
    fail Misfit { piece: piece.name, message: "its length would change by more than 100 m" }
  }

  for band in bands {
    extra = extras[band.length]
    if band.height() + extra <= 0 {
      (wanted, room) = (units.brief(-extra), units.brief(band.height()))
      fail Misfit { piece: piece.name, message: "{wanted} mm can't come out of a {room} mm band" }
    }

    ramp = Ramp(i32(band.fixed.units), i32(band.moving.units))
    move = if band.moving > band.fixed { extra } else { -extra }
    lanes.stretch(ramp, F32(move.units), piece.points.ys, edit shape.ys)
  }
}
