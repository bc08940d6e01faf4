// Fits the whole pattern to a client: first the blend of sizes, and then her lengths.
import ./blending
import ./client { Client }
import ./lanes { Ramp }
import ./lengths { Band, LengthRule }
import ./order
import ./outlines { Piece, Pieces, Points }
import ./rules { Rules }
import ./units { Coordinate, Mm }

pub data Fitting {
  shapes: List<Points>,  // the new outline of each piece
  extras: List<Mm>,      // what was added to each of the rules' lengths
}

// Why a piece can't be made to fit this client.
pub data Misfit { piece: Text, message: Text }

pub fn fit(pieces: Pieces, rules: Rules, client: Client) -> Fitting {
  tested claim if succeeds {
    result.shapes.size == pieces.all.size and every i, piece in pieces.all {
      order.are_in_order(piece.marks, piece.points, result.shapes[i])
    }
  }

  fitting = reshape(pieces, rules, client)
  for index, piece in pieces.all { check_order(piece, fitting.shapes[index]) }
  fitting
}

fn check_order(piece: Piece, shape: Points) {
  claim if succeeds { order.are_in_order(piece.marks, piece.points, shape) }

  if order.crossed_marks(piece.marks, piece.points, shape) is some((first, second)) {
    names = "{piece.marks[first].name} and {piece.marks[second].name}"
    fail Misfit { piece: piece.name, message: "{names} would meet or pass each other" }
  }

  if lanes.first_fold(piece.points, shape) is some(at) {
    (x, y) =
      (units.brief(Mm.units(piece.points.xs[at])), units.brief(Mm.units(piece.points.ys[at])))
    fail Misfit { piece: piece.name, message: "its outline would fold back at {x} {y}" }
  }
}

fn reshape(pieces: Pieces, rules: Rules, client: Client) -> Fitting {
  grades = pieces.all.map(piece => rules.grade_of(piece))
  var along = List<F64>()
  var shapes = List.filled_by(grades.size, index => {
    var shape = Points {}
    blending.blend(pieces.all[index].points, grades[index], client, edit shape, edit along)
    shape
  })

  extras = List.filled_by(client.lengths.size, index => {
    measured = client.lengths[index] else return Mm(0)
    rule = LengthRule.read(rules.length_lines[index])
    gauge = pieces.named(rule.piece, rule.statement)
    rule.on(pieces.all[gauge]).extra(measured, shapes[gauge])
  })

  for index, piece in pieces.all {
    lengthen(piece, grades[index].bands, extras, edit shapes[index])
  }

  Fitting { shapes, extras }
}

fn lengthen(piece: Piece, bands: [Band], extras: [Mm], edit shape: Points) {
  if Coordinate.of(bands.sum(band => extras[band.length].abs())) is none {
    fail Misfit { piece: piece.name, message: "its length would change by more than 100 m" }
  }

  for band in bands {
    extra = extras[band.length]
    if band.height() + extra <= 0 {
      (wanted, room) = (units.brief(-extra), units.brief(band.height()))
      fail Misfit { piece: piece.name, message: "{wanted} mm can't come out of a {room} mm band" }
    }

    ramp = Ramp(i32(band.fixed.units), i32(band.moving.units))
    move = if band.moving > band.fixed { extra } else { -extra }
    lanes.stretch(ramp, F32(move.units), piece.points.ys, edit shape.ys)
  }
}
