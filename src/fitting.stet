// Fits a piece to a client: first the blend of sizes, and then her lengths.
import ./blending
import ./client { Client }
import ./grade { Grade }
import ./lanes { Ramp }
import ./lengths { Band }
import ./order
import ./outlines { Piece, Points }
import ./units { Coordinate, Mm }

// Why a piece can't be made to fit this client.
pub data Misfit { piece: Text, message: Text }

// Replaces `shape` with the piece's new outline. `extras` has what's added to each of the rules'
// lengths, and `along` is only room to work in.
pub fn fit(
  piece: Piece,
  traced: Points,
  grade: Grade,
  client: Client,
  extras: [Mm],
  edit shape: Points,
  edit along: List<F64>,
) {
  claim if succeeds { order.are_in_order(piece.marks, traced, shape) }

  check_bands(piece, grade.bands, extras)
  blending.blend(traced, grade, client, edit shape, edit along)
  lengthen(traced, grade.bands, extras, edit shape)
  check_order(piece, traced, shape)
}

fn check_order(piece: Piece, traced: Points, shape: Points) {
  claim if succeeds { order.are_in_order(piece.marks, traced, shape) }

  if order.crossed_marks(piece.marks, traced, shape) is some((first, second)) {
    names = "{piece.marks[first].name} and {piece.marks[second].name}"
    fail Misfit { piece: piece.name, message: "{names} would meet or pass each other" }
  }

  if lanes.first_fold(traced, shape) is some(at) {
    (x, y) = (units.brief(Mm.units(traced.xs[at])), units.brief(Mm.units(traced.ys[at])))
    fail Misfit { piece: piece.name, message: "its outline would fold back at {x} {y}" }
  }
}

pub fn check_bands(piece: Piece, bands: [Band], extras: [Mm]) {
  if Coordinate.of(bands.sum(band => extras[band.length].abs())) is none {
    fail Misfit { piece: piece.name, message: "its length would change by more than 100 m" }
  }

  for band in bands {
    extra = extras[band.length]
    if band.height() + extra <= 0 {
      (wanted, room) = (units.brief(-extra), units.brief(band.height()))
      fail Misfit { piece: piece.name, message: "{wanted} mm can't come out of a {room} mm band" }
    }
  }
}

fn lengthen(traced: Points, bands: [Band], extras: [Mm], edit shape: Points) {
  for band in bands {
    extra = extras[band.length]
    ramp = Ramp(i32(band.fixed.units), i32(band.moving.units))
    move = if band.moving > band.fixed { extra } else { -extra }
    lanes.stretch(ramp, F32(move.units), traced.ys, edit shape.ys)
  }
}
