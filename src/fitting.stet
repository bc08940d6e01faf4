// Fits a piece to a client: first the blend of sizes, and then her lengths.
import ./blending { furthest_blended }
import ./client { Client }
import ./formulas
import ./grade { Grade }
import ./lanes { Ramp }
import ./lengths { Band }
import ./order
import ./outlines { Piece, Points, furthest }
import ./traced_piece { TracedPiece }
import ./units { Coordinate, Mm }

part proofs/fitting

// How much a piece's bands may change in all, in micrometres.
const most_change = 100_000_000

// `lanes.is_stretched` gives a loose bound on how far a band moves a point: three times its change.
const furthest_lengthened = furthest_blended + 3 * most_change

// Why a piece can't be made to fit this client.
pub data Misfit { piece: Text, message: Text }

// Replaces `shape` with the piece's new outline. `extras` has what's added to each of the rules'
// lengths, and `along` is only room to work in.
pub fn fit(
  traced: TracedPiece,
  grade: Grade,
  client: Client,
  extras: [Mm],
  edit shape: Points,
  edit along: List<F64>,
) {
  proved require grade.is_valid()
  claim if succeeds { shape.are_within(furthest) }
  claim if succeeds {
    order.is_sound(traced.piece.marks, traced.darts, traced.points, shape)
  }

  claim if succeeds {
    order.swapped_marks(traced.piece.marks, traced.darts, traced.points, shape) is none
  }

  // Every point is blended and then lengthened, to within the tolerance of each.
  claim if succeeds {
    any blended: Points {
      blending.is_blend(traced.points, grade, client, blended)
        and shape.xs == blended.xs
        and are_lengthened(traced.points, grade.bands, extras, blended, shape)
    }
  }

  // If her sizes move no landmark and she needs no length, the piece fits as it was traced.
  claim if grade.is_still_for(client) and are_zero(extras) { succeeds and shape == traced.points }

  check_bands(traced.piece, grade.bands, extras)
  blending.blend(traced.points, grade, client, edit shape, edit along)
  lengthen(traced.points, grade.bands, extras, edit shape)
  check_order(traced, shape)
}

fn check_order(traced: TracedPiece, shape: Points) {
  proved require shape.are_within(furthest)
  claim if succeeds {
    order.is_sound(traced.piece.marks, traced.darts, traced.points, shape)
  }

  claim if succeeds {
    order.swapped_marks(traced.piece.marks, traced.darts, traced.points, shape) is none
  }

  claim if shape == traced.points { succeeds }

  (piece, points) = (traced.piece, traced.points)
  if order.misplaced_marks(traced, shape) is some((first, second)) {
    names = "{piece.marks[first].name} and {piece.marks[second].name}"
    fail Misfit { piece: piece.name, message: "{names} would meet or pass each other" }
  }

  if order.first_fold(points, shape) is some(at) {
    (x, y) = (units.brief(Mm.units(points.xs[at])), units.brief(Mm.units(points.ys[at])))
    fail Misfit { piece: piece.name, message: "its outline would fold back at {x} {y}" }
  }
}

// Whether each point has gone from `blended` by what its bands give it in the plain formulas.
pub spec fn are_lengthened(
  traced: Points,
  bands: [Band],
  extras: [Mm],
  blended: Points,
  shape: Points,
) -> Bool {
  blended.ys.size == traced.ys.size
    and shape.ys.size == traced.ys.size
    and every at in 0..traced.ys.size {
      is_lengthened(bands, extras, traced.ys[at], blended.ys[at], shape.ys[at])
    }
}

spec fn is_lengthened(bands: [Band], extras: [Mm], y: i32, blended: i32, fitted: i32) -> Bool {
  error = formulas.lengthening_error(bands.size, formulas.total_change(bands, extras))
  formulas.has_moved_by(blended, fitted, formulas.lengthening(bands, extras, y), error)
}

pub spec fn are_zero(extras: [Mm]) -> Bool {
  every extra in extras { extra == 0 }
}

pub fn check_bands(piece: Piece, bands: [Band], extras: [Mm]) {
  claim if succeeds { formulas.total_change(bands, extras) <= most_change }
  claim if are_zero(extras) and every band in bands { band.fixed != band.moving } { succeeds }

  var total = Mm(0)
  for done, band in bands {
    invariant total.units == formulas.total_change(bands[..done], extras)

    total += extras[band.length].abs()
  }

  if Coordinate.of(total) is none {
    fail Misfit { piece: piece.name, message: "its length would change by more than 100 m" }
  }

  for band in bands {
    extra = extras[band.length]
    if band.height() + extra <= 0 {
      (wanted, room) = (units.brief(-extra), units.brief(band.height()))
      fail Misfit { piece: piece.name, message: "{wanted} mm can't come out of a {room} mm band" }
    }
  }
}

fn lengthen(traced: Points, bands: [Band], extras: [Mm], edit shape: Points) {
  proved require traced.are_places()
    and shape.are_within(furthest_blended)
    and shape.xs.size == traced.xs.size
  proved require formulas.total_change(bands, extras) <= most_change
  claim shape.are_within(furthest_lengthened) and shape.xs == old shape.xs

  // Every point takes its share of each band, as it does in the plain formulas.
  claim are_lengthened(traced, bands, extras, old shape, shape)
  claim if are_zero(extras) { shape == old shape }

  for done, band in bands {
    invariant shape.are_within(furthest_blended + 3 * formulas.total_change(bands[..done], extras))
    invariant shape.xs == old shape.xs
      and are_lengthened(traced, bands[..done], extras, old shape, shape)

    extra = extras[band.length]
    ramp = Ramp(i32(band.fixed.units), i32(band.moving.units))
    move = if band.moving > band.fixed { extra } else { -extra }
    spec before = shape
    lanes.stretch(ramp, i32(move.units), traced.ys, edit shape.ys)
    prove formulas.total_change(bands[..done + 1], extras)
      == formulas.total_change(bands[..done], extras) + move.units.abs()
    prove formulas.total_change(bands[..done + 1], extras) <= formulas.total_change(bands, extras)
    prove every at in 0..traced.ys.size {
      is_lengthened(bands[..done + 1], extras, traced.ys[at], (old shape.ys)[at], shape.ys[at])
    } by {
      adds_band(
        bands[..done + 1],
        extras,
        ramp,
        traced.ys[at],
        (old shape.ys)[at],
        before.ys[at],
        shape.ys[at],
      )
    }
  }
}
