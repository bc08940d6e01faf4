// Fits a piece to a client: first the blend of sizes, and then her lengths.
import ./blending
import ./client { Client }
import ./grade { Grade }
import ./lanes { Ramp }
import ./lengths { Band }
import ./order
import ./outlines { Piece, Points }
import ./units { Coordinate, Mm }

// Why a piece can't be made to fit this client.
pub data Misfit { piece: Text, message: Text }

// Replaces `shape` with the piece's new outline. `extras` has what's added to each of the rules'
// lengths, and `along` is only room to work in.
pub fn fit(
  piece: Piece,
  traced: Points,
  grade: Grade,
  client: Client,
  extras: [Mm],
  edit shape: Points,
  edit along: List<F64>,
) {
  proved require traced.are_places() and grade.is_valid()
  claim if succeeds { shape.are_within(1_000_000_000) }
  claim if succeeds { order.are_in_order(piece.marks, traced, shape) }

  // If her sizes move no landmark and she needs no length, the piece fits as it was traced.
  claim if grade.is_still_for(client) and are_zero(extras) { succeeds and shape == traced }

  check_bands(piece, grade.bands, extras)
  blending.blend(traced, grade, client, edit shape, edit along)
  lengthen(traced, grade.bands, extras, edit shape)
  check_order(piece, traced, shape)
}

fn check_order(piece: Piece, traced: Points, shape: Points) {
  proved require traced.are_places() and shape.are_within(1_000_000_000)
  claim if succeeds { order.are_in_order(piece.marks, traced, shape) }
  claim if shape == traced { succeeds }

  if order.crossed_marks(piece.marks, traced, shape) is some((first, second)) {
    names = "{piece.marks[first].name} and {piece.marks[second].name}"
    fail Misfit { piece: piece.name, message: "{names} would meet or pass each other" }
  }

  if lanes.first_fold(traced, shape) is some(at) {
    (x, y) = (units.brief(Mm.units(traced.xs[at])), units.brief(Mm.units(traced.ys[at])))
    fail Misfit { piece: piece.name, message: "its outline would fold back at {x} {y}" }
  }
}

pub spec fn are_zero(extras: [Mm]) -> Bool {
  every extra in extras { extra == 0 }
}

// In micrometres, how much the bands change in all.
spec fn total_change(bands: [Band], extras: [Mm]) -> Int {
  bands.sum(band => change_of(band, extras))
}

spec fn change_of(band: Band, extras: [Mm]) -> Int {
  units = (extras.get(band.length) else 0).units
  max(units, -units)
}

pub fn check_bands(piece: Piece, bands: [Band], extras: [Mm]) {
  claim if succeeds { total_change(bands, extras) <= 100_000_000 }
  claim if are_zero(extras) and every band in bands { band.fixed != band.moving } { succeeds }

  var total = Mm(0)
  for done, band in bands {
    invariant total.units == total_change(bands[..done], extras)
    invariant if are_zero(extras) { total == 0 }

    total += extras[band.length].abs()
  }

  if Coordinate.of(total) is none {
    fail Misfit { piece: piece.name, message: "its length would change by more than 100 m" }
  }

  for band in bands {
    extra = extras[band.length]
    if band.height() + extra <= 0 {
      (wanted, room) = (units.brief(-extra), units.brief(band.height()))
      fail Misfit { piece: piece.name, message: "{wanted} mm can't come out of a {room} mm band" }
    }
  }
}

fn lengthen(traced: Points, bands: [Band], extras: [Mm], edit shape: Points) {
  proved require traced.are_places() and shape.are_within(104_000_000)
  proved require total_change(bands, extras) <= 100_000_000
  claim shape.are_within(404_000_000)
  claim if are_zero(extras) { shape == old shape }

  for done, band in bands {
    invariant total_change(bands[..done], extras) >= 0
    invariant shape.are_within(104_000_000 + 3 * total_change(bands[..done], extras))
    invariant if are_zero(extras) { shape == old shape }

    prove total_change(bands[..done], extras) <= total_change(bands, extras)
    extra = extras[band.length]
    ramp = Ramp(i32(band.fixed.units), i32(band.moving.units))
    move = if band.moving > band.fixed { extra } else { -extra }
    lanes.stretch(ramp, i32(move.units), traced.ys, edit shape.ys)
  }
}
