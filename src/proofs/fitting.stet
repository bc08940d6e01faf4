// Why the bands' errors only add up.
part of fitting

proof fn errors_add(
  count: Size,
  total: Int,
  move: Int,
  before: Int,
  plain: F64,
  step: Int,
  plain_step: F64,
) {
  require count < 1 << 48, 0 <= total, move >= 0, total + move <= most_change
  require before.abs() <= 1 << 32, step.abs() <= 1 << 32
  require (F64(before) - plain).abs() <= formulas.lengthening_error(count, total)
  require (F64(step) - plain_step).abs() <= 2.0 + 1e-6 * F64(move)
  claim (F64(before + step) - (plain + plain_step)).abs()
    <= formulas.lengthening_error(count + 1, total + move)
}

proof fn adds_band(
  bands: [Band],
  extras: [Mm],
  ramp: Ramp,
  y: i32,
  blended: i32,
  before: i32,
  after: i32,
) {
  require 0 < bands.size <= 1 << 48

  spec earlier = bands[..bands.size - 1]
  spec band = bands[bands.size - 1]
  spec move = formulas.band_move(band, extras)
  spec total = formulas.total_change(earlier, extras)

  require 0 <= total,
    formulas.total_change(bands, extras) == total + max(move, -move),
    total + max(move, -move) <= most_change
  require ramp.start == band.fixed.units, ramp.end == band.moving.units
  require is_lengthened(earlier, extras, y, blended, before),
    lanes.is_stretched(ramp, i32(move), y, before, after)

  claim is_lengthened(bands, extras, y, blended, after)

  errors_add(
    earlier.size,
    total,
    max(move, -move),
    before - blended,
    formulas.lengthening(earlier, extras, y),
    after - before,
    F64(move) * ramp.plain_share(y),
  )
}
