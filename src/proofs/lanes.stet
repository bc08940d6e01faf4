// Why single precision stays near the plain formulas.
part of lanes

// Whether `along` begins with `count` distances, and `total` is the next.
spec fn are_distances(points: Points, first: Int, along: [F64], count: Int, total: F64) -> Bool {
  count <= along.size
    and identical(total, formulas.distance_to(points, first + count))
    and every i in 0..count { identical(along[i], formulas.distance_to(points, first + i)) }
}

proof fn ratio_is_near(part: Int, whole: Int) {
  require part.abs() <= 200_000_000, 0 < whole.abs() <= 200_000_000
  claim is_near_ratio(F32(part) / F32(whole), F64(part) / F64(whole)) by {
    cases whole > 0
    cases part > 0
  }
}

spec fn is_near_ratio(rough: F32, plain: F64) -> Bool {
  plain.abs() <= 1e9 and (F64(rough) - plain).abs() <= 1.9e-7 * plain.abs() + 1e-9
}

proof fn clamp_is_near(rough: F32, plain: F64) {
  require is_near_ratio(rough, plain)
  claim (F64(rough.clamp(0.0, 1.0)) - plain.clamp(0.0, 1.0)).abs() <= 2e-7
}

spec fn is_near_share(rough: F32, plain: F64) -> Bool {
  0.0 <= rough <= 1.001 and (F64(rough) - plain).abs() <= 7e-7
}

proof fn blend_is_near(blend: Blend, second: F32, third: F32, plain_second: F64, plain_third: F64) {
  require is_near_share(second, plain_second), is_near_share(third, plain_third)
  claim is_near_move(blend.at(second, third), blend.moves.at(plain_second, plain_third))
  claim if blend.moves.are_zero() { blend.at(second, third) == 0.0 }
}

spec fn is_near_move(rough: F32, plain: F64) -> Bool {
  rough.abs() <= 3.02e6 and (F64(rough) - plain).abs() <= 4.0
}

proof fn mix_is_near(
  from: F32,
  to: F32,
  gone: F32,
  plain_from: F64,
  plain_to: F64,
  plain_gone: F64,
) {
  require is_near_move(from, plain_from), is_near_move(to, plain_to)
  require 0.0 <= gone <= 1.001, (F64(gone) - plain_gone).abs() <= 1e-7

  spec rough = (1.0 - gone) * from + gone * to
  claim rough.abs() <= 3.1e6
  claim (F64(rough) - ((1.0 - plain_gone) * plain_from + plain_gone * plain_to)).abs() <= 6.5
  claim if from == 0.0 and to == 0.0 { rough == 0.0 }

  share = F64(gone)
  wide = (1.0 - share) * F64(from) + share * F64(to)
  middle = (1.0 - share) * plain_from + share * plain_to
  prove (wide - middle).abs() <= 4.1
}

proof fn rounding_is_near(move: F32, plain: F64, whole: Int) {
  require move.abs() <= 3.1e6, (F64(move) - plain).abs() <= 6.5, is_rounding(move, whole)
  claim (F64(whole) - plain).abs() <= formulas.tolerance
  claim -4_000_000 <= whole <= 4_000_000
}

proof fn mixing_is_near(
  ends: [Blend; 2],
  ramps: [Ramp; 2],
  y: i32,
  second: F32,
  third: F32,
  gone: F64,
  traced: i32,
) {
  spec plain_second = formulas.smooth(ramps[0].plain_share(y))
  spec plain_third = formulas.smooth(ramps[1].plain_share(y))

  require is_near_share(second, plain_second), is_near_share(third, plain_third)
  require 0.0 <= gone <= 1.000001, outlines.is_place(traced)

  spec move = mix(ends, second, third, F32(gone))
  claim move.abs() <= 3.1e6
  claim every fitted: i32 {
    if is_rounding(move, fitted - traced) { is_mixed(ends, ramps, y, gone, traced, fitted) }
  } by {
    rounding_is_near(
      move,
      formulas.mix(ends[0].moves, ends[1].moves, plain_second, plain_third, gone),
      fitted - traced,
    )
  }

  blend_is_near(ends[0], second, third, plain_second, plain_third)
  blend_is_near(ends[1], second, third, plain_second, plain_third)
  mix_is_near(
    ends[0].at(second, third),
    ends[1].at(second, third),
    F32(gone),
    ends[0].moves.at(plain_second, plain_third),
    ends[1].moves.at(plain_second, plain_third),
    gone,
  )
}

proof fn stretching_is_near(move: Place, share: F32, plain: F64) {
  require 0.0 <= share <= 1.0, 0.0 <= plain <= 1.0, (F64(share) - plain).abs() <= 2e-7
  claim (F32(move) * share).abs() <= 1.01e8
  claim every whole: Int {
    if is_rounding(F32(move) * share, whole) { is_share_of(move, plain, whole) }
  } by {
    cases move > 0, move == 0
  }
}
