// Slow truing, which is a check on the shares that truing.stet chooses. It fits the whole gown for
// every share, by the stepwise version. It mustn't use truing.stet or nudges.stet, or it wouldn't
// be a check on them. Its distances are in micrometres, and its gowns are truing.tests' ovals.
import ./gowns
import ./grade { Move }
import ./order
import ./outlines { Piece, Points }
import ./seams { Edge }
import ./stepwise
import ./units { Mm, Stride }

pub data SlowMark { piece: Size, at: Size, x: Int, y: Int }

pub data SlowSeam { sewn: Edge, onto: Edge, ease: Int, allowance: Int, marks: List<SlowMark> }

pub data SlowGown {
  whole: gowns.Gown,
  stride: Stride,
  seams: List<SlowSeam>,
  moved: List<Text> = [],
}

pub fn SlowGown.sides(self, shapes: [Points]) -> List<(Int, Int)> {
  @seams.map(seam => {
    [sewn, onto] = [seam.sewn, seam.onto].map(edge => {
      length = stepwise.edge_length(shapes[edge.piece], edge.from, edge.to, @stride)
      length.round().to_int() else panic("it's finite")
    }) else panic("there are two")

    (sewn, onto)
  })
}

// How far each seam is from its ease, or none if a piece doesn't fit. No band here can be used up,
// and no piece has a dart.
fn SlowGown.misses(self, pieces: [Piece]) -> List<Int>? {
  shapes = stepwise.fit(@whole)
  for at, traced in @whole.traced {
    if order.crossed_marks(pieces[at].marks, [], traced, shapes[at]) is not none { return none }
    if order.first_fold(traced, shapes[at]) is not none { return none }
  }

  sides = @sides(shapes)
  List.filled_by(sides.size, at => (sides[at].0 - sides[at].1 - @seams[at].ease).abs())
}

// The drop of the body that these outlines would fit. It's 100 mm in the base size.
pub fn SlowGown.drop_in(self, shapes: [Points]) -> units.Measurement {
  gauge = @whole.lengths[0].1
  (before, after) = (@whole.traced[gauge].ys, shapes[gauge].ys)
  Mm.units((after[6] - after[1]) - (before[6] - before[1])) + 100
}

pub fn SlowGown.with_share(self, turn: Size, share: Int) -> SlowGown {
  var gown = copy self
  for mark in @seams[turn].marks {
    [x, y] = [mark.x * share, mark.y * share].map(
      exact => Mm.units((exact + 50 * exact.sign()) / 100)
    ) else panic("there are two")
    gown.moved.push("s{turn} p{mark.piece} m{mark.at} {x} {y}")
    for edit landmark in gown.whole.grades[mark.piece].landmarks {
      if landmark.at != mark.at { continue }
      for edit move in landmark.moves { move = Move { x: move.x + x, y: move.y + y } }
    }
  }

  gown
}

pub fn SlowGown.after_turn(self, turn: Size, pieces: [Piece]) -> SlowGown {
  before = @misses(pieces) else panic("the gown fits")
  allowances = @seams.map(seam => seam.allowance)
  var best = copy self, nearest = allowances[turn] + 1
  if before[turn] <= allowances[turn] { return best }
  for size in 0..=100 {
    for share in [size, -size] {
      gown = @with_share(turn, share)
      after = gown.misses(pieces) else continue
      is_harmful = any at, allowance in allowances { before[at] <= allowance < after[at] }
      if after[turn] < nearest and not is_harmful { (best, nearest) = (gown, after[turn]) }
    }
  }

  best
}
