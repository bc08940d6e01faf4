// Finds a piece's closed darts, and judges each by its legs. Distances here are in micrometres.
//
// The way between two marks that were traced a hair apart says nothing of their order, and nor does
// the edge beside a dart that slants.
import ./geometry { agreement, cross, dot, squared_distance, way }
import ./outlines { Mark, Points }

part proofs/darts

const widest_mouth = 2000
const least_depth = 10_000
const most_passing = 100

// A closed dart, by the positions of its ends and its tip in the outline. `side` is 1 if the piece
// lies to the left of its outline, and -1 if it's to the right.
pub data Dart { first: Size, tip: Size, second: Size, side: Int }

// Whether its ends have passed by over 0.1 mm, beyond any passing as traced. Both are measured
// squarely across the fitted line from the first end to the tip.
pub fn Dart.is_inside_out(self, traced: Points, shape: Points) -> Bool {
  claim result != @is_right_way_out(traced, shape)
  claim if shape == traced { not result }

  // These are all multiplied by the length of that line, which keeps them whole.
  leg = way(shape, @first, @tip)
  passed = i128(@side * cross(leg, way(shape, @first, @second)))
  excess = passed - max(@side * cross(leg, way(traced, @first, @second)), 0)
  excess > 0 and excess * excess > i128(dot(leg, leg)) * (most_passing * most_passing)
}

// Whether a dart has these two points in order, wherever the way between them has turned. They're
// the ends of one that isn't inside out, or they face each other partway up its legs.
pub fn is_kept_by_dart(darts: [Dart], traced: Points, shape: Points, a: Size, b: Size) -> Bool {
  claim if result { face_across_dart(darts, traced, a, b) }

  are_close(traced, a, b) and darts.any(dart => {
    are_ends = (dart.first, dart.second) == (a, b) or (dart.first, dart.second) == (b, a)
    if are_ends { return not dart.is_inside_out(traced, shape) }
    dart.has_on_legs(traced, a, b) or dart.has_on_legs(traced, b, a)
  })
}

// Whether `up` is partway up its first leg, and `down` partway down its second.
fn Dart.has_on_legs(self, traced: Points, up: Size, down: Size) -> Bool {
  traced.steps_between(up, @tip) <= traced.steps_between(@first, @tip)
    and traced.steps_between(@tip, down) <= traced.steps_between(@tip, @second)
    and @is_partway(traced, up, @first)
    and @is_partway(traced, down, @second)
}

// A mark that's close to an end is an end too. And where a dart is cut into a sharp point, marks on
// the two edges can pass for its ends, but its own are further from the tip than they are.
fn Dart.is_partway(self, traced: Points, at: Size, end: Size) -> Bool {
  not are_close(traced, at, end)
    and 0 < squared_distance(traced, at, @tip) < squared_distance(traced, end, @tip)
}

pub fn find_darts(marks: [Mark], traced: Points) -> List<Dart> {
  // Taking the longest first saves going around the piece for each pair of marks on a dart's legs.
  loops = find_loops(marks, traced).sorted_by(((a, b)) => -traced.steps_between(a, b))
  var darts = List<Dart>()
  for (a, b) in loops {
    if darts.any(dart => dart.has_on_legs(traced, a, b)) { continue }
    if (Dart.between(traced, a, b) else Dart.between(traced, b, a)) is some(dart) {
      darts.push(dart)
    }
  }

  darts.filter(dart => not darts.any(other => other.has_on_legs(traced, dart.first, dart.second)))
}

// Returns the points of each two marks that are close, though the outline goes far between them.
// It goes from the first to the second by the fewer points.
fn find_loops(marks: [Mark], traced: Points) -> List<(Size, Size)> {
  // A row of marks often has one x or one y, so they're sorted along a diagonal.
  sorted = marks.map(mark => (Int(traced.xs[mark.at]) + traced.ys[mark.at], mark.at)).sorted()
  var loops = List<(Size, Size)>()
  for index, (diagonal, a) in sorted {
    for (further, b) in sorted[index + 1..] {
      if further - diagonal > 2 * widest_mouth { break }
      if not are_close(traced, a, b) { continue }
      (from, to) = if 2 * traced.steps_between(a, b) <= traced.count() { (a, b) } else { (b, a) }
      if geometry.first_apart_before(traced, from, to, least_depth) is not none {
        loops.push((from, to))
      }
    }
  }

  loops
}

// Returns none unless the outline goes deep into the piece, from one close point to the other.
fn Dart.between(traced: Points, first: Size, second: Size) -> Dart? {
  tip = geometry.furthest_point(traced, first, second)
  depth = squared_distance(traced, first, tip).isqrt()
  if depth < least_depth { return none }

  // The rest of the outline has to go around the middle of its leg. Its tip may touch another's.
  past =
    geometry.first_apart_before(traced, first, second, depth / 2) else panic("the tip is further")
  before = traced.after(past, -1)
  (x, y) = ((traced.xs[before] + traced.xs[past]) / 2, (traced.ys[before] + traced.ys[past]) / 2)
  side = geometry.turns_around(traced, second, first, x, y).sign()
  if side == 0 { none } else { Dart { first, tip, second, side } }
}

fn are_close(points: Points, a: Size, b: Size) -> Bool {
  squared_distance(points, a, b) <= widest_mouth * widest_mouth
}
