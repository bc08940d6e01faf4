// Checks that a reshaped piece still has its marks in order.
//
// A mark stays on its own point of the outline, so the list of marks can't change. What can go
// wrong is on the paper: a large move can carry one mark past another, or fold an edge back. How
// two marks are judged depends on how they were traced:
//
// - `crossed_marks` judges two that were apart, by whether the way from one to the other has
//   turned.
// - `swapped_marks` judges two that were on one spot, by the way that the outline runs through it.
// - `crossed_ends` judges the two ends of a closed dart, by its legs (see darts.stet).
//
// The first two let off the ends of a dart that's the right way out, and close marks that face each
// other on its legs. `first_fold` judges every step of the outline, with or without marks.
import ./darts { Dart, face_across_dart, is_kept_by_dart }
import ./geometry { Way, agreement, dot, first_apart, progress, way }
import ./lanes
import ./outlines { Mark, Points, furthest }
import ./traced_piece { TracedPiece }

// Whether a piece's new shape has its marks in order, no closed dart that's inside out, and no edge
// that folds back.
pub spec fn is_sound(marks: [Mark], darts: [Dart], traced: Points, shape: Points) -> Bool {
  are_in_order(marks, darts, traced, shape)
    and (every dart in darts { dart.is_right_way_out(traced, shape) })
    and has_no_fold(traced, shape)
}

// Whether the way from point a to point b still leads forward, rather than nowhere or backward.
// Points that were traced on one spot have no such way, and are left to `swapped_marks`.
pub spec fn stays_in_order(traced: Points, shape: Points, a: Int, b: Int) -> Bool {
  (old_x, old_y) = (traced.xs[b] - traced.xs[a], traced.ys[b] - traced.ys[a])
  (new_x, new_y) = (shape.xs[b] - shape.xs[a], shape.ys[b] - shape.ys[a])
  (old_x == 0 and old_y == 0) or old_x * new_x + old_y * new_y > 0
}

pub spec fn are_in_order(marks: [Mark], darts: [Dart], traced: Points, shape: Points) -> Bool {
  every mark in marks { traced.has(mark.at) and shape.has(mark.at) } and every j in 0..marks.size {
    every i in 0..j {
      stays_in_order(traced, shape, marks[i].at, marks[j].at)
        or face_across_dart(darts, traced, marks[i].at, marks[j].at)
    }
  }
}

// Returns the positions among the piece's marks of two that are out of order in `shape`.
pub fn misplaced_marks(traced: TracedPiece, shape: Points) -> (Size, Size)? {
  claim if shape == traced.points { result is none }
  claim if result is none {
    are_in_order(traced.piece.marks, traced.darts, traced.points, shape)
      and swapped_marks(traced.piece.marks, traced.darts, traced.points, shape) is none
      and every dart in traced.darts { dart.is_right_way_out(traced.points, shape) }
  }

  (marks, darts, points) = (traced.piece.marks, traced.darts, traced.points)
  crossed_marks(marks, darts, points, shape)
    else swapped_marks(marks, darts, points, shape)
    else crossed_ends(marks, darts, points, shape)
}

// Returns the positions in `marks` of two that have met or passed each other. It tries every pair,
// since the two legs of a dart can cross though neither passes the tip between them.
pub fn crossed_marks(marks: [Mark], darts: [Dart], traced: Points, shape: Points) -> (Size, Size)? {
  require traced.ys.size == traced.xs.size
  require shape.xs.size == traced.xs.size, shape.ys.size == traced.xs.size
  require marks.all(mark => mark.at < traced.xs.size)

  claim if result is some((i, j)) {
    not stays_in_order(traced, shape, marks[i].at, marks[j].at)
      and not is_kept_by_dart(darts, traced, shape, marks[i].at, marks[j].at)
  } else {
    are_in_order(marks, darts, traced, shape)
  }

  for j in 0..marks.size {
    b = marks[j].at
    (was, now) = (spot_of(traced, marks[j]), spot_of(shape, marks[j]))
    for i in 0..j {
      a = marks[i].at
      (old_x, old_y) = (Int(was.0) - traced.xs[a], Int(was.1) - traced.ys[a])
      (new_x, new_y) = (Int(now.0) - shape.xs[a], Int(now.1) - shape.ys[a])
      has_turned = (old_x != 0 or old_y != 0) and old_x * new_x + old_y * new_y <= 0
      if has_turned and not is_kept_by_dart(darts, traced, shape, a, b) { return (i, j) }
    }
  }

  none
}

// Returns the positions in `marks` of two that were traced on one spot, and have changed places.
pub fn swapped_marks(marks: [Mark], darts: [Dart], traced: Points, shape: Points) -> (Size, Size)? {
  require traced.ys.size == traced.xs.size
  require shape.xs.size == traced.xs.size, shape.ys.size == traced.xs.size
  require marks.all(mark => mark.at < traced.xs.size)

  claim if shape == traced { result is none }
  claim if result is some((i, j)) {
    have_swapped(darts, traced, shape, marks[i].at, marks[j].at)
  } else {
    every j in 0..marks.size {
      every i in 0..marks.size {
        not have_swapped(darts, traced, shape, marks[i].at, marks[j].at)
      }
    }
  }

  // Of several marks on a spot, two neighbours are the ones to name.
  for j in 0..marks.size {
    i = if j == 0 { marks.size - 1 } else { j - 1 }
    if have_swapped(darts, traced, shape, marks[i].at, marks[j].at) { return (i, j) }
  }

  // Others may come between them, as a dart's tip does.
  var spots = Map<(i32, i32), List<Size>>()
  for j, mark in marks {
    invariant every i in 0..j { spots.get(spot_of(traced, marks[i]))?.has(i) == true }
    invariant every later in 0..j {
      every i in 0..j {
        not have_swapped(darts, traced, shape, marks[i].at, marks[later].at)
      }
    }

    edit earlier = spots.get_or_insert(spot_of(traced, mark), [])
    for done, i in earlier {
      invariant every tried in earlier[..done] {
        not have_swapped(darts, traced, shape, marks[tried].at, mark.at)
          and not have_swapped(darts, traced, shape, mark.at, marks[tried].at)
      }

      if have_swapped(darts, traced, shape, marks[i].at, mark.at) { return (i, j) }
      if have_swapped(darts, traced, shape, mark.at, marks[i].at) { return (j, i) }
    }

    earlier.push(j)
  }

  none
}

// Returns the positions in `marks` of the ends of a dart that has turned inside out.
fn crossed_ends(marks: [Mark], darts: [Dart], traced: Points, shape: Points) -> (Size, Size)? {
  claim (result is none) == every dart in darts { dart.is_right_way_out(traced, shape) }
  claim if shape == traced { result is none }

  dart = try darts.first_where(dart => dart.is_inside_out(traced, shape))
  (mark_at(marks, dart.first), mark_at(marks, dart.second))
}

fn mark_at(marks: [Mark], at: Size) -> Size {
  marks.find_where(mark => mark.at == at) else panic("a dart's ends are marks")
}

fn spot_of(points: Points, mark: Mark) -> (i32, i32) { (points.xs[mark.at], points.ys[mark.at]) }

// Whether point b was traced after point a on one spot, and they have parted against the way that
// the outline runs into a and on from b. A dart's marks go by its legs instead.
fn have_swapped(darts: [Dart], traced: Points, shape: Points, a: Size, b: Size) -> Bool {
  claim if result {
    traced.xs[a] == traced.xs[b] and traced.ys[a] == traced.ys[b] and a != b and shape != traced
  }

  if way(traced, a, b) != (0, 0) or way(shape, a, b) == (0, 0) { return false }
  (into, onward) = ways_past(traced, a, b, least_way) else return false
  parting = way(shape, a, b)

  // For marks that part squarely, this sum is 0 only to within its own rounding.
  progress(parting, into) + progress(parting, onward) < -1e-6
    and not is_kept_by_dart(darts, traced, shape, a, b)
    and (not leaves_spot(traced, a, b) or is_spur(traced, a, b))
}

// The outline is a loop, so each of two points on one spot comes after the other. The part between
// them that encloses less is a spur, such as a nick or a tie, and the rest is the piece.
fn is_spur(traced: Points, a: Size, b: Size) -> Bool {
  leaves_spot(traced, b, a)
    and not turns_back(traced, a, b)
    and geometry.doubled_area(traced, a, b) <= geometry.doubled_area(traced, b, a)
}

// Whether the outline goes on from b within 10 degrees of the way back from a, as it does partway
// up a nick. It runs no one way there, and only the tracing's zigzag would decide the order.
fn turns_back(traced: Points, a: Size, b: Size) -> Bool {
  (into, onward) = ways_past(traced, a, b, least_way) else return false
  (far_into, far_onward) = ways_past(traced, a, b, steady_way) else return false
  progress(into, onward) <= 0.0
    and progress(far_into, far_onward) < -0.985 * geometry.length(far_into)
}

// The ways that the outline runs into a and on from b, over at least `least`.
fn ways_past(points: Points, a: Size, b: Size, least: Int) -> (Way, Way)? {
  before = try first_apart(points, a, -1, least, points.count())
  after = try first_apart(points, b, 1, least, points.count())
  (way(points, before, a), way(points, b, after))
}

// Whether the outline leaves the spot of `from` on its way to `to`.
fn leaves_spot(points: Points, from: Size, to: Size) -> Bool {
  geometry.first_apart_before(points, from, to, least_way) is not none
}

// Whether the outline runs backward from the point at `at`, until it's 0.1 mm from there.
pub spec fn folds_at(traced: Points, shape: Points, at: Int) -> Bool {
  lanes.has_turned_back(traced, shape, at) and any steps in 1..shape.xs.size {
    end = geometry.around(shape, at, steps)
    geometry.is_first_apart(shape, at, 1, 100, steps)
      and traced.has(end)
      and shape.has(end)
      and agreement(traced, shape, at, end) < 0
  }
}

pub spec fn has_no_fold(traced: Points, shape: Points) -> Bool {
  opaque
  every at in 0..traced.xs.size { not folds_at(traced, shape, at) }
}

// Returns the first point from which the outline runs backward. Rounding alone can turn a step of a
// micrometre or two around, so a short one is followed on until its direction is clear.
pub fn first_fold(traced: Points, shape: Points) -> Size? {
  proved require traced.are_places() and shape.are_within(furthest)
  claim if shape == traced { result is none }
  claim if result is some(at) { folds_at(traced, shape, at) }
  claim (result is none) == has_no_fold(traced, shape)

  var next: Size = 0
  while lanes.find_turned_step(traced, shape, next) is some(at) {
    invariant every earlier in 0..next { not folds_at(traced, shape, earlier) }

    if first_apart(shape, at, 1, least_way, shape.count()) is some(end)
        and dot(way(traced, at, end), way(shape, at, end)) < 0 {
      return at
    }

    next = at + 1
  }

  none
}

// A way that's shorter than this, in micrometres, owes too much of its direction to rounding.
const least_way = 100

// Over this much, even a tracing in whole millimetres has its direction to within 10 degrees.
const steady_way = 10_000
