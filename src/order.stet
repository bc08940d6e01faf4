// Checks that a reshaped piece still has its marks in order.
//
// A mark stays on its own point of the outline, so the list of marks can't change. What can go
// wrong is on the paper: a large move can carry one mark past another, or fold an edge back.
import ./outlines { Mark, Points }

// Whether the way from point a to point b still leads forward, rather than nowhere or backward.
// Points that were traced on one spot have no order to keep.
pub spec fn stays_in_order(traced: Points, shape: Points, a: Int, b: Int) -> Bool {
  (old_x, old_y) = (traced.xs[b] - traced.xs[a], traced.ys[b] - traced.ys[a])
  (new_x, new_y) = (shape.xs[b] - shape.xs[a], shape.ys[b] - shape.ys[a])
  (old_x == 0 and old_y == 0) or old_x * new_x + old_y * new_y > 0
}

pub spec fn are_in_order(marks: [Mark], traced: Points, shape: Points) -> Bool {
  every mark in marks { traced.has(mark.at) and shape.has(mark.at) } and every j in 0..marks.size {
    every i in 0..j { stays_in_order(traced, shape, marks[i].at, marks[j].at) }
  }
}

// Returns the positions in `marks` of two that have met or passed each other. It tries every pair,
// since the two legs of a dart can cross though neither passes the tip between them.
pub fn crossed_marks(marks: [Mark], traced: Points, shape: Points) -> (Size, Size)? {
  require traced.ys.size == traced.xs.size
  require shape.xs.size == traced.xs.size, shape.ys.size == traced.xs.size
  require marks.all(mark => mark.at < traced.xs.size)

  claim (result is none) == are_in_order(marks, traced, shape)

  for j in 0..marks.size {
    for i in 0..j {
      (a, b) = (marks[i].at, marks[j].at)
      ((old_x, old_y), (new_x, new_y)) = (way(traced, a, b), way(shape, a, b))
      if (old_x != 0 or old_y != 0) and old_x * new_x + old_y * new_y <= 0 { return (i, j) }
    }
  }

  none
}

fn way(points: Points, from: Size, to: Size) -> (Int, Int) {
  (Int(points.xs[to]) - points.xs[from], Int(points.ys[to]) - points.ys[from])
}
