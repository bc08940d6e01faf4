// The `true` lines, which let a mark be moved beyond its own `move` to make a seam meet.
import ./grade { Grade, Move }
import ./outlines { Mark, Piece, Pieces }
import ./statements { Mistake, Statement }
import ./units { Mm, Shift }

// A `true` line. Its mark may be nudged by any share of `limit`, either way.
pub data Leeway { seam: Text, piece: Text, mark: Text, limit: Move }

// A move that's added to a mark's own, in every size, for the sake of a seam.
pub data Nudge { seam: Text, piece: Text, mark: Text, move: Move }

// All that truing does to a gown. The nudges are in the rules' order, and `extras` has what then
// has to be added to each of the rules' lengths.
pub data Truing { nudges: List<Nudge>, extras: List<Mm> }

// `taken` has the names of the pieces and marks of the `true` lines that have been read.
pub fn Leeway.read(
  statement: Statement,
  seam: Str,
  pieces: Pieces,
  edit taken: Set<(Text, Text)>,
  grade_of: fn(Piece) -> Grade fails Mistake,
) -> Leeway {
  [name, mark, word] = statement.words else fail statement.expected("true PIECE MARK X,Y")
  piece = pieces.all[pieces.named(name, statement)]
  at = piece.mark_named(mark, statement).at
  limit = grade.read_move(statement, word)
  if limit == Move { x: 0, y: 0 } { fail statement.mistake("a `true` can't be 0,0") }

  landmarks = grade_of(piece).landmarks
  landmark = landmarks.first_where(other => other.at == at)
    else fail statement.mistake("{mark} has no `move`, so it can't have a `true`")
  if not taken.add((name, mark)) { fail statement.mistake("this mark already has a `true`") }
  if not landmark.moves.all(own => has_room(own.x, limit.x) and has_room(own.y, limit.y)) {
    fail statement.mistake("this could give {mark} a move of more than 1 m")
  }

  Leeway { seam, piece: name, mark, limit }
}

// Whether a move stays within its limit, whichever way it's nudged.
fn has_room(own: Shift, nudge: Shift) -> Bool { Shift.of(own.abs() + nudge.abs()) is not none }

// A whole percentage of a leeway's limit.
pub type Share = Int where -100 <= it <= 100

pub fn Leeway.nudge(self, share: Share) -> Nudge {
  move = Move { x: share_of(@limit.x, share), y: share_of(@limit.y, share) }
  Nudge { seam: @seam, piece: @piece, mark: @mark, move }
}

fn share_of(whole: Shift, share: Share) -> Shift {
  // It's the nearest micrometre, and a tie goes away from zero.
  spec error = 100 * result.units - share * whole.units
  claim if share * whole.units >= 0 { -50 < error <= 50 } else { -50 <= error < 50 }

  // No mark goes further than the workroom allowed.
  claim result.abs() <= whole.abs()

  Mm(whole).mul_div(share, 100, :half_up) else panic("a share is no more than the whole")
}

test share_of {
  15, -50     => -7.5
  -1000, -100 => 1000
  0.001, 49   => 0
  0.001, 50   => 0.001
  0.001, -50  => -0.001
  0.005, 50   => 0.003
}

// Whether it can change a mark's height. A mark only follows the landmarks on either side of it, or
// its own move if it has one.
pub fn Leeway.can_lift(self, mark: Mark, piece: Piece, own: Grade) -> Bool {
  if @piece != piece.name or @limit.y == 0 { return false }
  behind = own.landmarks.last_where(landmark => landmark.at <= mark.at) else own.landmarks.last()
  ahead = own.landmarks.first_where(landmark => landmark.at >= mark.at) else own.landmarks.first()
  at = piece.find_mark(@mark)?.at
  at == behind?.at or at == ahead?.at
}

// The piece's grade, with those of the nudges that are for its marks.
pub fn applied(nudges: [Nudge], piece: Piece, take own: Grade) -> Grade {
  claim if own.is_valid() { result.is_valid() }
  claim if nudges.is_empty() { result == own }

  var nudged = own
  for nudge in nudges {
    if nudge.piece != piece.name { continue }
    at = piece.find_mark(nudge.mark)?.at
    for edit landmark in nudged.landmarks {
      if landmark.at != at { continue }
      landmark.moves =
        landmark.moves.map(move => Move { x: move.x + nudge.move.x, y: move.y + nudge.move.y })
    }
  }

  nudged
}
