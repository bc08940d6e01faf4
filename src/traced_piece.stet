// What fitting needs to know of a piece, whoever it's for.
import ./darts { Dart, find_darts }
import ./outlines { Piece, Points }

// A piece's name and marks, its points as they were traced, and its closed darts.
pub type TracedPiece {
  pub readonly piece: read Piece,
  pub readonly points: read Points,
  pub readonly darts: List<Dart>,
}
  claim @points.are_places() and @darts == find_darts(@piece.marks, @points)

pub fn TracedPiece.new(piece: Piece, points: Points) -> TracedPiece {
  proved require points.are_places()
  claim result.piece == piece and result.points == points

  TracedPiece { piece, points, darts: find_darts(piece.marks, points) }
}
