// One piece's grade: how its landmarks move between sizes, and where it sits on the body.
import ./chart { Chart, Girth, Position }
import ./client { Client }
import ./lengths { Band }
import ./outlines { Piece }
import ./statements { Block, Statement }
import ./units { Coordinate, Mm, Shift }

// The height on a piece at which a girth is measured.
pub data Level { girth: Girth, y: Coordinate }

pub data Move { x: Shift, y: Shift }

// A point of the outline that has a rule. It has a move for each size, from its place in the base.
pub data Landmark { at: Size, moves: List<Move> }

pub data Grade {
  levels: List<Level>,        // There are one to three, in order of y.
  landmarks: List<Landmark>,  // There's at least one, and they're in the outline's order.
  bands: List<Band>,
}

pub spec fn Grade.is_valid(self) -> Bool {
  are_ordered(@landmarks) and every band in @bands { band.fixed != band.moving }
}

spec fn are_ordered(landmarks: [Landmark]) -> Bool {
  every j in 0..landmarks.size {
    every i in 0..j { landmarks[i].at <= landmarks[j].at }
  }
}

spec fn Landmark.is_still_in(self, size: Size) -> Bool { @moves.get(size) == Move { x: 0, y: 0 } }

// Whether every landmark stays where it was traced, in each of the client's sizes.
pub spec fn Grade.is_still_for(self, client: Client) -> Bool {
  every landmark in @landmarks {
    every sizing in client.girths { sizing.position is :at(size) and landmark.is_still_in(size) }
  }
}

pub spec fn Grade.is_still_in(self, size: Size) -> Bool {
  every landmark in @landmarks { landmark.is_still_in(size) }
}

pub spec fn Landmark.has_move(self, position: Position) -> Bool {
  match position {
    :at(size) => size < @moves.size
    :between(lower, past, gap) => lower + 1 < @moves.size and past < gap
  }
}

pub fn Landmark.move(self, position: Position) -> Move {
  claim if position is :at(size) { result == @moves[size] }
  claim if position is :between(lower, past, gap) {
    is_part_way(result.x, @moves[lower].x, @moves[lower + 1].x, past, gap)
      and is_part_way(result.y, @moves[lower].y, @moves[lower + 1].y, past, gap)
  }

  match position {
    :at(size) => @moves[size]
    :between(lower, past, gap) => {
      (from, to) = (@moves[lower], @moves[lower + 1])
      Move { x: part_way(from.x, to.x, past, gap), y: part_way(from.y, to.y, past, gap) }
    }
  }
}

// Whether `move` is the share `past / gap` of the way, to within a micrometre.
spec fn is_part_way(move: Mm, from: Mm, to: Mm, past: Mm, gap: Mm) -> Bool {
  -gap.units
    < (move.units - from.units) * gap.units - (to.units - from.units) * past.units
    < gap.units
}

fn part_way(from: Shift, to: Shift, past: units.Measurement, gap: units.Measurement) -> Shift {
  require past < gap

  // A client between two sizes is never cut larger or smaller than both of them.
  claim min(from, to) <= result <= max(from, to)
  claim is_part_way(result, from, to, past, gap)

  from + Mm.units((to - from).units * past.units / gap.units)
}

test part_way {
  0, 10, 10, 40    => 2.5
  -10, -20, 30, 40 => -17.5
  0, 10, 1, 3      => 3.333
}

pub fn Grade.read(block: Block, piece: Piece, size_chart: Chart, length_names: [Str]) -> Grade {
  claim if succeeds { result.is_valid() and result.is_still_in(size_chart.base) }

  body = block.body()
  statements.allow_only(body, ["level", "move", "lengthen"])
  Grade {
    levels: read_levels(block.title, body),
    landmarks: read_landmarks(block.title, body, piece, size_chart),
    bands: lengths.read_bands(statements.all_of(body, "lengthen"), length_names),
  }
}

fn read_levels(title: Statement, body: [Statement]) -> List<Level> {
  form = "level bust|waist|hips Y"
  var levels = List<Level>()
  for statement in statements.all_of(body, "level") {
    [name, y] = statement.words else fail statement.expected(form)
    girth = Girth.from_name(name) else fail statement.expected(form)
    level = Level { girth, y: statement.coordinate(y) }
    if levels.any(other => other.girth == girth or other.y == level.y) {
      fail statement.mistake("another level has the same girth or height")
    }

    levels.push(level)
  }

  if levels.is_empty() { fail title.mistake("this piece needs a `{form}`") }
  levels.sort_by(level => level.y)
  if levels is [_, middle, _] and middle.girth != :waist {
    fail title.mistake("the waist has to be between the bust and the hips")
  }

  levels
}

fn read_landmarks(
  title: Statement,
  body: [Statement],
  piece: Piece,
  size_chart: Chart,
) -> List<Landmark> {
  claim if succeeds {
    are_ordered(result) and every landmark in result { landmark.is_still_in(size_chart.base) }
  }

  var landmarks = List<Landmark>()
  for statement in statements.all_of(body, "move") {
    landmark = read_landmark(statement, piece, size_chart)
    if landmarks.any(other => other.at == landmark.at) {
      fail statement.mistake("this mark already has a `move`")
    }

    landmarks.push(landmark)
  }

  for mark in piece.marks {
    if mark.kind == :landmark and not landmarks.any(landmark => landmark.at == mark.at) {
      fail title.mistake("the landmark {mark.name} has no `move`")
    }
  }

  if landmarks.is_empty() { fail title.mistake("this piece needs a landmark") }
  landmarks.sorted_by(landmark => landmark.at)
}

fn read_landmark(statement: Statement, piece: Piece, size_chart: Chart) -> Landmark {
  // This is what keeps a client of the base size on the original outline.
  claim if succeeds { result.is_still_in(size_chart.base) }

  if statement.words.size != 1 + size_chart.sizes.size {
    fail statement.mistake("expected `move MARK`, and then an X,Y for each size")
  }

  at = piece.mark_named(statement.words[0], statement).at
  moves = statement.words[1..].map(word => read_move(statement, word))
  if moves[size_chart.base] != Move { x: 0, y: 0 } {
    fail statement.mistake("the base size's move has to be 0,0")
  }

  Landmark { at, moves }
}

pub fn read_move(statement: Statement, word: Str) -> Move {
  (x, some(y)) = word.cut(',') else fail statement.mistake("`{word}` isn't an X,Y")
  Move { x: statement.shift(x), y: statement.shift(y) }
}
