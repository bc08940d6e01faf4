// What the input files have in common: each line is a list of words, and `#` starts a comment.
import ./units { Coordinate, Measurement, Mm, Shift }

// Something that's wrong with a file. It has no line if the file lacks something.
pub data Mistake { line: Int?, message: Text }

// A line that isn't blank.
pub data Statement { line: Int, keyword: Str, words: List<Str> }

pub fn Statement.read(line: Int, bytes: [u8]) -> Statement? {
  (keyword, rest) = try first_word(line, bytes)
  Statement { line, keyword, words: rest.words().list() }
}

const blank = ascii_set_where(c => c.is_space())

// Returns a line's keyword, and what follows it up to any comment.
fn first_word(line: Int, bytes: [u8]) -> (Str, Str)? {
  (code, _) = bytes.cut('#')
  text = code.utf8() else fail Mistake { line, message: "this isn't UTF-8 text" }
  (keyword, rest) = text.trim_start().cut_in(blank)
  if keyword.is_empty() { none } else { (keyword, rest else "") }
}

pub fn read_all(text: [u8]) -> List<Statement> { read_lines(text[first_line_start(text)..], 1) }

fn read_lines(text: [u8], first_line: Int) -> List<Statement> {
  var all = List<Statement>(), line = first_line
  for bytes in text.split('\n') {
    if Statement.read(line, bytes) is some(statement) { all.push(statement) }
    line += 1
  }

  all
}

// A statement such as `piece front`, and the lines after it, up to the next such title. They stay
// as text until they're needed, which is quicker to start on, and far smaller.
pub data Block { title: Statement, text: [u8] }

pub fn Block.body(self) -> List<Statement> { read_lines(@text, @title.line + 1) }

// Returns the statements that come before the first block, and the blocks.
pub fn split_blocks(text: [u8], titles: [Str]) -> (List<Statement>, List<Block>) {
  var heading = List<Statement>(), blocks = List<Block>()
  var start = first_line_start(text), body_start: Size = 0, line = 0
  while start < text.size {
    line += 1
    end = min(start + text[start..].find_or_end('\n') + 1, text.size)
    if first_word(line, text[start..end]) is some((keyword, rest)) {
      if titles.has(keyword) {
        blocks.push(Block {
          title: Statement { line, keyword, words: rest.words().list() },
          text: [],
        })

        body_start = end
      } else if edit blocks.last() is some(block) {
        block.text = text[body_start..end]
      } else {
        heading.push(Statement { line, keyword, words: rest.words().list() })
      }
    }

    start = end
  }

  (heading, blocks)
}

pub fn all_of(among: [Statement], keyword: Str) -> List<Statement> {
  among.filter(statement => statement.keyword == keyword)
}

// Finds the statement with this keyword, if there is one. A second would contradict the first.
pub fn at_most_one(among: [Statement], keyword: Str) -> Statement? {
  found = all_of(among, keyword)
  if found.get(1) is some(second) { fail second.mistake("`{keyword}` is given twice") }
  copy try found.first()
}

pub fn exactly_one(among: [Statement], keyword: Str) -> Statement {
  at_most_one(among, keyword) else fail Mistake { line: none, message: "`{keyword}` is missing" }
}

// Refuses any other keyword, so that a misspelled line isn't silently left out.
pub fn allow_only(among: [Statement], keywords: [Str]) {
  if among.first_where(statement => not keywords.has(statement.keyword)) is some(stray) {
    fail stray.mistake("`{stray.keyword}` isn't one of: {keywords.join(", ")}")
  }
}

pub fn Statement.mistake(self, message: Str) -> Mistake { Mistake { line: @line, message } }

// The mistake of a statement that doesn't have the given form.
pub fn Statement.expected(self, form: Str) -> Mistake { @mistake("expected `{form}`") }

pub fn Statement.distance(self, word: Str) -> Mm {
  units.read_mm(word) else fail @mistake("`{word}` isn't a number of millimetres")
}

pub fn Statement.coordinate(self, word: Str) -> Coordinate {
  Coordinate.of(@distance(word)) else fail @mistake("{word} mm is more than 100 m from the origin")
}

pub fn Statement.shift(self, word: Str) -> Shift {
  Shift.of(@distance(word)) else fail @mistake("{word} mm is a move of more than 1 m")
}

pub fn Statement.measurement(self, word: Str) -> Measurement {
  Measurement.of(@distance(word)) else fail @mistake("{word} mm isn't above 0 and at most 10 m")
}

// Where a file's first line starts. Some editors put a byte-order mark before it.
pub fn first_line_start(text: [u8]) -> Size {
  if text.starts_with("\u{feff}") { 3 } else { 0 }
}
