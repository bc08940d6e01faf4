table Symbol | text: Str {
  zero       | "0"
  four       | "4"
  five       | "5"
  nines      | "999"
  point      | "."
  minus      | "-"
  plus       | "+"
  exponent   | "e"
  capital    | "E"
  other      | "_"
}

// Five of those have at most 15 digits, which a float keeps.
test "a short number is read as it is by way of a float" {
  (first, second) = (each(Symbol.all), each(Symbol.all))
  for third in Symbol.all {
    for fourth in Symbol.all {
      for last in ["", "5", ".", "995", "e-2"] {
        word = first.text + second.text + third.text + fourth.text + last
        expect read_mm(word) == by_float(word)
      }
    }
  }
}

fn by_float(word: Str) -> Mm? { Mm.from_float(try word.to_float(), :half_up) }
