import ./units

fn scanned(word: Str) -> (i32, Size)? { scan(word.pad_end(word.size + 16), 0) }

test scanned {
  "0"                  => (0, 1)
  "-12.5"              => (-12_500, 5)
  "007.0104"           => (7010, 8)
  "-0.0005"            => (-1, 7)
  "99999.9995"         => (100_000_000, 10)
  "1.12345678"         => (1123, 10)
  "1.1234567890123456" => (1123, 18)
  "1e3"                => (1000, 1)
  "100000"             => none
  "1."                 => none
  ".5"                 => none
  "+1"                 => none
  "-"                  => none
}

type Digit = Int where 0 <= it <= 9
type Whole = List<Digit> where 1 <= it.size <= 5
type Places = List<Digit> where it.size <= 24

test "a plain number is read as the general reader does, whatever byte follows it" (
  is_negative: Bool,
  whole: Whole,
  places: Places,
  next: u8,
) {
  var word: Text = if is_negative { "-" } else { "" }
  for digit in whole { word += "{digit}" }
  for index, digit in places {
    word += if index == 0 { ".{digit}" } else { "{digit}" }
  }

  if next.is_digit() or next == '.' { return }  // That would be part of the number.
  expected = units.read_mm(word) else panic("that's a number")
  expect scan(concat([word, [next], "9".repeat(16)]), 0) == (i32(expected.units), word.size)
}
