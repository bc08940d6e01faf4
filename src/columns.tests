import ./digits

test "a line is like the one above only if they differ in nothing but digits" {
  line = "-12.5 7\n"
  at = each(0, 1, 3, 5, 7, 63, 64, 127, 150)
  for byte in 0..256 {
    var text = copy line.repeat(20).bytes
    was = replace(edit text[line.size + at], u8(byte))
    is_alike = was == byte or (was.is_digit() and u8(byte).is_digit())
    expect count_alike(text, line.size) == if is_alike { text.size - line.size } else { at }
  }
}

test "a column of any form is read as single numbers are" {
  (sign, whole, places) = (each("", "-"), each(1..=4), each(0..=6))
  count = each(16, 17, 47)
  words = List.filled_by(count, i => {
    figures = "{(i + 1) * 7_919_995_137 % 10_000_000_000}".pad_start(10, '9')
    "{sign}{figures[..whole]}{if places > 0 { "." } else { "" }}{figures[4..4 + places]}"
  })

  line_size = words[0].size + 3
  column = Column.find("8 {words[0]}\n", 2, line_size - 1) else panic("it's under 10 m")
  var numbers = List.filled(count, i32(0))
  column.read("9999{words.map(word => "8 {word}\n").join("")}9999", line_size, edit numbers)
  expect numbers.map(number => some(number))
    == words.map(word => digits.scan(word.pad_end(32), 0)?.0)
}

expect Column.find("10000 1\n", 0, 5) is none
