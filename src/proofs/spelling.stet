// Why a line stays plain when it's moved, and why rewriting keeps every line.
part of spelling

pub proof fn line_moves(text: [u8], spot: Spot, newline: Newline, other: [u8], offset: Int) {
  require spot.is_bare_line(text, newline), 0 <= offset, spot.next + offset <= other.size
  require every at in spot.line..spot.next { other[at + offset] == text[at] }
  claim spot.moved(offset, spot.x, spot.y).is_bare_line(other, newline)
}

pub proof fn unmoved_page_is_kept(text: [u8], spots: [Spot], first: Int, traced: Points) {
  require are_spots(text, spots)
  claim rewritten(text, spots, first, traced, traced) == text

  prove every count in 0..spots.size + 1 {
    end_of(spots, count) <= text.size
      and rewritten_to(text, spots, count, first, traced, traced) == text[..end_of(spots, count)]
  }
}

proof fn texts_join(text: [u8], more: [u8], is_leading: Bool) {
  spec middle = leads_on(text, is_leading)
  claim leads_on(text + more, is_leading) == leads_on(more, middle)
  claim without_numbers(text + more, is_leading)
    == without_numbers(text, is_leading) + without_numbers(more, middle)

  if more.size > 0 { texts_join(text, more[..more.size - 1], is_leading) }
}

pub proof fn alike_texts_join(
  text: [u8],
  other: [u8],
  more: [u8],
  other_more: [u8],
  is_leading: Bool,
) {
  require are_alike(text, other, is_leading),
    are_alike(more, other_more, leads_on(text, is_leading))
  claim are_alike(text + more, other + other_more, is_leading)

  texts_join(text, more, is_leading)
  texts_join(other, other_more, is_leading)
}

pub proof fn same_lines_join(text: [u8], other: [u8], more: [u8], other_more: [u8]) {
  require has_same_lines(text, other), has_same_lines(more, other_more)
  claim has_same_lines(text + more, other + other_more)

  alike_texts_join(text, other, more, other_more, true)
}

proof fn numbers_vanish(text: [u8]) {
  require every byte in text { is_numeric(byte) }
  claim without_numbers(text, true) == [] and leads_on(text, true)

  if text.size > 0 { numbers_vanish(text[..text.size - 1]) }
}

proof fn spots_keep_lines(
  text: [u8],
  spots: [Spot],
  count: Int,
  first: Int,
  traced: Points,
  shape: Points,
  is_leading: Bool,
) {
  require are_spots(text, spots), can_begin(spots, is_leading), 0 <= count <= spots.size
  claim 0 <= end_of(spots, count) <= text.size
    and are_alike(
      text[..end_of(spots, count)],
      rewritten_to(text, spots, count, first, traced, shape),
      is_leading,
    )

  if count > 0 {
    spots_keep_lines(text, spots, count - 1, first, traced, shape, is_leading)
    (spot, at, end) = (spots[count - 1], first + count - 1, end_of(spots, count - 1))
    before = rewritten_to(text, spots, count - 1, first, traced, shape)
    (gap, numbers) = (text[end..spot.start], text[spot.start..spot.end])
    alike_texts_join(text[..end], before, gap, gap, is_leading)
    prove leads_on(text[..spot.start], is_leading) by {
      texts_join(text[..spot.line], text[spot.line..spot.start], is_leading)
      numbers_vanish(text[spot.line..spot.start])
    }

    written = if traced.has_moved(shape, at) {
      point_text(shape.xs[at], shape.ys[at])
    } else {
      numbers
    }

    numbers_vanish(numbers)
    numbers_vanish(written)
    alike_texts_join(text[..spot.start], before + gap, numbers, written, is_leading)
  }
}

pub proof fn page_keeps_lines(
  text: [u8],
  spots: [Spot],
  first: Int,
  traced: Points,
  shape: Points,
  is_leading: Bool,
) {
  require are_spots(text, spots), can_begin(spots, is_leading)
  claim are_alike(text, rewritten(text, spots, first, traced, shape), is_leading)

  spots_keep_lines(text, spots, spots.size, first, traced, shape, is_leading)
  end = end_of(spots, spots.size)
  alike_texts_join(
    text[..end],
    rewritten_to(text, spots, spots.size, first, traced, shape),
    text[end..],
    text[end..],
    is_leading,
  )
}
