// Cuts the outlines file before each `piece` line, so that its pieces can be handled separately.
import ./files { Input }
import ./statements

// Some whole lines of the file.
pub type Page = List<u8>

// A piece's title and all that follows up to the next title, or whatever comes before the first.
pub data Section { pages: List<Page> = [] }

pub spec fn joined(pages: [Page]) -> [u8] { pages.flat_map(page => page) }

pub spec fn text_of(sections: [Section]) -> [u8] {
  sections.flat_map(section => joined(section.pages))
}

// Whether no line is split between two of the pages.
pub spec fn are_whole_lines(pages: [Page]) -> Bool {
  every i in 0..pages.size - 1 { pages[i].last() == '\n' }
}

pub spec fn have_whole_lines(sections: [Section]) -> Bool {
  every section in sections { are_whole_lines(section.pages) }
}

spec fn Section.can_go_on(self) -> Bool {
  every page in @pages { page.last() == '\n' }
}

pub type Cutter {
  pub readonly byte_order_mark: List<u8>,  // This is in no section. Most files have none.
  at: Size,
  unfinished_line: List<u8> = [],
  open: Section = Section {},
  has_ended: Bool = false,
  pub readonly given: ProofOnly<List<u8>>,  // the byte-order mark, and the sections so far
}
  claim are_whole_lines(@open.pages) and (@has_ended or @open.can_go_on())
  claim not @has_ended or @unfinished_line.is_empty()

// Whether what it has given out and what it's holding make up the file, as far as it has read.
pub spec fn Cutter.follows(self, contents: [u8]) -> Bool {
  @at <= contents.size
    and @given + joined(@open.pages) + @unfinished_line == contents[..@at]
    and (not @has_ended or @at == contents.size)
}

pub fn Cutter.new(input: Input) -> Cutter {
  claim if succeeds { result.given == result.byte_order_mark }
  claim every contents: List<u8> {
    if succeeds and input.holds(contents) { result.follows(contents) }
  }

  var lead = [u8(0); 3]
  size = input.read_at(0, edit lead)
  at = statements.first_line_start(lead[..size])
  Cutter { byte_order_mark: copy lead[..at], at, given: proof_only(lead[..at]) }
}

// Reads on until at least one section is whole, and returns all that are. Returns none at the end.
pub fn Cutter.next(edit self, input: Input, new_page: fn() -> Page) -> List<Section>? {
  claim if succeeds { have_whole_lines(result else []) }

  // The sections are the whole file: no byte is lost, repeated or out of order.
  claim if succeeds { @given == old @given + text_of(result else []) }
  claim every contents: List<u8> {
    if succeeds and input.holds(contents) and (old self).follows(contents) {
      @follows(contents) and (result is not none or @given == contents)
    }
  }

  loop {
    invariant every contents: List<u8> {
      if input.holds(contents) and (old self).follows(contents) { @follows(contents) }
    }

    page = if @has_ended { [] } else { @read_page(input, new_page()) }
    if page.is_empty() {
      if @open.pages.is_empty() { return none }
      @given = proof_only(@given + joined(@open.pages))
      return [replace(edit @open, Section {})]
    }

    whole = @open.add(page, new_page)
    @given = proof_only(@given + text_of(whole))
    if not whole.is_empty() { return whole }
  }
}

// Adds the file's next page. At each title it starts again, and it returns the sections that ended.
fn Section.add(edit self, take next: Page, new_page: fn() -> Page) -> List<Section> {
  proved require @can_go_on()
  claim text_of(result) + joined(@pages) == joined(old @pages) + next
  claim have_whole_lines(result) and are_whole_lines(@pages)
  claim if next.last() == '\n' { @can_go_on() }

  spec text = next
  var page = next, whole = List<Section>()
  titles = title_starts(page)
  later_parts = parts_from(titles, page, new_page)
  page.truncate(titles.first() else page.size)
  if not page.is_empty() { @pages.push(page) }
  spec parts = later_parts
  spec first = joined(@pages)
  for index, part in take later_parts {
    invariant text_of(whole) + joined(@pages) == first + joined(parts[..index])
    invariant have_whole_lines(whole) and are_whole_lines(@pages)
    invariant if index > 0 {
      @pages == [parts[index - 1]]
    } else {
      parts.size > 0 or text.last() != '\n' or @can_go_on()
    }

    before = replace(edit self, Section { pages: [part] })
    if not before.pages.is_empty() { whole.push(before) }
  }

  whole
}

// The page's text from each title up to the next. The last part is likely to be the longest.
fn parts_from(titles: [Size], page: [u8], new_page: fn() -> Page) -> List<Page> {
  proved require every title in titles { title < page.size }
  claim result.size == titles.size
    and (result.size == 0 or result[result.size - 1].last() == page.last())
  claim joined(result) == page[titles.first() else page.size..]

  var parts = List<Page>()
  for index in 1..titles.size { parts.push(copy page[titles[index - 1]..titles[index]]) }

  if titles.last() is some(start) {
    var last = new_page()
    last.clear()
    last.extend(page[start..])
    parts.push(last)
  }

  parts
}

// The page is empty at the end of the file.
fn Cutter.read_page(edit self, input: Input, take used: Page) -> Page {
  proved require not @has_ended
  claim @given == old @given and @open == old @open
  claim if succeeds { @has_ended or result.last() == '\n' }
  claim every contents: List<u8> {
    if succeeds and input.holds(contents) and old @at <= contents.size {
      old @at <= @at <= contents.size
        and result + @unfinished_line == old @unfinished_line + contents[old @at..@at]
        and (not @has_ended or @at == contents.size)
    }
  }

  var page = used, start = @unfinished_line.size
  page.grow_to(start, 0)
  page[..start].copy_from(@unfinished_line)
  @unfinished_line.clear()
  loop {
    invariant start <= page.size and @unfinished_line.size == 0 and not @has_ended
    invariant every contents: List<u8> {
      if input.holds(contents) and old @at <= contents.size {
        old @at <= @at <= contents.size
          and page[..start] == old @unfinished_line + contents[old @at..@at]
      }
    }

    page.grow_to(start + input.page_bytes, 0)
    size = input.read_at(@at, edit page[start..start + input.page_bytes])
    page.truncate(start + size)
    @at += size

    // A last line that has no newline can't be gone on with, even if the file grows.
    if size == 0 {
      @has_ended = true
      return page
    }

    if page[start..].find_last('\n') is some(newline) {
      @unfinished_line.extend(page[start + newline + 1..])
      page.truncate(start + newline + 1)
      return page
    }

    start += size
  }
}

// Returns where each line whose keyword is `piece` starts. No point has a p, so this seldom stops.
fn title_starts(page: [u8]) -> List<Size> {
  claim every start in result { start < page.size }

  var starts = List<Size>(), at: Size = 0
  while page[at..].find('p') is some(offset) {
    start = page[..at + offset].find_last('\n').map(newline => newline + 1) else 0
    at += offset + page[at + offset..].find_or_end('\n')
    if page[start..at].cut('#').0.words().first() == "piece".bytes { starts.push(start) }
  }

  starts
}

// The name in the section's title, if it begins with a proper one.
pub fn Section.name(self) -> Text? {
  line = (try @pages.first()).cut('\n').0
  title = try (statements.Statement.read(1, line) catch _ { none })
  if title.keyword == "piece" and title.words is [name] { name } else { none }
}
