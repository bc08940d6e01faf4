// Cuts the outlines file before each `piece` line, so that its pieces can be handled separately.
import ./files { Input }
import ./statements

// Some whole lines of the file.
pub type Page = List<u8>

// A piece's title and all that follows up to the next title, or whatever comes before the first.
pub data Section { pages: List<Page> = [] }

pub type Cutter {
  pub readonly byte_order_mark: List<u8>,  // This is in no section. Most files have none.
  at: Size,
  unfinished_line: List<u8> = [],
  open: Section = Section {},
}

pub fn Cutter.new(input: Input) -> Cutter {
  var lead = [u8(0); 3]
  size = input.read_at(0, edit lead)
  at = statements.first_line_start(lead[..size])
  Cutter { byte_order_mark: copy lead[..at], at }
}

// Reads on until at least one section is whole, and returns all that are. Returns none at the end.
pub fn Cutter.next(edit self, input: Input, new_page: fn() -> Page) -> List<Section>? {
  var whole = List<Section>()
  while whole.is_empty() {
    var page = @read_page(input, new_page())
    if page.is_empty() {
      if @open.pages.is_empty() { return none }
      return [replace(edit @open, Section {})]
    }

    titles = title_starts(page)
    later_parts = List.filled_by(titles.size, index => {
      if titles.get(index + 1) is some(end) { return copy page[titles[index]..end] }
      var last = new_page()
      last.clear()
      last.extend(page[titles[index]..])
      last
    })

    page.truncate(titles.first() else page.size)
    if not page.is_empty() { @open.pages.push(page) }
    for part in take later_parts {
      before = replace(edit @open, Section { pages: [part] })
      if not before.pages.is_empty() { whole.push(before) }
    }
  }

  whole
}

// The page is empty at the end of the file.
fn Cutter.read_page(edit self, input: Input, take used: Page) -> Page {
  var page = used, start = @unfinished_line.size
  page.grow_to(start, 0)
  page[..start].copy_from(@unfinished_line)
  @unfinished_line.clear()
  loop {
    page.grow_to(start + input.page_bytes, 0)
    size = input.read_at(@at, edit page[start..start + input.page_bytes])
    page.truncate(start + size)
    @at += size
    if size == 0 { return page }
    if page[start..].find_last('\n') is some(newline) {
      @unfinished_line.extend(page[start + newline + 1..])
      page.truncate(start + newline + 1)
      return page
    }

    start += size
  }
}

// Returns where each line whose keyword is `piece` starts. No point has a p, so this seldom stops.
fn title_starts(page: [u8]) -> List<Size> {
  var starts = List<Size>(), at: Size = 0
  while page[at..].find('p') is some(offset) {
    start = page[..at + offset].find_last('\n').map(newline => newline + 1) else 0
    at += offset + page[at + offset..].find_or_end('\n')
    if page[start..at].cut('#').0.words().first() == "piece".bytes { starts.push(start) }
  }

  starts
}

// The name in the section's title, if it begins with a proper one.
pub fn Section.name(self) -> Text? {
  line = (try @pages.first()).cut('\n').0
  title = try (statements.Statement.read(1, line) catch _ { none })
  if title.keyword == "piece" and title.words is [name] { name } else { none }
}
