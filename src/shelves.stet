// The memory that the cores work in. It's quicker to use it again than to ask for more.
import tasks
import ./outlines { Points, Tracing }
import ./sections { Page }
import ./sheet { Sheet }

// The lists that one piece after another is worked on in.
pub data Bench { tracing: Tracing, shape: Points, along: List<F64>, spare: Sheet = Sheet() }

// A list that grows leaves its earlier copies behind, but room that's never used takes no memory.
const points_reserved = 1 << 18

pub fn Bench.new() -> Bench {
  var along = List<F64>()
  along.reserve_exact(points_reserved / 2)
  Bench { tracing: Tracing(points_reserved), shape: Points.with_room(points_reserved), along }
}

pub type Shelves {
  core_count: Int,
  benches: Map<Int, Box<Bench>> = Map(),
  spare_pages: List<Page> = [],
  unwritten: Deque<Size> = Deque(),  // the size of each batch that's been read, until it's written
}

pub fn Shelves.new(core_count: Int) -> Shelves { Shelves { core_count } }

pub locked port Store = Shelves {
  take_bench,
  put_bench,
  take_page,
  put_page,
  has_room,
  note_read,
  note_written,
}

// Each core has a bench of its own, which is likely to be in its cache.
fn Shelves.take_bench(edit self, core: Int) -> Box<Bench> {
  @benches.swap_remove(core) else Box.of(Bench())
}

fn Shelves.put_bench(edit self, core: Int, take bench: Box<Bench>) { @benches[core] = bench }
fn Shelves.take_page(edit self) -> Page? { @spare_pages.pop() }

const most_spare_pages = 256

// More pages come back than go out, since a short section has one that wasn't taken from here.
fn Shelves.put_page(edit self, take page: Page) {
  if @spare_pages.size < most_spare_pages { @spare_pages.push(page) }
}

const bytes_ahead_per_core = 3 << 19
const batch_written = tasks.Notify.new()

// Waits while the disk is behind, so that pieces don't pile up in memory.
pub fn wait_for_room() {
  _ = batch_written.wait_until(forever, () => Store.has_room())
}

// However large the pieces are, each core may have one.
fn Shelves.has_room(self) -> Bool {
  var bytes = 0
  for size in @unwritten { bytes += size }
  @unwritten.size < @core_count or bytes < @core_count * bytes_ahead_per_core
}

fn Shelves.note_read(edit self, size: Size) { @unwritten.push_back(size) }

fn Shelves.note_written(edit self) {
  @unwritten.pop_front()
  batch_written.wake_all()
}
