// The outlines file, which is read a part at a time, and the file that the new outlines go to.
import io

// A pipe can only be read once, so all that comes through one is held in memory.
type Source = file(io.File, io.Stat) | held(List<u8>)

// `page_bytes` is how much to read at a time.
pub type Input { source: Source, pub readonly page_bytes: Size } where page_bytes > 0

// This is large enough to make a read's own cost small, and small enough to stay in a core's cache.
const usual_page_bytes = 128 * 1024

pub fn Input.open(path: Path) -> Input {
  if io.stat(path)?.kind != :file { return Input.of(io.read(path)) }
  file = io.open(path)
  opened = file.stat()
  Input { source: :file(file, opened), page_bytes: min(max(opened.size, 4096), usual_page_bytes) }
}

pub fn Input.of(take bytes: List<u8>, page_bytes: Size = usual_page_bytes) -> Input {
  require page_bytes > 0

  Input { source: :held(bytes), page_bytes }
}

// Returns how many bytes it read, which is fewer than `into` has room for only at the end.
pub fn Input.read_at(self, at: Size, edit into: [u8]) -> Size {
  match @source {
    :file(file, _) => file.read_at(at, edit into)
    :held(bytes) => {
      part = bytes[at..].first_items(into.size)
      into[..part.size].copy_from(part)
      part.size
    }
  }
}

// Fails if the file has changed since it was opened, as its parts may then not belong together.
pub fn Input.check_unchanged(self) {
  if @source is :file(file, opened) and file.stat() != opened { fail file.error(:changed) }
}

// Nothing reaches its path until it's saved.
pub type Output { pub readonly held: List<u8> = [] }

pub fn Output.new() -> Output { Output {} }

pub fn Output.add(edit self, bytes: [u8]) { @held.extend(bytes) }

pub fn Output.save(take self, path: Path) { io.save(path, @held) }
