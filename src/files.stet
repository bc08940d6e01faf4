// The outlines file, which is read a part at a time, and the file that the new outlines go to.
import file_details
import io
import system { Disk, FileId, FileTime, FsError, OpenFile }
import tasks
import unix { FileInfo }

// A pipe can only be read once, so all that comes through one is held in memory.
type Source = file(io.File, Version) | held(List<u8>)

// A program can put a file's modification time back, but not its time of change.
data Version { size: Int, modified: FileTime, changed: FileTime }

fn version_of(file: io.File) -> Version {
  details = file_details.metadata_of(file)
  Version { size: details.size, modified: details.modified, changed: details.changed }
}

// `page_bytes` is how much to read at a time.
pub type Input { source: Source, pub readonly page_bytes: Size } where page_bytes > 0

// This is large enough to make a read's own cost small, and small enough to stay in a core's cache.
const usual_page_bytes = 64 * 1024

pub fn Input.open(path: Path) -> Input {
  if io.stat(path)?.kind != :file { return Input.of(io.read(path)) }
  file = io.open(path)
  opened = version_of(file)
  Input { source: :file(file, opened), page_bytes: min(max(opened.size, 4096), usual_page_bytes) }
}

pub fn Input.of(take bytes: List<u8>, page_bytes: Size = usual_page_bytes) -> Input {
  require page_bytes > 0

  Input { source: :held(bytes), page_bytes }
}

// An empty list with room for a page, even once its numbers have been rewritten with more places.
pub fn Input.new_page(self) -> List<u8> {
  var page = List<u8>()
  page.reserve_exact(@page_bytes * 3 / 2)
  page
}

pub fn Input.size(self) -> Size {
  match @source {
    :file(_, opened) => opened.size
    :held(bytes) => bytes.size
  }
}

// Whether every read so far has agreed with `contents`, as they do if the file stays as it is.
pub spec fn Input.holds(self, contents: [u8]) -> Bool {
  match @source {
    :file(file, _) => io.holds(file.name, contents)
    :held(bytes) => bytes == contents
  }
}

// Returns how many bytes it read, which is fewer than `into` has room for only at the end.
pub fn Input.read_at(self, at: Size, edit into: [u8]) -> Size {
  claim if succeeds { result <= into.size }
  claim every contents: List<u8> {
    if succeeds and @holds(contents) and at <= contents.size {
      result == min(into.size, contents.size - at) and into[..result] == contents[at..at + result]
    }
  }

  match @source {
    :file(file, _) => file.read_at(at, edit into)
    :held(bytes) => {
      part = bytes[at..].first_items(into.size)
      into[..part.size].copy_from(part)
      part.size
    }
  }
}

// Fails if the file has changed since it was opened, as its parts may then not belong together.
pub fn Input.check_unchanged(self) {
  if @source is :file(file, opened) and version_of(file) != opened { fail file.error(:changed) }
}

// Takes the bytes of a new file. If it has no draft to write them to, it holds them all. It never
// fails, since a mistake in an input is reported first, but it keeps its first failure for `save`.
pub type Output {
  draft: FileId? = none,
  written: Size = 0,
  pub readonly held: List<u8> = [],
  pub readonly last_byte: u8? = none,  // It may have gone to the draft already.
  failure: FsError? = none,
  pub readonly added: ProofOnly<List<u8>> = proof_only([]),
}
  // It holds all that was added to it, apart from what has gone to the draft.
  claim @written <= @added.size and @held == @added[@written..]
  claim @draft is not none or @written == 0
  claim @last_byte == @added.last()

pub fn Output.new() -> Output { Output {} }

// Writes of whole, aligned blocks are much quicker for the system, and for the disk, than others.
const block_bytes = 512 * 1024

pub fn Output.add(edit self, bytes: [u8]) {
  claim @added == old @added + bytes

  draft = @draft else return @hold(bytes)
  var at: Size = 0
  while at < bytes.size {
    part = bytes[at..].first_items(block_bytes - @held.size)
    @hold(part)
    at += part.size
    if @held.size == block_bytes { @flush(draft) }
  }
}

// Starts the file again. What the draft has is written over, and `finish` cuts off any that's left.
pub fn Output.clear(edit self) {
  claim @added.is_empty()

  @written = 0
  @held.clear()
  @last_byte = none
  @added = proof_only([])
}

fn Output.hold(edit self, bytes: [u8]) {
  @held.extend(bytes)
  if bytes.last() is some(last) { @last_byte = last }
  @added = proof_only(@added + bytes)
}

fn Output.flush(edit self, draft: FileId) {
  require @draft is not none

  // What's held goes to its own place in the draft, or else there's a failure to report.
  claim @failure is not none
    or (old @failure is none and Disk.write_at(at: old @written, data: old @held) returned :done)
  claim @written == @added.size and @added == old @added

  if @failure is none and Disk.write_at(draft, @written, @held) is :failed(reason) {
    @failure = reason
  }

  @written += @held.size
  @held.clear()
}

// Saves what `fill` adds to the output that it's given, and returns the rest of its result. As with
// `io.save`, a failure or a crash leaves the old file or the whole new one, and success is durable.
// But here the disk works while `fill` does, and a large file takes little memory.
pub fn save<T: Owned, E>(
  path: Path,
  likely_size: Size,
  fill: fn(take Output) -> (Output, T) fails E,
) -> T {
  (_folder, draft) = create_draft(path) else {
    // `io.save` knows what to do about a link or a device, or says why nothing can be done.
    (output, result) = fill(Output())
    if output.written > 0 { panic("an output with no draft holds everything") }
    io.save(path, output.held)
    return result
  }

  // Space that's set aside is quicker to write to. Any failure here is left for a write to find.
  if likely_size > block_bytes { _ = Disk.reserve(draft, 0, likely_size) }
  result = {
    (filled, result) =
      tasks.cancel_when(() => fill(Output { draft: draft.id() }), () => keep_syncing(draft))
    finish(filled, draft) catch FsError(reason) { fail io.error(path, reason) }
    result
  } catch e {
    _ = Disk.unlink(draft)
    fail e
  }

  io.sync_parent(path)
  result
}

// Returns the file's folder, which has to stay open, and a hidden file there that can replace it.
fn create_draft(path: Path) -> (OpenFile, OpenFile)? {
  existing = io.stat_no_follow(path) catch _ { return none }
  if existing is some(stat) and stat.kind != :file { return none }
  if path.display().ends_with("/") { return none }
  name = try path.name()
  :ok(folder) = FileInfo.open_parent(path, :manage) else return none
  :ok(draft) = Disk.draft(folder, name.bytes, :writable, none) else return none
  (folder, draft)
}

// Has the disk take what's been written so far, over and over, so that the last sync has little to
// wait for. If one of these fails, so does that one.
//
// This task only runs between its core's pieces, so a second sync keeps the disk busy meanwhile.
fn keep_syncing(draft: OpenFile) {
  _ = tasks.map_index(2, _ => {
    while tasks.sleep(1ms) is :woke {
      _ = tasks.uncanceled(forever, () => Disk.sync_yielding(draft, false))
    }
  })
}

fn finish(take output: Output, draft: OpenFile) {
  // The draft only replaces the file once every write has succeeded, and it has been synced.
  claim before Disk.publish(_, _, _) { output.failure is none and last Disk.sync returned :done }

  var all = output
  all.flush(draft.id())
  if all.failure is some(reason) { fail reason }
  draft.resize(all.written)
  if Disk.sync(draft, true) is :failed(reason) { fail reason }
  match Disk.publish(draft, false, false) {
    :done => {}
    :failed(reason) => fail reason
    :timed_out | :canceled | :malformed => fail FsError.other
  }
}
