import file_details
import sim
import system { FakeDisk }

with Fs, Disk, FileInfo, FileControl = FakeDisk.new()

test "an input is read in parts, and a change to it meanwhile is noticed" {
  io.save("traced", "0123456789")
  input = Input.open("traced")
  var part = [u8(0); 4]
  expect input.read_at(8, edit part) == 2 and part[..2] == "89".bytes
  expect input.check_unchanged() succeeds
  io.open_to_write("traced").add("more")
  expect input.check_unchanged() fails io.Error { reason: :changed, .. }
}

test "so is a change that keeps the file's size" {
  io.save("traced", "0123456789")
  input = Input.open("traced")
  _ = tasks.sleep(1s)
  io.open_to_write("traced").write_at(0, "9")
  expect input.check_unchanged() fails io.Error { reason: :changed, .. }
}

test "and one that puts its time back too, as `cp -p` may" {
  io.save("traced", "0123456789")
  before = file_details.metadata("traced", true) else panic("it was just saved")
  input = Input.open("traced")
  _ = tasks.sleep(1s)
  io.open_to_write("traced").write_at(0, "9")
  file_details.set_times("traced", before.modified, before.accessed)
  expect input.check_unchanged() fails io.Error { reason: :changed, .. }
}

// Saves three parts, and waits after each so that the disk is synced in between.
fn save_slowly(part: [u8]) {
  save("new", 2 * block_bytes, (take output) => {
    var filling = output
    for _ in 0..3 {
      filling.add(part)
      _ = tasks.sleep(3ms)
    }

    (filling, ())
  })
}

test "a file is saved whole, however its parts fall across blocks" {
  part = List.filled_by(each(0, 1, block_bytes / 2, block_bytes + 1), i => u8(i % 251))
  save_slowly(part)
  expect io.read("new") == part.repeat(3) and io.list_names(".") == ["new"]
}

test "an output that's cleared keeps nothing of what it had written" {
  shorter = List.filled(each(5, block_bytes + 5), u8('y'))
  save("new", 2 * block_bytes, (take output) => {
    var filling = output
    filling.add(List.filled(2 * block_bytes + 9, u8('x')))
    filling.clear()
    filling.add(shorter)
    (filling, ())
  })

  expect io.read("new") == shorter
}

test "an output knows its last byte, even once that has gone to the draft" {
  part = List.filled(block_bytes + each(-2, -1, 0), u8('x')) + [u8('y')]
  save("new", block_bytes, (take output) => {
    var filling = output
    filling.add(part)
    filling.add([])
    expect filling.last_byte == 'y'
    filling.clear()
    expect filling.last_byte is none
    (filling, ())
  })
}

test "if a write or any of the syncs fails, the save fails and leaves no part behind" {
  io.save("new", "earlier")
  part = List.filled(block_bytes / 2, u8('x'))
  is_saved = simulate(() => {
    save_slowly(part) catch _ { return false }
    true
  })

  Disk.restart(Sim.below(9))
  saved = io.read("new")
  expect saved == part.repeat(3) or (not is_saved and saved == "earlier".bytes)
}

type GaveUp {}

test "a save that's given up leaves the old file, and no draft" {
  io.save("new", "earlier")
  expect save("new", 2 * block_bytes, (take output) => {
    var filling = output
    filling.add(List.filled(block_bytes + 1, u8('x')))
    if filling.written > 0 { fail GaveUp {} }
    (filling, ())
  }) fails GaveUp {}

  expect io.read_text("new") == "earlier" and io.list_names(".") == ["new"]
}
