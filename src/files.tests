import system { FakeDisk }

with Fs, Disk, FileInfo, FileControl = FakeDisk.new()

test "an input is read in parts, and a change to it meanwhile is noticed" {
  io.save("traced", "0123456789")
  input = Input.open("traced")
  var part = [u8(0); 4]
  expect input.read_at(8, edit part) == 2 and part[..2] == "89".bytes
  expect input.check_unchanged() succeeds
  io.open_to_write("traced").add("more")
  expect input.check_unchanged() fails io.Error { reason: :changed, .. }
}
