import system { FakeLog, FakeStdout }

test "the demo draws each folder in both maps" {
  var stdout = FakeStdout.new()
  code = with Console = edit stdout, Log = FakeLog.new() { main() }
  picture = stdout.out.utf8_lossy()
  expect code == 0 and picture.starts_with("<svg ") and picture.ends_with("</svg>\n")
  expect picture.count(">photos</text>") == 2 and picture.count("<rect x=") == 2 * 27
}
