import system { FakeLog, FakeStdout }

test "the demo prints each notation, and where the helpers came from" {
  var stdout = FakeStdout.new()
  code = with Console = edit stdout, Log = FakeLog.new() { main() }
  expect code == 0

  printed = stdout.out.utf8_lossy()
  expect printed.contains("color     = hex-color / rgb-color / %x6E.6F.6E.65\n")
  expect printed.contains("hex_digit       ::= [0-9A-F]\n")
  expect printed.contains("color_list was invented for palette\n")
}
