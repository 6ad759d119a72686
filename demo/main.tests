import system { FakeLog, FakeStdout }

test "no tea is named until the identities are opened" {
  var stdout = FakeStdout.new()
  code = with Console = edit stdout, Log = FakeLog.new() { main() }
  printed = stdout.out.utf8_lossy()
  (blind, open) = printed.cut_text("opened to identities")
  expect code == 0 and blind.contains("Ann's repeats differ by 0")
  for tea in quality.keys() {
    expect not blind.contains(tea) and open is some(text) and text.contains(tea)
  }
}
