import system { FakeLog, FakeStdout }
import ../tests/readme { readme_text }

test "it prints what README.md shows" {
  var stdout = FakeStdout.new()
  code = with Console = edit stdout, Log = FakeLog.new() { main() }
  expect code == 0
  expect readme_text.contains("It prints:\n\n```text\n{stdout.out.utf8_lossy()}```")
}
