import system { FakeLog, FakeStdout }

test "the survey is interrupted twice, and still gets its photos" {
  var stdout = FakeStdout.new()
  code = with Console = edit stdout, Log = FakeLog.new() { main() }
  output = stdout.out.utf8_lossy()
  expect code == 0
  expect output.count("resumed survey") == 2 and output.count("take off") == 2
  expect output.ends_with("exited flight\n10 photos taken\n")
}
