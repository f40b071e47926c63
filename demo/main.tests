import system { FakeLog, FakeStdout }

test "the demo answers each of its questions" {
  var stdout = FakeStdout.new()
  code = with Console = edit stdout, Log = FakeLog.new() { main() }
  lines = stdout.out.utf8_lossy()
  expect code == 0
  expect lines.contains("Enroll 360 control and 180 treatment, 540 in all.\n")
  expect lines.contains("a difference of 0.2 with 80.08% power, by Fisher's exact test.\n- Power")
  expect lines.count("# falls short\n") == 5
  expect lines.contains("Enroll 205 control and 205 treatment, 410 in all.\nWith a margin of 0.1,")
  expect lines.contains("minimum of 300 to analyze in each. Without it, you'd enroll 205 control")
  expect lines.contains("a difference of -0.2223 with 90.00% power")
  expect lines.ends_with("150 control and 150 treatment, give 9.50%.\n")
}
