import system { FakeLog, FakeStdout }

test "the farm that's out of place is given up, and the border stays where it was" {
  var stdout = FakeStdout.new()
  code = with Console = edit stdout, Log = FakeLog.new() { main() }
  expect code == 0

  sentences = stdout.out.utf8_lossy().lines().filter(line => not line.starts_with(".")).join("\n")
  expect sentences == """
    The widest strip is 6.36 across.
    It's held by W(11, 8) E(13, 1) E(19, 7).
    The border is 2x - 2y = 15.
    No line separates W(2, 2) W(11, 8) E(13, 1) E(5, 5).
    The best one misplaces E(5, 5), of weight 1.
    The border is 2x - 2y = 15.
    """
}
