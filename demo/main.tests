import system { FakeLog, FakeStdout }

test "the tuner is within a tenth of a hertz" {
  hertz = each(82.41, 110.0, 445.0, 1318.5)
  expect pitch(RealPlan<F64>.new([4410]), pluck(hertz)).is_near(hertz, 0.1)
}

test "the demo names the notes, and the blur clears the background" {
  var stdout = FakeStdout.new()
  code = with Console = edit stdout, Log = FakeLog.new() { main() }
  expect code == 0

  text = stdout.out.utf8_lossy()
  lines = text.lines()
  expect lines[1] == "111.0 Hz is A, off by 16 cents"
  expect lines[4].ends_with("|{" ".repeat(columns)}|") and lines[8].contains(":oo########o:")

  // Mirroring counts the top row twice, so a little more of its noise is left.
  expect lines[3].ends_with("|          .                 .       |")
}
