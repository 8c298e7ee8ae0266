import system { FakeStdout }

test "a row has the lines, the knots, the interrupts and the turns" {
  var stdout = FakeStdout.new()
  with Console = edit stdout {
    // An empty line has no knot.
    run("few", Traffic { planks: 3, lines_per_plank: 2, shortest_line: 0, longest_line: 0 })
  }

  expect stdout.out.utf8_lossy().words().list()[..5] == ["few", "6", "0", "3", "3"]
}
