import ./feed { Scan }

fn scans(traffic: Traffic) -> List<Scan> {
  var planks = Planks(traffic), all = List<Scan>()
  while planks.advance() is some(gap) { all.push(Scan { gap, bytes: copy planks.line() }) }
  all
}

test "lines come in a burst for each plank" {
  traffic = Traffic { planks: 2, lines_per_plank: 3, line_gap: 5, plank_gap: 900 }
  expect scans(traffic).map(scan => scan.gap) == [900, 5, 5, 900, 5, 5]
}

test "each plank's last line is marked" {
  var planks = Planks(Traffic { planks: 2, lines_per_plank: 3 }), marks = List<Bool>()
  while planks.advance() is not none { marks.push(planks.is_marked_last()) }
  expect marks == [false, false, true, false, false, true]
}

test "lines have every size in the range, and no other" {
  traffic = Traffic { planks: 1, lines_per_plank: 100, shortest_line: 3, longest_line: 5 }
  expect Set.of(scans(traffic).map(scan => Int(scan.bytes.size))) == Set.of([3, 4, 5])
}

test "a seed repeats its lines, and another gives others" {
  traffic = Traffic { planks: 1, lines_per_plank: 5 }
  expect scans(traffic) == scans(traffic)
  expect scans(traffic) != scans(Traffic { ..traffic, seed: 2 })
}

expect scans(Traffic { planks: 0 }).is_empty()
expect scans(Traffic { lines_per_plank: 0 }).is_empty()
