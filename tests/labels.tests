// What each line tells of its plank.

import scanring { Driver, LineTooLong, Planks, Settings, Traffic }
import ../helpers { recording_of_sizes }
import ./graders { Seen, drain }
import ./samples { five_lines, four_buffers }

// Each line's plank, place and offset, and whether it's last.
fn labels_of(seen: Seen) -> List<(Int, Int, Int, Bool)> {
  seen.lines.map(line => (line.plank_number, line.place, Int(line.offset), line.is_last))
}

test "a line tells its plank, place and offset, even if the conveyor has been held" {
  (buffer_count, work) = each((512, 0), (2, 1_000_000))
  var driver = Driver(five_lines(), Settings { buffer_count })
  expect labels_of(drain(edit driver, work_per_line: work))
    == [(0, 0, 0, false), (0, 1, 10, false), (0, 2, 30, true), (1, 0, 0, false), (1, 1, 30, true)]

  expect (driver.stats().holds > 0) == (work > 0)
}

test "made-up traffic tells its planks apart, even with no gap between them" {
  traffic = Traffic { planks: 2, lines_per_plank: 2, line_gap: 7, plank_gap: 0 }
  var driver = Driver(Planks(traffic))
  expect labels_of(drain(edit driver, work_per_line: 0))
    == [(0, 0, 0, false), (0, 1, 7, true), (1, 0, 0, false), (1, 1, 7, true)]
}

test "a line that's too long doesn't make the one before it last, and its gap is never added" {
  feed = recording_of_sizes([(0, 10), (5, 10), (Int.max_value(), 41)])
  var driver = Driver(feed, four_buffers)
  too_long = LineTooLong { line_number: 2, size: 41, capacity: 40 }
  seen = drain(edit driver, ending: :line_too_long(too_long), work_per_line: 0)
  expect labels_of(seen) == [(0, 0, 0, false), (0, 1, 5, false)]
}
