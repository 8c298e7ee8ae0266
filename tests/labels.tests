// What each line tells of its plank.

import scanring { Driver, Feed, LineTooLong, Planks, Settings, Traffic }
import ../helpers { recording_of_sizes }
import ./samples { five_lines, four_buffers }

// A line's plank, place and offset, and whether it's last.
type Told = (Int, Int, Int, Bool)

// Takes the lines singly, and works for `work` nanoseconds before each release.
fn take_singly<F: Feed>(edit driver: Driver<F>, edit told: List<Told>, work: Size = 0) {
  while driver.wait() {
    _ = driver.poll()
    while driver.next_line() is some(line) {
      told.push((line.plank_number(), line.place(), line.offset(), line.is_last()))
      driver.spend(work)
      driver.release(take line)
    }
  }
}

test "a line tells its plank, place and offset, even if the conveyor has been held" {
  (buffer_count, work) = each((512, 0), (2, 1_000_000))
  var driver = Driver(five_lines(), Settings { buffer_count }), told = List<Told>()
  take_singly(edit driver, edit told, work)
  expect told
    == [(0, 0, 0, false), (0, 1, 10, false), (0, 2, 30, true), (1, 0, 0, false), (1, 1, 30, true)]

  expect (driver.stats().holds > 0) == (work > 0)
}

test "made-up traffic tells its planks apart, even with no gap between them" {
  traffic = Traffic { planks: 2, lines_per_plank: 2, line_gap: 7, plank_gap: 0 }
  var driver = Driver(Planks(traffic)), told = List<Told>()
  take_singly(edit driver, edit told)
  expect told == [(0, 0, 0, false), (0, 1, 7, true), (1, 0, 0, false), (1, 1, 7, true)]
}

test "a line that's too long doesn't make the one before it last, and its gap is never added" {
  feed = recording_of_sizes([(0, 10), (5, 10), (Int.max_value(), 41)])
  var driver = Driver(feed, four_buffers), told = List<Told>()
  expect take_singly(edit driver, edit told) fails LineTooLong { line_number: 2, .. }
  expect told == [(0, 0, 0, false), (0, 1, 5, false)]
}
