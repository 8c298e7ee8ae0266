// Taking planks whole, as a user of the package sees it.

import scanring { Driver, Feed, LineInfo, LineTooLong, Nanos, Planks, Settings, Traffic }
import ../helpers { line_bytes, recording_of_sizes }
import ./graders { Grader, PlankInfo }
import ./samples { five_lines, four_buffers }

test "a plank comes only once all of its lines are complete, and taking it takes no time" {
  var grader = Grader(five_lines(), Settings { budget: 1 })
  grader.driver.spend(10_000)
  for _ in 0..4 {
    expect grader.ask() is none and grader.driver.stats().delivered_lines == 0
    expect grader.driver.poll() == 1
  }

  start = grader.driver.now()
  expect grader.ask() == PlankInfo { number: 0, lines: 3, size: 603 }
  expect grader.driver.now() == start and grader.driver.stats().delivered_lines == 3
  expect grader.ask() is none
  grader.finish()
}

test "a plank's lines can be read in any order, and tell all that single lines do" {
  var grader = Grader(five_lines()), out = [u8(7); 514]
  grader.driver.spend(10_000)
  _ = grader.driver.poll()

  // With all of its lines gone, the first plank doesn't come as an empty one.
  for _ in 0..3 { grader.skip_line() }
  expect grader.ask() == PlankInfo { number: 1, lines: 2, size: 1_025 }
  expect grader.driver.line_at(grader.held[0], 1)
    == LineInfo { number: 4, size: 513, plank_number: 1, place: 1, offset: 30, is_last: true }
  expect grader.driver.line_at(grader.held[0], 0)
    == LineInfo { number: 3, size: 512, plank_number: 1, place: 0, offset: 0, is_last: false }

  grader.driver.copy_line_at(grader.held[0], 1, edit out)
  expect out[..513] == line_bytes(4, 513) and out[513] == 7
  grader.finish()
}

test "a line that's too long cuts its plank short, unless it's that plank's first" {
  is_marked = each(false, true)
  marked: List<Int> = if is_marked { [1] } else { [] }
  var grader = Grader(recording_of_sizes([(0, 10), (0, 30), (0, 41)], marked), four_buffers)
  grader.driver.spend(10_000)
  _ = grader.driver.poll()
  expect grader.ask() == PlankInfo { number: 0, lines: 2, size: 40, is_cut_short: not is_marked }
  expect grader.driver.line_at(grader.held[0], 1).is_last == is_marked
  expect grader.ask() is none
  grader.finish()
}

test "releasing a plank that took every buffer takes no longer than releasing a line can" {
  var grader = Grader(recording_of_sizes(List.filled(512, (0, 1))))
  grader.driver.spend(1_000_000)
  while grader.driver.poll() > 0 { grader.driver.spend(20_000) }
  expect grader.ask() == PlankInfo { number: 0, lines: 512, size: 512 }

  start = grader.driver.now()
  grader.release_newest()
  expect grader.driver.now() - start == Settings {}.longest_release()
  grader.finish()
}

test "a plank that's kept is still whole after a later one has been released" {
  var grader = Grader(five_lines())
  expect grader.fetch() == :plank(PlankInfo { number: 0, lines: 3, size: 603 })
  expect grader.fetch() == :plank(PlankInfo { number: 1, lines: 2, size: 1_025 })
  expect grader.driver.stats().delivered_lines == 5

  grader.release_newest()
  third = line_bytes(2, 600)
  expect grader.pieces(plank: 0, place: 2) == [copy third[..512], copy third[512..]]
  expect grader.pieces(plank: 0, place: 0) == [line_bytes(0, 3)]
  expect grader.fetch() is :stopped(:finished)
  grader.finish()
}

// The log of buffers is packed many times, and the first time moves the plank that's kept.
test "a plank that's kept doesn't change, however many others pass" {
  marked = List.filled_by(100, n => 3 * n + 2)
  var grader = Grader(recording_of_sizes(List.filled(300, (5, 15)), marked), Settings {
    buffer_count: 12,
    buffer_size: 10,
  })

  for number in 0..100 {
    expect grader.fetch() == :plank(PlankInfo { number, lines: 3, size: 45 })
    if number != 1 { grader.release_newest() }
  }

  for place in 0..3 {
    expect grader.pieces(plank: 0, place).flat_map(piece => piece) == line_bytes(3 + place, 15)
    expect grader.driver.line_at(grader.held[0], place).offset == 5 * place
  }

  grader.finish()
}

test "after a line has been taken singly, the plank has the rest" {
  var grader = Grader(five_lines())
  expect grader.wait() and grader.driver.poll() > 0
  grader.skip_line()
  expect grader.fetch() == :plank(PlankInfo { number: 0, first_place: 1, lines: 2, size: 600 })
  expect grader.driver.line_at(grader.held[0], 1)
    == LineInfo { number: 1, size: 0, plank_number: 0, place: 1, offset: 10, is_last: false }

  grader.finish()
}

test "the lines of an unfinished plank are work for one wait, and not for the other" {
  var grader = Grader(recording_of_sizes([(0, 10), (1_000_000, 10)]))
  expect grader.wait_for_plank() and grader.driver.now() == 100
  expect grader.driver.poll() == 1 and grader.driver.now() == 2_720
  expect grader.ask() is none
  expect grader.wait() and grader.driver.now() == 2_720
  expect grader.wait_for_plank() and grader.driver.now() == 1_000_200
  expect grader.driver.poll() == 1

  // There's nothing to poll for, so only the plank makes this true.
  ready_at = grader.driver.now()
  expect grader.wait_for_plank() and grader.driver.now() == ready_at
  expect grader.ask() == PlankInfo { number: 0, lines: 2, size: 20 }
  grader.finish()
}

test "a plank may fill the buffers, and a longer one comes once the rest of it fits" {
  var grader = Grader(recording_of_sizes(List.filled(10, (0, 10)), marked: [3, 8]), four_buffers)
  expect grader.fetch() == :plank(PlankInfo { number: 0, lines: 4, size: 40 })
  expect grader.fetch() is :stopped(:out_of_buffers)

  grader.release_newest()
  expect grader.fetch() == :stopped(:plank_too_long(1))

  grader.skip_line()
  expect grader.fetch() == :plank(PlankInfo { number: 1, first_place: 1, lines: 4, size: 40 })

  grader.release_newest()
  expect grader.fetch() == :plank(PlankInfo { number: 2, lines: 1, size: 10 })
  expect grader.fetch() is :stopped(:finished)
  grader.finish()
}

test "either wait reports a line that's too long, after the plank that it cut short" {
  feed = recording_of_sizes([(0, 10), (0, 10), (0, 10), (0, 41), (0, 10)], marked: [0])
  var grader = Grader(feed, four_buffers)
  expect grader.fetch() == :plank(PlankInfo { number: 0, lines: 1, size: 10 })
  expect grader.fetch() == :plank(PlankInfo { number: 1, lines: 2, size: 20, is_cut_short: true })
  for place in 0..2 {
    expect not grader.driver.line_at(grader.held[1], place).is_last
  }

  expect grader.fetch() is :stopped(:line_too_long(LineTooLong { line_number: 3, .. }))
  expect grader.driver.wait() fails LineTooLong { line_number: 3, size: 41, capacity: 40 }
  grader.finish()
}

test "made-up planks come whole if there are enough buffers" {
  var grader = Grader(Planks(Traffic { planks: 10 }), Settings { buffer_count: 4_096 }), bytes = 0
  for number in 0..10 {
    :plank(info) = grader.fetch() else panic("a plank is missing")
    expect info == PlankInfo { number, lines: 1_000, size: info.size }
    expect grader.driver.line_at(grader.held[0], 999).offset == 499_500
    bytes += info.size
    grader.release_newest()
  }

  expect grader.fetch() is :stopped(:finished) and bytes == 8_058_699
  grader.finish()
}

test "a made-up plank is too long for the default buffers" {
  var grader = Grader(Planks(Traffic { planks: 10 }))
  expect grader.fetch() == :stopped(:plank_too_long(0))
  grader.finish()
}

// A feed that knows nothing of marks.
type Unmarked { lines_left: Size }

Unmarked is Feed {
  fn advance(edit self) -> Nanos? {
    if @lines_left == 0 { return none }
    @lines_left -= 1
    50
  }

  fn line(self) -> [u8] { "oak" }
}

test "a feed that marks nothing gives one plank" {
  var grader = Grader(Unmarked { lines_left: 3 })
  expect grader.fetch() == :plank(PlankInfo { number: 0, lines: 3, size: 9 })
  expect grader.fetch() is :stopped(:finished)
  grader.finish()
}

test "a feed of no lines has no plank to wait for" {
  var driver = Driver(Unmarked { lines_left: 0 })
  expect not driver.wait_for_plank() and driver.now() == 0
}
