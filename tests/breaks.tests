// A feed that breaks off, as a user of the package sees it.

import scanring { Driver, Feed, LineTooLong, Nanos, Recording }
import ../helpers { recording_of_sizes }
import ./graders { Grader, PlankInfo }
import ./samples { four_buffers }

// It has planks of five lines, and can't go on after `readable` lines.
type Failing { readable: Size, breaks_off: Bool = true, given: Size = 0 }

Failing is Feed {
  fn advance(edit self) -> Nanos? {
    if @given == @readable { return none }
    @given += 1
    1_000
  }

  fn line(self) -> [u8] { "oak" }

  fn is_marked_last(self) -> Bool { @given % 5 == 0 }

  fn has_broken_off(self) -> Bool { @breaks_off }
}

test "a feed that breaks off cuts its plank short, and one that just ends doesn't" {
  breaks_off = each(false, true)
  var grader = Grader(Failing { readable: 7, breaks_off })
  expect grader.fetch() == :plank(PlankInfo { number: 0, lines: 5, size: 15 })
  expect grader.fetch()
    == :plank(PlankInfo { number: 1, lines: 2, size: 6, is_cut_short: breaks_off })
  expect not grader.driver.line_at(grader.held[1], 0).is_last
  expect grader.driver.line_at(grader.held[1], 1).is_last == not breaks_off
  expect grader.fetch() is :stopped(:finished) and grader.driver.has_feed_broken_off() == breaks_off
  grader.finish()
}

test "a feed that breaks off between planks cuts none short" {
  var grader = Grader(Failing { readable: 5 })
  expect grader.fetch() == :plank(PlankInfo { number: 0, lines: 5, size: 15 })
  expect grader.fetch() is :stopped(:finished) and grader.driver.has_feed_broken_off()
  grader.finish()
}

test "a feed that breaks off before its first line leaves nothing to wait for" {
  var driver = Driver(Failing { readable: 0 })
  expect driver.has_feed_broken_off()
  expect not driver.wait() and not driver.wait_for_plank() and driver.now() == 0
}

test "a break ends the gathering, and the lines that weren't taken singly come cut short" {
  feed = recording_of_sizes([(100_000, 10), (100_000, 10)], breaks_off: true)
  var grader = Grader(feed, lines_to_gather: 20)
  grader.driver.spend(150_000)
  expect not grader.driver.has_feed_broken_off()
  expect grader.wait_for_plank() and grader.driver.now() == 200_200
  expect grader.driver.has_feed_broken_off()
  expect grader.driver.poll() == 2 and grader.driver.now() == 202_980

  grader.skip_line()
  expect grader.ask()
    == PlankInfo { number: 0, first_place: 1, lines: 1, size: 10, is_cut_short: true }
  expect not grader.wait_for_plank() and grader.driver.stats().interrupts == 1
  grader.finish()
}

// Lines of these sizes, 1,000 ns apart, and then a break.
fn broken_off(sizes: [Int]) -> Recording {
  recording_of_sizes(sizes.map(size => (1_000, size)), breaks_off: true)
}

test "a break after a line that's too long is never reached" {
  var grader = Grader(broken_off([10, 10, 41]), four_buffers)
  expect grader.fetch() == :plank(PlankInfo { number: 0, lines: 2, size: 20, is_cut_short: true })
  grader.release_newest()

  expect grader.fetch() is :stopped(:line_too_long(LineTooLong { line_number: 2, .. }))
    and grader.driver.now() == 3_880
  expect ("{grader.driver.wait_for_plank()}" catch e { "{e}" })
    == "line 2 has 41 bytes, but buffer_count and buffer_size only give 40"
  expect not grader.driver.has_feed_broken_off()
  grader.finish()
}

test "a break in a plank that's too long is reached once the rest of the plank fits" {
  var grader = Grader(broken_off([10, 10, 10, 10, 10]), four_buffers)
  expect grader.fetch() == :stopped(:plank_too_long(0)) and grader.driver.now() == 6_560
  expect ("{grader.driver.wait_for_plank()}" catch e { "{e}" })
    == "plank 0 needs more than buffer_count buffers, so take some of its lines singly"
  expect not grader.driver.has_feed_broken_off()

  grader.skip_line()
  expect grader.fetch()
    == :plank(PlankInfo { number: 0, first_place: 1, lines: 4, size: 40, is_cut_short: true })
  grader.release_newest()

  expect grader.fetch() is :stopped(:finished) and grader.driver.now() == 7_660
  expect grader.driver.has_feed_broken_off()
  grader.finish()
}

// Two feeds that wrap another. Only the first passes on whether it broke off.
type Relay { inner: Recording }
type LinesOnly { inner: Recording }

Relay is Feed {
  fn advance(edit self) -> Nanos? { @inner.advance() }

  fn line(self) -> [u8] { @inner.line() }

  fn has_broken_off(self) -> Bool { @inner.has_broken_off() }
}

LinesOnly is Feed {
  fn advance(edit self) -> Nanos? { @inner.advance() }

  fn line(self) -> [u8] { @inner.line() }
}

test "a feed that wraps another can pass its break on" {
  var grader = Grader(Relay { inner: broken_off([10, 10]) })
  expect grader.fetch() == :plank(PlankInfo { number: 0, lines: 2, size: 20, is_cut_short: true })
  expect grader.driver.has_feed_broken_off()
  grader.finish()
}

test "a break that isn't passed on looks like an end" {
  var grader = Grader(LinesOnly { inner: broken_off([10, 10]) })
  expect grader.fetch() == :plank(PlankInfo { number: 0, lines: 2, size: 20 })
  expect not grader.driver.has_feed_broken_off()
  grader.finish()
}
