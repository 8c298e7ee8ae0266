// Gathering lines for each interrupt, as a user of the package sees it.

import scanring { Driver, LineTooLong, Planks, Recording, Settings, Timing, Traffic }
import ../helpers { recording_of_sizes }
import ./graders { Grader, PlankInfo, Round, drain }
import ./samples { four_buffers }

fn seven_lines(marked: [Int] = []) -> Recording {
  recording_of_sizes(List.filled(7, (100_000, 10)), marked)
}

test "the interrupt comes with every third line, and with the feed's final one" {
  var driver = Driver(seven_lines(), lines_to_gather: 3)
  expect drain(edit driver).rounds == [
    Round { woke_at: 300_300, collected: 3, polled_until: 303_240 },
    Round { woke_at: 600_600, collected: 3, polled_until: 603_540 },
    Round { woke_at: 700_700, collected: 1, polled_until: 703_320 },
  ]
  expect driver.stats().interrupts == 3
}

test "no lines are gathered by default" {
  var driver = Driver(seven_lines()), gathering_none = Driver(seven_lines(), lines_to_gather: 0)
  rounds = drain(edit driver).rounds
  expect rounds[0].woke_at == 100_100 and driver.stats().interrupts == 7
  expect drain(edit gathering_none).rounds == rounds and gathering_none.stats() == driver.stats()
}

test "lines that are being gathered count as scanned, but aren't work" {
  var driver = Driver(seven_lines(), lines_to_gather: 3)
  driver.spend(250_000)
  expect driver.stats().scanned_lines == 2 and not driver.has_work() and driver.poll() == 0
  if driver.next_line() is some(line) { driver.release(take line) }
  expect driver.stats().delivered_lines == 0 and driver.now() == 250_000

  driver.spend(100_000)
  expect driver.has_work() and driver.wait() and driver.now() == 350_000
  expect driver.poll() == 3
}

test "a plank's last line raises the interrupt, and the count then starts afresh" {
  var grader = Grader(seven_lines(marked: [1]), lines_to_gather: 3)
  expect grader.fetch() == :plank(PlankInfo { number: 0, lines: 2, size: 20 })
  expect grader.rounds.size == 1
  grader.release_newest()

  expect grader.fetch() == :plank(PlankInfo { number: 1, lines: 5, size: 50 })
  expect grader.rounds.size == 3
  grader.release_newest()

  expect grader.fetch() is :stopped(:finished) and grader.driver.stats().interrupts == 3
  expect grader.rounds.map(round => (round.woke_at, round.collected))
    == [(200_200, 2), (500_500, 3), (700_700, 2)]
  grader.finish()
}

test "it's whole lines that are counted, and not buffers" {
  (lines_to_gather, woke_at) = each((0, 1_100), (1, 1_300), (2, 101_600))
  feed = recording_of_sizes([(1_000, 1_200), (100_000, 1_200), (100_000, 1_200)])
  var driver = Driver(feed, Settings {}, lines_to_gather)
  expect driver.wait() and driver.now() == woke_at
}

test "empty lines count, and a poll collects all that has landed by then" {
  feed = recording_of_sizes([0, 0, 1_000, 100_000, 100_000, 100_000].map(gap => (gap, 0)))
  var driver = Driver(feed, lines_to_gather: 2)
  rounds = drain(edit driver).rounds
  expect rounds.map(round => round.woke_at) == [200, 201_500, 301_600]
  expect rounds.map(round => round.collected) == [3, 2, 1]
}

test "gathering saves interrupts, and every line still arrives" {
  (lines_per_plank, lines_to_gather, interrupts) =
    each((1_000, 0, 10_000), (1_000, 20, 500), (100, 1_000_000, 10), (100, Int.max_value(), 10))
  traffic = Traffic {
    planks: 10,
    lines_per_plank,
    line_gap: 20_000,
    shortest_line: 800,
    longest_line: 800,
  }

  var driver = Driver(Planks(traffic), Settings {}, lines_to_gather)
  _ = drain(edit driver)
  expect driver.stats().delivered_lines == 10 * lines_per_plank
  expect driver.stats().interrupts == interrupts
}

test "a full ring raises the interrupt, before the conveyor has to be held" {
  var driver = Driver(seven_lines(), Settings { ring_size: 3 }, lines_to_gather: 5)
  expect drain(edit driver).rounds.filter(round => round.collected > 0).map(round => round.woke_at)
    == [300_300, 600_600, 700_700]
  expect driver.stats().delivered_lines == 7 and driver.stats().holds == 0
}

test "a line that's longer than the ring arrives, however few are gathered" {
  var driver =
    Driver(recording_of_sizes([(1_000, 5_000)]), Settings { ring_size: 3 }, lines_to_gather: 1)
  expect drain(edit driver).rounds[0].woke_at == 1_300 and driver.stats().delivered_lines == 1
}

test "the lines before one that's too long aren't stranded" {
  feed = recording_of_sizes([(1_000, 10), (1_000, 10), (1_000, 41)])
  var driver = Driver(feed, four_buffers, lines_to_gather: 3)
  expect driver.wait() and driver.now() == 2_200
  too_long = LineTooLong { line_number: 2, size: 41, capacity: 40 }
  _ = drain(edit driver, ending: :line_too_long(too_long))
  expect driver.stats().delivered_lines == 2
}

// The first poll comes between the second line's two buffers.
test "a line counts even if an earlier turn collected its start" {
  feed = recording_of_sizes([(0, 10), (0, 600), (0, 10), (0, 10), (0, 10)], marked: [0])
  var driver = Driver(feed, Settings { timing: Timing { transfer: 10_000 } }, lines_to_gather: 2)
  driver.spend(20_000)
  expect driver.poll() == 2 and not driver.is_polling
  if driver.next_line() is some(line) { driver.release(take line) }
  expect driver.wait() and driver.now() == 40_000
}

// The first turn finds the ring empty at 2,340 ns, and reads it again at 2,720. Only the fourth
// line could end the gathering otherwise.
test "a plank's last line doesn't wait, whichever nanosecond it lands in" {
  for gap in 2_000..3_000 {
    feed =
      recording_of_sizes([(0, 10), (gap, 10), (1_000_000, 10), (1_000_000, 10)], marked: [0, 1])
    var driver = Driver(feed, lines_to_gather: 100)
    expect drain(edit driver).rounds
        .filter(round => round.woke_at < 4_000)
        .sum(round => round.collected)
      == 2
  }
}

// The caller holds three of the four buffers, and its release posts the first at 100,080 ns.
test "running out of buffers in the middle of a release ends the gathering" {
  lands_at = each(100_080, 100_081)
  feed = recording_of_sizes([(0, 30), (lands_at - 400, 10), (1_000_000, 10)], marked: [0])
  var driver = Driver(feed, four_buffers, lines_to_gather: 2)
  driver.spend(300)
  expect driver.poll() == 3 and not driver.is_polling
  driver.spend(100_000 - driver.now())
  driver.release(try driver.next_line())
  expect driver.stats().scanned_lines == 2 and driver.has_work() == (lands_at == 100_080)
}
