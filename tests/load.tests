// How the driver behaves under light, bursty and flooding traffic, as a user of the package sees
// it.

import scanring { Driver, Planks, Settings, Stats, Traffic }
import ./graders { drain }

// Runs a caller that does `work` nanoseconds of other work after each turn.
fn run(traffic: Traffic, settings: Settings, work: Size) -> Stats {
  var driver = Driver(Planks(traffic), settings)
  for round in drain(edit driver, work_per_round: work).rounds {
    expect round.collected <= settings.budget
    expect round.polled_until - round.woke_at <= settings.longest_turn()
  }

  stats = driver.stats()
  expect stats.delivered_lines == traffic.planks * traffic.lines_per_plank
  stats
}

test "under a light load, each line takes one interrupt and one turn" {
  traffic = Traffic { planks: 2, lines_per_plank: 50, line_gap: 100_000 }
  stats = run(traffic, Settings {}, work: 20_000)
  expect stats.interrupts == 100 and stats.turns == 100 and stats.holds == 0
}

// These are README.md's figures.
test "at an ordinary speed, gathering saves interrupts and time in polls" {
  (lines_to_gather, interrupts, percent) = each((0, 100_000, 38), (5, 20_000, 11), (20, 4_800, 6))
  var driver = Driver(Planks(Traffic { line_gap: 5_000 }), Settings {}, lines_to_gather)
  polled = drain(edit driver).rounds.sum(round => round.polled_until - round.woke_at)
  expect driver.stats().interrupts == interrupts and 100 * polled / driver.now() == percent
  expect driver.stats().delivered_lines == 100_000 and driver.stats().holds == 0
}

test "five planks of a thousand lines take five interrupts" {
  stats = run(Traffic { planks: 5 }, Settings {}, work: 20_000)
  expect stats.interrupts == 5
}

test "a flood takes one interrupt, holds the conveyor, and leaves turns for other work" {
  flood = Traffic { planks: 5, line_gap: 0, plank_gap: 0, longest_line: 512 }
  stats = run(flood, Settings {}, work: 20_000)
  expect stats.interrupts == 1 and stats.holds > 0

  // Each line has one buffer, so 78 full turns leave 8 lines for the last.
  expect stats.turns == 79
}

test "a flood takes one interrupt even if a turn can collect every buffer" {
  flood = Traffic { planks: 5, line_gap: 0, plank_gap: 0 }
  expect run(flood, Settings { buffer_count: 32 }, work: 20_000).interrupts == 1
}

// The grader does one line a turn, so the lines that wait for it soon have all the buffers.
test "a grader that falls behind takes no more interrupts once the buffers have run out" {
  line_gap = each(0, 500, 2_000)
  is_released_first = each(false, true)
  var driver = Driver(Planks(Traffic { planks: 1, lines_per_plank: 2_000, line_gap }))
  var at_first_hold: Stats? = none
  while driver.wait() {
    _ = driver.poll()
    if at_first_hold is none and driver.stats().holds > 0 { at_first_hold = driver.stats() }
    line = driver.next_line() else continue
    if not is_released_first { driver.spend(20_000) }
    driver.release(take line)
    if is_released_first { driver.spend(20_000) }
  }

  stats = driver.stats()
  expect stats.delivered_lines == 2_000 and stats.holds > 1_000
  expect stats.interrupts == at_first_hold?.interrupts
  if line_gap < 2_000 { expect stats.interrupts == 1 }
}

test "other work gets its turn in the middle of a huge line" {
  huge = Traffic { planks: 1, lines_per_plank: 1, shortest_line: 262_144, longest_line: 262_144 }

  // Eight turns collect it. The ninth follows one that left no buffers, so the tenth ends the
  // polling.
  expect run(huge, Settings {}, work: 20_000).turns == 10
}

// A turn can collect all 512 buffers, and then it reads the ring once more and finds it empty.
test "an unlimited budget still gives a turn a bound" {
  settings = Settings { budget: Int.max_value() }
  expect settings.longest_turn() == 2_000 + 513 * 160 + 600

  flood = Traffic { planks: 5, line_gap: 0, plank_gap: 0 }
  expect run(flood, settings, work: 20_000).interrupts == 1
}

test "releasing a line that took every buffer refills the whole ring, and takes the longest time" {
  huge = Traffic { planks: 1, lines_per_plank: 1, shortest_line: 262_144, longest_line: 262_144 }
  var driver = Driver(Planks(huge))
  driver.spend(10_000_000)
  while driver.poll() > 0 { driver.spend(20_000) }
  line = try driver.next_line()
  start = driver.now()
  driver.release(take line)
  expect driver.now() - start == 20_480 and Settings {}.longest_release() == 20_480
}

test "lines of the largest size pass through the largest buffers, with a ring of one" {
  settings = Settings { ring_size: 1, buffer_count: 3, buffer_size: 65_535, budget: 1 }
  size = 3 * 65_535
  traffic = Traffic { planks: 1, lines_per_plank: 4, shortest_line: size, longest_line: size }
  expect run(traffic, settings, work: 0).delivered_lines == 4
}
