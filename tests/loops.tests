// The loops that README.md advises, and the ones that it says can spin.

import scanring { Driver, Planks, Settings, Traffic }
import ./graders { Seen }

// One plank, with time between its lines for the polling to end.
fn slow_plank(buffer_count: Int = 3_000) -> Driver<Planks> {
  Driver(Planks(Traffic { planks: 1, line_gap: 5_000 }), Settings { buffer_count })
}

// It's many more rounds than the plank has buffers.
const most_rounds = 100_000

test "a grader of lines gets them all by looping on the wait for lines" {
  var driver = slow_plank(buffer_count: each(3, 3_000)), seen = Seen {}
  while driver.wait() {
    seen.take_round(edit driver)
    expect seen.rounds.size < most_rounds
  }

  expect driver.stats().delivered_lines == 1_000
}

// Polls, takes only planks, and returns how many lines each had.
fn grade_planks(edit driver: Driver<Planks>) -> List<Int> {
  var line_counts = List<Int>()
  _ = driver.poll()
  while driver.next_plank() is some(plank) {
    line_counts.push(plank.line_count())
    driver.release_plank(take plank)
  }

  line_counts
}

test "a grader of planks gets its plank by looping on the wait for planks" {
  var driver = slow_plank(), line_counts = List<Int>(), rounds = 0
  while driver.wait_for_plank() {
    rounds += 1
    expect rounds < most_rounds
    line_counts += grade_planks(edit driver)
  }

  expect line_counts == [1_000]
}

test "a grader of planks spins if it loops on whether there's work, or on the wait for lines" {
  var driver = slow_plank()
  for _ in 0..most_rounds {
    expect driver.wait() and driver.has_work() and grade_planks(edit driver) == []
  }

  expect driver.now() == 2_002_880 and driver.stats().scanned_lines == 1
}

test "a loop on whether the driver is polling spins once the ring has no buffers" {
  var driver = slow_plank(buffer_count: 3)
  driver.spend(3_000_000)
  for _ in 0..most_rounds { expect grade_planks(edit driver) == [] and driver.is_polling }
}
