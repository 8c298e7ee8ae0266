// Taking planks whole, as a user of the package sees it.

import scanring { Driver, Feed, LineInfo, Plank, Settings }
import ./samples { five_lines, four_buffers, line_bytes, recording }

// A driver, and the planks that its caller holds, oldest first.
type Grader<F: Feed> { driver: Driver<F>, held: List<Plank> }

fn Grader.new(take feed: F, settings: Settings = Settings {}) -> Grader<F> {
  Grader { driver: Driver(feed, settings), held: [] }
}

// What a plank tells of itself.
data Told { number: Int, first_place: Int = 0, lines: Int, size: Int, is_cut_short: Bool = false }

// Asks for a plank, and keeps it.
fn Grader.ask(edit self) -> Told? {
  plank = try @driver.next_plank()
  told = Told {
    number: plank.number(),
    first_place: plank.first_place(),
    lines: plank.line_count(),
    size: plank.size(),
    is_cut_short: plank.is_cut_short(),
  }

  @held.push(take plank)
  told
}

// Takes a line singly and releases it.
fn Grader.skip_line(edit self) {
  line = @driver.next_line() else panic("no line is ready")
  @driver.release(take line)
}

fn Grader.release_newest(edit self) { @driver.release_plank(@held.remove(@held.size - 1)) }

fn Grader.finish(take self) {
  var grader = take self
  while grader.held.size > 0 { grader.release_newest() }
  grader.held.drop_empty()
}

test "a plank comes only once all of its lines are complete, and taking it takes no time" {
  var grader = Grader(five_lines(), Settings { budget: 1 })
  grader.driver.spend(10_000)
  for _ in 0..4 {
    expect grader.ask() is none and grader.driver.stats().delivered_lines == 0
    expect grader.driver.poll() == 1
  }

  start = grader.driver.now()
  expect grader.ask() == Told { number: 0, lines: 3, size: 603 }
  expect grader.driver.now() == start and grader.driver.stats().delivered_lines == 3
  expect grader.ask() is none
  grader.finish()
}

test "a plank's lines can be read in any order, and tell all that single lines do" {
  var grader = Grader(five_lines()), out = [u8(7); 514]
  grader.driver.spend(10_000)
  _ = grader.driver.poll()

  // With all of its lines gone, the first plank doesn't come as an empty one.
  for _ in 0..3 { grader.skip_line() }
  expect grader.ask() == Told { number: 1, lines: 2, size: 1_025 }
  expect grader.driver.line_at(grader.held[0], 1)
    == LineInfo { number: 4, size: 513, plank_number: 1, place: 1, offset: 30, is_last: true }
  expect grader.driver.line_at(grader.held[0], 0)
    == LineInfo { number: 3, size: 512, plank_number: 1, place: 0, offset: 0, is_last: false }

  grader.driver.copy_line_at(grader.held[0], 1, edit out)
  expect out[..513] == line_bytes(4, 513) and out[513] == 7
  grader.finish()
}

test "a line that's too long cuts its plank short, unless it's that plank's first" {
  is_marked = each(false, true)
  marked: List<Int> = if is_marked { [1] } else { [] }
  var grader = Grader(recording([(0, 10), (0, 30), (0, 41)], marked), four_buffers)
  grader.driver.spend(10_000)
  _ = grader.driver.poll()
  expect grader.ask() == Told { number: 0, lines: 2, size: 40, is_cut_short: not is_marked }
  expect grader.driver.line_at(grader.held[0], 1).is_last == is_marked
  expect grader.ask() is none
  grader.finish()
}

test "releasing a plank that took every buffer takes no longer than releasing a line can" {
  var grader = Grader(recording(List.filled(512, (0, 1))))
  grader.driver.spend(1_000_000)
  while grader.driver.poll() > 0 { grader.driver.spend(20_000) }
  expect grader.ask() == Told { number: 0, lines: 512, size: 512 }

  start = grader.driver.now()
  grader.release_newest()
  expect grader.driver.now() - start == Settings {}.longest_release()
  grader.finish()
}
