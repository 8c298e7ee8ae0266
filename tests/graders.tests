// The callers that the tests share: `drain` takes lines, and a Grader takes planks.

import scanring { Driver, Feed, LineInfo, LineTooLong, OutOfBuffers, Plank, PlankTooLong, Settings }

// How a wait ended, as a value that a test can compare.
pub type Waited =
  | has_work
  | finished
  | out_of_buffers
  | plank_too_long(Int)
  | line_too_long(LineTooLong)

pub fn wait<F: Feed>(edit driver: Driver<F>, for_plank: Bool = false) -> Waited {
  has_work = (if for_plank { driver.wait_for_plank() } else { driver.wait() }) catch e {
    return match e {
      OutOfBuffers(_) => :out_of_buffers
      PlankTooLong(plank) => :plank_too_long(plank.plank_number)
      LineTooLong(line) => :line_too_long(line)
    }
  }

  if has_work { :has_work } else { :finished }
}

// When a wait returned true, and what the poll after it did.
pub data Round { woke_at: Int, collected: Int, polled_until: Int }

fn poll<F: Feed>(edit driver: Driver<F>) -> Round {
  woke_at = driver.now()
  collected = driver.poll()
  Round { woke_at, collected, polled_until: driver.now() }
}

// All that a grader of lines has seen. Each line has an item in `lines` and in `bytes`.
pub data Seen { rounds: List<Round> = [], lines: List<LineInfo> = [], bytes: List<List<u8>> = [] }

pub fn Seen.texts(self) -> List<Text> { @bytes.map(bytes => bytes.utf8_lossy()) }

// Polls, and then takes and releases every line, working for a time before each release.
pub fn Seen.take_round<F: Feed>(edit self, edit driver: Driver<F>, work_per_line: Size? = none) {
  @rounds.push(poll(edit driver))
  while driver.next_line() is some(line) {
    @lines.push(LineInfo {
      number: line.number(),
      size: line.size(),
      plank_number: line.plank_number(),
      place: line.place(),
      offset: line.offset(),
      is_last: line.is_last(),
    })

    var bytes = List.filled(line.size(), u8(0))
    driver.copy_line(line, edit bytes)
    @bytes.push(bytes)
    if work_per_line is some(time) { driver.spend(time) }
    driver.release(take line)
  }
}

// The loop of a grader of lines. It runs until a wait gives it no work, and expects that wait to
// end in `ending`. Work of 0 differs from none, since it lets the scanner catch up.
pub fn drain<F: Feed>(
  edit driver: Driver<F>,
  ending: Waited = :finished,
  work_per_line: Size? = none,
  work_per_round: Size? = none,
) -> Seen {
  var seen = Seen {}
  loop {
    waited = wait(edit driver)
    if waited is not :has_work {
      expect waited == ending
      return seen
    }

    seen.take_round(edit driver, work_per_line)
    if work_per_round is some(time) { driver.spend(time) }
  }
}

// A grader of planks. It has the planks that it holds, oldest first, and the rounds of its fetches.
pub data Grader<F: Feed> { driver: Driver<F>, held: List<Plank>, rounds: List<Round> }

pub fn Grader.new(
  take feed: F,
  settings: Settings = Settings {},
  lines_to_gather: Size = 0,
) -> Grader<F> {
  Grader { driver: Driver(feed, settings, lines_to_gather), held: [], rounds: [] }
}

// What a plank tells of itself.
pub data PlankInfo {
  number: Int,
  first_place: Int = 0,
  lines: Int,
  size: Int,
  is_cut_short: Bool = false,
}

// Asks for a plank, and keeps it.
pub fn Grader.ask(edit self) -> PlankInfo? {
  plank = try @driver.next_plank()
  info = PlankInfo {
    number: plank.number(),
    first_place: plank.first_place(),
    lines: plank.line_count(),
    size: plank.size(),
    is_cut_short: plank.is_cut_short(),
  }

  @held.push(take plank)
  info
}

pub type Fetched = plank(PlankInfo) | stopped(Waited)

// Waits, polls and asks, until a plank comes or the wait returns false or fails.
pub fn Grader.fetch(edit self) -> Fetched {
  loop {
    waited = wait(edit @driver, for_plank: true)
    if waited is not :has_work { return :stopped(waited) }
    @rounds.push(poll(edit @driver))
    if @ask() is some(info) { return :plank(info) }
  }
}

// The two waits, where they mustn't fail.
pub fn Grader.wait(edit self) -> Bool {
  @driver.wait() catch e { panic("{e}") }
}

pub fn Grader.wait_for_plank(edit self) -> Bool {
  @driver.wait_for_plank() catch e { panic("{e}") }
}

pub fn Grader.pieces(self, plank: Int, place: Int) -> List<List<u8>> {
  @driver.pieces_at(@held[plank], place).map(piece => copy piece)
}

// Takes a line singly and releases it.
pub fn Grader.skip_line(edit self) {
  line = @driver.next_line() else panic("no line is ready")
  @driver.release(take line)
}

pub fn Grader.release_newest(edit self) { @driver.release_plank(@held.remove(@held.size - 1)) }

pub fn Grader.finish(take self) {
  var grader = take self
  while grader.held.size > 0 { grader.release_newest() }
  grader.held.drop_empty()
}
