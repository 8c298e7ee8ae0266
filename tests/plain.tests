// The driver written the plain way, and tests that the real one gives just the same answers, down
// to the nanosecond. This one takes a buffer at a time, and runs the scanner before every access.

import random
import scanring {
  Driver, Feed, Line, LineTooLong, Plank, Planks, Recording, Scan, Settings, Stats, Timing, Traffic,
}
import ../helpers { recording }
import ./graders { Waited, wait }

type Piece { bytes: List<u8>, ends_line: Bool }
type PlainLine = List<List<u8>>
type Interrupt = enabled | raised | masked

type PlainDriver {
  settings: Settings,
  lines_to_gather: Int,
  scans: List<Scan>,
  marked: List<Int>,  // The numbers of the lines that are marked.
  stats: Stats,
  now: Int = 0,
  is_polling: Bool = false,
  unused: Int,  // The buffers that have been in the ring since the last turn, and aren't collected.

  // Where the buffers are, apart from those that the caller has.
  spare: Int,
  posted: Int,
  filled: Deque<Piece> = Deque(),
  arriving: PlainLine = [],
  lines: Deque<PlainLine> = Deque(),

  // The scanner.
  due: Int,
  written: Int = 0,
  is_held: Bool = false,
  interrupt: Interrupt = :enabled,
}

fn PlainDriver.new(
  take scans: List<Scan>,
  take marked: List<Int>,
  settings: Settings,
  lines_to_gather: Int,
) -> PlainDriver {
  posted = min(settings.ring_size, settings.buffer_count)
  due = (scans.first()?.gap else 0) + settings.timing.transfer
  stats = Stats {
    scanned_lines: 0,
    delivered_lines: 0,
    interrupts: 0,
    turns: 0,
    late_arrivals: 0,
    holds: 0,
    held_time: 0,
  }

  spare = settings.buffer_count - posted
  PlainDriver {
    settings,
    lines_to_gather,
    scans,
    marked,
    stats,
    unused: posted,
    spare,
    posted,
    due,
  }
}

// Why the scanner can't write another line, if it can't.
fn PlainDriver.ending(self) -> Waited? {
  size = @scans.get(@stats.scanned_lines)?.bytes.size else return :finished
  capacity = @settings.buffer_count * @settings.buffer_size
  if size <= capacity { return none }
  :line_too_long(LineTooLong { line_number: @stats.scanned_lines, size, capacity })
}

fn PlainDriver.spend(edit self, time: Int) {
  @now += time
  while @due <= @now and @ending() is none {
    if @posted == 0 {
      if not @is_held { @stats.holds += 1 }
      @is_held = true
      @stats.held_time += @now - @due
      @due = @now
      return
    }

    @write_buffer()
  }
}

fn PlainDriver.write_buffer(edit self) {
  rest = @scans[@stats.scanned_lines].bytes[@written..]
  ends_line = rest.size <= @settings.buffer_size
  @filled.push_back(Piece { bytes: copy rest.first_items(@settings.buffer_size), ends_line })
  @posted -= 1
  @is_held = false
  @due += @settings.timing.transfer
  @written += @settings.buffer_size
  if ends_line {
    @written = 0
    @stats.scanned_lines += 1
    @due += @scans.get(@stats.scanned_lines)?.gap else 0
  }

  if @interrupt is not :enabled { return }
  has_enough = @filled.count(piece => piece.ends_line) >= @lines_to_gather
  ends_plank = ends_line and @ends_plank(@stats.scanned_lines - 1)
  is_stuck = @posted == 0 or @ending() is some(:line_too_long(_))
  if has_enough or ends_plank or is_stuck { @interrupt = :raised }
}

fn PlainDriver.ends_plank(self, number: Int) -> Bool {
  @marked.has(number) or number == @scans.size - 1
}

fn PlainDriver.refill(edit self) {
  while @spare > 0 and @posted + @filled.size < @settings.ring_size {
    @spend(@settings.timing.descriptor)
    @spare -= 1
    @posted += 1
  }
}

fn PlainDriver.needs_poll(self) -> Bool {
  (@is_polling and @posted + @filled.size > 0) or @interrupt is :raised
}

fn PlainDriver.has_work(self) -> Bool { @needs_poll() or @lines.size > 0 }

// How many lines the plank that's ready has, or 0 if none is.
fn PlainDriver.ready_lines(self) -> Int {
  for n in 0..@lines.size {
    number = @stats.delivered_lines + n
    if @ends_plank(number) { return n + 1 }
    if @ending() is some(:line_too_long(line)) and line.line_number == number + 1 { return n + 1 }
  }

  0
}

fn PlainDriver.wait_for_plank(edit self, holds_any: Bool) -> Waited {
  if @needs_poll() or @ready_lines() > 0 { return :has_work }
  if @ending() is some(ending) { return ending }
  if @posted == 0 {
    if holds_any { return :out_of_buffers }
    return :plank_too_long(@marked.count(number => number < @stats.delivered_lines))
  }

  while not @needs_poll() { @spend(@due - @now) }
  :has_work
}

fn PlainDriver.wait(edit self) -> Waited {
  if @has_work() { return :has_work }
  if @ending() is some(ending) { return ending }
  if @posted == 0 { return :out_of_buffers }
  while not @needs_poll() { @spend(@due - @now) }
  :has_work
}

fn PlainDriver.poll(edit self) -> Int {
  if not @is_polling {
    if @interrupt is not :raised { return 0 }
    @spend(@settings.timing.interrupt)
    @interrupt = :masked
    @is_polling = true
    @stats.interrupts += 1
  }

  @stats.turns += 1
  collected = @take_turn()
  @unused = @posted + @filled.size
  collected
}

fn PlainDriver.take_turn(edit self) -> Int {
  for collected in 0..@settings.budget {
    @spend(@settings.timing.descriptor)
    piece = @filled.pop_front() else {
      if @unused > 0 { @return_to_interrupts() }
      return collected
    }

    if @unused > 0 { @unused -= 1 }
    @arriving.push(piece.bytes)
    if piece.ends_line { @lines.push_back(replace(edit @arriving, [])) }
    @refill()
  }

  @settings.budget
}

fn PlainDriver.return_to_interrupts(edit self) {
  @spend(@settings.timing.register)
  @interrupt = :enabled
  @spend(@settings.timing.descriptor)
  @is_polling = @filled.size > 0
  if @is_polling {
    @spend(@settings.timing.register)
    @interrupt = :masked
    @stats.late_arrivals += 1
  }
}

// Both drivers, and the lines and planks that their caller has.
type Pair {
  driver: Driver<Recording>,
  plain: PlainDriver,
  kept: List<Line> = [],
  plain_kept: List<PlainLine> = [],
  planks: List<Plank> = [],
  plain_planks: List<List<PlainLine>> = [],
}

// The plain driver isn't told of a break, since every time and count is as if the feed had ended.
fn Pair.new(
  scans: [Scan],
  settings: Settings,
  lines_to_gather: Size,
  marked: [Int] = [],
  breaks_off: Bool = false,
) -> Pair {
  Pair {
    driver: Driver(recording(copy scans, marked, breaks_off), settings, lines_to_gather),
    plain: PlainDriver(copy scans, copy marked, settings, lines_to_gather),
  }
}

fn Pair.compare(self) {
  expect @driver.now() == @plain.now and @driver.stats() == @plain.stats
  expect @driver.is_polling == @plain.is_polling and @driver.has_work() == @plain.has_work()
}

// Returns false if no more lines will come.
fn Pair.wait(edit self, for_plank: Bool = false) -> Bool {
  waited = wait(edit @driver, for_plank)
  holds_any = @kept.size + @planks.size > 0
  expect waited == if for_plank { @plain.wait_for_plank(holds_any) } else { @plain.wait() }
  @compare()
  waited is :has_work | :out_of_buffers
}

fn Pair.poll(edit self) {
  expect @driver.poll() == @plain.poll()
  @compare()
}

fn Pair.spend(edit self, time: Size) {
  @driver.spend(time)
  @plain.spend(time)
  @compare()
}

// Takes as many as `count` lines.
fn Pair.keep(edit self, count: Int) {
  for _ in 0..count {
    if @driver.next_line() is some(line) { @kept.push(take line) }
    pieces = @plain.lines.pop_front() else break
    expect @kept[@plain_kept.size].number() == @plain.stats.delivered_lines
    @plain_kept.push(pieces)
    @plain.stats.delivered_lines += 1
  }

  @compare()
}

// The bytes are compared last thing, when the scanner has had the most time to damage them.
fn Pair.release(edit self, at: Int) {
  pieces = @plain_kept.remove(at)
  expect @driver.pieces(@kept[at]).map(piece => copy piece) == pieces
  expect @kept[at].size() == pieces.sum(piece => piece.size)

  @driver.release(@kept.remove(at))
  @plain.spare += pieces.size
  @plain.refill()
  @compare()
}

fn Pair.keep_plank(edit self) {
  var lines = List<PlainLine>()
  for _ in 0..@plain.ready_lines() {
    lines.push(@plain.lines.pop_front() else panic("it's ready"))
  }

  @plain.stats.delivered_lines += lines.size
  if lines.size > 0 { @plain_planks.push(lines) }

  if @driver.next_plank() is some(plank) { @planks.push(take plank) }
  expect @planks.size == @plain_planks.size
  @compare()
}

fn Pair.release_plank(edit self, at: Int) {
  lines = @plain_planks.remove(at)
  expect @planks[at].line_count() == lines.size
  for n, pieces in lines {
    place = @planks[at].first_place() + n
    expect @driver.pieces_at(@planks[at], place).map(piece => copy piece) == pieces
    @plain.spare += pieces.size
  }

  @driver.release_plank(@planks.remove(at))
  @plain.refill()
  @compare()
}

// The usual caller's loop.
fn Pair.finish(take self, work: Size) {
  var pair = take self
  while pair.planks.size > 0 { pair.release_plank(0) }
  loop {
    while pair.kept.size > 0 { pair.release(0) }
    pair.spend(work)
    if not pair.wait() { break }
    pair.poll()
    pair.keep(Int.max_value())
  }

  pair.kept.drop_empty()
  pair.planks.drop_empty()
}

// A number from 0 to `most`, which is often small, so that times tie and limits are met.
fn up_to(edit rng: random.Rng, most: Int) -> Int { rng.below((most >> (2 * rng.below(4))) + 1) }

fn compare_generated(seed: u32, most_buffers: Int, largest_buffer: Int, lines: Int) {
  var rng = random.new(seed)
  settings = Settings {
    ring_size: 1 + up_to(edit rng, most_buffers / 2),
    buffer_count: 1 + rng.below(most_buffers),
    buffer_size: 1 + rng.below(largest_buffer),
    budget: 1 + rng.below(most_buffers / 2),
    timing: Timing {
      transfer: up_to(edit rng, 20),
      descriptor: up_to(edit rng, 20),
      register: up_to(edit rng, 50),
      interrupt: up_to(edit rng, 200),
    },
  }

  // With four buffers or fewer, a line may be a byte too long.
  longest_line = min(settings.buffer_count, 4) * settings.buffer_size + 1
  longest_gap = up_to(edit rng, 400)
  var scans = List<Scan>()
  for _ in 0..lines {
    size = rng.below(longest_line + 1)
    scans.push(Scan { gap: up_to(edit rng, longest_gap), bytes: rng.bytes(size) })
  }

  plank_length = 1 + up_to(edit rng, most_buffers)
  var marked = List<Int>()
  for number in 0..lines {
    if rng.below(plank_length) == 0 { marked.push(number) }
  }

  for lines_to_gather in [0, 1 + up_to(edit rng, most_buffers)] {
    pair = Pair(scans, settings, lines_to_gather, marked, breaks_off: rng.below(2) == 0)
    compare_calls(take pair, edit rng, most_buffers)
  }
}

fn compare_calls(take start: Pair, edit rng: random.Rng, most_buffers: Int) {
  var pair = take start
  for _ in 0..4 * pair.plain.scans.size {
    match rng.below(8) {
      0 => pair.poll()
      1 => _ = pair.wait()
      2 => pair.spend(up_to(edit rng, 1_000))
      3 => pair.keep(1 + up_to(edit rng, most_buffers))
      4 => _ = pair.wait(for_plank: true)
      5 => pair.keep_plank()
      6 => for _ in 0..rng.below(pair.planks.size + 1) {
        pair.release_plank(rng.below(pair.planks.size))
      }
      else => for _ in 0..rng.below(pair.kept.size + 1) { pair.release(rng.below(pair.kept.size)) }
    }
  }

  pair.finish(work: up_to(edit rng, 1_000))
}

test "the drivers agree with a few small buffers" (seed: u32) {
  compare_generated(seed, most_buffers: 12, largest_buffer: 9, lines: 60)
}

test "the drivers agree with long rings and turns" (seed: u32) {
  compare_generated(seed, most_buffers: 200, largest_buffer: 4, lines: 200)
}

test "the drivers agree with large buffers" (seed: u32) {
  compare_generated(seed, most_buffers: 16, largest_buffer: 1_200, lines: 20)
}

test "the drivers agree on bursts and floods at the default settings" {
  (line_gap, plank_gap) = each((500, 2_000_000), (0, 0), (2_000, 100_000))
  var planks = Planks(Traffic { planks: 2, line_gap, plank_gap }), scans = List<Scan>()
  while planks.advance() is some(gap) { scans.push(Scan { gap, bytes: copy planks.line() }) }
  Pair(scans, Settings {}, lines_to_gather: each(0, 20, 1_000)).finish(work: 20_000)
}

// The generated callers seldom do this. The plank has six of the eight buffers, and the next lines
// start to land at about the time that it's released.
test "the drivers agree when lines are gathered during a release" (seed: u32) {
  var rng = random.new(seed), scans = List.filled(6, Scan { gap: 0, bytes: [] })
  scans.push(Scan { gap: 1_000, bytes: [] })
  for _ in 0..12 { scans.push(Scan { gap: rng.below(15), bytes: [] }) }

  timing = Timing { transfer: 0, descriptor: rng.below(11), register: 0, interrupt: 0 }
  settings = Settings { buffer_count: 8, timing }
  var pair = Pair(scans, settings, lines_to_gather: 1 + rng.below(9), marked: [5])
  pair.spend(0)
  pair.poll()
  pair.keep_plank()
  pair.spend(980 + rng.below(30) - pair.plain.now)
  pair.release_plank(0)
  pair.finish(work: 0)
}
