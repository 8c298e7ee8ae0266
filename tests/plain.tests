// The driver written the plain way, and tests that the real one gives just the same answers, down
// to the nanosecond. This one takes a buffer at a time, and runs the scanner before every access.

import random
import scanring {
  Driver, Feed, Line, LineTooLong, OutOfBuffers, Planks, Recording, Scan, Settings, Stats, Timing,
  Traffic,
}

type Piece { bytes: List<u8>, ends_line: Bool }
type Interrupt = enabled | raised | masked
type Waited = has_work | finished | out_of_buffers | too_long(LineTooLong)

type PlainDriver {
  settings: Settings,
  scans: List<Scan>,
  stats: Stats,
  now: Int = 0,
  is_polling: Bool = false,
  unused: Int,  // The buffers that have been in the ring since the last turn, and aren't collected.

  // Where the buffers are, apart from those that the caller has.
  spare: Int,
  posted: Int,
  filled: Deque<Piece> = Deque(),
  arriving: List<List<u8>> = [],
  lines: Deque<List<List<u8>>> = Deque(),

  // The scanner.
  due: Int,
  written: Int = 0,
  is_held: Bool = false,
  interrupt: Interrupt = :enabled,
}

fn PlainDriver.new(take scans: List<Scan>, settings: Settings) -> PlainDriver {
  posted = min(settings.ring_size, settings.buffer_count)
  due = (scans.first()?.gap else 0) + settings.timing.transfer
  stats = Stats {
    scanned_lines: 0,
    delivered_lines: 0,
    interrupts: 0,
    turns: 0,
    late_arrivals: 0,
    holds: 0,
    held_time: 0,
  }

  spare = settings.buffer_count - posted
  PlainDriver { settings, scans, stats, unused: posted, spare, posted, due }
}

// Why the scanner can't write another line, if it can't.
fn PlainDriver.ending(self) -> Waited? {
  size = @scans.get(@stats.scanned_lines)?.bytes.size else return :finished
  capacity = @settings.buffer_count * @settings.buffer_size
  if size <= capacity { return none }
  :too_long(LineTooLong { line_number: @stats.scanned_lines, size, capacity })
}

fn PlainDriver.spend(edit self, time: Int) {
  @now += time
  while @due <= @now and @ending() is none {
    if @posted == 0 {
      if not @is_held { @stats.holds += 1 }
      @is_held = true
      @stats.held_time += @now - @due
      @due = @now
      return
    }

    @write_buffer()
  }
}

fn PlainDriver.write_buffer(edit self) {
  rest = @scans[@stats.scanned_lines].bytes[@written..]
  ends_line = rest.size <= @settings.buffer_size
  @filled.push_back(Piece { bytes: copy rest.first_items(@settings.buffer_size), ends_line })
  @posted -= 1
  @is_held = false
  if @interrupt is :enabled { @interrupt = :raised }
  @due += @settings.timing.transfer
  @written += @settings.buffer_size
  if ends_line {
    @written = 0
    @stats.scanned_lines += 1
    @due += @scans.get(@stats.scanned_lines)?.gap else 0
  }
}

fn PlainDriver.refill(edit self) {
  while @spare > 0 and @posted + @filled.size < @settings.ring_size {
    @spend(@settings.timing.descriptor)
    @spare -= 1
    @posted += 1
  }
}

fn PlainDriver.has_work(self) -> Bool {
  (@is_polling and @posted + @filled.size > 0) or @interrupt is :raised or @lines.size > 0
}

fn PlainDriver.wait(edit self) -> Waited {
  if @has_work() { return :has_work }
  if @ending() is some(ending) { return ending }
  if @posted == 0 { return :out_of_buffers }
  @spend(@due - @now)
  :has_work
}

fn PlainDriver.poll(edit self) -> Int {
  if not @is_polling {
    if @interrupt is not :raised { return 0 }
    @spend(@settings.timing.interrupt)
    @interrupt = :masked
    @is_polling = true
    @stats.interrupts += 1
  }

  @stats.turns += 1
  collected = @take_turn()
  @unused = @posted + @filled.size
  collected
}

fn PlainDriver.take_turn(edit self) -> Int {
  for collected in 0..@settings.budget {
    @spend(@settings.timing.descriptor)
    piece = @filled.pop_front() else {
      if @unused > 0 { @return_to_interrupts() }
      return collected
    }

    if @unused > 0 { @unused -= 1 }
    @arriving.push(piece.bytes)
    if piece.ends_line { @lines.push_back(replace(edit @arriving, [])) }
    @refill()
  }

  @settings.budget
}

fn PlainDriver.return_to_interrupts(edit self) {
  @spend(@settings.timing.register)
  @interrupt = :enabled
  @spend(@settings.timing.descriptor)
  @is_polling = @filled.size > 0
  if @is_polling {
    @spend(@settings.timing.register)
    @interrupt = :masked
    @stats.late_arrivals += 1
  }
}

// Both drivers, and the lines that their caller has.
type Pair {
  driver: Driver<Recording>,
  plain: PlainDriver,
  kept: List<Line> = [],
  plain_kept: List<List<List<u8>>> = [],
}

fn Pair.new(scans: [Scan], settings: Settings) -> Pair {
  Pair { driver: Driver(Recording(copy scans), settings), plain: PlainDriver(copy scans, settings) }
}

fn Pair.compare(self) {
  expect @driver.now() == @plain.now and @driver.stats() == @plain.stats
  expect @driver.is_polling == @plain.is_polling and @driver.has_work() == @plain.has_work()
}

// Returns false if no more lines will come.
fn Pair.wait(edit self) -> Bool {
  waited: Waited = (if @driver.wait() { Waited.has_work } else { :finished }) catch e {
    match e {
      OutOfBuffers(_) => :out_of_buffers
      LineTooLong(line) => :too_long(line)
    }
  }

  expect waited == @plain.wait()
  @compare()
  waited is :has_work | :out_of_buffers
}

fn Pair.poll(edit self) {
  expect @driver.poll() == @plain.poll()
  @compare()
}

fn Pair.spend(edit self, time: Size) {
  @driver.spend(time)
  @plain.spend(time)
  @compare()
}

// Takes as many as `count` lines.
fn Pair.keep(edit self, count: Int) {
  for _ in 0..count {
    if @driver.next_line() is some(line) { @kept.push(take line) }
    pieces = @plain.lines.pop_front() else break
    expect @kept[@plain_kept.size].number() == @plain.stats.delivered_lines
    @plain_kept.push(pieces)
    @plain.stats.delivered_lines += 1
  }

  @compare()
}

// The bytes are compared last thing, when the scanner has had the most time to damage them.
fn Pair.release(edit self, at: Int) {
  pieces = @plain_kept.remove(at)
  expect @driver.pieces(@kept[at]).map(piece => copy piece) == pieces
  expect @kept[at].size() == pieces.sum(piece => piece.size)

  @driver.release(@kept.remove(at))
  @plain.spare += pieces.size
  @plain.refill()
  @compare()
}

// The usual caller's loop.
fn Pair.finish(take self, work: Size) {
  var pair = take self
  loop {
    while pair.kept.size > 0 { pair.release(0) }
    pair.spend(work)
    if not pair.wait() { break }
    pair.poll()
    pair.keep(Int.max_value())
  }

  pair.kept.drop_empty()
}

// A number from 0 to `most`, which is often small, so that times tie and limits are met.
fn up_to(edit rng: random.Rng, most: Int) -> Int { rng.below((most >> (2 * rng.below(4))) + 1) }

fn compare_generated(seed: u32, most_buffers: Int, largest_buffer: Int, lines: Int) {
  var rng = random.new(seed)
  settings = Settings {
    ring_size: 1 + up_to(edit rng, most_buffers / 2),
    buffer_count: 1 + rng.below(most_buffers),
    buffer_size: 1 + rng.below(largest_buffer),
    budget: 1 + rng.below(most_buffers / 2),
    timing: Timing {
      transfer: up_to(edit rng, 20),
      descriptor: up_to(edit rng, 20),
      register: up_to(edit rng, 50),
      interrupt: up_to(edit rng, 200),
    },
  }

  // With four buffers or fewer, a line may be a byte too long.
  longest_line = min(settings.buffer_count, 4) * settings.buffer_size + 1
  longest_gap = up_to(edit rng, 400)
  var scans = List<Scan>()
  for _ in 0..lines {
    size = rng.below(longest_line + 1)
    scans.push(Scan { gap: up_to(edit rng, longest_gap), bytes: rng.bytes(size) })
  }

  var pair = Pair(scans, settings)
  for _ in 0..2 * lines {
    match rng.below(5) {
      0 => pair.poll()
      1 => _ = pair.wait()
      2 => pair.spend(up_to(edit rng, 1_000))
      3 => pair.keep(1 + up_to(edit rng, most_buffers))
      else => for _ in 0..rng.below(pair.kept.size + 1) { pair.release(rng.below(pair.kept.size)) }
    }
  }

  pair.finish(work: up_to(edit rng, 1_000))
}

test "the drivers agree with a few small buffers" (seed: u32) {
  compare_generated(seed, most_buffers: 12, largest_buffer: 9, lines: 60)
}

test "the drivers agree with long rings and turns" (seed: u32) {
  compare_generated(seed, most_buffers: 200, largest_buffer: 4, lines: 200)
}

test "the drivers agree with large buffers" (seed: u32) {
  compare_generated(seed, most_buffers: 16, largest_buffer: 1_200, lines: 20)
}

test "the drivers agree on bursts and floods at the default settings" {
  (line_gap, plank_gap) = each((500, 2_000_000), (0, 0), (2_000, 100_000))
  var planks = Planks(Traffic { planks: 2, line_gap, plank_gap }), scans = List<Scan>()
  while planks.advance() is some(gap) { scans.push(Scan { gap, bytes: copy planks.line() }) }
  Pair(scans, Settings {}).finish(work: 20_000)
}
