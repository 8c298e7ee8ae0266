import ./helpers { panics, recording_of_texts }
import ./tests/graders { drain }

const timing = Timing { transfer: 1, descriptor: 10, register: 100, interrupt: 1000 }
const small = Settings { ring_size: 4, buffer_count: 8, buffer_size: 4, budget: 3, timing }

fn Driver.text(self, line: Line) -> Text {
  var text = ""
  for piece in @pieces(line) { text.add(piece.utf8_lossy()) }
  text
}

// Takes and releases every line that's ready.
fn Driver.take_texts(edit self) -> List<Text> {
  var texts = List<Text>()
  while @next_line() is some(line) {
    texts.push(@text(line))
    @release(take line)
  }

  texts
}

test "an interrupt starts the polling, and an empty ring ends it" {
  var driver = Driver(recording_of_texts([(500, "oak"), (0, "birch")]), small)
  expect driver.poll() == 0 and driver.now() == 0

  driver.spend(600)
  expect driver.poll() == 3 and driver.is_polling
  expect driver.take_texts() == ["oak", "birch"]
  expect driver.poll() == 0 and not driver.is_polling
}

test "a line that's longer than the ring and the budget arrives whole, after several turns" {
  var driver = Driver(recording_of_texts([(0, "a long plank of Douglas fir")]), small)
  driver.spend(100)
  expect driver.poll() == 3 and driver.take_texts() == []
  expect driver.poll() == 3 and driver.take_texts() == []
  expect driver.poll() == 1
  expect driver.take_texts() == ["a long plank of Douglas fir"]
}

test "a line that's kept doesn't change, or hold up the others" {
  var driver =
    Driver(recording_of_texts([(0, "kept line")].list() + List.filled(50, (0, "ash"))), small)
  driver.spend(100)
  _ = driver.poll()
  kept = try driver.next_line()

  var others = 0
  while driver.poll() > 0 { others += driver.take_texts().size }
  seen = (kept.number(), kept.size(), driver.text(kept))
  driver.release(take kept)
  expect others == 50 and seen == (0, 9, "kept line")
}

// The first turn finds the ring empty at 1031 ns, has enabled the interrupt at 1131, and reads the
// ring again at 1141. Nothing follows the second line, so nothing else would wake the driver.
test "a line isn't stranded, whichever nanosecond it lands in" {
  for gap in 0..1300 {
    var driver = Driver(recording_of_texts([(0, "oak"), (gap, "elm")]), small)
    driver.spend(1)
    _ = driver.poll()
    driver.spend(1_000_000)
    _ = driver.poll()
    expect driver.take_texts() == ["oak", "elm"]

    lands_at = gap + 2
    expect driver.stats().late_arrivals == Int(1031 < lands_at <= 1141)
    expect driver.stats().interrupts == if lands_at <= 1141 { 1 } else { 2 }
  }
}

test "a line can't be read from a driver that hasn't lent it" {
  expect panics(() => {
    var lender = Driver(recording_of_texts([(0, "oak")]), small)
    other = Driver(recording_of_texts([(0, "elm")]), small)
    lender.spend(1)
    _ = lender.poll()
    line = lender.next_line() else return
    _ = other.text(line)
    lender.release(take line)
  })
}

// Finishes a line without a driver, so that this can't be what panics.
fn forget(take line: Line) { Line { .. } = take line }

type Use = pieces | copy_line | release

// Each driver lends its first line, so the two lines have the same number and the same buffer.
test "a line is refused by another driver, even one that has lent a line just like it" {
  use = each(Use.all)
  other_text = each("ah", "elm", "oak")
  expect panics(() => {
    var lender = Driver(recording_of_texts([(0, "oak")]), small), out = [u8(0); 3]
    var other = Driver(recording_of_texts([(0, other_text)]), small)
    lender.spend(1)
    other.spend(1)
    _ = lender.poll()
    _ = other.poll()
    var lines = List<Line>()
    if other.next_line() is some(line) { lines.push(take line) }
    if lender.next_line() is some(line) { lines.push(take line) }
    match use {
      :pieces => _ = other.text(lines[1])
      :copy_line => other.copy_line(lines[1], edit out)
      :release => other.release(lines.remove(1))
    }

    for line in take lines { forget(take line) }
  })
}

fn forget_plank(take plank: Plank) { Plank { .. } = take plank }

type PlankUse = line_at | pieces_at | copy_line_at | release_plank

// Uses the plank in one way, and is then rid of it.
fn Driver.use_up(edit self, take plank: Plank, use: PlankUse, place: Int, room: Size = 3) {
  var out = List.filled(room, u8(0))
  match use {
    :line_at => _ = @line_at(plank, place)
    :pieces_at => _ = @pieces_at(plank, place)
    :copy_line_at => @copy_line_at(plank, place, edit out)
    :release_plank => return @release_plank(take plank)
  }

  forget_plank(take plank)
}

// It has a plank of three lines and a plank of one, both complete.
fn driver_with_planks() -> Driver<Recording> {
  var driver =
    Driver(recording_of_texts([(0, "oak"), (0, "elm"), (0, "ash"), (0, "fir")], marked: [2]))
  driver.spend(1_000)
  _ = driver.poll()
  driver
}

test "a plank is refused by another driver, even one that has lent a plank just like it" {
  use = each(PlankUse.all)
  is_own = each(false, true)
  expect is_own != panics(() => {
    var driver = driver_with_planks(), other = driver_with_planks(), lent = List<Plank>()
    if other.next_plank() is some(plank) { lent.push(take plank) }
    if driver.next_plank() is some(plank) { lent.push(take plank) }
    driver.use_up(lent.remove(Int(is_own)), use, place: 0)
    for plank in take lent { forget_plank(take plank) }
  })
}

test "a place that a plank doesn't have is a panic, even if the line there is lent" {
  use = each(PlankUse.line_at, :pieces_at, :copy_line_at)
  place = each(Int.min_value(), -1, 0, 1, 2, 3, Int.max_value())
  expect (place is 1 | 2) != panics(() => {
    var driver = driver_with_planks()
    if driver.next_line() is some(line) { forget(take line) }
    plank = driver.next_plank() else return
    if driver.next_plank() is some(next) { forget_plank(take next) }
    driver.use_up(take plank, use, place)
  })
}

test "a plank's line can't be copied to a buffer that's too short" {
  expect panics(() => {
    var driver = driver_with_planks()
    plank = driver.next_plank() else return
    driver.use_up(take plank, :copy_line_at, place: 0, room: 2)
  })
}

test "waiting ends when the next buffer lands, and at once if there's work" {
  var driver = Driver(recording_of_texts([(5000, "oak")]), small)
  expect driver.wait() and driver.now() == 5001
  expect driver.wait() and driver.now() == 5001

  // The line has been collected, but the caller hasn't had it yet.
  expect driver.poll() == 1 and not driver.is_polling and driver.wait()
  expect driver.take_texts() == ["oak"] and not driver.wait()
}

// Gives every driver this id.
type FixedRandom { id: Size }

FixedRandom is Random {
  fn below(self, n: Int) -> Int {
    if n > @id { @id } else { 0 }
  }

  fn bytes(self, n: Int) -> List<u8> { List.filled(n, u8(0)) }
}

fn run_with_id(id: Size) -> (List<Text>, Nanos, Stats) {
  lines = [(0, "oak"), (0, "a long plank of Douglas fir"), (5_000, "elm")]
  with Random = FixedRandom { id } {
    var driver = Driver(recording_of_texts(lines), small)
    texts = drain(edit driver).texts()
    (texts, driver.now(), driver.stats())
  }
}

test "a run is the same whatever id its driver draws, so it repeats without a seed" (id: Size) {
  expect run_with_id(id) == run_with_id(0)
}

test "an empty feed is finished from the start" {
  var driver = Driver(recording_of_texts([]))
  expect not driver.wait() and driver.poll() == 0 and driver.now() == 0
}

test "a caller that has all the buffers is told so, and loses nothing" {
  var driver =
    Driver(recording_of_texts([(0, "this line takes all the buffers!"), (0, "elm")]), small)
  driver.spend(100)
  while driver.poll() > 0 {}
  line = try driver.next_line()
  is_refused = {
    _ = driver.wait()
    false
  } catch e {
    e is OutOfBuffers(_)
  }

  driver.release(take line)
  expect is_refused and drain(edit driver).texts() == ["elm"]
}

test "a release returns every buffer of its line, and the held conveyor moves again at once" {
  lines = [(0, "this line takes all the buffers!"), (0, "and this one needs them all too.")]
  var driver = Driver(recording_of_texts(lines), Settings { ..small, ring_size: 8 })
  driver.spend(100)
  while driver.poll() > 0 {}
  line = try driver.next_line()
  held = driver.stats()
  released_at = driver.now()
  driver.release(take line)

  // The second line was due at 9 ns. Each of its buffers lands as soon as it's posted.
  expect held.scanned_lines == 1 and held.holds == 1 and held.held_time == released_at - 9
  driver.spend(0)
  expect driver.stats().scanned_lines == 2 and driver.now() == released_at + 8 * timing.descriptor

  expect drain(edit driver).texts() == ["and this one needs them all too."]
}

test "a line that's too long is reported after the lines before it" {
  lines = [(0, "oak"), (0, "this line is just a byte too long"), (0, "elm")]
  var driver = Driver(recording_of_texts(lines), small)
  too_long = LineTooLong { line_number: 1, size: 33, capacity: 32 }
  expect drain(edit driver, ending: :line_too_long(too_long)).texts() == ["oak"]
}

test "a chained line can be copied out in one piece" {
  var driver = Driver(recording_of_texts([(0, "heartwood")]), small), out = [u8('.'); 11]
  driver.spend(100)
  _ = driver.poll()
  line = try driver.next_line()
  driver.copy_line(line, edit out)
  driver.release(take line)
  expect out.utf8_lossy() == "heartwood.."
}

type UpToASecond = Int where 0 <= it <= 1_000_000_000

test "any sizes and budget that are allowed give limits that fit the clock" (
  ring_size: RingSize,
  buffer_count: BufferCount,
  budget: Budget,
  cost: UpToASecond,
) {
  costs = Timing { transfer: cost, descriptor: cost, register: cost, interrupt: cost }
  settings = Settings { ring_size, buffer_count, budget, timing: costs }

  // No call does more than read and write each buffer's descriptor, and a few things besides.
  expect settings.longest_turn() <= (2 * buffer_count + 5) * cost
  expect settings.longest_release() <= ring_size * cost
}
