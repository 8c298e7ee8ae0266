// A descriptor-ring driver for a sawmill's plank scanner, and a simulated scanner to run it on.
//
// An interrupt starts the driver polling. It polls in turns of a limited size, between which the
// caller does its other work, and goes back to interrupts once it finds the ring empty, unless
// that may be for want of buffers.

pub module

part driver/lines, driver/planks

import ./buffers { Buffers, Chain }
import ./bundles { Bundle, Bundles }
import ./feed as feeds
import ./labels { has_last }
import ./landing { chain_length }
import ./machine { Machine }
import ./ring { Ring }
import ./scanner
import ./traffic

pub type Nanos = feeds.Nanos
pub trait Feed = feeds.Feed
pub type Scan = feeds.Scan
pub type Recording = feeds.Recording
pub type Planks = traffic.Planks
pub type Traffic = traffic.Traffic
pub type Timing = machine.Timing
pub type Pieces = buffers.Pieces
pub type LineTooLong = scanner.LineTooLong
pub type Label = labels.Label  // A caller needs this only in its claims.

pub type RingSize = ring.RingSize
pub type BufferCount = buffers.BufferCount
pub type BufferSize = buffers.BufferSize
pub type Budget = Int where 1 <= it
pub type LinesToGather = scanner.LinesToGather

pub data Settings {
  ring_size: RingSize = 256,

  // With more buffers than descriptors, the ring stays full while the caller holds some lines.
  buffer_count: BufferCount = 512,
  buffer_size: BufferSize = 512,

  // The most buffers that one turn collects. It doesn't count lines, as one line can be very long.
  budget: Budget = 64,
  timing: Timing = Timing {},
}

// The most virtual time that one call of `poll` can take, whatever the scanner does.
pub fn Settings.longest_turn(self) -> Nanos {
  claim result == turn_limit(@budget, @buffer_count, @timing)

  reads = min(@budget, @buffer_count + 1)
  @timing.interrupt + 2 * reads * @timing.descriptor + 2 * @timing.register
}

// An interrupt, a read and a write for each buffer of the budget, and an enabling that's undone.
// However large the budget is, a turn that has collected every buffer ends at its next read.
spec fn turn_limit(budget: Int, buffer_count: Int, timing: Timing) -> Int {
  reads = min(budget, buffer_count + 1)
  timing.interrupt + reads * (timing.descriptor + timing.descriptor) + timing.register * 2
}

// The most virtual time that one call of `release` can take, which is a write for each descriptor.
pub fn Settings.longest_release(self) -> Nanos {
  claim result == release_limit(@ring_size, @timing)

  @ring_size * @timing.descriptor
}

spec fn release_limit(ring_size: Int, timing: Timing) -> Int { ring_size * timing.descriptor }

pub data Stats {
  scanned_lines: Size,    // Lines that the scanner has written in full.
  delivered_lines: Size,  // Lines that the caller has taken, singly or in planks.
  interrupts: Size,       // Interrupts that started the polling.
  turns: Size,            // Calls of `poll` that read the ring.
  late_arrivals: Size,    // Times that a buffer landed just as the interrupt was being re-enabled.
  holds: Size,            // Times that the conveyor was held for want of a buffer.
  held_time: Nanos,
}

// Waiting would never end, since the next line needs buffers that the caller has. Release a line,
// and carry on. Nothing has been lost.
pub data OutOfBuffers {}

OutOfBuffers is Shown {
  fn text(self) -> LogLine {
    "the scanner has no buffers left, so a line has to be released"
  }
}

// Waiting would never end, since what's left of the oldest plank needs more than all the buffers.
// Take its lines singly until the rest fits. Nothing has been lost.
pub data PlankTooLong { plank_number: Int }

PlankTooLong is Shown {
  fn text(self) -> LogLine {
    "plank {@plank_number} needs more than buffer_count buffers, so take some of its lines singly"
  }
}

// A driver can't be copied, since the copy would take the original's lines for its own.
pub unique type Driver<F: Feed> {
  id: Int,  // It's random, as two drivers can be alike in all else. It only marks what's lent.
  machine: Machine<F>,
  bundles: Bundles,
  budget: Budget,
  pub readonly is_polling: Bool = false,
  left_in_ring: Size,  // How many buffers the ring had when the last turn ended.
  interrupts: Size = 0,
  turns: Size = 0,
  late_arrivals: Size = 0,
}
  // Nothing is stranded. If the driver has stopped polling and no interrupt is on its way, then the
  // ring has no filled buffer, or has too few lines, none that ends a plank, and more on the way.
  claim @is_polling or @machine.scanner.interrupt is :raised | :enabled
  claim if @is_gathering() { @machine.scanner.needs_more_lines(@completed()) }
  // The count starts afresh each time that the driver goes back to interrupts.
  claim if @machine.scanner.interrupt is :enabled {
    @machine.scanner.lines_at_enabling == @completed()
  }
  // The interrupt is never early, unless the scanner has used all that the last turn left it.
  claim if @machine.scanner.interrupt is :raised and @machine.ring.filled.size < @left_in_ring {
    not @machine.scanner.needs_more_lines(@completed())
  }
  // Running out of buffers is never taken for a lull. The driver waits for an interrupt only while
  // the scanner is free to run.
  claim @is_polling
    or @machine.scanner.interrupt is :raised
    or (@machine.ring.posted.size > 0 and @machine.scanner.conveyor is not :held)
  // An interrupt is never raised for nothing, or while the driver is polling.
  claim if @machine.scanner.interrupt is :raised { @machine.ring.filled.size > 0 }
  claim if @is_polling { @machine.scanner.interrupt is :masked }
  claim @left_in_ring <= @machine.buffers.in_ring
  // The conveyor is never held while the driver has a buffer that it could post.
  claim not (@machine.ring.room() > 0 and @machine.buffers.has_spare())
  // The limits stay what the settings made them.
  claim every method {
    @budget == old @budget
      and @lines_to_gather() == (old self).lines_to_gather()
      and @machine.timing == old @machine.timing
      and @machine.ring.size() == (old @machine.ring).size()
      and @buffer_count() == (old self).buffer_count()
      and @buffer_size() == (old self).buffer_size()
  }
  // A line that has been scanned stays as it was, and only taking it moves on to the next.
  claim every method { (old self).scanned().is_prefix_of(@scanned()) }
  claim every method { (old self).labels().is_prefix_of(@labels()) }
  claim every method except [next_line, next_plank] { @delivered() == (old self).delivered() }
  // The caller has just the buffers of the lines that it has taken and not released.
  claim every method except [next_line, next_plank, release, release_plank] {
    @lent_buffers() == (old self).lent_buffers()
  }

// Every line that the scanner has had from the feed, in order.
pub spec fn Driver.scanned(self) -> [List<u8>] { @machine.scanner.scanned }

// How many of them have landed whole, how many of those `poll` has completed, and how many of those
// the caller has taken.
pub spec fn Driver.landed(self) -> Int { @machine.scanner.lines }

pub spec fn Driver.completed(self) -> Int { @machine.buffers.log.whole_lines }

pub spec fn Driver.delivered(self) -> Int { @machine.buffers.log.lent_lines }

// The label of each that has landed whole.
pub spec fn Driver.labels(self) -> [Label] { @machine.scanner.labels.history }

pub spec fn Driver.buffer_count(self) -> Int { @machine.buffers.spares.total() }

pub spec fn Driver.buffer_size(self) -> Int { @machine.buffers.memory.buffer_size }

pub spec fn Driver.lines_to_gather(self) -> Int { @machine.scanner.lines_to_gather }

// Buffers have landed, and the interrupt waits for more.
pub spec fn Driver.is_gathering(self) -> Bool {
  @machine.scanner.interrupt is :enabled and @machine.ring.filled.size > 0
}

// Buffers have landed, and aren't being gathered.
spec fn Driver.has_buffers_due(self) -> Bool {
  @machine.ring.filled.size > 0 and not @is_gathering()
}

// How many buffers a line of this size takes.
pub spec fn Driver.buffers_for(self, size: Int) -> Int { chain_length(size, @buffer_size()) }

// The lines that a plank was lent with.
pub spec fn Driver.lines_of(self, plank: Plank) -> [List<u8>] { plank.bundle.lines(@scanned()) }

// How many buffers the caller has.
pub spec fn Driver.lent_buffers(self) -> Int { @machine.buffers.log.lent_buffers() }

// Allocates all the memory that the driver will use. The virtual clock starts at 0.
//
// Don't call this under a seeded `Random`, or two drivers may take each other's lines for their
// own. Runs repeat without one.
//
// With `lines_to_gather` above 0, the interrupt waits for that many whole lines, unless a plank
// ends or the scanner can't go on. It isn't in Settings, since a new field would break callers'
// patterns that take one apart.
pub fn Driver.new(
  take feed: F,
  settings: Settings = Settings {},
  lines_to_gather: LinesToGather = 0,
) -> Driver<F> uses Random {
  claim result.budget == settings.budget and result.machine.timing == settings.timing
  claim result.machine.ring.size() == settings.ring_size
  claim result.buffer_count() == settings.buffer_count
  claim result.buffer_size() == settings.buffer_size
  claim result.lines_to_gather() == lines_to_gather
  claim result.delivered() == 0 and result.lent_buffers() == 0

  pool = Buffers(settings.buffer_count, settings.buffer_size)
  hardware = Machine(feed, Ring(settings.ring_size), pool, settings.timing, lines_to_gather)
  Driver {
    id: Random.below(Int.max_value()),
    left_in_ring: hardware.buffers.in_ring,
    machine: hardware,
    bundles: Bundles(settings.buffer_count),
    budget: settings.budget,
  }
}

pub fn Driver.now(self) -> Nanos { @machine.now }

// Accounts for the caller's own work. The scanner runs on in that time, and the driver doesn't.
pub fn Driver.spend(edit self, time: Nanos) {
  // A held conveyor moves again as soon as the scanner has a buffer, and stays held only without
  // one.
  claim if old @machine.scanner.conveyor is :held and old @machine.ring.posted.size > 0 {
    @machine.ring.filled.size > old @machine.ring.filled.size
  }

  claim if @machine.scanner.conveyor is :held { @machine.ring.posted.size == 0 }

  @machine.pass(time)
}

// For a caller with nothing else to do. Runs the clock on until the driver has work, and returns
// true. It returns false once the feed has ended or broken off, and the caller has had every line.
pub fn Driver.wait(edit self) -> Bool fails OutOfBuffers | LineTooLong {
  claim terminates

  // It never sleeps, gives up or says that all is done while something waits for the caller.
  claim if (old self).has_buffers_due() or (old @machine.buffers).has_line() {
    succeeds and result and @now() == old @now()
  }

  // Lines that are being gathered always get their interrupt.
  claim if (old self).is_gathering() { succeeds and result }

  // It never wakes the caller for nothing, or says that all is done while the feed has more.
  claim if succeeds {
    if result { @has_work() } else { @machine.scanner.conveyor is :finished | :broken_off }
  }

  // When it says that there's no more, every line has arrived, up to one that's really too long.
  claim if succeeds and not result { @delivered() == @scanned().size }
  claim if fails LineTooLong(line) {
    line.line_number == @delivered()
      and line.size == @scanned()[@delivered()].size > @buffer_count() * @buffer_size()
  }

  claim if fails OutOfBuffers {
    @machine.ring.posted.size == 0 and not @machine.buffers.has_spare()
  }

  // It blames the caller only if the next line really doesn't fit beside the ones that it has.
  claim if fails OutOfBuffers {
    @lent_buffers() > 0
      and @lent_buffers() + @buffers_for(@scanned()[@delivered()].size) > @buffer_count()
  }

  @has_work() or @sleep()
}

// Like `wait`, but the complete lines of an unfinished plank aren't work, so the clock runs on.
pub fn Driver.wait_for_plank(edit self) -> Bool fails OutOfBuffers | PlankTooLong | LineTooLong {
  claim terminates

  // It never sleeps or gives up while a plank is ready, or a buffer waits in the ring.
  claim if (old @machine).is_plank_ready() or (old self).has_buffers_due() {
    succeeds and result and @now() == old @now()
  }

  claim if (old self).is_gathering() { succeeds and result }

  // It wakes the caller only for a plank or a `poll` that gets somewhere, so a loop can't spin.
  claim if succeeds and result { @machine.is_plank_ready() or @needs_poll() }
  claim if succeeds and result and not identical(self, old self) { @has_buffers_due() }

  // When it says that there's no more, every line has arrived, up to one that's really too long.
  claim if succeeds and not result {
    @machine.scanner.conveyor is :finished | :broken_off and @delivered() == @scanned().size
  }

  claim if fails LineTooLong(line) {
    line.line_number == @delivered()
      and line.size == @scanned()[@delivered()].size > @buffer_count() * @buffer_size()
  }

  // It lacks buffers only if the oldest plank really doesn't fit beside what the caller has.
  claim if fails OutOfBuffers(_) { @plank_overflows() and @lent_buffers() > 0 }
  claim if fails PlankTooLong(plank) {
    @plank_overflows()
      and @lent_buffers() == 0
      and plank.plank_number == @labels()[@delivered()].plank_number
  }

  proof @machine.keeps_labels()
  if @needs_poll() or @machine.has_plank() { return true }

  @sleep() catch OutOfBuffers(failure) {
    proof {
      @machine.lacks_buffers_for_rest()
      if not @machine.buffers.has_line() { @machine.lacks_only_lent_buffers() }
    }

    if @machine.buffers.has_lent_any() { fail failure }
    oldest = @machine.scanner.label(@machine.buffers.log.lent_lines)
    fail PlankTooLong { plank_number: oldest.plank_number }
  }
}

// The scanned lines that the caller hasn't had are all of one plank, and need more buffers than the
// caller has left them.
pub spec fn Driver.plank_overflows(self) -> Bool {
  @delivered() < @scanned().size
    and not has_last(@labels(), @delivered(), @landed())
    and @lent_buffers() + @machine.buffers_for_lines(@scanned()[@delivered()..]) > @buffer_count()
}

// Runs the clock on until the interrupt is raised, or returns false if the feed has no more.
inline fn Driver.sleep(edit self) -> Bool {
  proved require not @needs_poll()

  match @machine.scanner.conveyor {
    :finished | :broken_off => return false
    :jammed(line) => fail line
    :running | :held => if not @machine.ring.can_fill() {
      proof if not @machine.buffers.has_line() { @machine.lacks_only_lent_buffers() }
      fail OutOfBuffers {}
    }
  }

  while @machine.scanner.interrupt is :enabled {
    spec unfilled = @machine.ring.posted.size

    decreases unfilled
    invariant if @machine.scanner.interrupt is :enabled { @machine.scanner.has_more() }

    @machine.pass(@machine.scanner.due - @now())
  }

  true
}

// Whether `poll` or `next_line` has anything to do. A caller that takes only planks would spin on
// this or on `wait`, and loops on `wait_for_plank`.
pub fn Driver.has_work(self) -> Bool {
  // A caller that's told to rest has had every line that has landed, but for fewer than it asked to
  // gather. A plank's last line is never among those.
  claim result
    or @delivered() == @landed()
    or (@is_gathering() and @landed() - @delivered() < @lines_to_gather())
  claim result or not has_last(@labels(), @delivered(), @landed())

  // Lines that are being gathered aren't work.
  claim if @is_gathering() { result == (@delivered() < @completed()) }

  @needs_poll() or @machine.buffers.has_line()
}

// If the ring has no buffers, there's nothing to poll for until a line is released.
inline fn Driver.needs_poll(self) -> Bool {
  (@is_polling and @machine.buffers.in_ring > 0) or @machine.scanner.interrupt is :raised
}

// The most calls of `poll` that can collect nothing before there's nothing to poll for.
spec fn Driver.idle_polls_left(self) -> Int {
  if @machine.ring.filled.size > 0 or not @needs_poll() { return 0 }
  if @left_in_ring > 0 { 1 } else { 2 }
}

// Gives the driver one turn, and returns how many buffers it collected. `next_line` then has the
// lines that are complete. It takes no time if the driver isn't polling and there's no interrupt.
pub fn Driver.poll(edit self) -> Size {
  // Other work gets its turn, whatever the scanner does.
  claim terminates
  claim @machine.ring.collected.value == old @machine.ring.collected.value + result
  claim result <= @budget
  claim @now() - old @now() <= turn_limit(@budget, @buffer_count(), @machine.timing)

  // A buffer that's in the ring is never ignored, unless it's being gathered.
  claim if (old self).has_buffers_due() { result > 0 }
  claim if (old self).is_gathering() { result == 0 and identical(self, old self) }

  // And a caller that's told to poll isn't kept polling for nothing.
  claim if (old self).needs_poll() and result == 0 {
    @idle_polls_left() < (old self).idle_polls_left()
  }

  if not @is_polling {
    if not @machine.handle_interrupt() { return 0 }
    @is_polling = true
    @interrupts += 1
  }

  @turns += 1
  collected = @machine.collect_turn(@budget)

  // If the scanner has used every buffer that the last turn left it, it may have run out, and would
  // interrupt as soon as it got another. It's only a lull if one of them is still unused.
  is_lull = collected < @budget and collected < @left_in_ring
  @left_in_ring = @machine.buffers.in_ring
  if is_lull { @return_to_interrupts() }
  collected
}

// A buffer that lands after the ring was found empty, but before the interrupt is enabled, raises
// nothing. So the ring has to be read once more, and only after the enabling.
fn Driver.return_to_interrupts(edit self) {
  proved require @is_polling and @machine.buffers.in_ring > 0
  claim @now() - old @now() <= @machine.timing.descriptor + 2 * @machine.timing.register

  @machine.enable_interrupt()
  if @machine.peek() {
    @machine.mask_interrupt()
    @late_arrivals += 1
  } else {
    @is_polling = false
  }
}

// It's true from the moment that the line before the break lands, so there may be lines to take.
pub fn Driver.has_feed_broken_off(self) -> Bool {
  // No line is still on its way, and none is left to wait for an interrupt that won't come.
  claim if result { @landed() == @scanned().size and not @is_gathering() }

  @machine.scanner.conveyor is :broken_off
}

pub fn Driver.stats(self) -> Stats {
  Stats {
    scanned_lines: @machine.scanner.lines,
    delivered_lines: @machine.buffers.log.lent_lines,
    interrupts: @interrupts,
    turns: @turns,
    late_arrivals: @late_arrivals,
    holds: @machine.scanner.holds,
    held_time: @machine.scanner.held_time,
  }
}
