// A descriptor-ring driver for a sawmill's plank scanner, and a simulated scanner to run it on.
//
// An interrupt starts the driver polling. It polls in turns of a limited size, between which the
// caller does its other work, and goes back to interrupts once it finds the ring empty, unless
// that may be for want of buffers.
//
// This file has the driver, its rules and its turn, which is `Driver.poll`. Its other calls are in
// driver/, and it reaches the hardware through machine.stet.

pub module

part driver/lines, driver/planks, driver/settings, driver/vocabulary, driver/waiting

import ./buffers { Buffers, Chain }
import ./bundles { Bundle, Bundles }
import ./feed as feeds
import ./labels { has_last }
import ./landing { chain_length }
import ./machine { Machine }
import ./ring { Ring }
import ./scanner
import ./traffic

pub type Nanos = feeds.Nanos
pub trait Feed = feeds.Feed
pub type Scan = feeds.Scan
pub type Recording = feeds.Recording
pub type Planks = traffic.Planks
pub type Traffic = traffic.Traffic
pub type Timing = machine.Timing
pub type RingSize = ring.RingSize
pub type BufferCount = buffers.BufferCount
pub type BufferSize = buffers.BufferSize
pub type LinesToGather = scanner.LinesToGather
pub type Pieces = buffers.Pieces
pub type LineTooLong = scanner.LineTooLong
pub type Label = labels.Label  // A caller needs this only in its claims.

// A driver can't be copied, since the copy would take the original's lines for its own.
pub unique type Driver<F: Feed> {
  id: Int,  // It's random, as two drivers can be alike in all else. It only marks what's lent.
  machine: Machine<F>,
  bundles: Bundles,
  budget: Budget,
  pub readonly is_polling: Bool = false,
  left_in_ring: Size,  // How many buffers the ring had when the last turn ended.
  interrupts: Size = 0,
  turns: Size = 0,
  late_arrivals: Size = 0,
}
  // The driver either polls or listens for the interrupt, whose rule is in interrupt.stet.
  claim @is_polling == (@machine.interrupt() is :masked)
  // Nothing is stranded, and running out of buffers is never taken for a lull.
  claim not @is_interrupt_late()
  // Nor is the caller interrupted before its lines have been gathered.
  claim not @is_interrupt_early()
  // The count of those starts afresh each time that the driver goes back to interrupts.
  claim if not @is_polling { @first_gathered() == @completed() }
  claim @left_in_ring <= @machine.in_ring()
  // The conveyor is never held while the driver has a buffer that it could post.
  claim not (@ring_room() > 0 and @has_spare_buffer())
  // The limits stay what the settings made them.
  claim every method {
    @budget == old @budget
      and @lines_to_gather() == (old self).lines_to_gather()
      and @machine.timing == old @machine.timing
      and @ring_size() == (old self).ring_size()
      and @buffer_count() == (old self).buffer_count()
      and @buffer_size() == (old self).buffer_size()
  }
  // A line that has been scanned stays as it was, and only taking it moves on to the next.
  claim every method { (old self).scanned().is_prefix_of(@scanned()) }
  claim every method { (old self).labels().is_prefix_of(@labels()) }
  claim every method except [next_line, next_plank] { @delivered() == (old self).delivered() }
  // The caller has just the buffers of the lines that it has taken and not released.
  claim every method except [next_line, next_plank, release, release_plank] {
    @lent_buffers() == (old self).lent_buffers()
  }

// Allocates all the memory that the driver will use. The virtual clock starts at 0.
//
// Don't call this under a seeded `Random`, or two drivers may take each other's lines for their
// own. Runs repeat without one.
//
// With `lines_to_gather` above 0, the interrupt waits for that many whole lines, unless a plank
// ends or the scanner can't go on. It isn't in Settings, since a new field would break callers'
// patterns that take one apart.
pub fn Driver.new(
  take feed: F,
  settings: Settings = Settings {},
  lines_to_gather: LinesToGather = 0,
) -> Driver<F> uses Random {
  claim result.budget == settings.budget and result.machine.timing == settings.timing
  claim result.ring_size() == settings.ring_size
  claim result.buffer_count() == settings.buffer_count
  claim result.buffer_size() == settings.buffer_size
  claim result.lines_to_gather() == lines_to_gather
  claim result.delivered() == 0 and result.lent_buffers() == 0

  pool = Buffers(settings.buffer_count, settings.buffer_size)
  hardware = Machine(feed, Ring(settings.ring_size), pool, settings.timing, lines_to_gather)
  Driver {
    id: Random.below(Int.max_value()),
    left_in_ring: hardware.in_ring(),
    machine: hardware,
    bundles: Bundles(settings.buffer_count),
    budget: settings.budget,
  }
}

// Gives the driver one turn, and returns how many buffers it collected. `next_line` then has the
// lines that are complete. It takes no time if the driver isn't polling and there's no interrupt.
pub fn Driver.poll(edit self) -> Size {
  // Other work gets its turn, whatever the scanner does.
  claim terminates
  claim @collected_buffers() == (old self).collected_buffers() + result
  claim result <= @budget
  claim @now() - old @now() <= turn_limit(@budget, @buffer_count(), @machine.timing)

  // A buffer that's in the ring is never ignored, unless it's being gathered.
  claim if (old self).has_buffers_due() { result > 0 }
  claim if (old self).is_gathering() { result == 0 and identical(self, old self) }

  // And a caller that's told to poll isn't kept polling for nothing.
  claim if (old self).needs_poll() and result == 0 {
    @idle_polls_left() < (old self).idle_polls_left()
  }

  if not @is_polling {
    if not @machine.handle_interrupt() { return 0 }
    @is_polling = true
    @interrupts += 1
  }

  @turns += 1
  collected = @machine.collect_turn(@budget)

  // If the scanner has used every buffer that the last turn left it, it may have run out, and would
  // interrupt as soon as it got another. It's only a lull if one of them is still unused.
  is_lull = collected < @budget and collected < @left_in_ring
  @left_in_ring = @machine.in_ring()
  if is_lull { @return_to_interrupts() }
  collected
}

// A buffer that lands after the ring was found empty, but before the interrupt is enabled, raises
// nothing. So the ring has to be read once more, and only after the enabling.
fn Driver.return_to_interrupts(edit self) {
  proved require @is_polling and @machine.in_ring() > 0
  claim @now() - old @now() <= @machine.timing.descriptor + 2 * @machine.timing.register

  @machine.enable_interrupt()
  if @machine.peek() {
    @machine.mask_interrupt()
    @late_arrivals += 1
  } else {
    @is_polling = false
  }
}

pub fn Driver.now(self) -> Nanos { @machine.now }

// Accounts for the caller's own work. The scanner runs on in that time, and the driver doesn't.
pub fn Driver.spend(edit self, time: Nanos) {
  // A held conveyor moves again as soon as the scanner has a buffer, and stays held only without
  // one.
  claim if (old self).is_held() and (old self).posted_buffers() > 0 {
    @filled_buffers() > (old self).filled_buffers()
  }

  claim if @is_held() { @posted_buffers() == 0 }

  @machine.pass(time)
}

pub data Stats {
  scanned_lines: Size,    // Lines that the scanner has written in full.
  delivered_lines: Size,  // Lines that the caller has taken, singly or in planks.
  interrupts: Size,       // Interrupts that started the polling.
  turns: Size,            // Calls of `poll` that read the ring.
  late_arrivals: Size,    // Times that a buffer landed just as the interrupt was being re-enabled.
  holds: Size,            // Times that the conveyor was held for want of a buffer.
  held_time: Nanos,
}

pub fn Driver.stats(self) -> Stats {
  Stats {
    scanned_lines: @machine.scanner.landed,
    delivered_lines: @machine.buffers.log.delivered,
    interrupts: @interrupts,
    turns: @turns,
    late_arrivals: @late_arrivals,
    holds: @machine.scanner.holds,
    held_time: @machine.scanner.held_time,
  }
}
