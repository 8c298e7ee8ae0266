// The simulated scanner. It writes each line of its feed into the ring's buffers, as virtual time
// passes, and holds the conveyor whenever it has no buffer to write to.

import ./buffers { Buffers }
import ./feed { Feed, Nanos }
import ./ring { Ring }

// The interrupt is edge-triggered: a buffer raises it only if it's enabled as that buffer lands.
// Enabling it later raises nothing for buffers that are already in the ring.
pub type Interrupt = enabled | raised | masked

// A line that all the buffers together can't hold, so that it could never arrive whole.
pub data LineTooLong { line_number: Int, size: Int, capacity: Int }

LineTooLong is Shown {
  fn text(self) -> LogLine {
    "line {@line_number} has {@size} bytes, but buffer_count and buffer_size only give {@capacity}"
  }
}

pub type Conveyor = running | held | finished | jammed(LineTooLong)

// When the scanner got each buffer that it has yet to fill. By default, that was long ago.
pub data Posting { first_at: Int = -1, interval: Nanos = 0 }

pub type Scanner<F: Feed> {
  feed: F,
  transfer_time: Nanos,  // How long it takes to write one buffer.
  written: Size = 0,     // How many bytes of the feed's current line have landed.

  // When the next buffer lands, unless the conveyor has to be held.
  pub readonly due: Nanos = 0,
  pub readonly conveyor: Conveyor = :running,
  pub readonly interrupt: Interrupt = :enabled,

  pub readonly lines: Size = 0,
  pub readonly holds: Size = 0,
  pub readonly held_time: Nanos = 0,
}

pub fn Scanner.new(take feed: F, transfer_time: Nanos, capacity: Size) -> Scanner<F> {
  var scanner = Scanner { feed, transfer_time }
  scanner.start_line(capacity)
  scanner
}

pub fn Scanner.enable_interrupt(edit self) { @interrupt = :enabled }

// This also clears an interrupt that has been raised.
pub fn Scanner.mask_interrupt(edit self) { @interrupt = :masked }

pub fn Scanner.has_more(self) -> Bool { @conveyor is :running | :held }

// Does all that the scanner would have done by `now`. Call this before posting a buffer, or else
// say in `posting` when each was posted.
pub inline fn Scanner.run_until(
  edit self,
  now: Nanos,
  edit ring: Ring,
  edit buffers: Buffers,
  posting: Posting = Posting {},
) {
  @fill_until(now, edit ring, edit buffers, posting)
  if @due <= now and @has_more() { @hold_until(now) }
}

// Fills the buffers that land by `now`, but doesn't hold the conveyor if they run out.
pub fn Scanner.fill_until(
  edit self,
  now: Nanos,
  edit ring: Ring,
  edit buffers: Buffers,
  posting: Posting = Posting {},
) {
  spec has_landed = old @due <= now and (old self).has_more() and (old ring).can_fill()
  claim has_landed == (ring.filled.size > old ring.filled.size)
  claim @interrupt
    == if has_landed and old @interrupt is :enabled { :raised } else { old @interrupt }

  // It only fills what was posted.
  claim ring.filled.size >= old ring.filled.size and ring.room() == (old ring).room()
  claim buffers.spare_count == old buffers.spare_count

  var posted_at = posting.first_at
  while @due <= now and @has_more() and ring.can_fill() {
    spec unfilled = ring.posted.size

    decreases unfilled
    invariant if ring.filled.size > old ring.filled.size {
      has_landed and @interrupt == if old @interrupt is :enabled { :raised } else { old @interrupt }
    } else {
      identical(self, old self) and identical(ring, old ring)
    }

    if @due <= posted_at { @hold_until(posted_at) }
    posted_at += posting.interval
    @write_buffer(edit ring, edit buffers)
  }
}

// The conveyor stands still, so every later line is put off by just as long.
fn Scanner.hold_until(edit self, now: Nanos) {
  if @conveyor is :running { @holds += 1 }
  @conveyor = :held
  @held_time += now - @due
  @due = now
}

fn Scanner.write_buffer(edit self, edit ring: Ring, edit buffers: Buffers) {
  rest = @feed.line()[@written..]
  length = min(rest.size, buffers.buffer_size)
  ends_line = length == rest.size
  buffers.fill(ring.buffer_to_fill(), rest[..length])
  ring.mark_filled(rest.size)

  // Any buffer interrupts, and not just a line's last, since a line may be longer than the ring.
  if @interrupt is :enabled { @interrupt = :raised }

  @conveyor = :running
  if ends_line {
    @lines += 1
    @start_line(buffers.capacity())
  } else {
    @written += length
    @due += @transfer_time
  }
}

fn Scanner.start_line(edit self, capacity: Size) {
  gap = @feed.advance() else {
    @conveyor = :finished
    return
  }

  size = @feed.line().size
  if size > capacity {
    @conveyor = :jammed(LineTooLong { line_number: @lines, size, capacity })
  }

  @written = 0
  @due += gap + @transfer_time
}
