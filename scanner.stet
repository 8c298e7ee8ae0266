// The simulated scanner. It writes each line of its feed into the ring's buffers, as virtual time
// passes, and holds the conveyor whenever it has no buffer to write to.
//
// Keep a function with a `proved require` `internal`. As `pub`, it can draw the package's proofs
// into a user's release, which then fails if their feed's `line` uses a port.

part holds, interrupt

import ./buffers { BufferCount, BufferId }
import ./feed { Feed, Nanos }
import ./labels { Label, Labels, has_last }
import ./landing {
  Landing, is_split, left_over, lines_before, next_landing, split_more_lines, split_one_more,
  starts_line,
}
import ./memory { Memory }
import ./ring { Filled, Ring, scanner_owns }

// A line that all the buffers together can't hold, so that it could never arrive whole.
pub data LineTooLong { line_number: Int, size: Int, capacity: Int }

LineTooLong is Shown {
  fn text(self) -> LogLine {
    "line {@line_number} has {@size} bytes, but buffer_count and buffer_size only give {@capacity}"
  }
}

// It's held while it waits for a buffer. It stops for good when the feed ends or breaks off, or at
// a line that's too long.
pub type Conveyor = running | held | finished | broken_off | jammed(LineTooLong)

pub type Scanner<F: Feed> {
  feed: F,
  transfer_time: Nanos,  // How long it takes to write one buffer.
  written: Size = 0,     // How many bytes of the feed's current line have landed.
  pub readonly labels: Labels,

  // When the next buffer lands, unless the conveyor has to be held.
  pub readonly due: Nanos = 0,
  pub readonly conveyor: Conveyor = :running,
  pub readonly interrupt: Interrupt = :enabled,
  pub readonly lines_to_gather: LinesToGather,
  pub readonly landed_at_enabling: Size = 0,  // The gathered lines are the ones after these.

  pub readonly landed: Size = 0,  // How many lines have landed whole.
  pub readonly holds: Size = 0,
  pub readonly held_time: Nanos = 0,

  // For the proofs, every line that the feed has given, including the one that's being written.
  pub readonly scanned: ProofOnly<List<List<u8>>> = proof_only([]),
}

// The memory's writes are just the lines that were scanned, as far as the scanner has got.
pub spec fn Scanner.has_written(self, memory: Memory) -> Bool { @has_split(memory, @written) }

spec fn Scanner.has_split(self, memory: Memory, written: Int) -> Bool {
  landings = memory.landings
  is_between_lines = starts_line(landings, memory.buffer_size, landings.size)
  is_split(landings, memory.buffer_size, @scanned)
    and @landed == lines_before(landings, memory.buffer_size, landings.size)
    and @is_at_line(memory.byte_capacity())
    and @has_labeled()
    and if not @has_more() {
      is_between_lines
    } else if is_between_lines {
      written == 0
    } else {
      0 <= written <= @scanned[@landed].size
        and @scanned[@landed][written..] == left_over(landings, memory.buffer_size, landings.size)
    }
}

// The conveyor stops only when the feed has no more, or at a line that's really too long. A
// user's `line` may be right without being proved to return, so this only asks what it gives if so.
pub spec fn Scanner.is_at_line(self, byte_capacity: Int) -> Bool {
  if @is_out_of_lines() { return @scanned.size == @landed }
  @scanned.size == @landed + 1
    and if @conveyor is :jammed(line) {
      line.line_number == @landed and line.size == @scanned[@landed].size > byte_capacity
    } else {
      @scanned[@landed].size <= byte_capacity
        and if @feed.line() returns line { @scanned[@landed] == line }
    }
}

// Each line that has landed has a label, and a feed that just ends has ended its plank.
pub spec fn Scanner.has_labeled(self) -> Bool {
  @labels.history.size == @landed
    and @landed_at_enabling <= @landed
    and if @conveyor is :finished and @landed > 0 { @labels.history[@landed - 1].is_last }
}

// The scanner has only added lines and labels since then.
pub spec fn Scanner.follows(self, before: Scanner<F>) -> Bool {
  before.scanned.is_prefix_of(@scanned)
    and before.labels.history.is_prefix_of(@labels.history)
    and before.labels.slot_count() == @labels.slot_count()
}

pub fn Scanner.new(
  take feed: F,
  transfer_time: Nanos,
  byte_capacity: Size,
  buffer_count: BufferCount,
  lines_to_gather: LinesToGather,
) -> Scanner<F> {
  claim result.landed == 0 and result.written == 0 and result.is_at_line(byte_capacity)
  claim result.has_labeled() and result.labels.slot_count() == buffer_count
  claim result.lines_to_gather == lines_to_gather

  var scanner = Scanner { feed, transfer_time, labels: Labels(buffer_count), lines_to_gather }
  if scanner.start_line(byte_capacity) is some(gap) { scanner.due = gap + transfer_time }
  scanner
}

// Whether it has another line to write. If not, it has stopped for good, and at least one of the
// next two is true. A break makes both true.
pub fn Scanner.has_more(self) -> Bool { @conveyor is :running | :held }

// Whether the feed has given its final line, and that has landed.
pub fn Scanner.is_out_of_lines(self) -> Bool { @conveyor is :finished | :broken_off }

// Whether it has stopped without the feed's ending, and so perhaps in mid-plank.
pub fn Scanner.has_stopped_short(self) -> Bool { @conveyor is :broken_off | :jammed(_) }

// The label of a line that has landed whole. It's kept at least until the line has been lent.
internal inline fn Scanner.label(self, line_number: Int) -> Label {
  proved require @has_labeled() and 0 <= line_number < @landed <= line_number + @labels.slot_count()
  claim result == @labels.history[line_number]

  @labels.recent(@landed - line_number)
}

// Does all that the scanner would have done by `now`, which includes holding the conveyor if its
// buffers run out. Call this before posting a buffer, or else say in `posting` when each was
// posted.
pub inline fn Scanner.fill_then_hold_until(
  edit self,
  now: Nanos,
  edit ring: Ring,
  edit memory: Memory,
  posting: Posting = Posting {},
) {
  @fill_until(now, edit ring, edit memory, posting)
  if @due <= now and @has_more() { @hold_until(now) }
}

// Fills the buffers that land by `now`, but doesn't hold the conveyor if they run out.
pub inline fn Scanner.fill_until(
  edit self,
  now: Nanos,
  edit ring: Ring,
  edit memory: Memory,
  posting: Posting = Posting {},
) {
  spec has_landed = old @due <= now and (old self).has_more() and (old ring).can_fill()
  claim has_landed == (ring.filled.size > old ring.filled.size)
  claim if old @interrupt is not :enabled { @interrupt == old @interrupt }
  claim if has_landed and (old self).has_written(old memory) {
    @interrupt == @interrupt_after_landing(old @interrupt, ring)
  }

  claim if has_landed { @conveyor is not :held } else { identical(self, old self) }
  claim if @due <= now and @has_more() { ring.posted.size == 0 }

  // It only fills what was posted.
  claim ring.filled.size >= old ring.filled.size and ring.room() == (old ring).room()
  claim ring.size() == (old ring).size()

  // Each buffer in turn gets the next piece of a line, and its descriptor says how much is left.
  claim if (old self).has_written(old memory) { @has_written(memory) }
  claim @follows(old self)
  claim has_filled(old ring, ring, old memory.landings, memory.landings)

  var rest = posting
  while @due <= now and @has_more() and ring.can_fill() {
    spec unfilled = ring.posted.size

    decreases unfilled
    invariant if ring.filled.size > old ring.filled.size {
      has_landed
        and @conveyor is not :held
        and if (old self).has_written(old memory) {
          @interrupt == @interrupt_after_landing(old @interrupt, ring)
        }
    } else {
      identical(self, old self) and identical(ring, old ring)
    }

    invariant if old @interrupt is not :enabled { @interrupt == old @interrupt }
    invariant if (old self).has_written(old memory) { @has_written(memory) }
    invariant @follows(old self)
    invariant has_filled(old ring, ring, old memory.landings, memory.landings)

    ring.fill((ids, edit statuses) => @write_run(now, edit rest, ids, edit statuses, edit memory))
    @raise_interrupt_if_due(ring)
  }
}

// The buffers that have been written are the oldest that were posted, and have been given back.
pub spec fn has_filled(old_ring: Ring, ring: Ring, before: [Landing], after: [Landing]) -> Bool {
  count = after.size - before.size
  before.is_prefix_of(after)
    and count <= old_ring.posted.size
    and ring.posted == old_ring.posted[count..]
    and ring.filled.size == old_ring.filled.size + count
    and old_ring.filled.is_prefix_of(ring.filled)
    and every ticket in before.size..after.size {
      after[ticket].buffer == old_ring.posted[ticket - before.size]
        and describes(ring.filled[old_ring.filled.size + ticket - before.size], after[ticket])
    }
}

pub spec fn describes(filled: Filled, landing: Landing) -> Bool {
  filled.buffer == landing.buffer and filled.bytes_left == landing.rest.size
}

// The hot loop, which fills as many of these descriptors as land by `now`, and returns how many.
//
// The outer loop goes round for each line, and the inner one for each of its buffers. They keep
// their place in locals, and their helpers are inlined, so that those can stay in registers.
// After an edit, see that `stet build -v` still gives it a version for AVX-512.
simd fn Scanner.write_run(
  edit self,
  now: Nanos,
  edit posting: Posting,
  ids: [BufferId],
  edit statuses: [Int],
  edit memory: Memory,
) -> Size {
  require ids.size == statuses.size, scanner_owns(statuses[0]), @due <= now
  spec was_in_step = (old self).has_more() and (old self).has_written(old memory)
  claim 0 < result <= statuses.size and @conveyor is not :held
  claim is_given_back(old statuses, statuses, result)
  claim @interrupt == old @interrupt

  claim if was_in_step { @has_written(memory) }
  claim @follows(old self)
  claim are_landed(old memory.landings, memory.landings, ids, statuses, result)

  // It writes only to buffers that it has been given.
  claim before Memory.write_full(_, id, _) { is_posted(id, ids, old statuses) }
  claim before Memory.write_last(_, id, _) { is_posted(id, ids, old statuses) }

  var count: Size = 0, written = @written, pace = @start_run(posting)
  loop {
    decreases statuses.size - count
    invariant @conveyor is :running and @follows(old self)
    invariant if was_in_step { @has_split(memory, written) }

    // Each buffer so far has been written, and its descriptor says with what.
    invariant are_landed(old memory.landings, memory.landings, ids, statuses, count)

    spec count_before = count
    line = @feed.line()

    // This call has returned, so `is_at_line` says what it gave, whatever the feed's code is.
    prove if was_in_step { line == @scanned[@landed] }

    var rest = line[written..], is_whole = false
    while count < statuses.size and scanner_owns(statuses[count]) and pace.due <= now {
      decreases statuses.size - count

      // Each descriptor so far was the scanner's, and none after them has changed.
      invariant is_given_back(old statuses, statuses, count) and (count > 0 or pace.due <= now)
      invariant count >= count_before and not is_whole
      invariant if was_in_step { @has_split(memory, line.size - rest.size) }

      pace.wait_for_buffer(posting.interval)
      buffer = ids[count]
      statuses[count] = rest.size
      count += 1
      if count < ids.size { memory.prefetch(ids[count]) }
      proof if was_in_step {
        landing = next_landing(memory.landings, memory.buffer_size, buffer, rest)
        split_one_more(memory.landings, memory.buffer_size, @scanned, landing)
      }

      if rest.size <= memory.buffer_size {
        memory.write_last(buffer, rest)
        is_whole = true
        break
      }

      memory.write_full(buffer, rest)
      rest = rest[memory.buffer_size..]
      pace.due += @transfer_time
    }

    if not is_whole {
      @written = line.size - rest.size
      break
    }

    written = 0
    spec scanned_before = @scanned
    gap = @end_line(memory.byte_capacity())
    proof if was_in_step {
      split_more_lines(memory.landings, memory.buffer_size, scanned_before, @scanned)
    }

    pace.due += (gap else break) + @transfer_time
  }

  @end_run(pace, edit posting)
  count
}

// The first `count` descriptors were the scanner's and are now the driver's. No other has changed.
spec fn is_given_back(before: [Int], after: [Int], count: Int) -> Bool {
  0 <= count <= after.size and after.size == before.size and every at, status in after {
    if at < count {
      scanner_owns(before[at]) and not scanner_owns(status)
    } else {
      status == before[at]
    }
  }
}

// The first `count` buffers have been written, in order, and each status describes its write.
spec fn are_landed(
  before: [Landing],
  after: [Landing],
  ids: [BufferId],
  statuses: [Int],
  count: Int,
) -> Bool {
  before.is_prefix_of(after)
    and after.size == before.size + count
    and count <= min(ids.size, statuses.size)
    and every ticket in before.size..after.size {
      after[ticket].buffer == ids[ticket - before.size]
        and after[ticket].rest.size == statuses[ticket - before.size]
    }
}

spec fn is_posted(id: BufferId, ids: [BufferId], statuses: [Int]) -> Bool {
  any at, status in statuses { scanner_owns(status) and ids.get(at) == id }
}

// Labels the line that has just landed, starts the next, and returns the gap before that one.
inline fn Scanner.end_line(edit self, byte_capacity: Size) -> Nanos? {
  is_marked = @feed.is_marked_last()  // The feed can't be asked once it has moved on.
  @landed += 1

  // Starting the next line comes before labeling this one, since only that shows whether the feed
  // has ended, which makes this line last. Each way out adds the label for itself, because joining
  // them first costs the hot loop about a dozen instructions for every line.
  gap = @start_line(byte_capacity) else {
    @labels.add(is_last: is_marked or @conveyor is :finished, gap: 0)
    return none
  }

  @labels.add(is_last: is_marked, gap)
  gap
}

// Returns the gap before the next line, or none if the conveyor stops.
inline fn Scanner.start_line(edit self, byte_capacity: Size) -> Nanos? {
  gap = @feed.advance() else {
    @conveyor = if @feed.has_broken_off() { :broken_off } else { :finished }
    return none
  }

  line = @feed.line()
  @scanned = proof_only(@scanned + [line])
  if line.size > byte_capacity {
    @conveyor =
      :jammed(LineTooLong { line_number: @landed, size: line.size, capacity: byte_capacity })
    return none
  }

  gap
}
