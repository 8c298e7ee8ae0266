// The memory that scan lines land in, and who owns each buffer of it.
//
// A buffer goes round one cycle: spare, in the ring, queued, lent, and spare again. Nothing
// allocates after `new`.
//
// Keep a function with a `proved require` `internal`. As `pub`, it can draw the package's proofs
// into a user's release, which then fails if their feed's `line` uses a port.

import ./landing { Landing, Span }
import ./log { Log }
import ./memory { Memory }
import ./spares { Spares }

pub type BufferId = u32

// A buffer's id has 32 bits, and a line's size has 48.
pub type BufferCount = Int where 1 <= it < 1 << 32
pub type BufferSize = Int where 1 <= it < 1 << 16

// A chain of up to this many ids is copied as if it had just this many, which is one vector. The
// lists of ids have that much slack at their ends.
pub const short_chain = 4

// The buffers that hold one whole line. Lines are numbered from 0.
pub data Chain { first: BufferId, line_number: Int, size: Int }

// Filled buffers, in order. `bytes_left` counts from the start of each to the end of its line.
pub data Run { ids: [BufferId], bytes_left: [Int] }

pub type Buffers {
  pub memory: Memory,
  pub readonly spares: Spares,
  pub readonly in_ring: Size = 0,
  pub readonly log: Log,
}
  // No buffer is lost.
  claim @spares.count + @in_ring + @log.queue().size() + @log.lent_buffers() == @spares.total()
  // Buffers are collected in the order that they were given out.
  claim @spares.given.size == @log.landings.size + @in_ring
  claim are_given(@log.landings, @spares.given)
  // One that's in the ring, queued or lent is still out, so it's nowhere else.
  claim @spares.are_out(Span { start: @log.queue().start, end: @spares.given.size })
  claim every span in @log.spans { @spares.are_out(span) }

// Each write went to the buffer that was given out for its ticket.
pub spec fn are_given(landings: [Landing], given: [BufferId]) -> Bool {
  landings.size <= given.size
    and every ticket, landing in landings { landing.buffer == given[ticket] }
}

pub fn Buffers.new(count: BufferCount, buffer_size: BufferSize) -> Buffers {
  claim result.is_new()

  Buffers {
    memory: Memory(count, buffer_size),
    spares: Spares(count),
    log: Log(count, buffer_size),
  }
}

pub spec fn Buffers.is_new(self) -> Bool {
  @memory.landings.size == 0
    and @log.landings.size == 0
    and @log.buffer_size == @memory.buffer_size
    and @in_ring == 0
    and @log.lent_buffers() == 0
    and @memory.byte_capacity() == @spares.total() * @memory.buffer_size
}

pub fn Buffers.has_spare(self) -> Bool { @spares.count > 0 }

// Whether the caller has any buffer.
pub fn Buffers.has_lent_any(self) -> Bool {
  @spares.count + @in_ring + (@log.back - @log.front) < @spares.total()
}

// Whether a whole line is waiting to be lent.
pub fn Buffers.has_line(self) -> Bool { @log.has_line() }

// The buffers of `spares.top(count)` have been given to the scanner.
pub fn Buffers.mark_posted(edit self, count: Size) {
  claim @spares.given == old @spares.given + (old @spares).next_out(count)

  @spares.pop(count)
  @in_ring += count
}

// Adds buffers that have been collected to the queue.
internal inline fn Buffers.enqueue(edit self, run: Run, added: ProofOnly<List<Landing>>) {
  proved require @log.can_append(run, added) and are_given(@log.landings + added, @spares.given)
  claim @log.landings == old @log.landings + added

  @log.make_room(needed: @spares.total() - @spares.count - @in_ring)
  @log.append(run, added)
  @in_ring -= run.ids.size
}

// Lends the oldest whole line to the caller.
pub inline fn Buffers.lend(edit self) -> Chain? {
  claim (result is not none) == (old self).has_line()
  claim if result is some(chain) {
    @log.is_after_lending(old @log, chain) and (old @log.spans)[chain.first].size() == 0
  } else {
    identical(self, old self)
  }

  proof if @log.queue().size() > 0 { @is_not_lent(@log.queue().start) }
  @log.lend()
}

// No loan starts in a buffer that's queued.
proof fn Buffers.is_not_lent(self, ticket: Int) {
  require @log.queue().has(ticket)

  spec buffer = @log.landings[ticket].buffer
  claim if buffer < @log.spans.size { @log.spans[buffer].size() == 0 }

  // Such a loan's ticket would be earlier and still out, so its buffer couldn't be given again.
  if buffer < @log.spans.size and @log.spans[buffer].size() != 0 {
    @log.open_span(buffer)
    @spares.not_given_again(@log.spans[buffer].start)
  }
}

// Makes a lent line's buffers spare again.
internal inline fn Buffers.take_back(edit self, chain: Chain) {
  proved require chain.line_number >= 0

  (at, count) = @log.end_loan(chain)
  @spares.push(@log.ids, at, count, proof_only((old @log.spans)[chain.first]))
}

// The bytes of a lent line, one buffer at a time.
pub type Pieces { buffers: read Buffers, at: Int, bytes_left: Int, is_done: Bool = false }

// The bytes of the pieces that are still to come.
pub spec fn Pieces.unread(self) -> [u8] {
  if @is_done { [] } else { @buffers.memory.joined(@buffers.log.ids, @at, @bytes_left) }
}

// What a lent line's buffers hold now.
pub spec fn Buffers.bytes_of(self, chain: Chain) -> [u8] {
  at = @log.entry_of(chain)
  @memory.joined(@log.ids, at, @log.bytes_left.get(at) else 0)
}

internal inline fn Buffers.pieces(self, chain: Chain) -> Pieces {
  from self
  proved require chain.line_number >= 0
  claim @log.has_lent(chain) and result.unread() == @bytes_of(chain)

  at = @log.find(chain)
  Pieces { buffers: self, at, bytes_left: @log.bytes_left[at] }
}

pub Pieces is Iterator {
  // The caller's only access to the memory.
  fn next(edit self) -> [u8]? {
    claim (old self).unread() == if result is some(piece) { piece + @unread() } else { [] }

    if @is_done { return none }
    buffer = @buffers.log.ids[@at]
    length = min(@bytes_left, @buffers.memory.buffer_size)
    @at += 1
    @bytes_left -= length
    @is_done = @bytes_left == 0
    @buffers.memory.piece(buffer, length)
  }
}
