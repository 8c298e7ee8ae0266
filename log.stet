// The log of collected buffers, which says which ones hold each queued or lent line.
//
// It has an entry for each collected buffer, in order, so a line's chain is a run of them. Lending
// a line and taking it back take the same few steps however many buffers it has.
//
// Keep a function with a `proved require` `internal`. As `pub`, it can draw the package's proofs
// into a user's release, which then fails if their feed's `line` uses a port.

import ./buffers { BufferCount, BufferId, BufferSize, Chain, Run, short_chain }
import ./landing {
  Landing, Span, chain_ends, chain_fits, chain_length, count_lines, is_chained, is_line,
  lines_before, link_at, starts_line,
}

// The lent line that starts in a buffer, and where its chain is in the log.
type Loan { line_number: Int, at: Int }

const not_lent = -1

// The numbers that change for each line are Ints, since a Size is tested whenever it's stored.
pub type Log {
  pub readonly buffer_size: BufferSize,
  reciprocal: u64,  // Of a buffer's size, for `buffers_for`.

  // The entries before `front` have been lent, and may have come back. From there to `back` is a
  // queue of whole lines, followed by as much of the next line as has arrived.
  pub readonly ids: List<BufferId>,
  pub readonly bytes_left: List<Int>,
  pub readonly front: Int = 0,
  pub readonly back: Size = 0,

  loans: List<Loan>,                 // One for each buffer.
  pub readonly completed: Size = 0,  // How many whole lines have ever been queued.
  pub readonly delivered: Int = 0,   // How many of those have been lent.

  // For the proofs, the write that each collected descriptor told of.
  pub readonly landings: ProofOnly<List<Landing>> = proof_only([]),

  // And the tickets of each loan, which are none if it's `not_lent`.
  pub readonly spans: ProofOnly<List<Span>>,
}
  claim @reciprocal == u64.max_value() / u64(@buffer_size)
  claim 0 <= @front <= @back and @delivered >= 0 and @spans.size == @loans.size
  claim is_chained(@landings, @buffer_size)
  claim @completed == lines_before(@landings, @buffer_size, @landings.size)
  claim starts_line(@landings, @buffer_size, @queue().start)
  claim @delivered == lines_before(@landings, @buffer_size, @queue().start)
  // The queue and each lent line have their entries, wherever packing has moved them.
  claim is_entered(@ids, @bytes_left, @front, @landings, @queue())
  claim are_entered(@ids, @bytes_left, @loans, @landings, @spans)
  claim are_lines(@loans, @spans, @landings, @buffer_size, @queue().start)
  claim are_apart(@loans, @spans, @front)

// The tickets that have been collected and not yet lent.
pub spec fn Log.queue(self) -> Span {
  Span { start: @landings.size - (@back - @front), end: @landings.size }
}

// How many buffers the lent lines have.
pub spec fn Log.lent_buffers(self) -> Int { @spans.sum(span => span.size()) }

pub spec fn Log.has_lent(self, chain: Chain) -> Bool {
  chain.line_number != not_lent
    and @loans.get(chain.first) is some(loan)
    and loan.line_number == chain.line_number
}

pub spec fn Log.entry_of(self, chain: Chain) -> Int { @loans.get(chain.first)?.at else 0 }

// The entries from `at` on are those of these tickets.
pub spec fn is_entered(
  ids: [BufferId],
  bytes_left: [Int],
  at: Int,
  landings: [Landing],
  tickets: Span,
) -> Bool {
  0 <= tickets.start <= tickets.end <= landings.size
    and 0 <= at
    and at + tickets.size() <= min(ids.size, bytes_left.size)
    and every entry in at..at + tickets.size() {
      ids[entry] == landings[tickets.start + entry - at].buffer
        and bytes_left[entry] == landings[tickets.start + entry - at].rest.size
    }
}

spec fn are_entered(
  ids: [BufferId],
  bytes_left: [Int],
  loans: [Loan],
  landings: [Landing],
  spans: [Span],
) -> Bool {
  opaque
  spans.size == loans.size and every id, loan in loans {
    if loan.line_number != not_lent { is_entered(ids, bytes_left, loan.at, landings, spans[id]) }
  }
}

// Each loan is of a whole line that starts in its buffer, and no two share a ticket.
spec fn are_lines(
  loans: [Loan],
  spans: [Span],
  landings: [Landing],
  buffer_size: Int,
  first_queued: Int,
) -> Bool {
  opaque
  spans.size == loans.size and every id, span in spans {
    if loans[id].line_number == not_lent {
      span.start == 0 and span.end == 0
    } else {
      is_line(landings, buffer_size, span, loans[id].line_number)
        and landings[span.start].buffer == id
        and span.end <= first_queued
        and every other_id, other in spans {
          other_id == id or other.end <= span.start or span.end <= other.start
        }
    }
  }
}

// No two loans share an entry, and none has one of the queue's.
spec fn are_apart(loans: [Loan], spans: [Span], front: Int) -> Bool {
  opaque
  spans.size == loans.size and every id, loan in loans {
    if loan.line_number != not_lent {
      loan.at + spans[id].size() <= front and every other_id, other in loans {
        if other_id != id and other.line_number != not_lent {
          other.at + spans[other_id].size() <= loan.at or loan.at + spans[id].size() <= other.at
        }
      }
    }
  }
}

// What the log's claims say of one buffer's loan.
pub proof fn Log.open_loan(self, chain: Chain) {
  require @has_lent(chain)

  spec span = @spans[chain.first]
  claim is_line(@landings, @buffer_size, span, chain.line_number) and span.end <= @queue().start
  claim is_entered(@ids, @bytes_left, @entry_of(chain), @landings, span)
  claim every id, other in @spans {
    id == chain.first or other.end <= span.start or span.end <= other.start
  }
}

pub proof fn Log.open_span(self, buffer: BufferId) {
  require buffer < @spans.size, @spans[buffer].size() != 0

  spec span = @spans[buffer]
  claim 0 <= span.start < span.end <= @queue().start and @landings[span.start].buffer == buffer
}

pub fn Log.new(count: BufferCount, buffer_size: BufferSize) -> Log {
  claim result.buffer_size == buffer_size and result.landings.size == 0
  claim result.lent_buffers() == 0 and every span in result.spans { span.size() == 0 }

  Log {
    buffer_size,
    reciprocal: u64.max_value() / u64(buffer_size),
    ids: List.filled(2 * count + short_chain, u32(0)),
    bytes_left: List.filled(2 * count, 0),
    loans: List.filled(count, Loan { line_number: not_lent, at: 0 }),
    spans: proof_only(range_list(0, count).map(_ => Span {})),
  }
}

// Whether a whole line is waiting to be lent.
pub fn Log.has_line(self) -> Bool { @delivered < @completed }

// The run tells of these landings, and they're the next.
pub spec fn Log.can_append(self, run: Run, added: [Landing]) -> Bool {
  is_chained(@landings + added, @buffer_size)
    and run.ids.size == added.size
    and run.bytes_left.size == added.size
    and every n in 0..added.size {
      run.ids[n] == added[n].buffer and run.bytes_left[n] == added[n].rest.size
    }
}

internal inline fn Log.append(edit self, run: Run, added: ProofOnly<List<Landing>>) {
  proved require @can_append(run, added)
  claim @landings == old @landings + added
  claim @queue().start == (old self).queue().start

  end = @back + run.ids.size
  @ids[@back..end].copy_from(run.ids)
  @bytes_left[@back..end].copy_from(run.bytes_left)
  @back = end
  @completed += run.bytes_left.count(bytes_left => bytes_left <= @buffer_size)
  proof count_lines(@landings + added, @buffer_size, @landings.size, run.bytes_left)
  @landings = proof_only(@landings + added)
}

// Drops the lines that have come back, once they're over half of the log. So the log needs at most
// two entries for each buffer, and fewer entries are moved than dropped. `needed` is how many
// buffers are queued or lent. Lines that were side by side stay so, which a bundle relies on.
internal fn Log.make_room(edit self, needed: Int) {
  proved require needed == @queue().size() + @lent_buffers()
  claim @queue() == (old self).queue()
  claim every chain: Chain { @has_lent(chain) == (old self).has_lent(chain) }
  claim @back <= 2 * needed

  if @back <= 2 * needed { return }

  queued = @back - @front
  var at = 0, kept = 0
  spec var unmoved = @spans
  spec queue = @queue()
  while kept + queued < needed and at < @front {
    decreases @front - at
    invariant 0 <= kept <= at <= @front and @loans.size == @spans.size == unmoved.size
    invariant kept + queued + unmoved.sum(span => span.size()) == needed
    invariant every id, loan in @loans {
      if loan.line_number == not_lent {
        unmoved[id].size() == 0
      } else if loan.at < at {
        unmoved[id].size() == 0 and loan.at + @spans[id].size() <= kept
      } else {
        unmoved[id].size() == @spans[id].size()
      }
    }

    invariant is_entered(@ids, @bytes_left, @front, @landings, queue)
    invariant are_entered(@ids, @bytes_left, @loans, @landings, @spans)
    invariant are_apart(@loans, @spans, @front)

    spec first = @ids[at]
    edit loan = @loans[@ids[at]]
    if loan.line_number == not_lent or loan.at != at {
      at += 1
      continue
    }

    loan.at = kept
    count = buffers_for(@bytes_left[at], @reciprocal)
    proof reciprocal_is_exact(@bytes_left[at], @buffer_size, @reciprocal)
    prove count == @spans[first].size()
    spec unmoved = unmoved.with_item_at(first, Span {})
    @ids.copy_items(at, kept, count)
    @bytes_left.copy_items(at, kept, count)
    kept += count
    at += count
  }

  prove every span in unmoved { span.size() >= 0 }
  prove every span in unmoved { span.size() == 0 }
  if queued > 0 {
    @ids.copy_items(@front, kept, queued)
    @bytes_left.copy_items(@front, kept, queued)
  }

  @front = kept
  @back = kept + queued
}

// The length of a line's chain, without a division. The reciprocal is a little too small, so the
// product is `(size - 1) / buffer_size` for any size of up to 48 bits, and 0 for an empty line.
fn buffers_for(size: Int, reciprocal: u64) -> Int { Int(u64(size).mul_high(reciprocal)) + 1 }

proof fn reciprocal_is_exact(size: Int, buffer_size: BufferSize, reciprocal: u64) {
  require 0 <= size <= 1 << 48, reciprocal == u64.max_value() / u64(buffer_size)
  claim buffers_for(size, reciprocal) == chain_length(size, buffer_size)

  chain_fits(size, buffer_size)
  length = chain_length(size, buffer_size)
  product = size * Int(reciprocal)
  shortfall = (1 << 64) - Int(reciprocal) * buffer_size
  prove 1 <= shortfall <= buffer_size
  if size > 0 {
    prove 0 < size * shortfall <= 1 << 64
    prove product * buffer_size == size * (1 << 64) - size * shortfall
    if product >= length * (1 << 64) { mul_monotonic(length * (1 << 64), product, buffer_size) }
    if product < (length - 1) * (1 << 64) {
      mul_monotonic(product + 1, (length - 1) * (1 << 64), buffer_size)
    }

    prove (length - 1) * (1 << 64) <= product < length * (1 << 64)
  }
}

// Lends the oldest whole line.
pub inline fn Log.lend(edit self) -> Chain? {
  claim (result is not none) == (old self).has_line()
  claim if result is some(chain) {
    @is_after_lending(old self, chain)
  } else {
    identical(self, old self)
  }

  if not @has_line() { return none }

  at = @front
  chain = Chain { first: @ids[at], line_number: @delivered, size: @bytes_left[at] }
  spec start = @queue().start
  proof {
    prove start < @landings.size and chain.size == @landings[start].rest.size
    link_at(@landings, @buffer_size, start)
    chain_ends(@landings, @buffer_size, start)
    reciprocal_is_exact(chain.size, @buffer_size, @reciprocal)
    unfold are_lines(@loans, @spans, @landings, @buffer_size, start)
  }

  spec span = Span { start, end: start + chain_length(chain.size, @buffer_size) }
  @loans[chain.first] = Loan { line_number: chain.line_number, at }
  @spans = proof_only(@spans.with_item_at(chain.first, span))
  @front = at + buffers_for(chain.size, @reciprocal)
  @delivered += 1
  chain
}

// The line that was at the front of the queue is now lent.
pub spec fn Log.is_after_lending(self, before: Log, chain: Chain) -> Bool {
  span = Span { start: before.queue().start, end: @queue().start }
  @has_lent(chain)
    and chain.line_number == before.delivered
    and @delivered == before.delivered + 1
    and is_line(@landings, @buffer_size, span, chain.line_number)
    and chain.size == @landings[span.start].rest.size
    and chain.first == @landings[span.start].buffer
    and chain.first < before.spans.size
    and @spans == before.spans.with_item_at(chain.first, span)
}

// Where a lent line's chain is in the log.
internal inline fn Log.find(self, chain: Chain) -> Int {
  proved require chain.line_number >= 0
  claim @has_lent(chain) and result == @entry_of(chain)
  claim is_entered(@ids, @bytes_left, result, @landings, @spans[chain.first])

  @find_loan(chain.first, chain.line_number)
}

// The chain of the lent line that starts in this buffer.
internal inline fn Log.lent_chain(self, first: BufferId, line_number: Int) -> Chain {
  proved require line_number >= 0
  claim @has_lent(result) and result.line_number == line_number
  claim result.size == @bytes_left[@entry_of(result)]

  Chain { first, line_number, size: @bytes_left[@find_loan(first, line_number)] }
}

// The entry of the lent line that starts in this buffer, which has to be the line with this number.
inline fn Log.find_loan(self, first: BufferId, line_number: Int) -> Int {
  loan = @loans[first]
  if loan.line_number != line_number { panic("this driver hasn't lent that line") }
  loan.at
}

// Ends a line's loan, and returns where its chain is and how long.
internal inline fn Log.end_loan(edit self, chain: Chain) -> (Int, Int) {
  proved require chain.line_number >= 0
  spec span = (old @spans)[chain.first]
  claim (old self).has_lent(chain) and @spans == (old @spans).with_item_at(chain.first, Span {})
  claim is_entered(@ids, @bytes_left, result.0, @landings, span) and result.1 == span.size()

  at = @find(chain)
  proof {
    @open_loan(chain)
    link_at(@landings, @buffer_size, span.start)
    reciprocal_is_exact(@bytes_left[at], @buffer_size, @reciprocal)
  }

  @spans = proof_only(@spans.with_item_at(chain.first, Span {}))
  @loans[chain.first].line_number = not_lent
  (at, buffers_for(@bytes_left[at], @reciprocal))
}
