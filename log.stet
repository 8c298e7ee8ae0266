// The log of collected buffers, which says which ones hold each queued or lent line.
//
// It has an entry for each collected buffer, in order, so a line's chain is a run of them. Lending
// a line and taking it back take the same few steps however many buffers it has.

import ./buffers { BufferCount, BufferId, BufferSize, Chain, Run, short_chain }
import ./landing { Landing, count_lines, is_chained, lines_before }

// The lent line that starts in a buffer, and where its chain is in the log.
type Loan { line_number: Int, at: Int }

const not_lent = -1

// The numbers that change for each line are Ints, since a Size is tested whenever it's stored.
pub type Log {
  pub readonly buffer_size: BufferSize,
  reciprocal: u64,  // Of a buffer's size, for `buffers_for`.

  // The entries before `front` have been lent, and may have come back. From there to `back` is a
  // queue of whole lines, followed by as much of the next line as has arrived.
  pub readonly buffers: List<BufferId>,
  pub readonly bytes_left: List<Int>,
  pub readonly front: Int = 0,
  pub readonly back: Size = 0,

  loans: List<Loan>,                   // One for each buffer.
  pub readonly whole_lines: Size = 0,  // All that have ever been queued.
  pub readonly lent_lines: Int = 0,    // All that have ever been lent.

  // For the proofs, the write that each collected descriptor told of.
  pub readonly landings: ProofOnly<List<Landing>> = proof_only([]),
}
  claim is_chained(@landings, @buffer_size)
  claim @whole_lines == lines_before(@landings, @buffer_size, @landings.size)

pub fn Log.new(count: BufferCount, buffer_size: BufferSize) -> Log {
  claim result.buffer_size == buffer_size and result.landings.size == 0

  Log {
    buffer_size,
    reciprocal: u64.max_value() / u64(buffer_size),
    buffers: List.filled(2 * count + short_chain, u32(0)),
    bytes_left: List.filled(2 * count, 0),
    loans: List.filled(count, Loan { line_number: not_lent, at: 0 }),
  }
}

// Whether a whole line is waiting to be lent.
pub fn Log.has_line(self) -> Bool { @lent_lines < @whole_lines }

// The run tells of these landings, and they're the next.
pub spec fn Log.can_append(self, run: Run, landed: [Landing]) -> Bool {
  is_chained(@landings + landed, @buffer_size)
    and run.buffers.size == landed.size
    and run.bytes_left.size == landed.size
    and every n in 0..landed.size {
      run.buffers[n] == landed[n].buffer and run.bytes_left[n] == landed[n].rest.size
    }
}

pub inline fn Log.append(edit self, run: Run, landed: ProofOnly<List<Landing>>) {
  proved require @can_append(run, landed)
  claim @landings == old @landings + landed

  end = @back + run.buffers.size
  @buffers[@back..end].copy_from(run.buffers)
  @bytes_left[@back..end].copy_from(run.bytes_left)
  @back = end
  @whole_lines += run.bytes_left.count(bytes_left => bytes_left <= @buffer_size)
  proof count_lines(@landings + landed, @buffer_size, @landings.size, run.bytes_left)
  @landings = proof_only(@landings + landed)
}

// Drops the lines that have come back, once they're over half of the log. So the log needs at most
// two entries for each buffer, and fewer entries are moved than dropped. `needed` is how many
// buffers are queued or lent.
pub fn Log.make_room(edit self, needed: Int) {
  if @back <= 2 * needed { return }

  queued = @back - @front
  var at = 0, kept = 0
  while kept + queued < needed and at < @front {
    edit loan = @loans[@buffers[at]]
    if loan.line_number == not_lent or loan.at != at {
      at += 1
      continue
    }

    loan.at = kept
    count = buffers_for(@bytes_left[at], @reciprocal)
    @buffers.copy_items(at, kept, count)
    @bytes_left.copy_items(at, kept, count)
    kept += count
    at += count
  }

  if queued > 0 {
    @buffers.copy_items(@front, kept, queued)
    @bytes_left.copy_items(@front, kept, queued)
  }

  @front = kept
  @back = kept + queued
}

// The length of a line's chain, without a division. The reciprocal is a little too small, so the
// product is `(size - 1) / buffer_size` for any size of up to 48 bits, and 0 for an empty line.
fn buffers_for(size: Int, reciprocal: u64) -> Int { Int(u64(size).mul_high(reciprocal)) + 1 }

// Lends the oldest whole line.
pub inline fn Log.lend(edit self) -> Chain? {
  if not @has_line() { return none }

  at = @front
  chain = Chain { first: @buffers[at], line_number: @lent_lines, size: @bytes_left[at] }
  @loans[chain.first] = Loan { line_number: chain.line_number, at }
  @front = at + buffers_for(chain.size, @reciprocal)
  @lent_lines += 1
  chain
}

// Where a lent line's chain is in the log.
pub inline fn Log.find(self, chain: Chain) -> Int {
  loan = @loans[chain.first]
  if loan.line_number != chain.line_number { panic("this driver hasn't lent that line") }
  loan.at
}

// Ends a line's loan, and returns where its chain is and how long.
pub inline fn Log.end_loan(edit self, chain: Chain) -> (Int, Int) {
  at = @find(chain)
  @loans[chain.first].line_number = not_lent
  (at, buffers_for(@bytes_left[at], @reciprocal))
}
