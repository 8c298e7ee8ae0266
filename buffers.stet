// The memory that scan lines land in, and who owns each buffer of it.
//
// A buffer goes round one cycle: spare, in the ring, queued, lent, and spare again. Lending a line
// takes the same few steps however many buffers it has, and nothing allocates after `new`.

import ./memory { Memory }

pub type BufferId = u32

// A buffer's id has 32 bits, and a line's size has 48.
pub type BufferCount = Int where 1 <= it < 1 << 32
pub type BufferSize = Int where 1 <= it < 1 << 16

// A chain of up to this many ids is copied as if it had just this many, which is one vector. The
// lists of ids have that much slack at their ends.
const short_chain = 4

// The buffers that hold one whole line. Lines are numbered from 0.
pub data Chain { first: BufferId, line_number: Int, size: Int }

// Filled buffers, in order. `bytes_left` counts from the start of each to the end of its line.
pub data Run { buffers: [BufferId], bytes_left: [Int] }

// The lent line that starts in a buffer, and where its chain is in the log.
type Loan { line_number: Int, at: Int }

const not_lent = -1

// The numbers that change for each line are Ints, since a Size is tested whenever it's stored.
pub type Buffers {
  pub memory: Memory,
  reciprocal: u64,  // Of a buffer's size, for `buffers_for`.

  // A stack, so that the buffer that's reused first is the likeliest to be in the cache.
  spares: List<BufferId>,
  pub readonly spare_count: Int,
  in_ring: Size = 0,

  // The log has an entry for each collected buffer, in order, so a line's chain is a run of them.
  // Those before `front` have been lent, and may have come back. From there to `back` is a queue of
  // whole lines, followed by as much of the next line as has arrived.
  log: Log,
  front: Int = 0,
  back: Size = 0,

  loans: List<Loan>,                 // One for each buffer.
  whole_lines: Size = 0,             // All that have ever been queued.
  pub readonly lent_lines: Int = 0,  // All that have ever been lent.
}

type Log { buffers: List<BufferId>, bytes_left: List<Int> }

pub fn Buffers.new(count: BufferCount, buffer_size: BufferSize) -> Buffers {
  Buffers {
    memory: Memory(count, buffer_size),
    reciprocal: u64.max_value() / u64(buffer_size),
    spares: List.filled_by(count + short_chain, id => if id < count { u32(id) } else { 0 }),
    spare_count: count,
    log: Log {
      buffers: List.filled(2 * count + short_chain, u32(0)),
      bytes_left: List.filled(2 * count, 0),
    },
    loans: List.filled(count, Loan { line_number: not_lent, at: 0 }),
  }
}

pub fn Buffers.has_spare(self) -> Bool { @spare_count > 0 }

// Whether a whole line is waiting to be lent.
pub fn Buffers.has_line(self) -> Bool { @lent_lines < @whole_lines }

pub fn Buffers.next_spares(self, count: Size) -> [BufferId] {
  @spares[@spare_count - count..@spare_count]
}

// The buffers of `next_spares(count)` have been given to the scanner.
pub fn Buffers.mark_posted(edit self, count: Size) {
  require count <= @spare_count

  @spare_count -= count
  @in_ring += count
}

// Adds buffers that have been collected to the queue.
pub inline fn Buffers.enqueue(edit self, run: Run) {
  @make_room()
  end = @back + run.buffers.size
  @log.buffers[@back..end].copy_from(run.buffers)
  @log.bytes_left[@back..end].copy_from(run.bytes_left)
  @back = end
  @in_ring -= run.buffers.size
  @whole_lines += run.bytes_left.count(bytes_left => bytes_left <= @memory.buffer_size)
}

// Drops the lines that have come back, once they're over half of the log. So the log needs at most
// two entries for each buffer, and fewer entries are moved than dropped.
fn Buffers.make_room(edit self) {
  needed = @loans.size - @spare_count - @in_ring
  if @back <= 2 * needed { return }

  queued = @back - @front
  var at = 0, kept = 0
  while kept + queued < needed and at < @front {
    count = @buffers_for(@log.bytes_left[at])
    edit loan = @loans[@log.buffers[at]]
    if loan.line_number != not_lent and loan.at == at {
      loan.at = kept
      @log.move(at, kept, count)
      kept += count
    }

    at += count
  }

  if queued > 0 { @log.move(@front, kept, queued) }
  @front = kept
  @back = kept + queued
}

fn Log.move(edit self, source: Size, target: Size, count: Size) {
  @buffers.copy_items(source, target, count)
  @bytes_left.copy_items(source, target, count)
}

// The length of a line's chain, without a division. The reciprocal is a little too small, so the
// product is `(size - 1) / buffer_size` for any size of up to 48 bits, and 0 for an empty line.
fn Buffers.buffers_for(self, size: Int) -> Int { Int(u64(size).mul_high(@reciprocal)) + 1 }

// Lends the oldest whole line to the caller.
pub inline fn Buffers.lend(edit self) -> Chain? {
  if not @has_line() { return none }

  at = @front
  chain = Chain { first: @log.buffers[at], line_number: @lent_lines, size: @log.bytes_left[at] }
  @loans[chain.first] = Loan { line_number: chain.line_number, at }
  @front = at + @buffers_for(chain.size)
  @lent_lines += 1
  chain
}

// Where a lent line's chain is in the log.
inline fn Buffers.find(self, chain: Chain) -> Int {
  loan = @loans[chain.first]
  if loan.line_number != chain.line_number { panic("this driver hasn't lent that line") }
  loan.at
}

// Makes a lent line's buffers spare again.
pub inline fn Buffers.take_back(edit self, chain: Chain) {
  at = @find(chain)
  count = @buffers_for(@log.bytes_left[at])
  @loans[chain.first].line_number = not_lent

  top = @spare_count
  @spare_count = top + count
  if count <= short_chain {
    @spares[top..top + short_chain].copy_from(@log.buffers[at..at + short_chain])
  } else {
    for n in 0..count { @spares[top + n] = @log.buffers[at + n] }
  }
}

// The bytes of a lent line, one buffer at a time.
pub type Pieces { buffers: read Buffers, at: Int, bytes_left: Int, is_done: Bool = false }

pub inline fn Buffers.pieces(self, chain: Chain) -> Pieces {
  from self

  at = @find(chain)
  Pieces { buffers: self, at, bytes_left: @log.bytes_left[at] }
}

pub Pieces is Iterator {
  // The caller's only access to the memory.
  fn next(edit self) -> [u8]? {
    if @is_done { return none }
    buffer = @buffers.log.buffers[@at]
    length = min(@bytes_left, @buffers.memory.buffer_size)
    @at += 1
    @bytes_left -= length
    @is_done = @bytes_left == 0
    @buffers.memory.piece(buffer, length)
  }
}
