// The bytes of the buffers, and the copies that write them, which is where most of the time goes.

import ./buffers { BufferCount, BufferId, BufferSize }
import ./landing { Landing, chain_length, is_latest, is_split, next_landing, split_at }

// A block is one line of the cache, and the copies move eight at once.
const block_size = 64
const stride = 8 * block_size

pub type Memory {
  pub readonly buffer_size: BufferSize,
  bytes: List<u8>,

  // For the proofs, every write that there has been, in order.
  pub readonly landings: ProofOnly<List<Landing>> = proof_only([]),
}
  // A buffer keeps what was last written to it, whatever is written to the others.
  claim keeps_landings(@bytes, @buffer_size, @landings)

spec fn keeps_landings(bytes: [u8], buffer_size: Int, landings: [Landing]) -> Bool {
  opaque
  every ticket, landing in landings {
    if is_latest(landings, ticket) {
      appears_at(bytes, landing.piece(buffer_size), landing.buffer * buffer_size)
    }
  }
}

// `after` is `before` with `piece` at `start`, and no other byte has changed.
spec fn is_written(before: [u8], after: [u8], start: Int, piece: [u8]) -> Bool {
  after.size == before.size
    and appears_at(after, piece, start)
    and every at, byte in after { start <= at < start + piece.size or byte == before[at] }
}

pub fn Memory.new(count: BufferCount, buffer_size: BufferSize) -> Memory {
  claim result.buffer_size == buffer_size and result.byte_capacity() == count * buffer_size
  claim result.landings.size == 0

  Memory { buffer_size, bytes: List.filled(count * buffer_size, u8(0)) }
}

// The size of the longest line that can be held whole.
pub fn Memory.byte_capacity(self) -> Size { @bytes.size }

pub inline fn Memory.piece(self, id: BufferId, length: Int) -> [u8] {
  claim result == @held_in(id, length)

  start = Int(id) * @buffer_size
  @bytes[start..start + length]
}

// The first `length` bytes of a buffer.
pub spec fn Memory.held_in(self, id: BufferId, length: Int) -> [u8] {
  opaque
  start = id * @buffer_size
  if 0 <= start <= start + length <= @bytes.size { @bytes[start..start + length] } else { [] }
}

// What has landed can be read until its buffer is written again.
pub proof fn Memory.holds_landing(self, ticket: Int) {
  require 0 <= ticket < @landings.size, is_latest(@landings, ticket)

  spec piece = @landings[ticket].piece(@buffer_size)
  claim @held_in(@landings[ticket].buffer, piece.size) == piece
}

// The first `size` bytes of the chain of buffers that starts at `buffers[at]`.
pub spec fn Memory.joined(self, ids: [BufferId], at: Int, size: Int) -> [u8] {
  decreases size

  id = ids.get(at) else return []
  if size <= @buffer_size { return @held_in(id, size) }
  @held_in(id, @buffer_size) + @joined(ids, at + 1, size - @buffer_size)
}

// Joining undoes the scanner's split, so long as none of the buffers has been written since.
pub proof fn Memory.holds_rest(self, lines: [List<u8>], ticket: Int, ids: [BufferId], at: Int) {
  require is_split(@landings, @buffer_size, lines), 0 <= ticket < @landings.size

  spec rest = @landings[ticket].rest
  spec length = chain_length(rest.size, @buffer_size)

  require ticket + length <= @landings.size, 0 <= at, at + length <= ids.size
  require every link in ticket..ticket + length {
    is_latest(@landings, link) and ids[at + link - ticket] == @landings[link].buffer
  }

  decreases @landings.size - ticket

  claim @joined(ids, at, rest.size) == rest

  // The first buffer holds the first piece, and the others hold what's left.
  @holds_landing(ticket)
  if rest.size > @buffer_size { @holds_rest(lines, ticket + 1, ids, at + 1) }
}

// Starts to bring a buffer into the cache. Asking for more of it than this was no faster.
pub inline fn Memory.prefetch(self, id: BufferId) {
  for n in 0..6 { @bytes.prefetch(Int(id) * @buffer_size + n * block_size) }
}

// Fills a buffer from the start of `bytes`.
pub inline fn Memory.write_full(edit self, id: BufferId, bytes: [u8]) {
  require bytes.size >= @buffer_size
  spec landing = next_landing(old @landings, old @buffer_size, id, bytes)
  claim is_written(old @bytes, @bytes, id * @buffer_size, bytes[..@buffer_size])
  claim @landings == old @landings + [landing]

  start = @start_of(id)
  if @buffer_size == stride {
    copy_blocks(edit @bytes[start..start + stride], bytes[..stride])
  } else {
    @bytes[start..start + @buffer_size].copy_from(bytes[..@buffer_size])
  }

  @landings = proof_only(@landings + [landing])
}

// Writes a line's last piece. Its size is as good as random, so a loop that depended on it would
// often be mispredicted. This always moves eight blocks or eight words, and lets them overlap.
pub inline fn Memory.write_last(edit self, id: BufferId, piece: [u8]) {
  require piece.size <= @buffer_size
  spec landing = next_landing(old @landings, old @buffer_size, id, piece)
  claim is_written(old @bytes, @bytes, id * @buffer_size, piece)
  claim @landings == old @landings + [landing]

  start = @start_of(id)
  edit to = @bytes[start..start + piece.size]
  if block_size <= piece.size <= stride {
    copy_blocks(edit to, piece)
  } else if 8 <= piece.size < block_size {
    copy_words(edit to, piece)
  } else {
    to.copy_from(piece)
  }

  @landings = proof_only(@landings + [landing])
}

// This one test is cheaper than the guards that it spares the callers.
inline fn Memory.start_of(self, id: BufferId) -> Size {
  start = Int(id) * @buffer_size
  if start + @buffer_size > @bytes.size { panic("there's no such buffer") }
  start
}

inline fn copy_words(edit to: [u8], piece: [u8]) {
  require to.size == piece.size, 8 <= piece.size < block_size
  claim to == piece

  for n in 0..8 {
    at = min(n * 8, piece.size - 8)
    to.store_le64(at, piece.load_le64(at))
  }
}

inline fn copy_blocks(edit to: [u8], piece: [u8]) {
  require to.size == piece.size, block_size <= piece.size <= stride
  claim to == piece

  var blocks = [[u8(0); block_size]; 8]
  for n in 0..8 {
    at = min(n * block_size, piece.size - block_size)
    for k in 0..block_size {
      invariant every done in 0..n { is_block(blocks[done], piece, done) }
      invariant every i in 0..k { blocks[n][i] == piece[at + i] }

      blocks[n][k] = piece[at + k]
    }
  }

  for n in 0..8 {
    invariant every i in 0..min(n * block_size, piece.size) { to[i] == piece[i] }

    at = min(n * block_size, piece.size - block_size)
    for k in 0..block_size { to[at + k] = blocks[n][k] }
  }
}

spec fn is_block(block: [u8], piece: [u8], n: Int) -> Bool {
  appears_at(piece, block, min(n * block_size, piece.size - block_size))
}
