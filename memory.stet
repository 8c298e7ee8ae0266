// The bytes of the buffers, and the copies that write them, which is where most of the time goes.

import ./buffers { BufferCount, BufferId, BufferSize }

// A block is one line of the cache, and the copies move eight at once.
const block_size = 64
const stride = 8 * block_size

pub type Memory { pub readonly buffer_size: BufferSize, bytes: List<u8> }

pub fn Memory.new(count: BufferCount, buffer_size: BufferSize) -> Memory {
  Memory { buffer_size, bytes: List.filled(count * buffer_size, u8(0)) }
}

// The size of the longest line that can be held whole.
pub fn Memory.capacity(self) -> Size { @bytes.size }

pub inline fn Memory.piece(self, id: BufferId, length: Int) -> [u8] {
  start = Int(id) * @buffer_size
  @bytes[start..start + length]
}

// Starts to bring a buffer into the cache. Asking for more of it than this was no faster.
pub inline fn Memory.prefetch(self, id: BufferId) {
  for n in 0..6 { @bytes.prefetch(Int(id) * @buffer_size + n * block_size) }
}

// Fills a buffer from the start of `bytes`.
pub inline fn Memory.write_full(edit self, id: BufferId, bytes: [u8]) {
  require bytes.size >= @buffer_size

  start = @start_of(id)
  if @buffer_size == stride {
    copy_blocks(edit @bytes[start..start + stride], bytes[..stride])
  } else {
    @bytes[start..start + @buffer_size].copy_from(bytes[..@buffer_size])
  }
}

// Writes a line's last piece. Its size is as good as random, so a loop that depended on it would
// often be mispredicted. This always moves eight blocks or eight words, and lets them overlap.
pub inline fn Memory.write_last(edit self, id: BufferId, piece: [u8]) {
  require piece.size <= @buffer_size

  start = @start_of(id)
  edit to = @bytes[start..start + piece.size]
  if block_size <= piece.size <= stride {
    copy_blocks(edit to, piece)
  } else if 8 <= piece.size < block_size {
    for n in 0..8 {
      at = min(n * 8, piece.size - 8)
      to.store_le64(at, piece.load_le64(at))
    }
  } else {
    to.copy_from(piece)
  }
}

// This one test is cheaper than the guards that it spares the callers.
inline fn Memory.start_of(self, id: BufferId) -> Size {
  start = Int(id) * @buffer_size
  if start + @buffer_size > @bytes.size { panic("there's no such buffer") }
  start
}

inline fn copy_blocks(edit to: [u8], piece: [u8]) {
  require to.size == piece.size, block_size <= piece.size <= stride

  var blocks = [[u8(0); block_size]; 8]
  for n in 0..8 {
    at = min(n * block_size, piece.size - block_size)
    for k in 0..block_size { blocks[n][k] = piece[at + k] }
  }

  for n in 0..8 {
    at = min(n * block_size, piece.size - block_size)
    for k in 0..block_size { to[at + k] = blocks[n][k] }
  }
}
