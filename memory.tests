import random

test "a piece of any size is written exactly, and nothing beside it changes" {
  buffer_size = each(7, 64, 511, 512, 600)
  var rng = random.new(1), memory = Memory.new(3, buffer_size), plain = copy memory.bytes
  for size in 0..=buffer_size {
    piece = rng.bytes(size)
    memory.write_last(1, piece)
    plain[buffer_size..buffer_size + size].copy_from(piece)
    expect memory.bytes == plain and memory.piece(1, size) == piece
  }

  line = rng.bytes(2 * buffer_size)
  memory.write_full(1, line)
  plain[buffer_size..2 * buffer_size].copy_from(line[..buffer_size])
  expect memory.bytes == plain
}
