type LineSize = Int where 0 <= it < 1 << 48

test "a chain's length is exact, even beside a multiple of the buffer's size" (
  buffer_size: BufferSize,
  size: LineSize,
) {
  log = Log.new(1, buffer_size)
  multiple = size - size % buffer_size
  longest = ((1 << 32) - 1) * buffer_size
  for near in [0, size, multiple, multiple + 1, longest - buffer_size + 1, longest] {
    expect buffers_for(near, log.reciprocal) == max(1, near.ceil_div(buffer_size))
  }
}
