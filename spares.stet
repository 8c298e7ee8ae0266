// The buffers that are free to be posted.

import ./buffers { BufferCount, BufferId, short_chain }

// A stack, so that the buffer that's reused first is the likeliest to be in the cache. `count` is
// an Int, since a Size is tested whenever it's stored.
pub type Spares { stack: List<BufferId>, pub readonly count: Int }

pub fn Spares.new(count: BufferCount) -> Spares {
  Spares {
    stack: List.filled_by(count + short_chain, id => if id < count { u32(id) } else { 0 }),
    count,
  }
}

// How many buffers there are, spare or not.
pub fn Spares.total(self) -> Int { @stack.size - short_chain }

pub fn Spares.top(self, count: Size) -> [BufferId] { @stack[@count - count..@count] }

// Gives out the buffers of `top(count)`.
pub fn Spares.pop(edit self, count: Size) {
  require count <= @count

  @count -= count
}

// Takes back the `count` buffers that start at `buffers[at]`.
pub inline fn Spares.push(edit self, buffers: [BufferId], at: Int, count: Int) {
  top = @count
  @count = top + count
  if count <= short_chain {
    @stack[top..top + short_chain].copy_from(buffers[at..at + short_chain])
  } else {
    for n in 0..count { @stack[top + n] = buffers[at + n] }
  }
}
