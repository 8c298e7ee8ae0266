// The buffers that are free to be posted. A buffer that has been given out isn't given out again
// until it has come back, and that's why it never has two owners.
//
// Keep a function with a `proved require` `internal`. As `pub`, it can draw the package's proofs
// into a user's release, which then fails if their feed's `line` uses a port.

import ./buffers { BufferCount, BufferId, short_chain }
import ./landing { Span }

pub type Spares {
  // A stack, so that the buffer that's reused first is the likeliest to be in the cache. `count` is
  // an Int, since a Size is tested whenever it's stored.
  stack: List<BufferId>,
  pub readonly count: Int,

  // For the proofs, the buffer that was given out for each ticket, and whether it's still out.
  pub readonly given: ProofOnly<List<BufferId>> = proof_only([]),
  pub readonly is_out: ProofOnly<List<Bool>> = proof_only([]),
}
  claim 0 <= @count <= @stack.size and @is_out.size == @given.size
  claim @total() > 0
  claim is_apart(@stack, @count, @given, @is_out)

// No buffer is in the stack twice. One that's out isn't in it at all, and hasn't been given again.
spec fn is_apart(stack: [BufferId], count: Int, given: [BufferId], is_out: [Bool]) -> Bool {
  opaque
  count <= stack.size
    and is_out.size == given.size
    and (every high in 0..count {
      every low in 0..high { stack[low] != stack[high] }
    })
    and every ticket, buffer in given {
      if is_out[ticket] {
        (every at in 0..count { stack[at] != buffer })
          and every later in ticket + 1..given.size { given[later] != buffer }
      }
    }
}

pub proof fn Spares.not_given_again(self, ticket: Int) {
  require 0 <= ticket < @given.size, @is_out[ticket]
  claim every later in ticket + 1..@given.size { @given[later] != @given[ticket] }
}

pub fn Spares.new(count: BufferCount) -> Spares {
  claim result.count == count and result.total() == count and result.given.size == 0

  Spares {
    stack: List.filled_by(count + short_chain, id => if id < count { u32(id) } else { 0 }),
    count,
  }
}

// How many buffers there are, spare or not.
pub fn Spares.total(self) -> Int { @stack.size - short_chain }

pub fn Spares.top(self, count: Size) -> [BufferId] {
  claim result == @next_out(count) and result.size == count

  @stack[@count - count..@count]
}

pub spec fn Spares.next_out(self, count: Int) -> [BufferId] {
  if 0 <= count <= @count { @stack[@count - count..@count] } else { [] }
}

// Gives out the buffers of `top(count)`.
pub fn Spares.pop(edit self, count: Size) {
  require count <= @count
  claim @count == old @count - count
  claim @given == old @given + (old self).next_out(count)
  claim every ticket, is_out in @is_out {
    is_out == (ticket >= old @given.size or (old @is_out)[ticket])
  }

  @given = proof_only(@given + @stack[@count - count..@count])
  @is_out = proof_only(@is_out + range_list(0, count).map(_ => true))
  @count -= count
}

// Takes back the `count` buffers that start at `buffers[at]`, which were given out for `tickets`.
internal inline fn Spares.push(
  edit self,
  ids: [BufferId],
  at: Int,
  count: Int,
  tickets: ProofOnly<Span>,
) {
  proved require count == tickets.size() and @are_out(tickets)
  proved require 0 <= at and at + count <= ids.size
  proved require ids[at..at + count] == @given[tickets.start..tickets.end]
  claim @count == old @count + count and @total() == (old self).total()
  claim @stack[..@count] == old @stack[..@count] + @given[tickets.start..tickets.end]
  claim every ticket, is_out in @is_out {
    is_out == ((old @is_out)[ticket] and not tickets.has(ticket))
  }

  top = @count
  @count = top + count
  if count <= short_chain {
    @stack[top..top + short_chain].copy_from(ids[at..at + short_chain])
  } else {
    for n in 0..count { @stack[top + n] = ids[at + n] }
  }

  @is_out = proof_only(
    range_list(0, @is_out.size).map(ticket => @is_out[ticket] and not tickets.has(ticket))
  )
}

pub spec fn Spares.are_out(self, tickets: Span) -> Bool {
  0 <= tickets.start <= tickets.end <= @is_out.size
    and every ticket in tickets.start..tickets.end { @is_out[ticket] }
}
