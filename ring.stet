// The ring of descriptors that the driver and the scanner share.
//
// The driver posts empty buffers, the scanner fills them and the driver collects them, all in the
// same order. Each side moves only its own positions, and learns of the other's progress only from
// a descriptor's ownership bit.

import ./buffers { BufferId, Run }

pub type RingSize = Int where 1 <= it < 1 << 32

// A descriptor is a buffer's id and a status word, whose sign is the ownership bit. The scanner
// gives it back by writing how many bytes there are from the buffer's start to the line's end. So a
// line that's longer than a buffer takes several descriptors in a row, and the first has its size.
const owned_by_scanner = -1

pub fn scanner_owns(status: Int) -> Bool { status < 0 }

// A descriptor that the scanner has given back.
pub data Filled { buffer: BufferId, bytes_left: Int }

// A count for the proofs, which can't overflow.
pub spec data Total { value: Int }

pub type Ring {
  // Each field of the descriptors has its own list, so that a run of them can be copied at once.
  ids: List<BufferId>,
  statuses: List<Int>,

  // The driver's side. A descriptor is in use from when it's posted until it's collected.
  next_to_post: Size = 0,
  next_to_collect: Size = 0,
  in_use: Size = 0,

  // The scanner's side.
  next_to_fill: Size = 0,

  // For the proofs, the ring is two queues, each with its oldest item first: the descriptors that
  // the scanner has given back, and behind them the buffers that it has yet to fill.
  pub readonly filled: ProofOnly<List<Filled>> = proof_only([]),
  pub readonly posted: ProofOnly<List<BufferId>> = proof_only([]),

  // How many descriptors have ever been collected.
  pub readonly collected: ProofOnly<Total> = proof_only(Total { value: 0 }),
}
  claim @next_to_collect < @statuses.size and @ids.size == @statuses.size
  claim @in_use == @filled.size + @posted.size and @in_use <= @statuses.size
  claim @next_to_fill == @slot(@filled.size) and @next_to_post == @slot(@in_use)
  claim every at, status in @statuses {
    scanner_owns(status) == (@filled.size <= @place(at) < @in_use)
  }
  claim every n, filled in @filled {
    @ids.get(@slot(n)) == filled.buffer and @statuses.get(@slot(n)) == filled.bytes_left
  }
  claim every n, buffer in @posted { @ids.get(@slot(@filled.size + n)) == buffer }

pub fn Ring.new(size: RingSize) -> Ring {
  claim result.size() == size and result.filled.size == 0 and result.posted.size == 0

  Ring { ids: List.filled(size, u32(0)), statuses: List.filled(size, 0) }
}

pub spec fn Ring.size(self) -> Int { @statuses.size }

// How many more buffers can be posted.
pub fn Ring.room(self) -> Int {
  claim result == @size() - @filled.size - @posted.size

  @statuses.size - @in_use
}

// The driver gives the scanner empty buffers.
pub inline fn Ring.post(edit self, ids: [BufferId]) {
  require ids.size <= @room()
  claim @posted == old @posted + ids and @filled == old @filled

  // The driver never writes over a descriptor that the scanner owns.
  claim every at, status in old @statuses {
    if scanner_owns(status) { @statuses[at] == status and @ids[at] == (old @ids)[at] }
  }

  start = @next_to_post
  fit = min(ids.size, @statuses.size - start)
  wrapped = ids.size - fit
  @ids[start..start + fit].copy_from(ids[..fit])
  @statuses[start..start + fit].fill(owned_by_scanner)
  if wrapped > 0 {
    @ids[..wrapped].copy_from(ids[fit..])
    @statuses[..wrapped].fill(owned_by_scanner)
  }

  @next_to_post = after(start, ids.size, @statuses.size)
  @in_use += ids.size
  @posted = proof_only(@posted + ids)
}

pub fn Ring.can_fill(self) -> Bool {
  claim result == (@posted.size > 0)

  scanner_owns(@statuses[@next_to_fill])
}

// Shows the scanner the descriptors from its position to where the ring wraps. `write` gives back
// the first few, which it has to own, and returns how many.
pub inline fn Ring.fill(edit self, write: fn([BufferId], edit [Int]) -> Size) {
  require @can_fill()
  spec before = old @filled.size
  claim before < @filled.size <= before + old @posted.size and @filled[..before] == old @filled
  claim every n in before..@filled.size { @filled[n].buffer == (old @posted)[n - before] }
  claim @posted == (old @posted)[@filled.size - before..]

  // The scanner never writes to a descriptor that the driver owns.
  claim @ids == old @ids
  claim every at, status in old @statuses {
    if not scanner_owns(status) { @statuses[at] == status }
  }

  start = @next_to_fill
  count = write(@ids[start..], edit @statuses[start..])
  @filled = proof_only(
    @filled + range_list(start, start + count)
      .map(at => Filled { buffer: @ids[at], bytes_left: @statuses[at] })
  )
  @posted = proof_only(@posted[count..])
  @next_to_fill = after(start, count, @statuses.size)
}

// The bit alone isn't enough, since the driver also owns a descriptor that it has no buffer for.
pub fn Ring.can_collect(self) -> Bool {
  claim result == (@filled.size > 0)

  @in_use > 0 and not scanner_owns(@statuses[@next_to_collect])
}

// The oldest filled descriptors: at most `limit`, and none past the point where the ring wraps.
pub inline fn Ring.filled_run(self, limit: Int) -> Run {
  require @can_collect(), limit > 0
  claim 0 < result.ids.size <= min(limit, @filled.size)
  claim result.bytes_left.size == result.ids.size
  claim every n, buffer in result.ids {
    @filled[n] == Filled { buffer, bytes_left: result.bytes_left[n] }
  }

  start = @next_to_collect
  var end = min(start + min(limit, @in_use), @statuses.size)

  // The scanner fills them in order, so if it has given the last one back, it has given them all.
  if scanner_owns(@statuses[end - 1]) {
    end = start + (@statuses[start..end].find_where(scanner_owns) else never)
  }

  Run { ids: @ids[start..end], bytes_left: @statuses[start..end] }
}

// The driver takes the first `count` descriptors of `filled_run`.
pub fn Ring.collect(edit self, count: Size) {
  require 0 < count <= @in_use, not scanner_owns(@statuses[@next_to_collect + count - 1])
  claim @filled == old @filled[count..] and @posted == old @posted
  claim @ids == old @ids and @statuses == old @statuses

  @next_to_collect = after(@next_to_collect, count, @statuses.size)
  @in_use -= count
  @filled = proof_only(@filled[count..])
  @collected = proof_only(Total { value: @collected.value + count })
}

fn after(position: Size, steps: Size, size: Size) -> Size {
  if position + steps < size { position + steps } else { position + steps - size }
}

// Where the descriptor is that comes `n` after the next one to be collected.
spec fn Ring.slot(self, n: Int) -> Int {
  at = @next_to_collect + n
  if at < @statuses.size { at } else { at - @statuses.size }
}

// The inverse of `slot`.
spec fn Ring.place(self, at: Int) -> Int {
  if at >= @next_to_collect {
    at - @next_to_collect
  } else {
    at + @statuses.size - @next_to_collect
  }
}
