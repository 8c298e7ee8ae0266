// The ring of descriptors that the driver and the scanner share.
//
// The driver posts empty buffers, the scanner fills them and the driver collects them, all in the
// same order. Each side moves only its own positions, and learns of the other's progress only from
// a descriptor's ownership bit.

import ./buffers { BufferId }

pub type RingSize = Int where 1 <= it < 1 << 32

// A descriptor is a buffer's id and a status word, whose sign is the ownership bit. The scanner
// gives it back by writing how many bytes there are from the buffer's start to the line's end. So a
// line that's longer than a buffer takes several descriptors in a row, and the first has its size.
const owned_by_scanner = -1

fn scanner_owns(status: Int) -> Bool { status < 0 }

// A descriptor that the scanner has given back.
pub data Filled { buffer: BufferId, bytes_left: Int }

pub type Ring {
  // Each field of the descriptors has its own list, so that a run of them can be copied at once.
  buffers: List<BufferId>,
  statuses: List<Int>,

  // The driver's side. A descriptor is in use from when it's posted until it's collected.
  next_to_post: Size = 0,
  next_to_collect: Size = 0,
  in_use: Size = 0,

  // The scanner's side.
  next_to_fill: Size = 0,

  // For the proofs, the ring is two queues, each with its oldest item first: the descriptors that
  // the scanner has given back, and behind them the buffers that it has yet to fill.
  pub readonly filled: ProofOnly<List<Filled>> = proof_only([]),
  pub readonly posted: ProofOnly<List<BufferId>> = proof_only([]),
}
  claim @next_to_collect < @statuses.size and @buffers.size == @statuses.size
  claim @in_use == @filled.size + @posted.size and @in_use <= @statuses.size
  claim @next_to_fill == @slot(@filled.size) and @next_to_post == @slot(@in_use)
  claim every at, status in @statuses {
    scanner_owns(status) == (@filled.size <= @place(at) < @in_use)
  }
  claim every n, filled in @filled {
    @buffers.get(@slot(n)) == filled.buffer and @statuses.get(@slot(n)) == filled.bytes_left
  }
  claim every n, buffer in @posted { @buffers.get(@slot(@filled.size + n)) == buffer }

pub fn Ring.new(size: RingSize) -> Ring {
  claim result.filled.size == 0 and result.posted.size == 0

  Ring { buffers: List.filled(size, u32(0)), statuses: List.filled(size, 0) }
}

pub fn Ring.can_post(self) -> Bool {
  claim result == (@filled.size + @posted.size < @statuses.size)

  @in_use < @statuses.size
}

// The driver gives the scanner an empty buffer.
pub fn Ring.post(edit self, buffer: BufferId) {
  require @can_post()
  claim @posted == old @posted + [buffer] and @filled == old @filled

  // The driver never writes over a descriptor that the scanner owns.
  claim every at, status in old @statuses {
    if scanner_owns(status) {
      @statuses[at] == status and @buffers[at] == (old @buffers)[at]
    }
  }

  @buffers[@next_to_post] = buffer
  @statuses[@next_to_post] = owned_by_scanner
  @next_to_post = after(@next_to_post, @statuses.size)
  @in_use += 1
  @posted = proof_only(@posted + [buffer])
}

pub fn Ring.can_fill(self) -> Bool {
  claim result == (@posted.size > 0)

  scanner_owns(@statuses[@next_to_fill])
}

pub fn Ring.buffer_to_fill(self) -> BufferId {
  require @can_fill()
  claim result == @posted[0]

  @buffers[@next_to_fill]
}

// The scanner has written `buffer_to_fill`, and gives the descriptor back.
pub fn Ring.mark_filled(edit self, bytes_left: Size) {
  require @can_fill()
  claim @filled == old @filled + [Filled { buffer: old @posted[0], bytes_left }]
  claim @posted == old @posted[1..]

  // The scanner never writes to a descriptor that the driver owns.
  claim @buffers == old @buffers
  claim every at, status in old @statuses {
    if not scanner_owns(status) { @statuses[at] == status }
  }

  @statuses[@next_to_fill] = bytes_left
  @filled = proof_only(@filled + [Filled { buffer: @posted[0], bytes_left }])
  @posted = proof_only(@posted[1..])
  @next_to_fill = after(@next_to_fill, @statuses.size)
}

// The bit alone isn't enough, since the driver also owns a descriptor that it has no buffer for.
pub fn Ring.can_collect(self) -> Bool {
  claim result == (@filled.size > 0)

  @in_use > 0 and not scanner_owns(@statuses[@next_to_collect])
}

// The driver takes the oldest filled buffer.
pub fn Ring.collect(edit self) -> Filled {
  require @can_collect()
  claim result == old @filled[0] and not scanner_owns(result.bytes_left)
  claim @filled == old @filled[1..] and @posted == old @posted
  claim @buffers == old @buffers and @statuses == old @statuses

  descriptor = Filled {
    buffer: @buffers[@next_to_collect],
    bytes_left: @statuses[@next_to_collect],
  }

  @next_to_collect = after(@next_to_collect, @statuses.size)
  @in_use -= 1
  @filled = proof_only(@filled[1..])
  descriptor
}

fn after(position: Size, size: Size) -> Size {
  if position + 1 < size { position + 1 } else { 0 }
}

// Where the descriptor is that comes `n` after the next one to be collected.
spec fn Ring.slot(self, n: Int) -> Int {
  at = @next_to_collect + n
  if at < @statuses.size { at } else { at - @statuses.size }
}

// The inverse of `slot`.
spec fn Ring.place(self, at: Int) -> Int {
  if at >= @next_to_collect {
    at - @next_to_collect
  } else {
    at + @statuses.size - @next_to_collect
  }
}
