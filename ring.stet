// The ring of descriptors that the driver and the scanner share.
//
// The driver posts empty buffers, the scanner fills them and the driver collects them, all in the
// same order. Each side moves only its own positions, and learns of the other's progress only from
// a descriptor's ownership bit.

import ./buffers { BufferId }

pub type RingSize = Int where 1 <= it < 1 << 32

// Eight bytes. A line that's longer than a buffer takes several descriptors in a row.
pub data Descriptor { buffer: BufferId, length: u16, ends_line: Bool, scanner_owns: Bool }

pub type Ring {
  descriptors: List<Descriptor>,

  // The driver's side. A descriptor is in use from when it's posted until it's collected.
  next_to_post: Size = 0,
  next_to_collect: Size = 0,
  in_use: Size = 0,

  // The scanner's side.
  next_to_fill: Size = 0,

  // For the proofs, the ring is two queues, each with its oldest item first: the descriptors that
  // the scanner has given back, and behind them the buffers that it has yet to fill.
  pub readonly filled: ProofOnly<List<Descriptor>> = proof_only([]),
  pub readonly posted: ProofOnly<List<BufferId>> = proof_only([]),
}
  claim @next_to_collect < @descriptors.size
  claim @in_use == @filled.size + @posted.size and @in_use <= @descriptors.size
  claim @next_to_fill == @slot(@filled.size) and @next_to_post == @slot(@in_use)
  claim every at, descriptor in @descriptors {
    descriptor.scanner_owns == (@filled.size <= @place(at) < @in_use)
  }
  claim every n, descriptor in @filled { @descriptors.get(@slot(n)) == descriptor }
  claim every n, buffer in @posted { @descriptors.get(@slot(@filled.size + n))?.buffer == buffer }

pub fn Ring.new(size: RingSize) -> Ring {
  claim result.filled.size == 0 and result.posted.size == 0

  vacant = Descriptor { buffer: 0, length: 0, ends_line: false, scanner_owns: false }
  Ring { descriptors: List.filled(size, vacant) }
}

pub fn Ring.can_post(self) -> Bool {
  claim result == (@filled.size + @posted.size < @descriptors.size)

  @in_use < @descriptors.size
}

// The driver gives the scanner an empty buffer.
pub fn Ring.post(edit self, buffer: BufferId) {
  require @can_post()
  claim @posted == old @posted + [buffer] and @filled == old @filled

  // The driver never writes over a descriptor that the scanner owns.
  claim every at, descriptor in old @descriptors {
    if descriptor.scanner_owns { @descriptors[at] == descriptor }
  }

  @descriptors[@next_to_post] = Descriptor {
    buffer,
    length: 0,
    ends_line: false,
    scanner_owns: true,
  }

  @next_to_post = after(@next_to_post, @descriptors.size)
  @in_use += 1
  @posted = proof_only(@posted + [buffer])
}

pub fn Ring.can_fill(self) -> Bool {
  claim result == (@posted.size > 0)

  @descriptors[@next_to_fill].scanner_owns
}

pub fn Ring.buffer_to_fill(self) -> BufferId {
  require @can_fill()
  claim result == @posted[0]

  @descriptors[@next_to_fill].buffer
}

// The scanner says what it wrote in `buffer_to_fill`, and gives the descriptor back.
pub fn Ring.mark_filled(edit self, length: u16, ends_line: Bool) {
  require @can_fill()
  spec done = Descriptor { buffer: old @posted[0], length, ends_line, scanner_owns: false }
  claim @filled == old @filled + [done] and @posted == old @posted[1..]

  // The scanner never writes to a descriptor that the driver owns.
  claim every at, descriptor in old @descriptors {
    if not descriptor.scanner_owns { @descriptors[at] == descriptor }
  }

  edit descriptor = @descriptors[@next_to_fill]
  descriptor.length = length
  descriptor.ends_line = ends_line
  descriptor.scanner_owns = false
  @filled = proof_only(@filled + [descriptor])
  @posted = proof_only(@posted[1..])
  @next_to_fill = after(@next_to_fill, @descriptors.size)
}

// The bit alone isn't enough, since the driver also owns a descriptor that it has no buffer for.
pub fn Ring.can_collect(self) -> Bool {
  claim result == (@filled.size > 0)

  @in_use > 0 and not @descriptors[@next_to_collect].scanner_owns
}

// The driver takes the oldest filled buffer.
pub fn Ring.collect(edit self) -> Descriptor {
  require @can_collect()
  claim result == old @filled[0] and not result.scanner_owns
  claim @filled == old @filled[1..] and @posted == old @posted
  claim @descriptors == old @descriptors

  descriptor = @descriptors[@next_to_collect]
  @next_to_collect = after(@next_to_collect, @descriptors.size)
  @in_use -= 1
  @filled = proof_only(@filled[1..])
  descriptor
}

fn after(position: Size, size: Size) -> Size {
  if position + 1 < size { position + 1 } else { 0 }
}

// Where the descriptor is that comes `n` after the next one to be collected.
spec fn Ring.slot(self, n: Int) -> Int {
  at = @next_to_collect + n
  if at < @descriptors.size { at } else { at - @descriptors.size }
}

// The inverse of `slot`.
spec fn Ring.place(self, at: Int) -> Int {
  if at >= @next_to_collect {
    at - @next_to_collect
  } else {
    at + @descriptors.size - @next_to_collect
  }
}
