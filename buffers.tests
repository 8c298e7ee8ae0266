import ./helpers { panics }

// Does the scanner's and the driver's parts for one buffer. The line has `more` bytes after it.
fn Buffers.receive(edit self, piece: Str, more: Size = 0) {
  id = @spares.top(1)[0]
  @mark_posted(1)
  @memory.write_last(id, piece)
  @enqueue(Run { ids: [id], bytes_left: [piece.size + more] }, proof_only([]))
}

fn Buffers.texts(self, chain: Chain) -> List<Text> {
  @pieces(chain).map(piece => piece.utf8_lossy())
}

test "a line is lent only once its last buffer has arrived" {
  var buffers = Buffers.new(3, 4)
  buffers.receive("knot", more: 2)
  expect buffers.lend() is none

  buffers.receive("ty")
  buffers.receive("wane", more: 1)
  chain = try buffers.lend()
  expect chain.size == 6 and buffers.texts(chain) == ["knot", "ty"]
  expect buffers.lend() is none
}

test "lines can come back in any order, and one that's still lent is left alone" {
  var buffers = Buffers.new(3, 4)
  buffers.receive("oak")
  buffers.receive("spru", more: 2)
  buffers.receive("ce")
  oak = try buffers.lend()
  spruce = try buffers.lend()
  expect not buffers.has_spare()

  buffers.take_back(spruce)
  buffers.receive("larc", more: 1)
  buffers.receive("h")
  larch = try buffers.lend()
  expect larch.line_number == 2 and buffers.texts(larch) == ["larc", "h"]
  expect buffers.texts(oak) == ["oak"] and not buffers.has_spare()
}

test "lent and queued lines are still found after the log has been packed" {
  var buffers = Buffers.new(5, 4)
  buffers.receive("oak")
  buffers.receive("spru", more: 2)
  buffers.receive("ce")
  buffers.receive("0")
  buffers.take_back(try buffers.lend())
  spruce = try buffers.lend()
  for n in 0..30 {
    buffers.receive("{n + 1}")
    chain = try buffers.lend()
    expect buffers.texts(chain) == ["{n}"] and buffers.texts(spruce) == ["spru", "ce"]
    buffers.take_back(chain)
  }
}

test "a line can't be read or returned once its buffer holds another" {
  var buffers = Buffers.new(1, 4)
  buffers.receive("oak")
  oak = try buffers.lend()
  buffers.take_back(oak)
  buffers.receive("elm")
  _ = buffers.lend()
  expect panics(() => { _ = buffers.texts(oak) })
  expect panics(() => {
    var same = copy buffers
    same.take_back(oak)
  })
}

// `give_back` picks one of the lines that are lent.
type Step = receive(ChainLength) | lend | give_back(u8)
type ChainLength = Int where 1 <= it <= short_chain + 2

// No buffer has a state to check at run time, so this looks for one that's lost or has two owners.
test "each buffer is in just one place, whatever order lines come back in" (steps: List<Step>) {
  var buffers = Buffers.new(16, 1), lent = List<Chain>()

  // The steps repeat, so that the log gets long enough to be packed.
  for _ in 0..8 {
    for step in steps {
      match step {
        :receive(length) => if length <= buffers.spares.count {
          for more in reverse 0..length { buffers.receive("x", more) }
        }
        :lend => if buffers.lend() is some(chain) { lent.push(chain) }
        :give_back(pick) => if lent.size > 0 { buffers.take_back(lent.remove(pick % lent.size)) }
      }

      var ids = copy buffers.spares.top(buffers.spares.count)
      ids.extend(buffers.log.ids[buffers.log.front..buffers.log.back])
      for chain in lent {
        at = buffers.log.find(chain)
        ids.extend(buffers.log.ids[at..at + chain.size])
      }

      expect ids.sorted() == List.filled_by(16, id => u32(id))
    }
  }
}
