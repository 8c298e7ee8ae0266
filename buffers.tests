import ./helpers { panics }

// Does the scanner's and the driver's parts for one buffer.
fn Buffers.receive(edit self, piece: Str, ends_line: Bool) {
  id = @post()
  @fill(id, piece)
  @enqueue(id, u16(piece.size), ends_line)
}

fn Buffers.texts(self, chain: Chain) -> List<Text> {
  @pieces(chain).map(piece => piece.utf8_lossy())
}

test "a line is lent only once its last buffer has arrived" {
  var buffers = Buffers.new(3, 4)
  buffers.receive("knot", false)
  expect buffers.lend() is none

  buffers.receive("ty", true)
  buffers.receive("wane", false)
  chain = try buffers.lend()
  expect chain.size == 6 and buffers.texts(chain) == ["knot", "ty"]
  expect buffers.lend() is none
}

test "lines can come back in any order, and one that's still lent is left alone" {
  var buffers = Buffers.new(3, 4)
  buffers.receive("oak", true)
  buffers.receive("spru", false)
  buffers.receive("ce", true)
  oak = try buffers.lend()
  spruce = try buffers.lend()
  expect not buffers.has_spare()

  buffers.take_back(spruce)
  buffers.receive("larc", false)
  buffers.receive("h", true)
  larch = try buffers.lend()
  expect larch.line_number == 2 and buffers.texts(larch) == ["larc", "h"]
  expect buffers.texts(oak) == ["oak"] and not buffers.has_spare()
}

test "the scanner can't write to a buffer that it has given up" {
  var buffers = Buffers.new(1, 4)
  id = buffers.post()
  buffers.fill(id, "oak")
  expect panics(() => {
    var same = copy buffers
    same.fill(id, "elm")
  })
}

test "the driver can't take a buffer that the scanner owns" {
  var buffers = Buffers.new(1, 4)
  id = buffers.post()
  expect panics(() => {
    var same = copy buffers
    same.enqueue(id, 0, true)
  })
}

test "a line can't be read or returned once its buffer holds another" {
  var buffers = Buffers.new(1, 4)
  buffers.receive("oak", true)
  oak = try buffers.lend()
  buffers.take_back(oak)
  buffers.receive("elm", true)
  _ = buffers.lend()
  expect panics(() => { _ = buffers.texts(oak) })
  expect panics(() => {
    var same = copy buffers
    same.take_back(oak)
  })
}
