import ./helpers { panics }

test "a descriptor goes to the scanner and comes back" {
  var ring = Ring.new(1)
  expect ring.can_post() and not ring.can_fill() and not ring.can_collect()

  ring.post(7)
  expect not ring.can_post() and not ring.can_collect() and ring.buffer_to_fill() == 7

  ring.mark_filled(100)
  expect not ring.can_post() and not ring.can_fill()
  expect ring.collect() == Filled { buffer: 7, bytes_left: 100 }
  expect ring.can_post() and not ring.can_fill() and not ring.can_collect()
}

test "the scanner can't write to a buffer that it has given up" {
  var ring = Ring.new(1)
  ring.post(7)
  ring.mark_filled(3)
  expect panics(() => { _ = ring.buffer_to_fill() })
}

test "the driver can't take a buffer that the scanner owns" {
  var ring = Ring.new(1)
  ring.post(7)
  expect panics(() => {
    var same = copy ring
    _ = same.collect()
  })
}

type Step = post(u32) | fill(Size) | collect
type SmallSize = Int where 1 <= it <= 5

test "the ring behaves like two queues, however the sides take turns" (
  size: SmallSize,
  steps: List<Step>,
) {
  var ring = Ring.new(size), posted = Deque<u32>(), filled = Deque<Filled>()
  for step in steps {
    match step {
      :post(buffer) => if ring.can_post() {
        ring.post(buffer)
        posted.push_back(buffer)
      }
      :fill(bytes_left) => if posted.pop_front() is some(buffer) {
        expect ring.buffer_to_fill() == buffer
        ring.mark_filled(bytes_left)
        filled.push_back(Filled { buffer, bytes_left })
      }
      :collect => if filled.pop_front() is some(descriptor) { expect ring.collect() == descriptor }
    }

    expect ring.can_post() == (posted.size + filled.size < size)
    expect ring.can_fill() == (posted.size > 0) and ring.can_collect() == (filled.size > 0)
  }
}
