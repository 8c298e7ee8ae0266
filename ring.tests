test "a descriptor goes to the scanner and comes back" {
  var ring = Ring.new(1)
  expect ring.can_post() and not ring.can_fill() and not ring.can_collect()

  ring.post(7)
  expect not ring.can_post() and not ring.can_collect() and ring.buffer_to_fill() == 7

  ring.mark_filled(100, true)
  expect not ring.can_post() and not ring.can_fill()
  expect ring.collect()
    == Descriptor { buffer: 7, length: 100, ends_line: true, scanner_owns: false }
  expect ring.can_post() and not ring.can_fill() and not ring.can_collect()
}

type Step = post(u32) | fill(u16, Bool) | collect
type SmallSize = Int where 1 <= it <= 5

test "the ring behaves like two queues, however the sides take turns" (
  size: SmallSize,
  steps: List<Step>,
) {
  var ring = Ring.new(size), posted = Deque<u32>(), filled = Deque<Descriptor>()
  for step in steps {
    match step {
      :post(buffer) => if ring.can_post() {
        ring.post(buffer)
        posted.push_back(buffer)
      }
      :fill(length, ends_line) => if posted.pop_front() is some(buffer) {
        expect ring.buffer_to_fill() == buffer
        ring.mark_filled(length, ends_line)
        filled.push_back(Descriptor { buffer, length, ends_line, scanner_owns: false })
      }
      :collect => if filled.pop_front() is some(descriptor) { expect ring.collect() == descriptor }
    }

    expect ring.can_post() == (posted.size + filled.size < size)
    expect ring.can_fill() == (posted.size > 0) and ring.can_collect() == (filled.size > 0)
  }
}
