import ./helpers { panics }

// Does the scanner's part for one descriptor, and returns its buffer.
fn Ring.fill_one(edit self, bytes_left: Size) -> BufferId {
  var buffer: BufferId = 0
  @fill((ids, edit statuses) => {
    buffer = ids[0]
    statuses[0] = bytes_left
    1
  })

  buffer
}

fn Ring.take_run(edit self, limit: Int) -> List<Filled> {
  run = @filled_run(limit)
  filled =
    List.filled_by(run.ids.size, n => Filled { buffer: run.ids[n], bytes_left: run.bytes_left[n] })

  @collect(filled.size)
  filled
}

test "a descriptor goes to the scanner and comes back" {
  var ring = Ring.new(1)
  expect ring.room() == 1 and not ring.can_fill() and not ring.can_collect()

  ring.post([7])
  expect ring.room() == 0 and not ring.can_collect()

  expect ring.fill_one(100) == 7
  expect ring.room() == 0 and not ring.can_fill()
  expect ring.take_run(9) == [Filled { buffer: 7, bytes_left: 100 }]
  expect ring.room() == 1 and not ring.can_fill() and not ring.can_collect()
}

test "the scanner can't write to a buffer that it has given up" {
  var ring = Ring.new(1)
  ring.post([7])
  _ = ring.fill_one(3)
  expect panics(() => {
    var same = copy ring
    _ = same.fill_one(3)
  })
}

test "the driver can't take a buffer that the scanner owns" {
  var ring = Ring.new(1)
  ring.post([7])
  expect panics(() => {
    var same = copy ring
    same.collect(1)
  })
}

type Step = post(List<u32>) | fill(Size) | collect(SmallSize)
type SmallSize = Int where 1 <= it <= 5

test "the ring behaves like two queues, however the sides take turns" (
  size: SmallSize,
  steps: List<Step>,
) {
  var ring = Ring.new(size), posted = Deque<u32>(), filled = Deque<Filled>()
  for step in steps {
    match step {
      :post(ids) => {
        fitting = ids.first_items(ring.room())
        ring.post(fitting)
        for buffer in fitting { posted.push_back(buffer) }
      }
      :fill(bytes_left) => if posted.pop_front() is some(buffer) {
        expect ring.fill_one(bytes_left) == buffer
        filled.push_back(Filled { buffer, bytes_left })
      }
      :collect(limit) => if filled.size > 0 {
        run = ring.take_run(limit)
        expect 0 < run.size <= limit
        for descriptor in run { expect filled.pop_front() == descriptor }
      }
    }

    expect ring.room() == size - posted.size - filled.size
    expect ring.can_fill() == (posted.size > 0) and ring.can_collect() == (filled.size > 0)
  }
}
