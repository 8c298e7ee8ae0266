// Holding the conveyor, and counting how often and for how long.
//
// A hold comes about in two ways. If the scanner still has no buffer once it has caught up with the
// clock, `hold_until` starts one, or makes it longer. And the driver posts a run of buffers in one
// step, so the scanner may find that one of those came later than it was needed. `Pace` counts that
// hold, which is already over.

part of scanner

// The conveyor stands still, so every later line is put off by just as long.
fn Scanner.hold_until(edit self, now: Nanos) {
  if @conveyor is :running { @holds += 1 }
  @conveyor = :held
  @held_time += now - @due
  @due = now
}

// It's before the clock starts, so no line has had to wait for a buffer that was posted then. That
// spares the hot loop the test that an optional time would need.
const long_ago = -1

// When the scanner got each buffer that it has yet to fill.
pub data Posting { first_at: Int = long_ago, interval: Nanos = 0 }

// The scanner's times and counts during one `write_run`, which keeps them in registers. They're
// Ints, since a Size or a Nanos is tested whenever it's stored.
type Pace {
  due: Int,        // When the next buffer lands, if it has been posted by then.
  posted_at: Int,  // When that buffer was posted.
  holds: Int,
  held_time: Int,
}

inline fn Scanner.start_run(edit self, posting: Posting) -> Pace {
  // A hold that's under way was counted as it began, and `wait_for_buffer` may count it as it ends.
  is_counted_again = @conveyor is :held and @due <= posting.first_at
  @conveyor = :running
  Pace {
    due: @due,
    posted_at: posting.first_at,
    holds: @holds - Int(is_counted_again),
    held_time: @held_time,
  }
}

// Holds the conveyor until the next buffer was posted, unless that was before it was needed.
inline fn Pace.wait_for_buffer(edit self, interval: Nanos) {
  @holds += Int(@due <= @posted_at)
  @held_time += max(@due, @posted_at) - @due
  @due = max(@due, @posted_at)
  @posted_at += interval
}

inline fn Scanner.end_run(edit self, pace: Pace, edit posting: Posting) {
  posting.first_at = pace.posted_at
  @due = pace.due
  @holds = pace.holds
  @held_time = pace.held_time
}
