// What a caller with nothing to do asks: whether there's work, when there will be, and why there
// won't be any more.

part of scanring

// Waiting would never end, since the next line needs buffers that the caller has. Release a line,
// and carry on. Nothing has been lost.
pub data OutOfBuffers {}

OutOfBuffers is Shown {
  fn text(self) -> LogLine {
    "the scanner has no buffers left, so a line has to be released"
  }
}

// Waiting would never end, since what's left of the oldest plank needs more than all the buffers.
// Take its lines singly until the rest fits. Nothing has been lost.
pub data PlankTooLong { plank_number: Int }

PlankTooLong is Shown {
  fn text(self) -> LogLine {
    "plank {@plank_number} needs more than buffer_count buffers, so take some of its lines singly"
  }
}

// Whether `poll` or `next_line` has anything to do. A caller that takes only planks would spin on
// this or on `wait`, and loops on `wait_for_plank`.
pub fn Driver.has_work(self) -> Bool {
  // A caller that's told to rest has had every line that has landed, but for fewer than it asked to
  // gather. A plank's last line is never among those.
  claim result
    or @delivered() == @landed()
    or (@is_gathering() and @landed() - @delivered() < @lines_to_gather())
  claim result or not has_last(@labels(), @delivered(), @landed())

  // Lines that are being gathered aren't work.
  claim if @is_gathering() { result == (@delivered() < @completed()) }

  @needs_poll() or @machine.has_line()
}

// If the ring has no buffers, there's nothing to poll for until a line is released.
inline fn Driver.needs_poll(self) -> Bool {
  (@is_polling and @machine.in_ring() > 0) or @machine.interrupt() is :raised
}

// For a caller with nothing else to do. Runs the clock on until the driver has work, and returns
// true. It returns false once the feed has ended or broken off, and the caller has had every line.
pub fn Driver.wait(edit self) -> Bool fails OutOfBuffers | LineTooLong {
  claim terminates

  // It never sleeps, gives up or says that all is done while something waits for the caller.
  claim if (old self).has_buffers_due() or (old @machine).has_line() {
    succeeds and result and @now() == old @now()
  }

  // Lines that are being gathered always get their interrupt.
  claim if (old self).is_gathering() { succeeds and result }

  // It never wakes the caller for nothing, or says that all is done while the feed has more.
  claim if succeeds {
    if result { @has_work() } else { @machine.is_out_of_lines() }
  }

  // When it says that there's no more, every line has arrived, up to one that's really too long.
  claim if succeeds and not result { @delivered() == @scanned().size }
  claim if fails LineTooLong(line) {
    line.line_number == @delivered()
      and line.size == @scanned()[@delivered()].size > @buffer_count() * @buffer_size()
  }

  claim if fails OutOfBuffers { @posted_buffers() == 0 and not @has_spare_buffer() }

  // It blames the caller only if the next line really doesn't fit beside the ones that it has.
  claim if fails OutOfBuffers {
    @lent_buffers() > 0
      and @lent_buffers() + @buffers_for(@scanned()[@delivered()].size) > @buffer_count()
  }

  @has_work() or @sleep()
}

// Like `wait`, but the complete lines of an unfinished plank aren't work, so the clock runs on.
pub fn Driver.wait_for_plank(edit self) -> Bool fails OutOfBuffers | PlankTooLong | LineTooLong {
  claim terminates

  // It never sleeps or gives up while a plank is ready, or a buffer waits in the ring.
  claim if (old @machine).is_plank_ready() or (old self).has_buffers_due() {
    succeeds and result and @now() == old @now()
  }

  claim if (old self).is_gathering() { succeeds and result }

  // It wakes the caller only for a plank or a `poll` that gets somewhere, so a loop can't spin.
  claim if succeeds and result { @machine.is_plank_ready() or @needs_poll() }
  claim if succeeds and result and not identical(self, old self) { @has_buffers_due() }

  // When it says that there's no more, every line has arrived, up to one that's really too long.
  claim if succeeds and not result {
    @machine.is_out_of_lines() and @delivered() == @scanned().size
  }

  claim if fails LineTooLong(line) {
    line.line_number == @delivered()
      and line.size == @scanned()[@delivered()].size > @buffer_count() * @buffer_size()
  }

  // It lacks buffers only if the oldest plank really doesn't fit beside what the caller has.
  claim if fails OutOfBuffers(_) { @plank_overflows() and @lent_buffers() > 0 }
  claim if fails PlankTooLong(plank) {
    @plank_overflows()
      and @lent_buffers() == 0
      and plank.plank_number == @labels()[@delivered()].plank_number
  }

  proof @machine.keeps_labels()
  if @needs_poll() or @machine.has_plank() { return true }

  @sleep() catch OutOfBuffers(failure) {
    proof {
      @machine.lacks_buffers_for_rest()
      if not @machine.has_line() { @machine.lacks_only_lent_buffers() }
    }

    if @machine.has_lent_any() { fail failure }
    fail PlankTooLong { plank_number: @machine.oldest_label().plank_number }
  }
}

// Runs the clock on until the interrupt is raised, or returns false if the feed has no more.
inline fn Driver.sleep(edit self) -> Bool {
  proved require not @needs_poll()

  if @machine.conveyor() is :jammed(line) { fail line }
  if @machine.is_out_of_lines() { return false }
  if not @machine.can_fill() {
    proof if not @machine.has_line() { @machine.lacks_only_lent_buffers() }
    fail OutOfBuffers {}
  }

  while @machine.interrupt() is :enabled {
    spec unfilled = @posted_buffers()

    decreases unfilled
    invariant if @machine.interrupt() is :enabled { @has_more_to_scan() }

    @machine.pass_until_due()
  }

  true
}

// Tells a break from a normal finish, once a wait has returned false. It's true from the moment
// that the line before the break lands, so before that wait there may be lines to take.
pub fn Driver.has_feed_broken_off(self) -> Bool {
  // No line is still on its way, and none is left to wait for an interrupt that won't come.
  claim if result { @landed() == @scanned().size and not @is_gathering() }

  @machine.conveyor() is :broken_off
}
