// Lending whole planks to the caller, reading their lines and taking them back. bundles.stet keeps
// track of where each of a plank's lines is.

part of scanring

// The lines of one plank, but for any that were taken singly, still in their buffers. It has a
// line's rules, and goes back by `release_plank`.
pub unique type Plank { lender: Int, bundle: Bundle } must finish
  claim @bundle.first.line_number >= 0 and @bundle.line_count > 0

pub fn Plank.number(self) -> Int { @bundle.label.plank_number }

// The place of its first line, which is 0 unless some were taken singly.
pub fn Plank.first_place(self) -> Int { @bundle.label.place }

pub fn Plank.line_count(self) -> Int { @bundle.line_count }

// How many bytes its lines have in all.
pub fn Plank.size(self) -> Int { @bundle.size }

// Whether the feed broke off, or a line that's too long stopped the scanner, before its last line.
pub fn Plank.is_cut_short(self) -> Bool { @bundle.is_cut_short }

// All that a `Line` tells, for one that's part of a plank.
pub data LineInfo {
  number: Int,
  size: Int,
  plank_number: Int,
  place: Int,
  offset: Nanos,
  is_last: Bool,
}

// Returns the oldest plank, once `poll` has completed all of its lines.
pub fn Driver.next_plank(edit self) -> Plank? {
  claim terminates
  claim @now() == old @now()

  // No line is skipped or repeated, and no plank that's ready is kept back.
  spec start = (old self).delivered()
  claim (result is not none) == (old @machine).is_plank_ready()
  claim @delivered() == start + if result is some(plank) { plank.line_count() } else { 0 }

  // A plank has just its own lines, and all of them that are left.
  claim if result is some(plank) {
    plank.line_number(plank.first_place()) == start
      and plank.bundle.is_one_plank(@labels())
      and plank.size() == @scanned()[start..@delivered()].sum(line => line.size)
  }

  claim if result is some(plank) and plank.is_cut_short() {
    if @has_feed_broken_off() {
      @delivered() == @scanned().size
    } else {
      @scanned()[@delivered()].size > @buffer_count() * @buffer_size()
    }
  }

  claim @lent_buffers()
    == (old self).lent_buffers() + @machine.buffers_for_lines(@scanned()[start..@delivered()])

  proof @machine.keeps_labels()
  Plank { lender: @id, bundle: try @bundles.lend(edit @machine) }
}

// Tells of the plank's line at this place. Here and below, a place that it doesn't have is a panic.
pub fn Driver.line_at(self, plank: Plank, place: Int) -> LineInfo {
  spec end = plank.first_place() + plank.line_count()
  claim plank.first_place() <= place < end
  claim result.number == plank.line_number(place) and result.size == @scanned()[result.number].size
  claim result.plank_number == plank.number() and result.place == place
  claim result.is_last == (place == end - 1 and not plank.is_cut_short())

  (chain, label) = @find(plank, place)
  proof @machine.holds_line(chain)
  LineInfo {
    number: chain.line_number,
    size: chain.size,
    plank_number: label.plank_number,
    place: label.place,
    offset: label.offset,
    is_last: label.is_last,
  }
}

// Like `pieces`, for the plank's line at this place.
pub fn Driver.pieces_at(self, plank: Plank, place: Int) -> Pieces {
  from self

  claim 0 <= place - plank.first_place() < plank.line_count()
  claim result.unread() == @scanned()[plank.line_number(place)]

  (chain, _) = @find(plank, place)
  @machine.pieces(chain)
}

// Like `copy_line`, for the plank's line at this place.
pub fn Driver.copy_line_at(self, plank: Plank, place: Int, edit out: [u8]) {
  require @line_at(plank, place).size <= out.size
  spec bytes = @scanned()[plank.line_number(place)]
  claim out[..bytes.size] == bytes and out[bytes.size..] == (old out)[bytes.size..]

  join(@pieces_at(plank, place), edit out)
}

// Returns all of a plank's buffers, and then refills the ring just once.
pub fn Driver.release_plank(edit self, take plank: Plank) {
  claim terminates
  claim @now() - old @now() <= release_limit(@ring_size(), @machine.timing)
  claim @lent_buffers() == (old self).lent_buffers() - @machine.buffers_for_lines(@lines_of(plank))
  claim if (old self).ring_room() > 0 { @posted_buffers() > 0 }

  Plank { lender, bundle } = take plank
  @check_lender(lender)
  @bundles.take_back(edit @machine, bundle)
  @machine.refill()
}

inline fn Driver.find(self, plank: Plank, place: Int) -> (Chain, Label) {
  @check_lender(plank.lender)
  if place < plank.first_place() or place - plank.first_place() >= plank.line_count() {
    panic("the plank has no line at that place")
  }

  @bundles.find(@machine, plank.bundle, place - plank.first_place())
}
