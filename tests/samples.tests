// Feeds and settings that several tests use.

import scanring { Recording, Settings }
import ../helpers { recording_of_sizes }

pub const four_buffers = Settings { buffer_count: 4, buffer_size: 10 }

// A plank of three lines, and then one of two that only the feed's end closes.
pub fn five_lines() -> Recording {
  recording_of_sizes([(1_000, 3), (10, 0), (20, 600), (5_000, 512), (30, 513)], marked: [2])
}
