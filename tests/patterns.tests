// A caller may take these records apart by naming every field, so a new field would break its
// program.

import scanring { Scan, Settings }

test "a program that takes its settings apart still builds" {
  Settings { ring_size, buffer_count, buffer_size, budget, timing } = Settings {}
  expect Settings { ring_size, buffer_count, buffer_size, budget, timing } == Settings {}
}

test "a caller can take a Scan apart by just its gap and its bytes" {
  Scan { gap, bytes } = Scan { gap: 5, bytes: [7] }
  expect gap == 5 and bytes == [7]
}
