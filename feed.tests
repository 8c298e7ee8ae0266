import ./helpers { panics, recording_of_texts }

test "a recorded scan is unmarked unless it's marked" {
  var feed = recording_of_texts([(0, "oak"), (0, "elm"), (0, "ash")], marked: [1])
  var marks = List<Bool>()
  while feed.advance() is not none { marks.push(feed.is_marked_last()) }
  expect marks == [false, true, false]
}

test "a line that a recording doesn't have can't be marked" {
  number = each(-1, 1)
  expect panics(() => { _ = recording_of_texts([(0, "oak")], marked: [number]) })
}
