import ./blocks { Range }

fn writes_of(ranges: [Range]) -> List<Run<Role>> {
  ranges.map(range => Run { range, value: Role.changed })
}

test "the latest records are repetitive as far back as half of them are repeated" {
  var records = writes_of(List.filled_by(100, block => Range.single(block)))
  expect repetitive_depth(records, 1000) == 0

  // These have 20 repeats, so they make up for as many others.
  cycle = List.filled_by(5, index => Range.single(200 + index))
  for _ in 0..5 { records.append(writes_of(cycle)) }

  expect repetitive_depth(records, 1000) == 40
  expect repetitive_depth(records, 30) == 30 and repetitive_depth(records, 9) == 0
}

test "a change is dropped only if later ones override all of it" {
  changes = writes_of([Range(0, 4), Range(3, 6), Range(0, 2), Range(2, 5), Range(9, 9)])
  expect drop_overridden(changes, 10) == changes[1..4]
}
