import ./blocks { Range }

// Returns a record for each of these blocks.
fn one_each(start: Size, end: Size) -> List<Run<Role>> {
  List.filled_by(end - start, i => Run { range: Range.single(start + i), value: Role.changed })
}

test "the latest records are repetitive as far back as half of them are repeated" {
  var records = one_each(0, 100)
  expect repetitive_depth(records, 1000) == 0

  // These have 20 repeats, so they make up for as many others.
  for _ in 0..5 { records.append(one_each(200, 205)) }

  expect repetitive_depth(records, 1000) == 40
  expect repetitive_depth(records, 30) == 30 and repetitive_depth(records, 9) == 0
}

test "a change is dropped only if later ones override all of it" {
  changes = [Range(0, 4), Range(3, 6), Range(0, 2), Range(2, 5), Range(9, 9)].map(range => Run {
    range,
    value: Role.changed,
  })

  expect drop_overridden(changes, 10) == changes[1..4]
}
