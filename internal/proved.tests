// The proof is about calls that return, so this shows that a call which takes each step does.
test "an update whose copies are chased across the free space is undone" {
  steps: List<Step> = [
    :add_page(-1),
    :write([Range(0, 2)], -2),
    :write([Range(5, 7)], -3),
    :release_page(7),
    :write([Range(0, 8)], -4),
    :write([Range(2, 3)], -5),
  ]

  expect update_and_roll_back([10, 11, 12, 0, 0, 0, 0, 0], [Range(3, 8)], steps)
    == [10, 11, 12, 10, 11, -3, -3, 12]
}

test "an update whose copies go in the blocks that it gave back is undone" {
  steps: List<Step> = [
    :write([Range(1, 2)], -1),
    :write([Range(3, 5)], -2),
    :discard([Range(0, 6)]),
    :write([Range(2, 3)], -3),
  ]

  expect update_and_roll_back([10, 11, 12, 0, 0, 0], [Range(3, 6)], steps)
    == [10, 11, 12, -2, 12, 11]
}

test "an update that skips blocks is undone" {
  steps: List<Step> = [:write([Range(0, 1), Range(2, 3), Range(5, 6)], -1)]
  expect update_and_roll_back([10, 11, 12, 0, 0, 0], [Range(3, 6)], steps)
    == [10, 11, 12, 12, 10, -1]
}
