fn half_free() -> Ledger { Ledger.with_free(100, [Range(50, 100)]) }

test "only the first overwrite of a used block is saved" {
  var ledger = half_free()
  expect ledger.vacate([Range(10, 14)]).transfers == [Transfer { from: Range(10, 14), to: 96 }]
  expect ledger.is_changed(Range(11, 14)) and not ledger.is_changed(Range(11, 15))
  expect ledger.vacate([Range(11, 15)]).transfers.map(transfer => transfer.from) == [Range(14, 15)]
}

test "a block that was free isn't saved" {
  var ledger = half_free()
  expect ledger.demand([Range(50, 60)]) == Demand { blocks: 0, room: 40 }
  expect ledger.vacate([Range(50, 60)]).transfers.is_empty()
}

test "a saved block moves when its hiding place is written, and still goes back home" {
  var ledger = half_free()
  _ = ledger.vacate([Range(10, 11)])
  expect ledger.vacate([Range(90, 100)]).transfers == [Transfer { from: Range(99, 100), to: 89 }]
  expect ledger.rollback_transfers() == [Transfer { from: Range(89, 90), to: 10 }]
}

test "neighboring hiding places move together, wherever their blocks came from" {
  var ledger = half_free()
  for block in [30, 10, 40, 20] { _ = ledger.vacate([Range.single(block)]) }
  expect ledger.vacate([Range(96, 100)]).transfers == [Transfer { from: Range(96, 100), to: 92 }]
}

test "ranges that are vacated together hide nothing in each other, and leave their gaps alone" {
  var ledger = half_free()
  ranges = [Range(10, 12), Range(20, 21), Range(95, 100)]
  expect ledger.demand(ranges) == Demand { blocks: 3, room: 45 }
  expect ledger.vacate(ranges).transfers
    == [Transfer { from: Range(10, 12), to: 93 }, Transfer { from: Range(20, 21), to: 91 }]
  expect ledger.roles.run_from(12) == Run { range: Range(12, 20), value: Role.original }
}

test "a rollback writes in the disk's order" {
  var ledger = half_free()
  for block in [30, 10, 40, 20] { _ = ledger.vacate([Range.single(block)]) }
  expect ledger.rollback_transfers().map(transfer => transfer.to) == [10, 20, 30, 40]
}

test "metadata that's in the way is reported" {
  var ledger = half_free()
  expect ledger.allocate_metadata() == 99
  expect ledger.demand([Range(98, 100)]) == Demand { blocks: 1, room: 48 }
  expect ledger.vacate([Range(98, 100)]).displaced == [99]
}

test "a long file that's overwritten a block at a time takes a few runs" {
  var ledger = Ledger.with_free(10_000, [Range(4096, 10_000)])
  for block in 0..4096 { _ = ledger.vacate([Range.single(block)]) }
  expect ledger.roles.run_count() == 15
}

fn given_back(edit ledger: Ledger, ranges: [Range]) -> List<Range> {
  ledger.give_back(ranges).map(change => change.range)
}

test "only written blocks that were free are given back, even by a ledger that was replayed" {
  var ledger = half_free()
  _ = ledger.vacate([Range(45, 55)])   // These are one run, of which the first half was in use.
  _ = ledger.vacate([Range(98, 100)])  // These held copies.
  if each(true, false) {
    ledger = Ledger.replay(100, ledger.snapshot(), []) else panic("sound")
  }

  expect given_back(edit ledger, [Range(52, 100), Range(7, 7), Range(0, 54)])
    == [Range(52, 55), Range(98, 100), Range(50, 52)]
  expect ledger.spare_count == 45 and ledger.saved_count == 5
  expect given_back(edit ledger, [Range(0, 100)]).is_empty()
}

test "block 0 isn't given back, even if it was free" {
  var ledger = Ledger.with_free(100, [Range(0, 10)])
  _ = ledger.vacate([Range(0, 3)])
  expect given_back(edit ledger, [Range(0, 0), Range(0, 1), Range(0, 100)]) == [Range(1, 3)]
}

test "a block that's given back can hide a copy" {
  var ledger = half_free()
  _ = ledger.vacate([Range(60, 100)])
  _ = ledger.vacate([Range(10, 20)])
  _ = ledger.give_back([Range(70, 71)])
  expect ledger.vacate([Range(30, 31)]).transfers == [Transfer { from: Range(30, 31), to: 70 }]
}

test "a search for a spare block doesn't go over the same runs again after a discard" {
  var ledger = Ledger.with_free(100, [Range(10, 20), Range(90, 100)])
  _ = ledger.vacate([Range(90, 100)])
  expect ledger.allocate_metadata() == 19

  _ = ledger.give_back([Range(95, 96)])
  expect ledger.may_be_spare.runs().filter(run => run.value).map(run => run.range)
    == [Range(0, 20), Range(95, 96)]
  expect ledger.allocate_pages(2) == [95, 18]
}

test "changes that make no sense aren't replayed" {
  start = half_free().snapshot()
  expect Ledger.replay(100, start, [99])?.spare_count == 49
  expect Ledger.replay(100, start, [99, each(99, 100, 3)]) is none

  (end, value) = each(
    (101, Role.changed),
    (61, Role.metadata),
    (61, Role.backup(-61)),
    (61, Role.backup(Int.max_value())),
    (61, Role.backup(-50)),
  )
  expect Ledger.replay(100, start + [Run { range: Range(60, end), value }], [99]) is none
}

const size = 24

type Edge = Int where 0 <= it <= size

fn between(a: Edge, b: Edge) -> Range { Range(min(a, b), max(a, b)) }

fn carry_out(transfers: [Transfer], edit disk: List<Int>) {
  for transfer in transfers {
    for i in 0..transfer.from.size() { disk[transfer.to + i] = disk[transfer.from.start + i] }
  }
}

// Returns the ranges between the first two edges, the next two, and so on.
fn between_pairs(edges: [Edge]) -> List<Range> {
  sorted = edges.sorted()
  List.filled_by(sorted.size / 2, index => Range(sorted[2 * index], sorted[2 * index + 1]))
}

test "the ledger's plans lose no used block" (free: List<(Edge, Edge)>, writes: List<List<Edge>>) {
  free_ranges = free.map(((a, b)) => between(a, b))
  var ledger = Ledger.with_free(size, free_ranges), disk = List.filled_by(size, block => Int(block))
  for edges in writes {
    ranges = between_pairs(edges)
    demand = ledger.demand(ranges)
    if demand.blocks > demand.room { continue }

    carry_out(ledger.vacate(ranges).transfers, edit disk)
    for range in ranges { disk[range.start..range.end].fill(-1) }
    recounted = Ledger(ledger.roles)
    expect ledger.spare_count == recounted.spare_count == demand.room - demand.blocks
    expect ledger.saved_count == recounted.saved_count
  }

  carry_out(ledger.rollback_transfers(), edit disk)
  for block in 0..size {
    expect disk[block] == block or free_ranges.any(range => range.has(block))
  }
}
