// Writes and discards the same blocks over and over, and checks what that adds to the metadata.
// These cycles are too long for an unoptimized test, so test/cycles.sh builds and runs them.

import random
import ../bench/workload { expect_discard, expect_rollback, marked, reopened, spaced, update }
import ../checkpoint { Checkpoint, Range }
import ../device { BlockDevice, Geometry }
import ../simulated_disk { SimulatedDisk }

// Returns the blocks that are outside these free ranges, which have to be in order.
fn used_around(free: [Range]) -> List<Range> {
  var used = List<Range>(), start = 0
  for range in free {
    used.push(Range(start, range.start))
    start = range.end
  }

  used + [Range(start, BlockDevice.geometry().block_count)]
}

type Order =
  // All of the writes, and then a discard for each range, or one for them all.
  | call_for_each
  | one_discard
  // Each range is discarded just after it's written, or just before it's written again.
  | discard_after
  | discard_before

// Writes and discards each range. Returns the most metadata blocks that there were after any call.
fn run_round(edit volume: Checkpoint, ranges: [Range], order: Order) -> Size {
  var most = 0
  for range in ranges {
    if order == :discard_before { _ = volume.discard([range]) }
    most = max(most, volume.usage().metadata_blocks)
    update(edit volume, [range])
    most = max(most, volume.usage().metadata_blocks)
    if order == :discard_after { most = max(most, give_back(edit volume, [range])) }
  }

  if order == :one_discard { most = max(most, give_back(edit volume, ranges)) }
  if order == :call_for_each {
    for range in ranges { most = max(most, give_back(edit volume, [range])) }
  }

  most
}

// Discards blocks that have all been written, and returns how many metadata blocks there are.
fn give_back(edit volume: Checkpoint, ranges: [Range]) -> Size {
  expect_discard(edit volume, ranges, ranges.sum(range => range.size()))
  volume.usage().metadata_blocks
}

fn run_on_full_disk() {
  with BlockDevice = SimulatedDisk(Geometry { block_size: 4096, block_count: 400_010 }) {
    free = spaced(10, 200_000, size: 1, step: 2)
    kept = free[..162_500]
    var volume = Checkpoint.begin(free)
    update(edit volume, kept)
    for _ in 0..8 {
      _ = run_round(edit volume, free[kept.size..][..32_768], :call_for_each)
    }

    Console.print("32,768 blocks on a nearly full disk: {volume.usage()}")

    var contents = List.filled(4096, u8(0))
    for range in kept {
      volume.read(range.start, edit contents)
      if contents != marked(range, :updated) { panic("a write was lost") }
    }

    expect_rollback(reopened(), used_around(free), :blank)
  }
}

fn run_on_empty_disk() {
  with BlockDevice = SimulatedDisk(Geometry { block_size: 4096, block_count: 2_000_010 }) {
    free = spaced(10, 1_000_000, size: 1, step: 2)
    var volume = Checkpoint.begin(free), added = 0
    at_first = volume.usage().metadata_blocks
    for _ in 0..12 {
      added = max(added, run_round(edit volume, free[..20_000], :call_for_each) - at_first)
    }

    Console.print("20,000 blocks on a nearly empty disk: {added} more metadata blocks at most")
    if added > 1250 { panic("the cycle took too much room") }
  }
}

// A cycle may add this many records for each of its ranges, and two pages more.
const records_allowed = 6

// A page of 512 bytes holds 20 records.
const page_records = 20

// Draws a cycle of at least this many ranges, and the disk that it runs on.
fn run_drawn(least: Size, order: Order, edit rng: random.Rng) {
  count = least + rng.below(least)
  width = 1 + rng.below(3)
  allowed = (records_allowed * count).ceil_div(page_records) + 2

  // The copies and the journal go at the top, so a cycle there has to move them.
  scratch = Range(200_000, 200_001 + rng.below(50_000))
  free = spaced(300_000, 2 * count + 20_000 + rng.below(100_000), width, step: 2 * width)
  is_at_top = rng.chance(0.5)
  var cycle = copy if is_at_top { free.last_items(count) } else { free.first_items(count) }
  others = if is_at_top { free[..free.size - count] } else { free[count..] }
  is_tight = rng.chance(0.5)
  is_shuffled = rng.chance(0.5)

  block_count = 300_000 + 2 * free.size * width
  with BlockDevice = SimulatedDisk(Geometry { block_size: 512, block_count }) {
    var volume = Checkpoint.begin(free + [scratch])
    update(edit volume, spaced(1, rng.below(count / 2 + 1), width, step: 2 * width))

    // The cycle doesn't start at a round number of blocks given back.
    _ = run_round(edit volume, [scratch], :one_discard)
    update(edit volume, [scratch])
    for range in others {
      if is_tight and volume.usage().spare_blocks > (count + 1) * width + allowed + 1 {
        update(edit volume, [range])
      }
    }

    at_first = volume.usage().metadata_blocks
    var added = 0
    for _ in 0..8 {
      if rng.chance(0.3) { volume = reopened() }
      if is_shuffled { rng.shuffle(edit cycle) }
      added = max(added, run_round(edit volume, cycle, order) - at_first)
    }

    room = if is_tight { "little room" } else { "room" }
    Console.print("{count} ranges, {order}, with {room}: {added} of {allowed} metadata blocks")
    if added > allowed { panic("the cycle took too much room") }
    expect_rollback(reopened(), used_around([scratch] + free), :blank)
  }
}

fn main() {
  var rng = random.new(1)
  for least in [3, 30, 300, 3000, 14_000] {
    for order in Order.all { run_drawn(least, order, edit rng) }
  }

  run_on_full_disk()
  run_on_empty_disk()
}
