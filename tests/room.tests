// Uses up free space that's in single blocks, where each copy takes a journal record of its own.

import random
import ../checkpoint { Checkpoint, Range, Shortage }
import ../device { BlockDevice, Geometry }
import ../simulated_disk { SimulatedDisk, Traffic }
import ./helpers { is_as_new, reopened, stamped, stamped_disk }

// A journal page holds 20 records.
with BlockDevice = stamped_disk(400)

// Blocks 200, 202 and so on.
fn scattered(count: Size) -> List<Range> {
  List.filled_by(count, index => Range.single(200 + 2 * index))
}

test "the largest write that's accepted fits, along with all of its records" {
  var volume = Checkpoint.begin(scattered(100))
  expect volume.usage().spare_blocks == 92

  BlockDevice.traffic = Traffic {}
  count = each(89, 90, 92)
  expect volume.write(1, stamped(100, count)) fails :no_room(shortage)
    and shortage == Shortage { needed: count + 4, available: 92 }
  expect BlockDevice.traffic == Traffic { blocks_read: 1 + count }

  volume.write(1, stamped(100, 88))
  expect volume.usage().spare_blocks == 0
  reopened().roll_back()
  expect is_as_new(Range(0, 200))
}

test "a write can take all but one spare block, however full the journal's last page is" {
  var volume = Checkpoint.begin(scattered(each(3..=100)))
  for count in reverse 0..=volume.usage().spare_blocks + 1 {
    volume.write(1, stamped(100, count)) catch :no_room(_) { continue }
    break
  }

  expect volume.usage().spare_blocks <= 1
  reopened().roll_back()
  expect is_as_new(Range(0, 200))
}

test "a write to the last free block is refused only if its record needs a new page" {
  // Beginning takes four records and three blocks, and each of these writes takes one of each.
  last = 200 + each(15, 16)
  var volume = Checkpoint.begin([Range(200, last + 4)])
  for block in 200..last { volume.write(block, stamped(100)) }

  if last == 215 {
    expect volume.write(last, stamped(100)) succeeds
  } else {
    expect volume.write(last, stamped(100)) fails :no_room(Shortage { needed: 1, available: 0 })
  }
}

test "a checkpoint that's refused says how many free blocks it needs" {
  count = each(0..3)
  expect Checkpoint.begin(scattered(count)) fails :no_room(shortage)
    and shortage == Shortage { needed: 3, available: count }
}

test "a free block 0 needs no backup, and can't hold one" {
  first = [Range.single(0)].list()
  count = each(0..2)
  expect Checkpoint.begin(first + scattered(count)) fails :no_room(shortage)
    and shortage == Shortage { needed: 2, available: count }
  expect Checkpoint.begin(first + scattered(2)).usage().spare_blocks == 0
}

test "the very last spare blocks can be written and discarded over and over" {
  var volume = Checkpoint.begin([Range(360, 400)])
  for _ in 0..100 {
    volume.write(360, stamped(100, 37))
    expect volume.discard([Range(360, 397)]) == 37
    expect volume.usage().spare_blocks == 37
  }
}

type Cycle = one_discard | many_discards | rewrite_each

test "writes and discards don't use up the room, even if the journal can't be compacted" {
  set_time_limit(120s)
  with BlockDevice = stamped_disk(1400) {
    var volume = Checkpoint.begin(scattered(600)), rng = random.new(1)
    var blocks = scattered(each(1, 5, 30))
    cycle = each(Cycle.all)
    is_restarted = each(true, false)
    for range in blocks { volume.write(range.start, stamped(100)) }
    for range in scattered(600)[30..] {
      if volume.usage().spare_blocks > 5 { volume.write(range.start, stamped(101)) }
    }

    // A second copy of the journal wouldn't fit, even after a discard.
    expect volume.usage().metadata_blocks > 5 + blocks.size

    // These rounds make 30 pages of records.
    for _ in 0..300 / blocks.size {
      if is_restarted { volume = reopened() }
      rng.shuffle(edit blocks)
      if cycle == :one_discard { expect volume.discard(blocks) == blocks.size }
      if cycle == :many_discards {
        for range in blocks { expect volume.discard([range]) == 1 }
      }

      for range in blocks {
        if cycle == :rewrite_each { expect volume.discard([range]) == 1 }
        expect volume.write(range.start, stamped(102)) succeeds
      }
    }

    reopened().roll_back()
    expect is_as_new(Range(0, 200))
  }
}

test "a discard leaves alone the journal's pages that have nothing out of date" {
  with BlockDevice = stamped_disk(1400) {
    var volume = Checkpoint.begin(scattered(500) + [Range(1200, 1400)])
    for _ in 0..20 {
      volume.write(1200, stamped(100, 100))
      BlockDevice.traffic = Traffic {}
      expect volume.discard([Range(0, 1400)]) == 100
      expect BlockDevice.traffic == Traffic { blocks_read: 1, blocks_written: 2, flushes: 2 }
    }
  }
}

test "with room to spare, a small discard doesn't search far through records that don't repeat" {
  set_time_limit(120s)
  with BlockDevice = SimulatedDisk(Geometry { block_size: 512, block_count: 100_000 }) {
    var volume = Checkpoint.begin([Range(10, 10_000), Range(50_000, 100_000)])
    volume.write(10, stamped(100, 8192))
    for block in 10_000..30_000 by 2 { volume.write(block, stamped(101)) }
    expect volume.discard([Range(11, 8202)]) == 8191

    // This takes the total to a power of two, and overrides a record from 1,000 pages back.
    BlockDevice.traffic = Traffic {}
    expect volume.discard([Range.single(10)]) == 1
    expect BlockDevice.traffic.blocks_written == 2
  }
}
