import ../checkpoint { Checkpoint, Range, Shortage, Usage }
import ../device { BlockDevice }
import ../simulated_disk { Traffic }
import ./helpers {
  free, in_volume, is_as_new, on_disk, one_block_update, padded, stamped, stamped_disk, used,
}

with BlockDevice = stamped_disk(100)

test "rolling back restores blocks whose hiding places were overwritten again and again" {
  var volume = Checkpoint.begin([free])
  volume.write(0, stamped(100, 5))
  for block in reverse 75..100 { volume.write(block, stamped(101)) }
  expect in_volume(volume, 0, 5) == stamped(100, 5)

  volume.roll_back()
  expect is_as_new(used)
}

test "block 0 is restored when it's saved in one run with its neighbors" {
  var volume = Checkpoint.begin([free])
  volume.write(20, stamped(100, 5))
  volume.write(99, stamped(101))  // This moves block 0's backup to where there's room after it.
  volume.write(0, stamped(102, 3))
  volume.roll_back()
  expect is_as_new(used)
}

test "committing keeps what was written" {
  var volume = Checkpoint.begin([free])
  volume.write(0, stamped(100) + stamped(101))
  volume.write(99, stamped(102))
  volume.commit()

  BlockDevice.cut_power(1)
  expect [on_disk(0), on_disk(1), on_disk(99)] == [stamped(100), stamped(101), stamped(102)]
  expect is_as_new(Range(2, 60))
}

test "a second write to a block only checks the header first" {
  var volume = Checkpoint.begin([free])
  volume.write(10, stamped(100, 3))
  BlockDevice.traffic = Traffic {}
  volume.write(11, stamped(101, 2))
  expect BlockDevice.traffic == Traffic { blocks_read: 1, blocks_written: 2 }
}

test "the last spare block can be used, and then only rewrites are accepted" {
  var volume = Checkpoint.begin([Range(60, 64), Range(96, 100)])  // One journal page is enough.
  spare = volume.usage().spare_blocks
  for block in 1..=spare { volume.write(block, stamped(100)) }

  BlockDevice.traffic = Traffic {}
  (target, compared) = each((59, 1), (60, 0), (99, 0))
  expect volume.write(target, stamped(101)) fails :no_room(Shortage { needed: 1, available: 0 })
  expect BlockDevice.traffic == Traffic { blocks_read: 1 + compared }

  volume.write(1, stamped(102, spare))
  volume.roll_back()
  expect is_as_new(used)
}

test "a write can't count on the free blocks that it covers" {
  var volume = Checkpoint.begin([free])
  expect volume.write(59, stamped(100, 41)) fails :no_room(Shortage { available: 0, .. })
}

test "a run that's longer than the copy buffer is saved whole" {
  with BlockDevice = stamped_disk(400, 4096) {
    var volume = Checkpoint.begin([Range(200, 400)])
    volume.write(3, stamped(100, 150))
    volume.roll_back()
    expect is_as_new(Range(0, 200))
  }
}

test "a block can be larger than the usual copy buffer" {
  with BlockDevice = stamped_disk(8, 513 * 512) {
    var volume = Checkpoint.begin([Range(3, 8)])
    volume.write(0, stamped(100, 3))
    volume.roll_back()
    expect is_as_new(Range(0, 3))
  }
}

test "a checkpoint needs three free blocks, and touches nothing without them" {
  expect Checkpoint.begin([Range(7, 9)]) fails :no_room(Shortage { needed: 3, available: 2 })
  expect BlockDevice.traffic.blocks_written == 0
  expect Checkpoint.begin([Range(7, 10)]).usage().spare_blocks == 0
}

test "a disk has one checkpoint at a time" {
  var first = Checkpoint.begin([free])
  first.write(0, stamped(100, 2))
  expect Checkpoint.begin([free]) fails :already_open
  first.commit()

  var second = Checkpoint.begin([free])
  second.write(0, stamped(101, 3))
  second.roll_back()
  expect on_disk(0) + on_disk(1) == stamped(100, 2) and is_as_new(Range(2, 60))
}

test "a copy of a header can be written anywhere but in block 0" {
  var volume = Checkpoint.begin([free])
  expect volume.write(0, on_disk(0)) fails :reserved_signature
  expect volume.write(1, on_disk(0)) succeeds
}

test "committing costs the same however much was written" {
  var volume = Checkpoint.begin([free])
  for block in 0..each(0, 1, 60) by 2 { volume.write(block, stamped(100)) }

  BlockDevice.traffic = Traffic {}
  volume.commit()
  expect BlockDevice.traffic == Traffic { blocks_read: 3, blocks_written: 2, flushes: 2 }
}

test "rolling back copies each overwritten block once, and no free block" {
  var volume = Checkpoint.begin([free])
  count = each(0, 1, 20)
  for _ in 0..2 { volume.write(60 - count, stamped(100, count + 10)) }

  BlockDevice.traffic = Traffic {}
  volume.roll_back()
  expect BlockDevice.traffic
    == Traffic { blocks_read: count + 4, blocks_written: count + 4, flushes: 4 }
}

test "the journal stays small when many writes merge into a few ranges" {
  with BlockDevice = stamped_disk(2100) {
    var volume = Checkpoint.begin([Range(1000, 2100)])
    for block in 0..1000 { volume.write(block, stamped(100)) }

    // The 2,000 records of these writes would fill 100 pages.
    expect volume.usage().metadata_blocks <= 6 and volume.usage().ranges <= 40
    volume.roll_back()
    expect is_as_new(Range(0, 1000))
  }
}

test "a write over a long journal doesn't wait for the disk once for each page" {
  with BlockDevice = stamped_disk(4200) {
    scattered = List.filled_by(2000, index => Range.single(1 + 2 * index))
    var volume = Checkpoint.begin(scattered + [Range(4000, 4200)])
    expect volume.usage().metadata_blocks == 102

    BlockDevice.traffic = Traffic {}
    volume.write(4000, stamped(100, 200))
    expect BlockDevice.traffic.flushes == 3
  }
}

test "requests have to be whole blocks that are on the disk" {
  expect Checkpoint.begin([Range(60, 101)]) fails :out_of_range

  var volume = Checkpoint.begin([free])
  expect volume.write(each(99, 1 << 56), stamped(100, 2)) fails :out_of_range
  expect in_volume(volume, 100) fails :out_of_range
  expect volume.write(5, [u8(1); 513]) fails :partial_block
  expect volume.write(each(0, 100), []) succeeds
  expect in_volume(volume, 0, 0).is_empty()
}

test "free ranges may overlap or be empty, but even an empty one has to be on the disk" {
  expect Checkpoint.begin([free, Range(101, 101)]) fails :out_of_range

  volume = Checkpoint.begin([Range(80, 100), Range(100, 100), Range(60, 90), Range(7, 7)])
  expect volume.usage()
    == Usage { saved_blocks: 1, metadata_blocks: 2, spare_blocks: 37, ranges: 5 }
}

test "a second begin reports a bad range before the open checkpoint, and that before room" {
  _ = Checkpoint.begin([free])
  expect Checkpoint.begin([Range(60, 101)]) fails :out_of_range
  expect Checkpoint.begin([]) fails :already_open
}

test "a write reports a bad range before a header for block 0, and that before room" {
  var volume = one_block_update()
  near_header = padded("undo-checkpoXXXX")
  expect volume.write(0, near_header + stamped(101, 100)) fails :out_of_range
  expect volume.write(0, near_header + stamped(101, 99)) fails :reserved_signature
  expect volume.write(0, stamped(101, 60)) fails problem
    and "{problem}" == "too few free blocks to roll back: 61 needed, 36 available"

  expect volume.usage()
    == Usage { saved_blocks: 2, metadata_blocks: 2, spare_blocks: 36, ranges: 8 }
}

test "after a disk error, the handle can't be used" {
  var volume = Checkpoint.begin([free])
  BlockDevice.fail_after(each(0..3))
  expect volume.write(5, stamped(100)) fails :device_failed

  BlockDevice.repair()
  expect volume.write(5, stamped(100)) fails :needs_recovery
  expect in_volume(volume, 5) fails :needs_recovery
  expect volume.flush() fails :needs_recovery
  if each(true, false) {
    expect volume.commit() fails :needs_recovery
  } else {
    expect volume.roll_back() fails :needs_recovery
  }
}
