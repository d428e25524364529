// Gives space back during an update.

import codec
import ../checkpoint { Checkpoint, Range }
import ../device { BlockDevice }
import ../simulated_disk { Traffic }
import ./helpers {
  copied_disk, first_stamp, free, image, in_volume, is_restored, on_disk, reopened, room, stamped,
  stamped_disk,
}

with BlockDevice = stamped_disk(100)

fn after_power_cut() -> Checkpoint {
  BlockDevice.cut_power(each(0..4))
  reopened()
}

test "a write that was refused fits after a discard" {
  var volume = Checkpoint.begin([free])
  expect room(volume) == 39
  volume.write(60, stamped(100, 30))
  expect room(volume) == 9
  expect volume.write(10, stamped(101, 20)) fails :no_room(_)

  expect volume.discard([Range(60, 90)]) == 30 and room(volume) == 39
  volume.write(10, stamped(101, 20))
  expect room(volume) == 19

  volume.flush()
  volume = after_power_cut()
  expect volume.discard([free]) == 0
  volume.write(80, stamped(102, 10))
  expect room(volume) == 9

  if each(true, false) {
    volume.roll_back()
    expect is_restored()
  } else {
    volume.commit()
    for block in 10..30 { expect on_disk(block) == stamped(101) }
    for block in 80..90 { expect on_disk(block) == stamped(102) }
  }
}

test "a discard ignores all but the written blocks that were free" {
  var volume = Checkpoint.begin([free])
  volume.write(5, stamped(100))
  volume.write(60, stamped(101, 10))
  volume.flush()
  volume = after_power_cut()

  ranges = [Range(65, 100), Range(30, 30), Range(1, 67)]
  expect volume.discard(ranges) == 10
  expect room(volume) == 38 and volume.usage().saved_blocks == 2
  expect in_volume(volume, 5, 2) == stamped(100) + stamped(first_stamp(6))

  BlockDevice.traffic = Traffic {}
  expect volume.discard(ranges) == 0 and volume.discard([]) == 0
  expect BlockDevice.traffic == Traffic { blocks_read: 2 }

  volume.roll_back()
  expect is_restored()
}

test "block 0 is never given back" {
  var volume = Checkpoint.begin([Range.single(0), free])
  volume.write(0, stamped(100))
  if each(true, false) { volume = reopened() }
  expect volume.discard([Range(0, 100)]) == 0
  expect in_volume(volume, 0) == stamped(100)

  volume.commit()
  expect on_disk(0) == stamped(100)
}

test "a discard needs no spare block" {
  var volume = Checkpoint.begin([free])
  volume.write(60, stamped(100, 37))
  volume.flush()
  expect volume.usage().spare_blocks == 0

  evens = List.filled_by(19, index => Range.single(60 + 2 * index))
  if each(true, false) {
    expect volume.discard(evens) == 19
  } else {
    for range in evens { expect volume.discard([range]) == 1 }
  }

  expect room(volume) == 21
  volume = after_power_cut()
  expect room(volume) == 21
  for block in 61..96 by 2 { expect in_volume(volume, block) == stamped(100) }

  volume.roll_back()
  expect is_restored()
}

test "a discard needs no spare block even when the journal's page is full" {
  // Beginning takes four records and three blocks, and a page holds 20 records.
  var volume = Checkpoint.begin([Range(60, 94)])
  for block in 1..=7 { volume.write(2 * block, stamped(100)) }
  volume.write(60, stamped(101, 12))
  volume.write(72, stamped(101, volume.usage().spare_blocks))
  expect volume.usage().spare_blocks == 0 and volume.usage().metadata_blocks == 2

  expect volume.discard([Range.single(65)]) == 1
  volume = after_power_cut()
  expect volume.usage().spare_blocks == 0 and volume.usage().metadata_blocks == 3
  volume.roll_back()
  expect is_restored()
}

test "a discard that passes the volume's end changes nothing" {
  var volume = Checkpoint.begin([free])
  volume.write(60, stamped(100, 10))
  volume.flush()

  with BlockDevice = copied_disk(each(100, 120)) {
    if each(true, false) { volume = reopened() }
    outside = each(Range(99, 101), Range(101, 101))
    expect volume.discard([Range(60, 70), outside]) fails :out_of_range
    expect BlockDevice.traffic.blocks_written == 0
    expect room(volume) == 29 and in_volume(volume, 60) == stamped(100)
    expect volume.discard([Range(60, 70), Range(100, 100)]) == 10
  }
}

test "after a disk error in a discard, the handle can't be used" {
  var volume = Checkpoint.begin([free])
  volume.write(60, stamped(100, 10))
  BlockDevice.fail_once_after(each(0..5))
  expect volume.discard([free]) fails :device_failed

  expect volume.discard([Range(0, each(0, 100, 101))]) fails :needs_recovery
  expect volume.write(60, stamped(101)) fails :needs_recovery
}

test "a disk error is reported ahead of a range that passes the end" {
  var volume = Checkpoint.begin([free])
  BlockDevice.fail_once_after(0)
  expect volume.discard([Range(0, 101)]) fails :device_failed
}

fn write_hex(block: Size, pieces: [Str]) {
  var contents = codec.from_hex(pieces.join("")) else panic("the pieces are hex")
  contents.grow_to(512, 0)
  expect BlockDevice.write(block, contents) == :done
}

test "a checkpoint from before there were discards can give blocks back, and skip others" {
  // This is the disk as that version left it, after a write of blocks 58 to 63.
  for (block, home) in [(99, 0), (98, 0), (95, 58), (96, 59)] {
    expect BlockDevice.write(block, on_disk(home)) == :done
  }

  expect BlockDevice.write(58, stamped(100, 6)) == :done
  write_hex(0, [
    "756e646f2d636865636b706f696e743100020000000000006400000000000000",
    "6200000000000000610000000000000006000000000000009d4128e400e1244e7a",
  ])
  write_hex(97, [
    "0000000000000000",
    "00000000000000000100000000000000000000000000000063",
    "3c000000000000006200000000000000000000000000000073",
    "62000000000000006300000000000000000000000000000073",
    "630000000000000064000000000000009dffffffffffffff62",
    "3a000000000000004000000000000000000000000000000063",
    "5f000000000000006100000000000000dbffffffffffffff62",
  ])

  var volume = reopened()
  expect volume.discard([Range(0, 100)]) == 4 and room(volume) == 37
  expect in_volume(volume, 58, 2) == stamped(100, 2)

  volume.write(1, image(Range(1, 58), differing: [30]))
  expect room(volume) == 36
  after_power_cut().roll_back()
  expect is_restored()
}
