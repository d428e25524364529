// Writes blocks that already hold the same bytes.

import ../checkpoint { Checkpoint, Range, Shortage }
import ../device { BlockDevice }
import ../simulated_disk { Traffic }
import ./helpers {
  free, highest_spare, image, in_volume, is_as_new, is_restored, on_disk, reopened, room, stamped,
  stamped_disk, used,
}

// Most images leave out block 0, as a write to it is always a rewrite, and so is never skipped.
const skippable = Range(1, used.end)

with BlockDevice = stamped_disk(100)

fn saved(volume: Checkpoint) -> Size { volume.usage().saved_blocks }

test "a write that changes nothing only reads, and makes no other handle stale" {
  var first = Checkpoint.begin([free]), second = reopened()
  BlockDevice.traffic = Traffic {}
  first.write(1, image(skippable))
  expect BlockDevice.traffic == Traffic { blocks_read: 60 }
  expect room(first) == 39 and saved(first) == 1

  second.write(5, stamped(100))
  expect first.write(10, image(Range(10, 20))) fails :stale_handle
}

test "only the blocks that differ are saved, even if it's in their last byte" {
  var volume = Checkpoint.begin([free]), contents = image(skippable, differing: [10, 11])
  contents[40 * 512 - 1] ^= 1
  BlockDevice.traffic = Traffic {}
  volume.write(1, contents)

  // It writes three copies, three blocks, a page of the journal and the header.
  expect BlockDevice.traffic == Traffic { blocks_read: 1 + 59 + 3, blocks_written: 8, flushes: 2 }
  expect room(volume) == 36 and saved(volume) == 4

  volume.flush()
  BlockDevice.cut_power(each(0..4))
  volume = reopened()
  expect in_volume(volume, 1, 59) == contents
  if each(true, false) {
    volume.roll_back()
    expect is_restored()
  } else {
    volume.commit()
    for index, block in contents.chunks(512) { expect on_disk(1 + index) == block }
  }
}

test "a skipped block is saved when it's changed, and stays saved when it's changed back" {
  var volume = Checkpoint.begin([free])
  same = image(Range.single(5))
  volume.write(5, same)
  expect saved(volume) == 1
  volume.write(5, stamped(100))
  expect saved(volume) == 2

  volume.write(5, same)
  expect in_volume(volume, 5) == same and saved(volume) == 2 and room(volume) == 38
  volume.roll_back()
  expect is_restored()
}

test "skipped blocks need no room" {
  var volume = Checkpoint.begin([free])
  volume.write(60, stamped(101, 37))
  expect volume.usage().spare_blocks == 0
  volume.write(1, image(skippable))

  contents = image(skippable, differing: [30])
  BlockDevice.traffic = Traffic {}
  expect volume.write(1, contents) fails :no_room(Shortage { needed: 1, available: 0 })
  expect BlockDevice.traffic == Traffic { blocks_read: 60 }

  expect volume.discard([Range(60, 97)]) == 37
  volume.write(1, contents)
  expect room(volume) == 38 and saved(volume) == 2
  volume.roll_back()
  expect is_restored()
}

test "one write can skip some used blocks, change others and go on into free ones" {
  var volume = Checkpoint.begin([free])
  volume.write(55, image(Range(55, 58)) + stamped(100, 7))
  expect room(volume) == 32 and saved(volume) == 3
  expect volume.discard([Range(0, 100)]) == 5
  volume.roll_back()
  expect is_restored()
}

test "a skipped block needn't be writable" {
  var volume = Checkpoint.begin([free])
  BlockDevice.make_unwritable(20)
  volume.write(19, image(Range(19, 22), differing: [19, 21]))
  volume.roll_back()
  expect is_restored()
}

test "a block that can't be compared is a disk error" {
  var volume = Checkpoint.begin([free])
  BlockDevice.make_unreadable(20)
  expect volume.write(19, image(Range(19, 22), differing: [19, 21])) fails :device_failed
  expect volume.write(5, image(Range.single(5))) fails :needs_recovery

  BlockDevice.repair_block(20)
  reopened().roll_back()
  expect is_restored()
}

test "a write that would change nothing still has to be whole blocks that are on the disk" {
  var volume = Checkpoint.begin([Range(1, 40)])
  expect volume.write(50, image(Range(50, 52))[..513]) fails :partial_block
  expect volume.write(99, image(Range(99, 101))) fails :out_of_range
}

test "a free block isn't skipped, whether it's spare or holds a copy or the journal" {
  var volume = Checkpoint.begin([free])
  block = each(highest_spare..free.end)
  contents = on_disk(block)
  volume.write(block, contents)
  expect room(volume) == 38

  // The copies for these writes take all of the spare blocks.
  volume.write(1, stamped(100, 30))
  volume.write(31, stamped(100, 6))
  expect volume.usage().spare_blocks == 0 and in_volume(volume, block) == contents
  volume.roll_back()
  expect is_restored()
}

test "neither rewrites nor free blocks are read" {
  var volume = Checkpoint.begin([free])
  volume.write(58, stamped(100))
  for block in [58, 60] { BlockDevice.make_unreadable(block) }
  volume.write(57, image(Range(57, 61), differing: [58]))
  expect room(volume) == 37 and saved(volume) == 2
}

test "rewrites among skipped blocks need no room and no flush, however scattered they are" {
  var volume = Checkpoint.begin([free])
  evens = List.filled_by(30, index => 2 * index)
  volume.write(0, image(used, differing: evens))
  while volume.usage().spare_blocks > 0 {
    volume.write(59 + volume.usage().spare_blocks, stamped(101))
  }

  var other = reopened()
  contents = image(used, differing: evens, stamp: 102)
  BlockDevice.traffic = Traffic {}
  volume.write(0, contents)
  expect BlockDevice.traffic == Traffic { blocks_read: 1 + 30, blocks_written: 30 }
  expect in_volume(other, 0, 60) == contents
  other.roll_back()
  expect is_restored()
}

test "a wrong bit anywhere in a block is a difference" {
  with BlockDevice = stamped_disk(10, 1024) {
    var volume = Checkpoint.begin([Range(5, 10)]), contents = image(Range(1, 4))
    contents[1024 + each(0, 511, 512, 1023)] ^= 0x80
    volume.write(1, contents)
    expect saved(volume) == 2 and in_volume(volume, 1, 3) == contents
  }
}

test "an image that's larger than the free space fits if little of it differs" {
  with BlockDevice = stamped_disk(4001) {
    // Blocks are compared 512 at a time, and two of these meet at each of those edges.
    differing = List.filled_by(140, index => 15 + 20 * index)
      + [512, 513, 1024, 1025, 1536, 1537, 2048, 2049, 2560, 2561]
    var volume = Checkpoint.begin([Range(3001, 4001)])
    contents = image(Range(1, 3001), differing)
    BlockDevice.traffic = Traffic {}
    volume.write(1, contents)
    expect BlockDevice.traffic.flushes == 2 and BlockDevice.traffic.blocks_read == 1 + 3000 + 150
    expect saved(volume) == 151 and in_volume(volume, 1, 3000) == contents

    reopened().roll_back()
    expect is_as_new(Range(0, 3001))
  }
}
