// Each sector of a test block starts with the block's stamp and its own offset, so one that ends up
// in the wrong place is noticed. A new disk's blocks all differ, and tests write smaller stamps.

import ../checkpoint { Checkpoint, Range }
import ../device { BlockDevice, BlockSize, Geometry, sector_size }
import ../simulated_disk { SimulatedDisk, Traffic }

// This lets the helpers break a simulated disk. Each test file still provides its own.
with BlockDevice = stamped_disk(100)

pub type Stamp = Size

// Most tests have a disk of 100 blocks, which is laid out like this.
pub const used = Range(0, 60)
pub const free = Range(60, 100)

// A checkpoint of that disk puts block 0's backup in block 99, and works down from there.
pub const stand_in_block = 98
pub const first_page = 97
pub const highest_spare = 96

// How many of block 0's bytes the header takes.
pub const header_size = 81

pub fn first_stamp(block: Size) -> Stamp { 1_000_000 + block }

pub fn stamped_disk(block_count: Size, block_size: BlockSize = 512) -> SimulatedDisk {
  var disk = SimulatedDisk(Geometry { block_size, block_count })
  with BlockDevice = edit disk {
    for block in 0..block_count {
      expect BlockDevice.write(block, stamped(first_stamp(block))) == :done
    }

    expect BlockDevice.flush() == :done
  }

  disk.traffic = Traffic {}
  disk
}

pub fn stamped(stamp: Stamp, count: Size = 1) -> List<u8> {
  block_size = BlockDevice.geometry().block_size
  var contents = List.filled(count * block_size, u8.wrap(stamp))
  for at in 0..contents.size by sector_size {
    contents.store_le64(at, u64(stamp))
    contents.store_le64(at + 8, u64(at % block_size))
  }

  contents
}

// Returns a block of 512 bytes that has this text, and then zeros.
pub fn padded(text: Str) -> List<u8> { concat([text, List.filled(sector_size - text.size, u8(0))]) }

// Returns what a new disk has in the range, but with `stamp` in the blocks that are listed.
pub fn image(range: Range, differing: [Int] = [], stamp: Stamp = 100) -> List<u8> {
  var contents = List<u8>()
  for block in range.start..range.end {
    contents.append(stamped(if differing.has(block) { stamp } else { first_stamp(block) }))
  }

  contents
}

// Reads a block straight from the disk.
pub fn on_disk(block: Size) -> List<u8> {
  var contents = stamped(255)
  expect BlockDevice.read(block, edit contents) == :done
  contents
}

pub fn flip_bit(block: Size, at: Size, bit: Size = 0) {
  var contents = on_disk(block)
  contents[at] ^= 1 << bit
  expect BlockDevice.write(block, contents) == :done
}

pub fn in_volume(volume: Checkpoint, start: Size, count: Size = 1) -> List<u8> {
  var contents = stamped(255, count)
  volume.read(start, edit contents)
  contents
}

pub fn is_as_new(range: Range) -> Bool {
  for block in range.start..range.end {
    if on_disk(block) != stamped(first_stamp(block)) { return false }
  }

  true
}

// Whether each sector of a block has one of these stamps. An empty list allows anything.
pub fn is_allowed(contents: [u8], stamps: [Stamp]) -> Bool {
  if stamps.is_empty() { return true }
  for index, sector in contents.chunks(sector_size) {
    if not stamps.any(stamp => stamped(stamp)[index * sector_size..].starts_with(sector)) {
      return false
    }
  }

  true
}

pub fn reopened() -> Checkpoint {
  :open(volume) = checkpoint.recover() else panic("the checkpoint was lost")
  volume
}

// A small update of the usual disk.
pub fn sample_update() -> Checkpoint {
  var volume = Checkpoint.begin([free])
  volume.write(5, stamped(100))
  volume.write(10, stamped(101, 4))
  volume.write(20, stamped(102))
  volume
}

// The smallest update of the usual disk.
pub fn one_block_update() -> Checkpoint {
  var volume = Checkpoint.begin([free])
  volume.write(5, stamped(100))
  volume
}

// Each read, write or flush is one of the disk's operations. A rollback first reads the header, and
// marks it with a flush, a write and a flush. Each of its copies then takes a read and a write.
pub const marking_operations = 4
pub const copy_operations = 2

pub type Ending = commit | force_commit | roll_back | force_roll_back | interrupted_rollback

// Ends an update that has saved a block besides block 0. An interrupted rollback is left as it is.
pub fn end_update(take volume: Checkpoint, ending: Ending) {
  match ending {
    :commit => volume.commit()
    :force_commit => checkpoint.force_commit()
    :roll_back => volume.roll_back()
    :force_roll_back => expect checkpoint.force_roll_back() == :rolled_back([])
    :interrupted_rollback => {
      // This stops it in the middle of its second copy, when it's too late for anything else.
      BlockDevice.fail_once_after(marking_operations + copy_operations + 1)
      expect volume.roll_back() fails :device_failed
    }
  }
}

// Whether the used blocks are as they were, apart from any that are listed, and the checkpoint has
// ended.
pub fn is_restored(but_for: [Range] = []) -> Bool {
  for block in used.start..used.end {
    is_excused = but_for.any(range => range.has(block))
    if not (is_excused or is_as_new(Range.single(block))) { return false }
  }

  checkpoint.recover() is :no_checkpoint
}

// Returns a new disk that starts with as much of this one as fits.
pub fn copied_disk(block_count: Size) -> SimulatedDisk {
  geometry = BlockDevice.geometry()
  var contents = stamped(255, min(block_count, geometry.block_count))
  expect BlockDevice.read(0, edit contents) == :done

  var disk = stamped_disk(block_count, geometry.block_size)
  with BlockDevice = edit disk {
    expect BlockDevice.write(0, contents) == :done and BlockDevice.flush() == :done
  }

  disk.traffic = Traffic {}
  disk
}

// The free blocks that hold neither the file system's data nor a copy.
pub fn room(volume: Checkpoint) -> Size {
  usage = volume.usage()
  usage.spare_blocks + usage.metadata_blocks
}
