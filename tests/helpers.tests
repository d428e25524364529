// Each test block is filled with one byte, its stamp. A new disk's block n has the stamp n % 100,
// and tests write stamps from 100 up.

import ../checkpoint { Checkpoint, Range }
import ../device { BlockDevice, BlockSize, Geometry }
import ../simulated_disk { SimulatedDisk, Traffic }

pub fn first_stamp(block: Size) -> u8 { u8(block % 100) }

pub fn stamped_disk(block_count: Size, block_size: BlockSize = 512) -> SimulatedDisk {
  var disk = SimulatedDisk(Geometry { block_size, block_count })
  with BlockDevice = edit disk {
    for block in 0..block_count {
      expect BlockDevice.write(block, stamped(first_stamp(block))) == :done
    }

    expect BlockDevice.flush() == :done
  }

  disk.traffic = Traffic {}
  disk
}

pub fn stamped(stamp: u8, count: Size = 1) -> List<u8> {
  List.filled(count * BlockDevice.geometry().block_size, stamp)
}

// Reads a block straight from the disk.
pub fn on_disk(block: Size) -> List<u8> {
  var contents = stamped(255)
  expect BlockDevice.read(block, edit contents) == :done
  contents
}

pub fn in_volume(volume: Checkpoint, start: Size, count: Size = 1) -> List<u8> {
  var contents = stamped(255, count)
  volume.read(start, edit contents)
  contents
}

pub fn is_as_new(range: Range) -> Bool {
  for block in range.start..range.end {
    if on_disk(block) != stamped(first_stamp(block)) { return false }
  }

  true
}

pub fn reopened() -> Checkpoint {
  :open(volume) = checkpoint.recover() else panic("the checkpoint was lost")
  volume
}
