// What a checkpoint needs from the disk beneath it.

pub module

// The unit that a disk writes whole or not at all, even if its power fails.
pub const sector_size = 512

pub type BlockSize = Size where it >= sector_size and it % sector_size == 0

pub data Geometry { block_size: BlockSize, block_count: Size } where block_count > 0

// Reads and writes cover whole blocks, starting at block `start`, and never pass the disk's end.
// After a power cut, each sector holds what it did at the last flush, or any later write to it.
pub port BlockDevice {
  geometry() readonly -> Geometry
  read(start: Size, edit into: [u8]) within forever -> done | failed
  write(start: Size, contents: [u8]) keeps within forever -> done | failed
  flush() keeps within forever -> done | failed
}
