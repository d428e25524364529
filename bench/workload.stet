// The writes and checks that the benchmark and tests/cycles.stet share. A check that fails panics.

import ../checkpoint { Checkpoint, Range }
import ../device { BlockDevice }

// What a block holds: a new disk's zeros, what was there before the checkpoint, or the update.
pub type Version = blank | installed | updated

// Returns `count` ranges of `size` blocks, which start `step` blocks apart.
pub fn spaced(start: Size, count: Size, size: Size, step: Int) -> List<Range> {
  List.filled_by(count, index => Range(start + index * step, start + index * step + size))
}

// Returns the range's contents. Unless it's blank, each block has its number and then its version.
pub fn marked(range: Range, version: Version) -> List<u8> {
  block_size = BlockDevice.geometry().block_size
  var contents = List.filled(range.size() * block_size, u8(Int(version)))
  if version == :blank { return contents }

  for index in 0..range.size() {
    contents.store_le64(index * block_size, u64(range.start + index))
  }

  contents
}

// Writes straight to the disk, before there's a checkpoint.
pub fn install(ranges: [Range]) {
  for range in ranges {
    if BlockDevice.write(range.start, marked(range, :installed)) is not :done {
      panic("the disk failed")
    }
  }
}

pub fn update(edit volume: Checkpoint, ranges: [Range]) {
  for range in ranges { volume.write(range.start, marked(range, :updated)) }
}

pub fn expect_discard(edit volume: Checkpoint, ranges: [Range], count: Size) {
  if volume.discard(ranges) != count { panic("a discard gave back the wrong number of blocks") }
}

// Checks every byte of these blocks, straight from the disk.
pub fn expect_on_disk(ranges: [Range], version: Version) {
  var contents = marked(Range.single(0), :blank)
  for range in ranges {
    for block in range.start..range.end {
      if BlockDevice.read(block, edit contents) is not :done { panic("the disk failed") }
      if contents != marked(Range.single(block), version) { panic("a block has the wrong bytes") }
    }
  }
}

// Rolls back, and checks that these used blocks have that version again.
pub fn expect_rollback(take volume: Checkpoint, used: [Range], version: Version) {
  volume.roll_back()
  expect_on_disk(used, version)
}

pub fn reopened() -> Checkpoint {
  :open(volume) = checkpoint.recover() else panic("the checkpoint was lost")
  volume
}
