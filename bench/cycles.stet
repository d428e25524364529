// Writes and discards the same blocks over and over, and checks what that adds to the metadata.

import ../checkpoint { Checkpoint, Range }
import ../device { BlockDevice, Geometry }
import ../simulated_disk { SimulatedDisk }

// Blocks `start`, `start` + 2 and so on.
fn singles(start: Size, count: Size) -> List<Range> {
  List.filled_by(count, index => Range.single(start + 2 * index))
}

// Each block is marked with its number, so none is like a new disk's zeros.
fn marked(range: Range) -> List<u8> {
  block_size = BlockDevice.geometry().block_size
  var contents = List.filled(range.size() * block_size, u8(1))
  for index in 0..range.size() {
    contents.store_le64(index * block_size, u64(range.start + index))
  }

  contents
}

fn reopened() -> Checkpoint {
  :open(volume) = checkpoint.recover() else panic("the checkpoint was lost")
  volume
}

// Rolls back, and checks that the blocks between the free ranges hold zeros again.
fn check_rollback(free: [Range]) {
  reopened().roll_back()

  Geometry { block_size, block_count } = BlockDevice.geometry()
  zeros = List.filled(block_size, u8(0))
  var contents = copy zeros, start = 0
  for range in free + [Range(block_count, block_count)] {
    for block in start..range.start {
      if BlockDevice.read(block, edit contents) is not :done { panic("the disk failed") }
      if contents != zeros { panic("a block wasn't restored") }
    }

    start = range.end
  }
}

// Writes each range and then discards each, with a call for each. Returns the most metadata blocks
// that there were after any call.
fn run_round(edit volume: Checkpoint, ranges: [Range]) -> Size {
  var most = 0
  for range in ranges {
    volume.write(range.start, marked(range))
    most = max(most, volume.usage().metadata_blocks)
  }

  for range in ranges {
    if volume.discard([range]) != range.size() { panic("a discard gave back the wrong number") }
    most = max(most, volume.usage().metadata_blocks)
  }

  most
}

fn run_on_full_disk() {
  with BlockDevice = SimulatedDisk(Geometry { block_size: 4096, block_count: 400_010 }) {
    free = singles(10, 200_000)
    kept = free[..162_500]
    var volume = Checkpoint.begin(free)
    for range in kept { volume.write(range.start, marked(range)) }
    for _ in 0..8 { _ = run_round(edit volume, free[kept.size..][..32_768]) }
    Console.print("32,768 blocks on a nearly full disk: {volume.usage()}")

    var contents = List.filled(4096, u8(0))
    for range in kept {
      volume.read(range.start, edit contents)
      if contents != marked(range) { panic("a write was lost") }
    }

    check_rollback(free)
  }
}

fn run_on_empty_disk() {
  with BlockDevice = SimulatedDisk(Geometry { block_size: 4096, block_count: 2_000_010 }) {
    free = singles(10, 1_000_000)
    var volume = Checkpoint.begin(free), added = 0
    at_first = volume.usage().metadata_blocks
    for _ in 0..12 {
      added = max(added, run_round(edit volume, free[..20_000]) - at_first)
    }

    Console.print("20,000 blocks on a nearly empty disk: {added} more metadata blocks at most")
    if added > 1250 { panic("the cycle took too much room") }
  }
}

fn main() {
  run_on_full_disk()
  run_on_empty_disk()
}
