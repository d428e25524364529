// A disk in memory, which can be made to fail and to lose power. A block that has never been
// written takes no memory, so it can be as large as a real one. But it keeps every write until a
// flush, even a rewrite of the same block, so that a power cut can undo it.

pub module

import random
import ./device { BlockDevice, Geometry, sector_size }

// What a disk has been asked to do through its port.
pub data Traffic { blocks_read: Int = 0, blocks_written: Int = 0, flushes: Int = 0 }

// What a block held before a write that hasn't been flushed. None stands for zeros.
data Overwritten { block: Size, contents: List<u8>? }

// It's shared so that the helpers in a test can cut its power too.
pub shared type SimulatedDisk {
  shape: Geometry,
  blocks: Map<Int, List<u8>> = Map(),
  unflushed: List<Overwritten> = [],
  operations_left: Size? = none,
  fails_once: Bool = false,
  unreadable: Set<Int> = Set(),
  unwritable: Set<Int> = Set(),
  pub traffic: Traffic = Traffic {},
}

// Returns a disk that's full of zeros.
pub fn SimulatedDisk.new(geometry: Geometry) -> SimulatedDisk { SimulatedDisk { shape: geometry } }

// Lets this many more reads, writes and flushes succeed, and fails the rest.
pub fn SimulatedDisk.fail_after(edit self, operations: Size) {
  @operations_left = operations
  @fails_once = false
}

// Lets this many more operations succeed, fails the next one, and then works again.
pub fn SimulatedDisk.fail_once_after(edit self, operations: Size) {
  @operations_left = operations
  @fails_once = true
}

// Ends the failures that those two start. Nothing is lost, and what wasn't flushed still isn't.
pub fn SimulatedDisk.repair(edit self) { @operations_left = none }

// Fails every read that includes this block, even after a power cut, until `repair_block`.
pub fn SimulatedDisk.make_unreadable(edit self, block: Size) { @unreadable.add(block) }

// Does the same for writes. One that includes this block changes no block at all.
pub fn SimulatedDisk.make_unwritable(edit self, block: Size) { @unwritable.add(block) }

// Makes a block readable and writable again. It still holds what it did.
pub fn SimulatedDisk.repair_block(edit self, block: Size) {
  _ = @unreadable.swap_remove(block)
  _ = @unwritable.swap_remove(block)
}

// Cuts the power and brings the disk back in working order, but for its bad blocks. The seed
// decides, for each sector, which of its writes since the last flush survives, if any does.
pub fn SimulatedDisk.cut_power(edit self, seed: Int) {
  var rng = random.new(seed)
  while @unflushed.pop() is some(write) {
    earlier = write.contents else List.filled(@shape.block_size, u8(0))
    edit current = @blocks.get(write.block) else panic("a written block is stored")
    for at in 0..earlier.size by sector_size {
      if rng.chance(0.5) {
        current[at..at + sector_size].copy_from(earlier[at..at + sector_size])
      }
    }
  }

  @repair()
}

pub SimulatedDisk is BlockDevice {
  fn geometry(self) -> Geometry { @shape }

  fn read(edit self, start: Size, edit into: [u8]) -> BlockDevice.read {
    count = @count_blocks(start, into.size)
    if not @start_operation() or includes_any(start, count, @unreadable) { return :failed }

    size = @shape.block_size
    for index in 0..count {
      edit part = into[index * size..(index + 1) * size]
      if @blocks.get(start + index) is some(stored) { part.copy_from(stored) } else { part.fill(0) }
    }

    @traffic.blocks_read += count
    :done
  }

  fn write(edit self, start: Size, contents: [u8]) -> BlockDevice.write {
    count = @count_blocks(start, contents.size)
    if not @start_operation() or includes_any(start, count, @unwritable) { return :failed }

    size = @shape.block_size
    for index in 0..count {
      replaced = @blocks.put(start + index, copy contents[index * size..(index + 1) * size])
      @unflushed.push(Overwritten { block: start + index, contents: replaced })
    }

    @traffic.blocks_written += count
    :done
  }

  fn flush(edit self) -> BlockDevice.flush {
    if not @start_operation() { return :failed }

    @unflushed.clear()
    @traffic.flushes += 1
    :done
  }
}

// Panics if a request breaks the port's rules, so that a test can't take that for a disk error.
fn SimulatedDisk.count_blocks(self, start: Size, byte_count: Size) -> Size {
  count = byte_count / @shape.block_size
  if byte_count % @shape.block_size != 0 { panic("the request covers part of a block") }
  if start + count > @shape.block_count { panic("the request passes the end of the disk") }
  count
}

fn includes_any(start: Size, count: Size, blocks: Set<Int>) -> Bool {
  for block in start..start + count {
    if blocks.has(block) { return true }
  }

  false
}

// Returns false if the operation has to fail.
fn SimulatedDisk.start_operation(edit self) -> Bool {
  left = @operations_left else return true
  if left == 0 {
    if @fails_once { @repair() }
    return false
  }

  @operations_left = left - 1
  true
}
