// Makes the writes to a volume undoable, by keeping what they overwrite in its own free space.
//
//     with BlockDevice = edit disk {
//       var volume = Checkpoint.begin([Range(600, 1000)])  // These blocks are free.
//       volume.write(7, new_contents)
//       if update_worked { volume.commit() } else { volume.roll_back() }
//     }

pub module

import ./device { BlockDevice, Geometry }
import ./internal/block_io { Copier }
import ./internal/blocks
import ./internal/ledger { Ledger }
import ./internal/problem

pub type Range = blocks.Range
pub type Problem = problem.Problem
pub type Shortage = problem.Shortage

// An open checkpoint of the disk that provides BlockDevice. Until it ends, every read and write of
// that disk has to go through it.
pub unique type Checkpoint {
  pub readonly geometry: Geometry,
  ledger: Ledger,
  copier: Copier,
  // False while the disk is being changed, so it stays false if the device fails partway.
  is_in_step: Bool = true,
}

pub data Usage {
  // Blocks whose original contents are being kept, and that a rollback would write.
  saved_blocks: Size,
  // Free blocks that neither the file system nor the checkpoint has taken.
  spare_blocks: Size,
  // Entries in the range map.
  ranges: Size,
}

// Takes a checkpoint. Every block outside `free` is taken to be in use. The ranges may overlap, and
// be in any order.
pub fn Checkpoint.begin(free: [Range]) -> Checkpoint fails Problem uses BlockDevice {
  geometry = BlockDevice.geometry()
  if free.any(range => range.end > geometry.block_count) { fail Problem.out_of_range }

  ledger = Ledger.with_free(geometry.block_count, free)
  Checkpoint { geometry, ledger, copier: Copier(geometry.block_size) }
}

// Fills `into` with whole blocks, from block `start` on. A free block that hasn't been written
// since the checkpoint may hold anything, and may change from one read to the next.
pub fn Checkpoint.read(self, start: Size, edit into: [u8]) fails Problem uses BlockDevice {
  @check_in_step()
  range = covered_blocks(@geometry, start, into.size)
  if range.is_empty() { return }
  block_io.read(start, edit into)
}

// Writes whole blocks, from block `start` on, after moving aside whatever rollback needs. If
// there's no room for that, it fails with `no_room` and changes nothing.
pub fn Checkpoint.write(edit self, start: Size, contents: [u8]) fails Problem uses BlockDevice {
  @check_in_step()
  range = covered_blocks(@geometry, start, contents.size)
  if range.is_empty() { return }

  is_first_write = not @ledger.is_changed(range)
  if is_first_write { @check_room(range) }

  @is_in_step = false
  if is_first_write { @move_aside(range) }
  block_io.write(start, contents)
  @is_in_step = true
}

// Makes the writes so far survive a power cut.
pub fn Checkpoint.flush(edit self) fails Problem uses BlockDevice {
  @check_in_step()
  @is_in_step = false
  block_io.flush()
  @is_in_step = true
}

// Keeps what was written, and ends the checkpoint.
pub fn Checkpoint.commit(take self) fails Problem uses BlockDevice {
  @check_in_step()
  block_io.flush()
}

// Restores every block that was in use at the checkpoint, and ends it.
pub fn Checkpoint.roll_back(take self) fails Problem uses BlockDevice {
  @check_in_step()
  for transfer in @ledger.rollback_transfers() { @copier.run(transfer) }
  block_io.flush()
}

pub fn Checkpoint.usage(self) -> Usage {
  Usage {
    saved_blocks: @ledger.saved_count,
    spare_blocks: @ledger.spare_count,
    ranges: @ledger.roles.run_count(),
  }
}

fn covered_blocks(geometry: Geometry, start: Size, byte_count: Size) -> Range {
  if byte_count % geometry.block_size != 0 { fail Problem.partial_block }
  end = start + byte_count / geometry.block_size
  if end > geometry.block_count { fail Problem.out_of_range }
  Range(start, end)
}

fn Checkpoint.check_in_step(self) {
  if not @is_in_step { fail Problem.needs_recovery }
}

fn Checkpoint.check_room(self, range: Range) {
  demand = @ledger.demand(range)
  needed = demand.blocks
  if needed > demand.room {
    fail Problem.no_room(Shortage { needed, available: demand.room })
  }
}

fn Checkpoint.move_aside(edit self, range: Range) {
  plan = @ledger.vacate(range)
  for transfer in plan.transfers { @copier.run(transfer) }
}
