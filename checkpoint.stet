// Makes the writes to a volume undoable, by keeping what they overwrite in its own free space.
//
//     with BlockDevice = edit disk {
//       var volume = Checkpoint.begin([Range(600, 1000)])  // These blocks are free.
//       volume.write(7, new_contents)
//       if update_worked { volume.commit() } else { volume.roll_back() }
//     }
//
// Each call that uses the disk claims to report any disk error, and to write nothing after it. The
// exception is `force_roll_back`, whose job is to get past them.
//
// This file has the public calls and their claims. README.md lists the files that do the work.

pub module

part internal/checkpoint_proofs, internal/writing

import ./device { BlockDevice, BlockSize, Geometry }
import ./internal/block_io { Copier }
import ./internal/block_zero
import ./internal/blocks { includes, is_ascending }
import ./internal/compare { has_compared }
import ./internal/format
import ./internal/journal { Journal, has_seen_header }
import ./internal/ledger {
  Demand, Ledger, Plan, describes, discard_extends_history, is_homeward, is_metadata, is_rewrite,
  is_sound, keeps_copies, occupied, plan_extends_history, spare_outside,
}
import ./internal/problem
import ./internal/range_map
import ./internal/rollback
import ./internal/upkeep { is_journal_write, is_up_to_date, keeps_changed, unlisted }

pub type Range = blocks.Range
pub type Problem = problem.Problem
pub type Shortage = problem.Shortage

// An open checkpoint of the disk that provides BlockDevice. Until it ends, every read and write of
// that disk has to go through it. It borrows block 0 for its header, and keeps what the volume has
// there in a free block, the stand-in.
//
// A handle is stale once something else has ended its checkpoint, begun rolling it back, made a
// first write under it or given a block back. Its writes, discards, commit, rollback and reads of
// block 0 then fail with `stale_handle`. On a disk that it doesn't fit, so do reads of any block.
// This only protects calls that take turns, and not two handles that are used at the same moment.
pub unique type Checkpoint {
  // The disk's shape when the checkpoint was taken. Blocks that were added since aren't used.
  pub readonly geometry: Geometry,
  ledger: Ledger,
  journal: Journal,
  copier: Copier,
  // False while the disk is being changed, so it stays false if the device fails partway.
  is_in_step: Bool = true,
}
  claim @journal.block_size == @geometry.block_size
  claim @ledger.roles.block_count == @journal.header.block_count == @geometry.block_count
  // The journal has been given all that recovery needs to rebuild this ledger.
  claim if @is_in_step { is_up_to_date(@journal, @ledger) }
  // Every block that was in use keeps exactly one copy, whatever is written or discarded.
  claim every method { keeps_copies(old @ledger, @ledger) }

pub data Usage {
  // Blocks whose original contents are being kept, and that a rollback would write.
  saved_blocks: Size,
  // Blocks that hold the journal and block 0's stand-in.
  metadata_blocks: Size,
  // Free blocks that neither the file system nor the checkpoint holds.
  spare_blocks: Size,
  // Entries in the range map.
  ranges: Size,
}

// Takes a checkpoint. Every block outside `free` is taken to be in use. The ranges may overlap, and
// be in any order. It needs a few free blocks for itself, and saves block 0 at once.
pub fn Checkpoint.begin(free: [Range]) -> Checkpoint fails Problem uses BlockDevice {
  claim (fails :device_failed) == block_io.has_failed()
  claim before BlockDevice.write { not block_io.has_failed() }

  claim if succeeds { is_sound(result.ledger, free) }
  claim before upkeep.record { has_made_copies() }

  geometry = BlockDevice.geometry()
  if free.any(range => range.end > geometry.block_count) { fail Problem.out_of_range }

  first_block = read_first_block(geometry)
  if format.looks_like_any_header(first_block) { fail Problem.already_open }

  var ledger = Ledger.with_free(geometry.block_count, free), copier = Copier(geometry.block_size)
  (plan, stand_in) = borrow_first_block(edit ledger, geometry.block_size)
  copier.run_all(plan.transfers)

  var log = Journal.create(geometry, first_block, stand_in)
  upkeep.record(ledger.snapshot(), edit log, edit ledger)
  Checkpoint { geometry, ledger, journal: log, copier }
}

pub type Recovery =
  | no_checkpoint
  // It can be written to, committed or rolled back, as if nothing had happened.
  | open(Checkpoint)
  // A rollback had been interrupted, and has now been finished.
  | rolled_back

// Looks for a checkpoint on the disk. Call it at each start, before the volume is used, and after
// any call that fails with `device_failed`. This alone doesn't make an earlier handle stale, but
// none should be used after such a failure.
pub fn recover() -> Recovery fails Problem uses BlockDevice {
  claim (fails :device_failed) == block_io.has_failed()
  claim before BlockDevice.write { not block_io.has_failed() }

  volume = load() else return :no_checkpoint
  if not volume.journal.header.is_rolling_back { return :open(volume) }
  volume.roll_back()
  :rolled_back
}

// Reads the disk's checkpoint, if it has one, whether or not its rollback has begun.
fn load() -> Checkpoint? {
  disk = BlockDevice.geometry()
  first_block = read_first_block(disk)
  header = try find_header(first_block, disk)

  geometry = Geometry { ..disk, block_count: header.block_count }
  log = Journal.load(geometry, first_block, header)
  metadata = log.pages + [header.stand_in]
  ledger = Ledger.replay(geometry.block_count, log.records, metadata) else fail Problem.damaged
  if not ledger.is_changed(Range.single(0)) { fail Problem.damaged }

  Checkpoint { geometry, ledger, journal: log, copier: Copier(geometry.block_size) }
}

// The way out when `recover` fails with `damaged`: commits without reading the journal, so that the
// volume gets its block 0 back. It still fails if the header is damaged, or a rollback had begun.
// It does nothing if there's no checkpoint.
pub fn force_commit() fails Problem uses BlockDevice {
  claim (fails :device_failed) == block_io.has_failed()
  claim before BlockDevice.write { not block_io.has_failed() }

  geometry = BlockDevice.geometry()
  header = find_header(read_first_block(geometry), geometry) else return
  if header.is_rolling_back or not 0 < header.stand_in < header.block_count { fail Problem.damaged }

  block_zero.close(header.stand_in, geometry.block_size)
}

pub type ForcedRollback =
  | no_checkpoint
  // These blocks were lost. The ranges are sorted and merged, and there may be none.
  | rolled_back(List<Range>)

// The way out when a bad block stops a rollback: restores all that it can, and ends the checkpoint.
// A block is lost if three tries to read its copy fail, or three tries to write it. It still needs
// the header, the journal, block 0 and flushes to work, and can be called again if they don't.
pub fn force_roll_back() -> ForcedRollback fails Problem uses BlockDevice {
  claim if succeeds and result is :no_checkpoint { BlockDevice.write never called }
  claim if fails and not (fails :device_failed) { BlockDevice.write never called }

  var volume = load() else return :no_checkpoint
  :rolled_back(rollback.salvage(volume.ledger, edit volume.journal, edit volume.copier))
}

// Fills `into` with whole blocks, from block `start` on. A free block that hasn't been written
// since the checkpoint, or since it was given back, may hold anything, and may change from one read
// to the next.
pub fn Checkpoint.read(self, start: Size, edit into: [u8]) fails Problem uses BlockDevice {
  claim (fails :device_failed) == block_io.has_failed()
  claim if succeeds and start == 0 and not into.is_empty() { has_seen_header(@journal.header) }

  // Whatever disk it's used on, it only asks for whole blocks that the disk has.
  claim before BlockDevice.read(from, buffer) { is_on_disk(from, buffer.size) }

  @check_in_step()
  range = covered_blocks(@geometry, start, into.size)
  if range.is_empty() { return }

  // Only the header says where the stand-in is now.
  if range.has(0) { @journal.check_current() } else { @journal.check_geometry() }
  block_zero.read(range, edit into, @stand_in(), @geometry.block_size)
}

// Writes whole blocks, from block `start` on, after moving aside whatever rollback needs. If
// there's no room for that, it fails with `no_room` and changes nothing.
//
// It skips each block that was in use at the checkpoint, hasn't been saved, and already holds its
// bytes. Those take no room, so an image of the used blocks only costs what differs. A block that
// was free is never skipped, so an image should leave those out.
pub fn Checkpoint.write(edit self, start: Size, contents: [u8]) fails Problem uses BlockDevice {
  spec block_size = old @geometry.block_size
  spec end = start + contents.size / block_size

  claim (fails :device_failed) == block_io.has_failed()
  claim before BlockDevice.write { not block_io.has_failed() }
  claim before BlockDevice.write { has_seen_header(old @journal.header) }

  // A write that's refused, for whatever reason, changes nothing.
  claim if fails and not (fails :device_failed) {
    BlockDevice.write never called and identical(self, old self)
  }

  // It's refused if what's in its way won't fit elsewhere, and never if its records would fit too.
  // Only the pieces that aren't skipped count.
  claim if succeeds {
    every compare.pieces_to_write returned pieces {
      has_room(old @ledger, first_writes_of(old @ledger, pieces))
    }
  }

  claim if fails :no_room(_) {
    any compare.pieces_to_write(roles, range, bytes, _) returned pieces {
      identical(roles, old @ledger.roles)
        and range.start == start
        and bytes == contents
        and not has_room_with_records(
          old @ledger,
          old @journal,
          first_writes_of(old @ledger, pieces),
        )
    }
  }

  // Room apart, it only refuses a bad request, a header for block 0, or a handle that's stale
  // or out of step.
  claim if fails and old @is_in_step {
    fails :device_failed
      or fails :no_room(_)
      or Journal.check_current failed :stale_handle
      or covered_blocks(old @geometry, start, contents.size) failed
      or (start == 0 and format.looks_like_any_header returned true)
  }

  // What it accepts for block 0 wouldn't be taken for a header.
  claim if succeeds and start == 0 and not contents.is_empty() {
    not format.looks_like_any_header(contents)
  }

  // Rewriting blocks never runs out of room, and nor does skipping them.
  claim if fails :no_room(_) {
    any block in start..end {
      was = (old @ledger).roles.at(block)
      was != :changed
        and (was != :original or has_compared(block, contents, block - start, block_size, false))
    }
  }

  // An original block is only saved if it was read and found to differ, and only skipped if it was
  // found to be the same. No other block is skipped.
  claim if succeeds {
    every block in 0..@geometry.block_count {
      was = (old @ledger).roles.at(block)
      now = @ledger.roles.at(block)
      if not start <= block < end {
        was != :original or now == :original
      } else if was == :original {
        now is some(:original | :changed)
          and has_compared(block, contents, block - start, block_size, now == :original)
      } else {
        now == :changed
      }
    }
  }

  // Even one that goes on to fail never plans to save a block that wasn't found to differ.
  claim before Ledger.vacate(_, ranges) {
    every block: Int {
      if includes(ranges, block) and (old @ledger).roles.at(block) == :original {
        has_compared(block, contents, block - start, block_size, false)
      }
    }
  }

  // One that skips all of its blocks leaves the disk alone.
  claim if succeeds and every block in start..end { @ledger.roles.at(block) == :original } {
    BlockDevice.write never called and BlockDevice.flush never called and identical(self, old self)
  }

  // One that's accepted is passed on as it was given, but for the blocks that are skipped.
  claim if succeeds and not contents.is_empty() {
    any Checkpoint.write_pieces(_, pieces, range, bytes) returned _ {
      range.start == start and bytes == contents and every block in start..end {
        includes(pieces, block) == (@ledger.roles.at(block) == :changed)
      }
    }
  }

  // The first write to a block waits for the journal.
  claim before Checkpoint.write_pieces(_, pieces, _, _) {
    Journal.publish returned _ or every piece in pieces { is_rewrite(old @ledger.roles, piece) }
  }

  // However large it is, it waits for the disk once to move the journal, twice to extend it and
  // twice to compact it.
  claim BlockDevice.flush.calls.size <= 5

  // After a disk error, this handle writes nothing more.
  claim if fails :device_failed { not @is_in_step }
  claim if not old @is_in_step { fails :needs_recovery }

  @check_can_change()
  range = covered_blocks(@geometry, start, contents.size)
  if range.is_empty() { return }
  if start == 0 and format.looks_like_any_header(contents) { fail Problem.reserved_signature }

  // A rewrite has nothing to compare or move.
  if @ledger.is_changed(range) { return @write_pieces([range], range, contents) }

  size = @geometry.block_size
  pieces = compare.pieces_to_write(@ledger.roles, range, contents, size) catch :device_failed {
    @is_in_step = false
    fail Problem.device_failed
  }

  prove range.end == end
  prove every block: Int {
    if includes(pieces, block) { start <= block < end }
  }

  first_writes = @ledger.without_rewrites(pieces)
  if not first_writes.is_empty() {
    prove any block in start..end {
      includes(pieces, block) and @ledger.roles.at(block) != :changed
    }

    @check_room_for(first_writes)
    @clear_way(first_writes)
  }

  prove every block in start..range.end {
    includes(pieces, block) or @ledger.roles.at(block) == :original
  }

  prove every block in start..range.end {
    includes(pieces, block) == (@ledger.roles.at(block) == :changed)
  }

  prove if pieces.first() is some(piece) {
    start <= piece.start < end and @ledger.roles.at(piece.start) == :changed
  }

  @write_pieces(pieces, range, contents)
}

// Says that the file system no longer needs these blocks, and returns how many were given back.
// Those are the ones that were free at the checkpoint and have been written, apart from block 0.
// They become spare, and the rest are ignored. The ranges may overlap, and be in any order.
//
// It's never refused for room. If it's interrupted, it has given back all of those blocks or none,
// and either way they may hold anything.
pub fn Checkpoint.discard(edit self, ranges: [Range]) -> Size fails Problem uses BlockDevice {
  claim (fails :device_failed) == block_io.has_failed()
  claim before BlockDevice.write { not block_io.has_failed() }
  claim before BlockDevice.write { has_seen_header(old @journal.header) }

  // It's never refused for room, and one that's refused changes nothing.
  claim fails
    == (block_io.has_failed()
      or not old @is_in_step
      or Journal.check_current failed :stale_handle
      or ranges.any(range => range.end > @geometry.block_count))

  claim never fails :no_room(_)
  claim if fails and not (fails :device_failed) {
    BlockDevice.write never called and identical(self, old self)
  }

  // It gives back just the written blocks in the ranges that were free, and not block 0.
  claim every free: List<Range> {
    if succeeds and is_sound(old @ledger, free) {
      every block in 0..@geometry.block_count {
        was = (old @ledger).roles.at(block)
        is_given =
          block > 0 and includes(ranges, block) and includes(free, block) and was == :changed
        if is_given or was is some(:spare | :metadata) {
          @ledger.roles.at(block) is some(:spare | :metadata)
        } else {
          @ledger.roles.at(block) == was
        }
      }
    }
  }

  claim if succeeds {
    @ledger.spare_count + @journal.pages.size
        == old @ledger.spare_count + old @journal.pages.size + result
      and @ledger.spare_count >= old @ledger.spare_count
      and @ledger.saved_count == old @ledger.saved_count
  }

  // It never writes over a saved block, or a block that the file system keeps.
  claim before block_io.write(to, contents) {
    is_journal_write(old @ledger, to, contents.size, old @geometry.block_size)
      or (contents.size == old @geometry.block_size and (old @ledger).gives_back(ranges, to))
  }

  // It publishes a header with a higher count, or else leaves the disk alone.
  claim if succeeds {
    @journal.header.given_back == old @journal.header.given_back + result
  }

  claim if succeeds and result > 0 { Journal.publish returned _ }
  claim if succeeds and result == 0 {
    BlockDevice.write never called and BlockDevice.flush never called
  }

  claim BlockDevice.flush.calls.size <= 2 and Copier.run never called

  // After a disk error, this handle writes nothing more.
  claim if fails :device_failed { not @is_in_step }
  claim if not old @is_in_step { fails :needs_recovery }

  @check_can_change()
  if ranges.any(range => range.end > @geometry.block_count) { fail Problem.out_of_range }

  changes = @ledger.give_back(ranges)
  proof discard_extends_history(changes, old @ledger, @ledger, @journal.records)
  if changes.is_empty() { return 0 }

  @is_in_step = false
  count = range_map.blocks_with(changes, :spare)
  upkeep.record_discard(changes, count, edit @journal, edit @ledger)
  @is_in_step = true
  count
}

// Makes the writes so far survive a power cut.
pub fn Checkpoint.flush(edit self) fails Problem uses BlockDevice {
  claim (fails :device_failed) == block_io.has_failed()
  claim if succeeds { BlockDevice.flush returned :done }

  @check_in_step()
  @is_in_step = false
  block_io.flush()
  @is_in_step = true
}

// Keeps what was written, and ends the checkpoint.
pub fn Checkpoint.commit(take self) fails Problem uses BlockDevice {
  claim (fails :device_failed) == block_io.has_failed()
  claim before BlockDevice.write { not block_io.has_failed() }
  claim before BlockDevice.write { has_seen_header(old @journal.header) }
  claim fails
    == (block_io.has_failed() or not @is_in_step or Journal.check_current failed :stale_handle)

  claim BlockDevice.read.calls.size <= 3 and BlockDevice.write.calls.size <= 2
  claim BlockDevice.flush.calls.size <= 2
  claim before BlockDevice.write(start, contents) {
    start == 0 and contents.size == old @geometry.block_size
  }

  claim if succeeds { block_zero.close(@stand_in(), _) returned _ }

  @check_in_step()
  @journal.check_current()
  block_zero.close(@stand_in(), @geometry.block_size)
}

// Restores every block that was in use at the checkpoint, and ends it.
pub fn Checkpoint.roll_back(take self) fails Problem uses BlockDevice {
  claim (fails :device_failed) == block_io.has_failed()
  claim before BlockDevice.write { not block_io.has_failed() }
  claim before BlockDevice.write { has_seen_header(old @journal.header) }
  claim fails
    == (block_io.has_failed() or not old @is_in_step or Journal.check_current failed :stale_handle)

  // It only copies backups to their homes, and has copied them all before the header goes.
  claim before rollback.restore(transfer, stand_in, _) {
    is_homeward(transfer, old @ledger.roles)
      and stand_in == (old self).stand_in()
      and Journal.start_rollback returned _
  }

  claim before block_zero.close {
    every block in 0..old @geometry.block_count {
      (old @ledger).roles.at(block) is not some(:backup(_))
        or any rollback.restore(transfer, _, _) returned _ { transfer.from.has(block) }
    }
  }

  claim if succeeds { block_zero.close((old self).stand_in(), _) returned _ }

  @check_in_step()
  @journal.check_current()
  rollback.restore_all(@ledger, edit @journal, edit @copier)
}

pub fn Checkpoint.usage(self) -> Usage {
  claim result.spare_blocks == @ledger.roles.total(:spare)

  Usage {
    saved_blocks: @ledger.saved_count,
    metadata_blocks: @journal.pages.size + 1,
    spare_blocks: @ledger.spare_count,
    ranges: @ledger.roles.run_count(),
  }
}

// This flushes first, since after a failed flush a read may return what a power cut would undo.
fn read_first_block(geometry: Geometry) -> List<u8> {
  block_io.flush()
  block_io.read_block(0, geometry.block_size)
}

fn find_header(first_block: [u8], disk: Geometry) -> format.Header? {
  claim if format.decode_header(first_block) is some(found) {
    (fails :wrong_geometry)
      == (disk.block_size != found.block_size or disk.block_count < found.block_count)
  }

  // Up to four wrong bytes never hide a checkpoint.
  claim every written: format.Header {
    if format.is_within_four_bytes(first_block, written) { fails or result is not none }
  }

  if not format.looks_like_any_header(first_block) { return none }
  header = format.decode_header(first_block) else fail Problem.damaged
  if not header.works_on(disk) { fail Problem.wrong_geometry }
  if header.block_count == 0 { fail Problem.damaged }
  header
}

fn covered_blocks(geometry: Geometry, start: Size, byte_count: Size) -> Range {
  claim succeeds
    == (byte_count % geometry.block_size == 0
      and byte_count <= (geometry.block_count - start) * geometry.block_size)

  claim if succeeds {
    result.start == start and result.size() * geometry.block_size == byte_count
  }

  if byte_count % geometry.block_size != 0 { fail Problem.partial_block }
  end = start + byte_count / geometry.block_size
  if end > geometry.block_count { fail Problem.out_of_range }
  Range(start, end)
}

fn Checkpoint.check_in_step(self) {
  if not @is_in_step { fail Problem.needs_recovery }
}

// Fails unless the handle is in step and isn't stale. A disk error puts it out of step.
fn Checkpoint.check_can_change(edit self) {
  @check_in_step()
  @journal.check_current() catch :device_failed {
    @is_in_step = false
    fail Problem.device_failed
  }
}

fn Checkpoint.stand_in(self) -> Size { @journal.header.stand_in }
