// Stops the disk partway through each kind of call, and checks what's left. Blocks have two sectors
// here, so that a power cut can tear them.
//
// The numbers for `interrupt` and `break_disk_after` count the reads, writes and flushes of the
// call that's being stopped, so that each gets its turn to fail. Those for `cut_power` are only
// seeds.

import random
import ../checkpoint { Checkpoint, Problem, Range }
import ../device { BlockDevice }
import ./helpers {
  Stamp, copy_operations, first_stamp, free, image, in_volume, is_allowed, is_as_new, is_restored,
  marking_operations, on_disk, reopened, room, stamped, stamped_disk, used,
}

// This disk is twice the usual size, so that its journal can grow to several pages.
const size = 200
const ample_free = Range(used.end, size)

with BlockDevice = stamped_disk(size, 1024)

fn updated() -> Checkpoint {
  var volume = Checkpoint.begin([ample_free])
  volume.write(0, stamped(100, 3))
  volume.write(40, stamped(101))
  volume.flush()
  volume
}

const begin_operations = 9

// Giving block 0 back takes two reads, two writes and two flushes.
const closing_operations = 6
const commit_operations = 1 + closing_operations

// These are for that update, which saves three runs. Block 1 is unwritable in the forced rollback.
const rollback_operations = marking_operations + 3 * copy_operations + closing_operations
const forced_rollback_operations = 19

// A lasting failure would hide an error that's ignored, since the next operation reports it anyway.
fn break_disk_after(operations: Size) {
  if each(true, false) {
    BlockDevice.fail_after(operations)
  } else {
    BlockDevice.fail_once_after(operations)
  }
}

// Breaks the disk at each of a call's operations, and then lets it finish, which returns true.
fn interrupt(operations: Size, call: fn() fails Problem) -> Bool {
  allowed = each(0..=operations)
  break_disk_after(allowed)
  if allowed < operations { expect call() fails :device_failed } else { call() }
  allowed == operations
}

test "an interrupted begin leaves the volume as it was" {
  break_disk_after(each(0..begin_operations))
  expect Checkpoint.begin([ample_free]) fails :device_failed

  BlockDevice.cut_power(each(0..16))
  if checkpoint.recover() is :open(volume) { volume.roll_back() }
  expect is_as_new(used)
}

test "an interrupted commit is either complete or can still be rolled back" {
  volume = updated()
  break_disk_after(each(0..commit_operations))
  expect volume.commit() fails :device_failed

  BlockDevice.cut_power(each(0..16))
  if checkpoint.recover() is :open(again) {
    expect in_volume(again, 0, 3) == stamped(100, 3)
    again.roll_back()
    expect is_as_new(used)
  } else {
    expect on_disk(0) == stamped(100) and on_disk(40) == stamped(101)
  }
}

test "an interrupted rollback is finished, and never leaves a half-restored volume open" {
  volume = updated()
  break_disk_after(each(0..rollback_operations))
  expect volume.roll_back() fails :device_failed

  seed = each(0..4)
  BlockDevice.cut_power(seed)

  // Recovery is interrupted too, a little later each time.
  for operations in 0..20 {
    BlockDevice.fail_after(operations)
    found = checkpoint.recover() catch :device_failed {
      BlockDevice.cut_power(seed + operations)
      continue
    }

    BlockDevice.repair()
    if take found is :open(again) {
      expect in_volume(again, 0, 3) == stamped(100, 3) and in_volume(again, 40) == stamped(101)
      again.roll_back()
    }

    break
  }

  expect is_as_new(used)
}

test "recovery says when it has finished a rollback" {
  volume = updated()
  BlockDevice.fail_after(marking_operations + 2 * copy_operations)
  expect volume.roll_back() fails :device_failed

  BlockDevice.cut_power(each(0..4))
  expect checkpoint.recover() is :rolled_back
  expect is_as_new(used)
}

test "a disk error during a read is reported, and the read can be tried again" {
  volume = updated()
  BlockDevice.fail_once_after(each(0..3))
  expect in_volume(volume, 0, 3) fails :device_failed
  expect in_volume(volume, 0, 3) == stamped(100, 3)
}

test "a flush that fails isn't passed off as done by the next one" {
  var volume = updated()
  BlockDevice.fail_once_after(0)
  expect volume.flush() fails :device_failed
  expect volume.flush() fails :needs_recovery
}

test "a disk error during recovery isn't taken for damage, or for no checkpoint" {
  _ = updated()
  BlockDevice.fail_once_after(each(0..3))
  expect checkpoint.recover() fails :device_failed

  reopened().roll_back()
  expect is_as_new(used)
}

test "an interrupted force_commit can be repeated" {
  _ = updated()
  break_disk_after(each(0..8))
  expect checkpoint.force_commit() fails :device_failed

  BlockDevice.cut_power(each(0..16))
  checkpoint.force_commit()
  expect on_disk(0) == stamped(100) and on_disk(40) == stamped(101)
}

test "an interrupted forced rollback can be repeated" {
  _ = updated()
  BlockDevice.make_unwritable(1)
  allowed = each(0..=forced_rollback_operations)
  BlockDevice.fail_after(allowed)
  if allowed == forced_rollback_operations {
    expect checkpoint.force_roll_back() succeeds
    return
  }

  expect checkpoint.force_roll_back() fails :device_failed

  // Only the last flush comes after the header has gone.
  BlockDevice.cut_power(each(0..16))
  outcome = checkpoint.force_roll_back()
  expect outcome == :rolled_back([Range(1, 2)])
    or (outcome == :no_checkpoint and allowed == forced_rollback_operations - 1)
  expect is_restored(but_for: [Range(1, 2)])
}

test "one disk error, even in the last flush, doesn't hide what a forced rollback lost" {
  _ = updated()
  BlockDevice.make_unwritable(1)
  BlockDevice.fail_once_after(each(0..forced_rollback_operations))
  outcome = checkpoint.force_roll_back() catch :device_failed {
    if each(true, false) { BlockDevice.cut_power(each(0..8)) }
    checkpoint.force_roll_back()
  }

  expect outcome == :rolled_back([Range(1, 2)])
  expect is_restored(but_for: [Range(1, 2)])
}

test "a volume that a forced rollback has half restored can only be rolled back" {
  _ = updated()
  BlockDevice.fail_after(9)  // This is just after blocks 1 and 2 are copied.
  expect checkpoint.force_roll_back() fails :device_failed

  BlockDevice.repair()
  expect is_as_new(Range(1, 3)) and on_disk(40) == stamped(101)
  BlockDevice.cut_power(each(0..4))
  expect checkpoint.force_commit() fails :damaged
  expect checkpoint.recover() is :rolled_back and is_as_new(used)
}

test "a new checkpoint doesn't trample one whose end was never flushed" {
  volume = updated()
  BlockDevice.fail_after(commit_operations - 1)
  expect volume.commit() fails :device_failed

  break_disk_after(each(0..8))
  expect Checkpoint.begin([ample_free]) fails :device_failed
  BlockDevice.cut_power(each(0..16))
  if checkpoint.recover() is :open(again) { again.roll_back() }
  expect is_as_new(used) or (on_disk(0) == stamped(100) and on_disk(40) == stamped(101))
}

test "a header that was never flushed isn't trusted" {
  var volume = Checkpoint.begin([ample_free])
  break_disk_after(each(0..8))
  expect volume.write(5, stamped(100)) fails :device_failed

  BlockDevice.repair()
  volume = reopened()
  volume.write(5, stamped(100))
  BlockDevice.cut_power(each(0..16))
  reopened().roll_back()
  expect is_as_new(used)
}

test "a write over the whole journal and many hiding places can stop anywhere" {
  var volume = updated()
  for block in 4..120 by 2 { volume.write(block, stamped(102)) }
  expect volume.usage().metadata_blocks == 4

  _ = interrupt(operations: 27, call: () => volume.write(160, stamped(103, 40)))
  BlockDevice.cut_power(each(0..8))
  volume = reopened()
  expect in_volume(volume, 0) == stamped(100)
  volume.roll_back()
  expect is_as_new(used)
}

test "a write that skips most of its blocks can stop anywhere" {
  with BlockDevice = stamped_disk(100) {
    var volume = Checkpoint.begin([free])
    var contents = image(Range(1, used.end), differing: [10, 11])
    contents[40 * 512 - 1] ^= 1
    _ = interrupt(operations: 12, call: () => volume.write(1, contents))

    BlockDevice.cut_power(each(0..8))
    volume = reopened()
    for block in 0..60 {
      held = in_volume(volume, block)
      expect held == stamped(first_stamp(block))
        or (block is 10 | 11 | 40 and held == contents[(block - 1) * 512..][..512])
    }

    volume.roll_back()
    expect is_as_new(used)
  }
}

test "a write that skips blocks between its hiding places and the journal can stop anywhere" {
  // The checkpoint takes the highest free blocks, which have used ones between them.
  gaps = List.filled_by(8, index => Range.single(184 + 2 * index))
  var volume = Checkpoint.begin([free] + gaps)
  volume.write(5, stamped(100, 2))
  volume.flush()

  contents = image(Range(183, 200), differing: [185, 191])
  is_finished = interrupt(operations: 32, call: () => volume.write(183, contents))
  BlockDevice.repair()
  if is_finished { volume.flush() }

  BlockDevice.cut_power(each(0..4))
  volume = reopened()
  expect in_volume(volume, 5, 2) == stamped(100, 2)
  if is_finished { expect in_volume(volume, 183, 17) == contents }
  volume.roll_back()
  expect is_as_new(used)
  for block in 183..200 by 2 { expect is_as_new(Range.single(block)) }
}

test "a write that compacts the journal can stop anywhere" {
  var volume = Checkpoint.begin([ample_free])
  for block in 60..108 { volume.write(block, stamped(100)) }
  volume.flush()
  expect volume.usage().metadata_blocks == 3

  is_finished = interrupt(operations: 10, call: () => volume.write(108, stamped(100)))
  if is_finished { expect volume.usage().metadata_blocks == 2 }

  BlockDevice.cut_power(each(0..16))
  volume = reopened()
  volume.write(0, stamped(101, 60))
  expect in_volume(volume, 60, 48) == stamped(100, 48)
  volume.roll_back()
  expect is_as_new(used)
}

test "the old journal's blocks can be reused as soon as it's compacted" {
  var volume = Checkpoint.begin([ample_free])
  for block in 60..=108 { volume.write(block, stamped(100)) }

  break_disk_after(each(0..9))
  expect volume.write(1, stamped(101, 10)) fails :device_failed
  BlockDevice.cut_power(each(0..4))
  reopened().roll_back()
  expect is_as_new(used)
}

// Interrupts a discard and cuts the power, and checks that all `count` blocks were given back or
// none. Returns the recovered checkpoint.
fn expect_all_or_none(
  take volume: Checkpoint,
  ranges: [Range],
  count: Size,
  operations: Size,
) -> Checkpoint {
  volume.flush()
  before = room(volume)
  var given_back = 0
  is_finished = interrupt(operations, () => given_back = volume.discard(ranges))
  if is_finished { expect given_back == count }

  BlockDevice.cut_power(each(0..8))
  recovered = reopened()
  expect room(recovered) == before + count or (room(recovered) == before and not is_finished)
  recovered
}

test "an interrupted discard gives back all of its blocks or none" {
  with BlockDevice = stamped_disk(100, each(512, 1024)) {
    var volume = Checkpoint.begin([free])
    volume.write(60, stamped(100, 10))
    expect room(volume) == 29

    volume = expect_all_or_none(volume, [Range(60, 65), Range(66, 70)], count: 9, operations: 5)
    expect in_volume(volume, 65) == stamped(100)
    volume.roll_back()
    expect is_as_new(used)
  }
}

test "a discard whose journal goes in the blocks that it gives back can stop anywhere" {
  var volume = Checkpoint.begin([ample_free])
  volume.write(60, stamped(100, 137))
  expect volume.usage().spare_blocks == 0

  evens = List.filled_by(69, index => Range.single(60 + 2 * index))
  volume = expect_all_or_none(volume, evens, count: 69, operations: 6)
  for block in 61..196 by 2 { expect in_volume(volume, block) == stamped(100) }
  volume.roll_back()
  expect is_as_new(used)
}

test "a discard that replaces several of the journal's pages can stop anywhere" {
  var volume = updated()
  for block in 60..180 by 2 { volume.write(block, stamped(102)) }
  for block in 4..30 by 2 { volume.write(block, stamped(103)) }
  expect volume.usage().metadata_blocks == 4

  volume = expect_all_or_none(volume, [Range(0, 170)], count: 55, operations: 7)
  expect in_volume(volume, 0, 3) == stamped(100, 3) and in_volume(volume, 170) == stamped(102)
  volume.roll_back()
  expect is_as_new(used)
}

test "a long update with many failures loses neither a flushed write nor the rollback" (seed: Int) {
  var rng = random.new(seed), volume = Checkpoint.begin([ample_free])

  // The stamps that each block's sectors may have. It's empty for a block that may hold anything.
  var allowed = List.filled(size, List<Stamp>())
  for block in used.start..used.end { allowed[block].push(first_stamp(block)) }

  for stamp in 100..250 {
    start = rng.below(size)
    end = min(start + 1 + rng.below(3), size)
    if rng.chance(0.3) { BlockDevice.fail_after(rng.below(15)) }
    if rng.chance(0.2) { BlockDevice.fail_once_after(rng.below(15)) }

    {
      volume.write(start, stamped(stamp, end - start))
      volume.flush()
      for block in start..end { allowed[block] = [stamp] }
    } catch problem {
      if problem is not :no_room(_) {
        expect problem == :device_failed
        if rng.chance(0.7) { BlockDevice.cut_power(rng.below(1000)) } else { BlockDevice.repair() }
        volume = reopened()
        for edit stamps in allowed[start..end] {
          if not stamps.is_empty() { stamps.push(stamp) }
        }
      }
    }

    BlockDevice.repair()
  }

  for block, stamps in allowed { expect is_allowed(in_volume(volume, block), stamps) }

  volume.roll_back()
  expect is_as_new(used)
}
