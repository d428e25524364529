// Rolls back on a disk with blocks that fail for good.

import random
import ../checkpoint { Checkpoint, Range }
import ../device { BlockDevice }
import ../internal/format
import ./helpers {
  first_stamp, free, highest_spare, is_as_new, is_restored, on_disk, one_block_update, reopened,
  sample_update, stamped, stamped_disk, stand_in_block, used,
}

const zeros = List.filled(512, u8(0))

with BlockDevice = stamped_disk(100)

fn expect_to_lose(take lost: List<Range>) {
  expect checkpoint.force_roll_back() == :rolled_back(lost)
  BlockDevice.cut_power(1)
  expect is_restored(but_for: lost)
}

fn header() -> format.Header {
  format.decode_header(on_disk(0)) else panic("a checkpoint is open")
}

fn stand_in() -> Size { header().stand_in }

// Finds a block's copy by its contents, without asking the checkpoint.
fn find_copy(home: Size) -> Size? {
  original = stamped(first_stamp(home))
  for block in free.start..free.end {
    if on_disk(block) == original and block != stand_in() { return block }
  }

  none
}

fn copy_of(home: Size) -> Size { find_copy(home) else panic("the block was saved") }

test "a block that can't be written doesn't strand the others" {
  volume = sample_update()
  BlockDevice.make_unwritable(11)
  expect volume.roll_back() fails :device_failed
  expect checkpoint.recover() fails :device_failed
  expect checkpoint.force_commit() fails :damaged

  expect_to_lose([Range(11, 12)])
  BlockDevice.traffic.blocks_written = 0
  expect checkpoint.force_roll_back() == :no_checkpoint and BlockDevice.traffic.blocks_written == 0
}

test "an unreadable stand-in stops a rollback and recovery, but costs a forced rollback nothing" {
  volume = one_block_update()
  BlockDevice.make_unreadable(stand_in_block)
  expect volume.roll_back() fails :device_failed
  expect checkpoint.recover() fails :device_failed
  expect_to_lose([])
}

test "a bad spare block or stand-in can stop an update, which works once it's left out" {
  volume = Checkpoint.begin([free])
  bad = each(highest_spare, stand_in())
  if bad == stand_in() {
    BlockDevice.make_unreadable(bad)
    expect volume.commit() fails :device_failed
    expect checkpoint.force_commit() fails :device_failed
  } else {
    BlockDevice.make_unwritable(bad)
    for block in 5..10 {
      var recovered = reopened()
      expect recovered.write(block, stamped(100)) fails :device_failed
    }
  }

  expect_to_lose([])
  var again = Checkpoint.begin([Range(free.start, bad), Range(bad + 1, free.end)])
  again.write(5, stamped(100, 5))
  again.commit()
  for block in 5..10 { expect on_disk(block) == stamped(100) }
}

test "a block whose copy can't be read is left alone" {
  _ = sample_update()
  for block in [copy_of(5), copy_of(12)] { BlockDevice.make_unreadable(block) }
  BlockDevice.make_unwritable(13)

  expect_to_lose([Range(5, 6), Range(12, 14)])
  expect on_disk(5) == stamped(100) and on_disk(12) == stamped(101)
}

test "block 0 comes from its copy, or else from its stand-in, or else is zeros" {
  var volume = sample_update()
  volume.write(0, stamped(103))
  (is_copy_bad, is_stand_in_bad) = (each(false, true), each(false, true))
  if is_copy_bad { BlockDevice.make_unreadable(copy_of(0)) }
  if is_stand_in_bad {
    BlockDevice.make_unreadable(stand_in())
    BlockDevice.make_unwritable(stand_in())
  }

  if not is_copy_bad { return expect_to_lose([]) }
  expect_to_lose([Range(0, 1)])
  expect on_disk(0) == if is_stand_in_bad { zeros } else { stamped(103) }
}

test "block 0's neighbors are restored when they're saved in one run with it" {
  var volume = Checkpoint.begin([free])
  volume.write(20, stamped(100, 5))
  volume.write(99, stamped(101))  // This moves block 0's backup to where there's room after it.
  volume.write(0, stamped(102, 4))
  expect copy_of(3) == copy_of(0) + 3

  for block in [copy_of(0), copy_of(1)] { BlockDevice.make_unreadable(block) }
  expect_to_lose([Range(0, 2)])
}

test "a block 0 that was free is given back, and is never lost" {
  _ = Checkpoint.begin([Range(0, 1), free])
  BlockDevice.make_unreadable(stand_in())
  expect checkpoint.force_roll_back() == :rolled_back([]) and on_disk(0) == zeros
}

test "lost blocks merge across the pieces of a long run" {
  with BlockDevice = stamped_disk(400, 4096) {
    var volume = Checkpoint.begin([Range(200, 400)])
    volume.write(3, stamped(100, 150))
    for block in [66, 67, 152] { BlockDevice.make_unwritable(block) }  // A piece is 64 blocks.

    expect checkpoint.force_roll_back() == :rolled_back([Range(66, 68), Range(152, 153)])
    expect is_as_new(Range(0, 66)) and is_as_new(Range(68, 152)) and is_as_new(Range(153, 200))
  }
}

test "a forced rollback needs the header, the journal and block 0, and can be tried again" {
  _ = sample_update()
  block = each(0, header().last_page)
  if block == 0 and each(true, false) {
    BlockDevice.make_unwritable(block)
  } else {
    BlockDevice.make_unreadable(block)
  }

  expect checkpoint.force_roll_back() fails :device_failed
  BlockDevice.repair_block(block)
  expect_to_lose([])
}

// Fails the first few reads that include one block, and the first few writes that include another.
// A read that fails leaves rubbish in its buffer.
type FlakyBlocks { source: Size, bad_reads: Size, home: Size, bad_writes: Size }

FlakyBlocks is BlockDevice {
  forward geometry, flush

  fn read(edit self, start: Size, edit into: [u8]) -> BlockDevice.read {
    if @bad_reads == 0 or not start <= @source < start + into.size / 512 {
      return BlockDevice.read(start, edit into)
    }

    @bad_reads -= 1
    into.fill(0xee)
    :failed
  }

  fn write(edit self, start: Size, contents: [u8]) -> BlockDevice.write {
    if @bad_writes == 0 or not start <= @home < start + contents.size / 512 {
      return BlockDevice.write(start, contents)
    }

    @bad_writes -= 1
    :failed
  }
}

test "a block that fails twice isn't lost" {
  _ = sample_update()
  home = each(0, 5, 12)
  bad_writes = if home == 0 { 0 } else { each(0, 2) }
  with BlockDevice = FlakyBlocks { source: copy_of(home), bad_reads: 2, home, bad_writes } {
    expect checkpoint.force_roll_back() == :rolled_back([])
  }

  expect is_restored()
}

test "a block is lost at its own third failure, and one that it shares doesn't count" {
  _ = sample_update()
  (home, failures_to_lose) = each((5, 3), (12, 4))  // Block 12 is first tried with its neighbors.
  failures = failures_to_lose - each(0, 1)
  (bad_reads, bad_writes) = each((failures, 0), (0, failures))
  lost: List<Range> = if failures == failures_to_lose { [Range.single(home)] } else { [] }
  with BlockDevice = FlakyBlocks { source: copy_of(home), bad_reads, home, bad_writes } {
    expect checkpoint.force_roll_back() == :rolled_back(lost)
  }

  expect is_restored(but_for: lost)
}

// Anything else is the header, or is or was a page of the journal.
fn is_stamped(contents: [u8]) -> Bool {
  Size.of(contents.load_le64(0)) is some(stamp) and contents == stamped(stamp)
}

test "a forced rollback loses exactly the blocks whose copy or home is bad" (
  seed: Int,
  has_begun: Bool,
) {
  var rng = random.new(seed), volume = Checkpoint.begin([free])
  for stamp in 100..110 {
    volume.write(rng.below(96), stamped(stamp, 1 + rng.below(5))) catch :no_room(_) {}
    if rng.chance(0.1) { volume.write(0, stamped(stamp)) }
  }

  if has_begun {
    BlockDevice.fail_after(rng.below(11))  // Even the shortest rollback takes more operations.
    expect volume.roll_back() fails :device_failed
  }

  BlockDevice.cut_power(seed)
  before = List.filled_by(100, block => on_disk(block))
  copies = List.filled_by(used.end, home => find_copy(home))
  own_first_block = stand_in()

  rate = F64(rng.below(6)) / 10.0
  unreadable = before.map(contents => is_stamped(contents) and rng.chance(rate))
  unwritable = List.filled_by(100, block => block > 0 and rng.chance(rate))
  for block in 0..100 {
    if unreadable[block] { BlockDevice.make_unreadable(block) }
    if unwritable[block] { BlockDevice.make_unwritable(block) }
  }

  :rolled_back(lost) = checkpoint.force_roll_back() else panic("the checkpoint was lost")
  for index, range in lost {
    expect range.start < range.end <= used.end and (index == 0 or lost[index - 1].end < range.start)
  }

  BlockDevice.cut_power(seed)
  for block in 0..100 { BlockDevice.repair_block(block) }
  expect is_restored(but_for: lost)
  for home, place in copies {
    is_lost = place is some(block) and (unreadable[block] or unwritable[home])
    expect lost.any(range => range.has(home)) == is_lost
    if is_lost and home > 0 { expect on_disk(home) == before[home] }
    if is_lost and home == 0 {
      expect on_disk(0) == if unreadable[own_first_block] { zeros } else { before[own_first_block] }
    }
  }
}
