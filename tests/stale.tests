// Uses a handle after something else has changed its checkpoint.

import ../checkpoint { Checkpoint, Range }
import ../device { BlockDevice, sector_size }
import ../simulated_disk { Traffic }
import ./helpers {
  Ending, copied_disk, end_update, flip_bit, free, header_size, image, in_volume, is_restored,
  on_disk, one_block_update, reopened, room, sample_update, stamped, stamped_disk,
}

with BlockDevice = stamped_disk(100)

type Block = Int where 0 <= it < 100
type Call = write(Block) | discard(Block) | read_first_block | commit | roll_back

fn expect_stale(take volume: Checkpoint, call: Call) {
  BlockDevice.traffic = Traffic {}
  match call {
    :write(block) => expect volume.write(block, stamped(105)) fails :stale_handle
    :discard(block) => expect volume.discard([Range(block, 100)]) fails :stale_handle
    :read_first_block => {
      var contents = List.filled(2 * volume.geometry.block_size, u8(0))
      expect volume.read(0, edit contents) fails :stale_handle
    }
    :commit => expect volume.commit() fails :stale_handle
    :roll_back => expect volume.roll_back() fails :stale_handle
  }

  expect BlockDevice.traffic.blocks_written == 0 and BlockDevice.traffic.blocks_read <= 1
}

fn each_call() -> Call {
  each(Call.roll_back, :commit, :write(0), :write(5), :write(30), :discard(0), :read_first_block)
}

test "a handle can't undo an update that another has committed" {
  first = sample_update()
  reopened().commit()
  expect BlockDevice.write(60, stamped(103, 40)) == :done

  expect_stale(first, each_call())
  expect on_disk(5) == stamped(100)
}

test "a handle can't lose a block that another has saved" {
  var first = sample_update(), second = reopened()
  second.write(30, stamped(103))
  expect first.write(40, stamped(104)) fails :stale_handle

  reopened().roll_back()
  expect is_restored()
}

test "a stale handle still flushes, reads all but block 0, and reports the usage that it knew" {
  var first = one_block_update(), second = reopened()
  second.write(30, stamped(103))

  expect in_volume(first, 30) == stamped(103)
  expect first.flush() succeeds
  expect first.usage().saved_blocks == 2 and second.usage().saved_blocks == 3
  expect in_volume(first, 0) fails :stale_handle
}

test "a stale handle says so before it finds anything else wrong with a write" {
  var first = sample_update()
  reopened().commit()
  expect first.write(59, stamped(103, each(0, 41, 42))) fails :stale_handle
}

test "a stale handle says so before it finds anything else wrong with a discard" {
  var first = sample_update()
  reopened().commit()
  expect first.discard([Range(0, each(0, 101))]) fails :stale_handle
  expect first.discard([]) fails :stale_handle
}

test "a discard makes other handles stale only if it gives a block back" {
  var first = sample_update(), second = reopened()
  expect second.discard([Range(0, 100)]) == 0
  first.write(60, stamped(103))

  second = reopened()
  expect second.discard([Range(0, 100)]) == 1
  expect_stale(first, each_call())
}

test "a handle stays stale when writes and discards lead back to its map" {
  set_time_limit(120s)
  var earlier: List<Checkpoint> = [Checkpoint.begin([free])]
  for _ in 0..200 {
    var volume = reopened()
    volume.write(60, stamped(100, 30))
    expect volume.discard([Range(60, 90)]) == 30 and room(volume) == 39

    BlockDevice.traffic = Traffic {}
    contents = stamped(101)
    for edit handle in earlier {
      expect handle.write(60, contents) fails :stale_handle
      expect handle.discard([Range(60, 90)]) fails :stale_handle
    }

    expect BlockDevice.traffic.blocks_written == 0
    earlier.push(volume)
  }

  reopened().roll_back()
  expect is_restored()
}

test "a handle is stale on a disk with another checkpoint or none, whatever its shape" {
  first = sample_update()
  with BlockDevice = stamped_disk(each(10, 100, 120), each(512, 1024)) {
    if each(true, false) { _ = Checkpoint.begin([Range(5, 10)]) }
    expect_stale(first, each_call())
  }
}

test "a handle works on a larger copy of its disk, but not on a smaller one" {
  first = sample_update()
  if each(true, false) {
    with BlockDevice = copied_disk(99) { expect_stale(first, each_call()) }
  } else {
    with BlockDevice = copied_disk(120) {
      first.roll_back()
      expect is_restored()
    }
  }
}

test "a read on a smaller disk is stale, unless it's out of range or empty" {
  volume = one_block_update()
  with BlockDevice = stamped_disk(50) {
    for (start, count) in [(70, 1), (45, 10), (20, 1)] {
      expect in_volume(volume, start, count) fails :stale_handle
    }

    expect in_volume(volume, 100) fails :out_of_range
    expect in_volume(volume, 20, 0) succeeds
    expect BlockDevice.traffic == Traffic {}
  }
}

test "a read on a smaller disk first reports a partial block, or that the handle needs recovery" {
  var volume = one_block_update(), contents = List.filled(513, u8(0)), small = stamped_disk(50)
  with BlockDevice = edit small {
    for start in [20, 100] {
      expect volume.read(start, edit contents) fails :partial_block
    }
  }

  BlockDevice.fail_once_after(0)
  expect volume.flush() fails :device_failed
  with BlockDevice = edit small {
    for size in [513, 512, 0] {
      expect volume.read(20, edit contents[..size]) fails :needs_recovery
    }
  }

  expect small.traffic == Traffic {}
}

test "a read on a disk with another block size is stale" {
  volume = one_block_update()
  with BlockDevice = stamped_disk(100, 1024) {
    var contents = List.filled(each(512, 1024), u8(0))
    expect volume.read(20, edit contents) fails :stale_handle
    expect BlockDevice.traffic == Traffic {}
  }
}

test "a read on a larger disk reads just its block" {
  volume = one_block_update()
  with BlockDevice = copied_disk(120) {
    expect in_volume(volume, 5) == stamped(100)
    expect BlockDevice.traffic == Traffic { blocks_read: 1 }

    volume.roll_back()
    expect is_restored()
  }
}

type BlockCount = Int where 1 <= it <= 120
type Sectors = Int where 1 <= it <= 3

// The simulated disk panics at a request that passes its end, or covers part of a block.
test "a handle sends nothing to a disk that it doesn't fit, and reads any other" (
  own_sectors: Sectors,
  disk_sectors: Sectors,
  block_count: BlockCount,
  ends: (Block, Block),
  call: Call,
) {
  block_size = own_sectors * sector_size
  volume = with BlockDevice = stamped_disk(100, block_size) { sample_update() }
  start = min(ends.0, ends.1)
  count = max(ends.0, ends.1) + 1 - start
  var contents = List.filled(count * block_size, u8(0))

  with BlockDevice = stamped_disk(block_count, disk_sectors * sector_size) {
    if disk_sectors != own_sectors or block_count < 100 {
      expect volume.read(start, edit contents) fails :stale_handle
      expect BlockDevice.traffic == Traffic {}
      expect_stale(volume, call)
      expect BlockDevice.traffic == Traffic {}
    } else if start > 0 {
      volume.read(start, edit contents)
      expect contents == image(Range(start, start + count))
      expect BlockDevice.traffic == Traffic { blocks_read: count }
    }
  }
}

test "neither recovery nor a wrong bit in the header makes a handle stale" {
  first = sample_update()
  _ = reopened()
  flip_bit(0, each(0..header_size))
  first.roll_back()
  expect is_restored()
}

test "a handle outlives damage to all of the header's fields, or to all of its checksum" {
  first = sample_update()
  (fields, checksum, some_of_each) = (Range(16, 61), Range(61, 65), Range(59, 63))
  damage = each(fields, checksum, some_of_each)
  for at in damage.start..damage.end { flip_bit(0, at) }
  first.roll_back()
  expect is_restored()
}

test "a wrong bit in the header doesn't revive a stale handle" {
  first = sample_update()
  if each(true, false) {
    end_elsewhere(each(Ending.interrupted_rollback, :commit), begins_another: true)
  } else {
    var second = reopened()
    second.write(30, stamped(103))
  }

  flip_bit(0, each(0..header_size))
  expect_stale(first, :commit)
}

test "a committed block 0 that resembles the header doesn't revive a stale handle" {
  first = sample_update()
  var second = reopened(), near_header = on_disk(0)
  for at in [0, 1, 2, 3, 4, 16] { near_header[at] ^= 1 }
  second.write(0, near_header)
  second.commit()
  expect_stale(first, each_call())
}

// What something else can do while the checkpoint is open.
type Meddling = write(Block) | discard(Block) | read(Block) | cut_power
type Meddlings = List<Meddling> where it.size <= 20

// No checkpoint can begin while a rollback is unfinished.
fn end_elsewhere(ending: Ending, begins_another: Bool) {
  end_update(reopened(), ending)
  if begins_another and ending != :interrupted_rollback { _ = Checkpoint.begin([free]) }
}

test "a handle is refused exactly when something else has changed its checkpoint" (
  meddlings: Meddlings,
  ending: Ending?,
  begins_another: Bool,
  call: Call,
) {
  var first = sample_update(), is_stale = ending is not none
  for meddling in meddlings {
    var other = reopened()
    match meddling {
      :write(block) => {
        other.write(block, stamped(103))
        if block is not (0 | 5 | 10..=13 | 20) { is_stale = true }
      }
      // This can only give back what another meddling wrote, which made the handle stale already.
      :discard(block) => _ = other.discard([Range(block, 100)])
      :read(block) => _ = in_volume(other, block)
      :cut_power => BlockDevice.cut_power(meddlings.size)
    }
  }

  if ending is some(how) { end_elsewhere(how, begins_another) }
  if is_stale { return expect_stale(first, call) }

  first.write(0, stamped(104, 2))
  expect in_volume(first, 0, 2) == stamped(104, 2)
  first.roll_back()
  expect is_restored()
}
