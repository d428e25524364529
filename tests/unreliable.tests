// Runs whole updates on a disk where any operation may fail, even during recovery, and where one
// that fails may still have done part of its work. The free space is scattered, and runs out.

import random
import ../checkpoint { Checkpoint, Range, Recovery }
import ../device { BlockDevice, Geometry, sector_size }
import ./helpers { Stamp, first_stamp, is_allowed, on_disk, room, stamped }

const size = 200
const block_size = 1024

shared type UnreliableDisk {
  contents: List<u8> = List.filled(size * block_size, u8(0)),
  // What a power cut would leave, if it came now.
  durable: List<u8> = List.filled(size * block_size, u8(0)),
  // Where each sector starts that the two may differ in.
  unflushed: List<Size> = [],
  rng: random.Rng,
  failure_rate: F64 = 0.0,
}

UnreliableDisk is BlockDevice {
  fn geometry(self) -> Geometry { Geometry { block_size, block_count: size } }

  fn read(edit self, start: Size, edit into: [u8]) -> BlockDevice.read {
    if @rng.chance(@failure_rate) {
      into.fill(0xee)
      return :failed
    }

    into.copy_from(@contents[start * block_size..][..into.size])
    :done
  }

  fn write(edit self, start: Size, contents: [u8]) -> BlockDevice.write {
    is_failing = @rng.chance(@failure_rate)
    for index, sector in contents.chunks(sector_size) {
      if is_failing and @rng.chance(0.5) { continue }

      at = start * block_size + index * sector_size
      @contents[at..at + sector_size].copy_from(sector)
      if @rng.chance(0.5) {
        @durable[at..at + sector_size].copy_from(sector)
      } else {
        @unflushed.push(at)
      }
    }

    if is_failing { :failed } else { :done }
  }

  fn flush(edit self) -> BlockDevice.flush {
    if @rng.chance(@failure_rate) { return :failed }

    while @unflushed.pop() is some(at) {
      @durable[at..at + sector_size].copy_from(@contents[at..at + sector_size])
    }

    :done
  }
}

fn UnreliableDisk.maybe_cut_power(edit self) {
  if @rng.chance(0.3) { return }
  while @unflushed.pop() is some(at) {
    @contents[at..at + sector_size].copy_from(@durable[at..at + sector_size])
  }
}

with BlockDevice = UnreliableDisk { rng: random.new(0) }

fn after_failure() -> Recovery {
  loop {
    BlockDevice.maybe_cut_power()
    return checkpoint.recover() catch :device_failed { continue }
  }
}

fn begun(free: [Range]) -> Checkpoint {
  loop {
    return Checkpoint.begin(free) catch :device_failed {
      :open(volume) = after_failure() else continue
      volume
    }
  }
}

// Returns once the checkpoint is over, however many tries that takes.
fn end(take first: Checkpoint, commits: Bool) {
  var volume = first
  loop {
    {
      if commits { volume.commit() } else { volume.roll_back() }
      return
    } catch :device_failed {}

    :open(again) = after_failure() else return
    volume = again
  }
}

// Discards the range, and lets the blocks that it should give back hold anything from now on.
fn discard(edit volume: Checkpoint, range: Range, free: [Range], edit allowed: [List<Stamp>]) {
  var known = 0
  for block in max(range.start, 1)..range.end {
    if free.any(each => each.has(block)) and not allowed[block].is_empty() {
      allowed[block] = []
      known += 1
    }
  }

  // An interrupted write or discard may have left others that can be given back.
  before = room(volume)
  count = volume.discard([range]) catch :device_failed {
    :open(again) = after_failure() else panic("the checkpoint was lost")
    volume = again
    expect room(volume) == before or room(volume) >= before + known
    return
  }

  expect count >= known and room(volume) == before + count
}

test "an update can be committed or rolled back, whatever fails" (seed: Int, commits: Bool) {
  set_time_limit(120s)
  run_update(seed, commits, discards: false)
}

test "an update with discards can be committed or rolled back, whatever fails" (
  seed: Int,
  commits: Bool,
) {
  set_time_limit(120s)
  run_update(seed, commits, discards: true)
}

test "an update that skips many blocks can be committed or rolled back, whatever fails" (
  seed: Int,
  commits: Bool,
) {
  set_time_limit(120s)
  run_update(seed, commits, discards: true, writes_old_bytes: true)
}

fn run_update(seed: Int, commits: Bool, discards: Bool, writes_old_bytes: Bool = false) {
  var rng = random.new(seed)
  free = List.filled_by(70, _ => {
    start = rng.below(size)
    Range(start, min(start + 1 + rng.below(6), size))
  })

  at_checkpoint = List.filled_by(size, block => {
    if free.any(range => range.has(block)) { List<Stamp>() } else { [first_stamp(block)].list() }
  })

  for block in 0..size {
    expect BlockDevice.write(block, stamped(first_stamp(block))) == :done
  }

  expect BlockDevice.flush() == :done

  BlockDevice.rng = random.new(seed)
  BlockDevice.failure_rate = 0.02
  var volume = begun(free), allowed = copy at_checkpoint
  for stamp in 100..200 {
    if discards and rng.chance(0.4) {
      first = rng.below(size)
      discard(edit volume, Range(first, size).first_blocks(30), free, edit allowed)
    }

    // Every third write is a long one near the end of the disk, which is where the journal goes.
    start = if stamp % 3 == 0 { max(size - 1 - rng.below(stamp - 99), 0) } else { rng.below(size) }
    end = min(start + 1 + rng.below(if stamp % 3 == 0 { 12 } else { 2 }), size)
    written: List<Stamp> = List.filled_by(end - start, index => {
      if writes_old_bytes and rng.chance(0.5) { first_stamp(start + index) } else { stamp }
    })

    {
      volume.write(start, written.flat_map(each => stamped(each)))
      volume.flush()
      for index, each in written { allowed[start + index] = [each] }
    } catch problem {
      if problem is :no_room(_) { continue }
      expect problem == :device_failed
      :open(again) = after_failure() else panic("the checkpoint was lost")
      volume = again
      for index, edit stamps in allowed[start..end] {
        if not stamps.is_empty() { stamps.push(written[index]) }
      }
    }
  }

  BlockDevice.failure_rate = 0.1
  end(volume, commits)

  BlockDevice.failure_rate = 0.0
  BlockDevice.maybe_cut_power()
  for block, stamps in if commits { allowed } else { at_checkpoint } {
    expect is_allowed(on_disk(block), stamps)
  }
}
