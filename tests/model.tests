// Runs updates on the package and on a plain version, which keeps a whole copy of the disk.

import random
import ../checkpoint { Checkpoint, Range }
import ../device { BlockDevice }
import ../simulated_disk { Traffic }
import ./helpers { Stamp, first_stamp, in_volume, on_disk, reopened, room, stamped, stamped_disk }

const size = 240

with BlockDevice = stamped_disk(size)

// Each block's stamp, or none if it's free and so may hold anything.
type Model { at_checkpoint: List<Stamp?>, now: List<Stamp?>, overwritten: Set<Int> = Set() }

fn Model.new(free: [Range]) -> Model {
  var stamps = List.filled_by(size, block => some(first_stamp(block)))
  for range in free { stamps[range.start..range.end].fill(none) }
  Model { at_checkpoint: stamps, now: stamps }
}

// A block is overwritten the first time that it gets something else than it had.
fn Model.write(edit self, start: Size, stamps: [Stamp]) {
  for index, stamp in stamps {
    block = start + index
    @now[block] = stamp
    if @at_checkpoint[block] is some(had) and had != stamp { @overwritten.add(block) }
  }
}

// Whether the block was in use, and hasn't been saved.
fn Model.is_original(self, block: Size) -> Bool {
  @at_checkpoint[block] is not none and not @overwritten.has(block)
}

// Returns how many blocks are given back.
fn Model.discard(edit self, ranges: [Range]) -> Size {
  var count = 0
  for block in 1..size {
    is_written_free_block = @at_checkpoint[block] is none and @now[block] is not none
    if is_written_free_block and ranges.any(range => range.has(block)) {
      @now[block] = none
      count += 1
    }
  }

  count
}

// How many free blocks would be left, if bookkeeping took none.
fn Model.room(self) -> Int { @now.count(stamp => stamp is none) - @overwritten.size }

fn write_both(edit volume: Checkpoint, edit model: Model, start: Size, stamps: [Stamp]) {
  var contents = List<u8>(), written = copy model, compared = 0, skipped = 0
  written.write(start, stamps)
  for index, stamp in stamps {
    contents.append(stamped(stamp))
    compared += Int(model.is_original(start + index))
    skipped += Int(written.is_original(start + index))
  }

  before = volume.usage()
  BlockDevice.traffic = Traffic {}
  volume.write(start, contents) catch :no_room(_) {
    // These writes are short, so they'd add one block of bookkeeping at most.
    expect written.room() < min(before.metadata_blocks + 1, model.room())
    expect BlockDevice.traffic == Traffic { blocks_read: 1 + compared } and volume.usage() == before
    return
  }

  expect written.room() == room(volume) and BlockDevice.traffic.flushes <= 5

  // One that takes no room has only rewrites and skipped blocks.
  if written.room() == model.room() {
    expect BlockDevice.traffic
      == Traffic { blocks_read: 1 + compared, blocks_written: stamps.size - skipped }
  }

  model = written
}

fn discard_both(edit volume: Checkpoint, edit model: Model, ranges: [Range]) {
  before = volume.usage()
  BlockDevice.traffic = Traffic {}
  count = volume.discard(ranges)
  expect count == model.discard(ranges)
  expect room(volume) == model.room()
  expect volume.usage().spare_blocks >= before.spare_blocks

  // It only reads the header, so it copies nothing.
  traffic = BlockDevice.traffic
  expect traffic.blocks_read == 1 and traffic.flushes <= 5
  if count == 0 {
    expect traffic == Traffic { blocks_read: 1 } and volume.usage() == before
  }
}

fn expect_same(volume: Checkpoint, model: Model) {
  expect volume.usage().saved_blocks == model.overwritten.size

  whole = in_volume(volume, 0, size)
  for block, contents in whole.chunks(volume.geometry.block_size) {
    if model.now[block] is some(stamp) { expect contents == stamped(stamp) }
  }
}

fn restart(edit volume: Checkpoint, seed: Int) {
  before = volume.usage()
  volume.flush()
  BlockDevice.cut_power(seed)
  volume = reopened()
  expect volume.usage() == before
}

fn end_both(take volume: Checkpoint, model: Model, commits: Bool) {
  if commits { volume.commit() } else { volume.roll_back() }

  BlockDevice.cut_power(model.overwritten.size)
  for block, known in if commits { model.now } else { model.at_checkpoint } {
    if known is some(stamp) { expect on_disk(block) == stamped(stamp) }
  }
}

// What a write has for a block: new bytes, what it holds now, or what it had at the checkpoint.
type Version = new | current | original
type Step = write(Size, List<Version>) | discard(List<Range>)

fn all_new(range: Range) -> Step { :write(range.start, List.filled(range.size(), Version.new)) }

// New blocks get stamps from `first_new` up.
fn Model.stamps_for(self, start: Size, versions: [Version], first_new: Stamp) -> List<Stamp> {
  List.filled_by(versions.size, index => match versions[index] {
    :new => first_new + index
    :current => @now[start + index] else first_stamp(start + index)
    :original => first_stamp(start + index)
  })
}

fn run_update(free: [Range], steps: [Step], commits: Bool) {
  // Borrowing block 0 counts as overwriting it.
  var model = Model(free)
  model.now[0] = first_stamp(0)
  if model.is_original(0) { model.overwritten.add(0) }

  var volume = Checkpoint.begin(free) catch :no_room(_) {
    expect model.room() < 2 and BlockDevice.traffic.blocks_written == 0
    return
  }

  for index, step in steps {
    match step {
      :write(start, versions) => {
        stamps = model.stamps_for(start, versions, 100 + index * size)
        write_both(edit volume, edit model, start, stamps)
      }
      :discard(ranges) => discard_both(edit volume, edit model, ranges)
    }

    if index % 7 == 6 { restart(edit volume, index) }
    expect_same(volume, model)
  }

  end_both(volume, model, commits)
}

// Short updates keep to the first few blocks, so that their ranges often overlap.
type Start = Int where 0 <= it < 24
type Count = Int where 0 <= it <= 12

fn to_ranges(spans: [(Start, Count)]) -> List<Range> {
  spans.map(((start, count)) => Range(start, start + count))
}

test "short updates agree with the model" (
  free: List<(Start, Count)>,
  writes: List<(Start, Count)>,
  commits: Bool,
) {
  for block_size in [512, 1536] {
    with BlockDevice = stamped_disk(size, block_size) {
      run_update(to_ranges(free), to_ranges(writes).map(all_new), commits)
    }
  }
}

type Spans = List<(Start, Count)> where it.size <= 4
type Rounds = List<((Start, Count), Spans)> where it.size <= 16

test "short updates with discards agree with the model" (
  free: List<(Start, Count)>,
  rounds: Rounds,
  commits: Bool,
) {
  var steps = List<Step>()
  for ((start, count), discarded) in rounds {
    steps.push(all_new(Range(start, start + count)))
    steps.push(:discard(to_ranges(discarded)))
  }

  run_update(to_ranges(free), steps, commits)
}

type Versions = List<Version> where it.size <= 12
type MixedRounds = List<(Start, Versions, Spans)> where it.size <= 16

test "short updates with unchanged blocks agree with the model" (
  free: List<(Start, Count)>,
  rounds: MixedRounds,
  commits: Bool,
) {
  var steps = List<Step>()
  for (start, versions, discarded) in rounds {
    steps.push(:write(start, versions))
    steps.push(:discard(to_ranges(discarded)))
  }

  run_update(to_ranges(free), steps, commits)
}

fn random_ranges(edit rng: random.Rng, count: Size, longest: Size) -> List<Range> {
  List.filled_by(count, _ => {
    start = rng.below(size)
    Range(start, min(start + 1 + rng.below(longest), size))
  })
}

test "long updates that fill a fragmented disk agree with the model" (seed: Int, commits: Bool) {
  var rng = random.new(seed)
  free = random_ranges(edit rng, 70, 8)
  run_update(free, random_ranges(edit rng, 120, 4).map(all_new), commits)
}

test "long updates with discards agree with the model" (seed: Int, commits: Bool) {
  var rng = random.new(seed), steps = List<Step>()
  free = random_ranges(edit rng, 70, 8)
  for range in random_ranges(edit rng, 120, 4) {
    steps.push(all_new(range))
    if rng.chance(0.3) { steps.push(:discard(random_ranges(edit rng, 3, 12))) }
  }

  run_update(free, steps, commits)
}

test "long updates with unchanged blocks agree with the model" (seed: Int, commits: Bool) {
  set_time_limit(120s)
  var rng = random.new(seed), steps = List<Step>()
  free = random_ranges(edit rng, 70, 8)
  for range in random_ranges(edit rng, 100, 16) {
    steps.push(:write(range.start, List.filled_by(range.size(), _ => Version.all[rng.below(3)])))
    if rng.chance(0.5) { steps.push(:discard(random_ranges(edit rng, 3, 24))) }
  }

  run_update(free, steps, commits)
}
