// Times large updates on a simulated 1 TiB disk, and checks that each one rolls back.

import random
import ../checkpoint { Checkpoint, Range }
import ../device { BlockDevice, Geometry }
import ../simulated_disk { SimulatedDisk, Traffic }
import ./workload {
  expect_discard, expect_on_disk, expect_rollback, install, marked, reopened, spaced, update,
}

const block_size = 4096
const block_count = 1 << 28
const update_size = 1 << 18

// The first half of the disk is in use.
const first_free = block_count / 2

fn report(step: Str, edit disk: SimulatedDisk, edit since: MonotonicTime) {
  Traffic { blocks_read, blocks_written, flushes } = replace(edit disk.traffic, Traffic {})
  time = "{(Clock.monotonic() - since).ms()} ms"
  traffic = "{blocks_read} read, {blocks_written} written, {flushes} flushes"
  Console.print("  {step.pad_end(14)}{time.pad_start(8)}  {traffic}")
  since = Clock.monotonic()
}

fn run(title: Str, free: [Range], writes: [Range]) {
  Console.print(title)
  var disk = SimulatedDisk(Geometry { block_size, block_count }), since = Clock.monotonic()
  with BlockDevice = edit disk { install(writes) }
  report("no checkpoint", edit disk, edit since)
  var volume = with BlockDevice = edit disk { Checkpoint.begin(free) }
  report("begin", edit disk, edit since)
  with BlockDevice = edit disk { update(edit volume, writes) }
  report("update", edit disk, edit since)
  recovered = with BlockDevice = edit disk { reopened() }
  usage = recovered.usage()
  report("recover", edit disk, edit since)
  with BlockDevice = edit disk { recovered.roll_back() }
  report("roll back", edit disk, edit since)

  with BlockDevice = edit disk {
    expect_on_disk(writes.filter(range => range.end <= first_free), :installed)
  }

  Console.print("  {usage}")
}

// Writes a block in each of the last 100,000 free ranges, and gives them back in several ways.
fn run_discards(title: Str, free: [Range]) {
  Console.print(title)
  var scratch = free.last_items(100_000).map(range => range.last_blocks(1)), rng = random.new(1)
  used = spaced(1, 30_000, 1, 500)
  highest = scratch[scratch.size - 1]
  rng.shuffle(edit scratch)

  var disk = SimulatedDisk(Geometry { block_size, block_count }), since = Clock.monotonic()
  var volume = with BlockDevice = edit disk {
    install(used)
    Checkpoint.begin(free)
  }

  report("begin", edit disk, edit since)
  with BlockDevice = edit disk { update(edit volume, scratch) }
  report("write", edit disk, edit since)
  with BlockDevice = edit disk {
    for index, range in scratch {
      expect_discard(edit volume, [range], 1)
      if index % 10 == 9 { update(edit volume, [used[index / 10]]) }
    }
  }

  report("one by one", edit disk, edit since)
  with BlockDevice = edit disk { update(edit volume, scratch) }
  report("write again", edit disk, edit since)

  // The second copy of each pair has to go far below the block that was just given back.
  with BlockDevice = edit disk {
    for pair in used[10_000..].chunks(2) {
      expect_discard(edit volume, [highest], 1)
      update(edit volume, pair)
      update(edit volume, [highest])
    }
  }

  report("the same one", edit disk, edit since)
  with BlockDevice = edit disk {
    expect_discard(edit volume, [Range(0, block_count)], scratch.size)
  }

  if disk.traffic.flushes > 5 { panic("a discard flushed too often") }
  report("all at once", edit disk, edit since)

  recovered = with BlockDevice = edit disk { reopened() }
  if recovered.usage() != volume.usage() { panic("a discard was lost") }
  with BlockDevice = edit disk { expect_rollback(recovered, used, :installed) }

  Console.print("  {volume.usage()}")
}

// Writes a 1,000 MiB image over one that differs in every tenth block, with 156 MiB free.
fn run_image(title: Str) {
  Console.print(title)
  pieces = spaced(1, 1000, 256, 256)
  var disk = SimulatedDisk(Geometry { block_size, block_count: 400_000 }), since = Clock.monotonic()
  var volume = with BlockDevice = edit disk {
    install(pieces)
    Checkpoint.begin([Range(360_000, 400_000)])
  }

  report("begin", edit disk, edit since)
  with BlockDevice = edit disk {
    for piece in pieces {
      var image = marked(piece, :installed)
      for block in piece.start.round_up(10)..piece.end by 10 {
        at = (block - piece.start) * block_size
        image[at..at + block_size].copy_from(marked(Range.single(block), :updated))
      }

      volume.write(piece.start, image)
    }
  }

  report("update", edit disk, edit since)
  usage = volume.usage()
  if usage.saved_blocks != 25_601 { panic("the wrong number of blocks was saved") }
  with BlockDevice = edit disk {
    expect_on_disk(spaced(10, 25_600, 1, 10), :updated)
    expect_rollback(volume, pieces, :installed)
  }

  report("roll back", edit disk, edit since)
  Console.print("  {usage}")
}

fn main() {
  open_space = [Range(first_free, block_count)]
  run("In order, 1 MiB at a time", open_space, spaced(0, update_size / 256, 256, 256))
  run("In order, 4 KiB at a time", open_space, spaced(0, update_size, 1, 1))

  var rng = random.new(1), scattered = spaced(0, update_size, 1, 500)
  rng.shuffle(edit scattered)
  run("Scattered, with a million free ranges", spaced(first_free, 1_000_000, 3, 100), scattered)

  chase = spaced(block_count - 256, update_size / 256, 256, -256)
  run("Scattered, and then 1 GiB over the hiding places", open_space, scattered + chase)

  run_image("An image in which a tenth of the blocks differ")

  run_discards("Discards, with a million free ranges", spaced(first_free, 1_000_000, 3, 100))
  run_discards("The same, with one block in each range", spaced(first_free, 1_000_000, 1, 100))
}
