// Times large updates on a simulated 1 TiB disk, and checks that each one rolls back.

import random
import ../checkpoint { Checkpoint, Range }
import ../device { BlockDevice, Geometry }
import ../simulated_disk { SimulatedDisk, Traffic }

const block_size = 4096
const block_count = 1 << 28
const update_size = 1 << 18

// The first half of the disk is in use.
const first_free = block_count / 2

// Calls `write` with each range's blocks, which are marked with their numbers and the version.
fn write_all<E>(ranges: [Range], version: u64, write: fn(Size, [u8]) fails E) fails E {
  var buffer = List<u8>()
  for range in ranges {
    buffer.grow_to(range.size() * block_size, 0)
    for index in 0..range.size() {
      buffer.store_le64(index * block_size, u64(range.start + index))
      buffer.store_le64(index * block_size + 8, version)
    }

    write(range.start, buffer[..range.size() * block_size])
  }
}

fn check_version(ranges: [Range], version: u64) {
  var contents = [u8(0); block_size]
  for range in ranges {
    for block in range.start..range.end {
      if BlockDevice.read(block, edit contents) is not :done { panic("the disk failed") }
      if contents.load_le64(0) != u64(block) or contents.load_le64(8) != version {
        panic("a block wasn't restored")
      }
    }
  }
}

fn report(step: Str, edit disk: SimulatedDisk, edit since: MonotonicTime) {
  Traffic { blocks_read, blocks_written, flushes } = replace(edit disk.traffic, Traffic {})
  time = "{(Clock.monotonic() - since).ms()} ms"
  traffic = "{blocks_read} read, {blocks_written} written, {flushes} flushes"
  Console.print("  {step.pad_end(14)}{time.pad_start(8)}  {traffic}")
  since = Clock.monotonic()
}

fn run(title: Str, free: [Range], writes: [Range]) {
  Console.print(title)
  var disk = SimulatedDisk(Geometry { block_size, block_count }), since = Clock.monotonic()
  with BlockDevice = edit disk {
    write_all(writes, 1, (start, contents) => {
      if BlockDevice.write(start, contents) is not :done { panic("the disk failed") }
    })
  }

  report("no checkpoint", edit disk, edit since)
  var volume = with BlockDevice = edit disk { Checkpoint.begin(free) }
  report("begin", edit disk, edit since)
  with BlockDevice = edit disk { write_to(edit volume, writes) }
  report("update", edit disk, edit since)
  found = with BlockDevice = edit disk { checkpoint.recover() }
  :open(recovered) = take found else panic("the checkpoint was lost")
  usage = recovered.usage()
  report("recover", edit disk, edit since)
  with BlockDevice = edit disk { recovered.roll_back() }
  report("roll back", edit disk, edit since)

  with BlockDevice = edit disk {
    check_version(writes.filter(range => range.end <= first_free), 1)
  }

  Console.print("  {usage}")
}

fn expect_discard(edit volume: Checkpoint, range: Range, count: Size) {
  if volume.discard([range]) != count { panic("a discard gave back the wrong number of blocks") }
}

// Writes a block in each of the last 100,000 free ranges, and gives them back in several ways.
fn run_discards(title: Str, free: [Range]) {
  Console.print(title)
  var scratch = free.last_items(100_000).map(range => range.last_blocks(1)), rng = random.new(1)
  used = spaced(1, 30_000, 1, 500)
  highest = scratch[scratch.size - 1]
  rng.shuffle(edit scratch)

  var disk = SimulatedDisk(Geometry { block_size, block_count }), since = Clock.monotonic()
  var volume = with BlockDevice = edit disk {
    write_all(used, 1, (start, contents) => {
      if BlockDevice.write(start, contents) is not :done { panic("the disk failed") }
    })

    Checkpoint.begin(free)
  }

  report("begin", edit disk, edit since)
  with BlockDevice = edit disk { write_to(edit volume, scratch) }
  report("write", edit disk, edit since)
  with BlockDevice = edit disk {
    for index, range in scratch {
      expect_discard(edit volume, range, 1)
      if index % 10 == 9 { write_to(edit volume, [used[index / 10]]) }
    }
  }

  report("one by one", edit disk, edit since)
  with BlockDevice = edit disk { write_to(edit volume, scratch) }
  report("write again", edit disk, edit since)

  // The second copy of each pair has to go far below the block that was just given back.
  with BlockDevice = edit disk {
    for pair in used[10_000..].chunks(2) {
      expect_discard(edit volume, highest, 1)
      write_to(edit volume, pair)
      write_to(edit volume, [highest])
    }
  }

  report("the same one", edit disk, edit since)
  with BlockDevice = edit disk {
    expect_discard(edit volume, Range(0, block_count), scratch.size)
  }

  if disk.traffic.flushes > 5 { panic("a discard flushed too often") }
  report("all at once", edit disk, edit since)

  found = with BlockDevice = edit disk { checkpoint.recover() }
  :open(recovered) = take found else panic("the checkpoint was lost")
  if recovered.usage() != volume.usage() { panic("a discard was lost") }
  with BlockDevice = edit disk {
    recovered.roll_back()
    check_version(used, 1)
  }

  Console.print("  {volume.usage()}")
}

// Writes a 1,000 MiB image over one that differs in every tenth block, with 156 MiB free.
fn run_image(title: Str) {
  Console.print(title)
  pieces = spaced(1, 1000, 256, 256)
  var disk = SimulatedDisk(Geometry { block_size, block_count: 400_000 }), since = Clock.monotonic()
  var volume = with BlockDevice = edit disk {
    write_all(pieces, 1, (start, contents) => {
      if BlockDevice.write(start, contents) is not :done { panic("the disk failed") }
    })

    Checkpoint.begin([Range(360_000, 400_000)])
  }

  report("begin", edit disk, edit since)
  with BlockDevice = edit disk {
    write_all(pieces, 1, (start, contents) => {
      var image = copy contents
      for block in start.round_up(10)..start + 256 by 10 {
        image.store_le64((block - start) * block_size + 8, 2)
      }

      volume.write(start, image)
    })
  }

  report("update", edit disk, edit since)
  usage = volume.usage()
  if usage.saved_blocks != 25_601 { panic("the wrong number of blocks was saved") }
  with BlockDevice = edit disk {
    check_version(spaced(10, 25_600, 1, 10), 2)
    volume.roll_back()
    check_version(pieces, 1)
  }

  report("roll back", edit disk, edit since)
  Console.print("  {usage}")
}

fn write_to(edit volume: Checkpoint, ranges: [Range]) {
  write_all(ranges, 2, (start, contents) => volume.write(start, contents))
}

// Returns `count` ranges of `size` blocks, which start `step` blocks apart.
fn spaced(start: Size, count: Size, size: Size, step: Int) -> List<Range> {
  List.filled_by(count, index => Range(start + index * step, start + index * step + size))
}

fn main() {
  open_space = [Range(first_free, block_count)]
  run("In order, 1 MiB at a time", open_space, spaced(0, update_size / 256, 256, 256))
  run("In order, 4 KiB at a time", open_space, spaced(0, update_size, 1, 1))

  var rng = random.new(1), scattered = spaced(0, update_size, 1, 500)
  rng.shuffle(edit scattered)
  run("Scattered, with a million free ranges", spaced(first_free, 1_000_000, 3, 100), scattered)

  chase = spaced(block_count - 256, update_size / 256, 256, -256)
  run("Scattered, and then 1 GiB over the hiding places", open_space, scattered + chase)

  run_image("An image in which a tenth of the blocks differ")

  run_discards("Discards, with a million free ranges", spaced(first_free, 1_000_000, 3, 100))
  run_discards("The same, with one block in each range", spaced(first_free, 1_000_000, 1, 100))
}
