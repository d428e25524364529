// A laptop loses power in the middle of an update, and undoes it at the next start.

import ../checkpoint { Checkpoint, Range }
import ../device { BlockDevice, Geometry }
import ../simulated_disk { SimulatedDisk }

const block_size = 4096

// One character stands for each block, and a dot for a free one.
const installed = "#kernel-v1+settings+photos.................."

fn blocks_of(text: Str) -> List<u8> { text.bytes.flat_map(byte => List.filled(block_size, byte)) }

// Prints what's really on the disk. The checkpoint's header and journal are shown as *.
fn show(step: Str) {
  var contents = blocks_of(installed), picture = ""
  if BlockDevice.read(0, edit contents) is not :done { panic("this disk isn't told to fail") }
  for block in contents.chunks(block_size) {
    picture.push_char(if block.all(byte => byte == block[0]) { Char(block[0]) } else { '*' })
  }

  Console.print("{picture}  {step}")
}

fn update() {
  var volume = Checkpoint.begin([Range(26, 44)])
  show("checkpoint taken")

  // This image is larger than the free space, but the blocks that haven't changed are skipped.
  volume.write(1, blocks_of("KERNEL_V2+settings+photos"))
  show("a new image: only the old kernel needs hiding")

  volume.write(32, blocks_of("LOGS"))
  show("part of it makes way for a new file")

  volume.write(20, blocks_of("PHOTOS")) catch :no_room(shortage) {
    show("refused: {shortage.needed} blocks needed, {shortage.available} left")

    // The file system deletes the new file, and passes on its whole free list.
    count = volume.discard([Range(26, 44)])
    volume.write(20, blocks_of("PHOTOS"))
    show("it fits once the file's {count} blocks are discarded")
  }

  volume.flush()
}

fn start_up() {
  // Had the update worked, this would call volume.commit().
  if checkpoint.recover() is :open(volume) { volume.roll_back() }
  show("rolled back after a power cut")
}

fn main() {
  var disk = SimulatedDisk(Geometry { block_size, block_count: installed.size })
  with BlockDevice = edit disk {
    if BlockDevice.write(0, blocks_of(installed)) is not :done {
      panic("this disk isn't told to fail")
    }

    show("before the update")
    update()
  }

  disk.cut_power(seed: 1)
  with BlockDevice = edit disk { start_up() }
}
