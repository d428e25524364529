// Moves an open checkpoint to a disk of another size.

import ../checkpoint { Range }
import ../device { BlockDevice }
import ./helpers {
  copied_disk, is_as_new, is_restored, reopened, sample_update, stamped, stamped_disk,
}

with BlockDevice = stamped_disk(100)

test "an update carries on, and rolls back, on a larger disk" {
  _ = sample_update()
  with BlockDevice = copied_disk(120) {
    var volume = reopened()
    expect volume.geometry.block_count == 100
    expect volume.write(100, stamped(103)) fails :out_of_range
    volume.write(30, stamped(103))

    BlockDevice.cut_power(each(0..4))
    reopened().roll_back()
    expect is_restored() and is_as_new(Range(100, 120))
  }
}
