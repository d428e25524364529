// Rolls back on a disk with blocks that fail for good.

import ../checkpoint { Range }
import ../device { BlockDevice }
import ./helpers { is_as_new, sample_update, stamped_disk }

with BlockDevice = stamped_disk(100)

fn is_restored_but_for(lost: [Range]) -> Bool {
  for block in 0..60 {
    if not (lost.any(range => range.has(block)) or is_as_new(Range.single(block))) { return false }
  }

  checkpoint.recover() is :no_checkpoint
}

test "a block that can't be written doesn't strand the others" {
  volume = sample_update()
  BlockDevice.make_unwritable(11)
  expect volume.roll_back() fails :device_failed
  expect checkpoint.recover() fails :device_failed
  expect checkpoint.force_commit() fails :damaged

  expect is_restored_but_for([Range(11, 12)])
}
