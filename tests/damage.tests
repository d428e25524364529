// What recovery makes of a disk that something else has changed.

import ../checkpoint { Checkpoint, Range }
import ../device { BlockDevice }
import ./helpers { on_disk, stamped, stamped_disk }

with BlockDevice = stamped_disk(100)

fn flip_bit(block: Size, at: Size) {
  var contents = on_disk(block)
  contents[at] ^= 1
  expect BlockDevice.write(block, contents) == :done
}

// Blocks 99 and 98 hold block 0's backup and stand-in.
const first_page = 97

test "a disk has no checkpoint before one begins or after it ends" {
  expect checkpoint.recover() is :no_checkpoint
  volume = Checkpoint.begin([Range(60, 100)])
  if each(true, false) { volume.commit() } else { volume.roll_back() }
  expect checkpoint.recover() is :no_checkpoint
}

test "a damaged header or journal is reported" {
  _ = Checkpoint.begin([Range(60, 100)])
  flip_bit(each(0, first_page), 20)
  expect checkpoint.recover() fails :damaged
}

test "a checkpoint isn't opened on a disk of another shape" {
  _ = Checkpoint.begin([Range(60, 100)])
  header = on_disk(0)
  with BlockDevice = stamped_disk(101) {
    expect BlockDevice.write(0, header) == :done
    expect checkpoint.recover() fails :wrong_geometry
  }
}

test "a volume whose journal is damaged can still be committed" {
  var volume = Checkpoint.begin([Range(60, 100)])
  volume.write(0, stamped(100, 2))
  flip_bit(first_page, 20)

  for _ in 0..2 { checkpoint.force_commit() }
  expect on_disk(0) + on_disk(1) == stamped(100, 2)
}

test "a half-restored volume can't be committed" {
  volume = Checkpoint.begin([Range(60, 100)])
  BlockDevice.fail_after(4)
  expect volume.roll_back() fails :device_failed

  BlockDevice.repair()
  expect checkpoint.force_commit() fails :damaged
}
