// Uses a handle after something else has changed its checkpoint.

import ../checkpoint { Checkpoint, Range }
import ../device { BlockDevice }
import ../simulated_disk { Traffic }
import ./helpers { is_restored, on_disk, reopened, sample_update, stamped, stamped_disk }

with BlockDevice = stamped_disk(100)

test "a handle can't undo an update that another has committed" {
  first = sample_update()
  reopened().commit()
  expect BlockDevice.write(60, stamped(103, 40)) == :done

  first.roll_back() catch _ {}
  expect on_disk(5) == stamped(100)
}

test "a handle can't lose a block that another has saved" {
  var first = sample_update(), second = reopened()
  second.write(30, stamped(103))
  first.write(40, stamped(104)) catch _ {}

  reopened().roll_back()
  expect is_restored()
}
