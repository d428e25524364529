// Moves an open checkpoint to a disk of another size.

import ../checkpoint { Range }
import ../device { BlockDevice }
import ./helpers {
  Ending, copied_disk, end_update, in_volume, is_as_new, is_restored, on_disk, reopened,
  sample_update, stamped, stamped_disk,
}

with BlockDevice = stamped_disk(100)

test "an update carries on, and rolls back, on a larger disk" {
  _ = sample_update()
  with BlockDevice = copied_disk(120) {
    var volume = reopened()
    expect volume.geometry.block_count == 100
    expect volume.write(100, stamped(103)) fails :out_of_range
    volume.write(30, stamped(103))

    BlockDevice.cut_power(each(0..4))
    reopened().roll_back()
    expect is_restored() and is_as_new(Range(100, 120))
  }
}

test "an update can't be ended on a smaller disk" {
  _ = sample_update()
  with BlockDevice = copied_disk(99) {
    expect checkpoint.recover() fails :wrong_geometry
    expect checkpoint.force_commit() fails :wrong_geometry
    expect checkpoint.force_roll_back() fails :wrong_geometry
    expect BlockDevice.traffic.blocks_written == 0
  }
}

type Added = Int where 1 <= it <= 40
type Start = Int where 0 <= it < 110
type Count = Int where 1 <= it <= 12
type Writes = List<(Start, Count)> where it.size <= 12

// Carries on with the update, and returns each call's answer and then the first 100 blocks.
fn finish_update(writes: Writes, ending: Ending) -> (List<Text>, List<List<u8>>) {
  var volume = reopened(), answers = List<Text>()
  for (start, count) in writes {
    volume.write(start, stamped(200 + start, count)) catch problem { answers.push("{problem}") }
    _ = in_volume(volume, start, count) catch problem { answers.push("{problem}") }
    answers.push("{volume.geometry} {volume.usage()}")
  }

  end_update(volume, ending)
  if ending == :interrupted_rollback { expect checkpoint.recover() is :rolled_back }

  (answers, List.filled_by(100, block => on_disk(block)))
}

test "added blocks make no difference to an update, and are never touched" (
  added: Added,
  writes: Writes,
  ending: Ending,
) {
  _ = sample_update()
  moved = with BlockDevice = copied_disk(100 + added) {
    outcome = finish_update(writes, ending)
    expect is_as_new(Range(100, 100 + added))
    outcome
  }

  expect moved == finish_update(writes, ending)
}
