// What recovery makes of a disk that something else has changed.

import crc
import ../checkpoint { Checkpoint, Range }
import ../device { BlockDevice, sector_size }
import ../internal/format { Header }
import ../internal/range_map { Run }
import ../simulated_disk { Traffic }
import ./helpers {
  copied_disk, first_page, flip_bit, free, header_size, is_restored, marking_operations, on_disk,
  one_block_update, padded, reopened, stamped, stamped_disk, stand_in_block,
}

with BlockDevice = stamped_disk(100)

// Changes the header, and gives it a checksum that matches.
fn forge_header(change: fn(edit Header)) {
  var contents = on_disk(0)
  var header = format.decode_header(contents) else panic("a checkpoint is open")
  change(edit header)
  contents[..sector_size].copy_from(format.encode_header(header))
  expect BlockDevice.write(0, contents) == :done
}

// Both calls that read the journal have to refuse it.
fn expect_damaged_journal() {
  expect checkpoint.recover() fails :damaged
  expect checkpoint.force_roll_back() fails :damaged
}

// Every call that looks for a header has to report this one, and write nothing.
fn expect_damaged_header() {
  BlockDevice.traffic = Traffic {}
  expect_damaged_journal()
  expect checkpoint.force_commit() fails :damaged
  expect Checkpoint.begin([free]) fails :already_open
  expect BlockDevice.traffic.blocks_written == 0
}

test "a disk has no checkpoint before one begins or after it ends" {
  expect checkpoint.recover() is :no_checkpoint
  volume = Checkpoint.begin([free])
  if each(true, false) { volume.commit() } else { volume.roll_back() }
  expect checkpoint.recover() is :no_checkpoint
}

test "a damaged header or journal is reported" {
  _ = Checkpoint.begin([free])
  block = each(0, first_page)
  flip_bit(block, 20)
  if block == 0 { expect_damaged_header() } else { expect_damaged_journal() }
}

test "a header whose signature is damaged isn't taken for the volume's own block 0" {
  var volume = Checkpoint.begin([free])
  volume.write(10, stamped(100))
  flip_bit(0, 3)
  expect_damaged_header()
}

test "every call that looks for a header notices a wrong bit anywhere in it, and writes nothing" {
  _ = Checkpoint.begin([free])
  at = each(0..header_size)
  for bit in 0..8 {
    flip_bit(0, at, bit)
    expect_damaged_header()
    flip_bit(0, at, bit)
  }
}

test "a wrong bit in the signature and another after it don't hide a checkpoint" {
  volume = one_block_update()
  for at in [15, 16] { flip_bit(0, at) }
  expect_damaged_header()

  volume.roll_back()
  expect is_restored()
}

test "no two wrong bits in the header hide a checkpoint" {
  _ = one_block_update()
  first = each(0..header_size)
  flip_bit(0, first)
  for second in first + 1..header_size {
    flip_bit(0, second)
    expect_damaged_header()
    flip_bit(0, second)
  }
}

test "a header that's overwritten from its signature's last four bytes on is still reported" {
  _ = one_block_update()
  var contents = on_disk(0)
  contents[12..41].fill(255)
  expect BlockDevice.write(0, contents) == :done
  expect_damaged_header()
}

test "a header that has lost just its signature is still reported" {
  _ = one_block_update()
  var contents = on_disk(0)
  contents[..16].fill(255)
  expect BlockDevice.write(0, contents) == :done
  expect_damaged_header()
}

test "a write to block 0 has to differ from the signature in at least five bytes" {
  var volume = one_block_update()
  BlockDevice.traffic = Traffic {}
  expect volume.write(0, padded("undo-checkpoXXXX")) fails :reserved_signature
  expect BlockDevice.traffic.blocks_written == 0

  volume.write(0, padded("undo-checkpXXXXX"))
  volume.commit()
  expect on_disk(0) == padded("undo-checkpXXXXX")
  expect checkpoint.recover() is :no_checkpoint
  expect Checkpoint.begin([free]) succeeds
}

test "an earlier version's near-header block 0 can be committed, and then counts as damaged" {
  _ = one_block_update()
  near_header = padded("undo-checkpoXXXX")
  expect BlockDevice.write(stand_in_block, near_header) == :done

  if each(true, false) {
    reopened().commit()
    expect on_disk(0) == near_header
    expect_damaged_header()
  } else {
    reopened().roll_back()
    expect is_restored()
  }
}

test "damage that leaves the header's checksums matching isn't noticed, and a rollback works" {
  _ = one_block_update()

  // These are the top bytes of the count of blocks given back, and of that count's checksum.
  var contents = on_disk(0)
  contents[72] = 1
  contents[80] = 21
  expect BlockDevice.write(0, contents) == :done

  reopened().roll_back()
  expect is_restored()
}

type SignatureByte = Int where 0 <= it < 16
type Changes = List<(SignatureByte, u8)> where it.size <= 10

test "block 0 is refused within four bytes of the signature, and otherwise isn't a header" (
  changes: Changes,
  stamp: u8,
) {
  signature = "undo-checkpoint1"
  var volume = one_block_update(), contents = stamped(stamp)
  contents[..16].copy_from(signature)
  for (at, mask) in changes { contents[at] ^= mask }
  if List.filled_by(16, at => Int(contents[at] != signature[at])).sum() <= 4 {
    expect volume.write(0, contents) fails :reserved_signature
  } else {
    volume.write(0, contents)
    volume.commit()
    expect on_disk(0) == contents and checkpoint.recover() is :no_checkpoint
  }
}

test "whatever is committed to block 0 is never taken for a checkpoint, damaged or not" {
  var volume = Checkpoint.begin([free]), near_header = on_disk(0)
  near_header[each(0, 15, 16, 64)] ^= each(0, 1)
  near_header[each(1, 17)] ^= each(0, 1)
  volume.write(0, near_header) catch :reserved_signature {}
  volume.commit()
  expect checkpoint.recover() is :no_checkpoint
}

test "a checkpoint isn't opened on a smaller disk, or one with another block size" {
  _ = Checkpoint.begin([free])
  header = on_disk(0)
  with BlockDevice = stamped_disk(99) {
    expect BlockDevice.write(0, header) == :done
    expect checkpoint.recover() fails :wrong_geometry
    expect checkpoint.force_roll_back() fails :wrong_geometry
    expect checkpoint.force_commit() fails :wrong_geometry
  }

  with BlockDevice = stamped_disk(each(100, 120), 1024) {
    expect BlockDevice.write(0, header + header) == :done
    expect checkpoint.recover() fails :wrong_geometry
    expect checkpoint.force_roll_back() fails :wrong_geometry
  }
}

test "a stand-in that's the header itself, or is off the disk, is never used" {
  _ = Checkpoint.begin([free])
  stand_in = each(0, 100)
  forge_header((edit header) => header.stand_in = stand_in)
  expect_damaged_header()
}

test "a header that names one of a larger disk's added blocks is refused" {
  _ = Checkpoint.begin([free])
  with BlockDevice = copied_disk(120) {
    expect BlockDevice.write(100, on_disk(first_page)) == :done
    forge_header((edit header) => header.last_page = 100)
    expect_damaged_journal()

    forge_header((edit header) => header = Header {
      ..header,
      last_page: first_page,
      stand_in: 100,
    })

    expect_damaged_header()
  }
}

test "a header whose volume is too small for its own records is refused" {
  _ = Checkpoint.begin([free])
  block_count = each(0, 1, stand_in_block)
  forge_header((edit header) => header.block_count = block_count)
  expect_damaged_header()
}

test "a journal that calls the header's block spare is refused" {
  _ = Checkpoint.begin([free])
  record = format.encode_record(Run { range: Range(0, 100), value: :spare })
  var page = on_disk(first_page)
  page[format.link_size..][..record.size].copy_from(record)
  expect BlockDevice.write(first_page, page) == :done

  forge_header((edit header) => {
    header.record_count = 1
    header.records_checksum = crc.crc32c(0, record)
  })

  expect_damaged_journal()
}

test "a volume whose journal is damaged can still be committed" {
  var volume = Checkpoint.begin([free])
  volume.write(0, stamped(100, 2))
  flip_bit(first_page, 20)

  for _ in 0..2 { checkpoint.force_commit() }
  expect on_disk(0) + on_disk(1) == stamped(100, 2)
}

test "a half-restored volume can't be committed" {
  volume = Checkpoint.begin([free])
  BlockDevice.fail_after(marking_operations + 1)
  expect volume.roll_back() fails :device_failed

  BlockDevice.repair()
  expect checkpoint.force_commit() fails :damaged
}
