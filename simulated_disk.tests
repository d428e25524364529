with BlockDevice = SimulatedDisk(Geometry { block_size: 1024, block_count: 1 << 40 })

fn write(block: Size, byte: u8) -> BlockDevice.write { BlockDevice.write(block, [byte; 1024]) }

// The first byte of each of a block's two sectors.
fn sectors(block: Size) -> (u8, u8) {
  var contents = [u8(9); 1024]
  expect BlockDevice.read(block, edit contents) == :done
  (contents[0], contents[sector_size])
}

test "a block holds zeros until it's written" {
  expect write(1 << 39, 7) == :done
  expect sectors(1 << 39) == (7, 7) and sectors(5) == (0, 0)
  expect BlockDevice.traffic == Traffic { blocks_read: 2, blocks_written: 1 }
}

test "a power cut leaves each sector as it was at the last flush or at any time since" {
  var outcomes = Set<(u8, u8)>()
  for seed in 0..200 {
    expect write(0, 1) == :done and BlockDevice.flush() == :done
    expect write(0, 2) == :done and write(0, 3) == :done
    BlockDevice.cut_power(seed)
    outcomes.add(sectors(0))
  }

  expect outcomes.size == 9
  expect outcomes.all(((first, second)) => 1 <= first <= 3 and 1 <= second <= 3)
}

test "the disk fails when told to, until it's repaired" {
  BlockDevice.fail_after(1)
  expect write(0, 1) == :done
  expect write(0, 2) == :failed and BlockDevice.flush() == :failed

  BlockDevice.repair()
  expect sectors(0) == (1, 1)
}

test "the disk can fail just once" {
  BlockDevice.fail_once_after(1)
  expect write(0, 1) == :done and write(0, 2) == :failed
  expect sectors(0) == (1, 1) and write(0, 3) == :done

  BlockDevice.fail_after(0)
  expect write(0, 4) == :failed and write(0, 4) == :failed
}

test "a bad block fails each request that includes it, even after a power cut" {
  expect write(5, 1) == :done and write(8, 1) == :done and BlockDevice.flush() == :done
  BlockDevice.make_unreadable(5)
  BlockDevice.make_unwritable(8)
  BlockDevice.repair()
  BlockDevice.cut_power(1)

  var three = [u8(2); 3 * 1024], offset = each(0..3)
  expect BlockDevice.read(5 - offset, edit three) == :failed
  expect BlockDevice.write(8 - offset, three) == :failed
  expect [sectors(4), sectors(6), sectors(7), sectors(9)] == [(0, 0); 4] and sectors(8) == (1, 1)
  expect write(5, 3) == :done and write(7, 3) == :done and write(9, 3) == :done

  for block in [5, 8] { BlockDevice.repair_block(block) }
  expect sectors(5) == (3, 3) and write(8, 3) == :done
}
