import ../device { BlockDevice }
import ../simulated_disk { SimulatedDisk }
import ./blocks { Range }

// A page holds 40 records.
const geometry = Geometry { block_size: 1024, block_count: 100 }

with BlockDevice = SimulatedDisk(geometry)

fn numbered(start: Size, end: Size) -> List<Run<Role>> {
  List.filled_by(end - start, i => Run { range: Range.single(start + i), value: Role.changed })
}

// Publishes 100 records, in blocks 10, 11 and 12.
fn three_pages() -> Journal {
  var journal = Journal.create(geometry, List.filled(1024, u8(7)), 9)
  journal.append(numbered(0, 30), [10])
  journal.append(numbered(30, 40), [])
  journal.append(numbered(40, 100), [11, 12])
  journal.publish()
  journal
}

fn reload() -> Journal {
  first_block = block_io.read_block(0, 1024)
  header = format.decode_header(first_block) else panic("a header was published")
  Journal.load(geometry, first_block, header)
}

test "published records survive a power cut, and later ones don't count" (seed: Int) {
  var journal = three_pages()
  expect reload() == journal
  expect journal.growth(20) == 0 and journal.growth(21) == 1

  journal.append(numbered(100, 130), [13])
  BlockDevice.cut_power(seed)
  expect reload().records == numbered(0, 100)
}

test "pages can move in any order, with or without a new header" (seed: Int) {
  var journal = three_pages()
  moved: List<Size> = each([10], [11], [12], [10, 11], [10, 11, 12], [12, 11, 10], [11, 10, 12])
  for batch in moved.chunks(each(1, 3)) { journal.relocate(batch, batch.map(block => block + 10)) }
  if each(true, false) {
    journal.publish()
    for block in moved { expect BlockDevice.write(block, [0; 1024]) == :done }
    expect reload() == journal
  }

  BlockDevice.cut_power(seed)
  expect reload().records == numbered(0, 100)
}

test "the last pages can be replaced, which only counts once it's published" (seed: Int) {
  var journal = three_pages()
  if each(true, false) { journal = reload() }
  kept = each(0..3)
  expect journal.cut_back(kept) == [10, 11, 12][kept..]
  journal.append(numbered(200, 250), [20, 21])

  is_published = each(true, false)
  if is_published { journal.publish() }
  BlockDevice.cut_power(seed)
  if is_published {
    expect reload() == journal and journal.records == numbered(0, 40 * kept) + numbered(200, 250)
  } else {
    expect reload().records == numbered(0, 100)
  }
}

test "a damaged record is noticed" {
  _ = three_pages()
  var page = block_io.read_block(11, 1024)
  page[link_size + each(0..record_size)] ^= 1
  expect BlockDevice.write(11, page) == :done
  expect reload() fails :damaged
}

test "a link that loops, leaves the disk or names another block is noticed" {
  _ = three_pages()
  var page = block_io.read_block(11, 1024)
  page.store_le64(0, each(12, 100, 1 << 60, 50))
  expect BlockDevice.write(11, page) == :done
  expect reload() fails :damaged
}

test "a chain that loops is followed only once, however long the header says it is" {
  header = Header { ..three_pages().header, record_count: 40_000 }
  var page = block_io.read_block(10, 1024)
  page.store_le64(0, 12)
  expect BlockDevice.write(10, page) == :done

  BlockDevice.traffic.blocks_read = 0
  expect Journal.load(geometry, page, header) fails :damaged
  expect BlockDevice.traffic.blocks_read == 3
}
