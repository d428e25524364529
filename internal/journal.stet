// Keeps the ledger's changes on the disk, as a chain of pages that ends at a header in block 0.
//
// Nothing counts until `publish` replaces the header, which is one sector. So after a power cut the
// disk describes either all that was appended since the last header, or none of it.

import crc
import ../device { BlockDevice, BlockSize, Geometry, sector_size }
import ./block_io
import ./format { Header, link_size, record_size }
import ./ledger { Role }
import ./problem { Problem }
import ./range_map { Run }

pub type Journal {
  pub readonly block_size: BlockSize,
  // What the next call of `publish` will write.
  pub readonly header: Header,
  // The blocks that hold the pages, oldest first.
  pub readonly pages: List<Size>,
  // For each page, the checksum of all the records before it.
  checksums: List<u32>,
  last_page: List<u8>,
  // Block 0. Its later sectors are left as they were, in case the first header never lands.
  first_block: List<u8>,
  // What has been loaded and appended. That the pages hold just this is only tested.
  pub readonly records: List<Run<Role>>,
}
  claim @records.size == @header.record_count
  claim @pages.size == pages_filled(@header.record_count, @block_size)
  claim @last_page.size == @first_block.size == @header.block_size == @block_size
  claim @pages.is_empty() or @pages.last() == @header.last_page

// Every block that the journal takes from the free space.
pub spec fn Journal.blocks(self) -> [Size] { @pages + [@header.stand_in] }

// Returns an empty journal. It copies block 0 to its stand-in, and doesn't yet touch block 0
// itself.
pub fn Journal.create(geometry: Geometry, take first_block: List<u8>, stand_in: Size) -> Journal {
  proved require first_block.size == geometry.block_size

  block_io.write(stand_in, first_block)

  Geometry { block_size, block_count } = geometry
  header = Header {
    block_size,
    block_count,
    stand_in,
    last_page: 0,
    record_count: 0,
    records_checksum: 0,
    is_rolling_back: false,
  }

  last_page = List.filled(block_size, u8(0))
  Journal { block_size, header, pages: [], checksums: [], last_page, first_block, records: [] }
}

// Reads the journal that a header describes.
pub fn Journal.load(geometry: Geometry, take first_block: List<u8>, header: Header) -> Journal {
  proved require first_block.size == header.block_size == geometry.block_size

  claim if succeeds {
    result.block_size == geometry.block_size and result.header == header
  }

  block_size = geometry.block_size
  chain = read_chain(geometry, header)
  var records = List<Run<Role>>(), checksums = List<u32>(), checksum: u32 = 0
  for done, page in chain {
    invariant records.size == min(done * records_per_page(block_size), header.record_count)

    checksums.push(checksum)
    count = min(records_per_page(block_size), header.record_count - records.size)
    bytes = page.contents[link_size..link_size + count * record_size]
    checksum = crc.crc32c(checksum, bytes)
    for slot in 0..count {
      encoded = bytes[slot * record_size..][..record_size]
      records.push(format.decode_record(encoded) else fail Problem.damaged)
    }
  }

  if checksum != header.records_checksum { fail Problem.damaged }
  last = chain.last() else fail Problem.damaged
  pages = chain.map(page => page.block)
  Journal { block_size, header, pages, checksums, last_page: last.contents, first_block, records }
}

data Page { block: Size, contents: List<u8> }

// Follows the links back from the header, and returns the pages oldest first.
fn read_chain(geometry: Geometry, header: Header) -> List<Page> {
  claim if succeeds and result.last() is some(page) {
    page.block == header.last_page and page.contents.size == geometry.block_size
  }

  var chain = List<Page>(), visited = Set<Size>(), link = u64(header.last_page)
  for _ in 0..pages_for(header.record_count, geometry.block_size) {
    invariant if chain.first() is some(page) {
      page.block == header.last_page
    } else {
      link == header.last_page
    }

    block = Size.of(link) else fail Problem.damaged
    if block >= geometry.block_count or not visited.add(block) { fail Problem.damaged }

    contents = block_io.read_block(block, geometry.block_size)
    link = contents.load_le64(0)
    chain.push(Page { block, contents })
  }

  chain.reverse()
  chain
}

pub fn records_per_page(block_size: BlockSize) -> Size { (block_size - link_size) / record_size }

// This is `pages_for` for claims, whose numbers have no limit.
pub spec fn pages_filled(record_count: Int, block_size: BlockSize) -> Int {
  record_count.ceil_div(records_per_page(block_size))
}

pub spec fn Journal.pages_added(self, record_count: Int) -> Int {
  pages_filled(@header.record_count + record_count, @block_size) - @pages.size
}

pub fn pages_for(record_count: Size, block_size: BlockSize) -> Size {
  claim result == pages_filled(record_count, block_size)

  record_count.ceil_div(records_per_page(block_size))
}

// Returns how many blocks it would take to append this many records.
pub fn Journal.growth(self, record_count: Size) -> Size {
  claim result == @pages_added(record_count) and result <= pages_filled(record_count, @block_size)

  pages_for(@header.record_count + record_count, @block_size) - @pages.size
}

// Writes records after the ones that are there, and takes a block from `new_pages` when one fills.
// The last page is rewritten in place, which is safe if it tears, as its old bytes don't change.
pub fn Journal.append(edit self, records: [Run<Role>], new_pages: [Size]) {
  proved require new_pages.size == @pages_added(records.size)

  claim if block_io.has_failed() { fails :device_failed } else { succeeds }
  claim before BlockDevice.write { not block_io.has_failed() }
  claim if succeeds {
    @pages == old @pages + new_pages and @records == old @records + records
  }

  claim before block_io.write(to, contents) {
    contents.size == old @block_size and (old @pages + new_pages).has(to)
  }

  per_page = records_per_page(@block_size)
  var started = 0
  for index, record in records {
    invariant 0 <= started <= new_pages.size and @pages == old @pages + new_pages[..started]

    slot = @header.record_count % per_page
    if slot == 0 {
      prove started < new_pages.size  // So `growth` asks for enough.
      block = new_pages[started]
      started += 1
      @last_page.fill(0)
      @last_page.store_le64(0, u64(@header.last_page))
      @header.last_page = block
      @pages.push(block)
      @checksums.push(@header.records_checksum)
    }

    encoded = format.encode_record(record)
    at = link_size + slot * record_size
    @last_page[at..at + record_size].copy_from(encoded)
    @records.push(record)
    @header.record_count += 1
    @header.records_checksum = crc.crc32c(@header.records_checksum, encoded)

    is_page_done = slot + 1 == per_page or index + 1 == records.size
    if is_page_done { block_io.write(@header.last_page, @last_page) }
  }
}

// The records in the first `count` pages.
pub spec fn Journal.first_records(self, count: Size) -> [Run<Role>] {
  @records[..min(count * records_per_page(@block_size), @records.size)]
}

// Cuts the chain back to its first `kept` pages, and returns the blocks of the others. Those have
// to stay as they are until the next `publish`.
pub fn Journal.cut_back(edit self, kept: Size) -> List<Size> {
  require kept <= @pages.size

  claim @pages == (old @pages)[..kept] and result == (old @pages)[kept..]
  claim @records == (old self).first_records(kept)
  claim every count: Size { @pages_added(count) <= pages_filled(count, @block_size) }

  if kept == @pages.size { return [] }
  dropped = @pages.split_off(kept)
  @records.truncate(kept * records_per_page(@block_size))
  @header.last_page = @pages.last() else 0
  @header.record_count = @records.size
  @header.records_checksum = @checksums[kept]
  @checksums.truncate(kept)
  dropped
}

// Moves each block of `from`, which is a page or block 0's stand-in, to its match in `to`. The old
// blocks have to stay as they are until the next `publish`.
pub fn Journal.relocate(edit self, from: [Size], to: [Size]) {
  proved require to.size == from.size
  proved require every block: Size { from.count_of(block) <= @blocks().count_of(block) }

  claim if block_io.has_failed() { fails :device_failed } else { succeeds }
  claim before BlockDevice.write { not block_io.has_failed() }
  claim before block_io.write(start, contents) {
    contents.size == old @block_size and (to.has(start) or (old @pages).has(start))
  }

  claim BlockDevice.flush.calls.size <= 1
  claim @header.record_count == old @header.record_count
  claim if succeeds {
    every block: Size {
      @blocks().count_of(block)
        == (old self).blocks().count_of(block) - from.count_of(block) + to.count_of(block)
    }
  }

  var pages_to_relink = List<Size>()
  for done, block in from {
    invariant every each: Size {
      @blocks().count_of(each)
        == (old self).blocks().count_of(each)
          - from[..done].count_of(each)
          + to[..done].count_of(each)
    }

    invariant every page in @pages { to.has(page) or (old @pages).has(page) }

    if @move_block(block, to[done]) is some(next) { pages_to_relink.push(next) }
  }

  // A link takes effect without a new header, so the pages that they name have to be flushed first.
  // Until then each copy has the link that it had, so any mix of old and new links is a whole
  // chain.
  if not pages_to_relink.is_empty() { block_io.flush() }
  for index in pages_to_relink { @relink(@pages[index], @pages[index - 1]) }
}

// Returns the position of the page that still links to the old block, if one does.
fn Journal.move_block(edit self, from: Size, to: Size) -> Size? {
  proved require @blocks().count_of(from) > 0

  claim if succeeds {
    every block: Size {
      @blocks().count_of(block)
        == (old self).blocks().count_of(block) - Int(block == from) + Int(block == to)
    }
  }

  block_io.write(to, block_io.read_block(from, @block_size))
  if from == @header.stand_in {
    @header.stand_in = to
    return none
  }

  index = @pages.find(from) else panic("a metadata block is a page or the stand-in")
  @pages[index] = to
  if index + 1 < @pages.size { return index + 1 }
  @header.last_page = to
  none
}

fn Journal.relink(edit self, page: Size, previous: Size) {
  var contents = block_io.read_block(page, @block_size)
  contents.store_le64(0, u64(previous))
  block_io.write(page, contents)
  if page == @header.last_page { @last_page = contents }
}

// Adds to the header's count of the blocks that discards have given back.
pub fn Journal.count_given_back(edit self, count: Size) { @header.given_back += count }

// Makes everything that was written so far durable, and then the header that refers to it.
pub fn Journal.publish(edit self) {
  claim if block_io.has_failed() { fails :device_failed } else { succeeds }
  claim before BlockDevice.write { not block_io.has_failed() }
  claim before BlockDevice.write { BlockDevice.flush returned :done }
  claim before BlockDevice.write(start, contents) {
    start == 0 and contents[..sector_size] == format.encode_header(old @header)
  }

  claim if succeeds { BlockDevice.write returned :done }
  claim if succeeds { block_io.is_flushed() }

  block_io.flush()
  @first_block[..sector_size].copy_from(format.encode_header(@header))
  block_io.write(0, @first_block)
  block_io.flush()
}

// Whether this call has read block 0, and found there either this very header or a damaged one.
pub spec fn has_seen_header(header: Header) -> Bool {
  any block_io.read_block(block, _) returned contents {
    block == 0
      and contents.size >= sector_size
      and format.looks_like_any_header(contents)
      and (format.decode_header(contents) else header) == header
  }
}

// Fails if the disk has another block size, or too few blocks. This reads nothing from it.
pub fn Journal.check_geometry(self) {
  if not @header.works_on(BlockDevice.geometry()) { fail Problem.stale_handle }
}

// Fails unless the disk still has the header that this journal last published or loaded. Each first
// write changes that header, and so does a discard that gives a block back, a rollback or a commit.
pub fn Journal.check_current(self) {
  claim (fails :device_failed) == block_io.has_failed()
  claim if fails { fails :device_failed or fails :stale_handle }
  claim if succeeds { has_seen_header(@header) }

  // It isn't refused while its own header is on a disk that's large enough.
  claim if fails :stale_handle {
    (any BlockDevice.geometry returned disk {
      disk.block_size != @header.block_size or disk.block_count < @header.block_count
    })
      or any block_io.read_block(block, _) returned contents {
        block == 0 and format.decode_header(contents) != @header
      }
  }

  @check_geometry()
  if not format.matches_own_header(block_io.read_block(0, @block_size), @header) {
    fail Problem.stale_handle
  }
}

// Records that a rollback has begun, so that a half-restored volume is never used or committed.
pub fn Journal.start_rollback(edit self) {
  claim if block_io.has_failed() { fails :device_failed } else { succeeds }
  claim before BlockDevice.write { not block_io.has_failed() }
  claim before Journal.publish(published) { published.header.is_rolling_back }
  claim if succeeds { Journal.publish returned _ }

  @header.is_rolling_back = true
  @publish()
}
