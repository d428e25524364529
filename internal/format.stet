// How a checkpoint is laid out on the disk. Numbers are little-endian.
//
// The header is the first sector of block 0, so that it's replaced whole or not at all:
//
//      0  signature      40  last_page          61  the CRC-32C of the bytes before it
//     16  block_size     48  record_count       65  given_back
//     24  block_count    56  records_checksum   73  a checksum of given_back
//     32  stand_in       60  is_rolling_back
//
// Versions that had no discards write zeros in the last two fields, and don't read them.
//
// A page of the journal is one block. It has a link, which is the number of the previous page's
// block, and then as many records as fit. A record gives a role to a range of blocks:
//
//      0  start           8  end            16  a backup's shift      24  the role's tag

import crc
import ../device { Geometry, sector_size }
import ./blocks { Range }
import ./ledger { Role }
import ./range_map { Run }

const signature = "undo-checkpoint1"
const checksum_at = 61
const given_back_at = checksum_at + 4
const count_checksum_at = given_back_at + 8
const header_size = count_checksum_at + 8

// With this many wrong bytes in its signature, block 0 is still a header, whatever the rest holds.
const max_wrong_signature_bytes = 4

// With this many wrong bytes in all, a damaged header can still be told from another one, which
// would differ in a field as well as in its checksum's four bytes.
const max_wrong_header_bytes = 4

pub const link_size = 8
pub const record_size = 25

pub data Header {
  block_size: Size,
  block_count: Size,
  // The block that holds the volume's own block 0.
  stand_in: Size,
  last_page: Size,
  record_count: Size,
  // The CRC-32C of all the records. It leaves out the links, so that pages can move.
  records_checksum: u32,
  is_rolling_back: Bool,
  // How many blocks discards have given back. It only rises, so a header never comes round again,
  // though the map and the journal may.
  given_back: Size = 0,
}

// Whether the disk has all of the volume's blocks. It may have more.
pub fn Header.works_on(self, disk: Geometry) -> Bool {
  @block_size == disk.block_size and @block_count <= disk.block_count
}

fn has_signature(block: [u8]) -> Bool { block.starts_with(signature) }

// Tells a header, even a damaged one, from the volume's own block 0. Either it has nearly all of
// the signature, or the signature is all that's wrong with it.
pub fn looks_like_any_header(block: [u8]) -> Bool {
  require block.size >= sector_size

  claim never panics
  claim every header: Header {
    if is_within_four_bytes(block, header) { result }
  } by {
    start_differs_less(block, encode_header(header), signature, header_size)
  }

  wrong_bytes(block, signature) <= max_wrong_signature_bytes
    or decode_header(concat([signature, block[signature.size..sector_size]])) is not none
}

// Whether the block holds this header with at most four wrong bytes. That number is the promise to
// users, so it isn't taken from the constants that the code goes by.
pub spec fn is_within_four_bytes(block: [u8], header: Header) -> Bool {
  block.size >= sector_size and differences(block, encode_header(header), header_size) <= 4
}

// How many of their first `count` bytes differ.
spec fn differences(one: [u8], other: [u8], count: Int) -> Int {
  require count <= min(one.size, other.size)
  decreases count

  if count <= 0 { return 0 }
  differences(one, other, count - 1) + Int(one[count - 1] != other[count - 1])
}

proof fn start_differs_less(block: [u8], whole: [u8], start: [u8], count: Int) {
  require 0 <= count <= min(block.size, whole.size), whole.starts_with(start)
  decreases count

  claim differences(block, start, min(count, start.size)) <= differences(block, whole, count)

  if count > 0 { start_differs_less(block, whole, start, count - 1) }
}

// Whether the block holds this header, perhaps damaged, and not another one or none.
pub fn matches_own_header(block: [u8], header: Header) -> Bool {
  require block.size >= sector_size

  if decode_header(block) is some(found) { return found == header }
  if not looks_like_any_header(block) { return false }
  if checksums(block) == checksums(encode_header(header)) { return true }

  // The header that begins a rollback is the nearest other one, and damage could undo its one
  // changed bit.
  rolling_back = Header { ..header, is_rolling_back: true }
  wrong = wrong_bytes(block, encode_header(header)[..header_size])
  wrong <= max_wrong_header_bytes
    and wrong < wrong_bytes(block, encode_header(rolling_back)[..header_size])
}

fn checksums(block: [u8]) -> (u32, u64) {
  (block.load_le32(checksum_at), block.load_le64(count_checksum_at))
}

// The factor is odd, so no two counts have the same checksum, and close ones differ in most bytes.
fn count_checksum(count: u64) -> u64 { count *% 0x9e37_79b9_7f4a_7c15 }

// Compares the start of the block with what it should hold.
fn wrong_bytes(block: [u8], expected: [u8]) -> Size {
  require block.size >= expected.size

  claim result == differences(block, expected, expected.size)

  var count = 0
  for at, byte in expected { count += Int(block[at] != byte) }
  count
}

pub fn encode_header(header: Header) -> [u8; sector_size] {
  claim decode_header(result) == header

  var sector = [u8(0); sector_size]
  sector[..16].copy_from(signature)
  sector.store_le64(16, u64(header.block_size))
  sector.store_le64(24, u64(header.block_count))
  sector.store_le64(32, u64(header.stand_in))
  sector.store_le64(40, u64(header.last_page))
  sector.store_le64(48, u64(header.record_count))
  sector.store_le32(56, header.records_checksum)
  sector[60] = u8(header.is_rolling_back)
  sector.store_le32(checksum_at, crc.crc32c(0, sector[..checksum_at]))
  sector.store_le64(given_back_at, u64(header.given_back))
  sector.store_le64(count_checksum_at, count_checksum(u64(header.given_back)))
  sector
}

pub fn decode_header(block: [u8]) -> Header? {
  claim never panics

  if block.size < sector_size or not has_signature(block) { return none }
  if block.load_le32(checksum_at) != crc.crc32c(0, block[..checksum_at]) { return none }

  given_back = block.load_le64(given_back_at)
  if block.load_le64(count_checksum_at) != count_checksum(given_back) { return none }

  Header {
    block_size: try Size.of(block.load_le64(16)),
    block_count: try Size.of(block.load_le64(24)),
    stand_in: try Size.of(block.load_le64(32)),
    last_page: try Size.of(block.load_le64(40)),
    record_count: try Size.of(block.load_le64(48)),
    records_checksum: block.load_le32(56),
    is_rolling_back: block[60] != 0,
    given_back: try Size.of(given_back),
  }
}

pub fn encode_record(record: Run<Role>) -> [u8; record_size] {
  claim decode_record(result) == record

  var bytes = [u8(0); record_size]
  bytes.store_le64(0, u64(record.range.start))
  bytes.store_le64(8, u64(record.range.end))
  if record.value is :backup(shift) { bytes.store_le64(16, u64.wrap(shift)) }
  bytes[24] = match record.value {
    :original => 'o'
    :changed => 'c'
    :spare => 's'
    :backup(_) => 'b'
    :metadata => 'm'
  }

  bytes
}

pub fn decode_record(bytes: [u8]) -> Run<Role>? {
  claim never panics

  if bytes.size != record_size { return none }
  start = try Size.of(bytes.load_le64(0))
  end = try Size.of(bytes.load_le64(8))
  if end < start { return none }

  value: Role = match bytes[24] {
    'o' => :original
    'c' => :changed
    's' => :spare
    'b' => :backup(Int.wrap(bytes.load_le64(16)))
    'm' => :metadata
    else => return none
  }

  Run { range: Range(start, end), value }
}
