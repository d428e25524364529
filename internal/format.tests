import codec

test "a header reads back" (header: Header) {
  expect decode_header(encode_header(header)) == header
}

const sample = Header {
  block_size: 4096,
  block_count: 1000,
  stand_in: 998,
  last_page: 997,
  record_count: 3,
  records_checksum: 0xdead_beef,
  is_rolling_back: true,
}

test "a header with a damaged byte is refused" {
  var sector = encode_header(sample)
  sector[each(0..header_size)] ^= 0x10
  expect decode_header(sector) is none
}

// An update may replace this very package, so a later version has to read what this one wrote.
test "the layout of a header and of a record doesn't change" {
  expect codec.hex(encode_record(Run { range: Range(0x100, 0x102), value: :backup(-2) }))
    == "0001000000000000" + "0201000000000000" + "feffffffffffffff" + "62"

  sector = encode_header(sample)
  expect sector.starts_with("undo-checkpoint1")
  expect codec.hex(sector[16..40]) == "0010000000000000" + "e803000000000000" + "e603000000000000"
  expect codec.hex(sector[40..61]) == "e503000000000000" + "0300000000000000" + "efbeadde" + "01"
  expect sector[65..].all(byte => byte == 0)

  counted = encode_header(Header { ..sample, given_back: 1 })
  expect counted[..65] == sector[..65]
  expect codec.hex(counted[65..81]) == "0100000000000000" + "157c4a7fb979379e"
}

test "a wrong bit doesn't hide that two headers differ in the blocks that were given back" {
  mine = Header { ..sample, is_rolling_back: false, given_back: each(0, 1, 255) }
  theirs = Header { ..mine, given_back: mine.given_back + each(1, 2, 30, 256, 1 << 24) }
  for at in 0..header_size {
    for bit in 0..8 {
      var sector = encode_header(theirs)
      sector[at] ^= 1 << bit
      expect matches_own_header(sector, theirs) and not matches_own_header(sector, mine)
    }
  }
}

test "a record with an unknown tag, a huge number or a backward range is refused" {
  var bytes = encode_record(Run { range: Range(5, 9), value: :spare })
  bytes[each(24, 15, 0)] = 0xff
  expect decode_record(bytes) is none
}
