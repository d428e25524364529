import codec

test "a header reads back" (header: Header) {
  expect decode_header(encode_header(header)) == header
}

const sample = Header {
  block_size: 4096,
  block_count: 1000,
  stand_in: 998,
  last_page: 997,
  record_count: 3,
  records_checksum: 0xdead_beef,
  is_rolling_back: true,
}

test "a header with a damaged byte is refused" {
  var sector = encode_header(sample)
  sector[each(0..checksum_at + 4)] ^= 0x10
  expect decode_header(sector) is none
}

// An update may replace this very package, so a later version has to read what this one wrote.
test "the layout doesn't change" {
  expect codec.hex(encode_record(Run { range: Range(0x100, 0x102), value: :backup(-2) }))
    == "0001000000000000" + "0201000000000000" + "feffffffffffffff" + "62"

  sector = encode_header(sample)
  expect sector.starts_with("undo-checkpoint1")
  expect codec.hex(sector[16..40]) == "0010000000000000" + "e803000000000000" + "e603000000000000"
  expect codec.hex(sector[40..61]) == "e503000000000000" + "0300000000000000" + "efbeadde" + "01"
}

test "a record with an unknown tag, a huge number or a backward range is refused" {
  var bytes = encode_record(Run { range: Range(5, 9), value: :spare })
  bytes[each(24, 15, 0)] = 0xff
  expect decode_record(bytes) is none
}
