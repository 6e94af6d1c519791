const sample = Header {
  volume_id: 7,
  block_count: 100,
  file_count: 33,
  blocks_per_group: 8,
  mount: 2,
}

test "a header reads back as it was written" {
  expect decode_header(encode_header(sample)) == sample
  expect sample.record_blocks() == 2
    and sample.group_count() == 1
    and sample.first_data_block() == 4
}

test "a header that can't describe a volume is refused" {
  expect decode_header([u8(0); block_size]) fails :not_formatted
  expect decode_header(encode_header(Header { ..sample, block_count: 3 })) fails :damaged

  too_many_groups = Header { ..sample, block_count: 1 << 30, file_count: 1 << 30 }
  expect decode_header(encode_header(too_many_groups)) fails :damaged

  var empty_groups = encode_header(sample)
  empty_groups.store_le32(24, 0)
  expect decode_header(empty_groups) fails :damaged
}

test "a record reads back as it was written, unless no clock could give its times" (
  record: Record,
) {
  var bytes = [u8(0xff); record_size]
  encode_record(record.times, record.storage, edit bytes)
  if max(record.times.accessed, record.times.changed) <= 1 << 62 {
    expect decode_record(bytes) == record
  } else {
    expect decode_record(bytes) fails :damaged
  }
}

test "a record's fields are where volumes already on disk have them" {
  var bytes = [u8(0); record_size], storage = Storage { size: 5 }
  expect decode_record(bytes) == Record { times: Times {}, storage: none }

  storage.starts[0] = 6
  storage.starts[23] = 7
  encode_record(
    Times { accessed: 2, changed: 4, mount: 1, may_be_stale: true },
    storage,
    edit bytes,
  )
  expect [0, 4, 8, 16, 24, 32, 124].map(at => Int(bytes[at])) == [3, 1, 2, 4, 5, 6, 7]
}

test "a record with an unknown flag or an impossible size is refused" {
  var bytes = [u8(0); record_size]
  bytes[0] = 4
  expect decode_record(bytes) fails :damaged

  bytes[0] = 1
  bytes.store_le64(24, max_file_size + 1)
  expect decode_record(bytes) fails :damaged
}

test "a name's sector is in bits that the version before names refuses" {
  var bytes = [u8(0); record_size]
  storage = Storage { size: max_file_size, name_sector: 1 << each(0..35) }
  encode_record(Times {}, storage, edit bytes)
  expect decode_record(bytes).storage == storage
  expect bytes.load_le32(0) > 3 or bytes.load_le64(24) > max_file_size
}

test "a record with a name but no file, or a sector past any device, is refused" {
  var bytes = [u8(0); record_size]
  bytes[1] = 8
  expect decode_record(bytes) fails :damaged

  bytes[0] = 1
  expect decode_record(bytes).storage == Storage { name_sector: 8 }
  bytes[30] = 8
  expect decode_record(bytes) fails :damaged
}

test "a name reads back as it was written" {
  var bytes = [u8(0xff); sector_size]
  folders: List<Size?> = [none, 0, 0xffff_fffe]
  name = Name(each("a", "é.txt", "x".repeat(255)))
  place = Place { folder: each(folders), name }
  link = Link { kind: each(Kind.all), place, generation: each(0, 0xffff_ffff) }
  encode_link(link, edit bytes)
  expect decode_link(bytes) == link
}

test "a name's fields are where volumes on disk have them, and a bad one is refused" {
  var bytes = [u8(0); sector_size]
  place = Place { folder: 4, name: ".a" }
  encode_link(Link { kind: :folder, place, generation: 9 }, edit bytes)
  expect bytes[..15] == ['d', 2, 0, 0, 5, 0, 0, 0, 9, 0, 0, 0, '.', 'a', 0]

  (at, byte) = each((0, 0), (1, 0), (1, 1), (1, 3), (13, 0x2e), (13, 0x2f), (13, 0xff))
  bytes[at] = u8(byte)
  expect decode_link(bytes) fails :damaged
}
