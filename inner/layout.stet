// The format on disk. Numbers are little-endian.
//
//     block 0      the header
//     block 1      the stale map, with a bit for each group of record blocks
//     then         the records, 32 to a block
//     the rest     the files' contents, and blocks of names, which have a sector each
//
// No header, record or name crosses a sector, so a torn write leaves each one old or new.

import ../device { block_size, sector_size }
import ./disk { Block, History }
import ./paths { Name }
import ./problem { Problem }
import ./timeline { Stamp, Times }
import ./tree { Kind, Link, Place }

pub const header_block = 0
pub const map_block = 1
pub const first_record_block = 2
pub const max_groups = block_size * 8

pub const record_size = 128
pub const records_per_block = block_size / record_size
pub const sectors_per_block = block_size / sector_size

// Extent k of a file is a run of 2^k blocks, so a file of any size needs no block of pointers.
pub const max_extents = 24
pub const max_file_size = ((1 << max_extents) - 1) * block_size

const magic = "lazytim1"
const exists_flag: u32 = 1
const stale_flag: u32 = 2

// A record had no field to spare for its name's sector. So the low three bytes of that are above
// the flags, and the rest are above the size. They're all zero if there's no name.
const flags_limit = 1 << 8
const size_limit = 1 << 40
const low_sector_limit = 1 << 24

const name_start = 12

// No clock gives a time above 2^59, so this leaves room for any number of fine stamps.
const max_saved_stamp: u64 = 1 << 62

pub type FileSize = Int where 0 <= it <= max_file_size
pub type GroupSize = u32 where it >= 1

// Counts from the start of the device, where the header is.
pub type Sector = Int where 1 <= it < (1 << 32) * sectors_per_block

pub data Header {
  volume_id: u64,
  block_count: u32,
  file_count: u32,
  blocks_per_group: GroupSize,
  mount: u32,
}

// Where a file's bytes and name are. `starts` has the first block of each extent that the size
// calls for. A folder has a name and no bytes.
pub data Storage {
  size: FileSize = 0,
  starts: [u32; max_extents] = [0; max_extents],
  name_sector: Sector? = none,
}

// A removed file keeps its times, so that a backup hears of the removal.
pub data Record { times: Times, storage: Storage? }

pub fn record_blocks_for(file_count: u32) -> Size { Int(file_count).ceil_div(records_per_block) }

pub fn Header.record_blocks(self) -> Size { record_blocks_for(@file_count) }

pub fn Header.group_count(self) -> Size { @record_blocks().ceil_div(@blocks_per_group) }

pub fn Header.group_of(self, file: Size) -> Size { file / records_per_block / @blocks_per_group }

// Returns a group's first record block, and the one after its last.
pub fn Header.blocks_of(self, group: Size) -> (Size, Size) {
  first = group * @blocks_per_group
  (first, min(first + @blocks_per_group, @record_blocks()))
}

// Returns a record block's first file, and the one after its last.
pub fn Header.files_of(self, record_block: Size) -> (Size, Size) {
  first = record_block * records_per_block
  (first, min(first + records_per_block, Int(@file_count)))
}

pub fn Header.first_data_block(self) -> Size { first_record_block + @record_blocks() }

pub fn encode_header(header: Header) -> [u8; block_size] {
  claim describes(result, header) and mount_in(result) == header.mount

  var bytes = [u8(0); block_size]
  bytes[..8].copy_from(magic)
  bytes.store_le64(8, header.volume_id)
  bytes.store_le32(16, header.block_count)
  bytes.store_le32(20, header.file_count)
  bytes.store_le32(24, header.blocks_per_group)
  bytes.store_le32(28, header.mount)
  bytes
}

pub fn decode_header(bytes: [u8]) -> Header {
  require bytes.size == block_size

  claim never panics
  claim if succeeds { describes(bytes, result) and mount_in(bytes) == result.mount }

  if not bytes.starts_with(magic) { fail Problem.not_formatted }
  header = Header {
    volume_id: bytes.load_le64(8),
    block_count: bytes.load_le32(16),
    file_count: bytes.load_le32(20),
    blocks_per_group: GroupSize.of(bytes.load_le32(24)) else fail Problem.damaged,
    mount: bytes.load_le32(28),
  }

  if header.first_data_block() > header.block_count or header.group_count() > max_groups {
    fail Problem.damaged
  }

  header
}

// A record of zeros is one that has never held a file.
pub fn encode_record(times: Times, storage: Storage?, edit bytes: [u8]) {
  require bytes.size == record_size

  claim summary_of(bytes) == summarize(times, storage)

  bytes.fill(0)
  var flags = if times.may_be_stale { stale_flag } else { 0 }
  if storage is some(present) {
    sector: Int = present.name_sector else 0
    flags += exists_flag + u32(sector % low_sector_limit * flags_limit)
    bytes.store_le64(24, u64(present.size + sector / low_sector_limit * size_limit))
    for extent, start in present.starts { bytes.store_le32(32 + extent * 4, start) }
  }

  bytes.store_le32(0, flags)
  bytes.store_le32(4, times.mount)
  bytes.store_le64(8, u64(times.accessed))
  bytes.store_le64(16, u64(times.changed))
}

pub fn decode_record(bytes: [u8]) -> Record {
  require bytes.size == record_size

  claim never panics
  claim if succeeds { summary_of(bytes) == summarize(result.times, result.storage) }

  flags = bytes.load_le32(0) % flags_limit
  low_sector = Int(bytes.load_le32(0) / flags_limit)
  if flags > (exists_flag | stale_flag) { fail Problem.damaged }
  times = Times {
    accessed: decode_stamp(bytes.load_le64(8)),
    changed: decode_stamp(bytes.load_le64(16)),
    mount: bytes.load_le32(4),
    may_be_stale: (flags & stale_flag) != 0,
  }

  if (flags & exists_flag) == 0 {
    if low_sector != 0 { fail Problem.damaged }
    return Record { times, storage: none }
  }

  size = bytes.load_le64(24) % size_limit
  if size > max_file_size { fail Problem.damaged }
  var storage = Storage { size: Int(size) }
  sector = Int(bytes.load_le64(24) / size_limit) * low_sector_limit + low_sector
  if sector != 0 {
    storage.name_sector = Sector.of(sector) else fail Problem.damaged
  }

  for extent in 0..max_extents { storage.starts[extent] = bytes.load_le32(32 + extent * 4) }
  Record { times, storage }
}

fn decode_stamp(saved: u64) -> Stamp {
  if saved > max_saved_stamp { fail Problem.damaged }
  Int(saved)
}

pub fn encode_link(link: Link, edit bytes: [u8]) {
  require bytes.size == sector_size

  name = link.place.name
  bytes.fill(0)
  bytes[0] = if link.kind == :file { 'f' } else { 'd' }
  bytes[1] = u8(name.size)
  bytes.store_le32(4, if link.place.folder is some(folder) { u32(folder + 1) } else { 0 })
  bytes.store_le32(8, link.generation)
  bytes[name_start..name_start + name.size].copy_from(name)
}

pub fn decode_link(bytes: [u8]) -> Link {
  require bytes.size == sector_size

  claim never panics

  kind: Kind = match bytes[0] {
    'f' => :file
    'd' => :folder
    else => fail Problem.damaged
  }

  text = bytes[name_start..name_start + Int(bytes[1])].utf8() else fail Problem.damaged
  name = Name.of(text) else fail Problem.damaged

  // The top folder is saved as 0, and any other as one more than its number.
  folder = Size.of(Int(bytes.load_le32(4)) - 1)
  Link { kind, place: Place { folder, name }, generation: bytes.load_le32(8) }
}

// The parts of a record that a backup relies on. A vacant one has no size.
pub spec data Summary { mount: Int, changed: Int, may_be_stale: Bool, size: Int? }

pub spec fn summarize(times: Times, storage: Storage?) -> Summary {
  Summary {
    mount: times.mount,
    changed: times.changed,
    may_be_stale: times.may_be_stale,
    size: if storage is some(present) { present.size } else { none },
  }
}

// What a file's record says, in one version of its block.
pub spec fn summary_in(block: Block, file: Size) -> Summary {
  opaque

  at = file % records_per_block * record_size
  summary_of(block[at..at + record_size])
}

spec fn summary_of(record: [u8]) -> Summary {
  require record.size == record_size

  flags = record.load_le32(0)
  Summary {
    mount: record.load_le32(4),
    changed: record.load_le64(16),
    may_be_stale: flags / 2 % 2 == 1,
    size: if flags % 2 == 1 { record.load_le64(24) % size_limit } else { none },
  }
}

// Whether a version of the header's block agrees with this one on all but the mount's number.
pub spec fn describes(bytes: [u8], header: Header) -> Bool {
  bytes.size == block_size
    and bytes.load_le64(8) == header.volume_id
    and bytes.load_le32(16) == header.block_count
    and bytes.load_le32(20) == header.file_count
    and bytes.load_le32(24) == header.blocks_per_group
}

// Whether one version of the header's block has this id in place of another's, and the same other
// fields.
pub spec fn renews(after: [u8], before: [u8], volume_id: u64) -> Bool {
  after.size == block_size
    and before.size == block_size
    and after.load_le64(8) == volume_id
    and before.load_le64(8) != volume_id
    and after[..8] == before[..8]
    and every at in [16, 20, 24, 28] { after.load_le32(at) == before.load_le32(at) }
}

pub spec fn mount_in(bytes: [u8]) -> Int {
  require bytes.size == block_size

  bytes.load_le32(28)
}

// A record lies within one sector, so a torn block can't show what no version of it said.
pub proof fn record_survives(history: History, found: Block, file: Size, summary: Summary) {
  require history.could_leave(found)
  require every version in history.versions { summary_in(version, file) == summary }

  claim summary_in(found, file) == summary

  at = file % records_per_block * record_size
  version = history.source_of(found, at / sector_size)
  prove found[at..at + record_size] == version[at..at + record_size]
}
