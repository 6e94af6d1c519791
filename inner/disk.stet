// A mounted volume's way to change the device. For proofs alone, it keeps every version of the
// header, the map and the records that a power cut could leave. None of that exists at run time.
//
// This is the proofs' whole model of a crash, so check it against the promises in device.stet.

import ../device { block_size, sector_size }
import ./blocks
import ./layout { header_block }
import ./problem { Problem }

pub type Block = [u8; block_size]

// `versions` has what a block held at the last flush, and each write since, even one that failed.
pub spec data History { latest: Block, versions: List<Block> }

pub type Disk {
  // The blocks before this one have a history. The rest hold the files' contents.
  pub readonly loaded: Size,
  pub readonly histories: ProofOnly<List<History>>,
  // Whether a write to one of those blocks, or a flush, has failed.
  pub readonly has_failed: ProofOnly<Bool>,
  // Whether one of those blocks has been written since the last flush.
  pub readonly is_dirty: Bool = false,
}
  claim @histories.size == @loaded
  claim every history in @histories { history.versions.has(history.latest) }
  claim @is_dirty or @is_flushed()

pub fn Disk.new() -> Disk {
  Disk { loaded: 0, histories: proof_only([]), has_failed: proof_only(false) }
}

// Starts the history of the header's block, which is the first, by making it durably zero. This is
// for a format, which can't load that block, since it may not even be readable.
pub fn Disk.erase_header() -> Disk {
  zeros = [u8(0); block_size]
  blocks.write(header_block, zeros)
  blocks.flush()
  Disk { loaded: 1, histories: proof_only([durable(zeros)]), has_failed: proof_only(false) }
}

// Reads a block, and starts its history. Blocks are loaded in order.
pub fn Disk.load(edit self, block: Size, edit bytes: Block) {
  require block == @loaded

  claim if succeeds {
    any blocks.read(asked, found) returned _ { asked == block and found == bytes }
  }

  claim @histories == if succeeds { old @histories + [durable(bytes)] } else { old @histories }

  blocks.read(block, edit bytes)
  @loaded += 1
  @histories = proof_only(@histories + [durable(bytes)])
}

pub fn Disk.write(edit self, block: Size, bytes: Block) {
  require block < @loaded
  proved require not @has_failed

  claim @has_failed == fails
  claim never fails Problem.too_late
  claim blocks.write.calls.size == 1 and blocks.write(block, bytes) called
  claim if succeeds { blocks.write returned _ }
  claim @histories.size == old @histories.size
  claim every other, history in @histories {
    history
      == if other == block { (old @histories)[other].then(bytes) } else { (old @histories)[other] }
  }

  @histories = proof_only(@histories.with_item_at(block, @histories[block].then(bytes)))
  @has_failed = proof_only(true)
  @is_dirty = true
  blocks.write(block, bytes)
  @has_failed = proof_only(false)
}

pub fn Disk.write_contents(self, block: Size, bytes: [u8]) {
  // A file's bytes on top of the map or the records would get past every proof about them.
  require block >= @loaded

  blocks.write(block, bytes)
}

pub fn Disk.flush(edit self) {
  // After a failure, a flush may succeed without the writes that were lost.
  proved require not @has_failed

  claim @has_failed == fails
  claim never fails Problem.too_late
  claim if succeeds { blocks.flush returned _ }
  claim @histories.size == old @histories.size
  claim every block, history in @histories {
    history
      == if succeeds { durable((old @histories)[block].latest) } else { (old @histories)[block] }
  }

  @has_failed = proof_only(true)
  blocks.flush()
  @has_failed = proof_only(false)
  @is_dirty = false
  @histories = proof_only(@histories.map(history => durable(history.latest)))
}

pub spec fn durable(bytes: Block) -> History { History { latest: bytes, versions: [bytes] } }

pub spec fn History.then(self, bytes: Block) -> History {
  History { latest: bytes, versions: @versions + [bytes] }
}

// Whether a power cut could leave these bytes. Each sector may come from a different version.
pub spec fn History.could_leave(self, bytes: Block) -> Bool {
  every sector in 0..block_size / sector_size {
    any version in @versions { is_same_sector(bytes, version, sector) }
  }
}

// The version that a power cut left one sector of.
pub spec fn History.source_of(self, bytes: Block, sector: Int) -> Block {
  require @could_leave(bytes) and 0 <= sector < block_size / sector_size

  claim @versions.has(result) and is_same_sector(bytes, result, sector)

  @versions.first_where(version => is_same_sector(bytes, version, sector)) else bytes
}

pub spec fn is_same_sector(a: Block, b: Block, sector: Int) -> Bool {
  every at in 0..block_size {
    if at / sector_size == sector { a[at] == b[at] }
  }
}

// Whether each block that `next` has loaded is one that a power cut could have left here.
pub spec fn Disk.could_leave(self, next: Disk) -> Bool {
  every block in 0..min(@histories.size, next.histories.size) {
    @histories[block].could_leave(next.histories[block].latest)
  }
}

// Whether only one block has been written since `before`, though there may have been a flush.
pub spec fn Disk.keeps_all_but(self, before: Disk, written: Size) -> Bool {
  @histories.size == before.histories.size and every block, history in @histories {
    was = before.histories[block]
    block == written or history == was or history == durable(was.latest)
  }
}

// Whether a power cut would leave the header, the map and every record as they were last written.
pub spec fn Disk.is_flushed(self) -> Bool {
  every history in @histories { history == durable(history.latest) }
}

pub spec fn Disk.is_flushed_but(self, written: Size) -> Bool {
  every block, history in @histories { block == written or history == durable(history.latest) }
}

// Shows that the model isn't empty: losing every write is allowed, and so is keeping any one.
pub proof fn any_version_could_be_left(history: History) {
  claim every version in history.versions { history.could_leave(version) }
}
