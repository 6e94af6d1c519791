// Saves a document by replacing it. README.md shows this, and tests/drafts.tests cuts it short.
import lazytime { Volume }

pub fn save(edit volume: Volume, path: Str, draft_path: Str, bytes: [u8], now: Moment) {
  // An earlier save may have left its draft, if the power failed or the disk was full.
  volume.remove(volume.look_up(draft_path), now) catch :no_such_path {}
  draft = volume.make(:file, draft_path, now)
  volume.write(draft, 0, bytes, now)
  volume.move(draft, path, now)  // A crash leaves the old document or the new one, whole.
}
