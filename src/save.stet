// What's kept between sittings, and its bytes.
import bytes { Bytes }
import crc
import ./galleries { Gallery }
import ./progress { Progress, Record }

// Galleries go by their titles. One that's as it began has no record.
pub data Save { open: Text, records: Map<Text, Record> }
pub Save is Bytes { is_saved = true }

// A checksum comes first, since a damaged byte could otherwise pass for another legal move.
pub fn Save.encode(self) -> List<u8> {
  body = bytes.encode(self)
  concat([crc.crc32(0, body).be_bytes(), body])
}

// Returns none if the contents are junk, empty or cut short.
pub fn Save.decode(contents: [u8]) -> Save? {
  checksum = try contents.be32(0)
  body = contents[4..]
  if crc.crc32(0, body) != checksum { return none }
  bytes.try_decode<Save>(body)
}

// A gallery starts afresh if it has no record, or one that doesn't fit.
pub fn Save.progress_in(self, gallery: Gallery) -> Progress {
  record = @records.get(gallery.title) else return Progress.new(gallery.start)
  Progress.restore(gallery.start, record) else Progress.new(gallery.start)
}

// Returns whether this game, which began from `loaded`, has all that others have saved since then.
pub fn Save.covers(self, found: Save, loaded: Save) -> Bool {
  found.records.all((title, theirs) => {
    loaded.records.get(title) == theirs
      or (@records.get(title) is some(ours) and ours.includes(theirs))
  })
}
