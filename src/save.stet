// What's kept between sittings, and its bytes.
import bytes { Bytes }
import crc
import ./galleries { Gallery }
import ./progress { Progress, Record }
import ./save_rule

// Galleries go by their titles. One that's as it began has no record.
pub type Records = Map<Text, Record>

pub data Save { open: Text, records: Map<Text, Record> }
pub Save is Bytes { is_saved = true }

// A checksum comes first, since a damaged byte could otherwise pass for another legal move.
pub fn Save.encode(self) -> List<u8> {
  body = bytes.encode(self)
  concat([crc.crc32(0, body).be_bytes(), body])
}

// Returns none if the contents are junk, empty or cut short.
pub fn Save.decode(contents: [u8]) -> Save? {
  checksum = try contents.be32(0)
  body = contents[4..]
  if crc.crc32(0, body) != checksum { return none }
  bytes.try_decode<Save>(body)
}

// A gallery starts afresh if it has no record, or one that doesn't fit.
pub fn Save.progress_in(self, gallery: Gallery) -> Progress {
  record = @records.get(gallery.title) else return Progress.new(gallery.start)
  Progress.restore(gallery.start, record) else Progress.new(gallery.start)
}

// Returns the records that this game, which began from `loaded`, has to take in before it may write
// over `found`. It's none if that would lose either game's progress, or change the open gallery.
pub fn Save.news_in(self, found: Save, loaded: Save) -> Records? {
  claim (result is not none) == every title: Text {
    if save_rule.is_behind(self, found, loaded, title) {
      save_rule.can_give_way(self, found, loaded, title)
    }
  }

  claim if result is some(taken) {
    every title: Text {
      taken.get(title)
        == if save_rule.is_behind(self, found, loaded, title) {
          found.records.get(title)
        } else {
          none
        }
    }
  }

  var news = Records()
  for title, theirs in found.records {
    before: read Record? = loaded.records.get(title)
    ours: read Record? = @records.get(title)
    if before == theirs or (ours is some(played) and played.includes(theirs)) { continue }
    if ours != before or title == @open { return none }
    if ours is some(played) and not progress.is_as_good(theirs.best, played.best) { return none }
    news[title] = theirs
  }

  news
}

pub fn Save.taking_in(self, news: Records) -> Save {
  claim result.open == @open
  claim every title: Text {
    result.records.get(title) == if news.has(title) { news.get(title) } else { @records.get(title) }
  }

  var records = copy @records
  for title, record in news { records[title] = record }
  Save { open: @open, records }
}
