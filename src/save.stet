// What's kept between sittings, and its bytes.
import bytes { Bytes }
import crc
import ./galleries { Gallery }
import ./progress { Progress, Record }
import ./save_rule

// Galleries go by their titles. One that's as it began has no record.
pub type Records = Map<Text, Record>

pub data Save { open: Text, records: Records }
pub Save is Bytes { is_saved = true }

// A checksum comes first, since a damaged byte could otherwise pass for another legal move.
pub fn Save.encode(self) -> List<u8> {
  body = bytes.encode(self)
  concat([crc.crc32(0, body).be_bytes(), body])
}

// Returns none if the contents are junk, empty or cut short.
pub fn Save.decode(contents: [u8]) -> Save? {
  checksum = try contents.be32(0)
  body = contents[4..]
  if crc.crc32(0, body) != checksum { return none }
  bytes.try_decode<Save>(body)
}

// A gallery starts afresh if it has no record, or one that doesn't fit.
pub fn Save.progress_in(self, gallery: Gallery) -> Progress {
  record = @records.get(gallery.title) else return Progress.new(gallery.start)
  Progress.restore(gallery.start, record) else Progress.new(gallery.start)
}

// What other games have saved since this one loaded. It has to take in `news` before it may write,
// and may not write at all while a gallery clashes.
pub data Comparison { news: Records = Map(), clashes: Set<Text> = Set() }

// This game began from `loaded`, and would write over `found`.
pub fn Save.compare(self, found: Save, loaded: Save) -> Comparison {
  // So undoing and leaving a gallery ends its clash, whatever the bests are, however far undo has
  // gone, and whichever other galleries clash.
  claim every title: Text {
    result.clashes.has(title)
      == (save_rule.is_behind(self, found, loaded, title)
        and not save_rule.is_undone_and_left(self, loaded, title))
  }

  claim every title: Text {
    result.news.has(title)
      == (save_rule.is_behind(self, found, loaded, title)
        and save_rule.is_undone_and_left(self, loaded, title))
  }

  claim every title, merged in result.news {
    found.records.get(title) is some(theirs)
      and save_rule.gives_way(@records.get(title), theirs, merged)
  }

  var outcome = Comparison {}
  for title, theirs in found.records {
    ours: read Record? = @records.get(title)
    if loaded.records.get(title) == theirs or (ours is some(played) and played.includes(theirs)) {
      continue
    }

    if title == @open or @has_own_moves(title, loaded) {
      outcome.clashes.add(title)
    } else {
      outcome.news[title] = if ours is some(played) { theirs.with_best_of(played) } else { theirs }
    }
  }

  outcome
}

// A restart counts as a move.
fn Save.has_own_moves(self, title: Text, loaded: Save) -> Bool {
  ours = @records.get(title) else return false
  before = loaded.records.get(title) else return not ours.history.is_empty()
  not before.history.starts_with(ours.history)
}

pub fn Save.taking_in(self, news: Records) -> Save {
  claim result.open == @open
  claim every title: Text {
    result.records.get(title) == if news.has(title) { news.get(title) } else { @records.get(title) }
  }

  var records = copy @records
  for title, record in news { records[title] = record }
  Save { open: @open, records }
}
