// What a second game has found in trying to take over, and the screen may not have heard yet.
import ./app { GalleryIndex, Loss }
import ./galleries
import ./save { Comparison, Records, Save }

pub type Findings {
  // The save that was last found, and how this game compares with it. Every write has to include
  // the news, until the screen takes it.
  found: Save,
  pub readonly comparison: Comparison = Comparison {},
  // Whether taking over has kept a save that didn't fit, until the screen takes this.
  pub loss: Loss? = none,
}

pub fn Findings.new(take loaded: Save) -> Findings { Findings { found: loaded } }

pub fn Findings.compare(edit self, ours: Save, found: Save, loaded: Save) {
  (@found, @comparison) = (found, ours.compare(found, loaded))
}

pub fn Findings.first_clash(self) -> GalleryIndex? {
  galleries.all.find_where(gallery => @comparison.clashes.has(gallery.title))
}

// The game is now waiting for some other reason, or not at all.
pub fn Findings.forget_clashes(edit self) { @comparison.clashes = Set() }

pub fn Findings.take_news(edit self, ours: Save, loaded: Save) -> Records {
  // The last key may have ended a clash, and the next may open that gallery again.
  if not @comparison.clashes.is_empty() { @comparison = ours.compare(@found, loaded) }
  replace(edit @comparison.news, Map())
}

// Returns those galleries as they are on disk. The news may have a better best of this game's own.
pub fn Findings.as_found(self, news: Records) -> Records {
  Map.of_pairs(@found.records.filter_map((title, theirs) => if news.has(title) {
    (title, theirs)
  } else {
    none
  }))
}
