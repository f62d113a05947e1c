// The whole game's state: which gallery is open, and how far the player has got in each.
import ./galleries { Gallery }
import ./replay { Replay }
import ./visit { Visit }

pub type GalleryIndex = Int where 0 <= it < galleries.all.size

// `best` is the fewest moves in which the player has reached the door.
pub data Progress { visit: Visit, best: Size? = none }

pub type Screen = playing | help | choosing(selected: GalleryIndex) | watching(Replay)

pub type App {
  pub readonly progress: List<Progress>,
  pub readonly current: GalleryIndex = 0,
  pub screen: Screen = :playing,
}

pub fn App.new() -> App {
  App { progress: galleries.all.map(gallery => Progress { visit: Visit.new(gallery.start) }) }
}

pub fn App.gallery(self) -> read Gallery { galleries.all[@current] }

pub fn App.visit(self) -> read Visit { @progress[@current].visit }

// Each gallery is found as it was left.
pub fn App.open(edit self, index: GalleryIndex) { (@current, @screen) = (index, :playing) }

// Changes the open gallery, and records it if the player is then at the door.
pub fn App.act(edit self, action: fn(edit Visit)) {
  edit progress = @progress[@current]
  action(edit progress.visit)
  moves = progress.visit.move_count
  if progress.visit.board.is_solved() { progress.best = min(progress.best else moves, moves) }
}

// Returns the next gallery that hasn't been crossed, going round to the first after the last.
pub fn App.next_uncrossed(self) -> GalleryIndex? {
  for offset in 1..=@progress.size {
    index = (@current + offset) % @progress.size
    if @progress[index].best is none { return index }
  }

  none
}

// Opens the next gallery to cross, or the list once they've all been crossed.
pub fn App.go_on(edit self) {
  if @next_uncrossed() is some(next) { @open(next) } else { @screen = :choosing(@current) }
}
