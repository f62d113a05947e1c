// The whole game's state: which gallery is open, and how far the player has got in each.
must not panic

import ./galleries { Gallery }
import ./progress { Progress, Record }
import ./replay { Replay }
import ./save { Records, Save }
import ./save_rule
import ./visit { Action, Visit }
import ./visit_rule

pub type GalleryIndex = Int where 0 <= it < galleries.all.size

pub type Screen = playing | help | choosing(selected: GalleryIndex) | watching(Replay)

// Some of the saved progress couldn't be restored.
pub type Loss = old_save_kept | old_save_not_kept

pub type App {
  pub readonly progress: List<Progress>,
  pub readonly current: GalleryIndex = 0,
  pub screen: Screen = :playing,
  // The question is shown over the screen, which waits for the answer.
  pub is_asking_to_quit: Bool = false,
  // The player is told of this until the next key in play, since no other screen shows it.
  pub loss: Loss? = none,
}
  claim @progress.size == galleries.all.size
  claim every index, progress in @progress {
    visit_rule.start_of(progress.visit) == galleries.all[index].start
  }

  // A crossing is never forgotten, and a best never gets worse.
  claim every method {
    every index, earlier in old @progress {
      if earlier.best is some(was) { @progress[index].best is some(best) and best <= was }
    }
  }

pub fn App.new() -> App {
  claim every index, progress in result.progress {
    progress.best is none and progress.visit == Visit.new(galleries.all[index].start)
  }

  App { progress: galleries.all.map(gallery => Progress.new(gallery.start)) }
}

// If anything had to be dropped, the result's `to_save()` differs from `saved`.
pub fn App.restore(saved: Save) -> App {
  claim result.screen is :playing and not result.is_asking_to_quit
  claim every progress in result.progress { save_rule.is_at_rest(progress.visit) }

  App {
    progress: galleries.all.map(gallery => saved.progress_in(gallery)),
    current: galleries.all.find_where(gallery => gallery.title == saved.open) else 0,
  }
}

pub fn App.to_save(self) -> Save {
  claim result.open == galleries.all[@current].title
  claim every index, progress in @progress {
    result.records.get(galleries.all[index].title) == progress.record()
  }

  var records: Records = Map()
  for index, progress in @progress {
    invariant every other, kept in @progress {
      records.get(galleries.all[other].title) == if other < index { kept.record() } else { none }
    }

    if progress.record() is some(record) { records[galleries.all[index].title] = record }
  }

  Save { open: @gallery().title, records }
}

// Takes in what another game has saved, from `Save.compare`. That gives only records that fit and
// worsen no best.
pub fn App.take_in(edit self, news: Records) {
  claim identical(self, App { ..old self, progress: @progress })
  claim every index, earlier in old @progress {
    if not news.has(galleries.all[index].title) { @progress[index] == earlier }
  }

  for index, gallery in galleries.all {
    if news.get(gallery.title) is some(record)
        and Progress.restore(gallery.start, record) is some(further)
        and progress.is_as_good(further.best, @progress[index].best) {
      @progress[index] = further
    }
  }
}

pub fn App.gallery(self) -> read Gallery { galleries.all[@current] }

pub fn App.visit(self) -> read Visit { @progress[@current].visit }

// Each gallery is found as it was left.
pub fn App.open(edit self, index: GalleryIndex) {
  claim @current == index and @screen is :playing and @progress == old @progress

  (@current, @screen) = (index, :playing)
}

// Changes the open gallery, and records it if the player is then at the door.
pub fn App.act(edit self, action: Action) {
  claim terminates
  claim if visit_rule.is_ignored(action, (old self).visit()) {
    @visit() == (old self).visit()
  } else {
    visit_rule.carries_out(action, (old self).visit(), @visit())
  }

  claim @current == old @current and @screen == old @screen
  claim every index, earlier in old @progress {
    if index != @current { @progress[index] == earlier }
  }

  claim @progress[@current].best == best_after(@visit(), (old @progress)[@current].best)

  @progress[@current].act(action)
}

spec fn best_after(played: Visit, earlier: Size?) -> Size? {
  if played.board.player != played.board.ground.door { return earlier }
  if earlier is some(best) and best < played.move_count { best } else { played.move_count }
}

// Counts forward from the open gallery, which itself comes last.
spec fn App.distance_to(self, index: Int) -> Int {
  if index > @current { index - @current } else { index - @current + @progress.size }
}

spec fn App.is_next_to_cross(self, index: GalleryIndex) -> Bool {
  @progress[index].best is none and every other, progress in @progress {
    if progress.best is none { @distance_to(index) <= @distance_to(other) }
  }
}

// Returns the next gallery that hasn't been crossed, going round to the first after the last.
pub fn App.next_uncrossed(self) -> GalleryIndex? {
  claim (result is none) == @progress.all(progress => progress.best is not none)
  claim if result is some(next) { @is_next_to_cross(next) }

  for offset in 1..=@progress.size {
    invariant every other, progress in @progress {
      if @distance_to(other) < offset { progress.best is not none }
    }

    index = (@current + offset) % @progress.size
    if @progress[index].best is none { return index }
  }

  none
}

// Opens the next gallery to cross, or the list once they've all been crossed.
pub fn App.go_on(edit self) {
  claim @progress == old @progress
  claim if @progress.any(progress => progress.best is none) {
    @screen is :playing and (old self).is_next_to_cross(@current)
  } else {
    @screen == :choosing(@current) and @current == old @current
  }

  if @next_uncrossed() is some(next) { @open(next) } else { @screen = :choosing(@current) }
}
