// What's waiting to be written, and for how long the disk has been behind.

// Why another write is wanted. Only a change can be late, since a rewrite has nothing new.
type Queued = nothing | rewrite | change(since: MonotonicTime)

pub type Backlog {
  queued: Queued = :nothing,
  // When the oldest change was made that isn't on disk, whether or not a write has begun on it.
  pub readonly unsaved_since: MonotonicTime? = none,
}

pub fn Backlog.new() -> Backlog { Backlog {} }

pub fn Backlog.wants_write(self) -> Bool { @queued is not :nothing }

pub fn Backlog.add_change(edit self, now: MonotonicTime) {
  if @queued is not :change(_) { @queued = :change(now) }
  @unsaved_since = @unsaved_since else now
}

pub fn Backlog.add_rewrite(edit self) {
  if @queued is :nothing { @queued = :rewrite }
}

// One attempt serves all that's queued. If it fails, the next waits until more is added.
pub fn Backlog.begin_attempt(edit self) { @queued = :nothing }

// The latest attempt has reached the disk, which leaves only the changes made since it began.
pub fn Backlog.confirm_attempt(edit self) {
  @unsaved_since = if @queued is :change(since) { since } else { none }
}
