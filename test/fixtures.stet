// What the tests and test/run.stet both know about the game. It isn't a .tests file, since a script
// can't import one. Nothing here comes from the game's own code, so a slip there shows.

// Where the save is when XDG_STATE_HOME is `state`.
pub const folder_path = "state/floors"
pub const save_path = "state/floors/progress"

// The keys that cross the first gallery, in 15 moves.
pub const first_solution = "jlxxklllllllllk"

pub const question = "Quit and lose your progress? y/n"
pub const apology = "Some progress couldn't be restored. The old save has been kept."
