# Reviews

## 2027-01-09: saving, and a second game's taking over (at 1d0b45f)
I drove the built program on terminals of its own, and found two small bugs. Neither loses a best.

I tried the ticket's cases 1 to 6, six waiting games in turn, every way of ending (signals sent
twice, a closed terminal, stopped output), and Ctrl-Z with `fg`, `bg` and `kill`. I tried saves that
were cut short, doubled, linked, deleted or replaced, failing writes, 60 kills during play, and 20,000
moves typed without a pause. I also tried windows from 1 by 1 to 400 by 110, pastes, junk bytes and
all twelve replays. SIGTERM and SIGHUP did end a game whose output was stopped, with its moves saved.

### Bugs
**1. A waiting game takes over a folder that was deleted and made again, and writes over its save.**
- Input: with no save, type `jlxxklllllllllk` in a first game, and start a second. Delete the folder
  `floors`, and press `q` in the first. Start a third game, which has 0 moves, and type `jq`. Wait two
  seconds, kill the second, and reopen.
- Right: the second goes on saying "not saved", and the game reopens with 1 move and no best. NOTES.md
  says that if the folder is removed or replaced, "a waiting game doesn't take that one over".
- Seen: "not saved" went, and the game reopened at the door, with "crossed in 15 moves". So starting
  over was undone, and the third game's save was replaced, with no warning and no copy. This was on
  ext4, in 4 runs of 5: those in which the new folder got the old one's inode number. A plain `mkdir`
  in place of the third game does it too.

**2. A bad save that's found on taking over is never reported in the list, the help or a replay.**
- Input: type `jl` in a first game, start a second, and type `xg` in it (or `x?`, or `xs`). Write
  `junk` over `progress`, and kill the first. Wait two seconds, and press Esc in the second.
- Right: "Some progress couldn't be restored. The old save has been kept." is shown, then or on going
  back to play. NOTES.md says that the status line says so, and a game takes over on any screen.
- Seen: `progress.old-1` was kept and "not saved" went, but the message showed neither before Esc nor
  after it. So nothing tells the player that whatever the first game had saved since is gone from the
  save. With just `x`, the message shows.

### For the owner to decide
Each of these follows NOTES.md, but could hurt a player. The first three begin with `jl` in a first
game, and then a second is started.
- **One stray step in the first game makes the second's crossing unsavable.** Type `xxklllllllllk` in
  the second, and `kq` in the first. The second says "not saved" for good, and `qy` reopens with 3
  moves and no best. That's the ticket's own complaint, but for one key, and the open question in
  NOTES.md. The screen doesn't say why it waits, or for which gallery.
- **README.md's way out of that needs exactly the right number of undos.** Type `k` in the first and
  `x` in the second, cross Four Corners in the second, and quit the first. In Three Notches, one `u`
  and then opening another gallery would save the crossing. After `uu`, or `r`, it stays "not saved",
  until the player is back at just the moves that were loaded. Nothing shows which those were.
- **A game that was only left open reverses the other's undos.** With `jlxxk` in place of `jl`, type
  `uuuuuq` in the first, which saves 0 moves. Quit the second, unplayed. The game reopens with 5.
- **`q` doesn't write a save that has gone.** Cross a gallery, wait a second, and delete or overwrite
  `progress`, or delete its folder. The game doesn't say "not saved", and `q` ends it with status 0
  and writes nothing, so all progress is lost, though the game still had it. Rules 10 and 17 read as
  if that couldn't happen.

## 2027-01-09: play, the galleries, the keys and a slow disk (at 236ff5b)
I looked where the review above didn't, and found one bug, which needs a slow disk. I found none in
play. The code hasn't changed since that review, and I didn't try its two bugs again.

I wrote a separate model of the rules, and compared the built program's screen with it through
38,000 keys and 64 reopenings, in all twelve galleries and four window sizes. The counts, dots,
positions and gold disc always agreed, and so did the status line, which I compared from 80 columns
up. A search of every position found no crossing shorter than any gallery's supplied solution.

I also tried Esc, Alt and function keys, the list's paging keys, resizing during a replay, 256, 16
and no colors, 28 odd or linked places for the save, and starts without a terminal. I opened a save
in a build with changed maps and a changed title, and got it back from `progress.old-1`. With 60,000
moves to undo, a key took 5 ms and opening took 0.15 s.

### Bugs
**1. On a slow disk, play goes unsaved for many seconds, and the game never says "not saved".**
- Input: with no save, start the game with each `fsync` delayed, as a busy disk or a stalled network
  home would: `strace -f -o /dev/null -e inject=fsync:delay_enter=3000ms tmp/main`. Once it has
  opened, type `jlxxklllllllllk` at ten keys a second. Wait five seconds, send the game SIGKILL, and
  reopen it.
- Right: either it reopens with "Crossed in 15 moves", or "not saved" was showing before the kill.
  The ticket's second "must hold", which is rule 17 in NOTES.md, says "A game that doesn't say 'not
  saved' has saved all but my last second of play."
- Seen: "not saved" never showed, and the game reopened with 1 move and no best, in 3 runs of 3.
  A delay of 1 s, with the kill 1.1 s after the last key, did the same. With 300 ms nothing was lost.
- It doesn't take a kill. With the 3 s delay, SIGTERM two seconds after the last key also left 1 move
  and no best, though NOTES.md says that a change is saved before the game ends by SIGTERM. `q` and
  Ctrl-C did save, after waiting 10 s and 6 s.

### For the owner to decide
- **A relative `XDG_STATE_HOME` gives each working folder a save of its own.** With
  `XDG_STATE_HOME=state`, cross a gallery, quit, and start the game from another folder. It has 0
  moves and no warning, and the progress stays behind in the first folder. An unexpanded `~/.state`
  makes a folder named `~`. This follows README.md, but the XDG convention is to ignore such a value.
- **With `NO_COLOR`, land and floor look the same.** Both are blank with a dot, so A Borrowed Corner's
  "Step ashore before you take it back" has no visible shore beside the floor. No disc is gold or red
  either. README.md speaks only of 16 colors.
- **A paste whose end never arrives locks the keyboard.** After the bytes `ESC [200~ab`, no key did
  anything in the 14 s that I waited, not even Ctrl-C. I sent those bytes by hand, and haven't seen a
  terminal do it.
