# Notes

## Open questions about the spec
None.

## Rules that must always hold
1. A floor is there exactly when three or four notches point along all of its edges, and nothing
   interrupts those edges.
2. Neither I nor a disc is ever left over open water, and no two things share a tile.
3. A move is refused only if it's blocked, would leave the gallery or would let something fall. Then
   nothing changes, and the reason that I'm given is true.
4. A move affects only me and one disc beside me. No disc is lost, and no notch changes its width.
5. I can't get stuck: every move can be taken back by another move, or at the door by undo.
6. Every gallery can be finished, and its replay does so by moves that I could make myself.
7. The picture never misleads me. It shows the floors that bear weight and no others, and only the
   disc at hand is gold. An empty tile has a dot, gray or gold, exactly when it will bear me, unless a
   refusal's cross is there.
8. Every step, turn, undo and restart that I key in during play is carried out by the rules, however
   long I've played. Undo brings back the position before my last move or restart, and restart brings
   back the start.
9. No key crashes the game, and nothing that I do in one gallery loses my progress in another.
10. `q` never loses my progress unless I say yes, and saying no changes nothing. It asks just when it
    can't save, and some position, undo history or best differs from what this game last loaded or
    saved. A save that has gone or changed counts as empty.
11. Closing and reopening the game changes no position, count or best, nor which gallery is open, and
    undo goes back through the same positions as it would have.
12. Whatever the save holds, the game starts, and gives me only positions and bests that legal moves
    can reach.
13. No crash, failed write, bad save or second game destroys progress that was saved. So a save that
    can't all be restored, or that something else has changed, is first kept unchanged, never over an
    earlier copy, or else isn't written over.
14. Only one game at a time writes to the folder. None writes to a folder that has replaced the one
    that it found, or makes that one again if it has gone.
15. Moves never wait for the disk, and a game that doesn't say "not saved" has saved all but my last
    second of play. README.md gives the two limits: a stalled rename, and a save that something else
    deletes or changes.
16. On a healthy disk, a game that has the folder saves each change within a second and never says
    "not saved", however fast I type, with 20,000 moves to undo as with none.

## Other rules
These are the ones that neither SPEC.md nor README.md gives.

### Play
- The player doesn't interrupt an edge, and nor do land, another floor's edge, or anything inside the
  shape.
- A floor includes its edges and corners. So it can hold up its own corner, and a disc may be pushed
  off the shore if it completes a shape where it lands.
- Only a move's result counts, so a move may swap the floor under something for another.
- One disc is pushed at a time, and nothing leaves a gallery's 13 by 7 tiles.
- A disc may stand on the door, which is land. The gallery ends when the player steps there.
- A disc is at hand whenever one is beside the player. After a move it's the one ahead or just moved,
  or else the next one clockwise.
- Stepping aside, switching discs, undo and restart let go of a held disc. Pushing it doesn't.
- Steps and turns count as moves. Holding, switching discs and refused moves don't.
- Every gallery is open from the start, and is found as it was left.
- At the door, Enter goes round after the last gallery to find an uncrossed one, and opens the list if
  none is left. Steps and turns do nothing there.
- A replay doesn't count as a crossing, and its moves are never saved.
- A paste isn't a key, and is ignored.

### The screen
- The disc at hand is gold, or amber if it's held, and the others are white. Its gold marks stop at
  anything in the way, and go once it's a corner.
- A refusal marks one tile in red, even if several things would fall. The player's comes first.
- The list shows each gallery's best. An uncrossed gallery whose count is above 0 says "3 moves so
  far".
- While no disc is beside the player, the line of keys offers restart, solution and galleries in
  place of turn, hold and switch.
- The question about quitting takes the place of the line of keys, on any screen and in any window,
  and a replay stands still meanwhile. `y` or `Y` quits, with status 0. Any other key but Ctrl-C, even
  Ctrl-Z, only takes the question away.
- In a window of 80 by 24 or more, discs are round and background shows between any two. In a smaller
  one they may touch, since a disc there needs its whole tile to show its notch.
- Below 80 columns the lines of text may be cut short, and below 52 by 17 the game asks for a larger
  window. The keys still work meanwhile.

### Saving
- The game makes its folder, and writes nowhere else. `--help`, a start without a terminal and the
  tests leave the save alone, and a game that has nothing to save doesn't make one.
- "not saved" is red, is on every screen, and comes with no key pressed once a change has been off the
  disk for 0.9 seconds.
- Keys that come at once are all played before the screen is drawn again. If "not saved" is due
  meanwhile, it's written in the middle of the top line, and stays until then.
- After a failed write, play goes on. It's tried again at the next change and on ending, and success
  clears the warning.
- Ctrl-Z saves as ending does, and then suspends the game.
- While `q`, Ctrl-C, Ctrl-Z or a signal waits for the disk, the screen stands still and keys wait. If a
  change is late, the top line then says just "Waiting for the disk" and "not saved". A signal's 20
  seconds include finishing a write that was under way.
- A save that was changed during play is kept with no message.
- A game that can't reach its save at the start, or has neither variable, starts afresh and never
  writes. A save that isn't a plain file, or is over 1 GiB, counts as out of reach.

### Restoring
- The game reopens in play or at the door, within two seconds with 20,000 moves to undo. In every
  gallery nothing is held, no refusal shows, and the gold disc is the first beside the player,
  clockwise from north.
- A gallery is restored only if the player and the discs start as before, and the saved moves, those
  of the best crossing included, are still legal and still give that best. No other route is looked
  for. Otherwise it alone starts afresh, with no best, as it does if the door has moved under the
  player.
- If the save is junk, empty, cut short or has a damaged byte, every gallery starts afresh.
- A saved title that no gallery has counts as dropped, even if it was only the open one. The game
  then opens in the first gallery. An untouched gallery has nothing to drop.
- When anything is dropped, at the start or on taking over, the status line says so until the next
  key in play. Keys in the list, the help or a replay leave that for the return.
- If the old save can't be kept at the start, the game never writes, and the status line says only
  "Some progress couldn't be restored." A second game's says the same when it starts.

### A second game
- It opens with the saved progress. A suspended game still has the folder, and a killed one doesn't.
- It takes over on any screen, with no key pressed, and at once at `q`, Ctrl-C, Ctrl-Z or a signal.
  Waiting games have no set order.
- Taking over leaves the screen, the open gallery, a held disc, a replay and the question about
  quitting as they are.
- A gallery doesn't clash, and is left as it is, if this game's undo reaches the saved position by the
  same moves, and its best is as good.
- A gallery that's only behind gets the other game's moves even while another clashes.
- A game that clashes leaves the folder free for others, and says just "not saved" while one has it.
- It goes on waiting if the save can't be read or kept, or the folder has been removed or replaced.
- For a game that doesn't have the folder, the save has gone if it's missing, junk or out of reach,
  or the folder has been replaced. Any sound save counts as another game's doing.
