# Notes

## Open questions about the spec
None.

## Rules that must always hold
1. A floor is there exactly when three or four notches point along all of its edges, and nothing
   interrupts those edges.
2. Neither I nor a disc is ever left over open water, and no two things share a tile.
3. A move is refused only if it's blocked, would leave the gallery or would let something fall. Then
   nothing changes, and the reason that I'm given is true.
4. A move affects only me and one disc beside me. No disc is lost, and no notch changes its width.
5. I can't get stuck: every move can be taken back by another move, or at the door by undo.
6. Every gallery can be finished, and its replay does so by moves that I could make myself.
7. The picture never misleads me: it shows the floors that bear weight and no others, and only the
   disc at hand is gold.
8. Undo brings back the position before my last move or restart, and restart brings back the start.
9. No key crashes the game, and nothing that I do in one gallery loses my progress in another.
10. `q` never loses my progress unless I say yes, even if the save has gone, and saying no changes
    nothing.
11. Every step, turn, undo and restart that I key in during play is carried out by the rules,
    however long I've played.
12. An empty tile has a dot, gray or gold, exactly when it will bear me, unless a refusal's cross is
    there.
13. Closing and reopening the game changes no position, count or best, and undo goes back through
    the same positions as it would have.
14. Whatever the save holds, the game starts, and gives me only positions and bests that legal moves
    can reach.
15. No crash, failed write, bad save or second game destroys progress that was saved.
16. Only one game at a time writes to the folder, and none writes to a folder that has replaced the
    one that it found.
17. Moves never wait for the disk, and a game that doesn't say "not saved" has saved all but my last
    second of play. A slow disk has one limit: while it stalls in the last step of replacing a file,
    the screen and the keys may wait with no warning, and the earlier save stays whole. And a save
    that something else deletes or changes is only noticed at the next write, or on ending.
18. On a healthy disk, a game that has the folder saves each change within a second and never says
    "not saved", however fast I type, with 20,000 moves to undo as with none.

## Other rules
- A pillar or another disc that stands on an edge interrupts it. The player doesn't, and nor do
  land, another floor's edge, or anything inside the shape.
- A floor includes its edges and corners. So it can hold up its own corner, and a disc may be pushed
  off the shore if it completes a shape where it lands.
- To haul is to pull.
- Only a move's result counts, so a move may swap the floor under something for another.
- One disc is pushed at a time, and nothing leaves a gallery's 13 by 7 tiles.
- A refusal marks one tile in red, even if several things would fall. The player's comes first.
- A disc may stand on the door, which is land. The gallery ends when the player steps there.
- After a move, the gold disc is the one ahead or just moved, or else the next one clockwise.
- Stepping aside, switching discs, undo and restart let go of a held disc. Pushing it doesn't.
- Steps and turns count as moves. Holding, switching discs and refused moves don't.
- A restart can be undone.
- Every gallery is open from the start, and is found as it was left.
- `q` saves and quits at once. It asks first only if it can't save, and some position, undo history
  or best differs from what this game last loaded or saved. If that save has gone or changed, it
  asks unless there's no move, undo history or best. The question takes the place of the line of
  keys, on any screen and in any window, and a replay stands still meanwhile.
- `y` or `Y` then quits, with status 0. Any other key, even Ctrl-Z, only takes the question away. A
  paste isn't a key, and is ignored. Ctrl-C and signals end the game without asking.
- At the door, Enter opens the next gallery that hasn't been crossed, going round after the last, or
  the list if none is left. Steps and turns do nothing there.
- The list shows the fewest moves in which each gallery was crossed. Watching a replay doesn't
  count, and leaves the player's own position alone. An uncrossed gallery whose count is above 0
  says "3 moves so far".
- While no disc is beside the player, the line of keys offers restart, solution and galleries in
  place of turn, hold and switch.
- In a window of 80 by 24 or more, background shows between any two discs. In a smaller one they may
  touch, since a disc there needs its whole tile to show its notch.
- Below 80 columns the lines of text may be cut short, and below 52 by 17 the game asks for a larger
  window. The keys still work meanwhile.

## Saving
- The save holds which gallery is open, and each gallery's position, count, best and all that undo
  can take back, restarts included. A replay's moves are never saved.
- The game reopens in that gallery, in play or at its door. In every gallery nothing is held, no
  refusal shows, and the gold disc is the first beside the player, clockwise from north.
- The game makes its folder, and writes nowhere else. `--help`, a start without a terminal and the
  tests leave the save alone.
- With 20,000 moves to undo, the game opens within two seconds.
- "not saved" shows, with no key pressed, while a change that's over 0.9 seconds old isn't on disk.
- Keys that come at once are all played before the screen is drawn again. If "not saved" is due
  meanwhile, it's written in the middle of the top line, and stays until then.
- The game saves before it ends. `q` and Ctrl-C wait as long as that takes, and a signal up to 20
  seconds, which includes finishing a write that was under way.
- On ending and at Ctrl-Z, a game that has the folder writes again if its save is missing or changed.
  Any write first keeps a changed save as it would a bad one, with no message, or else fails. A game
  that has nothing to save doesn't make a save, and a folder that has gone isn't made again.
- For a game that doesn't have the folder, the save has gone if it's missing, junk or out of reach,
  or the folder has been replaced. Any sound save counts as another game's doing.
- When it can't save, play goes on, and the top line of every screen says "not saved" in red. A
  failed write is tried again at the next change and on ending, and success clears the warning.
- While `q`, Ctrl-C, Ctrl-Z or a signal waits for the disk, the screen stands still and keys wait. If a
  change is late, the top line then says just "Waiting for the disk" and "not saved".
- A game that can't reach its save at the start, or has neither variable, starts afresh. It never
  writes, and says "not saved" throughout.
- Galleries are matched by title. One is restored only if legal moves from today's start give its
  position, its undo history and a crossing in its best count. Otherwise it alone starts afresh,
  with no best. If the save is junk, empty or cut short, they all do.
- Whenever anything is dropped, the old save is kept unchanged under a new name, never over an
  earlier one, and the status line says so until the first key. If it can't be kept, the game never
  writes, and the status line says only "Some progress couldn't be restored." So does a second
  game's when it starts.
- A gallery survives a change to its map if the player and the discs start as before, and the saved
  moves, those of the best crossing included, are still legal. No other route is looked for. It
  starts afresh if the door has moved under the player, since that crossing was never made.
- A saved title that no gallery has counts as dropped, even if it was only the open one. The game
  then opens in the first gallery. An untouched gallery has nothing to drop.
- A save with a damaged byte is junk. One that isn't a plain file, or is over 1 GiB, counts as out of
  reach, and is left as it is.
- If the folder is removed or replaced during play, writes fail, since another game may have the new
  one. A waiting game doesn't take that one over, and goes on saying "not saved".
- Ctrl-Z saves before it suspends the game.

## A second game
- It opens with the saved progress, says "not saved" and waits. A suspended game still has the
  folder, and a killed one doesn't.
- Within two seconds of the folder being free, on any screen and with no key pressed, one waiting
  game takes it over. It saves all that has been played in it, and then "not saved" goes. The others
  wait on, in no set order.
- `q`, Ctrl-C, Ctrl-Z and signals take over a free folder at once, and save.
- Taking over leaves the screen, the open gallery, a held disc, a replay and the question about
  quitting as they are.
- What other games have saved meanwhile isn't lost. A gallery is left as it is if this game's undo
  reaches the saved position by the same moves, and its best is as good. Otherwise it clashes if it's
  open, or has moves or restarts of this game's own that haven't been undone.
- Any other gallery gets the saved position and undo history, and the better of the two bests, even
  while another clashes. So undoing my own moves or more, and opening another gallery, ends a clash.
- A game that clashes goes on waiting, and leaves the folder free for others. Its warning reads "not
  saved: gallery 1 clashes", with the lowest such number, but just "not saved" while another game has
  the folder, or below 80 columns.
- Moves that the other game only undid come back, since this game still has them.
- A save that can't all be restored when it's taken over is kept first, and the status line says so
  until the next key in play. Keys in the list, the help or a replay leave that for the return. If
  it can't be read or kept, the game goes on waiting.
