# Notes

## Open questions about the spec
None.

## Rules that must always hold
1. A floor is there exactly when three or four notches point along all of its edges, and nothing
   interrupts those edges.
2. Neither I nor a disc is ever left over open water, and no two things share a tile.
3. A move is refused only if it's blocked, would leave the gallery or would let something fall. Then
   nothing changes, and the reason that I'm given is true.
4. A move affects only me and one disc beside me. No disc is lost, and no notch changes its width.
5. I can't get stuck: every move can be taken back by another move, or at the door by undo.
6. Every gallery can be finished, and its replay does so by moves that I could make myself.
7. The picture never misleads me: it shows the floors that bear weight and no others, and only the
   disc at hand is gold.
8. Undo brings back the position before my last move or restart, and restart brings back the start.
9. No key crashes the game, and nothing that I do in one gallery loses my progress in another.
10. `q` never loses my progress unless I say yes, and saying no changes nothing.
11. Every step, turn, undo and restart that I key in during play is carried out by the rules,
    however long I've played.
12. An empty tile has a dot, gray or gold, exactly when it will bear me, unless a refusal's cross is
    there.

## Other rules
- A pillar or another disc that stands on an edge interrupts it. The player doesn't, and nor do
  land, another floor's edge, or anything inside the shape.
- A floor includes its edges and corners. So it can hold up its own corner, and a disc may be pushed
  off the shore if it completes a shape where it lands.
- To haul is to pull.
- Only a move's result counts, so a move may swap the floor under something for another.
- One disc is pushed at a time, and nothing leaves a gallery's 13 by 7 tiles.
- A refusal marks one tile in red, even if several things would fall. The player's comes first.
- A disc may stand on the door, which is land. The gallery ends when the player steps there.
- After a move, the gold disc is the one ahead or just moved, or else the next one clockwise.
- Stepping aside, switching discs, undo and restart let go of a held disc. Pushing it doesn't.
- Steps and turns count as moves. Holding, switching discs and refused moves don't.
- A restart can be undone.
- Every gallery is open from the start, and is found as it was left. Nothing is saved on quitting.
- `q` asks first if any gallery has been crossed or has anything to undo. The question takes the
  place of the line of keys, on any screen and in any window, and a replay stands still meanwhile.
- `y` or `Y` then quits, with status 0. Any other key, even Ctrl-Z, only takes the question away. A
  paste isn't a key, and is ignored. Ctrl-C and signals end the game without asking.
- At the door, Enter opens the next gallery that hasn't been crossed, going round after the last, or
  the list if none is left. Steps and turns do nothing there.
- The list shows the fewest moves in which each gallery was crossed. Watching a replay doesn't
  count, and leaves the player's own position alone.
- In a window of 80 by 24 or more, background shows between any two discs. In a smaller one they may
  touch, since a disc there needs its whole tile to show its notch.
- Below 80 columns the lines of text may be cut short, and below 52 by 17 the game asks for a larger
  window. The keys still work meanwhile.
