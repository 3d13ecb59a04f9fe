# Notes

## Open questions about the spec
None.

## Rules that must always hold
1. My edits never alter a lower layer.
2. An edit changes what I asked for and nothing else, and one that's refused changes nothing.
3. What I remove is gone, and a branch that I remove and recreate starts empty.
4. A branch that I rename keeps all that it held, and none of that is copied.
5. Squashing layers leaves every lookup and listing unchanged.
6. A whiteout is written only when a lower layer has something there to hide.
7. A listing has exactly the names that a lookup finds, once each and in order.
8. After a change of layers, every value in my writable layer still shows, unchanged.
9. If the new layers show just what the old ones did, nothing is refused, nothing clashes, and no
   lookup or listing changes.
10. A preview or a refused change alters nothing, and no read-only layer is ever altered.
11. After a revert inside a branch that I removed, the path shows just what the read-only layers have
    for it, all the way down, and my writable layer has no mark at or under it.
12. Renaming a branch never cuts it off from its pointer's source.

## Other rules
- Empty names in a path are skipped, so `/a//b/` is `a/b`. Any other text is an ordinary name, even
  `.` and `..`, and names are compared byte for byte.
- The root is always a branch. It can be sealed and reverted, but not removed or renamed.
- Removing a path that isn't there is refused. Removing a branch's last entry keeps the branch.
- Renaming a path to itself does nothing. Renaming makes any missing branches above the new path.
- Renaming a lower value copies it, so its origin becomes the writable layer.
- A branch that's made or moved where the writable layer has removed a lower one gets a seal, unless
  it has a pointer. The seal stays through later renames, even one that takes it back.
- A renamed branch keeps its pointer, even one that leads to nothing just then, unless it's put where
  its source would show through anyway. An ordinary branch gets a pointer only if a branch is below it.
- A branch's origin is the highest layer that has it, even if that's only to hold an edit inside it.
- A sealed branch is opaque, not locked: it hides what the lower layers have in it, and can be edited.
- Sealing a renamed branch drops its pointer. A branch that was moved into a sealed one keeps its
  entries, and one that only held whiteouts stays, empty.
- Reverting forgets only the path's own changes. So in a renamed branch it gets what it had under the
  old name, and in a branch that I sealed, or removed and recreated, it gets nothing.
- If one of my whiteouts is above a path, and is all that keeps an entry from showing there, reverting
  the path brings back that entry and the branches that lead to it. A rename's whiteout counts too.
  Nothing is copied up, and the edits that I had made there before the removal don't come back.
- The rest of that branch stays removed, with a whiteout for each other entry on the way. An entry that
  an update later adds to it shows, with no clash. To get the whole branch back, revert the branch.
- Any other revert is refused if the path's parent isn't a branch, and the refusal names that parent.
- Reverting one end of a rename leaves the other. Reverting both loses what the writable layer had put
  in the entry, and keeps any branches that the rename made. To undo a rename, rename it back.
- A stack's depth and size have no limit, and README.md warns of what that can cost.
- A higher layer's branch hides a lower value at its path, and a higher value hides a lower branch.
- A layer may be put over layers that it wasn't made for. A whiteout with nothing under it then does
  nothing, and a pointer to nothing gives a branch with just that layer's entries.
- A squashed layer drops the whiteouts, seals and pointers that make no difference over the layers
  under it. So it may act differently from the originals if it's later put over other layers.
- Squashing renumbers the layers above, and edits that were squashed together can't be told apart
  by `revert`. After `flatten`, reverting a path removes it.
- `Layer.of` refuses a path that's given twice, or is under a value or a whiteout.

### Changing the read-only layers
- What's *below* a mark is what the read-only layers would show there, through my pointers and seals
  above it. An ordinary branch of mine that had a branch below it is a *holder*, and my other marks
  are *edits*. The root has a branch below it even if there are no layers.
- A read-only branch's *home* is its path in the lowest layer that it merges with, following pointers.
  It has *moved* if the new layers show no branch at its old path, and exactly one besides the root
  with its home.
- My marks at and under a moved branch go to its new path, and my pointers to or into it are
  redirected. The deepest moved branch decides. Marks inside my seal or pointer go along with that.
- Ordinary branches that land on one path merge, and a whiteout that lands on a pointer's path
  silently gives way. Otherwise the change is refused if two edits land on one path, or one lands
  inside a value, whiteout, seal or pointer that it wasn't in. It names the first such shared or
  outer path in walking order.
- A whiteout gives way even to a pointer that's inside a seal or another pointer, and so doesn't
  collide with the outer one. An ordinary branch that's an edit does collide with the outer one, even
  if it could merge with a branch in there.
- Then whiteouts with nothing to hide are dropped, and so are holders that hold no edits, which never
  clash. Seals and pointers stay, and nothing is copied up from a read-only layer.
- A mark is *masking* if it hides an entry, at or under its path, that wasn't below it before or
  whose value or kind has changed. An ordinary branch hides only a value at its own path, and a seal
  or pointer doesn't hide the branch at its own path. A value that equals mine doesn't count. Nor
  does a branch that one of my pointers leads to, or anything in it, if it's at or under the mark's
  place below.
- "Mine" there is the mark that does the hiding. So a seal or pointer that hides a new value is
  masking even if I've put an equal value inside it.
- A value that doesn't equal itself, such as NaN, hasn't changed if the new one doesn't equal itself
  either. So a change from one record with a NaN in it to another isn't reported. Such a value never
  counts as equal to mine.
- A mark is *orphaned* if it had an entry below it and now has none, or is a pointer that led to a
  branch and no longer does. A whiteout that's dropped can be orphaned. So is a holder with nothing below
  it now, if it merges with a branch of mine that holds edits: what it holds is judged after the merge.
- A whiteout, seal or pointer is also orphaned if the branch below it had entries, and the branch there
  now has none of their names. For a pointer, the same goes for the branch that it leads to. Only the
  names directly in the branch count.
- A moved branch's new path is *revealed* if one of my values, whiteouts, seals or pointers was at or
  above its old path, and none is now at or above its new one. No path under a revealed one is revealed.
- Each ordinary branch of mine that had no branch below it and now has one is *joined*. So is a pointer
  whose source is now its own path and wasn't before, whether or not a branch is there.
- Clashes are given by their new paths, once each and in walking order. Masking outranks orphaned,
  then revealed, then joined.
