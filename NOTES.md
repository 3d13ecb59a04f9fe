# Notes

## Rules that must always hold
1. An edit changes what I asked for and nothing else, and no call ever alters a read-only layer. A
   preview changes nothing, and nor does a call that's refused.
2. What I remove is gone, and a branch that I remove and recreate starts empty.
3. A branch that I rename keeps all that it held, and none of that is copied. Renaming never cuts it
   off from its pointer's source.
4. Squashing layers leaves every lookup and listing unchanged.
5. A whiteout is written only when a lower layer has something there to hide.
6. A listing has exactly the names that a lookup finds, once each and in order.
7. After a change of layers, every value in my writable layer still shows, unchanged.
8. If the new layers show just what the old ones did, nothing is refused, nothing clashes, and no
   lookup or listing changes.
9. After a revert inside a branch that I removed, the path shows just what the read-only layers have
   for it, all the way down, and my writable layer has no mark at or under it.

## Other rules
### Paths and layers
- No name is special, not even `.` or `..`, and names are compared byte for byte.
- A higher layer's branch hides a lower value at its path, and a higher value hides a lower branch.
- A branch's origin is the highest layer that has it, even if that's only to hold an edit inside it.
- A layer may be put over layers that it wasn't made for. A whiteout with nothing under it then does
  nothing, and a pointer to nothing gives a branch with just that layer's entries.
- `Layer.of` refuses a path that's given twice, or is under a value or a whiteout.
- A squashed layer drops the whiteouts, seals and pointers that make no difference over the layers
  under it. So it may act differently from the originals if it's later put over other layers.
- Squashing renumbers the layers above.

### Editing
- The root can be sealed and reverted.
- Removing a branch's last entry keeps the branch.
- Renaming a lower value copies it, so its origin becomes the writable layer.
- A branch that's made or moved where the writable layer has removed a lower one gets a seal, unless
  it has a pointer. The seal stays through later renames, even one that takes it back.
- A renamed branch loses its pointer only if it's put where its source would show through anyway. An
  ordinary branch gets a pointer only if a branch is below it.
- A sealed branch can still be edited. Sealing a renamed branch drops its pointer, and a branch inside
  a sealed one that only held whiteouts stays, empty.
- Reverting forgets only the path's own changes in the writable layer:
  - In a renamed branch, the path gets what it had under the old name. In a branch that I sealed, or
    removed and recreated, it gets nothing.
  - A branch that I renamed away counts as removed, so an entry in it can be brought back. The edits
    that I had made there before a removal don't come back, and an entry that an update later adds to
    the branch causes no clash. To get the whole branch back, revert the branch.
  - Reverting one end of a rename leaves the other. Reverting both loses what the writable layer had
    put in the entry, and keeps any branches that the rename made. To undo a rename, rename it back.
  - Edits that were squashed together can't be told apart. After `flatten`, reverting a path removes it.
  - A revert that's refused names the path's parent.

### Changing the read-only layers
- What's *below* a mark is what the read-only layers would show there, through my pointers and seals
  above it. An ordinary branch of mine that had a branch below it is a *holder*, and my other marks
  are *edits*. The root has a branch below it even if there are no layers.
- A read-only branch's *home* is its path in the lowest layer that it merges with, following pointers.
  It has *moved* if the new layers show no branch at its old path, and exactly one besides the root
  with its home.
- My marks at and under a moved branch go to its new path, and my pointers to or into it are
  redirected. The deepest moved branch decides. Marks inside my seal or pointer go along with that.
- Ordinary branches that land on one path merge. A whiteout that lands on a pointer's path silently
  gives way, and so collides with nothing, even if that pointer is inside a seal or another pointer.
- Otherwise the change is refused if two edits land on one path, or one lands inside a value, whiteout,
  seal or pointer that it wasn't in. That includes an ordinary branch that's an edit, even if it could
  merge with a branch in there. The refusal names the first such shared or outer path in walking order.
- Then whiteouts with nothing to hide are dropped, and so are holders that hold no edits, which never
  clash. No seal or pointer is dropped.

### Clashes
- Clashes are given by their new paths, once each and in walking order.
- A mark is *masking* if it hides an entry, at or under its path, that wasn't below it before or
  whose value or kind has changed:
  - An ordinary branch hides only a value at its own path, and a seal or pointer doesn't hide the
    branch at its own path.
  - A value doesn't count if it equals the mark that hides it. So a seal or pointer that hides a new
    value is masking even if I've put an equal value inside it.
  - A branch that one of my pointers leads to doesn't count, and nor does anything in it, if it's at or
    under the mark's place below.
  - A value that doesn't equal itself, such as NaN, never equals mine. It hasn't changed if the new one
    doesn't equal itself either, so a change from one record with a NaN in it to another isn't reported.
- A mark is *orphaned* in each of these cases, even if it's a whiteout that's then dropped:
  - It had an entry below it, and now has none. That goes for a holder too, if it holds edits once the
    branches that landed on its path have merged.
  - It's a pointer that led to a branch, and no longer does.
  - It's a whiteout, seal or pointer, the branch below it had entries, and the branch there now has none
    of their names. For a pointer, the same goes for the branch that it leads to. Only the names
    directly in the branch count.
- A moved branch's new path is *revealed* if one of my values, whiteouts, seals or pointers was at or
  above its old path, and none is now at or above its new one. No path under a revealed one is revealed.
- Each ordinary branch of mine that had no branch below it and now has one is *joined*. So is a pointer
  whose source is now its own path and wasn't before, whether or not a branch is there.
