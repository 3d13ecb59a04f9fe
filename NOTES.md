# Notes

## Open questions about the spec
- **What is a sealed branch?** It's taken to be one that hides what the lower layers have in it, like
  an opaque directory in a union file system. It isn't locked against edits.
- **What does reverting a path bring back, if a branch above it was changed too?** Only the path's own
  changes are forgotten. So in a renamed branch it gets what it had under the old name, in a sealed
  branch it gets nothing, and in a removed branch the revert is refused.
- **Does reverting one end of a rename undo the other?** No. Reverting the old path shows a lower
  entry in both places, and reverting the new one leaves it removed. Reverting both isn't an undo
  either. Each path shows what the lower layers give it, so all that the writable layer had put in
  the entry is lost, and any branches that the rename made above the new path stay. To undo a rename
  and keep those edits, rename it back.
- **Should sealing keep a lower branch that only had entries removed?** It does, empty. So after
  removing `fonts/mono/bold` and sealing `fonts`, `mono` is still listed, though without the removal
  it would be hidden. The alternative is to hide it with the rest.
- **Should a stack have limits on its depth and size?** It has none, so renames or a stranger's
  layers can make calls panic or run out of memory (README.md, Costs). A limit would refuse some
  edits, and each branch would have to keep its height for renames to stay cheap.

## Rules that must always hold
1. My edits never alter a lower layer.
2. An edit changes what I asked for and nothing else, and one that's refused changes nothing.
3. What I remove is gone, and a branch that I remove and recreate starts empty.
4. A branch that I rename keeps all that it held, and none of that is copied.
5. Squashing layers leaves every lookup and listing unchanged.
6. A whiteout is written only when a lower layer has something there to hide.
7. A listing has exactly the names that a lookup finds, once each and in order.

## Other rules
- Empty names in a path are skipped, so `/a//b/` is `a/b`. Any other text is an ordinary name, even
  `.` and `..`, and names are compared byte for byte.
- The root is always a branch. It can be sealed and reverted, but not removed or renamed.
- Removing a path that isn't there is refused. Removing a branch's last entry keeps the branch.
- Renaming a path to itself does nothing. Renaming makes any missing branches above the new path.
- Renaming a lower value copies it, so its origin becomes the writable layer.
- A branch that's made or moved where the writable layer has removed a lower one gets a seal, unless
  it has a pointer. The seal stays through later renames, even one that takes it back.
- A branch's origin is the highest layer that has it, even if that's only to hold an edit inside it.
- Sealing a renamed branch drops its pointer. A branch that was moved into a sealed one keeps its
  entries, and one that only held whiteouts stays, empty.
- A higher layer's branch hides a lower value at its path, and a higher value hides a lower branch.
- A layer may be put over layers that it wasn't made for. A whiteout with nothing under it then does
  nothing, and a pointer to nothing gives a branch with just that layer's entries.
- A squashed layer drops the whiteouts, seals and pointers that make no difference over the layers
  under it. So it may act differently from the originals if it's later put over other layers.
- Squashing renumbers the layers above, and edits that were squashed together can't be told apart
  by `revert`. After `flatten`, reverting a path removes it.
- `Layer.of` refuses a path that's given twice, or is under a value or a whiteout.
