# Notes

## Open questions about the spec
- **What is a sealed branch?** It's taken to be one that hides what the lower layers have in it, like
  an opaque directory in a union file system. It isn't locked against edits.
- **What does reverting a path bring back, if a branch above it was changed too?** Only the path's own
  changes are forgotten. So in a renamed branch it gets what it had under the old name, in a sealed
  branch it gets nothing, and in a removed branch the revert is refused.
- **Does reverting one end of a rename undo the other?** No. Reverting the old path shows the entry
  in both places, and reverting the new one leaves it removed. Reverting both undoes the rename.

## Rules that must always hold
1. My edits never alter a lower layer.
2. An edit changes what I asked for and nothing else, and one that's refused changes nothing.
3. What I remove is gone, and a branch that I remove and recreate starts empty.
4. A branch that I rename keeps all that it held, and none of that is copied.
5. Squashing layers leaves every lookup and listing unchanged.
6. A whiteout is written only when a lower layer has something there to hide.
7. A listing has exactly the names that a lookup finds, once each and in order.
