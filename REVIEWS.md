# Reviews

## 2027-01-09, at 6e2deca
One small bug was found. It's in changing the layers, and none was found in `revert`.

### What was tried
All of it went through programs that add the package as README.md says.
- About 70,000 random histories of edits, reverts, squashes and switched mods, against a separate
  model that was written from NOTES.md. It compared listings, walks, origins and refusals, and the
  marks and clashes after each change of layers. They had 8,000 reverts in removed branches, and
  19,000 changes in which a branch moved. The model and the package always agreed.
- Odd names and spellings of paths, and values that are floats in records or can't be copied.
- 100,000 levels and each of README.md's depth limits, with Int, Text and record values, and in tasks.
- 200,000 branches that are each reverted, renamed or followed, 4,000 layers of renames, and
  test/scale.stet. No call was slower than README.md would lead you to expect.

### Bugs
**1. An update's value is masked with no clash, if it and my value each have a NaN in them.**
```stet
data Light { color: Text, range: F64 }

nan = 0.0 / 0.0
stock = Layer<Light>.of([("lamp", :value(Light { color: "red", range: 1.0 }))])
update = Layer<Light>.of([("lamp", :value(Light { color: "blue", range: nan }))])
var stack = Stack.over([stock])
stack.put("lamp", Light { color: "green", range: nan })
clashes = stack.change_layers([update])
```
- *The right answer* is one clash, `lamp` masking. The value below has changed from red to blue, and
  doesn't equal mine, which is green. NOTES.md's exception for NaN doesn't apply, since it's about an
  old lower value that doesn't equal itself, and this one does.
- *The program* returns no clashes, and so does `preview_layers`. The same happens if `lamp` is new in
  the update. If my range is 2.0, it reports the clash in both cases.

### For the owner to decide
Each of these follows NOTES.md or README.md, but could hurt a user. Stock is the tree in TICKET.md.
1. **Reverting one entry lets later additions into a removed branch.** Remove `sounds`, revert
   `sounds/birds`, and change to an update that adds `sounds/siren`. It shows, with no clash. Without
   the revert it stays hidden, and is reported. If `sounds` was renamed to `audio` and not removed, the
   siren shows in both. This is the second open question in NOTES.md.
2. **What I removed comes back if a mod moves it out of the removed branch.** Remove `art`, and add a
   mod that renames `art/icons` to `icons`. `icons/save` shows, with no clash.
3. **Switching a mod on and off can lose my empty branch.** Make `saves`, add a mod that has
   `saves/x`, and take the mod away. `saves` is gone, and neither change reports a clash.
4. **Switching a mod off and on forgets what I removed from it.** Remove the mod's `sounds/siren`.
   Taking the mod away reports that as orphaned, and putting it back shows the siren, with no clash.
5. **Reverting both ends of a rename loses my values.** Put `sounds/mine`, rename `sounds` to `audio`,
   and revert `sounds` and `audio`. `mine` is gone. And after `flatten`, reverting `sounds` deletes it.
6. **Two removals can block a mod.** Remove `sounds` and `music`, and add a mod that renames `sounds`
   to `music/sounds`. That's refused as a collision at `music`, though both marks only hide.
7. **A record with a NaN in it can change unreported.** In bug 1, give the red lamp a NaN range too.
   There's then no clash, whatever my value is.
8. **A few small layers can use up the time or memory.** With 22 layers of three marks, each of which
   points twice at one branch, a preview took 4.6 s, and each further layer doubles that. A `put`
   that's 3,000,000 levels down panics. Nothing lets a caller set a limit on either.
