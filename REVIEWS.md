# Reviews

## 2027-01-09, at 6e2deca
One small bug was found. It's in changing the layers, and none was found in `revert`.

### What was tried
All of it went through programs that add the package as README.md says.
- About 70,000 random histories of edits, reverts, squashes and switched mods, against a separate
  model that was written from NOTES.md. It compared listings, walks, origins and refusals, and the
  marks and clashes after each change of layers. They had 8,000 reverts in removed branches, and
  19,000 changes in which a branch moved. The model and the package always agreed.
- Odd names and spellings of paths, and values that are floats in records or can't be copied.
- 100,000 levels and each of README.md's depth limits, with Int, Text and record values, and in tasks.
- 200,000 branches that are each reverted, renamed or followed, 4,000 layers of renames, and
  test/scale.stet. No call was slower than README.md would lead you to expect.

### Bugs
**1. An update's value is masked with no clash, if it and my value each have a NaN in them.**
```stet
data Light { color: Text, range: F64 }

nan = 0.0 / 0.0
stock = Layer<Light>.of([("lamp", :value(Light { color: "red", range: 1.0 }))])
update = Layer<Light>.of([("lamp", :value(Light { color: "blue", range: nan }))])
var stack = Stack.over([stock])
stack.put("lamp", Light { color: "green", range: nan })
clashes = stack.change_layers([update])
```
- *The right answer* is one clash, `lamp` masking. The value below has changed from red to blue, and
  doesn't equal mine, which is green. NOTES.md's exception for NaN doesn't apply, since it's about an
  old lower value that doesn't equal itself, and this one does.
- *The program* returns no clashes, and so does `preview_layers`. The same happens if `lamp` is new in
  the update. If my range is 2.0, it reports the clash in both cases.

### For the owner to decide
Each of these follows NOTES.md or README.md, but could hurt a user. Stock is the tree in TICKET.md.
1. **Reverting one entry lets later additions into a removed branch.** Remove `sounds`, revert
   `sounds/birds`, and change to an update that adds `sounds/siren`. It shows, with no clash. Without
   the revert it stays hidden, and is reported. If `sounds` was renamed to `audio` and not removed, the
   siren shows in both. This is the second open question in NOTES.md.
2. **What I removed comes back if a mod moves it out of the removed branch.** Remove `art`, and add a
   mod that renames `art/icons` to `icons`. `icons/save` shows, with no clash.
3. **Switching a mod on and off can lose my empty branch.** Make `saves`, add a mod that has
   `saves/x`, and take the mod away. `saves` is gone, and neither change reports a clash.
4. **Switching a mod off and on forgets what I removed from it.** Remove the mod's `sounds/siren`.
   Taking the mod away reports that as orphaned, and putting it back shows the siren, with no clash.
5. **Reverting both ends of a rename loses my values.** Put `sounds/mine`, rename `sounds` to `audio`,
   and revert `sounds` and `audio`. `mine` is gone. And after `flatten`, reverting `sounds` deletes it.
6. **Two removals can block a mod.** Remove `sounds` and `music`, and add a mod that renames `sounds`
   to `music/sounds`. That's refused as a collision at `music`, though both marks only hide.
7. **A record with a NaN in it can change unreported.** In bug 1, give the red lamp a NaN range too.
   There's then no clash, whatever my value is.
8. **A few small layers can use up the time or memory.** With 22 layers of three marks, each of which
   points twice at one branch, a preview took 4.6 s, and each further layer doubles that. A `put`
   that's 3,000,000 levels down panics. Nothing lets a caller set a limit on either.

## 2027-01-09, second review, at ddfda13
One small bug was found, in README.md's depth limits. No wrong lookup, listing, mark or clash was
found. The code hasn't changed since the review above, so its bug is still open.

### What was tried
This review looked where that one didn't, mostly through programs that add the package.
- The package's own release, a user's release whose claim relies on the package's claims, development
  builds, and both of README.md's samples.
- A web page that edits, reverts, changes layers and sorts names that aren't ASCII. It ran in a page
  test, since there was no browser.
- Saving marks as JSON and reading them back, and values that are optional, empty records, Maps, other
  stacks or large arrays.
- The random tests in tests/, on a copy that was changed to use paths of up to five names, names that
  aren't ASCII, and more marks, layers and renames. About 20,000 changes of layers, and thousands of
  edit histories and squashes, agreed with the models.
- Mods that swap branches, reuse an old name or pick the same name as I did, switched on and off.
- The time to save and load a million marks, to empty and refill a branch of a million values, and to
  work over 10,000 layers that were each frozen after two edits, or 5,000 that each move a branch.

### Bugs
**1. With large values, a native program panics well short of README.md's 100,000 levels.**
```stet
var stack = Stack<[u8; 4096]>.new()
stack.put("a/".repeat(20_000), [0; 4096])
```
- *The right answer* is that the value is stored. README.md says that "a native program handles
  100,000 levels", whatever the values are, and gives that figure to callers who need to limit what
  strangers send. One who keeps to it can still be crashed.
- *The program* panics with "The recursion is too deep", in a release too. The larger the value's
  type, the sooner it does, even if the stack has only one value:

| Value | Calls | It panics at |
|-|-|-|
| A record of 16 Texts | `put`, `freeze` and then `flatten` | 100,000 levels |
| `[u8; 1024]` | `put` | about 60,000 |
| `[u8; 4096]` | `put` | about 16,000 |
| `[u8; 65536]` | `put` | about 1,100, which is a path of 2 KB |

A 256-byte array handled 100,000 levels in every call that was tried, and so did a 64 KB `List<u8>` in
`put` and `flatten`.

### For the owner to decide
None of these breaks NOTES.md or README.md, but each could hurt a user. Stock is the tree in TICKET.md.
1. **Switching a mod on and off can move my own values.** Put `audio/mine`, add a mod that renames
   `sounds` to `audio`, and take the mod away. My value is now at `sounds/mine`, and `audio` is gone.
   Neither change reports a clash.
2. **It can undo my rename too.** Rename `art` to `skin` and put `skin/mine`. Add a mod that also
   renames `art` to `skin`, and take it away. `skin` is gone and `art` is back, with `art/mine` in it.
   Neither change reports a clash.
3. **My marks don't follow a branch whose old name is used again.** Remove `sounds`, and add a mod
   that renames `sounds` to `audio` and makes a new, empty `sounds`. `audio/birds` shows. If I had
   renamed `sounds` to `mine`, `mine` is now empty. If the mod swaps `sounds` and `art`, my renamed
   branch has the icons in place of the birds. There's no clash in any of these.
4. **Edits inside a branch that I renamed don't follow a mod's rename in there.** Rename `music` to
   `tunes`, remove `tunes/night/owl`, and add a mod that renames `music/night` to `music/dark`. The owl
   shows at `tunes/dark/owl`. My mark is reported as orphaned, but its whiteout is dropped.
5. **Renaming a branch while its source is switched off cuts it off for good.** Rename `sounds` to
   `mine`, change to no layers, and change back to Stock. `mine/birds` shows again. But if `mine` is
   renamed in between, its pointer is dropped and it stays empty. The notes don't mention this.
6. **A web page handles far fewer levels.** In a page test, putting a value and changing the layers
   worked at 2,000 levels, and the change panicked at 3,000. README.md gives only native limits.
7. **A large value type makes every mark large.** In a `Stack<[u8; 4096]>`, 100,000 empty branches and
   no values took 400 MB.
