# Notes

## Rules that must always hold
1. A die is on the map exactly when its farthest corner is within the usable radius. A die that's
   partly inside is never counted as whole.
2. Every die has exactly one bin.
3. Every count in the summary equals the count on its map, unless it's a planted error, or a total
   that `--carry` moved. The key lists each of those with its true value, and no count that's right.
4. The same options and seed produce the same bytes, in every version, because teams keep their seeds.
5. A lot that's over a limit is refused at once, before any wafer is made, however large the numbers
   are. No other lot is refused for its size. README.md gives the limits.
6. A refused run leaves every file and folder as it was.
7. A die is inked exactly when it passed and a chosen rule applies to it, judged on its own wafer as
   probed. So ink never causes more ink, and hiding cracks changes neither which dies are inked nor why.
8. The ink maps, their pictures, the tables and the printed line all agree.
9. A wafer's probe map and its picture don't depend on how many wafers its lot has, on the errors that
   are planted or carried, or on ink. Nor does ink change a byte of the summary or the key.
10. With `--carry`, every total in the summary is the sum of the reported counts under it. Only the
    totals and their rows in the key change: the same errors land on the same counts with the same
    values as without it, and every other file keeps its bytes.
11. "Too few counts can take this error" is said only when no arrangement of the errors fits.

## Other rules

### Maps
- Lengths are whole micrometers, up to a kilometer, so that corners are judged exactly. A finer or
  longer one is refused, and never rounded.
- The wafer is a full circle.
- A crack stops at the wafer's edge. It has no least length, since one would change kept seeds' maps.
- Raising the yield fails no die that passed, and adding a crack changes only the dies on it. That's
  on the probe map, since the ink around them may change.
- 7 is a mark on an ink map, and not a bin, so neither `--crack-bin` nor `--plant` takes it.
- The printed line's passing dies are those on the probe maps, whatever the summary reports.

### Errors
- Errors that fit each wafer aren't refused just because the lot has more wafers.
- Without `--carry`, the totals above an error stay true.
- An error that another cancels still reaches its totals, so a carried row can have its number.

### The order of refusals
- A wafer with no whole die is refused as that, however many sites the lot has.
- A `--plant` that can't be read, or a lot that's too large, is refused ahead of an error in a total
  under `--carry`.
- A `--plant` is refused ahead of the others if fewer counts suit it than its `times`. Any other
  refusal goes by their order, so a clash that isn't plain is named ahead of a later one that is.
- `--out` is judged after all of the other options.

### The folder
- Answers never have a name that begins with `wafer-`.
- A shell that's inside an empty `--out` folder doesn't see the lot until it enters the folder again.
- Another user's folder that can't be listed is refused as theirs, since it may be empty.
- An `--out` that ends in `.` or `..` is told to use the folder's "own name", and one that's a link,
  wherever it points, that it can't be a "link". Final slashes make no difference, and a link earlier
  in the path is followed.
- The program may look only at `--out`, and that hides a link that points above itself if another
  link leads to it. The message then says that access is denied, perhaps because it's a link.
