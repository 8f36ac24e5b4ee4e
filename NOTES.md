# Notes

## Open questions about the spec
- Is `--out` ever on a disk that gives a user's own files another owner, such as NFS that squashes
  root, or an SMB mount with a fixed owner? An empty folder there is refused as another user's, though
  the save could replace it. Only beginning the save would tell the two apart, and that changes the
  folder above, against rule 8. A new folder still works there.

## Rules that must always hold
1. A die is on the map exactly when its farthest corner is within the usable radius. A die that's
   partly inside is never counted as whole.
2. Every die has exactly one bin.
3. Every count in the summary equals the count on its map, unless it's a planted error, or a total
   that `--carry` moved.
4. Every planted error and every total that moved is in the key with its true value, and the key
   lists no count that's right.
5. The same options and seed produce the same bytes.
6. A lot that's over a limit is refused at once, before any wafer is made, however large the numbers
   are. README.md gives the limits.
7. No lot within the limits is refused for its size, and a seed that a team has kept gives the bytes
   that it always did.
8. A refused run leaves every file and folder as it was.
9. A die is inked exactly when it passed and a chosen rule applies to it, judged on its own wafer as
   probed. Ink never causes more ink.
10. The ink maps, their pictures, the tables and the printed line all agree.
11. Hiding cracks changes neither which dies are inked nor why.
12. Ink changes no byte of the probe maps, their pictures, the summary or the key.
13. With `--carry`, every total in the summary is the sum of the reported counts under it.
14. `--carry` changes only the totals and their rows in the key. The same errors land on the same
    counts with the same values as without it, and the maps, pictures, ink and cracks keep their
    bytes.
15. "Too few counts can take this error" is said only when no arrangement of the errors fits.

## Other rules
- Lengths are whole micrometers, up to a kilometer, so that corners are judged exactly. A finer or
  longer one is refused, and never rounded.
- One die is centered on the wafer. The wafer is a full circle, and the die size is the grid's pitch.
- A wafer with no whole die is refused as that, however many sites the lot has.
- A crack is an unbroken trail that stops at the wafer's edge, and cracks may cross. It may be a
  single die, because teams keep their seeds, and a least length would change their maps.
- Raising the yield fails no die that passed, and adding a crack changes only the dies on it. That's
  on the probe map, since the ink around them may change.
- 7 is a mark on an ink map, and not a bin, so neither `--crack-bin` nor `--plant` takes it.
- Answers never have a name that begins with `wafer-`.
- `--crack-bin 6` hides nothing, so it saves no `cracks.csv` unless an ink rule is on.
- The printed line's passing dies are those on the probe maps, whatever the summary reports.
- A wafer's map doesn't depend on how many wafers its lot has.
- An error changes only the counts that the key lists. Without `--carry`, the totals above it stay
  true.
- A carried row has the lowest number of all the errors that reach its total, even if another of them
  cancels that one.
- `--carry` refuses an error in a total before any wafer is made. A `--plant` that can't be read, or
  a lot that's too large, is refused as that first.
- A planted error always changes its count, never makes it negative, and never shares a count with
  another. If they can't all be placed, the run fails, and none is skipped.
- A `--plant` is refused ahead of the others if fewer counts suit it than its `times`. Any other
  refusal goes by their order, so a clash that isn't plain is named ahead of a later one that is.
- Errors that fit each wafer aren't refused just because the lot has more wafers.
- Planting errors changes no map.
- An empty `--out` folder is replaced, so that a lot appears whole. A shell that's inside it doesn't
  see the files until it enters it again.
- Another user's folder that can't be listed is refused as theirs, since it may be empty.
- An `--out` that ends in `.` or `..` is told to use the folder's "own name", and one that's a link,
  wherever it points, that it can't be a "link". Final slashes make no difference, and a link earlier
  in the path is followed. A refusal of the other options comes first.
- The program may look only at `--out`, and that hides a link that points above itself if another
  link leads to it. The message then says that access is denied, perhaps because it's a link.
