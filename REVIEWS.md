# Reviews

## 2027-01-07, of e457600: no bug found

### For the owner to decide
1. **A carried error can still be found without opening a map.** Every wafer of a lot has the same
   number of dies, and `--carry` keeps that only for `misbinned` and `swapped`. With
   `--wafers 3 --plant dropped,zone=edge,bin=crack --carry`, the six bins of wafer 1 add up to 2,135,
   and those of wafers 2 and 3 to 2,155. That gives away the wafer and the error's size, and the same
   sum by zone gives its zone. The program does what the ticket's rules say, but the ticket wants a
   test that "only the map shows", so a tool that reads no map can do better than a team expects.
   Is it enough that README.md warns of this?
2. **The search for room gives up on errors that fit, sooner than NOTES.md says.** This is refused
   with "gave up looking for room", on seeds 1 and 2:

       --wafers 5000 --plant misbinned,bin=1,times=5000 --plant misbinned,times=5000 --plant off-by-one,bin=2,times=5000

   The errors do fit: asking for the same three on each wafer, by `wafer=N`, saves the lot. They take
   five of each wafer's six totals, but only 25,000 of the summary's 120,024 counts, where NOTES.md
   warns of "almost every count". The same set on 3,000 wafers is planted. Is that limit acceptable?
3. **A total in which errors cancel out has no row**, as NOTES.md's open question says.
   `--carry --plant off-by-one,zone=center,bin=1 --plant off-by-one,zone=edge,bin=1` gives four rows
   on seed 1, and six on seed 3. Either way the key is just the wrong counts, so I'd keep it.
4. **A run that's stopped while saving leaves `.partial-tree-of-NAME` beside `--out`**, even for a
   plain SIGTERM. Only a later save to the same name clears it, and neither README.md nor NOTES.md
   mentions it. It's hidden, and a large lot takes gigabytes. Should they?

### What was tried
- 4,500 drawn runs, from micrometers to nearly a kilometer across, with corners and centers exactly on
  a boundary. A separate model checked the maps, pictures, summary, key, ink, cracks and printed lines
  of the 2,262 that were saved, and the rest were refused in one line with no folder. 950 had carried
  errors, and were compared with the same run without `--carry`. In 62, errors canceled out.
- Odd, overlong and too finely divided numbers, malformed `--plant`s, and which one `--carry` names.
- `--out` with odd and 255-byte names, through links, and inside another lot. Four runs at once, a
  run that's killed, a failing write, and a folder that gains a file during the save.
- 10,000 wafers with up to 30,000 `--plant`s, and sets of errors that only just fit, or just don't.
  Also a wafer of 75 million dies, and a single row and a single column with 100 cracks. The 256-wafer
  lot took 33 seconds, where README.md says about 15, which may be the machine.
- Neighboring seeds and wafers share no run of passes and failures. Pictures of up to 6.8 million dies
  open in a browser. At the default size, 8 of 3,000 cracks were a single die, which NOTES.md allows.
