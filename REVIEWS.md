# Reviews

## 2027-01-07, of e457600: no bug found

### For the owner to decide
1. **A carried error can still be found without opening a map.** Every wafer of a lot has the same
   number of dies, and `--carry` keeps that only for `misbinned` and `swapped`. With
   `--wafers 3 --plant dropped,zone=edge,bin=crack --carry`, the six bins of wafer 1 add up to 2,135,
   and those of wafers 2 and 3 to 2,155. That gives away the wafer and the error's size, and the same
   sum by zone gives its zone. The program does what the ticket's rules say, but the ticket wants a
   test that "only the map shows", so a tool that reads no map can do better than a team expects.
   Is it enough that README.md warns of this?
2. **The search for room gives up on errors that fit, sooner than NOTES.md says.** This is refused
   with "gave up looking for room", on seeds 1 and 2:

       --wafers 5000 --plant misbinned,bin=1,times=5000 --plant misbinned,times=5000 --plant off-by-one,bin=2,times=5000

   The errors do fit: asking for the same three on each wafer, by `wafer=N`, saves the lot. They take
   five of each wafer's six totals, but only 25,000 of the summary's 120,024 counts, where NOTES.md
   warns of "almost every count". The same set on 3,000 wafers is planted. Is that limit acceptable?
3. **A total in which errors cancel out has no row**, as NOTES.md's open question says.
   `--carry --plant off-by-one,zone=center,bin=1 --plant off-by-one,zone=edge,bin=1` gives four rows
   on seed 1, and six on seed 3. Either way the key is just the wrong counts, so I'd keep it.
4. **A run that's stopped while saving leaves `.partial-tree-of-NAME` beside `--out`**, even for a
   plain SIGTERM. Only a later save to the same name clears it, and neither README.md nor NOTES.md
   mentions it. It's hidden, and a large lot takes gigabytes. Should they?

### What was tried
- 4,500 drawn runs, from micrometers to nearly a kilometer across, with corners and centers exactly on
  a boundary. A separate model checked the maps, pictures, summary, key, ink, cracks and printed lines
  of the 2,262 that were saved, and the rest were refused in one line with no folder. 950 had carried
  errors, and were compared with the same run without `--carry`. In 62, errors canceled out.
- Odd, overlong and too finely divided numbers, malformed `--plant`s, and which one `--carry` names.
- `--out` with odd and 255-byte names, through links, and inside another lot. Four runs at once, a
  run that's killed, a failing write, and a folder that gains a file during the save.
- 10,000 wafers with up to 30,000 `--plant`s, and sets of errors that only just fit, or just don't.
  Also a wafer of 75 million dies, and a single row and a single column with 100 cracks. The 256-wafer
  lot took 33 seconds, where README.md says about 15, which may be the machine.
- Neighboring seeds and wafers share no run of passes and failures. Pictures of up to 6.8 million dies
  open in a browser. At the default size, 8 of 3,000 cracks were a single die, which NOTES.md allows.

## 2027-01-07, of b501fc3: two bugs found

Neither gives a wrong lot, or loses a file.

### Bugs
1. **An empty `--out` folder that another user owns is refused, with a reason that's false.** A team's
   shared folder could be one. As root, in bash:

       mkdir -m 777 lot && chown 1234 lot
       tmp/main --out lot

   - Right: save the lot, or else say that the folder belongs to someone else. README.md says that
     the folder "has to be new or empty", that "an empty one is replaced", and that a refusal of
     `--out` "gives the reason that fits it". The owner has already called this same message a fault,
     for a link to an empty folder.
   - Seen: exit code 1, and `can't save the lot: "lot": it already exists, and --out has to be new or
     empty`. The folder is empty, and can be written to. With `chown 0:1234` instead, the lot is saved.
2. **One clash among many `--plant`s takes nearly two minutes and over 7 GB to refuse.** A script that
   gives each error its own `--plant` could ask for this. Only the last two clash. In bash:

       tmp/main --out lot --wafers 10000 \
         $(for i in $(seq 50); do echo --plant={off-by-one,transposed,dropped,doubled,misbinned,swapped}; done) \
         --plant dropped,wafer=1,bin=1 --plant doubled,wafer=1,bin=1

   - Right: a refusal in seconds. Without the last `--plant`, the whole lot is saved in 14 seconds and
     440 MB. With the same 300 errors as six `--plant`s of `times=50`, it's refused in 9 seconds and
     500 MB. NOTES.md says that the search has a limit, and README.md gives 2 GB for a lot at the
     limit, which has over three times these sites.
   - Seen: exit code 2 and "gave up looking for room", after 100 and 120 seconds in two runs, and with
     7.4 GB of memory. With `seq 100`, I stopped it at 13 GB. With that and 1,000 wafers, it takes 15
     seconds and 1.4 GB.

### For the owner to decide
1. **With hidden cracks, `misbinned` and `swapped` can put dies in bin 6, and that gives them away.**
   `--wafers 3 --seed 3 --crack-bin leakage --carry --plant swapped,zone=edge` reports 75 dies in bin 6
   at wafer 2's edge, where every other wafer has none. An error landed there on 73 of 200 seeds, and
   on 45 for `misbinned`. The key is right, but README.md offers these two kinds "to be sure that only
   the maps show an error". Keeping them out of bin 6 would change kept seeds. Should README.md warn?
2. **A plain clash can get "gave up looking for room" in a lot of 25 wafers.** Add one `--plant` of each
   kind before `--plant dropped,wafer=1,bin=1 --plant doubled,wafer=1,bin=1`. NOTES.md allows it, and
   the right `--plant` is named, but it reads as if another seed might work. Is that clear enough?
3. **Cracks cost more than README.md suggests, even without ink.** `--wafers 10000 --die 2.95x2.95`
   took 38 seconds, and 143 with `--cracks 100`. README.md mentions their cost only for inking.
4. **An empty `--out` folder loses more than its group.** Mode 2775 became 755, and an access list was
   dropped, so teammates who could write there no longer can. Mode 700 was kept. Should README.md say so?

### What was tried
- Kept seeds: 1,500 drawn runs, many with crowded errors, against builds of five earlier commits, from
  b097a39 on. Every lot that an earlier build saved has the same bytes today.
- Options that are repeated, empty, shortened or in another order, and numbers such as `-0`, `1e-320`,
  `1,000` and the largest seed. A repeated option takes its last value, except for `--plant`.
- Another locale, no environment, one core, several umasks, 16 open files, a full or closed output, and
  a working folder that's been removed.
- `--out` with other owners and modes, as a pipe, and with a link or another user's folder in the place
  of `.partial-tree-of-NAME`. A mount point, and running as anyone but root, couldn't be tried here.
- A single column of 94 million dies, all inked, took 89 seconds, 6.3 GB of memory and 6.4 GB of disk.
- Dies pass as often as `--yield` says, the gradient doesn't repeat in 10,000 wafers, and 1,200 seeds
  spread an error evenly over wafers and bins. I looked at pictures with ink, hidden cracks, thin dies
  and a wide rim.
