# Reviews

## 2027-01-07, at db51ed7: no bug found
### What was tried, on the built program
- 1,500 random sets of charts, with both shapes, both units, gaps and many ties, against a separate
  model in exact fractions. It compared the disputes and long entries of `check`, the cells of
  `merge`, and a plan's order, totals and exit code. `--brief` changed only `#` lines, and its
  triangle read back as the full one did.
- 38 pairs of spellings (Łódź, Gießen, İzmir, Kapaʻa, invisible characters), 34 awkward names read
  back in both shapes, odd file names, mistyped figures and options, and 16 and 17 free stops.
- A chart named twice, two in one file, one reached by a link, one cut short, an empty one and one
  in UTF-16. The program piped into itself, and writing to a full disk.
- Whole charts of 1,000 towns, which took 5 s at most to check or merge. A plan of 300 stops took 2 s.

### For the owner to decide
These follow from the program's stated rules, so they aren't bugs, but each could mislead. The worst
come first. A `/` parts the lines of a chart, and its `units: miles` line is left out.
1. **A saved triangle forgets its doubts.** In examples/, save `merge scotland.txt borders.txt` and
   tour Edinburgh to Glasgow from that file. The file says `47!`, but the tour says `47 mi`, with no
   mark or note. A saved tour of Inverness and Perth likewise turns the miscopied `312?` into a plain
   `312 mi`. Should marks be kept, or warned of, when they're read back?
2. **A lost digit gets no mark unless it makes two other entries look too long.** With
   `Ayr / 12 Bath / 60 100 Cork`, where 12 should be 120, a tour from Ayr to Bath says `12 mi` and
   nothing more. `check` flags the good 100, and cites the 12 only as part of its shortcut.
3. **Two places with one name become one town.** `Cardiff / 13 Newport` and `Newport / 5 Cowes` give
   Cardiff to Cowes as `~18 mi`, through Newport, and exit 0. The other way round, München and
   Muenchen stay apart with no warning.
4. **A tour doesn't mention a dispute that would change its estimate, if the chain avoids it.** With
   `A / 50 B / - 50 C / 60 - 60 D` and then `A / 10 D`, A to C is `~100 mi` with no mark. By the second
   chart's figure it would be 70. Only `check` and `merge` cite the two.
5. **`--brief` doesn't always end at the triangle's last row,** as its ticket asks.
   `merge --brief scotland.txt borders.txt` ends with three `#` lines on Edinburgh to Glasgow. This is
   the open question in NOTES.md.
6. **A figure typed as `~47`, for "about 47", is dropped without a word.** With
   `Ayr / ~47 Bath / 60 70 Cork`, Ayr to Bath is `~130 mi`.
7. **Some slips are read as good charts.** `Ayr / 10 Bath / 7 100 Mile House`, with a figure left out,
   puts Bath 100 miles from "Mile House". An extra `--` or `n/a` beside a name joins it, as in
   "n/a Cork". A lower triangle that's cut short after a row, or within a name, just has fewer towns
   or a shorter name, such as "Invernes".
