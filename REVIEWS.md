# Reviews

The owner has since decided all the cases below. A ticket changed the first review's case 1 and the
`--` in its case 7, and the second review's cases 2, 3 and 5. The others stay as they are.

## 2027-01-07, at db51ed7: no bug found
### What was tried, on the built program
- 1,500 random sets of charts, with both shapes, both units, gaps and many ties, against a separate
  model in exact fractions. It compared the disputes and long entries of `check`, the cells of
  `merge`, and a plan's order, totals and exit code. `--brief` changed only `#` lines, and its
  triangle read back as the full one did.
- 38 pairs of spellings (Łódź, Gießen, İzmir, Kapaʻa, invisible characters), 34 awkward names read
  back in both shapes, odd file names, mistyped figures and options, and 16 and 17 free stops.
- A chart named twice, two in one file, one reached by a link, one cut short, an empty one and one
  in UTF-16. The program piped into itself, and writing to a full disk.
- Whole charts of 1,000 towns, which took 5 s at most to check or merge. A plan of 300 stops took 2 s.

### For the owner to decide
These follow from the program's stated rules, so they aren't bugs, but each could mislead. The worst
come first. A `/` parts the lines of a chart, and its `units: miles` line is left out.
1. **A saved triangle forgets its doubts.** In examples/, save `merge scotland.txt borders.txt` and
   tour Edinburgh to Glasgow from that file. The file says `47!`, but the tour says `47 mi`, with no
   mark or note. A saved tour of Inverness and Perth likewise turns the miscopied `312?` into a plain
   `312 mi`. Should marks be kept, or warned of, when they're read back?
2. **A lost digit gets no mark unless it makes two other entries look too long.** With
   `Ayr / 12 Bath / 60 100 Cork`, where 12 should be 120, a tour from Ayr to Bath says `12 mi` and
   nothing more. `check` flags the good 100, and cites the 12 only as part of its shortcut.
3. **Two places with one name become one town.** `Cardiff / 13 Newport` and `Newport / 5 Cowes` give
   Cardiff to Cowes as `~18 mi`, through Newport, and exit 0. The other way round, München and
   Muenchen stay apart with no warning.
4. **A tour doesn't mention a dispute that would change its estimate, if the chain avoids it.** With
   `A / 50 B / - 50 C / 60 - 60 D` and then `A / 10 D`, A to C is `~100 mi` with no mark. By the second
   chart's figure it would be 70. Only `check` and `merge` cite the two.
5. **`--brief` doesn't always end at the triangle's last row,** as its ticket asks.
   `merge --brief scotland.txt borders.txt` ends with three `#` lines on Edinburgh to Glasgow. This is
   the open question in NOTES.md.
6. **A figure typed as `~47`, for "about 47", is dropped without a word.** With
   `Ayr / ~47 Bath / 60 70 Cork`, Ayr to Bath is `~130 mi`.
7. **Some slips are read as good charts.** `Ayr / 10 Bath / 7 100 Mile House`, with a figure left out,
   puts Bath 100 miles from "Mile House". An extra `--` or `n/a` beside a name joins it, as in
   "n/a Cork". A lower triangle that's cut short after a row, or within a name, just has fewer towns
   or a shorter name, such as "Invernes".

## 2027-01-07, at 0a0cceb: no bug found
This second review looked where the first didn't.

### What was tried, on the built program
- 2,353 random sets of charts, with comments, blank lines, three line endings and awkward names,
  against a separate model. It compared every line of the notes on entries in doubt, including the
  figure, file and line that each cites, and the "may be too short" notes. For `tour`, it checked each
  leg's marks and notes, the towns that an estimate goes through, and that each cell is in its town's
  column in both shapes.
- About 5,000 pairs of spellings, drawn from Unicode's tables of accents, case and punctuation. Names
  that differ in case or in how an accent is typed were one town, but for Turkish ı, which is warned
  of. The warning misses phonetic and rare letters, and marks in other scripts, such as Қ and К.
- 12,570 characters that aren't letters, in four kinds of name, printed and read back in both shapes.
- Repeated and misspelled options, files given as pipes, a closed standard input, an itinerary that
  arrives slowly, and a slow reader of the output.
- Large charts that are faulty: with gaps, in the wrong unit, or along one road with every entry
  disputed. Each command took 2 s at most on 300 towns, and 13 s and 753 MB at most on 1,000.

### For the owner to decide
These too follow from the stated rules, and are written as above, with the worst first.
1. **A miscopied figure can steer a plan, with no mark on its legs or totals.** In examples/, plan
   `Glasgow / Perth / Fort William / Inverness / Edinburgh` with scotland.txt. The order that's given
   comes to `381 mi`, since it avoids the `312?` from Inverness to Perth. With that figure mended to
   112, another order comes to 329. The only signs are the triangle's `?` and its note, which
   `--brief` leaves off. Should a plan say that its order rests on an entry in doubt?
2. **A far too long entry isn't flagged if the short way needs two towns.** With
   `Ayr / 10 Bath / - 10 Cork / 900 - 10 Deal`, `check` says "none is in doubt", and a tour from Ayr to
   Deal says a plain `900 mi`, though the chain is 30. `merge` prints that 900 in a row with `~20` and
   `10`. This can happen where charts are joined in a ring.
3. **A `#` in a name without quotes cuts it short, and can join two places.** `Ayr / 10 Camp #1` and
   `Bath / 5 Camp #2` give Ayr to Bath as `~15 mi`, through "Camp", and exit 0.
4. **An itinerary that's written as a list with `*` bullets is all booked.** Put `* ` before every stop
   of ideas.txt, and `plan` says "The order as listed is already the best." of `~733 mi`. Without the
   bullets it finds 455. Should it say when no stop could move?
5. **A `?` typed after a figure, for "not sure", is dropped.** With `Ayr / 120? Bath`, a tour says a
   plain `120 mi`. This is the first review's case 1, but in a chart that was copied by hand.
6. **An abbreviation splits a town with no warning.** With `St Andrews / 13 Dundee / 35 22 Perth` and
   `Saint Andrews / 50 Edinburgh / - 44 Perth`, St Andrews to Edinburgh is `~79 mi`, and not 50.
7. **A saved tour's estimates can grow.** Tour Aberdeen, Fort William and Glasgow with scotland.txt,
   save the triangle, and tour them again from that. The file says `~169`, but the leg is now `~255 mi`,
   since Inverness isn't in it.
