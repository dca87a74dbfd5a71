# Notes

## Open questions about the spec
None.

## Rules that must always hold
1. A distance is the same in both directions.
2. A distance that we copied is never averaged or replaced. What's shown is a chart's own figure,
   converted at exactly 1.609344 km to the mile.
3. A missing distance is filled only by the shortest chain of known entries, and is always marked
   as an estimate.
4. If two charts disagree by more than our tolerance, we're shown both, and where each came from.
5. Every entry that's much longer than going through a third town is flagged. If no third town has
   known entries to both its ends, it's flagged if it's much longer than the shortest chain.
6. Our total is the sum of all our legs. If one has no distance, we're told so, and get no total.
7. A chart with a figure too many or too few in a row is refused, and never read with its columns
   shifted. The limit is a slip that can't be told from a good row, since names don't all need
   quotes. `7 100 Mile House` with a figure left out is read as two figures and "Mile House", and
   `Ayr10 20 30`, `5 miles Bath` and `5 n/a Bath` as rows for "Ayr10", "miles Bath" and "n/a Bath".
8. An estimate or a total has the marks of all the entries that it's made from, and no others.
9. If `check` would point out two spellings, then `merge`, `tour` and `plan` on the same charts do
   too.
10. A warning about spellings never changes a distance, and never stops a printed triangle from
    being read back.
11. A plan has all of our stops and no others. A fixed stop never moves, and no stop moves past one.
12. No allowed order is better than the one that we're given.
13. A plan's legs, total, marks and notes are just those that `tour` gives for the same order.
14. `--brief` never changes a distance, a mark, the order of our stops or the exit code.
15. A brief triangle reads back as the same chart as the full one does.
16. An entry that's marked in a chart is never shown without a `?`, nor is an estimate or a total
    that's made from it.
17. A flag never changes a distance.
18. A printed triangle reads back, with the same towns and figures.

## Other rules
- A figure is from 0.1 to 99,999.9, with at most one decimal place. 1,204 is accepted, while 0, 12,5
  and 1.204 are refused. `?`, and `~` with or without a number, are gaps, like any run of dashes.
- Dashes between two words of a name are part of it, just as they were typed.
- A figure above 99,999.9 is refused even in a triangle that the program printed.
- A chart has to state its units, and can't list a town twice. A name that begins with `units:` is
  always printed in quotes, though it only needs them at the start of a line.
- Files are UTF-8. Any of Unicode's line endings, such as a lone CR or a form feed, ends a line.
- A name with a digit needs quotes, unless it's one word that doesn't begin like a figure, as A1 is.
- A comment that follows a word is refused if its first `#` has a digit, of any script, straight
  after it. That goes for any word, even a figure, the units or a name in quotes.
- Names match whatever their case and the width of their spaces, and are printed as they were first
  spelled. Names that differ in accents, punctuation or a missing space are different towns.
- Each group of such names gets a note of two lines, the same and in the same order from every
  command. In `merge`, `tour` and `plan` these notes are the very last lines, each with `# ` before
  it and no blank line between them, and they change no mark or exit code.
- `tour` and `plan` give every such group in the charts, even one that has none of their stops. If
  they refuse the itinerary, they print only the reason.
- Where charts differ, the one that's named first wins.
- Unless they're chosen, the tolerance is 5% and the margin is 20%.
- A percentage is of the shorter distance. A difference of exactly the tolerance or margin passes.
- Every chart's figure is checked against third towns. A pair is marked `?` even if the long figure
  is one that an earlier chart overrides.
- The way through a third town uses only the figures that are in use. So a chart with 58, 58 and 140
  is flagged by itself, but not after one that gives 60 and 60.
- An entry with no third town is compared with the shortest chain by its figure in use alone. Its
  note names the chain's towns and cites each link, in order. Any shortest chain will do.
- A marked figure puts its entry in doubt even if an earlier chart overrides it. Unless the entry
  has another `?` note, it gets "marked as in doubt in the chart", with a line for each marked
  figure. Entries with only that note are listed after the other entries.
- A note cites a figure without its mark.
- A flagged entry is still known, and is used in totals and chains with its mark.
- An entry "may be too short" if it's in the best shortcut for two or more flagged pairs. Only
  ways through a third town count, and not longer chains.
- A total is rounded once, so it may differ slightly from the sum of the printed legs.
- A tour returns home only if the itinerary says so. A town on two lines in a row is one stop, and
  a tour needs two. A stop that no chart has is refused. An itinerary of `-` is standard input.
- A `*` books a stop if it's the first word of any of the stop's lines, outside quotes, and a name
  follows. So `*Ayr`, `"* Ayr"` and a lone `*` are names. A quote ends a word as a space does, so
  `*"29 Palms"` is booked.
- `--longest` is a distance above 0, and every command refuses any other. A leg is over it by its
  exact length, even if the two print alike. A leg of exactly the limit, or with no distance, isn't
  over. `over 150 mi` ends the leg's row, after `; ` if it's an estimate, and never the Total row.
- A plan compares exact lengths, and takes an estimate or an entry in doubt as `tour` gives it.
- `plan` refuses more than 16 stops between two fixed ones even if they're already in the best
  order, and names the first such two.
- A plan begins with "The order as listed is already the best." or "Reordered. Total as listed: "
  and that total's amount and marks, as in `~612 mi !?` or `unknown !`. Then comes a blank line.
- A tour's triangle has each stop once, in order of first visit. Of the entries in doubt, it cites
  only those behind it.
- With `--brief`, the only lines after the triangle are the `!` notes that it would have anyway, and
  then the notes on spellings. They have no heading. An entry that's marked `!?` keeps just its `!`
  note, and the `?` mark alone is the flag that rule 5 asks for.
- When a printed triangle is read back, a figure's `!` becomes a `?`, an estimate such as `~47` or
  `~47?` is a gap, even if it was typed, and converted figures stay rounded, so keep the original
  charts.
