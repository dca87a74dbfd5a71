# Notes

## Open questions about the spec
None.

## Rules that must always hold
1. A distance is the same in both directions.
2. A distance that we copied is never averaged or replaced. What's shown is a chart's own figure,
   converted at exactly 1.609344 km to the mile.
3. A missing distance is filled only by the shortest chain of known entries, and is always marked
   as an estimate.
4. If two charts disagree by more than our tolerance, we're shown both, and where each came from.
5. Every entry that's much longer than going through a third town is flagged. If no third town has
   known entries to both its ends, it's flagged if it's much longer than the shortest chain.
6. Our total is the sum of all our legs. If one has no distance, we're told so, and get no total.
7. A chart with a figure too many or too few in a row is refused, and never read with its columns
   shifted. The limit is a slip that can't be told from a good row, since names don't all need
   quotes. `7 100 Mile House` with a figure left out is read as two figures and "Mile House", and
   `Ayr10 20 30`, `5 miles Bath` and `5 n/a Bath` as rows for "Ayr10", "miles Bath" and "n/a Bath".
8. An estimate or a total has the marks of all the entries that it's made from, and no others. An
   entry that's marked in a chart is never shown without a `?`, nor is anything that's made from it.
9. If `check` would point out two spellings, then `merge`, `tour` and `plan` on the same charts do
   too.
10. No flag, no warning about spellings and no `--brief` ever changes a distance. Nor does `--brief`
    change a mark, the order of our stops or the exit code.
11. A plan has all of our stops and no others. A fixed stop never moves, and no stop moves past one.
12. No allowed order is better than the one that we're given.
13. A plan's legs, total, marks and notes are just those that `tour` gives for the same order.
14. A printed triangle reads back with the same towns and figures, even if it warns of spellings. A
    brief one reads back as the same chart as the full one does.

## Other rules
### Reading
- Files are UTF-8. Any of Unicode's line endings, such as a lone CR or a form feed, ends a line.
- A figure is from 0.1 to 99,999.9, with at most one decimal place, even in a triangle that the
  program printed. 1,204 is accepted, while 0, 12,5 and 1.204 are refused.
- A lone `?` or `~` is a gap, and so is a marked estimate such as `~47?`.
- A chart that doesn't state its units, or that lists a town twice, is refused.
- A name with a digit needs no quotes if it's one word that doesn't begin like a figure, as A1 is.
  Nor does a name with dashes between its words.
- The digit that's refused after a comment's first `#` can be of any script. The word before it can
  be a figure, the units or a name in quotes.
- Names match whatever their case and the width of their spaces, and are printed as they were first
  spelled. One that begins with `units:` is printed in quotes wherever it is in its row.
- Converted figures stay rounded when a printed triangle is read back, so keep the original charts.

### Notes
- A percentage is of the shorter distance. A difference of exactly the tolerance or margin passes.
- An entry's notes are printed together. The entries that charts disagree on come first, then those
  that may be too short, then those that are too long, and last those that are only marked.
- A note on a chain names its towns and cites each link, in order. Any shortest chain will do.
- A marked entry that has no other `?` note gets "marked as in doubt in the chart", with a line for
  each marked figure. Every note cites a figure without its mark.
- The notes on spellings are the same, and in the same order, from every command. Under a triangle
  they come after all the other notes, with no blank line between them.
- The notes that `--brief` keeps have no heading. An entry that's marked `!?` keeps just its `!`
  note, and the `?` mark alone is the flag that rule 5 asks for.

### Tours and plans
- A tour needs two stops, and returns home only if the itinerary says so. A stop that no chart has
  is refused. An itinerary of `-` is standard input.
- If `tour` or `plan` refuses the itinerary, it prints only the reason.
- A `*` books a stop only if it's the first word of a line and a name follows. So `*Ayr` and a lone
  `*` are names. A quote ends a word as a space does, so `*"29 Palms"` is booked.
- A total is rounded once, so it may differ slightly from the sum of the printed legs.
- `--longest` is a distance above 0, and every command refuses any other. A leg with no distance is
  never over it. `over 150 mi` ends the leg's row, after `; ` if it's an estimate, and never the
  Total row.
- A tour's triangle has each stop once, in order of first visit. Of the entries in doubt, it cites
  only those behind it.
- `plan` refuses more than 16 stops between two fixed ones even if they're already in the best
  order, and names the first such two.
- A plan begins with "The order as listed is already the best." or "Reordered. Total as listed: "
  and that total's amount and marks, as in `~612 mi !?` or `unknown !`. Then comes a blank line.
