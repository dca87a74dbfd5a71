# Notes

## Open questions about the spec
- **Which figure counts when charts differ?** The spec only forbids an average. The chart that's
  named first wins, so a tour can still be totaled, and the figure is marked if it's in dispute.
- **How much is "much longer", and what's the tolerance if none is chosen?** Over 20% and 5%.
  `--margin` and `--tolerance` change them.
- **Is a flagged entry still "known"?** Yes. It's used in totals and chains, with its mark, since
  only the atlas can say which figure is wrong.
- **Can rule 7 hold when a name looks like a figure?** Not if two slips cancel out.
  `7 100 Mile House`, with its quotes and a figure left out, is read as two figures and "Mile House".
  An extra figure that's run into a name of one word, as in `Ayr10 20 30`, is read as part of the
  name, and so is a stray word with no digit, as in `5 miles Bath`. Quotes around every name would
  rule these out, at the cost of more typing.
- **Whose figures make the way through a third town?** Those in use. So a chart with 58, 58 and 140
  is flagged by itself, but not after one that gives 60 and 60. Trying every chart's figures would
  catch that, but an overridden slip that's too short would then flag good entries.
- **Should `merge` and `tour` warn of Zurich and Zürich?** Only `check` does. The others take them as
  two towns, and so don't compare their figures.
- **Should a doubt survive being read back?** It doesn't: `47!` and `47?` are read as a plain 47, and
  a `~47` that's typed for "about 47" is a gap. The alternative is to keep or refuse such marks.
- **Should a triangle with over 99,999.9 km in it read back?** It's refused, which takes an entry
  above 62,137 miles. A higher limit would let in figures that have run together.

## Rules that must always hold
1. A distance is the same in both directions.
2. A distance that we copied is never averaged or replaced. What's shown is a chart's own figure,
   converted at exactly 1.609344 km to the mile.
3. A missing distance is filled only by the shortest chain of known entries, and is always marked
   as an estimate.
4. If two charts disagree by more than our tolerance, we're shown both, and where each came from.
5. Every entry that's much longer than going through a third town is flagged.
6. Our total is the sum of all our legs. If one has no distance, we're told so, and get no total.
7. A chart with a figure too many or too few in a row is refused, and never read with its columns
   shifted.
8. An estimate or a total has the marks of all the entries that it's made from, and no others.

## Other rules
- A figure is from 0.1 to 99,999.9, with at most one decimal place. 1,204 is accepted, while 0, 12,5
  and 1.204 are refused. `?`, long dashes, and `~` with or without a number are gaps, like `-`.
- A chart has to state its units, and can't list a town twice.
- Files are UTF-8. Any of Unicode's line endings, such as a lone CR or a form feed, ends a line.
- A name with a digit needs quotes, unless it's one word that doesn't begin like a figure, as A1 is.
- Names match whatever their case and the width of their spaces, and are printed as they were first
  spelled. Names that differ in accents, punctuation or a missing space are different towns, and
  `check` points them out.
- A percentage is of the shorter distance. A difference of exactly the tolerance or margin passes.
- Every chart's figure is checked against third towns. A pair is marked `?` even if the long figure
  is one that an earlier chart overrides.
- An entry "may be too short" if it's in the best shortcut for two or more flagged pairs.
- A total is rounded once, so it may differ slightly from the sum of the printed legs.
- A tour returns home only if the itinerary says so. A town on two lines in a row is one stop, and
  a tour needs two. A stop that no chart has is refused. An itinerary of `-` is standard input.
- A tour's triangle has each stop once, in order of first visit, and cites only the doubts behind it.
- A printed triangle can be read back as a chart. Its estimates are then gaps, its `!` and `?` are
  ignored, and converted figures stay rounded, so keep the original charts.
