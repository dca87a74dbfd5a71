# Notes

## Open questions about the spec
- **Which figure counts when charts differ?** The spec only forbids an average. The chart that's
  named first wins, so a tour can still be totaled, and the figure is marked if it's in dispute.
- **How much is "much longer", and what's the tolerance if none is chosen?** Over 20% and 5%.
  `--margin` and `--tolerance` change them.
- **Is a flagged entry still "known"?** Yes. It's used in totals and chains, with its mark, since
  only the atlas can say which figure is wrong.

## Rules that must always hold
1. A distance is the same in both directions.
2. A distance that we copied is never averaged or replaced. What's shown is a chart's own figure,
   converted at exactly 1.609344 km to the mile.
3. A missing distance is filled only by the shortest chain of known entries, and is always marked
   as an estimate.
4. If two charts disagree by more than our tolerance, we're shown both, and where each came from.
5. Every entry that's much longer than going through a third town is flagged.
6. Our total is the sum of all our legs. If one has no distance, we're told so, and get no total.
7. A chart with a figure too many or too few in a row is refused, and never read with its columns
   shifted.
