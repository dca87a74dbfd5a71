# mileage

Reads the triangular distance charts of road atlases and merges them, in miles or kilometers. It
catches likely copying errors, totals a tour, and prints a fresh triangle of just your stops.

Build it with `stet build`, which writes tmp/main, and copy that onto your PATH as `mileage`.

    mileage check CHART...             list likely copying errors
    mileage merge CHART...             print one triangle of all the towns
    mileage tour ITINERARY CHART...    total a trip, and print a triangle of its stops

## Copying a chart
Put each chart in its own text file. Give its units, and then a row for each town, as either triangle:

    units: miles                       units: km
    Aberdeen                           Glasgow    86   155
    127  Edinburgh                         Edinburgh     -
    147    -  Glasgow                             Carlisle

Write `-` for a missing entry. The columns needn't line up, and `#` begins a comment. Put quotes
around a name that has a number or a `#` in it, such as `"29 Palms"`. An itinerary has one town on
each line.

A row with a figure too many or too few is refused, unless it can't be told from a good row. So
`7 100 Mile House` with a figure left out, `Ayr10 20 30` and `5 miles Bath` are read as rows for the
towns "Mile House", "Ayr10" and "miles Bath".

## Trying it
In the folder examples/:

    $ mileage check scotland.txt borders.txt
    ! Edinburgh to Glasgow: the charts differ by more than 5%
        47 mi in scotland.txt line 5, which is used
        86 km (53.4 mi) in borders.txt line 3

    ? Inverness to Perth: more than 20% longer than the 168 mi through Fort William
        312 mi in scotland.txt line 7
        Inverness to Fort William is 65 mi in scotland.txt line 8
        Fort William to Perth is 103 mi in scotland.txt line 8

    Checked 19 distances among 8 towns: 2 to look up again.

    $ mileage tour trip.txt scotland.txt borders.txt
    Newcastle to Edinburgh     119.9 mi
    Edinburgh to Aberdeen        127 mi
    Aberdeen to Fort William    ~169 mi  estimate, through Inverness
    Fort William to Glasgow      108 mi
    Glasgow to Edinburgh          47 mi  !
    Total                     ~570.9 mi  ! 1 leg is estimated

    units: miles
    Newcastle
     119.9   Edinburgh
    ~246.9      127   Aberdeen
    ~251.9      132     ~169   Fort William
     152.9       47!     147      108   Glasgow
    # ~ is an estimate, by the shortest chain of known entries.
    # A marked distance rests on an entry that's in doubt:
    # ! Edinburgh to Glasgow: the charts differ by more than 5%
    #     47 mi in scotland.txt line 5, which is used
    #     86 km (53.4 mi) in borders.txt line 3

| Mark | Meaning |
|-|-|
| `~` | An estimate, by the shortest chain of known entries |
| `!` | Charts disagree. **The one that you named first is used,** and all are cited |
| `?` | An entry is much longer than going through a third town, or so short that it makes several others look too long |
| `-` | No chain of known entries joins the two towns |

An estimate or a total has the marks of the entries that it's made from.

Names that differ only in accents, spaces or punctuation are different towns, and all three commands
warn of them. `merge` and `tour` do so in their last lines, for every such name in the charts, even
if it isn't a stop. There the warning changes no distance, mark or exit code:

    # ? "Zürich" and "Zurich" are taken as different towns
    #     If they're the same, spell them alike, so that the charts are joined there

| Option | Default | What it chooses |
|-|-|-|
| `--tolerance 3mi` | 5% | How far two charts may differ, as a percentage or in `mi` or `km` |
| `--margin 50%` | 20% | How much longer an entry may be than going through a third town, likewise |
| `--units km` | the first chart's | Whether to print `miles` or `km` |
| `--shape upper` | `lower` | Which triangle to print |

It exits with 1 if `check` finds something or a tour has a leg with no distance, with 2 if an option
or a file can't be read, and with 3 if the output can't be written. If a pipe's reader stops early, as
`head` does, it exits quietly with 141.

## What's proved, and what's tested
These are proved, for any charts:
- Once its lines are split into names and cells, a chart is accepted only if its rows make a whole
  lower or upper triangle. Each figure is entered for the row and the column where it stands, and
  none is lost or made up. Outside quotes, a word with a digit never joins a longer name.
- Merging keeps every figure of every chart, with its source, under its own two towns and in the
  order of the charts. The first is used exactly, and never an average.
- A distance is the same in both directions. A mile is exactly 1.609344 km.
- A known entry is never replaced. A missing one gets a real chain of known entries, than which none
  is shorter, and stays unknown only if there's no chain. An estimate's number is written with a
  `~`.
- Two towns are found to be in dispute just when two of their figures differ beyond the tolerance.
- A figure is found to be too long just when some third town beats it by more than the margin, going
  by the figures that are in use, and the shortcut that's found is a shortest one. An entry "may be
  too short" just when two or more of those shortcuts use it. An entry has a `!` or a `?` note just
  when one of these was found about it.
- A tour has a leg from each stop to the next, with the right distance for those two. Its total is
  their exact sum, has a `~` just when a leg is estimated, and is "unknown" if a leg has no
  distance.
- A leg, a total and a triangle's cell have a `!` or a `?` just when an entry that they're made from
  has such a note.
- Any two towns whose names look alike are put in a group, with none that doesn't look like them.
  The reports of `merge` and `tour` end with the note for each group in the charts. Which names look
  alike, and the lines that a note is written as, are only tested.

The proofs stop at both ends, and these are only tested:
- Reading: splitting text into lines, comments and words, reading a chart's units, telling a cell
  from a name, which signs are gaps, reading a figure's digits, accepting every good chart, and
  finding an itinerary's stops. Which spellings are the same town is left to Unicode's rules for
  case.
- Reading the options, and handing them and the charts, in order, to the proved steps.
- Writing: the digits of a length (though the function that rounds it is proved to give the nearest
  tenth), putting each cell and mark in its place beside the right names, the words and citations of
  a note, which towns and which notes on entries are printed, that `check` gives the same notes on
  spellings, that a printed triangle reads back, and the exit codes.

All that `check`, `merge` and `tour` print, but for its spacing and the order of its notes, is
compared with a plain model on generated charts and options. Where two ways are equally short, the
model accepts either. A cell too many or too few, and a lost space beside a cell, are tried at every
place in charts of up to five towns. All three commands are run on 1,050 towns, and again with each
of them spelled two ways. The memory that a triangle takes is tested on 400.

It isn't proved that the program never stops with a panic. Some indexes and sums are checked as it
runs, and so is the rule that an entry is above 0 and joins two different towns.
