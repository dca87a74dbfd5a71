# mileage

Road atlases give the distances between towns in triangular charts. This command is for people who
copy those charts into text files to plan a trip. It merges the charts, in miles or kilometers, and
points out likely copying errors. It totals a tour or plans its order, and prints a fresh triangle
of just your stops.

## A first tour
The folder examples/ has two charts, scotland.txt and borders.txt, and an itinerary, trip.txt. From
the top of this project, build the program and total that trip:

    $ stet build
    $ cd examples
    $ ../tmp/main tour trip.txt scotland.txt borders.txt
    Newcastle to Edinburgh     119.9 mi
    Edinburgh to Aberdeen        127 mi
    Aberdeen to Fort William    ~169 mi  estimate, through Inverness
    Fort William to Glasgow      108 mi
    Glasgow to Edinburgh          47 mi  !
    Total                     ~570.9 mi  ! 1 leg is estimated

    units: miles
    Newcastle
     119.9   Edinburgh
    ~246.9      127   Aberdeen
    ~251.9      132     ~169   Fort William
     152.9       47!     147      108   Glasgow
    # ~ is an estimate, by the shortest chain of known entries.
    # A marked distance rests on an entry that's in doubt:
    # ! Edinburgh to Glasgow: the charts differ by more than 5%
    #     47 mi in scotland.txt line 5, which is used
    #     86 km (53.4 mi) in borders.txt line 3

The trip comes to about 570.9 miles. Neither chart gives Aberdeen to Fort William, so that leg is
estimated. The charts disagree about Glasgow to Edinburgh, so that leg is marked, and both figures
are cited under the triangle.

| Mark | Meaning |
|-|-|
| `~` | An estimate, by the shortest chain of known entries |
| `!` | Charts disagree. **The one that you named first is used,** and all are cited |
| `?` | An entry is much longer than going through other towns, is so short that it makes several others look too long, or is marked in a chart |
| `-` | No chain of known entries joins the two towns |

An estimate or a total has the marks of the entries that it's made from.

The rest of this page assumes that you've copied tmp/main onto your PATH as `mileage`, and are still
in examples/. There are four commands:

    mileage check CHART...             list likely copying errors
    mileage merge CHART...             print one triangle of all the towns
    mileage tour ITINERARY CHART...    total a trip, and print a triangle of its stops
    mileage plan ITINERARY CHART...    put the stops in the best order, and print that tour

## Copying a chart
Put each chart in its own text file. Give its units, and then a row for each town, as either triangle:

    units: miles                       units: km
    Aberdeen                           Glasgow    86   155
    127  Edinburgh                         Edinburgh     -
    147    -  Glasgow                             Carlisle

Write `-` for a missing entry, or any word made only of `-`, `–` and `—`, such as `--`. The columns
needn't line up, and `#` begins a comment. Put quotes around a name that has a number or a `#` in
it, such as `"29 Palms"`. An itinerary has one town on each line.

If you aren't sure of a figure, put a `?` straight after it, as in `120?`. A figure with `!`, `?` or
`!?` after it, in any chart, puts its entry in doubt with a `?`. So you can save a printed triangle
and use it as a chart, and it keeps its doubts.

## Finding copying errors
`check` lists the entries to look up again in the atlas:

    $ mileage check scotland.txt borders.txt
    ! Edinburgh to Glasgow: the charts differ by more than 5%
        47 mi in scotland.txt line 5, which is used
        86 km (53.4 mi) in borders.txt line 3

    ? Inverness to Perth: more than 20% longer than the 168 mi through Fort William
        312 mi in scotland.txt line 7
        Inverness to Fort William is 65 mi in scotland.txt line 8
        Fort William to Perth is 103 mi in scotland.txt line 8

    Checked 19 distances among 8 towns: 2 to look up again.

An entry is compared with the best way through a third town. Every chart's figure for the entry is
compared, but the way is measured only by the figures that are in use. So a chart with 58, 58 and
140 is flagged by itself, but not after one that gives 60 and 60.

If no town has known entries to both its ends, an entry's figure in use is compared with the
shortest chain instead. **An entry that has a third town is never compared with longer chains.** So
900 passes if the only third town is 450 from each end, even beside a chain of 30.

A figure that has lost a digit makes good entries look too long. So an entry "may be too short" if
it's part of the best way through a third town for two or more entries that are too long.

Names that differ only in accents, spaces or punctuation are different towns, and every command
warns of them. `merge`, `tour` and `plan` do so in their last lines, for every such name in the
charts, even if it isn't a stop. There the warning changes no distance, mark or exit code:

    # ? "Zürich" and "Zurich" are taken as different towns
    #     If they're the same, spell them alike, so that the charts are joined there

## Planning the order
`plan` takes the same files and options as `tour`. Put a `*` and a space before a stop that's
booked, on any of its lines. `tour` ignores it, and a `*` in quotes is part of a name.

    $ cat ideas.txt
    Edinburgh
    Inverness
    Glasgow
    Fort William
    * Aberdeen  # booked
    Perth
    Edinburgh

    $ mileage plan ideas.txt scotland.txt --longest 105mi
    Reordered. Total as listed: ~733 mi

    Edinburgh to Glasgow        47 mi
    Glasgow to Fort William    108 mi  over 105 mi
    Fort William to Inverness   65 mi
    Inverness to Aberdeen      104 mi
    Aberdeen to Perth           87 mi
    Perth to Edinburgh          44 mi
    Total                      455 mi

The triangle and its notes follow, just as `tour` prints them for that order.

These stops are fixed: the first, the last, each booked one, and every stop at a town where you stop
more than once. A town on two lines in a row is one stop. The others may be reordered, but never
past a fixed stop, so you reach each booking on the same day.

**At most 16 stops can lie between one fixed stop and the next.** If there are more, split them with
a `*`. The whole trip has no limit.

Each leg has the exact distance that `tour` gives it, even if that's an estimate or in doubt. Of the
allowed orders, the best has:
1. the fewest legs with no distance;
2. then the least distance beyond `--longest`, added up over its legs;
3. then the shortest sum of the legs that have a distance;
4. then, at the first place where two orders differ, the stop that you listed earlier.

## Options and exit codes
| Option | Default | What it chooses |
|-|-|-|
| `--tolerance 3mi` | 5% | How far two charts may differ, as a percentage or in `mi` or `km` |
| `--margin 50%` | 20% | How much longer an entry may be than going through other towns, likewise |
| `--longest 150mi` | none | The most to drive in a day, in `mi` or `km`. A longer leg of a tour or a plan says `over 150 mi` |
| `--units km` | the first chart's | Whether to print `miles` or `km` |
| `--shape upper` | `lower` | Which triangle to print |
| `--brief` | off | Whether to leave off the notes under the triangle. It takes no value |

With `--brief`, the printout of `merge`, `tour` or `plan` ends at the triangle's last row, with two
exceptions: **charts that disagree are still cited, and two spellings are still warned of.** To be
rid of those notes, mend the charts, or allow the difference with `--tolerance`. All else stays the
same, including the marks and the exit code. `check` accepts `--brief` and ignores it.

It exits with 1 if `check` finds something, or if a tour or a plan has a leg that has no distance or
is over `--longest`. It exits with 2 if an option or a file can't be read or a plan has too many
stops in a row, and with 3 if the output can't be written. If a pipe's reader stops early, as `head`
does, it exits quietly with 141.

## The limits of reading a chart
Most slips are caught, and the message names the file and the line:
- A row with a figure too many or too few is refused, unless it can't be told from a good row. An
  extra `--` is refused too.
- A chart has one line of units. Any later line that begins with `units:`, in capitals or not, is
  refused, unless that's in quotes.
- In a chart or an itinerary, a comment that follows a word can't have a digit straight after its
  `#`. So `Camp #1` is refused: write `"Camp #1"` for a name, or `Camp # 1` for a comment.

These are read without a warning, though they may not be what you meant:
- `7 100 Mile House` with a figure left out, `Ayr10 20 30` and `5 miles Bath` are read as rows for
  the towns "Mile House", "Ayr10" and "miles Bath".
- An extra `n/a` joins the name, as in "n/a Cork".
- A mark has to touch its figure, so `120 ! Bath` is read as a plain 120 and a town "! Bath".
- Only a digit is caught after a `#`, so `Camp #A` is read as "Camp".
- An estimate such as `~47` isn't a figure. It's read as a gap, even if you typed it.

## What's proved, and what's tested
The program is written in Stet, whose compiler can prove that a statement about the code holds for
every input. What's only tested has been tried on examples, and could still be wrong for others.
`stet prove --thorough` checks the proofs, and `stet test --thorough --scripts` runs the tests.

The program splits your files into words, works out its answers, and then lays them out on the page.
The proofs cover only the middle step. They hold for any charts, with or without `--brief`.

It isn't proved that the program never stops with an internal error, which Stet calls a panic. Some
positions in lists and some sums are checked as it runs, and so is the rule that an entry is above 0
and joins two different towns.

### Reading and merging charts
These are proved:
- A chart is accepted only if its rows make a whole lower or upper triangle.
- Each figure is entered for the row and the column where it stands, with any mark, and none is lost
  or made up. An estimate such as `~47` doesn't count as a figure.
- Outside quotes, a word with a digit never joins a longer name.
- Merging keeps every figure of every chart, with its mark and its source, under its own two towns
  and in the order of the charts. The first is used exactly, and never an average.

These are only tested:
- A file is split correctly into lines, comments and words, and its units and figures are read
  correctly. Figures, gaps and names are told apart, and a digit in a name is spotted.
- Every good chart is accepted, while `Camp #1`, an extra `--` and a second line of units are refused.
- An itinerary's stops and bookings are read correctly.
- The options are read correctly, and they and the charts are handed on, in order, to the proved
  steps.

### Distances and tours
These are proved:
- A distance is the same in both directions, and a mile is exactly 1.609344 km.
- A known entry is never replaced. A missing one gets a shortest chain of known entries, and stays
  unknown only if there's no chain. An estimate's number is written with a `~`.
- A tour has a leg from each stop to the next, with the right distance for those two.
- The total is "unknown" if a leg has no distance. Otherwise it's the exact sum of the legs, and it
  has a `~` if a leg is estimated, and only then.
- A leg gets the remark `over` and the limit if its exact length is above `--longest`, and only then.
- Rounding gives the nearest tenth.

These are only tested:
- A length is printed with the right digits.
- The right towns are shown, and each leg, cell and mark is put beside the right names.
- An estimate names the towns that it goes through, and the Total row has the right remark.
- A printed triangle can be read back as a chart.

### Doubts and warnings
These are proved:
- An entry is in doubt with a `!` if two of its figures differ beyond the tolerance, and only then.
- An entry is in doubt with a `?` if it's too long, may be too short or is marked in any chart, and
  only then. It's too long if it's more than the margin longer than the way that it's compared with.
  "Finding copying errors" says which way that is, and when an entry may be too short.
- A leg, a total or a triangle's cell has a `!` or a `?` if an entry that it's made from is in doubt
  in that way, and only then.
- Towns whose names look alike are grouped, with none that doesn't look like them. `merge`, `tour`
  and `plan` end with the note for each group in the charts.

These are only tested:
- **The notes on entries in doubt are printed, and cite the right figures and lines.** So it's
  proved that a disagreement is found, but only tested that you're shown both charts. The order of
  the notes and the towns that they name are only tested too.
- The right names are taken to look alike. Which are the same town is left to Unicode's rules for
  case.
- A note on spellings is worded correctly, and `check` gives the same ones as the other commands.
- `--brief` changes nothing but the notes, and keeps those on charts that disagree. A brief triangle
  reads back as the same chart as the full one.
- Each command ends with the right exit code.

### Plans
These are proved:
- A plan has each of the itinerary's stops once, and no others. A fixed stop never moves, and no
  stop moves past one.
- No allowed order is better, by the four rules in "Planning the order".
- An itinerary that could be read is refused if more than 16 stops in a row aren't fixed, and only
  then.
- A plan ends with all that `tour` prints for that order, with the same charts and options.

A plan's first line, with its total as listed, is only tested.

### How the tests work
Besides worked examples, the tests have a model, which is a second, slow and plain version of the
program. All that `check`, `merge` and `tour` print, but for its spacing and the order of its notes,
is compared with the model on generated charts and options. Where two ways are equally short, the
model accepts either. For `plan`, the model tries every allowed order.

A cell too many or too few, and a lost space beside a cell, are tried at every place in charts of up
to five towns.

The built program is also run on large inputs. `check`, `merge` and `tour` are run on 1,050 towns,
and again with each of them spelled two ways. `plan` is run with those two spellings and 16 stops
between bookings, and on a trip of 100,000 stops. `check` is run on a ring of 1,050 towns. Another
test limits the memory that a triangle of 400 towns takes.
