# mileage

Reads the triangular distance charts of road atlases and merges them, in miles or kilometers. It
catches likely copying errors, totals a tour, and prints a fresh triangle of just your stops.

Build it with `stet build`, which writes tmp/main, and copy that onto your PATH as `mileage`.

    mileage check CHART...             list likely copying errors
    mileage merge CHART...             print one triangle of all the towns
    mileage tour ITINERARY CHART...    total a trip, and print a triangle of its stops

## Copying a chart
Put each chart in its own text file. Give its units, and then a row for each town, as either triangle:

    units: miles                       units: km
    Aberdeen                           Glasgow    86   155
    127  Edinburgh                         Edinburgh     -
    147    -  Glasgow                             Carlisle

Write `-` for a missing entry. The columns needn't line up, and `#` begins a comment. Put quotes
around a name that has a number in it, such as `"29 Palms"`. An itinerary has one town on each line.

## Trying it
In the folder examples/:

    $ mileage check scotland.txt borders.txt
    ! Edinburgh to Glasgow: the charts differ by more than 5%
        47 mi in scotland.txt line 5, which is used
        86 km (53.4 mi) in borders.txt line 3

    ? Inverness to Perth: more than 20% longer than the 168 mi through Fort William
        312 mi in scotland.txt line 7
        Inverness to Fort William is 65 mi in scotland.txt line 8
        Fort William to Perth is 103 mi in scotland.txt line 8

    Checked 19 distances among 8 towns: 2 to look up again.

    $ mileage tour trip.txt scotland.txt borders.txt
    Newcastle to Edinburgh     119.9 mi
    Edinburgh to Aberdeen        127 mi
    Aberdeen to Fort William    ~169 mi  estimate, through Inverness
    Fort William to Glasgow      108 mi
    Glasgow to Edinburgh          47 mi  !
    Total                     ~570.9 mi  ! 1 leg is estimated

    units: miles
    Newcastle
     119.9   Edinburgh
    ~246.9      127   Aberdeen
    ~251.9      132     ~169   Fort William
     152.9       47!     147      108   Glasgow
    # ~ is an estimate, by the shortest chain of known entries.
    # A marked distance rests on an entry that's in doubt:
    # ! Edinburgh to Glasgow: the charts differ by more than 5%
    #     47 mi in scotland.txt line 5, which is used
    #     86 km (53.4 mi) in borders.txt line 3

| Mark | Meaning |
|-|-|
| `~` | An estimate, by the shortest chain of known entries |
| `!` | Charts disagree. **The one that you named first is used,** and all are cited |
| `?` | An entry is much longer than going through a third town, or so short that it makes several others look too long |
| `-` | No chain of known entries joins the two towns |

An estimate or a total has the marks of the entries that it's made from.

| Option | Default | What it chooses |
|-|-|-|
| `--tolerance 3mi` | 5% | How far two charts may differ, as a percentage or in `mi` or `km` |
| `--margin 50%` | 20% | How much longer an entry may be than going through a third town, likewise |
| `--units km` | the first chart's | Whether to print `miles` or `km` |
| `--shape upper` | `lower` | Which triangle to print |

It exits with 1 if `check` finds something or a tour has a leg with no distance, with 2 if an option
or a file can't be read, and with 3 if the output can't be written.

## What's proved, and what's tested
These are proved, for any charts once they've been read:
- A distance is the same in both directions.
- Of the figures that were recorded for two towns, the first is used exactly, and never an average.
  A mile is exactly 1.609344 km, and a length is rounded to the nearest tenth for printing.
- A known entry is never replaced. A missing one gets a real chain of known entries, than which none
  is shorter, and stays unknown only if there's no chain. An estimate's number is written with a `~`.
- Two towns are found to be in dispute just when two of their figures differ beyond the tolerance.
- A figure is found to be too long just when some third town beats it by more than the margin.
- A tour has a leg from each stop to the next. Its sum is exact, and so are its counts of estimated
  and unknown legs.

The rest is only tested: reading charts and itineraries, refusing a row with a figure too few or too
many, matching towns across charts, the hints about short entries and spellings, and putting the
right numbers, marks and citations in the output. `check` and `tour` are compared with a plain
model on generated charts, and all three commands are run on 1,050 towns.
