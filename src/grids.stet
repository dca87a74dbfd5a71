// Works out the cells of a triangle, and what its footnotes will have to explain.
import ./atlas { Pair }
import ./charts { Shape }
import ./distances { Distance, Distances, is_right }
import ./findings { Findings }
import ./lengths { Unit }
import ./marks
import ./roads { Roads, Town }
import ./triangle { Cell }

pub data Grid {
  rows: List<List<Cell>> = [],
  has_estimate: Bool = false,
  has_gap: Bool = false,
  cited: Set<Pair> = Set(),  // the entries that the cells' marks come from
}

pub fn Grid.of(
  roads: Roads,
  findings: Findings,
  towns: [Town],
  distances: Distances,
  unit: Unit,
  shape: Shape,
) -> Grid {
  proved require distances.are_for(roads) and distances.cover(roads, towns)
  proved require towns.all_distinct(town => town)
  claim before cell_of(_, pair, distance, _, _) { is_right(roads, pair, distance) }

  var grid = Grid {}
  for at, town in towns {
    (first, end) = triangle.columns(shape, at, towns.size)
    var row = List<Cell>()
    row.reserve(end - first)
    for other in towns[first..end] {
      distance = distances.between(roads, town, other)
      match distance {
        :charted(_) => {}
        :estimate(_) => grid.has_estimate = true
        :unknown => grid.has_gap = true
      }

      row.push(cell_of(findings, Pair.of(town, other), distance, unit, edit grid.cited))
    }

    grid.rows.push(row)
  }

  grid
}

// Adds the entries that the cell's marks come from to `cited`.
fn cell_of(
  findings: Findings,
  pair: Pair,
  distance: Distance,
  unit: Unit,
  edit cited: Set<Pair>,
) -> Cell {
  claim result.number == distance.text(unit)
    and marks.are_for_distance(findings, pair, distance, result.marks)
  claim every entry: Pair {
    cited.has(entry)
      == ((old cited).has(entry)
        or (marks.rests_on(pair, distance, entry) and findings.in_doubt.has(entry)))
  }

  doubts = marks.doubts_behind(findings, pair, distance)
  cited.extend(doubts)
  Cell { number: distance.text(unit), marks: marks.of_entries(findings, doubts) }
}
