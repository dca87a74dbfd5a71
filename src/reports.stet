// Words what each command prints.
import ./atlas { Atlas, Pair }
import ./charts { Shape }
import ./distances { Distances }
import ./lengths { Unit }
import ./notes { Notes }
import ./roads { Town }
import ./triangle { Cell }

pub data Style { unit: Unit, shape: Shape }

pub data Report { text: Text, needs_attention: Bool = false }

// Every likely copying error, and then a count.
pub fn check(atlas: Atlas, notes: Notes) -> Report {
  var text = ""
  for _, pair_notes in notes.by_pair {
    for note in pair_notes { text.add("{note.lines().join("\n")}\n\n") }
  }

  doubtful = notes.by_pair.size
  verdict = if doubtful == 0 { "none is in doubt" } else { "{doubtful} to look up again" }
  text.add("Checked {atlas.readings.size.with_noun("distance", "distances")} among ")
  text.add("{atlas.names.size.with_noun("town", "towns")}: {verdict}.\n")
  Report { text, needs_attention: doubtful > 0 }
}

// A triangle of every town.
pub fn merged(atlas: Atlas, notes: Notes, style: Style) -> Report {
  towns = List.filled_by(atlas.names.size, town => town)
  Report { text: chart_of(atlas, notes, towns, Distances.among(atlas.roads, towns), style) }
}

// What follows the triangle is in comments, so that the whole of it can be read as a chart.
fn chart_of(atlas: Atlas, notes: Notes, towns: [Town], distances: Distances, style: Style) -> Text {
  names = towns.map(town => atlas.names[town])
  var has_estimate = false, has_gap = false, cited = Set<Pair>()
  var text = triangle.draw(names, style.unit, style.shape, (row, column) => {
    distance = distances.between(towns[row], towns[column])
    match distance {
      :charted(_) => {}
      :estimate(_) => has_estimate = true
      :unknown => has_gap = true
    }

    doubts = notes.doubts_behind(Pair.of(towns[row], towns[column]), distance)
    cited.extend(doubts)
    Cell { number: distance.text(style.unit), marks: notes.marks(doubts) }
  })

  if has_estimate {
    text.add("# ~ is an estimate, by the shortest chain of known entries.\n")
  }

  if has_gap {
    text.add("# - means that no chain of known entries joins the two towns.\n")
  }

  if not cited.is_empty() {
    text.add("# A marked distance rests on an entry that's in doubt:\n")
  }

  for pair, pair_notes in notes.by_pair {
    if not cited.has(pair) { continue }
    for line in pair_notes.flat_map(note => note.lines()) { text.add("# {line}\n") }
  }

  text
}
