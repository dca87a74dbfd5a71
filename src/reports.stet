// Words what each command prints.
import unicode
import ./atlas { Atlas, Pair }
import ./charts { Shape }
import ./distances { Distances }
import ./lengths { Unit }
import ./lookalikes
import ./notes { Notes }
import ./roads { Town }
import ./tours { Leg }
import ./triangle { Cell }

pub data Style { unit: Unit, shape: Shape }

pub data Report { text: Text, needs_attention: Bool = false }

// Every likely copying error, and then a count.
pub fn check(atlas: Atlas, notes: Notes) -> Report {
  var text = ""
  for _, pair_notes in notes.by_pair {
    for note in pair_notes { text.add("{note.lines().join("\n")}\n\n") }
  }

  alike = lookalikes.groups(atlas.names)
  for group in alike {
    text.add("? {group.map(name => "\"{name}\"").join(" and ")} are taken as different towns\n")
    text.add("    If they're the same, spell them alike, so that the charts are joined there\n\n")
  }

  doubtful = notes.by_pair.size + alike.size
  verdict = if doubtful == 0 { "none is in doubt" } else { "{doubtful} to look up again" }
  text.add("Checked {atlas.readings.size.with_noun("distance", "distances")} among ")
  text.add("{atlas.names.size.with_noun("town", "towns")}: {verdict}.\n")
  Report { text, needs_attention: doubtful > 0 }
}

// A triangle of every town.
pub fn merged(atlas: Atlas, notes: Notes, style: Style) -> Report {
  towns = List.filled_by(atlas.names.size, town => town)
  Report { text: chart_of(atlas, notes, towns, Distances.among(atlas.roads, towns), style) }
}

// The legs, their total, and a triangle of just the stops, in the order of their first visits.
pub fn tour(atlas: Atlas, notes: Notes, stops: [Town], style: Style) -> Report {
  proved require tours.is_tour(stops)

  towns = Set.of(stops).keys()
  distances = Distances.among(atlas.roads, towns)
  legs = tours.legs(stops, distances)

  var rows = List<List<Text>>(), all_doubts = List<Pair>()
  for leg in legs {
    doubts = notes.doubts_behind(Pair.of(leg.from, leg.to), leg.distance)
    all_doubts.extend(doubts)
    rows.push([
      "{atlas.names[leg.from]} to {atlas.names[leg.to]}",
      if leg.distance is :unknown {
        "-"
      } else {
        "{leg.distance.text(style.unit)} {style.unit.symbol}"
      },
      remark(notes.marks(doubts), explanation(atlas, leg)),
    ])
  }

  total = tours.total(legs)
  rows.push(total_row(total, notes.marks(all_doubts), style.unit))
  var text = unicode.format_table(rows, [:left, :right])
  text.add("\n{chart_of(atlas, notes, towns, distances, style)}")
  Report { text, needs_attention: total.unknown_legs > 0 }
}

fn explanation(atlas: Atlas, leg: Leg) -> Text {
  match leg.distance {
    :charted(_) => ""
    :estimate(chain) => {
      towns = if chain.towns[0] == leg.from { chain.towns } else { chain.towns.reversed() }
      "estimate, through {towns[1..towns.size - 1].map(town => atlas.names[town]).join(", ")}"
    }
    :unknown => "no chain of known entries"
  }
}

// A sum that leaves out a leg is never shown as the total.
fn total_row(total: tours.Total, marks: Str, unit: Unit) -> List<Text> {
  is_estimate = total.estimated_legs > 0
  sum = "{if is_estimate { "~" } else { "" }}{unit.show(total.length)}"
  if total.unknown_legs > 0 {
    missing = total.unknown_legs.with_noun("leg has", "legs have")
    return ["Total", "unknown", remark(marks, "{missing} no distance, and the rest come to {sum}")]
  }

  estimated = total.estimated_legs.with_noun("leg is", "legs are")
  ["Total", sum, remark(marks, if is_estimate { "{estimated} estimated" } else { "" })]
}

fn remark(marks: Str, words: Str) -> Text { "{marks} {words}".trim() }

// What follows the triangle is in comments, so that the whole of it can be read as a chart.
fn chart_of(atlas: Atlas, notes: Notes, towns: [Town], distances: Distances, style: Style) -> Text {
  proved require distances.cover(towns) and towns.all_distinct(town => town)

  names = towns.map(town => atlas.names[town])
  var has_estimate = false, has_gap = false, cited = Set<Pair>()
  var text = triangle.draw(names, style.unit, style.shape, (row, column) => {
    distance = distances.between(towns[row], towns[column])
    match distance {
      :charted(_) => {}
      :estimate(_) => has_estimate = true
      :unknown => has_gap = true
    }

    doubts = notes.doubts_behind(Pair.of(towns[row], towns[column]), distance)
    cited.extend(doubts)
    Cell { number: distance.text(style.unit), marks: notes.marks(doubts) }
  })

  if has_estimate {
    text.add("# ~ is an estimate, by the shortest chain of known entries.\n")
  }

  if has_gap {
    text.add("# - means that no chain of known entries joins the two towns.\n")
  }

  if not cited.is_empty() {
    text.add("# A marked distance rests on an entry that's in doubt:\n")
  }

  for pair, pair_notes in notes.by_pair {
    if not cited.has(pair) { continue }
    for line in pair_notes.flat_map(note => note.lines()) { text.add("# {line}\n") }
  }

  text
}
