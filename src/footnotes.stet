// Decides what's printed under a triangle. It's all in comments, so that the whole printout can be
// read as a chart.
import ./atlas { Atlas }
import ./findings { Findings }
import ./grids { Grid }
import ./lengths { Unit }
import ./notes { Note, Topic, entry_notes, spelling_notes }

pub fn of(atlas: Atlas, findings: Findings, grid: Grid, unit: Unit, is_brief: Bool) -> Text {
  claim result.ends_with(as_comments(spelling_notes(atlas)))

  var text = printed(legend(grid), is_brief)
  for entry in findings.in_doubt {
    if grid.cited.has(entry) {
      text.add(printed(entry_notes(atlas, findings, entry, unit), is_brief))
    }
  }

  // These cover the whole atlas, since a town that's split in two can lengthen any chain.
  text.add(printed(spelling_notes(atlas), is_brief))
  text
}

fn legend(grid: Grid) -> List<Note> {
  var lines = List<Text>()
  if grid.has_estimate {
    lines.push("~ is an estimate, by the shortest chain of known entries.")
  }

  if grid.has_gap {
    lines.push("- means that no chain of known entries joins the two towns.")
  }

  if not grid.cited.is_empty() {
    lines.push("A marked distance rests on an entry that's in doubt:")
  }

  lines.map(heading => Note { topic: :legend, heading, details: [] })
}

table is_kept_in_brief(topic: Topic) -> Bool {
  :legend           => false
  :entry(:suspect)  => false  // A ? flags an entry by itself.
  :entry(:disputed) => true   // A ! doesn't give the other chart's figure.
  :spelling         => true   // No mark warns of it.
}

// Every footnote goes through here, so this is all that --brief does.
fn printed(take all: List<Note>, is_brief: Bool) -> Text {
  if is_brief { all.retain(note => is_kept_in_brief(note.topic)) }
  as_comments(all)
}

pub fn as_comments(all: [Note]) -> Text {
  all.flat_map(note => note.lines()).map(line => "# {line}\n").join("")
}
