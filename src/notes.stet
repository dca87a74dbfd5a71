// Words each finding, and cites the lines of the charts that it's about.
import ./allowances { Allowance }
import ./atlas { Atlas, Pair, Reading }
import ./findings { Findings, Suspect }
import ./lengths { Unit }

pub table Doubt | mark: Str {
  disputed      | "!"
  suspect       | "?"
}

pub data Note { doubt: Doubt, heading: Text, details: List<Text> }

pub fn Note.lines(self) -> List<Text> {
  ["{@doubt.mark} {@heading}"] + @details.map(detail => "    {detail}")
}

// Only the entries that are in doubt are in `by_pair`.
pub data Notes { by_pair: Map<Pair, List<Note>> }

pub fn Notes.of(atlas: Atlas, findings: Findings, unit: Unit) -> Notes {
  var by_pair = Map<Pair, List<Note>>()
  for pair in findings.disputes {
    by_pair.get_or_insert(pair, []).push(dispute_note(atlas, pair, findings.limits.tolerance, unit))
  }

  for pair, suspect in findings.suspects {
    note = too_long_note(atlas, pair, suspect, findings.limits.margin, unit)
    by_pair.get_or_insert(pair, []).push(note)
  }

  Notes { by_pair }
}

fn dispute_note(atlas: Atlas, pair: Pair, tolerance: Allowance, unit: Unit) -> Note {
  var details = atlas.readings[pair].map(reading => citation(reading, unit))
  details[0].add(", which is used")
  heading = "{pair_name(atlas, pair)}: the charts differ by more than {tolerance}"
  Note { doubt: :disputed, heading, details }
}

fn too_long_note(
  atlas: Atlas,
  pair: Pair,
  suspect: Suspect,
  margin: Allowance,
  unit: Unit,
) -> Note {
  via = suspect.shortcut.via
  heading = "{pair_name(atlas, pair)}: more than {margin} longer than the "
    + "{unit.show(suspect.shortcut.length)} through {atlas.names[via]}"
  var details = suspect.readings.map(reading => citation(reading, unit))
  for (from, to) in [(pair.first, via), (via, pair.second)] {
    used = atlas.readings[Pair.of(from, to)][0]
    details.push("{atlas.names[from]} to {atlas.names[to]} is {citation(used, unit)}")
  }

  Note { doubt: :suspect, heading, details }
}

fn pair_name(atlas: Atlas, pair: Pair) -> Text {
  "{atlas.names[pair.first]} to {atlas.names[pair.second]}"
}

// The figure is given as it was copied, so that it can be found in the atlas.
fn citation(reading: Reading, unit: Unit) -> Text {
  figure = reading.figure
  converted = if figure.unit == unit { "" } else { " ({unit.show(figure.length())})" }
  "{figure}{converted} in {reading.chart} line {reading.line}"
}
