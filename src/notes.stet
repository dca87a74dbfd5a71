// Words each finding, and cites the lines of the charts that it's about.
import ./allowances { Allowance }
import ./atlas { Atlas, Pair, Reading }
import ./distances { Distance }
import ./findings { Findings, Suspect }
import ./lengths { Unit }

pub table Doubt | mark: Str {
  disputed      | "!"
  suspect       | "?"
}

pub data Note { doubt: Doubt, heading: Text, details: List<Text> }

pub fn Note.lines(self) -> List<Text> {
  ["{@doubt.mark} {@heading}"] + @details.map(detail => "    {detail}")
}

// Only the entries that are in doubt are in `by_pair`.
pub data Notes { by_pair: Map<Pair, List<Note>> }

pub fn Notes.of(atlas: Atlas, findings: Findings, unit: Unit) -> Notes {
  var by_pair = Map<Pair, List<Note>>()
  for pair in findings.disputes {
    by_pair.get_or_insert(pair, []).push(dispute_note(atlas, pair, findings.limits.tolerance, unit))
  }

  // These come before the long entries, since mending one of them clears several of those.
  for pair, count in findings.shared_steps {
    by_pair.get_or_insert(pair, []).push(too_short_note(atlas, pair, count, unit))
  }

  for pair, suspect in findings.suspects {
    note = too_long_note(atlas, pair, suspect, findings.limits.margin, unit)
    by_pair.get_or_insert(pair, []).push(note)
  }

  Notes { by_pair }
}

// Returns the entries in doubt that this distance rests on: its own, or those along its chain.
pub fn Notes.doubts_behind(self, pair: Pair, distance: Distance) -> List<Pair> {
  entries: List<Pair> = match distance {
    :charted(_) => [pair]
    :estimate(chain) =>
      List.filled_by(chain.towns.size - 1, at => Pair.of(chain.towns[at], chain.towns[at + 1]))
    :unknown => []
  }

  entries.filter(entry => @by_pair.has(entry))
}

// Returns one mark for each kind of doubt about these entries.
pub fn Notes.marks(self, entries: [Pair]) -> Text {
  Doubt.all
    .filter(doubt => entries.any(entry => @by_pair[entry].any(note => note.doubt == doubt)))
    .map(doubt => doubt.mark)
    .join("")
}

fn dispute_note(atlas: Atlas, pair: Pair, tolerance: Allowance, unit: Unit) -> Note {
  var details = atlas.readings[pair].map(reading => citation(reading, unit))
  details[0].add(", which is used")
  heading = "{pair_name(atlas, pair)}: the charts differ by more than {tolerance}"
  Note { doubt: :disputed, heading, details }
}

fn too_long_note(
  atlas: Atlas,
  pair: Pair,
  suspect: Suspect,
  margin: Allowance,
  unit: Unit,
) -> Note {
  via = suspect.shortcut.via
  heading = "{pair_name(atlas, pair)}: more than {margin} longer than the "
    + "{unit.show(suspect.shortcut.length)} through {atlas.names[via]}"
  var details = suspect.readings.map(reading => citation(reading, unit))
  for (from, to) in [(pair.first, via), (via, pair.second)] {
    used = atlas.readings[Pair.of(from, to)][0]
    details.push("{atlas.names[from]} to {atlas.names[to]} is {citation(used, unit)}")
  }

  Note { doubt: :suspect, heading, details }
}

fn too_short_note(atlas: Atlas, pair: Pair, count: Int, unit: Unit) -> Note {
  heading = "{pair_name(atlas, pair)}: may be too short, as it makes {count} others look too long"
  Note { doubt: :suspect, heading, details: [citation(atlas.readings[pair][0], unit)] }
}

fn pair_name(atlas: Atlas, pair: Pair) -> Text {
  "{atlas.names[pair.first]} to {atlas.names[pair.second]}"
}

// The figure is given as it was copied, so that it can be found in the atlas.
fn citation(reading: Reading, unit: Unit) -> Text {
  figure = reading.figure
  converted = if figure.unit == unit { "" } else { " ({unit.show(figure.length())})" }
  "{figure}{converted} in {reading.chart} line {reading.line}"
}
