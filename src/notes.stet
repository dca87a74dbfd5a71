// Words each finding, and cites the lines of the charts that it's about.
import ./allowances { Allowance }
import ./atlas { Atlas, Pair, Reading }
import ./findings { Doubt, Findings }
import ./lengths { Unit }
import ./long_entries { LongEntry }
import ./lookalikes
import ./phrases { from_to, through }

// What a note is about. Only a doubt about an entry ever marks a distance.
pub type Topic =
  | entry(Doubt)
  | spelling  // names that may be one town
  | legend    // what a sign in a triangle means

pub data Note { topic: Topic, heading: Text, details: List<Text> }

pub fn Note.lines(self) -> List<Text> {
  first = match @topic {
    :entry(doubt) => "{doubt.mark} {@heading}"
    :spelling => "? {@heading}"
    :legend => @heading
  }

  [first] + @details.map(detail => "    {detail}")
}

// The notes on one entry, in the order that they're printed.
pub fn entry_notes(atlas: Atlas, findings: Findings, pair: Pair, unit: Unit) -> List<Note> {
  // It has a note of each kind just when something of that kind was found about it.
  claim every doubt: Doubt {
    (any note in result { note.topic == :entry(doubt) }) == findings.casts(doubt, pair)
  }

  var notes = List<Note>()
  if findings.disputes.has(pair) {
    notes.push(dispute_note(atlas, pair, findings.limits.tolerance, unit))
  }

  if findings.maybe_too_short.get(pair) is some(count) {
    notes.push(too_short_note(atlas, pair, count, unit))
  }

  if findings.too_long.get(pair) is some(long) {
    notes.push(too_long_note(atlas, pair, long, findings.limits.margin, unit))
  }

  // A mark doesn't say what's wrong, so it only gets a note if no other ? does.
  is_explained = notes.any(note => note.topic == :entry(:suspect))
  if not is_explained and findings.marked.has(pair) { notes.push(marked_note(atlas, pair, unit)) }

  notes
}

fn dispute_note(atlas: Atlas, pair: Pair, tolerance: Allowance, unit: Unit) -> Note {
  claim result.topic == :entry(:disputed)

  var details = atlas.readings[pair].map(reading => citation(reading, unit))
  details[0].add(", which is used")
  heading = "{pair_name(atlas, pair)}: the charts differ by more than {tolerance}"
  Note { topic: :entry(:disputed), heading, details }
}

fn too_long_note(atlas: Atlas, pair: Pair, long: LongEntry, margin: Allowance, unit: Unit) -> Note {
  claim result.topic == :entry(:suspect)

  towns = long.way.towns
  heading = "{pair_name(atlas, pair)}: more than {margin} longer than the "
    + "{unit.show(long.way.length)} {through(atlas, towns)}"
  var details = long.readings.map(reading => citation(reading, unit))
  for at in 1..towns.size {
    (from, to) = (towns[at - 1], towns[at])
    used = atlas.readings[Pair.of(from, to)][0]
    details.push("{from_to(atlas, from, to)} is {citation(used, unit)}")
  }

  Note { topic: :entry(:suspect), heading, details }
}

fn too_short_note(atlas: Atlas, pair: Pair, count: Int, unit: Unit) -> Note {
  claim result.topic == :entry(:suspect)

  heading = "{pair_name(atlas, pair)}: may be too short, as it makes {count} others look too long"
  Note { topic: :entry(:suspect), heading, details: [citation(atlas.readings[pair][0], unit)] }
}

fn marked_note(atlas: Atlas, pair: Pair, unit: Unit) -> Note {
  claim result.topic == :entry(:suspect)

  heading = "{pair_name(atlas, pair)}: marked as in doubt in the chart"
  marked = atlas.readings[pair].filter(reading => reading.is_marked)
  Note { topic: :entry(:suspect), heading, details: marked.map(reading => citation(reading, unit)) }
}

// A note for each group of names that may be one town.
pub fn spelling_notes(atlas: Atlas) -> List<Note> {
  claim result.size == lookalikes.groups(atlas.names).size
  claim every at, group in lookalikes.groups(atlas.names) { result[at] == spelling_note(group) }

  lookalikes.groups(atlas.names).map(group => spelling_note(group))
}

fn spelling_note(group: [Text]) -> Note {
  heading = "{group.map(name => "\"{name}\"").join(" and ")} are taken as different towns"
  advice = "If they're the same, spell them alike, so that the charts are joined there"
  Note { topic: :spelling, heading, details: [advice] }
}

fn pair_name(atlas: Atlas, pair: Pair) -> Text { from_to(atlas, pair.first, pair.second) }

// The figure is given as it was copied, so that it can be found in the atlas.
fn citation(reading: Reading, unit: Unit) -> Text {
  figure = reading.figure
  converted = if figure.unit == unit { "" } else { " ({unit.show(figure.length())})" }
  "{figure}{converted} in {reading.chart} line {reading.line}"
}
