// Words each finding, and cites the lines of the charts that it's about.
import ./allowances { Allowance }
import ./atlas { Atlas, Pair, Reading }
import ./distances { Distance }
import ./findings { Findings }
import ./lengths { Unit }
import ./long_entries { LongEntry }
import ./lookalikes

pub table Doubt | mark: Str {
  disputed      | "!"
  suspect       | "?"
}

pub data Note { doubt: Doubt, heading: Text, details: List<Text> }

pub fn Note.lines(self) -> List<Text> {
  ["{@doubt.mark} {@heading}"] + @details.map(detail => "    {detail}")
}

// Only the entries that are in doubt are in `by_pair`.
pub data Notes { by_pair: Map<Pair, List<Note>> }

pub spec fn Notes.has(self, entry: Pair, doubt: Doubt) -> Bool {
  @by_pair.get(entry) is some(all) and any note in all { note.doubt == doubt }
}

spec fn Notes.records(self, entry: Pair, is_disputed: Bool, is_suspect: Bool) -> Bool {
  @has(entry, :disputed) == is_disputed
    and @has(entry, :suspect) == is_suspect
    and @by_pair.has(entry) == (is_disputed or is_suspect)
}

// An entry has a note of each kind just when something of that kind was found about it.
pub spec fn Notes.are_for(self, findings: Findings) -> Bool {
  every entry: Pair {
    is_suspect = findings.too_long.has(entry)
      or findings.maybe_too_short.has(entry)
      or findings.marked.has(entry)
    @records(entry, findings.disputes.has(entry), is_suspect)
  }
}

pub fn Notes.of(atlas: Atlas, findings: Findings, unit: Unit) -> Notes {
  proved require every pair, _ in findings.too_long { atlas.readings.has(pair) }
  claim result.are_for(findings)

  var notes = Notes { by_pair: Map() }
  for pair in findings.disputes {
    invariant every entry: Pair {
      notes.records(entry, findings.disputes.has(entry) and not _rest.has(entry), false)
    }

    notes.add(pair, dispute_note(atlas, pair, findings.limits.tolerance, unit))
  }

  // These come before the long entries, since mending one of them clears several of those.
  for pair, count in findings.maybe_too_short {
    invariant every entry: Pair {
      is_short = findings.maybe_too_short.has(entry) and not _rest.has(entry)
      notes.records(entry, findings.disputes.has(entry), is_short)
    }

    notes.add(pair, too_short_note(atlas, pair, count, unit))
  }

  // These are in the order of the charts, whether a third town or a chain found them.
  for pair, _ in atlas.readings {
    invariant every entry: Pair {
      is_long = findings.too_long.has(entry) and not _rest.has(entry)
      notes.records(
        entry,
        findings.disputes.has(entry),
        is_long or findings.maybe_too_short.has(entry),
      )
    }

    long = findings.too_long.get(pair) else continue
    notes.add(pair, too_long_note(atlas, pair, long, findings.limits.margin, unit))
  }

  // A mark doesn't say what's wrong, so it only gets a note if no other ? does.
  for pair in findings.marked {
    invariant every entry: Pair {
      is_marked = findings.marked.has(entry) and not _rest.has(entry)
      notes.records(
        entry,
        findings.disputes.has(entry),
        is_marked or findings.too_long.has(entry) or findings.maybe_too_short.has(entry),
      )
    }

    if findings.too_long.has(pair) or findings.maybe_too_short.has(pair) { continue }
    notes.add(pair, marked_note(atlas, pair, unit))
  }

  notes
}

fn Notes.add(edit self, pair: Pair, take note: Note) {
  claim every entry: Pair {
    @by_pair.has(entry) == (entry == pair or (old @by_pair).has(entry))
  }

  claim every entry: Pair, doubt: Doubt {
    @has(entry, doubt)
      == ((entry == pair and doubt == old note.doubt) or (old self).has(entry, doubt))
  }

  @by_pair.get_or_insert(pair, []).push(note)
}

// The distance for `pair` is made from this entry: its own, or one along its chain.
pub spec fn rests_on(pair: Pair, distance: Distance, entry: Pair) -> Bool {
  match distance {
    :charted(_) => entry == pair
    :estimate(chain) => any at in 1..chain.towns.size {
      entry == Pair.of(chain.towns[at - 1], chain.towns[at])
    }
    :unknown => false
  }
}

// The distance for `pair` rests on an entry that has this kind of doubt.
pub spec fn Notes.affect(self, pair: Pair, distance: Distance, doubt: Doubt) -> Bool {
  any entry: Pair { rests_on(pair, distance, entry) and @has(entry, doubt) }
}

// Returns the entries in doubt that this distance rests on.
pub fn Notes.doubts_behind(self, pair: Pair, distance: Distance) -> List<Pair> {
  claim every entry: Pair {
    result.has(entry) == (rests_on(pair, distance, entry) and @by_pair.has(entry))
  }

  entries: List<Pair> = match distance {
    :charted(_) => [pair]
    :estimate(chain) =>
      List.filled_by(chain.towns.size - 1, at => Pair.of(chain.towns[at], chain.towns[at + 1]))
    :unknown => []
  }

  entries.filter(entry => @by_pair.has(entry))
}

pub spec fn are_marks(marks: [u8], is_disputed: Bool, is_suspect: Bool) -> Bool {
  marks == (if is_disputed { "!" } else { "" }) + (if is_suspect { "?" } else { "" })
}

// Returns one mark for each kind of doubt about these entries.
pub fn Notes.marks(self, entries: [Pair]) -> Text {
  claim are_marks(
    result,
    any entry in entries { @has(entry, :disputed) },
    any entry in entries { @has(entry, :suspect) },
  )

  Doubt.all
    .filter(doubt => entries.any(entry => @by_pair[entry].any(note => note.doubt == doubt)))
    .map(doubt => doubt.mark)
    .join("")
}

fn dispute_note(atlas: Atlas, pair: Pair, tolerance: Allowance, unit: Unit) -> Note {
  claim result.doubt == :disputed

  var details = atlas.readings[pair].map(reading => citation(reading, unit))
  details[0].add(", which is used")
  heading = "{pair_name(atlas, pair)}: the charts differ by more than {tolerance}"
  Note { doubt: :disputed, heading, details }
}

fn too_long_note(atlas: Atlas, pair: Pair, long: LongEntry, margin: Allowance, unit: Unit) -> Note {
  claim result.doubt == :suspect

  towns = long.way.towns
  through = towns[1..towns.size - 1].map(town => atlas.names[town]).join(", ")
  heading = "{pair_name(atlas, pair)}: more than {margin} longer than the "
    + "{unit.show(long.way.length)} through {through}"
  var details = long.readings.map(reading => citation(reading, unit))
  for at in 1..towns.size {
    (from, to) = (towns[at - 1], towns[at])
    used = atlas.readings[Pair.of(from, to)][0]
    details.push("{atlas.names[from]} to {atlas.names[to]} is {citation(used, unit)}")
  }

  Note { doubt: :suspect, heading, details }
}

fn too_short_note(atlas: Atlas, pair: Pair, count: Int, unit: Unit) -> Note {
  claim result.doubt == :suspect

  heading = "{pair_name(atlas, pair)}: may be too short, as it makes {count} others look too long"
  Note { doubt: :suspect, heading, details: [citation(atlas.readings[pair][0], unit)] }
}

fn marked_note(atlas: Atlas, pair: Pair, unit: Unit) -> Note {
  claim result.doubt == :suspect

  heading = "{pair_name(atlas, pair)}: marked as in doubt in the chart"
  marked = atlas.readings[pair].filter(reading => reading.is_marked)
  Note { doubt: :suspect, heading, details: marked.map(reading => citation(reading, unit)) }
}

// A note for each group of names that may be one town. These aren't about an entry, so they're kept
// out of `Notes`, and never mark a distance.
pub fn spelling_notes(atlas: Atlas) -> List<Note> {
  claim result.size == lookalikes.groups(atlas.names).size
  claim every at, group in lookalikes.groups(atlas.names) { result[at] == spelling_note(group) }

  lookalikes.groups(atlas.names).map(group => spelling_note(group))
}

fn spelling_note(group: [Text]) -> Note {
  heading = "{group.map(name => "\"{name}\"").join(" and ")} are taken as different towns"
  advice = "If they're the same, spell them alike, so that the charts are joined there"
  Note { doubt: :suspect, heading, details: [advice] }
}

fn pair_name(atlas: Atlas, pair: Pair) -> Text {
  "{atlas.names[pair.first]} to {atlas.names[pair.second]}"
}

// The figure is given as it was copied, so that it can be found in the atlas.
fn citation(reading: Reading, unit: Unit) -> Text {
  figure = reading.figure
  converted = if figure.unit == unit { "" } else { " ({unit.show(figure.length())})" }
  "{figure}{converted} in {reading.chart} line {reading.line}"
}
