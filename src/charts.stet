// Reads one chart, which is a line of units and then a lower or an upper triangle.
import unicode
import ./lengths { Figure, Unit }
import ./syntax { Line, Mistake, Word }

// `row` and `column` are positions in the chart's list of towns.
pub data Entry { row: Size, column: Size, figure: Figure, line: Int }

// A gap in the triangle has no entry.
pub data Chart { name: Text, unit: Unit, towns: List<Text>, entries: List<Entry> }

// A lower triangle has each row's distances before its town, and an upper one has them after it.
pub type Shape = lower | upper

data Row { line: Int, before: List<Word>, town: Text, after: List<Word> }

// `name` is what the chart is cited as.
pub fn read(name: Str, text: Str) -> Chart {
  lines = syntax.read_lines(text)
  heading = lines.first() else fail Mistake { line: none, message: "the chart is empty" }
  unit = read_unit(heading)
  rows = lines[1..].map(line => read_row(line))
  top = rows.first() else fail Mistake { line: none, message: "the chart has no towns" }
  shape: Shape = if top.after.is_empty() { :lower } else { :upper }

  var entries = List<Entry>(), seen = Map<Text, Int>()
  for index, row in rows {
    key = unicode.name_key(row.town)
    if seen.get(key) is some(line) {
      fail Mistake { line: row.line, message: "{row.town} is already on line {line}" }
    }

    seen[key] = row.line
    check_counts(row, shape, index, rows.size)
    first_column = if shape == :lower { 0 } else { index + 1 }
    for offset, cell in row.before + row.after {
      figure = read_cell(cell.text, unit, row.line) else continue
      entries.push(Entry { row: index, column: first_column + offset, figure, line: row.line })
    }
  }

  Chart { name, unit, towns: rows.map(row => row.town), entries }
}

// There's no default, since a chart that's read in the wrong unit looks fine by itself.
fn read_unit(heading: Line) -> Unit {
  text = syntax.join(heading.words).lower_ascii()
  if text.strip_prefix("units:") is some(word) and Unit.read(word.trim()) is some(unit) {
    return unit
  }

  fail Mistake {
    line: heading.number,
    message: `a chart begins with "units: miles" or "units: km"`,
  }
}

// An estimate from an earlier run is a gap, so that it can never come back as a known entry.
fn is_gap(text: Str) -> Bool { text is "-" | "–" | "—" | "?" or text.starts_with("~") }

// This is true of a mistyped figure too, such as 1O5, so that it isn't taken as part of a name.
fn is_like_figure(text: Str) -> Bool {
  text.trim_chars(ascii_set("+-.,")).get(0) is some(first) and first.is_digit()
}

fn is_cell(word: Word) -> Bool {
  not word.is_quoted and (is_gap(word.text) or is_like_figure(word.text))
}

// Puts quotes around a town's name if it wouldn't read back without them.
pub fn written_name(name: Str) -> Text {
  needs_quotes =
    name.words().any(word => is_gap(word) or is_like_figure(word) or word.starts_with("#"))
  if needs_quotes { "\"{name}\"" } else { name }
}

fn read_row(line: Line) -> Row {
  words = line.words
  (some(first), some(last)) = (
    words.find_where(word => not is_cell(word)),
    words.find_last_where(word => not is_cell(word)),
  ) else fail Mistake { line: line.number, message: "this row has no town" }

  name = words[first..last + 1]
  town = syntax.join(name)
  if name.any(word => not word.is_quoted and is_like_figure(word.text)) {
    message = "there's a figure inside \"{town}\". If that's one town, put it in quotes"
    fail Mistake { line: line.number, message }
  }

  Row { line: line.number, before: words[..first], town, after: words[last + 1..] }
}

// A row needs a cell for each town above it or for each one below it, or its columns would shift.
fn check_counts(row: Row, shape: Shape, index: Size, row_count: Size) {
  (before, after, rule) = match shape {
    :lower => (index, 0, "a lower triangle has one before the name for each town above")
    :upper =>
      (0, row_count - index - 1, "an upper triangle has one after the name for each town below")
  }

  for (side, found, needed) in [
    ("before", row.before.size, before),
    ("after", row.after.size, after),
  ] {
    if found != needed {
      message = "expected {needed.with_noun("distance", "distances")} {side} \"{row.town}\", "
        + "but found {found} ({rule}; write - for a gap)"
      fail Mistake { line: row.line, message }
    }
  }
}

// Returns none for a gap.
fn read_cell(text: Str, unit: Unit, line: Int) -> Figure? {
  if is_gap(text) { return none }

  // A printed triangle has these marks after its doubtful figures.
  tenths = lengths.read_tenths(text.trim_suffix("?").trim_suffix("!")) else {
    message = "\"{text}\" isn't a distance such as 85, 12.5 or 1,204, below 100,000. "
      + "If it's part of a town's name, put the name in quotes"
    fail Mistake { line, message }
  }

  // A 0 that stands for "unknown" would make every chain through it far too short.
  if tenths == 0 {
    fail Mistake { line, message: "two towns can't be 0 apart; write - for a gap" }
  }

  Figure { tenths, unit }
}
