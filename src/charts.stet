// Reads one chart, which is a line of units and then a lower or an upper triangle.
import unicode
import ./cells { Copied, is_gap, is_like_cell }
import ./lengths { Figure, Unit }
import ./syntax { Line, Mistake, Word }

// `row` and `column` are positions in the chart's list of towns. A marked figure has a ! or a ?.
pub data Entry { row: Size, column: Size, figure: Figure, is_marked: Bool, line: Int }

// A gap in the triangle has no entry.
pub data Chart { name: Text, unit: Unit, towns: List<Text>, entries: List<Entry> }

// A lower triangle has each row's distances before its town, and an upper one has them after it.
pub type Shape = lower | upper

pub const units_label = "units:"

data Row { line: Int, before: List<Word>, town: Text, after: List<Word> }

// `name` is what the chart is cited as.
pub fn read(name: Str, text: Str) -> Chart {
  lines = syntax.read_lines(text)
  heading = lines.first() else fail Mistake { line: none, message: "the chart is empty" }
  unit = read_unit(heading)
  read_triangle(name, unit, lines[1..].map(line => read_row(line)))
}

// The row has a cell for each town above it or for each one below it, and no other.
spec fn fits(row: Row, shape: Shape, above: Int, below: Int) -> Bool {
  match shape {
    :lower => row.before.size == above and row.after.size == 0
    :upper => row.before.size == 0 and row.after.size == below
  }
}

spec fn is_triangle(rows: [Row], shape: Shape) -> Bool {
  every index, row in rows { fits(row, shape, index, rows.size - index - 1) }
}

// The cell where a row meets a column. Each row's town is in its own column, on the diagonal.
spec fn cell_at(rows: [Row], index: Int, column: Int) -> Word? {
  row = try rows.get(index)
  if column < index { row.before.get(column) } else { row.after.get(column - index - 1) }
}

// The entry has the figure that's written where its row meets its column, and keeps its mark.
spec fn is_in_place(rows: [Row], unit: Unit, entry: Entry) -> Bool {
  cell_at(rows, entry.row, entry.column) is some(cell)
    and cells.holds(cell.text, unit, entry.figure, entry.is_marked)
    and entry.line == rows[entry.row].line
}

// If there's a figure where this row meets this column, it has an entry.
spec fn is_entered(rows: [Row], entries: [Entry], index: Int, column: Int) -> Bool {
  if cell_at(rows, index, column) is some(cell) and not is_gap(cell.text) {
    any entry in entries { entry.row == index and entry.column == column }
  } else {
    true
  }
}

fn read_triangle(name: Str, unit: Unit, rows: [Row]) -> Chart {
  // A row with a figure too many or too few is refused.
  claim if succeeds { is_triangle(rows, :lower) or is_triangle(rows, :upper) }

  // No figure is shifted, made up or lost.
  claim if succeeds { result.towns == rows.map(row => row.town) }
  claim if succeeds {
    every entry in result.entries { is_in_place(rows, unit, entry) }
  }

  claim if succeeds {
    every index in 0..rows.size {
      every column: Int { is_entered(rows, result.entries, index, column) }
    }
  }

  top = rows.first() else fail Mistake { line: none, message: "the chart has no towns" }
  shape: Shape = if top.after.is_empty() { :lower } else { :upper }

  var entries = List<Entry>(), seen = Map<Text, Int>()
  for index, row in rows {
    // One shape, which the top row decides, has to fit every row.
    invariant every done in 0..index { fits(rows[done], shape, done, rows.size - done - 1) }
    invariant every done in 0..index {
      every column: Int { is_entered(rows, entries, done, column) }
    }

    key = unicode.name_key(row.town)
    if seen.get(key) is some(line) {
      fail Mistake { line: row.line, message: "{row.town} is already on line {line}" }
    }

    seen[key] = row.line
    check_counts(row, shape, index, rows.size)
    first_column = if shape == :lower { 0 } else { index + 1 }
    for offset, cell in row.before + row.after {
      invariant every entry in entries { is_in_place(rows, unit, entry) }
      invariant every done in 0..=index {
        every column: Int {
          (done == index and column >= first_column + offset)
            or is_entered(rows, entries, done, column)
        }
      }

      Copied { figure, is_marked } = cells.read(cell.text, unit, row.line) else continue
      column = first_column + offset
      entries.push(Entry { row: index, column, figure, is_marked, line: row.line })
    }
  }

  Chart { name, unit, towns: rows.map(row => row.town), entries }
}

// There's no default, since a chart that's read in the wrong unit looks fine by itself.
fn read_unit(heading: Line) -> Unit {
  if after_units_label(syntax.join(heading.words)) is some(word)
      and Unit.read(word.trim()) is some(unit) {
    return unit
  }

  fail Mistake {
    line: heading.number,
    message: `a chart begins with "units: miles" or "units: km"`,
  }
}

// Returns the rest of the text, in lower case, if it begins as a line of units does.
fn after_units_label(text: Str) -> Text? { "{try text.lower_ascii().strip_prefix(units_label)}" }

fn is_like_units(text: Str) -> Bool { after_units_label(text) is not none }

fn has_digit(text: Str) -> Bool { text.char_list().any(char => unicode.is_digit(char)) }

fn is_cell(word: Word) -> Bool { not word.is_quoted and is_like_cell(word.text) }

// Puts quotes around a town's name if it wouldn't read back without them.
pub fn written_name(name: Str) -> Text {
  needs_quotes = name.has('#')
    or is_like_units(name)
    or (name.has(' ') and has_digit(name))
    or name.words().any(word => is_like_cell(word))
  if needs_quotes { "\"{name}\"" } else { name }
}

// The row is all of the line's words in order, and no figure is taken as part of the town's name.
// Outside quotes, the only digits in a name are those of a name that's one word, such as A1.
spec fn is_split(words: [Word], row: Row) -> Bool {
  (first, end) = (row.before.size, words.size - row.after.size)
  first < end
    and row.before == words[..first]
    and row.town == syntax.join(words[first..end])
    and row.after == words[end..]
    and every word in words[first..end] {
      word.is_quoted or not has_digit(word.text) or (end - first == 1 and not is_cell(word))
    }
}

fn read_row(line: Line) -> Row {
  claim if succeeds { result.line == line.number and is_split(line.words, result) }

  words = line.words
  if words is [start, ..] and not start.is_quoted and is_like_units(start.text) {
    message = "a chart has only one line of units. If this is a town, put its name in quotes"
    fail Mistake { line: line.number, message }
  }

  (some(first), some(last)) = (
    words.find_where(word => not is_cell(word)),
    words.find_last_where(word => not is_cell(word)),
  ) else fail Mistake { line: line.number, message: "this row has no town" }

  name = words[first..last + 1]
  town = syntax.join(name)

  // A mistyped figure, such as l05, would pass for a word of the name, unless it's the only one.
  if name.size > 1 and name.any(word => not word.is_quoted and has_digit(word.text)) {
    message = "there's a figure inside \"{town}\". If that's one town, put it in quotes"
    fail Mistake { line: line.number, message }
  }

  Row { line: line.number, before: words[..first], town, after: words[last + 1..] }
}

// A row needs a cell for each town above it or for each one below it, or its columns would shift.
fn check_counts(row: Row, shape: Shape, index: Size, row_count: Size) {
  claim succeeds == fits(row, shape, index, row_count - index - 1)

  (before, after, rule) = match shape {
    :lower => (index, 0, "a lower triangle has one before the name for each town above")
    :upper =>
      (0, row_count - index - 1, "an upper triangle has one after the name for each town below")
  }

  for (side, found, needed) in [
    ("before", row.before.size, before),
    ("after", row.after.size, after),
  ] {
    if found != needed {
      message = "expected {needed.with_noun("distance", "distances")} {side} \"{row.town}\", "
        + "but found {found} ({rule}; write - for a gap)"
      fail Mistake { line: row.line, message }
    }
  }
}
