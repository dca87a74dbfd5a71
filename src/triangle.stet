// Prints a triangle in the form that charts.stet reads.
import unicode
import ./charts { Shape }
import ./lengths { Unit }

// `marks` go after the number, and leave the digits of a column in line.
pub data Cell { number: Text, marks: Text = "" }

// The first column that has a cell in this row, and the one after the last.
pub fn columns(shape: Shape, row: Size, row_count: Size) -> (Int, Int) {
  if shape == :lower { (0, row) } else { (row + 1, row_count) }
}

// Each name has a row, with a cell for each of its `columns`.
pub fn draw(names: [Text], unit: Unit, shape: Shape, rows: [List<Cell>]) -> Text {
  var number_width = 0, marks_width = 0
  for row in rows {
    for cell in row {
      number_width = max(number_width, cell.number.size)
      marks_width = max(marks_width, cell.marks.size)
    }
  }

  // In an upper triangle each name ends at its own column, so a long one moves them all along.
  labels = names.map(name => charts.written_name(name))
  column_width = number_width + marks_width + 2
  var indent = 0
  for row, label in labels {
    indent = max(indent, unicode.display_width(label) - row * column_width)
  }

  var text = "{charts.units_label} {unit.name}\n"
  for row, label in labels {
    cells =
      rows[row].map(one => one.number.pad_start(number_width) + one.marks.pad_end(marks_width))
    parts = match shape {
      :lower => cells + [label]
      :upper => {
        name = unicode.pad_start(label, indent + row * column_width)
        [name + " ".repeat(marks_width)] + cells
      }
    }

    text.add(parts.join("  ").trim_end())
    text.add("\n")
  }

  text
}
