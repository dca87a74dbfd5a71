// Prints a triangle in the form that charts.stet reads.
import unicode
import ./charts { Shape }
import ./lengths { Unit }

// `marks` go after the number, and leave the digits of a column in line.
pub data Cell { number: Text, marks: Text = "" }

// `cell` is given the positions of two names, and is called once for each pair.
pub fn draw(names: [Text], unit: Unit, shape: Shape, cell: fn(Int, Int) -> Cell) -> Text {
  var rows = List<List<Cell>>(), number_width = 0, marks_width = 0
  for row in 0..names.size {
    (first, end) = if shape == :lower { (0, row) } else { (row + 1, names.size) }
    cells = List.filled_by(end - first, offset => cell(row, first + offset))
    for one in cells {
      number_width = max(number_width, one.number.size)
      marks_width = max(marks_width, one.marks.size)
    }

    rows.push(cells)
  }

  // In an upper triangle each name ends at its own column, so a long one moves them all along.
  labels = names.map(name => charts.written_name(name))
  column_width = number_width + marks_width + 2
  var indent = 0
  for row, label in labels {
    indent = max(indent, unicode.display_width(label) - row * column_width)
  }

  var text = "units: {unit.name}\n"
  for row, label in labels {
    cells =
      rows[row].map(one => one.number.pad_start(number_width) + one.marks.pad_end(marks_width))
    parts = match shape {
      :lower => cells + [label]
      :upper => {
        name = unicode.pad_start(label, indent + row * column_width)
        [name + " ".repeat(marks_width)] + cells
      }
    }

    text.add(parts.join("  ").trim_end())
    text.add("\n")
  }

  text
}
