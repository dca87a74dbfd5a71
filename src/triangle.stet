// Prints a triangle in the form that charts.stet reads.
import unicode
import ./charts { Shape }
import ./lengths { Unit }

// `marks` go after the number, and leave the digits of a column in line.
pub data Cell { number: Text, marks: Text = "" }

// `cells[later][earlier]` is between the names at those two positions, whichever the shape.
pub fn draw(names: [Text], unit: Unit, shape: Shape, cells: [List<Cell>]) -> Text {
  var number_width = 0, marks_width = 0
  for row in cells {
    for cell in row {
      number_width = max(number_width, cell.number.size)
      marks_width = max(marks_width, cell.marks.size)
    }
  }

  // In an upper triangle each name ends at its own column, so a long one moves them all along.
  labels = names.map(name => charts.written_name(name))
  column_width = number_width + marks_width + 2
  var indent = 0
  for row, label in labels {
    indent = max(indent, unicode.display_width(label) - row * column_width)
  }

  var text = "{charts.units_label} {unit.name}\n"
  for row, label in labels {
    (first, end) = if shape == :lower { (0, row) } else { (row + 1, names.size) }
    padded = List.filled_by(end - first, offset => {
      column = first + offset
      cell = cells[max(row, column)][min(row, column)]
      cell.number.pad_start(number_width) + cell.marks.pad_end(marks_width)
    })

    parts = match shape {
      :lower => padded + [label]
      :upper => {
        name = unicode.pad_start(label, indent + row * column_width)
        [name + " ".repeat(marks_width)] + padded
      }
    }

    text.add(parts.join("  ").trim_end())
    text.add("\n")
  }

  text
}
