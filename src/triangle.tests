// `cell` is given the positions of two names.
fn drawn(names: [Text], unit: Unit, shape: Shape, cell: fn(Int, Int) -> Cell) -> Text {
  rows = List.filled_by(names.size, row => {
    (first, end) = columns(shape, row, names.size)
    List.filled_by(end - first, offset => cell(row, first + offset))
  })

  draw(names, unit, shape, rows)
}

fn sample(shape: Shape) -> Text {
  names: List<Text> = ["Fort William", "Köln", "Ayr"]
  drawn(names, :km, shape, (a, b) => match a + b {
    1 => Cell { number: "1200", marks: "!" }
    2 => Cell { number: "~85" }
    else => Cell { number: "-" }
  })
}

test "a lower triangle has each name at the top of its column" {
  expect sample(:lower) == """
    units: km
    Fort William
    1200!  Köln
     ~85      -   Ayr

    """
}

test "an upper triangle has each name at the foot of its column" {
  expect sample(:upper) == """
    units: km
    Fort William   1200!   ~85
                   Köln      -
                           Ayr

    """
}

test "a triangle reads back with the same towns and figures" (shape: Shape, unit: Unit, count: u8) {
  awkward: List<Text> = [
    "29 Palms", "Ayr", "-", "Camp #9", "~x", "A - B", "東京", "units: km", "No.1", "Route A9",
  ]
  names = awkward[..Int(count) % awkward.size + 1]
  text = drawn(names, unit, shape, (a, b) => Cell { number: "{(1 << a) + (1 << b)}", marks: "!?" })
  chart = charts.read("c", text)
  expect chart.towns == names and chart.unit == unit
  expect chart.entries.size == names.size * (names.size - 1) / 2
  for entry in chart.entries {
    expect entry.figure.tenths == 10 * ((1 << entry.row) + (1 << entry.column))
  }
}

test "a name that begins like a line of units is quoted, and reads back, in any row" {
  name = each("units:", "Units: km", "UNITS:km")
  var names: List<Text> = ["Ayr", "Cork"]
  names.insert(each(0..=2), name)
  text = drawn(names, :km, each(Shape.all), (_, _) => Cell { number: "7" })
  expect text.contains("\"{name}\"") and charts.read("c", text).towns == names
}

test "every short name of awkward characters reads back" {
  keys = ["", " ", "a", "1", "１", "#", "~", "-", "—", "?", "!", "."]
  shape = each(Shape.all)
  for spelling in 0..keys.size.pow(4) {
    typed = List.filled_by(4, at => keys[spelling / keys.size.pow(at) % keys.size]).join("")
    if typed.is_blank() { continue }
    names: List<Text> = ["Ayr", typed.words().list().join(" "), "Cork"]
    text = drawn(names, :km, shape, (_, _) => Cell { number: "7" })
    expect charts.read("c", text).towns == names
  }
}
