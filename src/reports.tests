import tasks
import ./findings { Findings, Limits }
import ./samples { atlas_of }

const town_count = 400

// The triangle has 80,000 cells, which need far less than this. All their chains would need more.
const limits = tasks.Limits { memory: 32 << 20 }

// Its only entries are of 1 km, between the towns that `is_joined` picks, given the lower first.
fn sparse_atlas(is_joined: fn(Int, Int) -> Bool) -> Atlas {
  var text = "units: km\n"
  for row in 0..town_count {
    for column in 0..row {
      text.add(if is_joined(column, row) { "1 " } else { "- " })
    }

    text.add("T{row}\n")
  }

  atlas_of([text])
}

fn notes_on(atlas: Atlas) -> Notes {
  findings = Findings.of(atlas, Limits { tolerance: :percent(50), margin: :percent(200) })
  Notes.of(atlas, findings, :km)
}

const style = Style { unit: :km, shape: :lower }

test "towns along one road are merged in little memory" {
  atlas = sparse_atlas((a, b) => b == a + 1)
  notes = notes_on(atlas)
  text = tasks.isolated(limits, () => merged(atlas, notes, style).text)
  expect text.lines()[town_count].starts_with("~399  ~398  ~397")
}

type Layout = road | ring | ladder | tree | islands

fn Layout.joins(self, a: Int, b: Int) -> Bool {
  match self {
    :road => b == a + 1
    :ring => b == a + 1 or b - a == town_count - 1
    :ladder => b == a + 2 or (b == a + 1 and a % 2 == 0)
    :tree => a == (b - 1) / 2
    :islands => b == a + 2
  }
}

test "a triangle's memory depends on its cells, however long its chains are" {
  layout = each(Layout.all)
  atlas = sparse_atlas((a, b) => layout.joins(a, b))
  notes = notes_on(atlas)
  stops = List.filled_by(town_count, town => town)
  triangle = tasks.isolated(limits, () => merged(atlas, notes, style).text)
  expect triangle.lines()[town_count].ends_with("T399")
  expect tasks.isolated(limits, () => tour(atlas, notes, stops, style).text).ends_with(triangle)
}
