import tasks
import ./findings { Findings, Limits }
import ./samples { atlas_of }

const town_count = 400

// The triangle has 80,000 cells, which need far less than this. All their chains would need more.
const limits = tasks.Limits { memory: 32 << 20 }

// Its only entries are of 1 km, between the towns that `is_joined` picks, given the lower first.
fn sparse_atlas(is_joined: fn(Int, Int) -> Bool) -> Atlas {
  var text = "units: km\n"
  for row in 0..town_count {
    for column in 0..row {
      text.add(if is_joined(column, row) { "1 " } else { "- " })
    }

    text.add("T{row}\n")
  }

  atlas_of([text])
}

fn notes_on(atlas: Atlas) -> Notes {
  findings = Findings.of(atlas, Limits { tolerance: :percent(50), margin: :percent(200) })
  Notes.of(atlas, findings, :km)
}

const style = Style { unit: :km, shape: :lower }

test "towns along one road are merged in little memory" {
  atlas = sparse_atlas((a, b) => b == a + 1)
  notes = notes_on(atlas)
  text = tasks.isolated(limits, () => merged(atlas, notes, style).text)
  expect text.lines()[town_count].starts_with("~399  ~398  ~397")
}
