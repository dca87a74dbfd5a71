import tasks
import ./findings { default_limits }
import ./samples { atlas_of, numbered_towns, road_chart, sparse_chart }

const town_count = 400

// The triangle has 80,000 cells, which need far less than this. All their chains would need more.
const limits = tasks.Limits { memory: 32 << 20 }

fn findings_on(atlas: Atlas) -> Findings { Findings.of(atlas, default_limits) }

const style = Style { unit: :km, shape: :lower }

test "towns along one road are merged in little memory" {
  atlas = atlas_of([road_chart(numbered_towns(town_count), 1)])
  findings = findings_on(atlas)
  text = tasks.isolated(limits, () => merged(atlas, findings, style).text)
  expect text.lines()[town_count].starts_with("~399  ~398  ~397")
}

type Layout = road | ring | ladder | tree | islands

fn Layout.joins(self, a: Int, b: Int) -> Bool {
  match self {
    :road => b == a + 1
    :ring => b == a + 1 or b - a == town_count - 1
    :ladder => b == a + 2 or (b == a + 1 and a % 2 == 0)
    :tree => a == (b - 1) / 2
    :islands => b == a + 2
  }
}

test "a triangle's memory depends on its cells, however long its chains are" {
  layout = each(Layout.all)
  atlas = atlas_of([sparse_chart(numbered_towns(town_count), 1, (a, b) => layout.joins(a, b))])
  findings = findings_on(atlas)
  stops = List.filled_by(town_count, town => town)
  triangle = tasks.isolated(limits, () => merged(atlas, findings, style).text)
  expect triangle.lines()[town_count].ends_with("T399")
  expect tasks
    .isolated(limits, () => tour(atlas, findings, stops, none, style).text)
    .ends_with(triangle)
}

// Most of these look like another, and many have a sign that means something in a chart.
table Name | written: Str {
  umlaut   | "Zürich"
  plain    | "Zurich"
  spaced   | "Zu rich"
  hash     | "Camp #9"
  digit    | "Camp 9"
  dash     | "-"
  query    | "?"
  tilde    | "~7"
  seven    | "7"
  heading  | "units: km"
  no_colon | "units km"
  unlike   | "Basel"
}

// One road, which goes from Ayr through Bath and then through each of these.
fn road_through(names: [Name]) -> Atlas {
  towns: List<Text> = ["Ayr", "Bath"]
  atlas_of([road_chart(towns + Set.of(names).keys().map(name => "{name.written}"), 7)])
}

// The road has nothing else to doubt, so these are all of the lines before the count.
fn warnings_in_check(atlas: Atlas) -> Text {
  text = check(atlas, findings_on(atlas), :km).text
  lines = text.lines().filter(line => not line.is_empty())
  lines[..lines.size - 1].map(line => "# {line}\n").join("")
}

test "merge and tour end with check's warnings, in its order" (names: List<Name>, shape: Shape) {
  atlas = road_through(names)
  (findings, shaped) = (findings_on(atlas), Style { ..style, shape })
  warnings = warnings_in_check(atlas)
  for report in [merged(atlas, findings, shaped), tour(atlas, findings, [0, 1], none, shaped)] {
    expect report.text.ends_with("\n{warnings}") and not report.needs_attention
    expect not report.text.trim_suffix(warnings).contains("different towns")
  }
}

test "a triangle reads back, whatever names it warns of" (names: List<Name>, shape: Shape) {
  atlas = road_through(names)
  (findings, shaped) = (findings_on(atlas), Style { ..style, shape })
  whole = merged(atlas, findings, shaped).text
  reread = atlas_of([whole])
  expect merged(reread, findings_on(reread), shaped).text == whole

  toured = tour(atlas, findings, [0, 1], none, shaped).text
  chart = charts.read("c", toured.split_text("\n\n").list()[1])
  expect chart.towns == ["Ayr", "Bath"] and chart.entries.map(entry => entry.figure.tenths) == [70]
}
