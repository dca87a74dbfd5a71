// Helpers for the other tests.
import ./atlas { Atlas }
import ./charts

// Merges these charts, which are cited as c1, c2 and so on.
pub fn atlas_of(texts: [Str]) -> Atlas {
  var all = List<charts.Chart>()
  for index, text in texts { all.push(charts.read("c{index + 1}", text)) }
  Atlas.of(all)
}

// T0, T1 and so on.
pub fn numbered_towns(count: Int) -> List<Text> { List.filled_by(count, town => "T{town}") }

// A chart whose only entries are of `km`, between the towns that `is_joined` picks. It's given
// their positions, with the lower first.
pub fn sparse_chart(towns: [Text], km: Int, is_joined: fn(Int, Int) -> Bool) -> Text {
  var text = "units: km\n"
  for row, town in towns {
    for column in 0..row {
      text.add(if is_joined(column, row) { "{km} " } else { "- " })
    }

    text.add("\"{town}\"\n")
  }

  text
}

// A chart of towns that lie along one road, each `km` from the next.
pub fn road_chart(towns: [Text], km: Int) -> Text { sparse_chart(towns, km, (a, b) => b == a + 1) }
