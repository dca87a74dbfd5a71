// Helpers for the other tests.
import ./atlas { Atlas }
import ./charts

// Merges these charts, which are cited as c1, c2 and so on.
pub fn atlas_of(texts: [Str]) -> Atlas {
  var all = List<charts.Chart>()
  for index, text in texts { all.push(charts.read("c{index + 1}", text)) }
  Atlas.of(all)
}
