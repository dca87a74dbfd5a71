// A slow, plain model of the spec, for main.tests. It calls nothing of the program's.

// With few towns and few figures, charts overlap, agree and tie often.
pub type Town = a | b | c | d | e | f

pub table Cell | miles_or_km: Int? {
  gap          | none
  ten          | 10
  sixteen      | 16
  twenty       | 20
  twenty_one   | 21
  twenty_four  | 24
  ninety       | 90
}

pub type Towns = List<Town> where 1 <= it.size <= 8

// `cells` is indexed by the later and then the earlier of two positions among the towns.
pub data Drawn { is_miles: Bool, is_upper: Bool, listed: Towns, cells: [[Cell; 6]; 6] }

pub fn distinct(towns: [Town]) -> List<Town> {
  var unique = List<Town>()
  for town in towns { _ = unique.push_unique(town) }
  unique
}

fn Drawn.cell(self, a: Int, b: Int) -> Int? { @cells[max(a, b)][min(a, b)].miles_or_km }

pub fn Drawn.file_text(self) -> Text {
  towns = distinct(@listed)
  var text = if @is_miles { "units: miles" } else { "units: km" }
  for row in 0..towns.size {
    text.add("\n")
    for column in 0..towns.size {
      if column == row {
        text.add(" {towns[row].name}")
      } else if (column > row) == @is_upper {
        text.add(if @cell(row, column) is some(number) { " {number}" } else { " -" })
      }
    }
  }

  text
}

pub data Given { millimeters: Int, citation: Text }

// Every chart's figure for two towns. The charts are in the files c0, c1 and so on.
pub fn given(charts: [Drawn], from: Town, to: Town) -> List<Given> {
  var all = List<Given>()
  for index, chart in charts {
    towns = distinct(chart.listed)
    (some(a), some(b)) = (towns.find(from), towns.find(to)) else continue
    if a == b { continue }
    number = chart.cell(a, b) else continue
    millimeters = number * if chart.is_miles { 1_609_344 } else { 1_000_000 }
    figure = if chart.is_miles { "{number} mi ({km(millimeters)} km)" } else { "{number} km" }
    line = 2 + if chart.is_upper { min(a, b) } else { max(a, b) }
    all.push(Given { millimeters, citation: "{figure} in c{index} line {line}" })
  }

  all
}

pub fn known(charts: [Drawn], from: Town, to: Town) -> Int? {
  given(charts, from, to).first()?.millimeters
}

// The known figure, or else the shortest chain, by Floyd and Warshall's method.
pub fn all_distances(charts: [Drawn]) -> Map<(Town, Town), Int> {
  var direct = Map<(Town, Town), Int>()
  for from in Town.all {
    for to in Town.all {
      if known(charts, from, to) is some(length) { direct[(from, to)] = length }
    }
  }

  var best = copy direct
  for via in Town.all {
    for from in Town.all {
      for to in Town.all {
        length = (best.get((from, via)) else continue) + (best.get((via, to)) else continue)
        best[(from, to)] = min(length, best.get((from, to)) else length)
      }
    }
  }

  for ends, length in direct { best[ends] = length }
  best
}

pub fn km(millimeters: Int) -> Text {
  tenths = (millimeters + 50_000) / 100_000
  "{tenths / 10}.{tenths % 10}".trim_suffix(".0")
}

// These two use the default tolerance and margin.
pub fn is_disputed(charts: [Drawn], from: Town, to: Town) -> Bool {
  all = given(charts, from, to)
  all.any(one => all.any(other => one.millimeters * 100 > other.millimeters * 105))
}

pub fn too_long(charts: [Drawn], from: Town, to: Town) -> List<Given> {
  given(charts, from, to).filter(one => Town.all.any(via => {
    known(charts, from, via) is some(there)
      and known(charts, via, to) is some(onward)
      and one.millimeters * 100 > (there + onward) * 120
  }))
}
