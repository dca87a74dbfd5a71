// Merges charts. Every figure is kept with its source, and the first for each pair is the one used.
import unicode
import ./charts { Chart }
import ./lengths { Figure }
import ./roads { Roads, Town }

// One chart's figure for a pair of towns, and where it was read.
pub data Reading { figure: Figure, chart: Text, line: Int }

// Two towns, with the lower number first, so that both directions have the same key.
pub data Pair { first: Town, second: Town }

pub fn Pair.of(a: Town, b: Town) -> Pair { Pair { first: min(a, b), second: max(a, b) } }

pub type Atlas {
  pub readonly names: List<Text> = [],  // as the first chart that has each town spells it
  pub readonly readings: Map<Pair, List<Reading>> = Map(),
  pub readonly roads: Roads = Roads.new(),
  towns_by_key: Map<Text, Town> = Map(),
}
  // A distance is known just when a chart gives it, and is exactly the first such chart's figure.
  claim every a: Town, b: Town {
    match @readings.get(Pair.of(a, b)) {
      some(all) => all.size > 0 and @roads.known(a, b) == all[0].figure.length()
      none => @roads.known(a, b) is none
    }
  }

pub fn Atlas.of(all_charts: [Chart]) -> Atlas {
  var atlas = Atlas {}
  for chart in all_charts {
    var towns = List<Town>()
    for name in chart.towns { towns.push(atlas.find_or_add(name)) }
    for entry in chart.entries {
      reading = Reading { figure: entry.figure, chart: chart.name, line: entry.line }
      atlas.record(towns[entry.row], towns[entry.column], reading)
    }
  }

  atlas
}

pub fn Atlas.find(self, name: Str) -> Town? { @towns_by_key.get(unicode.name_key(name)) }

fn Atlas.find_or_add(edit self, name: Str) -> Town {
  if @find(name) is some(town) { return town }
  town = @roads.add_town()
  @names.push(name)
  @towns_by_key[unicode.name_key(name)] = town
  town
}

fn Atlas.record(edit self, from: Town, to: Town, reading: Reading) {
  // The reading goes after the pair's earlier ones, and none is lost.
  claim @readings.get(Pair.of(from, to))
    == ((old @readings).get(Pair.of(from, to)) else []) + [reading]
  claim every other: Pair {
    other == Pair.of(from, to) or @readings.get(other) == (old @readings).get(other)
  }

  pair = Pair.of(from, to)
  if not @readings.has(pair) { @roads.connect(from, to, reading.figure.length()) }
  @readings.get_or_insert(pair, []).push(reading)
}
