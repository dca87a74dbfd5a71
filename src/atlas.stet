// Merges charts. Every figure is kept with its source, and the first for each pair is the one used.
import unicode
import ./charts { Chart, Entry }
import ./lengths { Figure }
import ./roads { Roads, Town }

// One chart's figure for a pair of towns, whether it's marked as in doubt, and where it was read.
pub data Reading { figure: Figure, is_marked: Bool, chart: Text, line: Int }

// Two towns, with the lower number first, so that both directions have the same key.
pub data Pair { first: Town, second: Town }

pub fn Pair.of(a: Town, b: Town) -> Pair {
  claim (result.first == a and result.second == b) or (result.first == b and result.second == a)

  Pair { first: min(a, b), second: max(a, b) }
}

pub type Atlas {
  pub readonly names: List<Text> = [],  // as the first chart that has each town spells it
  pub readonly readings: Map<Pair, List<Reading>> = Map(),
  pub readonly roads: Roads = Roads.new(),
  towns_by_key: Map<Text, Town> = Map(),
}
  // A distance is known just when a chart gives it, and is exactly the first such chart's figure.
  claim every a: Town, b: Town {
    match @readings.get(Pair.of(a, b)) {
      some(all) => all.size > 0 and @roads.known(a, b) == all[0].figure.length()
      none => @roads.known(a, b) is none
    }
  }
  claim every pair, _ in @readings { pair.first < pair.second }
  // Each town is found by the key of its name, and by no other.
  claim @names.size == @roads.links.size
  claim every town, name in @names { key_of(name) is some(key) and @towns_by_key.get(key) == town }
  claim every key, town in @towns_by_key { 0 <= town < @names.size and key_of(@names[town]) == key }

// Two names are of the same town just when they have the same key. It's optional only for proofs,
// which can't see that `name_key` always returns.
fn key_of(name: Str) -> Text? { unicode.name_key(name) }

spec fn key_at(chart: Chart, position: Int) -> Text? { key_of(try chart.towns.get(position)) }

spec fn is_between(chart: Chart, entry: Entry, a: Text, b: Text) -> Bool {
  (row, column) = (key_at(chart, entry.row), key_at(chart, entry.column))
  (row == a and column == b) or (row == b and column == a)
}

spec fn given_by(chart: Chart, entries: [Entry], a: Text, b: Text) -> [Reading] {
  entries.filter(entry => is_between(chart, entry, a, b)).map(entry => Reading {
    figure: entry.figure,
    is_marked: entry.is_marked,
    chart: chart.name,
    line: entry.line,
  })
}

// Every figure that the charts give for the towns with these two keys, in the order of the charts.
spec fn given(all_charts: [Chart], a: Text, b: Text) -> [Reading] {
  all_charts.flat_map(chart => given_by(chart, chart.entries, a, b))
}

spec fn Atlas.recorded(self, a: Text, b: Text) -> [Reading] {
  (some(from), some(to)) = (@towns_by_key.get(a), @towns_by_key.get(b)) else return []
  @readings.get(Pair.of(from, to)) else []
}

spec fn Atlas.has_town(self, name: Str) -> Bool {
  key_of(name) is some(key) and @towns_by_key.has(key)
}

// It has just these charts' towns and figures, with each figure under its own two towns.
pub spec fn Atlas.is_of(self, all_charts: [Chart]) -> Bool {
  (every a: Text, b: Text { @recorded(a, b) == given(all_charts, a, b) })
    and (every chart in all_charts {
      every name in chart.towns { @has_town(name) }
    })
    and every name in @names {
      any chart in all_charts { chart.towns.has(name) }
    }
}

pub fn Atlas.of(all_charts: [Chart]) -> Atlas {
  claim result.is_of(all_charts)

  var atlas = Atlas {}
  for at, chart in all_charts {
    invariant atlas.is_of(all_charts[..at])

    atlas.add(chart)
  }

  atlas
}

fn Atlas.add(edit self, chart: Chart) {
  claim every a: Text, b: Text {
    @recorded(a, b) == (old self).recorded(a, b) + given_by(chart, chart.entries, a, b)
  }

  claim every name in chart.towns { @has_town(name) }
  claim every key, _ in old @towns_by_key { @towns_by_key.has(key) }
  claim every name in @names { (old @names).has(name) or chart.towns.has(name) }

  var towns = List<Town>()
  for at, name in chart.towns {
    invariant every a: Text, b: Text { @recorded(a, b) == (old self).recorded(a, b) }
    invariant towns.size == at and @has_positions(chart, towns)
    invariant every key, _ in old @towns_by_key { @towns_by_key.has(key) }
    invariant every one in @names { (old @names).has(one) or chart.towns.has(one) }

    towns.push(@find_or_add(name))
  }

  for at, entry in chart.entries {
    invariant every a: Text, b: Text {
      @recorded(a, b) == (old self).recorded(a, b) + given_by(chart, chart.entries[..at], a, b)
    }

    reading = Reading {
      figure: entry.figure,
      is_marked: entry.is_marked,
      chart: chart.name,
      line: entry.line,
    }

    @record(towns[entry.row], towns[entry.column], reading)
  }
}

// These are the towns at the chart's first positions.
spec fn Atlas.has_positions(self, chart: Chart, towns: [Town]) -> Bool {
  every at, town in towns {
    key_at(chart, at) is some(key) and @towns_by_key.get(key) == town
  }
}

pub fn Atlas.find(self, name: Str) -> Town? {
  claim if result is some(town) {
    0 <= town < @names.size and key_of(@names[town]) == key_of(name)
  }

  claim if result is none {
    every other in @names { key_of(other) != key_of(name) }
  }

  @towns_by_key.get(try key_of(name))
}

fn Atlas.find_or_add(edit self, name: Str) -> Town {
  claim key_of(name) is some(key) and @towns_by_key.get(key) == result
  claim every key, town in old @towns_by_key { @towns_by_key.get(key) == town }
  claim @names == old @names or @names == old @names + [name]
  claim every a: Text, b: Text { @recorded(a, b) == (old self).recorded(a, b) }

  if @find(name) is some(town) { return town }
  town = @roads.add_town()
  @names.push(name)
  @towns_by_key[unicode.name_key(name)] = town
  town
}

fn Atlas.record(edit self, from: Town, to: Town, reading: Reading) {
  // The reading goes after the pair's earlier ones, and none is lost.
  claim @readings.get(Pair.of(from, to))
    == ((old @readings).get(Pair.of(from, to)) else []) + [reading]
  claim every other: Pair {
    other == Pair.of(from, to) or @readings.get(other) == (old @readings).get(other)
  }

  claim identical(@towns_by_key, old @towns_by_key) and @names == old @names

  pair = Pair.of(from, to)
  if not @readings.has(pair) { @roads.connect(from, to, reading.figure.length()) }
  @readings.get_or_insert(pair, []).push(reading)
}
