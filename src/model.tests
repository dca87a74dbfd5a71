// A slow, plain model of the spec, for comparisons.tests. It calls nothing of the program's.
import random

// With few towns and few figures, charts overlap, agree and tie often.
// A case that has lookalikes spells them as in `alike`, and `letters` is what those have in common.
pub table Town | alike: Str | letters: Str {
  a            | "on"       | "on"
  b            | "st"       | "st"
  c            | "ön"       | "on"
  d            | "st."      | "st"
  e            | "o n"      | "on"
  f            | "no"       | "no"
}

pub fn Town.spelled(self, has_lookalikes: Bool) -> Text {
  if has_lookalikes { @alike } else { @name }
}

// Some of these are exactly a tolerance or a margin apart, and some a tenth more.
pub table Cell   | written: Str | tenths: Int? {
  gap            | "-"          | none
  old_estimate   | "~7"         | none
  tiny           | "0.1"        | 1
  ten            | "10"         | 100
  ten_and_a_half | "10.5"       | 105
  sixteen        | "16"         | 160
  ten_miles      | "16.1"       | 161
  twenty         | "20"         | 200
  twenty_one     | "21"         | 210
  twenty_four    | "24"         | 240
  just_over      | "24.1"       | 241
  ninety         | "90"         | 900
  huge           | "1,204.5"    | 12_045
}

pub table Mark | written: Str {
  bang         | "!"
  query        | "?"
  both         | "!?"
}

// All of the model's lengths are in micrometers.
pub table Unit | symbol: Str | tenth: Int {
  km           | "km"        | 100_000_000
  miles        | "mi"        | 160_934_400
}

// A tolerance or a margin, which is some thousandths of the shorter distance or a fixed length.
pub table Limit | written: Str | thousandths: Int | fixed: Int {
  exact         | "0%"         | 0                | 0
  strict        | "0.7%"       | 7                | 0
  five          | "5%"         | 50               | 0
  twenty        | "20%"        | 200              | 0
  loose         | "50%"        | 500              | 0
  half_a_km     | "0.5 km"     | 0                | 500_000_000
  four_miles    | "4 mi"       | 0                | 6_437_376_000
}

fn Limit.is_passed(self, longer: Int, shorter: Int) -> Bool {
  (longer - shorter - @fixed) * 1000 > shorter * @thousandths
}

// The longest leg that's liked. Some of these are exactly a figure, or a chain of two.
pub table Longest | written: Str | length: Int {
  ten_km          | "10km"       | 10_000_000_000
  ten_miles       | "10mi"       | 16_093_440_000
  twenty_km       | "20km"       | 20_000_000_000
  twenty_miles    | "20mi"       | 32_186_880_000
}

pub type Shape = lower | upper
pub type Towns = List<Town> where 1 <= it.size <= 8

// `cells` is indexed by the later and then the earlier of two positions among the towns.
pub data Drawn {
  unit: Unit,
  shape: Shape,
  is_in_capitals: Bool,
  listed: Towns,
  cells: [[Cell; 6]; 6],
  doubted: Cell?,  // This has the mark after it wherever it's in the chart, unless it's a gap.
  mark: Mark,
}

fn distinct(towns: [Town]) -> List<Town> {
  var unique = List<Town>()
  for town in towns { _ = unique.push_unique(town) }
  unique
}

fn Drawn.cell(self, a: Int, b: Int) -> Cell { @cells[max(a, b)][min(a, b)] }

fn Drawn.written(self, cell: Cell) -> Text {
  "{cell.written}{if @doubted == cell and cell != :gap { @mark.written } else { "" }}"
}

fn Drawn.name(self, town: Town, has_lookalikes: Bool) -> Text {
  name = town.spelled(has_lookalikes)
  if @is_in_capitals { name.upper_ascii() } else { name }
}

pub fn Drawn.file_text(self, has_lookalikes: Bool) -> Text {
  towns = distinct(@listed)
  var text = "units: {@unit.name}"
  for row in 0..towns.size {
    text.add("\n")
    for column in 0..towns.size {
      if column == row {
        text.add(" {@name(towns[row], has_lookalikes)}")
      } else if (column > row) == (@shape == :upper) {
        text.add(" {@written(@cell(row, column))}")
      }
    }
  }

  text
}

// What the user has and asks for. The charts are in the files c0, c1 and c2.
pub data Case {
  charts: [Drawn; 3],
  units: Unit?,
  shape: Shape?,
  tolerance: Limit?,
  margin: Limit?,
  longest: Longest?,
  has_lookalikes: Bool,
  is_brief: Bool,
}

fn one_of<T: Copy>(edit rng: random.Rng, items: [T]) -> T {
  rng.choice(items) else panic("there's something to choose from")
}

fn one_or_none<T: Copy>(edit rng: random.Rng, items: [T]) -> T? {
  items.get(rng.below(items.size + 1))
}

// `gaps` is the chance that a cell is left out.
fn Drawn.busy(edit rng: random.Rng, gaps: F64) -> Drawn {
  var cells = [[Cell.gap; 6]; 6]
  for edit row in cells {
    for edit cell in row {
      if not rng.chance(gaps) { cell = one_of(edit rng, Cell.all) }
    }
  }

  Drawn {
    unit: one_of(edit rng, Unit.all),
    shape: one_of(edit rng, Shape.all),
    is_in_capitals: rng.chance(0.5),
    listed: rng.sample(Town.all, rng.between(2, 6)),
    cells,
    doubted: one_or_none(edit rng, Cell.all),
    mark: one_of(edit rng, Mark.all),
  }
}

// Generated cases lean toward few towns. These have many, and some are full and some mostly gaps.
pub fn Case.busy(edit rng: random.Rng) -> Case {
  gaps = one_of(edit rng, [0.0, 0.4, 0.7])
  Case {
    charts: [Drawn.busy(edit rng, gaps), Drawn.busy(edit rng, gaps), Drawn.busy(edit rng, gaps)],
    units: one_or_none(edit rng, Unit.all),
    shape: one_or_none(edit rng, Shape.all),
    tolerance: one_or_none(edit rng, Limit.all),
    margin: one_or_none(edit rng, Limit.all),
    longest: one_or_none(edit rng, Longest.all),
    has_lookalikes: rng.chance(0.5),
    is_brief: false,
  }
}

// Most entries are between neighbors in a ring of towns, so few of them have a third town.
pub fn Case.in_rings(edit rng: random.Rng) -> Case {
  var case = Case.busy(edit rng)
  count = rng.between(4, 6)
  for edit chart in case.charts {
    chart.listed = rng.sample(Town.all[..count], count)
    for row, later in chart.listed {
      for column, earlier in chart.listed[..row] {
        apart = (Int(later) - Int(earlier)).abs()
        if 1 < apart < count - 1 and rng.chance(0.95) { chart.cells[row][column] = :gap }
      }
    }
  }

  case
}

pub fn Case.arguments(self) -> Text {
  var text = "c0 c1 c2"
  if @units is some(unit) { text.add(" --units {unit.name}") }
  if @shape is some(shape) { text.add(" --shape {shape.name}") }
  if @tolerance is some(limit) { text.add(" --tolerance {limit.written.replace(" ", "")}") }
  if @margin is some(limit) { text.add(" --margin {limit.written.replace(" ", "")}") }
  if @longest is some(longest) { text.add(" --longest {longest.written}") }
  if @is_brief { text.add(" --brief") }
  text
}

fn Case.unit(self) -> Unit { @units else @charts[0].unit }

pub fn Case.towns(self) -> List<Town> { distinct(@charts.flat_map(chart => chart.listed)) }

fn Case.name(self, town: Town) -> Text {
  chart = @charts.first_where(one => one.listed.has(town)) else panic("some chart lists the town")
  chart.name(town, @has_lookalikes)
}

fn Case.label(self, from: Town, to: Town) -> Text { "{@name(from)} to {@name(to)}" }

// Each two towns once, with the one that's listed earlier first.
pub fn Case.pairs(self) -> List<(Town, Town)> {
  towns = @towns()
  var all = List<(Town, Town)>()
  for at, to in towns { all.extend(towns[..at].map(from => (from, to))) }
  all
}

fn decimal(tenths: Int) -> Text { "{tenths / 10}.{tenths % 10}".trim_suffix(".0") }

fn Case.number(self, length: Int) -> Text {
  decimal((2 * length + @unit().tenth) / (2 * @unit().tenth))
}

fn Case.amount(self, length: Int) -> Text { "{@number(length)} {@unit().symbol}" }

fn counted(count: Int, one: Str, many: Str) -> Text {
  "{count} {if count == 1 { one } else { many }}"
}

data Given { length: Int, citation: Text, is_marked: Bool }

// Every chart's figure for two towns.
fn Case.given(self, from: Town, to: Town) -> List<Given> {
  var all = List<Given>()
  for index, chart in @charts {
    towns = distinct(chart.listed)
    (some(a), some(b)) = (towns.find(from), towns.find(to)) else continue
    if a == b { continue }
    tenths = chart.cell(a, b).tenths else continue
    length = tenths * chart.unit.tenth
    converted = if chart.unit == @unit() { "" } else { " ({@amount(length)})" }
    line = 2 + if chart.shape == :upper { min(a, b) } else { max(a, b) }
    citation = "{decimal(tenths)} {chart.unit.symbol}{converted} in c{index} line {line}"
    all.push(Given { length, citation, is_marked: chart.doubted == chart.cell(a, b) })
  }

  all
}

fn Case.known(self, from: Town, to: Town) -> Int? { @given(from, to).first()?.length }

// A note is about the entry between two towns, and its first character is its mark.
pub data Note { from: Town, to: Town, lines: List<Text> }

fn Note.is_about(self, a: Town, b: Town) -> Bool {
  (@from, @to) == (a, b) or (@from, @to) == (b, a)
}

fn Case.dispute(self, from: Town, to: Town) -> Note? {
  (all, tolerance) = (@given(from, to), @tolerance else :five)
  if not all.any(one => all.any(other => tolerance.is_passed(one.length, other.length))) {
    return none
  }

  var lines: List<Text> = [
    "! {@label(from, to)}: the charts differ by more than {tolerance.written}",
    "{all[0].citation}, which is used",
  ]
  lines.extend(all[1..].map(one => one.citation))
  Note { from, to, lines }
}

fn Case.length_via(self, from: Town, to: Town, via: Town) -> Int? {
  (try @known(from, via)) + (try @known(via, to))
}

// The spec doesn't choose among equally short ways, so this takes the one that `checked` names.
fn Case.too_long(self, from: Town, to: Town, checked: Str) -> (Note, Town)? {
  margin = @margin else :twenty
  best = try Town.all.filter_map(via => @length_via(from, to, via)).min()
  long = @given(from, to).filter(one => margin.is_passed(one.length, best))
  if long.is_empty() { return none }

  start = "? {@label(from, to)}: more than {margin.written} longer than the {@amount(best)} through"
  ties = Town.all.filter(via => @length_via(from, to, via) == best)
  via = ties.first_where(town => checked.contains("{start} {@name(town)}\n")) else ties[0]

  var lines: List<Text> = ["{start} {@name(via)}"]
  lines.extend(long.map(one => one.citation))
  for (a, b) in [(from, via), (via, to)] {
    lines.push("{@label(a, b)} is {@given(a, b)[0].citation}")
  }

  (Note { from, to, lines }, via)
}

// Only an entry that has no third town is compared with chains, and only by the figure that's used.
fn Case.longer_than_chain(self, from: Town, to: Town, checked: Str) -> Note? {
  if Town.all.any(via => @length_via(from, to, via) is not none) { return none }

  (given, margin) = (@given(from, to), @margin else :twenty)
  used = try given.first()
  ties = @shortest_ways(from, to)
  if not margin.is_passed(used.length, ties[0].length) { return none }

  start =
    "? {@label(from, to)}: more than {margin.written} longer than the {@amount(ties[0].length)}"
  way = ties.first_where(one => checked.contains("{start} {@through(one)}\n")) else ties[0]

  var lines: List<Text> = ["{start} {@through(way)}", used.citation]
  for at in 1..way.towns.size {
    (a, b) = (way.towns[at - 1], way.towns[at])
    lines.push("{@label(a, b)} is {@given(a, b)[0].citation}")
  }

  Note { from, to, lines }
}

// All the notes, in no special order. `checked` is what `check` printed, and only breaks ties.
pub fn Case.notes(self, checked: Str) -> List<Note> {
  var notes = List<Note>(), steps = List<(Town, Town)>()
  for (from, to) in @pairs() {
    if @dispute(from, to) is some(note) { notes.push(note) }
    if @longer_than_chain(from, to, checked) is some(note) { notes.push(note) }
    (note, via) = @too_long(from, to, checked) else continue
    notes.push(note)
    steps.extend([(from, via), (via, to)])
  }

  for (from, to) in @pairs() {
    count = steps.count(step => step == (from, to) or step == (to, from))
    if count < 2 { continue }
    heading = "? {@label(from, to)}: may be too short, as it makes {count} others look too long"
    notes.push(Note { from, to, lines: [heading, @given(from, to)[0].citation] })
  }

  for (from, to) in @pairs() {
    marked = @given(from, to).filter(one => one.is_marked)
    is_queried = notes.any(note => note.is_about(from, to) and note.lines[0].starts_with("?"))
    if marked.is_empty() or is_queried { continue }
    heading = "? {@label(from, to)}: marked as in doubt in the chart"
    notes.push(Note { from, to, lines: [heading] + marked.map(one => one.citation) })
  }

  notes
}

// A note for each group of towns that are spelled nearly alike, wherever they are in the charts.
fn Case.warnings(self) -> List<List<Text>> {
  if not @has_lookalikes { return [] }

  var all = List<List<Text>>()
  for town in @towns() {
    group = @towns().filter(other => other.letters == town.letters)
    if group.size < 2 or group[0] != town { continue }
    all.push([
      "? \"{group.map(one => @name(one)).join(`" and "`)}\" are taken as different towns",
      "If they're the same, spell them alike, so that the charts are joined there",
    ])
  }

  all
}

// What a command prints, but for its spacing, its blank lines and the order of its notes.
pub data Printed { exit_code: Int, lines: List<Text>, notes: List<List<Text>> }

pub fn Case.check(self, notes: [Note]) -> Printed {
  doubtful =
    @pairs().count(((from, to)) => notes.any(note => note.is_about(from, to))) + @warnings().size
  known = @pairs().count(((from, to)) => @known(from, to) is not none)
  verdict = if doubtful == 0 { "none is in doubt" } else { "{doubtful} to look up again" }
  summary = "Checked {counted(known, "distance", "distances")} among "
    + "{counted(@towns().size, "town", "towns")}: {verdict}."
  Printed {
    exit_code: min(doubtful, 1),
    lines: [summary],
    notes: (notes.map(note => note.lines) + @warnings()).sorted(),
  }
}

// The towns that a distance is measured along, including both ends.
pub data Way { towns: List<Town>, length: Int }

fn Way.is_estimate(self) -> Bool { @towns.size > 2 }

fn Way.rests_on(self, note: Note) -> Bool {
  any at in 1..@towns.size { note.is_about(@towns[at - 1], @towns[at]) }
}

// Every way that begins with `start` and goes on to `to` by known entries, with no town twice.
fn Case.ways_on(self, start: Way, to: Town) -> List<Way> {
  last = start.towns[start.towns.size - 1]
  if last == to { return [start] }

  var all = List<Way>()
  for next in Town.all {
    if start.towns.has(next) { continue }
    step = @known(last, next) else continue
    all.extend(@ways_on(Way { towns: start.towns + [next], length: start.length + step }, to))
  }

  all
}

fn Case.shortest_ways(self, from: Town, to: Town) -> List<Way> {
  all = @ways_on(Way { towns: [from], length: 0 }, to)
  shortest = all.map(way => way.length).min()
  all.filter(way => way.length == shortest)
}

fn Case.through(self, way: Way) -> Text {
  "through {way.towns[1..way.towns.size - 1].map(town => @name(town)).join(", ")}"
}

fn Case.explanation(self, way: Way) -> Text { "estimate, {@through(way)}" }

// The known entry, or else a shortest chain. Of several, it takes the one that a leg names.
fn Case.way(self, from: Town, to: Town, legs: [Text]) -> Way? {
  if @known(from, to) is some(length) { return Way { towns: [from, to], length } }

  ties = @shortest_ways(from, to)
  if ties.is_empty() { return none }

  leg = legs.first_where(line => line.starts_with("{@label(from, to)} ")) else ""
  ties.first_where(way => leg.cut(';').0.ends_with(@explanation(way))) else ties[0]
}

// All that `merge` and `tour` print from. Two towns that nothing joins have no way.
pub data Answers { case: Case, notes: List<Note>, ways: Map<(Town, Town), Way> }

// `legs` is what a tour printed for each pair, and only breaks ties.
pub fn Answers.of(case: Case, notes: [Note], legs: [Text]) -> Answers {
  var ways = Map<(Town, Town), Way>()
  for (from, to) in case.pairs() {
    way = case.way(from, to, legs) else continue
    ways[(from, to)] = way
    ways[(to, from)] = Way { ..way, towns: way.towns.reversed() }
  }

  Answers { case, notes, ways }
}

fn Answers.notes_behind(self, ways: [Way]) -> List<Note> {
  @notes.filter(note => ways.any(way => way.rests_on(note)))
}

fn Answers.marks(self, ways: [Way]) -> Text {
  behind = @notes_behind(ways)
  ["!", "?"].filter(mark => behind.any(note => note.lines[0].starts_with(mark))).join("")
}

fn tilde(ways: [Way]) -> Str {
  if ways.any(way => way.is_estimate()) { "~" } else { "" }
}

fn spaced(parts: [Text]) -> Text { parts.filter(part => not part.is_empty()).join(" ") }

fn Answers.triangle(self, towns: [Town]) -> Printed {
  var lines: List<Text> = ["units: {@case.unit().name}"], shown = List<Way>(), has_gap = false
  for row, from in towns {
    var cells = List<Text>()
    for column, to in towns {
      if column == row {
        cells.push(@case.name(from))
      } else if (column > row) != (@case.shape == :upper) {
        continue
      } else if @ways.get((from, to)) is some(way) {
        cells.push("{tilde([way])}{@case.number(way.length)}{@marks([way])}")
        shown.push(way)
      } else {
        cells.push("-")
        has_gap = true
      }
    }

    lines.push(spaced(cells))
  }

  cited = @notes_behind(shown)

  // A brief printout has only the notes that rules 4 and 9 in NOTES.md call for.
  if @case.is_brief {
    disputes = cited.filter(note => @case.dispute(note.from, note.to) == note)
    notes = (disputes.map(note => note.lines) + @case.warnings()).sorted()
    return Printed { exit_code: 0, lines, notes }
  }

  if tilde(shown) == "~" {
    lines.push("# ~ is an estimate, by the shortest chain of known entries.")
  }

  if has_gap {
    lines.push("# - means that no chain of known entries joins the two towns.")
  }

  if not cited.is_empty() {
    lines.push("# A marked distance rests on an entry that's in doubt:")
  }

  Printed {
    exit_code: 0,
    lines,
    notes: (cited.map(note => note.lines) + @case.warnings()).sorted(),
  }
}

pub fn Answers.merge(self) -> Printed { @triangle(@case.towns()) }

pub fn Answers.tour(self, stops: [Town]) -> Printed {
  var lines = List<Text>(), driven = List<Way>(), is_tiring = false
  for at in 1..stops.size {
    label = @case.label(stops[at - 1], stops[at])
    way = @ways.get((stops[at - 1], stops[at])) else {
      lines.push("{label} - no chain of known entries")
      continue
    }

    var remarks = List<Text>()
    if way.is_estimate() { remarks.push(@case.explanation(way)) }
    if @case.longest is some(longest) and way.length > longest.length {
      remarks.push("over {@case.amount(longest.length)}")
      is_tiring = true
    }

    remark = remarks.join("; ")
    lines.push(spaced([label, "{tilde([way])}{@case.amount(way.length)}", @marks([way]), remark]))
    driven.push(way)
  }

  sum = "{tilde(driven)}{@case.amount(driven.sum(way => way.length))}"
  (missing, estimated) = (stops.size - 1 - driven.size, driven.count(way => way.is_estimate()))
  remark = if missing > 0 {
    "{counted(missing, "leg has", "legs have")} no distance, and the rest come to {sum}"
  } else if estimated > 0 {
    "{counted(estimated, "leg is", "legs are")} estimated"
  } else {
    ""
  }

  lines.push(spaced(["Total", if missing > 0 { "unknown" } else { sum }, @marks(driven), remark]))
  triangle = @triangle(distinct(stops))
  exit_code = if missing > 0 or is_tiring { 1 } else { 0 }
  Printed { exit_code, lines: lines + triangle.lines, notes: triangle.notes }
}

// A line of an itinerary.
pub data Night { town: Town, is_booked: Bool }
pub type Nights = List<Night> where it.size <= 9

pub fn stops_of(nights: [Night]) -> List<Night> {
  nights
    .chunks_by(night => night.town)
    .map(run => Night { town: run[0].town, is_booked: run.any(night => night.is_booked) })
}

fn is_fixed(stops: [Night], at: Int) -> Bool {
  is_revisited = stops.count(stop => stop.town == stops[at].town) > 1
  at == 0 or at == stops.size - 1 or stops[at].is_booked or is_revisited
}

// Every allowed order that begins with `start`. A stop that moves can't be, or pass, a fixed one.
fn orders_after(stops: [Night], start: [Int]) -> List<List<Int>> {
  at = start.size
  if at == stops.size { return [copy start] }

  var all = List<List<Int>>()
  for next in 0..stops.size {
    is_blocked = next != at and any over in min(at, next)..=max(at, next) { is_fixed(stops, over) }
    if not is_blocked and not start.has(next) { all.extend(orders_after(stops, start + [next])) }
  }

  all
}

// The ways of those legs that have one.
fn Answers.driven(self, towns: [Town]) -> List<Way> {
  List.filled_by(towns.size - 1, at => (towns[at], towns[at + 1])).filter_map(leg => @ways.get(leg))
}

// The lower this is, the better the order.
fn Answers.rank(self, stops: [Night], order: [Int]) -> (Int, Int, Int, List<Int>) {
  driven = @driven(order.map(at => stops[at].town))
  beyond = driven.sum(way => max(way.length - (@case.longest?.length else way.length), 0))
  (stops.size - 1 - driven.size, beyond, driven.sum(way => way.length), copy order)
}

pub fn Answers.best_order(self, stops: [Night]) -> List<Town> {
  orders_after(stops, []).map(order => @rank(stops, order)).sorted()[0].3.map(at => stops[at].town)
}

pub fn Answers.heading(self, stops: [Night]) -> Text {
  listed = stops.map(stop => stop.town)
  if @best_order(stops) == listed { return "The order as listed is already the best." }

  driven = @driven(listed)
  sum = "{tilde(driven)}{@case.amount(driven.sum(way => way.length))}"
  total = if driven.size < listed.size - 1 { "unknown" } else { sum }
  spaced(["Reordered. Total as listed:", total, @marks(driven)])
}
