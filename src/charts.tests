import tasks

fn listing(text: Str) -> List<Text> {
  chart = read("c", text)
  chart.entries.map(entry => "{chart.towns[entry.row]}/{chart.towns[entry.column]} {entry.figure}")
}

fn refusal(text: Str) -> Text {
  _ = read("c", text) catch Mistake(mistake) { return "{mistake.line else 0}: {mistake.message}" }
  "accepted"
}

test "a lower triangle has its distances before each town" {
  expect listing("units: miles\nAyr\n 10 Bath\n 20 30.5 Fort  William\n")
    == ["Bath/Ayr 10 mi", "Fort William/Ayr 20 mi", "Fort William/Bath 30.5 mi"]
}

test "an upper triangle has them after it" {
  expect listing("Units: KM\nAyr 10 1,020\n  Bath 30\n    Cork")
    == ["Ayr/Bath 10 km", "Ayr/Cork 1020 km", "Bath/Cork 30 km"]
}

test "a gap or an old estimate keeps its column, and gives no entry" {
  expect listing("units: km\nA {each("-", "?", "–", "—", "~15")} 20\nB 30!?\nC")
    == ["A/C 20 km", "B/C 30 km"]
}

test "comments, blank lines, tabs and a Windows editor's habits are accepted" {
  text = "\u{feff}# page 4\r\nunits:km\r\n\r\nA # it's \"here\r\n5\tB\r\n"
  expect listing(text) == ["B/A 5 km"]
  expect read("c", text).entries[0].line == 5
}

test "a name with a number in it goes in quotes" {
  expect listing("units: km\n\"100 Mile House\"\n7 “Camp #9”") == ["Camp #9/100 Mile House 7 km"]
  expect refusal("units: km\nA\n7 100 Mile House").starts_with("3: expected 1 distance before")
  expect refusal("units: km\nA\n7 Route 9 Inn").starts_with("3: there's a figure inside")
}

test "a row with a figure too few or too many is refused" {
  expect refusal("units: km\nA\n1 B\n2 C")
    .starts_with(`4: expected 2 distances before "C", but found 1`)
  expect refusal("units: km\nA\n1 2 B")
    .starts_with(`3: expected 1 distance before "B", but found 2`)
  expect refusal("units: km\nA 1\nB 2\nC")
    .starts_with(`2: expected 2 distances after "A", but found 1`)
  expect refusal("units: km\nA\n1 B 2\n2 3 C").starts_with(`3: expected 0 distances after "B"`)
  expect refusal("units: km\n1 B\n2 3 C").starts_with(`2: expected 0 distances before "B"`)
}

const names: List<Text> = ["Ayr", "Fort William", `"29 Palms"`, "Stoke - Trent", "Köln"]

// The rows of a triangle, in which a name is one item. The figure 302 is in row 3 and column 2.
fn rows_of(shape: Shape, count: Int) -> List<List<Text>> {
  List.filled_by(count, row => {
    (first, end) = if shape == :lower { (0, row + 1) } else { (row, count) }
    List.filled_by(end - first, offset => {
      column = first + offset
      if column == row { names[row] } else { "{100 * row + column}" }
    })
  })
}

fn text_of(rows: [List<Text>]) -> Text { "units: km\n" + rows.map(row => row.join(" ")).join("\n") }

test "every figure of a whole triangle is read in its own row and column" {
  count = each(1..=5)
  chart = read("c", text_of(rows_of(each(Shape.all), count)))
  expect chart.towns.size == count and chart.entries.size == count * (count - 1) / 2
  expect chart.entries.all(entry => entry.figure.tenths == 10 * (100 * entry.row + entry.column))
}

test "a cell too many is refused, wherever it is and whatever it holds" {
  whole = rows_of(each(Shape.all), each(1..=5))
  for index, row in whole {
    for at in 0..=row.size {
      for cell in ["7", "1,204.5", "7!?", "-", "—", "?", "~7", "1O5", "0"] {
        var rows = copy whole
        rows[index].insert(at, cell)

        // "Ayr 7" is a good first row for an upper triangle of two towns, so the second is blamed.
        is_other_shape = whole.size == 2 and rows[0].size == 2 and at == 1 and index == 0
        expected = match cell {
          _ if not is_other_shape => "{index + 2}: expected "
          "1O5" => `2: "1O5" isn't a distance`
          "0" => "2: two towns can't be 0 apart"
          else => "3: expected 0 distances before"
        }

        expect refusal(text_of(rows)).starts_with(expected)
      }
    }
  }
}

// Every word of one to three dashes, of any kind.
fn dashes() -> List<Text> {
  kinds = ["-", "–", "—"]
  ends = ["", "-", "–", "—"]
  kinds.flat_map(a => ends.flat_map(b => ends.map(c => "{a}{b}{c}")))
}

test "any run of dashes is read as - is, in place of a cell or as one too many" {
  whole = rows_of(each(Shape.all), each(1..=3))
  for index, row in whole {
    for at in 0..=row.size {
      var extra = copy whole, replaced = copy whole
      extra[index].insert(at, "@")
      if at < row.size { replaced[index][at] = "@" }
      for text in [text_of(extra), text_of(replaced)] {
        plain = text.replace("@", "-")
        for word in dashes() {
          typed = text.replace("@", word)
          expect refusal(typed) == refusal(plain)
          if refusal(plain) == "accepted" { expect read("c", typed) == read("c", plain) }
        }
      }
    }
  }
}

test "dashes are part of a name between its words, or in quotes" {
  expect read("c", "units: km\nStoke -- Trent\n5 \"-- Cork\"").towns
    == ["Stoke -- Trent", "-- Cork"]
}

test "an extra figure that's mistyped isn't taken as part of a name" {
  expect refusal("units: km\nAyr\n5 l05 Bath").starts_with(`3: there's a figure inside "l05 Bath"`)
  expect refusal("units: km\nAyr (10) 20 30\nBath 5\nCork")
    .starts_with(`2: there's a figure inside "Ayr (10)"`)
}

// These are the limit of rule 7, which the README gives.
test "a slip that can't be told from a good row is read as one" {
  expect listing("units: km\nAyr\n5 Bath\n7 100 Mile House")
    == ["Bath/Ayr 5 km", "Mile House/Ayr 7 km", "Mile House/Bath 100 km"]
  expect listing("units: km\nAyr10 20 30\nBath -\nCork") == ["Ayr10/Bath 20 km", "Ayr10/Cork 30 km"]
  expect listing("units: km\nAyr\n5 miles Bath") == ["miles Bath/Ayr 5 km"]
  expect listing("units: km\nAyr\n5 n/a Bath") == ["n/a Bath/Ayr 5 km"]
}

// The README gives this limit too.
test "a mark that doesn't touch its figure is part of the name" {
  chart = read("c", "units: km\nAyr\n120 ! Bath")
  expect chart.towns == ["Ayr", "! Bath"] and not chart.entries[0].is_marked
}

// The figure 105, with any of its keys missed for another, or with a stray key anywhere.
fn mistypings() -> List<Text> {
  var all: List<Text> = ["−105", "１０５"]
  for key in 33..127 {
    if key == Int('"') or key == Int('#') { continue }  // These begin a name or a comment.
    typed = "{Char(u8(key))}"
    for at in 0..3 { all.push("105"[..at] + typed + "105"[at + 1..]) }
    for at in 0..=3 { all.push("105"[..at] + typed + "105"[at..]) }
  }

  all
}

test "a figure too many is refused, however it's mistyped" {
  whole = rows_of(each(Shape.all), 3)
  for figure in mistypings() {
    for index, row in whole {
      for at in 0..=row.size {
        var rows = copy whole
        rows[index].insert(at, figure)
        expect refusal(text_of(rows)).starts_with("{index + 2}: ")
      }
    }
  }
}

test "a figure too few is refused, wherever it was" {
  whole = rows_of(each(Shape.all), each(2..=5))
  for index, row in whole {
    for at, word in row {
      if word == names[index] { continue }
      var rows = copy whole
      _ = rows[index].remove(at)

      // A town by itself is a good first row for a lower triangle, so the second is blamed.
      line = if rows[0].size == 1 and index == 0 { 3 } else { index + 2 }
      expect refusal(text_of(rows)).starts_with("{line}: expected ")
    }
  }
}

test "a word isn't taken as a gap just because it begins with ~" {
  expect refusal("units: km\nAyr\n~169Fort William").starts_with(`3: "~169Fort" isn't a distance`)
  expect refusal("units: km\nAyr\n5 Bath\n7 ~Fort William")
    .starts_with(`4: "~Fort" isn't a distance`)
}

test "a cell that's run into its neighbor is refused, whatever it holds" {
  cell = each("7", "1,204.5", "7!?", "-", "—", "?", "~", "~7", "~112654.1!?")
  var whole = rows_of(each(Shape.all), each(2..=5))
  for index, edit row in whole {
    row = row.map(word => if word == names[index] { word } else { cell })
  }

  expect refusal(text_of(whole)) == "accepted"
  for index, row in whole {
    for at in 1..row.size {
      var rows = copy whole
      joined = row[at - 1] + rows[index].remove(at)
      rows[index][at - 1] = joined

      // A quote parts two words as well as a space does.
      if joined.has('"') {
        expect read("c", text_of(rows)) == read("c", text_of(whole))
      } else {
        expect refusal(text_of(rows)) != "accepted"
      }
    }
  }
}

test "of all the ways to fill three rows, only the two triangles are accepted" {
  var accepted = List<Text>()
  for counts in 0..4096 {
    // Each row has up to three figures before its name, and up to three after it.
    rows = List.filled_by(3, row => {
      (before, after) = ((counts >> (4 * row)) % 4, (counts >> (4 * row + 2)) % 4)
      "{"1 ".repeat(before)}T{row}{" 1".repeat(after)}"
    })

    if refusal("units: km\n{rows.join("\n")}") == "accepted" { accepted.push(rows.join("/")) }
  }

  expect accepted.sorted() == ["T0 1 1/T1 1/T2", "T0/1 T1/1 1 T2"]
}

test "a figure that's mistyped, negative or 0 is refused" {
  expect refusal("units: km\nA\n{each("1O5", "-4", ".5", "12,5", "1.204", "100000")} B")
    .contains("isn't a distance")
  expect refusal("units: km\nA\nl05 B").starts_with(`3: there's a figure inside "l05 B"`)
  expect refusal("units: km\nA\n0 B") == "3: two towns can't be 0 apart; write - for a gap"
}

test "a line that could begin a chart is never read as a row of one" {
  heading = each("units:", "Units:", "\tUNITS:") + each("km", " Miles", ` "km"`, " mi # page 4")
  expect refusal("{heading}\nAyr") == "accepted"

  // It takes the place of each town in turn, with the cells after it that an upper triangle needs.
  whole = rows_of(each(Shape.all), each(1..=3))
  for index, row in whole {
    var rows = copy whole
    at = row.find(names[index]) else panic("each row has its town")
    rows[index] = [heading] + row[at + 1..]
    expect refusal(text_of(rows)).starts_with("{index + 2}: a chart has only one line of units")
  }
}

test "any later line that begins with units: is refused, and no other" {
  expect refusal("units: km\n{each("units:", "units: yards", "units:5")}")
    .starts_with("2: a chart has only one line of units")
  expect read("c", "units: km\nUnits\n1 units: km").towns == ["Units", "units: km"]
  expect read("c", "units: km\n\"units:\" km").towns == ["units: km"]
}

test "other mistakes are named" {
  expect refusal("# nothing") == "0: the chart is empty"
  expect refusal("units: km") == "0: the chart has no towns"
  expect refusal(each("A\n1 B", "units: yards\nA")).starts_with("1: a chart begins with")
  expect refusal("units: km\nAyr\n1 AYR") == "3: AYR is already on line 2"
  expect refusal("units: km\nKöln\n1 KÖLN") == "3: KÖLN is already on line 2"
  expect refusal("units: km\nA\n1") == "3: this row has no town"
  expect refusal(each("units: km\n\"A", "units: km\n\" \"")).starts_with("2: quotes need")
  expect refusal("units: km\nA\u{1b}") == "2: this line has a control character"
}

test "a damaged chart is read or refused, without a panic or a hang" (position: u8, char: Char?) {
  var chars = "units: km\n\"A 1\" 1,000 - # c\nB b ~2\nC\n".char_list()
  index = Int(position) % chars.size
  if char is some(new) { chars[index] = new } else { chars.truncate(index) }
  text = chars.map(one => "{one}").join("")
  _ = tasks.isolated(limits: tasks.Limits { cpu: :total(1s) }, () => refusal(text).size)
}
