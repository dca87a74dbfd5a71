// Each line's number and words.
fn listing(text: Str) -> List<Text> {
  read_lines(text).map(line => "{line.number}: {join(line.words)}")
}

test "a no-break space parts words, as in text that's pasted from a web page" {
  expect listing("5\u{a0}Fort\u{a0} William") == ["1: 5 Fort William"]
}

test "a comment doesn't swallow the next line when its own ends oddly" {
  expect listing("Ayr\nBath # lunch{each("\r", "\u{2028}")}Cork\n")
    == ["1: Ayr", "2: Bath", "3: Cork"]
}

test "a # begins a comment without a space before it" {
  expect listing("5 Bath# checked") == ["1: 5 Bath"]
}

test "a comment changes nothing before it, unless it could be a name's number" (comment: Text) {
  line = each("", "units: km", "5 Bath", "Ayr 5", "Ayr ~5!?", `7 - "Camp #9"`, "“Camp#9” 7")
  on_one_line = unicode.words(comment).join(" ")
  before = "{line}{each("", " ")}"
  expect read_lines("{before}# {on_one_line}") == read_lines(line)

  if line != "" and on_one_line.char_list().first() is some(first) and unicode.is_digit(first) {
    expect read_lines("{before}#{on_one_line}") fails Mistake { line: some(1), .. }
  } else {
    expect read_lines("{before}#{on_one_line}") == read_lines(line)
  }
}

test "a name never loses its number: it's kept in quotes, and refused without them" (number: u16) {
  name = "{each("Camp ", "Camp", "Glen Nevis\u{a0}")}#{each("{number}", "{number}b", "１", "٢")}"
  (before, after) = each(("", ""), ("10 - ", ""), ("", " 10 -"), ("* ", " # two nights"))
  whole = unicode.words("{before}{name}").join(" ")
  expect listing("#{number}\n{before}\"{name}\"{after}")[0].starts_with("2: {whole}")
  expect read_lines("#{number}\n{before}{name}{after}") fails Mistake { line: some(2), .. }
}

test "a number is refused after a name in quotes too, but not further into a comment" {
  expect read_lines(each(`"Camp" #1`, `"Camp"#1`)) fails Mistake { line: some(1), .. }
  expect listing("Camp {each("# pitch #14", "##1", `#"1"`)}\n  #3 was closed") == ["1: Camp"]
}

// This is the limit that the README gives.
test "a # before a letter still begins a comment" { expect listing("Camp #A") == ["1: Camp"] }

// Every way that Unicode has to end a line.
table Ending          | typed: Str {
  lf                  | "\n"
  cr_lf               | "\r\n"
  cr                  | "\r"
  vertical_tab        | "\u{b}"
  form_feed           | "\u{c}"
  next_line           | "\u{85}"
  line_separator      | "\u{2028}"
  paragraph_separator | "\u{2029}"
}

table Sample   | typed: Str           | words: Str? {
  blank        | " "                  | none
  just_comment | "# page 4"           | none
  town         | "Fort William"       | "Fort William"
  quoted       | `7 - "Camp #9"`      | "7 - Camp #9"
  commented    | `5 Bath # a 6" nail` | "5 Bath"
}

test "each line is read by itself and counted, however it ends" (lines: List<(Sample, Ending)>) {
  var text = "", expected = List<Text>()
  for index, (sample, ending) in lines {
    text.add(sample.typed + ending.typed)
    if sample.words is some(words) { expected.push("{index + 1}: {words}") }
  }

  expect listing(text) == expected
}
