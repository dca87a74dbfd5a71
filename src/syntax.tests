// Each line's number and words.
fn listing(text: Str) -> List<Text> {
  read_lines(text).map(line => "{line.number}: {join(line.words)}")
}

test "a no-break space parts words, as in text that's pasted from a web page" {
  expect listing("5\u{a0}Fort\u{a0} William") == ["1: 5 Fort William"]
}

test "a comment doesn't swallow the next line when its own ends oddly" {
  expect listing("Ayr\nBath # lunch{each("\r", "\u{2028}")}Cork\n")
    == ["1: Ayr", "2: Bath", "3: Cork"]
}

test "a # begins a comment without a space before it" {
  expect listing("5 Bath# checked") == ["1: 5 Bath"]
}

test "a comment changes nothing before it, whatever it says" (comment: Text) {
  line = each("", "units: km", "5 Bath", "Ayr 5", "Ayr ~5!?", `7 - "Camp #9"`, "“Camp#9” 7")
  on_one_line = unicode.words(comment).join(" ")
  expect read_lines("{line}{each("", " ")}#{on_one_line}") == read_lines(line)
}

// Every way that Unicode has to end a line.
table Ending          | typed: Str {
  lf                  | "\n"
  cr_lf               | "\r\n"
  cr                  | "\r"
  vertical_tab        | "\u{b}"
  form_feed           | "\u{c}"
  next_line           | "\u{85}"
  line_separator      | "\u{2028}"
  paragraph_separator | "\u{2029}"
}

table Sample   | typed: Str           | words: Str? {
  blank        | " "                  | none
  just_comment | "# page 4"           | none
  town         | "Fort William"       | "Fort William"
  quoted       | `7 - "Camp #9"`      | "7 - Camp #9"
  commented    | `5 Bath # a 6" nail` | "5 Bath"
}

test "each line is read by itself and counted, however it ends" (lines: List<(Sample, Ending)>) {
  var text = "", expected = List<Text>()
  for index, (sample, ending) in lines {
    text.add(sample.typed + ending.typed)
    if sample.words is some(words) { expected.push("{index + 1}: {words}") }
  }

  expect listing(text) == expected
}
