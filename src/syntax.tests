// Each line's number and words.
fn listing(text: Str) -> List<Text> {
  read_lines(text).map(line => "{line.number}: {join(line.words)}")
}

test "a comment doesn't swallow the next line when its own ends oddly" {
  expect listing("Ayr\nBath # lunch{each("\r", "\u{2028}")}Cork\n")
    == ["1: Ayr", "2: Bath", "3: Cork"]
}
