// What the files that people type have in common: lines of words, with comments and quoted names.
import unicode

// Something that has to be mended in a file. It has no line if it's about the whole file.
pub data Mistake { line: Int?, message: Text }

pub data Word { text: Text, is_quoted: Bool }

// A line that has at least one word.
pub data Line { number: Int, words: List<Word> }

// Returns the lines that aren't blank or just a comment.
pub fn read_lines(text: Str) -> List<Line> {
  var lines = List<Line>()
  for index, line in with_plain_endings(text.trim_prefix("\u{feff}")).lines() {
    number = index + 1
    words = read_words(line, number)
    if not words.is_empty() { lines.push(Line { number, words }) }
  }

  lines
}

// `lines` only knows LF and CR LF, so a comment would run on past any of Unicode's other endings.
fn with_plain_endings(text: Str) -> Text {
  var plain = text.replace("\r\n", "\n")
  for ending in ["\r", "\u{b}", "\u{c}", "\u{85}", "\u{2028}", "\u{2029}"] {
    plain = plain.replace(ending, "\n")
  }

  plain
}

fn read_words(line: Str, number: Int) -> List<Word> {
  // Some editors curl quotes as they're typed. Every second part is then inside quotes.
  straight = line.replace("“", `"`).replace("”", `"`)
  parts = straight.split('"').list()

  var words = List<Word>()
  for index, part in parts {
    is_quoted = index % 2 == 1
    if is_quoted and (index == parts.size - 1 or unicode.trim(part).is_empty()) {
      fail Mistake { line: number, message: "quotes need a name between them, and one at each end" }
    }

    (typed, comment) = if is_quoted { (part, none) } else { part.cut('#') }
    for text in unicode.words(typed) {
      if text.char_list().any(char => char.is_unsafe_to_print()) {
        fail Mistake { line: number, message: "this line has a control character" }
      }

      words.push(Word { text, is_quoted })
    }

    remark = comment else continue

    // Otherwise Camp #1 and Camp #2 would both be Camp.
    if not words.is_empty()
        and remark.char_list().first() is some(first)
        and unicode.is_digit(first) {
      message = "a # with a digit after it may be part of a name. "
        + "Put the name in quotes, or a space after the # if it begins a comment"
      fail Mistake { line: number, message }
    }

    break
  }

  words
}

// Returns the words with one space between them, however they were spaced.
pub fn join(words: [Word]) -> Text { words.map(word => word.text).join(" ") }
