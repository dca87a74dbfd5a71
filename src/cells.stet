// What a cell of a chart is: a gap, or a figure that may have a mark of doubt.
import ./lengths { Figure, Tenths, Unit }
import ./syntax { Mistake }

// A figure as it was copied. It's marked if it has a ! or a ? after it.
pub data Copied { figure: Figure, is_marked: Bool }

// This is true of a mistyped cell too, such as 1O5 or ~l5, so that it isn't taken as a name.
pub fn is_like_cell(text: Str) -> Bool { is_gap(text) or is_like_figure(text) }

fn is_like_figure(text: Str) -> Bool {
  text.starts_with("~")
    or (text.trim_chars(ascii_set("+-.,")).get(0) is some(first) and first.is_digit())
}

// An estimate from an earlier run is a gap, so that it can never come back as a known entry.
pub fn is_gap(text: Str) -> Bool {
  // The claims that no figure is lost let off whatever is a gap, so a figure must never be one.
  claim if text.get(0) is some(first) and first.is_digit() { not result }
  claim if text.starts_with("~") and text.bytes.any(byte => byte.is_letter()) { not result }

  match text.strip_prefix("~") {
    some(estimate) => estimate.trim_chars(ascii_set("0123456789.,!?")).is_empty()
    none => text == "?" or is_dashes(text)
  }
}

fn is_dashes(text: Str) -> Bool {
  for char in text.chars {
    if char is not '-' | '–' | '—' { return false }
  }

  not text.is_empty()
}

// A doubtful figure has !, ? or !? after it, whether it was typed or is in a printed triangle.
fn without_marks(text: Str) -> Str { text.trim_suffix("?").trim_suffix("!") }

fn tenths_of(text: Str) -> Tenths? { lengths.read_tenths(without_marks(text)) }

// The cell has this figure, in this unit, and keeps its mark.
pub spec fn holds(text: Str, unit: Unit, figure: Figure, is_marked: Bool) -> Bool {
  not is_gap(text)
    and tenths_of(text) == figure.tenths
    and figure.unit == unit
    and is_marked == (text.ends_with("!") or text.ends_with("?"))
}

// Returns none for a gap.
pub fn read(text: Str, unit: Unit, line: Int) -> Copied? {
  claim if succeeds {
    match result {
      some(copied) => holds(text, unit, copied.figure, copied.is_marked)
      none => is_gap(text)
    }
  }

  if is_gap(text) { return none }

  tenths = tenths_of(text) else {
    message = "\"{text}\" isn't a distance such as 85, 12.5 or 1,204, below 100,000. "
      + "If it's part of a town's name, put the name in quotes"
    fail Mistake { line, message }
  }

  // A 0 that stands for "unknown" would make every chain through it far too short.
  if tenths == 0 {
    fail Mistake { line, message: "two towns can't be 0 apart; write - for a gap" }
  }

  Copied { figure: Figure { tenths, unit }, is_marked: without_marks(text) != text }
}
