// Distances in miles and kilometers: reading, converting and printing them.

// A length in tenths of a millimeter. A tenth of a mile and a tenth of a kilometer are both whole
// numbers of those, so nothing is rounded until it's printed.
pub type Length = Int

pub table Unit | symbol: Str | one_tenth: Length {
  miles        | "mi"        | 1_609_344
  km           | "km"        | 1_000_000
}

pub fn Unit.read(word: Str) -> Unit? {
  match word.lower_ascii() {
    "mi" | "mile" | "miles" => :miles
    "km" | "kilometer" | "kilometers" | "kilometre" | "kilometres" => :km
    else => none
  }
}

// A number as it's written, counted in tenths. The largest, 99,999.9, is over twice around the
// world in either unit, so anything larger is two figures that have run together.
pub type Tenths = Int where 0 <= it <= 999_999

// Reads a number such as 7, 12.5 or 1,204. A European 12,5 or 1.204 is refused, and not misread.
pub fn read_tenths(word: Str) -> Tenths? {
  (whole, fraction) = word.cut('.')
  tenth = fraction else "0"
  (thousands, rest) = whole.cut(',')
  if thousands.is_empty() or tenth.size != 1 { return none }
  if rest is some(units) and (units.size != 3 or thousands.starts_with("0")) { return none }
  Tenths.of(try "{thousands}{rest else ""}{tenth}".parse_digits(10))
}

pub fn tenths_text(tenths: i128) -> Text {
  if tenths % 10 == 0 { "{tenths / 10}" } else { "{tenths / 10}.{tenths % 10}" }
}

// A distance as a chart gives it.
pub data Figure { tenths: Tenths, unit: Unit }

pub fn Figure.length(self) -> Length {
  // A mile is 1.609344 km, and a kilometer is ten million tenths of a millimeter.
  claim if @unit == :km { result * 10 == @tenths * 10_000_000 }
  claim if @unit == :miles { result * 10 * 1_000_000 == @tenths * 10_000_000 * 1_609_344 }

  @tenths * @unit.one_tenth
}

pub Figure is Shown {
  fn text(self) -> Text { "{tenths_text(@tenths)} {@unit.symbol}" }
}

// Rounds a length to the nearest tenth of this unit. It takes an i128 so that any total fits.
fn Unit.tenths_in(self, length: i128) -> i128 {
  require length >= 0
  claim -@one_tenth < 2 * (result * @one_tenth - length) <= @one_tenth

  (length + @one_tenth / 2) / @one_tenth
}

// A figure that's printed in its own unit is the one that was copied.
pub proof fn own_unit_is_exact(figure: Figure) {
  claim figure.unit.tenths_in(figure.length()) == figure.tenths
}

// Prints a length as a bare number of this unit.
pub fn Unit.number(self, length: i128) -> Text { tenths_text(@tenths_in(length)) }

pub fn Unit.show(self, length: i128) -> Text { "{@number(length)} {@symbol}" }
