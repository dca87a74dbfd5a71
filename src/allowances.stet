// How long a distance may be before it's reported, beside another one or as a day's drive.
import ./lengths { Figure, Length, Tenths, Unit }

// Thousandths are of the shorter distance. They're the tenths of a percentage, so 2.5% is 25.
pub type Allowance = thousandths(Tenths) | fixed(Figure)

pub fn Allowance.percent(whole: Int) -> Allowance { :thousandths(whole * 10) }

pub spec fn Allowance.is_beyond(self, longer: Length, shorter: Length) -> Bool {
  match self {
    :thousandths(tenths) => longer * 1000 > shorter * (1000 + tenths)
    :fixed(figure) => longer > shorter + figure.length()
  }
}

pub fn Allowance.is_exceeded(self, longer: Length, shorter: Length) -> Bool {
  claim result == @is_beyond(longer, shorter)

  excess = i128(longer) - shorter
  match self {
    :thousandths(tenths) => excess * 1000 > i128(shorter) * tenths
    :fixed(figure) => excess > figure.length()
  }
}

pub Allowance is Shown {
  fn text(self) -> Text {
    match self {
      :thousandths(tenths) => "{lengths.tenths_text(tenths)}%"
      :fixed(figure) => "{figure}"
    }
  }
}

pub Allowance is FromText {
  misfit = "has to be a percentage or a distance, such as 5%, 3mi or 5km"

  fn read(text: Str) -> Allowance? {
    end = text.bytes.skip(0, ascii_set("0123456789.,"))
    tenths = try lengths.read_tenths(text[..end])
    suffix = text[end..].trim()
    if suffix == "%" {
      :thousandths(tenths)
    } else {
      :fixed(Figure { tenths, unit: try Unit.read(suffix) })
    }
  }
}

// The most that's driven in a day without remark.
pub data LegLimit { figure: Figure } where figure.tenths > 0

pub LegLimit is Shown {
  fn text(self) -> Text { "{@figure}" }
}

pub LegLimit is FromText {
  misfit = "has to be a distance above 0, such as 150mi or 240km"

  fn read(text: Str) -> LegLimit? {
    :fixed(figure) = try Allowance.read(text) else return none
    if figure.tenths == 0 { none } else { LegLimit { figure } }
  }
}
