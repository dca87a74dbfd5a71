// Words the table of a tour: a row for each leg, and one for the total.
import ./allowances { LegLimit }
import ./atlas { Atlas }
import ./findings { Findings }
import ./lengths { Unit }
import ./marks
import ./phrases { from_to, through }
import ./tours { Leg }

// A line of a tour's table.
pub data Row { label: Text, amount: Text, marks: Text, remark: Text }

pub fn Row.columns(self) -> List<Text> { [@label, @amount, "{@marks} {@remark}".trim()] }

// A row for each leg, and then one for the total of them all.
pub fn rows_of(
  atlas: Atlas,
  findings: Findings,
  legs: [Leg],
  longest: LegLimit?,
  unit: Unit,
) -> List<Row> {
  claim result.size == legs.size + 1
  claim every at, leg in legs { result[at] == leg_row(atlas, findings, leg, longest, unit) }
  claim result[legs.size] == total_row(findings, legs, unit)

  legs.map(leg => leg_row(atlas, findings, leg, longest, unit)) + [total_row(findings, legs, unit)]
}

pub spec fn is_over(leg: Leg, longest: LegLimit?) -> Bool {
  leg.distance.length() is some(length)
    and longest is some(limit)
    and length > limit.figure.length()
}

fn leg_row(atlas: Atlas, findings: Findings, leg: Leg, longest: LegLimit?, unit: Unit) -> Row {
  claim if longest is some(limit) and is_over(leg, limit) {
    result.remark.ends_with("over " + unit.show(limit.figure.length()))
  } else {
    result.remark == explanation(atlas, leg)
  }

  claim marks.are_for_distance(findings, leg.pair(), leg.distance, result.marks)
  claim if leg.distance is :unknown {
    result.amount == "-"
  } else {
    result.amount == leg.distance.text(unit) + " " + unit.symbol
  }

  number = leg.distance.text(unit)
  Row {
    label: from_to(atlas, leg.from, leg.to),
    amount: if leg.distance is :unknown { number } else { "{number} {unit.symbol}" },
    marks: marks.of_entries(findings, marks.doubts_behind(findings, leg.pair(), leg.distance)),
    remark: remark_on(atlas, leg, longest, unit),
  }
}

fn remark_on(atlas: Atlas, leg: Leg, longest: LegLimit?, unit: Unit) -> Text {
  var remark = explanation(atlas, leg)
  if longest is some(limit) and leg.excess(limit) > 0 {
    if not remark.is_empty() { remark.add("; ") }
    remark.add("over {unit.show(limit.figure.length())}")
  }

  remark
}

fn explanation(atlas: Atlas, leg: Leg) -> Text {
  match leg.distance {
    :charted(_) => ""
    :estimate(chain) => {
      towns = if chain.towns[0] == leg.from { chain.towns } else { chain.towns.reversed() }
      "estimate, {through(atlas, towns)}"
    }
    :unknown => "no chain of known entries"
  }
}

pub fn total_row(findings: Findings, legs: [Leg], unit: Unit) -> Row {
  claim marks.are_for_total(findings, legs, result.marks)

  // A sum that leaves out a leg is never shown as the total, and an estimated one has a ~.
  claim if legs.any(leg => leg.distance is :unknown) {
    result.amount == "unknown"
  } else {
    tilde = if legs.any(leg => leg.distance is :estimate(_)) { "~" } else { "" }
    result.amount == tilde + unit.show(legs.sum(leg => leg.distance.length() else 0))
  }

  total_marks = marks.of_total(findings, legs)
  total = tours.total(legs)
  is_estimate = total.estimated_legs > 0
  sum = "{if is_estimate { "~" } else { "" }}{unit.show(total.length)}"
  if total.unknown_legs > 0 {
    missing = total.unknown_legs.with_noun("leg has", "legs have")
    remark = "{missing} no distance, and the rest come to {sum}"
    return Row { label: "Total", amount: "unknown", marks: total_marks, remark }
  }

  estimated = total.estimated_legs.with_noun("leg is", "legs are")
  remark = if is_estimate { "{estimated} estimated" } else { "" }
  Row { label: "Total", amount: sum, marks: total_marks, remark }
}
