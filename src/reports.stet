// Words what each command prints.
import unicode
import ./allowances { LegLimit }
import ./atlas { Atlas }
import ./charts { Shape }
import ./distances { Distances }
import ./findings { Findings }
import ./footnotes { as_comments }
import ./grids { Grid }
import ./lengths { Unit }
import ./notes { entry_notes, spelling_notes }
import ./plans
import ./roads { Town }
import ./tour_table { is_over, rows_of, total_row }
import ./tours { Itinerary }
import ./triangle

pub data Style { unit: Unit, shape: Shape, is_brief: Bool = false }

pub data Report { text: Text, needs_attention: Bool = false }

// Every likely copying error, and then a count.
pub fn check(atlas: Atlas, findings: Findings, unit: Unit) -> Report {
  claim if not findings.in_doubt.is_empty() { result.needs_attention }

  var text = ""
  for entry in findings.in_doubt {
    for note in entry_notes(atlas, findings, entry, unit) {
      text.add("{note.lines().join("\n")}\n\n")
    }
  }

  alike = spelling_notes(atlas)
  for note in alike { text.add("{note.lines().join("\n")}\n\n") }

  doubtful = findings.in_doubt.size + alike.size
  verdict = if doubtful == 0 { "none is in doubt" } else { "{doubtful} to look up again" }
  text.add("Checked {atlas.readings.size.with_noun("distance", "distances")} among ")
  text.add("{atlas.names.size.with_noun("town", "towns")}: {verdict}.\n")
  Report { text, needs_attention: doubtful > 0 }
}

// A triangle of every town.
pub fn merged(atlas: Atlas, findings: Findings, style: Style) -> Report {
  claim result.text.ends_with(as_comments(spelling_notes(atlas)))
  claim not result.needs_attention

  towns = List.filled_by(atlas.names.size, town => town)
  distances = Distances.among(atlas.roads, towns)
  Report { text: triangle_with_footnotes(atlas, findings, towns, distances, style) }
}

// The legs, their total, and a triangle of just the stops, in the order of their first visits.
pub fn tour(
  atlas: Atlas,
  findings: Findings,
  stops: [Town],
  longest: LegLimit?,
  style: Style,
) -> Report {
  proved require tours.is_tour(stops)
  claim before rows_of(_, _, legs, _, _) { tours.are_legs(atlas.roads, stops, legs) }
  claim any rows_of(_, _, legs, _, _) returned _ {
    result.needs_attention == legs.any(leg => leg.distance is :unknown or is_over(leg, longest))
  }

  claim result.text.ends_with(as_comments(spelling_notes(atlas)))

  towns = Set.of(stops).keys()
  distances = Distances.among(atlas.roads, towns)
  legs = tours.legs(atlas.roads, stops, distances)
  rows = rows_of(atlas, findings, legs, longest, style.unit)
  var text = unicode.format_table(rows.map(row => row.columns()), [:left, :right])
  text.add("\n{triangle_with_footnotes(atlas, findings, towns, distances, style)}")
  needs_attention = legs.any(leg => leg.distance is :unknown or leg.excess(longest) > 0)
  Report { text, needs_attention }
}

// A line that says whether the stops were reordered, and then the tour of their best order.
pub fn plan(
  atlas: Atlas,
  findings: Findings,
  itinerary: Itinerary,
  longest: LegLimit?,
  style: Style,
) -> Report {
  proved require tours.is_tour(itinerary.stops)
  claim fails == plans.has_too_many_free(itinerary)
  claim before tour(_, _, stops, _, _) { plans.is_plan(atlas.roads, itinerary, longest, stops) }
  claim before tour(its_atlas, its_findings, _, its_longest, its_style) {
    identical((its_atlas, its_findings, its_longest, its_style), (atlas, findings, longest, style))
  }

  claim if succeeds {
    any tour returned report {
      result.text.ends_with("\n\n" + report.text)
        and result.needs_attention == report.needs_attention
    }
  }

  claim if succeeds { result.text.ends_with(as_comments(spelling_notes(atlas))) }

  listed = itinerary.stops
  distances = Distances.among(atlas.roads, Set.of(listed).keys())
  stops = plans.best_stops(atlas, itinerary, distances, longest)
  heading = if stops == listed {
    "The order as listed is already the best."
  } else {
    total = total_row(findings, tours.legs(atlas.roads, listed, distances), style.unit)
    "Reordered. Total as listed: {total.amount} {total.marks}".trim_end()
  }

  report = tour(atlas, findings, stops, longest, style)
  Report { ..report, text: "{heading}\n\n{report.text}" }
}

fn triangle_with_footnotes(
  atlas: Atlas,
  findings: Findings,
  towns: [Town],
  distances: Distances,
  style: Style,
) -> Text {
  proved require distances.are_for(atlas.roads) and distances.cover(atlas.roads, towns)
  proved require towns.all_distinct(town => town)
  claim result.ends_with(as_comments(spelling_notes(atlas)))

  names = towns.map(town => atlas.names[town])
  grid = Grid.of(atlas.roads, findings, towns, distances, style.unit, style.shape)
  var text = triangle.draw(names, style.unit, style.shape, grid.rows)
  text.add(footnotes.of(atlas, findings, grid, style.unit, style.is_brief))
  text
}
