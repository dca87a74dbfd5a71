// Runs the real main on generated charts and options, and compares what it prints with the model.
import random
import server/scenarios { CommandResult, run_command, write_file }
import ./charts { Chart }
import ./main { refused, with_tool }
import ./model { Answers, Case, Night, Nights, Printed, Town, Towns }

fn run_on(case: Case, command: Str, input: Str = "") -> CommandResult {
  for index, chart in case.charts { write_file("c{index}", chart.file_text(case.has_lookalikes)) }
  run_command("{command} {case.arguments()}", input: input)
}

// Leaves out what the model doesn't decide: spacing, blank lines and the order of the notes.
fn printed(result: CommandResult) -> Printed {
  expect result.stderr == ""

  var lines = List<Text>(), notes = List<List<Text>>()
  for line in result.stdout.lines() {
    text = line.trim_prefix("# ")
    if text.starts_with("! ") or text.starts_with("? ") {
      notes.push([text])
    } else if not notes.is_empty() and text.strip_prefix("    ") is some(detail) {
      notes[notes.size - 1].push(detail)
    } else if not line.is_blank() {
      lines.push(line.words().list().join(" "))
    }
  }

  Printed { exit_code: result.exit_code, lines, notes: notes.sorted() }
}

// Generated cases are only worth running if what they print keeps showing each of these signs.
fn expect_reached(seen: Str, signs: [Str]) {
  for sign in signs { expect seen.count(sign) >= 5 }
}

test "check reports just what the model does" (case: Case) with scenarios {
  with_tool(() => {
    checked = run_on(case, "check")
    expect printed(checked) == case.check(case.notes(checked.stdout))
  })
}

fn run_tour(case: Case, plan: [Town]) -> CommandResult {
  run_on(case, "tour -", plan.map(town => town.spelled(case.has_lookalikes)).join("\n"))
}

// Where ways are equally short, the model takes the one that the program names.
fn answers_for(case: Case) -> Answers {
  every_pair = case.pairs().flat_map(((from, to)) => [from, to])
  legs = if every_pair.is_empty() { [] } else { printed(run_tour(case, every_pair)).lines }
  Answers.of(case, case.notes(run_on(case, "check").stdout), legs)
}

test "merge prints just what the model does" (case: Case) with scenarios {
  with_tool(() => {
    expect printed(run_on(case, "merge")) == answers_for(case).merge()
  })
}

test "tour prints just what the model does" (case: Case, plan: Towns) with scenarios {
  listed = plan.filter(town => case.towns().has(town))
  var stops = copy listed
  stops.dedup()

  with_tool(() => {
    result = run_tour(case, listed)
    if stops.size < 2 {
      expect result == refused("-: a tour needs at least two towns, one on each line")
    } else {
      expect printed(result) == answers_for(case).tour(stops)
    }
  })
}

test "check, merge and tour print what the model does, on busy charts" with scenarios {
  set_time_limit(120s)
  with_tool(() => {
    var rng = random.new(1), seen = ""
    for _ in 0..200 {
      case = Case.busy(edit rng)
      answers = answers_for(case)
      expect printed(run_on(case, "check")) == case.check(answers.notes)
      merged = run_on(case, "merge")
      expect printed(merged) == answers.merge()

      towns = rng.sample(case.towns(), rng.between(2, case.towns().size))
      stops = towns + towns[..rng.below(3)]
      toured = run_tour(case, stops)
      expect printed(toured) == answers.tour(stops)
      seen.add(merged.stdout + toured.stdout)
    }

    expect_reached(seen, [
      "the charts differ",
      "longer than the",
      "may be too short",
      "marked as in doubt",
      " ! estimate",
      " ? estimate",
      "!? estimate",
      "legs are estimated",
      "; over ",
      "  over ",
      "no distance, and the rest",
      "are taken as different towns",
    ])
  })
}

test "check and merge print what the model does, on charts joined in rings" with scenarios {
  set_time_limit(120s)
  with_tool(() => {
    var rng = random.new(5), chains = List<Text>()
    for _ in 0..200 {
      case = Case.in_rings(edit rng)
      answers = answers_for(case)
      expect printed(run_on(case, "check")) == case.check(answers.notes)
      expect printed(run_on(case, "merge")) == answers.merge()
      chains.extend(answers.notes.filter_map(note => note.lines[0].cut_text(" through ").1))
    }

    // The cases are only worth running if they keep reaching ways through one to four towns.
    for commas in 0..4 {
      expect chains.count(towns => towns.count(",") == commas) >= 5
    }
  })
}

// Returns the chart that's read from a printout's triangle and whatever follows it.
fn read_back(stdout: Str) -> Chart {
  triangle = stdout.split_text("\n\n").last() else panic("a split has at least one part")
  charts.read("saved", triangle)
}

// The words of a printed triangle's rows.
fn words_of(stdout: Str) -> List<Text> {
  rows = stdout.lines().filter(line => not line.starts_with("#"))
  rows.join(" ").words().map(word => "{word}")
}

test "saving a triangle never takes a figure out of doubt, or changes it" with scenarios {
  with_tool(() => {
    var rng = random.new(4), doubtful = 0
    for _ in 0..100 {
      saved = run_on(Case { ..Case.busy(edit rng), shape: :lower }, "merge").stdout
      write_file("saved", saved)

      // No figure is beyond this margin, so only the saved marks can raise a doubt.
      reread = words_of(run_command("merge saved --margin 99999mi").stdout)
      for at, word in words_of(saved) {
        if word.starts_with("~") { continue }
        figure = word.trim_chars(ascii_set("!?"))
        expect reread[at] == if figure == word { word } else { "{figure}?" }
        if figure != word { doubtful += 1 }
      }
    }

    expect doubtful >= 100
  })
}

// Expects a brief printout to differ only after the triangle's last row. Returns it.
fn checked_brief(case: Case, command: Str, input: Str = "") -> CommandResult {
  full = run_on(Case { ..case, is_brief: false }, command, input)
  brief = run_on(Case { ..case, is_brief: true }, command, input)
  expect (brief.exit_code, brief.stderr) == (full.exit_code, full.stderr)

  // None of the model's names begins with #.
  above_notes = full.stdout.cut_text("\n#").0.trim_suffix("\n")
  rest = brief.stdout.strip_prefix("{above_notes}\n") else panic("the rows differ: {brief.stdout}")
  expect rest.lines().all(line => line.starts_with("# ") and full.stdout.lines().has(line))
  expect read_back(brief.stdout) == read_back(full.stdout)
  brief
}

test "--brief changes only the notes, and keeps the model's, on busy charts" with scenarios {
  set_time_limit(120s)
  with_tool(() => {
    var rng = random.new(3), seen = "", bare = 0
    for _ in 0..100 {
      case = Case { ..Case.busy(edit rng), is_brief: true }
      answers = answers_for(case)
      expect run_on(case, "check") == run_on(Case { ..case, is_brief: false }, "check")
      merged = checked_brief(case, "merge")
      expect printed(merged) == answers.merge()

      stops = rng.sample(case.towns(), rng.between(2, case.towns().size))
      input = stops.map(town => town.spelled(case.has_lookalikes)).join("\n")
      expect printed(checked_brief(case, "tour -", input)) == answers.tour(stops)
      seen.add(merged.stdout + checked_brief(case, "plan -", input).stdout)
      if not merged.stdout.contains("#") { bare += 1 }
    }

    expect_reached(seen, [
      "the charts differ", "different towns", "!?", "~", " - ", "Reordered", "over ",
    ])
    expect bare >= 5
  })
}

// Expects the model's first line and then, exactly, the tour of its best order. Returns the output.
fn checked_plan(case: Case, nights: [Night]) -> Text {
  lines = nights.map(night => {
    "{if night.is_booked { "* " } else { "" }}{night.town.spelled(case.has_lookalikes)}"
  })

  result = run_on(case, "plan -", lines.join("\n"))
  stops = model.stops_of(nights)
  if stops.size < 2 {
    expect result == refused("-: a tour needs at least two towns, one on each line")
  } else {
    answers = answers_for(case)
    toured = run_tour(case, answers.best_order(stops))
    expect result
      == CommandResult { ..toured, stdout: "{answers.heading(stops)}\n\n{toured.stdout}" }
  }

  result.stdout
}

test "plan gives the tour of the model's best order" (case: Case, nights: Nights) with scenarios {
  with_tool(() => {
    _ = checked_plan(case, nights.filter(night => case.towns().has(night.town)))
  })
}

test "plan gives the tour of the model's best order, on busy charts" with scenarios {
  set_time_limit(120s)
  with_tool(() => {
    var rng = random.new(2), seen = ""
    for _ in 0..200 {
      case = Case.busy(edit rng)
      var towns = rng.sample(case.towns(), case.towns().size)
      for _ in 0..rng.below(3) { towns.insert(rng.below(towns.size + 1), towns[0]) }
      seen.add(checked_plan(case, towns.map(town => Night { town, is_booked: rng.chance(0.1) })))
    }

    expect_reached(seen, ["already the best", "listed: ~", "listed: unknown", " !?\n\n", "  over "])
    expect seen.count("Reordered") >= 50
  })
}
