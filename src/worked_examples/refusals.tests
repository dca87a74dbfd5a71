// Charts and itineraries that are refused, and the reasons that are given.
import server/scenarios { CommandResult, run_command, write_file }
import ../main { refused, with_tool }
import ../samples { road_chart }

test "a chart that can't be read is named, and nothing is printed" with scenarios {
  with_tool(() => {
    write_file("twice", "units: km\nA\n1 A")
    write_file("latin", [u8(0xf6)])
    write_file("empty", "")
    expect run_command("merge north twice") == refused("twice line 3: A is already on line 2")
    expect run_command("merge latin") == refused("latin: save this as plain text, in UTF-8")
    expect run_command("merge empty") == refused("empty: the chart is empty")
    expect run_command("merge lost") == refused("lost: no such file or folder")
    expect run_command("merge").exit_code == 2
  })
}

test "a row with a figure too few is refused" with scenarios {
  with_tool(() => {
    write_file("short.txt", "units: miles\nAyr\n10 Bath\n25 Cork\n40 30 15 Deal\n")
    reason = `expected 2 distances before "Cork", but found 1 `
      + "(a lower triangle has one before the name for each town above; write - for a gap)"
    expect run_command("check short.txt") == refused("short.txt line 4: {reason}")
  })
}

test "a figure above 99,999.9 is refused, even in a merged chart" with scenarios {
  with_tool(() => {
    write_file("far", "units: miles\nAyr\n62,138 Bath")
    write_file("merged", run_command("merge far --units km").stdout)
    result = run_command("merge merged")
    expect result.exit_code == 2 and result.stderr.contains(`"100001.4" isn't a distance`)
  })
}

test "a name that a # would cut short is refused, in a chart or an itinerary" with scenarios {
  with_tool(() => {
    write_file("a.txt", "units: miles\nAyr\n10 Camp #1\n")
    write_file("b.txt", "units: miles\nBath\n5 Camp #2\n")
    reason = "a # with a digit after it may be part of a name. "
      + "Put the name in quotes, or a space after the # if it begins a comment"
    expect run_command("tour - a.txt b.txt", input: "Ayr\nBath\n")
      == refused("a.txt line 3: {reason}")

    write_file("trip", "#1 is home\nAyr\nBath #2\n")
    expect run_command("{each("tour", "plan")} trip north") == refused("trip line 3: {reason}")
  })
}

test "a run of dashes is a gap, so an extra one is refused" with scenarios {
  with_tool(() => {
    write_file(
      "extra.txt",
      each(
        "units: miles\nAyr 10 7\nBath -- 5\nCork\n",
        "units: miles\nAyr\n10 Bath\n7 5 -- Cork\n",
      ),
    )
    result = run_command("merge extra.txt")
    expect result.exit_code == 2 and result.stdout == ""
    expect result.stderr.starts_with("mileage: extra.txt line ")
      and result.stderr.contains(": expected ")

    write_file("ring.txt", "units: miles\nAyr\n10 Bath\n-- 10 Cork\n36 —— 10 Deal\n")
    stdout = """
      units: miles
      Ayr
       10  Bath
      ~20   10  Cork
       36  ~20   10  Deal
      # ~ is an estimate, by the shortest chain of known entries.

      """
    expect run_command("merge ring.txt") == CommandResult { stdout }
  })
}

test "a second line of units is refused" with scenarios {
  with_tool(() => {
    write_file("twice.txt", "units: miles\nUnits: km\n10 Bath\n")
    reason = "a chart has only one line of units. If this is a town, put its name in quotes"
    expect run_command("check twice.txt") == refused("twice.txt line 2: {reason}")
  })
}

test "a stop that no chart has is named" with scenarios {
  with_tool(() => {
    write_file("trip", "Ayr\nYork")
    expect run_command("tour trip north") == refused(`trip line 2: no chart has "York"`)
  })
}

test "a stop that has lost its accent is refused, with the chart's spelling" with scenarios {
  with_tool(() => {
    write_file("alps.txt", "units: km\nMunich\n52 Bad Tölz\n")
    expect run_command("tour - alps.txt", input: "Munich\nbad tolz\n")
      == refused(`- line 2: no chart has "bad tolz". Did you mean "Bad Tölz"?`)
  })
}

test "a tour that's refused prints no warning about spellings" with scenarios {
  with_tool(() => {
    expect run_command("tour - swiss german", input: "Zurich\nYork")
      == refused(`- line 2: no chart has "York"`)
  })
}

test "a plan with 17 stops between two fixed ones is refused" with scenarios {
  with_tool(() => {
    towns = "ABCDEFGHIJKLMNOPQRS".char_list().map(letter => "{letter}ton")
    write_file("road.txt", road_chart(towns, 10))
    reason = "-: there are 17 stops between Aton and Ston, and a plan can reorder at most 16 in a "
      + "row. A * and a space before a stop's name would split them"
    expect run_command("plan - road.txt", input: towns.join("\n")) == refused(reason)
    expect run_command("tour - road.txt", input: towns.join("\n")).exit_code == 0
  })
}

test "a plan with too many stops in a row names its itinerary's file" with scenarios {
  with_tool(() => {
    towns = "ABCDEFGHIJKLMNOPQRST".char_list().map(letter => "{letter}ton")
    write_file("road.txt", road_chart(towns, 10))
    write_file("ideas.txt", towns.join("\n").replace("Bton", "* Bton"))
    result = run_command("plan ideas.txt road.txt")
    expect result.exit_code == 2 and result.stdout == ""
    expect result.stderr.starts_with("mileage: ideas.txt: there are 17 stops between Bton and Tton")
  })
}

test "a plan is refused just as a tour is" with scenarios {
  with_tool(() => {
    (arguments, input) = each(
      ("- swiss german", "Zurich\nYork"),
      ("- swiss german", "Zurich\n* Zurich"),
      ("- swiss german", "Zurich\n*\nBasel"),
      ("- swiss german", "Zurich\n*Basel"),
      ("- swiss lost", "Geneva\nBasel"),
      ("lost swiss", ""),
    )
    result = run_command("plan {arguments}", input: input)
    expect result.exit_code == 2 and result.stdout == ""
    expect result == run_command("tour {arguments}", input: input)
  })
}
