// What `check` finds, and how it cites the charts.
import server/scenarios { CommandResult, run_command, write_file }
import ../main { with_tool }

test "check passes charts that agree" with scenarios {
  with_tool(() => {
    expect run_command("check north south")
      == CommandResult { stdout: "Checked 4 distances among 4 towns: none is in doubt.\n" }
  })
}

test "check cites both charts of a disagreement, and all sides of a shortcut" with scenarios {
  with_tool(() => {
    stdout = """
      ! Ayr to Bath: the charts differ by more than 5%
          10 mi in slip line 3, which is used
          19 km (11.8 mi) in rival line 2

      ? Ayr to Cork: more than 20% longer than the 30 mi through Bath
          52 mi in slip line 4
          Ayr to Bath is 10 mi in slip line 3
          Bath to Cork is 20 mi in slip line 4

      Checked 3 distances among 3 towns: 2 to look up again.

      """
    expect run_command("check slip rival") == CommandResult { exit_code: 1, stdout }
  })
}

test "an entry that's much longer than a chain of three is flagged, and still used" with scenarios {
  with_tool(() => {
    write_file("ring.txt", "units: miles\nAyr\n10 Bath\n- 10 Cork\n900 - 10 Deal\n")
    stdout = """
      ? Ayr to Deal: more than 20% longer than the 30 mi through Bath, Cork
          900 mi in ring.txt line 5
          Ayr to Bath is 10 mi in ring.txt line 3
          Bath to Cork is 10 mi in ring.txt line 4
          Cork to Deal is 10 mi in ring.txt line 5

      Checked 4 distances among 4 towns: 1 to look up again.

      """
    expect run_command("check ring.txt") == CommandResult { exit_code: 1, stdout }
    expect run_command("tour - ring.txt", input: "Deal\nAyr").stdout
      .starts_with("Deal to Ayr  900 mi  ?\n")
  })
}

test "a figure that has lost a digit is named first, and marked in a tour" with scenarios {
  with_tool(() => {
    write_file("short", "units: km\nA\n100 B\n200 10 C\n300 200 100 D")
    stdout = run_command("check short").stdout
    expect stdout.starts_with("? B to C: may be too short, as it makes 2 others look too long\n")
    expect stdout.ends_with("3 to look up again.\n")
    expect run_command("tour - short", input: "B\nC").stdout.starts_with("B to C  10 km  ?\n")
  })
}

test "the tolerance and the margin can be chosen" with scenarios {
  with_tool(() => {
    expect run_command("check north rival --tolerance 18%").exit_code == 1
    expect run_command("check north rival --tolerance 18.1%").exit_code == 0
    expect run_command("check north rival --tolerance 2.9km").exit_code == 1
    expect run_command("check north rival --tolerance 3km").exit_code == 0
    expect run_command("check slip --margin 21.9mi").exit_code == 1
    expect run_command("check slip --margin 22mi").exit_code == 0
    expect run_command("check north --tolerance 5").exit_code == 2
  })
}

test "check lists disputes, short entries, long ones, marked ones and then spellings"
    with scenarios {
  with_tool(() => {
    write_file("a.txt", "units: km\nAyr\n100 Bath\n200 10 Cork\n300 200 100 Deal\n")
    write_file("b.txt", "units: km\nDeal 80?\nÉvian\n")
    write_file("c.txt", "units: km\nCork\n110 Deal\n- - Evian\n")
    stdout = """
      ! Cork to Deal: the charts differ by more than 5%
          100 km in a.txt line 5, which is used
          110 km in c.txt line 3

      ? Bath to Cork: may be too short, as it makes 2 others look too long
          10 km in a.txt line 4

      ? Ayr to Cork: more than 20% longer than the 110 km through Bath
          200 km in a.txt line 4
          Ayr to Bath is 100 km in a.txt line 3
          Bath to Cork is 10 km in a.txt line 4

      ? Bath to Deal: more than 20% longer than the 110 km through Cork
          200 km in a.txt line 5
          Bath to Cork is 10 km in a.txt line 4
          Cork to Deal is 100 km in a.txt line 5

      ? Deal to Évian: marked as in doubt in the chart
          80 km in b.txt line 2

      ? "Évian" and "Evian" are taken as different towns
          If they're the same, spell them alike, so that the charts are joined there

      Checked 7 distances among 6 towns: 6 to look up again.

      """
    expect run_command("check a.txt b.txt c.txt") == CommandResult { exit_code: 1, stdout }
  })
}

test "charts may differ by exactly a fixed tolerance, and no more" with scenarios {
  with_tool(() => {
    write_file("a.txt", "units: miles\nAyr\n100 Bath\n150 80 Cork\n")
    write_file("b.txt", "units: miles\nAyr 103 153.1\nBath 80\nCork\n")
    stdout = """
      ! Ayr to Cork: the charts differ by more than 3 mi
          150 mi in a.txt line 4, which is used
          153.1 mi in b.txt line 2

      Checked 3 distances among 3 towns: 1 to look up again.

      """
    expect run_command("check a.txt b.txt --tolerance 3mi")
      == CommandResult { exit_code: 1, stdout }
  })
}

test "long entries are listed in the charts' order, with a third town or without" with scenarios {
  with_tool(() => {
    write_file("ring", "units: km\nP\n10 Q\n- 10 R\n900 - 10 S")
    write_file("upper", "units: km\nT 10 - 900\nU 10 -\nV 10\nW")
    lines = run_command("check upper slip ring").stdout.lines()
    expect lines.filter(line => line.starts_with("?")).map(line => line.cut(':').0)
      == ["? T to W", "? Ayr to Cork", "? P to S"]
  })
}
