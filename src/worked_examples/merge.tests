// The triangle that `merge` prints, and reading it back.
import server/scenarios { CommandResult, run_command, write_file }
import ../main { with_tool }

test "merge prints one triangle, in the first chart's units" with scenarios {
  with_tool(() => {
    expect run_command("merge north south") == CommandResult {
      stdout: """
        units: miles
        Ayr
         10  Bath
         25   20  Cork
        ~35  ~30   10  Dover
        # ~ is an estimate, by the shortest chain of known entries.

        """,
    }
  })
}

test "the units and the shape can be chosen" with scenarios {
  with_tool(() => {
    expect run_command("merge south island --units miles --shape upper") == CommandResult {
      stdout: """
        units: miles
        Cork   10    -    -
            Dover    -    -
                   Uig  3.1
                       Wick
        # - means that no chain of known entries joins the two towns.

        """,
    }
  })
}

test "a merged chart reads back, and its estimates are still estimates" with scenarios {
  with_tool(() => {
    merged = run_command("merge north south").stdout
    write_file("merged", merged)
    expect run_command("merge merged") == CommandResult { stdout: merged }
  })
}

test "names that are refused without quotes are allowed in them, and printed in them"
    with scenarios {
  with_tool(() => {
    odd = """
      units: km
      "units: km"
      10 "-- Cork"
      12 7 "Camp #1" # 2 nights, pitch #14
      #3 was closed

      """
    write_file("odd.txt", odd)
    stdout = """
      units: km
      "units: km"
      10  "-- Cork"
      12   7  "Camp #1"

      """
    expect run_command("merge odd.txt") == CommandResult { stdout }
  })
}

test "a chart from a Windows editor, with every kind of gap, is printed plainly" with scenarios {
  with_tool(() => {
    rows = "Reno\r\n1,204.5\tFort  Bragg\r\n? 300 “29 Palms”\r\n~47? - 20 Indio\r\n"
    write_file("west.txt", "\u{feff}# page 4\r\nUnits: Kilometres\r\n\r\n{rows}")
    stdout = """
      units: km
      Reno
       1204.5  Fort Bragg
      ~1504.5      300  "29 Palms"
      ~1524.5     ~320       20  Indio
      # ~ is an estimate, by the shortest chain of known entries.

      """
    expect run_command("merge west.txt") == CommandResult { stdout }
  })
}
