// The warnings about names that may be one town.
import server/scenarios { CommandResult, run_command, write_file }
import ../main { with_tool }

test "check points out a town that's spelled two ways" with scenarios {
  with_tool(() => {
    write_file("dotted", "units: km\nCork. 5\nEnnis")
    stdout = """
      ? "Cork" and "Cork." are taken as different towns
          If they're the same, spell them alike, so that the charts are joined there

      Checked 4 distances among 5 towns: 1 to look up again.

      """
    expect run_command("check north dotted") == CommandResult { exit_code: 1, stdout }
  })
}

test "check points out every such town" with scenarios {
  with_tool(() => {
    write_file("dotted", "units: km\nCork. 5\nAyr.")
    stdout = run_command("check north dotted").stdout
    expect stdout.contains(`? "Ayr" and "Ayr."`) and stdout.contains(`? "Cork" and "Cork."`)
  })
}

test "check points out a town whose accent one chart leaves off" with scenarios {
  with_tool(() => {
    stdout = """
      ? "Zürich" and "Zurich" are taken as different towns
          If they're the same, spell them alike, so that the charts are joined there

      Checked 9 distances among 6 towns: 1 to look up again.

      """
    expect run_command("check swiss german") == CommandResult { exit_code: 1, stdout }
  })
}

test "merge ends by warning of two spellings, and its triangle still reads back" with scenarios {
  with_tool(() => {
    stdout = """
      units: km
      Geneva
       280  Zürich
       250    85  Basel
      ~335  ~170    85  Zurich
      ~515  ~350   265   205  Stuttgart
      ~645  ~480   395   315   230  Munich
      # ~ is an estimate, by the shortest chain of known entries.
      # ? "Zürich" and "Zurich" are taken as different towns
      #     If they're the same, spell them alike, so that the charts are joined there

      """
    expect run_command("merge swiss german") == CommandResult { stdout }
    write_file("saved", stdout)
    expect run_command("merge saved") == CommandResult { stdout }
  })
}

test "a tour ends by warning of a stop that's spelled two ways" with scenarios {
  with_tool(() => {
    write_file("trip", "Geneva\nZürich\nStuttgart\nMunich\n")
    stdout = """
      Geneva to Zürich      280 km
      Zürich to Stuttgart  ~350 km  estimate, through Basel
      Stuttgart to Munich   230 km
      Total                ~860 km  1 leg is estimated

      units: km
      Geneva
       280  Zürich
      ~515  ~350  Stuttgart
      ~645  ~480   230  Munich
      # ~ is an estimate, by the shortest chain of known entries.
      # ? "Zürich" and "Zurich" are taken as different towns
      #     If they're the same, spell them alike, so that the charts are joined there

      """
    expect run_command("tour trip swiss german") == CommandResult { stdout }
  })
}

test "a tour warns of two spellings that aren't among its stops" with scenarios {
  with_tool(() => {
    write_file("a.txt", "units: miles\nTruro\n25 St. Ives\n")
    write_file("b.txt", "units: miles\nSt Ives\n9 Penzance\n")
    stdout = """
      Truro to Penzance        -  no chain of known entries
      Total              unknown  1 leg has no distance, and the rest come to 0 mi

      units: miles
      Truro
      -  Penzance
      # - means that no chain of known entries joins the two towns.
      # ? "St. Ives" and "St Ives" are taken as different towns
      #     If they're the same, spell them alike, so that the charts are joined there

      """
    expect run_command("tour - a.txt b.txt", input: "Truro\nPenzance\n")
      == CommandResult { exit_code: 1, stdout }
  })
}

test "warnings about spellings follow the other notes, with no blank line" with scenarios {
  with_tool(() => {
    write_file("a.txt", "units: km\nKöln\n30 Bonn\n40 70 Düsseldorf\n")
    write_file("b.txt", "units: km\nBonn\n40 Köln\n70 40 Dusseldorf\n")
    write_file("c.txt", "units: km\nKoln\n70 Aachen\n")
    stdout = """
      Bonn to Köln  30 km  !
      Total         30 km  !

      units: km
      Bonn
      30!  Köln
      # A marked distance rests on an entry that's in doubt:
      # ! Köln to Bonn: the charts differ by more than 5%
      #     30 km in a.txt line 3, which is used
      #     40 km in b.txt line 3
      # ? "Köln" and "Koln" are taken as different towns
      #     If they're the same, spell them alike, so that the charts are joined there
      # ? "Düsseldorf" and "Dusseldorf" are taken as different towns
      #     If they're the same, spell them alike, so that the charts are joined there

      """
    expect run_command("tour - a.txt b.txt c.txt", input: "Bonn\nKöln\n")
      == CommandResult { stdout }
  })
}

test "names that differ only in case are one town, and get no warning" with scenarios {
  with_tool(() => {
    write_file("a.txt", "units: km\nZürich\n85 Basel\n")
    write_file("b.txt", "units: km\nZÜRICH\n85 basel\n")
    expect run_command("merge a.txt b.txt")
      == CommandResult { stdout: "units: km\nZürich\n85  Basel\n" }
  })
}
