// The legs, the total and the triangle of a tour, and `--longest`.
import server/scenarios { CommandResult, run_command, write_file }
import ../main { refused, with_tool }

test "a tour has its legs, its total and a triangle of just its stops" with scenarios {
  with_tool(() => {
    write_file("trip", "Dover\nAyr\nCork\nDover\n")
    stdout = """
      Dover to Ayr   ~35 mi  estimate, through Cork
      Ayr to Cork     25 mi
      Cork to Dover   10 mi
      Total          ~70 mi  1 leg is estimated

      units: miles
      Dover
      ~35  Ayr
       10   25  Cork
      # ~ is an estimate, by the shortest chain of known entries.

      """
    expect run_command("tour trip north south") == CommandResult { stdout }
  })
}

test "a tour with a leg that has no distance gets no total" with scenarios {
  with_tool(() => {
    stdout = """
      Ayr to Bath    10 mi
      Bath to Uig        -  no chain of known entries
      Total        unknown  1 leg has no distance, and the rest come to 10 mi

      units: miles
      Ayr
      10  Bath
       -   -  Uig
      # - means that no chain of known entries joins the two towns.

      """
    expect run_command("tour - north island", input: "Ayr\nBath\nUig")
      == CommandResult { exit_code: 1, stdout }
  })
}

test "a total is rounded once, so errors don't build up over the legs" with scenarios {
  with_tool(() => {
    result = run_command("tour - island --units miles", input: "Uig\nWick\n".repeat(50))
    expect result.stdout.contains("Total        307.6 mi\n")  // 99 times 3.1 would be 306.9.
  })
}

test "a tour ignores the * of a booked stop" with scenarios {
  with_tool(() => {
    expect run_command("tour - north", input: "* Ayr\nCork\n* Cork\nBath")
      == run_command("tour - north", input: "Ayr\nCork\nBath")
    expect run_command("tour - north", input: "Ayr\n* York")
      == refused(`- line 2: no chart has "York"`)
  })
}

test "a leg that's over the longest says so, in the units being printed" with scenarios {
  with_tool(() => {
    stdout = """
      Glasgow to Edinburgh    75.6 km  ! over 70.8 km
      Edinburgh to Perth      70.8 km
      Perth to Aberdeen      138.4 km  over 70.8 km
      Aberdeen to Oban      ~289.7 km  estimate, through Perth; over 70.8 km
      Oban to Perth          151.3 km  over 70.8 km
      Total                 ~725.8 km  ! 1 leg is estimated

      units: km
      Glasgow
        75.6!  Edinburgh
        99.8     70.8   Perth
       236.6    204.4    138.4   Aberdeen
       156.1    197.9    151.3   ~289.7   Oban
      # ~ is an estimate, by the shortest chain of known entries.
      # A marked distance rests on an entry that's in doubt:
      # ! Edinburgh to Glasgow: the charts differ by more than 5%
      #     47 mi (75.6 km) in scotland.txt line 3, which is used
      #     86 km in borders.txt line 3

      """
    input = "Glasgow\n* Edinburgh\nPerth\nAberdeen\nOban\nPerth\n"
    expect run_command("tour - scotland.txt borders.txt --longest 44mi --units km", input: input)
      == CommandResult { exit_code: 1, stdout }
  })
}

test "a leg is over by its exact length, and never if it has no distance" with scenarios {
  with_tool(() => {
    input = "Cork\nDover"  // 16.1 km is 10.004 miles.
    expect run_command("tour - south --longest 16.1km", input: input)
      == run_command("tour - south", input: input)
    over = run_command("tour - south --longest 10mi", input: input)
    expect over.exit_code == 1 and over.stdout.starts_with("Cork to Dover  16.1 km  over 16.1 km\n")
    expect run_command("tour - north island --longest 0.1km", input: "Ayr\nUig")
      == run_command("tour - north island", input: "Ayr\nUig")
  })
}

test "the longest leg changes nothing in check or merge, and has to be a distance" with scenarios {
  with_tool(() => {
    command = each("check slip south", "merge slip south")
    expect run_command("{command} --longest 1mi") == run_command(command)
    result = run_command("{command} --longest {each("5%", "0mi", "0")}")
    expect result.exit_code == 2 and result.stdout == ""
    expect result.stderr.contains("has to be a distance above 0")
  })
}
