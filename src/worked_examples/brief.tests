// What `--brief` leaves off, and what it keeps.
import server/scenarios { CommandResult, run_command, write_file }
import ../main { with_tool }

test "a brief merge ends at the triangle's last row" with scenarios {
  with_tool(() => {
    write_file("west.txt", "units: miles\nAyr\n37 Glasgow\n- 59 Perth\n- - - Lerwick\n")
    stdout = """
      units: miles
      Ayr
       37  Glasgow
      ~96   59  Perth
        -    -    -  Lerwick

      """
    arguments = each("--brief merge west.txt", "merge --brief west.txt", "merge west.txt --brief")
    expect run_command(arguments) == CommandResult { stdout }
  })
}

test "a brief triangle keeps its shape, its spacing and its marks" with scenarios {
  with_tool(() => {
    write_file("rhine.txt", "units: km\nBonn 30 75\nKöln 45\nEssen\n")
    write_file("ruhr.txt", "units: miles\nKöln\n28 Essen\n90 20 Dortmund\n")
    stdout = """
      units: km
      Bonn       30       75   ~107.2
               Köln       45    144.8?
                       Essen     32.2
                             Dortmund

      """
    expect run_command("merge rhine.txt ruhr.txt --shape upper --brief") == CommandResult { stdout }
  })
}

test "a triangle that has no notes loses nothing by being brief" with scenarios {
  with_tool(() => {
    write_file("west.txt", "units: km\nAyr\n60 Glasgow\n150 95 Perth\n")
    expect run_command("merge west.txt --units miles --brief")
      == CommandResult { stdout: "units: miles\nAyr\n37.3  Glasgow\n93.2    59  Perth\n" }
  })
}

test "a brief tour keeps the marks and words of its legs, and its exit code" with scenarios {
  with_tool(() => {
    stdout = """
      Perth to Aberdeen            86 mi
      Aberdeen to Fort William   ~169 mi  estimate, through Inverness; over 150 mi
      Fort William to Inverness    65 mi
      Inverness to Perth          312 mi  ? over 150 mi
      Total                      ~632 mi  ? 1 leg is estimated

      units: miles
      Perth
        86   Aberdeen
       103   ~169   Fort William
       312?   104     65   Inverness

      """
    input = "Perth\nAberdeen\nFort William\nInverness\nPerth\n"
    expect run_command("tour - miscopied.txt --brief --longest 150mi", input: input)
      == CommandResult { exit_code: 1, stdout }
  })
}

test "a brief tour keeps a leg that begins with #" with scenarios {
  with_tool(() => {
    write_file("isles.txt", "units: km\n\"#9 Camp\"\n12.5 Oban\n- - Tiree\n")
    stdout = """
      #9 Camp to Oban  12.5 km
      Oban to Tiree          -  no chain of known entries
      Total            unknown  1 leg has no distance, and the rest come to 12.5 km

      units: km
      "#9 Camp"
      12.5  Oban
         -     -  Tiree

      """
    expect run_command("tour --brief - isles.txt", input: "\"#9 Camp\"\nOban\nTiree\n")
      == CommandResult { exit_code: 1, stdout }
  })
}

test "a brief tour has both marks of its estimates, and cites only the dispute" with scenarios {
  with_tool(() => {
    write_file("a.txt", "units: miles\nAyr\n10 Bath\n- 20 Cork\n- - 30? Deal\n")
    write_file("b.txt", "units: miles\nAyr\n12 Bath\n")
    stdout = """
      Deal to Ayr  ~60 mi  !? estimate, through Cork, Bath
      Ayr to Cork  ~30 mi  ! estimate, through Bath
      Total        ~90 mi  !? 2 legs are estimated

      units: miles
      Deal
      ~60!?  Ayr
       30?   ~30!   Cork
      # ! Ayr to Bath: the charts differ by more than 5%
      #     10 mi in a.txt line 3, which is used
      #     12 mi in b.txt line 3

      """
    expect run_command("tour - a.txt b.txt --brief", input: "Deal\nAyr\nCork\n")
      == CommandResult { stdout }
  })
}

test "a brief plan keeps its first line" with scenarios {
  with_tool(() => {
    write_file(
      "trip.txt",
      "Edinburgh\nInverness\nGlasgow\nFort William\n* Aberdeen\nPerth\nEdinburgh\n",
    )
    stdout = """
      Reordered. Total as listed: ~734 mi

      Edinburgh to Glasgow        47 mi
      Glasgow to Fort William    108 mi
      Fort William to Inverness   65 mi
      Inverness to Aberdeen      104 mi
      Aberdeen to Perth           86 mi
      Perth to Edinburgh          44 mi
      Total                      454 mi

      units: miles
      Edinburgh
        47   Glasgow
       132    108   Fort William
       157    170     65   Inverness
       127    147   ~169    104   Aberdeen
        44     62    103    312?    86   Perth

      """
    expect run_command("plan trip.txt miscopied.txt --brief") == CommandResult { stdout }
  })
}

test "check accepts --brief, and prints all of its notes" with scenarios {
  with_tool(() => {
    stdout = """
      ? Perth to Inverness: more than 20% longer than the 168 mi through Fort William
          312 mi in miscopied.txt line 6
          Perth to Fort William is 103 mi in miscopied.txt line 7
          Fort William to Inverness is 65 mi in miscopied.txt line 7

      Checked 19 distances among 7 towns: 1 to look up again.

      """
    expect run_command("check miscopied.txt --brief") == CommandResult { exit_code: 1, stdout }
  })
}

test "a brief printout still cites both charts of a disagreement, and no more" with scenarios {
  with_tool(() => {
    write_file("other", "units: miles\nAyr 25\nCork\n")
    stdout = """
      units: miles
      Ayr
       10    Bath
       52!?   20    Cork
      ~40    ~30     10    Dover
      # ! Ayr to Cork: the charts differ by more than 5%
      #     52 mi in slip line 4, which is used
      #     25 mi in other line 2

      """
    expect run_command("merge slip other south --brief") == CommandResult { stdout }
  })
}

test "a brief printout still warns of two spellings" with scenarios {
  with_tool(() => {
    ending = """
       Munich
      # ? "Zürich" and "Zurich" are taken as different towns
      #     If they're the same, spell them alike, so that the charts are joined there

      """
    write_file("trip", "Geneva\nMunich\n")
    result = run_command("{each("merge", "tour trip", "plan trip")} swiss german --brief")
    expect result.exit_code == 0 and result.stdout.ends_with(ending)
  })
}

test "--brief doesn't change the reason for a refusal" with scenarios {
  with_tool(() => {
    write_file("trip", "Ayr\nYork")
    command = each("merge lost", "tour trip north", "plan trip north", "merge north --longest 0")
    result = run_command(command)
    expect result.exit_code == 2 and run_command("{command} --brief") == result
  })
}

test "--brief takes no value, and is in the help" with scenarios {
  with_tool(() => {
    result = run_command("merge north --brief={each("true", "false", "1")}")
    expect result.exit_code == 2 and result.stdout == ""
    expect run_command("--help").stdout.contains("\n  --brief ")
  })
}
