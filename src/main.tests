// These tests run the real main on a simulated machine.
import server/scenarios { CommandResult, run_command, start_command, write_file }
import ./samples { road_chart }

const north = "units: miles\nAyr\n10 Bath\n25 20 Cork\n"
const south = "units: km\nCork 16.1\nDover\n"
const island = "units: km\nUig 5\nWick\n"
const rival = "units: km\nBath 19\nAyr\n"
const slip = "units: miles\nAyr\n10 Bath\n52 20 Cork\n"
const swiss = "units: km\nGeneva\n280 Zürich\n250 85 Basel\n"
const german = "units: km\nZurich\n205 Stuttgart\n315 230 Munich\n85 265 395 Basel\n"

const scotland = """
  units: miles
  Edinburgh
  47 Glasgow
  44 62 Perth
  127 147 86 Aberdeen
  157 170 113 104 Inverness
  132 108 103 - 65 Fort William
  123 97 94 - 110 45 Oban

  """
const miscopied = scotland.replace("113", "312")  // That's from Perth to Inverness.
const borders = "units: km\nGlasgow\n86 Edinburgh\n155 160 Carlisle\n"

pub fn with_tool(scene: fn()) {
  files = [
    ("north", north),
    ("south", south),
    ("island", island),
    ("rival", rival),
    ("slip", slip),
    ("swiss", swiss),
    ("german", german),
    ("scotland.txt", scotland),
    ("miscopied.txt", miscopied),
    ("borders.txt", borders),
  ]
  scenarios.run(main, autostart: false, files: files.map(x => (x.0, x.1.bytes)), scene)
}

pub fn refused(message: Str) -> CommandResult {
  CommandResult { exit_code: 2, stderr: "mileage: {message}\n" }
}

test "a figure above 99,999.9 is refused, even in a merged chart" with scenarios {
  with_tool(() => {
    write_file("far", "units: miles\nAyr\n62,138 Bath")
    write_file("merged", run_command("merge far --units km").stdout)
    result = run_command("merge merged")
    expect result.exit_code == 2 and result.stderr.contains(`"100001.4" isn't a distance`)
  })
}

test "a stop that no chart has is named" with scenarios {
  with_tool(() => {
    write_file("trip", "Ayr\nYork")
    expect run_command("tour trip north") == refused(`trip line 2: no chart has "York"`)
  })
}

test "a tour that's refused prints no warning about spellings" with scenarios {
  with_tool(() => {
    expect run_command("tour - swiss german", input: "Zurich\nYork")
      == refused(`- line 2: no chart has "York"`)
  })
}

test "a plan gives the total as listed, and then the tour of the best order" with scenarios {
  with_tool(() => {
    write_file(
      "trip.txt",
      "Edinburgh\nInverness\nGlasgow\nAberdeen\nOban\nPerth\nFort William\nEdinburgh\n",
    )
    stdout = """
      Reordered. Total as listed: ~983 mi

      Edinburgh to Glasgow        47 mi
      Glasgow to Oban             97 mi
      Oban to Fort William        45 mi
      Fort William to Inverness   65 mi
      Inverness to Aberdeen      104 mi
      Aberdeen to Perth           86 mi
      Perth to Edinburgh          44 mi
      Total                      488 mi

      units: miles
      Edinburgh
        47  Glasgow
       123    97  Oban
       132   108    45  Fort William
       157   170   110    65  Inverness
       127   147  ~180  ~169   104  Aberdeen
        44    62    94   103   113    86  Perth
      # ~ is an estimate, by the shortest chain of known entries.

      """
    expect run_command("plan trip.txt scotland.txt") == CommandResult { stdout }
  })
}

test "a plan keeps a booked stop in place, and marks the total as listed" with scenarios {
  with_tool(() => {
    north_first = "Perth\nInverness\nOban\nAberdeen\n* aberdeen  # booked for the second night\n"
    write_file("trip.txt", north_first + "Fort William\nGlasgow\nEdinburgh\nCarlisle\n")
    stdout = """
      Reordered. Total as listed: ~826.4 mi !

      Perth to Oban                 94 mi
      Oban to Inverness            110 mi
      Inverness to Aberdeen        104 mi
      Aberdeen to Fort William    ~169 mi  estimate, through Inverness
      Fort William to Glasgow      108 mi
      Glasgow to Edinburgh          47 mi  !
      Edinburgh to Carlisle       99.4 mi
      Total                     ~731.4 mi  ! 1 leg is estimated

      units: miles
      Perth
          94   Oban
         113      110   Inverness
          86     ~180      104   Aberdeen
         103       45       65     ~169   Fort William
          62       97      170      147      108   Glasgow
          44      123      157      127      132       47!  Edinburgh
      ~143.4   ~193.3   ~256.4   ~226.4   ~204.3     96.3     99.4   Carlisle
      # ~ is an estimate, by the shortest chain of known entries.
      # A marked distance rests on an entry that's in doubt:
      # ! Edinburgh to Glasgow: the charts differ by more than 5%
      #     47 mi in scotland.txt line 3, which is used
      #     86 km (53.4 mi) in borders.txt line 3

      """
    expect run_command("plan trip.txt scotland.txt borders.txt") == CommandResult { stdout }
  })
}

test "a plan says when the order as listed is the best" with scenarios {
  with_tool(() => {
    stdout = """
      The order as listed is already the best.

      Glasgow to Inverness   170 mi
      Inverness to Perth     113 mi
      Perth to Oban           94 mi
      Oban to Fort William    45 mi
      Fort William to Perth  103 mi
      Perth to Aberdeen       86 mi
      Total                  611 mi

      units: miles
      Glasgow   170    62    97   108   147
          Inverness   113   110    65   104
                    Perth    94   103    86
                           Oban    45  ~180
                         Fort William  ~169
                                   Aberdeen
      # ~ is an estimate, by the shortest chain of known entries.

      """
    input = "Glasgow\nInverness\nPerth\nOban\nFort William\nPerth\nAberdeen\n"
    expect run_command("plan - scotland.txt --shape upper", input: input)
      == CommandResult { stdout }
  })
}

test "a plan drives further to keep each leg within the longest" with scenarios {
  with_tool(() => {
    stdout = """
      Reordered. Total as listed: 327 mi

      Edinburgh to Glasgow        47 mi
      Glasgow to Fort William    108 mi
      Fort William to Inverness   65 mi
      Inverness to Oban          110 mi
      Total                      330 mi

      units: miles
      Edinburgh
       47  Glasgow
      132  108  Fort William
      157  170   65  Inverness
      123   97   45  110  Oban

      """
    input = "Edinburgh\nGlasgow\nInverness\nFort William\nOban\n"
    expect run_command("plan - scotland.txt --longest 180km", input: input)
      == CommandResult { stdout }
  })
}

test "a plan has the fewest legs with no distance, and warns of two spellings" with scenarios {
  with_tool(() => {
    write_file("wales.txt", "units: miles\nChester\n85 Holyhead\n60 25 Bangor\n")
    write_file("ireland.txt", "units: km\nDublin\n210 Galway\n125 85 Athlone\n")
    write_file("ferry.txt", "units: km\nDún Laoghaire\n12 Dublin\n")
    write_file("coast.txt", "units: km\nDun Laoghaire\n10 Bray\n")
    stdout = """
      Reordered. Total as listed: unknown

      Chester to Bangor     60 mi
      Bangor to Holyhead    25 mi
      Holyhead to Dublin        -  no chain of known entries
      Dublin to Athlone   77.7 mi
      Athlone to Galway   52.8 mi
      Total               unknown  1 leg has no distance, and the rest come to 215.5 mi

      units: miles
      Chester
         60  Bangor
         85     25  Holyhead
          -      -      -  Dublin
          -      -      -   77.7  Athlone
          -      -      -  130.5   52.8  Galway
      # - means that no chain of known entries joins the two towns.
      # ? "Dún Laoghaire" and "Dun Laoghaire" are taken as different towns
      #     If they're the same, spell them alike, so that the charts are joined there

      """
    input = "Chester\nAthlone\nHolyhead\nDublin\nBangor\nGalway\n"
    expect run_command("plan - wales.txt ireland.txt ferry.txt coast.txt", input: input)
      == CommandResult { exit_code: 1, stdout }
  })
}

test "a plan compares exact lengths, and not rounded ones" with scenarios {
  with_tool(() => {
    write_file("a.txt", "units: miles\nAyr\n10 Bath\n- 10 Cork\n- - 10 Deal\n")
    write_file("b.txt", "units: km\nAyr\n16.1 Cork\n")
    write_file("c.txt", "units: km\nBath\n16.1 Deal\n")
    stdout = """
      Reordered. Total as listed: 30 mi

      Ayr to Bath   10 mi
      Bath to Cork  10 mi
      Cork to Deal  10 mi
      Total         30 mi

      units: miles
      Ayr
       10  Bath
       10   10  Cork
      ~20   10   10  Deal
      # ~ is an estimate, by the shortest chain of known entries.

      """
    input = "Ayr\nCork\nBath\nDeal\n"
    expect run_command("plan - a.txt b.txt c.txt", input: input) == CommandResult { stdout }
  })
}

test "a plan with 17 stops between two fixed ones is refused" with scenarios {
  with_tool(() => {
    towns = "ABCDEFGHIJKLMNOPQRS".char_list().map(letter => "{letter}ton")
    write_file("road.txt", road_chart(towns, 10))
    reason = "-: there are 17 stops between Aton and Ston, and a plan can reorder at most 16 in a "
      + "row. A * and a space before a stop's name would split them"
    expect run_command("plan - road.txt", input: towns.join("\n")) == refused(reason)
    expect run_command("tour - road.txt", input: towns.join("\n")).exit_code == 0
  })
}

test "a plan is refused just as a tour is" with scenarios {
  with_tool(() => {
    (arguments, input) = each(
      ("- swiss german", "Zurich\nYork"),
      ("- swiss german", "Zurich\n* Zurich"),
      ("- swiss german", "Zurich\n*\nBasel"),
      ("- swiss german", "Zurich\n*Basel"),
      ("- swiss lost", "Geneva\nBasel"),
      ("lost swiss", ""),
    )
    result = run_command("plan {arguments}", input: input)
    expect result.exit_code == 2 and result.stdout == ""
    expect result == run_command("tour {arguments}", input: input)
  })
}

test "a brief merge ends at the triangle's last row" with scenarios {
  with_tool(() => {
    write_file("west.txt", "units: miles\nAyr\n37 Glasgow\n- 59 Perth\n- - - Lerwick\n")
    stdout = """
      units: miles
      Ayr
       37  Glasgow
      ~96   59  Perth
        -    -    -  Lerwick

      """
    arguments = each("--brief merge west.txt", "merge --brief west.txt", "merge west.txt --brief")
    expect run_command(arguments) == CommandResult { stdout }
  })
}

test "a brief triangle keeps its shape, its spacing and its marks" with scenarios {
  with_tool(() => {
    write_file("rhine.txt", "units: km\nBonn 30 75\nKöln 45\nEssen\n")
    write_file("ruhr.txt", "units: miles\nKöln\n28 Essen\n90 20 Dortmund\n")
    stdout = """
      units: km
      Bonn       30       75   ~107.2
               Köln       45    144.8?
                       Essen     32.2
                             Dortmund

      """
    expect run_command("merge rhine.txt ruhr.txt --shape upper --brief") == CommandResult { stdout }
  })
}

test "a triangle that has no notes loses nothing by being brief" with scenarios {
  with_tool(() => {
    write_file("west.txt", "units: km\nAyr\n60 Glasgow\n150 95 Perth\n")
    expect run_command("merge west.txt --units miles --brief")
      == CommandResult { stdout: "units: miles\nAyr\n37.3  Glasgow\n93.2    59  Perth\n" }
  })
}

test "a brief tour keeps the marks and words of its legs, and its exit code" with scenarios {
  with_tool(() => {
    stdout = """
      Perth to Aberdeen            86 mi
      Aberdeen to Fort William   ~169 mi  estimate, through Inverness; over 150 mi
      Fort William to Inverness    65 mi
      Inverness to Perth          312 mi  ? over 150 mi
      Total                      ~632 mi  ? 1 leg is estimated

      units: miles
      Perth
        86   Aberdeen
       103   ~169   Fort William
       312?   104     65   Inverness

      """
    input = "Perth\nAberdeen\nFort William\nInverness\nPerth\n"
    expect run_command("tour - miscopied.txt --brief --longest 150mi", input: input)
      == CommandResult { exit_code: 1, stdout }
  })
}

test "a brief tour keeps a leg that begins with #" with scenarios {
  with_tool(() => {
    write_file("isles.txt", "units: km\n\"#9 Camp\"\n12.5 Oban\n- - Tiree\n")
    stdout = """
      #9 Camp to Oban  12.5 km
      Oban to Tiree          -  no chain of known entries
      Total            unknown  1 leg has no distance, and the rest come to 12.5 km

      units: km
      "#9 Camp"
      12.5  Oban
         -     -  Tiree

      """
    expect run_command("tour --brief - isles.txt", input: "\"#9 Camp\"\nOban\nTiree\n")
      == CommandResult { exit_code: 1, stdout }
  })
}

test "a brief plan keeps its first line" with scenarios {
  with_tool(() => {
    write_file(
      "trip.txt",
      "Edinburgh\nInverness\nGlasgow\nFort William\n* Aberdeen\nPerth\nEdinburgh\n",
    )
    stdout = """
      Reordered. Total as listed: ~734 mi

      Edinburgh to Glasgow        47 mi
      Glasgow to Fort William    108 mi
      Fort William to Inverness   65 mi
      Inverness to Aberdeen      104 mi
      Aberdeen to Perth           86 mi
      Perth to Edinburgh          44 mi
      Total                      454 mi

      units: miles
      Edinburgh
        47   Glasgow
       132    108   Fort William
       157    170     65   Inverness
       127    147   ~169    104   Aberdeen
        44     62    103    312?    86   Perth

      """
    expect run_command("plan trip.txt miscopied.txt --brief") == CommandResult { stdout }
  })
}

test "check accepts --brief, and prints all of its notes" with scenarios {
  with_tool(() => {
    stdout = """
      ? Perth to Inverness: more than 20% longer than the 168 mi through Fort William
          312 mi in miscopied.txt line 6
          Perth to Fort William is 103 mi in miscopied.txt line 7
          Fort William to Inverness is 65 mi in miscopied.txt line 7

      Checked 19 distances among 7 towns: 1 to look up again.

      """
    expect run_command("check miscopied.txt --brief") == CommandResult { exit_code: 1, stdout }
  })
}

test "a brief printout still cites both charts of a disagreement, and no more" with scenarios {
  with_tool(() => {
    write_file("other", "units: miles\nAyr 25\nCork\n")
    stdout = """
      units: miles
      Ayr
       10    Bath
       52!?   20    Cork
      ~40    ~30     10    Dover
      # ! Ayr to Cork: the charts differ by more than 5%
      #     52 mi in slip line 4, which is used
      #     25 mi in other line 2

      """
    expect run_command("merge slip other south --brief") == CommandResult { stdout }
  })
}

test "a brief printout still warns of two spellings" with scenarios {
  with_tool(() => {
    ending = """
       Munich
      # ? "Zürich" and "Zurich" are taken as different towns
      #     If they're the same, spell them alike, so that the charts are joined there

      """
    write_file("trip", "Geneva\nMunich\n")
    result = run_command("{each("merge", "tour trip", "plan trip")} swiss german --brief")
    expect result.exit_code == 0 and result.stdout.ends_with(ending)
  })
}

test "--brief doesn't change the reason for a refusal" with scenarios {
  with_tool(() => {
    write_file("trip", "Ayr\nYork")
    command = each("merge lost", "tour trip north", "plan trip north", "merge north --longest 0")
    result = run_command(command)
    expect result.exit_code == 2 and run_command("{command} --brief") == result
  })
}

test "--brief takes no value, and is in the help" with scenarios {
  with_tool(() => {
    result = run_command("merge north --brief={each("true", "false", "1")}")
    expect result.exit_code == 2 and result.stdout == ""
    expect run_command("--help").stdout.contains("\n  --brief ")
  })
}

test "a chart that can't be read is named, and nothing is printed" with scenarios {
  with_tool(() => {
    write_file("twice", "units: km\nA\n1 A")
    write_file("latin", [u8(0xf6)])
    write_file("empty", "")
    expect run_command("merge north twice") == refused("twice line 3: A is already on line 2")
    expect run_command("merge latin") == refused("latin: save this as plain text, in UTF-8")
    expect run_command("merge empty") == refused("empty: the chart is empty")
    expect run_command("merge lost") == refused("lost: no such file or folder")
    expect run_command("merge").exit_code == 2
  })
}

test "a name that a # would cut short is refused, in a chart or an itinerary" with scenarios {
  with_tool(() => {
    write_file("a.txt", "units: miles\nAyr\n10 Camp #1\n")
    write_file("b.txt", "units: miles\nBath\n5 Camp #2\n")
    reason = "a # with a digit after it may be part of a name. "
      + "Put the name in quotes, or a space after the # if it begins a comment"
    expect run_command("tour - a.txt b.txt", input: "Ayr\nBath\n")
      == refused("a.txt line 3: {reason}")

    write_file("trip", "#1 is home\nAyr\nBath #2\n")
    expect run_command("{each("tour", "plan")} trip north") == refused("trip line 3: {reason}")
  })
}

test "a run of dashes is a gap, so an extra one is refused" with scenarios {
  with_tool(() => {
    write_file(
      "extra.txt",
      each(
        "units: miles\nAyr 10 7\nBath -- 5\nCork\n",
        "units: miles\nAyr\n10 Bath\n7 5 -- Cork\n",
      ),
    )
    result = run_command("merge extra.txt")
    expect result.exit_code == 2 and result.stdout == ""
    expect result.stderr.starts_with("mileage: extra.txt line ")
      and result.stderr.contains(": expected ")

    write_file("ring.txt", "units: miles\nAyr\n10 Bath\n-- 10 Cork\n36 —— 10 Deal\n")
    stdout = """
      units: miles
      Ayr
       10  Bath
      ~20   10  Cork
       36  ~20   10  Deal
      # ~ is an estimate, by the shortest chain of known entries.

      """
    expect run_command("merge ring.txt") == CommandResult { stdout }
  })
}

test "a second line of units is refused" with scenarios {
  with_tool(() => {
    write_file("twice.txt", "units: miles\nUnits: km\n10 Bath\n")
    reason = "a chart has only one line of units. If this is a town, put its name in quotes"
    expect run_command("check twice.txt") == refused("twice.txt line 2: {reason}")
  })
}

test "a reader that goes away ends the tool with 141" with scenarios {
  with_tool(() => {
    process = start_command("merge north")
    process.close_output()
    expect process.wait_for_exit(1m) == 141
  })
}
