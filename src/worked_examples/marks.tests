// Which distances get a ! or a ?, and what becomes of the marks in a chart.
import server/scenarios { CommandResult, run_command, write_file }
import ../main { with_tool }

test "a doubtful entry is marked in a triangle, and so is an estimate that uses it" with scenarios {
  with_tool(() => {
    stdout = """
      units: miles
      Ayr
       10!  Bath
       52?   20   Cork
      ~40!  ~30    10   Dover
      # ~ is an estimate, by the shortest chain of known entries.
      # A marked distance rests on an entry that's in doubt:
      # ! Ayr to Bath: the charts differ by more than 5%
      #     10 mi in slip line 3, which is used
      #     19 km (11.8 mi) in rival line 2
      # ? Ayr to Cork: more than 20% longer than the 30 mi through Bath
      #     52 mi in slip line 4
      #     Ayr to Bath is 10 mi in slip line 3
      #     Bath to Cork is 20 mi in slip line 4

      """
    expect run_command("merge slip rival south") == CommandResult { stdout }
  })
}

// Ayr, Bath, Cork, Dover and Ely are along one road. Its first step gets a !, and its last one gets
// a ? for a second chart's figure, which is too long for the way through Fife.
fn tour_of_doubtful_road(stops: Str) -> Text {
  write_file("road", "units: km\nAyr\n10 Bath\n- 10 Cork\n- - 10 Dover\n- - - 10 Ely")
  write_file("first", "units: km\nAyr 11\nBath")
  write_file("last", "units: km\nDover 10.4 5\nEly 5.1\nFife")
  run_command("tour - road first last --margin 0%", input: stops.replace(" ", "\n")).stdout
}

test "an estimate has the marks of every step, from its first to its last" with scenarios {
  with_tool(() => {
    start = """
      Ayr to Ely  ~40 km  !? estimate, through Bath, Cork, Dover
      Total       ~40 km  !? 1 leg is estimated

      units: km
      Ayr
      ~40!?  Ely

      """
    expect tour_of_doubtful_road("Ayr Ely").starts_with(start)
  })
}

test "a total has the marks of every leg" with scenarios {
  with_tool(() => {
    start = """
      Ayr to Bath     10 km  !
      Bath to Ely    ~30 km  ? estimate, through Cork, Dover
      Ely to Fife    5.1 km
      Total        ~45.1 km  !? 1 leg is estimated

      """
    expect tour_of_doubtful_road("Ayr Bath Ely Fife").starts_with(start)
  })
}

test "a tour cites the doubts that its stops depend on, and no others" with scenarios {
  with_tool(() => {
    stdout = """
      Dover to Ayr  ~40 mi  ! estimate, through Cork, Bath
      Total         ~40 mi  ! 1 leg is estimated

      units: miles
      Dover
      ~40!  Ayr
      # ~ is an estimate, by the shortest chain of known entries.
      # A marked distance rests on an entry that's in doubt:
      # ! Ayr to Bath: the charts differ by more than 5%
      #     10 mi in slip line 3, which is used
      #     19 km (11.8 mi) in rival line 2

      """
    expect run_command("tour - slip rival south", input: "Dover\nAyr") == CommandResult { stdout }
  })
}

test "an entry is marked for a figure that's too long, even one that isn't used" with scenarios {
  with_tool(() => {
    write_file("a.txt", "units: miles\nAyr\n40 Bath\n120 40 Cork\n")
    write_file("b.txt", "units: km\nAyr\n200 Cork\n")
    stdout = """
      units: miles
      Ayr
       40   Bath
      120?   40   Cork
      # A marked distance rests on an entry that's in doubt:
      # ? Ayr to Cork: more than 50% longer than the 80 mi through Bath
      #     200 km (124.3 mi) in b.txt line 3
      #     Ayr to Bath is 40 mi in a.txt line 3
      #     Bath to Cork is 40 mi in a.txt line 4

      """
    expect run_command("merge a.txt b.txt --margin 50%") == CommandResult { stdout }
  })
}

test "a merged chart's marks come back as ?, even if nothing else is wrong" with scenarios {
  with_tool(() => {
    write_file("merged", run_command("merge slip rival").stdout)
    expect run_command("merge merged --margin 100% --brief")
      == CommandResult { stdout: "units: miles\nAyr\n10?  Bath\n52?  20   Cork\n" }
  })
}

test "a saved tour's doubt marks the legs and the total that rest on it" with scenarios {
  with_tool(() => {
    saved = """
      units: miles
      Inverness
      312?  Perth
      # A marked distance rests on an entry that's in doubt:
      # ? Inverness to Perth: more than 20% longer than the 168 mi through Fort William
      #     312 mi in scotland.txt line 7
      #     Inverness to Fort William is 65 mi in scotland.txt line 8
      #     Fort William to Perth is 103 mi in scotland.txt line 8

      """
    write_file("saved.txt", saved)
    write_file("tay.txt", "units: miles\nPerth\n22 Dundee\n")
    stdout = """
      Perth to Inverness    312 mi  ?
      Inverness to Dundee  ~334 mi  ? estimate, through Perth
      Total                ~646 mi  ? 1 leg is estimated

      units: miles
      Perth
       312?  Inverness
        22   ~334?  Dundee
      # ~ is an estimate, by the shortest chain of known entries.
      # A marked distance rests on an entry that's in doubt:
      # ? Inverness to Perth: marked as in doubt in the chart
      #     312 mi in saved.txt line 3

      """
    expect run_command("tour - saved.txt tay.txt", input: "Perth\nInverness\nDundee\n")
      == CommandResult { stdout }
  })
}

test "check lists marked figures last, unless their entry has another ? note" with scenarios {
  with_tool(() => {
    saved = """
      units: miles
      Edinburgh
      47! Glasgow
      156 169 Inverness
      44 59 312? Perth
      132 108 65 103 Fort William
      127 147 104 87 ~169? Aberdeen

      """
    write_file("saved.txt", saved)
    write_file("west.txt", "units: km\nGlasgow 76?\nEdinburgh\n")
    stdout = """
      ? Inverness to Perth: more than 20% longer than the 168 mi through Fort William
          312 mi in saved.txt line 5
          Inverness to Fort William is 65 mi in saved.txt line 6
          Fort William to Perth is 103 mi in saved.txt line 6

      ? Edinburgh to Glasgow: marked as in doubt in the chart
          47 mi in saved.txt line 3
          76 km (47.2 mi) in west.txt line 2

      Checked 14 distances among 6 towns: 2 to look up again.

      """
    expect run_command("check saved.txt west.txt") == CommandResult { exit_code: 1, stdout }
  })
}

test "a mark on an overridden figure is noted straight after its entry's dispute" with scenarios {
  with_tool(() => {
    write_file("unsure", "units: miles\nAyr\n12{each("!", "?", "!?")} Bath\n")
    start = """
      ! Ayr to Bath: the charts differ by more than 5%
          10 mi in slip line 3, which is used
          12 mi in unsure line 3

      ? Ayr to Bath: marked as in doubt in the chart
          12 mi in unsure line 3

      ? Ayr to Cork: more than 20% longer
      """
    expect run_command("check slip unsure").stdout.starts_with(start)
  })
}
