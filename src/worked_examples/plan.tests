// The order that `plan` gives, and its first line.
import server/scenarios { CommandResult, run_command, write_file }
import ../main { with_tool }

test "a plan gives the total as listed, and then the tour of the best order" with scenarios {
  with_tool(() => {
    write_file(
      "trip.txt",
      "Edinburgh\nInverness\nGlasgow\nAberdeen\nOban\nPerth\nFort William\nEdinburgh\n",
    )
    stdout = """
      Reordered. Total as listed: ~983 mi

      Edinburgh to Glasgow        47 mi
      Glasgow to Oban             97 mi
      Oban to Fort William        45 mi
      Fort William to Inverness   65 mi
      Inverness to Aberdeen      104 mi
      Aberdeen to Perth           86 mi
      Perth to Edinburgh          44 mi
      Total                      488 mi

      units: miles
      Edinburgh
        47  Glasgow
       123    97  Oban
       132   108    45  Fort William
       157   170   110    65  Inverness
       127   147  ~180  ~169   104  Aberdeen
        44    62    94   103   113    86  Perth
      # ~ is an estimate, by the shortest chain of known entries.

      """
    expect run_command("plan trip.txt scotland.txt") == CommandResult { stdout }
  })
}

test "a plan keeps a booked stop in place, and marks the total as listed" with scenarios {
  with_tool(() => {
    north_first = "Perth\nInverness\nOban\nAberdeen\n* aberdeen  # booked for the second night\n"
    write_file("trip.txt", north_first + "Fort William\nGlasgow\nEdinburgh\nCarlisle\n")
    stdout = """
      Reordered. Total as listed: ~826.4 mi !

      Perth to Oban                 94 mi
      Oban to Inverness            110 mi
      Inverness to Aberdeen        104 mi
      Aberdeen to Fort William    ~169 mi  estimate, through Inverness
      Fort William to Glasgow      108 mi
      Glasgow to Edinburgh          47 mi  !
      Edinburgh to Carlisle       99.4 mi
      Total                     ~731.4 mi  ! 1 leg is estimated

      units: miles
      Perth
          94   Oban
         113      110   Inverness
          86     ~180      104   Aberdeen
         103       45       65     ~169   Fort William
          62       97      170      147      108   Glasgow
          44      123      157      127      132       47!  Edinburgh
      ~143.4   ~193.3   ~256.4   ~226.4   ~204.3     96.3     99.4   Carlisle
      # ~ is an estimate, by the shortest chain of known entries.
      # A marked distance rests on an entry that's in doubt:
      # ! Edinburgh to Glasgow: the charts differ by more than 5%
      #     47 mi in scotland.txt line 3, which is used
      #     86 km (53.4 mi) in borders.txt line 3

      """
    expect run_command("plan trip.txt scotland.txt borders.txt") == CommandResult { stdout }
  })
}

test "a plan says when the order as listed is the best" with scenarios {
  with_tool(() => {
    stdout = """
      The order as listed is already the best.

      Glasgow to Inverness   170 mi
      Inverness to Perth     113 mi
      Perth to Oban           94 mi
      Oban to Fort William    45 mi
      Fort William to Perth  103 mi
      Perth to Aberdeen       86 mi
      Total                  611 mi

      units: miles
      Glasgow   170    62    97   108   147
          Inverness   113   110    65   104
                    Perth    94   103    86
                           Oban    45  ~180
                         Fort William  ~169
                                   Aberdeen
      # ~ is an estimate, by the shortest chain of known entries.

      """
    input = "Glasgow\nInverness\nPerth\nOban\nFort William\nPerth\nAberdeen\n"
    expect run_command("plan - scotland.txt --shape upper", input: input)
      == CommandResult { stdout }
  })
}

test "a plan drives further to keep each leg within the longest" with scenarios {
  with_tool(() => {
    stdout = """
      Reordered. Total as listed: 327 mi

      Edinburgh to Glasgow        47 mi
      Glasgow to Fort William    108 mi
      Fort William to Inverness   65 mi
      Inverness to Oban          110 mi
      Total                      330 mi

      units: miles
      Edinburgh
       47  Glasgow
      132  108  Fort William
      157  170   65  Inverness
      123   97   45  110  Oban

      """
    input = "Edinburgh\nGlasgow\nInverness\nFort William\nOban\n"
    expect run_command("plan - scotland.txt --longest 180km", input: input)
      == CommandResult { stdout }
  })
}

test "a plan has the fewest legs with no distance, and warns of two spellings" with scenarios {
  with_tool(() => {
    write_file("wales.txt", "units: miles\nChester\n85 Holyhead\n60 25 Bangor\n")
    write_file("ireland.txt", "units: km\nDublin\n210 Galway\n125 85 Athlone\n")
    write_file("ferry.txt", "units: km\nDún Laoghaire\n12 Dublin\n")
    write_file("coast.txt", "units: km\nDun Laoghaire\n10 Bray\n")
    stdout = """
      Reordered. Total as listed: unknown

      Chester to Bangor     60 mi
      Bangor to Holyhead    25 mi
      Holyhead to Dublin        -  no chain of known entries
      Dublin to Athlone   77.7 mi
      Athlone to Galway   52.8 mi
      Total               unknown  1 leg has no distance, and the rest come to 215.5 mi

      units: miles
      Chester
         60  Bangor
         85     25  Holyhead
          -      -      -  Dublin
          -      -      -   77.7  Athlone
          -      -      -  130.5   52.8  Galway
      # - means that no chain of known entries joins the two towns.
      # ? "Dún Laoghaire" and "Dun Laoghaire" are taken as different towns
      #     If they're the same, spell them alike, so that the charts are joined there

      """
    input = "Chester\nAthlone\nHolyhead\nDublin\nBangor\nGalway\n"
    expect run_command("plan - wales.txt ireland.txt ferry.txt coast.txt", input: input)
      == CommandResult { exit_code: 1, stdout }
  })
}

test "a plan compares exact lengths, and not rounded ones" with scenarios {
  with_tool(() => {
    write_file("a.txt", "units: miles\nAyr\n10 Bath\n- 10 Cork\n- - 10 Deal\n")
    write_file("b.txt", "units: km\nAyr\n16.1 Cork\n")
    write_file("c.txt", "units: km\nBath\n16.1 Deal\n")
    stdout = """
      Reordered. Total as listed: 30 mi

      Ayr to Bath   10 mi
      Bath to Cork  10 mi
      Cork to Deal  10 mi
      Total         30 mi

      units: miles
      Ayr
       10  Bath
       10   10  Cork
      ~20   10   10  Deal
      # ~ is an estimate, by the shortest chain of known entries.

      """
    input = "Ayr\nCork\nBath\nDeal\n"
    expect run_command("plan - a.txt b.txt c.txt", input: input) == CommandResult { stdout }
  })
}
