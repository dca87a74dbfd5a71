// Runs the real main on a simulated machine that has a few charts. The tests that use it are in
// worked_examples/, by topic, and in comparisons.tests.
import server/scenarios { CommandResult, start_command }

const north = "units: miles\nAyr\n10 Bath\n25 20 Cork\n"
const south = "units: km\nCork 16.1\nDover\n"            // It joins north at Cork.
const island = "units: km\nUig 5\nWick\n"                // It joins no other chart.
const rival = "units: km\nBath 19\nAyr\n"                // It disagrees with north.
const slip = "units: miles\nAyr\n10 Bath\n52 20 Cork\n"  // It's north, with 52 for 25.

// These two spell Zürich differently.
const swiss = "units: km\nGeneva\n280 Zürich\n250 85 Basel\n"
const german = "units: km\nZurich\n205 Stuttgart\n315 230 Munich\n85 265 395 Basel\n"

const scotland = """
  units: miles
  Edinburgh
  47 Glasgow
  44 62 Perth
  127 147 86 Aberdeen
  157 170 113 104 Inverness
  132 108 103 - 65 Fort William
  123 97 94 - 110 45 Oban

  """
const miscopied = scotland.replace("113", "312")  // That's from Perth to Inverness.
const borders = "units: km\nGlasgow\n86 Edinburgh\n155 160 Carlisle\n"

pub fn with_tool(scene: fn()) {
  files = [
    ("north", north),
    ("south", south),
    ("island", island),
    ("rival", rival),
    ("slip", slip),
    ("swiss", swiss),
    ("german", german),
    ("scotland.txt", scotland),
    ("miscopied.txt", miscopied),
    ("borders.txt", borders),
  ]
  scenarios.run(main, autostart: false, files: files.map(x => (x.0, x.1.bytes)), scene)
}

pub fn refused(message: Str) -> CommandResult {
  CommandResult { exit_code: 2, stderr: "mileage: {message}\n" }
}

test "a reader that goes away ends the tool with 141" with scenarios {
  with_tool(() => {
    process = start_command("merge north")
    process.close_output()
    expect process.wait_for_exit(1m) == 141
  })
}
