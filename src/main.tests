// Runs the real main on a simulated machine. The tests here are of the options that describe a lot,
// and of its limits. Each other subject has a file in command/.
import server/scenarios { CommandResult, run_command }
import ./audit

pub fn with_tool(scene: fn()) { scenarios.run(main, autostart: false, scene) }

pub fn forge(options: Str) -> CommandResult { run_command("--out lot {options}") }

pub fn refusal(message: Str) -> CommandResult {
  CommandResult { exit_code: 2, stderr: "wafer-map-forge: {message} (see --help)\n" }
}

test "options that make no sense are refused" with scenarios {
  with_tool(() => {
    expect forge("--diameter 0") == refusal("--diameter must be 0.001 to 1000000")
    expect forge("--edge-exclusion 150") == refusal("--edge-exclusion leaves nothing of the wafer")
    expect forge("--die 250x250") == refusal("no whole die fits within the usable radius")
    expect forge(each("--die 8", "--die 0x6", "--die 8x6x1", "--die 8x6.0001"))
      == refusal("--die has to be WIDTHxHEIGHT, each from 0.001 to 1000000 mm, such as 8x6.25")
    expect forge("--yield 101") == refusal("--yield must be 0.0 to 100.0")
  })
}

test "too many wafers or cracks are refused, however long the number is" with scenarios {
  huge = "9".repeat(each(7, 11, 19, 60))
  with_tool(() => {
    for wafers in ["10001", huge] {
      expect forge("--wafers {wafers} --die 200x200") == refusal("--wafers must be 1 to 10000")
    }

    for cracks in ["101", huge] {
      expect forge("--cracks {cracks}") == refusal("--cracks must be 0 to 100")
    }
  })
}

fn too_large(sites: Str) -> CommandResult {
  refusal(
    "the lot is too large: it has {sites} sites, and the limit is 100,000,000."
      + " Lengths are in millimeters"
  )
}

test "a lot with too many sites is refused" with scenarios {
  (options, sites) = each(
    ("--die 0.006x0.005", "2,881,092,201"),
    ("--wafers 257 --die 0.47x0.47", "100,390,625"),
    ("--wafers 10000 --diameter 1000000 --die 0.001x0.001", "9,999,879,980,360,120,010,000"),
    ("--diameter 1000000 --edge-exclusion 0 --die 0.001x999999.999", "999,999,999"),
  )
  with_tool(() => { expect forge(options) == too_large(sites) })
}

// Each lot has one wafer too many.
test "a lot's sites go by the columns and rows in a map's heading" with scenarios {
  options = each("--die 2x3", "--die 0.02x100", "--die 147x0.02", "--diameter 206 --die 1x2.5")
  with_tool(() => {
    expect forge("--recipe perfect {options}").exit_code == 0
    heading = audit.probe_map(1).lines()
    sites =
      audit.integer(audit.header(heading, "columns")) * audit.integer(audit.header(heading, "rows"))
    wafers = 100_000_000 / sites + 1
    expect run_command("--out more --wafers {wafers} {options}")
      == too_large((wafers * sites).with_commas())
  })
}

test "a wafer with no whole die is refused as that, however many sites it has" with scenarios {
  with_tool(() => {
    expect forge("--wafers 10000 --die {each("0.001x294", "300x0.001")}")
      == refusal("no whole die fits within the usable radius")
  })
}

test "each recipe has README.md's numbers, and each option overrides its own" with scenarios {
  (options, recipe) = each(
    ("", "yield=89 drift=14 edge-loss=18 cracks=1"),
    ("--recipe mature", "yield=97 drift=3 edge-loss=6 cracks=0"),
    ("--recipe ramp", "yield=66 drift=40 edge-loss=20 cracks=1"),
    ("--recipe ring", "yield=96 drift=4 edge-loss=85 cracks=0"),
    ("--recipe scratched", "yield=96 drift=5 edge-loss=8 cracks=4"),
    ("--yield 50.5 --drift 2 --edge-loss 7 --cracks 3", "yield=50.5 drift=2 edge-loss=7 cracks=3"),
  )
  with_tool(() => {
    expect forge("--die 60x60 {options}").exit_code == 0
    expect audit.probe_map(1).lines().has("recipe: {recipe}")
  })
}
