// These tests run the real main on a simulated machine.
import server/scenarios { CommandResult, run_command }

fn with_tool(scene: fn()) { scenarios.run(main, autostart: false, scene) }

fn refusal(message: Str) -> CommandResult {
  CommandResult { exit_code: 2, stderr: "wafer-map-forge: {message} (see --help)\n" }
}

test "a small wafer's text map" with scenarios {
  expected = """
    wafer: 1
    diameter_mm: 50
    die_mm: 6.5x8
    edge_exclusion_mm: 1
    recipe: yield=100 drift=0 edge-loss=0 cracks=0
    seed: 7
    bins: 1=pass 2=open 3=short 4=leakage 5=speed 6=crack
    columns: 7
    rows: 5
    map:
    ..111..
    .11111.
    1111111
    .11111.
    ..111..

    """
  with_tool(() => {
    expect run_command("--diameter 50 --die 6.5x8 --edge-exclusion 1 --recipe perfect --seed 7")
      == CommandResult { stdout: expected }
  })
}

test "options that make no sense are refused" with scenarios {
  with_tool(() => {
    expect run_command("--diameter 0") == refusal("--diameter must be 0.001 to 1000000")
    expect run_command("--edge-exclusion 150")
      == refusal("--edge-exclusion leaves nothing of the wafer")
    expect run_command("--die 250x250") == refusal("no whole die fits within the usable radius")
    expect run_command(each("--die 8", "--die 0x6", "--die 8x6x1", "--die 8x6.0001"))
      == refusal("--die has to be WIDTHxHEIGHT, each from 0.001 to 1000000 mm, such as 8x6.25")
    expect run_command("--yield 101") == refusal("--yield must be 0.0 to 100.0")
  })
}
