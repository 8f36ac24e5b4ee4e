// These tests run the real main on a simulated machine.
import server/scenarios {
  CommandResult, check_all_or_nothing, check_concurrent, read_file, run_command, write_file,
}
import ./audit

fn with_tool(scene: fn()) { scenarios.run(main, autostart: false, scene) }

fn forge(options: Str) -> CommandResult { run_command("--out lot {options}") }

fn refusal(message: Str) -> CommandResult {
  CommandResult { exit_code: 2, stderr: "wafer-map-forge: {message} (see --help)\n" }
}

test "a small wafer's text map" with scenarios {
  expected = """
    wafer: 1
    diameter_mm: 50
    die_mm: 6.5x8
    edge_exclusion_mm: 1
    recipe: yield=100 drift=0 edge-loss=0 cracks=0
    seed: 7
    bins: 1=pass 2=open 3=short 4=leakage 5=speed 6=crack
    columns: 7
    rows: 5
    map:
    ..111..
    .11111.
    1111111
    .11111.
    ..111..

    """
  with_tool(() => {
    expect forge("--diameter 50 --die 6.5x8 --edge-exclusion 1 --recipe perfect --seed 7")
      == CommandResult { stdout: "Saved 1 wafer of 23 dies.\n" }
    expect read_file("lot/wafer-01.txt") == expected
  })
}

test "options that make no sense are refused" with scenarios {
  with_tool(() => {
    expect forge("--diameter 0") == refusal("--diameter must be 0.001 to 1000000")
    expect forge("--edge-exclusion 150") == refusal("--edge-exclusion leaves nothing of the wafer")
    expect forge("--die 250x250") == refusal("no whole die fits within the usable radius")
    expect forge(each("--die 8", "--die 0x6", "--die 8x6x1", "--die 8x6.0001"))
      == refusal("--die has to be WIDTHxHEIGHT, each from 0.001 to 1000000 mm, such as 8x6.25")
    expect forge("--yield 101") == refusal("--yield must be 0.0 to 100.0")
  })
}

test "a wafer's map doesn't depend on the size of its lot" with scenarios {
  with_tool(() => {
    expect run_command("--out two --die 20x20 --wafers 2").exit_code == 0
    expect run_command("--out three --die 20x20 --wafers 3").exit_code == 0
    expect read_file("two/wafer-02.txt") is not none
    expect read_file("two/wafer-02.txt") == read_file("three/wafer-02.txt")
    expect read_file("two/wafer-03.txt") is none
  })
}

test "a folder that has files in it is left alone" with scenarios {
  with_tool(() => {
    write_file("lot/wafer-01.txt", "mine")
    expect forge("--wafers 2") == CommandResult {
      exit_code: 1,
      stderr: "wafer-map-forge: can't save the lot: \"lot\": it already exists, and --out has to be new or empty\n",
    }

    expect read_file("lot/wafer-01.txt") == "mine"
    expect read_file("lot/wafer-02.txt") is none
  })
}

test "whatever fails, the lot is saved whole or not at all" with scenarios {
  with_tool(() => check_all_or_nothing("--out lot --die 60x60 --wafers 2"))
}

test "two runs into one folder don't mix their lots" with scenarios {
  with_tool(
    () => check_concurrent(
      "--out lot --die 60x60 --wafers 2 --seed 1",
      "--out lot --die 50x50 --wafers 1 --seed 2",
    )
  )
}

type DieSide = Int where 5 <= it <= 50
type Few = Int where 1 <= it <= 3

data Order { width: DieSide, height: DieSide, margin: Few, wafers: Few, preset: Preset, seed: u64 }

fn Order.options(self) -> Text {
  "--diameter 100 --die {@width}x{@height}.25 --edge-exclusion {@margin}.5 --wafers {@wafers}"
    + " --recipe {@preset.name} --seed {@seed}"
}

test "the summary is what you get by counting the saved maps" (order: Order) with scenarios {
  with_tool(() => {
    expect forge(order.options()).exit_code == 0
    expect audit.saved("summary.csv") == audit.recount(order.wafers)
  })
}
