// Tests that the text maps, the pictures and the summary show the same dies.
import server/scenarios { CommandResult, read_file, run_command }
import ../audit
import ../main { forge, with_tool }
import ./orders { Order }

test "a small wafer's text map" with scenarios {
  expected = """
    wafer: 1
    diameter_mm: 50
    die_mm: 6.5x8
    edge_exclusion_mm: 1
    recipe: yield=100 drift=0 edge-loss=0 cracks=0
    seed: 7
    bins: 1=pass 2=open 3=short 4=leakage 5=speed 6=crack
    columns: 7
    rows: 5
    map:
    ..111..
    .11111.
    1111111
    .11111.
    ..111..

    """
  with_tool(() => {
    expect forge("--diameter 50 --die 6.5x8 --edge-exclusion 1 --recipe perfect --seed 7")
      == CommandResult { stdout: "Saved 1 wafer of 23 dies, and a summary with 0 wrong counts.\n" }
    expect read_file("lot/wafer-01.txt") == expected
  })
}

test "one more micrometer of diameter makes the four corner dies whole" with scenarios {
  (diameter, dies) = each(("42.426", 5), ("42.427", 9))
  with_tool(() => {
    expect forge("--diameter {diameter} --edge-exclusion 0 --die 10x10") == CommandResult {
      stdout: "Saved 1 wafer of {dies} dies, and a summary with 0 wrong counts.\n",
    }
  })
}

test "a wafer's map doesn't depend on the size of its lot" with scenarios {
  with_tool(() => {
    expect run_command("--out two --die 20x20 --wafers 2").exit_code == 0
    expect run_command("--out three --die 20x20 --wafers 3").exit_code == 0
    expect read_file("two/wafer-02.txt") is not none
    expect read_file("two/wafer-02.txt") == read_file("three/wafer-02.txt")
    expect read_file("two/wafer-03.txt") is none
  })
}

test "the summary is what you get by counting the saved maps" (order: Order) with scenarios {
  with_tool(() => {
    expect forge(order.options()).exit_code == 0
    expect audit.saved("summary.csv") == audit.recount(order.wafers)
    expect audit.saved("key.csv") == "{audit.key_header}\n"

    // The recount goes by each map's header, so that has to say what was ordered.
    lengths = order.lengths()
    for number in 1..=order.wafers {
      expect audit.probe_map(number).lines()[..4] == [
        "wafer: {number}",
        "diameter_mm: {lengths.diameter}",
        "die_mm: {lengths.die}",
        "edge_exclusion_mm: {lengths.edge_exclusion}",
      ]
    }
  })
}

// The last two have a corner exactly on the usable radius, and a center exactly between two zones.
test "the summary matches a recount for a cassette, 101 wafers, odd sizes and ties" with scenarios {
  (wafers, options) = each(
    (25, "--diameter 300 --die 12x10"),
    (101, "--diameter 150 --die 30x20"),
    (2, "--diameter 450 --die 3.333x40.001 --edge-exclusion 1.5"),
    (1, "--diameter 1000000 --die 90000x70000 --edge-exclusion 0"),
    (1, "--diameter 56 --die 6x8"),
    (1, "--diameter 66 --die 5x5"),
  )
  with_tool(() => {
    expect forge("--wafers {wafers} --recipe ramp {options}").exit_code == 0
    expect audit.saved("summary.csv") == audit.recount(wafers)
  })
}

test "the picture shows the same dies as the text" (order: Order) with scenarios {
  with_tool(() => {
    expect forge(order.options()).exit_code == 0
    audit.check_picture(audit.probe_name(order.wafers))
  })
}
