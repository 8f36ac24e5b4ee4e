// Tests of the ink rules, and of the maps, pictures, table and line that show them.
import io
import server/scenarios { CommandResult, check_all_or_nothing, run_command }
import ../audit
import ../bins { FailingBin }
import ../ink_model { Chosen }
import ../main { forge, refusal, with_tool }
import ./orders { InkOrder, Order, ink_options }

test "a second line says how many dies were inked, and why" with scenarios {
  (options, saved, inked) = each(
    (
      "--diameter 100 --die 8x10 --recipe ramp --ink-crack 1 --ink-neighbors 3",
      "Saved 1 wafer of 71 dies, and a summary with 0 wrong counts.",
      "Inked 16 of 53 passing dies: 11 by crack, 5 by neighbors, 0 by edge.",
    ),
    (
      "--wafers 25 --seed 42 --plant off-by-one,times=2 --plant swapped,wafer=7 --ink-edge 2.5 --ink-neighbors 4 --ink-crack 1",
      "Saved 25 wafers of 2,155 dies, and a summary with 4 wrong counts.",
      "Inked 4,014 of 45,591 passing dies: 1,412 by crack, 1,280 by neighbors, 1,322 by edge.",
    ),
    (
      "--wafers 3 --seed 7 --recipe scratched --crack-bin leakage --ink-crack 2 --ink-neighbors 2",
      "Saved 3 wafers of 2,155 dies, and a summary with 0 wrong counts.",
      "Inked 1,838 of 5,644 passing dies: 1,475 by crack, 363 by neighbors, 0 by edge.",
    ),
    (
      "--recipe perfect --diameter 56 --edge-exclusion 0 --die 6x8 --ink-edge 13 --ink-neighbors 1",
      "Saved 1 wafer of 33 dies, and a summary with 0 wrong counts.",
      "Inked 24 of 33 passing dies: 0 by crack, 0 by neighbors, 24 by edge.",
    ),
    (
      "--recipe perfect --die 200x200 --ink-edge 150",
      "Saved 1 wafer of 1 die, and a summary with 0 wrong counts.",
      "Inked 1 of 1 passing die: 0 by crack, 0 by neighbors, 1 by edge.",
    ),
  )
  with_tool(() => {
    expect forge(options) == CommandResult { stdout: "{saved}\n{inked}\n" }
  })
}

test "a bad ink rule is refused by its name" with scenarios {
  huge = "9".repeat(30)
  with_tool(() => {
    for reach in ["0", "11", "-1", huge] {
      expect forge("--ink-crack {reach}") == refusal("--ink-crack must be 1 to 10")
    }

    for least in ["0", "9", "-1", huge] {
      expect forge("--ink-neighbors {least}") == refusal("--ink-neighbors must be 1 to 8")
    }

    for width in ["0", "-1", "1000000.001"] {
      expect forge("--ink-edge {width}") == refusal("--ink-edge must be 0.001 to 1000000")
    }

    for width in ["0.0005", "wide", huge] {
      expect forge("--ink-edge {width}")
        == refusal("--ink-edge has to be a number with at most 3 decimal places")
    }

    for option in ["--ink-crack", "--ink-neighbors"] {
      expect forge("{option} 1.5") == refusal("{option} has to be an integer")
    }

    expect not io.exists("lot")
  })
}

fn check_ink_picture(name: Str) {
  audit.check_picture(name)

  marks = audit.text_rows(audit.saved("{name}.txt")).join("").replace(".", "")
  tenths = 1000 * marks.count("1") / marks.size
  svg = audit.saved("{name}.svg")
  expect svg.contains(">{tenths / 10}.{tenths % 10}% yield after inking<")
  expect svg.lines().any(
    line => line.contains(">7 inked<")
      and line.ends_with(">{marks.count("7").with_commas()}</text>")
  )
}

fn check_ink(wafer_count: Int, options: Str, chosen: Chosen) {
  result = forge("{options} {ink_options(chosen)}")
  expect result.exit_code == 0
  answers = ink_model.answers(wafer_count, chosen)
  expect result.stdout.lines()[1..] == [answers.line()]
  expect audit.saved("ink.csv") == answers.csv()
  for wafer in 1..=wafer_count {
    name = audit.ink_name(wafer)
    expect audit.saved("{name}.txt") == answers.text_map(wafer, chosen)
    check_ink_picture(name)
  }
}

test "the ink is what you get by applying the rules to the saved maps" (
  order: Order,
  ink: InkOrder,
  bin: FailingBin,
) with scenarios {
  with_tool(
    () => check_ink(order.wafers, "{order.options()} --crack-bin {bin.name}", ink.for_lot(order))
  )
}

test "the ink follows the rules on a wafer that's one die wide or high, all failing, or full size"
    with scenarios {
  options = each(
    "--die 200x2",
    "--die 2x200",
    "--die 20x20 --yield 0 --drift 0",
    "--die 4x3 --recipe ramp --cracks 3",
    "--diameter 1000000 --die 30000x20000 --edge-exclusion 0",
  )
  chosen = each(
    Chosen { crack: 1, neighbors: 2, edge: "9.5" },
    Chosen { crack: 10, neighbors: 8, edge: "1000000" },
  )
  with_tool(() => check_ink(1, options, chosen))
}

test "ink changes no byte of a lot's other files" (order: Order, ink: InkOrder, bin: FailingBin)
    with scenarios {
  with_tool(() => {
    options = "{order.options()} --crack-bin {bin.number} --plant off-by-one"
    plain = run_command("--out plain {options}")
    expect plain.exit_code == 0
    expect forge("{options} {ink_options(ink.for_lot(order))}").stdout.starts_with(plain.stdout)
    for name in io.list_names("plain") { expect audit.saved(name) == audit.saved(name, "plain") }
  })
}

test "hiding cracks changes neither which dies are inked nor why" (
  order: Order,
  ink: InkOrder,
  bin: FailingBin,
) with scenarios {
  with_tool(() => {
    options = "{order.options()} --cracks 2 {ink_options(ink.for_lot(order))}"
    expect forge("{options} --crack-bin {bin.number}") == run_command("--out plain {options}")
    for name in ["ink.csv", "cracks.csv"] { expect audit.saved(name) == audit.saved(name, "plain") }
  })
}

test "a small wafer's ink map" with scenarios {
  expected = """
    wafer: 1
    diameter_mm: 50
    die_mm: 6.5x8
    edge_exclusion_mm: 1
    recipe: yield=100 drift=0 edge-loss=0 cracks=0
    seed: 1
    bins: 1=pass 2=open 3=short 4=leakage 5=speed 6=crack 7=inked
    ink: crack=1 neighbors=4 edge=2.5
    columns: 7
    rows: 5
    map:
    ..717..
    .11111.
    7111117
    .11111.
    ..717..

    """
  with_tool(() => {
    wafer = "--diameter 50 --die 6.5x8 --edge-exclusion 1 --recipe perfect"
    expect forge("{wafer} --ink-edge 2.500 --ink-crack 1 --ink-neighbors 4").exit_code == 0
    expect audit.saved("ink-01.txt") == expected
  })
}

test "each ink rule saves all of the answers, even if it inks nothing" with scenarios {
  rule = each("--ink-crack 1", "--ink-neighbors 1", "--ink-edge 0.001")
  with_tool(() => {
    expect forge("--recipe perfect --die 200x200 --wafers 2 {rule}").stdout
      .ends_with("\nInked 0 of 2 passing dies: 0 by crack, 0 by neighbors, 0 by edge.\n")
    expect audit.saved_names()
      == "cracks.csv ink-01.svg ink-01.txt ink-02.svg ink-02.txt ink.csv key.csv"
        + " summary.csv wafer-01.svg wafer-01.txt wafer-02.svg wafer-02.txt"
    expect audit.saved("ink.csv") == "wafer,column,row,zone,reason\n"
    expect audit.saved("cracks.csv") == "wafer,crack,column,row\n"
  })
}

test "whatever fails, a lot's answers are saved with it or not at all" with scenarios {
  with_tool(() => check_all_or_nothing("--out lot --die 60x60 --ink-crack 1"))
}
