// These tests run the real main on a simulated machine.
import io
import server/scenarios {
  CommandResult, check_all_or_nothing, check_concurrent, read_file, run_command, write_file,
}
import ./audit
import ./bins { Bin }
import ./carry_model
import ./command/orders { InkOrder, Order, ink_options, plant_options, request_text }
import ./ink_model { Chosen }
import ./mistakes { Kind }
import ./model { Pick, Wish, has_room, is_made_by }

pub fn with_tool(scene: fn()) { scenarios.run(main, autostart: false, scene) }

pub fn forge(options: Str) -> CommandResult { run_command("--out lot {options}") }

pub fn refusal(message: Str) -> CommandResult {
  CommandResult { exit_code: 2, stderr: "wafer-map-forge: {message} (see --help)\n" }
}

test "options that make no sense are refused" with scenarios {
  with_tool(() => {
    expect forge("--diameter 0") == refusal("--diameter must be 0.001 to 1000000")
    expect forge("--edge-exclusion 150") == refusal("--edge-exclusion leaves nothing of the wafer")
    expect forge("--die 250x250") == refusal("no whole die fits within the usable radius")
    expect forge(each("--die 8", "--die 0x6", "--die 8x6x1", "--die 8x6.0001"))
      == refusal("--die has to be WIDTHxHEIGHT, each from 0.001 to 1000000 mm, such as 8x6.25")
    expect forge("--yield 101") == refusal("--yield must be 0.0 to 100.0")
  })
}

test "too many wafers or cracks are refused, however long the number is" with scenarios {
  huge = "9".repeat(each(7, 11, 19, 60))
  with_tool(() => {
    for wafers in ["10001", huge] {
      expect forge("--wafers {wafers} --die 200x200") == refusal("--wafers must be 1 to 10000")
    }

    for cracks in ["101", huge] {
      expect forge("--cracks {cracks}") == refusal("--cracks must be 0 to 100")
    }
  })
}

fn too_large(sites: Str) -> CommandResult {
  refusal(
    "the lot is too large: it has {sites} sites, and the limit is 100,000,000."
      + " Lengths are in millimeters"
  )
}

test "a lot with too many sites is refused" with scenarios {
  (options, sites) = each(
    ("--die 0.006x0.005", "2,881,092,201"),
    ("--wafers 257 --die 0.47x0.47", "100,390,625"),
    ("--wafers 10000 --diameter 1000000 --die 0.001x0.001", "9,999,879,980,360,120,010,000"),
    ("--diameter 1000000 --edge-exclusion 0 --die 0.001x999999.999", "999,999,999"),
  )
  with_tool(() => { expect forge(options) == too_large(sites) })
}

// Each lot has one wafer too many.
test "a lot's sites go by the columns and rows in a map's heading" with scenarios {
  options = each("--die 2x3", "--die 0.02x100", "--die 147x0.02", "--diameter 206 --die 1x2.5")
  with_tool(() => {
    expect forge("--recipe perfect {options}").exit_code == 0
    heading = audit.probe_map(1).lines()
    sites =
      audit.integer(audit.header(heading, "columns")) * audit.integer(audit.header(heading, "rows"))
    wafers = 100_000_000 / sites + 1
    expect run_command("--out more --wafers {wafers} {options}")
      == too_large((wafers * sites).with_commas())
  })
}

test "a wafer with no whole die is refused as that, however many sites it has" with scenarios {
  with_tool(() => {
    expect forge("--wafers 10000 --die {each("0.001x294", "300x0.001")}")
      == refusal("no whole die fits within the usable radius")
  })
}

test "each recipe has README.md's numbers, and each option overrides its own" with scenarios {
  (options, recipe) = each(
    ("", "yield=89 drift=14 edge-loss=18 cracks=1"),
    ("--recipe mature", "yield=97 drift=3 edge-loss=6 cracks=0"),
    ("--recipe ramp", "yield=66 drift=40 edge-loss=20 cracks=1"),
    ("--recipe ring", "yield=96 drift=4 edge-loss=85 cracks=0"),
    ("--recipe scratched", "yield=96 drift=5 edge-loss=8 cracks=4"),
    ("--yield 50.5 --drift 2 --edge-loss 7 --cracks 3", "yield=50.5 drift=2 edge-loss=7 cracks=3"),
  )
  with_tool(() => {
    expect forge("--die 60x60 {options}").exit_code == 0
    expect audit.probe_map(1).lines().has("recipe: {recipe}")
  })
}

test "a crack bin has to be a failing bin" with scenarios {
  with_tool(() => {
    expect forge("--crack-bin={each("pass", "1", "0", "7", "inked", "Open", "2.0", "-2", "")}")
      == refusal("--crack-bin has to be a number from 2 to 6, or a failing bin's name")
  })
}

test "hiding cracks moves their dies to the bin that's named, and changes nothing else" (
  order: Order,
  bin: FailingBin,
  is_by_name: Bool,
) with scenarios {
  with_tool(() => {
    options = "{order.options()} --cracks 2"
    named = if is_by_name { "{bin.name}" } else { "{bin.number}" }
    expect forge("{options} --crack-bin {named}") == run_command("--out plain {options}")
    expect audit.saved("summary.csv") == audit.recount(order.wafers)

    plain = audit.probe_map(order.wafers, "plain")
    (heading, some(rows)) = plain.cut_text("map:") else panic("no map")
    expect audit.probe_map(order.wafers) == "{heading}map:{rows.replace("6", "{bin.number}")}"
    audit.check_picture(audit.probe_name(order.wafers))
  })
}

fn saved_names() -> Text { io.list_names("lot").join(" ") }

test "cracks.csv is saved when cracks are hidden, even if there are none" with scenarios {
  with_tool(() => {
    expect forge("--recipe perfect --crack-bin speed").exit_code == 0
    expect saved_names() == "cracks.csv key.csv summary.csv wafer-01.svg wafer-01.txt"
    expect audit.saved("cracks.csv") == "wafer,crack,column,row\n"
  })
}

test "with no ink and no hidden cracks, a lot is just its maps, pictures, summary and key"
    with scenarios {
  with_tool(() => {
    expect forge("--die 60x60 {each("", "--crack-bin 6", "--crack-bin crack")}").exit_code == 0
    expect saved_names() == "key.csv summary.csv wafer-01.svg wafer-01.txt"
  })
}

test "a die on two cracks has two rows" with scenarios {
  with_tool(() => {
    expect forge("--wafers 2 --die 200x200 --cracks 2 --crack-bin 3").exit_code == 0
    expect audit.saved("cracks.csv")
      == "wafer,crack,column,row\n1,1,0,0\n1,2,0,0\n2,1,0,0\n2,2,0,0\n"
  })
}

type FewCracks = Int where 0 <= it <= 4

test "cracks.csv has the dies that bin 6 would show, and one more crack renumbers none" (
  order: Order,
  count: FewCracks,
) with scenarios {
  with_tool(() => {
    expect run_command("--out plain {order.options()} --cracks {count + 1}").exit_code == 0
    expect forge("{order.options()} --cracks {count} --crack-bin 4").exit_code == 0
    fewer = audit.cracked_dies()
    io.remove_tree("lot")
    expect forge("{order.options()} --cracks {count + 1} --crack-bin 2").exit_code == 0
    listed = audit.cracked_dies()
    expect listed.filter(die => die.crack <= count) == fewer

    var shown = Set<(Int, Int, Int)>(), numbers = Set<(Int, Int)>()
    for wafer in 1..=order.wafers {
      for crack in 1..=count + 1 { numbers.add((wafer, crack)) }
      rows = audit.text_rows(audit.probe_map(wafer, "plain"))
      for y, row in rows {
        for x, mark in row.bytes {
          if mark == '6' { shown.add((wafer, x - row.size / 2, y - rows.size / 2)) }
        }
      }
    }

    expect Set.of(listed.map(die => (die.wafer, die.column, die.row))) == shown
    expect Set.of(listed.map(die => (die.wafer, die.crack))) == numbers
  })
}

test "a second line says how many dies were inked, and why" with scenarios {
  (options, saved, inked) = each(
    (
      "--diameter 100 --die 8x10 --recipe ramp --ink-crack 1 --ink-neighbors 3",
      "Saved 1 wafer of 71 dies, and a summary with 0 wrong counts.",
      "Inked 16 of 53 passing dies: 11 by crack, 5 by neighbors, 0 by edge.",
    ),
    (
      "--wafers 25 --seed 42 --plant off-by-one,times=2 --plant swapped,wafer=7 --ink-edge 2.5 --ink-neighbors 4 --ink-crack 1",
      "Saved 25 wafers of 2,155 dies, and a summary with 4 wrong counts.",
      "Inked 4,014 of 45,591 passing dies: 1,412 by crack, 1,280 by neighbors, 1,322 by edge.",
    ),
    (
      "--wafers 3 --seed 7 --recipe scratched --crack-bin leakage --ink-crack 2 --ink-neighbors 2",
      "Saved 3 wafers of 2,155 dies, and a summary with 0 wrong counts.",
      "Inked 1,838 of 5,644 passing dies: 1,475 by crack, 363 by neighbors, 0 by edge.",
    ),
    (
      "--recipe perfect --diameter 56 --edge-exclusion 0 --die 6x8 --ink-edge 13 --ink-neighbors 1",
      "Saved 1 wafer of 33 dies, and a summary with 0 wrong counts.",
      "Inked 24 of 33 passing dies: 0 by crack, 0 by neighbors, 24 by edge.",
    ),
    (
      "--recipe perfect --die 200x200 --ink-edge 150",
      "Saved 1 wafer of 1 die, and a summary with 0 wrong counts.",
      "Inked 1 of 1 passing die: 0 by crack, 0 by neighbors, 1 by edge.",
    ),
  )
  with_tool(() => {
    expect forge(options) == CommandResult { stdout: "{saved}\n{inked}\n" }
  })
}

test "a bad ink rule is refused by its name" with scenarios {
  huge = "9".repeat(30)
  with_tool(() => {
    for reach in ["0", "11", "-1", huge] {
      expect forge("--ink-crack {reach}") == refusal("--ink-crack must be 1 to 10")
    }

    for least in ["0", "9", "-1", huge] {
      expect forge("--ink-neighbors {least}") == refusal("--ink-neighbors must be 1 to 8")
    }

    for width in ["0", "-1", "1000000.001"] {
      expect forge("--ink-edge {width}") == refusal("--ink-edge must be 0.001 to 1000000")
    }

    for width in ["0.0005", "wide", huge] {
      expect forge("--ink-edge {width}")
        == refusal("--ink-edge has to be a number with at most 3 decimal places")
    }

    for option in ["--ink-crack", "--ink-neighbors"] {
      expect forge("{option} 1.5") == refusal("{option} has to be an integer")
    }

    expect not io.exists("lot")
  })
}

fn check_ink_picture(name: Str) {
  audit.check_picture(name)

  marks = audit.text_rows(audit.saved("{name}.txt")).join("").replace(".", "")
  tenths = 1000 * marks.count("1") / marks.size
  svg = audit.saved("{name}.svg")
  expect svg.contains(">{tenths / 10}.{tenths % 10}% yield after inking<")
  expect svg.lines().any(
    line => line.contains(">7 inked<")
      and line.ends_with(">{marks.count("7").with_commas()}</text>")
  )
}

fn check_ink(wafer_count: Int, options: Str, chosen: Chosen) {
  result = forge("{options} {ink_options(chosen)}")
  expect result.exit_code == 0
  answers = ink_model.answers(wafer_count, chosen)
  expect result.stdout.lines()[1..] == [answers.line()]
  expect audit.saved("ink.csv") == answers.csv()
  for wafer in 1..=wafer_count {
    name = audit.ink_name(wafer)
    expect audit.saved("{name}.txt") == answers.text_map(wafer, chosen)
    check_ink_picture(name)
  }
}

test "the ink is what you get by applying the rules to the saved maps" (
  order: Order,
  ink: InkOrder,
  bin: FailingBin,
) with scenarios {
  with_tool(
    () => check_ink(order.wafers, "{order.options()} --crack-bin {bin.name}", ink.for_lot(order))
  )
}

test "the ink follows the rules on a wafer that's one die wide or high, all failing, or full size"
    with scenarios {
  options = each(
    "--die 200x2",
    "--die 2x200",
    "--die 20x20 --yield 0 --drift 0",
    "--die 4x3 --recipe ramp --cracks 3",
    "--diameter 1000000 --die 30000x20000 --edge-exclusion 0",
  )
  chosen = each(
    Chosen { crack: 1, neighbors: 2, edge: "9.5" },
    Chosen { crack: 10, neighbors: 8, edge: "1000000" },
  )
  with_tool(() => check_ink(1, options, chosen))
}

test "ink changes no byte of a lot's other files" (order: Order, ink: InkOrder, bin: FailingBin)
    with scenarios {
  with_tool(() => {
    options = "{order.options()} --crack-bin {bin.number} --plant off-by-one"
    plain = run_command("--out plain {options}")
    expect plain.exit_code == 0
    expect forge("{options} {ink_options(ink.for_lot(order))}").stdout.starts_with(plain.stdout)
    for name in io.list_names("plain") { expect audit.saved(name) == audit.saved(name, "plain") }
  })
}

test "hiding cracks changes neither which dies are inked nor why" (
  order: Order,
  ink: InkOrder,
  bin: FailingBin,
) with scenarios {
  with_tool(() => {
    options = "{order.options()} --cracks 2 {ink_options(ink.for_lot(order))}"
    expect forge("{options} --crack-bin {bin.number}") == run_command("--out plain {options}")
    for name in ["ink.csv", "cracks.csv"] { expect audit.saved(name) == audit.saved(name, "plain") }
  })
}

test "a small wafer's ink map" with scenarios {
  expected = """
    wafer: 1
    diameter_mm: 50
    die_mm: 6.5x8
    edge_exclusion_mm: 1
    recipe: yield=100 drift=0 edge-loss=0 cracks=0
    seed: 1
    bins: 1=pass 2=open 3=short 4=leakage 5=speed 6=crack 7=inked
    ink: crack=1 neighbors=4 edge=2.5
    columns: 7
    rows: 5
    map:
    ..717..
    .11111.
    7111117
    .11111.
    ..717..

    """
  with_tool(() => {
    wafer = "--diameter 50 --die 6.5x8 --edge-exclusion 1 --recipe perfect"
    expect forge("{wafer} --ink-edge 2.500 --ink-crack 1 --ink-neighbors 4").exit_code == 0
    expect audit.saved("ink-01.txt") == expected
  })
}

test "each ink rule saves all of the answers, even if it inks nothing" with scenarios {
  rule = each("--ink-crack 1", "--ink-neighbors 1", "--ink-edge 0.001")
  with_tool(() => {
    expect forge("--recipe perfect --die 200x200 --wafers 2 {rule}").stdout
      .ends_with("\nInked 0 of 2 passing dies: 0 by crack, 0 by neighbors, 0 by edge.\n")
    expect saved_names()
      == "cracks.csv ink-01.svg ink-01.txt ink-02.svg ink-02.txt ink.csv key.csv"
        + " summary.csv wafer-01.svg wafer-01.txt wafer-02.svg wafer-02.txt"
    expect audit.saved("ink.csv") == "wafer,column,row,zone,reason\n"
    expect audit.saved("cracks.csv") == "wafer,crack,column,row\n"
  })
}

test "whatever fails, a lot's answers are saved with it or not at all" with scenarios {
  with_tool(() => check_all_or_nothing("--out lot --die 60x60 --ink-crack 1"))
}

test "a carried error has a row in the key for each of its totals" with scenarios {
  expected = """
    wafer,zone,bin,bin_name,reported_count,true_count,error,kind
    1,edge,6,crack,0,6,1,dropped
    1,all,6,crack,3,9,1,carried
    all,edge,6,crack,0,6,1,carried
    all,all,6,crack,3,9,1,carried

    """
  with_tool(() => {
    wafer = "--diameter 100 --die 8x10 --recipe ramp"
    expect forge("{wafer} --plant dropped,zone=edge,bin=crack --carry")
      == CommandResult { stdout: "Saved 1 wafer of 71 dies, and a summary with 4 wrong counts.\n" }
    expect audit.saved("key.csv") == expected
  })
}

test "the printed number of wrong counts includes the carried ones" with scenarios {
  (options, stdout) = each(
    (
      "--wafers 25 --seed 42 --carry --plant swapped,wafer=7,zone=middle",
      "Saved 25 wafers of 2,155 dies, and a summary with 8 wrong counts.\n",
    ),
    (
      "--wafers 2 --carry --plant dropped,wafer=1,zone=edge,bin=pass --plant dropped,wafer=2,zone=edge,bin=pass",
      "Saved 2 wafers of 2,155 dies, and a summary with 6 wrong counts.\n",
    ),
    (
      "--wafers 3 --recipe perfect --carry --plant doubled,zone=center,bin=1,times=3 --plant doubled,wafer=2,zone=edge,bin=1",
      "Saved 3 wafers of 2,155 dies, and a summary with 10 wrong counts.\n",
    ),
    (
      "--wafers 3 --seed 7 --recipe scratched --crack-bin leakage --ink-crack 2 --ink-neighbors 2 --plant misbinned,zone=edge,bin=leakage --carry",
      "Saved 3 wafers of 2,155 dies, and a summary with 8 wrong counts.\nInked 1,838 of 5,644 passing dies: 1,475 by crack, 363 by neighbors, 0 by edge.\n",
    ),
    ("--wafers 2 --carry", "Saved 2 wafers of 2,155 dies, and a summary with 0 wrong counts.\n"),
  )
  with_tool(() => { expect forge(options) == CommandResult { stdout } })
}

// Perfect wafers have the same counts, so one's loss is just what the other gains.
test "the lot's totals aren't in the key when errors on two wafers cancel out" with scenarios {
  expected = """
    wafer,zone,bin,bin_name,reported_count,true_count,error,kind
    1,center,1,pass,0,1,1,dropped
    1,all,1,pass,0,1,1,carried
    2,center,1,pass,2,1,2,doubled
    2,all,1,pass,2,1,2,carried

    """
  with_tool(() => {
    errors = "--plant dropped,wafer=1,zone=center --plant doubled,wafer=2,zone=center"
    expect forge("--wafers 2 --die 200x200 --recipe perfect --carry {errors}")
      == CommandResult { stdout: "Saved 2 wafers of 1 die, and a summary with 4 wrong counts.\n" }
    expect audit.saved("key.csv") == expected
    expect audit.saved("summary.csv").contains("\nall,all,1,pass,2\n")
  })
}

// Unlike errors on two wafers, these cancel out in the wafer's total too, on the first seed.
test "a total in which carried errors cancel out isn't counted as wrong" with scenarios {
  (seed, wrong) = each((1, 4), (3, 6))
  with_tool(() => {
    errors = "--plant off-by-one,zone=center,bin=1 --plant off-by-one,zone=edge,bin=1"
    expect forge("--seed {seed} --carry {errors}") == CommandResult {
      stdout: "Saved 1 wafer of 2,155 dies, and a summary with {wrong} wrong counts.\n",
    }
  })
}

// README.md warns of this lot.
test "the key shows an error that puts dies in a bin that no map has" with scenarios {
  with_tool(() => {
    expect forge(
      "--wafers 3 --seed 3 --crack-bin leakage --carry --plant swapped,zone=edge"
    ).exit_code == 0
    expect audit.saved("key.csv").lines().has("all,all,6,crack,75,0,1,carried")
  })
}

test "with --carry, the first error that's for a total is refused" with scenarios {
  (options, first) = each(
    ("--carry --plant off-by-one,zone=edge --plant swapped", "swapped"),
    ("--wafers 2 --plant doubled,wafer=all,zone=edge --carry", "\"doubled,wafer=all,zone=edge\""),
    ("--carry --plant dropped,zone=all --plant swapped", "\"dropped,zone=all\""),
    ("--carry --plant dropped,zone=edge,times=99 --plant doubled,wafer=1", "\"doubled,wafer=1\""),
  )
  with_tool(() => {
    expect forge(options) == refusal(
      "--plant {first}: --carry needs zone=center, zone=middle or zone=edge, and no wafer=all"
    )
    expect not io.exists("lot")
  })
}

test "--carry takes no value, and carried isn't a kind to plant" with scenarios {
  with_tool(() => {
    expect forge("--carry=yes") == refusal("--carry doesn't take a value")
    expect forge("--carry --plant carried,zone=edge") == refusal(
      "--plant \"carried,zone=edge\": the kind has to be off-by-one, transposed, dropped, doubled, misbinned or swapped"
    )
  })
}

// Makes a lot with and without --carry, and compares every file.
fn check_carry(wafer_count: Int, options: Str) {
  plain = run_command("--out plain {options}")
  result = forge("{options} --carry")
  if plain.exit_code != 0 {
    expect plain.stderr.contains("too few counts can take this error") and result == plain
    return
  }

  expect result.exit_code == 0 and io.list_names("lot") == io.list_names("plain")
  for name in io.list_names("plain") {
    expect audit.saved(name) == match name {
      "summary.csv" => carry_model.summary(audit.saved(name, "plain"))
      "key.csv" => carry_model.key(audit.saved("summary.csv", "plain"), audit.saved(name, "plain"))
      else => audit.saved(name, "plain")
    }
  }

  // The key has just the counts that a recount of the maps finds wrong.
  key = audit.saved("key.csv")
  wrong = audit.wrong_counts(wafer_count)
  expect key.lines()[1..].map(line => line.split(',').list()[..6].join(",")) == wrong
  expect result.stdout.contains("with {wrong.size.with_noun("wrong count", "wrong counts")}.\n")
  expect result.stdout.lines()[1..] == plain.stdout.lines()[1..]
}

type FewWishes = List<Wish> where it.size <= 3

test "--carry adds up the reported counts, and changes nothing else" (
  order: Order,
  drawn: FewWishes,
  bin: FailingBin,
  ink: InkOrder?,
) with scenarios {
  // --carry refuses the errors that are for totals.
  wishes = drawn.map(wish => Wish {
    ..wish,
    zone: wish.zone else :edge,
    pick: if wish.pick is :whole_lot { :any_wafer } else { wish.pick },
  })

  inking = ink.map(rules => ink_options(rules.for_lot(order))) else ""
  errors = plant_options(wishes, order.wafers)
  with_tool(
    () => check_carry(order.wafers, "{order.options()} --crack-bin {bin.name} {inking} {errors}")
  )
}

// Off-by-one errors often cancel out, and here they share most of the totals.
test "--carry adds up the reported counts in a lot that's crowded with errors of every kind"
    with scenarios {
  errors = Kind.all.map(kind => "--plant {kind.label},zone=edge,times=2")
    + ["center", "middle"].map(zone => "--plant off-by-one,zone={zone},times=20")
  with_tool(() => {
    check_carry(4, "--wafers 4 --die 12x10 --recipe ramp --seed {each(1..=6)} {errors.join(" ")}")
    expect io.exists("lot")
  })
}
