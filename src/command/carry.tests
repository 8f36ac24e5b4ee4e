// Tests of --carry.
import io
import server/scenarios { CommandResult, run_command }
import ../audit
import ../bins { FailingBin }
import ../carry_model
import ../main { forge, refusal, with_tool }
import ../mistakes { Kind }
import ../model { Wish }
import ./orders { InkOrder, Order, ink_options, plant_options }

test "a carried error has a row in the key for each of its totals" with scenarios {
  expected = """
    wafer,zone,bin,bin_name,reported_count,true_count,error,kind
    1,edge,6,crack,0,6,1,dropped
    1,all,6,crack,3,9,1,carried
    all,edge,6,crack,0,6,1,carried
    all,all,6,crack,3,9,1,carried

    """
  with_tool(() => {
    wafer = "--diameter 100 --die 8x10 --recipe ramp"
    expect forge("{wafer} --plant dropped,zone=edge,bin=crack --carry")
      == CommandResult { stdout: "Saved 1 wafer of 71 dies, and a summary with 4 wrong counts.\n" }
    expect audit.saved("key.csv") == expected
  })
}

test "the printed number of wrong counts includes the carried ones" with scenarios {
  (options, stdout) = each(
    (
      "--wafers 25 --seed 42 --carry --plant swapped,wafer=7,zone=middle",
      "Saved 25 wafers of 2,155 dies, and a summary with 8 wrong counts.\n",
    ),
    (
      "--wafers 2 --carry --plant dropped,wafer=1,zone=edge,bin=pass --plant dropped,wafer=2,zone=edge,bin=pass",
      "Saved 2 wafers of 2,155 dies, and a summary with 6 wrong counts.\n",
    ),
    (
      "--wafers 3 --recipe perfect --carry --plant doubled,zone=center,bin=1,times=3 --plant doubled,wafer=2,zone=edge,bin=1",
      "Saved 3 wafers of 2,155 dies, and a summary with 10 wrong counts.\n",
    ),
    (
      "--wafers 3 --seed 7 --recipe scratched --crack-bin leakage --ink-crack 2 --ink-neighbors 2 --plant misbinned,zone=edge,bin=leakage --carry",
      "Saved 3 wafers of 2,155 dies, and a summary with 8 wrong counts.\nInked 1,838 of 5,644 passing dies: 1,475 by crack, 363 by neighbors, 0 by edge.\n",
    ),
    ("--wafers 2 --carry", "Saved 2 wafers of 2,155 dies, and a summary with 0 wrong counts.\n"),
  )
  with_tool(() => { expect forge(options) == CommandResult { stdout } })
}

// Perfect wafers have the same counts, so one's loss is just what the other gains.
test "the lot's totals aren't in the key when errors on two wafers cancel out" with scenarios {
  expected = """
    wafer,zone,bin,bin_name,reported_count,true_count,error,kind
    1,center,1,pass,0,1,1,dropped
    1,all,1,pass,0,1,1,carried
    2,center,1,pass,2,1,2,doubled
    2,all,1,pass,2,1,2,carried

    """
  with_tool(() => {
    errors = "--plant dropped,wafer=1,zone=center --plant doubled,wafer=2,zone=center"
    expect forge("--wafers 2 --die 200x200 --recipe perfect --carry {errors}")
      == CommandResult { stdout: "Saved 2 wafers of 1 die, and a summary with 4 wrong counts.\n" }
    expect audit.saved("key.csv") == expected
    expect audit.saved("summary.csv").contains("\nall,all,1,pass,2\n")
  })
}

// Unlike errors on two wafers, these cancel out in the wafer's total too, on the first seed.
test "a total in which carried errors cancel out isn't counted as wrong" with scenarios {
  (seed, wrong) = each((1, 4), (3, 6))
  with_tool(() => {
    errors = "--plant off-by-one,zone=center,bin=1 --plant off-by-one,zone=edge,bin=1"
    expect forge("--seed {seed} --carry {errors}") == CommandResult {
      stdout: "Saved 1 wafer of 2,155 dies, and a summary with {wrong} wrong counts.\n",
    }
  })
}

// README.md warns of this lot.
test "the key shows an error that puts dies in a bin that no map has" with scenarios {
  with_tool(() => {
    expect forge(
      "--wafers 3 --seed 3 --crack-bin leakage --carry --plant swapped,zone=edge"
    ).exit_code == 0
    expect audit.saved("key.csv").lines().has("all,all,6,crack,75,0,1,carried")
  })
}

test "with --carry, the first error that's for a total is refused" with scenarios {
  (options, first) = each(
    ("--carry --plant off-by-one,zone=edge --plant swapped", "swapped"),
    ("--wafers 2 --plant doubled,wafer=all,zone=edge --carry", "\"doubled,wafer=all,zone=edge\""),
    ("--carry --plant dropped,zone=all --plant swapped", "\"dropped,zone=all\""),
    ("--carry --plant dropped,zone=edge,times=99 --plant doubled,wafer=1", "\"doubled,wafer=1\""),
  )
  with_tool(() => {
    expect forge(options) == refusal(
      "--plant {first}: --carry needs zone=center, zone=middle or zone=edge, and no wafer=all"
    )
    expect not io.exists("lot")
  })
}

test "--carry takes no value, and carried isn't a kind to plant" with scenarios {
  with_tool(() => {
    expect forge("--carry=yes") == refusal("--carry doesn't take a value")
    expect forge("--carry --plant carried,zone=edge") == refusal(
      "--plant \"carried,zone=edge\": the kind has to be off-by-one, transposed, dropped, doubled, misbinned or swapped"
    )
  })
}

// Makes a lot with and without --carry, and compares every file.
fn check_carry(wafer_count: Int, options: Str) {
  plain = run_command("--out plain {options}")
  result = forge("{options} --carry")
  if plain.exit_code != 0 {
    expect plain.stderr.contains("too few counts can take this error") and result == plain
    return
  }

  expect result.exit_code == 0 and io.list_names("lot") == io.list_names("plain")
  for name in io.list_names("plain") {
    expect audit.saved(name) == match name {
      "summary.csv" => carry_model.summary(audit.saved(name, "plain"))
      "key.csv" => carry_model.key(audit.saved("summary.csv", "plain"), audit.saved(name, "plain"))
      else => audit.saved(name, "plain")
    }
  }

  // The key has just the counts that a recount of the maps finds wrong.
  key = audit.saved("key.csv")
  wrong = audit.wrong_counts(wafer_count)
  expect key.lines()[1..].map(line => line.split(',').list()[..6].join(",")) == wrong
  expect result.stdout.contains("with {wrong.size.with_noun("wrong count", "wrong counts")}.\n")
  expect result.stdout.lines()[1..] == plain.stdout.lines()[1..]
}

type FewWishes = List<Wish> where it.size <= 3

test "--carry adds up the reported counts, and changes nothing else" (
  order: Order,
  drawn: FewWishes,
  bin: FailingBin,
  ink: InkOrder?,
) with scenarios {
  // --carry refuses the errors that are for totals.
  wishes = drawn.map(wish => Wish {
    ..wish,
    zone: wish.zone else :edge,
    pick: if wish.pick is :whole_lot { :any_wafer } else { wish.pick },
  })

  inking = ink.map(rules => ink_options(rules.for_lot(order))) else ""
  errors = plant_options(wishes, order.wafers)
  with_tool(
    () => check_carry(order.wafers, "{order.options()} --crack-bin {bin.name} {inking} {errors}")
  )
}

// Off-by-one errors often cancel out, and here they share most of the totals.
test "--carry adds up the reported counts in a lot that's crowded with errors of every kind"
    with scenarios {
  errors = Kind.all.map(kind => "--plant {kind.label},zone=edge,times=2")
    + ["center", "middle"].map(zone => "--plant off-by-one,zone={zone},times=20")
  with_tool(() => {
    check_carry(4, "--wafers 4 --die 12x10 --recipe ramp --seed {each(1..=6)} {errors.join(" ")}")
    expect io.exists("lot")
  })
}
