// The command: reads the options, and saves a lot of wafers.
import cli
import io
import system
import ./bins { FailingBin }
import ./geometry { DieSize, Geometry, Length, Margin, Site }
import ./inking { Neighbors, Reach, Reason, Rules, max_neighbors, max_reach }
import ./lots { InTotals, Lot, TooLarge, max_sites }
import ./maps { Process, WaferNumber, max_wafers }
import ./output
import ./recipes { Cracks, Percent, Preset, Recipe, max_cracks }
import ./requests { GaveUp, NoRoom, Request }

const tool: Literal = "wafer-map-forge"

// There's no way to make a wafer that gets around the limits on a lot.
claim never uses Process.probe except [lots.forge]

// Makes synthetic wafer maps, a tester summary with planted count errors, and an answer key.
//
// An ERROR is KIND[,wafer=N|all][,zone=center|middle|edge|all][,bin=N][,times=N], where KIND is
// off-by-one, transposed, dropped, doubled, misbinned or swapped.
//
// Lengths are in millimeters. A lot has at most 100,000,000 sites, which is its wafers times the
// columns and rows of a map.
data Options {
  out: cli.File,            // the folder to make, which has to be new or empty
  wafers: WaferNumber = 1,  // how many wafers the lot has
  diameter: Length = 300,   // the wafer's diameter
  // a die's width and height, with its scribe lines
  die: DieSize = DieSize { width: 6, height: 5 },
  edge_exclusion: Margin = 3,  // the width of the unusable rim
  seed: u64 = 1,               // the same options and seed give the same bytes
  preset: Preset = :typical,   // the defect recipe, which the next options adjust
  base_yield: Percent?,        // the yield before drift and edge loss
  drift: Percent?,             // the most that the yield drifts either way
  edge_loss: Percent?,         // the yield that's lost at the usable radius
  cracks: Cracks?,             // how many crack trails each wafer has
  crack_bin: Text = "6",       // the failing bin that dies on a crack get, by number or name
  plant: List<Text>,           // an error to plant in the summary
  carry: Bool,                 // carry each error, which has to be in a zone, into its totals
  ink_crack: Reach?,           // ink passing dies within this many columns and rows of a crack
  ink_neighbors: Neighbors?,   // ink passing dies with at least this many failing neighbors
  ink_edge: Length?,           // ink passing dies that a rim this much wider would exclude
} where edge_exclusion.units * 2 < diameter.units, "--edge-exclusion leaves nothing of the wafer"

Options is cli.Cli {
  out as "-o --out FOLDER"
  diameter as "--diameter MM"
  die as "--die MMxMM"
  edge_exclusion as "--edge-exclusion MM"
  preset as "--recipe"
  base_yield as "--yield PERCENT"
  drift as "--drift POINTS"
  edge_loss as "--edge-loss POINTS"
  crack_bin as "--crack-bin BIN"
  plant as "--plant ERROR"
  ink_edge as "--ink-edge MM"
}

// The least and the most that an integer option takes.
table range_of(option: Str) -> (Int, Int)? {
  "--wafers"        => (1, max_wafers)
  "--cracks"        => (0, max_cracks)
  "--ink-crack"     => (1, max_reach)
  "--ink-neighbors" => (1, max_neighbors)
  else              => none
}

// Of a number that's too long for an Int, std/cli says only that it's out of range.
fn read_options() -> Options {
  cli.read<Options>(tool) catch e {
    if e.reason is :invalid and range_of(e.name) is some((least, most)) {
      fail cli.invalid(tool, "{e.name} must be {least} to {most}")
    }

    fail e
  }
}

fn Options.process(self) -> Process {
  preset = @preset.recipe()
  Process {
    geometry: Geometry { diameter: @diameter, die: @die, edge_exclusion: @edge_exclusion },
    recipe: Recipe {
      base_yield: @base_yield else preset.base_yield,
      drift: @drift else preset.drift,
      edge_loss: @edge_loss else preset.edge_loss,
      cracks: @cracks else preset.cracks,
    },
    seed: @seed,
  }
}

fn Options.bin_for_cracks(self) -> FailingBin {
  if bins.parse(@crack_bin) is some(bin) and bin is not :pass { return bin }
  fail cli.invalid(tool, "--crack-bin has to be a number from 2 to 6, or a failing bin's name")
}

fn Options.requests(self) -> List<Request> {
  @plant.map(text => requests.parse(text, @wafers) catch problem {
    fail cli.invalid(tool, "--plant {text}: {problem.message}")
  })
}

fn Options.refusal(self, request: Int, reason: Literal) -> cli.Error {
  cli.invalid(tool, "--plant {@plant[request]}: {reason}")
}

fn size_refusal(lot: TooLarge) -> cli.Error {
  message = "the lot is too large: it has {lot.sites.text().with_commas()} sites, and the limit is"
    + " {max_sites.with_commas()}. Lengths are in millimeters"
  cli.invalid(tool, system.unquoted_line(message))
}

fn Options.forge(self) -> Lot {
  process = @process()
  crack_bin = @bin_for_cracks()
  if not process.geometry.is_whole(Site { column: 0, row: 0 }) {
    fail cli.invalid(tool, "no whole die fits within the usable radius")
  }

  wanted = @requests()
  rules = Rules { crack: @ink_crack, neighbors: @ink_neighbors, edge: @ink_edge }
  lots.forge(process, @wafers, wanted, crack_bin, rules, @carry) catch e {
    fail match e {
      TooLarge(lot) => size_refusal(lot)
      InTotals(total) => @refusal(
        total.request,
        "--carry needs zone=center, zone=middle or zone=edge, and no wafer=all",
      )
      NoRoom(full) => @refusal(full.request, "too few counts can take this error")
      GaveUp(tight) => @refusal(tight.request, "gave up looking for room for this among the others")
    }
  }
}

fn ink_line(lot: Lot) -> Text {
  passing = lot.wafers.sum(wafer => wafer.map.dies.count(die => die.bin is :pass))
  inked = Reason.all.map(reason => lot.wafers.sum(wafer => wafer.inked_for(reason)))
  parts = Reason.all.map(reason => "{inked[Int(reason)].with_commas()} by {reason.name}")
  "Inked {inked.sum().with_commas()} of {passing.with_noun("passing die", "passing dies")}: {parts.join(", ")}."
}

fn main() -> u8 {
  options = read_options() catch e { return cli.report(e) }
  lot = options.forge() catch e { return cli.report(e) }
  output.save(lot, options.out.path(), options.out.setting().path_text()) catch e {
    return io.report(1, "{tool}: can't save the lot: {e}")
  }

  wafers = lot.wafers.size.with_noun("wafer", "wafers")
  dies = lot.wafers[0].map.dies.size.with_noun("die", "dies")
  wrong = lot.key.size.with_noun("wrong count", "wrong counts")
  Console.print("Saved {wafers} of {dies}, and a summary with {wrong}.")
  if lot.is_inked() { Console.print(ink_line(lot)) }
  0
}
