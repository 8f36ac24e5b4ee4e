// The command: reads the options, and says how many whole dies fit.
import cli
import ./geometry { DieSize, Geometry, Length, Margin }

// Makes synthetic wafer maps.
data Options {
  diameter: Length = 300,  // the wafer's diameter
  // a die's width and height, with its scribe lines
  die: DieSize = DieSize { width: 8, height: 6 },
  edge_exclusion: Margin = 3,  // the width of the unusable rim
} where edge_exclusion.units * 2 < diameter.units, "--edge-exclusion leaves nothing of the wafer"

Options is cli.Cli {
  diameter as "--diameter MM"
  die as "--die MMxMM"
  edge_exclusion as "--edge-exclusion MM"
}

fn Options.geometry(self) -> Geometry {
  Geometry { diameter: @diameter, die: @die, edge_exclusion: @edge_exclusion }
}

fn main() -> u8 {
  options = cli.read<Options>("wafer-map-forge") catch e { return cli.report(e) }
  Console.print(options.geometry().sites().size.with_noun("whole die", "whole dies"))
  0
}
