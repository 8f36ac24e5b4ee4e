// Inks a saved lot in the slowest, plainest way. It's written from README.md, and calls none of the
// program's code.
import ./audit

// The edge's width is in millimeters, as it's typed.
pub data Chosen { crack: Int?, neighbors: Int?, edge: Text? }

// Returns each rule that's on, in order, as `crack=1`.
pub fn Chosen.settings(self) -> List<Text> {
  var settings = List<Text>()
  if @crack is some(reach) { settings.push("crack={reach}") }
  if @neighbors is some(least) { settings.push("neighbors={least}") }
  if @edge is some(width) { settings.push("edge={width}") }
  settings
}

pub data InkedDie { wafer: Int, column: Int, row: Int, zone: Text, reason: Text }

pub data Answers { inked: List<InkedDie>, passing: Int }

pub fn answers(wafer_count: Int, chosen: Chosen) -> Answers {
  all_cracked = audit.cracked_dies()
  var inked = List<InkedDie>(), passing = 0
  for wafer in 1..=wafer_count {
    text = audit.probe_map(wafer)
    dies = audit.read_map(text)
    layout = audit.read_layout(text.lines())
    cracked = all_cracked.filter(die => die.wafer == wafer)
    failing = dies.filter(die => die.bin != 1)
    for die in dies.filter(each => each.bin == 1) {
      passing += 1
      reason = if chosen.crack is some(reach)
          and cracked.any(other => steps(die, other.column, other.row) <= reach) {
        "crack"
      } else if chosen.neighbors is some(least)
          and failing.count(other => steps(die, other.column, other.row) == 1) >= least {
        "neighbors"
      } else if chosen.edge is some(width) and not stays(layout, die, width) {
        "edge"
      } else {
        continue
      }

      zone = audit.zone_names[die.zone]
      inked.push(InkedDie { wafer, column: die.column, row: die.row, zone, reason })
    }
  }

  Answers { inked, passing }
}

// As a king moves in chess.
fn steps(die: audit.MappedDie, column: Int, row: Int) -> Int {
  max((die.column - column).abs(), (die.row - row).abs())
}

fn stays(layout: audit.Layout, die: audit.MappedDie, width: Str) -> Bool {
  diameter = layout.diameter - 2 * audit.micrometers(width)
  diameter > 0 and audit.Layout { ..layout, diameter }.is_whole(die.column, die.row)
}

pub fn Answers.csv(self) -> Text {
  rows = @inked.map(die => "{die.wafer},{die.column},{die.row},{die.zone},{die.reason}\n")
  "wafer,column,row,zone,reason\n{rows.join("")}"
}

pub fn Answers.line(self) -> Text {
  reasons = ["crack", "neighbors", "edge"].map(
    reason => "{@inked.count(die => die.reason == reason).with_commas()} by {reason}"
  )
  noun = if @passing == 1 { "die" } else { "dies" }
  "Inked {@inked.size.with_commas()} of {@passing.with_commas()} passing {noun}: {reasons.join(", ")}."
}

// The ink map that goes with a saved probe map.
pub fn Answers.text_map(self, wafer: Int, chosen: Chosen) -> Text {
  probed = audit.probe_map(wafer)
  var rows = audit.text_rows(probed).map(row => copy row.bytes)
  middle_row = rows.size / 2
  middle_column = rows[0].size / 2
  for die in @inked {
    if die.wafer == wafer { rows[middle_row + die.row][middle_column + die.column] = '7' }
  }

  heading = probed.cut_text("map:").0
    .replace("6=crack\n", "6=crack 7=inked\nink: {chosen.settings().join(" ")}\n")
  "{heading}map:\n{rows.map(row => row.utf8_lossy()).join("\n")}\n"
}
