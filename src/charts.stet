// What a text map or a picture shows of a wafer: a mark for each die.
import ./bins { Bin }
import ./inking { Ink }
import ./maps { WaferMap }

// Ink isn't a bin, since no tester reports it.
pub type Mark = probed(Bin) | inked

pub fn Mark.digit(self) -> Int {
  match self {
    :probed(bin) => bin.number
    :inked => 7
  }
}

// Where a mark is among a chart's `marks()`.
pub fn Mark.position(self) -> Int { @digit() - 1 }

pub fn Mark.label(self) -> Text {
  match self {
    :probed(bin) => "{bin.name}"
    :inked => "inked"
  }
}

// A probe map has no ink, and an ink map has its wafer's.
pub data Chart { map: read WaferMap, ink: read Ink? = none }

// The marks in this chart's legend, even if no die has them. Their digits count up from 1.
pub fn Chart.marks(self) -> List<Mark> {
  var marks = Bin.all.map(bin => Mark.probed(bin))
  if @ink is not none { marks.push(:inked) }
  marks
}

// `at` is a position among the map's dies.
pub fn Chart.mark_at(self, at: Int) -> Mark {
  if @ink is some(ink) and ink.reasons[at] is not none { return :inked }
  :probed(@map.dies[at].bin)
}

// Returns how many dies have each of `marks()`.
pub fn Chart.counts(self) -> List<Int> {
  var counts = @marks().map(_ => 0)
  for at in 0..@map.dies.size { counts[@mark_at(at).position()] += 1 }
  counts
}
