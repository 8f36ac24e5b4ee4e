expect lines_per_group == Bin.all.size
expect Group.of(11) != Group.of(12)
expect Group.of(17).line_for(:pass) == 12
expect Spot { request: 0, line: 17, partner: 13 }.lines() == 0b100010

// Whether no two of these share a line. It goes by the lines themselves, and not by a LineSet.
pub fn are_apart(spots: [Spot]) -> Bool {
  lines = spots.flat_map(spot => Set.of([spot.line, spot.partner]).keys())
  Set.of(lines).size == lines.size
}
