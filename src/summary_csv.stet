// Writes the tester summary and its answer key as CSV.
import csv
import ./counts { Count, Place }
import ./summaries { KeyEntry }

const place_columns: List<Text> = ["wafer", "zone", "bin", "bin_name"]

fn place_cells(place: Place) -> List<Text> {
  [
    if place.wafer is some(number) { "{number}" } else { "all" },
    if place.zone is some(zone) { "{zone.name}" } else { "all" },
    "{place.bin.number}",
    "{place.bin.name}",
  ]
}

pub fn summary(counts: [Count]) -> Text uses nothing {
  var out = csv.Writer.for_programs(',', line_ending: :lf)
  out.write_row(place_columns + ["count"])
  for count in counts { out.write_row(place_cells(count.place) + ["{count.dies}"]) }
  out.take_text()
}

pub fn key(entries: [KeyEntry]) -> Text uses nothing {
  var out = csv.Writer.for_programs(',', line_ending: :lf)
  out.write_row(place_columns + ["reported_count", "true_count", "error", "kind"])
  for entry in entries {
    error = entry.error
    kind = error.kind?.label else "carried"
    out.write_row(
      place_cells(entry.place)
        + ["{error.reported}", "{entry.true_count}", "{error.number}", "{kind}"]
    )
  }

  out.take_text()
}
