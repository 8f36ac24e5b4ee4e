// A slow model of --carry, written from README.md. It reads the files of a lot that was saved
// without it, and calls none of the program's code.
import ./audit { integer }

// The first four cells of a row, in both files, are its wafer, zone, bin and the bin's name.
fn rows_of(csv: Str) -> List<List<Text>> {
  csv.lines()[1..].map(line => line.split(',').map(cell => "{cell}"))
}

fn is_total(row: [Text]) -> Bool { row[0] == "all" or row[1] == "all" }

fn is_under(row: [Text], total: [Text]) -> Bool {
  row[2] == total[2] and [0, 1].all(at => row[at] != "all" and [row[at], "all"].has(total[at]))
}

// Returns this summary with each total added up again from the reported counts under it.
pub fn summary(plain_summary: Str) -> Text {
  rows = rows_of(plain_summary)
  var csv = "wafer,zone,bin,bin_name,count\n"
  for row in rows {
    count = if is_total(row) { sum_under(row, rows) } else { integer(row[4]) }
    csv.add("{row[..4].join(",")},{count}\n")
  }

  csv
}

fn sum_under(total: [Text], rows: [List<Text>]) -> Int {
  rows.filter(row => is_under(row, total)).sum(row => integer(row[4]))
}

// Returns this key with a row for each total that's no longer right. The plain totals are all true.
pub fn key(plain_summary: Str, plain_key: Str) -> Text {
  rows = rows_of(plain_summary)
  errors = rows_of(plain_key)
  var csv = "{audit.key_header}\n"
  for row in rows {
    if errors.first_where(error => error[..4] == row[..4]) is some(error) {
      csv.add("{error.join(",")}\n")
    } else if is_total(row) and sum_under(row, rows) != integer(row[4]) {
      numbers = errors.filter(error => is_under(error, row)).map(error => integer(error[6]))
      lowest = numbers.min() else panic("a total is wrong with no error under it")
      csv.add("{row[..4].join(",")},{sum_under(row, rows)},{row[4]},{lowest},carried\n")
    }
  }

  csv
}
