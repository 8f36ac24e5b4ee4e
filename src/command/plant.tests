// Tests of --plant: the key has the errors that were asked for, or else the run is refused.
import io
import server/scenarios { CommandResult, read_file, run_command }
import ../audit
import ../bins { Bin }
import ../counts { Count, Place }
import ../geometry { Zone }
import ../main { forge, refusal, with_tool }
import ../mistakes { Kind }
import ../model { Pick, Wish, has_room, is_made_by }
import ./orders { Order, plant_options, request_text }

// Reads the first five cells of a row of the summary or the key.
fn count_in(row: [Str]) -> Count {
  Count {
    place: Place {
      wafer: if row[0] == "all" { none } else { audit.integer(row[0]) },
      zone: Zone.from_name(row[1]),
      bin: Bin.from_name(row[3]) else panic("not a bin"),
    },
    dies: audit.integer(row[4]),
  }
}

// Whether a row of the key is what was wished for. `other` is its error's second row, if any.
fn is_wished_for(row: [Str], other: [Str], wish: Wish, wafer_count: Int) -> Bool {
  reported = count_in(row)
  wish.is_for(reported.place, wafer_count)
    and is_made_by(wish.kind, audit.integer(row[5]), audit.integer(other[5]), reported.dies)
}

// Checks the key against a recount, and against what was asked for.
fn check_key(wafer_count: Int, wishes: [Wish]) {
  key = audit.saved("key.csv")
  expect key.lines()[0] == audit.key_header
  rows = key.lines()[1..].map(line => line.split(',').list())
  expect rows.map(row => row[..6].join(",")) == audit.wrong_counts(wafer_count)

  var number = 0
  for wish in wishes {
    for _ in 0..wish.times {
      number += 1
      own = rows.filter(row => row[6] == "{number}")
      expect own.size == if wish.takes_two_bins() { 2 } else { 1 }
      expect own.all(row => row[7] == wish.kind.label and row[..2] == own[0][..2])

      last = own[own.size - 1]
      expect is_wished_for(own[0], last, wish, wafer_count)
        or is_wished_for(last, own[0], wish, wafer_count)
      if wish.takes_two_bins() {
        expect own.sum(row => audit.integer(row[4])) == own.sum(row => audit.integer(row[5]))
      }
    }
  }

  expect rows.all(row => 1 <= audit.integer(row[6]) <= number)
}

type Wishes = List<Wish> where 1 <= it.size <= 2

test "the key has just the errors asked for, unless there's no room" (order: Order, wishes: Wishes)
    with scenarios {
  with_tool(() => {
    result = forge("{order.options()} {plant_options(wishes, order.wafers)}")
    if result.exit_code == 0 {
      check_key(order.wafers, wishes)
    } else {
      expect wishes.any(
        wish => result == refusal(
          "--plant \"{request_text(wish, order.wafers)}\": too few counts can take this error"
        )
      )
      expect read_file("lot/summary.csv") is none

      // This makes the same maps, to look for room on.
      expect forge(order.options()).exit_code == 0
    }

    recounted = audit.recount(order.wafers)
    truth = recounted.lines()[1..].map(line => count_in(line.split(',').list()))
    expect has_room(truth, order.wafers, wishes) == (result.exit_code == 0)
  })
}

test "an error goes in the wafer, zone and bin that are named" with scenarios {
  wish = Wish {
    kind: each(Kind.all),
    pick: each(Pick.last_wafer, Pick.whole_lot),
    zone: :edge,
    bin: :pass,
    times: 1,
  }

  with_tool(() => {
    expect forge("--wafers 2 --die 20x20 {plant_options([wish], 2)}").exit_code == 0
    check_key(2, [wish])
  })
}

test "an ordinary lot takes every kind at once, and its maps don't change" with scenarios {
  wishes = Kind.all.map(kind => Wish { kind, pick: :any_wafer, zone: none, bin: none, times: 2 })
  with_tool(() => {
    expect forge("--wafers 5 {plant_options(wishes, 5)}") == CommandResult {
      stdout: "Saved 5 wafers of 2,155 dies, and a summary with 16 wrong counts.\n",
    }

    check_key(5, wishes)
    expect run_command("--out plain --wafers 5").exit_code == 0
    expect read_file("plain/wafer-05.txt") == audit.saved("wafer-05.txt")
  })
}

// A misbinned error that takes bin 2 as its partner leaves that wafer no room for the other.
test "errors that compete on every wafer of a cassette all fit" with scenarios {
  with_tool(() => {
    errors = "--plant misbinned,bin=1,times=25 --plant off-by-one,bin=2,times=25"
    expect forge("--wafers 25 --die 30x30 --seed {each(1..=4)} {errors}").exit_code == 0

    misbinned = Wish { kind: :misbinned, pick: :any_wafer, zone: none, bin: :pass, times: 1 }
    off_by_one = Wish { ..misbinned, kind: :off_by_one, bin: :open }
    check_key(25, List.filled(25, misbinned) + List.filled(25, off_by_one))
  })
}

test "errors that take five of each wafer's six totals all fit" with scenarios {
  with_tool(() => {
    errors = "--plant misbinned,bin=1,times=25 --plant misbinned,times=25"
      + " --plant off-by-one,bin=2,times=25"
    expect forge("--wafers 25 {errors}") == CommandResult {
      stdout: "Saved 25 wafers of 2,155 dies, and a summary with 125 wrong counts.\n",
    }
  })
}

// These take 95 of the 150 counts, and fit as long as no second bin is bin 1 or bin 2.
test "errors that share out a bin fit beside ones that could go anywhere" with scenarios {
  with_tool(() => {
    errors = "--plant doubled,bin=1,times=12 --plant dropped,bin=1,times=13"
      + " --plant misbinned,bin=2,times=25 --plant swapped,times=10"
    expect forge("--wafers 25 --die 12x10 --seed {each(1..=4)} {errors}").stderr == ""

    doubled = Wish { kind: :doubled, pick: :any_wafer, zone: none, bin: :pass, times: 1 }
    check_key(
      25,
      List.filled(12, doubled)
        + List.filled(13, Wish { ..doubled, kind: :dropped })
        + List.filled(25, Wish { ..doubled, kind: :misbinned, bin: :open })
        + List.filled(10, Wish { ..doubled, kind: :swapped, bin: none }),
    )
  })
}

test "errors are planted in the counts that hidden cracks leave" with scenarios {
  options = "--recipe perfect --cracks 2 --crack-bin 2"
  with_tool(() => {
    expect forge("{options} --plant dropped,bin=crack")
      == refusal("--plant \"dropped,bin=crack\": too few counts can take this error")
    expect forge("{options} --plant dropped,bin=open") == CommandResult {
      stdout: "Saved 1 wafer of 2,155 dies, and a summary with 1 wrong count.\n",
    }

    check_key(1, [Wish { kind: :dropped, pick: :any_wafer, zone: none, bin: :open, times: 1 }])
  })
}

test "an error that can't be planted is refused" with scenarios {
  with_tool(() => {
    expect forge("--plant dropped,wafer=2") == refusal(
      "--plant \"dropped,wafer=2\": wafer= has to be all, or a number from 1 to that of --wafers"
    )
    expect forge("--recipe perfect --plant doubled --plant dropped,bin=2")
      == refusal("--plant \"dropped,bin=2\": too few counts can take this error")
  })
}

test "an error that doesn't fit by itself is named ahead of an earlier clash" with scenarios {
  with_tool(() => {
    expect forge(
      "--recipe perfect --plant doubled,bin=1 --plant dropped,bin=1 --plant dropped,bin=2"
    ) == refusal("--plant \"dropped,bin=2\": too few counts can take this error")
  })
}

// The first two fit, though seldom by chance. The last two want the same count of the lot's totals.
test "a refusal names an error that's in the conflict" with scenarios {
  with_tool(() => {
    errors = "--plant misbinned,bin=2,times=25 --plant off-by-one,bin=3,times=25"
      + " --plant doubled,wafer=all,bin=1 --plant dropped,wafer=all,bin=1"
    expect forge("--wafers 25 --die 12x10 {errors}")
      == refusal("--plant \"dropped,wafer=all,bin=1\": too few counts can take this error")
  })
}

const one_of_each = "--plant off-by-one --plant transposed --plant dropped --plant doubled --plant misbinned --plant swapped"

fn forge_among_others(errors: Str) -> CommandResult {
  options = errors.words().map(error => "--plant {error}").join(" ")
  forge("--wafers 25 {one_of_each} {options}")
}

test "a plain clash among other errors is refused as too few counts" with scenarios {
  (errors, named) = each(
    ("dropped,wafer=1,bin=1 doubled,wafer=1,bin=1", "doubled,wafer=1,bin=1"),
    ("swapped,wafer=3,times=2 misbinned,wafer=3,times=2 off-by-one", "misbinned,wafer=3,times=2"),
    ("dropped,wafer=all,bin=1 doubled,wafer=all,bin=1", "doubled,wafer=all,bin=1"),
    ("dropped,bin=crack,times=25 doubled,wafer=7,bin=crack", "doubled,wafer=7,bin=crack"),
  )
  with_tool(() => {
    expect forge_among_others(errors)
      == refusal("--plant \"{named}\": too few counts can take this error")
    expect not io.exists("lot")
  })
}

test "errors that stop just short of a plain clash are planted" with scenarios {
  (errors, wrong) = each(
    ("swapped,wafer=3,times=2 misbinned,wafer=3", 14),
    (
      "dropped,bin=crack,times=24 doubled,wafer=7,bin=crack doubled,wafer=all,bin=crack doubled,zone=edge,bin=crack",
      35,
    ),
  )
  with_tool(() => {
    expect forge_among_others(errors) == CommandResult {
      stdout: "Saved 25 wafers of 2,155 dies, and a summary with {wrong} wrong counts.\n",
    }
  })
}
