// Tests of hiding cracks with --crack-bin, and of cracks.csv.
import io
import server/scenarios { run_command }
import ../audit
import ../bins { FailingBin }
import ../main { forge, refusal, with_tool }
import ./orders { Order }

test "a crack bin has to be a failing bin" with scenarios {
  with_tool(() => {
    expect forge("--crack-bin={each("pass", "1", "0", "7", "inked", "Open", "2.0", "-2", "")}")
      == refusal("--crack-bin has to be a number from 2 to 6, or a failing bin's name")
  })
}

test "hiding cracks moves their dies to the bin that's named, and changes nothing else" (
  order: Order,
  bin: FailingBin,
  is_by_name: Bool,
) with scenarios {
  with_tool(() => {
    options = "{order.options()} --cracks 2"
    named = if is_by_name { "{bin.name}" } else { "{bin.number}" }
    expect forge("{options} --crack-bin {named}") == run_command("--out plain {options}")
    expect audit.saved("summary.csv") == audit.recount(order.wafers)

    plain = audit.probe_map(order.wafers, "plain")
    (heading, some(rows)) = plain.cut_text("map:") else panic("no map")
    expect audit.probe_map(order.wafers) == "{heading}map:{rows.replace("6", "{bin.number}")}"
    audit.check_picture(audit.probe_name(order.wafers))
  })
}

test "cracks.csv is saved when cracks are hidden, even if there are none" with scenarios {
  with_tool(() => {
    expect forge("--recipe perfect --crack-bin speed").exit_code == 0
    expect audit.saved_names() == "cracks.csv key.csv summary.csv wafer-01.svg wafer-01.txt"
    expect audit.saved("cracks.csv") == "wafer,crack,column,row\n"
  })
}

test "with no ink and no hidden cracks, a lot is just its maps, pictures, summary and key"
    with scenarios {
  with_tool(() => {
    expect forge("--die 60x60 {each("", "--crack-bin 6", "--crack-bin crack")}").exit_code == 0
    expect audit.saved_names() == "key.csv summary.csv wafer-01.svg wafer-01.txt"
  })
}

test "a die on two cracks has two rows" with scenarios {
  with_tool(() => {
    expect forge("--wafers 2 --die 200x200 --cracks 2 --crack-bin 3").exit_code == 0
    expect audit.saved("cracks.csv")
      == "wafer,crack,column,row\n1,1,0,0\n1,2,0,0\n2,1,0,0\n2,2,0,0\n"
  })
}

type FewCracks = Int where 0 <= it <= 4

test "cracks.csv has the dies that bin 6 would show, and one more crack renumbers none" (
  order: Order,
  count: FewCracks,
) with scenarios {
  with_tool(() => {
    expect run_command("--out plain {order.options()} --cracks {count + 1}").exit_code == 0
    expect forge("{order.options()} --cracks {count} --crack-bin 4").exit_code == 0
    fewer = audit.cracked_dies()
    io.remove_tree("lot")
    expect forge("{order.options()} --cracks {count + 1} --crack-bin 2").exit_code == 0
    listed = audit.cracked_dies()
    expect listed.filter(die => die.crack <= count) == fewer

    var shown = Set<(Int, Int, Int)>(), numbers = Set<(Int, Int)>()
    for wafer in 1..=order.wafers {
      for crack in 1..=count + 1 { numbers.add((wafer, crack)) }
      rows = audit.text_rows(audit.probe_map(wafer, "plain"))
      for y, row in rows {
        for x, mark in row.bytes {
          if mark == '6' { shown.add((wafer, x - row.size / 2, y - rows.size / 2)) }
        }
      }
    }

    expect Set.of(listed.map(die => (die.wafer, die.column, die.row))) == shown
    expect Set.of(listed.map(die => (die.wafer, die.crack))) == numbers
  })
}
