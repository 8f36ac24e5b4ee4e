// Saves a lot's files.
import error
import file_details
import file_trees
import io
import system
import unix { FileInfo, Process }
import ./answers_csv
import ./charts { Chart }
import ./lots { Lot }
import ./map_text
import ./maps
import ./picture
import ./summary_csv

// Every reason that a lot isn't saved. All but the last are found before anything is written.
pub type Unsaved = unnamed | link | hidden | anothers | taken(name: Text) | failed(error.Error)

const no_link: Literal = "--out can't be a link, so give the folder itself"
const new_or_empty: Literal = "--out has to be new or empty"

pub Unsaved is Shown {
  fn text(self) -> LogLine {
    match self {
      :unnamed => "--out can't end in . or .., so give the folder by its own name"
      :link => "{no_link}"
      :hidden => "access is denied, perhaps for this reason: {no_link}"
      :anothers => "--out belongs to another user, so give a new folder inside it"
      :taken(name) => "{quoted_line(name)}: it already exists, and {new_or_empty}"

      // Another run may have taken the folder since it was checked.
      :failed(cause) if cause.code == "exists" => "{cause}, and {new_or_empty}"
      :failed(cause) => "{cause}"
    }
  }
}

// A lot is renamed into place, so the path's last part has to be the folder's own name. `typed` is
// the path as it was given, since a Path takes `lot/./` for `lot/`.
fn check_fit(folder: Path, typed: Str) {
  last_part = typed.split('/').filter(each => not each.is_empty()).last() else return
  if last_part == "." or last_part == ".." { fail Unsaved.unnamed }

  FileInfo.forget_causes()
  details = file_details.metadata(folder, follow: false) catch e {
    // A denial with no cause in the system is from package.stet's limits. They hide a link that
    // points above itself if another link leads to it, and some paths that they can't resolve.
    if e.reason is :denied and FileInfo.take_cause(e.reason) is none { fail Unsaved.hidden }

    // The save reports any other trouble with the path, and never accepts a link.
    return
  }

  found = details else return
  if found.kind is :link { fail Unsaved.link }

  // The save would refuse these too, but only after clearing away what a killed run left beside
  // them. A folder that can't be listed is judged here only by its owner.
  is_taken = found.kind is not :folder or not (io.list_names(folder).is_empty() catch _ { true })
  if is_taken { fail Unsaved.taken(last_part) }

  // Replacing it would take it from its owner.
  if found.user != Process.user() { fail Unsaved.anothers }
}

fn add_chart(edit tree: file_trees.TreeWriter, prefix: Str, process: maps.Process, chart: Chart) {
  name = "{prefix}-{chart.map.number.zero_pad(2)}"
  tree.add_file("{name}.txt", add => add(map_text.render(process, chart)))
  tree.add_file("{name}.svg", add => add(picture.render(process, chart)))
}

// The folder appears whole or not at all, and replaces nothing. Otherwise one run's maps could end
// up beside another's answers.
pub fn save(lot: Lot, folder: Path, typed: Str) {
  check_fit(folder, typed)
  options = system.TreeOptions {
    max_total_bytes: Size.largest(),
    max_entries: Size.largest(),
    mode: 0o666,
    allow_empty_target: true,
  }

  file_trees.save_tree_with(folder, options, tree => {
    for wafer in lot.wafers {
      add_chart(edit tree, "wafer", lot.process, Chart { map: wafer.map })
    }

    for wafer in lot.wafers {
      ink = wafer.ink else continue
      add_chart(edit tree, "ink", lot.process, Chart { map: wafer.map, ink })
    }

    tree.add_file("summary.csv", add => add(summary_csv.summary(lot.summary)))
    tree.add_file("key.csv", add => add(summary_csv.key(lot.key)))
    if lot.is_inked() { tree.add_file("ink.csv", add => answers_csv.ink(lot, add)) }
    if lot.is_inked() or lot.crack_bin is not :crack {
      tree.add_file("cracks.csv", add => answers_csv.cracks(lot, add))
    }
  }) catch e {
    fail Unsaved.failed(e)
  }
}
