// Saves a lot's files.
import file_trees
import system
import ./lots { Lot }
import ./map_text
import ./picture
import ./summary_csv

// The folder appears whole or not at all, and replaces nothing. Otherwise one run's maps could end
// up beside another's answers.
pub fn save(lot: Lot, folder: Path) {
  options = system.TreeOptions {
    max_total_bytes: Size.largest(),
    max_entries: Size.largest(),
    mode: 0o666,
    allow_empty_target: true,
  }

  file_trees.save_tree_with(folder, options, tree => {
    for map in lot.maps {
      name = "wafer-{map.number.zero_pad(2)}"
      tree.add_file("{name}.txt", add => add(map_text.render(lot.process, map)))
      tree.add_file("{name}.svg", add => add(picture.render(lot.process, map)))
    }

    tree.add_file("summary.csv", add => add(summary_csv.summary(lot.summary)))
    tree.add_file("key.csv", add => add(summary_csv.key(lot.key)))
  })
}
