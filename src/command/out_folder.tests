// Tests of which folders --out takes, and that a lot is saved whole.
import file_details
import io
import system
import server/scenarios {
  CommandResult, check_all_or_nothing, check_concurrent, read_file, run_command, write_file,
}
import ../main { forge, with_tool }

test "a folder that has files in it is left alone" with scenarios {
  with_tool(() => {
    write_file("lot/wafer-01.txt", "mine")
    expect forge("--wafers 2") == CommandResult {
      exit_code: 1,
      stderr: "wafer-map-forge: can't save the lot: \"lot\": it already exists, and --out has to be new or empty\n",
    }

    expect read_file("lot/wafer-01.txt") == "mine"
    expect read_file("lot/wafer-02.txt") is none
  })
}

fn unsaved(reason: Str) -> CommandResult {
  CommandResult { exit_code: 1, stderr: "wafer-map-forge: can't save the lot: {reason}\n" }
}

const needs_name = "--out can't end in . or .., so give the folder by its own name"
const is_link = "--out can't be a link, so give the folder itself"

test "the working folder has to be given by its own name" with scenarios {
  with_tool(() => { expect run_command("--out .") == unsaved(needs_name) })
}

test "a link to an empty folder is refused as a link" with scenarios {
  with_tool(() => {
    io.make_folders("empty")
    file_details.make_symlink("empty", "lot")
    expect forge("--die 60x60") == unsaved(is_link)
  })
}

const is_anothers = "--out belongs to another user, so give a new folder inside it"

test "another user's empty folder is refused as theirs, and a new one inside it gets the lot"
    with scenarios {
  with_tool(() => {
    file_details.make_folder("lot", 0o777)
    file_details.chown("lot", 1234, none)
    expect forge("--die 60x60") == unsaved(is_anothers)
    expect run_command("--out lot/mine --die 60x60").exit_code == 0
  })
}

const is_taken = "it already exists, and --out has to be new or empty"

// Puts each kind of thing that --out could name in a folder.
fn furnish(folder: Path) {
  io.make_folders("{folder}/empty")
  io.make_folders("{folder}/full")
  io.save("{folder}/full/notes", "mine")
  io.save("{folder}/file", "mine")
  file_details.make_symlink("empty", "{folder}/to-empty")
  file_details.make_symlink("full", "{folder}/to-full")
  file_details.make_symlink("file", "{folder}/to-file")
  file_details.make_symlink("missing", "{folder}/to-nothing")
  file_details.make_symlink("to-empty", "{folder}/to-link")
  file_details.make_symlink("to-itself", "{folder}/to-itself")
  file_details.make_symlink("/", "{folder}/to-root")

  io.make_folders("{folder}/their-empty")
  io.make_folders("{folder}/their-full")
  io.save("{folder}/their-full/notes", "theirs")
  io.save("{folder}/their-file", "theirs")
  for name in ["their-empty", "their-full", "their-file"] {
    file_details.chown("{folder}/{name}", 1234, none)
  }

  file_details.make_symlink("their-empty", "{folder}/to-theirs")
  io.make_folders("{folder}/in-their-group")
  file_details.chown("{folder}/in-their-group", none, 1234)

  // A killed run may have left its unfinished lot beside any of them.
  for name in io.list_names(folder) {
    file_details.make_folder("{folder}/.partial-tree-of-{name}", 0o700)
  }
}

fn everything() -> List<(Text, system.Stat)> {
  io.walk(".", _ => true).map(entry => (entry.name, entry.stat))
}

// Returns each way to spell a path to `name` in a furnished folder.
fn spellings(name: Str) -> List<Text> {
  ["", "./", "/here/", "inner/", "inner/./", "inner/../", "to-inner/"].flat_map(
    way => ["", "/", "//"].map(slashes => "{way}{name}{slashes}")
  )
}

fn with_furnished_folders(scene: fn()) {
  with_tool(() => {
    furnish(".")
    furnish("inner")
    file_details.make_symlink("inner", "to-inner")
    scene()
  })
}

test "however --out is spelled, a refusal gives the real reason and changes nothing"
    with scenarios {
  (names, reason) = each(
    (". .. empty/. empty/.. full/. missing/. to-empty/. to-empty/..", needs_name),
    ("to-empty to-full to-file to-nothing to-link to-itself to-root to-theirs", is_link),
    ("full file their-full their-file", is_taken),
    ("their-empty", is_anothers),
  )
  with_furnished_folders(() => {
    before = everything()
    for out in names.words().list().flat_map(name => spellings(name)) {
      result = run_command("--out {out} --die 200x200")
      expect result.exit_code == 1 and result.stdout == ""
      expect result.stderr.lines().size == 1 and result.stderr.ends_with(": {reason}\n")
      expect everything() == before
    }
  })
}

test "a folder that can't be entered isn't taken for a link" with scenarios {
  out = each(spellings("locked/lot"))
  with_furnished_folders(() => {
    file_details.make_folder("locked", 0)
    file_details.make_folder("inner/locked", 0)
    result = run_command("--out {out} --die 200x200")
    expect result.exit_code == 1 and result.stderr.ends_with(": access is denied\n")
  })
}

test "however it's spelled, a new or empty folder gets the lot" with scenarios {
  name = each(
    "lot",
    ".lot",
    "lot.",
    "..lot",
    "...",
    "empty",
    "to-empty/lot",
    "in-their-group",
    "their-empty/lot",
  )
  out = each(spellings(name))
  with_furnished_folders(() => {
    expect run_command("--out {out} --die 200x200").exit_code == 0
    expect io.exists(system.any_path("{out}/key.csv"))
  })
}

test "whatever fails, the lot is saved whole or not at all" with scenarios {
  with_tool(() => check_all_or_nothing("--out lot --die 60x60 --wafers 2"))
}

test "two runs into one folder don't mix their lots" with scenarios {
  with_tool(
    () => check_concurrent(
      "--out lot --die 60x60 --wafers 2 --seed 1",
      "--out lot --die 50x50 --wafers 1 --seed 2",
    )
  )
}
