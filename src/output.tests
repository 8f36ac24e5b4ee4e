import system { FakeDisk }
import unix { FakeProcess, FileControl }

with Fs, Disk, FileInfo, FileControl = FakeDisk.new()

// The fake disk enforces only its own user's modes, so here it's the program that is someone else.
test "another user's folder that can't be listed isn't said to have files in it"
    with Process = FakeProcess { own_user: 1234 } {
  file_details.make_folder("lot", 0o333)
  expect io.list_names("lot") fails io.Error { reason: :denied, .. }
  expect check_fit("lot", "lot") fails Unsaved.anothers
}
