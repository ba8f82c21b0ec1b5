import system { FakeDisk }

with Fs, Disk, FileInfo, FileControl = FakeDisk.new()

// A fake disk always has locks. So a save that's under way stands in for one that was killed on a
// disk that has none, where the two look the same.
fn during_a_save(path: Path, scene: fn()) {
  io.save_with(path, _ => {
    scene()
    fail io.error(path, :canceled)
  }) catch io.Error { reason: :canceled, .. } {}
}

test "an unfinished save doesn't hold up a new one" {
  folder = Folder.open_to_edit(".")
  during_a_save("a.svg", () => {
    expect folder.save_new("a.svg", "new") fails io.Error { reason: :busy, .. }
    save_new(folder, "a.svg", "new") catch e { panic("{e}") }
  })

  expect io.list_names(".") == ["a.svg"] and io.read_text("a.svg") == "new"
}
