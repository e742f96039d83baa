import system { FakeDisk }
import ./samples { factory, improved_factory }

with Fs, Disk, FileInfo, FileControl = FakeDisk.new()

fn file_with_factory() -> SheetFile {
  var file = load("sheet.json")
  file.save("sheet.json", Study(factory()))
  file
}

test "another program's edit isn't overwritten" {
  var file = file_with_factory()
  Fs.files["sheet.json"] = copy "edited elsewhere".bytes
  expect file.save("sheet.json", improved_factory()) fails Problem {
    message: "another program has changed the file",
  }

  expect Fs.files["sheet.json"] == "edited elsewhere"
}

test "a file that has been removed is written again" {
  var file = file_with_factory()
  io.remove("sheet.json")
  file.save("sheet.json", improved_factory())
  expect load("sheet.json").saved == improved_factory()
}

test "a file that can't be read isn't taken for an empty sheet" {
  _ = file_with_factory()
  Fs.denied = ["sheet.json"]
  expect load("sheet.json") fails Problem { .. }
}

test "wherever a save fails, the next one works, even after an undo" {
  var file = file_with_factory()
  Fs.failing_changes = [each(0..12)]
  file.save("sheet.json", improved_factory()) catch _ {}

  Fs.failing_changes = []
  file.save("sheet.json", Study(factory()))
  expect load("sheet.json").saved == Study(factory())
}

test "a power cut leaves the old sheet or the new one, and the new one if it was saved" {
  var file = file_with_factory()
  Disk.power_loss_after = each(0..12)
  file.save("sheet.json", improved_factory()) catch _ {}
  Disk.restart(each(0..10))

  found = load("sheet.json").saved
  expect found == improved_factory()
    or (found == Study(factory()) and not file.is_current(improved_factory()))
}

test "a file that comes back as it was is saved to, though a save failed while it was gone" {
  var file = file_with_factory()
  io.rename("sheet.json", "aside.json")
  Fs.free_bytes = 0
  expect file.save("sheet.json", improved_factory()) fails Problem { .. }

  Fs.free_bytes = 1_000_000
  io.rename("aside.json", "sheet.json")
  file.save("sheet.json", improved_factory())
  expect load("sheet.json").saved == improved_factory()
}
