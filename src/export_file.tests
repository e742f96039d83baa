import file_details
import system { FakeDisk }
import ./samples { factory, improved_factory }
import ./sheet_file
import ./study { Study }

with Fs, Disk, FileInfo, FileControl = FakeDisk.new()

test "the sheet's own file is never replaced" {
  Fs.files["sheet.csv"] = copy "the sheet".bytes
  request = Request { name: "sheet.csv", contents: "a comparison", may_replace: each(false, true) }
  expect write(request, "sheet.csv") == :failed("that's the sheet's own file")
  expect Fs.files["sheet.csv"] == "the sheet"
}

test "nor is its name taken before the sheet has been saved" {
  request = Request { name: "plan.csv", contents: "a comparison", may_replace: false }
  expect write(request, "plan.csv") == :failed("that's the sheet's own file")
  expect Fs.files.is_empty()
}

test "after any export the sheet can still be saved, however its file was named" {
  file_details.make_symlink("plan.csv", "link.json")
  sheet_path: Path = each("plan.csv", "./plan.csv", "/here/plan.csv", "link.json")
  var file = sheet_file.load(sheet_path)
  if each(false, true) { file.save(sheet_path, Study(factory())) }

  name = each("plan.csv", "other.csv")
  request = Request { name, contents: "a comparison", may_replace: each(false, true) }
  expect (write(request, sheet_path) == :written) == (name == "other.csv")

  file.save(sheet_path, improved_factory())
  expect sheet_file.load(sheet_path).saved == improved_factory()
}
