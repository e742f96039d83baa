import system { FakeDisk }

with Fs, Disk, FileInfo, FileControl = FakeDisk.new()

test "the sheet's own file is never replaced" {
  Fs.files["sheet.csv"] = copy "the sheet".bytes
  request = Request { name: "sheet.csv", contents: "a comparison", may_replace: each(false, true) }
  expect write(request, "sheet.csv") == :failed("that's the sheet's own file")
  expect Fs.files["sheet.csv"] == "the sheet"
}

test "nor is its name taken before the sheet has been saved" {
  request = Request { name: "plan.csv", contents: "a comparison", may_replace: false }
  expect write(request, "plan.csv") == :failed("that's the sheet's own file")
  expect Fs.files.is_empty()
}
