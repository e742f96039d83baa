// Writes a comparison to a file in the working folder.
import file_details
import io

// `name` is as the user typed it, so it can't be trusted to be one.
pub data Request { name: Text, contents: Text, may_replace: Bool }

pub type Result = written | exists | failed(reason: Text)

const max_wait = 1s

pub fn write(request: Request, sheet_path: Path) -> Result {
  // Nothing is replaced unless the user has agreed, and the sheet itself never is.
  claim if not request.may_replace { io.save never called }
  claim before io.save(path, _, _) { is_sheets_file(path, sheet_path) returned false }
  claim before io.save_new(path, _, _) { is_sheets_file(path, sheet_path) returned false }
  claim never uses files except [files.read, io.save, io.save_new]

  if request.name.has('/') {
    return :failed("type just a name, since it goes in the current folder")
  }

  path: Path = "./{request.name}"
  {
    if is_sheets_file(path, sheet_path) { return :failed("that's the sheet's own file") }
    if request.may_replace {
      io.save(path, request.contents)
    } else {
      io.save_new(path, request.contents, wait: max_wait)
    }
  } catch e {
    return if e.reason is :exists { :exists } else { :failed("{e}") }
  }

  :written
}

// The sheet may be new or have been removed, so this also asks where its next save would go.
fn is_sheets_file(path: Path, sheet_path: Path) -> Bool {
  claim if succeeds and not result { io.is_same_file(path, sheet_path) returned false }

  io.is_same_file(path, sheet_path) or io.is_within(path, file_details.resolve_link(sheet_path))
}
