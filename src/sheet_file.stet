// Keeps a study in its file.
import io
import ./sheet { Sheet }
import ./study { Study }

pub data Problem { message: Text }

// A file that isn't there yet is an empty study.
pub fn load(path: Path) -> Study {
  contents = io.read(path) catch e {
    if e.reason is :missing { return Study.new(Sheet.new()) }
    fail Problem { message: "can't read {e}" }
  }

  Study.from_json(contents) catch e { fail Problem { message: "that isn't a valid sheet: {e}" } }
}
