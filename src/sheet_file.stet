// Keeps a study in its file, without overwriting what anyone else has put there.
import io
import ./sheet { Sheet }
import ./study { Study }

// The screen stands still while a save waits for another program's.
const max_wait = 1s

pub data Problem { message: Text }

pub type SheetFile {
  pub readonly saved: Study,
  has_unfinished_save: Bool = false,
  // What the file may hold if nobody else has written to it. A save that fails may still have
  // replaced the file, and a file that's missing may come back, so there can be several.
  own_contents: List<Frozen<List<u8>>>,
}

// A file that isn't there yet is an empty study.
pub fn load(path: Path) -> SheetFile {
  contents = io.read(path) catch e {
    if e.reason is :missing {
      return SheetFile { saved: Study.new(Sheet.new()), own_contents: [] }
    }

    fail Problem { message: "can't read {e}" }
  }

  saved = Study.from_json(contents) catch e {
    fail Problem { message: "that isn't a valid sheet: {e}" }
  }

  SheetFile { saved, own_contents: [Frozen.of(contents)] }
}

pub fn SheetFile.is_current(self, study: Study) -> Bool {
  @saved == study and not @has_unfinished_save
}

// Writes the study if it has been edited, and otherwise checks that the file still holds it.
pub fn SheetFile.save(edit self, path: Path, study: Study) {
  if @is_current(study) { return @check_still_there(path) }

  @has_unfinished_save = true
  contents = Frozen.of(study.to_json().into_bytes())
  io.update(path, wait: max_wait, f: found => {
    if found is some(held) {
      @check_is_own(held)
      @own_contents = [Frozen.of(copy held), contents]
    } else {
      @own_contents.push_unique(contents)
    }

    copy contents.value
  }) catch io.Error(e) {
    fail Problem { message: "{e}" }
  }

  self = SheetFile { saved: study, own_contents: [contents] }
}

// Fails if the file no longer holds what was read from it or saved to it.
fn SheetFile.check_still_there(self, path: Path) {
  if @own_contents.is_empty() { return }
  held = io.read(path) catch e { fail Problem { message: "{e}" } }
  @check_is_own(held)
}

fn SheetFile.check_is_own(self, held: [u8]) {
  if not @own_contents.any(own => own.value == held) {
    fail Problem { message: "another program has changed the file" }
  }
}
