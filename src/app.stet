// The state of the interface, and what the user can do to it. It knows nothing about the screen.
import ./cursor { Cursor }
import ./study { Study }

pub type App { pub readonly study: Study, pub readonly cursor: Cursor }

pub fn App.new(take study: Study) -> App {
  App { cursor: Cursor {}.moved(study.sheet, 0, 0), study }
}

pub fn App.move(edit self, down: Int, right: Int) {
  @cursor = @cursor.moved(@study.sheet, down, right)
}
