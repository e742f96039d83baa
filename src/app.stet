// The state of the interface, and what the user can do to it. It knows nothing about the screen.
import ./cursor { Cursor }
import ./entry { Question }
import ./sheet { Minutes }
import ./study { Study }

pub type Mode = browsing | asking(Question)

// A line that's shown until the user does something else.
pub type Notice = news(Text) | warning(Text)

pub type App {
  pub readonly study: Study,
  pub readonly cursor: Cursor,
  pub readonly mode: Mode = :browsing,
  // The answer so far, while a question is being asked.
  pub typed: Text = "",
  pub notice: Notice? = none,
  // Why the latest edits aren't in the file, until they are.
  pub save_problem: Text? = none,
  past: List<Frozen<Study>> = [],
}

pub fn App.new(take study: Study) -> App {
  App { cursor: Cursor {}.moved(study.sheet, 0, 0), study }
}

pub fn App.move(edit self, down: Int, right: Int) {
  @cursor = @cursor.moved(@study.sheet, down, right)
}

fn App.warn(edit self, take message: Text) { @notice = :warning(message) }

// Every edit comes through here, so that it can be undone.
fn App.replace_study(edit self, take edited: Study) {
  if edited == @study { return }
  @past.push(Frozen.of(replace(edit @study, edited)))
  @move(0, 0)
}

pub fn App.undo(edit self) {
  earlier = @past.pop() else return @warn("There's nothing to undo.")
  @study = earlier.value
  @move(0, 0)
  @notice = :news("Undone.")
}

pub fn App.ask(edit self, question: Question, take typed: Text = "") {
  (@mode, @typed) = (:asking(question), typed)
}

pub fn App.cancel(edit self) { @mode = :browsing }

// Starts from `first_key` if there is one, and otherwise from what the cell holds.
pub fn App.edit_cell(edit self, first_key: Char?) {
  cell = @cursor.cell() else return @warn("Add a station or a job first.")
  @ask(:cell(cell), if first_key is some(key) { "{key}" } else { entry.cell_text(@study, cell) })
}

// A refused answer stays on the screen, to be corrected.
pub fn App.submit(edit self) {
  :asking(question) = @mode else return
  var edited = @study
  question.answer(edit edited, @typed) catch refusal { return @warn(refusal.message) }
  @replace_study(edited)
  @mode = :browsing

  match question {
    :cell(:minutes(_, _) | :shift(_) | :level(_)) => @move(0, 1)
    :new_job => @cursor = Cursor.at(@study.sheet.jobs.size - 1, 0).moved(@study.sheet, 0, 0)
    :new_station => {
      @cursor = Cursor.at_level(@study.sheet.stations.size - 1)
      @edit_cell(none)
    }
    :cell(_) | :limit | :exchange_rate => {}
  }
}

// Sets this cell to whatever makes the job's minutes add up to its shift.
pub fn App.fill_shift(edit self) {
  some(:minutes(job, station)) = @cursor.cell() else return @warn("Move to a job's minutes first.")
  row = @study.sheet.jobs[job]
  minutes = Minutes.of(row.minutes[station] + row.minutes_left())
    else return @warn("The other stations already take more than the shift.")

  var edited = @study
  edited.sheet.set_minutes(job, station, minutes)
  @replace_study(edited)
}

// Empties a number, or removes the job or the station whose name this is.
pub fn App.erase(edit self) {
  cell = @cursor.cell() else return
  var edited = @study
  match cell {
    :level(station) => edited.sheet.set_level(station, none)
    :minutes(job, station) => edited.sheet.set_minutes(job, station, 0)
    :shift(_) => return @warn("A job needs a shift. To remove the job, move to its name.")
    :station_name(station) => {
      edited.remove_station(station)
      @notice = removal_notice(@study.sheet.stations[station].name, @study, edited)
    }
    :job_name(job) => {
      edited.remove_job(job)
      @notice = removal_notice(@study.sheet.jobs[job].name, @study, edited)
    }
  }

  @replace_study(edited)
}

fn removal_notice(name: Str, before: Study, after: Study) -> Notice {
  dropped = before.changes.size - after.changes.size
  changes = if dropped == 0 { "" } else { " and {dropped.with_noun("change", "changes")}" }
  :news("Removed {name}{changes}. Press u to undo.")
}
