// The state of the interface, and what the user can do to it. It knows nothing about the screen.
import ./advice { Suggestion }
import ./change { Change, Misfit, Swap, SwapMinutes }
import ./comparison
import ./cursor { Cell, Cursor }
import ./dose
import ./entry { Question }
import ./export_file { Request, Result }
import ./history { History, Timeline }
import ./plan { Plan }
import ./sheet { Minutes, Sheet }
import ./sound
import ./step { Action, Step }
import ./study { Study }
import ./summary

pub type Mode =
  | browsing
  | asking(Question)
  // The first task of a swap has been chosen.
  | swapping(job: Size, station: Size)
  | suggesting(job: Size, suggestions: List<Suggestion>)
  | planning(Plan)
  | listing_changes
  | helping
  | naming_export
  | confirming_replace(name: Text)

// A line that's shown until the user does something else.
pub type Notice = news(Text) | warning(Text)

pub type App {
  pub readonly study: Study,
  pub readonly cursor: Cursor,
  pub readonly mode: Mode = :browsing,
  // The answer so far, while a question is being asked.
  pub typed: Text = "",
  // The position in a dialog's list.
  pub selected: Size = 0,
  pub notice: Notice? = none,
  // Why the file doesn't hold the study, until it does.
  pub save_problem: Text? = none,
  // Whether the grid has daily levels in place of percentages.
  pub readonly shows_levels: Bool = false,
  wants_changes_shown: Bool = false,
  history: History = History.new(),
}

pub fn App.new(take study: Study) -> App {
  App { cursor: Cursor {}.moved(study.sheet, 0, 0), study }
}

pub fn App.is_showing_changes(self) -> Bool {
  @wants_changes_shown and not @study.changes.is_empty()
}

pub fn App.shown_sheet(self) -> Sheet {
  if @is_showing_changes() { @study.outcome().sheet } else { @study.sheet }
}

const no_changes = "No changes are being tried yet."

pub fn App.switch_sheet(edit self) {
  if @study.changes.is_empty() { return @warn(no_changes) }
  @wants_changes_shown = not @wants_changes_shown
}

pub fn App.switch_units(edit self) { @shows_levels = not @shows_levels }

pub fn App.move(edit self, down: Int, right: Int) {
  @cursor = @cursor.moved(@study.sheet, down, right)
}

fn App.warn(edit self, take message: Text) { @notice = :warning(message) }

spec fn App.timeline(self) -> Timeline { @history.timeline(@study) }

// Every edit comes through here, so that it can be undone.
fn App.take_step(edit self, action: Action, take edited: Study) {
  claim @timeline()
    == if (old edited) == old @study {
      (old self).timeline()
    } else {
      (old self).timeline().branched(old edited)
    }

  if edited == @study { return }
  @notice = action_notice(action, @study, edited)
  taken = Step(action, @study, edited)
  @history.record(edit @study, edited, taken)
  @move(0, 0)
}

// Returns none if the grid shows all that there is to say.
fn action_notice(action: Action, before: Study, after: Study) -> Notice? {
  match action {
    :answer(:cell(cell)) => emptying_notice(cell, before.sheet, after.sheet)
    :answer(:swap(trade)) => swap_notice("", after.outcome().sheet, trade)
    :remove(name) => :news("Removed {step.what_was_removed(name, before, after)}. {undo_hint}")
    else => none
  }
}

const undo_hint = "Press u to undo."

// Returns none unless the cell had a level or some minutes, and no longer does.
fn emptying_notice(cell: Cell, before: Sheet, after: Sheet) -> Notice? {
  match cell {
    :level(station) if after.stations[station].level is none => {
      was = before.stations[station]
      :news("Emptied {was.name}'s level, which was {try was.level} dB(A). {undo_hint}")
    }
    :minutes(job, station) if after.jobs[job].minutes[station] == 0 => {
      (name, minutes) = (before.jobs[job].name, before.jobs[job].minutes[station])
      if minutes == 0 { return none }
      :news("Emptied {name}'s {minutes} min at {before.stations[station].name}. {undo_hint}")
    }
    else => none
  }
}

// The numbers on the changed sheet aren't the measurements, so an edit there would go astray.
fn App.refuses_edit(edit self) -> Bool {
  if @is_showing_changes() { @warn("Press Tab to edit the sheet as it was measured.") }
  @is_showing_changes()
}

pub fn App.undo(edit self) {
  claim @timeline() == (old self).timeline().moved(-1)

  undone = @history.undo(edit @study) else return @warn("There's nothing to undo.")
  @move(0, 0)
  @notice = history_notice("Undid {undone.words}. Press r to redo.", undone.dropped, @study)
}

pub fn App.redo(edit self) {
  claim @timeline() == (old self).timeline().moved(1)

  redone = @history.redo(edit @study) else return @warn("There's nothing to redo.")
  @move(0, 0)
  @notice = history_notice("Redid {redone.words}. {undo_hint}", redone.tried, @study)
}

// A swap that comes back is told of again.
fn history_notice(message: Str, brought_back: Change?, study: Study) -> Notice {
  some(:swap(trade)) = brought_back else return :news(message)
  swap_notice("{message} ", study.outcome().sheet, trade)
}

spec fn are_both_within(grid: Sheet, trade: Swap) -> Bool {
  every at, job in grid.jobs {
    if at == trade.job or at == trade.other_job {
      job.minutes.sum() == job.shift
        and dose.is_fully_measured(grid, job)
        and dose.total_exposure(grid, job) <= sound.full_dose
    }
  }
}

// Either job's row may be out of view. The doses are in percent, whatever the grid shows.
fn swap_notice(preface: Str, grid: Sheet, trade: Swap) -> Notice {
  claim (result is :news(_)) == are_both_within(grid, trade)

  (job, other_job) = (grid.jobs[trade.job], grid.jobs[trade.other_job])
  (first, second) = (summary.of(grid, job), summary.of(grid, other_job))
  message = "{preface}{first.sentence(job.name)}, and {second.sentence(other_job.name)}."
  if first.verdict is :within and second.verdict is :within {
    :news(message)
  } else {
    :warning(message)
  }
}

pub fn App.ask(edit self, question: Question, take typed: Text = "") {
  (@mode, @typed) = (:asking(question), typed)
}

pub fn App.show_help(edit self) { @mode = :helping }

pub fn App.cancel(edit self) { @mode = :browsing }

// Starts from `first_key` if there is one, and otherwise from what the cell holds.
pub fn App.edit_cell(edit self, first_key: Char?) {
  if @refuses_edit() { return }
  cell = @cursor.cell() else return @warn("Add a station or a job first.")
  @ask(
    :cell(cell),
    if first_key is some(key) { "{key}" } else { entry.cell_text(@study.sheet, cell) },
  )
}

// A refused answer stays on the screen, to be corrected.
pub fn App.submit(edit self) {
  // A swap always gets a message, which is only good news if both of its jobs are within the limit.
  claim if (old @mode) is :asking(:swap(trade)) and @study != old @study {
    @notice is some(told) and (told is :news(_)) == are_both_within(@study.outcome().sheet, trade)
  }

  :asking(question) = @mode else panic("only a question has an answer to submit")
  var edited = @study
  question.answer(edit edited, @typed) catch refusal { return @warn(refusal.message) }
  @take_step(:answer(question), edited)
  @mode = :browsing

  match question {
    :cell(:minutes(_, _) | :shift(_) | :level(_)) => @move(0, 1)
    :new_job => {
      @wants_changes_shown = false
      @cursor = Cursor.at(@study.sheet.jobs.size - 1, 0).moved(@study.sheet, 0, 0)
    }
    :new_station => {
      @wants_changes_shown = false
      @cursor = Cursor.at_level(@study.sheet.stations.size - 1)
      @edit_cell(none)
    }
    :quiet(_) | :swap(_) => @wants_changes_shown = true
    :cell(_) | :limit | :exchange_rate | :suggested_cut | :can_lose(_) => {}
  }
}

// Sets this cell to whatever makes the job's minutes add up to its shift.
pub fn App.fill_shift(edit self) {
  if @refuses_edit() { return }
  some(:minutes(job, station)) = @cursor.cell() else return @warn("Move to a job's minutes first.")
  row = @study.sheet.jobs[job]
  minutes = Minutes.of(row.minutes[station] + row.minutes_left())
    else return @warn("The other stations already take more than the shift.")

  var edited = @study
  edited.set_minutes(job, station, minutes)
  @take_step(:answer(:cell(:minutes(job, station))), edited)
}

// Empties a number, or removes the job or the station whose name this is.
pub fn App.erase(edit self) {
  if @refuses_edit() { return }
  cell = @cursor.cell() else return
  var edited = @study
  action: Action = match cell {
    :level(station) => {
      edited.set_level(station, none)
      :answer(:cell(cell))
    }
    :minutes(job, station) => {
      edited.set_minutes(job, station, 0)
      :answer(:cell(cell))
    }
    :shift(_) => return @warn("A job needs a shift. To remove the job, move to its name.")
    :station_name(station) => {
      edited.remove_station(station)
      :remove(@study.sheet.stations[station].name)
    }
    :job_name(job) => {
      edited.remove_job(job)
      :remove(@study.sheet.jobs[job].name)
    }
  }

  @take_step(action, edited)
}

const no_station = "Move to a station's column first."

pub fn App.ask_can_lose(edit self) {
  station = @cursor.station() else return @warn(no_station)
  @ask(:can_lose(station), entry.level_text(@study.sheet.stations[station].can_lose))
}

pub fn App.toggle_kept(edit self) {
  station = @cursor.station() else return @warn(no_station)
  var edited = @study
  edited.set_kept(station, not @study.sheet.stations[station].is_kept)
  @take_step(:toggle_kept(station), edited)
}

pub fn App.start_quieting(edit self) {
  station = @cursor.station() else return @warn(no_station)
  if @study.sheet.stations[station].level is none { return @refuse(:unmeasured(station)) }
  @wants_changes_shown = true
  @ask(:quiet(station))
}

// A new change comes after the others, so its tasks are chosen on the changed sheet.
pub fn App.start_swap(edit self) {
  some(:minutes(job, station)) = @cursor.cell() else return @warn("Move to a job's minutes first.")
  @wants_changes_shown = true
  if @minutes_to_give(job, station) is not none { @mode = :swapping(job, station) }
}

pub fn App.finish_swap(edit self) {
  :swapping(job, station) = @mode else panic("start_swap chose the first task")
  some(:minutes(other_job, other_station)) = @cursor.cell() else return @warn(wrong_partner)
  if other_job == job or other_station == station { return @warn(wrong_partner) }

  given = @minutes_to_give(job, station) else return
  taken = @minutes_to_give(other_job, other_station) else return
  @ask(:swap(Swap { job, station, other_job, other_station, minutes: min(given, taken) }))
}

const wrong_partner = "Choose another job's minutes at another station."

// Warns and returns none if the job has nothing to give there.
fn App.minutes_to_give(edit self, job: Size, station: Size) -> SwapMinutes? {
  minutes = change.minutes_to_give(@shown_sheet(), job, station) catch misfit {
    @refuse(misfit)
    return none
  }

  minutes
}

fn App.refuse(edit self, misfit: Misfit) { @warn("{misfit.describe(@study.sheet)}.") }

pub fn App.list_suggestions(edit self) {
  // They're for the sheet that a new change is made to, so what they promise is what she gets.
  claim if (old @mode) is :browsing and @mode is :suggesting(listed_job, listed) {
    @cursor.job() == listed_job
      and listed == advice.for_job(@study.outcome().sheet, listed_job, @study.cut)
  }

  job = @cursor.job() else return @warn("Move to a job's row first.")
  @wants_changes_shown = true
  suggestions = advice.for_job(@shown_sheet(), job, @study.cut)
  if suggestions.is_empty() { return @warn("There's no change to suggest for this job.") }
  (@mode, @selected) = (:suggesting(job, suggestions), 0)
}

pub fn App.try_suggestion(edit self, chosen: Suggestion) {
  claim @study.sheet == (old @study).sheet
  claim @study.changes == (old @study).changes + [chosen.change]

  var edited = @study
  edited.try_change(chosen.change) catch _ { panic("a suggestion fits the sheet it was made for") }
  @take_step(:try_suggestion(chosen.change), edited)
  @mode = :browsing
}

pub fn App.show_plan(edit self) {
  found = plan.for_study(@study) catch e { return @warn("Can't plan yet: {e.reason}.") }
  @mode = :planning(found)
}

// The cuts are one edit, so that one undo takes them all back.
pub fn App.accept_plan(edit self, shown: Plan) {
  claim @study == shown.study.value

  @take_step(:accept_plan(shown.cuts.size), shown.study.value)
  if not shown.cuts.is_empty() { @wants_changes_shown = true }
  @mode = :browsing
}

pub fn App.list_changes(edit self) {
  if @study.changes.is_empty() { return @warn(no_changes) }
  (@mode, @selected) = (:listing_changes, 0)
}

pub fn App.drop_selected_change(edit self) {
  // If the list closed by itself, a key that was meant for it would go to the grid.
  claim @mode == old @mode
  claim @study.sheet == (old @study).sheet
  claim @study.changes == (old @study).changes.without(old @selected)

  var edited = @study
  edited.drop_change(@selected)
  @take_step(:drop_change(@study.changes[@selected]), edited)
}

pub fn App.start_export(edit self) {
  comparison.check_ready(@study) catch e { return @warn("Can't export yet: {e.reason}.") }
  (@mode, @typed) = (:naming_export, "")
}

pub fn App.export(edit self, name: Str, may_replace: Bool, write: fn(Request) -> Result) {
  contents = comparison.to_csv(@study) catch _ { panic("start_export found the study ready") }
  match write(Request { name, contents, may_replace }) {
    :written => (@mode, @notice) = (:browsing, :news("Exported the comparison to {name}."))
    :exists => @mode = :confirming_replace(name)
    :failed(reason) => (@mode, @notice) = (:naming_export, :warning("Can't export: {reason}."))
  }
}
