// The state of the interface, and what the user can do to it. It knows nothing about the screen,
// and leaves what she's told to src/notice.
import ./advice { Suggestion }
import ./change { Swap, SwapMinutes }
import ./comparison
import ./cursor { Cursor }
import ./entry { Question }
import ./export_file { Request, Result }
import ./history { History, Timeline }
import ./notice { Notice, Obstacle }
import ./plan { Plan }
import ./readiness
import ./sheet { Minutes, Sheet }
import ./step { Action, Step }
import ./study { Study }

pub type Mode =
  | browsing
  | asking(Question)
  // The first task of a swap has been chosen.
  | swapping(job: Size, station: Size)
  | suggesting(job: Size, suggestions: List<Suggestion>)
  | planning(Plan)
  | listing_changes
  | helping
  | naming_export
  | confirming_replace(name: Text)

pub type App {
  pub readonly study: Study,
  pub readonly cursor: Cursor,
  pub readonly mode: Mode = :browsing,
  // The answer so far, while a question is being asked.
  pub typed: Text = "",
  // The position in a dialog's list.
  pub selected: Size = 0,
  pub notice: Notice? = none,
  // Why the file doesn't hold the study, until it does.
  pub save_problem: Text? = none,
  // Whether the grid has daily levels in place of percentages.
  pub readonly shows_levels: Bool = false,
  wants_changes_shown: Bool = false,
  history: History = History.new(),
}

pub fn App.new(take study: Study) -> App {
  App { cursor: Cursor {}.moved(study.sheet, 0, 0), study }
}

pub fn App.is_showing_changes(self) -> Bool {
  @wants_changes_shown and not @study.changes.is_empty()
}

pub fn App.shown_sheet(self) -> Sheet {
  if @is_showing_changes() { @study.outcome().sheet } else { @study.sheet }
}

pub fn App.switch_sheet(edit self) {
  if @study.changes.is_empty() { return @refuse(:no_changes) }
  @wants_changes_shown = not @wants_changes_shown
}

pub fn App.switch_units(edit self) { @shows_levels = not @shows_levels }

pub fn App.move(edit self, down: Int, right: Int) {
  @cursor = @cursor.moved(@study.sheet, down, right)
}

fn App.refuse(edit self, obstacle: Obstacle) { @notice = notice.refused(obstacle, @study.sheet) }

spec fn App.timeline(self) -> Timeline { @history.timeline(@study) }

// Every edit comes through here, so that it can be undone.
fn App.take_step(edit self, action: Action, take edited: Study) {
  claim @timeline()
    == if (old edited) == old @study {
      (old self).timeline()
    } else {
      (old self).timeline().branched(old edited)
    }

  if edited == @study { return }
  @notice = notice.after_action(action, @study, edited)
  taken = Step(action, @study, edited)
  @history.record(edit @study, edited, taken)
  @move(0, 0)
}

// The numbers on the changed sheet aren't the measurements, so an edit there would go astray.
fn App.refuses_edit(edit self) -> Bool {
  if @is_showing_changes() { @refuse(:changes_shown) }
  @is_showing_changes()
}

pub fn App.undo(edit self) {
  claim @timeline() == (old self).timeline().moved(-1)

  undone = @history.undo(edit @study) else return @refuse(:nothing_to_undo)
  @move(0, 0)
  @notice = notice.after_undo(undone, @study)
}

pub fn App.redo(edit self) {
  claim @timeline() == (old self).timeline().moved(1)

  redone = @history.redo(edit @study) else return @refuse(:nothing_to_redo)
  @move(0, 0)
  @notice = notice.after_redo(redone, @study)
}

pub fn App.ask(edit self, question: Question) {
  (@mode, @typed) = (:asking(question), question.opening_answer(@study.sheet))
}

pub fn App.show_help(edit self) { @mode = :helping }

pub fn App.cancel(edit self) { @mode = :browsing }

// Starts from `first_key` if there is one, and otherwise from what the cell holds.
pub fn App.edit_cell(edit self, first_key: Char?) {
  if @refuses_edit() { return }
  cell = @cursor.cell() else return @refuse(:empty_sheet)
  @ask(:cell(cell))
  if first_key is some(key) { @typed = "{key}" }
}

// A refused answer stays on the screen, to be corrected.
pub fn App.submit(edit self) {
  // A swap always gets a message, which is only good news if both of its jobs are within the limit.
  claim if (old @mode) is :asking(:swap(trade)) and @study != old @study {
    @notice is some(told)
      and (told is :news(_)) == notice.are_both_within(@study.outcome().sheet, trade)
  }

  :asking(question) = @mode else panic("only a question has an answer to submit")
  var edited = @study
  question.answer(edit edited, @typed) catch refusal { return @refuse(:bad_answer(refusal)) }
  @take_step(:answer(question), edited)
  @mode = :browsing

  match question {
    :cell(:minutes(_, _) | :shift(_) | :level(_)) => @move(0, 1)
    :new_job => {
      @wants_changes_shown = false
      @cursor = Cursor.at(@study.sheet.jobs.size - 1, 0).moved(@study.sheet, 0, 0)
    }
    :new_station => {
      @wants_changes_shown = false
      @cursor = Cursor.at_level(@study.sheet.stations.size - 1)
      @edit_cell(none)
    }
    :quiet(_) | :swap(_) => @wants_changes_shown = true
    :cell(_) | :limit | :exchange_rate | :suggested_cut | :can_lose(_) => {}
  }
}

// Sets this cell to whatever makes the job's minutes add up to its shift.
pub fn App.fill_shift(edit self) {
  if @refuses_edit() { return }
  some(:minutes(job, station)) = @cursor.cell() else return @refuse(:no_minutes)
  row = @study.sheet.jobs[job]
  minutes =
    Minutes.of(row.minutes[station] + row.minutes_left()) else return @refuse(:shift_overfull)

  var edited = @study
  edited.set_minutes(job, station, minutes)
  @take_step(:answer(:cell(:minutes(job, station))), edited)
}

// Empties a number, or removes the job or the station whose name this is.
pub fn App.erase(edit self) {
  if @refuses_edit() { return }
  cell = @cursor.cell() else return
  var edited = @study
  action: Action = match cell {
    :level(station) => {
      edited.set_level(station, none)
      :answer(:cell(cell))
    }
    :minutes(job, station) => {
      edited.set_minutes(job, station, 0)
      :answer(:cell(cell))
    }
    :shift(_) => return @refuse(:shift_needed)
    :station_name(station) => {
      edited.remove_station(station)
      :remove(@study.sheet.stations[station].name)
    }
    :job_name(job) => {
      edited.remove_job(job)
      :remove(@study.sheet.jobs[job].name)
    }
  }

  @take_step(action, edited)
}

pub fn App.ask_can_lose(edit self) {
  station = @cursor.station() else return @refuse(:no_station)
  @ask(:can_lose(station))
}

pub fn App.toggle_kept(edit self) {
  station = @cursor.station() else return @refuse(:no_station)
  var edited = @study
  edited.set_kept(station, not @study.sheet.stations[station].is_kept)
  @take_step(:toggle_kept(station), edited)
}

pub fn App.start_quieting(edit self) {
  station = @cursor.station() else return @refuse(:no_station)
  if @study.sheet.stations[station].level is none { return @refuse(:misfit(:unmeasured(station))) }
  @wants_changes_shown = true
  @ask(:quiet(station))
}

// A new change comes after the others, so its tasks are chosen on the changed sheet.
pub fn App.start_swap(edit self) {
  some(:minutes(job, station)) = @cursor.cell() else return @refuse(:no_minutes)
  @wants_changes_shown = true
  if @minutes_to_give(job, station) is not none { @mode = :swapping(job, station) }
}

pub fn App.finish_swap(edit self) {
  :swapping(job, station) = @mode else panic("start_swap chose the first task")
  some(:minutes(other_job, other_station)) = @cursor.cell() else return @refuse(:wrong_partner)
  if other_job == job or other_station == station { return @refuse(:wrong_partner) }

  given = @minutes_to_give(job, station) else return
  taken = @minutes_to_give(other_job, other_station) else return
  @ask(:swap(Swap { job, station, other_job, other_station, minutes: min(given, taken) }))
}

// Warns and returns none if the job has nothing to give there.
fn App.minutes_to_give(edit self, job: Size, station: Size) -> SwapMinutes? {
  minutes = change.minutes_to_give(@shown_sheet(), job, station) catch misfit {
    @refuse(:misfit(misfit))
    return none
  }

  minutes
}

pub fn App.list_suggestions(edit self) {
  // They're for the sheet that a new change is made to, so what they promise is what she gets.
  claim if (old @mode) is :browsing and @mode is :suggesting(listed_job, listed) {
    @cursor.job() == listed_job
      and listed == advice.for_job(@study.outcome().sheet, listed_job, @study.cut)
  }

  job = @cursor.job() else return @refuse(:no_job)
  @wants_changes_shown = true
  suggestions = advice.for_job(@shown_sheet(), job, @study.cut)
  if suggestions.is_empty() { return @refuse(:no_suggestions) }
  (@mode, @selected) = (:suggesting(job, suggestions), 0)
}

pub fn App.try_suggestion(edit self, chosen: Suggestion) {
  claim @study.sheet == (old @study).sheet
  claim @study.changes == (old @study).changes + [chosen.change]

  var edited = @study
  edited.try_change(chosen.change) catch _ { panic("a suggestion fits the sheet it was made for") }
  @take_step(:try_suggestion(chosen.change), edited)
  @mode = :browsing
}

pub fn App.show_plan(edit self) {
  found = plan.for_study(@study) catch e { return @refuse(:cannot_plan(e)) }
  @mode = :planning(found)
}

// The cuts are one edit, so that one undo takes them all back.
pub fn App.accept_plan(edit self, shown: Plan) {
  claim @study == shown.study.value

  @take_step(:accept_plan(shown.cuts.size), shown.study.value)
  if not shown.cuts.is_empty() { @wants_changes_shown = true }
  @mode = :browsing
}

pub fn App.list_changes(edit self) {
  if @study.changes.is_empty() { return @refuse(:no_changes) }
  (@mode, @selected) = (:listing_changes, 0)
}

pub fn App.drop_selected_change(edit self) {
  // If the list closed by itself, a key that was meant for it would go to the grid.
  claim @mode == old @mode
  claim @study.sheet == (old @study).sheet
  claim @study.changes == (old @study).changes.without(old @selected)

  var edited = @study
  edited.drop_change(@selected)
  @take_step(:drop_change(@study.changes[@selected]), edited)
}

pub fn App.start_export(edit self) {
  readiness.check(@study) catch e { return @refuse(:cannot_export(e)) }
  (@mode, @typed) = (:naming_export, "")
}

pub fn App.export(edit self, name: Str, may_replace: Bool, write: fn(Request) -> Result) {
  contents = comparison.to_csv(@study) catch _ { panic("start_export found the study ready") }
  match write(Request { name, contents, may_replace }) {
    :written => (@mode, @notice) = (:browsing, notice.exported(name))
    :exists => @mode = :confirming_replace(name)
    :failed(reason) => (@mode, @notice) = (:naming_export, notice.export_failed(reason))
  }
}
