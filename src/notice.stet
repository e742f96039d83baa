// What the user is told after a command.
import ./change { Change, Misfit, Swap }
import ./cursor { Cell }
import ./dose
import ./entry { Refusal }
import ./readiness { NotReady }
import ./sheet { Sheet }
import ./sound
import ./step { Action, Step }
import ./study { Study }
import ./summary

// A line that's shown until the user does something else.
pub type Notice = news(Text) | warning(Text)

// Why a command does nothing.
pub type Obstacle =
  | empty_sheet
  | no_job
  | no_station
  | no_minutes
  | wrong_partner
  | changes_shown
  | shift_needed
  | shift_overfull
  | no_changes
  | no_suggestions
  | nothing_to_undo
  | nothing_to_redo
  | bad_answer(Refusal)
  | misfit(Misfit)
  | cannot_plan(NotReady)
  | cannot_export(NotReady)

pub fn refused(obstacle: Obstacle, grid: Sheet) -> Notice {
  :warning(match obstacle {
    :empty_sheet => "Add a station or a job first."
    :no_job => "Move to a job's row first."
    :no_station => "Move to a station's column first."
    :no_minutes => "Move to a job's minutes first."
    :wrong_partner => "Choose another job's minutes at another station."
    :changes_shown => "Press Tab to edit the sheet as it was measured."
    :shift_needed => "A job needs a shift. To remove the job, move to its name."
    :shift_overfull => "The other stations already take more than the shift."
    :no_changes => "No changes are being tried yet."
    :no_suggestions => "There's no change to suggest for this job."
    :nothing_to_undo => "There's nothing to undo."
    :nothing_to_redo => "There's nothing to redo."
    :bad_answer(refusal) => refusal.message
    :misfit(misfit) => "{misfit.describe(grid)}."
    :cannot_plan(not_ready) => "Can't plan yet: {not_ready.reason}."
    :cannot_export(not_ready) => "Can't export yet: {not_ready.reason}."
  })
}

pub fn exported(name: Str) -> Notice { :news("Exported the comparison to {name}.") }

pub fn export_failed(reason: Str) -> Notice { :warning("Can't export: {reason}.") }

const undo_hint = "Press u to undo."

// Returns none if the grid shows all that there is to say.
pub fn after_action(action: Action, before: Study, after: Study) -> Notice? {
  match action {
    :answer(:cell(cell)) => after_emptying(cell, before.sheet, after.sheet)
    :answer(:swap(trade)) => after_swap("", after.outcome().sheet, trade)
    :remove(name) => :news("Removed {step.what_was_removed(name, before, after)}. {undo_hint}")
    else => none
  }
}

// Returns none unless the cell had a level or some minutes, and no longer does.
fn after_emptying(cell: Cell, before: Sheet, after: Sheet) -> Notice? {
  match cell {
    :level(station) if after.stations[station].level is none => {
      was = before.stations[station]
      :news("Emptied {was.name}'s level, which was {try was.level} dB(A). {undo_hint}")
    }
    :minutes(job, station) if after.jobs[job].minutes[station] == 0 => {
      (name, minutes) = (before.jobs[job].name, before.jobs[job].minutes[station])
      if minutes == 0 { return none }
      :news("Emptied {name}'s {minutes} min at {before.stations[station].name}. {undo_hint}")
    }
    else => none
  }
}

pub fn after_undo(undone: Step, study: Study) -> Notice {
  with_any_swap("Undid {undone.words}. Press r to redo.", undone.dropped, study)
}

pub fn after_redo(redone: Step, study: Study) -> Notice {
  with_any_swap("Redid {redone.words}. {undo_hint}", redone.tried, study)
}

// A swap that undo or redo brings back is told of again.
fn with_any_swap(message: Str, brought_back: Change?, study: Study) -> Notice {
  some(:swap(trade)) = brought_back else return :news(message)
  after_swap("{message} ", study.outcome().sheet, trade)
}

pub spec fn are_both_within(grid: Sheet, trade: Swap) -> Bool {
  every at, job in grid.jobs {
    if at == trade.job or at == trade.other_job {
      job.minutes.sum() == job.shift
        and dose.is_fully_measured(grid, job)
        and dose.total_exposure(grid, job) <= sound.full_dose
    }
  }
}

// Either job's row may be out of view. The doses are in percent, whatever the grid shows.
fn after_swap(preface: Str, grid: Sheet, trade: Swap) -> Notice {
  claim (result is :news(_)) == are_both_within(grid, trade)

  (job, other_job) = (grid.jobs[trade.job], grid.jobs[trade.other_job])
  (first, second) = (summary.of(grid, job), summary.of(grid, other_job))
  message = "{preface}{first.sentence(job.name)}, and {second.sentence(other_job.name)}."
  if first.verdict is :within and second.verdict is :within {
    :news(message)
  } else {
    :warning(message)
  }
}
