// The things that the user can do to the study, and what undo and redo remember of each.
import ./change { Change }
import ./entry { Question }
import ./sheet { Sheet }
import ./study { Study }

pub type Action =
  // Delete and = also answer a cell's question, though they don't ask it.
  | answer(Question)
  // Of a job or a station.
  | remove(name: Text)
  | toggle_kept(station: Size)
  | try_suggestion(Change)
  | accept_plan(cuts: Size)
  | drop_change(Change)

// `words` follow "Undid" or "Redid". `tried` is the change that the step added by hand or from a
// suggestion, and `dropped` is the one that it dropped from the list.
pub data Step { words: Text, tried: Change? = none, dropped: Change? = none }

pub fn Step.new(action: Action, before: Study, after: Study) -> Step {
  words = describe(action, before, after)
  match action {
    :answer(:quiet(_) | :swap(_)) | :try_suggestion(_) => Step {
      words,
      tried: after.changes[before.changes.size],
    }
    :drop_change(dropped) => Step { words, dropped }
    :answer(_) | :remove(_) | :toggle_kept(_) | :accept_plan(_) => Step { words }
  }
}

fn describe(action: Action, before: Study, after: Study) -> Text {
  match action {
    :answer(question) => describe_answer(question, before, after)
    :remove(name) => "removing {what_was_removed(name, before, after)}"
    :toggle_kept(at) => {
      station = after.sheet.stations[at]
      "{if station.is_kept { "marking" } else { "unmarking" }} {station.name} as kept"
    }
    :try_suggestion(tried) => trying(tried, before.sheet)
    :accept_plan(cuts) => "adding the plan's {cuts.with_noun("cut", "cuts")}"
    :drop_change(dropped) => "dropping \"{dropped.describe(before.sheet)}\""
  }
}

// The changes that name a job or a station go with it.
pub fn what_was_removed(name: Str, before: Study, after: Study) -> Text {
  dropped = before.changes.size - after.changes.size
  if dropped == 0 { name } else { "{name} and {dropped.with_noun("change", "changes")}" }
}

fn describe_answer(question: Question, before: Study, after: Study) -> Text {
  (was, now) = (before.sheet, after.sheet)
  match question {
    :cell(:station_name(at)) => "renaming {was.stations[at].name} to {now.stations[at].name}"
    :cell(:job_name(at)) => "renaming {was.jobs[at].name} to {now.jobs[at].name}"
    :cell(:level(at)) => changing(
      "{was.stations[at].name}'s level",
      was.stations[at].level_text(),
      now.stations[at].level_text(),
    )
    :cell(:shift(at)) =>
      changing("{was.jobs[at].name}'s shift", "{was.jobs[at].shift}", "{now.jobs[at].shift} min")
    :cell(cell) =>
      changing(question.wording(before), entry.cell_text(was, cell), entry.cell_text(now, cell))
    :new_job => "adding the job {now.jobs[was.jobs.size].name}"
    :new_station => "adding the station {now.stations[was.stations.size].name}"
    :limit => changing("the daily limit", "{was.criteria.limit}", "{now.criteria.limit} dB(A)")
    :exchange_rate =>
      changing("the halving", "{was.criteria.exchange_rate}", "{now.criteria.exchange_rate} dB")
    :suggested_cut => changing("the suggested cut", "{before.cut}", "{after.cut} dB")
    :can_lose(at) => changing(
      "the most dB that {was.stations[at].name} can lose",
      was.stations[at].can_lose_text(),
      now.stations[at].can_lose_text(),
    )
    :quiet(_) | :swap(_) => trying(after.changes[before.changes.size], now)
  }
}

fn changing(what: Str, was: Str, now: Str) -> Text { "changing {what} from {was} to {now}" }

fn trying(tried: Change, grid: Sheet) -> Text { "trying \"{tried.describe(grid)}\"" }
