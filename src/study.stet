// All that's saved: the sheet as it was measured, and the changes that are being tried on it.
import json { Json }
import ./change { Change, Cut, Misfit }
import ./sheet { Minutes, Name, Sheet, Shift }
import ./sound { Criteria, Level }

// Changes name jobs and stations by position, so the sheet is only edited through the study, which
// keeps them in step. `cut` is how far suggestions suppose that a machine can be quieted.
pub type Study {
  pub readonly sheet: Sheet,
  pub readonly changes: List<Change> = [],
  pub cut: Cut = 5,
}
  claim every tried in @changes { tried.is_about(@sheet) }

pub Study is Json { is_saved = true }

// `sheet` has the changes made to it in order. `misfits` has an entry for each change, which says
// why it was left out, if the measurements have been edited so that it no longer fits.
pub data Outcome { sheet: Sheet, misfits: List<Misfit?> }

pub data StrayChange {}

StrayChange is Shown {
  fn text(self) -> LogLine { "a change names a job or a station that isn't there" }
}

pub fn Study.new(take sheet: Sheet) -> Study { Study { sheet } }

pub fn Study.from_json(saved: [u8]) -> Study {
  study = json.decode_saved<Study>(saved) catch e {
    // The reader tests Study's claim, but only says which fields broke it.
    if e.path.is_empty() and e.reason.starts_with("breaks a rule") { fail StrayChange {} }
    fail e
  }

  study.sheet.check_names()
  study
}

pub fn Study.to_json(self) -> Text { json.pretty(json.encode(self)) + "\n" }

pub fn Study.outcome(self) -> Outcome {
  var outcome = Outcome { sheet: @sheet, misfits: [] }
  for tried in @changes {
    tried.apply(edit outcome.sheet) catch misfit {
      outcome.misfits.push(misfit)
      continue
    }

    outcome.misfits.push(none)
  }

  outcome
}

// Adds a change after those that are being tried, or fails if it doesn't fit.
pub fn Study.try_change(edit self, tried: Change) {
  claim identical(@sheet, old @sheet)
  claim @changes == if succeeds { old @changes + [tried] } else { old @changes }

  var after = @outcome().sheet
  tried.apply(edit after)
  @changes.push(tried)
}

pub fn Study.drop_change(edit self, at: Size) {
  claim identical(@sheet, old @sheet)

  _ = @changes.remove(at)
}

pub fn Study.set_criteria(edit self, criteria: Criteria) { @sheet.criteria = criteria }

pub fn Study.set_level(edit self, station: Size, level: Level?) { @sheet.set_level(station, level) }

pub fn Study.set_shift(edit self, job: Size, shift: Shift) { @sheet.set_shift(job, shift) }

pub fn Study.set_minutes(edit self, job: Size, station: Size, minutes: Minutes) {
  @sheet.set_minutes(job, station, minutes)
}

pub fn Study.rename_station(edit self, station: Size, name: Name) {
  @sheet.rename_station(station, name)
}

pub fn Study.rename_job(edit self, job: Size, name: Name) { @sheet.rename_job(job, name) }

pub fn Study.add_station(edit self, name: Name, level: Level?) {
  claim meanings(self) == meanings(old self)

  @sheet.add_station(name, level)
}

pub fn Study.add_job(edit self, name: Name, shift: Shift) {
  claim meanings(self) == meanings(old self)

  @sheet.add_job(name, shift)
}

// The changes that name the station go with it, and the others mean what they did.
pub fn Study.remove_station(edit self, station: Size) {
  claim meanings(self) == (old @changes)
    .filter(tried => not tried.names_station(station))
    .map(tried => tried.meaning(old @sheet))

  @sheet.remove_station(station)
  @changes = @changes.filter_map(tried => tried.without_station(station))
}

// The changes that name the job go with it, and the others mean what they did.
pub fn Study.remove_job(edit self, job: Size) {
  claim meanings(self) == (old @changes)
    .filter(tried => not tried.names_job(job))
    .map(tried => tried.meaning(old @sheet))

  @sheet.remove_job(job)
  @changes = @changes.filter_map(tried => tried.without_job(job))
}

spec fn meanings(study: Study) -> [change.Meaning] {
  study.changes.map(tried => tried.meaning(study.sheet))
}
