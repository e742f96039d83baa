// All that's saved: the sheet as it was measured, and the changes that are being tried on it.
import json { Json }
import ./change { Change, Cut, Misfit }
import ./sheet { Sheet }

// `cut` is how far suggestions suppose that a machine can be quieted.
pub type Study { pub sheet: Sheet, pub readonly changes: List<Change> = [], pub cut: Cut = 5 }

pub Study is Json { is_saved = true }

// `sheet` has the changes made to it in order. `misfits` has an entry for each change, which says
// why it was left out, if the measurements have been edited so that it no longer fits.
pub data Outcome { sheet: Sheet, misfits: List<Misfit?> }

pub data StrayChange {}

StrayChange is Shown {
  fn text(self) -> LogLine { "a change names a job or a station that isn't there" }
}

pub fn Study.new(take sheet: Sheet) -> Study { Study { sheet } }

pub fn Study.from_json(saved: [u8]) -> Study {
  study = json.decode_saved<Study>(saved)
  study.sheet.check_names()
  if not study.changes.all(tried => tried.is_about(study.sheet)) { fail StrayChange {} }
  study
}

pub fn Study.to_json(self) -> Text { json.pretty(json.encode(self)) + "\n" }

pub fn Study.outcome(self) -> Outcome {
  var outcome = Outcome { sheet: @sheet, misfits: [] }
  for tried in @changes {
    tried.apply(edit outcome.sheet) catch misfit {
      outcome.misfits.push(misfit)
      continue
    }

    outcome.misfits.push(none)
  }

  outcome
}

// Adds a change after those that are being tried, or fails if it doesn't fit.
pub fn Study.try_change(edit self, tried: Change) {
  claim identical(@sheet, old @sheet)
  claim @changes == if succeeds { old @changes + [tried] } else { old @changes }

  var after = @outcome().sheet
  tried.apply(edit after)
  @changes.push(tried)
}

pub fn Study.drop_change(edit self, at: Size) {
  claim identical(@sheet, old @sheet)

  _ = @changes.remove(at)
}

// Changes refer to stations and jobs by position, so remove those here and not on the sheet. The
// changes that name one go with it.
pub fn Study.remove_station(edit self, station: Size) {
  @sheet.remove_station(station)
  @changes = @changes.filter_map(tried => tried.without_station(station))
}

pub fn Study.remove_job(edit self, job: Size) {
  @sheet.remove_job(job)
  @changes = @changes.filter_map(tried => tried.without_job(job))
}
