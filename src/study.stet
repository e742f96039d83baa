// All that's saved: the sheet as it was measured, and the changes that are being tried on it.
import json { Json }
import ./change { Change, Cut, Misfit }
import ./sheet { Minutes, Name, Sheet, Shift }
import ./sound { Criteria, Level }

// Changes name jobs and stations by position, so the sheet is only edited through the study, which
// keeps them in step. `cut` is how far suggestions suppose that a machine can be quieted.
pub type Study {
  pub readonly sheet: Sheet,
  pub readonly changes: List<Change> = [],
  pub cut: Cut = 5,
}
  claim every tried in @changes { tried.is_about(@sheet) }

pub Study is Json { is_saved = true }

// `sheet` has the changes made to it in order. `misfits` has an entry for each change, which says
// why it was left out, if the measurements have been edited so that it no longer fits.
pub data Outcome { sheet: Sheet, misfits: List<Misfit?> }

pub data StrayChange {}

StrayChange is Shown {
  fn text(self) -> LogLine { "a change names a job or a station that isn't there" }
}

pub fn Study.new(take sheet: Sheet) -> Study { Study { sheet } }

pub fn Study.from_json(saved: [u8]) -> Study {
  study = json.decode_saved<Study>(saved) catch e {
    // The reader tests Study's claim, but only says which fields broke it.
    if e.path.is_empty() and e.reason.starts_with("breaks a rule") { fail StrayChange {} }
    fail e
  }

  study.sheet.check_names()
  study
}

pub fn Study.to_json(self) -> Text { json.pretty(json.encode(self)) + "\n" }

// The tenths of a decibel that these changes take off a station, leaving out any that don't fit.
spec fn total_cut(grid: Sheet, changes: [Change], station: Int) -> Int {
  decreases (changes.size, 0)

  last = changes.last() else return 0
  earlier = changes[..changes.size - 1]
  total_cut(grid, earlier, station)
    + if fits_after(grid, earlier, last) { last.cut_at(station) } else { 0 }
}

// The minutes that a job gains at a station by these changes, leaving out any that don't fit.
spec fn total_gain(grid: Sheet, changes: [Change], job: Int, station: Int) -> Int {
  decreases (changes.size, 0)

  last = changes.last() else return 0
  earlier = changes[..changes.size - 1]
  total_gain(grid, earlier, job, station)
    + if fits_after(grid, earlier, last) { last.minutes_gained(job, station) } else { 0 }
}

// Whether the earlier changes leave enough of the level or the minutes for the next one.
spec fn fits_after(grid: Sheet, earlier: [Change], next: Change) -> Bool {
  decreases (earlier.size, 2)

  next.is_about(grid) and match next {
    :quiet(quieting) => change.can_take(
      grid.stations[quieting.station],
      total_cut(grid, earlier, quieting.station) + quieting.cut.units,
    )
    :swap(trade) => not trade.touches_kept_station(grid)
      and can_give_after(grid, earlier, trade.job, trade.station, trade.minutes)
      and can_give_after(grid, earlier, trade.other_job, trade.other_station, trade.minutes)
  }
}

pub spec fn Study.has_only_changes_that_fit(self) -> Bool {
  every at, tried in @changes { fits_after(@sheet, @changes[..at], tried) }
}

spec fn can_give_after(
  grid: Sheet,
  earlier: [Change],
  job: Int,
  station: Int,
  minutes: Int,
) -> Bool {
  decreases (earlier.size, 1)

  row = grid.jobs.get(job) else return false
  row.minutes.sum() == row.shift
    and minutes <= (row.minutes.get(station) else 0) + total_gain(grid, earlier, job, station)
}

// Whether `after` is `before` with each of the changes that fits, and nothing else.
spec fn has_changes(before: Sheet, changes: [Change], after: Sheet) -> Bool {
  change.is_same_factory(before, after)
    and every station in 0..before.stations.size {
      change.has_lost(
        before.stations[station],
        after.stations[station],
        total_cut(before, changes, station),
      )
    }
    and every job in 0..before.jobs.size {
      every station in 0..before.stations.size {
        after.jobs[job].minutes[station]
          == before.jobs[job].minutes[station] + total_gain(before, changes, job, station)
      }
    }
}

pub fn Study.outcome(self) -> Outcome {
  claim has_changes(@sheet, @changes, result.sheet)

  // No change is left out without a word, and none that's made is said to be left out.
  claim result.misfits.size == @changes.size
  claim every at, tried in @changes {
    (result.misfits[at] is none) == fits_after(@sheet, @changes[..at], tried)
  }

  claim change.has_same_work(@sheet, result.sheet)

  // However many changes there are, no station loses more than it can.
  claim every at, station in @sheet.stations {
    if station.level is some(level) and station.can_lose is some(most) {
      result.sheet.stations[at].level is some(quieter) and level.units - quieter.units <= most.units
    }
  }

  // And nobody's minutes at a kept station are touched.
  claim every at, station in @sheet.stations {
    every job in 0..@sheet.jobs.size {
      if station.is_kept {
        result.sheet.jobs[job].minutes[at] == @sheet.jobs[job].minutes[at]
      }
    }
  }

  var outcome = Outcome { sheet: @sheet, misfits: [] }
  for done, tried in @changes {
    invariant has_changes(@sheet, @changes[..done], outcome.sheet)
    invariant change.has_same_work(@sheet, outcome.sheet)
    invariant outcome.misfits.size == done
    invariant every at in 0..done {
      (outcome.misfits[at] is none) == fits_after(@sheet, @changes[..at], @changes[at])
    }

    // Fitting the sheet so far is the same as fitting after the earlier changes.
    prove tried.fits(outcome.sheet) == fits_after(@sheet, @changes[..done], tried)
    tried.apply(edit outcome.sheet) catch misfit {
      outcome.misfits.push(misfit)
      continue
    }

    outcome.misfits.push(none)
  }

  outcome
}

// Adds a change after those that are being tried, or fails if it doesn't fit.
pub fn Study.try_change(edit self, tried: Change) {
  claim identical(@sheet, old @sheet)
  claim succeeds == fits_after(@sheet, old @changes, tried)
  claim if succeeds { tried.turns((old self).outcome().sheet, @outcome().sheet) }
  claim @changes == if succeeds { old @changes + [tried] } else { old @changes }

  var after = @outcome().sheet
  tried.apply(edit after)
  @changes.push(tried)
}

pub fn Study.drop_change(edit self, at: Size) {
  claim identical(@sheet, old @sheet)
  claim @changes == (old @changes).without(at)

  _ = @changes.remove(at)
}

pub fn Study.set_criteria(edit self, criteria: Criteria) { @sheet.criteria = criteria }

pub fn Study.set_level(edit self, station: Size, level: Level?) { @sheet.set_level(station, level) }

pub fn Study.set_can_lose(edit self, station: Size, most: Level?) {
  @sheet.set_can_lose(station, most)
}

pub fn Study.set_kept(edit self, station: Size, is_kept: Bool) { @sheet.set_kept(station, is_kept) }

pub fn Study.set_shift(edit self, job: Size, shift: Shift) { @sheet.set_shift(job, shift) }

pub fn Study.set_minutes(edit self, job: Size, station: Size, minutes: Minutes) {
  @sheet.set_minutes(job, station, minutes)
}

pub fn Study.rename_station(edit self, station: Size, name: Name) {
  @sheet.rename_station(station, name)
}

pub fn Study.rename_job(edit self, job: Size, name: Name) { @sheet.rename_job(job, name) }

pub fn Study.add_station(edit self, name: Name, level: Level?) {
  claim meanings(self) == meanings(old self)

  @sheet.add_station(name, level)
}

pub fn Study.add_job(edit self, name: Name, shift: Shift) {
  claim meanings(self) == meanings(old self)

  @sheet.add_job(name, shift)
}

// The changes that name the station go with it, and the others mean what they did.
pub fn Study.remove_station(edit self, station: Size) {
  claim meanings(self) == (old @changes)
    .filter(tried => not tried.names_station(station))
    .map(tried => tried.meaning(old @sheet))

  @sheet.remove_station(station)
  @changes = @changes.filter_map(tried => tried.without_station(station))
}

// The changes that name the job go with it, and the others mean what they did.
pub fn Study.remove_job(edit self, job: Size) {
  claim meanings(self) == (old @changes)
    .filter(tried => not tried.names_job(job))
    .map(tried => tried.meaning(old @sheet))

  @sheet.remove_job(job)
  @changes = @changes.filter_map(tried => tried.without_job(job))
}

spec fn meanings(study: Study) -> [change.Meaning] {
  study.changes.map(tried => tried.meaning(study.sheet))
}
