// A job's result in words. The screen and the export both use these, so they can't disagree.
import ./daily_level
import ./dose { Verdict }
import ./sheet { Job, Sheet }
import ./sound

// `dose` and `largest` are empty if there's none.
pub data Summary { verdict: Verdict, status: Text, dose: Text, largest: Text }

// Whether the verdict, its word and the dose are true of the job.
pub spec fn describes(shown: Summary, grid: Sheet, job: Job) -> Bool {
  if job.minutes.sum() != job.shift {
    return shown.verdict is :unbalanced and shown.dose.is_empty() and shown.largest.is_empty()
  }

  exposure = dose.total_exposure(grid, job)
  is_measured = dose.is_fully_measured(grid, job)
  is_percent(shown.dose, exposure, not is_measured)
    and if exposure > sound.full_dose {
      shown.verdict is :over and shown.status == "OVER"
    } else if is_measured {
      shown.verdict is :within and shown.status == "within"
    } else {
      shown.verdict is :unmeasured and shown.status == "unmeasured"
    }
}

spec fn is_percent(text: Str, exposure: Int, is_lower_bound: Bool) -> Bool {
  text.bytes
    == (if is_lower_bound { "≥" } else { "" }).bytes + sound.percent_digits(exposure) + ['%']
}

pub fn of(grid: Sheet, job: Job) -> Summary {
  require job.minutes.size == grid.stations.size

  // The word "within" is only used of a job that's within the limit.
  claim (result.status == "within") == (dose.verdict(dose.of(grid, job)) is :within)
  claim describes(result, grid, job)
  claim if dose.of(grid, job)?.largest is some(station) {
    result.largest == grid.stations[station].name
  } else {
    result.largest.is_empty()
  }

  found = dose.of(grid, job)
  verdict = dose.verdict(found)
  status = match verdict {
    :within => "within"
    :over => "OVER"
    :unmeasured => "unmeasured"
    :unbalanced => gap_text(job.minutes_left())
  }

  known = found else return Summary { verdict, status, dose: "", largest: "" }
  largest = if known.largest is some(station) { grid.stations[station].name[..] } else { "" }
  Summary { verdict, status, dose: percent(known.exposure, known.has_unmeasured_task), largest }
}

pub fn Summary.sentence(self, name: Str) -> Text {
  if @verdict is :unbalanced { "{name} is {@status}" } else { "{name} is {@status} at {@dose}" }
}

fn gap_text(minutes_left: Int) -> Text {
  if minutes_left > 0 { "{minutes_left} min short" } else { "{-minutes_left} min extra" }
}

pub fn percent(exposure: sound.Exposure, is_lower_bound: Bool) -> Text {
  claim is_percent(result, exposure, is_lower_bound)

  sign = if is_lower_bound { "≥" } else { "" }
  "{sign}{sound.dose_text(exposure)}%"
}

// Returns the job's daily level in dB(A), or nothing if it has none. It takes a search, so it's not
// part of a Summary, which a plan makes for every job.
pub fn level(grid: Sheet, job: Job) -> Text {
  require job.minutes.size == grid.stations.size
  claim if daily_level.of(grid, job) is some(found) {
    result.bytes
      == (if dose.is_fully_measured(grid, job) { "" } else { "≥" }).bytes + found.text().bytes
  } else {
    result.is_empty()
  }

  known = dose.of(grid, job) else return ""
  decibels = daily_level.of(grid, job) else return ""
  if known.has_unmeasured_task { "≥{decibels}" } else { "{decibels}" }
}
