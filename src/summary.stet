// A job's result in words. The screen and the export both use these, so they can't disagree.
import ./dose { Verdict }
import ./sheet { Job, Sheet }
import ./sound

// `dose` and `largest` are empty if there's none.
pub data Summary { verdict: Verdict, status: Text, dose: Text, largest: Text }

pub fn of(grid: Sheet, job: Job) -> Summary {
  require job.minutes.size == grid.stations.size

  // The word "within" is only used of a job that's within the limit.
  claim (result.status == "within") == (dose.verdict(dose.of(grid, job)) is :within)

  found = dose.of(grid, job)
  verdict = dose.verdict(found)
  status = match verdict {
    :within => "within"
    :over => "OVER"
    :unmeasured => "unmeasured"
    :unbalanced => gap_text(job.minutes_left())
  }

  known = found else return Summary { verdict, status, dose: "", largest: "" }
  largest = if known.largest is some(station) { grid.stations[station].name[..] } else { "" }
  Summary { verdict, status, dose: percent(known.exposure, known.has_unmeasured_task), largest }
}

fn gap_text(minutes_left: Int) -> Text {
  if minutes_left > 0 { "{minutes_left} min short" } else { "{-minutes_left} min extra" }
}

pub fn percent(exposure: sound.Exposure, is_lower_bound: Bool) -> Text {
  sign = if is_lower_bound { "≥" } else { "" }
  "{sign}{sound.dose_text(exposure)}%"
}
