// Whether a study is ready to be exported or planned for.
import ./study { Study }

// Why there's no export or plan yet.
pub data NotReady { reason: Text }

// A comparison is read by people who can't see the warnings on the screen, and a plan has to judge
// every job, so neither is made from part of a study.
pub spec fn is_whole(study: Study) -> Bool {
  study.sheet.jobs.size > 0
    and every job in study.sheet.jobs { job.minutes.sum() == job.shift }
    and study.has_only_changes_that_fit()
}

pub fn check(study: Study) {
  claim succeeds == is_whole(study)

  if study.sheet.jobs.is_empty() { fail NotReady { reason: "there are no jobs" } }
  for job in study.sheet.jobs {
    if job.minutes_left() != 0 {
      fail NotReady { reason: "{job.name}'s minutes don't add up to the shift" }
    }
  }

  if study.outcome().misfits.find_where(misfit => misfit is not none) is some(at) {
    fail NotReady { reason: "change {at + 1} no longer fits" }
  }
}
