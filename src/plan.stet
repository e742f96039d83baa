// A plan for quieting the whole factory, and what it would do.
import ./change { Change, Cut, Quieting }
import ./cuts
import ./dose
import ./readiness
import ./sheet { Sheet }
import ./sound { Level }
import ./study { Study }
import ./summary { Summary }

// `study` has the `cuts` added to its changes. `before` and `after` have each job's result without
// the cuts and with them. The study is frozen because the interface's state is copied at every key.
pub data Plan {
  cuts: List<Change>,
  study: Frozen<Study>,
  before: List<Summary>,
  after: List<Summary>,
}

// Whether `after` is `before` with each station quieter by its cut, and nothing else.
spec fn is_quieted(before: Sheet, chosen: [Level], after: Sheet) -> Bool {
  change.is_same_factory(before, after)
    and chosen.size == before.stations.size
    and every at, cut in chosen {
      change.has_lost(before.stations[at], after.stations[at], cut.units)
    }
    and has_same_minutes(before, after)
}

spec fn has_same_minutes(before: Sheet, after: Sheet) -> Bool {
  after.jobs.size == before.jobs.size
    and after.stations.size == before.stations.size
    and every at, job in before.jobs {
      every station in 0..before.stations.size {
        after.jobs[at].minutes[station] == job.minutes[station]
      }
    }
}

// So the claims about the chosen cuts are about the doses that the user then has.
pub proof fn doses_are_as_planned(before: Sheet, chosen: [Level], after: Sheet, job: Size) {
  require is_quieted(before, chosen, after), job < before.jobs.size

  claim dose.total_exposure(after, after.jobs[job]) == cuts.exposure_with(before, job, chosen)

  sum_same(
    range_list(0, before.stations.size),
    at => dose.task_exposure(after, after.jobs[job], at),
    at => cuts.task_with(before, job, at, chosen.get(at) else 0),
  )
}

// Fails for the same reasons as an export.
pub fn for_study(study: Study) -> Plan {
  claim succeeds == readiness.is_whole(study)
  claim if succeeds {
    identical(result.study.sheet, study.sheet)
      and result.study.changes == study.changes + result.cuts
  }

  claim if succeeds {
    is_quieted(
      study.outcome().sheet,
      cuts.choose(study.sheet, study.outcome().sheet),
      result.study.outcome().sheet,
    )
  }

  claim if succeeds {
    are_results_of(result.before, study.outcome().sheet)
      and are_results_of(result.after, result.study.outcome().sheet)
  }

  readiness.check(study)
  changed = study.outcome().sheet
  chosen = cuts.choose(study.sheet, changed)

  var planned = study
  order = cuts.loudest_first(changed)
  for done, station in order {
    invariant identical(planned.sheet, study.sheet) and study.changes.is_prefix_of(planned.changes)
    invariant change.is_same_factory(changed, planned.outcome().sheet)
    invariant has_same_minutes(changed, planned.outcome().sheet)
    invariant every at, listed in order {
      change.has_lost(
        changed.stations[listed],
        planned.outcome().sheet.stations[listed],
        if at < done { chosen[listed].units } else { 0 },
      )
    }

    cut = Cut.of(chosen[station]) else continue
    planned.try_change(:quiet(Quieting { station, cut })) catch _ {
      panic("a plan takes no more than a station has left")
    }
  }

  Plan {
    cuts: copy planned.changes[study.changes.size..],
    before: results(changed),
    after: results(planned.outcome().sheet),
    study: Frozen.of(planned),
  }
}

spec fn are_results_of(shown: [Summary], grid: Sheet) -> Bool {
  shown.size == grid.jobs.size
    and every at, job in grid.jobs { summary.describes(shown[at], grid, job) }
}

fn results(grid: Sheet) -> List<Summary> {
  claim are_results_of(result, grid)

  grid.jobs.map(job => summary.of(grid, job))
}
