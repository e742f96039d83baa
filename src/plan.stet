// A plan for quieting the whole factory, and what it would do.
import ./change { Change, Cut, Quieting }
import ./comparison
import ./cuts
import ./sheet { Sheet }
import ./study { Study }
import ./summary { Summary }

// `study` has the `cuts` added to its changes. `before` and `after` have each job's result without
// the cuts and with them. The study is frozen because the interface's state is copied at every key.
pub data Plan {
  cuts: List<Change>,
  study: Frozen<Study>,
  before: List<Summary>,
  after: List<Summary>,
}

// Fails for the same reasons as an export.
pub fn for_study(study: Study) -> Plan {
  comparison.check_ready(study)
  changed = study.outcome().sheet
  chosen = cuts.choose(study.sheet, changed)

  var planned = study
  for station in cuts.loudest_first(changed) {
    cut = Cut.of(chosen[station]) else continue
    planned.try_change(:quiet(Quieting { station, cut })) catch _ {
      panic("a plan takes no more than a station has left")
    }
  }

  Plan {
    cuts: copy planned.changes[study.changes.size..],
    before: results(changed),
    after: results(planned.outcome().sheet),
    study: Frozen.of(planned),
  }
}

fn results(grid: Sheet) -> List<Summary> { grid.jobs.map(job => summary.of(grid, job)) }
