// Checks generated plans against the README's rule done slowly, and against what must hold.
import ./change { Change, Cut, Quieting, Swap, SwapMinutes }
import ./dose
import ./plan
import ./sheet { Minutes }
import ./sound { Criteria, ExchangeRate }
import ./study { Study }

// These are few, so that ties and the edges of the rule come up often.
const levels: [Level?] = [none, 4, 70, 82, 84, 85, 85.1, 88, 88, 90.5, 91, 94, 97.3, 104]
const can_lose_choices: [Level?] = [none, none, none, 0, 0.1, 3, 6.5, 20, 160]
const hand_cuts: [Level] = [0, 0, 0, 0.1, 3, 6, 12]
const stints: [Minutes] = [0, 0, 5, 30, 60, 120, 160, 240, 360]

data Picks { stations: [[u8; 3]; 4], jobs: [[u8; 4]; 3], exchange_rate: ExchangeRate, swap: u8 }

fn pick<T: Copy>(choices: [T], number: u8) -> T { choices[number % choices.size] }

// A change that doesn't fit the generated sheet isn't added.
fn study_of(picks: Picks) -> Study {
  var study = Study(Sheet.new())
  study.set_criteria(Criteria { limit: 85, exchange_rate: picks.exchange_rate })
  for station, [level, most, by_hand] in picks.stations {
    study.add_station("Station {station}", pick(levels, level))
    study.set_can_lose(station, pick(can_lose_choices, most))
    cut = Cut.of(pick(hand_cuts, by_hand)) else continue
    study.try_change(:quiet(Quieting { station, cut })) catch _ {}
  }

  for job, row in picks.jobs {
    minutes = row.map(number => pick(stints, number))
    study.add_job("Job {job}", max(minutes.sum(), 1))
    for station, spent in minutes { study.set_minutes(job, station, spent) }
    if minutes.sum() == 0 { study.set_minutes(job, 0, 1) }
  }

  station = Int(picks.swap) % 4
  minutes = SwapMinutes.of(study.sheet.jobs[0].minutes[station]) else return study
  trade = Swap { job: 0, station, other_job: 1, other_station: (station + 1) % 4, minutes }
  study.try_change(:swap(trade)) catch _ {}
  study
}

// Returns the jobs that are over if each station is quieter by so many tenths of a decibel.
fn jobs_over(changed: Sheet, tenths: [Int]) -> List<Int> {
  var grid = changed, over = List<Int>()
  for at, station in changed.stations {
    if station.level is some(level) {
      grid.set_level(at, Level(level - Decibels.units(tenths[at])))
    }
  }

  for at, job in grid.jobs {
    if dose.verdict(dose.of(grid, job)) is :over { over.push(at) }
  }

  over
}

fn with_cut(tenths: [Int], station: Int, cut: Int) -> List<Int> {
  List.filled_by(tenths.size, at => if at == station { cut } else { tenths[at] })
}

fn tenths_taken(study: Study, changes: [Change]) -> List<Int> {
  var tenths = List.filled(study.sheet.stations.size, 0)
  for tried in changes {
    if tried is :quiet(quieting) { tenths[quieting.station] += quieting.cut.units }
  }

  tenths
}

// Step 1 of the rule.
fn all_that_is_left(study: Study) -> List<Int> {
  taken = tenths_taken(study, study.changes)
  List.filled_by(taken.size, at => {
    station = study.sheet.stations[at]
    max(min(station.can_lose?.units else 100, station.level?.units else 0) - taken[at], 0)
  })
}

// Step 2.
fn keeps_whole_cut(study: Study, station: Int) -> Bool {
  changed = study.outcome().sheet
  level = study.sheet.stations[station].level else return false
  jobs_over(changed, all_that_is_left(study)).any(job => {
    row = changed.jobs[job]
    doublings = F64((level - 85).units) / F64(changed.criteria.exchange_rate.units)
    row.minutes[station] > 0 and (level > 85 or F64(row.shift) * doublings.exp2() > 480.0)
  })
}

fn plan_by_trial(study: Study) -> List<Change> {
  changed = study.outcome().sheet
  var tenths = all_that_is_left(study)
  out_of_reach = jobs_over(changed, tenths)
  order = [0, 1, 2, 3].sorted_by(at => (changed.stations[at].level?.units else 0, -at))
  others = order.filter(station => not keeps_whole_cut(study, station))
  for station in others {
    if jobs_over(changed, with_cut(tenths, station, 0)) == out_of_reach { tenths[station] = 0 }
  }

  for station in others {
    tenths[station] = 0
    while jobs_over(changed, tenths) != out_of_reach { tenths[station] += 1 }
  }

  order.reversed().filter(station => tenths[station] > 0).map(station => {
    Change.quiet(Quieting { station, cut: Cut(Decibels.units(tenths[station])) })
  })
}

test "a plan is what following the rule by trial gives" (picks: Picks) {
  study = study_of(picks)
  expect plan.for_study(study).cuts == plan_by_trial(study)
}

test "a plan helps everyone that it could, and takes no more than it may or needs to" (
  picks: Picks,
) {
  study = study_of(picks)
  (changed, left, found) = (study.outcome().sheet, all_that_is_left(study), plan.for_study(study))
  tenths = tenths_taken(study, found.cuts)
  over = jobs_over(changed, tenths)
  expect over == jobs_over(changed, left)
  for job, result in found.after { expect (result.verdict is :over) == over.has(job) }

  for station, cut in tenths {
    expect cut <= left[station]
    if cut > 0 and not keeps_whole_cut(study, station) {
      expect jobs_over(changed, with_cut(tenths, station, cut - 1)).size > over.size
    }
  }

  expect plan.for_study(found.study.value).cuts.is_empty()
}

test "the stations that a plan could have cut further never put a job over by themselves" (
  picks: Picks,
) {
  study = study_of(picks)
  found = plan.for_study(study)
  (left, tenths) = (all_that_is_left(study), tenths_taken(study, found.cuts))
  var spared = found.study.outcome().sheet
  for station, cut in tenths {
    if cut == left[station] { spared.set_level(station, none) }
  }

  for job in spared.jobs { expect dose.verdict(dose.of(spared, job)) is not :over }
}
