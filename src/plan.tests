import ./change { Swap }
import ./readiness { NotReady }
import ./samples { example, sheet_of }
import ./sheet { Minutes }
import ./sound { Level }

// Returns the plan's cuts in words, and then every job's result after them.
fn planned(study: Study) -> (Text, Text) {
  plan = for_study(study)
  (
    plan.cuts.map(cut => cut.describe(study.sheet)).join(", "),
    plan.after.map(result => "{result.dose} {result.status}").join(", "),
  )
}

fn one_job(stations: [(Str, Level?)], take minutes: List<Minutes>) -> Study {
  Study(sheet_of(stations, [("Job", minutes)]))
}

test "the loudest station is listed first, and holding its cut back moves the burden to the next" {
  (most, listed, doses): (Level?, Str, Str) = each(
    (none, "Quiet Press by 4.7 dB, Quiet Grinder by 0.6 dB", "98.8% within, 99.8% within"),
    (4, "Quiet Press by 4.0 dB, Quiet Grinder by 4.1 dB", "99.9% within, 51.4% within"),
    (3, "Quiet Press by 3.0 dB, Quiet Grinder by 10.0 dB", "114.1% OVER"),
  )
  var study = example()
  study.set_can_lose(0, most)
  expect planned(study).0 == listed and planned(study).1.starts_with(doses)
}

test "a plan builds on a swap" {
  var study = example()
  study.try_change(:swap(Swap { job: 1, station: 1, other_job: 2, other_station: 2, minutes: 60 }))
  expect planned(study).0 == "Quiet Press by 4.9 dB"
    and planned(study).1.starts_with("98.7% within")
}

test "a cut is dropped if it can be, before any is made smaller" {
  study = one_job([("Grinder", 95), ("Lathe", 87), ("Canteen", 65)], [5, 430, 45])
  expect planned(study) == ("Quiet Lathe by 2.1 dB", "98.2% within")
}

test "of equal levels, the later station is spared first" {
  study = one_job([("Fan A", 88), ("Fan B", 88), ("Office", 60)], [150, 150, 180])
  expect planned(study) == ("Quiet Fan A by 2.3 dB", "99.4% within")
}

test "a job is judged by its measured tasks" {
  study = one_job([("Saw", 91), ("Boiler", none)], [240, 240])
  expect planned(study) == ("Quiet Saw by 3.0 dB", "≥100.0% unmeasured")
}

test "a blank is taken as 10 dB" {
  (level, most, listed, dose): (Level, Level?, Str, Str) = each(
    (95, none, "Quiet Saw by 10.0 dB", "100.0% within"),
    (95.1, none, "Quiet Saw by 10.0 dB", "102.4% OVER"),
    (95.1, 15, "Quiet Saw by 10.1 dB", "100.0% within"),
    (95.1, 0, "", "1031.5% OVER"),
  )
  var study = one_job([("Saw", level)], [480])
  study.set_can_lose(0, most)
  expect planned(study).0 == listed and planned(study).1 == dose
}

test "those 10 dB include what was taken by hand" {
  (cut, listed): (Cut, Str) = each((4, "Quiet Saw by 6.0 dB"), (10, ""), (12, ""))
  var study = one_job([("Saw", 100)], [480])
  study.try_change(:quiet(Quieting { station: 0, cut }))
  expect planned(study).0 == listed
}

test "a job out of reach keeps the cuts at its stations that were measured above the limit" {
  var study = one_job([("Saw", 110), ("Fan", 85.1), ("Hum", 85), ("Idle", 99)], [280, 100, 100, 0])
  study.set_can_lose(1, 160)
  study.try_change(:quiet(Quieting { station: 1, cut: 5 }))
  expect planned(study).0 == "Quiet Saw by 10.0 dB, Quiet Fan by 80.1 dB"
}

test "a long shift that's out of reach keeps the cut at a station that's just at the limit" {
  var study = one_job([("Lathe", 85)], [720])
  study.set_shift(0, 720)
  study.set_can_lose(0, 1)
  expect planned(study) == ("Quiet Lathe by 1.0 dB", "119.1% OVER")
}

test "and at one below the limit, if the whole shift there would be over" {
  var study = one_job([("Lathe", 85), ("Saw", 83.3), ("Drill", 83.2)], [600, 60, 60])
  study.set_shift(0, 720)
  for station, most in [Level(1), 2, 2] { study.set_can_lose(station, most) }
  expect for_study(study).before[0].dose == "141.7%"
  expect planned(study) == ("Quiet Lathe by 1.0 dB, Quiet Saw by 2.0 dB", "112.8% OVER")
}

test "but not where the whole shift would be exactly 100%" {
  (shift, saw, dose): (Minutes, Level, Str) =
    each((480, 85, "367.5% OVER"), (960, 82, "392.5% OVER"))
  var study = one_job([("Press", 94), ("Saw", saw)], [240, shift - 240])
  study.set_shift(0, shift)
  study.set_can_lose(0, 1)
  study.set_can_lose(1, 2)
  expect planned(study).0 == "Quiet Press by 1.0 dB" and planned(study).1 == dose
}

test "there's no plan for a study that can't be exported" {
  expect for_study(Study(Sheet.new())) fails NotReady { reason: "there are no jobs" }
}
