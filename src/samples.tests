// Sheets that several modules' tests share.
import ./change { Quieting, Swap }
import ./sheet { Minutes, Name, Sheet }
import ./sound { Level }
import ./study { Study }

// Builds a sheet at 85 dB(A) and 3 dB. Every shift is 480 minutes.
pub fn sheet_of(stations: [(Str, Level?)], jobs: [(Str, List<Minutes>)]) -> Sheet {
  var built = Sheet.new()
  for (name, level) in stations { built.add_station(Name(name), level) }
  for job, (name, minutes) in jobs {
    built.add_job(Name(name), 480)
    for station, spent in minutes { built.set_minutes(job, station, spent) }
  }

  built
}

// A minute at the press counts as 8 at the limit, at the saw as 2, and in packing as a quarter. So
// the operator has 214.06% of a dose, the packer 25%, and the fitter at least 62.5%.
pub fn factory() -> Sheet {
  sheet_of(
    [("Press", 94), ("Saw", 88), ("Packing", 79), ("Boiler", none)],
    [("Operator", [90, 120, 270, 0]), ("Packer", [0, 0, 480, 0]), ("Fitter", [0, 120, 240, 120])],
  )
}

// The README's example, with the press, the grinder, packing, the boiler and the canteen.
pub fn example() -> Study { Study.from_json(example_file) }

const example_file: [u8] = embed "../examples/factory.json"

// The press is 6 dB quieter, and the packer takes on the operator's sawing, which leaves the
// operator with 57.8% of a dose and the packer with 68.8%.
pub fn improved_factory() -> Study {
  var improved = Study.new(factory())
  improved.try_change(:quiet(Quieting { station: 0, cut: 6 }))
  improved.try_change(:swap(Swap {
    job: 0,
    station: 1,
    other_job: 1,
    other_station: 2,
    minutes: 120,
  }))

  improved
}

// Thirty stations at the limit, and fifty jobs at the last of them. Only the last job adds up.
pub fn large_sheet() -> Sheet {
  var large = Sheet.new()
  for station in 1..=30 { large.add_station("S{station}", 85) }
  for job in 0..50 {
    large.add_job("J{job + 1}", 480)
    large.set_minutes(job, 29, 431 + job)
  }

  large
}

// Nineteen packers, and below them an operator who also works the press, so that the rows scroll.
pub fn packing_hall() -> Study {
  var hall = Study(sheet_of([("Packing", 78), ("Press", 94)], []))
  for job in 0..19 {
    hall.add_job(Name("Packer {job + 1}"), 480)
    hall.set_minutes(job, 0, 480)
  }

  hall.add_job("Operator", 480)
  hall.set_minutes(19, 0, 360)
  hall.set_minutes(19, 1, 120)
  hall
}
