import ./change { Quieting, Swap }
import ./samples { example, factory, improved_factory }

fn described(study: Study) -> List<Text> { study.changes.map(tried => tried.describe(study.sheet)) }

test "changes build on each other, and leave the measurements alone" {
  var study = improved_factory()
  study.try_change(:quiet(Quieting { station: 0, cut: 2 }))
  expect study.outcome().sheet.stations[0].level == 86 and study.sheet == factory()

  // The operator has already handed over all of the sawing.
  again = Swap { job: 0, station: 1, other_job: 2, other_station: 2, minutes: 1 }
  expect study.try_change(:swap(again)) fails :too_few_minutes(0, 1)

  study.drop_change(0)
  expect study.outcome().sheet.stations[0].level == 92
}

test "a change that no longer fits is left out until it does again" {
  var study = improved_factory()
  study.set_level(0, none)
  expect study.outcome().misfits == [:unmeasured(0), none]
  expect study.outcome().sheet.jobs[1].minutes == [0, 120, 360, 0]

  study.set_level(0, 100)
  expect study.outcome().misfits == [none, none] and study.outcome().sheet.stations[0].level == 94
}

test "a removal drops the changes that name it, and the others keep their meaning" {
  var study = improved_factory()
  study.remove_station(0)
  expect described(study) == ["Swap 120 min of Operator's Saw for Packer's Packing"]

  study = Study.new(factory())
  study.try_change(:quiet(Quieting { station: 1, cut: 1 }))
  study.try_change(:swap(Swap { job: 2, station: 1, other_job: 1, other_station: 2, minutes: 5 }))
  study.try_change(:swap(Swap { job: 0, station: 0, other_job: 1, other_station: 2, minutes: 5 }))
  study.remove_job(0)
  expect described(study)
    == ["Quiet Saw by 1.0 dB", "Swap 5 min of Fitter's Saw for Packer's Packing"]
}

test "a study reads back as it was written" {
  expect Study.from_json(improved_factory().to_json()) == improved_factory()
}

test "a station's settings are saved, and an old file's or a new station's are blank" {
  var study = example()
  study.add_station("Lathe", 90)
  expect study.sheet.stations.all(station => station.can_lose is none and not station.is_kept)

  study.set_can_lose(0, 7)
  study.set_can_lose(1, 0)
  study.set_kept(4, true)
  study.try_change(:quiet(Quieting { station: 0, cut: 5 }))
  expect Study.from_json(study.to_json()) == study and study.sheet.stations[0].can_lose == 7
}

test "a file that was edited into nonsense is refused" {
  saved = json.encode(improved_factory())
  (good, bad) = each(
    ("[90,120,270,0]", "[90,120,270]"),
    ("[90,120,270,0]", "[90,120,-270,0]"),
    (`"level":94.0`, `"level":940`),
    (`"level":94.0`, `"levl":94.0`),
    (`"level":94.0`, `"level":94.0,"can_lose":-1`),
    (`"exchange_rate":3.0`, `"exchange_rate":0`),
    (`"other_job":1`, `"other_job":0`),
    (`"Saw"`, `" "`),
  )
  expect Study.from_json(saved.replace(good, bad)) fails json.Error { .. }
  expect Study.from_json(saved.replace("Saw", "press")) fails sheet.NameTaken { .. }
  expect Study.from_json(saved.replace("Fitter", "packer")) fails sheet.NameTaken { .. }
}

test "a file with a change to a job or a station that isn't there is refused" {
  (good, bad) = each(
    (`"job":0`, `"job":3`),
    (`"other_job":1`, `"other_job":3`),
    (`"station":0`, `"station":4`),
    (`"station":1`, `"station":4`),
    (`"other_station":2`, `"other_station":4`),
  )
  expect Study.from_json(json.encode(improved_factory()).replace(good, bad)) fails StrayChange {}
}
