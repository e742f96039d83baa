import ./samples { factory }

fn answered(question: Question, typed: Str) -> Study {
  var study = Study(factory())
  question.answer(edit study, typed)
  study
}

test "answers go where they were asked for" {
  expect answered(:cell(:level(3)), " 101.5 ").sheet.stations[3].level == 101.5
  expect answered(:cell(:minutes(2, 1)), "1440").sheet.jobs[2].minutes == [0, 1440, 240, 120]
  expect answered(:cell(:shift(1)), "600").sheet.jobs[1].shift == 600
  expect answered(:cell(:job_name(1)), "Müller").sheet.jobs[1].name == "Müller"
  expect answered(:cell(:station_name(1)), "Band saw").sheet.stations[1].name == "Band saw"
  expect answered(:limit, "90").sheet.criteria.limit == 90
  expect answered(:exchange_rate, "5").sheet.criteria.exchange_rate == 5
}

test "a blank level is unmeasured, which isn't 0 dB(A)" {
  expect answered(:cell(:level(0)), each("", " ", "?")).sheet.stations[0].level is none
  expect answered(:cell(:level(0)), "0").sheet.stations[0].level == 0
}

test "a blank for what a station can lose is unknown, which isn't 0 dB" {
  (typed, most): (Str, Level?) = each(("", none), ("?", none), ("0", 0), ("4.9", 4.9), ("160", 160))
  var study = answered(:can_lose(3), "7")
  Question.can_lose(3).answer(edit study, typed)
  expect study.sheet.stations.map(station => station.can_lose) == [none, none, none, most]
}

test "blank minutes are none" {
  expect answered(:cell(:minutes(0, 0)), "").sheet.jobs[0].minutes == [0, 120, 270, 0]
}

test "a blank keeps the criteria" {
  expect answered(each(:limit, :exchange_rate), "") == Study(factory())
}

test "what's out of range or would need rounding is refused" {
  (question, typed): (Question, Str) = each(
    (:cell(:level(0)), "160.1"),
    (:cell(:level(0)), "-1"),
    (:cell(:level(0)), "85.04"),
    (:cell(:level(0)), "85,5"),
    (:cell(:minutes(0, 0)), "1441"),
    (:cell(:minutes(0, 0)), "7.5"),
    (:cell(:minutes(0, 0)), "99999999999999999999"),
    (:cell(:shift(0)), "0"),
    (:limit, "49.9"),
    (:exchange_rate, "0"),
    (:suggested_cut, "0"),
    (:can_lose(0), "160.1"),
    (:can_lose(0), "-0.1"),
    (:can_lose(0), "4.05"),
    (:quiet(0), "-3"),
    (:swap(Swap { job: 0, station: 0, other_job: 1, other_station: 2, minutes: 90 }), "0"),
    (:new_job, ""),
    (:new_station, "saw"),
  )
  expect answered(question, typed) fails Refusal { .. }
}
