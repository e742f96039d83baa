const niosh = Criteria { limit: 85, exchange_rate: 3 }
const osha = Criteria { limit: 90, exchange_rate: 5 }

test "the times that the standards allow are exactly a full dose" {
  (criteria, level, minutes): (Criteria, Level, Int) = each(
    (niosh, 82, 960),
    (niosh, 85, 480),
    (niosh, 88, 240),
    (niosh, 100, 15),
    (osha, 90, 480),
    (osha, 95, 240),
    (osha, 115, 15),
  )
  expect criteria.intensity(level) * minutes == full_dose
}

test "levels between two doublings agree with the published tables" {
  // NIOSH allows 6 h 21 min at 86 dB(A), and OSHA allows 6.1 h at 92 dB(A).
  expect full_dose / niosh.intensity(86) == 380
  expect full_dose / osha.intensity(92) == 363
}

test "at every exchange rate, a louder level never counts for less, and the formula holds" {
  limit: Limit = each(50, 85, 120)
  for step in 20..=100 {
    criteria = Criteria { limit, exchange_rate: Decibels.units(step) }
    var quieter: Exposure = 1
    for tenths in 0..=1600 {
      intensity = criteria.intensity(Decibels.units(tenths))
      expect intensity >= quieter
      quieter = intensity

      exact = F64(2).pow(40.0 + F64(tenths - limit.units) / F64(step))
      expect exact * (1.0 - 1e-13) <= F64(intensity) <= exact * (1.0 + 1e-13) + 1.0
    }
  }
}

test "at every exchange rate and level, a weight is within 2^-35 of the formula" {
  for step in 20..=100 {
    criteria = Criteria { limit: 85, exchange_rate: Decibels.units(step) }
    for tenths in 0..=1600 {
      exact = F64(2).pow(35.0 + F64(tenths) / F64(step))
      expect (F64(criteria.weight(Decibels.units(tenths))) / exact - 1.0).abs() < F64(2).powi(-35)
    }
  }
}

// So a weight's rounding can't change their order. Whole doublings only multiply the minutes.
test "tasks that don't tie are at least 2^-30 apart" {
  var nearest = 1.0
  for steps in 20..=100 {
    for step in 1..steps {
      factor = F64(2).pow(F64(step) / F64(steps))
      for minutes in 1..=1440 {
        equal = F64(minutes) * factor
        if equal < 1441.0 { nearest = min(nearest, (equal.round() / equal - 1.0).abs()) }
      }
    }
  }

  expect nearest > F64(2).powi(-30)
}

test "a dose is rounded up" {
  expect dose_text(0) == "0.0" and dose_text(1) == "0.1"
  expect dose_text(full_dose) == "100.0" and dose_text(full_dose + 1) == "100.1"
}

test "the loudest possible day can be shown" {
  strictest = Criteria { limit: 50, exchange_rate: 2 }
  expect dose_text(strictest.intensity(160) * 1440) == "10808639105689190400.0"
}
