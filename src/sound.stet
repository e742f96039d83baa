// Turns loudness into exposure, which can be added up. Decibels can't be.
import json { Json }

pub type Decibels = Decimal(1)

// These ranges are wider than any workplace or standard needs, and keep an exposure in an i128.
pub type Level = Decibels where 0 <= it <= 160
pub type Limit = Decibels where 50 <= it <= 120
pub type ExchangeRate = Decibels where 2 <= it <= 10

// `limit` is the level at which eight hours are a full dose, and `exchange_rate` is the increase
// that halves the allowed time.
pub data Criteria is Json { limit: Limit, exchange_rate: ExchangeRate }

// Exposure is a whole number, so that a sum doesn't depend on its order and a dose of exactly 100%
// is found to be that. A minute at the limit is 2^40 of these units.
pub type Exposure = i128

// The exposure from one minute at a station.
pub type Intensity = Exposure where 1 <= it <= 1 << 96

// How many tenths of a decibel a level is above a limit, or above a daily level.
pub type Excess = Int where -1800 <= it <= max_excess

pub const max_excess = 1100

const unit_bits = 40
const factor_bits = 52

pub const full_dose: Exposure = (8 * 60) << unit_bits

// A number from 1 up to 2, in units of 2^-52.
type Factor = Int where 1 << factor_bits <= it < 2 << factor_bits

// `factors[steps][step]` is 2^(step / steps), for every exchange rate in tenths of a decibel. It's
// the only floating point, and is worked out when the program is built.
const factors: [[Factor; 100]; 101] = all_factors()

fn all_factors() -> [[Factor; 100]; 101] {
  var rows: [[Factor; 100]; 101] = [[1 << factor_bits; 100]; 101]
  for steps in 1..=100 {
    for step in 0..steps {
      factor = (F64(step) / F64(steps)).exp2()
      rows[steps][step] = factor.ldexp(factor_bits).to_int() else panic("it's below 2^53")
    }
  }

  rows
}

// Returns the exposure from one minute at this level.
pub fn Criteria.intensity(self, level: Level) -> Intensity {
  claim never panics

  intensity_at(level.units - @limit.units, @exchange_rate)
}

// An intensity doubles with each exchange rate. Whole doublings are exact, and what's left below
// one unit is rounded up, so no sound counts as nothing.
pub fn intensity_at(excess: Excess, exchange_rate: ExchangeRate) -> Intensity {
  claim never panics

  steps = exchange_rate.units
  factor = i128(factors[steps][excess.floor_mod(steps)])
  shift = excess.floor_div(steps) + unit_bits - factor_bits
  if shift >= 0 { factor << shift } else { ((factor - 1) >> -shift) + 1 }
}

// So a test of every level at the lowest and the highest limit covers all of the limits.
pub proof fn only_the_excess_counts(
  one: Criteria,
  level: Level,
  other: Criteria,
  other_level: Level,
) {
  require one.exchange_rate == other.exchange_rate
  require level.units - one.limit.units == other_level.units - other.limit.units

  claim one.intensity(level) == other.intensity(other_level)
}

const factors_rise: Bool = has_rising_rows(factors)

fn has_rising_rows(rows: [[Factor; 100]; 101]) -> Bool {
  claim if result {
    every steps in 1..=100 {
      every high in 0..steps {
        every low in 0..high { rows[steps][low] <= rows[steps][high] }
      }
    }
  }

  for steps in 1..101 {
    for high in 0..steps {
      for low in 0..high {
        if rows[steps][low] > rows[steps][high] { return false }
      }
    }
  }

  true
}

// So rounding never makes a deeper cut the worse one.
pub proof fn louder_never_counts_for_less(criteria: Criteria, quieter: Level, louder: Level) {
  require quieter <= louder

  claim criteria.intensity(quieter) <= criteria.intensity(louder)

  spec limit = criteria.limit.units
  intensity_rises(quieter.units - limit, louder.units - limit, criteria.exchange_rate)
}

pub proof fn intensity_rises(low: Excess, high: Excess, exchange_rate: ExchangeRate) {
  require low <= high

  claim intensity_at(low, exchange_rate) <= intensity_at(high, exchange_rate)

  prove factors_rise
  prove has_rising_rows(factors)

  spec steps = exchange_rate.units
  prove low.floor_div(steps) <= high.floor_div(steps)
  prove if low.floor_div(steps) == high.floor_div(steps) {
    factors[steps][low.floor_mod(steps)] <= factors[steps][high.floor_mod(steps)]
  }
}

const factors_start_at_one: Bool = has_rows_from_one(factors)

// Whether each row starts at exactly 1, and goes on with at least 1 + 2^-12.
fn has_rows_from_one(rows: [[Factor; 100]; 101]) -> Bool {
  claim if result {
    every steps in 20..=100 { rows[steps][0] == 1 << 52 and rows[steps][1] >= 4097 << 40 }
  }

  for steps in 20..101 {
    if rows[steps][0] != 1 << 52 or rows[steps][1] < 4097 << 40 { return false }
  }

  true
}

// Eight hours at the limit are exactly a full dose, and 0.1 dB louder they're more.
pub proof fn the_limit_is_exact(exchange_rate: ExchangeRate) {
  claim 480 * intensity_at(0, exchange_rate) == full_dose
  claim 480 * intensity_at(1, exchange_rate) > full_dose

  prove factors_start_at_one
}

// What one minute at a station counts for when tasks are ranked. A day of these fits in an i128.
pub type Weight = i128 where 1 <= it < 1 << 116

// A weight is off by less than 2^-35 of itself, and tasks that don't tie are at least 2^-30 apart.
const weight_bits = 35

// Returns a number in proportion to the sound at this level. An intensity won't do for ranking,
// since it's rounded after it's doubled, and that can tip a tie. This is rounded first.
pub fn Criteria.weight(self, level: Level) -> Weight {
  claim never panics

  steps = @exchange_rate.units
  factor = i128(factors[steps][level.units % steps] >> (factor_bits - weight_bits))
  factor << (level.units / steps)
}

pub proof fn weights_double_exactly(
  criteria: Criteria,
  louder: Level,
  quieter: Level,
  doublings: Size,
) {
  require louder.units == quieter.units + doublings * criteria.exchange_rate.units

  claim criteria.weight(louder) == criteria.weight(quieter) * (1 << doublings)

  shift_of_sum(quieter.units / criteria.exchange_rate.units, doublings)
}

// Returns the share of a full dose in tenths of a percent, rounded up.
pub fn dose_tenths(exposure: Exposure) -> i128 {
  require exposure >= 0

  // Rounding never hides that a dose is over the limit, or makes it look so when it isn't.
  claim (result > 1000) == (exposure > full_dose)
  claim (result - 1) * full_dose < exposure * 1000 <= result * full_dose

  (exposure * 1000 + full_dose - 1) / full_dose
}

// The percentage of a full dose, rounded up to one decimal place.
pub spec fn percent_digits(exposure: Int) -> [u8] {
  tenths = (exposure * 1000).ceil_div(full_dose)
  signed_decimal(tenths / 10) + ['.'] + signed_decimal(tenths % 10)
}

// Returns the share of a full dose as a percentage with no sign, such as "87.5".
pub fn dose_text(exposure: Exposure) -> Text {
  claim result == percent_digits(exposure)

  tenths = dose_tenths(exposure)
  "{tenths / 10}.{tenths % 10}"
}
