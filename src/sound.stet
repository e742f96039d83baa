// Turns loudness into exposure, which can be added up. Decibels can't be.
import json { Json }

pub type Decibels = Decimal(1)

// These ranges are wider than any workplace or standard needs, and keep an exposure in an i128.
pub type Level = Decibels where 0 <= it <= 160
pub type Limit = Decibels where 50 <= it <= 120
pub type ExchangeRate = Decibels where 2 <= it <= 10

// `limit` is the level at which eight hours are a full dose, and `exchange_rate` is the increase
// that halves the allowed time.
pub data Criteria is Json { limit: Limit, exchange_rate: ExchangeRate }

// Exposure is a whole number, so that a sum doesn't depend on its order and a dose of exactly 100%
// is found to be that. A minute at the limit is 2^40 of these units.
pub type Exposure = i128

// The exposure from one minute at a station.
pub type Intensity = Exposure where 1 <= it <= 1 << 96

const unit_bits = 40
const float_fraction_bits = 52

pub const full_dose: Exposure = (8 * 60) << unit_bits

// Returns the exposure from one minute at this level, which doubles with each exchange rate. It's
// rounded up, so no sound counts as nothing.
pub fn Criteria.intensity(self, level: Level) -> Intensity {
  excess = level.units - @limit.units
  step = @exchange_rate.units

  // Only the part of a doubling that's left over needs floating point, so whole ones are exact.
  part = (F64(excess.floor_mod(step)) / F64(step)).exp2()
  digits = part.ldexp(float_fraction_bits).to_int() else panic("a part is between 1 and 2")
  shift = excess.floor_div(step) + unit_bits - float_fraction_bits
  if shift >= 0 { i128(digits) << shift } else { ((i128(digits) - 1) >> -shift) + 1 }
}

// Returns the share of a full dose in tenths of a percent, rounded up.
pub fn dose_tenths(exposure: Exposure) -> i128 {
  require exposure >= 0

  // Rounding never hides that a dose is over the limit, or makes it look so when it isn't.
  claim (result > 1000) == (exposure > full_dose)
  claim (result - 1) * full_dose < exposure * 1000 <= result * full_dose

  (exposure * 1000 + full_dose - 1) / full_dose
}

// Returns the share of a full dose as a percentage with no sign, such as "87.5".
pub fn dose_text(exposure: Exposure) -> Text {
  tenths = dose_tenths(exposure)
  "{tenths / 10}.{tenths % 10}"
}
