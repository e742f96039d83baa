// The questions that the user is asked, and what her answers do to the study.
import unicode
import ./change { Cut, Misfit, Quieting, Swap, SwapMinutes }
import ./cursor { Cell }
import ./sheet { Minutes, Name, NameTaken, Sheet, Shift }
import ./sound { Criteria, Decibels, ExchangeRate, Level, Limit }
import ./study { Study }

const usual_shift = 8 * 60

pub type Question =
  | cell(Cell)
  | new_job
  | new_station
  | limit
  | exchange_rate
  | suggested_cut
  | can_lose(station: Size)
  | quiet(station: Size)
  | swap(longest: Swap)

pub data Refusal { message: Text }

pub fn Question.wording(self, study: Study) -> Text {
  (jobs, stations) = (study.sheet.jobs[..], study.sheet.stations[..])
  match self {
    :cell(:station_name(_)) => "Station's name"
    :cell(:level(station)) => "dB(A) at {stations[station].name}"
    :cell(:job_name(_)) => "Job's name"
    :cell(:shift(job)) => "Minutes in {jobs[job].name}'s shift"
    :cell(:minutes(job, station)) => "{jobs[job].name}'s minutes at {stations[station].name}"
    :new_job => "New job's name"
    :new_station => "New station's name"
    :limit => "Daily limit, in dB(A) for 8 hours"
    :exchange_rate => "Increase in dB that halves the allowed time"
    :suggested_cut => "Decibels by which suggestions quiet a station"
    :can_lose(station) => "Most dB that {stations[station].name} can lose in all"
    :quiet(station) => "Decibels to quiet {stations[station].name} by"
    :swap(longest) => "Minutes to swap, up to {longest.minutes}"
  }
}

// What's taken if nothing is typed.
pub fn Question.default_answer(self, study: Study) -> Text {
  match self {
    :cell(:level(_)) => sheet.blank_level_word
    :cell(:minutes(_, _)) => "0"
    :limit => "{study.sheet.criteria.limit}"
    :exchange_rate => "{study.sheet.criteria.exchange_rate}"
    :suggested_cut | :quiet(_) => "{study.cut}"
    :can_lose(_) => sheet.blank_can_lose_word
    :swap(longest) => "{longest.minutes}"
    :cell(_) | :new_job | :new_station => ""
  }
}

// What the question opens holding. A blank is empty here, so that there's no word to delete.
pub fn Question.opening_answer(self, grid: Sheet) -> Text {
  match self {
    :cell(:level(station)) if grid.stations[station].level is none => ""
    :can_lose(station) if grid.stations[station].can_lose is none => ""
    :cell(cell) => cell_text(grid, cell)
    :can_lose(station) => grid.stations[station].can_lose_text()
    :new_job | :new_station | :limit | :exchange_rate | :suggested_cut | :quiet(_) | :swap(_) => ""
  }
}

// Returns what the cell holds, in words.
pub fn cell_text(grid: Sheet, cell: Cell) -> Text {
  match cell {
    :station_name(station) => grid.stations[station].name
    :level(station) => grid.stations[station].level_text()
    :job_name(job) => grid.jobs[job].name
    :shift(job) => "{grid.jobs[job].shift}"
    :minutes(job, station) => "{grid.jobs[job].minutes[station]}"
  }
}

pub fn Question.answer(self, edit study: Study, typed: Str) {
  claim if self is :quiet(_) | :swap(_) { identical(study.sheet, (old study).sheet) }

  trimmed = unicode.trim(typed)
  text: Text = if trimmed.is_empty() { @default_answer(study) } else { trimmed }
  criteria = study.sheet.criteria
  match self {
    :cell(cell) => set_cell(edit study, cell, text)
    :new_job => study.add_job(read_name(text), usual_shift)
    :new_station => study.add_station(read_name(text), none)
    :limit => study.set_criteria(Criteria { ..criteria, limit: read_limit(text) })
    :exchange_rate =>
      study.set_criteria(Criteria { ..criteria, exchange_rate: read_exchange_rate(text) })
    :suggested_cut => study.cut = read_cut(text)
    :can_lose(station) => study.set_can_lose(station, read_can_lose(text))
    :quiet(station) => study.try_change(:quiet(Quieting { station, cut: read_cut(text) }))
    :swap(longest) => study.try_change(:swap(Swap { ..longest, minutes: read_swap_minutes(text) }))
  } catch e {
    fail match e {
      Refusal(refusal) => refusal
      NameTaken(taken) => Refusal { message: "{taken}" }
      Misfit(misfit) => Refusal { message: "{misfit.describe(study.sheet)}." }
    }
  }
}

fn set_cell(edit study: Study, cell: Cell, text: Str) {
  match cell {
    :station_name(station) => study.rename_station(station, read_name(text))
    :level(station) => study.set_level(station, read_level(text))
    :job_name(job) => study.rename_job(job, read_name(text))
    :shift(job) => study.set_shift(job, read_shift(text))
    :minutes(job, station) => study.set_minutes(job, station, read_minutes(text))
  }
}

fn read_name(text: Str) -> Name {
  Name.of(text) else fail Refusal { message: "Type a name, with no control characters." }
}

fn read_decibels(text: Str) -> Decibels {
  Decibels.read(text) else fail Refusal { message: "Type a number with at most one decimal place." }
}

fn read_level(text: Str) -> Level? {
  if text == sheet.blank_level_word or text == "?" { return none }
  Level.of(read_decibels(text))
    else fail Refusal { message: "A level has to be from 0 to 160 dB(A)." }
}

fn read_minutes(text: Str) -> Minutes {
  if text.to_int() is some(number) and Minutes.of(number) is some(minutes) { return minutes }
  fail Refusal { message: "Type a whole number of minutes, from 0 to 1440." }
}

fn read_shift(text: Str) -> Shift {
  if text.to_int() is some(number) and Shift.of(number) is some(shift) { return shift }
  fail Refusal { message: "A shift is a whole number of minutes, from 1 to 1440." }
}

fn read_limit(text: Str) -> Limit {
  Limit.of(read_decibels(text))
    else fail Refusal { message: "The limit has to be from 50 to 120 dB(A)." }
}

fn read_exchange_rate(text: Str) -> ExchangeRate {
  ExchangeRate.of(read_decibels(text))
    else fail Refusal { message: "The increase has to be from 2 to 10 dB." }
}

fn read_cut(text: Str) -> Cut {
  Cut.of(read_decibels(text)) else fail Refusal { message: "A cut has to be from 0.1 to 160 dB." }
}

fn read_can_lose(text: Str) -> Level? {
  if text == sheet.blank_can_lose_word or text == "?" { return none }
  Level.of(read_decibels(text))
    else fail Refusal { message: "The most it can lose has to be from 0 to 160 dB, or blank." }
}

fn read_swap_minutes(text: Str) -> SwapMinutes {
  if text.to_int() is some(number) and SwapMinutes.of(number) is some(minutes) { return minutes }
  fail Refusal { message: "A swap is a whole number of minutes, from 1 to 1440." }
}
