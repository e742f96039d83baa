// The questions that the user is asked, and what her answers do to the study.
import unicode
import ./cursor { Cell }
import ./sheet { Minutes, Name, Shift }
import ./sound { Decibels, ExchangeRate, Level, Limit }
import ./study { Study }

const usual_shift = 8 * 60

pub type Question = cell(Cell) | new_job | new_station | limit | exchange_rate

pub data Refusal { message: Text }

pub fn Question.wording(self, study: Study) -> Text {
  (jobs, stations) = (study.sheet.jobs[..], study.sheet.stations[..])
  match self {
    :cell(:station_name(_)) => "Station's name"
    :cell(:level(station)) => "dB(A) at {stations[station].name}"
    :cell(:job_name(_)) => "Job's name"
    :cell(:shift(job)) => "Minutes in {jobs[job].name}'s shift"
    :cell(:minutes(job, station)) => "{jobs[job].name}'s minutes at {stations[station].name}"
    :new_job => "New job's name"
    :new_station => "New station's name"
    :limit => "Daily limit, in dB(A) for 8 hours"
    :exchange_rate => "Increase in dB that halves the allowed time"
  }
}

// What's taken if nothing is typed.
pub fn Question.default_answer(self, study: Study) -> Text {
  match self {
    :cell(:level(_)) => unmeasured
    :cell(:minutes(_, _)) => "0"
    :limit => "{study.sheet.criteria.limit}"
    :exchange_rate => "{study.sheet.criteria.exchange_rate}"
    :cell(_) | :new_job | :new_station => ""
  }
}

const unmeasured = "unmeasured"

// Returns what the cell holds, as it would be typed.
pub fn cell_text(study: Study, cell: Cell) -> Text {
  match cell {
    :station_name(station) => study.sheet.stations[station].name
    :level(station) => study.sheet.stations[station].level.map(level => "{level}") else ""
    :job_name(job) => study.sheet.jobs[job].name
    :shift(job) => "{study.sheet.jobs[job].shift}"
    :minutes(job, station) => "{study.sheet.jobs[job].minutes[station]}"
  }
}

pub fn Question.answer(self, edit study: Study, typed: Str) {
  trimmed = unicode.trim(typed)
  text: Text = if trimmed.is_empty() { @default_answer(study) } else { trimmed }
  edit grid = study.sheet
  match self {
    :cell(:station_name(station)) => grid.rename_station(station, read_name(text))
    :cell(:level(station)) => grid.set_level(station, read_level(text))
    :cell(:job_name(job)) => grid.rename_job(job, read_name(text))
    :cell(:shift(job)) => grid.set_shift(job, read_shift(text))
    :cell(:minutes(job, station)) => grid.set_minutes(job, station, read_minutes(text))
    :new_job => grid.add_job(read_name(text), usual_shift)
    :new_station => grid.add_station(read_name(text), none)
    :limit => grid.criteria.limit = Limit.of(read_decibels(text))
      else fail Refusal { message: "The limit has to be from 50 to 120 dB(A)." }
    :exchange_rate => grid.criteria.exchange_rate = ExchangeRate.of(read_decibels(text))
      else fail Refusal { message: "The increase has to be from 2 to 10 dB." }
  } catch sheet.NameTaken(taken) {
    fail Refusal { message: "{taken}" }
  }
}

fn read_name(text: Str) -> Name {
  Name.of(text) else fail Refusal { message: "Type a name, with no control characters." }
}

fn read_decibels(text: Str) -> Decibels {
  Decibels.read(text) else fail Refusal { message: "Type a number with at most one decimal place." }
}

fn read_level(text: Str) -> Level? {
  if text == unmeasured or text == "?" { return none }
  Level.of(read_decibels(text))
    else fail Refusal { message: "A level has to be from 0 to 160 dB(A)." }
}

fn read_minutes(text: Str) -> Minutes {
  if text.to_int() is some(number) and Minutes.of(number) is some(minutes) { return minutes }
  fail Refusal { message: "Type a whole number of minutes, from 0 to 1440." }
}

fn read_shift(text: Str) -> Shift {
  if text.to_int() is some(number) and Shift.of(number) is some(shift) { return shift }
  fail Refusal { message: "A shift is a whole number of minutes, from 1 to 1440." }
}
