// The grid of jobs against stations, as it was measured and typed in.
import json { Json }
import unicode
import ./sound { Criteria, Level }

pub const minutes_in_a_day = 24 * 60

pub type Minutes = Int where 0 <= it <= minutes_in_a_day
pub type Shift = Minutes where it >= 1

pub type Name = Text where is_name(it), "a name can't be blank or hold control characters"

fn is_name(text: Str) -> Bool {
  not unicode.trim(text).is_empty() and not text.char_list().any(char => char.is_unsafe_to_print())
}

// `level` is none until the station has been measured. `can_lose` is the most that can be taken off
// that level, if it's known, so quieting lowers both. Minutes at a kept station aren't swapped.
pub data Station {
  name: Name,
  level: Level? = none,
  can_lose: Level? = none,
  is_kept: Bool = false,
}

// The word for each blank, wherever it's shown, exported or typed.
pub const blank_level_word = "unmeasured"
pub const blank_can_lose_word = "unknown"

pub fn Station.level_text(self) -> Text { @level.map(level => "{level}") else blank_level_word }

// `unit` follows a number, and not a blank.
pub fn Station.can_lose_text(self, unit: Str = "") -> Text {
  @can_lose.map(most => "{most}{unit}") else blank_can_lose_word
}

// `minutes` has an entry for each of the sheet's stations, in their order.
pub data Job { name: Name, shift: Shift, minutes: List<Minutes> }

// Returns how much of the shift isn't accounted for. It's negative if there are too many minutes.
pub fn Job.minutes_left(self) -> Int { @shift - @minutes.sum() }

pub type Sheet {
  pub criteria: Criteria,
  pub readonly stations: List<Station> = [],
  pub readonly jobs: List<Job> = [],
}
  claim every job in @jobs { job.minutes.size == @stations.size }

pub Sheet is Json

pub data NameTaken { name: Text }

NameTaken is Shown {
  fn text(self) -> Text { "The name {@name} is already in use." }
}

pub fn Sheet.new() -> Sheet { Sheet { criteria: Criteria { limit: 85, exchange_rate: 3 } } }

// Fails if two stations or two jobs share a name, as they might in a file that was edited by hand.
pub fn Sheet.check_names(self) {
  check_distinct(@stations.map(station => station.name))
  check_distinct(@jobs.map(job => job.name))
}

fn check_distinct(names: [Name]) {
  var seen = Set<Text>()
  for name in names {
    if not seen.add(unicode.name_key(name)) { fail NameTaken { name } }
  }
}

pub fn Sheet.add_station(edit self, name: Name, level: Level?) {
  check_distinct(@stations.map(station => station.name) + [name])
  @stations.push(Station { name, level })
  for edit job in @jobs { job.minutes.push(0) }
}

pub fn Sheet.add_job(edit self, name: Name, shift: Shift) {
  check_distinct(@jobs.map(job => job.name) + [name])
  @jobs.push(Job { name, shift, minutes: List.filled(@stations.size, 0) })
}

pub fn Sheet.rename_station(edit self, station: Size, name: Name) {
  var names = @stations.map(each_station => each_station.name)
  _ = names.remove(station)
  check_distinct(names + [name])
  @stations[station].name = name
}

pub fn Sheet.rename_job(edit self, job: Size, name: Name) {
  var names = @jobs.map(each_job => each_job.name)
  _ = names.remove(job)
  check_distinct(names + [name])
  @jobs[job].name = name
}

// The minutes that were spent there go with it, so those jobs no longer add up.
pub fn Sheet.remove_station(edit self, station: Size) {
  _ = @stations.remove(station)
  for edit job in @jobs { _ = job.minutes.remove(station) }
}

pub fn Sheet.remove_job(edit self, job: Size) { _ = @jobs.remove(job) }

pub fn Sheet.set_level(edit self, station: Size, level: Level?) { @stations[station].level = level }

pub fn Sheet.set_can_lose(edit self, station: Size, most: Level?) {
  @stations[station].can_lose = most
}

pub fn Sheet.set_kept(edit self, station: Size, is_kept: Bool) {
  @stations[station].is_kept = is_kept
}

pub fn Sheet.set_shift(edit self, job: Size, shift: Shift) { @jobs[job].shift = shift }

pub fn Sheet.set_minutes(edit self, job: Size, station: Size, minutes: Minutes) {
  @jobs[job].minutes[station] = minutes
}

pub fn Sheet.move_minutes(edit self, job: Size, source: Size, target: Size, minutes: Minutes) {
  @jobs[job].minutes[source] -= minutes
  @jobs[job].minutes[target] += minutes
}
