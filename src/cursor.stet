// Where the user is on the grid.
import ./sheet { Sheet }

pub type Cell =
  | station_name(station: Size)
  | level(station: Size)
  | job_name(job: Size)
  | shift(job: Size)
  | minutes(job: Size, station: Size)

// The stations' names and levels come above the first job, and the jobs' names and shifts come
// before the first station. The corner where those meet has no cells.
const headings = 2

pub data Cursor { row: Size = headings, column: Size = headings }

pub fn Cursor.at(job: Size, station: Size) -> Cursor {
  Cursor { row: headings + job, column: headings + station }
}

pub fn Cursor.at_level(station: Size) -> Cursor { Cursor { row: 1, column: headings + station } }

pub fn Cursor.job(self) -> Size? { Size.of(@row - headings) }

pub fn Cursor.station(self) -> Size? { Size.of(@column - headings) }

// Returns none only on a sheet that's empty.
pub fn Cursor.cell(self) -> Cell? {
  match (@job(), @station()) {
    (some(job), some(station)) => :minutes(job, station)
    (some(job), none) => if @column == 0 { :job_name(job) } else { :shift(job) }
    (none, some(station)) => if @row == 0 { :station_name(station) } else { :level(station) }
    (none, none) => none
  }
}

// Moves as far as there are cells. Moving by nothing brings the cursor back onto a sheet that has
// shrunk.
pub fn Cursor.moved(self, grid: Sheet, down: Int, right: Int) -> Cursor {
  claim if result.job() is some(job) { job < grid.jobs.size }
  claim if result.station() is some(station) { station < grid.stations.size }
  claim (result.cell() is none) == (grid.jobs.is_empty() and grid.stations.is_empty())

  row = (@row + down).clamp(0, headings + grid.jobs.size - 1)
  column = (@column + right).clamp(0, headings + grid.stations.size - 1)
  if row >= headings or column >= headings { return Cursor { row, column } }
  if not grid.stations.is_empty() and (down == 0 or grid.jobs.is_empty()) {
    return Cursor { row, column: headings }
  }

  Cursor { row: if grid.jobs.is_empty() { row } else { headings }, column }
}
