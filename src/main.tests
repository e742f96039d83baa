// These tests run the real main on a fake terminal. Time is simulated, so waiting takes no time.
import json
import sockets { FakeSignals }
import system { FakeDisk, FakeEnv, FakeLog, FakeStdin, FakeStdout }
import tasks
import unix { FakeTerminal }
import ./comparison
import ./driver { backspace, clear, delete, escape, home, interrupt, left, line_end, up }
import ./samples { example, improved_factory }
import ./sheet { Sheet }
import ./study { Study }

with Env = FakeEnv { vars: Map(), arguments: ["factory.json"] },
  Fs, Disk, FileInfo, FileControl = FakeDisk.new(),
  Log = FakeLog.new(),
  Signals = FakeSignals.new(),
  Stdin = FakeStdin { input: [], stays_open: true },
  Stdout, Console = FakeStdout.new(),
  Terminal = FakeTerminal.new()

fn put_on_disk(study: Study) { Fs.files["factory.json"] = study.to_json().into_bytes() }

fn saved_study() -> Study { Study.from_json(Fs.files["factory.json"]) }

fn saved_stations() -> List<Text> { saved_study().sheet.stations.map(station => station.name) }

test "q quits, and the terminal is put back" {
  // If the q were lost, the program would rightly keep running.
  run_as_written()
  put_on_disk(improved_factory())
  Stdin.after(2s, "q")
  expect main() == 0 and Terminal.mode is :normal
  expect Stdout.out.contains("214.1%")
}

test "q in the help only closes it" {
  run_as_written()
  Stdin.after(1s, "\r?q")
  Stdin.after(2s, "jWelder\rq")
  expect main() == 0 and saved_study().sheet.jobs[0].name == "Welder"
}

test "Ctrl-C isn't a success" {
  run_as_written()
  Stdin.after(1s, interrupt)
  expect main() == 130
}

test "the terminal is put back after SIGTERM" {
  run_as_written()  // If the signal were lost, the program would rightly keep running.
  Signals.after(1s, :term)
  _ = main()
  expect Terminal.mode is :normal and Signals.exit_signal == :term
}

test "it says so if there's no terminal" {
  Terminal.attached = false
  expect main() == 1 and Log.lines.any(line => line.contains("can't use the terminal"))
}

test "a file that isn't a sheet is left alone" {
  Fs.files["factory.json"] = copy "shopping list".bytes
  Stdin.after(1s, "q")
  expect main() == 1 and Fs.files["factory.json"] == "shopping list"
  expect Log.lines.any(line => line.contains("that isn't a valid sheet"))
}

test "the last edit is saved however the program ends, and is there the next time" {
  run_as_written()
  Stdin.after(1s, "sPress\r94\r")
  match each("q", interrupt, "signal") {
    "signal" => Signals.after(1010ms, :hup)
    key => Stdin.after(1010ms, key)
  }

  _ = main()
  expect saved_stations() == ["Press"]

  Stdin.after(1s, "sSaw\r88\rq")
  expect main() == 0 and saved_stations() == ["Press", "Saw"]
}

test "the settings are there the next time, and so the plan is the same" {
  run_as_written()
  put_on_disk(example())
  Stdin.after(1s, "x3\rkq")
  expect main() == 0 and saved_study().sheet.stations[0].is_kept

  Stdin.after(1s, "p\rq")
  expect main() == 0
  expect saved_study().changes.map(tried => tried.describe(example().sheet))
    == ["Quiet Press by 3.0 dB", "Quiet Grinder by 10.0 dB"]
}

test "one Delete too many in the list of changes leaves the measurements in the file" {
  run_as_written()
  put_on_disk(example())
  Stdin.after(1s, "{up}m1\rc{delete.repeat(3)}{backspace}")
  Stdin.after(2s, escape)
  Stdin.after(3s, "q")
  expect main() == 0 and saved_study() == example()
}

test "a measurement that r brings back is in the file" {
  run_as_written()
  put_on_disk(example())
  Stdin.after(1s, "{up}97\r{left}m5\ruu")
  Stdin.after(2s, "rq")
  expect main() == 0
  expect saved_study().sheet.stations[0].level == 97 and saved_study().changes.is_empty()
}

test "looking at a sheet doesn't write to it" {
  run_as_written()
  Stdin.after(1s, "q")
  expect main() == 0 and Fs.files.is_empty()
}

test "v doesn't touch the sheet's file, and the next run starts on percentages" {
  run_as_written()
  saved = json.encode(example())  // Saving it again would spread this over many lines.
  Fs.files["factory.json"] = copy saved.bytes
  Stdin.after(1s, "v")
  Stdin.after(5s, "q")
  expect main() == 0 and Stdout.out.contains("88.7") and Fs.files["factory.json"] == saved

  first_run = Stdout.out.size
  Stdin.after(1s, "q")
  expect main() == 0
  expect Stdout.out[first_run..].contains("234.2%") and not Stdout.out[first_run..].contains("88.7")
}

test "a sheet that can't be saved is printed at the end" {
  run_as_written()
  Fs.free_bytes = 0
  Stdin.after(1s, "sPress\r94\r")
  Stdin.after(2s, "q")
  expect main() == 1
  expect Stdout.out.contains("NOT SAVED") and Stdout.out.contains(`"level":94.0`)
}

fn run_on_factory(keys: Str) {
  run_as_written()
  put_on_disk(improved_factory())
  Stdin.after(1s, keys)
  Stdin.after(2s, interrupt)
  _ = main()
}

test "the comparison is exported under the usual name, or one that's typed" {
  run_on_factory("e\replan b\r")
  expected = comparison.to_csv(improved_factory())
  expect Fs.files["comparison.csv"] == expected and Fs.files["plan b.csv"] == expected
}

test "the export has the daily levels, whichever is on the screen" {
  run_as_written()
  put_on_disk(example())
  Stdin.after(1s, "m5\re\rvelevels\rq")
  expect main() == 0 and Fs.files["levels.csv"] == Fs.files["comparison.csv"]
  expect Fs.files["levels.csv"].utf8_lossy().lines()[1]
    == "Operator,480,234.2%,OVER,Press,97.2%,within,Press,88.7,84.9"
}

test "a name like a date is marked in the export, and not on the screen or in the sheet's file" {
  run_as_written()
  Stdin.after(1s, "sSEP1\r94\rj6 AM\r=e\r")
  Stdin.after(2s, "q")
  expect main() == 0 and Fs.files["comparison.csv"].contains("'6 AM")
  expect saved_stations() == ["SEP1"] and saved_study().sheet.jobs[0].name == "6 AM"
  expect Stdout.out.contains("SEP1")
    and not Stdout.out.contains("'SEP1")
    and not Stdout.out.contains("'6 AM")
}

test "a name that ends in .CSV is kept as it is" {
  run_on_factory("ePLAN.CSV\r")
  expect Fs.files.has("PLAN.CSV")
}

test "an export replaces a file only after a y" {
  Fs.files["comparison.csv"] = copy "last year's".bytes
  key = each("y", "n", "\r")
  run_on_factory("e{each("", "comparison", "comparison.csv")}\r{key}")
  expect (Fs.files["comparison.csv"] == "last year's") == (key != "y")
}

test "an export that fails says so" {
  Fs.free_bytes = 0
  run_on_factory(each("e\r", "e../up\r"))
  expect Stdout.out.contains("Can't export") and not Stdout.out.contains("Exported")
}

test "the last edit is saved even if the terminal can't be put back" {
  run_as_written()
  Stdin.after(1s, "sPress\r94\rq")
  _ = tasks.map([true, false], is_program => {
    if is_program { return main() }
    _ = tasks.sleep(500ms)
    Terminal.set_input_mode.answer_next(:failed(:other))
    0
  })

  expect saved_stations() == ["Press"]
}

// A terminal sends Alt and a key as Esc and that key.
const alt = escape

test "Alt-Backspace in a job's name doesn't remove the job" {
  run_on_factory("{home}\r{alt}{backspace}")
  expect saved_study() == improved_factory()
}

test "no key that's pressed with Alt closes a question or runs a command" {
  // Esc and [ or O begin the codes of other keys, such as the arrows.
  key = Char(u8(each(0x20..=0x7f)))
  if key is '[' | 'O' { return }

  // The question is still open if what's typed after clearing it becomes the job's name.
  run_on_factory("{home}\r{alt}{key}{line_end}{clear}Welder\r")
  var expected = improved_factory()
  expected.rename_job(0, "Welder")
  expect saved_study() == expected
}

test "Esc by itself still closes a question" {
  Stdin.after(1500ms, "u")
  run_on_factory("jWelder\rjDriver{escape}")
  expect saved_study() == improved_factory()
}

// Returns what's printed when a sheet of this size can't be saved, and the study that it should be.
fn rescue(jobs: Int, stations: Int) -> (Text, Study) {
  var study = Study(Sheet.new())
  for station in 0..stations { study.add_station("Station {station}", 85) }
  for job in 0..jobs { study.add_job("Job {job}", 480) }
  put_on_disk(study)
  Fs.free_bytes = 0

  run_as_written()
  Stdin.after(1s, "jWelder\rq")
  expect main() == 1
  study.add_job("Welder", 480)

  // The terminal's codes have no braces, and nor does this screen.
  printed = Stdout.out.utf8_lossy()
  (printed[(printed.find('{') else panic("nothing was printed"))..], study)
}

// How many rows tmux remembers, unless it's told otherwise.
const scrollback_rows = 2000

fn rows_on_terminal(text: Str) -> Int { text.lines().sum(line => max(line.size.ceil_div(80), 1)) }

test "a hundred jobs that can't be saved don't scroll out of the terminal's memory" {
  expect rows_on_terminal(rescue(100, 20).0) <= scrollback_rows
}

test "what's printed is the whole study, and is short enough to copy from the terminal" {
  set_time_limit(120s)
  (printed, study) = rescue(each(0, 1, 30, 300), each(0, 1, 20, 100))
  expect Study.from_json(printed) == study
  expect rows_on_terminal(printed) <= scrollback_rows
}
