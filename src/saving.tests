// Runs the program on a simulated machine, where things happen to it and to its file.
import extra/tui
import server/scenarios {
  HostProcess, becomes_true, main_host, read_file, start_command, write_file,
}
import ./main as program
import ./sheet { Sheet }
import ./study { Study }

fn screen(running: HostProcess) -> Text {
  var pane = tui.Pane.new(80, 24, 0)
  _ = pane.push(running.terminal_output().bytes)
  pane.frame(0).text()
}

// Types the keys, and waits for the screen to show the text.
fn press(running: HostProcess, keys: Str, expected: Str) {
  running.type_text(keys)
  expect becomes_true(1s, () => screen(running).contains(expected))
}

fn launch() -> HostProcess { start_command("sheet.json", has_terminal: true) }

fn has_started(running: HostProcess) -> Bool { screen(running).contains("dose sheet") }

fn start() -> HostProcess {
  running = launch()
  expect becomes_true(1s, () => has_started(running))
  running
}

fn is_saved(name: Str) -> Bool { (read_file("sheet.json") else "").contains(name) }

fn has_printed(running: HostProcess, name: Str) -> Bool {
  running.terminal_output().contains("\"name\":\"{name}\"")
}

test "each edit, undo and redo is saved without waiting for a quit" with scenarios {
  scenarios.run(program.main, autostart: false, () => {
    running = start()
    running.type_text("jWelder\r")
    expect becomes_true(1s, () => is_saved("Welder"))
    running.type_text("jDriver\r")
    expect becomes_true(1s, () => is_saved("Driver"))
    running.type_text("u")
    expect becomes_true(1s, () => not is_saved("Driver"))
    running.type_text("r")
    expect becomes_true(1s, () => is_saved("Driver"))
    running.type_text("u")
    expect becomes_true(1s, () => not is_saved("Driver"))

    running.signal(:kill)
    expect screen(start()).contains("Welder")
  })
}

test "NOT SAVED stays up until the disk has room, and then the edit is saved" with scenarios {
  scenarios.run(program.main, autostart: false, () => {
    running = start()
    main_host().edit_disk(disk => disk.free_bytes = 0)
    press(running, "jWelder\r", "NOT SAVED")
    press(running, "\t", "No changes")
    expect screen(running).contains("NOT SAVED")

    main_host().edit_disk(disk => disk.free_bytes = 1_000_000)
    expect becomes_true(1s, () => is_saved("Welder") and not screen(running).contains("NOT SAVED"))
  })
}

test "the last edit is saved if the terminal goes away" with scenarios {
  scenarios.run(program.main, autostart: false, () => {
    running = start()
    press(running, "jWelder", "Welder")
    is_output = each(false, true)
    if is_output { running.close_output() }
    running.type_text("\r")
    running.close_input()
    expect running.wait_for_exit(10s) is not none and is_saved("Welder")
  })
}

test "work that another program has overwritten is printed at the end" with scenarios {
  scenarios.run(program.main, autostart: false, () => {
    running = start()
    running.type_text("jWelder\r")
    expect becomes_true(1s, () => is_saved("Welder"))
    write_file("sheet.json", "last week's backup")

    if each(false, true) {
      press(running, "jDriver\r", "another program has changed the file")
    }

    running.type_text("q")
    expect running.wait_for_exit(5s) == 1 and has_printed(running, "Welder")
    expect read_file("sheet.json") == "last week's backup"
  })
}

test "work whose file has been removed is printed at the end" with scenarios {
  scenarios.run(program.main, autostart: false, () => {
    running = start()
    running.type_text("jWelder\r")
    expect becomes_true(1s, () => is_saved("Welder"))
    main_host().edit_disk(disk => _ = disk.files.swap_remove("sheet.json"))

    running.type_text("q")
    expect running.wait_for_exit(5s) == 1 and has_printed(running, "Welder")
  })
}

test "the screen says when the file has been overwritten, without waiting for an edit"
    with scenarios {
  scenarios.run(program.main, autostart: false, () => {
    running = start()
    running.type_text("jWelder\r")
    expect becomes_true(1s, () => is_saved("Welder"))

    write_file("sheet.json", "last week's backup")
    expect becomes_true(5s, () => screen(running).contains("NOT SAVED: another program"))
  })
}

test "when two people edit one file at once, neither's work is lost" with scenarios {
  scenarios.run(program.main, autostart: false, () => {
    (first, second) = (launch(), launch())
    expect becomes_true(1s, () => has_started(first) and has_started(second))

    first.type_text("jWelder\rq")
    second.type_text("jDriver\rq")
    codes = (first.wait_for_exit(5s), second.wait_for_exit(5s))
    (kept, printed, refused) = if codes.0 == 0 {
      ("Welder", "Driver", second)
    } else {
      ("Driver", "Welder", first)
    }

    expect codes is (0, 1) | (1, 0)
    expect is_saved(kept) and has_printed(refused, printed)
  })
}

type Event = add_job | undo | overwrite | remove | put_back | fill_disk | free_disk

fn study_with_jobs(count: Int) -> Text {
  var study = Study(Sheet.new())
  for job in 0..count { study.add_job("Job {job}", 480) }
  study.to_json()
}

test "whatever happens, the screen soon says NOT SAVED just when the file lacks her sheet" (
  events: [Event; 6],
) with scenarios {
  set_time_limit(120s)
  scenarios.run(program.main, autostart: false, () => {
    var jobs = 0, last_saved = study_with_jobs(0)
    write_file("sheet.json", last_saved)
    running = start()
    for event in events {
      match event {
        :add_job => {
          running.type_text("jJob {jobs}\r")
          jobs += 1
        }
        :undo => {
          running.type_text("u")
          jobs = max(jobs - 1, 0)
        }
        :overwrite => write_file("sheet.json", "last week's backup")
        :remove => main_host().edit_disk(disk => _ = disk.files.swap_remove("sheet.json"))
        :put_back => write_file("sheet.json", last_saved)
        :fill_disk => main_host().edit_disk(disk => disk.free_bytes = 0)
        :free_disk => main_host().edit_disk(disk => disk.free_bytes = 1_000_000)
      }

      scenarios.wait(3s)
      is_in_file = read_file("sheet.json") == study_with_jobs(jobs)
      expect screen(running).contains("NOT SAVED") == not is_in_file
      if is_in_file { last_saved = study_with_jobs(jobs) }
    }
  })
}
