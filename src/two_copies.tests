// Runs two copies of the program on one simulated machine.
import server/scenarios { HostProcess, becomes_true, read_file, start_command }
import ./main as program

fn has_started(running: HostProcess) -> Bool { running.terminal_output().contains("dose sheet") }

test "when two people edit one file at once, neither's work is lost" with scenarios {
  scenarios.run(program.main, autostart: false, () => {
    first = start_command("sheet.json", has_terminal: true)
    second = start_command("sheet.json", has_terminal: true)
    expect becomes_true(1s, () => has_started(first) and has_started(second))

    first.type_text("jWelder\rq")
    second.type_text("jDriver\rq")
    codes = (first.wait_for_exit(5s), second.wait_for_exit(5s))
    saved = read_file("sheet.json") else ""
    (kept, printed, refused) = if codes.0 == 0 {
      ("Welder", "Driver", second)
    } else {
      ("Driver", "Welder", first)
    }

    expect codes is (0, 1) | (1, 0)
    expect saved.contains(kept) and refused.terminal_output().contains("\"name\":\"{printed}\"")
  })
}
