// These tests run the real main on a simulated machine.
import extra/tui
import server/scenarios {
  CommandResult, HostProcess, becomes_true, run_command, start_command, write_file,
}

const cove = """
  name: Cove
  metres per square: 10
  |.o.o| Hut=2; Shed=1
  |@###|
  """

fn screen(program: HostProcess) -> Text {
  var pane = tui.Pane.new(80, 24, 0)
  _ = pane.push(program.terminal_output().bytes)
  pane.frame(0).text()
}

// Types the keys, and waits for the screen to show the text.
fn press(program: HostProcess, keys: Str, expected: Str) {
  program.type_text(keys)
  expect becomes_true(1s, () => screen(program).contains(expected))
}

fn open_cove() -> HostProcess {
  program = start_command("cove.txt", has_terminal: true)
  press(program, "", "Cove")
  program
}

fn refused(message: Str) -> CommandResult {
  CommandResult { exit_code: 1, stderr: "walking_areas: {message}\n" }
}

test "q is a success, and Ctrl-C isn't" with scenarios {
  scenarios.run(main, autostart: false, () => {
    write_file("cove.txt", cove)
    for (key, code) in [("q", 0), ("\x03", 130)] {
      program = open_cove()
      program.type_text(key)
      expect program.wait_for_exit(1s) == code
    }
  })
}

test "it says what keeps it from starting" with scenarios {
  scenarios.run(main, autostart: false, () => {
    expect run_command("cove.txt")
      == refused(`can't read the map: "cove.txt": no such file or folder`)
    write_file("cove.txt", cove.replace("Shed", "Hut"))
    expect run_command("cove.txt") == refused("line 3 of the map: two buildings are named Hut")
    write_file("cove.txt", cove)
    expect run_command("cove.txt").stderr.contains("can't use the terminal")
  })
}
