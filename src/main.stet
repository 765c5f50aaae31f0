// walking_areas MAP
//
// Reads the map, and runs the screen until the crew leader quits.
import cli
import io
import screen_io { ScreenIo }
import system
import terminal
import extra/term_ui as ui
import ./app { App }
import ./hamlet { Hamlet }
import ./map_file
import ./plan { Plan }
import ./view

// Paints the settlement in MAP into an area for each census taker.
data Options { map: cli.File }

Options is cli.Cli { map as "MAP" }

// How long the program has to finish after a signal such as SIGTERM.
const time_to_stop = 5s

type Failure { message: Text }

fn load_map(path: Path) -> Hamlet {
  text = io.read_text(path) catch e { fail Failure { message: "can't read the map: {e}" } }
  map_file.parse(text) catch e {
    place = if e.line is some(line) { "line {line} of the map: " } else { "" }
    fail Failure { message: "{place}{e.reason}" }
  }
}

fn run(options: Options) -> ui.Ending {
  hamlet = load_map(options.map.path())
  var app = App.new(hamlet, Plan.new(hamlet.buildings.size))
  (ending, received) = terminal.full_screen(time_to_stop, screen => with ScreenIo = screen.io() {
    ui.run(edit app, (edit draft, edit provider) => with ui.View = edit provider {
      view.show(edit draft)
    })
  }) catch e {
    fail Failure { message: "can't use the terminal: {e}" }
  }

  // If a signal stopped the program, it exits by that signal once main has returned.
  if received is some(signal) { Signals.exit_with_signal(signal) }
  ending
}

fn main() -> u8 {
  options = cli.read<Options>("walking_areas") catch e { return cli.report(e) }
  ending = run(options) catch failure {
    return io.report(1, "walking_areas: {system.unquoted_line(failure.message)}")
  }

  match ending {
    :quit => 0
    :interrupted => 130  // as a shell reports Ctrl-C
  }
}
