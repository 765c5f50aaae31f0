// walking_areas MAP FOLDER
//
// Reads the map and the plan, runs the screen until the crew leader quits, and saves as she goes.
import cli
import io
import screen_io { ScreenIo }
import system
import terminal
import extra/term_ui as ui
import ./app { App }
import ./hamlet { Hamlet }
import ./map_file
import ./pages_file { PagesFile, print_if_asked }
import ./plan { Plan }
import ./plan_file
import ./transfers
import ./view

// Paints the settlement in MAP into an area for each census taker.
data Options {
  map: cli.File,
  folder: cli.File,  // where the plan and the pages to print are kept
}

Options is cli.Cli { map as "MAP", folder as "FOLDER" }

// How long the program has to finish after a signal such as SIGTERM.
const time_to_stop = 5s

const save_delay = 200ms

// With no Alt, a key that quickly follows Esc is still read as itself.
const keys_only = ui.Options { uses_mouse: false, uses_alt: false }

type Failure { message: Text }

// `saved` is the plan that the folder holds, or none if that isn't known.
type State { app: App, saved: Frozen<Plan>?, pages: PagesFile = PagesFile.new() }

fn load_map(path: Path) -> Hamlet {
  text = io.read_text(path) catch e { fail Failure { message: "can't read the map: {e}" } }
  map_file.parse(text) catch e {
    place = if e.line is some(line) { "line {line} of the map: " } else { "" }
    fail Failure { message: "{place}{e.reason}" }
  }
}

// Two copies of the program would overwrite each other's plan.
fn claim_folder(folder: Path) -> io.Lock {
  {
    io.make_folders(folder)
    io.lock("{folder}/", 0s)
  } catch e {
    if e.reason is :busy {
      fail Failure { message: "that folder is open in another window" }
    }

    fail Failure { message: "can't use the folder: {e}" }
  }
}

fn load_plan(hamlet: Hamlet, folder: Path) -> Plan {
  contents = io.read("{folder}/plan.json") catch e {
    if e.reason is :missing { return Plan.new(hamlet.buildings.size) }
    fail Failure { message: "can't read the plan: {e}" }
  }

  plan_file.decode(hamlet, contents) catch e {
    fail Failure { message: "can't use plan.json: {e.reason}" }
  }
}

fn State.open(take hamlet: Hamlet, folder: Path) -> State {
  plan = load_plan(hamlet, folder)
  absent = plan.absent.flat_map(names => copy names)
  var app = App.new(hamlet, plan)
  if not absent.is_empty() {
    app.notice = "No longer on the map, or on any list: {absent.join(", ")}"
  }

  State { saved: app.plan, app }
}

fn State.folder_holds(self, plan: Plan) -> Bool { @saved is some(saved) and saved.value == plan }

fn State.is_saved(self) -> Bool { @folder_holds(@app.plan.value) }

fn State.plan_text(self) -> Text { plan_file.encode(@app.hamlet.value, @app.plan.value) }

fn State.save(edit self, folder: Path) {
  // A plan counts as saved only once that plan has been written.
  claim before io.save(_, contents) {
    contents == plan_file.encode(old @app.hamlet.value, old @app.plan.value).bytes
  }

  claim @app.plan == old @app.plan
  claim if succeeds { @saved?.value == @app.plan.value }
  claim if succeeds and (old @saved)?.value != old @app.plan.value { io.save returned _ }

  // A write that fails may still have replaced the file, so afterward no plan counts as saved.
  claim if fails {
    every plan: Plan { not @folder_holds(plan) }
  }

  if @is_saved() { return }
  @saved = none
  io.save("{folder}/plan.json", @plan_text())
  @saved = @app.plan
}

// On leaving there's no later try.
fn State.save_or_print(edit self, folder: Path) {
  @save(folder) catch e {
    Console.print(@plan_text())
    fail Failure { message: "can't save the plan, so it's printed above: {e}" }
  }
}

// After a failure, painting goes on and the save is tried again.
fn State.autosave(edit self, folder: Path) {
  if @is_saved() { return @app.save_failure.clear() }
  if @app.wants_advice or ui.every("save", save_delay) {
    @save(folder) catch e { @app.save_failure = "Not saved: {e}" }
  }
}

// One pass of the screen.
fn State.show(edit self, folder: Path) {
  // A search can take so long that the program is stopped during it. So none begins until the plan
  // has been saved, or that has been tried.
  claim before transfers.suggest(_, _, plan, _) {
    plan == old @app.plan.value and ((old self).folder_holds(plan) or State.save called)
  }

  @autosave(folder)
  print_if_asked(edit @app, folder)
  @app.are_pages_out_of_date = @pages.check_if_out_of_date(@app, folder)
  view.show(edit @app)
}

fn run(options: Options) -> ui.Ending {
  // However the screen is left, the plan is saved or printed.
  claim after terminal.full_screen returned _ { State.save returned _ or Console.print called }
  claim after terminal.full_screen failed _ { State.save returned _ or Console.print called }

  folder = options.folder.path()
  hamlet = load_map(options.map.path())
  _lock = claim_folder(folder)
  var state = State.open(hamlet, folder)
  (ending, received) = terminal.full_screen(time_to_stop, screen => with ScreenIo = screen.io() {
    ui.run(edit state, keys_only, (edit draft, edit provider) => with ui.View = edit provider {
      draft.show(folder)
    })
  }) catch e {
    state.save_or_print(folder)
    fail Failure { message: "can't use the terminal: {e}" }
  }

  // If a signal stopped the program, it exits by that signal once main has returned.
  if received is some(signal) { Signals.exit_with_signal(signal) }

  state.save_or_print(folder)
  ending
}

fn main() -> u8 {
  options = cli.read<Options>("walking_areas") catch e { return cli.report(e) }
  ending = run(options) catch failure {
    return io.report(1, "walking_areas: {system.unquoted_line(failure.message)}")
  }

  match ending {
    :quit => 0
    :interrupted => 130  // as a shell reports Ctrl-C
  }
}
