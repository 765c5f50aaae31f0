// Runs the view with no terminal, and reads its screen. The view modules' tests share this.
import extra/term_ui as ui
import ./app { App }
import ./hamlet { Hamlet }
import ./helpers { cove, down, drawn, left, painted, parsed, right, with_done }
import ./plan { Plan }
import ./view
import ./work { Count }

pub data Screen { app: App, session: ui.Session }

pub fn Screen.new(take hamlet: Hamlet, take plan: Plan) -> Screen {
  Screen { app: App.new(hamlet, plan), session: ui.Session.new((80, 24)) }
}

pub const creek: Str = """
  1.2.~.3
  @###=##
  ..#.~..
  ..#1~..
  """

// There's no crew yet.
pub fn open_creek() -> Screen { Screen.new(drawn(creek), Plan.new(4)) }

// The crew has one day, and is named Ana, Ben and Cy. The letters are as for `painted`.
pub fn open_one_day(map: Str, letters: Str, done: [Count] = []) -> Screen {
  var plan = with_done(painted(letters), done)
  plan.terms.days = 1
  for worker in 0..plan.workers.size { plan.rename_worker(worker, ["Ana", "Ben", "Cy"][worker]) }
  Screen.new(parsed(map), plan)
}

// The letters are for H1 to H4, and then the cabin.
pub fn open_cove(letters: Str, done: [Count] = []) -> Screen { open_one_day(cove, letters, done) }

// Cove, with so many days, of which the last has so many hours.
pub fn open_short_cove(letters: Str, days: Int, hours: Int) -> Screen {
  var screen = open_cove(letters)
  _ = screen.press("t{right.repeat(days - 1)}{down}{down}{left.repeat(7 - hours)}\r")
  screen
}

// Types the keys, and returns the text on the screen.
pub fn Screen.press(edit self, keys: Str) -> Text {
  @session.send_keys(keys, uses_alt: false)
  frame = @session.render((edit provider) => with ui.View = edit provider { view.show(edit @app) })
  frame.text()
}

// Types the keys, and returns the rows of the panel beside the map that aren't blank.
fn Screen.side_panel(edit self, keys: Str) -> List<Text> {
  text = @press(keys)
  rows = text.lines().filter_map(line => line.cut_text("││").1)
  rows.map(row => Text(row.trim_suffix("│"))).filter(row => not row.is_blank())
}

fn single_spaced(text: Str) -> Text { text.words().list().join(" ") }

// Types the keys, and returns the rows of the open list, without its heading.
pub fn Screen.rows(edit self, keys: Str) -> List<Text> {
  @side_panel(keys)[1..].map(row => single_spaced(row))
}

// Returns a worker's rows in the crew's panel, of which the first has their name.
fn Screen.worker_rows(edit self, name: Str) -> List<Text> {
  rows = @side_panel("")
  first = rows.find_where(row => row.contains("  {name} ")) else panic("no heading")
  more = rows[first + 1..].find_where(
    row => row.contains(" dwelling") or row.contains(" pieces") or row.contains("for more")
  )

  copy rows[first..=first + (more else panic("nothing follows the crew"))]
}

// Returns the two rows that have a worker's dwellings and days, as they're drawn.
pub fn Screen.figures(edit self, name: Str) -> Text { @worker_rows(name)[..2].join("\n") }

pub fn Screen.expect_figures(take self, name: Str, dwellings: Int, days: Str) {
  figures = @figures(name)
  expect figures.contains(" {dwellings} dwellings") and figures.contains(days)
}

// Returns a worker's load and all of their verdict as one line, without the bar.
pub fn Screen.estimate(edit self, name: Str) -> Text {
  single_spaced(@worker_rows(name)[1..].join(" ").replace("│", " ").replace("▆", " "))
}

// Types the keys, and returns what the dialog for the time has for the last day.
pub fn Screen.last_day(edit self, keys: Str) -> Text {
  text = @press(keys)
  rest = text.cut_text("Working hours on the last day").1 else panic("it has no such row")
  rest.words().first() else panic("the row is blank")
}
