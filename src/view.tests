// A Session runs the view with no terminal.
import ./ground { Direction }
import ./helpers { drawn, tern_inlet }

const right = "\x1b[C"
const down = "\x1b[B"

const cove = """
  1.2.~.3
  @###=##
  ..#.~..
  ..#1~..
  """

type Screen { app: App, session: ui.Session }

fn Screen.new(take app: App) -> Screen { Screen { app, session: ui.Session.new((80, 24)) } }

// Types the keys, and returns the text on the screen.
fn Screen.press(edit self, keys: Str) -> Text {
  @session.send_keys(keys, uses_alt: false)
  frame = @session.render((edit provider) => with ui.View = edit provider { show(edit @app) })
  frame.text()
}

fn open_cove() -> Screen { Screen.new(App.new(drawn(cove))) }

test "the map shows paths, water, the base and each building's dwellings" {
  var screen = open_cove()
  text = screen.press("")
  for row in ["[·1] ·2  ~   ·3", "@───┬──────── ", "│   ~", "│ ·1~"] { expect text.contains(row) }
}

test "the arrows go from building to building" {
  var screen = open_cove()
  expect screen.press(right).contains("H1: 2 dwellings")
  expect screen.press(down).contains("H3: 1 dwelling")
  expect screen.press(down).contains("H3: 1 dwelling")
  expect screen.press(".").contains("H0: 1 dwelling")
  expect screen.press(",,").contains("H2: 3 dwellings")
}

test "the arrows reach every building of the sample" {
  inlet = tern_inlet()
  var reached: List<Size> = [0], at = 0
  while at < reached.size {
    for direction in Direction.all {
      if inlet.building_toward(reached[at], direction) is some(next) { reached.push_unique(next) }
    }

    at += 1
  }

  expect reached.size == inlet.buildings.size
}
