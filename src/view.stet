// What the screen shows, and what each key does.
import extra/term_ui as ui
import extra/tui { Style }
import ./app { App }
import ./map_view { Mark, Overlay }

pub fn show(edit app: App) {
  ui.panel(app.hamlet.name, height: :fill, () => painted_map(app))
  cursor_line(app)
  cursor_keys(edit app)
  if ui.is_pressed(:char('q'), help: "quit") { ui.quit() }
  ui.key_help()
}

fn painted_map(app: App) {
  ui.canvas((edit frame) => {
    var overlay = Overlay {}
    for building in app.hamlet.buildings {
      count = if building.dwellings < 10 { "{building.dwellings}" } else { "+" }
      style = Style { color: :numbered(16), background: :numbered(250) }
      overlay.marks[building.square] = Mark { text: "·{count}", style }
    }

    map_view.draw(edit frame, app.hamlet.value, overlay, app.hamlet.buildings[app.cursor].square)
  })
}

fn cursor_line(app: App) {
  building = app.hamlet.buildings[app.cursor]
  ui.label("{building.name}: {building.dwellings.with_noun("dwelling", "dwellings")}")
}

fn cursor_keys(edit app: App) {
  if ui.is_pressed(:up) { app.move(:north) }
  if ui.is_pressed(:down) { app.move(:south) }
  if ui.is_pressed(:left) { app.move(:west) }
  if ui.is_pressed(:right) { app.move(:east) }
  if ui.is_pressed(:char('.')) { app.step(1) }
  if ui.is_pressed(:char(',')) { app.step(-1) }
}
