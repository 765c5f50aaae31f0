// The panel beside the map, with each worker's load.
import extra/term_ui as ui
import extra/tui { Style }
import ./app { App }
import ./palette

pub fn show(app: App) {
  if app.plan.workers.is_empty() {
    ui.text("Press n to add each worker, and then paint their areas.")
  }

  for worker, name in app.plan.workers { heading(app, worker, name) }
  ui.spacer()
  heading(app, none, "Unassigned")
}

fn heading(app: App, owner: Size?, name: Str) {
  is_brush = app.brush == owner
  dwellings = app.hamlet.dwellings_in(app.plan.area(owner))
  ui.row(gap: 1, () => {
    ui.label("{if is_brush { "▸" } else { " " }}{palette.tag(owner)} ", style: palette.badge(owner))
    ui.label(name, style: Style { bold: is_brush, underline: is_brush }, width: :fill)
    ui.label(dwellings.with_noun("dwelling", "dwellings"))
  })
}
