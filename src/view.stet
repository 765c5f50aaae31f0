// What the screen shows, and what each key does.
import extra/term_ui as ui
import ./hamlet { Hamlet }

pub fn show(hamlet: Hamlet) {
  ui.label("{hamlet.name}: {hamlet.dwellings()} dwellings in {hamlet.buildings.size} buildings")
  if ui.is_pressed(:char('q'), help: "quit") { ui.quit() }
  ui.key_help()
}
