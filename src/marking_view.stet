// The list in which the day's work is recorded, and the map beside it.
import extra/term_ui as ui
import extra/tui { Frame }
import ./app { App }
import ./map_view
import ./marking { Row }

const columns = [
  ui.TableColumn { title: "#", width: :fit, align: :right },
  ui.TableColumn { title: "Building" },
  ui.TableColumn { title: "Dwellings", width: :fit, align: :right },
]

pub fn show(edit app: App, rows: [Row], chosen: Size) {
  now = ui.table_list("counts", columns, rows.size, chosen, (row, column) => {
    building = app.hamlet.buildings[rows[row].building]
    done = app.plan.work.done(app.hamlet.value, rows[row].building)
    match column {
      0 => ui.label(rows[row].number, align: :right)
      1 => ui.label(building.name)
      else => ui.label("{done} of {building.dwellings} done", align: :right)
    }
  })

  app.choose_row(now)
}

pub fn draw_map(edit frame: Frame, app: App, rows: [Row], chosen: Size) {
  hamlet = app.hamlet.value
  focus = hamlet.buildings[rows.get(chosen)?.building else app.cursor].square
  map_view.draw(edit frame, hamlet, map_view.areas(hamlet, app.plan.value), focus)
}
