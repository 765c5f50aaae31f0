// One worker's list beside the map, with its stops numbered.
import extra/term_ui as ui
import extra/tui { Frame }
import ./app { App, Reading }
import ./map_view { Mark, Overlay }
import ./palette

const columns = [
  ui.TableColumn { title: "#", width: :fit, align: :right },
  ui.TableColumn { title: "Building" },
  ui.TableColumn { title: "Dw.", width: :fit, align: :right },
  ui.TableColumn { title: "", width: :fit },
]

pub fn show(edit app: App, reading: Reading) {
  lines = reading.sheet.lines
  chosen = ui.table_list("stops", columns, lines.size, reading.chosen, (row, column) => {
    match column {
      0 => ui.label(reading.sheet.number(row), align: :right)
      1 => ui.label(app.hamlet.buildings[lines[row].building].name)
      2 => ui.label(lines[row].dwellings(app.hamlet.value), align: :right)
      else => ui.label(lines[row].when)
    }
  })

  app.choose_stop(chosen)
}

pub fn draw_map(edit frame: Frame, app: App, reading: Reading) {
  hamlet = app.hamlet.value
  var overlay = Overlay {}
  if app.brush is some(worker) {
    for square in reading.sheet.trail { overlay.tints[square] = palette.tint(worker) }
  }

  // A square has room for the last two digits.
  for index, line in reading.sheet.lines {
    overlay.marks[hamlet.buildings[line.building].square] = Mark {
      text: if line.is_stop() {
        reading.sheet.number(index).pad_start(2).last_bytes(2)
      } else {
        "{palette.tag(app.brush)}✓"
      },
      style: palette.badge(app.brush),
    }
  }

  building = reading.sheet.lines.get(reading.chosen)?.building else app.cursor
  map_view.draw(edit frame, hamlet, overlay, hamlet.buildings[building].square)
}
