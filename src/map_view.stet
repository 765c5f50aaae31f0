// Draws the map on the terminal. A square is two cells wide, which makes it about square.
import extra/tui { Color, Frame, Style }
import ./ground { Direction, Square }
import ./hamlet { Hamlet }
import ./palette
import ./plan { Plan }

// Two cells of text that stand on a square.
pub data Mark { text: Text, style: Style }

// What's drawn over the bare ground.
pub data Overlay { marks: Map<Square, Mark> = Map(), tints: Map<Square, Color> = Map() }

const land: Color = :numbered(234)
const water: Color = :numbered(24)
const ripple: Color = :numbered(31)
const gravel: Color = :numbered(250)
const white: Color = :numbered(231)

table path_text(north: Bool, south: Bool, west: Bool, east: Bool) -> Str {
  true  | true  | true  | true  => "┼─"
  true  | true  | true  | false => "┤ "
  true  | true  | false | true  => "├─"
  true  | false | true  | true  => "┴─"
  false | true  | true  | true  => "┬─"
  true  | false | true  | false => "╯ "
  true  | false | false | true  => "╰─"
  false | true  | true  | false => "╮ "
  false | true  | false | true  => "╭─"
  false | false | _     | true  => "──"
  false | false | _     | false => "─ "
  _     | _     | false | false => "│ "
}

// Marks each building with its owner and the dwellings left, and colours the ground around it.
pub fn areas(hamlet: Hamlet, plan: Plan) -> Overlay {
  var overlay = Overlay {}
  for index, building in hamlet.buildings {
    owner = plan.owners[index]
    count: Text = match plan.work.left(hamlet, index) {
      0 => "✓"
      left if left < 10 => "{left}"
      else => "+"
    }

    overlay.marks[building.square] = Mark {
      text: "{palette.tag(owner)}{count}",
      style: palette.badge(owner),
    }

    if owner is some(worker) { overlay.tint_around(hamlet, index, palette.tint(worker)) }
  }

  overlay
}

pub fn Overlay.restyle(edit self, hamlet: Hamlet, buildings: [Size], change: fn(Style) -> Style) {
  for building in buildings {
    if edit @marks.get(hamlet.buildings[building].square) is some(mark) {
      mark.style = change(mark.style)
    }
  }
}

// A door keeps its building's colour, whichever neighbours are drawn later.
fn Overlay.tint_around(edit self, hamlet: Hamlet, building: Size, tint: Color) {
  centre = hamlet.buildings[building].square
  for row in centre.row - 1..=centre.row + 1 {
    for column in centre.column - 1..=centre.column + 1 {
      square = Square { column, row }
      if not @tints.has(square) or hamlet.places[building] == square { @tints[square] = tint }
    }
  }
}

// Draws the part of the map that's around `focus`, and brackets that square.
pub fn draw(edit frame: Frame, hamlet: Hamlet, overlay: Overlay, focus: Square) {
  (columns, rows) = (frame.columns / 2, frame.rows)
  left = first_shown(focus.column, columns, hamlet.ground.width())
  top = first_shown(focus.row, rows, hamlet.ground.rows.size)
  for row in 0..rows {
    for column in 0..columns {
      square = Square { column: left + column, row: top + row }
      mark = mark_at(hamlet, overlay, square) else continue
      frame.put(2 * column, row, mark.text, mark.style)
    }
  }

  bracket = Style { color: white, background: land, bold: true, reverse: true }
  frame.put(2 * (focus.column - left) - 1, focus.row - top, "[", bracket)
  frame.put(2 * (focus.column - left) + 2, focus.row - top, "]", bracket)
}

// Returns the first square in view along one axis. A map that fits is centred. A larger one scrolls
// a third of a screen at a time, so that it doesn't move at every key.
fn first_shown(focus: Int, room: Size, size: Size) -> Int {
  if size <= room { return (size - room) / 2 }
  stride = max(room / 3, 1)
  ((focus / stride - 1) * stride).clamp(0, size - room).clamp(focus - max(room - 1, 0), focus)
}

fn mark_at(hamlet: Hamlet, overlay: Overlay, square: Square) -> Mark? {
  if overlay.marks.get(square) is some(mark) { return mark }
  terrain = try hamlet.ground.at(square)
  background = overlay.tints.get(square) else land
  joins = Direction.all.filter(direction => hamlet.ground.paths.has(square.toward(direction)))
  line = path_text(joins.has(:north), joins.has(:south), joins.has(:west), joins.has(:east))
  match terrain {
    :land => Mark { text: "  ", style: Style { background } }
    :water => Mark { text: "~ ", style: Style { color: ripple, background: water } }
    :lot => Mark { text: "⌂ ", style: Style { color: gravel, background } }
    :bridge => Mark {
      text: line.replace("──", "══").replace("│", "║"),
      style: Style { color: white, background: water, bold: true },
    }
    :path if square == hamlet.base => Mark {
      text: if joins.has(:east) { "@─" } else { "@ " },
      style: Style { color: white, background, bold: true },
    }
    :path => Mark { text: line, style: Style { color: gravel, background } }
  }
}
