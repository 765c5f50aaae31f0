// Draws a part of the map as SVG. It has to be readable from a black and white printer.
import markup
import ./ground { Direction, Square }
import ./hamlet { Hamlet }

const cell = 20   // the width of a square, in the drawing's units
const margin = 2  // the squares shown around the labels and the trail

// The room that a map has on the page. printout.html sets the height.
const width_mm = 180
const height_mm = 130

// A map whose labels would be smaller than `least_points` is printed in parts too. Their type has
// something to spare, in case the printer shrinks the page.
const least_points = 6
const part_points = 7
const outline_points = 9

// A part shows this many squares of its neighbours, so a building at its edge still has its door.
const overlap = 1

// It ends just before `right` and `bottom`.
type Window { left: Int, top: Int, right: Int, bottom: Int }

// Draws the base, the trail and the labelled buildings, with whatever lies between them. If that's
// too much for the labels to be read, it's followed by numbered parts, which it outlines.
pub fn draw(hamlet: Hamlet, labels: Map<Square, Text>, trail: Set<Square>) -> Html {
  whole = Window.around(hamlet, labels.keys() + trail.keys())
  var marks = marks_in(hamlet, Window.of_map(hamlet), labels)
  smallest = labels.map((_, text) => type_size(text)).min() else type_size("@")
  if smallest >= whole.size_for(least_points) {
    return picture(hamlet, whole, trail, marks + [base_badge(hamlet, type_size("@"))])
  }

  // The base may be in none of the parts, so it has to be readable here.
  size = whole.size_for(outline_points)
  marks.push(base_badge(hamlet, size))

  parts = whole.parts(labels.keys(), smallest)
  var figures = List<Html>()
  for index, part in parts {
    marks.push(outline(part, index + 1, size))
    var shown = marks_in(hamlet, part, labels)
    if part.has(hamlet.base) { shown.push(base_badge(hamlet, type_size("@"))) }
    figures.push("""
      <figure><figcaption>Part {index + 1} of {parts.size}</figcaption>{picture(hamlet, part, trail, shown)}</figure>

      """)
  }

  "{picture(hamlet, whole.grown(size.ceil_div(cell)), trail, marks)}\n{figures}"
}

fn marks_in(hamlet: Hamlet, window: Window, labels: Map<Square, Text>) -> List<Html> {
  var marks = List<Html>()
  for landmark in hamlet.landmarks {
    if window.has(landmark.square) { marks.push(caption(landmark.square, landmark.name)) }
  }

  for square, text in labels {
    if window.has(square) {
      marks.push(badge(square, text, type_size(text), "white", "black"))
    }
  }

  marks
}

fn picture(hamlet: Hamlet, window: Window, trail: Set<Square>, marks: [Html]) -> Html {
  mapped = window.within(Window.of_map(hamlet))
  var water = "", paths = "", walked = "", lots = ""
  for row in mapped.top..mapped.bottom {
    for column in mapped.left..mapped.right {
      square = Square { column, row }
      (x, y) = (column * cell, row * cell)
      terrain = hamlet.ground.at(square)
      if terrain is some(:water | :bridge) { water.add("M{x} {y}h{cell}v{cell}h-{cell}z") }
      if terrain is some(:lot) { lots.add("M{x + 5} {y + 5}h10v10h-10z") }
      paths.add(spokes(hamlet.ground.paths, square))
      walked.add(spokes(trail, square))
    }
  }

  (width, height) = (window.columns() * cell, window.rows() * cell)
  """
    <svg xmlns="http://www.w3.org/2000/svg" viewBox="{window.left * cell} {window.top * cell} {width} {height}" style="max-width: {2 * width}px" font-family="sans-serif" text-anchor="middle">
    <path d="{water}" fill="#bfdcef"/>
    <path d="{lots}" fill="#c4c4c4"/>
    <path d="{paths}" fill="none" stroke="#b0b0b0" stroke-width="3" stroke-linecap="round"/>
    <path d="{walked}" fill="none" stroke="#9c2f00" stroke-width="4" stroke-linecap="round"/>
    {marks}</svg>
    """
}

fn Window.of_map(hamlet: Hamlet) -> Window {
  Window { left: 0, top: 0, right: hamlet.ground.width(), bottom: hamlet.ground.rows.size }
}

fn Window.around(hamlet: Hamlet, squares: [Square]) -> Window {
  var (left, right) = (hamlet.base.column, hamlet.base.column)
  var (top, bottom) = (hamlet.base.row, hamlet.base.row)
  for square in squares {
    (left, right) = (min(left, square.column), max(right, square.column))
    (top, bottom) = (min(top, square.row), max(bottom, square.row))
  }

  Window { left, top, right: right + 1, bottom: bottom + 1 }.grown(margin)
    .within(Window.of_map(hamlet))
}

fn Window.columns(self) -> Int { @right - @left }

fn Window.rows(self) -> Int { @bottom - @top }

fn Window.has(self, square: Square) -> Bool {
  @left <= square.column < @right and @top <= square.row < @bottom
}

fn Window.grown(self, by: Int) -> Window {
  Window { left: @left - by, top: @top - by, right: @right + by, bottom: @bottom + by }
}

fn Window.within(self, other: Window) -> Window {
  Window {
    left: max(@left, other.left),
    top: max(@top, other.top),
    right: min(@right, other.right),
    bottom: min(@bottom, other.bottom),
  }
}

// Returns the smallest type, in the drawing's units, that has so many points once the window is
// shrunk to the page. An inch is 72 points, or 25.4 mm.
fn Window.size_for(self, points: Int) -> Int {
  max(
    (points * @columns() * cell * 254).ceil_div(width_mm * 720),
    (points * @rows() * cell * 254).ceil_div(height_mm * 720),
  )
}

// Divides the window evenly, into parts that are small enough for type of this size. Returns those
// that have one of the squares, in reading order.
fn Window.parts(self, squares: [Square], size: Int) -> List<Window> {
  columns = part_length(@columns(), width_mm, size)
  rows = part_length(@rows(), height_mm, size)
  used =
    Set.of(squares.map(square => ((square.row - @top) / rows, (square.column - @left) / columns)))
  used.keys().sorted().map(((down, across)) => {
    (left, top) = (@left + across * columns, @top + down * rows)
    Window { left, top, right: left + columns, bottom: top + rows }.grown(overlap).within(self)
  })
}

// Returns how many of a side's squares go to each part, without the overlap.
fn part_length(squares: Int, room_mm: Int, size: Int) -> Int {
  most = size * room_mm * 720 / (part_points * cell * 254) - 2 * overlap
  squares.ceil_div(squares.ceil_div(most))
}

fn centre(square: Square) -> (Int, Int) {
  (square.column * cell + cell / 2, square.row * cell + cell / 2)
}

// Returns a line from the middle of a square toward each neighbour that's also in the network.
fn spokes(network: Set<Square>, square: Square) -> Text {
  if not network.has(square) { return "" }
  (x, y) = centre(square)
  Direction.all
    .filter(direction => network.has(square.toward(direction)))
    .map(direction => "M{x} {y}l{direction.columns * cell / 2} {direction.rows * cell / 2}")
    .join("")
}

fn type_size(label: Str) -> Int {
  if label.char_count() > 2 { 8 } else { 11 }
}

fn base_badge(hamlet: Hamlet, size: Int) -> Html { badge(hamlet.base, "@", size, "black", "white") }

// It fills its square, or more if the type needs that.
fn badge(square: Square, text: Str, size: Int, fill: Str, ink: Str) -> Html {
  (x, y) = centre(square)
  """
    <circle cx="{x}" cy="{y}" r="{max(size * 4 / 5, 9)}" fill="{fill}" stroke="black"/><text x="{x}" y="{y + size / 3}" font-size="{size}" fill="{ink}">{text}</text>

    """
}

// A part's number is in a black box at its middle, so that it isn't taken for a stop's.
fn outline(part: Window, number: Int, size: Int) -> Html {
  (width, height) = (part.columns() * cell, part.rows() * cell)
  (left, top) = (part.left * cell, part.top * cell)
  (x, y) = (left + width / 2, top + height / 2)
  (across, down) = (size * ("{number}".size + 1) * 3 / 10, size * 3 / 5)
  """
    <rect x="{left}" y="{top}" width="{width}" height="{height}" fill="none" stroke="black" stroke-width="{size.ceil_div(16)}" stroke-dasharray="{size / 3}"/><rect x="{x - across}" y="{y - down}" width="{2 * across}" height="{2 * down}"/><text x="{x}" y="{y + size / 3}" font-size="{size}" fill="white">{number}</text>

    """
}

fn caption(square: Square, text: Str) -> Html {
  (x, y) = centre(square)
  """
    <text x="{x}" y="{y + 2}" font-size="7" font-style="italic">{text}</text>

    """
}
