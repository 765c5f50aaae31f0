// Draws a part of the map as SVG. It has to be readable from a black and white printer.
import markup
import ./ground { Direction, Square }
import ./hamlet { Hamlet }

const cell = 20   // the width of a square, in the drawing's units
const margin = 2  // the squares shown around the labels and the trail

type Window { left: Int, top: Int, right: Int, bottom: Int }

// Draws the base, the trail and the labelled buildings, with whatever lies between them.
pub fn draw(hamlet: Hamlet, labels: Map<Square, Text>, trail: Set<Square>) -> Html {
  window = Window.around(hamlet, labels.keys() + trail.keys())
  var water = "", paths = "", walked = "", lots = ""
  for row in window.top..window.bottom {
    for column in window.left..window.right {
      square = Square { column, row }
      (x, y) = (column * cell, row * cell)
      terrain = hamlet.ground.at(square)
      if terrain is some(:water | :bridge) { water.add("M{x} {y}h{cell}v{cell}h-{cell}z") }
      if terrain is some(:lot) { lots.add("M{x + 5} {y + 5}h10v10h-10z") }
      paths.add(spokes(hamlet.ground.paths, square))
      walked.add(spokes(trail, square))
    }
  }

  var marks = List<Html>()
  for landmark in hamlet.landmarks { marks.push(caption(landmark.square, landmark.name)) }
  for square, text in labels { marks.push(badge(square, text, "white", "black")) }
  marks.push(badge(hamlet.base, "@", "black", "white"))

  (width, height) = ((window.right - window.left) * cell, (window.bottom - window.top) * cell)
  """
    <svg xmlns="http://www.w3.org/2000/svg" viewBox="{window.left * cell} {window.top * cell} {width} {height}" style="max-width: {2 * width}px" font-family="sans-serif" text-anchor="middle">
    <path d="{water}" fill="#bfdcef"/>
    <path d="{lots}" fill="#c4c4c4"/>
    <path d="{paths}" fill="none" stroke="#b0b0b0" stroke-width="3" stroke-linecap="round"/>
    <path d="{walked}" fill="none" stroke="#9c2f00" stroke-width="4" stroke-linecap="round"/>
    {marks}</svg>
    """
}

fn Window.around(hamlet: Hamlet, squares: [Square]) -> Window {
  var (left, right) = (hamlet.base.column, hamlet.base.column)
  var (top, bottom) = (hamlet.base.row, hamlet.base.row)
  for square in squares {
    (left, right) = (min(left, square.column), max(right, square.column))
    (top, bottom) = (min(top, square.row), max(bottom, square.row))
  }

  Window {
    left: max(left - margin, 0),
    top: max(top - margin, 0),
    right: min(right + 1 + margin, hamlet.ground.width()),
    bottom: min(bottom + 1 + margin, hamlet.ground.rows.size),
  }
}

fn centre(square: Square) -> (Int, Int) {
  (square.column * cell + cell / 2, square.row * cell + cell / 2)
}

// Returns a line from the middle of a square toward each neighbour that's also in the network.
fn spokes(network: Set<Square>, square: Square) -> Text {
  if not network.has(square) { return "" }
  (x, y) = centre(square)
  Direction.all
    .filter(direction => network.has(square.toward(direction)))
    .map(direction => "M{x} {y}l{direction.columns * cell / 2} {direction.rows * cell / 2}")
    .join("")
}

fn badge(square: Square, text: Str, fill: Str, ink: Str) -> Html {
  (x, y) = centre(square)
  size = if text.size > 2 { 8 } else { 11 }
  """
    <circle cx="{x}" cy="{y}" r="9" fill="{fill}" stroke="black"/><text x="{x}" y="{y + size / 3}" font-size="{size}" fill="{ink}">{text}</text>

    """
}

fn caption(square: Square, text: Str) -> Html {
  (x, y) = centre(square)
  """
    <text x="{x}" y="{y + 2}" font-size="7" font-style="italic">{text}</text>

    """
}
