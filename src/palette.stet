// How each worker's area looks on the terminal. A letter always goes with the colour, so the map
// can be read without it.
import extra/tui { Color, Style }
import ./plan { letter }

// A bright colour for the buildings, and a dark one for the ground around them.
const paints: [(u8, u8); 8] = [
  (214, 94),
  (114, 22),
  (212, 53),
  (123, 23),
  (210, 52),
  (228, 58),
  (147, 60),
  (180, 95),
]

pub fn badge(owner: Size?) -> Style {
  background = if owner is some(worker) { paints[worker % paints.size].0 } else { u8(250) }
  Style { color: :numbered(16), background: :numbered(background) }
}

pub fn tint(worker: Size) -> Color { :numbered(paints[worker % paints.size].1) }

pub fn tag(owner: Size?) -> Char {
  if owner is some(worker) { letter(worker) } else { '·' }
}
