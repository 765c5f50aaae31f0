// Maps that several modules' tests share.
import ./hamlet { Hamlet }
import ./map_file

const sample_map: Str = embed "../maps/tern-inlet.txt"

pub fn tern_inlet() -> Hamlet {
  map_file.parse(sample_map) catch e { panic("{e.reason}") }
}

// Returns a hamlet with squares of 50 m, which take a minute each at the usual pace. A digit in the
// drawing is a building with that many dwellings. They're named H0, H1 and so on in reading order.
pub fn drawn(drawing: Str) -> Hamlet {
  var text = "name: Cove\nmetres per square: 50\n", count = 0
  for line in drawing.lines() {
    var row = "", listing = ""
    for symbol in line.chars {
      row.push_char(if symbol.is_digit() { 'o' } else { symbol })
      if symbol.is_digit() {
        listing.add("H{count}={symbol};")
        count += 1
      }
    }

    text.add("|{row}| {listing}\n")
  }

  map_file.parse(text) catch e { panic("{e.reason}") }
}
