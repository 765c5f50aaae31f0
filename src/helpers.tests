// Maps that several modules' tests share.
import random
import ./hamlet { Hamlet }
import ./map_file
import ./plan { Plan, letter }

const sample_map: Str = embed "../maps/tern-inlet.txt"

pub fn tern_inlet() -> Hamlet {
  map_file.parse(sample_map) catch e { panic("{e.reason}") }
}

// Returns a hamlet with squares of 50 m, which take a minute each at the usual pace. A digit in the
// drawing is a building with that many dwellings. They're named H0, H1 and so on in reading order.
pub fn drawn(drawing: Str) -> Hamlet {
  var text = "name: Cove\nmetres per square: 50\n", count = 0
  for line in drawing.lines() {
    var row = "", listing = ""
    for symbol in line.chars {
      row.push_char(if symbol.is_digit() { 'o' } else { symbol })
      if symbol.is_digit() {
        listing.add("H{count}={symbol};")
        count += 1
      }
    }

    text.add("|{row}| {listing}\n")
  }

  map_file.parse(text) catch e { panic("{e.reason}") }
}

const seeded_width = 13

// Returns a drawing of streets with gaps, water and buildings, which differs for each seed. Some of
// its buildings usually have no path.
pub fn seeded_drawing(seed: u16) -> Text {
  var rng = random.new(seed), drawing = "@###########1\n"
  for row in 1..10 {
    for column in 0..seeded_width {
      choices = if row % 3 == 0 or column % 4 == 0 { "###########=~" } else { "....~~112" }
      drawing.push(choices[rng.below(choices.size)])
    }

    drawing.add("\n")
  }

  drawing
}

// Returns a plan from a letter for each building's worker, or a dot if it's unassigned.
pub fn painted(letters: Str) -> Plan {
  var plan = Plan.new(letters.size)
  for building, symbol in letters.bytes {
    worker = Size.of(Int(symbol) - 'A') else continue
    while plan.workers.size <= worker {
      plan.add_worker("Worker {letter(plan.workers.size)}") catch e { panic("{e.message}") }
    }

    plan.paint([building], worker)
  }

  plan
}
