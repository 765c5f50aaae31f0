import ./helpers { drawn, seeded_drawing }

const heading = "name: Cove\nmetres per square: 10\n"

fn refusal(text: Str) -> Text {
  _ = parse(text) catch e { return "{e.line else 0}: {e.reason}" }
  "accepted"
}

test "a map gives the ground, the base, the buildings and the landmarks" {
  hamlet = parse("\u{feff}// A note\r\n{heading}\n|o~oo| Hut = 2; Store=0; Iglu ᐃᒡᓗ=1;\r\n|#=@.|")
  expect hamlet.name == "Cove" and hamlet.metres_per_square == 10
  expect hamlet.ground.rows == [[:lot, :water, :lot, :lot], [:path, :bridge, :path, :land]]
  expect hamlet.ground.paths == Set.of([0, 1, 2].map(column => Square { column, row: 1 }))
  expect hamlet.base == Square { column: 2, row: 1 }
  expect hamlet.buildings == [
    Building { name: "Hut", square: Square { column: 0, row: 0 }, dwellings: 2 },
    Building { name: "Iglu ᐃᒡᓗ", square: Square { column: 3, row: 0 }, dwellings: 1 },
  ]
  expect hamlet.landmarks == [Landmark { name: "Store", square: Square { column: 2, row: 0 } }]
}

test "every building that's drawn is read, where it stands and with its dwellings" (seed: u16) {
  drawing = seeded_drawing(seed)
  var expected = List<Building>()
  for row, line in drawing.lines() {
    for column, symbol in line.bytes {
      dwellings = Dwellings.of(symbol.to_digit(10) else continue) else continue
      expected.push(Building {
        name: "H{expected.size}",
        square: Square { column, row },
        dwellings,
      })
    }
  }

  expect drawn(drawing).buildings == expected
}

test "a building that's drawn has to be listed, and the other way round" {
  expect refusal("{heading}|@oo| A=1") == "3: the row draws 2 buildings, but lists 1"
  expect refusal("{heading}|@o.| A=1; B=1") == "3: the row draws 1 building, but lists 2"
}

test "a mistake is refused with its line" {
  expect refusal("{heading}|@oo| A=1; A=2") == "3: two buildings are named A"
  expect refusal("{heading}|@o| A") == "3: expected NAME=DWELLINGS, but found `A`"
  expect refusal("{heading}|@o| =1") == "3: expected NAME=DWELLINGS, but found `=1`"
  expect refusal("{heading}|@o| A=two") == "3: expected a whole number, but found `two`"
  expect refusal("{heading}|@o| A={each(-1, 10_001)}") == "3: A has to have 0 to 10,000 dwellings"
  expect refusal("{heading}|@x|") == "3: `x` isn't one of . ~ # = @ o"
  expect refusal("{heading}|@#") == "3: the row needs a closing bar"
  expect refusal("{heading}|@#|\n|#|") == "4: the row is 1 squares wide, but the first is 2"
  expect refusal("{heading}|@#|\n|#@|") == "4: there's a second @"
  expect refusal("{heading}name: Other") == "3: `name` is given twice"
  expect refusal("name:") == "1: the name is blank"
  expect refusal("metres per square: 0") == "1: a square has to be 1 to 10,000 metres across"
  expect refusal("scale: 4") == "1: expected `name:`, `metres per square:` or a row between bars"
}

const note_parts = ["", " ", "//", "=", ";", ",", "|", "was", "0", "4"]

test "a note after an entry is refused with its line, or changes no building and no landmark" {
  (before, after) = each(("A=1", "; B=2; C=0"), ("A=1; B=2", "; C=0"), ("A=1; B=2; C=0", ""))
  plain = parse("{heading}|@ooo| {before}{after}")

  // Each digit of the number picks a part.
  for number in 0..10_000 {
    note = [1, 10, 100, 1000].map(place => note_parts[number / place % 10]).join("")
    noted = parse("{heading}|@ooo| {before} {note}{after}") catch e {
      expect e.line == 3
      continue
    }

    expect noted.buildings == plain.buildings and noted.landmarks == plain.landmarks
  }
}

test "a map that lacks something says what" {
  expect refusal("") == "0: the map needs a line such as `name: Tern Inlet`"
  expect refusal("name: Cove") == "0: the map needs a line such as `metres per square: 25`"
  expect refusal("{heading}|#o| A=1") == "0: the map needs an @ for the crew's base"
  expect refusal("{heading}|@o| Store=0") == "0: the map needs a building with a dwelling"
}

test "no line makes the reader panic" (line: Text, listing: Text) {
  _ = refusal("{heading}|@o| {listing}\n{line}")
}
