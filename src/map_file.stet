// Reads a map file. README.md describes the format.
import unicode
import ./ground { Ground, Square, Terrain }
import ./hamlet { Building, Dwellings, Hamlet, Landmark, Scale }

// `line` counts from 1, and is none if the file as a whole lacks something.
pub data BadMap { line: Int?, reason: Text }

type Problem { reason: Text }

// What the lines so far have said.
type Draft {
  name: Text? = none,
  scale: Scale? = none,
  base: Square? = none,
  rows: List<List<Terrain>> = [],
  buildings: List<Building> = [],
  landmarks: List<Landmark> = [],
  building_names: Set<Text> = Set(),
}

table terrain_of(symbol: Char) -> Terrain? {
  '.'        => :land
  '~'        => :water
  '#' or '@' => :path
  '='        => :bridge
  'o'        => :lot
  else       => none
}

pub fn parse(text: Str) -> Hamlet {
  var draft = Draft {}
  for index, line in text.trim_prefix("\u{feff}").lines() {
    draft.read_line(line.trim()) catch problem {
      fail BadMap { line: index + 1, reason: problem.reason }
    }
  }

  name = draft.name else fail lacking("a line such as `name: Tern Inlet`")
  metres_per_square = draft.scale else fail lacking("a line such as `metres per square: 25`")
  base = draft.base else fail lacking("an @ for the crew's base")
  if draft.buildings.is_empty() { fail lacking("a building with a dwelling") }
  Hamlet.new(
    name,
    metres_per_square,
    Ground.new(draft.rows),
    base,
    draft.buildings,
    draft.landmarks,
  )
}

fn lacking(what: Str) -> BadMap { BadMap { line: none, reason: "the map needs {what}" } }

fn Draft.read_line(edit self, line: Str) {
  if line.is_empty() or line.starts_with("//") { return }
  if line.strip_prefix("|") is some(row) { return @read_row(row) }

  (key, rest) = line.cut(':')
  value = (rest else "").trim()
  match key {
    "name" if @name is none => {
      if value.is_empty() { fail Problem { reason: "the name is blank" } }
      @name = value
    }
    "metres per square" if @scale is none => @scale = Scale.of(whole_number(value))
      else fail Problem { reason: "a square has to be 1 to 10,000 metres across" }
    "name" | "metres per square" => fail Problem { reason: "`{key}` is given twice" }
    else => fail Problem { reason: "expected `name:`, `metres per square:` or a row between bars" }
  }
}

fn whole_number(text: Str) -> Int {
  text.to_int() else fail Problem { reason: "expected a whole number, but found `{text}`" }
}

fn Draft.read_row(edit self, line: Str) {
  (drawing, some(listing)) = line.cut('|')
    else fail Problem { reason: "the row needs a closing bar" }
  var row = List<Terrain>(), lots = List<Square>()
  for symbol in drawing.chars {
    square = Square { column: row.size, row: @rows.size }
    row.push(terrain_of(symbol) else fail Problem { reason: "`{symbol}` isn't one of . ~ # = @ o" })
    if symbol == 'o' { lots.push(square) }
    if symbol == '@' {
      if @base is not none { fail Problem { reason: "there's a second @" } }
      @base = square
    }
  }

  if @rows.first() is some(first) and first.size != row.size {
    fail Problem { reason: "the row is {row.size} squares wide, but the first is {first.size}" }
  }

  entries = listing.split(';').filter(entry => not entry.is_blank())
  if entries.size != lots.size {
    drawn = lots.size.with_noun("building", "buildings")
    fail Problem { reason: "the row draws {drawn}, but lists {entries.size}" }
  }

  for index, entry in entries { @read_building(entry, lots[index]) }
  @rows.push(row)
}

fn Draft.read_building(edit self, entry: Str, square: Square) {
  if entry.count("=") > 1 {
    fail Problem {
      reason: "`{entry.trim()}` has more than one =. A name can't contain one, and a comment needs a line of its own",
    }
  }

  (before, after) = entry.cut('=')
  name = unicode.trim(before)
  if after is none or name.is_empty() {
    fail Problem { reason: "expected NAME=DWELLINGS, but found `{entry.trim()}`" }
  }

  count = whole_number((after else "").trim())
  if count == 0 { return @landmarks.push(Landmark { name, square }) }
  dwellings = Dwellings.of(count)
    else fail Problem { reason: "{name} has to have 0 to 10,000 dwellings" }

  // The lists and the saved plan know a building by its name.
  if @building_names.has(name) { fail Problem { reason: "two buildings are named {name}" } }
  @building_names.add(name)
  @buildings.push(Building { name, square, dwellings })
}
