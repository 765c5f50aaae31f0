import random
import ./ground { Direction }
import ./helpers {
  cove, drawn, far, in_words, painted, parsed, plain_warnings, plainly_left, ring, seeded_drawing,
  seeded_plan, seeded_work, street_of_101, tern_inlet, with_done, worked_plan,
}

// Returns the crew leader's page, and then each worker's.
fn printed(hamlet: Hamlet, plan: Plan) -> List<Text> {
  text = pages(hamlet, plan, Lists.of(hamlet, plan)).text()
  text.split_text("<section>").list()[1..].map(section => Text(section))
}

test "a worker's page has the estimate, and the same numbers on its map and its list" {
  page = printed(drawn("2.1.3~1\n####@~~"), painted("A.AA"))[1]
  expect page.contains(
    "6 dwellings and 400 m on foot take about 0.4 of the 3 days before the plane."
  )
  expect page.contains("Getting to the stops that have no path is not counted.")
  for part in [
    "<td>1</td><td>H2</td><td>3</td><td>day 1</td><td>☐ ☐ ☐ </td>",
    "<td>2</td><td>H0</td><td>2</td><td>day 1</td><td>☐ ☐ </td>",
    "<td>3</td><td>H3</td><td>1</td><td>no path</td><td>☐ </td>",
    `<text x="90" y="13" font-size="11" fill="black">1</text>`,
    `<text x="10" y="13" font-size="11" fill="black">2</text>`,
  ] {
    expect page.contains(part)
  }
}

test "a page begins its loop at the stop that gets it done in time" {
  var plan = painted("AAA")
  plan.terms.days = 2
  page = printed(parsed(ring), plan)[1]
  expect page.contains("take about 1.9 of the 2 days") and page.contains("<td>1</td><td>Camp</td>")
}

// Returns the rows of a page's last table, without its heading.
fn listed(page: Str) -> List<Text> {
  table_rows = page.split_text("<table>").list().last() else panic("there's always one part")
  table_rows.lines().filter(line => line.contains("<td>")).map(line => {
    line.trim().replace("<tr><td>", "").replace("</td></tr>", "").replace("</td><td>", "|")
  })
}

test "a worker's page has boxes for what's left, and ends with what's finished" {
  page = printed(parsed(cove), with_done(painted("AAABB"), [10, 3]))[1]
  expect page.contains("12 dwellings and 300 m on foot take about 0.6 of")
  expect listed(page)
    == ["1|H2|7 of 10|day 1|{"☐ ".repeat(7)}", "2|H3|5|day 1|{"☐ ".repeat(5)}", "|H1|10|done|"]
  expect drawings(page)[0].badges.map(badge => copy badge.text) == ["1", "2", "@"]
}

test "the printed list of what's unassigned has boxes for what's left, and ends with what's finished" {
  page = printed(parsed(cove), with_done(painted("...AA"), [10, 3]))[0]
  expect page.contains("Unassigned: 12 dwellings")
  expect listed(page)
    == ["1|H2|7 of 10||{"☐ ".repeat(7)}", "2|H3|5||{"☐ ".repeat(5)}", "|H1|10|done|"]
}

test "the crew leader's page has the total, each area's done and left, and a tick for what's finished" {
  hamlet = parsed(cove)
  page = printed(hamlet, with_done(painted("AAAB."), [10, 3, 0, 0, 1]))[0]
  for part in [
    "14 of 28 done",
    "<th>Worker</th><th>Done</th><th>Left</th>",
    "<td>Worker A</td><td>13</td><td>12</td>",
    "<td>Worker B</td><td>0</td><td>2</td>",
  ] {
    expect page.contains(part)
  }

  expect drawings(page)[0].badges.map(badge => copy badge.text) == ["✓", "A", "A", "B", "✓", "@"]
  expect not printed(hamlet, painted("AAAB."))[0].contains("done")
}

test "a page counts its days from today" {
  var plan = with_done(painted("AAABB"), [2])
  plan.today = 2
  days = listed(printed(parsed(cove), plan)[1]).map(row => Text(row.split('|').list()[3]))
  expect days == ["day 2", "day 2", "days 2-3"]
}

test "with a short last day, each page has the real time before the plane" {
  (days, hours, time, anas_verdict, bens_verdict) = each(
    (3, 1, "2 days and 1 hour", "on time", "no path"),
    (2, 2, "1 day and 2 hours", "on time", "no path"),
    (2, 1, "1 day and 1 hour", "late", "no path"),
    (1, 2, "2 hours", "late", "no path"),
    (1, 1, "1 hour", "late", "late, no path"),
  )

  var plan = painted("AAABB")
  plan.terms = Terms { days, short_day_hours: hours }
  [leaders, anas, bens] = printed(parsed(cove), plan) else panic("there should be three")
  expect leaders.contains("<td>1.3 days of {time}, {anas_verdict}</td>")
  expect leaders.contains("<td>0.2 days of {time}, {bens_verdict}</td>")
  expect anas.contains("take about 1.3 days of the {time} before the plane.")
  expect bens.contains("take about 0.2 days of the {time} before the plane.")
  expect anas.contains("That&#39;s more than there&#39;s time for.") == (anas_verdict == "late")

  // A list's days are still full ones.
  expect listed(anas).map(row => Text(row.split('|').list()[3])) == ["day 1", "day 1", "day 2"]
}

const late_sentence = "That&#39;s more than there&#39;s time for."
const no_path_sentence = "Getting to the stops that have no path is not counted."

const overtime_sentence =
  "Some stops take more than a working day to reach, visit and walk back from."

test "the crew leader's page has each of a worker's warnings, and their own has each sentence" {
  (letters, days, cell, sentences) = each(
    ("AA", 3, "1.2 of 3, no path, overtime", "{no_path_sentence} {overtime_sentence}"),
    (
      "AA",
      1,
      "1.2 of 1, late, no path, overtime",
      "{late_sentence} {no_path_sentence} {overtime_sentence}",
    ),
    ("A.", 3, "1.1 of 3, overtime", Text(overtime_sentence)),
  )

  var plan = painted(letters)
  plan.terms.days = days
  [leaders, anas] = printed(parsed(far), plan) else panic("there should be two")
  expect leaders.contains("<td>{cell}</td>") and anas.contains("before the plane. {sentences}</p>")
}

test "a name is never read as markup" {
  var plan = Plan.new(1)
  plan.add_worker("<b>Ada & Bo")
  expect printed(drawn("@1"), plan)[1].contains("&lt;b&gt;Ada &amp; Bo")
}

test "every dwelling is printed once, on its worker's page or as unassigned" (seed: u16) {
  hamlet = drawn(seeded_drawing(seed))
  plan = seeded_plan(hamlet, seed)
  sections = printed(hamlet, plan)
  expect sections.size == 1 + plan.workers.size
  expect sections.sum(page => page.count("☐"))
    == hamlet.buildings.sum(building => Int(building.dwellings))
  for index, building in hamlet.buildings {
    own_page = if plan.owners[index] is some(worker) { worker + 1 } else { 0 }
    for number, page in sections {
      expect page.count("<td>{building.name}</td><td>{building.dwellings}</td>")
        == if number == own_page { 1 } else { 0 }
    }
  }
}

test "once work is done, each building is still printed once, with a box for each dwelling left" (
  seed: u16,
) {
  hamlet = drawn(seeded_drawing(seed).replace("2", "4"))
  plan = worked_plan(hamlet, seed)
  var names = List<Text>()
  for number, page in printed(hamlet, plan) {
    var stops = 0
    if not page.contains("<th>Stop</th>") { continue }
    for at, row in listed(page) {
      cells = row.split('|').list()
      building = hamlet.buildings.find_where(each => each.name == cells[1]) else panic("no {row}")
      left = plainly_left(hamlet, plan.work, building)
      if left > 0 { stops += 1 }
      expect plan.owners[building] == Size.of(number - 1)
      expect cells[4].count("☐") == left and (cells[3] == "done") == (left == 0)
      expect if left == 0 { cells[0] == "" } else { cells[0] == "{stops}" and stops == at + 1 }
      names.push(cells[1])
    }
  }

  expect names.sorted() == hamlet.buildings.map(building => copy building.name).sorted()
}

// Returns the time before the plane, as the crew leader's table has it, and as a worker's page
// does.
fn time_in_words(terms: Terms) -> (Text, Text) {
  hours = terms.short_day_hours else return ("{terms.days}", terms.days.with_noun("day", "days"))
  earlier: Text = match terms.days {
    1 => ""
    2 => "1 day and "
    else => "{terms.days - 1} days and "
  }

  time = "{earlier}{hours} hour{if hours > 1 { "s" } else { "" }}"
  (time, time)
}

test "each page has its worker's name, days and warnings, and their stops in order with the day of each" (
  seed: u16,
  terms: Terms,
) {
  hamlet = drawn(seeded_drawing(seed))
  var plan = seeded_plan(hamlet, seed)
  plan.terms = terms
  sections = printed(hamlet, plan)
  for worker, name in plan.workers {
    page = sections[worker + 1]
    round = Round.of(hamlet, plan.work, terms, plan.area(worker))
    unit = if terms.short_day_hours is none { "" } else { " days" }
    days = "{terms.in_days(round.load)}{unit} of"
    warnings = plain_warnings(hamlet, terms, round)
    expect page.contains(late_sentence) == warnings.has("late")
    expect page.contains(no_path_sentence) == warnings.has("no path")
    expect page.contains(overtime_sentence) == warnings.has("overtime")
    (in_table, in_sentence) = time_in_words(terms)
    expect page.starts_with("<h1>{name}:")
      and page.contains("take about {days} the {in_sentence} before")
    expect sections[0].contains(
      "<td>{name}</td><td>{hamlet.dwellings_in(round.stops)}</td><td>{days} {in_table}, {in_words(warnings)}</td>"
    )
    for at, stop in round.stops {
      building = hamlet.buildings[stop]
      first = round.days.find_where(day => day.visits.has(stop))
      last = round.days.find_last_where(day => day.visits.has(stop))
      when: Text = match (first, last) {
        (some(from), some(to)) if from < to => "days {from + 1}-{to + 1}"
        (some(only), _) => "day {only + 1}"
        else => "no path"
      }

      expect page.contains(
        "<td>{at + 1}</td><td>{building.name}</td><td>{building.dwellings}</td><td>{when}</td>"
      )
    }
  }
}

fn between(text: Str, start: Str, end: Str) -> Str {
  (text.cut_text(start).1 else panic("there's no {start}")).cut_text(end).0
}

fn number(text: Str) -> F64 { text.to_float() else panic("{text} isn't a number") }

fn attribute(element: Str, name: Str) -> F64 { number(between(element, " {name}=\"", "\"")) }

// In the drawing's units, of which a square has 20.
data Frame { x: F64, y: F64, width: F64, height: F64 }

fn Frame.holds(self, x: F64, y: F64, radius: F64) -> Bool {
  @x + radius <= x <= @x + @width - radius and @y + radius <= y <= @y + @height - radius
}

data Badge { text: Text, x: F64, y: F64, points: F64 }

// One map of a page. `badges` are those that are whole inside its frame.
data Drawing { svg: Text, frame: Frame, points_per_unit: F64, badges: List<Badge> }

// Reads a page's maps, at the size that the style sheet gives them on paper that's 18 cm wide.
fn drawings(page: Str) -> List<Drawing> {
  points_per_cm = 72.0 / 2.54
  max_height = number(between(style.text(), "svg \{ width: 100%; max-height: ", "cm"))
  page.split_text("<svg").list()[1..].map(rest => {
    svg = rest.cut_text("</svg>").0
    view = between(svg, `viewBox="`, `"`).words().map(word => number(word))
    frame = Frame { x: view[0], y: view[1], width: view[2], height: view[3] }
    width = min(18.0 * points_per_cm, 0.75 * number(between(svg, "max-width: ", "px")))
    points_per_unit = min(width / frame.width, max_height * points_per_cm / frame.height)
    var badges = List<Badge>()
    for element in svg.lines().filter(line => line.contains("<circle")) {
      (x, y) = (attribute(element, "cx"), attribute(element, "cy"))
      text = between(between(element, "<text", "/text>"), ">", "<")
      points = attribute(element, "font-size") * points_per_unit
      if frame.holds(x, y, attribute(element, "r")) { badges.push(Badge { text, x, y, points }) }
    }

    Drawing { svg, frame, points_per_unit, badges }
  })
}

fn Drawing.can_read(self, square: Square, text: Str) -> Bool {
  (x, y) = (F64(square.column * 20 + 10), F64(square.row * 20 + 10))
  @badges.any(badge => badge.x == x and badge.y == y and badge.text == text and badge.points >= 6.0)
}

// A street of 120 squares from the base, with a house beside every fourth.
fn long_street(runs_down: Bool) -> Hamlet {
  houses = List.filled_by(30, at => "H{at}=1")
  rows = if runs_down {
    "|@.|\n" + houses.map(house => "|#.|\n|#.|\n|#o| {house}\n").join("|#.|\n")
  } else {
    "|@{"#".repeat(119)}|\n|{"...o".repeat(30)}| {houses.join("; ")}"
  }

  parsed("name: Strand\nmetres per square: 25\n{rows}")
}

test "a long street is printed whole, and then in parts whose numbers and letters can be read" {
  street = long_street(each(false, true))
  [leader, worker] = printed(street, painted("A".repeat(30))) else panic("there should be two")
  (areas, route) = (drawings(leader), drawings(worker))
  for at, house in street.buildings {
    expect route[1..].any(part => part.can_read(house.square, "{at + 1}"))
    expect areas[1..].any(part => part.can_read(house.square, "A"))
  }

  expect route[0].badges.size == 31 and areas[0].badges.size == 31
  expect style.text().contains("figure \{ margin: 1em 0; break-inside: avoid; }")
  expect worker.count("<table>") == 1 and worker.count("☐") == 30
}

test "a stop's number is whole on a page's list and on its map, though it has three digits" {
  street = street_of_101()
  page = printed(street, painted("A".repeat(101)))[1]
  expect listed(page)[99].starts_with("100|H100|")
  expect drawings(page).any(map => map.can_read(street.buildings[99].square, "100"))
}

test "the sample still has one map for each worker, and one for the crew leader" {
  inlet = tern_inlet()
  letters = inlet.buildings.map(building => ["A", "B", "C"][building.square.column / 15]).join("")
  plan = with_done(painted(letters), List.filled(each(0, 30), 1))
  expect printed(inlet, plan).map(page => drawings(page).size) == [1, 1, 1, 1]
}

// A map of any shape up to 90 squares a side, with one to a few hundred houses along its streets.
fn spread_out(seed: u16) -> Hamlet {
  var rng = random.new(seed), drawing = ""
  (width, height, rarity) = (2 + rng.below(89), 1 + rng.below(90), [25, 900][rng.below(2)])
  for row in 0..height {
    for column in 0..width {
      drawing.push(
        if row == 0 and column < 2 {
          "@1"[column]
        } else if column == 0 or row % 9 == 2 {
          '#'
        } else if rng.below(rarity) == 0 {
          '1'
        } else {
          "....~"[rng.below(5)]
        }
      )
    }

    drawing.add("\n")
  }

  drawn(drawing)
}

// The squares that one of a drawing's layers draws on. A layer is known by its colour.
fn Drawing.squares_in(self, colour: Str) -> Set<Square> {
  layer = @svg.lines().first_where(line => line.contains(colour)) else panic("no {colour}")
  Set.of(between(layer, ` d="`, `"`).split('M').list()[1..].map(piece => {
    (x, rest) = piece.cut(' ')
    y = (rest else panic("no y")).cut('h').0.cut('l').0
    Square { column: whole_number(x) / 20, row: whole_number(y) / 20 }
  }))
}

fn whole_number(text: Str) -> Int { text.to_int() else panic("{text} isn't a whole number") }

fn Frame.has(self, square: Square) -> Bool {
  @holds(F64(square.column * 20 + 10), F64(square.row * 20 + 10), 10.0)
}

fn expect_readable(hamlet: Hamlet, page: Str, labels: [(Square, Text)], trail: Set<Square>) {
  maps = drawings(page)
  (whole, parts) = (maps[0], maps[1..])
  expect maps.any(map => map.can_read(hamlet.base, "@"))
  expect whole.badges.size == labels.size + 1
  expect parts.is_empty() == labels.all(((square, text)) => whole.can_read(square, text))
  for (square, text) in labels {
    expect parts.is_empty() or parts.any(part => part.can_read(square, text))
  }

  var water = Set<Square>()
  for row, line in hamlet.ground.rows {
    for column, terrain in line {
      if terrain is :water | :bridge { water.add(Square { column, row }) }
    }
  }

  // A path is drawn as lines between squares, so a square by itself has none.
  paths = hamlet.ground.paths
  joined = paths.filter(square => Direction.all.any(side => paths.has(square.toward(side))))

  outlines = whole.svg.lines().filter(line => line.starts_with("<rect"))
  expect outlines.size == parts.size
  for at, part in parts {
    Frame { x, y, width, height } = part.frame
    expect page.contains(
      "<figure><figcaption>Part {at + 1} of {parts.size}</figcaption><svg{part.svg}"
    )
    expect outlines[at].starts_with(
      `<rect ` + "x=\"{x}\" y=\"{y}\" width=\"{width}\" height=\"{height}\""
    )
    expect outlines[at].ends_with(">{at + 1}</text>")
    expect attribute(outlines[at], "font-size") * whole.points_per_unit >= 6.0
    expect labels.any(((square, text)) => part.can_read(square, text))
    expect part.squares_in("#bfdcef") == water.filter(square => part.frame.has(square))
    expect part.squares_in("#b0b0b0") == joined.filter(square => part.frame.has(square))
    expect part.squares_in("#9c2f00") == trail.filter(square => part.frame.has(square))
  }
}

test "every number and mark can be read, on the whole map or else on a part that it outlines" (
  seed: u16,
) {
  hamlet = spread_out(seed)
  var rng = random.new(seed)
  letters = hamlet.buildings.map(_ => ["A", "A", "A", "A", "B", "."][rng.below(6)]).join("")
  plan = with_done(painted(letters), seeded_work(hamlet, seed).counts)
  sections = printed(hamlet, plan)
  marks = List.filled_by(letters.size, at => {
    mark: Text = if plan.work.counts[at] > 0 { "✓" } else { letters[at..at + 1].replace(".", "?") }
    (hamlet.buildings[at].square, mark)
  })

  expect_readable(hamlet, sections[0], marks, Set())
  for worker, round in Lists.of(hamlet, plan).rounds {
    numbers =
      List.filled_by(round.stops.size, at => (hamlet.buildings[round.stops[at]].square, "{at + 1}"))
    trail = Sheet.of(hamlet, plan, worker, round).trail
    expect_readable(hamlet, sections[worker + 1], numbers, trail)
  }
}
