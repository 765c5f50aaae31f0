import ./helpers { drawn, painted, seeded_drawing, seeded_plan }
import ./terms { Terms }

// Returns the crew leader's page, and then each worker's.
fn printed(hamlet: Hamlet, plan: Plan) -> List<Text> {
  text = pages(hamlet, plan, Lists.of(hamlet, plan)).text()
  text.split_text("<section>").list()[1..].map(section => Text(section))
}

test "a worker's page has the estimate, and the same numbers on its map and its list" {
  page = printed(drawn("2.1.3~1\n####@~~"), painted("A.AA"))[1]
  expect page.contains(
    "6 dwellings and 400 m on foot take about 0.4 of the 3 days before the plane."
  )
  expect page.contains("Getting to the stops that have no path is not counted.")
  for part in [
    "<td>1</td><td>H2</td><td>3</td><td>day 1</td><td>☐ ☐ ☐ </td>",
    "<td>2</td><td>H0</td><td>2</td><td>day 1</td><td>☐ ☐ </td>",
    "<td>3</td><td>H3</td><td>1</td><td>no path</td><td>☐ </td>",
    `<text x="90" y="13" font-size="11" fill="black">1</text>`,
    `<text x="10" y="13" font-size="11" fill="black">2</text>`,
  ] {
    expect page.contains(part)
  }
}

test "a name is never read as markup" {
  var plan = Plan.new(1)
  plan.add_worker("<b>Ada & Bo")
  expect printed(drawn("@1"), plan)[1].contains("&lt;b&gt;Ada &amp; Bo")
}

test "every dwelling is printed once, on its worker's page or as unassigned" (seed: u16) {
  cove = drawn(seeded_drawing(seed))
  plan = seeded_plan(cove, seed)
  sections = printed(cove, plan)
  expect sections.size == 1 + plan.workers.size
  expect sections.sum(page => page.count("☐"))
    == cove.buildings.sum(building => Int(building.dwellings))
  for index, building in cove.buildings {
    own_page = if plan.owners[index] is some(worker) { worker + 1 } else { 0 }
    for number, page in sections {
      expect page.count("<td>{building.name}</td><td>{building.dwellings}</td>")
        == if number == own_page { 1 } else { 0 }
    }
  }
}

test "each page has its worker's name and days, and their stops in order with the day of each" (
  seed: u16,
  terms: Terms,
) {
  cove = drawn(seeded_drawing(seed))
  var plan = seeded_plan(cove, seed)
  plan.terms = terms
  sections = printed(cove, plan)
  for worker, name in plan.workers {
    page = sections[worker + 1]
    round = Round.of(cove, terms, plan.area(worker))
    days = "{terms.in_days(round.load)} of"
    expect page.starts_with("<h1>{name}:")
      and page.contains("take about {days} the {terms.days} day")
    expect sections[0].contains(
      "<td>{name}</td><td>{cove.dwellings_in(round.stops)}</td><td>{days} {terms.days}, {round.verdict.words}</td>"
    )
    for at, stop in round.stops {
      building = cove.buildings[stop]
      first = round.days.find_where(day => day.visits.has(stop))
      last = round.days.find_last_where(day => day.visits.has(stop))
      when: Text = match (first, last) {
        (some(from), some(to)) if from < to => "days {from + 1}-{to + 1}"
        (some(only), _) => "day {only + 1}"
        else => "no path"
      }

      expect page.contains(
        "<td>{at + 1}</td><td>{building.name}</td><td>{building.dwellings}</td><td>{when}</td>"
      )
    }
  }
}
