// What one worker is handed: a numbered list, and the paths to draw on its map.
import ./ground { Square }
import ./hamlet { Hamlet }
import ./lists { Round }
import ./plan { Plan }
import ./walking { squares_between }
import ./work { Count }

// `when` is such as "day 2", and `left` counts dwellings. The finished buildings come after the
// stops.
pub data Line { building: Size, left: Count, when: Text }

pub data Sheet { lines: List<Line>, trail: Set<Square> = Set() }

// Whether a sheet has these stops and then the area's finished buildings, with what's left of each.
pub spec fn Sheet.lists(self, hamlet: Hamlet, plan: Plan, owner: Size?, stops: [Size]) -> Bool {
  @lines.map(line => line.building) == stops + plan.finished_of(hamlet, owner)
    and every line in @lines { line.left == plan.work.left_at(hamlet, line.building) }
}

pub fn Sheet.of(hamlet: Hamlet, plan: Plan, worker: Size, round: Round) -> Sheet {
  claim result.lists(hamlet, plan, worker, round.stops)

  var spans = Map<Size, (Int, Int)>()
  for index, day in round.days {
    number = plan.today + index
    for building in day.visits { spans.get_or_insert(building, (number, 0)).1 = number }
  }

  lines = (round.stops + plan.finished(hamlet, worker)).map(
    building => Line.new(hamlet, plan, building, span_text(spans.get(building)))
  )
  Sheet { lines, trail: trail_of(hamlet, round) }
}

// The list of the buildings that nobody has.
pub fn Sheet.unassigned(hamlet: Hamlet, plan: Plan, stops: [Size]) -> Sheet {
  claim result.lists(hamlet, plan, none, stops)

  Sheet {
    lines: (stops + plan.finished(hamlet, none)).map(building => {
      Line.new(hamlet, plan, building, if hamlet.has_path_to(building) { "" } else { "no path" })
    }),
  }
}

fn Line.new(hamlet: Hamlet, plan: Plan, building: Size, when_if_left: Str) -> Line {
  left = plan.work.left(hamlet, building)
  Line { building, left, when: if left == 0 { "done" } else { when_if_left } }
}

pub fn Line.is_stop(self) -> Bool { @left > 0 }

// A finished building has its plain count, since "0 of 10" beside "done" would say the opposite.
pub fn Line.dwellings(self, hamlet: Hamlet) -> Text {
  all = hamlet.buildings[@building].dwellings
  if 0 < @left < all { "{@left} of {all}" } else { "{all}" }
}

// Returns the number of the line in this row, which is blank if it's no stop. A list and its map
// have to agree, so both take their numbers from here.
pub fn Sheet.number(self, row: Size) -> Text {
  if @lines[row].is_stop() { "{row + 1}" } else { "" }
}

fn span_text(span: (Int, Int)?) -> Text {
  (first, last) = span else return "no path"
  if first == last { "day {first}" } else { "days {first}-{last}" }
}

fn trail_of(hamlet: Hamlet, round: Round) -> Set<Square> {
  var trail = Set<Square>()
  for day in round.days {
    var here = hamlet.base
    for place in day.visits + [hamlet.base_place()] {
      next = hamlet.places[place] else panic("a day has only stops with a path")
      if next != here {
        trail.extend(squares_between(hamlet.ground.paths, here, next))
      }

      here = next
    }
  }

  trail
}
