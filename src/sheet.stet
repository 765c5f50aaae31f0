// What one worker is handed: a numbered list, and the paths to draw on its map.
import ./ground { Square }
import ./hamlet { Hamlet }
import ./lists { Round }
import ./walking { squares_between }

// `when` is such as "day 2". A line's number is its position, counting from 1.
pub data Line { building: Size, when: Text }

pub data Sheet { lines: List<Line>, trail: Set<Square> = Set() }

pub fn Sheet.of(hamlet: Hamlet, round: Round) -> Sheet {
  claim result.lines.map(line => line.building) == round.stops

  var spans = Map<Size, (Int, Int)>()
  for index, day in round.days {
    for building in day.visits { spans.get_or_insert(building, (index + 1, 0)).1 = index + 1 }
  }

  lines = round.stops.map(building => Line { building, when: span_text(spans.get(building)) })
  Sheet { lines, trail: trail_of(hamlet, round) }
}

// The list of the buildings that nobody has.
pub fn Sheet.unassigned(hamlet: Hamlet, buildings: [Size]) -> Sheet {
  claim result.lines.map(line => line.building) == buildings

  Sheet {
    lines: buildings.map(building => Line {
      building,
      when: if hamlet.has_path_to(building) { "" } else { "no path" },
    }),
  }
}

fn span_text(span: (Int, Int)?) -> Text {
  (first, last) = span else return "no path"
  if first == last { "day {first}" } else { "days {first}-{last}" }
}

fn trail_of(hamlet: Hamlet, round: Round) -> Set<Square> {
  var trail = Set<Square>()
  for day in round.days {
    var here = hamlet.base
    for place in day.visits + [hamlet.base_place()] {
      next = hamlet.places[place] else panic("a day has only stops with a path")
      if next != here {
        trail.extend(squares_between(hamlet.ground.paths, here, next))
      }

      here = next
    }
  }

  trail
}
