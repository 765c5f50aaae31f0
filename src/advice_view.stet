// The list of suggested transfers, how the chosen one looks on the map, and what's said if there
// are none.
import extra/term_ui as ui
import extra/tui { Frame, Style }
import ./app { Advice, App }
import ./judge { may_move }
import ./map_view { Mark }
import ./palette
import ./suggestion { Move, Suggestion }

pub fn show(edit app: App, advice: Advice) {
  // The row that the list marks is the suggestion that Enter makes.
  claim if old app.mode is :advice(before) and before == advice {
    app.mode is :advice(now)
      and now.suggestions == advice.suggestions
      and last ui.list returned row
      and row == now.chosen
  }

  rows = advice.suggestions.sum(suggestion => suggestion.moves().size)
  eased = advice.suggestions[0].relief.transfer.giver
  heaviest = app.lists.heaviest()
  whose: Text = if heaviest.has(eased) { "the heaviest" } else { "{app.plan.workers[eased]}'s" }
  ui.panel("Transfers that ease {whose} load", height: :fit, () => {
    if not heaviest.has(eased) { ui.text(passed_over(app, heaviest)) }
    chosen = ui.list(
      "transfers",
      advice.suggestions.size,
      advice.chosen,
      height: :fixed(rows),
      index => {
        moves = advice.suggestions[index].moves()
        for at, move in moves {
          ui.label("{if at > 0 { "  then " } else { "" }}{describe(app, moves[..at], move)}")
        }
      },
    )

    app.choose_suggestion(chosen)
  })
}

fn passed_over(app: App, heaviest: [Size]) -> Text {
  names = heaviest.map(worker => copy app.plan.workers[worker]).join(" and ")
  "{names} {if heaviest.size == 1 { "has" } else { "have" }} the heaviest load, and couldn't be eased."
}

fn describe(app: App, earlier: [Move], move: Move) -> Text {
  transfer = move.transfer
  giver = change(app, earlier, transfer.giver, move.giver.load)
  taker = change(app, earlier, transfer.taker, move.taker.load)
  "{giver} gives {taker}: {app.hamlet.name_of(transfer.buildings)}"
}

fn change(app: App, earlier: [Move], worker: Size, load: Int) -> Text {
  var before = app.lists.rounds[worker].load
  for move in earlier {
    if move.transfer.giver == worker { before = move.giver.load }
    if move.transfer.taker == worker { before = move.taker.load }
  }

  terms = app.plan.terms
  "{app.plan.workers[worker]} ({terms.in_days(before)}→{terms.in_days(load)} days)"
}

// Draws the map with an arrow on each building that would move.
pub fn draw_map(edit frame: Frame, app: App, suggestion: Suggestion) {
  hamlet = app.hamlet.value
  var overlay = map_view.areas(hamlet, app.plan.value)
  for move in suggestion.moves() {
    for building in move.transfer.buildings {
      overlay.marks[hamlet.buildings[building].square] = Mark {
        text: "→{palette.tag(move.transfer.taker)}",
        style: Style { ..palette.badge(move.transfer.taker), bold: true, reverse: true },
      }
    }
  }

  focus = hamlet.buildings[suggestion.relief.transfer.buildings[0]].square
  map_view.draw(edit frame, hamlet, overlay, focus)
}

// Says why a search found no transfer.
pub fn why_none(app: App) -> Text {
  heaviest = app.lists.heaviest()
  first = heaviest.first() else return "Press n to add a worker first."
  if app.lists.rounds[first].stops.is_empty() {
    if app.plan.owners.all(owner => owner is none) { return "Paint an area first." }
    return "Every worker's area is finished, so there's nothing to move."
  }

  var others = List<Text>()
  for worker, name in app.plan.workers {
    if worker == first { continue }
    if heaviest.has(worker) and not has_any_to_give(app, worker) {
      others.push(why_not_eased(app, worker))
    } else if app.piece_counts[worker] > 1 {
      others.push("{name}'s area is in pieces.")
    }
  }

  reason = why_not_eased(app, first)
  if others.is_empty() { reason } else { "{reason}\n{others.join(" ")}" }
}

fn has_any_to_give(app: App, worker: Size) -> Bool {
  app.lists.rounds[worker].stops.any(stop => may_move(app.hamlet.value, app.plan.value, stop))
}

// This is for a worker who has the heaviest load, and at least one stop.
fn why_not_eased(app: App, worker: Size) -> Text {
  name = app.plan.workers[worker]
  stops = app.lists.rounds[worker].stops
  begun = stops.filter(stop => app.plan.work.is_begun(stop))
  stays: Text = if begun.is_empty() {
    ""
  } else {
    " Work has begun at {app.hamlet.name_of(begun)}, and whoever began a building finishes it."
  }

  match app.piece_counts[worker] {
    0 => {
      stop = app.hamlet.buildings[stops[0]].name
      left = if app.plan.area(worker).size > stops.size { " left" } else { "" }
      "{name} has the heaviest load, but no path reaches {stop}. Only a building with a path can move, and {name} has none{left}."
    }
    pieces if not has_any_to_give(app, worker) => {
      apart = if pieces > 1 { " That area is in pieces, too." } else { "" }
      "{name} has the heaviest load, but nothing that can move.{stays}{apart}"
    }
    1 => "No border transfer was found to ease {name}'s load, which is the heaviest.{stays}"
    else => "{name} has the heaviest load, but that area is in pieces. Join them first."
  }
}
