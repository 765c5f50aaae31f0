// The list of suggested transfers, and how the chosen one looks on the map.
import extra/term_ui as ui
import extra/tui { Frame, Style }
import ./app { Advice, App }
import ./map_view { Mark }
import ./palette
import ./transfers { Suggestion }

pub fn show(edit app: App, advice: Advice) {
  count = advice.suggestions.size
  ui.panel("Transfers that ease the heaviest load", height: :fit, () => {
    chosen = ui.list("transfers", count, advice.chosen, height: :fixed(count), index => {
      ui.label(describe(app, advice.suggestions[index]))
    })

    if edit app.mode is :advice(current) { current.chosen = chosen }
  })
}

fn describe(app: App, suggestion: Suggestion) -> Text {
  transfer = suggestion.transfer
  first = app.hamlet.buildings[transfer.buildings[0]].name
  more = if transfer.buildings.size > 1 { " and {transfer.buildings.size - 1} more" } else { "" }
  giver = change(app, transfer.giver, suggestion.giver.load)
  taker = change(app, transfer.taker, suggestion.taker.load)
  "{giver} gives {taker}: {first}{more}"
}

fn change(app: App, worker: Size, load: Int) -> Text {
  terms = app.plan.terms
  before = terms.in_days(app.lists.rounds[worker].load)
  "{app.plan.workers[worker]} ({before}→{terms.in_days(load)} days)"
}

// Draws the map with an arrow on each building that would move.
pub fn draw_map(edit frame: Frame, app: App, suggestion: Suggestion) {
  hamlet = app.hamlet.value
  transfer = suggestion.transfer
  var overlay = map_view.areas(hamlet, app.plan.value)
  for building in transfer.buildings {
    overlay.marks[hamlet.buildings[building].square] = Mark {
      text: "→{palette.tag(transfer.taker)}",
      style: Style { ..palette.badge(transfer.taker), bold: true, reverse: true },
    }
  }

  map_view.draw(edit frame, hamlet, overlay, hamlet.buildings[transfer.buildings[0]].square)
}
