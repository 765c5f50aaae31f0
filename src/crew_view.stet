// The panel beside the map, with each worker's load.
import extra/term_ui as ui
import extra/tui { Color, Run, Style }
import ./app { App }
import ./lists { Round, Verdict }
import ./palette
import ./terms { Terms }

// A load's bar has this many cells before the plane's mark, and this many after it.
const cells_in_time = 8
const cells_late = 2

table verdict_color(verdict: Verdict) -> Color {
  :on_time              => :green
  :late                 => :red
  :long_day or :no_path => :yellow
}

pub fn show(app: App) {
  if app.plan.terms.short_day_hours is some(hours) {
    ui.label("Last day: {hours.with_noun("hour", "hours")}")
  }

  ui.with_size((_, rows) => workers(app, max((rows - 1) / 2, 1)))
  heading(app, none, "Unassigned", app.lists.unassigned)
}

// Shows the page of the crew that has the chosen worker.
fn workers(app: App, per_page: Int) {
  count = app.plan.workers.size
  if count == 0 {
    return ui.text("Press n to add each worker, and then paint their areas.")
  }

  first = (app.brush else 0) / per_page * per_page
  end = min(first + per_page, count)
  for worker in first..end {
    round = app.lists.rounds[worker]
    heading(app, worker, app.plan.workers[worker], round.stops)
    estimate(app.plan.terms, round)
  }

  if count > per_page {
    ui.label("{first + 1}-{end} of {count}, tab for more", style: Style { dim: true })
  }
}

fn heading(app: App, owner: Size?, name: Str, buildings: [Size]) {
  is_brush = app.brush == owner
  ui.row(gap: 1, () => {
    ui.label("{if is_brush { "▸" } else { " " }}{palette.tag(owner)} ", style: palette.badge(owner))
    ui.label(name, style: Style { bold: is_brush, underline: is_brush }, width: :fill)
    dwellings = app.plan.work.left_in(app.hamlet.value, buildings)
    if owner is some(worker) and app.piece_counts[worker] > 1 {
      ui.label("{dwellings} in {app.piece_counts[worker]} pieces", style: Style { color: :yellow })
    } else {
      ui.label(dwellings.with_noun("dwelling", "dwellings"))
    }
  })
}

fn estimate(terms: Terms, round: Round) {
  filled = (cells_in_time * round.load).ceil_div(terms.minutes_before_plane())
  style = Style { color: verdict_color(round.verdict) }
  ui.styled_text(
    [
      Run { text: bar(filled, cells_in_time), style },
      Run { text: "│" },
      Run { text: bar(filled - cells_in_time, cells_late), style },
      Run { text: "{terms.in_days(round.load).pad_start(4)} days ".pad_end(11) },
      Run { text: round.verdict.words, style },
    ],
    wraps: false,
  )
}

fn bar(filled: Int, cells: Size) -> Text { "▆".repeat(filled.clamp(0, cells)).pad_end(cells) }
