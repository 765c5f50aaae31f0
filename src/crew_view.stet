// The panel beside the map, with each worker's load.
import extra/term_ui as ui
import extra/tui { Color, Run, Style }
import ./app { App }
import ./lists { Round, Warning }
import ./palette
import ./terms { Terms }

// A load's bar has this many cells before the plane's mark, and this many after it.
const cells_in_time = 8
const cells_late = 2

// A worker's load has the colour of their first warning.
table load_color(warning: Warning?) -> Color {
  none                              => :green
  some(:late)                       => :red
  some(:overtime) or some(:no_path) => :yellow
}

// The rows under a worker's name. The first has their load, and as much of the verdict as fits.
type Estimate { first: List<Run>, rest: Run? }

pub fn show(app: App) {
  if app.plan.terms.short_day_hours is some(hours) {
    ui.label("Last day: {hours.with_noun("hour", "hours")}")
  }

  ui.with_size((columns, rows) => workers(app, columns, rows - 1))
  heading(app, none, "Unassigned", app.lists.unassigned)
}

// Shows the page of the crew that has the chosen worker.
fn workers(app: App, columns: Int, rows: Int) {
  count = app.plan.workers.size
  if count == 0 {
    return ui.text("Press n to add each worker, and then paint their areas.")
  }

  estimates = app.lists.rounds.map(round => estimate(app.plan.terms, round, columns))
  heights = estimates.map(each => if each.rest is none { 2 } else { 3 })
  (first, end) = page_with(app.brush else 0, heights, rows)
  for worker in first..end {
    heading(app, worker, app.plan.workers[worker], app.lists.rounds[worker].stops)
    ui.styled_text(estimates[worker].first, wraps: false)
    if estimates[worker].rest is some(rest) {
      ui.label(rest.text, style: rest.style, align: :right)
    }
  }

  if end - first < count {
    ui.label("{first + 1}-{end} of {count}, tab for more", style: Style { dim: true })
  }
}

// Returns where the chosen worker's page begins and ends. Each has all who fit, and at least one.
fn page_with(chosen: Size, heights: [Int], rows: Int) -> (Size, Size) {
  var first: Size = 0, used = 0
  for worker, height in heights {
    if worker > first and used + height > rows {
      if worker > chosen { return (first, worker) }
      (first, used) = (worker, 0)
    }

    used += height
  }

  (first, heights.size)
}

fn heading(app: App, owner: Size?, name: Str, buildings: [Size]) {
  is_brush = app.brush == owner
  ui.row(gap: 1, () => {
    ui.label("{if is_brush { "▸" } else { " " }}{palette.tag(owner)} ", style: palette.badge(owner))
    ui.label(name, style: Style { bold: is_brush, underline: is_brush }, width: :fill)
    dwellings = app.plan.work.left_in(app.hamlet.value, buildings)
    if owner is some(worker) and app.piece_counts[worker] > 1 {
      ui.label("{dwellings} in {app.piece_counts[worker]} pieces", style: Style { color: :yellow })
    } else {
      ui.label(dwellings.with_noun("dwelling", "dwellings"))
    }
  })
}

fn estimate(terms: Terms, round: Round, columns: Int) -> Estimate {
  filled = (cells_in_time * round.load).ceil_div(terms.minutes_before_plane())
  style = Style { color: load_color(round.warnings.first()) }
  figure = "{terms.in_days(round.load).pad_start(4)} days ".pad_end(11)
  (beside, rest) =
    split_to_fit(round.verdict(), columns - cells_in_time - 1 - cells_late - figure.size)
  Estimate {
    first: [
      Run { text: bar(filled, cells_in_time), style },
      Run { text: "│" },
      Run { text: bar(filled - cells_in_time, cells_late), style },
      Run { text: figure },
      Run { text: beside, style },
    ],
    rest: rest.map(text => Run { text, style }),
  }
}

// Returns as many of a verdict's parts as there's room for, and then any that are left over.
fn split_to_fit(verdict: [Str], room: Int) -> (Text, Text?) {
  whole = verdict.join(", ")
  if whole.size <= room { return (whole, none) }
  for count in reverse 1..verdict.size {
    first = "{verdict[..count].join(", ")},"
    if first.size <= room { return (first, verdict[count..].join(", ")) }
  }

  ("", whole)
}

fn bar(filled: Int, cells: Size) -> Text { "▆".repeat(filled.clamp(0, cells)).pad_end(cells) }
