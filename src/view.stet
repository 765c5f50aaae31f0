// What the screen shows, and what each key does.
import extra/term_ui as ui
import extra/tui { Frame, Run, Style }
import ./advice_view
import ./app { Advice, App, Naming, Question, Reading }
import ./crew_view
import ./map_view
import ./marking { Marking }
import ./marking_view
import ./sheet_view
import ./terms { Term }

const crew_width = 32
const list_width = 38

pub fn show(edit app: App) {
  if app.wants_advice {
    app.advise()
    if app.mode is :painting { app.notice = advice_view.why_none(app) }
  }

  ui.intercept_keys(_ => {
    app.notice.clear()
    false
  })

  if not app.save_failure.is_empty() { ui.label(app.save_failure, style: ui.theme().error) }
  match copy app.mode {
    :painting => painting_screen(edit app)
    :asking(question) => {
      painting_screen(edit app)
      question_dialog(edit app, question)
    }
    :naming(naming) => {
      painting_screen(edit app)
      naming_dialog(edit app, naming)
    }
    :terms(term) => {
      painting_screen(edit app)
      terms_dialog(edit app, term)
    }
    :advice(advice) => advice_screen(edit app, advice)
    :reading(reading) => reading_screen(edit app, reading)
    :marking(marking) => marking_screen(edit app, marking)
  }
}

fn map_panel(app: App, draw: fn(edit Frame)) {
  ui.panel(app.hamlet.name, width: :fill, () => {
    ui.canvas(draw)
    if app.plan.work.summary(app.hamlet.value) is some(total) {
      ui.label("In all, {total}", align: :right)
    }

    if app.are_pages_out_of_date {
      ui.label("Pages out of date", style: Style { color: :yellow, bold: true }, align: :right)
    }
  })
}

fn map_and_crew(app: App, draw: fn(edit Frame)) {
  ui.row(height: :fill, () => {
    map_panel(app, draw)
    days = app.plan.terms.days.with_noun("day", "days")
    heading = if app.plan.today == 1 {
      "Plane in {days}"
    } else {
      "Day {app.plan.today}, plane in {days}"
    }

    ui.panel(heading, width: :fixed(crew_width), () => crew_view.show(app))
  })
}

fn painting_screen(edit app: App) {
  map_and_crew(app, (edit frame) => {
    hamlet = app.hamlet.value
    var overlay = map_view.areas(hamlet, app.plan.value)
    overlay.restyle(hamlet, app.block(), style => Style { ..style, bold: true, underline: true })
    map_view.draw(edit frame, hamlet, overlay, hamlet.buildings[app.cursor].square)
  })

  status_line(app)
  painting_keys(edit app)
}

fn status_line(app: App) {
  if not app.notice.is_empty() { return ui.text(app.notice, style: Style { bold: true }) }
  building = app.hamlet.buildings[app.cursor]
  all = building.dwellings.with_noun("dwelling", "dwellings")
  dwellings: Text = match app.plan.work.left(app.hamlet.value, app.cursor) {
    0 => "{all} done"
    left if left < building.dwellings => "{left} of {all} left"
    else => all
  }

  owner = if app.plan.owners[app.cursor] is some(worker) {
    app.plan.workers[worker]
  } else {
    "unassigned"
  }

  path = if app.hamlet.has_path_to(app.cursor) { "" } else { ", no path" }
  block = app.block().size.with_noun("building", "buildings")
  ui.label("{building.name}: {dwellings}, {owner}{path}. Its block has {block}.")
}

fn help_line(keys: [(Str, Str)]) {
  var runs = List<Run>()
  for (key, action) in keys {
    runs.push(Run { text: key, style: Style { bold: true } })
    runs.push(Run { text: " {action}  ", style: Style { dim: true } })
  }

  ui.styled_text(runs)
}

fn painting_keys(edit app: App) {
  help_line([
    ("arrows , .", "move"),
    ("g", "next gap"),
    ("tab A-Z", "worker"),
    ("x", "eraser"),
    ("space", "paint"),
    ("b", "block"),
  ])
  if ui.is_pressed(:up) { app.move(:north) }
  if ui.is_pressed(:down) { app.move(:south) }
  if ui.is_pressed(:left) { app.move(:west) }
  if ui.is_pressed(:right) { app.move(:east) }
  if ui.is_pressed(:char('.')) { app.step(1) }
  if ui.is_pressed(:char(',')) { app.step(-1) }
  if ui.is_pressed(:char('g')) { app.go_to_unassigned() }
  if ui.is_pressed(:tab) { app.cycle_brush(1) }
  if ui.is_pressed(:tab, mods: :shift) { app.cycle_brush(-1) }
  for worker, key in "ABCDEFGHIJKLMNOPQRSTUVWXYZ".bytes {
    if ui.is_pressed(:char(Char(key))) { app.choose_brush(worker) }
  }

  if ui.is_pressed(:char('x')) { app.choose_brush(none) }
  if ui.is_pressed(:char(' ')) { app.paint_building() }
  if ui.is_pressed(:char('b')) { app.paint_block() }

  help_line([
    ("u y", "undo/redo"),
    ("n", "new"),
    ("r", "name"),
    ("d", "drop"),
    ("t", "time"),
    ("s", "suggest"),
    ("v", "list"),
    ("p", "print"),
    ("q", "quit"),
  ])
  if ui.is_pressed(:char('u')) { app.undo() }
  if ui.is_pressed(:char('y')) { app.redo() }
  if ui.is_pressed(:char('n')) { app.begin_adding() }
  if ui.is_pressed(:char('r')) { app.begin_renaming() }
  if ui.is_pressed(:char('d')) { app.ask_to_drop() }
  if ui.is_pressed(:char('t')) { app.choose_term(:days) }
  if ui.is_pressed(:char('s')) { app.wants_advice = true }
  if ui.is_pressed(:char('v')) { app.read_list() }
  if ui.is_pressed(:char('p')) { app.wants_printout = true }
  if ui.is_pressed(:char('q')) { ui.quit() }

  help_line([("m", "mark what's done"), ("e", "end the day")])
  if ui.is_pressed(:char('m')) { app.begin_marking() }
  if ui.is_pressed(:char('e')) { app.ask_to_end_day() }
}

fn advice_screen(edit app: App, advice: Advice) {
  proved require app.mode is :advice(current) and current == advice

  // Enter makes the suggestion that the list marks, and no other key changes the plan.
  claim last ui.list returned row
    and row < advice.suggestions.size
    and app.plan.value
      == if ui.is_pressed(key: :enter) returned true {
        advice.suggestions[row].relief.plan
      } else {
        old app.plan.value
      }

  map_and_crew(
    app,
    (edit frame) => advice_view.draw_map(edit frame, app, advice.suggestions[advice.chosen]),
  )
  advice_view.show(edit app, advice)
  help_line([("↑ ↓", "choose"), ("enter", "make this transfer"), ("esc", "back to painting")])
  if ui.is_pressed(:enter) { app.take_advice() }
  if ui.is_pressed(:escape) { app.back_to_painting() }
}

fn reading_screen(edit app: App, reading: Reading) {
  proved require app.mode is :reading(current) and identical(current, reading)

  ui.row(height: :fill, () => {
    map_panel(app, (edit frame) => sheet_view.draw_map(edit frame, app, reading))
    ui.panel(list_title(app), width: :fixed(list_width), () => sheet_view.show(edit app, reading))
  })

  help_line([("↑ ↓", "stop"), ("tab", "next worker"), ("esc", "back to painting")])
  if ui.is_pressed(:escape) { app.back_to_painting() }
  if ui.is_pressed(:tab) { app.cycle_brush(1) }
}

fn list_title(app: App) -> Text {
  if app.brush is some(worker) { "{app.plan.workers[worker]}'s list" } else { "Unassigned" }
}

fn marking_screen(edit app: App, marking: Marking) {
  rows = app.rows_to_mark(marking)
  ui.row(height: :fill, () => {
    map_panel(app, (edit frame) => marking_view.draw_map(edit frame, app, rows, marking.chosen))
    ui.panel(list_title(app), width: :fixed(list_width), () => {
      marking_view.show(edit app, rows, marking.chosen)
    })
  })

  ui.label(app.notice, style: Style { bold: true })
  help_line([("↑ ↓", "building"), ("← →", "fewer/more done"), ("space", "finish or clear")])
  if ui.is_pressed(:left) { app.count(-1) }
  if ui.is_pressed(:right) { app.count(1) }
  if ui.is_pressed(:char(' ')) { app.finish_or_clear() }

  help_line([("u y", "undo/redo"), ("tab", "next worker"), ("esc", "back to painting")])
  if ui.is_pressed(:char('u')) { app.undo() }
  if ui.is_pressed(:char('y')) { app.redo() }
  if ui.is_pressed(:tab) { app.cycle_brush(1) }
  if ui.is_pressed(:escape) { app.back_to_painting() }
}

fn question_dialog(edit app: App, question: Question) {
  ui.dialog("question", "Are you sure?", () => {
    match question {
      :drop(worker) => {
        left = app.plan.work.left_in(app.hamlet.value, app.lists.rounds[worker].stops)
        ui.text(
          "Drop {app.plan.workers[worker]}, who has {left.with_noun("dwelling", "dwellings")} left?"
        )
      }
      :end_day => ui.text("End day {app.plan.today}?")
    }

    help_line([("enter", "go ahead"), ("esc", "cancel")])
    if ui.is_pressed(:enter) { app.go_ahead() }
    if ui.is_pressed(:escape) { app.back_to_painting() }
  })
}

fn naming_dialog(edit app: App, naming: Naming) {
  ui.dialog("naming", "Worker's name", () => {
    var typed = copy naming.typed
    is_entered = ui.text_input("name", edit typed)
    app.type_name(typed)
    ui.label(naming.problem, style: ui.theme().error)
    help_line([("enter", "done"), ("esc", "cancel")])
    if is_entered { app.finish_naming() }
    if ui.is_pressed(:escape) { app.back_to_painting() }
  })
}

fn terms_dialog(edit app: App, chosen: Term) {
  ui.dialog("terms", "Time", width: :fixed(40), () => {
    row = ui.list("terms", Term.all.size, Int(chosen), height: :fixed(Term.all.size), index => {
      term = Term.all[index]
      ui.label("{term.title.pad_end(29)}{app.plan.terms.shown(term).pad_start(5)}")
    })

    app.choose_term(Term.all[row])
    help_line([("↑ ↓", "choose"), ("← →", "change"), ("esc", "done")])
    if ui.is_pressed(:left) { app.adjust(chosen, -1) }
    if ui.is_pressed(:right) { app.adjust(chosen, 1) }
    if ui.is_pressed(:escape) or ui.is_pressed(:enter) { app.back_to_painting() }
  })
}
