// The pages to print: one for the crew leader, and one for each worker. They're all one file, so a
// page from an older plan can't be left among them.
import markup
import ./ground { Square }
import ./hamlet { Hamlet }
import ./lists { Lists, Round, Warning, are_lists_of, is_round_of }
import ./paper_map
import ./plan { Plan, letter }
import ./sheet { Sheet }
import ./stamp
import ./terms { Terms }

const style: Html = embed "printout.html"

table explanation(warning: Warning) -> Str {
  :late     => "That's more than there's time for."
  :no_path  => "Getting to the stops that have no path is not counted."
  :overtime => "Some stops take more than a working day to reach, visit and walk back from."
}

// Returns all of sheets.html, which is the pages and then their stamp.
pub fn file(hamlet: Hamlet, plan: Plan, lists: Lists) -> Text {
  proved require are_lists_of(hamlet, plan, lists)
  claim result.starts_with(pages(hamlet, plan, lists).text())

  "{pages(hamlet, plan, lists).text()}\n{stamp.of(hamlet, plan)}\n"
}

pub fn pages(hamlet: Hamlet, plan: Plan, lists: Lists) -> Html {
  proved require are_lists_of(hamlet, plan, lists)

  // A page is made for each worker in turn, after the crew leader's.
  claim overview.calls.size == 1 and worker_page.calls.size == plan.workers.size
  claim before worker_page(worker: next) { next == worker_page.calls.size }

  var sections: List<Html> = [overview(hamlet, plan, lists)]
  for worker, round in lists.rounds { sections.push(worker_page(hamlet, plan, worker, round)) }
  """
    <!doctype html><meta charset="utf-8"><title>{hamlet.name}</title>
    {style}{sections}
    """
}

fn overview(hamlet: Hamlet, plan: Plan, lists: Lists) -> Html {
  proved require are_lists_of(hamlet, plan, lists)
  claim visiting_list.calls.size == 1
  claim before visiting_list(_, listed) { listed.lists(hamlet, plan, none, lists.unassigned) }

  var labels = Map<Square, Text>(), rows = List<Html>()
  for building, owner in plan.owners {
    labels[hamlet.buildings[building].square] = match owner {
      _ if plan.work.is_finished(hamlet, building) => "✓"
      some(worker) => "{letter(worker)}"
      none => "?"
    }
  }

  summary = plan.work.summary(hamlet)
  total: Html = if summary is some(text) { "<p>In all, {text}.</p>" } else { "" }
  headings: Html = if summary is none { "<th>Dwellings</th>" } else { "<th>Done</th><th>Left</th>" }
  for worker, round in lists.rounds {
    done: Html = if summary is none {
      ""
    } else {
      "<td>{plan.work.done_in(hamlet, plan.area(worker))}</td>"
    }

    dwellings = plan.work.left_in(hamlet, round.stops)
    days = "{load_text(plan.terms, round).in_table}, {round.verdict().join(", ")}"
    rows.push(
      "<tr><td>{letter(worker)}</td><td>{plan.workers[worker]}</td>{done}<td>{dwellings}</td><td>{days}</td></tr>\n"
    )
  }

  left = plan.work.left_in(hamlet, lists.unassigned).with_noun("dwelling", "dwellings")
  """
    <section><h1>{hamlet.name}</h1>{total}
    {paper_map.draw(hamlet, labels, Set())}
    <table><tr><th>Area</th><th>Worker</th>{headings}<th>Days</th></tr>
    {rows}</table>
    <h2>Unassigned: {left}</h2>
    {visiting_list(hamlet, Sheet.unassigned(hamlet, plan, lists.unassigned))}</section>

    """
}

fn worker_page(hamlet: Hamlet, plan: Plan, worker: Size, round: Round) -> Html {
  proved require is_round_of(hamlet, plan, worker, round)
  claim visiting_list.calls.size == 1
  claim before visiting_list(_, listed) { listed.lists(hamlet, plan, worker, round.stops) }

  sheet = Sheet.of(hamlet, plan, worker, round)
  var labels = Map<Square, Text>()
  for index, line in sheet.lines {
    if line.is_stop() {
      labels[hamlet.buildings[line.building].square] = sheet.number(index)
    }
  }

  dwellings = plan.work.left_in(hamlet, round.stops).with_noun("dwelling", "dwellings")
  load = load_text(plan.terms, round).in_sentence
  warnings = round.warnings.map(warning => explanation(warning)).join(" ")
  """
    <section><h1>{plan.workers[worker]}: area {letter(worker)} of {hamlet.name}</h1>
    <p>{dwellings} and {round.metres(hamlet).with_commas()} m on foot take about {load} before the plane. {warnings}</p>
    {paper_map.draw(hamlet, labels, sheet.trail)}
    <p>Each day starts and ends at @. Your paths are the dark ones, and north is up.</p>
    {visiting_list(hamlet, sheet)}</section>

    """
}

// A load against the time before the plane, for the crew leader's table and for a worker's page.
type LoadText { in_table: Text, in_sentence: Text }

fn load_text(terms: Terms, round: Round) -> LoadText {
  load = terms.in_days(round.load)
  match terms.days_and_hours() {
    none => LoadText {
      in_table: "{load} of {terms.days}",
      in_sentence: "{load} of the {terms.days.with_noun("day", "days")}",
    }

    // Beside a time that has hours, a load needs its own unit, or it would read as "0.2 of 2
    // hours".
    some(time) => LoadText {
      in_table: "{load} days of {time}",
      in_sentence: "{load} days of the {time}",
    }
  }
}

// Each dwelling that's left gets a box to tick.
fn visiting_list(hamlet: Hamlet, sheet: Sheet) -> Html {
  if sheet.lines.is_empty() { return "" }
  var rows = List<Html>()
  for index, line in sheet.lines {
    building = hamlet.buildings[line.building]
    boxes = "☐ ".repeat(line.left)
    rows.push(
      "<tr><td>{sheet.number(index)}</td><td>{building.name}</td><td>{line.dwellings(hamlet)}</td><td>{line.when}</td><td>{boxes}</td></tr>\n"
    )
  }

  """
    <table><tr><th>Stop</th><th>Building</th><th>Dwellings</th><th>When</th><th>Done</th></tr>
    {rows}</table>
    """
}
