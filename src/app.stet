// The state of the interface, and what the crew leader can do to it.
import ./areas
import ./blocks { Blocks }
import ./ground { Direction }
import ./hamlet { Hamlet }
import ./lists { Lists, are_lists_of }
import ./marking { Marking, Row }
import ./plan { Plan }
import ./sheet { Sheet }
import ./stamp
import ./suggestion {
  Suggestion, good_advice_lightens, is_good_advice, is_lighter, leaves_begun_work,
}
import ./terms { Term }
import ./transfers
import ./work { Count }

// A worker's name as it's being typed. `worker` is none for a new one.
pub data Naming { worker: Size?, typed: Text = "", problem: Text = "" }

pub data Advice { suggestions: List<Suggestion>, chosen: Size = 0 }

// The list of the worker who has the brush, or for the eraser, what's unassigned.
pub data Reading { sheet: Frozen<Sheet>, chosen: Size = 0 }

// A change that's only made once the crew leader has said to go ahead.
pub type Question = drop(worker: Size) | end_day

pub type Mode =
  | painting
  | asking(Question)
  | naming(Naming)
  | terms(Term)
  | advice(Advice)
  | reading(Reading)
  | marking(Marking)

pub type App {
  pub readonly hamlet: Frozen<Hamlet>,
  blocks: Frozen<Blocks>,
  pub readonly plan: Frozen<Plan>,
  pub readonly lists: Frozen<Lists>,
  pub readonly piece_counts: List<Size>,  // for each worker
  pub readonly stamp: Text,               // what this plan's pages end with
  earlier: List<Frozen<Plan>> = [],       // for undo
  undone: List<Frozen<Plan>> = [],        // for redo
  pub readonly cursor: Size = 0,          // a building
  pub readonly brush: Size?,              // a worker, or none for the eraser
  pub readonly mode: Mode = :painting,
  pub notice: Text = "",                    // shown until the next key
  pub save_failure: Text = "",              // shown until the plan is saved
  pub are_pages_out_of_date: Bool = false,  // as pages_file finds before each pass
  pub wants_advice: Bool = false,
  pub wants_printout: Bool = false,
}
  claim every plan in @earlier + [@plan] + @undone { plan.owners.size == @hamlet.buildings.size }
  claim if @brush is some(worker) { worker < @plan.workers.size }

  // Whatever is shown is of the present plan.
  claim are_lists_of(@hamlet.value, @plan.value, @lists.value)
  claim @piece_counts == count_pieces(@hamlet.value, @plan.value)
  claim @stamp == stamp.of(@hamlet.value, @plan.value)
  claim if @mode is :reading(reading) {
    identical(reading.sheet.value, sheet_for(@hamlet.value, @plan.value, @lists.value, @brush))
  }
  claim if @mode is :advice(advice) {
    advice.chosen < advice.suggestions.size and every suggestion in advice.suggestions {
      is_good_advice(@hamlet.value, @plan.value, @lists.rounds, suggestion)
    }
  }

  // Each unfinished building of the map is on exactly one of the lists that are shown.
  claim every building in 0..@hamlet.buildings.size {
    @lists.rounds.sum(round => round.stops.count_of(building))
        + @lists.unassigned.count_of(building)
      == if @plan.work.left_at(@hamlet.value, building) > 0 { 1 } else { 0 }
  }

  // So each dwelling is counted once: it's done, or left on a worker's list, or left and
  // unassigned.
  claim every building in 0..@hamlet.buildings.size {
    @plan.work.done_at(@hamlet.value, building) + @plan.work.left_at(@hamlet.value, building) * (
      @lists.rounds.sum(round => round.stops.count_of(building))
        + @lists.unassigned.count_of(building)
    ) == @hamlet.dwellings_at(building)
  }

  // There's always a way back. Either the plan is the same, or the old one is next for undo, or
  // this was an undo and it's next for redo. `adopt` is only half of a change, and its callers are
  // covered.
  claim every method except [adopt] {
    (@plan == old @plan and @earlier == old @earlier and @undone == old @undone)
      or @earlier == old @earlier + [old @plan]
      or (@earlier + [@plan] == old @earlier and @undone == old @undone + [old @plan])
  }

  // Only marking, undo and redo change what's recorded as done. The last three are their helpers.
  claim every method except [count, finish_or_clear, undo, redo, record, change_to, adopt] {
    @plan.work == old @plan.work
  }

  // No worker is dropped and no day is ended, unless that very question is open. Undo and redo only
  // go back to a plan that she has had, and the last two are helpers.
  claim every method except [undo, redo, change_to, adopt] {
    (@plan.workers.size >= old @plan.workers.size or old @mode is :asking(:drop(_)))
      and (@plan.today == old @plan.today or old @mode is :asking(:end_day))
  }

pub fn App.new(take hamlet: Hamlet, take plan: Plan) -> App {
  proved require plan.owners.size == hamlet.buildings.size

  brush: Size? = if plan.workers.is_empty() { none } else { 0 }
  blocks = Frozen.of(Blocks.of(hamlet))
  lists = Frozen.of(Lists.of(hamlet, plan))
  piece_counts = count_pieces(hamlet, plan)
  App {
    stamp: stamp.of(hamlet, plan),
    hamlet: Frozen.of(hamlet),
    blocks,
    lists,
    piece_counts,
    plan: Frozen.of(plan),
    brush,
  }
}

fn count_pieces(hamlet: Hamlet, plan: Plan) -> List<Size> {
  List.filled_by(plan.workers.size, worker => areas.pieces(hamlet, plan, worker).size)
}

pub fn App.move(edit self, direction: Direction) {
  if @hamlet.building_toward(@cursor, direction) is some(building) { @cursor = building }
}

// Goes through the buildings in the map's order, which reaches any that the arrows skip.
pub fn App.step(edit self, by: Int) { @cursor = (@cursor + by).floor_mod(@hamlet.buildings.size) }

pub fn App.go_to_unassigned(edit self) {
  left = @lists.unassigned
  or_done = if @plan.owners.has(none) { ", or is done" } else { "" }
  first = left.first() else return @notice.add("Every dwelling has a worker{or_done}.")
  @cursor = left.first_where(building => building > @cursor) else first
}

// If a list is open, the new worker's takes its place.
pub fn App.choose_brush(edit self, brush: Size?) {
  if brush is some(worker) and worker >= @plan.workers.size { return }
  if @mode is :reading(_) { @mode = :reading(Reading { sheet: @sheet_of(brush) }) }
  if @mode is :marking(_) and brush != @brush {
    @mode = :marking(Marking { opened: @sheet_of(brush) })
  }

  @brush = brush
}

// Goes through the workers, and then the eraser.
pub fn App.cycle_brush(edit self, by: Int) {
  eraser = @plan.workers.size
  next = ((@brush else eraser) + by).floor_mod(eraser + 1)
  @choose_brush(if next == eraser { none } else { next })
}

pub fn App.paint_building(edit self) { @paint([@cursor]) }

pub fn App.paint_block(edit self) { @paint(copy @block()) }

pub fn App.block(self) -> [Size] { @blocks.around(@cursor) }

fn App.paint(edit self, buildings: [Size]) {
  if @plan.workers.is_empty() { return @notice.add("Press n to add a worker first.") }
  var plan = copy @plan.value
  plan.paint(buildings, @brush)
  @change_to(plan)
}

pub fn App.back_to_painting(edit self) { @mode = :painting }

pub fn App.begin_adding(edit self) { @mode = :naming(Naming { worker: none }) }

pub fn App.begin_renaming(edit self) {
  worker = @brush else return @notice.add("Choose a worker first.")
  @mode = :naming(Naming { worker, typed: @plan.workers[worker] })
}

pub fn App.type_name(edit self, take typed: Text) {
  if edit @mode is :naming(naming) { naming.typed = typed }
}

pub fn App.finish_naming(edit self) {
  :naming(naming) = @mode else return
  var plan = copy @plan.value
  {
    match naming.worker {
      some(worker) => plan.rename_worker(worker, naming.typed)
      none => plan.add_worker(naming.typed)
    }
  } catch problem {
    @mode = :naming(Naming { ..naming, problem: problem.message })
    return
  }

  worker = naming.worker else @plan.workers.size
  @change_to(plan)
  @choose_brush(worker)
  @mode = :painting
}

pub fn App.ask_to_drop(edit self) {
  worker = @brush else return @notice.add("Choose a worker first.")
  @mode = :asking(:drop(worker))
}

pub fn App.ask_to_end_day(edit self) {
  if @plan.is_last_day() {
    return @notice.add("This is the last day before the plane, so there's no next day to plan.")
  }

  @mode = :asking(:end_day)
}

pub fn App.go_ahead(edit self) {
  :asking(question) = @mode else return
  var plan = copy @plan.value
  match question {
    :drop(worker) => {
      @notice = "{plan.workers[worker]} has left the crew, and their buildings are unassigned."
      plan.remove_worker(worker)
    }
    :end_day => plan.end_day()
  }

  @change_to(plan)
  @mode = :painting
}

pub fn App.choose_term(edit self, term: Term) { @mode = :terms(term) }

pub fn App.adjust(edit self, term: Term, by: Int) {
  var plan = copy @plan.value
  plan.terms.adjust(term, by)
  @change_to(plan)
}

// Opens the suggestions, or goes back to painting if there are none. The search is slow, so a key
// only sets `wants_advice`. That leaves time to save the plan first.
pub fn App.advise(edit self) {
  @wants_advice = false
  suggestions = transfers.suggest(@hamlet.value, @blocks.value, @plan.value, @lists.value)
  @mode = if suggestions.is_empty() { :painting } else { :advice(Advice { suggestions }) }
}

pub fn App.choose_suggestion(edit self, row: Size) {
  claim if old @mode is :advice(before) and row < before.suggestions.size {
    @mode is :advice(now) and now.chosen == row and now.suggestions == before.suggestions
  }

  if edit @mode is :advice(advice) and row < advice.suggestions.size { advice.chosen = row }
}

// Makes the chosen transfer, and asks for the next.
pub fn App.take_advice(edit self) {
  claim match old @mode {
    :advice(shown) => @plan.value == shown.suggestions[shown.chosen].relief.plan
    else => @plan.value == old @plan.value
  }

  claim leaves_begun_work(old @plan.value, @plan.value)

  // On the new lists, the giver has less to do, and nobody has been given as much as the giver had.
  // Unless that was the heaviest load, the giver was late, and nobody else has become so.
  claim if old @mode is :advice(shown) {
    is_lighter(
      (old @lists).rounds,
      @lists.rounds,
      shown.suggestions[shown.chosen].relief.transfer.giver,
      @plan.terms.time_allowed(),
    )
  }

  :advice(advice) = @mode else return
  spec before = self
  spec suggestion = advice.suggestions[advice.chosen]
  @change_to(advice.suggestions[advice.chosen].relief.plan)
  proof good_advice_lightens(
    @hamlet.value, before.plan.value, before.lists.rounds, suggestion, @lists.rounds,
  )
  @wants_advice = true
}

pub fn App.read_list(edit self) { @mode = :reading(Reading { sheet: @sheet_of(@brush) }) }

fn App.sheet_of(self, owner: Size?) -> Frozen<Sheet> {
  Frozen.of(sheet_for(@hamlet.value, @plan.value, @lists.value, owner))
}

fn sheet_for(hamlet: Hamlet, plan: Plan, lists: Lists, owner: Size?) -> Sheet {
  claim result.lists(
    hamlet,
    plan,
    owner,
    if owner is some(worker) { lists.rounds[worker].stops } else { lists.unassigned },
  )

  match owner {
    some(worker) => Sheet.of(hamlet, plan, worker, lists.rounds[worker])
    none => Sheet.unassigned(hamlet, plan, lists.unassigned)
  }
}

pub fn App.choose_stop(edit self, row: Size) {
  if edit @mode is :reading(reading) { reading.chosen = row }
}

pub fn App.begin_marking(edit self) { @mode = :marking(Marking { opened: @sheet_of(@brush) }) }

pub fn App.rows_to_mark(self, marking: Marking) -> List<Row> {
  claim is_permutation(result.map(row => row.building), @plan.area_up_to(@brush, @plan.owners.size))

  marking.rows(@plan.area(@brush))
}

pub fn App.choose_row(edit self, row: Size) {
  if edit @mode is :marking(marking) { marking.chosen = row }
}

// Returns the building in the chosen row, if a list is open for marking and has any.
fn App.marked(self) -> Size? {
  :marking(marking) = @mode else return none
  @rows_to_mark(marking).get(marking.chosen)?.building
}

// Nothing differs but this building's count.
spec fn marks_only(before: Plan, after: Plan, marked: Size?) -> Bool {
  after.workers == before.workers
    and after.owners == before.owners
    and after.absent == before.absent
    and after.terms == before.terms
    and after.today == before.today
    and after.work.absent == before.work.absent
    and every building: Size {
      if marked != building {
        after.work.count_at(building) == before.work.count_at(building)
      }
    }
}

// Counts more or fewer of the chosen row's dwellings as done, unless that would pass all or none.
pub fn App.count(edit self, by: Int) {
  claim marks_only(old @plan.value, @plan.value, old @marked())

  building = @marked() else return
  count = @plan.work.done(@hamlet.value, building) + by
  if 0 <= count <= @hamlet.buildings[building].dwellings { @record(building, count) }
}

pub fn App.finish_or_clear(edit self) {
  claim marks_only(old @plan.value, @plan.value, old @marked())

  building = @marked() else return
  is_finished = @plan.work.is_finished(@hamlet.value, building)
  @record(building, if is_finished { 0 } else { @hamlet.buildings[building].dwellings })
  last = @plan.area(@brush).size - 1
  if edit @mode is :marking(marking) and marking.chosen < last { marking.chosen += 1 }
}

fn App.record(edit self, building: Size, count: Count) {
  claim marks_only(old @plan.value, @plan.value, building)
  claim @plan.work.count_at(building) == count

  var plan = copy @plan.value
  plan.record(building, count)
  @change_to(plan)
}

pub fn App.undo(edit self) {
  claim if (old @earlier).last() is some(previous) {
    @plan == previous and @undone == old @undone + [old @plan]
  } else {
    @plan == old @plan
  }

  plan = @earlier.pop() else return @notice.add("There's nothing to undo.")
  (before, owner) = (@plan, @brush)
  @undone.push(before)
  @adopt(plan)
  @keep_marking_for(owner, before.workers)
}

pub fn App.redo(edit self) {
  claim if (old @undone).last() is some(next) {
    @plan == next and @undone + [next] == old @undone
  } else {
    @plan == old @plan
  }

  plan = @undone.pop() else return @notice.add("There's nothing to redo.")
  (before, owner) = (@plan, @brush)
  @earlier.push(before)
  @adopt(plan)
  @keep_marking_for(owner, before.workers)
}

// An undo or a redo may add or drop a worker, which moves the letters. A list that's being marked
// stays with its owner, who is given as one of the crew before, unless they've gone.
fn App.keep_marking_for(edit self, owner: Size?, crew_before: [Text]) {
  if @mode is not :marking(_) or crew_before.size == @plan.workers.size { return }
  worker = owner else return
  match @plan.workers.find(crew_before[worker]) {
    some(now) => @brush = now
    none => @begin_marking()
  }
}

// Every change that the crew leader makes comes through here.
fn App.change_to(edit self, take plan: Plan) {
  proved require plan.owners.size == @hamlet.buildings.size

  if plan == @plan.value { return }
  @earlier.push(@plan)
  @undone.clear()
  @adopt(Frozen.of(plan))
}

// A list or advice that's open is closed, since it's of the plan before. One that's being marked
// stays open.
fn App.adopt(edit self, take plan: Frozen<Plan>) {
  proved require plan.owners.size == @hamlet.buildings.size

  if @mode is :advice(_) | :reading(_) { @mode = :painting }
  @plan = plan
  @lists = Frozen.of(Lists.of(@hamlet.value, @plan.value))
  @piece_counts = count_pieces(@hamlet.value, @plan.value)
  @stamp = stamp.of(@hamlet.value, @plan.value)
  if @brush is some(worker) and worker >= @plan.workers.size {
    @brush = Size.of(@plan.workers.size - 1)
  }
}
