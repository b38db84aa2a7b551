// Picks the work to begin next. This only proposes, and the board has the last word.
import ./board { Board, Work }
import ./entries { Direction }

pub data Due { at: Size, work: Work }

// How much a runner takes on: all that the edition's direction calls for, only finding out what
// became of some steps, or all that's called for on some steps.
pub type Errand = whole_edition | examine(Set<Size>) | redo(Set<Size>)

pub fn Errand.covers(self, at: Size, work: Work) -> Bool {
  match self {
    :whole_edition => true
    :examine(steps) => steps.has(at) and work is :probe
    :redo(steps) => steps.has(at)
  }
}

// Of the steps that a correction covers, those that it undoes and runs again.
pub fn to_redo(board: Board, covered: Set<Size>) -> Set<Size> {
  covered.filter(at => board.states[at] is :done)
}

// For each step, whether one that depends on it may be in effect. Asking the board about each step
// in turn would take a pass for each.
fn held_steps(board: Board) -> List<Bool> {
  var is_held = List.filled(board.states.size, false)
  for at, step in board.plan.steps {
    if board.states[at] is :not_done { continue }
    for need in step.needs { is_held[need] = true }
  }

  is_held
}

// An unwind undoes all that it can, and finishing undoes only what's stale.
fn is_unwanted(board: Board, at: Size, direction: Direction) -> Bool {
  direction is :unwind or board.is_stale(at)
}

fn undos_due(board: Board, direction: Direction) -> List<Due> {
  var found = List<Due>()
  if direction is :finish and not board.has_stale_work() { return found }  // This saves a pass.
  for at, is_held in reverse held_steps(board) {
    is_reversible = not board.plan.steps[at].is_irreversible()
    is_free = board.states[at] is :done and is_reversible and not is_held
    if is_free and is_unwanted(board, at, direction) { found.push(Due { at, work: :undo }) }
  }

  found
}

fn work_due(board: Board, direction: Direction) -> List<Due> {
  var found = undos_due(board, direction)
  if direction is :unwind { return found }
  for at in 0..board.states.size {
    if board.allows(at, :begin(:do)) { found.push(Due { at, work: :do }) }
  }

  found
}

// Probes come first, since other work may be waiting for their answers.
pub fn due(board: Board, direction: Direction) -> List<Due> {
  var probes = List<Due>()
  for at, state in board.states {
    if state is :unprobed { probes.push(Due { at, work: :probe }) }
  }

  probes + work_due(board, direction)
}

pub fn has_arrived(board: Board, direction: Direction) -> Bool {
  match direction {
    :finish => board.states.all(state => state is :done) and not board.has_stale_work()
    :unwind => board.states.all(state => state is :not_done)
  }
}

// `board` is how things would end up, and `undone` has the steps that would be undone on the way.
pub data Forecast { board: Board, undone: Set<Size> }

// Returns whether the work could begin.
fn suppose_success(edit board: Board, at: Size, work: Work) -> Bool {
  board.apply(at, :begin(work)) and board.apply(at, :end(:succeeded))
}

// What that errand would come to, if every command succeeded and no step in doubt were cleared up.
// A step only depends on earlier ones, so one pass each way is enough.
pub fn forecast(take board: Board, direction: Direction, errand: Errand) -> Forecast {
  var undone = Set<Size>()
  for at in reverse 0..board.states.size {
    is_due = errand.covers(at, :undo) and is_unwanted(board, at, direction)
    if is_due and suppose_success(edit board, at, :undo) { undone.add(at) }
  }

  for at in 0..board.states.size {
    if direction is :finish and errand.covers(at, :do) { _ = suppose_success(edit board, at, :do) }
  }

  Forecast { board, undone }
}
