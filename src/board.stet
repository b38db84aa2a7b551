// What's known about each step, and the rules for what may happen to it next. Every journal entry
// about a step goes through `Board.apply`, both when it's written and when it's read back.
import ./plan { Plan }

// Which of a step's three commands is meant.
pub type Work = do | undo | probe

pub type State =
  | not_done    // It's known to have no effect.
  | done        // It's known to be in effect.
  | busy(Work)  // A command was begun, and its processes may still be running.
  | unprobed    // Its processes are gone, and nobody knows what they left.
  | undecided   // Its probe couldn't tell, so it waits for a ruling.

// How a command ended, once all of its processes are gone. A probe that `failed` gave no answer.
// `unseen` is the end of a command whose runner stopped first.
pub type Outcome = succeeded | failed | unseen | found_done | found_not_done

// What the editor says of a step whose probe couldn't tell.
pub type Ruling = done | not_done

// The state that the editor's own work left a step in.
pub type StateLeft = done | not_done

pub type Move = begin(Work) | end(Outcome) | rule(Ruling) | approve | by_hand(StateLeft)

// What corrections have made of a step's work. Work that isn't fresh is stale, and has to be
// undone.
pub type Freshness = fresh | marked | rests_on_marked

// The moves that a step's own state allows, and where they lead.
fn state_after(state: State, move: Move) -> State? {
  match (state, move) {
    (:not_done, :approve) => :not_done
    (:not_done, :begin(:do)) => :busy(:do)
    (:done, :begin(:undo)) => :busy(:undo)
    (:unprobed, :begin(:probe)) => :busy(:probe)
    (:busy(:do), :end(:succeeded)) => :done
    (:busy(:undo), :end(:succeeded)) => :not_done
    (:busy(:do | :undo), :end(:failed)) => :unprobed
    (:busy(_), :end(:unseen)) => :unprobed
    (:busy(:probe), :end(:found_done)) => :done
    (:busy(:probe), :end(:found_not_done)) => :not_done
    (:busy(:probe), :end(:failed)) => :undecided
    (:undecided, :rule(:done)) => :done
    (:undecided, :rule(:not_done)) => :not_done
    (:not_done, :by_hand(:done)) => :done
    (:done, :by_hand(:not_done)) => :not_done
    else => none
  }
}

pub type Board {
  pub readonly plan: Plan,
  pub readonly states: List<State>,
  // Whether each step has an approval that hasn't lapsed.
  pub readonly is_approved: List<Bool>,
  pub readonly freshness: List<Freshness>,
}
  claim @states.size == @plan.steps.size
  claim @is_approved.size == @states.size and @freshness.size == @states.size
  // Whatever may be in effect, or is approved, stands on steps that are all done.
  claim every at, step in @plan.steps {
    if @states[at] is not :not_done or @is_approved[at] {
      every need in step.needs { @states[need] is :done }
    }
  }
  // Stale work may still be in effect, and can always be undone.
  claim every at, step in @plan.steps {
    if @freshness[at] is not :fresh {
      @states[at] is not :not_done and step.undo_command is not none
    }
  }
  // Whatever stands on stale work is stale too, and nothing else is unless it's marked.
  claim every at, step in @plan.steps {
    if @states[at] is not :not_done and @freshness[at] is not :marked {
      (@freshness[at] is :fresh) == every need in step.needs { @freshness[need] is :fresh }
    }
  }

pub fn Board.new(take plan: Plan) -> Board {
  claim every state in result.states { state is :not_done }
  claim not result.is_approved.has(true)

  size = plan.steps.size
  Board {
    plan,
    states: List.filled(size, State.not_done),
    is_approved: List.filled(size, false),
    freshness: List.filled(size, Freshness.fresh),
  }
}

pub fn Board.is_stale(self, at: Size) -> Bool { @freshness[at] is not :fresh }

pub fn Board.has_stale_work(self) -> Bool { @freshness.any(freshness => freshness is not :fresh) }

// Whether the step is done, and no correction is waiting to undo it.
pub fn Board.is_sound(self, at: Size) -> Bool { @states[at] is :done and not @is_stale(at) }

// The first step that `at` depends on and that isn't sound.
pub fn Board.unmet_need(self, at: Size) -> Size? {
  require at < @states.size

  for need in @plan.steps[at].needs {
    if not @is_sound(need) { return need }
  }

  none
}

// The first step that depends on `at` and may be in effect.
pub fn Board.holder(self, at: Size) -> Size? {
  for later in at + 1..@states.size {
    if @states[later] is not :not_done and @plan.steps[later].needs.has(at) { return later }
  }

  none
}

pub fn Board.lacks_approval(self, at: Size) -> Bool {
  require at < @states.size

  @plan.steps[at].needs_approval and not @is_approved[at]
}

// Whether an approval is all that keeps the step from beginning.
pub fn Board.awaits_approval(self, at: Size) -> Bool {
  @lacks_approval(at) and @allows(at, :approve)
}

// Whether the step could begin, apart from any approval that it needs.
spec fn Board.is_ready(self, at: Size) -> Bool {
  at < @states.size and @states[at] is :not_done and every need in @plan.steps[at].needs {
    @states[need] is :done and @freshness[need] is :fresh
  }
}

spec fn Board.is_free_to_undo(self, at: Size) -> Bool {
  at < @states.size
    and @states[at] is :done
    and @plan.steps[at].undo_command is not none
    and every other, step in @plan.steps {
      if step.needs.has(at) { @states[other] is :not_done }
    }
}

pub fn Board.allows(self, at: Size, move: Move) -> Bool {
  require at < @states.size

  if state_after(@states[at], move) is none { return false }
  match move {
    :approve => @plan.steps[at].needs_approval and @unmet_need(at) is none
    :begin(:do) => not @lacks_approval(at) and @unmet_need(at) is none
    :by_hand(:done) => @unmet_need(at) is none
    :begin(:undo) | :by_hand(:not_done) =>
      not @plan.steps[at].is_irreversible() and @holder(at) is none
    :begin(:probe) | :end(_) | :rule(_) => true
  }
}

// An undo ends the approvals of its step and of those that depend on it directly. Any step that
// rests on it less directly lost its approval earlier, when the step between them was undone.
fn lapse(edit is_approved: List<Bool>, plan: Plan, undone: Size) {
  for at in undone..is_approved.size {
    if is_approved[at] and (at == undone or plan.steps[at].needs.has(undone)) {
      is_approved[at] = false
    }
  }
}

// Returns false, and changes nothing, if the rules don't allow the move.
pub fn Board.apply(edit self, at: Size, move: Move) -> Bool {
  require at < @states.size
  spec was = old @states[at]
  spec needs_approval = (old @plan).steps[at].needs_approval
  spec is_undo = move is :begin(:undo) | :by_hand(:not_done)

  // Work begins exactly when the step's state is known and its neighbors allow it.
  claim if move is :begin(:do) {
    result == ((old self).is_ready(at) and (not needs_approval or old @is_approved[at]))
  }

  claim if move is :begin(:undo) { result == (old self).is_free_to_undo(at) }
  claim if move is :begin(:probe) { result == (was is :unprobed) }
  claim if move is :begin(work) and result { @states[at] == :busy(work) }

  // Work by hand is taken exactly where the runner could begin it, but it needs no approval.
  claim if move is :by_hand(:done) { result == (old self).is_ready(at) }
  claim if move is :by_hand(:not_done) { result == (old self).is_free_to_undo(at) }
  claim if move is :by_hand(state) and result {
    @states[at] == if state is :done { State.done } else { State.not_done }
  }

  // An approval is taken exactly when it's needed and the step is ready. Only an undo ends it.
  claim if move is :approve { result == (needs_approval and (old self).is_ready(at)) }
  claim every other, step in @plan.steps {
    @is_approved[other]
      == if result and move is :approve and other == at {
        true
      } else if result and is_undo and (other == at or step.needs.has(at)) {
        false
      } else {
        old @is_approved[other]
      }
  }

  // A mark lasts until its step is known not to be done, and no move makes one.
  claim every other, state in @states {
    @freshness[other] == if state is :not_done { Freshness.fresh } else { old @freshness[other] }
  }

  // Nothing becomes known without evidence.
  claim if @states[at] is :done and was is not :done {
    (was, move) is (:busy(:do), :end(:succeeded))
      | (:busy(:probe), :end(:found_done))
      | (:undecided, :rule(:done))
      | (:not_done, :by_hand(:done))
  }

  claim if @states[at] is :not_done and was is not :not_done {
    (was, move) is (:busy(:undo), :end(:succeeded))
      | (:busy(:probe), :end(:found_not_done))
      | (:undecided, :rule(:not_done))
      | (:done, :by_hand(:not_done))
  }

  // When a probe can't tell, a ruling is the one way on, and it's never taken at any other time.
  claim if was is :busy(:probe) and move is :end(:failed) { @states[at] is :undecided }
  claim if was is :undecided or move is :rule(_) {
    result == (was is :undecided and move is :rule(_))
  }

  // Nothing but its end moves a step that's busy, so no other command begins until then.
  claim if was is :busy(_) and result { move is :end(_) }

  // A crash can always be recovered from, whichever command it caught.
  claim if was is :busy(_) and move is :end(:unseen) { result and @states[at] is :unprobed }

  claim @plan == old @plan
  claim every other in 0..@states.size {
    if other != at or not result { @states[other] == old @states[other] }
  }

  if not @allows(at, move) { return false }
  @states[at] = state_after(@states[at], move) else panic("an allowed move leads somewhere")
  if move is :approve { @is_approved[at] = true }
  if move is :begin(:undo) | :by_hand(:not_done) { lapse(edit @is_approved, @plan, at) }
  if @states[at] is :not_done { @freshness[at] = :fresh }
  true
}

// The first step that stands in the way of a correction of the `named` steps.
pub fn Board.obstruction(self, named: [Size]) -> Size? {
  covered = @plan.covered_by(named)
  for at, state in @states {
    is_in_the_way = match state {
      :not_done => named.has(at)
      :done => @plan.steps[at].is_irreversible()
      :busy(_) | :unprobed | :undecided => true
    }

    if covered.has(at) and is_in_the_way { return at }
  }

  none
}

// Marks the `named` steps for correction. Returns false, and marks none, if a step is in the way.
pub fn Board.mark(edit self, named: [Size]) -> Bool {
  claim @plan == old @plan and @states == old @states and @is_approved == old @is_approved

  // Each named step has to be done, and all that's covered has to be undone already or undoable.
  claim result == every at, state in @states {
    if named.has(at) or (@plan.covered_by(named).has(at) and state is not :not_done) {
      state is :done and @plan.steps[at].undo_command is not none
    }
  }

  // Just those are marked, all together, and earlier marks stay.
  claim every at, freshness in @freshness {
    (freshness is :marked) == ((result and named.has(at)) or old @freshness[at] is :marked)
  }

  claim result or @freshness == old @freshness

  if @obstruction(named) is not none { return false }
  covered = @plan.covered_by(named)
  for at, state in @states {
    if named.has(at) {
      @freshness[at] = :marked
    } else if covered.has(at) and state is :done and @freshness[at] is :fresh {
      @freshness[at] = :rests_on_marked
    }
  }

  true
}

// The board after a move, if it's allowed. This is for claims, which can't call `apply`.
pub fn Board.after(take self, at: Size, move: Move) -> Board? {
  require at < @states.size

  if @apply(at, move) { self } else { none }
}

// Takes up new commands and time limits. Returns false if anything else differs.
pub fn Board.amend(edit self, take plan: Plan) -> Bool {
  claim @states == old @states and @is_approved == old @is_approved and @freshness == old @freshness
  claim @plan == if result { plan } else { old @plan }
  claim if plan == old @plan { result }
  claim every at, step in @plan.steps {
    step.name == (old @plan).steps[at].name
      and step.needs == (old @plan).steps[at].needs
      and (step.undo_command is none) == ((old @plan).steps[at].undo_command is none)
      and step.needs_approval == (old @plan).steps[at].needs_approval
  }

  if not @plan.has_same_shape(plan) { return false }
  @plan = plan
  true
}

// Each step in `chain` depends directly on the next.
spec fn Board.is_chain(self, chain: [Size]) -> Bool {
  (every at in chain { at < @states.size })
    and every link in 1..chain.size { @plan.steps[chain[link - 1]].needs.has(chain[link]) }
}

// An approval only stands while all that its step rests on, however indirectly, is done. None of
// that can be done again without an undo, and none can begin its undo without ending the approval.
pub proof fn approvals_are_of_the_work_in_effect(board: Board, chain: [Size], link: Size) {
  require board.is_chain(chain), 0 < link < chain.size
  require board.is_approved[chain[0]]
  claim board.states[chain[link]] is :done
  claim every move: Move {
    if board.after(chain[link], move) is some(next) { not next.is_approved[chain[0]] }
  }

  if link > 1 { approvals_are_of_the_work_in_effect(board, chain, link - 1) }
}

// If a step may begin or be approved, nothing that it rests on, however indirectly, is marked.
pub proof fn nothing_is_built_on_a_mark(board: Board, chain: [Size], link: Size) {
  require board.is_chain(chain), 0 < link < chain.size
  require board.is_ready(chain[0])
  claim board.states[chain[link]] is :done and board.freshness[chain[link]] is :fresh

  if link > 1 { nothing_is_built_on_a_mark(board, chain, link - 1) }
}

// Once an irreversible step may be in effect, neither it nor anything that it rests on, however
// indirectly, is free to be undone.
pub proof fn plates_are_never_passed(board: Board, chain: [Size], link: Size) {
  require board.is_chain(chain), link < chain.size
  require board.plan.steps[chain[0]].undo_command is none
  require board.states[chain[0]] is not :not_done
  claim board.states[chain[link]] is not :not_done
  claim not board.is_free_to_undo(chain[link])

  if link > 0 { plates_are_never_passed(board, chain, link - 1) }
}
