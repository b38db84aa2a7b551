// An edition's state, as its journal's entries add up to it.
import ./board { Board, Move, Work }
import ./entries { ByHand, Damage, Direction, Entry, Event, Tag }
import ./folders { FolderId }
import ./plan { Plan, Step }

// One run of one command. `entry` is the number of the journal entry that announced it, or none
// for a preview's probe.
pub data Attempt {
  entry: Size?,
  step: Text,
  work: Work,
  command: Text,
  tag: Tag,
  folder: FolderId?,
  began: Moment,
  limit: Duration,
}

// How much of the time limit is left. A clock that was set back can't make that more than all of
// it.
pub fn Attempt.time_left(self, now: Moment) -> Duration { max(@limit - max(now - @began, 0s), 0s) }

// Whether this runs the command that the plan gives for that work on that step.
pub spec fn Attempt.is_at(self, step: Step, work: Work) -> Bool {
  @step == step.name and @work == work and @limit == step.limit and match work {
    :do => @command == step.do_command
    :undo => step.undo_command == @command
    :probe => @command == step.probe_command
  }
}

// Whether `entry` announces this attempt, so that a later runner can find its processes.
pub spec fn Attempt.is_announced_by(self, entry: Entry) -> Bool {
  entry.event is :began(began)
    and (began.step, began.work, began.tag, began.folder) == (@step, @work, @tag, @folder)
    and @entry == entry.number
    and @began == entry.at
}

fn command_for(step: Step, work: Work) -> Text {
  match work {
    :do => step.do_command
    :undo => step.undo_command else panic("the board lets no irreversible step be undone")
    :probe => step.probe_command
  }
}

pub fn Attempt.of(
  step: Step,
  work: Work,
  entry: Size?,
  tag: Tag,
  folder: FolderId?,
  began: Moment,
) -> Attempt {
  command = command_for(step, work)
  Attempt { entry, step: step.name, work, command, tag, folder, began, limit: step.limit }
}

// A step's latest attempt, and its entries since it was last begun or undone. An approval outlasts
// those, so `approver` has who gave the latest, and the board says whether it stands.
pub data Trail { attempt: Attempt? = none, entries: List<Entry> = [], approver: Text = "" }

pub type Edition {
  pub readonly board: Board,
  pub readonly opened: Moment,
  pub readonly entry_count: Size = 1,
  pub readonly direction: Direction = :finish,
  pub readonly trails: List<Trail>,
}
  claim @trails.size == @board.states.size
  // A step that's busy has the attempt that made it so.
  claim every at, state in @board.states {
    if state is :busy(work) {
      @trails[at].attempt is some(attempt)
        and attempt.step == @board.plan.steps[at].name
        and attempt.work == work
    }
  }

fn plan_in(entry: Entry, text: Str) -> Plan {
  plan.parse(text) catch e {
    fail Damage { entry: entry.number, problem: "in its plan, {e}" }
  }
}

pub fn Edition.open(first: Entry) -> Edition {
  :opened(opened) = first.event else fail Damage { entry: first.number, problem: "it has no plan" }
  board = Board.new(plan_in(first, opened.plan))
  Edition { opened: first.at, trails: List.filled(board.states.size, Trail {}), board }
}

// These two are for claims, which can't edit a value or catch a failure in code.
fn opened_by(first: Entry) -> Edition? {
  Edition.open(first) catch _ { none }
}

fn Edition.after(take self, entry: Entry) -> Edition? {
  @apply(entry) catch _ { return none }
  self
}

// The one state that these entries add up to, or none if they break the rules.
pub spec fn state_of(journal: [Entry]) -> Edition? {
  last = try journal.last()
  if journal.size == 1 { return opened_by(last) }
  (try state_of(journal[..journal.size - 1])).after(last)
}

// Returns none if there are no entries.
pub fn replay(journal: [Entry]) -> Edition? {
  claim if succeeds { result == state_of(journal) }
  claim if state_of(journal) is not none { succeeds }
  claim if succeeds and result is some(edition) { edition.entry_count == journal.size }

  var edition = Edition.open(try journal.first())
  for at in 1..journal.size {
    invariant state_of(journal[..at]) == edition and edition.entry_count == at

    edition.apply(journal[at])
  }

  edition
}

pub fn Edition.step(self, at: Size) -> read Step { @board.plan.steps[at] }

// The attempt that a step is busy with, if it is.
pub fn Edition.open_attempt(self, at: Size) -> Attempt? {
  if @board.states[at] is :busy(_) { @trails[at].attempt } else { none }
}

fn Edition.position_of(self, entry: Entry, name: Str) -> Size {
  @board.plan.position_of(name)
    else fail Damage { entry: entry.number, problem: "the plan has no step named {name}" }
}

fn Edition.positions_of(self, entry: Entry, names: [Text]) -> List<Size> {
  claim if succeeds {
    every at, step in @board.plan.steps { result.has(at) == names.has(step.name) }
  }

  var positions = List<Size>()
  for name in names { positions.push(@position_of(entry, name)) }
  positions
}

fn out_of_turn(entry: Entry) -> Damage {
  Damage { entry: entry.number, problem: "it doesn't follow from the entries before it" }
}

fn Edition.move_step(edit self, entry: Entry, name: Text, move: Move) {
  proved require move_in(entry.event, name) == move

  at = @position_of(entry, name)
  if not @board.apply(at, move) { fail out_of_turn(entry) }
  if entry.event is :approved(approved) {
    @trails[at].approver = approved.editor
    return
  }

  if move is :begin(:do | :undo) | :by_hand(_) { @trails[at].entries.clear() }
  @trails[at].entries.push(entry)
  if entry.event is :began(began) {
    @trails[at].attempt =
      Attempt.of(@board.plan.steps[at], began.work, entry.number, began.tag, began.folder, entry.at)
  }
}

// The move that an event makes on the step with that name.
pub spec fn move_in(event: Event, name: Text) -> Move? {
  match event {
    :began(began) if began.step == name => :begin(began.work)
    :ended(ended) if ended.step == name => :end(ended.outcome)
    :ruled(ruled) if ruled.step == name => :rule(ruled.ruling)
    :approved(approved) if approved.step == name => :approve
    :by_hand(work) if work.step == name => :by_hand(work.state)
    else => none
  }
}

pub fn Edition.apply(edit self, entry: Entry) {
  // An entry makes its own move on its own step, by the board's rules, and moves no other step.
  claim every at, step in (old self).board.plan.steps {
    if succeeds and move_in(entry.event, step.name) is some(move) {
      (old self).board.after(at, move) == @board
    } else {
      @board.states[at] == (old self).board.states[at] and @trails[at] == (old self).trails[at]
    }
  }

  // Apart from those moves, no entry touches an approval, and only a correction touches a mark.
  claim if entry.event is :amended(_) | :chose(_) | :settling(_) | :corrected(_) {
    @board.is_approved == (old self).board.is_approved
  }

  claim if entry.event is :amended(_) | :chose(_) | :settling(_) {
    @board.freshness == (old self).board.freshness
  }

  // A correction marks just the steps that it names.
  claim if succeeds and entry.event is :corrected(corrected) {
    @direction is :finish and every at, step in @board.plan.steps {
      (@board.freshness[at] is :marked)
        == (corrected.steps.has(step.name) or (old self).board.freshness[at] is :marked)
    }
  }

  // No entry that the rules allow is refused.
  claim every at, step in (old self).board.plan.steps {
    if move_in(entry.event, step.name) is some(move) {
      succeeds == (old self).board.allows(at, move)
    }
  }

  claim every at, step in (old self).board.plan.steps {
    if succeeds and move_in(entry.event, step.name) is some(:begin(work)) {
      @trails[at].attempt is some(attempt)
        and attempt.is_at(step, work)
        and attempt.is_announced_by(entry)
    }
  }

  claim if succeeds {
    @direction == if entry.event is :chose(chose) { chose.direction } else { old @direction }
  }

  claim if succeeds { @entry_count == old @entry_count + 1 } else { self == old self }

  match entry.event {
    :opened(_) => fail Damage { entry: entry.number, problem: "the edition is already open" }
    :amended(amended) => {
      if not @board.amend(plan_in(entry, amended.plan)) { fail out_of_turn(entry) }
    }
    :chose(chose) => @direction = chose.direction
    :began(began) => @move_step(entry, began.step, :begin(began.work))
    :settling(settling) => {
      if @open_attempt(@position_of(entry, settling.step)) is none { fail out_of_turn(entry) }
    }
    :ended(ended) => @move_step(entry, ended.step, :end(ended.outcome))
    :ruled(ruled) => @move_step(entry, ruled.step, :rule(ruled.ruling))
    :approved(approved) => @move_step(entry, approved.step, :approve)
    :by_hand(work) => @move_step(entry, work.step, :by_hand(work.state))
    :corrected(corrected) => {
      named = @positions_of(entry, corrected.steps)
      if @direction is :unwind or not @board.mark(named) { fail out_of_turn(entry) }
    }
  }

  @entry_count += 1
}

// Whether the event does a step (or undoes it, for `not_done`), by a command or by hand.
spec fn works_toward(event: Event, name: Text, is_done: Bool) -> Bool {
  if is_done {
    move_in(event, name) is some(:begin(:do) | :by_hand(:done))
  } else {
    move_in(event, name) is some(:begin(:undo) | :by_hand(:not_done))
  }
}

// Once work by hand is in the journal, its step stays as the editor left it, and no entry repeats
// that work, until one begins to reverse it. That holds however many runners wrote the entries.
pub proof fn work_by_hand_is_never_repeated(journal: [Entry], recorded: Size, work: ByHand) {
  spec is_done = work.state is :done

  require state_of(journal) is not none
  require recorded < journal.size and journal[recorded].event == :by_hand(work)
  require every later in recorded + 1..journal.size {
    not works_toward(journal[later].event, work.step, not is_done)
  }

  claim every later in recorded + 1..journal.size {
    not works_toward(journal[later].event, work.step, is_done)
  }

  claim state_of(journal) is some(edition)
    and edition.board.plan.position_of(work.step) is some(at)
    and edition.board.states[at] == if is_done { board.State.done } else { board.State.not_done }

  decreases journal.size

  if recorded < journal.size - 1 {
    work_by_hand_is_never_repeated(journal[..journal.size - 1], recorded, work)
  }
}
