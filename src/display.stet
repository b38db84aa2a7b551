// The text that the editor sees.
import printf
import system
import time
import unicode
import zone { Zone }
import ./board { Board, State, Work }
import ./edition { Edition }
import ./entries { ByHand, Direction, Entry, Event }
import ./plan { Plan, Step }
import ./preview { Preview }
import ./schedule { Forecast }

fn names(plan: Plan, steps: [Size]) -> Text { steps.map(at => plan.steps[at].name).join(", ") }

pub fn outline(plan: Plan) -> Text {
  var rows: List<List<Text>> = [["STEP", "LIMIT", "UNDO", "AFTER"]]
  for step in plan.steps {
    undo = if step.is_irreversible() { "irreversible" } else { "yes" }
    name = if step.needs_approval { "{step.name} (needs approval)" } else { step.name }
    rows.push([name, time.format_duration(step.limit), undo, names(plan, step.needs)])
  }

  "{printf.replace_control_chars(plan.title)}\n\n{unicode.format_table(rows, [])}"
}

// A zone that can't be found is no reason to hold up an edition, and the status names the one used.
pub fn local_zone() -> Zone {
  zone.local(system.time_zone()) catch _ { Zone.new_utc() }
}

// One line of a run's progress.
pub fn news(local: Zone, at: Moment, step: Str, text: Str) -> Text {
  "{local.format("%T", at)}  {step}: {printf.replace_control_chars(text)}\n"
}

pub fn settling(work: Work, patience: Duration) -> Text {
  if patience < 1s { return "stopping whatever is left of its {work.name}" }
  whole_seconds = time.format_duration(Duration.from_seconds(patience.seconds()))
  "giving whatever is left of its {work.name} up to {whole_seconds} to end"
}

// A busy step is only being worked on if a runner is there to see it end.
fn state_name(state: State, is_attended: Bool) -> Str {
  match state {
    :not_done => "not done"
    :done => "done"
    :busy(:do) if is_attended => "running"
    :busy(:undo) if is_attended => "undoing"
    :busy(:probe) if is_attended => "probing"
    :busy(_) | :unprobed => "IN DOUBT"
    :undecided => "NEEDS RULING"
  }
}

fn who_worked(work: ByHand) -> Text {
  match work.state {
    :done => "done by hand by {work.editor}"
    :not_done => "undone by hand by {work.editor}"
  }
}

fn describe(event: Event) -> Text {
  match event {
    :opened(_) => "the edition was begun"
    :amended(_) => "the plan was amended"
    :chose(chose) => "the editor chose to {chose.direction.name}"
    :began(began) => "{began.work.name} began"
    :settling(_) => "settling began"
    :ended(ended) => ended.note
    :ruled(ruled) => "{ruled.editor} ruled it {ruled.ruling.name.replace("_", " ")}: {ruled.reason}"
    :approved(approved) => "{approved.editor} approved it"
    :corrected(corrected) =>
      "{corrected.editor} corrected {corrected.steps.join(", ")}: {corrected.reason}"
    :by_hand(work) => "{who_worked(work)}: {work.reason}"
  }
}

// The same, for a row of the status. That only says who did work by hand, and leaves the reason to
// the history, where it stays after the step has moved on.
fn describe_in_status(event: Event) -> Text {
  if event is :by_hand(work) { who_worked(work) } else { describe(event) }
}

// What keeps a step whose state is known from going in that direction.
fn obstacle(board: Board, at: Size, direction: Direction) -> Text? {
  steps = board.plan.steps
  match (direction, board.states[at]) {
    (:finish, :not_done) if board.awaits_approval(at) => "waits for approval"
    (:finish, :not_done) => "waits for {steps[try board.unmet_need(at)].name}"
    (:finish, :done) if board.is_stale(at) => "kept for {steps[try board.holder(at)].name}"
    (:unwind, :done) if steps[at].is_irreversible() => "can't be undone"
    (:unwind, :done) => "kept for {steps[try board.holder(at)].name}"
    else => none
  }
}

// What happened to a step since it was last begun or undone, and what it's waiting for.
fn detail(edition: Edition, at: Size) -> Text {
  trail = edition.trails[at].entries
  var parts = List<Text>()
  for index, entry in trail {
    is_superseded = entry.event is :began(_) and index + 1 < trail.size
    if not is_superseded { parts.push(describe_in_status(entry.event)) }
  }

  match edition.board.freshness[at] {
    :fresh => {}
    :marked => parts.push("marked for correction")
    :rests_on_marked => parts.push("built on work that's being corrected")
  }

  if edition.board.is_approved[at] { parts.push("approved by {edition.trails[at].approver}") }
  if obstacle(edition.board, at, edition.direction) is some(text) { parts.push(text) }
  parts.join("; ")
}

fn label(step: Step) -> Text {
  if step.is_irreversible() { "{step.name} (irreversible)" } else { step.name }
}

fn advice(edition: Edition, is_attended: Bool) -> Text {
  if is_attended { return "A runner is at work." }
  board = edition.board
  is_unwinding = edition.direction is :unwind
  if schedule.has_arrived(board, edition.direction) {
    return if is_unwinding { "The edition is unwound." } else { "The edition is finished." }
  }

  if board.states.find(:undecided) is some(at) {
    return """
      Look at what {edition.step(at).name} left, and then record your ruling:
        edition rule FOLDER {edition.step(at).name} done|not-done --by NAME --why REASON
      Say done if the step is in effect, and not-done if it isn't, as after an undo that worked.
      """
  }

  is_all_known = board.states.all(state => state is :done | :not_done)
  if is_unwinding and is_all_known and schedule.due(board, :unwind).is_empty() {
    return "The edition is unwound as far as its irreversible steps allow."
  }

  next = if is_unwinding { "`unwind` again" } else { "`continue` or `unwind`" }
  "No runner is at work. You can `preview` the recovery, and then {next}."
}

// A line for each approval that's due. An edition that's being unwound has no use for one.
fn approvals_due(edition: Edition) -> Text {
  if edition.direction is :unwind { return "" }
  var lines = ""
  for at, step in edition.board.plan.steps {
    if edition.board.awaits_approval(at) {
      lines.add("\n  edition approve FOLDER {step.name} --by NAME")
    }
  }

  if lines.is_empty() { return "" }
  "\nTo let a waiting step go, approve it while no runner is at work, and then `continue`:{lines}"
}

pub fn status(edition: Edition, is_attended: Bool, local: Zone) -> Text {
  states = edition.board.states
  var rows: List<List<Text>> = [["STEP", "STATE", "SINCE", "DETAIL"]]
  for at, state in states {
    since = edition.trails[at].entries.last().map(entry => local.format("%T", entry.at)) else ""
    rows.push([label(edition.step(at)), state_name(state, is_attended), since, detail(edition, at)])
  }

  title = printf.replace_control_chars(edition.board.plan.title)
  done_count = states.count(state => state is :done)
  """
    {title}, begun {local.format("%F %T %Z", edition.opened)}

    {unicode.format_table(rows, [])}
    {done_count} of {states.size} done. {advice(edition, is_attended)}{approvals_due(edition)}

    """
}

// What would become of a step, if it would be undone.
fn undoing(forecast: Forecast, at: Size) -> Text? {
  if not forecast.undone.has(at) { return none }
  if forecast.board.states[at] is :done { "redo it" } else { "undo it" }
}

// What going in a direction would do with each step.
fn prospects(before: Board, direction: Direction) -> List<Text> {
  forecast = schedule.forecast(before, direction, :whole_edition)
  List.filled_by(before.states.size, at => match (before.states[at], forecast.board.states[at]) {
    (:busy(_) | :unprobed, _) => "settle and probe it first"
    (:undecided, _) => "waits for a ruling"
    (:not_done, :done) => "run it"
    else => undoing(forecast, at) else obstacle(forecast.board, at, direction) else "-"
  })
}

pub fn preview(seen: Preview) -> Text {
  findings_with(seen, [
    ("IF YOU CONTINUE", prospects(seen.board, :finish)),
    ("IF YOU UNWIND", prospects(seen.board, :unwind)),
  ])
}

pub fn preview_of_correction(seen: Preview, forecast: Forecast) -> Text {
  cells = List.filled_by(seen.board.states.size, at => undoing(forecast, at) else "-")
  findings_with(seen, [("IF YOU CORRECT", cells)])
}

// Each of `columns` has a heading, and a cell for each step.
fn findings_with(seen: Preview, columns: [(Text, List<Text>)]) -> Text {
  board = seen.board
  var rows: List<List<Text>> = [["STEP", "FOUND"]]
  for at, step in board.plan.steps {
    rows.push([label(step), state_name(board.states[at], false)])
  }

  for (heading, cells) in columns {
    rows[0].push(heading)
    for at, cell in cells { rows[at + 1].push(cell) }
  }

  var text = ""
  for finding in seen.findings {
    text.add("{board.plan.steps[finding.at].name}: {printf.replace_control_chars(finding.note)}\n")
  }

  if seen.findings.is_empty() { text.add("No step needed a probe.\n") }
  "{text}\n{unicode.format_table(rows, [])}\nThis is a preview. Nothing was stopped or recorded.\n"
}

fn step_of(event: Event) -> Str {
  match event {
    :opened(_) | :amended(_) | :chose(_) | :corrected(_) => ""
    :began(began) => began.step
    :settling(settling) => settling.step
    :ended(ended) => ended.step
    :ruled(ruled) => ruled.step
    :approved(approved) => approved.step
    :by_hand(work) => work.step
  }
}

pub fn history(journal: [Entry], local: Zone) -> Text {
  var rows: List<List<Text>> = [["ENTRY", "TIME", "STEP", "EVENT"]]
  for entry in journal {
    when = local.format("%F %T", entry.at)
    rows.push([entry.number.zero_pad(4), when, step_of(entry.event), describe(entry.event)])
  }

  unicode.format_table(rows, [])
}
