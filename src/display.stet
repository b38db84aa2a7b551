// The text that the editor sees.
import printf
import system
import time
import unicode
import zone { Zone }
import ./board { State, Work }
import ./edition { Edition }
import ./entries { Event }
import ./plan { Plan, Step }

fn names(plan: Plan, steps: [Size]) -> Text { steps.map(at => plan.steps[at].name).join(", ") }

pub fn outline(plan: Plan) -> Text {
  var rows: List<List<Text>> = [["STEP", "LIMIT", "UNDO", "AFTER"]]
  for step in plan.steps {
    undo = if step.is_irreversible() { "irreversible" } else { "yes" }
    rows.push([step.name, time.format_duration(step.limit), undo, names(plan, step.needs)])
  }

  "{printf.replace_control_chars(plan.title)}\n\n{unicode.format_table(rows, [])}"
}

// A zone that can't be found is no reason to hold up an edition, and the status names the one used.
pub fn local_zone() -> Zone {
  zone.local(system.time_zone()) catch _ { Zone.new_utc() }
}

// One line of a run's progress.
pub fn news(local: Zone, at: Moment, step: Str, text: Str) -> Text {
  "{local.format("%T", at)}  {step}: {printf.replace_control_chars(text)}\n"
}

pub fn settling(work: Work, patience: Duration) -> Text {
  if patience < 1s { return "stopping whatever is left of its {work.name}" }
  whole_seconds = time.format_duration(Duration.from_seconds(patience.seconds()))
  "giving whatever is left of its {work.name} up to {whole_seconds} to end"
}

// A busy step is only being worked on if a runner is there to see it end.
fn state_name(state: State, is_attended: Bool) -> Str {
  match state {
    :not_done => "not done"
    :done => "done"
    :busy(:do) if is_attended => "running"
    :busy(:undo) if is_attended => "undoing"
    :busy(:probe) if is_attended => "probing"
    :busy(_) | :unprobed => "IN DOUBT"
    :undecided => "NEEDS RULING"
  }
}

fn describe(event: Event) -> Text {
  match event {
    :opened(_) => "the edition was begun"
    :began(began) => "{began.work.name} began"
    :settling(_) => "settling began"
    :ended(ended) => ended.note
    :ruled(ruled) => "{ruled.editor} ruled it {ruled.ruling.name.replace("_", " ")}: {ruled.reason}"
  }
}

// What happened to a step since it was last begun or undone, and what it's waiting for.
fn detail(edition: Edition, at: Size) -> Text {
  trail = edition.trails[at].entries
  var parts = List<Text>()
  for index, entry in trail {
    is_superseded = entry.event is :began(_) and index + 1 < trail.size
    if not is_superseded { parts.push(describe(entry.event)) }
  }

  if edition.board.unmet_need(at) is some(need) {
    parts.push("waits for {edition.step(need).name}")
  }

  parts.join("; ")
}

fn label(step: Step) -> Text {
  if step.is_irreversible() { "{step.name} (irreversible)" } else { step.name }
}

fn advice(edition: Edition, is_attended: Bool) -> Text {
  if is_attended { return "A runner is at work." }
  if edition.board.states.all(state => state is :done) { return "The edition is finished." }
  "No runner is at work."
}

pub fn status(edition: Edition, is_attended: Bool, local: Zone) -> Text {
  states = edition.board.states
  var rows: List<List<Text>> = [["STEP", "STATE", "SINCE", "DETAIL"]]
  for at, state in states {
    since = edition.trails[at].entries.last().map(entry => local.format("%T", entry.at)) else ""
    rows.push([label(edition.step(at)), state_name(state, is_attended), since, detail(edition, at)])
  }

  title = printf.replace_control_chars(edition.board.plan.title)
  done_count = states.count(state => state is :done)
  """
    {title}, begun {local.format("%F %T %Z", edition.opened)}

    {unicode.format_table(rows, [])}
    {done_count} of {states.size} done. {advice(edition, is_attended)}

    """
}
