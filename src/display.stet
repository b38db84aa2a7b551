// The text that the editor sees.
import printf
import system
import time
import unicode
import zone { Zone }
import ./plan { Plan }

fn names(plan: Plan, steps: [Size]) -> Text { steps.map(at => plan.steps[at].name).join(", ") }

pub fn outline(plan: Plan) -> Text {
  var rows: List<List<Text>> = [["STEP", "LIMIT", "UNDO", "AFTER"]]
  for step in plan.steps {
    undo = if step.is_irreversible() { "irreversible" } else { "yes" }
    rows.push([step.name, time.format_duration(step.limit), undo, names(plan, step.needs)])
  }

  "{printf.replace_control_chars(plan.title)}\n\n{unicode.format_table(rows, [])}"
}

// A zone that can't be found is no reason to hold up an edition, and the status names the one used.
pub fn local_zone() -> Zone {
  zone.local(system.time_zone()) catch _ { Zone.new_utc() }
}

// One line of a run's progress.
pub fn news(local: Zone, at: Moment, step: Str, text: Str) -> Text {
  "{local.format("%T", at)}  {step}: {printf.replace_control_chars(text)}\n"
}
