// The text that the editor sees.
import printf
import time
import unicode
import ./plan { Plan }

fn names(plan: Plan, steps: [Size]) -> Text { steps.map(at => plan.steps[at].name).join(", ") }

pub fn outline(plan: Plan) -> Text {
  var rows: List<List<Text>> = [["STEP", "LIMIT", "UNDO", "AFTER"]]
  for step in plan.steps {
    undo = if step.is_irreversible() { "irreversible" } else { "yes" }
    rows.push([step.name, time.format_duration(step.limit), undo, names(plan, step.needs)])
  }

  "{printf.replace_control_chars(plan.title)}\n\n{unicode.format_table(rows, [])}"
}
