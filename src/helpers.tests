// What several test files share.

// pages and ads come first and are independent. plates is irreversible, and web is on a branch of
// its own.
//
//   pages ─┬─ layout ── plates ── trucks
//   ads ───┤
//          └─ web (after ads alone)
pub fn courier_plan() -> Text {
  steps = [
    ("pages", ""),
    ("ads", ""),
    ("layout", "pages ads"),
    ("web", "ads"),
    ("plates", "layout"),
    ("trucks", "plates"),
  ]

  var text = "edition: Courier\nlimit: 1m\n"
  for (name, needs) in steps {
    text.add("step: {name}\ndo: do {name}\nprobe: probe {name}\n")
    text.add(if name == "plates" { "irreversible: yes\n" } else { "undo: undo {name}\n" })
    if not needs.is_empty() { text.add("after: {needs}\n") }
  }

  text
}

// The same plan, in which these steps need approval.
pub fn with_approvals(plan: Str, steps: [Text]) -> Text {
  var text = copy plan
  for step in steps {
    text = text.replace("step: {step}\n", "step: {step}\napproval: yes\n")
  }

  text
}

// A step of a drawn plan, whose steps are named s0, s1 and so on. It depends on the earlier ones
// that its bits choose.
pub data Sketch { needs: u8, is_irreversible: Bool }

pub fn needs_in(sketches: [Sketch], at: Size) -> List<Text> {
  List
    .filled_by(at, need => need)
    .filter(need => ((sketches[at].needs >> need) & 1) == 1)
    .map(need => "s{need}")
}

pub fn plan_text(sketches: [Sketch]) -> Text {
  var text = "edition: Any\n"
  for at, sketch in sketches {
    text.add("step: s{at}\ndo: do s{at}\nprobe: probe s{at}\n")
    text.add(if sketch.is_irreversible { "irreversible: yes\n" } else { "undo: undo s{at}\n" })
    needs = needs_in(sketches, at)
    if not needs.is_empty() { text.add("after: {needs.join(" ")}\n") }
  }

  text
}
