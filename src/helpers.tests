// What several test files share.

// pages and ads come first and are independent. plates is irreversible, and web is on a branch of
// its own.
//
//   pages ─┬─ layout ── plates ── trucks
//   ads ───┤
//          └─ web (after ads alone)
pub fn courier_plan() -> Text {
  steps = [
    ("pages", ""),
    ("ads", ""),
    ("layout", "pages ads"),
    ("web", "ads"),
    ("plates", "layout"),
    ("trucks", "plates"),
  ]

  var text = "edition: Courier\nlimit: 1m\n"
  for (name, needs) in steps {
    text.add("step: {name}\ndo: do {name}\nprobe: probe {name}\n")
    text.add(if name == "plates" { "irreversible: yes\n" } else { "undo: undo {name}\n" })
    if not needs.is_empty() { text.add("after: {needs}\n") }
  }

  text
}
