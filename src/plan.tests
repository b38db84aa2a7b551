const two_steps = """
  # Tonight's plan
  edition: The Courier
  limit: 5m

  step: pages
    do: gather --at 21:30 # not a comment
    undo: scatter
    probe: look

  step: plates
    after: pages pages
    do: release
    irreversible: yes
    probe: ask
    limit: 90s
  """

test "a plan is read as it's written" {
  plan = parse(two_steps)
  expect plan.title == "The Courier"
  expect plan.steps == [
    Step {
      name: "pages",
      needs: [],
      do_command: "gather --at 21:30 # not a comment",
      undo_command: "scatter",
      probe_command: "look",
      limit: 5m,
    },
    Step {
      name: "plates",
      needs: [0],
      do_command: "release",
      undo_command: none,
      probe_command: "ask",
      limit: 90s,
    },
  ]
}

test "the limit is ten minutes unless the plan gives one" {
  expect parse(two_steps.replace("limit: 5m", "")).steps[0].limit == 10m
}

test "a plan from a Windows editor is the same plan" {
  expect parse("\u{feff}" + two_steps.replace("\n", "\r\n")) == parse(two_steps)
}

fn mistake_after(from: Str, to: Str) -> Text {
  _ = parse(two_steps.replace(from, to)) catch e { return "{e.line}: {e.problem}" }
  "none"
}

test "a mistake is reported with its line" {
  expect mistake_after("edition: The Courier", "") == "1: `edition:` is missing"
  expect mistake_after("undo: scatter", "") == "5: `undo:` is missing"
  expect mistake_after("probe: ask", "") == "10: `probe:` is missing"
  expect mistake_after("do: release", "do:") == "12: `do:` has no value"
  expect mistake_after("do: release", "release") == "12: expected `key: value`"
  expect mistake_after("do: release", "do: a\0b") == "12: there's a control character"
  expect mistake_after("probe: look", "undo: again") == "8: `undo:` is given twice"
  expect mistake_after("step: plates", "step: pages") == "10: there's already a step named pages"
  expect mistake_after("step: plates", "step: ../x").starts_with("10: a name is")
  expect mistake_after("90s", each("90", "0s", "-5s")).starts_with("15: expected a time limit")
  expect mistake_after("limit: 90s", "afer: pages").starts_with("15: expected one of step, after")
  expect parse("edition: x") fails Mistake { problem: "there are no steps", .. }
}

test "a step can't depend on itself, on a later step or on one that isn't there" {
  expect mistake_after("pages pages", "plates") == "11: no step above this one is named plates"
  expect mistake_after("pages pages", "ads") == "11: no step above this one is named ads"
  expect mistake_after("undo: scatter", "undo: x\nafter: plates").starts_with("8: no step above")
}

test "a step is never taken to be reversible by a slip" {
  expect mistake_after("irreversible: yes", "irreversible: true").starts_with("13: write")
  expect mistake_after("limit: 90s", "undo: recall").starts_with("13: an irreversible step can't")
}

test "a damaged plan is read or refused, without a panic" (position: u16, insert: Text) {
  at = Int(position) % two_steps.size
  _ = parse("{two_steps[..at]}{insert}{two_steps[at..]}") catch _ { return }
}

test "a step needs approval only if it says so, and a slip isn't taken for a no" {
  held = parse(two_steps.replace("limit: 90s", "approval: yes"))
  expect held.steps.map(step => step.needs_approval) == [false, true]
  expect mistake_after("limit: 90s", "approval: {each("true", "Yes", "no")}")
    == "15: write `approval: yes`, or leave the line out"
  expect mistake_after("limit: 5m", "approval: yes").starts_with("3: expected one of edition")
}
