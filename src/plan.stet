// The plan file: an edition's steps, their commands and what each depends on.
import system
import time

const default_limit = 10m

// A step's name is part of the names of its output files, which Linux keeps to 255 bytes.
const max_name_bytes = 200

// `needs` has the positions in the plan of the steps that this one depends on. A step with no
// `undo_command` is irreversible.
pub data Step {
  name: Text,
  needs: List<Size>,
  do_command: Text,
  undo_command: Text?,
  probe_command: Text,
  limit: Duration,
  needs_approval: Bool = false,
}

pub fn Step.is_irreversible(self) -> Bool { @undo_command is none }

pub type Plan { pub readonly title: Text, pub readonly steps: List<Step> }
  // A step only depends on steps above it, so there are no cycles.
  claim every at, step in @steps {
    every need in step.needs { need < at }
  }
  // The journal knows a step by its name, so no two have the same one.
  claim every at, step in @steps {
    every earlier in 0..at { @steps[earlier].name != step.name }
  }

pub Plan is Equal

pub fn Plan.position_of(self, name: Str) -> Size? {
  claim if result is some(at) { at < @steps.size }
  claim every at, step in @steps { (step.name == name) == (result == at) }

  @steps.find_where(step => step.name == name)
}

// What a correction of the `named` steps covers: them, and all that rests on them.
pub fn Plan.covered_by(self, named: [Size]) -> Set<Size> {
  claim every at, step in @steps {
    result.has(at) == (named.has(at) or any need in step.needs { result.has(need) })
  }

  var covered = Set<Size>()
  for at, step in @steps {
    invariant every member: Size {
      if covered.has(member) { member < at }
    }

    if named.has(at) or step.needs.any(need => covered.has(need)) { covered.add(at) }
  }

  covered
}

// Whether the two differ in nothing but their titles, commands and time limits.
pub fn Plan.has_same_shape(self, other: Plan) -> Bool {
  @steps.size == other.steps.size and every at, step in @steps {
    step.name == other.steps[at].name
      and step.needs == other.steps[at].needs
      and step.is_irreversible() == other.steps[at].is_irreversible()
      and step.needs_approval == other.steps[at].needs_approval
  }
}

pub data Mistake { line: Int, problem: Text }

pub Mistake is Shown {
  fn text(self) -> LogLine { "line {@line}: {system.unquoted_line(@problem)}" }
}

// One `key: value` line.
data Field { line: Int, key: Text, value: Text }

fn Field.mistake(self, problem: Str) -> Mistake { Mistake { line: @line, problem } }

// The lines from one `step:` up to the next, or those above the first.
data Section { line: Int, fields: Map<Text, Field> = Map() }

fn Section.allow_only(self, keys: [Str]) {
  for key, field in @fields {
    if not keys.has(key) {
      fail field.mistake("expected one of {keys.join(", ")}, but found {key}")
    }
  }
}

fn Section.required(self, key: Str) -> Text {
  field = @fields.get(key) else fail Mistake { line: @line, problem: "`{key}:` is missing" }
  field.value
}

fn Section.limit(self, otherwise: Duration) -> Duration {
  field = @fields.get("limit") else return otherwise
  if time.parse_duration(field.value) is some(limit) and limit > 0s { return limit }
  fail field.mistake("expected a time limit such as 90s or 5m")
}

// Whether it has the line `key: yes`. Any other value is a mistake, and isn't taken for a no.
fn Section.says_yes(self, key: Str) -> Bool {
  field = @fields.get(key) else return false
  if field.value != "yes" {
    fail field.mistake("write `{key}: yes`, or leave the line out")
  }

  true
}

fn Section.undo_command(self) -> Text? {
  if not @says_yes("irreversible") { return @required("undo") }
  if @fields.has("undo") {
    fail @fields["irreversible"].mistake("an irreversible step can't have an `undo:`")
  }

  none
}

fn read_field(line: Int, text: Str) -> Field {
  if text.bytes.any(byte => byte < ' ' and byte != '\t') {
    fail Mistake { line, problem: "there's a control character" }
  }

  (key, some(value)) = text.cut(':') else fail Mistake { line, problem: "expected `key: value`" }
  if value.is_blank() {
    fail Mistake { line, problem: "`{key.trim()}:` has no value" }
  }

  Field { line, key: key.trim(), value: value.trim() }
}

// Returns the heading, and then a section for each step.
fn read_sections(text: Str) -> List<Section> {
  var sections = List<Section>(), current = Section { line: 1 }
  for index, line in text.trim_prefix("\u{feff}").lines() {
    if line.is_blank() or line.trim().starts_with("#") { continue }
    field = read_field(index + 1, line)
    if field.key == "step" {
      sections.push(replace(edit current, Section { line: field.line }))
    }

    if current.fields.has(field.key) { fail field.mistake("`{field.key}:` is given twice") }
    current.fields[field.key] = field
  }

  sections.push(current)
  sections
}

const name_bytes = ascii_set_where(c => c is 'a'..='z' | 'A'..='Z' | '0'..='9' | '-' | '_')

fn is_name(name: Str) -> Bool {
  name.size <= max_name_bytes
    and not name.starts_with("-")
    and name.bytes.all(c => name_bytes.has(c))
}

fn Plan.needs_of(self, section: Section) -> List<Size> {
  claim if succeeds {
    every need in result { need < @steps.size }
  }

  var needs = List<Size>()
  field = section.fields.get("after") else return needs
  for name in field.value.words() {
    need = @position_of(name) else fail field.mistake("no step above this one is named {name}")
    needs.push_unique(need)
  }

  needs
}

fn Plan.add_step(edit self, section: Section, usual_limit: Duration) {
  section.allow_only(["step", "after", "do", "undo", "probe", "limit", "irreversible", "approval"])
  name = section.required("step")
  if not is_name(name) {
    problem = "a name is up to {max_name_bytes} letters, digits, - and _, and can't begin with -"
    fail Mistake { line: section.line, problem }
  }

  if @position_of(name) is not none {
    fail Mistake { line: section.line, problem: "there's already a step named {name}" }
  }

  step = Step {
    name,
    needs: @needs_of(section),
    do_command: section.required("do"),
    undo_command: section.undo_command(),
    probe_command: section.required("probe"),
    limit: section.limit(usual_limit),
    needs_approval: section.says_yes("approval"),
  }

  @steps.push(step)
}

pub fn parse(text: Str) -> Plan {
  sections = read_sections(text)
  heading = sections[0]
  heading.allow_only(["edition", "limit"])
  usual_limit = heading.limit(default_limit)
  var plan = Plan { title: heading.required("edition"), steps: [] }
  for section in sections[1..] { plan.add_step(section, usual_limit) }
  if plan.steps.is_empty() { fail Mistake { line: 1, problem: "there are no steps" } }
  plan
}
