import ./helpers
import ./plan

fn Board.play(edit self, name: Str, moves: [Move]) -> Bool {
  at = @plan.position_of(name) else panic("no such step")
  for move in moves {
    if not @apply(at, move) { return false }
  }

  true
}

fn board_with_done(names: [Str], held: [Text] = []) -> Board {
  var board = Board.new(plan.parse(helpers.with_approvals(helpers.courier_plan(), held)))
  for name in names { expect board.play(name, [:begin(:do), :end(:succeeded)]) }
  board
}

test "a step waits for all that it depends on, and runs once" {
  var board = board_with_done(["pages"])
  expect not board.play("layout", [:begin(:do)])
  expect board.play("ads", [:begin(:do)])
  expect not board.play("layout", [:begin(:do)])
  expect board.play("ads", [:end(:succeeded)])
  expect board.play("layout", [:begin(:do), :end(:succeeded)])
  expect not board.play("layout", [:begin(:do)])
}

test "a command that failed or wasn't seen to end is probed before anything else" {
  var board = board_with_done([])
  expect board.play("ads", [:begin(:do), :end(each(:failed, :unseen))])
  expect not board.play("ads", [each(:begin(:do), :begin(:undo), :rule(:done))])
  expect board.play("ads", [:begin(:probe), :end(:found_not_done), :begin(:do)])
}

test "a probe that can't tell holds its branch both ways, until there's a ruling" {
  var board = board_with_done(["pages", "ads"])
  expect board.play("layout", [:begin(:do), :end(:unseen), :begin(:probe), :end(:failed)])
  expect not board.play("layout", [:begin(each(Work.all))])
  expect not board.play("plates", [:begin(:do)])
  expect not board.play("pages", [:begin(:undo)])
  expect board.play("web", [:begin(:do)])
  expect board.play("layout", [:rule(:not_done)])
  expect board.play("pages", [:begin(:undo)])
}

test "undoing stops at an irreversible step, and other branches are still undone" {
  var board = board_with_done(["pages", "ads", "layout", "web", "plates", "trucks"])
  for name in ["trucks", "web"] { expect board.play(name, [:begin(:undo), :end(:succeeded)]) }
  for name in ["plates", "layout", "pages", "ads"] { expect not board.play(name, [:begin(:undo)]) }
}

test "a step that needs approval waits for it, and can only have it once it's ready" {
  var board = board_with_done(["pages", "ads"], held: ["plates"])
  for name in ["plates", "layout"] { expect not board.play(name, [:approve]) }
  expect board.play("layout", [:begin(:do), :end(:succeeded)])
  expect not board.play("plates", [:begin(:do)])
  expect board.play("plates", [:approve, :begin(:do)])
  expect not board.play("plates", [:approve])
}

test "an approval outlasts a failed attempt, and an undo on another branch" {
  var board = board_with_done(["pages", "ads", "layout", "web"], held: ["plates"])
  expect board.play("plates", [:approve, :begin(:do), :end(each(:failed, :unseen))])
  expect board.play("web", [:begin(:undo)])
  expect board.play("plates", [:begin(:probe), :end(:found_not_done), :begin(:do)])
}

test "an approval lapses once an undo begins beneath it, even one that fails" {
  var board = board_with_done(["pages", "ads", "layout"], held: ["plates"])
  expect board.play("plates", [:approve])
  expect board.play("layout", [:begin(:undo), :end(:failed), :begin(:probe), :end(:found_done)])
  expect not board.play("plates", [:begin(:do)])
}

test "a step that has been undone needs a new approval" {
  var board = board_with_done([], held: ["ads"])
  expect board.play("ads", [:approve, :begin(:do), :end(:succeeded)])
  expect board.play("ads", [:begin(:undo), :end(:succeeded)])
  expect not board.play("ads", [:begin(:do)])
}

fn Board.mark_steps(edit self, names: [Str]) -> Bool {
  @mark(names.map(name => @plan.position_of(name) else panic("no such step")))
}

test "nothing begins on a marked step, however indirectly, until it has been done again" {
  var board = board_with_done(["pages", "ads", "layout"])
  expect board.mark_steps(["pages"])
  expect not board.play("plates", [:begin(:do)]) and board.play("web", [:begin(:do)])
  expect board.play("layout", [:begin(:undo), :end(:succeeded)])
  expect not board.play("layout", [:begin(:do)])
  expect board.play("pages", [:begin(:undo), :end(:succeeded), :begin(:do), :end(:succeeded)])
  expect board.play("layout", [:begin(:do), :end(:succeeded)])
  expect board.play("plates", [:begin(:do)])
}

test "a mark lasts until its step is known not to be done" {
  var board = board_with_done(["ads"])
  expect board.mark_steps(["ads"])
  expect board.play("ads", [:begin(:undo), :end(:failed), :begin(:probe), :end(:failed)])
  ruling = each(Ruling.all)
  expect board.is_stale(1) and board.play("ads", [:rule(ruling)])
  expect board.is_stale(1) == (ruling is :done)
}

test "a step can't be approved on marked work" {
  var board = board_with_done(["pages", "ads", "layout"], held: ["plates"])
  expect board.mark_steps([each("ads", "layout")]) and not board.play("plates", [:approve])
}

test "steps are marked all together, or not at all" {
  var board = board_with_done(["pages", "ads", "layout"])
  expect not board.mark_steps(["pages", "web"])
  expect board.play("web", [:begin(:do)]) and not board.mark_steps(["pages", "ads"])
  expect board.freshness.all(freshness => freshness is :fresh)
  expect board.mark_steps(["pages"]) and board.mark_steps(["layout"])
  expect board.freshness[..4] == [Freshness.marked, :fresh, :marked, :fresh]
}

test "nothing beneath plates that are out can be marked" {
  var board = board_with_done(["pages", "ads", "layout", "web", "plates", "trucks"])
  for name in ["pages", "layout", "plates"] { expect not board.mark_steps([name]) }
  expect board.mark_steps(["web", "trucks"])
}

test "a step that's done or undone by hand is like any other in that state" {
  var board = board_with_done(["pages"])
  expect board.play("ads", [:by_hand(:done)])
  expect board == board_with_done(["pages", "ads"])
  expect board.play("pages", [:by_hand(:not_done)])
  expect board == board_with_done(["ads"])
}

test "work by hand is only taken for a step that's known to be in the other state" {
  var board = board_with_done(["pages"])
  expect not board.play("pages", [:by_hand(:done)]) and not board.play("ads", [:by_hand(:not_done)])
  for move in [Move.begin(:do), :end(:failed), :begin(:probe), :end(:failed)] {
    expect board.play("ads", [move])
    for state in StateLeft.all { expect not board.play("ads", [:by_hand(state)]) }
  }
}

test "work by hand keeps to the dependencies, and never passes the plates" {
  var board = board_with_done(["pages"])
  expect not board.play("layout", [:by_hand(:done)])
  for name in ["ads", "layout", "plates"] { expect board.play(name, [:by_hand(:done)]) }
  for name in ["plates", "layout", "ads"] { expect not board.play(name, [:by_hand(:not_done)]) }
}

test "an undo by hand ends the approvals on and above its step" {
  var board = board_with_done(["pages", "ads"], held: ["layout", "web", "plates"])
  expect board.play("layout", [:approve, :by_hand(:done)])
  for name in ["plates", "web"] { expect board.play(name, [:approve]) }
  expect board.play("layout", [:by_hand(:not_done)]) and not board.play("layout", [:begin(:do)])
  expect board.play("layout", [:by_hand(:done)]) and not board.play("plates", [:begin(:do)])
  expect board.play("web", [:begin(:do)])
}

test "nothing is done by hand on marked work, and an undo by hand ends a mark" {
  var board = board_with_done(["pages", "ads", "layout"])
  expect board.mark_steps(["pages"]) and not board.play("plates", [:by_hand(:done)])
  expect board.play("layout", [:by_hand(:not_done)]) and not board.play("layout", [:by_hand(:done)])
  expect board.play("pages", [:by_hand(:not_done), :by_hand(:done)])
  expect board == board_with_done(["pages", "ads"])
}
