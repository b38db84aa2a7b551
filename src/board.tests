import ./helpers
import ./plan

fn Board.play(edit self, name: Str, moves: [Move]) -> Bool {
  at = @plan.position_of(name) else panic("no such step")
  for move in moves {
    if not @apply(at, move) { return false }
  }

  true
}

fn board_with_done(names: [Str]) -> Board {
  var board = Board.new(plan.parse(helpers.courier_plan()))
  for name in names { expect board.play(name, [:begin(:do), :end(:succeeded)]) }
  board
}

test "a step waits for all that it depends on, and runs once" {
  var board = board_with_done(["pages"])
  expect not board.play("layout", [:begin(:do)])
  expect board.play("ads", [:begin(:do)])
  expect not board.play("layout", [:begin(:do)])
  expect board.play("ads", [:end(:succeeded)])
  expect board.play("layout", [:begin(:do), :end(:succeeded)])
  expect not board.play("layout", [:begin(:do)])
}

test "a command that failed or wasn't seen to end is probed before anything else" {
  var board = board_with_done([])
  expect board.play("ads", [:begin(:do), :end(each(:failed, :unseen))])
  expect not board.play("ads", [each(:begin(:do), :begin(:undo), :rule(:done))])
  expect board.play("ads", [:begin(:probe), :end(:found_not_done), :begin(:do)])
}

test "a probe that can't tell holds its branch both ways, until there's a ruling" {
  var board = board_with_done(["pages", "ads"])
  expect board.play("layout", [:begin(:do), :end(:unseen), :begin(:probe), :end(:failed)])
  expect not board.play("layout", [:begin(each(Work.all))])
  expect not board.play("plates", [:begin(:do)])
  expect not board.play("pages", [:begin(:undo)])
  expect board.play("web", [:begin(:do)])
  expect board.play("layout", [:rule(:not_done)])
  expect board.play("pages", [:begin(:undo)])
}

test "undoing stops at an irreversible step, and other branches are still undone" {
  var board = board_with_done(["pages", "ads", "layout", "web", "plates", "trucks"])
  for name in ["trucks", "web"] { expect board.play(name, [:begin(:undo), :end(:succeeded)]) }
  for name in ["plates", "layout", "pages", "ads"] { expect not board.play(name, [:begin(:undo)]) }
}
