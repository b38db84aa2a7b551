import ./board { Move, Outcome }
import ./helpers { Sketch, plan_text }
import ./plan

fn allowed(board: Board, works: [Work]) -> Set<Due> {
  var all = Set<Due>()
  for at in 0..board.states.size {
    for work in works {
      if board.allows(at, :begin(work)) { all.add(Due { at, work }) }
    }
  }

  all
}

test "on any plan, the work that's due is exactly what the board allows" (
  sketches: [Sketch; 7],
  done_first: u8,
  moves: List<(u8, Move)>,
) {
  var board = Board.new(plan.parse(plan_text(sketches)))
  for at in 0..Int(done_first) % 8 {
    expect board.apply(at, :begin(:do)) and board.apply(at, :end(:succeeded))
  }

  for (at, move) in moves {
    _ = board.apply(Int(at) % 7, move)
    expect Set.of(due(board, :finish)) == allowed(board, [:probe, :do])
    expect Set.of(due(board, :unwind)) == allowed(board, [:probe, :undo])
  }
}

fn rests_on_mark(board: Board, at: Size) -> Bool {
  board.freshness[at] is :marked
    or board.plan.steps[at].needs.any(need => rests_on_mark(board, need))
}

test "finishing undoes just the marked steps and what rests on them" (
  sketches: [Sketch; 7],
  done_first: u8,
  turns: List<(u8, Work, Outcome?)>,
) {
  var board = Board.new(plan.parse(plan_text(sketches)))
  for at in 0..Int(done_first) % 8 {
    expect board.apply(at, :begin(:do)) and board.apply(at, :end(:succeeded))
  }

  for (step, work, outcome) in turns {
    at = Int(step) % 7
    _ = if outcome is some(end) {
      _ = board.apply(at, :begin(work))
      board.apply(at, :end(end))
    } else {
      board.mark([at])
    }

    undos = allowed(board, [:undo]).filter(undo => rests_on_mark(board, undo.at))
    expect Set.of(due(board, :finish)) == allowed(board, [:probe, :do]).union(undos)
    expect Set.of(due(board, :unwind)) == allowed(board, [:probe, :undo])
    expect not allowed(board, [:do]).any(work_due => rests_on_mark(board, work_due.at))
    if board.freshness.has(:marked) { expect not has_arrived(board, :finish) }
  }
}
