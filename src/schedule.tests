import ./board { Move }
import ./helpers { Sketch, plan_text }
import ./plan

fn allowed(board: Board, works: [Work]) -> Set<Due> {
  var all = Set<Due>()
  for at in 0..board.states.size {
    for work in works {
      if board.allows(at, :begin(work)) { all.add(Due { at, work }) }
    }
  }

  all
}

test "on any plan, the work that's due is exactly what the board allows" (
  sketches: [Sketch; 7],
  done_first: u8,
  moves: List<(u8, Move)>,
) {
  var board = Board.new(plan.parse(plan_text(sketches)))
  for at in 0..Int(done_first) % 8 {
    expect board.apply(at, :begin(:do)) and board.apply(at, :end(:succeeded))
  }

  for (at, move) in moves {
    _ = board.apply(Int(at) % 7, move)
    expect Set.of(due(board, :finish)) == allowed(board, [:probe, :do])
    expect Set.of(due(board, :unwind)) == allowed(board, [:probe, :undo])
  }
}
