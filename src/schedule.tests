import ./board { Move }
import ./plan

// Each step depends on the earlier ones that its bits choose.
data Sketch { needs: u8, is_irreversible: Bool }

fn plan_text(sketches: [Sketch]) -> Text {
  var text = "edition: Any\n"
  for at, sketch in sketches {
    text.add("step: s{at}\ndo: x\nprobe: x\n")
    text.add(if sketch.is_irreversible { "irreversible: yes\n" } else { "undo: x\n" })
    needs = List
      .filled_by(at, need => need)
      .filter(need => ((sketch.needs >> need) & 1) == 1)
      .map(need => "s{need}")
    if not needs.is_empty() { text.add("after: {needs.join(" ")}\n") }
  }

  text
}

fn allowed(board: Board, works: [Work]) -> Set<Due> {
  var all = Set<Due>()
  for at in 0..board.states.size {
    for work in works {
      if board.allows(at, :begin(work)) { all.add(Due { at, work }) }
    }
  }

  all
}

test "on any plan, the work that's due is exactly what the board allows" (
  sketches: [Sketch; 7],
  done_first: u8,
  moves: List<(u8, Move)>,
) {
  var board = Board.new(plan.parse(plan_text(sketches)))
  for at in 0..Int(done_first) % 8 {
    expect board.apply(at, :begin(:do)) and board.apply(at, :end(:succeeded))
  }

  for (at, move) in moves {
    _ = board.apply(Int(at) % 7, move)
    expect Set.of(due(board, :finish)) == allowed(board, [:probe, :do])
    expect Set.of(due(board, :unwind)) == allowed(board, [:probe, :undo])
  }
}
