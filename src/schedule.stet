// Picks the work to begin next. This only proposes, and the board has the last word.
import ./board { Board, Work }

pub data Due { at: Size, work: Work }

// Probes come first, since other work may be waiting for their answers.
pub fn due(board: Board) -> List<Due> {
  var probes = List<Due>(), others = List<Due>()
  for at, state in board.states {
    if state is :unprobed { probes.push(Due { at, work: :probe }) }
    if board.allows(at, :begin(:do)) { others.push(Due { at, work: :do }) }
  }

  probes + others
}
