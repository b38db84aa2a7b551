// Works out what a recovery would find, without recording anything or stopping any process.
import tasks
import ./board { Board, Move }
import ./folders
import ./journal { Journal }
import ./schedule { Errand }
import ./shell

// What was learned about a step whose state isn't known. `moves` are those that a recovery would
// record for it.
pub data Finding { at: Size, note: Text, moves: List<Move> = [] }

// `board` is how things would stand after the findings.
pub data Preview { board: Board, findings: List<Finding> }

fn look_at(journal: Journal, at: Size) -> Finding {
  // Not even a preview probes a step until a search has found its last attempt gone.
  claim before shell.run(_, _) {
    if journal.edition.board.states[at] is :busy(_) {
      journal.edition.trails[at].attempt is some(attempt)
        and shell.survivors(_, attempt) returned none
    }
  }

  claim before shell.run(_, ticket) {
    ticket.attempt.is_at(journal.edition.board.plan.steps[at], :probe)
  }

  // It only shows an answer if the folder still has its name afterward.
  claim if not result.moves.is_empty() {
    after shell.run(_, _) returned _ { folders.reopen returned _ }
  }

  var moves = List<Move>()
  if journal.edition.open_attempt(at) is some(attempt) {
    if shell.survivors(journal.desk, attempt) is some(which) {
      return Finding { at, note: "its {attempt.work.name} may still be running: {which}" }
    }

    moves.push(:end(:unseen))
  }

  match shell.run(journal.desk, journal.unrecorded_probe(at)) {
    :gone(gone) => {
      journal.check_folder() catch e { return Finding { at, note: "it couldn't be probed: {e}" } }
      ending = gone.ending
      Finding { at, note: ending.note, moves: moves + [:begin(:probe), :end(ending.outcome)] }
    }
    :unsettled(why) => Finding { at, note: "it couldn't be probed: {why}" }
  }
}

pub fn look(journal: Journal, errand: Errand) -> Preview {
  var board = copy journal.edition.board, in_doubt = List<Size>()
  for at, state in board.states {
    if state is :busy(_) | :unprobed and errand.covers(at, :probe) { in_doubt.push(at) }
  }

  findings = tasks.map(in_doubt, at => look_at(journal, at))
  for finding in findings {
    for move in finding.moves {
      if not board.apply(finding.at, move) { panic("a step in doubt can always be probed") }
    }
  }

  Preview { board, findings }
}
