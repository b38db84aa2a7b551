// Says why a step's state stands in the way of what the editor asked for. The board has the rules,
// and this only puts them into words.
import ./board { Board, StateLeft }
import ./entries { Direction }

// The command doesn't suit the edition as it stands.
pub data Refusal { reason: Text }

// Why the board won't take a ruling on that step, once it has been settled and probed.
pub fn of_ruling(board: Board, at: Size) -> Refusal {
  problem = match board.states[at] {
    :done => "is known to be done, and takes no ruling"
    :not_done => "is known not to be done, and takes no ruling"
    :busy(_) | :unprobed => "may still be running, or couldn't be probed"
    :undecided => panic("nothing holds up a ruling that's needed")
  }

  Refusal { reason: "{board.plan.steps[at].name} {problem}" }
}

// Why the board won't take an approval of that step.
pub fn of_approval(board: Board, at: Size) -> Refusal {
  step = board.plan.steps[at]
  reason = if not step.needs_approval {
    "{step.name} needs no approval"
  } else if board.unmet_need(at) is some(need) {
    "{step.name} can't be approved while it waits for {board.plan.steps[need].name}"
  } else {
    "{step.name} can only be approved while it's known not to be done"
  }

  Refusal { reason }
}

// Why the board won't take the editor's word that they left the step in that state.
pub fn of_work_by_hand(board: Board, at: Size, state: StateLeft) -> Refusal {
  steps = board.plan.steps
  problem = match (board.states[at], state) {
    (:busy(_) | :unprobed, _) => "is in doubt, so use `rule`, which settles and probes it first"
    (:undecided, _) => "needs a ruling, so use `rule` to say whether it's in effect"
    (:done, :done) => "is already done"
    (:not_done, :not_done) => "is already known not to be done"
    (:not_done, :done) => {
      need = board.unmet_need(at) else panic("nothing else holds a step that's not done")
      why = if board.is_stale(need) {
        "is waiting to be corrected"
      } else {
        "isn't known to be done"
      }

      "can't be recorded as done, since it rests on {steps[need].name}, which {why}"
    }
    (:done, :not_done) if steps[at].is_irreversible() =>
      "is irreversible, so it can't be recorded as undone"
    (:done, :not_done) => {
      holder = board.holder(at) else panic("nothing else holds a reversible step that's done")
      "can't be recorded as undone, since {steps[holder].name} rests on it and may be in effect"
    }
  }

  Refusal { reason: "{steps[at].name} {problem}" }
}

// Fails unless those steps can be corrected now.
pub fn check_correction(board: Board, direction: Direction, named: [Size]) {
  if board.obstruction(named) is some(at) {
    problem = match board.states[at] {
      :not_done => "isn't done, so there's nothing to correct"
      :done => "is done and irreversible, so it's too late for this correction"
      :busy(_) | :unprobed => "is in doubt: it may still be running, or couldn't be probed"
      :undecided => "needs a ruling first"
    }

    fail Refusal { reason: "{board.plan.steps[at].name} {problem}" }
  }

  if direction is :unwind {
    fail Refusal { reason: "this edition is being unwound, and takes no correction" }
  }
}
