// A make-believe pressroom in place of real processes. It knows what has really happened, outlasts
// the runner, and fails the test as soon as a command would do harm. It's written from the spec,
// and knows nothing of the board.
import tasks
import ./board { Outcome }
import ./desk { Desk }
import ./edition { Attempt }
import ./journal { Ticket }
import ./shell { Ending, Shell }

// What goes wrong with a command, such as "do ads".
pub type Quirk = fails_early | fails_late | wont_stop

pub shared type Room {
  // All that each step depends on, however indirectly.
  pub rests_on: Map<Text, List<Text>> = courier_footings(),
  pub irreversible: Set<Text> = Set.of(["plates"]),
  pub needs_approval: Set<Text> = Set(),
  // The steps that the editor has approved, with no undo at or beneath them since.
  pub approved: Set<Text> = Set(),
  // The steps that the editor has corrected, and whose old work is still in effect.
  pub wrong: Set<Text> = Set(),
  pub quirks: Map<Text, Quirk> = Map(),
  pub in_effect: Set<Text> = Set(),
  // Every command that has been started.
  pub started: List<Text> = [],
  // The commands that are running, by their steps.
  pub live: Map<Text, Attempt> = Map(),
  pub most_at_once: Int = 0,
}

pub port Pressroom {
  start(attempt: Attempt)
  finish(step: Str) -> Outcome
  is_live(step: Str) -> Bool
  settle(step: Str, may_finish: Bool) -> Bool
  may_work_by_hand(step: Str) -> Bool
  work_by_hand(step: Str)
}

// The same dependencies as in helpers.courier_plan.
fn courier_footings() -> Map<Text, List<Text>> {
  Map.of_pairs([
    ("pages", []),
    ("ads", []),
    ("layout", ["pages", "ads"]),
    ("web", ["ads"]),
    ("plates", ["pages", "ads", "layout"]),
    ("trucks", ["pages", "ads", "layout", "plates"]),
  ])
}

pub Room is Pressroom {
  fn start(edit self, attempt: Attempt) {
    step = attempt.step
    expect not @live.has(step)
    match attempt.work {
      :do => {
        expect not @in_effect.has(step)
        expect @rests_on[step].all(need => @in_effect.has(need) and not @live.has(need))
        expect @approved.has(step) or not @needs_approval.has(step)
        expect not @rests_on[step].any(need => @wrong.has(need))
      }
      :undo => {
        expect @in_effect.has(step) and not @irreversible.has(step)
        for other in @in_effect.keys() + @live.keys() { expect not @rests_on[other].has(step) }
        @approved = @approved.filter(other => other != step and not @rests_on[other].has(step))
      }
      :probe => {}
    }

    @started.push(attempt.command)
    @live[step] = attempt
    @most_at_once = max(@most_at_once, @live.size)
  }

  fn finish(edit self, step: Str) -> Outcome {
    attempt = @live.swap_remove(step) else panic("it's running")
    quirk = @quirks.get(attempt.command)
    if quirk is some(:fails_early) { return :failed }
    match attempt.work {
      :do => _ = @in_effect.add(step)
      :undo => {
        _ = @in_effect.swap_remove(step)
        _ = @wrong.swap_remove(step)
      }
      :probe => return if @in_effect.has(step) { :found_done } else { :found_not_done }
    }

    if quirk is none { :succeeded } else { :failed }
  }

  fn is_live(self, step: Str) -> Bool { @live.has(step) }

  fn settle(edit self, step: Str, may_finish: Bool) -> Bool {
    attempt = @live.get(step) else return true
    if @quirks.get(attempt.command) is some(:wont_stop) { return false }
    if may_finish { _ = @finish(step) } else { _ = @live.swap_remove(step) }
    true
  }

  // Whether undoing a step that's in effect, or doing one that isn't, would do no harm.
  fn may_work_by_hand(self, step: Str) -> Bool {
    if @live.has(step) { return false }
    if @in_effect.has(step) {
      others = @in_effect.keys() + @live.keys()
      return not @irreversible.has(step) and not others.any(other => @rests_on[other].has(step))
    }

    @rests_on[step].all(
      need => @in_effect.has(need) and not @live.has(need) and not @wrong.has(need)
    )
  }

  fn work_by_hand(edit self, step: Str) {
    if @in_effect.add(step) { return }
    _ = @in_effect.swap_remove(step)
    _ = @wrong.swap_remove(step)
    @approved = @approved.filter(other => other != step and not @rests_on[other].has(step))
  }
}

// Each command takes ten seconds, and one that has outlived its runner needs five more.
pub data FakeShell {}

pub FakeShell is Shell {
  fn run(self, _desk: Desk, ticket: Ticket) -> Shell.run {
    attempt = ticket.attempt
    Pressroom.start(attempt)
    if tasks.sleep(10s) is not :woke { return :ok(:unsettled("interrupted")) }
    outcome = Pressroom.finish(attempt.step)
    :ok(:ended(Ending { outcome, note: "{attempt.work.name} {outcome.name}" }))
  }

  fn survivors(self, _desk: Desk, attempt: Attempt) -> Shell.survivors {
    if Pressroom.is_live(attempt.step) { :running("sh (pid 9)") } else { :gone }
  }

  fn settle(self, _desk: Desk, attempt: Attempt, patience: Duration) -> Shell.settle {
    if tasks.sleep(min(patience, 5s)) is not :woke { return :ok(:unsettled("interrupted")) }
    if not Pressroom.settle(attempt.step, patience >= 5s) {
      return :ok(:unsettled("it won't stop"))
    }

    :ok(:ended(Ending { outcome: :unseen, note: "{attempt.work.name} unseen" }))
  }
}
