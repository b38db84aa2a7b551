import ./entries { Began, ByHand, Chose, Corrected, Ended, Event, PlanText }
import ./helpers

fn replayed(events: [Event]) -> Edition {
  var journal: List<Entry> = []
  for event in [Event.opened(PlanText { plan: helpers.courier_plan() })] + events {
    journal.push(Entry { number: journal.size + 1, at: Moment.epoch(), event })
  }

  replay(journal) else panic("there's a first entry")
}

fn began(step: Str, work: Work) -> Event { :began(Began { step, work, tag: 7, folder: "8:2" }) }
fn succeeded(step: Str) -> Event { :ended(Ended { step, outcome: :succeeded, note: "" }) }

test "a command with no recorded end is still busy, and its attempt is known" {
  edition = replayed([began("ads", :do), succeeded("ads"), began("ads", :undo)])
  expect edition.board.states[1] == :busy(:undo)
  expect edition.trails[1].attempt == Attempt {
    entry: 4,
    step: "ads",
    work: :undo,
    command: "undo ads",
    tag: 7,
    folder: "8:2",
    began: Moment.epoch(),
    limit: 1m,
  }
}

test "a journal that breaks the rules is damaged" {
  expect replayed([began("layout", :do)]) fails Damage { entry: 2, .. }
  expect replayed([began("ads", :do), began("ads", :do)]) fails Damage { entry: 3, .. }
  expect replayed([succeeded("ads")]) fails Damage { entry: 2, .. }
  expect replayed([began("sports", :do)]) fails Damage { entry: 2, .. }
  expect replayed([:opened(PlanText { plan: "" })]) fails Damage { entry: 2, .. }
}

fn corrected(steps: List<Text>) -> Event {
  :corrected(Corrected { steps, editor: "Ann", reason: "wrong price" })
}

test "a correction's entry marks its steps, and is damage where it would have been refused" {
  ads_done = [began("ads", :do), succeeded("ads")]
  expect replayed(ads_done + [corrected(["ads"])]).board.freshness[1] is :marked
  expect replayed(ads_done + [corrected(["ads", each("pages", "sports")])]) fails Damage {
    entry: 4,
    ..,
  }

  expect replayed(
    ads_done + [:chose(Chose { direction: :unwind }), corrected(["ads"])]
  ) fails Damage { entry: 5, .. }
}

fn by_hand(step: Str, state: board.StateLeft) -> Event {
  :by_hand(ByHand { step, state, editor: "Ann", reason: "deadline" })
}

test "work by hand moves its step, and is damage where it would have been refused" {
  ads_done = [by_hand("ads", :done)]
  expect replayed(ads_done).board.states[1] is :done
  expect replayed(ads_done + [by_hand("ads", :not_done)]).board.states[1] is :not_done
  expect replayed(ads_done + [by_hand(each("ads", "layout", "sports"), :done)]) fails Damage {
    entry: 3,
    ..,
  }
}

test "a survivor gets the rest of its time limit, however the clock has been set" {
  attempt = replayed([began("ads", :do)]).open_attempt(1) else panic("it's busy")
  expect attempt.time_left(attempt.began + 20s) == 40s
  expect attempt.time_left(attempt.began + 2h) == 0s
  expect attempt.time_left(attempt.began - 2h) == 1m
}
