import system { FakeDisk }
import ./board
import ./entries { Chose, Direction }
import ./helpers

with Fs, Disk, FileInfo, FileControl = FakeDisk.new()

const path = "night/.edition/journal"

fn night() -> Desk { Desk { folder: "night" } }

fn journal_with_pages_begun(plan: Str = helpers.courier_plan()) -> Journal {
  var journal = create(night(), plan)
  _ = journal.begin(0, :do)
  journal
}

test "a command's entry outlasts a power cut as soon as there's a ticket for it" {
  _ = journal_with_pages_begun()
  Disk.restart(each(0..10))
  expect peek(night()).board.states[0] == :busy(:do)
}

test "a second runner is kept out until the first has gone" {
  first = journal_with_pages_begun()
  expect is_attended(night())
  expect open(night()) fails Unavailable.locked
  expect create(night(), helpers.courier_plan()) fails Unavailable.locked
  io.remove("night/.edition/lock")
  expect open(night()) fails Unavailable.locked
  _ = take first

  expect not is_attended(night())
  expect open(night()).edition.entry_count == 2
  expect create(night(), helpers.courier_plan()) fails Unavailable.already_begun
}

test "a torn entry is dropped, and the next one takes its place" {
  _ = journal_with_pages_begun()
  whole = copy Fs.files[path]
  Fs.files[path].extend("1234abcd \{\"number\":3,")
  var journal = open(night())
  expect Fs.files[path] == whole
  _ = journal.begin(1, :do)
  expect peek(night()).entry_count == 3
}

test "an edition whose first entry was torn hasn't begun" {
  _ = create(night(), helpers.courier_plan())
  size = each(0, 1, 50)
  Fs.files[path].truncate(size)
  expect open(night()) fails Unavailable.not_begun
  expect create(night(), helpers.courier_plan()).edition.entry_count == 1
}

test "a journal that has lost a command's entry is refused" {
  _ = journal_with_pages_begun()
  io.save("night/.edition/output/0002.pages.do.log", "")
  if each(true, false) { io.remove(path) } else { _ = Fs.files[path].pop() }
  expect open(night()) fails Damage { entry: 2, .. }
  expect create(night(), helpers.courier_plan()) fails Damage { entry: 2, .. }
}

test "there's no ticket on a full disk, or for a move that the rules forbid" {
  var journal = journal_with_pages_begun()
  expect journal.begin(0, :do) fails Damage { .. }
  Fs.free_bytes = 0
  expect journal.begin(1, :do) fails io.Error { reason: :full, .. }
  expect peek(night()).entry_count == 2
}

// The proofs take it that the file holds what was saved and added. This tries that on a disk.
test "each runner starts from the state that the last one had" (direction: Direction, note: Text) {
  var first = journal_with_pages_begun()
  first.record(:chose(Chose { direction }))
  first.record(:amended(PlanText { plan: helpers.courier_plan().replace("do ads", "sell ads") }))
  had = copy first.edition
  _ = take first

  var second = open(night())
  expect second.edition == had
  expect second.begin(1, :do).attempt.command == "sell ads"
  second.append(:ended(Ended { step: "pages", outcome: :failed, note }))
  Disk.restart(0)
  expect peek(night()) == second.edition
}

type Decision = choose(Direction) | amend | rule(board.Ruling) | approve | correct | by_hand
type Decisions = List<Decision> where 1 <= it.size <= 4

// A ruling needs a step whose probe couldn't tell.
fn Journal.blind_ads(edit self) {
  for work in [if @edition.board.states[1] is :done { Work.undo } else { Work.do }, Work.probe] {
    _ = @begin(1, work)
    @append(:ended(Ended { step: "ads", outcome: :failed, note: "" }))
  }
}

// Two more steps rest on nothing, so one can always be approved, and the other corrected.
fn plan_to_decide_on() -> Text {
  helpers.courier_plan()
    + "step: held\napproval: yes\ndo: x\nundo: x\nprobe: x\nstep: wrong\ndo: x\nundo: x\nprobe: x\n"
}

// A correction needs a step that's done, in an edition that isn't being unwound.
fn Journal.do_wrong(edit self) {
  @record(:chose(Chose { direction: :finish }))
  if @edition.board.states[7] is :done { return }
  _ = @begin(7, :do)
  @append(:ended(Ended { step: "wrong", outcome: :succeeded, note: "" }))
}

fn Journal.decide(edit self, decision: Decision) {
  if decision is :rule(_) { @blind_ads() }
  if decision is :correct { @do_wrong() }
  @record(match decision {
    :choose(direction) => :chose(Chose { direction })
    :amend => :amended(PlanText { plan: plan_to_decide_on() })
    :approve => :approved(entries.Approved { step: "held", editor: "Ann" })
    :correct => :corrected(entries.Corrected { steps: ["wrong"], editor: "Ann", reason: "typo" })
    :rule(ruling) => :ruled(Ruled { step: "ads", ruling, editor: "Ann", reason: "looked" })
    :by_hand => {
      state: board.StateLeft = if @edition.board.states[7] is :done { :not_done } else { :done }
      :by_hand(entries.ByHand { step: "wrong", state, editor: "Ann", reason: "deadline" })
    }
  })
}

type Mishap = cut_off | zeroed | changed(mask: u8)

// A probe can find out again how a command ended, but nothing can find out what the editor decided.
test "whatever becomes of the journal's end, no decision is lost without a word" (
  decisions: Decisions,
  mishap: Mishap,
  from_end: u8,
) {
  var journal = journal_with_pages_begun(plan_to_decide_on())
  for decision in decisions { journal.decide(decision) }
  decided = history(night())
  if each(true, false) {
    journal.record(:settling(entries.Settling { step: "pages" }))
  }

  _ = take journal

  Disk.restart(0)
  edit bytes = Fs.files[path]
  at = bytes.size - 1 - Int(from_end)
  match mishap {
    :cut_off => bytes.truncate(at)
    :zeroed => for later in at..bytes.size { bytes[later] = 0 }
    :changed(mask) => bytes[at] ^= mask
  }

  _ = open(night()) catch Damage(_) { return }
  expect history(night()).first_items(decided.size) == decided
}
