// The journal on disk, and the lock that keeps it to one runner.
import io
import ./board { Work }
import ./desk { Desk, entry_of_output }
import ./edition { Attempt, Edition, replay, state_of }
import ./entries { Began, Damage, Ended, Entry, Event, PlanText, Ruled, spells }
import ./folders { FolderId }
import ./presence
import ./rehearsal { Crash }
import ./shell { Gone }

// A runner that has just been killed may take a moment to let go of the lock.
const lock_patience = 500ms

pub type Unavailable = locked | not_begun | already_begun

// Leave to run one command. Only this module can make one.
pub type Ticket { pub readonly attempt: Attempt }

// `found` is what the file held when the pen was taken, and `entries` are all that it has been
// given. After a write has failed, they may be ahead of the disk, so nothing more may be written.
type Pen {
  lock: io.Lock,
  appender: io.Appender,
  written: Size = 0,
  has_failed: Bool = false,
  found: ProofOnly<List<u8>>,
  entries: ProofOnly<List<Entry>>,
}
  claim @has_failed or spells(@found + @appender.added, @entries)

pub type Journal {
  pub readonly desk: Desk,
  pub readonly edition: Edition,
  folder: FolderId,
  pen: Pen,
}
  // The writer's state is the one that its entries add up to.
  claim state_of(@pen.entries) == @edition and @edition.entry_count == @pen.entries.size

// An output file or a receipt is only made once its entry is on disk. So if there's one past the
// journal's end, the journal has lost entries, and trusting it could repeat a step or forget what
// the editor decided. Returns the latest one's entry and name.
fn latest_output(desk: Desk) -> (Int, Text)? {
  names = io.list_names(desk.output_folder()) catch io.Error { reason: :missing, .. } { [] }
  names.filter_map(name => (try entry_of_output(name), name)).max()
}

// Returns the whole entries, and the bytes that they take up.
fn read_contents(desk: Desk) -> (List<Entry>, List<u8>) {
  claim if succeeds { spells(result.1, result.0) }
  claim if succeeds {
    any entries.read(_) returned contents { result.0 == contents.entries }
  }

  claim before entries.read(bytes) {
    every io.read(_, _) returned file { bytes == file }
  }

  latest = latest_output(desk)  // This comes first, since a runner may be adding to both.
  bytes = io.read(desk.journal_file()) catch io.Error { reason: :missing, .. } { [] }
  contents = entries.read(bytes)
  if latest is some((entry, name)) and entry > contents.entries.size {
    fail Damage { entry, problem: "it's missing, though output/{name} shows that it was written" }
  }

  (contents.entries, bytes[..contents.size])
}

// Reads the journal without the lock, so it works while a runner does.
pub fn peek(desk: Desk) -> Edition {
  claim if succeeds {
    any read_contents(_) returned found { state_of(found.0) == result }
  }

  replay(read_contents(desk).0) else fail Unavailable.not_begun
}

// Like `peek`, but returns the entries as they were written.
pub fn history(desk: Desk) -> List<Entry> {
  (all, _) = read_contents(desk)
  if all.is_empty() { fail Unavailable.not_begun }
  all
}

// Whether a runner is at work now. Anyone who can read the journal can ask.
pub fn is_attended(desk: Desk) -> Bool { presence.is_shown(io.open(desk.journal_file())) }

// The system releases a lock however this process ends, and children don't inherit it. An Appender
// locks the journal itself, which still keeps runners apart if someone deletes the lock file.
fn take_locks(desk: Desk) -> (io.Lock, io.Appender) {
  {
    lock = io.lock(desk.lock_file(), lock_patience)
    (lock, io.open_appender(desk.journal_file(), wait: 0s))
  } catch io.Error { reason: :busy, .. } {
    fail Unavailable.locked
  }
}

// Returns the entries so far too. The last runner may have left a torn entry, or one that can be
// read but never reached the disk. No later flush is sure to mend that, so this one starts from a
// new copy of the whole entries, which replaces the old file in one step.
fn take_pen(desk: Desk) -> (Pen, List<Entry>) {
  claim before read_contents(_) { io.lock returned _ }
  claim if succeeds {
    result.0.entries == result.1
      and not result.0.has_failed
      and result.0.appender.added.is_empty()
      and any io.save(_, saved, _) returned _ { saved == result.0.found }
  }

  // The old file stays locked until the new one has replaced it.
  (lock, _old_file) = take_locks(desk)
  (earlier, whole) = read_contents(desk)
  io.save(desk.journal_file(), whole)
  appender = io.open_appender(desk.journal_file(), wait: 0s)
  presence.show(appender.file)
  (Pen { lock, appender, found: proof_only(whole), entries: proof_only(earlier) }, earlier)
}

fn Pen.write(edit self, entry: Entry, crash: Crash) {
  require not @has_failed
  proved require entry.number == @entries.size + 1
  claim if succeeds { io.Appender.add returned _ and io.Appender.sync returned _ }
  claim before io.Appender.sync(_) { io.Appender.add returned _ }
  claim @entries == old @entries + [entry] and @has_failed == fails
  claim if succeeds { @appender.synced_size == @appender.size }

  spec before = @found + @appender.added
  @has_failed = true
  @written += 1
  line = entry.line()
  proof entries.one_more(before, @entries, line, entry)
  @entries = proof_only(@entries + [entry])
  is_torn = crash.inside == @written
  @appender.add(if is_torn { line.bytes[..line.size / 2] } else { line.bytes })
  @appender.sync()
  if is_torn or crash.after == @written { rehearsal.crash_now() }
  prove @found + @appender.added == before + line
  @has_failed = false
}

// Begins the journal of an edition that has none. `plan` has to be a valid plan's text.
pub fn create(desk: Desk, plan: Str) -> Journal {
  io.make_folders(desk.output_folder())
  folder = folders.id_of(desk.folder)
  var (pen, earlier) = take_pen(desk)
  if not earlier.is_empty() { fail Unavailable.already_begun }

  first = Entry { number: 1, at: Clock.now(), event: :opened(PlanText { plan }) }
  edition = Edition.open(first)
  pen.write(first, desk.rehearsed_crash)
  Journal { desk, edition, folder, pen }
}

pub fn open(desk: Desk) -> Journal {
  claim if succeeds {
    any read_contents(_) returned found { state_of(found.0) == result.edition }
  }

  if not io.exists(desk.journal_file()) {
    _ = read_contents(desk)  // This fails if there has been one.
    fail Unavailable.not_begun
  }

  folder = folders.id_of(desk.folder)  // This comes first, so that any later swap is noticed.
  (pen, earlier) = take_pen(desk)
  edition = replay(earlier) else fail Unavailable.not_begun
  io.make_folders(desk.output_folder())
  Journal { desk, edition, folder, pen }
}

// Fails if the edition's folder has lost its name. What a probe or a search has just found by that
// name may then be another edition's.
pub fn Journal.check_folder(self) { _ = folders.reopen(@desk.folder, @folder) }

fn Journal.append(edit self, event: Event) {
  claim before Pen.write(_, written, _) { Edition.apply(entry: written) returned _ }

  entry = Entry { number: @edition.entry_count + 1, at: Clock.now(), event }
  @edition.apply(entry)
  @pen.write(entry, @desk.rehearsed_crash)
}

// Records anything but a command's beginning or end.
pub fn Journal.record(edit self, event: Event) {
  proved require event is :amended(_)
    | :chose(_)
    | :settling(_)
    | :ruled(_)
    | :approved(_)
    | :corrected(_)
    | :by_hand(_)
  claim if succeeds {
    any Pen.write(_, entry, _) returned _ { entry.event == event }
  }

  // A step that's busy stays busy, with the same attempt.
  claim every at, state in (old @edition).board.states {
    if state is :busy(_) { @edition.open_attempt(at) == (old @edition).open_attempt(at) }
  }

  @append(event)

  // Damage to the last entry looks like a crash. A probe can make up for any other that's dropped.
  if event is not :settling(_) {
    _ = io.open_to_write(@desk.receipt_file(@edition.entry_count))
  }
}

// Records the end of the attempt that a step is busy with.
pub fn Journal.end(edit self, at: Size, gone: Gone) {
  require @edition.open_attempt(at) == gone.attempt
  claim if succeeds {
    (old @edition).board.after(at, :end(gone.ending.outcome)) == @edition.board
  }

  claim if succeeds {
    any Pen.write(_, entry, _) returned _ {
      entry.event is :ended(ended)
        and ended.step == gone.attempt.step
        and ended.outcome == gone.ending.outcome
    }
  }

  ending = gone.ending
  @append(:ended(Ended { step: gone.attempt.step, outcome: ending.outcome, note: ending.note }))
}

// Announces a command, and gives leave to run it.
pub fn Journal.begin(edit self, at: Size, work: Work) -> Ticket {
  // There's no ticket unless the board allowed the move, and its entry was flushed.
  claim if succeeds { board.Board.apply(at: at, move: :begin(work)) returned true }
  claim if succeeds { io.Appender.sync returned _ }

  // The move, the ticket and the entry are all for that work on that step.
  claim if succeeds {
    (old @edition).board.after(at, :begin(work)) == @edition.board
  }

  claim if succeeds {
    result.attempt.is_at((old @edition).board.plan.steps[at], work)
  }

  claim if succeeds { @edition.open_attempt(at) == result.attempt }
  claim if succeeds { result.attempt.folder == @folder }
  claim if succeeds {
    any Pen.write(_, entry, _) returned _ { result.attempt.is_announced_by(entry) }
  }

  // Only the disk can stand in the way of a move that the rules allow.
  claim if (old @edition).board.allows(at, :begin(work)) { succeeds or fails io.Error }

  tag = Random.below(entries.tag_count)
  @append(:began(Began { step: @edition.step(at).name, work, tag, folder: @folder }))
  Ticket { attempt: @edition.trails[at].attempt else panic("it was just recorded") }
}

// A probe only looks, so a preview may run one without an entry.
pub fn Journal.unrecorded_probe(self, at: Size) -> Ticket {
  claim result.attempt.is_at(@edition.board.plan.steps[at], :probe)

  tag = Random.below(entries.tag_count)
  Ticket { attempt: Attempt.of(@edition.step(at), :probe, none, tag, @folder, Clock.now()) }
}

// Reading back what a runner has written gives that runner's state. With half a line after it, it
// can't give any other.
pub proof fn reads_back(journal: Journal, torn: [u8], file: [u8]) {
  require not journal.pen.has_failed and not torn.has('\n')
  require file == journal.pen.found + journal.pen.appender.added + torn
  claim if torn.is_empty() { entries.read(file) succeeds }
  claim if entries.read(file) returns contents { state_of(contents.entries) == journal.edition }

  entries.half_a_line(journal.pen.found + journal.pen.appender.added, journal.pen.entries, torn)
}
