// The journal on disk, and the lock that keeps it to one runner.
import io
import ./board { Work }
import ./desk { Desk, entry_of_output }
import ./edition { Attempt, Edition, replay }
import ./entries { Began, Damage, Ended, Entry, Event, PlanText, Ruled }
import ./rehearsal { Crash }

// `is_attended` holds the lock for an instant, and that mustn't turn a runner away.
const lock_patience = 500ms

pub type Unavailable = locked | not_begun | already_begun

// Leave to run one command. Only this module can make one.
pub type Ticket { pub readonly attempt: Attempt }

type Pen { lock: io.Lock, appender: io.Appender, written: Size = 0 }

// After a failure, `edition` may be ahead of the disk, so the Journal has to be dropped.
pub type Journal { pub readonly desk: Desk, pub readonly edition: Edition, pen: Pen }

// An output file is only made once its entry is on disk. So if there's one past the journal's end,
// the journal has lost entries, and trusting it could repeat a step.
fn latest_output(desk: Desk) -> Int {
  names = io.list_names(desk.output_folder()) catch io.Error { reason: :missing, .. } { [] }
  names.filter_map(name => entry_of_output(name)).max() else 0
}

fn read_contents(desk: Desk) -> entries.Contents {
  latest = latest_output(desk)  // This comes first, since a runner may be adding to both.
  bytes = io.read(desk.journal_file()) catch io.Error { reason: :missing, .. } { [] }
  contents = entries.read(bytes)
  if latest > contents.entries.size {
    fail Damage { entry: latest, problem: "it's missing, though its command has an output file" }
  }

  contents
}

// Reads the journal without the lock, so it works while a runner does.
pub fn peek(desk: Desk) -> Edition {
  replay(read_contents(desk).entries) else fail Unavailable.not_begun
}

// Like `peek`, but returns the entries as they were written.
pub fn history(desk: Desk) -> List<Entry> {
  contents = read_contents(desk)
  if contents.entries.is_empty() { fail Unavailable.not_begun }
  contents.entries
}

// Whether a runner holds the lock now.
pub fn is_attended(desk: Desk) -> Bool {
  _lock = io.lock(desk.lock_file(), 0s, shared: true) catch io.Error { reason: :busy, .. } {
    return true
  }

  false
}

// The system releases a lock however this process ends, and children don't inherit it. An Appender
// locks the journal itself, which still keeps runners apart if someone deletes the lock file.
fn open_pen(desk: Desk) -> Pen {
  {
    lock = io.lock(desk.lock_file(), lock_patience)
    Pen { lock, appender: io.open_appender(desk.journal_file(), wait: 0s) }
  } catch io.Error { reason: :busy, .. } {
    fail Unavailable.locked
  }
}

// Returns the entries so far too. The last runner may have left a torn entry, or one that can be
// read but never reached the disk. No later flush is sure to mend that, so this one starts from a
// new copy of the whole entries, which replaces the old file in one step.
fn take_pen(desk: Desk) -> (Pen, List<Entry>) {
  var pen = open_pen(desk)
  contents = read_contents(desk)
  whole = pen.appender.file.read_exact(0, contents.size) else fail pen.appender.file.error(:changed)
  io.save(desk.journal_file(), whole)
  pen.appender = io.open_appender(desk.journal_file(), wait: 0s)
  (pen, contents.entries)
}

fn Pen.write(edit self, entry: Entry, crash: Crash) {
  claim if succeeds { io.Appender.add returned _ and io.Appender.sync returned _ }
  claim before io.Appender.sync(_) { io.Appender.add returned _ }

  @written += 1
  line = entry.line()
  is_torn = crash.inside == @written
  @appender.add(if is_torn { line.bytes[..line.size / 2] } else { line.bytes })
  @appender.sync()
  if is_torn or crash.after == @written { rehearsal.crash_now() }
}

// Begins the journal of an edition that has none. `plan` has to be a valid plan's text.
pub fn create(desk: Desk, plan: Str) -> Journal {
  io.make_folders(desk.output_folder())
  var (pen, earlier) = take_pen(desk)
  if not earlier.is_empty() { fail Unavailable.already_begun }

  first = Entry { number: 1, at: Clock.now(), event: :opened(PlanText { plan }) }
  edition = Edition.open(first)
  pen.write(first, desk.rehearsed_crash)
  Journal { desk, edition, pen }
}

pub fn open(desk: Desk) -> Journal {
  if not io.exists(desk.journal_file()) {
    _ = read_contents(desk)  // This fails if there has been one.
    fail Unavailable.not_begun
  }

  (pen, earlier) = take_pen(desk)
  edition = replay(earlier) else fail Unavailable.not_begun
  io.make_folders(desk.output_folder())
  Journal { desk, edition, pen }
}

pub fn Journal.record(edit self, event: Event) {
  claim before Pen.write(_, written, _) { Edition.apply(entry: written) returned _ }

  entry = Entry { number: @edition.entry_count + 1, at: Clock.now(), event }
  @edition.apply(entry)
  @pen.write(entry, @desk.rehearsed_crash)
}

// Announces a command, and gives leave to run it.
pub fn Journal.begin(edit self, at: Size, work: Work) -> Ticket {
  // There's no ticket unless the board allowed the move, and its entry was flushed.
  claim if succeeds { board.Board.apply(move: :begin(work)) returned true }
  claim if succeeds { io.Appender.sync returned _ }

  mark = Random.below(entries.mark_count)
  @record(:began(Began { step: @edition.step(at).name, work, mark }))
  Ticket { attempt: @edition.trails[at].attempt else panic("it was just recorded") }
}

// A probe only looks, so a preview may run one without an entry.
pub fn Journal.unrecorded_probe(self, at: Size) -> Ticket {
  claim result.attempt.work is :probe
  claim result.attempt.command == @edition.board.plan.steps[at].probe_command

  mark = Random.below(entries.mark_count)
  Ticket { attempt: Attempt.of(@edition.step(at), :probe, none, mark, Clock.now()) }
}
