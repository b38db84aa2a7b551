// Carries an edition as far as it can go. One task owns the journal and hands out jobs, others wait
// on the commands, and one prints the news. So a slow disk never holds up a time limit, and a stuck
// terminal never holds up the work.
import io
import queue { Queue }
import tasks
import ./board { Work }
import ./desk { Desk }
import ./display
import ./edition { Attempt }
import ./entries { Settling }
import ./folders
import ./journal { Journal, Ticket }
import ./schedule { Errand }
import ./shell { Fate }

// With `stops_survivors`, what outlived an earlier runner doesn't get the rest of its time limit.
pub data Options { max_running: Int, stops_survivors: Bool }

type Job = run(Size, Ticket) | settle(Size, Attempt, patience: Duration)

data Finished { at: Size, fate: Fate }

type Runner {
  errand: Errand,
  options: Options,
  running: Size = 0,
  // Each do and each undo is tried once in a run at most, so one that keeps failing can't loop.
  tried: Set<(Size, Work)> = Set(),
}

// Any step that's busy when a runner starts was left so by an earlier one.
fn Runner.settle_survivors(
  edit self,
  edit journal: Journal,
  hand_out: fn(take Job),
  say: fn(Str, Str),
) {
  for at in 0..journal.edition.board.states.size {
    if not @errand.covers(at, :probe) { continue }
    attempt = journal.edition.open_attempt(at) else continue
    is_worth_waiting = attempt.work is not :probe and not @options.stops_survivors
    patience = if is_worth_waiting { attempt.time_left(Clock.now()) } else { 0s }
    journal.record(:settling(Settling { step: attempt.step }))
    hand_out(:settle(at, attempt, patience))
    @running += 1
    say(attempt.step, display.settling(attempt.work, patience))
  }
}

fn Runner.begin_due(edit self, edit journal: Journal, hand_out: fn(take Job), say: fn(Str, Str)) {
  for due in schedule.due(journal.edition.board, journal.edition.direction) {
    if @running >= @options.max_running or tasks.is_canceled() { return }
    if not @errand.covers(due.at, due.work) { continue }
    if due.work is not :probe and not @tried.add((due.at, due.work)) { continue }
    hand_out(:run(due.at, journal.begin(due.at, due.work)))
    @running += 1
    say(journal.edition.step(due.at).name, "{due.work.name} began")
  }
}

fn Runner.take_finished(edit self, edit journal: Journal, finished: Finished, say: fn(Str, Str)) {
  // Only a command's own success is recorded once its folder has lost its name.
  claim before Journal.end(_, _, gone) {
    gone.ending.outcome is :succeeded or folders.reopen returned _
  }

  has_succeeded = finished.fate is :gone(ended) and ended.ending.outcome is :succeeded
  if not has_succeeded { journal.check_folder() }
  @running -= 1
  attempt = journal.edition.open_attempt(finished.at) else panic("a step with a job is busy")
  step = attempt.step
  match finished.fate {
    :gone(gone) => {
      journal.end(finished.at, gone)
      ending = gone.ending
      output = journal.desk.output_file(attempt).display()
      say(
        step,
        if ending.outcome is :failed { "{ending.note} (see {output})" } else { ending.note },
      )
    }
    // The step stays busy, which holds its branch until a later run has settled it.
    :unsettled(why) => say(step, "left in doubt: {why}")
  }
}

fn Runner.direct(
  edit self,
  edit journal: Journal,
  hand_out: fn(take Job),
  next_finished: fn() -> tasks.Next<Finished>,
  say: fn(Str, Str),
) {
  // It never waits for someone to read the news.
  claim never uses Stdout

  @settle_survivors(edit journal, hand_out, say)
  loop {
    @begin_due(edit journal, hand_out, say)
    if @running == 0 { return }
    :ok(finished) = next_finished() else return
    if tasks.is_canceled() { return }
    @take_finished(edit journal, finished, say)
  }
}

fn carry_out(desk: Desk, job: Job) -> Finished {
  match job {
    :run(at, ticket) => Finished { at, fate: shell.run(desk, ticket) }
    :settle(at, attempt, patience) => Finished { at, fate: shell.settle(desk, attempt, patience) }
  }
}

// A step has one job at a time, so a queue with a place for each step is never full. The queue of
// news has no limit.
fn send<T: Owned>(to: fn(take queue.Request<T>) -> queue.Response<T>, take item: T) {
  if not queue.try_put(to, item) { panic("each queue has room for all that it may be sent") }
}

// Returns when nothing more can be done. If it's canceled, it stops the commands and records
// nothing more, so they're recovered in the same way as after a crash.
pub fn drive(edit journal: Journal, errand: Errand, options: Options) {
  // It begins no command outside its errand.
  claim before Journal.begin(_, at, work) { errand.covers(at, work) }

  desk = copy journal.desk
  step_count = journal.edition.board.states.size
  local = display.local_zone()
  var runner = Runner { errand, options }, disk_error: io.Error? = none
  Queue<Job>.new(step_count).with_handle(jobs => {
    Queue<Finished>.new(step_count).with_handle(finished_jobs => {
      Queue<Text>.new(Size.largest()).with_handle(news => {
        _ = tasks.all(
          () => {
            // Failing here would cancel the commands halfway, so a disk error waits for them.
            runner.direct(
              edit journal,
              job => send(jobs, job),
              () => queue.pop(finished_jobs),
              (step, text) => send(news, display.news(local, Clock.now(), step, text)),
            ) catch io.Error(e) {
              disk_error = e
            }

            queue.close(jobs)
            queue.close(news)
          },
          () => tasks.each_index(step_count, _ => {
            while queue.pop(jobs) is :ok(job) { send(finished_jobs, carry_out(desk, job)) }
          }),
          // The edition goes on even if nobody is reading, since the journal is the record.
          () => {
            while queue.pop(news) is :ok(line) {
              io.write_stdout(line) catch _ {}
            }
          },
        )
      })
    })
  })

  if disk_error is some(error) { fail error }
}
