// One run of the relay: its link, its totals, and the interventions that are waiting to be saved.
import net { Peer }
import ./intervention { Intervention }
import ./link { Answer, Link }
import ./protocol { Micros, Reply, Request, Role }
import ./records { Key, Record, Softener }
import ./vector { Vector, distance, zero }

// That's ten minutes of softening every force at 1 kHz.
const usual_max_backlog = 600_000

// A reply waits for whichever of these is running on the other core, so each has to be quick.
pub locked port Current = Run { receive, status, oldest_unsaved, mark_saved }

type Backlog = Deque<(Key, Record)>

pub type Run {
  number: Int,
  started: MonotonicTime,
  link: Link,
  ignored_samples: Int = 0,
  unchanged_forces: Int = 0,
  interventions: Int = 0,

  // The sizes of all the forces that were asked for, and of the parts that weren't felt.
  force_asked: F64 = 0.0,
  force_lost: F64 = 0.0,

  backlog: Backlog = Deque(),
  max_backlog: Size,
  unrecorded: Int = 0,
}
  // Each record that's waiting has a number of its own in this run, and the oldest is first.
  claim every i in 0..@backlog.size {
    @backlog[i].0.0 == @number and 1 <= @backlog[i].0.1 <= @interventions
  }
  claim every i in 0..@backlog.size {
    every j in 0..i { @backlog[j].0.1 < @backlog[i].0.1 }
  }
  claim @interventions >= 0 and @backlog.size <= @max_backlog

  // Only a request changes the link, so nothing else can move the arm or refill the accounts.
  claim every method except [receive] { @link == old @link }
  claim every method {
    @number == old @number and @started == old @started and @max_backlog == old @max_backlog
  }

pub fn Run.new(
  number: Int,
  started: MonotonicTime,
  settings: link.Settings,
  max_backlog: Size = usual_max_backlog,
) -> Run {
  claim result.number == number and result.started == started and result.link == Link(settings)
  claim result.max_backlog == max_backlog and result.backlog.size == 0
  claim result.interventions == 0 and result.unrecorded == 0

  Run { number, started, link: Link(settings), max_backlog }
}

fn Run.age(self, now: MonotonicTime) -> Micros {
  claim result == (now - @started).micros()

  Micros((now - @started).micros())
}

pub fn Run.receive(
  edit self,
  request: Request,
  sender: Peer,
  now: MonotonicTime,
  time: Moment,
  new_ticket: u64,
) -> Reply? {
  spec outcome = tried((old self).link, request, sender, (old self).age(now), new_ticket)

  // The link decides, by the time since the run began, and its reply is passed on as it is.
  claim @link == outcome.0 and result == outcome.1?.reply

  // **The record.** Each intervention gets the next number, the handle's first, and joins the
  // backlog unless that's full. Then it's counted.
  claim ledger(self)
    == ledger(old self)
      .with_record(outcome.1?.by_handle, :handle, time)
      .with_record(outcome.1?.by_relay, :relay, time)

  answer = @link.receive(request, sender, @age(now), new_ticket) else {
    @ignored_samples += 1
    return none
  }

  if answer.reply is :force(_, _, :unchanged, _) and answer.by_handle is none {
    @unchanged_forces += 1
  }

  @count_feel(request, answer)
  if answer.by_handle is some(intervention) {
    @add(Record { time, intervention, made_by: :handle })
  }

  if answer.by_relay is some(intervention) { @add(Record { time, intervention, made_by: :relay }) }
  answer.reply
}

// Each force counts once, when it's known how much of it is felt.
fn Run.count_feel(edit self, request: Request, answer: Answer) {
  match (request, answer.reply) {
    // A budgeting handle may yet soften a force that it's sent whole, so its report is what counts.
    (:handle(sample, _, some(report)), :force(_, _, _, _)) =>
      @count_force(report.asked, sample.force)

    // A plain handle feels such a force as it is.
    (:handle(_, _, none), :force(_, sent, :unchanged, _)) => @count_force(sent, sent)
    else => {}
  }

  // A force that the relay softens or withholds counts at once, for either kind of handle.
  if answer.by_relay is some(made) { @count_force(made.asked, made.sent) }
}

fn Run.count_force(edit self, asked: Vector, felt: Vector) {
  @force_asked += distance(asked, zero)
  @force_lost += distance(asked, felt)
}

// What a copy of the link does with a request. This is for claims, which can't make an edit.
fn tried(
  link: Link,
  request: Request,
  sender: Peer,
  now: Micros,
  new_ticket: u64,
) -> (Link, Answer?) {
  var after = copy link
  answer = after.receive(request, sender, now, new_ticket)
  (after, answer)
}

spec fn waiting(run: Run) -> [(Key, Record)] {
  range_list(0, run.backlog.size).map(i => run.backlog[i])
}

// A plain model of a run's record.
spec data Ledger {
  run: Int,
  max_waiting: Int,
  waiting: List<(Key, Record)>,
  count: Int,
  unrecorded: Int,
}

spec fn ledger(run: Run) -> Ledger {
  Ledger {
    run: run.number,
    max_waiting: run.max_backlog,
    waiting: waiting(run),
    count: run.interventions,
    unrecorded: run.unrecorded,
  }
}

spec fn Ledger.with_record(self, made: Intervention?, made_by: Softener, time: Moment) -> Ledger {
  intervention = made else return self
  counted = Ledger { ..self, count: @count + 1 }
  if @waiting.size >= @max_waiting { return Ledger { ..counted, unrecorded: @unrecorded + 1 } }
  Ledger {
    ..counted,
    waiting: @waiting + [((@run, counted.count), Record { time, intervention, made_by })],
  }
}

// A reply never waits for the disk, since delay is what makes a handle shake. If the disk has been
// failing for so long that the backlog is full, an intervention is only counted.
fn Run.add(edit self, record: Record) {
  claim ledger(self)
    == ledger(old self).with_record(record.intervention, record.made_by, record.time)

  @interventions += 1
  if @backlog.size < @max_backlog {
    @backlog.push_back(((@number, @interventions), record))
  } else {
    @unrecorded += 1
  }
}

pub fn Run.status(self) -> Text {
  // This is read under the lock, or a sample could arrive after it and seem to be from the future.
  now = Clock.monotonic()
  accounts = @link.accounts
  lost_percent = if @interventions == 0 { 0.0 } else { 100.0 * @force_lost / @force_asked }
  """
    run {@number}
    handle {@presence(:handle, now)}
    arm {@presence(:arm, now)}
    allowance_nj {accounts.allowance}
    from_handle_nj {accounts.from_handle}
    to_arm_nj {accounts.to_arm}
    from_arm_nj {accounts.from_arm}
    to_handle_nj {accounts.to_handle}
    balance_nj {accounts.balance()}
    owed_nj {accounts.owed()}
    owed_for_handle_nj {accounts.owed_for_handle}
    cut_outs {@link.cut_outs}
    ignored_samples {@ignored_samples}
    unchanged_forces {@unchanged_forces}
    interventions {@interventions}
    feel_lost_percent {lost_percent.to_fixed(2)}
    unsaved {@backlog.size}
    unrecorded {@unrecorded}
    unreported {@link.unreported}
    unspent_nj {@link.unspent(@age(now))}
    held_back_um {@link.held_back(@age(now))}

    """
}

fn Run.presence(self, role: Role, now: MonotonicTime) -> Str {
  if @link.seat(role, @age(now)) is none { "absent" } else { "present" }
}

pub fn Run.oldest_unsaved(self, limit: Size) -> List<(Key, Record)> {
  claim result == waiting(self)[..min(limit, @backlog.size)]

  List.filled_by(min(limit, @backlog.size), i => @backlog[i])
}

pub fn Run.mark_saved(edit self, through: Key) {
  // It drops the records up to that key, and no others.
  claim is_left_after_saving(old @backlog, @backlog, through)
  claim every i in 0..@backlog.size { @backlog[i].0 > through }
  claim @interventions == old @interventions and @unrecorded == old @unrecorded

  while @backlog.first() is some((key, _)) and key <= through {
    invariant is_left_after_saving(old @backlog, @backlog, through)

    _ = @backlog.pop_front()
  }
}

spec fn is_left_after_saving(before: Backlog, after: Backlog, through: Key) -> Bool {
  dropped = before.size - after.size
  dropped >= 0
    and (every i in 0..dropped { before[i].0 <= through })
    and (every i in 0..after.size { after[i] == before[dropped + i] })
}
