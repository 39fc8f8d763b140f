// One run of the relay: its link, its totals, and the interventions that are waiting to be saved.
import ./link { Link }
import ./protocol { Micros, Reply, Request, Role }
import ./records { Key, Record }
import ./vector { distance, zero }

// That's ten minutes of softening every force at 1 kHz.
const usual_max_backlog = 600_000

pub shared port Current = Run { receive, status, oldest_unsaved, mark_saved }

pub type Run {
  number: Int,
  started: MonotonicTime,
  link: Link,
  ignored_samples: Int = 0,
  unchanged_forces: Int = 0,
  interventions: Int = 0,

  // The sizes of all the forces that were asked for, and of the parts that weren't sent.
  force_asked: F64 = 0.0,
  force_lost: F64 = 0.0,

  backlog: Deque<(Key, Record)> = Deque(),
  max_backlog: Size,
  unrecorded: Int = 0,
}

pub fn Run.new(
  number: Int,
  started: MonotonicTime,
  settings: link.Settings,
  max_backlog: Size = usual_max_backlog,
) -> Run {
  Run { number, started, link: Link(settings), max_backlog }
}

fn Run.age(self, now: MonotonicTime) -> Micros { Micros((now - @started).micros()) }

pub fn Run.receive(
  edit self,
  request: Request,
  now: MonotonicTime,
  time: Moment,
  new_ticket: u64,
) -> Reply? {
  answer = @link.receive(request, @age(now), new_ticket) else {
    @ignored_samples += 1
    return none
  }

  if answer.reply is :force(_, sent, :unchanged) {
    @unchanged_forces += 1
    @force_asked += distance(sent, zero)
  }

  if answer.intervention is some(intervention) { @add(Record { time, intervention }) }
  answer.reply
}

// A reply never waits for the disk, since delay is what makes a handle shake. If the disk has been
// failing for so long that the backlog is full, an intervention is only counted.
fn Run.add(edit self, record: Record) {
  @interventions += 1
  @force_asked += distance(record.intervention.asked, zero)
  @force_lost += record.intervention.lost_force()
  if @backlog.size < @max_backlog {
    @backlog.push_back(((@number, @interventions), record))
  } else {
    @unrecorded += 1
  }
}

pub fn Run.status(self, now: MonotonicTime) -> Text {
  accounts = @link.accounts
  lost_percent = if @interventions == 0 { 0.0 } else { 100.0 * @force_lost / @force_asked }
  """
    run {@number}
    handle {@presence(:handle, now)}
    arm {@presence(:arm, now)}
    allowance_nj {accounts.allowance}
    from_handle_nj {accounts.from_handle}
    to_arm_nj {accounts.to_arm}
    from_arm_nj {accounts.from_arm}
    to_handle_nj {accounts.to_handle}
    balance_nj {accounts.balance()}
    owed_nj {accounts.owed()}
    ignored_samples {@ignored_samples}
    unchanged_forces {@unchanged_forces}
    interventions {@interventions}
    feel_lost_percent {lost_percent.to_fixed(2)}
    unsaved {@backlog.size}
    unrecorded {@unrecorded}

    """
}

fn Run.presence(self, role: Role, now: MonotonicTime) -> Str {
  if @link.seat(role, @age(now)) is none { "absent" } else { "present" }
}

pub fn Run.oldest_unsaved(self, limit: Size) -> List<(Key, Record)> {
  List.filled_by(min(limit, @backlog.size), i => @backlog[i])
}

pub fn Run.mark_saved(edit self, through: Key) {
  while @backlog.first() is some((key, _)) and key <= through { _ = @backlog.pop_front() }
}
