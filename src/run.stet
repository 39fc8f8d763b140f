// One run of the relay: its link, and the interventions that are waiting to be saved.
import ./link { Link }
import ./protocol { Micros, Reply, Request }
import ./records { Key, Record }

// That's ten minutes of softening every force at 1 kHz.
const usual_max_backlog = 600_000

pub shared port Current = Run { receive, oldest_unsaved, mark_saved }

pub type Run {
  number: Int,
  link: Link,
  interventions: Int = 0,
  backlog: Deque<(Key, Record)> = Deque(),
  max_backlog: Size,
  unrecorded: Int = 0,
}

pub fn Run.new(number: Int, settings: link.Settings, max_backlog: Size = usual_max_backlog) -> Run {
  Run { number, link: Link(settings), max_backlog }
}

// The reply never waits for the disk, since delay is what makes a handle shake. If the disk has
// been failing for so long that the backlog is full, an intervention is only counted.
pub fn Run.receive(
  edit self,
  request: Request,
  now: Micros,
  time: Moment,
  new_ticket: u64,
) -> Reply? {
  answer = try @link.receive(request, now, new_ticket)
  if answer.intervention is some(intervention) {
    @interventions += 1
    if @backlog.size < @max_backlog {
      @backlog.push_back(((@number, @interventions), Record { time, intervention }))
    } else {
      @unrecorded += 1
    }
  }

  answer.reply
}

pub fn Run.oldest_unsaved(self, limit: Size) -> List<(Key, Record)> {
  List.filled_by(min(limit, @backlog.size), i => @backlog[i])
}

pub fn Run.mark_saved(edit self, through: Key) {
  while @backlog.first() is some((key, _)) and key <= through { _ = @backlog.pop_front() }
}
