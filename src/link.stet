// The relay's rules: what each request does, and how it's answered. Nothing here waits or uses a
// port.
import ./protocol { Grip, Micros, Reply, Request, Role, Sample, Stamp, disengaged }
import ./seat { Seat }
import ./target { Percent, Target }
import ./vector { Vector }

pub data Settings { motion_percent: Percent, stale_after: Micros }

// What's known of each device, from the latest sample that was accepted.
data Handle { position: Vector, grip: Grip }
data Arm { target: Target }

pub type Link {
  pub readonly settings: Settings,
  handle_seat: Seat? = none,
  arm_seat: Seat? = none,
  handle: Handle? = none,
  arm: Arm? = none,
}

pub fn Link.new(settings: Settings) -> Link { Link { settings } }

// Returns none for a duplicate or stale sample. `new_ticket` is a random number, which is used if
// the request is given a seat.
pub fn Link.receive(edit self, request: Request, now: Micros, new_ticket: u64) -> Reply? {
  match request {
    :hello(role, nonce) => @greet(role, nonce, now, new_ticket)
    :handle(sample, grip) => {
      if not @is_seated(:handle, sample.ticket, now) { return :unseated(sample.ticket) }
      @follow_handle(sample, grip, try @accept(:handle, sample, now))
    }
    :arm(sample) => {
      if not @is_seated(:arm, sample.ticket, now) { return :unseated(sample.ticket) }
      @follow_arm(sample, try @accept(:arm, sample, now))
    }
  }
}

// The seat, if a device holds it now.
pub fn Link.seat(self, role: Role, now: Micros) -> Seat? {
  held = try if role is :handle { @handle_seat } else { @arm_seat }
  if held.is_held(now) { held } else { none }
}

fn Link.is_seated(self, role: Role, ticket: u64, now: Micros) -> Bool {
  @seat(role, now) is some(held) and held.ticket == ticket
}

fn Link.greet(edit self, role: Role, nonce: u64, now: Micros, new_ticket: u64) -> Reply {
  if @seat(role, now) is some(held) {
    return if held.nonce == nonce { :welcome(nonce, held.ticket, now) } else { :busy(nonce) }
  }

  // A device may have moved anywhere while it was away, so its next sample is a new start.
  given = Seat(nonce, new_ticket, now, @settings.stale_after)
  match role {
    :handle => (@handle_seat, @handle) = (given, none)
    :arm => (@arm_seat, @arm) = (given, none)
  }

  :welcome(nonce, new_ticket, now)
}

// Returns the stamp for the reply, unless the sample is a duplicate or stale.
fn Link.accept(edit self, role: Role, sample: Sample, now: Micros) -> Stamp? {
  edit slot = if role is :handle { @handle_seat } else { @arm_seat }
  edit held = slot else return none
  if not held.accept(sample, now) { return none }
  Stamp { ticket: sample.ticket, sequence: sample.sequence, time: now }
}

fn Link.follow_handle(edit self, sample: Sample, grip: Grip, stamp: Stamp) -> Reply {
  latest = Handle { position: sample.position, grip }
  previous = @handle else latest
  @handle = latest

  if grip == disengaged { return :force(stamp, vector.zero, :disengaged) }
  if @seat(:arm, stamp.time) is none { return :force(stamp, vector.zero, :no_arm) }
  edit arm = @arm else return :force(stamp, vector.zero, :no_arm)

  if grip == previous.grip
      and arm.target.moved(previous.position, latest.position, @settings.motion_percent)
        is some(moved) {
    arm.target = moved
  }

  :force(stamp, vector.zero, :unchanged)
}

// An arm's first target is where it already is.
fn Link.follow_arm(edit self, sample: Sample, stamp: Stamp) -> Reply {
  goal = @arm?.target else Target.at(sample.position)
  @arm = Arm { target: goal }
  :target(stamp, goal.position())
}
