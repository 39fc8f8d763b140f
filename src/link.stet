// The relay's rules: what each request does, and how it's answered. Nothing here waits or uses a
// port.
part link_claims, link_terms

import net { Peer }
import ./accounts { Accounts, is_softened_to_fit }
import ./budget { Budget }
import ./intervention { Intervention }
import ./pacing { MaxStep, Order }
import ./protocol {
  Feel, Grip, Kind, Micros, Reply, Report, Request, Role, Sample, Stamp, disengaged,
}
import ./seat { Seat }
import ./tally { Tally }
import ./goal { Goal }
import ./vector { Energy, Motion, Percent, Vector, work }

pub data Settings {
  motion_percent: Percent,
  force_percent: Percent,
  allowance: u64,
  reserve: u64,
  debt_limit: u64,
  stale_after: Micros,
  max_step: MaxStep = pacing.no_limit,
}

// What's known of each device, from the latest sample that was accepted.
data Handle {
  position: Vector,
  grip: Grip,
  mark: Energy,  // The handle's debt when this grip began.
}

data Arm {
  position: Vector,
  scaled_force: Vector,
  goal: Goal,    // Where the hand has asked for it to be, less any motion that was dropped.
  order: Order,  // What the latest reply told it.

  // Whether a handle's sample has been accepted since this arm's first. Until then, the handle's
  // next step began before the arm joined.
  has_met_hand: Bool = false,
}

pub type Link {
  pub readonly settings: Settings,
  pub readonly accounts: Accounts,
  pub readonly cut_outs: Int = 0,
  pub readonly unreported: i128 = 0,  // Steps that a handle softened in samples that were lost.
  handle_seat: Seat? = none,
  arm_seat: Seat? = none,
  handle: Handle? = none,
  arm: Arm? = none,
  budget: Budget? = none,  // From a budgeting handle's first accepted sample.

  // The grip of the latest sample that was accepted, if it's cut out. This outlasts the handle's
  // ticket, since an outage isn't letting go.
  cut_out_grip: Grip? = none,
}
  // Each seat goes by the link's own limit.
  claim if @handle_seat is some(held) { held.stale_after == @settings.stale_after }
  claim if @arm_seat is some(held) { held.stale_after == @settings.stale_after }

  // Only the latest grip can be cut out.
  claim if @cut_out_grip is some(grip) { grip != disengaged and (@handle?.grip else grip) == grip }

  // A cut-out leaves no motion to be sent later, not even part of a micrometer. Nor is there any
  // when an arm has just joined.
  claim if @arm is some(arm) and (@cut_out_grip is not none or not arm.has_met_hand) {
    arm.goal == Goal.at(arm.order.target)
  }

  // With no limit, nothing is ever held back.
  claim @settings.max_step < pacing.no_limit or (@arm?.order.held_back else 0) == 0

  // A budget never passes to a plain handle.
  claim @budget is none or @handle_seat?.kind == Kind.budgeting_handle

pub data Answer {
  reply: Reply,
  by_handle: Intervention? = none,  // In the step that a sample reports.
  by_relay: Intervention? = none,   // In the reply's force.
}

pub fn Link.new(settings: Settings) -> Link {
  claim result.settings == settings
  claim result.accounts.tally() == Tally { allowance: settings.allowance }
  claim result.handle_seat is none and result.arm_seat is none and result.cut_outs == 0
  claim result.unreported == 0 and result.arm is none and result.cut_out_grip is none

  Link { settings, accounts: Accounts(settings.allowance) }
}

// Does the work of `Link.receive`, which is in link_claims.stet with its claims.
fn Link.respond(
  edit self,
  request: Request,
  sender: Peer,
  now: Micros,
  new_ticket: u64,
) -> Answer? {
  match request {
    :hello(kind, nonce) => Answer { reply: @greet(kind, nonce, sender, now, new_ticket) }
    :handle(sample, grip, report) => {
      if not @is_seated(:handle, sample.ticket, now) { return unseated(sample) }
      if not @is_sound(sample, report) { return none }
      last_sequence = @handle_seat?.sequence else 0
      stamp = try @accept(:handle, sample, now)
      @follow_handle(sample, grip, report, sample.sequence - last_sequence, stamp)
    }
    :arm(sample) => {
      if not @is_seated(:arm, sample.ticket, now) { return unseated(sample) }
      scaled_force = try sample.force.scaled(@settings.force_percent)
      Answer { reply: @follow_arm(sample.position, scaled_force, try @accept(:arm, sample, now)) }
    }
  }
}

fn unseated(sample: Sample) -> Answer { Answer { reply: :unseated(sample.ticket) } }

// The seat, if a device holds it now.
pub fn Link.seat(self, role: Role, now: Micros) -> Seat? {
  claim result == held_seat(self, role, now)

  held = try if role is :handle { @handle_seat } else { @arm_seat }
  if held.is_held(now) { held } else { none }
}

// What a budgeting handle may still take, which lapses with its seat.
pub fn Link.unspent(self, now: Micros) -> u64 {
  if @seat(:handle, now) is none { 0 } else { @budget?.unspent else 0 }
}

// The most that the arm's latest reply held back on any axis, which lapses with its seat.
pub fn Link.held_back(self, now: Micros) -> Int {
  claim result == (present_arm(self, now)?.order.held_back else 0)

  if @seat(:arm, now) is none { 0 } else { @arm?.order.held_back else 0 }
}

fn Link.is_seated(self, role: Role, ticket: u64, now: Micros) -> Bool {
  @seat(role, now) is some(held) and held.ticket == ticket
}

// Whether a sample is of the kind that its handle dialed in to send, and its report could be true.
fn Link.is_sound(self, sample: Sample, report: Report?) -> Bool {
  made = report else return @handle_seat?.kind == Kind.handle
  @handle_seat?.kind == Kind.budgeting_handle
    and not sample.force.exceeds(made.asked)
    and (@budget?.can_book(made.totals) else true)
}

fn Link.greet(
  edit self,
  kind: Kind,
  nonce: u64,
  sender: Peer,
  now: Micros,
  new_ticket: u64,
) -> Reply {
  if @seat(kind.role, now) is some(held) {
    is_repeat = held.kind == kind and held.nonce == nonce and held.dialed_from == sender
    return if is_repeat { :welcome(nonce, held.ticket, now) } else { :busy(nonce) }
  }

  // A device may have moved anywhere while it was away, so its next sample is a new start. Its
  // unspent budget isn't refunded, since it may have spent that too.
  given = Seat(kind, nonce, sender, new_ticket, now, @settings.stale_after)
  match kind.role {
    :handle => (@handle_seat, @handle, @budget) = (given, none, none)
    :arm => (@arm_seat, @arm) = (given, none)
  }

  :welcome(nonce, new_ticket, now)
}

// Returns the stamp for the reply, unless the sample is a duplicate or stale.
fn Link.accept(edit self, role: Role, sample: Sample, now: Micros) -> Stamp? {
  edit slot = if role is :handle { @handle_seat } else { @arm_seat }
  edit held = slot else return none
  if not held.accept(sample, now) { return none }
  Stamp { ticket: sample.ticket, sequence: sample.sequence, time: now }
}

// Handles a sample that has been accepted. `steps` is how many the handle has made since the last.
fn Link.follow_handle(
  edit self,
  sample: Sample,
  grip: Grip,
  report: Report?,
  steps: u64,
  stamp: Stamp,
) -> Answer {
  proved require @is_sound(sample, report)

  // A force lasts until the next sample, however many were lost before this one. So it's priced
  // over one step, while the accounts and the goal go by the whole motion.
  motion = Motion { from: @handle?.position else sample.position, to: sample.position }
  step = motion.last_step(steps)

  // Forces reach the handle late, so only its own report says what it really took or gave.
  var by_handle: Intervention? = none
  match report {
    some(made) => {
      @book_report(sample, made)
      by_handle = Intervention.of(sample.sequence, made.asked, sample.force, step)
    }
    none => @accounts.book(:handle, work(sample.force, motion.from, motion.to))
  }

  // These compare the sample with the last one, so it's remembered only after them.
  @update_cut_out(grip)
  @move_goal(motion, grip, stamp.time)
  @remember_hand(sample.position, grip)

  Answer { ..@send_force(step, grip, stamp), by_handle }
}

// Books what a budgeting handle's totals have grown by.
fn Link.book_report(edit self, sample: Sample, report: Report) {
  proved require @is_sound(sample, report)

  var booked = @budget else Budget(report.totals)
  softened = i128(report.totals.softened) - booked.totals.softened
  @unreported += if sample.force == report.asked { softened } else { max(softened - 1, 0) }
  booked.book(report.totals, edit @accounts)
  @budget = booked
}

// The grip's mark, if the hand was already in that grip at its last sample under this ticket.
fn Link.mark_of(self, grip: Grip) -> Energy? {
  last = try @handle
  if grip != disengaged and last.grip == grip { last.mark } else { none }
}

// Another grip number ends a cut-out, and a debt that has grown past the limit begins one.
fn Link.update_cut_out(edit self, grip: Grip) {
  if @cut_out_grip == grip { return }
  @cut_out_grip = none
  mark = @mark_of(grip) else return
  if @accounts.owed_for_handle - mark <= @settings.debt_limit { return }

  @cut_out_grip = grip
  @cut_outs += 1

  // Whatever the arm hasn't been sent is part of the runaway.
  if edit @arm is some(arm) { arm.goal = Goal.at(arm.order.target) }
}

// The goal follows a motion that lies within one grip, if the arm was there at both of its ends.
fn Link.move_goal(edit self, motion: Motion, grip: Grip, now: Micros) {
  is_same_grip = @mark_of(grip) is not none
  if not is_same_grip or @cut_out_grip is not none or @seat(:arm, now) is none { return }
  edit arm = @arm else return
  if arm.has_met_hand
      and arm.goal.moved(motion.from, motion.to, @settings.motion_percent) is some(moved) {
    arm.goal = moved
  }
}

// The next motion begins here, so an arm that has joined by now may follow it.
fn Link.remember_hand(edit self, position: Vector, grip: Grip) {
  proved require (@cut_out_grip else grip) == grip

  @handle = Handle { position, grip, mark: @mark_of(grip) else @accounts.owed_for_handle }
  if edit @arm is some(arm) { arm.has_met_hand = true }
}

// Answers with as much of the arm's force as the hand may have, and says why.
fn Link.send_force(edit self, step: Motion, grip: Grip, stamp: Stamp) -> Answer {
  if grip == disengaged { return @no_force(stamp, :disengaged) }
  is_cut_out = @cut_out_grip is not none
  asked =
    @arm_force(stamp.time) else return @no_force(stamp, if is_cut_out { :cut_out } else { :no_arm })

  // A grip that's cut out gets none of the force, even if it's free.
  sent = if is_cut_out { vector.zero } else { @pay_for(asked, step) }
  feel: Feel = if is_cut_out { :cut_out } else if sent == asked { :unchanged } else { :softened }
  Answer {
    reply: :force(stamp, sent, feel, @budget?.ceiling()),
    by_relay: Intervention.of(stamp.sequence, asked, sent, step),
  }
}

fn Link.no_force(self, stamp: Stamp, why: Feel) -> Answer {
  Answer { reply: :force(stamp, vector.zero, why, @budget?.ceiling()) }
}

// Returns none if there's no arm.
fn Link.arm_force(self, now: Micros) -> Vector? {
  if @seat(:arm, now) is none { none } else { @arm?.scaled_force }
}

// Returns the force to send. A plain handle gets what the balance covers. A budgeting one gets it
// all, and what's paid for is a top-up of its budget.
fn Link.pay_for(edit self, force: Vector, step: Motion) -> Vector {
  edit held = @budget else return @accounts.pay_for(force, step.from, step.to)
  held.top_up(@settings.reserve, edit @accounts)
  force
}

fn Link.follow_arm(edit self, position: Vector, scaled_force: Vector, stamp: Stamp) -> Reply {
  // An arm's goal starts where it already is.
  previous = @arm
    else Arm { position, scaled_force, goal: Goal.at(position), order: Order { target: position } }
  order = previous.order.toward(previous.goal.position(), @settings.max_step)
  @arm = Arm { ..previous, position, scaled_force, order }
  given = at_handle_scale(work(scaled_force, previous.position, position), @settings.motion_percent)
  @accounts.book(:arm, -given)
  :target(stamp, order.target)
}

// The accounts are in the handle's units, so that scaling up isn't mistaken for making energy. This
// rounds down, so that rounding makes none either.
fn at_handle_scale(arm_work: Energy, motion_percent: Percent) -> Energy {
  claim result * motion_percent <= arm_work * 100 < (result + 1) * motion_percent

  (arm_work * 100).floor_div(motion_percent)
}
