// The terms that the link's claims are written in. None of this is built, and it calls none of the
// link's own helpers, so that one slip can't change both a rule and its claim.
part of link

// A seat is held until its device has been silent for longer than the limit.
spec fn held_seat(link: Link, role: Role, now: Micros) -> Seat? {
  held = (if role is :handle { link.handle_seat } else { link.arm_seat }) else return none
  if now - link.settings.stale_after <= held.heard_at <= now { held } else { none }
}

spec fn is_fresh(link: Link, role: Role, sample: Sample, now: Micros) -> Bool {
  held = held_seat(link, role, now) else return false
  held.ticket == sample.ticket
    and held.kind is not :budgeting_handle
    and sample.sequence > held.sequence
    and now - link.settings.stale_after <= sample.echo <= now
}

// An arm is there from its first sample until its seat lapses.
spec fn present_arm(link: Link, now: Micros) -> Arm? {
  if held_seat(link, :arm, now) is none { none } else { link.arm }
}

// Nothing is remembered of the device that had the seat before.
spec fn is_newly_seated(
  link: Link,
  kind: Kind,
  nonce: u64,
  sender: Peer,
  ticket: u64,
  now: Micros,
) -> Bool {
  held = held_seat(link, kind.role, now) else return false
  held.kind == kind
    and held.nonce == nonce
    and held.dialed_from == sender
    and held.ticket == ticket
    and held.sequence == 0
    and held.heard_at == now
    and if kind is :arm { link.arm is none } else { link.handle is none }
}

spec fn is_seat_checked(
  before: Link,
  after: Link,
  role: Role,
  sample: Sample,
  now: Micros,
  answer: Answer?,
) -> Bool {
  if held_seat(before, role, now)?.ticket != sample.ticket {
    return answer?.reply == Reply.unseated(sample.ticket)
  }

  if answer is none { return after == before }
  answer?.reply is some(:force(_, _, _, _)) | some(:target(_, _))
    and held_seat(after, role, now) is some(held)
    and held.heard_at == now
    and held.kind == held_seat(before, role, now)?.kind
    and held.nonce == held_seat(before, role, now)?.nonce
    and held.dialed_from == held_seat(before, role, now)?.dialed_from
}

// What's known of the handle, if a sample carries on its grip and doesn't begin or end one.
spec fn continued_grip(link: Link, grip: Grip) -> Handle? {
  if grip != disengaged and link.handle?.grip == grip { link.handle } else { none }
}

// The handle's debt once the grip's first sample was booked.
spec fn grip_mark(link: Link, sample: Sample, grip: Grip) -> Int {
  last = continued_grip(link, grip) else return with_handle_report(link, sample).handle_debt
  last.mark
}

spec fn is_grip_cut_out(link: Link, sample: Sample, grip: Grip) -> Bool {
  last = continued_grip(link, grip) else return false
  last.is_cut_out
    or with_handle_report(link, sample).handle_debt > last.mark + link.settings.debt_limit
}

// Whether the hand is sent no force, and the arm's target stays put.
spec fn is_inert(before: Link, after: Link, answer: Answer?) -> Bool {
  if answer?.reply is some(:force(_, sent, _, _)) and sent != vector.zero { return false }
  before.arm is none or after.arm is none or after.arm?.target == before.arm?.target
}

// Where a step of the handle takes the target, if it's one that the arm should follow.
spec fn followed_target(link: Link, sample: Sample, grip: Grip, now: Micros) -> Target? {
  last = continued_grip(link, grip) else return none
  arm = present_arm(link, now) else return none
  if is_grip_cut_out(link, sample, grip) { return none }
  arm.target.moved(last.position, sample.position, link.settings.motion_percent)
}

spec fn stamp_for(sample: Sample, now: Micros) -> Stamp {
  Stamp { ticket: sample.ticket, sequence: sample.sequence, time: now }
}

spec fn is_ignored(before: Link, after: Link, answer: Answer?) -> Bool {
  after == before and (answer is none or answer?.reply is some(:unseated(_)))
}

// Where the handle was at its last accepted sample. Its first has no motion.
spec fn last_position(link: Link, sample: Sample) -> Vector {
  link.handle?.position else sample.position
}

// A report covers all the motion since then.
spec fn with_handle_report(link: Link, sample: Sample) -> Tally {
  taken = work(sample.force, last_position(link, sample), sample.position)
  link.accounts.tally().with_report(:handle, taken)
}

// A force is priced over one sample's share of that motion.
spec fn step_start(link: Link, sample: Sample) -> Vector {
  steps = max(sample.sequence - (link.handle_seat?.sequence else 0), 1)
  vector.start_of_last_step(last_position(link, sample), sample.position, u64(steps))
}

spec fn work_over_step(link: Link, sample: Sample, force: Vector) -> Int {
  work(force, step_start(link, sample), sample.position)
}

// The arm's force and its step are both put at the handle's scale.
spec fn with_arm_report(link: Link, sample: Sample) -> Tally {
  last = link.arm else return link.accounts.tally()
  force = sample.force.scaled(link.settings.force_percent) else return link.accounts.tally()
  given =
    (100 * work(force, last.position, sample.position)).floor_div(link.settings.motion_percent)
  link.accounts.tally().with_report(:arm, -given)
}

spec fn is_paid_for(
  before: Link,
  after: Link,
  sample: Sample,
  asked: Vector,
  sent: Vector,
) -> Bool {
  from = step_start(before, sample)
  cost = max(work(sent, from, sample.position), 0)
  available = after.accounts.balance() + cost
  (sent == asked) == (work(asked, from, sample.position) <= available)
    and sent.is_within(asked)
    and after.accounts.to_handle >= before.accounts.to_handle + cost
    and (cost == 0 or after.accounts.owed() == 0)
}

// The balance here is worked out from the reports alone, and not from what the code left of it.
spec fn is_all_that_can_be_paid(link: Link, sample: Sample, asked: Vector, sent: Vector) -> Bool {
  balance = with_handle_report(link, sample).spendable()
  if work_over_step(link, sample, asked) <= balance { return sent == asked }
  is_softened_to_fit(asked, sent, step_start(link, sample), sample.position, balance)
}

spec fn is_reported(
  link: Link,
  sample: Sample,
  asked: Vector,
  sent: Vector,
  intervention: Intervention?,
) -> Bool {
  match intervention {
    some(made) => sent != asked
      and made.asked == asked
      and made.sent == sent
      and made.sequence == sample.sequence
      and made.withheld == work_over_step(link, sample, asked) - work_over_step(link, sample, sent)
      and made.withheld > 0
    none => sent == asked
  }
}

spec fn is_withholding_reported(
  link: Link,
  sample: Sample,
  now: Micros,
  intervention: Intervention?,
) -> Bool {
  asked = present_arm(link, now)?.scaled_force else vector.zero
  made = intervention else return asked == vector.zero
  asked != vector.zero
    and made.asked == asked
    and made.sent == vector.zero
    and made.sequence == sample.sequence
    and made.withheld == max(work_over_step(link, sample, asked), 0)
}
