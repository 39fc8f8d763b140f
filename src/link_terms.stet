// The terms that the link's claims are written in, under the headings in link_claims.stet.
// None of this is built, and it calls none of the link's own helpers, so that one slip can't change
// both a rule and its claim.
part of link

// ## Seats

spec fn seat_of(link: Link, role: Role) -> Seat? {
  if role is :handle { link.handle_seat } else { link.arm_seat }
}

// A seat is held until its device has been silent for longer than the limit.
spec fn held_seat(link: Link, role: Role, now: Micros) -> Seat? {
  held = seat_of(link, role) else return none
  if now - link.settings.stale_after <= held.heard_at <= now { held } else { none }
}

// An arm is there from its first sample until its seat lapses.
spec fn present_arm(link: Link, now: Micros) -> Arm? {
  if held_seat(link, :arm, now) is none { none } else { link.arm }
}

spec fn is_hello_answered(
  before: Link,
  after: Link,
  kind: Kind,
  nonce: u64,
  sender: Peer,
  new_ticket: u64,
  now: Micros,
  answer: Answer?,
) -> Bool {
  match held_seat(before, kind.role, now) {
    some(held) if held.kind == kind and held.nonce == nonce and held.dialed_from == sender =>
      after == before and answer?.reply == Reply.welcome(nonce, held.ticket, now)
    some(_) => after == before and answer?.reply == Reply.busy(nonce)
    none => is_newly_seated(after, kind, nonce, sender, new_ticket, now)
      and answer?.reply == Reply.welcome(nonce, new_ticket, now)
  }
}

// Nothing is remembered of the device that had the seat before.
spec fn is_newly_seated(
  link: Link,
  kind: Kind,
  nonce: u64,
  sender: Peer,
  ticket: u64,
  now: Micros,
) -> Bool {
  held = held_seat(link, kind.role, now) else return false
  held.kind == kind
    and held.nonce == nonce
    and held.dialed_from == sender
    and held.ticket == ticket
    and held.sequence == 0
    and held.heard_at == now
    and if kind is :arm { link.arm is none } else { link.handle is none and link.budget is none }
}

spec fn is_seat_checked(
  before: Link,
  after: Link,
  role: Role,
  sample: Sample,
  now: Micros,
  answer: Answer?,
) -> Bool {
  if held_seat(before, role, now)?.ticket != sample.ticket {
    return answer?.reply == Reply.unseated(sample.ticket)
  }

  if answer is none { return after == before }
  answer?.reply is some(:force(_, _, _, _)) | some(:target(_, _))
    and held_seat(after, role, now) is some(held)
    and held.heard_at == now
    and held.kind == held_seat(before, role, now)?.kind
    and held.nonce == held_seat(before, role, now)?.nonce
    and held.dialed_from == held_seat(before, role, now)?.dialed_from
}

// ## Duplicates

spec fn is_fresh(link: Link, role: Role, sample: Sample, now: Micros) -> Bool {
  held = held_seat(link, role, now) else return false
  held.ticket == sample.ticket
    and sample.sequence > held.sequence
    and now - link.settings.stale_after <= sample.echo <= now
}

// A handle's sample has to be sound as well as fresh.
spec fn is_accepted(link: Link, sample: Sample, report: Report?, now: Micros) -> Bool {
  if not is_fresh(link, :handle, sample, now) { return false }
  made = report else return link.handle_seat?.kind == Kind.handle
  before = last_totals(link, made)
  link.handle_seat?.kind == Kind.budgeting_handle
    and sample.force.is_within(made.asked)
    and before.given <= made.totals.given
    and before.taken <= made.totals.taken
    and before.softened <= made.totals.softened
}

spec fn is_ignored(before: Link, after: Link, answer: Answer?) -> Bool {
  after == before and (answer is none or answer?.reply is some(:unseated(_)))
}

spec fn is_never_rewound(
  before: Link,
  after: Link,
  role: Role,
  request: Request,
  new_ticket: u64,
) -> Bool {
  was = seat_of(before, role) else return true
  held = seat_of(after, role) else return false
  if held.ticket == was.ticket and held.sequence >= was.sequence { return true }
  request is :hello(kind, _)
    and kind.role == role
    and held.ticket == new_ticket
    and if role is :arm { after.arm is none } else { after.handle is none }
}

// ## Samples

spec fn stamp_for(sample: Sample, now: Micros) -> Stamp {
  Stamp { ticket: sample.ticket, sequence: sample.sequence, time: now }
}

// Where the handle was at its last accepted sample. Its first has no motion.
spec fn last_position(link: Link, sample: Sample) -> Vector {
  link.handle?.position else sample.position
}

// What's known of the handle, if a sample carries on its grip and doesn't begin or end one.
spec fn continued_grip(link: Link, grip: Grip) -> Handle? {
  if grip != disengaged and link.handle?.grip == grip { link.handle } else { none }
}

// ## The goal

// The goal once a handle's sample has been accepted, or none if there's no arm to have one.
spec fn due_goal(link: Link, sample: Sample, report: Report?, grip: Grip, now: Micros) -> Goal? {
  arm = link.arm else return none
  if is_grip_cut_out(link, sample, report, grip) { return Goal.at(arm.order.target) }
  last = continued_grip(link, grip) else return arm.goal
  if present_arm(link, now) is none or not arm.has_met_hand { return arm.goal }
  arm.goal.moved(last.position, sample.position, link.settings.motion_percent) else arm.goal
}

// ## Targets

spec fn gap(a: Int, b: Int) -> Int { max(a - b, b - a) }

spec fn largest_gap(a: Vector, b: Vector) -> Int {
  max(gap(a.x, b.x), max(gap(a.y, b.y), gap(a.z, b.z)))
}

spec fn is_between(from: Vector, target: Vector, goal: Vector) -> Bool {
  min(from.x, goal.x) <= target.x <= max(from.x, goal.x)
    and min(from.y, goal.y) <= target.y <= max(from.y, goal.y)
    and min(from.z, goal.z) <= target.z <= max(from.z, goal.z)
}

// Whether each axis moves by the limit, or by what's left on that axis if that's less.
spec fn is_full_step(from: Vector, target: Vector, goal: Vector, limit: Int) -> Bool {
  gap(from.x, target.x) == min(gap(from.x, goal.x), limit)
    and gap(from.y, target.y) == min(gap(from.y, goal.y), limit)
    and gap(from.z, target.z) == min(gap(from.z, goal.z), limit)
}

// ## Forces

spec fn is_due_force(
  before: Link,
  after: Link,
  sample: Sample,
  report: Report?,
  grip: Grip,
  now: Micros,
  answer: Answer,
) -> Bool {
  :force(stamp, sent, feel, _) = answer.reply else return false
  if stamp != stamp_for(sample, now) { return false }

  if is_grip_cut_out(before, sample, report, grip) {
    sent == vector.zero
      and feel == :cut_out
      and is_withholding_reported(before, sample, now, answer.by_relay)
  } else if grip != disengaged and present_arm(before, now) is some(arm) {
    asked = arm.scaled_force
    (report is none or sent == asked)
      and (report is not none
        or (is_paid_for(before, after, sample, asked, sent)
          and is_all_that_can_be_paid(before, sample, asked, sent)))
      and is_reported(before, sample, asked, sent, answer.by_relay)
      and feel == if sent == asked { :unchanged } else { :softened }
  } else {
    sent == vector.zero
      and answer.by_relay is none
      and feel == if grip == disengaged { :disengaged } else { :no_arm }
  }
}

// The feel in an answer, if it has a force.
spec fn feel_in(answer: Answer?) -> Feel? {
  if answer?.reply is some(:force(_, _, feel, _)) { feel } else { none }
}

// A force is priced over one sample's share of the motion since the last.
spec fn step_start(link: Link, sample: Sample) -> Vector {
  steps = max(sample.sequence - (link.handle_seat?.sequence else 0), 1)
  vector.start_of_last_step(last_position(link, sample), sample.position, u64(steps))
}

spec fn work_over_step(link: Link, sample: Sample, force: Vector) -> Int {
  work(force, step_start(link, sample), sample.position)
}

spec fn is_paid_for(
  before: Link,
  after: Link,
  sample: Sample,
  asked: Vector,
  sent: Vector,
) -> Bool {
  from = step_start(before, sample)
  cost = max(work(sent, from, sample.position), 0)
  available = after.accounts.balance() + cost
  (sent == asked) == (work(asked, from, sample.position) <= available)
    and sent.is_within(asked)
    and after.accounts.to_handle >= before.accounts.to_handle + cost
    and (cost == 0 or after.accounts.owed() == 0)
}

// The balance here is worked out from the reports alone, and not from what the code left of it.
spec fn is_all_that_can_be_paid(link: Link, sample: Sample, asked: Vector, sent: Vector) -> Bool {
  balance = with_handle_report(link, sample, none).spendable()
  if work_over_step(link, sample, asked) <= balance { return sent == asked }
  is_softened_to_fit(asked, sent, step_start(link, sample), sample.position, balance)
}

spec fn is_reported(
  link: Link,
  sample: Sample,
  asked: Vector,
  sent: Vector,
  intervention: Intervention?,
) -> Bool {
  match intervention {
    some(made) => sent != asked
      and made.asked == asked
      and made.sent == sent
      and made.sequence == sample.sequence
      and made.withheld == work_over_step(link, sample, asked) - work_over_step(link, sample, sent)
      and made.withheld > 0
    none => sent == asked
  }
}

spec fn is_withholding_reported(
  link: Link,
  sample: Sample,
  now: Micros,
  intervention: Intervention?,
) -> Bool {
  asked = present_arm(link, now)?.scaled_force else vector.zero
  made = intervention else return asked == vector.zero
  asked != vector.zero
    and made.asked == asked
    and made.sent == vector.zero
    and made.sequence == sample.sequence
    and made.withheld == max(work_over_step(link, sample, asked), 0)
}

// ## Cut-outs

// The handle's debt once the grip's first sample was booked.
spec fn grip_mark(link: Link, sample: Sample, report: Report?, grip: Grip) -> Int {
  last = continued_grip(link, grip) else return with_handle_report(link, sample, report).handle_debt
  last.mark
}

spec fn is_grip_cut_out(link: Link, sample: Sample, report: Report?, grip: Grip) -> Bool {
  if link.cut_out_grip == grip { return true }
  last = continued_grip(link, grip) else return false
  with_handle_report(link, sample, report).handle_debt > last.mark + link.settings.debt_limit
}

spec fn is_other_grip_answered(request: Request, grip: Grip, answer: Answer?) -> Bool {
  request is :handle(_, other, _) and other != grip and feel_in(answer) is not none
}

// Whether the hand is sent no force, and the goal is just the last target.
spec fn is_inert(before: Link, after: Link, answer: Answer?) -> Bool {
  if answer?.reply is some(:force(_, sent, _, _)) and sent != vector.zero { return false }
  arm = before.arm else return true
  after.arm is none or after.arm?.goal == Goal.at(arm.order.target)
}

// ## Budgets

spec fn is_due_offer(
  before: Link,
  after: Link,
  sample: Sample,
  report: Report?,
  feel: Feel,
  offer: u64?,
) -> Bool {
  made = report else return offer is none
  after.budget is some(kept)
    and kept.totals == made.totals
    and kept.unspent == left_unspent(before, made) + due_top_up(before, sample, made, feel)
    and offer is some(offered)
    and offered == made.totals.taken + kept.unspent
}

spec fn unspent_in(link: Link) -> Int { link.budget?.unspent else 0 }

spec fn last_offer(link: Link) -> Int { (link.budget?.totals.taken else 0) + unspent_in(link) }

spec fn left_unspent(link: Link, report: Report) -> Int {
  max(unspent_in(link) - (report.totals.taken - last_totals(link, report).taken), 0)
}

spec fn due_top_up(link: Link, sample: Sample, report: Report, feel: Feel) -> Int {
  if feel is not :unchanged { return 0 }
  limit = min(Int(link.settings.reserve), u64.max_value() - report.totals.taken)
  balance = with_handle_report(link, sample, report).spendable()
  max(min(limit - left_unspent(link, report), balance), 0)
}

spec fn is_newly_paid(before: Link, after: Link, added: Int) -> Bool {
  added == 0
    or (0 < added <= after.accounts.to_handle - before.accounts.to_handle
      and after.accounts.owed() == 0)
}

// ## A budgeting handle's reports

// A ticket's first accepted sample has no growth.
spec fn last_totals(link: Link, report: Report) -> protocol.Totals {
  link.budget?.totals else report.totals
}

// What the handle has been charged, whether that's paid or owed, apart from its unspent budget.
spec fn spent_by_handle(link: Link) -> Int {
  link.accounts.to_handle + link.accounts.owed_for_handle - unspent_in(link)
}

spec fn is_growth_booked(before: Link, after: Link, report: Report) -> Bool {
  last = last_totals(before, report)
  after.accounts.from_handle - before.accounts.from_handle == report.totals.given - last.given
    and spent_by_handle(after) - spent_by_handle(before) == report.totals.taken - last.taken
    and after.accounts.prepaid == before.accounts.prepaid
}

spec fn is_softening_reported(
  link: Link,
  sample: Sample,
  report: Report,
  intervention: Intervention?,
) -> Bool {
  made = intervention else return sample.force == report.asked
  withheld = work_over_step(link, sample, report.asked) - work_over_step(link, sample, sample.force)
  sample.force != report.asked
    and made.asked == report.asked
    and made.sent == sample.force
    and made.sequence == sample.sequence
    and made.withheld == max(withheld, 0)
}

// Each step that the total grew by is counted once.
spec fn is_softening_counted(
  before: Link,
  after: Link,
  report: Report,
  intervention: Intervention?,
) -> Bool {
  growth = report.totals.softened - last_totals(before, report).softened
  recorded = if intervention is none { 0 } else { 1 }
  recorded + after.unreported - before.unreported == max(growth, recorded)
}

// ## Energy

// A plain handle's report covers all the motion since its last accepted sample, and a budgeting
// one's all the growth.
spec fn with_handle_report(link: Link, sample: Sample, report: Report?) -> Tally {
  if report is some(made) {
    before = last_totals(link, made)
    overdraft = max(made.totals.taken - before.taken - unspent_in(link), 0)
    return link.accounts.tally()
      .with_charge(overdraft)
      .with_report(:handle, before.given - made.totals.given)
  }

  taken = work(sample.force, last_position(link, sample), sample.position)
  link.accounts.tally().with_report(:handle, taken)
}

// The arm's force and its step are both put at the handle's scale.
spec fn with_arm_report(link: Link, sample: Sample) -> Tally {
  last = link.arm else return link.accounts.tally()
  force = sample.force.scaled(link.settings.force_percent) else return link.accounts.tally()
  given =
    (100 * work(force, last.position, sample.position)).floor_div(link.settings.motion_percent)
  link.accounts.tally().with_report(:arm, -given)
}
