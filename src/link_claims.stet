// The one way in to the link, with all that it promises, rule by rule. The terms are in
// link_terms.stet, and the code that keeps the promises is in link.stet.
part of link

// Returns none for a sample that's a duplicate, stale or unsound, or has a force too large to
// scale. `new_ticket` is a random number, which is used if the request is given a seat. Only a
// hello's sender matters, since samples go by their ticket.
pub fn Link.receive(
  edit self,
  request: Request,
  sender: Peer,
  now: Micros,
  new_ticket: u64,
) -> Answer? {
  // **Seats.** A hello takes a seat that's free, and changes nothing if it isn't.
  claim if request is :hello(kind, nonce) {
    is_hello_answered(old self, self, kind, nonce, sender, new_ticket, now, result)
  }

  // While a seat is held, nobody elsewhere is welcomed to it.
  claim if result?.reply is some(:welcome(_, _, _)) {
    request is :hello(kind, _)
      and (held_seat(old self, kind.role, now)?.dialed_from else sender) == sender
  }

  // A sample without the seat's ticket is told so, and one that's accepted keeps the seat.
  claim match request {
    :hello(_, _) => true
    :handle(sample, _, _) => is_seat_checked(old self, self, :handle, sample, now, result)
    :arm(sample) => is_seat_checked(old self, self, :arm, sample, now, result)
  }

  // **Duplicates.** A sample that isn't fresh and sound changes nothing, and is given no force or
  // target.
  claim match request {
    :hello(_, _) => true
    :handle(sample, _, report) =>
      is_accepted(old self, sample, report, now) or is_ignored(old self, self, result)
    :arm(sample) => is_fresh(old self, :arm, sample, now) or is_ignored(old self, self, result)
  }

  // Once a sample has been accepted, neither it nor an earlier one is fresh again under that
  // ticket.
  claim if request is :handle(sample, _, report) and is_accepted(old self, sample, report, now) {
    @handle_seat?.sequence == sample.sequence
  }

  claim if request is :arm(sample) and result?.reply is some(:target(_, _)) {
    @arm_seat?.sequence == sample.sequence
  }

  // A seat's number never goes back, and only a hello brings a new ticket.
  claim is_never_rewound(old self, self, :handle, request, new_ticket)
  claim is_never_rewound(old self, self, :arm, request, new_ticket)

  // **Samples.** Each fresh sample of the arm is answered, unless its force is too large to scale.
  claim if request is :arm(sample) and is_fresh(old self, :arm, sample, now) {
    if sample.force.fits_at(@settings.force_percent) {
      result?.reply is some(:target(stamp, _)) and stamp == stamp_for(sample, now)
    } else {
      result is none and self == old self
    }
  }

  // What's known of a device is what its latest accepted sample said.
  claim if request is :arm(sample) and result?.reply is some(:target(_, _)) {
    @arm?.scaled_force == sample.force.scaled(@settings.force_percent)
      and @arm?.position == sample.position
  }

  claim if request is :handle(sample, grip, report) and is_accepted(old self, sample, report, now) {
    @handle?.position == sample.position and @handle?.grip == grip
  }

  // It changes only by that device's own packets, apart from the arm's goal.
  claim request is :handle(_, _, _) | :hello(:handle | :budgeting_handle, _)
    or (@handle == old @handle and @handle_seat == old @handle_seat and @budget == old @budget)
  claim request is :arm(_) | :hello(:arm, _) or @arm_seat == old @arm_seat
  claim request is :arm(_) | :hello(:arm, _)
    or (@arm?.scaled_force == old @arm?.scaled_force and @arm?.position == old @arm?.position)

  // **The goal.** It starts where the arm is, which is the first target too.
  claim if result?.reply is some(:target(_, target)) and old @arm is none {
    request is :arm(sample) and target == sample.position and @arm?.goal == Goal.at(target)
  }

  // It then follows every step of a grip that the arm is there for, unless that would take it out
  // of range. A cut-out takes it back to the last target instead.
  claim if request is :handle(sample, grip, report) and is_accepted(old self, sample, report, now) {
    @arm?.goal == due_goal(old self, sample, report, grip, now)
  }

  // It moves only for a handle that's still in the grip of its last sample, so never for
  // repositioning.
  claim if old @arm is some(before) and @arm is some(after) and after.goal != before.goal {
    request is :handle(_, grip, _) and continued_grip(old self, grip) is not none
  }

  // An arm meets the hand at the first sample that's accepted after its own first, and no motion up
  // to then moves its goal.
  claim if @arm is some(after) {
    after.has_met_hand
      == (old @arm is some(before) and (before.has_met_hand or feel_in(result) is not none))
  }

  claim if old @arm is some(before) and not before.has_met_hand and @arm is some(after) {
    after.goal == before.goal
  }

  // **Targets.** Only the arm is sent one, and with no limit it's the goal.
  claim if result?.reply is some(:target(_, target)) {
    request is :arm(_)
      and @arm is some(after)
      and target == after.order.target
      and (@settings.max_step < pacing.no_limit or target == after.goal.position())
  }

  // What the arm was last told changes only by a reply to it, and is forgotten only with its
  // ticket.
  claim result?.reply is some(:target(_, _))
    or @arm?.order == old @arm?.order
    or (request is :hello(:arm, _) and held_seat(old self, :arm, now) is none and @arm is none)

  // No axis is told to go further than the limit at once, or past the goal, or away from it. Each
  // goes as far as that allows, and the reply notes what it left.
  claim if result?.reply is some(:target(_, target)) and old @arm is some(before) {
    largest_gap(before.order.target, target) <= @settings.max_step
      and is_between(before.order.target, target, before.goal.position())
      and is_full_step(before.order.target, target, before.goal.position(), @settings.max_step)
  }

  claim if result?.reply is some(:target(_, target)) and @arm is some(after) {
    after.order.held_back == largest_gap(target, after.goal.position())
  }

  // **Forces.** While both devices are there, an engaged handle gets the arm's force, unless the
  // grip is cut out or the accounts can't pay for it, and then there's an intervention that says
  // so. A budgeting handle gets it whole, whatever the accounts hold.
  claim if request is :handle(sample, grip, report) and is_accepted(old self, sample, report, now) {
    result is some(answer) and is_due_force(old self, self, sample, report, grip, now, answer)
  }

  // Only a handle is sent a force, and the relay intervenes only in one that it softens or cuts
  // out.
  claim if feel_in(result) is not none { request is :handle(_, _, _) }
  claim feel_in(result) == :cut_out
    or (result?.by_relay is not none) == (feel_in(result) == :softened)

  // **Cut-outs.** A grip's mark is the debt once its first sample is booked, and it's cut out once
  // a later one leaves the debt too far above that.
  claim if request is :handle(sample, grip, report) and is_accepted(old self, sample, report, now) {
    @handle?.mark == grip_mark(old self, sample, report, grip)
      and (@cut_out_grip is not none) == is_grip_cut_out(old self, sample, report, grip)
  }

  // So no hand runs away with the debt that's really in the accounts, and no other is stopped.
  claim if request is :handle(_, grip, _)
      and feel_in(result) is not none
      and continued_grip(old self, grip) is some(last) {
    (@cut_out_grip == grip)
      == (old @cut_out_grip == grip or @accounts.owed_for_handle > last.mark + @settings.debt_limit)
  }

  // A cut-out lasts until a sample with another grip number is answered, whoever dials in
  // meanwhile. And nothing but an answer that says so begins one.
  claim if old @cut_out_grip is some(grip) and not is_other_grip_answered(request, grip, result) {
    @cut_out_grip == grip
  } else {
    (@cut_out_grip is not none) == (feel_in(result) == :cut_out)
  }

  // While it lasts, the hand gets no force, and the arm is told just what it was told last.
  claim if @cut_out_grip is not none { is_inert(old self, self, result) }
  claim if old @cut_out_grip is not none and result?.reply is some(:target(_, target)) {
    target == (old @arm?.order.target else target) and @arm?.order.held_back == 0
  }

  // Each grip that's cut out is counted once, at its first reply that says so.
  claim @cut_outs
    == old @cut_outs + if feel_in(result) == :cut_out and old @cut_out_grip is none { 1 } else { 0 }

  // **Budgets.** Just a budgeting handle is told its budget, which is what it has taken, what was
  // left unspent and any top-up.
  claim if request is :handle(sample, _, report)
      and result?.reply is some(:force(_, _, feel, offer)) {
    is_due_offer(old self, self, sample, report, feel, offer)
  }

  // Nothing is offered twice. Whatever an offer adds to the last under its ticket, and to what the
  // hand has taken, is delivered then and there, and not on credit.
  claim if request is :handle(_, _, some(report))
      and result?.reply is some(:force(_, _, _, some(offered))) {
    is_newly_paid(old self, self, offered - max(last_offer(old self), report.totals.taken))
  }

  // **A budgeting handle's reports.** The accounts grow by just what the totals have, since the
  // last sample that was accepted.
  claim if request is :handle(sample, _, some(report))
      and is_accepted(old self, sample, report, now) {
    is_growth_booked(old self, self, report)
  }

  // An accepted sample whose force isn't what was asked is an intervention, whatever its reply. The
  // rest of the growth in `softened` is unreported.
  claim if request is :handle(sample, _, some(report))
      and is_accepted(old self, sample, report, now) {
    is_softening_reported(old self, sample, report, result?.by_handle)
      and is_softening_counted(old self, self, report, result?.by_handle)
  } else {
    result?.by_handle is none and @unreported == old @unreported
  }

  // **Energy.** The accounts hold the work in each accepted sample, the cost of each force that's
  // sent to a plain handle and each top-up of a budget, and nothing else.
  claim match (request, result?.reply) {
    (:handle(sample, _, none), some(:force(_, sent, _, _))) => @accounts.tally()
      == with_handle_report(old self, sample, none)
        .with_force(work_over_step(old self, sample, sent))
    (:handle(sample, _, some(report)), some(:force(_, _, feel, _))) => @accounts.tally()
      == with_handle_report(old self, sample, report)
        .with_charge(due_top_up(old self, sample, report, feel))
    (:arm(sample), some(:target(_, _))) => @accounts.tally() == with_arm_report(old self, sample)
    else => @accounts == old @accounts
  }

  // Nothing refills the allowance, or changes a scale.
  claim @accounts.allowance == old @accounts.allowance and @settings == old @settings

  @respond(request, sender, now, new_ticket)
}
