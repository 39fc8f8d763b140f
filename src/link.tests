import net
import ./protocol { Totals }

const home = net.fake_sender([127, 0, 0, 1], 1)
const handle_ticket: u64 = 11
const arm_ticket: u64 = 22

const plain = Settings {
  motion_percent: 100,
  force_percent: 100,
  allowance: 1000,
  reserve: 600,
  debt_limit: 250_000_000,
  stale_after: 1000,
}

fn along_x(x: i32) -> Vector { Vector { x } }

// ## The rig

// What can be seen of the link from outside. An arm has joined at its first reply.
type Seen =
  | handle_dialed
  | hand(x: i32, grip: Grip, force: i32, feel: Feel, debt: Energy)
  | overdrawing  // In the handle's next sample.
  | arm_joined(x: i32, target: Vector)
  | arm_told(target: Vector)

// A link, and the two devices that talk to it.
type Session {
  link: Link,
  now: Micros = 0,
  sequences: Map<u64, Int> = Map(),
  seen: List<Seen> = [],

  kind: Kind = :handle,
  hand: Vector = vector.zero,
  grip: Grip = 1,
  totals: Totals = Totals {},

  arm: i32 = 0,
  has_arm: Bool = false,
  has_arm_joined: Bool = false,
}

// Both devices have dialed in, and the arm has joined at 0.
fn Session.new(settings: Settings = plain, handle: Kind = :handle) -> Session {
  var session = Session { link: Link(settings) }
  session.dial(handle)
  session.dial(:arm)
  _ = session.target()
  session
}

fn Session.send(edit self, request: Request) -> Reply? {
  @link.receive(request, home, @now, 99)?.reply
}

fn Session.expect_ignored(edit self, request: Request) {
  before = @link
  expect @send(request) is none and @link == before
}

// Takes a seat that's free.
fn Session.dial(edit self, kind: Kind) {
  ticket = if kind is :arm { arm_ticket } else { handle_ticket }
  expect @link.receive(:hello(kind, 1), home, @now, ticket)?.reply == :welcome(1, ticket, @now)
  if kind is :arm {
    (@has_arm, @has_arm_joined) = (true, false)
  } else {
    @kind = kind
    @seen.push(:handle_dialed)
  }
}

// Lets one device's seat lapse, while `keep_talking` holds the other's.
fn Session.outwait(edit self, keep_talking: fn(edit Session)) {
  for _ in 0..2 {
    @now += @link.settings.stale_after
    keep_talking(edit self)
  }
}

// Makes a ticket's next sample, without sending it.
fn Session.sample(edit self, ticket: u64, x: i32, force: i32 = 0) -> Sample {
  @sequences.increment(ticket)
  sequence = u64(@sequences.get(ticket) else 0)
  Sample { ticket, sequence, echo: @now, position: along_x(x), force: along_x(force) }
}

fn Session.motion(edit self, x: i32, grip: Grip = 1) -> Request {
  :handle(@sample(handle_ticket, x), grip, none)
}

// Reports where the hand is, and returns the force along x that the handle is told to apply.
fn Session.report_hand(edit self, felt: i32 = 0) -> (i32, Feel) {
  sample = Sample { ..@sample(handle_ticket, 0, felt), position: @hand }
  report = if @kind is :handle { none } else { Report { asked: sample.force, totals: @totals } }
  some(:force(_, sent, feel, budget)) = @send(:handle(sample, @grip, report)) else panic("no force")
  expect (budget is none) == (report is none)
  @seen.push(:hand(@hand.x, @grip, sent.x, feel, @link.accounts.owed_for_handle))
  (sent.x, feel)
}

// Puts the hand at x, and reports that.
fn Session.force(edit self, x: i32, felt: i32 = 0, grip: Grip = 1) -> (i32, Feel) {
  (@hand, @grip) = (along_x(x), grip)
  @report_hand(felt)
}

fn Session.move_through(edit self, xs: [i32], grip: Grip = 1) {
  for x in xs { _ = @force(x, grip: grip) }
}

// Puts the arm at x, reports that, and returns where along x it's told to go.
fn Session.target(edit self, x: i32 = 0, force: i32 = 0) -> i32 {
  @arm = x
  some(:target(_, target)) = @send(:arm(@sample(arm_ticket, x, force))) else panic("no target")
  @seen.push(if @has_arm_joined { :arm_told(target) } else { :arm_joined(x, target) })
  @has_arm_joined = true
  target.x
}

// ## What may happen to it, for the tests that draw events

type Small = Int where -40 <= it <= 40
type FewGrips = Grip where it <= 2

type Event =
  | hand_moves([Small; 3])
  | loses_hand_sample([Small; 3])
  | grips(FewGrips)
  | overdraws
  | handle_redials(is_budgeting: Bool)
  | arm_reports
  | loses_arm_sample
  | arm_repeats_hello
  | arm_leaves
  | arm_redials

// The arm stands still and pushes back, and each ticket finds it somewhere new.
fn Session.play(edit self, event: Event) {
  match event {
    :hand_moves(step) => {
      @hand = stepped(@hand, step)
      _ = @report_hand()
    }
    :loses_hand_sample(step) => {
      @hand = stepped(@hand, step)
      _ = @sample(handle_ticket, 0)
    }
    :grips(grip) => @grip = grip
    :overdraws => {
      // Either kind of handle takes one nanojoule, in a step of its own.
      _ = @report_hand()
      @seen.push(:overdrawing)
      @push_hand(1, felt: 1)
    }
    :handle_redials(is_budgeting) => {
      @outwait(waiting => waiting.play(:arm_reports))
      @dial(if is_budgeting { :budgeting_handle } else { :handle })
    }
    :arm_reports => if @has_arm { _ = @target(@arm, force: -5) }
    :loses_arm_sample => _ = @sample(arm_ticket, 0)
    :arm_repeats_hello => if @has_arm {
      expect @send(:hello(:arm, 1)) == :welcome(1, arm_ticket, @now)
    }
    :arm_leaves => {
      @outwait(waiting => { _ = waiting.report_hand() })
      @has_arm = false
    }
    :arm_redials => {
      @play(:arm_leaves)
      @arm += 1000
      @dial(:arm)
    }
  }
}

// The hand makes a step along x with that force on it, and reports that.
fn Session.push_hand(edit self, step: i32, felt: i32) {
  @hand.x += step
  @totals.taken += u64(max(felt * step, 0))
  @totals.given += u64(max(-felt * step, 0))
  _ = @report_hand(felt)
}

fn stepped(from: Vector, step: [Small; 3]) -> Vector {
  Vector { x: from.x + i32(step[0]), y: from.y + i32(step[1]), z: from.z + i32(step[2]) }
}

// ## Seats, motion and forces

test "the arm follows the handle's motion at its scale, and small steps aren't rounded away" {
  var session = Session(Settings { ..plain, motion_percent: 25 })
  session.move_through([5000, 5400])
  expect session.target() == 100

  session.move_through([5401, 5402, 5403, 5404])
  expect session.target() == 101
}

test "motion and force each have their own scale, on all three axes" {
  var session = Session(Settings { ..plain, motion_percent: 50, force_percent: 300 })
  session.move_through([0])
  pushed = Sample { ..session.sample(arm_ticket, 0), force: Vector { x: -1, y: 2, z: -3 } }
  _ = session.send(:arm(pushed))

  moved = Sample { ..session.sample(handle_ticket, 0), position: Vector { x: 20, y: -40, z: 60 } }
  some(:force(_, sent, _, none)) = session.send(:handle(moved, 1, none)) else panic("no force")
  expect sent == Vector { x: -3, y: 6, z: -9 }

  some(:target(_, target)) =
    session.send(:arm(session.sample(arm_ticket, 0))) else panic("no target")
  expect target == Vector { x: 10, y: -20, z: 30 }
}

test "a duplicate, an overtaken sample and an old one get no reply, and don't move the arm" {
  var session = Session()
  (first, overtaken, latest) = (session.motion(0), session.motion(10), session.motion(30))
  for request in [first, latest] { expect session.send(request) is not none }
  for request in [latest, overtaken, first] { expect session.send(request) is none }

  // Its seat is still held when this one arrives, and its number is the highest so far.
  delayed = session.sample(handle_ticket, 500)
  session.now = 1000
  session.move_through([30])
  expect session.target() == 30
  session.now = 1001
  expect session.send(:handle(Sample { ..delayed, sequence: 100 }, 1, none)) is none
  expect session.send(:handle(Sample { ..delayed, sequence: 100, echo: 1002 }, 1, none)) is none
  expect session.target() == 30
}

test "an overtaken sample from the arm doesn't bring back its force" {
  var session = Session()
  overtaken = session.sample(arm_ticket, 5, 900)
  _ = session.target(force: 40)
  expect session.send(:arm(overtaken)) is none
  expect session.force(0) == (40, :unchanged)
}

test "repositioning doesn't move the arm, even if every disengaged sample is lost" {
  var session = Session()
  session.move_through([0, 100])
  if each(true, false) { session.move_through([50, -700], disengaged) }
  session.move_through([-900], 2)
  expect session.target() == 100

  session.move_through([-895], 2)
  expect session.target() == 105
}

test "a handle that dials in again starts from where it is, and its old packets are void" {
  var session = Session()
  session.move_through([0, 100])
  session.now = 1000
  _ = session.target()
  session.now = 1001
  expect session.send(session.motion(200)) == :unseated(handle_ticket)

  expect session.send(:hello(:handle, 1)) == :welcome(1, 99, 1001)
  expect session.send(session.motion(300)) == :unseated(handle_ticket)
  for x in [i32(9000), 9001] { _ = session.send(:handle(session.sample(99, x), 1, none)) }
  expect session.target() == 101
}

test "an arm that dials in again stays where it is, whatever the handle did meanwhile" {
  var session = Session()
  session.now = 1000
  session.move_through([0, 100])
  session.now = 1001
  expect session.send(session.motion(5000)) is some(:force(_, _, :no_arm, none))

  session.dial(:arm)
  expect session.target(77) == 77
  session.move_through([5001])
  expect session.target() == 77
  session.move_through([5002])
  expect session.target() == 78
}

test "a sample from elsewhere is accepted, but doesn't make a hello from there a repeat" {
  elsewhere = each(net.fake_sender([127, 0, 0, 2], 1), net.fake_sender([127, 0, 0, 1], 2))
  var session = Session()
  expect session.link.receive(session.motion(0), elsewhere, 0, 99)?.reply
    is some(:force(_, _, _, none))
  expect session.link.receive(:hello(:handle, 1), elsewhere, 0, 99)?.reply == :busy(1)
  expect session.send(:hello(:handle, 2)) == :busy(2)
  expect session.send(:hello(:handle, 1)) == :welcome(1, handle_ticket, 0)
}

test "both kinds of handle want the same seat, and a hello of the other kind isn't a repeat" {
  (holder, other) = each((Kind.handle, Kind.budgeting_handle), (Kind.budgeting_handle, Kind.handle))
  var session = Session(plain, holder)
  expect session.send(:hello(other, 1)) == :busy(1)
  expect session.send(:hello(holder, 1)) == :welcome(1, handle_ticket, 0)

  session.now = 1001
  expect session.send(:hello(other, 1)) == :welcome(1, 99, 1001)
}

test "a plain sample from a budgeting handle changes nothing" {
  var session = Session(plain, :budgeting_handle)
  session.expect_ignored(session.motion(0))
}

test "one device's ticket doesn't work for the other" {
  var session = Session()
  expect session.send(:handle(session.sample(arm_ticket, 0), 1, none)) == :unseated(arm_ticket)
  expect session.send(:arm(session.sample(handle_ticket, 0))) == :unseated(handle_ticket)
}

test "a step that would take the goal out of range leaves it where it is" {
  var session = Session()
  session.move_through([-1, i32.max_value()])
  expect session.target() == 0
}

test "a wall gives back what the hand put in and the allowance, and no more" {
  var session = Session()
  _ = session.target(force: -100)
  expect session.force(0) == (-100, :unchanged)
  expect session.force(10, felt: -100) == (-100, :unchanged)

  // The arm's force arrives late, so it's stronger on the way out than it was on the way in.
  // The hand takes 500 from the force that it already had, which leaves 1,500 for the new one.
  _ = session.target(force: -400)
  expect session.force(5, felt: -100) == (-300, :softened)
  expect session.force(0, felt: -300) == (0, :softened)
  expect session.link.accounts.from_handle == 1000 and session.link.accounts.to_handle == 2000
  expect session.force(0) == (-400, :unchanged)
}

test "an arm that's pushed can push the hand, by the same energy at any scale" {
  var session = Session(Settings { ..plain, motion_percent: 10, force_percent: 300, allowance: 0 })
  _ = session.force(0)
  _ = session.target(5, force: 20)
  expect session.link.accounts.from_arm == 3000
  expect session.force(50) == (60, :unchanged)
  expect session.force(51) == (0, :softened)
}

test "work that the arm does isn't there to be given back" {
  var session = Session()
  _ = session.force(0)
  _ = session.target(8, force: -100)
  expect session.link.accounts.to_arm == 800
  expect session.force(-4) == (-50, :softened)
}

test "a disengaged handle feels nothing, and nor does one whose arm has gone silent" {
  var session = Session()
  _ = session.target(force: 40)
  expect session.force(0, grip: disengaged) == (0, :disengaged)
  session.now = 1000
  expect session.force(0) == (40, :unchanged)
  session.now = 1001
  expect session.force(0) == (0, :no_arm)
}

test "repositioning doesn't spend the allowance, even if its samples are lost" {
  var session = Session()
  _ = session.target(force: 100)
  session.move_through([0])
  for x in 1..100 { _ = session.motion(i32(x), disengaged) }

  expect session.force(100, grip: 2) == (100, :unchanged)
  expect session.link.accounts.to_handle == 100
}

test "a motion isn't charged twice because its samples were lost" {
  var session = Session()
  _ = session.target(force: 10)
  session.move_through([0])
  for x in 1..80 { _ = session.motion(i32(x)) }

  // The hand has taken 800 of the 1,000, and the next force costs 10.
  expect session.force(80, felt: 10) == (10, :unchanged)
  expect session.link.accounts.to_handle == 810
}

test "dialing in again doesn't refill the allowance" {
  var session = Session()
  _ = session.target(10, force: -100)
  session.now = 5000
  for kind in [Kind.handle, :arm] { session.dial(kind) }

  _ = session.target(force: 100)
  _ = session.force(0)
  expect session.force(1) == (0, :softened)
}

test "a force that's too large to scale is refused" {
  var session = Session(Settings { ..plain, force_percent: 200 })
  expect session.send(:arm(session.sample(arm_ticket, 0, i32.max_value()))) is none
  expect session.force(0) == (0, :unchanged)
}

test "a softened force comes with what was asked, what was sent and the energy withheld" {
  var session = Session()
  _ = session.target(force: 400)
  session.move_through([0])
  expect session.link.receive(session.motion(10), home, 0, 99)?.by_relay
    == Intervention { sequence: 2, asked: along_x(400), sent: along_x(100), withheld: 3000 }
}

test "a cut-out records each force that it withholds, scaled and priced over one sample" {
  var session = Session(Settings { ..plain, force_percent: 50, allowance: 0, debt_limit: 0 })
  session.move_through([0])
  expect session.force(1, felt: 1) == (0, :cut_out)

  // This force scales to zero.
  _ = session.target(force: 1)
  expect session.link.receive(session.motion(10), home, 0, 99)?.by_relay is none

  _ = session.target(force: 400)
  _lost = session.motion(20)
  expect session.link.receive(session.motion(30), home, 0, 99)?.by_relay
    == Intervention { sequence: 5, asked: along_x(200), sent: vector.zero, withheld: 2000 }

  session.outwait(waiting => waiting.move_through([30]))
  expect session.link.receive(session.motion(40), home, session.now, 99)?.by_relay is none
  expect session.force(40) == (0, :cut_out)
}

test "the largest limit is passed by the largest report" {
  var session = Session(Settings { ..plain, debt_limit: u64.max_value() })
  for (part, expected) in [(i32.min_value(), Feel.unchanged), (i32.max_value(), Feel.cut_out)] {
    corner = Vector { x: part, y: part, z: part }
    sample = Sample { ..session.sample(handle_ticket, 0), position: corner, force: corner }
    expect session.send(:handle(sample, 1, none)) is some(:force(_, _, feel, none))
      and feel == expected
  }
}

// ## Against plain models

data Gesture { step: Small, is_engaged: Bool }

// `arrivals` picks from the handle's samples, so they're lost, repeated and reordered. The model
// knows what the hand did in the lost ones, and nothing of grips.
test "whatever the network does, the arm gets only motion that was made while engaged" (
  gestures: List<Gesture>,
  arrivals: List<u8>,
) {
  var session = Session(), requests = List<Request>(), positions = List<Int>(), grip: Grip = 0
  for i, gesture in gestures {
    if gesture.is_engaged and (i == 0 or not gestures[i - 1].is_engaged) { grip += 1 }
    positions.push((positions.last() else 0) + gesture.step)
    requests.push(
      session.motion(i32(positions[i]), if gesture.is_engaged { grip } else { disengaged })
    )
  }

  if requests.is_empty() { return }
  var newest: Int? = none, expected = 0
  for arrival in arrivals {
    i = Int(arrival) % requests.size
    is_new = i > (newest else -1)
    expect (session.send(requests[i]) is not none) == is_new
    if is_new {
      if newest is some(last) and gestures[last..i + 1].all(gesture => gesture.is_engaged) {
        expected += positions[i] - positions[last]
      }

      newest = i
    }

    expect session.target() == expected
  }
}

data Tick { hand_step: Small, felt: Small, arm_step: Small, arm_force: Small }

// The handle is charged what its forces cost or what it says that it took, whichever is more.
test "forces and balances agree with a plain tally" (ticks: List<Tick>) {
  var session = Session(), hand = 0, arm = 0, funds = 1000, costs = 0, taken = 0
  session.move_through([0])
  for tick in ticks {
    arm += tick.arm_step
    _ = session.target(i32(arm), i32(tick.arm_force))
    funds += tick.arm_force * tick.arm_step

    hand += tick.hand_step
    (sent, feel) = session.force(i32(hand), i32(tick.felt))
    funds += max(-tick.felt * tick.hand_step, 0)
    costs = max(costs, taken + max(tick.felt * tick.hand_step, 0))
    taken += max(tick.felt * tick.hand_step, 0)

    var expected: Int = tick.arm_force
    while expected * tick.hand_step > max(funds - costs, 0) { expected -= expected.sign() }
    expect sent == expected and (feel is :softened) == (expected != tick.arm_force)

    costs += max(expected * tick.hand_step, 0)
    expect session.link.accounts.balance() - session.link.accounts.owed() == funds - costs
  }
}

data Beat { is_engaged: Bool, is_lost: Bool }

// The hand moves steadily, and the handle holds the last force that it was sent. The allowance is
// just enough for a force at every beat, and the model counts what the hand really took.
test "whichever samples are lost, a hand is charged what it took and one sample ahead" (
  speed: [Small; 3],
  push: [Small; 3],
  beats: List<Beat>,
) {
  pushed = stepped(vector.zero, push)
  cost = max(speed[0] * push[0] + speed[1] * push[1] + speed[2] * push[2], 0)
  var session = Session(Settings { ..plain, allowance: u64(cost * (beats.size + 1)) })
  _ = session.send(:arm(Sample { ..session.sample(arm_ticket, 0), force: pushed }))
  session.move_through([0], disengaged)

  var position = vector.zero, held = vector.zero, grip: Grip = 1, taken = 0
  for beat in beats {
    position = stepped(position, speed)
    if held == pushed { taken += cost }
    if not beat.is_engaged { grip += 1 }
    sample = Sample { ..session.sample(handle_ticket, 0), position, force: held }
    if beat.is_lost { continue }

    some(:force(_, sent, _, none)) = session.send(
      :handle(sample, if beat.is_engaged { grip } else { disengaged }, none)
    ) else panic("no force")
    held = sent
    expect sent == if beat.is_engaged { pushed } else { vector.zero }
    expect session.link.accounts.to_handle == taken + if beat.is_engaged { cost } else { 0 }
  }
}

type Tiny = Int where -3 <= it <= 3
type TinyLimit = Int where 0 <= it <= 6
data Stroke { hand_step: Tiny, felt: Tiny, arm_step: Tiny, arm_force: Tiny }

// The debts of the last grip in the list, or none of them if the hand has let go.
fn latest_debts(booked: [(Grip, Energy)]) -> List<Energy> {
  grip = booked.last()?.0 else disengaged
  if grip == disengaged { return [] }
  first = (booked.find_last_where(entry => entry.0 != grip) else -1) + 1
  booked[first..].map(entry => entry.1)
}

fn ends_in_cut_out(booked: [(Grip, Energy)], limit: Int) -> Bool {
  debts = latest_debts(booked)
  debts.any(debt => debt - debts[0] > limit)
}

// The model lists the handle's debt after each accepted sample, and keeps no mark or flag. A new
// ticket starts the list afresh, unless it ends in a cut-out. The numbers are tiny, so that a debt
// often lands just on the limit.
test "a grip is cut out exactly when its debt has ever grown by more than the limit" (
  limit: TinyLimit,
  spells: List<(Event, List<Stroke>)>,
) {
  var session = Session(Settings { ..plain, allowance: 2, debt_limit: u64(limit) })
  for (event, strokes) in spells {
    session.play(event)
    for stroke in strokes {
      if session.has_arm {
        _ = session.target(session.arm + i32(stroke.arm_step), i32(stroke.arm_force))
      }

      session.push_hand(i32(stroke.hand_step), i32(stroke.felt))
      session.play(:arm_reports)
    }
  }

  var booked = List<(Grip, Energy)>(), last_x: i32? = none, goal: i32 = 0, told: i32 = 0
  for seen in session.seen {
    match seen {
      :handle_dialed => if not ends_in_cut_out(booked, limit) { booked.clear() }
      :hand(x, grip, force, feel, debt) => {
        booked.push((grip, debt))
        is_cut_out = ends_in_cut_out(booked, limit)
        expect (feel is :cut_out) == is_cut_out
        if is_cut_out {
          expect force == 0
          goal = told
        } else if latest_debts(booked).size > 1 and last_x is some(from) {
          goal += x - from
        }

        last_x = x
      }
      :arm_joined(x, _) => (goal, told, last_x) = (x, x, none)
      :arm_told(target) => {
        expect target.x == goal
        told = goal
      }
      :overdrawing => {}
    }
  }
}

// ## Budgets

// A step with no motion and no force.
fn Session.report(edit self, totals: Totals) -> Request {
  :handle(@sample(handle_ticket, 0), 1, Report { asked: vector.zero, totals })
}

test "a budgeting sample from a plain handle changes nothing" {
  var session = Session()
  session.expect_ignored(session.report(Totals {}))
}

test "a sample changes nothing if any one total has gone back" {
  var session = Session(plain, :budgeting_handle)
  totals = Totals { given: 5, taken: 5, softened: 5 }
  expect session.send(session.report(totals)) is not none

  // An ignored sample doesn't keep the seat either.
  session.now = 1
  lower = each(
    Totals { ..totals, given: 4 },
    Totals { ..totals, taken: 4 },
    Totals { ..totals, softened: 4 },
  )
  session.expect_ignored(session.report(lower))
}

test "a sample changes nothing if its force is stronger than asked, or opposite, on any axis" {
  var session = Session(plain, :budgeting_handle)
  force = each(
    Vector { x: 6 },
    Vector { x: -1 },
    Vector { y: -6 },
    Vector { y: 1 },
    Vector { z: 1 },
    Vector { z: -1 },
  )
  sample = Sample { ..session.sample(handle_ticket, 0), force }
  session.expect_ignored(:handle(sample, 1, Report {
    asked: Vector { x: 5, y: -5 },
    totals: Totals {},
  }))
}

test "the largest totals are booked exactly, ticket after ticket" {
  most = u64.max_value()
  var session = Session(Settings { ..plain, reserve: most }, :budgeting_handle)
  for _ in 0..3 {
    _ = session.send(session.report(Totals {}))
    expect session.send(session.report(Totals { given: most, taken: most, softened: most }))
        is some(:force(_, _, _, some(budget)))
      and budget == most
    session.outwait(waiting => { _ = waiting.target() })
    session.dial(:budgeting_handle)
  }

  expect session.link.accounts.from_handle == 3 * i128(most)
  expect session.link.unreported == 3 * i128(most)
}

type Little = Int where 0 <= it <= 20
data Effort { given: Little, taken: Little, is_softened: Bool, is_engaged: Bool }

// `arrivals` picks from the handle's samples, so they're lost, repeated and reordered.
data Visit { efforts: List<Effort>, arrivals: List<u8> }

// Each visit has a ticket of its own, and the handle's totals run on through them all. The model
// keeps the offer, where the link keeps what's unspent.
test "whatever the network does, budgets and reports agree with a plain tally" (
  reserve: Little,
  visits: List<Visit>,
) {
  var session =
    Session(Settings { ..plain, allowance: 30, reserve: u64(reserve) }, :budgeting_handle)
  var totals = Totals {}, funds: i128 = 30, given: i128 = 0, softened: i128 = 0, recorded = 0
  for visit in visits {
    var requests = List<Request>(), history = List<Totals>()
    for effort in visit.efforts {
      totals.given += u64(effort.given)
      totals.taken += u64(effort.taken)
      if effort.is_softened { totals.softened += 1 }
      history.push(totals)
      report = Report { asked: along_x(if effort.is_softened { 1 } else { 0 }), totals }
      grip: Grip = if effort.is_engaged { 1 } else { disengaged }
      requests.push(:handle(session.sample(handle_ticket, 0), grip, report))
    }

    if requests.is_empty() { continue }
    var newest: Int? = none, offer: i128 = 0
    for arrival in visit.arrivals {
      i = Int(arrival) % requests.size
      if i <= (newest else -1) {
        session.expect_ignored(requests[i])
        continue
      }

      answer = session.link.receive(requests[i], home, session.now, 99) else panic("no answer")
      (latest, effort) = (history[i], visit.efforts[i])
      expect (answer.by_handle is not none) == effort.is_softened
      if newest is some(last) {
        given += latest.given - history[last].given
        funds += latest.given - history[last].given - max(latest.taken - offer, 0)
        softened += latest.softened - history[last].softened
        if effort.is_softened { recorded += 1 }
      }

      (newest, offer) = (i, max(offer, i128(latest.taken)))
      while effort.is_engaged and funds > 0 and offer < i128(latest.taken) + reserve {
        (offer, funds) = (offer + 1, funds - 1)
      }

      expect answer.reply is :force(_, _, _, some(budget)) and budget == offer
      expect session.link.accounts.balance() - session.link.accounts.owed() == funds
      expect session.link.accounts.from_handle == given
      expect recorded + session.link.unreported == softened
    }

    session.outwait(waiting => { _ = waiting.target() })
    expect session.link.unspent(session.now) == 0
    session.dial(:budgeting_handle)
  }
}

// ## Limiting the arm's step

const paced = Settings { ..plain, allowance: 0, debt_limit: 0, max_step: 100 }

// The hand has leapt to 350, and the arm has been sent the first 100 of that.
fn Session.after_leap() -> Session {
  var session = Session(paced)
  session.move_through([0, 350])
  expect session.target() == 100
  session
}

fn Session.targets(edit self, count: Size) -> List<i32> { List.filled_by(count, _ => @target()) }

test "a sample of the arm that gets no target makes up no motion" {
  var session = Session(Settings { ..paced, force_percent: 200 })
  session.move_through([0, 350])
  (overtaken, latest) = (session.sample(arm_ticket, 0), session.sample(arm_ticket, 0))
  expect session.send(:arm(latest)) is some(:target(_, target)) and target.x == 100

  too_strong = session.sample(arm_ticket, 0, i32.max_value())
  stale = Sample { ..session.sample(arm_ticket, 0), echo: 1 }
  for sample in [latest, overtaken, too_strong, stale] { session.expect_ignored(:arm(sample)) }

  expect session.targets(4) == [200, 300, 350, 350]
}

test "a move arrives whole after the hand lets go, and repositioning adds nothing to it" {
  var session = Session.after_leap()
  session.move_through([350, -5000], disengaged)
  expect session.targets(4) == [200, 300, 350, 350]
}

test "whether a step is out of range goes by the whole motion, and not by what was sent" {
  var session = Session(paced)
  session.move_through([-1, i32.max_value() - 1])
  expect session.target() == 100

  // The first of these is dropped, so the second takes the goal back to 149.
  session.move_through([i32.max_value(), 149])
  expect session.targets(2) == [149, 149]
}

test "a cut-out drops held-back motion, however the handle leaves that grip" {
  var session = Session.after_leap()
  expect session.force(351, felt: 1) == (0, :cut_out)
  expect session.targets(2) == [100, 100]

  if each(false, true) { session.move_through([351, 9000], disengaged) }
  if each(false, true) {
    session.outwait(waiting => { expect waiting.target() == 100 })
    session.dial(:handle)
    if each(false, true) { session.move_through([9000], disengaged) }
  }

  expect session.targets(2) == [100, 100]
  session.move_through([-700], 2)
  expect session.targets(4) == [100, 100, 100, 100]
}

test "a cut-out makes up nothing, even if what's left would fit" {
  var session = Session.after_leap()
  expect session.targets(2) == [200, 300]
  expect session.force(351, felt: 1) == (0, :cut_out)
  expect session.targets(2) == [300, 300]
}

test "motion from just before a cut-out is dropped, even if the hand grips again at once" {
  (settings, x) = each(
    (Settings { ..paced, max_step: pacing.no_limit }, i32(350)),
    (paced, i32(100)),
    (paced, i32(101)),
  )
  var session = Session(settings)
  session.move_through([0, x])
  expect session.force(x + 1, felt: 1) == (0, :cut_out)
  if each(false, true) { session.move_through([x + 1], 2) }
  expect session.targets(2) == [0, 0]
}

test "a cut-out drops the last part of a micrometer too" {
  var session = Session(Settings { ..paced, motion_percent: 50 })
  session.move_through([0, 3])
  expect session.target() == 1 and session.force(4, felt: 1) == (0, :cut_out)
  session.move_through([4, 5], 2)
  expect session.target() == 1
}

test "an arm that dials in during a cut-out has nothing to make up afterward" {
  var session = Session.after_leap()
  expect session.force(351, felt: 1) == (0, :cut_out)
  session.outwait(waiting => waiting.move_through([351]))
  session.dial(:arm)
  expect session.target(5000) == 5000

  session.move_through([0], 2)
  expect session.targets(2) == [5000, 5000]
}

type SmallStep = Int where 1 <= it <= 30

// The model keeps the motion that's still to be sent, where the link keeps the goal. It needs both
// devices to be there after each event, so other outages are left to the tests below.
test "whatever the hand and the arm do, targets agree with a plain tally of what's held back" (
  limit: SmallStep,
  events: List<Event>,
) {
  var session = Session(Settings { ..paced, motion_percent: 200, max_step: limit })
  var grip: Grip = 1, is_stopped = false, told = [0, 0, 0], unsent = [0, 0, 0], held_back = 0
  session.move_through([0])
  for event in events.filter(drawn => drawn is not :handle_redials(_) | :arm_leaves) {
    session.play(event)
    match event {
      :hand_moves(step) | :loses_hand_sample(step) => if grip != disengaged and not is_stopped {
        for axis in 0..3 { unsent[axis] += 2 * step[axis] }
      }
      :grips(number) => if number != grip { (grip, is_stopped) = (number, false) }
      :overdraws => if grip != disengaged { (is_stopped, unsent) = (true, [0, 0, 0]) }
      :arm_reports => {
        for axis in 0..3 {
          part = unsent[axis].sign() * min(unsent[axis].abs(), limit)
          told[axis] += part
          unsent[axis] -= part
        }

        held_back = unsent.map(part => part.abs()).max() else 0
        expect session.seen.last() is some(:arm_told(target))
          and [Int(target.x), Int(target.y), Int(target.z)] == told
      }
      :arm_redials => {
        expect session.target(session.arm) == session.arm
        (told, unsent, held_back) = ([Int(session.arm), 0, 0], [0, 0, 0], 0)
      }
      :loses_arm_sample | :arm_repeats_hello | :handle_redials(_) | :arm_leaves => {}
    }

    // The arm may report twice with nothing from the handle in between.
    if event is not :arm_reports { _ = session.report_hand() }
    expect session.link.held_back(session.now) == held_back
  }
}

// ## Outages

fn Session.after(settings: Settings, events: [Event]) -> Session {
  var session = Session(settings)
  for event in events { session.play(event) }

  session.play(:arm_reports)
  session
}

// An arm knows nothing of the hand from before it joined, so the model forgets that too. Its goal
// is in half micrometers, since a cut-out has to drop those as well.
test "whoever comes and goes, an arm gets just the motion since it joined that no cut-out dropped" (
  limit: SmallStep?,
  events: List<Event>,
) {
  max_step: MaxStep = limit else pacing.no_limit
  var last_hand: (i32, Grip)? = none, goal = 0, told = 0
  for seen in Session.after(Settings { ..paced, motion_percent: 150, max_step }, events).seen {
    match seen {
      :handle_dialed => last_hand = none
      :hand(x, grip, _, feel, _) => {
        if feel is :cut_out {
          goal = 2 * told
        } else if last_hand is some((from, last_grip))
            and grip == last_grip
            and grip != disengaged {
          goal += 3 * (x - from)
        }

        last_hand = (x, grip)
      }
      :arm_joined(x, target) => {
        expect target == along_x(x)
        (last_hand, goal, told) = (none, 2 * Int(x), Int(x))
      }
      :arm_told(target) => {
        unsent = goal / 2 - told
        told += unsent.sign() * min(unsent.abs(), max_step)
        expect target.x == told
      }
      :overdrawing => {}
    }
  }
}

// The hand knows nothing of tickets, so nor does the model.
test "whoever comes and goes, a cut-out lasts just as long as its grip number, and counts once" (
  events: List<Event>,
) {
  session = Session.after(paced, events)
  var last_grip = disengaged, has_overdrawn = false, cut_outs = 0, was_cut_out = false
  for seen in session.seen {
    if seen is :overdrawing { has_overdrawn = true }
    :hand(_, grip, force, feel, _) = seen else continue
    if grip != last_grip { (has_overdrawn, was_cut_out) = (false, false) }
    is_cut_out = has_overdrawn and grip != disengaged
    expect (feel is :cut_out) == is_cut_out
    if is_cut_out { expect force == 0 }

    if is_cut_out and not was_cut_out { cut_outs += 1 }
    (last_grip, was_cut_out) = (grip, is_cut_out)
  }

  expect session.link.cut_outs == cut_outs
}
