// These tests run the real main on a simulated network and clock. The helpers that they share come
// first, and any others are under the heading whose tests use them.
import tasks
import time
import server/scenarios {
  checkpoint, power_loss, send_sigterm, set_disk_fault, start, udp_connect_to, wait, write_bytes,
}
import ./protocol { Feel, Grip, Kind, Micros, Reply, Report, Request, Role, Sample, Totals }
import ./vector { Vector, zero }

with scenarios

// ## Helpers that start the relay

const relay_port: net.Port = 9000
const addresses = "--listen 127.0.0.1:9000 --console 127.0.0.1:8090"

// An unanswered packet takes a scene 100 ms, so packets are given longer than usual to go stale.
const usual_options = "--stale-after 10s --allowance 1000"

fn with_relay(scenario: fn()) { with_options(usual_options, scenario) }

fn with_options(options: Str, program: concurrent fn() -> u8 = main, scenario: fn()) {
  line = "{addresses} {options}"
  scenarios.run(program, settings: line.words().list(), () => {
    for name in ["handle", "arm", "stranger"] { udp_connect_to(name, relay_port) }

    scenario()
  })
}

// Starts the relay as a command, for a scene that sends it signals or runs several.
fn start_relay(options: Str = "") -> scenarios.HostProcess {
  process = scenarios.start_command("{addresses} {options}")
  scenarios.wait_for(10s, () => process.stdout().starts_with("relaying on "))
  process
}

// ## Helpers that read the console

// Returns the lines of the console's answer.
fn ask(command: Str) -> List<Text> {
  reply = scenarios.write_bytes_until("console", "{command}\n", 30s, so_far => so_far.is_closed())
  scenarios.close("console")
  reply.bytes().utf8_lossy().lines().map(line => copy line)
}

fn expect_status(expected: [Str]) {
  status = ask("status")
  for line in expected { expect status.has(line) }
}

fn expect_held_back(expected: Int) { expect ask("status").last() == "held_back_um {expected}" }

// The run and the number of each record.
fn recorded(command: Str = "records") -> List<Text> {
  ask(command)[1..].map(line => line.split(',').list()[..2].join("."))
}

// Each row of the record, from its sequence on.
fn saved_rows() -> List<Text> {
  wait(200ms)
  ask("records")[1..].map(line => line.split(',').list()[3..].join(","))
}

// ## Helpers that play the devices

fn send(client: Str, request: Request) -> Reply? {
  protocol.decode_reply(write_bytes(client, request.encode(), 100ms).bytes())
}

// A client that has dialed in.
type Device {
  kind: Kind,
  ticket: u64,
  time: Micros,
  sequence: u64 = 0,
  grip: Grip = 1,
  totals: Totals = Totals {},  // What a budgeting handle reports.

  // From a handle's latest reply.
  last_feel: Feel? = none,
  budget: u64? = none,
}

fn Device.new(kind: Kind) -> Device {
  some(:welcome(_, ticket, time)) = send(kind.role.name, :hello(kind, 1)) else panic("no welcome")
  Device { kind, ticket, time }
}

// Makes the next sample, without sending it. Only a budgeting handle says what was `asked`, which
// is the force itself unless it was softened.
fn Device.request_at(
  edit self,
  position: Vector,
  force: Vector = zero,
  asked: Vector? = none,
) -> Request {
  @sequence += 1
  sample = Sample { ticket: @ticket, sequence: @sequence, echo: @time, position, force }
  match @kind {
    :handle => :handle(sample, @grip, none)
    :budgeting_handle => :handle(sample, @grip, Report { asked: asked else force, totals: @totals })
    :arm => :arm(sample)
  }
}

// Sends the next sample, checks that the reply is to it and of this device's kind, and returns the
// force or the target.
fn Device.report_at(
  edit self,
  position: Vector,
  force: Vector = zero,
  asked: Vector? = none,
) -> Vector {
  reply = send(@kind.role.name, @request_at(position, force, asked))
  some(:force(stamp, value, _, _)) | some(:target(stamp, value)) =
    reply else panic("the sample wasn't accepted")
  expect stamp.ticket == @ticket and stamp.sequence == @sequence
  @time = stamp.time

  if reply is some(:force(_, _, feel, budget)) { (@last_feel, @budget) = (feel, budget) }
  expect (reply is some(:target(_, _))) == (@kind is :arm)
  expect (@budget is not none) == (@kind is :budgeting_handle)
  value
}

// Most tests keep to the x axis.
fn along_x(x: i32) -> Vector { Vector { x } }

fn Device.request(edit self, x: i32, force: i32 = 0, asked: i32? = none) -> Request {
  @request_at(along_x(x), along_x(force), asked.map(along_x))
}

fn Device.report(edit self, x: i32, force: i32 = 0, asked: i32? = none) -> i32 {
  @report_at(along_x(x), along_x(force), asked.map(along_x)).x
}

// Like `report`, for a handle, and also returns why it gets that force.
fn Device.feel(edit self, x: i32, force: i32 = 0, asked: i32? = none) -> (i32, Feel?) {
  sent = @report(x, force, asked)
  (sent, @last_feel)
}

// For 600 ms, which lapses a seat by default, only this device is heard.
fn Device.talk_alone(edit self, x: i32, force: i32 = 0) {
  for _ in 0..3 {
    wait(200ms)
    _ = @report(x, force)
  }
}

// The relay's options, the kind of handle, and what the arm reports first.
data Setup { options: Text = "", kind: Kind = :handle, arm_x: i32 = 1000, arm_force: i32 = 0 }

fn Setup.plus(self, more: Str) -> Setup { Setup { ..self, options: "{@options} {more}" } }

// Returns a handle and an arm that have each sent their first sample, the handle's at 0.
fn dial_pair(setup: Setup) -> (Device, Device) {
  var arm = Device(:arm), handle = Device(setup.kind)
  expect arm.report_at(along_x(setup.arm_x), along_x(setup.arm_force)) == along_x(setup.arm_x)
  expect_held_back(0)
  expect handle.feel(0) == (setup.arm_force, :unchanged)
  (handle, arm)
}

// Starts the relay, and gives the scenario such a pair.
fn with_pair(setup: Setup, scenario: fn(edit Device, edit Device)) {
  with_options(setup.options, () => {
    var (handle, arm) = dial_pair(setup)
    scenario(edit handle, edit arm)
  })
}

// Returns a handle that the arm is pushing with 400 mN, so each step forward is softened.
fn pushed_handle() -> Device { dial_pair(Setup { arm_x: 0, arm_force: 400 }).0 }

// ## Options

fn expect_bad_option(option: Str, value: Str) {
  scenarios.run(main, autostart: false, () => {
    process = scenarios.start_command("{addresses} {option} {value}")
    expect process.wait_for_exit(10s) == 2 and process.stderr().contains(option)
  })
}

test "a scale or a timeout that's out of range is a bad option" {
  (option, value) = each(
    ("--motion-percent", "0"),
    ("--force-percent", "10001"),
    ("--stale-after", "0ms"),
    ("--stale-after", "2h"),
  )
  expect_bad_option(option, value)
}

test "a limit that's out of range is a bad option" {
  expect_bad_option("--max-step", each("0", "4294967296", "-1", "1.5", "none"))
}

test "each scale reaches the link from its own option" {
  (options, motion, force) = each(
    ("--motion-percent 50 --force-percent 300", i32(5), i32(30)),
    ("--motion-percent 200", 20, 10),
    ("--force-percent 20", 10, 2),
  )
  with_options("--stale-after 10s {options}", () => {
    var arm = Device(:arm), handle = Device(:handle)
    _ = arm.report_at(zero, Vector { x: 10, y: -20, z: 30 })
    expect handle.report_at(zero) == Vector { x: force, y: -2 * force, z: 3 * force }

    _ = handle.report_at(Vector { x: -30, y: 20, z: 10 })
    expect arm.report_at(zero) == Vector { x: -3 * motion, y: 2 * motion, z: motion }
  })
}

test "with no options, the allowance is 2 mJ and a sample is stale after half a second" {
  with_options("", () => {
    expect ask("status").has("allowance_nj 2000000")

    // Both samples echo the welcome, which is by then 450 ms and 550 ms old.
    var handle = Device(:handle)
    wait(450ms)
    expect send("handle", handle.request(0)) is some(:force(_, _, _, none))
    wait(100ms)
    expect send("handle", handle.request(0)) is none
  })
}

// ## Seats and samples

fn ticket_for(client: Str, kind: Kind, nonce: u64) -> u64 {
  some(:welcome(echoed, ticket, _)) = send(client, :hello(kind, nonce)) else panic("no welcome")
  expect echoed == nonce
  ticket
}

test "a seat is kept for the device that took it, until that goes silent" {
  with_relay(() => {
    ticket = ticket_for("handle", :handle, 1)
    expect ticket_for("handle", :handle, 1) == ticket
    expect send("stranger", :hello(:handle, 2)) == :busy(2)
    expect ticket_for("arm", :arm, 3) != ticket

    wait(10s)
    expect ticket_for("stranger", :handle, 2) != ticket
  })
}

test "a repeated hello doesn't keep a seat alive" {
  with_options("", () => {
    var handle = Device(:handle)
    wait(300ms)
    expect ticket_for("handle", :handle, 1) == handle.ticket
    wait(300ms)
    expect ticket_for("stranger", :handle, 2) != handle.ticket
    expect send("handle", handle.request(0)) == :unseated(handle.ticket)
  })
}

test "the holder's nonce from another port doesn't get its seat" {
  kind = each(Kind.all)
  with_relay(() => {
    ticket = ticket_for(kind.role.name, kind, 7)
    expect send("stranger", :hello(kind, 7)) == :busy(7)
    expect ticket_for(kind.role.name, kind, 7) == ticket

    wait(10s)
    expect ticket_for("stranger", kind, 7) != ticket
  })
}

test "of two handles that dial in at once, one gets the seat" {
  with_relay(() => {
    replies = simulate(only: [], () => {
      tasks.map_index(2, i => send(["handle", "stranger"][i], :hello(:handle, u64(i))))
    })

    expect replies.count(reply => reply is some(:welcome(_, _, _))) == 1
    expect replies.count(reply => reply is some(:busy(_))) == 1
  })
}

test "a datagram that isn't a request gets no reply" {
  with_relay(() => {
    for text in ["x", "FFR", "FFRH", "FFRB12345678", "FFRH".repeat(300)] {
      expect write_bytes("stranger", text, 100ms).bytes().is_empty()
    }

    expect send("arm", :hello(:arm, 1)) is some(:welcome(1, _, _))
  })
}

test "both devices can talk at once, and two copies of a sample move the arm once" {
  with_pair(Setup { options: usual_options, arm_x: 50 }, (handle, arm) => {
    requests = [handle.request(7), arm.request(50)]
    replies = simulate(only: [], () => {
      tasks.map(
        [("handle", 0), ("stranger", 0), ("arm", 1)],
        ((name, i)) => send(name, requests[i]),
      )
    })

    expect replies.count(reply => reply is some(:force(_, _, _, none))) == 1
    expect arm.report(50) == 57
  })
}

test "packets from before a restart don't move the arm" {
  with_relay(() => {
    var earlier = Device(:handle)
    _ = earlier.report(0)
    replayed = [earlier.request(100), earlier.request(200)]
    power_loss()
    start([])

    // The same nonce dials in again, and sequence numbers and the relay's clock both start afresh.
    var (_, arm) = dial_pair(Setup { arm_x: 50 })
    for request in replayed { expect send("handle", request) == :unseated(earlier.ticket) }

    expect arm.report(50) == 50
  })
}

// ## An arm that joins

test "an arm that has just joined isn't sent motion from before it came" {
  (kind, options) = (each(Kind.handle, Kind.budgeting_handle), each("", "--max-step 500"))
  lost_samples = each(u64(99), 0)
  with_options(options, () => {
    var handle = Device(kind)
    expect handle.feel(0) == (0, :no_arm)
    var arm = Device(:arm)
    expect arm.report(1000) == 1000

    handle.sequence += lost_samples
    expect handle.feel(38_000) == (0, :unchanged) and arm.report(1000) == 1000
    expect handle.feel(38_010) == (0, :unchanged) and arm.report(1000) == 1010
  })
}

test "an arm follows lost samples while it's there, but not those from before it came back" {
  with_pair(Setup {}, (handle, arm) => {
    handle.sequence = 100
    _ = handle.report(38_000)
    expect arm.report(1000) == 39_000

    handle.talk_alone(38_000)
    arm = Device(:arm)
    expect arm.report(5000) == 5000
    _ = handle.report(76_000)
    expect arm.report(5000) == 5000
  })
}

// ## Limiting the arm's step

const paced = Setup { options: "--stale-after 10s --max-step 100" }
const leap = Vector { x: 250, y: -120, z: 30 }

fn Device.expect_target(edit self, target: Vector, held_back: Int) {
  expect @report_at(along_x(1000)) == target
  expect_held_back(held_back)
}

// The handle's samples 2 to 49 are lost, and the arm gets its first reply after that.
fn make_leap(edit handle: Device, edit arm: Device) {
  handle.sequence = 49
  expect handle.report_at(leap) == zero and handle.last_feel == :unchanged
  expect_held_back(0)
  arm.expect_target(Vector { x: 1100, y: -100, z: 30 }, held_back: 150)
}

test "a step of just the limit on two axes is sent whole" {
  with_pair(paced, (handle, arm) => {
    expect handle.report_at(Vector { x: 100, y: -100 }) == zero and handle.last_feel == :unchanged
    arm.expect_target(Vector { x: 1100, y: -100 }, held_back: 0)
  })
}

test "a leap by either kind of handle arrives late but whole, and isn't an intervention" {
  with_pair(Setup { ..paced, kind: each(Kind.handle, Kind.budgeting_handle) }, (handle, arm) => {
    make_leap(edit handle, edit arm)
    arm.expect_target(Vector { x: 1200, y: -120, z: 30 }, held_back: 50)
    for _ in 0..2 {
      arm.expect_target(Vector { x: 1250, y: -120, z: 30 }, held_back: 0)
    }

    expect_status(["interventions 0"])
  })
}

test "moving back cancels what's held back" {
  with_pair(paced, (handle, arm) => {
    make_leap(edit handle, edit arm)
    expect handle.report_at(Vector { ..leap, x: 60 }) == zero and handle.last_feel == :unchanged
    expect_held_back(150)
    for _ in 0..2 {
      arm.expect_target(Vector { x: 1060, y: -120, z: 30 }, held_back: 0)
    }
  })
}

test "a move arrives whole after the handle has fallen silent" {
  with_pair(Setup { options: "--max-step 100" }, (handle, arm) => {
    _ = handle.report(350)
    expect arm.report(1000) == 1100
    wait(300ms)
    expect arm.report(1000) == 1200
    wait(300ms)
    expect_status(["handle absent"])
    expect [arm.report(1000), arm.report(1000)] == [1300, 1350]
    expect_held_back(0)
  })
}

test "the limit is for each reply, however many of the arm's samples were lost" {
  with_pair(paced, (handle, arm) => {
    make_leap(edit handle, edit arm)
    arm.sequence += 9
    arm.expect_target(Vector { x: 1200, y: -120, z: 30 }, held_back: 50)
  })
}

test "what's held back lapses with the arm's seat" {
  with_pair(paced, (handle, arm) => {
    make_leap(edit handle, edit arm)
    wait(6s)
    expect handle.report_at(leap) == zero and handle.last_feel == :unchanged
    wait(6s)
    expect_status(["handle present", "arm absent", "held_back_um 0"])

    arm = Device(:arm)
    expect_held_back(0)
    for _ in 0..2 {
      expect arm.report_at(Vector { x: 5000 }) == Vector { x: 5000 }
    }
  })
}

test "the limit is in the arm's micrometers, and holding back loses no fraction of one" {
  with_pair(paced.plus("--motion-percent 250"), (handle, arm) => {
    expect handle.feel(101) == (0, :unchanged)
    arm.expect_target(Vector { x: 1100 }, held_back: 152)
    arm.expect_target(Vector { x: 1200 }, held_back: 52)
    arm.expect_target(Vector { x: 1252 }, held_back: 0)

    expect handle.feel(102) == (0, :unchanged)
    arm.expect_target(Vector { x: 1255 }, held_back: 0)
  })
}

test "with no limit or the largest, a leap is sent whole" {
  limit = each("", "--max-step 4294967295")
  with_pair(Setup { options: "--stale-after 10s {limit}" }, (handle, arm) => {
    handle.sequence = 49
    expect handle.report_at(leap) == zero and handle.last_feel == :unchanged
    arm.expect_target(Vector { x: 1250, y: -120, z: 30 }, held_back: 0)
  })
}

test "copies of the arm's sample that arrive at once, as the handle talks, make up one step" {
  with_pair(paced, (handle, arm) => {
    make_leap(edit handle, edit arm)
    requests = [arm.request(1000), handle.request_at(leap)]
    replies = simulate(only: [], () => {
      tasks.map(
        [("arm", 0), ("stranger", 0), ("handle", 1)],
        ((name, i)) => send(name, requests[i]),
      )
    })

    expect replies.count(reply => reply is some(:target(_, _))) == 1
    expect_held_back(50)
  })
}

// ## Budgets

const small_budget = Setup {
  options: "--stale-after 10s --allowance 1000 --reserve 600 --debt-limit 1000",
  kind: :budgeting_handle,
  arm_x: 0,
  arm_force: -500,
}

// Takes the whole allowance. Three samples are lost, and the last is softened.
fn Device.spend_everything(edit self) {
  @totals = Totals { taken: 500 }
  expect @feel(-1, -500) == (-500, :unchanged) and @budget == 1000
  @sequence += 3
  @totals = Totals { taken: 1000, softened: 3 }
  expect @feel(-5, -100, asked: -500) == (-500, :unchanged) and @budget == 1000
}

test "a budget is paid for as it's granted, and topped up as far as the balance goes" {
  with_pair(small_budget, (handle, arm) => {
    expect handle.budget == 600
    expect_status(["to_handle_nj 600", "balance_nj 400", "unspent_nj 600"])
    expect send("handle", :hello(:handle, 1)) == :busy(1)

    handle.totals = Totals { taken: 500 }
    expect handle.feel(-1, -500) == (-500, :unchanged) and handle.budget == 1000
    expect arm.report(0, -500) == -1
    expect_status(["balance_nj 0", "unspent_nj 500"])
  })
}

test "with no options, the reserve is 50 mJ" {
  with_options("--stale-after 10s --allowance 60000000", () => {
    var arm = Device(:arm), handle = Device(:budgeting_handle)
    expect handle.feel(0) == (0, :no_arm) and handle.budget == 0
    _ = arm.report(0)
    expect handle.feel(0) == (0, :unchanged) and handle.budget == 50_000_000
  })
}

test "a budget outlasts a grip, and lapses with its ticket" {
  with_pair(small_budget, (handle, arm) => {
    handle.grip = protocol.disengaged
    handle.totals = Totals { taken: 500 }
    expect handle.feel(-1, -500) == (0, :disengaged) and handle.budget == 600
    expect_status(["balance_nj 400", "unspent_nj 100"])

    for _ in 0..3 {
      wait(4s)
      _ = arm.report(0, -500)
    }

    expect_status(["handle absent", "balance_nj 400", "unspent_nj 0"])
    handle = Device(:budgeting_handle)
    handle.totals = Totals { given: 7000, taken: 5000, softened: 9 }
    expect handle.feel(0) == (-500, :unchanged) and handle.budget == 5400
    expect_status(["from_handle_nj 0", "to_handle_nj 1000", "unreported 0"])
  })
}

test "an unsound sample is ignored, and doesn't use up its number" {
  with_pair(small_budget, (handle, _) => {
    handle.spend_everything()
    wait(200ms)  // Its intervention is saved, which changes the status too.
    before = ask("status")
    var forgetful = Device { ..handle, totals: Totals { ..handle.totals, taken: 999 } }
    var too_strong = copy handle, plain = Device { ..handle, kind: :handle }
    for request in [
      forgetful.request(-3, -500),
      too_strong.request(-3, -501, asked: -500),
      plain.request(-3, -500),
    ] {
      expect send("handle", request) is none
    }

    expect ask("status").filter(line => not before.has(line)) == ["ignored_samples 3"]
    handle.totals = Totals { given: 1000, taken: 1000, softened: 3 }
    expect handle.feel(-3, -500) == (-500, :unchanged) and handle.budget == 1600
    expect_status(["balance_nj 400"])
  })
}

test "copies of a report that arrive at once, as the arm talks, are booked once" {
  with_pair(small_budget, (handle, arm) => {
    handle.totals = Totals { taken: 300, softened: 2 }
    requests = [handle.request(-1, -300, asked: -500), arm.request(0, -500)]
    replies = simulate(only: [], () => {
      tasks.map(
        [("handle", 0), ("stranger", 0), ("arm", 1)],
        ((name, i)) => send(name, requests[i]),
      )
    })

    expect replies.count(reply => reply is some(:force(_, _, _, some(900)))) == 1
    expect_status(["to_handle_nj 900", "ignored_samples 1", "interventions 1", "unreported 1"])
  })
}

test "a step that the handle softened is recorded, and those in lost samples are counted" {
  with_pair(small_budget, (handle, arm) => {
    handle.spend_everything()
    expect arm.report(0, -500) == -5
    expect_status(["owed_nj 0", "unreported 2", "unchanged_forces 2", "feel_lost_percent 40.00"])
    expect saved_rows() == ["6,-500,0,0,-100,0,0,400.0,80.00,400,handle"]
  })
}

test "a handle's softening is recorded whatever the reply, and never withholds less than nothing" {
  with_relay(() => {
    var handle = Device(:budgeting_handle)
    handle.totals = Totals { softened: 5 }
    expect handle.feel(7, 30, asked: 40) == (0, :no_arm) and handle.budget == 0
    handle.grip = protocol.disengaged
    handle.totals = Totals { given: 20, softened: 5 }
    expect handle.feel(6, 20, asked: 40) == (0, :disengaged) and handle.budget == 0
    expect saved_rows()
      == ["1,40,0,0,30,0,0,10.0,25.00,0,handle", "2,40,0,0,20,0,0,20.0,50.00,0,handle"]
    expect_status(["unreported 0"])
  })
}

// ## Cut-outs

const small_debt_limit = Setup {
  options: "--stale-after 10s --allowance 0 --debt-limit 1000",
  arm_x: 0,
  arm_force: -500,
}

// Seats lapse after the usual half second here.
const tiny_debt_limit = Setup { options: "--allowance 0 --debt-limit 10", arm_force: -500 }
const paced_tiny_debt_limit = tiny_debt_limit.plus("--max-step 100")

// The hand leaps 38 mm, and is cut out by its next sample. With a limit of 100, the arm is sent the
// start of that leap. With none, it doesn't report in time.
fn run_away(edit handle: Device, edit arm: Device, is_paced: Bool = true) {
  _ = handle.report(38_000)
  if is_paced { expect arm.report(1000, -500) == 1100 }
  expect handle.feel(38_010, 5000) == (0, :cut_out)
}

test "a grip is cut out just past the limit, and paying the debt doesn't end that" {
  with_pair(small_debt_limit, (handle, arm) => {
    expect handle.feel(10, 100) == (-500, :unchanged) and arm.report(0, -500) == 10
    expect_status(["owed_for_handle_nj 1000", "cut_outs 0"])

    expect handle.feel(11, 1) == (0, :cut_out) and arm.report(0, -500) == 10
    expect_status(["owed_for_handle_nj 1001", "cut_outs 1"])
    expect saved_rows() == ["3,-500,0,0,0,0,0,500.0,100.00,0,relay"]

    expect handle.feel(1, 200) == (0, :cut_out) and arm.report(0, -500) == 10
    expect_status(["owed_nj 0", "balance_nj 999", "cut_outs 1"])
    expect saved_rows()[1..] == ["4,-500,0,0,0,0,0,500.0,100.00,5000,relay"]
  })
}

test "with no options, a grip's debt may grow by a quarter of a joule" {
  with_options("", () => {
    var handle = Device(:handle)
    _ = handle.feel(0)

    // The allowance pays for the first 2 mJ.
    expect handle.feel(252_000, 1000) == (0, :no_arm)
    expect handle.feel(252_001, 1) == (0, :cut_out)
  })
}

test "a new grip starts from the debt and the target that a cut-out left" {
  with_pair(small_debt_limit, (handle, arm) => {
    _ = (handle.feel(10, 100), arm.report(0, -500), handle.feel(11, 1))
    handle.grip = 2
    expect handle.feel(50) == (-500, :unchanged) and arm.report(0, -500) == 10
    expect_status(["owed_for_handle_nj 1001"])

    expect handle.feel(60, 100) == (-500, :unchanged) and arm.report(0, -500) == 20
    expect_status(["owed_for_handle_nj 2001"])

    expect handle.feel(61, 1) == (0, :cut_out) and arm.report(0, -500) == 20
    expect_status(["cut_outs 2"])
  })
}

test "a grip that isn't cut out gets a new mark when its handle dials in again" {
  with_pair(tiny_debt_limit, (handle, arm) => {
    expect handle.feel(10, 1) == (-500, :unchanged)

    arm.talk_alone(1000, -500)
    handle = Device(:handle)
    _ = handle.report(10)
    expect handle.feel(20, 1) == (-500, :unchanged)
    expect_status(["owed_for_handle_nj 20", "cut_outs 0"])
    expect handle.feel(21, 1) == (0, :cut_out)
  })
}

test "the arm's debt cuts nothing out" {
  with_pair(small_debt_limit, (handle, arm) => {
    _ = arm.report(100, -500)
    expect handle.feel(10) == (-500, :unchanged) and arm.report(100, -500) == 10
    expect_status(["owed_nj 50000", "owed_for_handle_nj 0"])
  })
}

test "a zero force in a cut-out isn't counted, and nor is letting go" {
  with_pair(small_debt_limit, (handle, arm) => {
    _ = arm.report(0)
    expect handle.feel(1, 1001) == (0, :cut_out)
    handle.grip = protocol.disengaged
    expect handle.feel(2, 1001) == (0, :disengaged)
    expect_status(["cut_outs 1", "unchanged_forces 1", "interventions 0", "feel_lost_percent 0.00"])
  })
}

test "a cut-out lasts through an outage, whichever kind of handle dials in again" {
  kind = each(Kind.handle, Kind.budgeting_handle)
  with_pair(paced_tiny_debt_limit, (handle, arm) => {
    run_away(edit handle, edit arm)
    arm.talk_alone(1000, -500)
    handle = Device(kind)
    for x in [i32(38_010), 38_030] { expect handle.feel(x) == (0, :cut_out) }

    expect arm.report(1000, -500) == 1100
    expect_status(["cut_outs 1", "interventions 3"])

    handle.grip = 2
    expect handle.feel(38_030) == (-500, :unchanged)
  })
}

test "a new ticket whose first sample has another grip number, or none, ends a cut-out" {
  has_let_go = each(false, true)
  with_pair(paced_tiny_debt_limit, (handle, arm) => {
    run_away(edit handle, edit arm)
    arm.talk_alone(1000, -500)
    handle = Device(:handle)
    if has_let_go {
      handle.grip = protocol.disengaged
      expect handle.feel(38_010) == (0, :disengaged)
    }

    handle.grip = if has_let_go { 1 } else { 2 }
    expect handle.feel(38_030) == (-500, :unchanged)
  })
}

test "a restart ends a cut-out and forgives its debt, and keeps its record" {
  with_pair(tiny_debt_limit, (handle, arm) => {
    expect handle.feel(10, 5000) == (0, :cut_out)
    send_sigterm()
    start([])

    (arm, handle) = (Device(:arm), Device(:handle))
    _ = arm.report(1000, -500)
    expect handle.feel(10) == (-500, :unchanged)
    expect_status(["run 2", "cut_outs 0", "owed_nj 0"])
    wait(200ms)
    expect recorded() == ["1.1"]
  })
}

test "motion from before a cut-out never reaches the arm afterward" {
  (is_paced, last_sent) = each((true, i32(1100)), (false, i32(1000)))
  with_pair(if is_paced { paced_tiny_debt_limit } else { tiny_debt_limit }, (handle, arm) => {
    run_away(edit handle, edit arm, is_paced)
    if is_paced { expect_held_back(37_900) }
    for _ in 0..2 {
      expect arm.report(1000, -500) == last_sent
      expect_held_back(0)
    }

    handle.grip = 2
    _ = handle.report(38_010)
    expect arm.report(1000, -500) == last_sent
    _ = handle.report(38_030)
    expect arm.report(1000, -500) == last_sent + 20
  })
}

test "status shows nothing held back once a cut-out has dropped it" {
  with_pair(paced.plus("--allowance 0 --debt-limit 0"), (handle, arm) => {
    expect handle.feel(250) == (0, :unchanged)
    arm.expect_target(Vector { x: 1100 }, held_back: 150)
    expect handle.feel(251, 1) == (0, :cut_out)
    arm.expect_target(Vector { x: 1100 }, held_back: 0)

    handle.grip = 2
    expect handle.feel(0) == (0, :unchanged)
    arm.expect_target(Vector { x: 1100 }, held_back: 0)
  })
}

test "a handle that overspends is cut out, and the relay's row follows the handle's" {
  with_pair(small_budget, (handle, arm) => {
    handle.spend_everything()
    expect arm.report(0, -500) == -5
    handle.totals = Totals { taken: 2200, softened: 4 }
    expect handle.feel(-9, -300, asked: -500) == (0, :cut_out) and handle.budget == 2200
    expect arm.report(0, -500) == -5
    expect_status(["owed_for_handle_nj 1200", "unreported 2"])
    expect saved_rows()[1..]
      == ["7,-500,0,0,-300,0,0,200.0,40.00,800,handle", "7,-500,0,0,0,0,0,500.0,100.00,2000,relay"]
  })
}

test "what's taken and given back in lost samples cuts nothing out" {
  with_pair(small_budget, (handle, _) => {
    handle.spend_everything()
    handle.sequence = 11
    handle.totals = Totals { given: 1300, taken: 2200, softened: 3 }
    expect handle.feel(-5) == (-500, :unchanged) and handle.budget == 2300
    expect_status(["owed_nj 0", "cut_outs 0"])
  })
}

// ## The feel that a budgeting handle lost

const no_budget = Setup { options: "--allowance 0", kind: :budgeting_handle }

// The handle's second sample gets `first` with no budget. Its third says that it lost all of that,
// and gets `second`.
fn lose_force(edit handle: Device, edit arm: Device, first: i32, second: i32) {
  _ = arm.report(1000, first)
  expect handle.feel(10) == (first, :unchanged) and handle.budget == 0
  handle.totals.softened = 1
  _ = (arm.report(1000, second), handle.report(20, asked: first))
}

test "a force that's sent whole and then wholly softened is wholly lost" {
  with_pair(no_budget, (handle, arm) => {
    lose_force(edit handle, edit arm, 1000, 0)
    expect_status(["feel_lost_percent 100.00", "unchanged_forces 2"])
  })
}

test "a force that's felt counts whatever came before it, and lost samples count for nothing" {
  with_pair(no_budget, (handle, arm) => {
    lose_force(edit handle, edit arm, 10, -5000)
    handle.totals.given = 50_000
    _ = (arm.report(1000), handle.report(30, -5000))
    expect_status(["feel_lost_percent 0.20"])

    (handle.sequence, handle.totals.softened) = (9, 5)
    _ = handle.report(90, asked: 990)
    expect_status(["feel_lost_percent 16.67", "unreported 3"])
  })
}

test "a sample that's softened and cut out loses the feel of both forces" {
  with_pair(Setup { ..tiny_debt_limit, kind: :budgeting_handle }, (handle, _) => {
    handle.totals = Totals { taken: 1000, softened: 1 }
    expect handle.feel(10, 100, asked: 400) == (0, :cut_out) and handle.budget == 1000
    expect_status(["feel_lost_percent 88.89"])
    expect saved_rows()
      == ["2,400,0,0,100,0,0,300.0,75.00,3000,handle", "2,-500,0,0,0,0,0,500.0,100.00,0,relay"]
  })
}

// ## The console

test "the console shows the accounts, and what each intervention cost" {
  with_relay(() => {
    var handle = pushed_handle()
    _ = (handle.report(-1, 400), handle.report(9))
    handle.sequence = 0
    expect send("handle", handle.request(9)) is none

    expect ask("status").join(", ")
      == "run 1, handle present, arm present, allowance_nj 1000, from_handle_nj 400, to_arm_nj 0, "
        + "from_arm_nj 0, to_handle_nj 1400, balance_nj 0, owed_nj 0, owed_for_handle_nj 0, "
        + "cut_outs 0, ignored_samples 1, unchanged_forces 2, interventions 1, "
        + "feel_lost_percent 21.67, unsaved 0, unrecorded 0, unreported 0, unspent_nj 0, "
        + "held_back_um 0"

    [header, row] = ask("records")[..] else panic("there should be one record")
    expect row.starts_with("1,1,") and row.ends_with("Z,3,400,0,0,140,0,0,260.0,65.00,2600,relay")
    expect header.count(",") == row.count(",")

    wait(10s)
    expect ask("status")[1..3] == ["handle absent", "arm absent"]
  })
}

test "the console tells every total and every axis apart" {
  with_pair(Setup { options: usual_options, arm_x: 0 }, (handle, arm) => {
    _ = (handle.report(-1, 200), arm.report(5, 100), arm.report(8, -100))

    // That leaves 1,400 to spend, and the whole force would cost 5,600.
    _ = arm.report_at(Vector { x: 8 }, Vector { x: 400, y: -600, z: 1200 })
    moved = Vector { x: 1, y: -2, z: 3 }
    expect handle.report_at(moved) == Vector { x: 100, y: -150, z: 300 }

    _ = arm.report(9, -70)
    wait(200ms)
    expect ask("status")[3..10].join(", ")
      == "allowance_nj 1000, from_handle_nj 200, to_arm_nj 300, from_arm_nj 500, to_handle_nj 1400, "
        + "balance_nj 0, owed_nj 70"

    [header, row] = ask("records")[..] else panic("there should be one record")
    expect header
      == "run,number,time,sequence,asked_x,asked_y,asked_z,sent_x,sent_y,sent_z,lost_mn,lost_percent,withheld_nj,by"
    expect row.ends_with("Z,3,400,-600,1200,100,-150,300,1050.0,75.00,4200,relay")
  })
}

test "the console refuses what isn't a command" {
  with_relay(() => {
    for line in ["", "record", "records -1", "records 99999999999999999999", "x".repeat(100)] {
      expect ask(line)[0].starts_with("error: ")
    }
  })
}

// ## The record

test "interventions are saved within moments, and a new run keeps the earlier ones" {
  with_relay(() => {
    for run in 1..=2 {
      var handle = pushed_handle()
      expect handle.report(10) == 100
      wait(200ms)
      power_loss()
      start([])
      expect recorded("records {run}") == ["{run}.1"]
    }

    expect recorded() == ["1.1", "2.1"]
    expect recorded("records 1") == ["1.1"] and recorded("records 3").is_empty()
  })
}

test "a record has the date of its force, and setting the date back makes no sample stale" {
  with_relay(() => {
    var handle = pushed_handle()
    scenarios.move_clock(-1h)
    began = Clock.now()
    expect handle.report(10) == 100
    wait(5s)
    recorded_at = time.parse(ask("records")[1].split(',').list()[2]) else panic("that isn't a time")
    expect began - 1ms <= recorded_at <= began + 100ms
  })
}

test "a backlog of several batches and pages is saved and shown whole" {
  count = each(100, 250, 501)
  with_relay(() => {
    var handle = pushed_handle()
    set_disk_fault(:full)
    for step in 1..=count { _ = handle.report(i32(10 * step)) }

    wait(200ms)
    expect ask("status").has("unsaved {count}")
    set_disk_fault(:ok)
    wait(5s)
    expect recorded() == List.filled_by(count, i => "1.{i + 1}")
    expect ask("status").has("unsaved 0")
  })
}

test "a full disk doesn't hold up forces, and the record catches up" {
  with_relay(() => {
    var handle = pushed_handle()
    since = checkpoint()
    set_disk_fault(:full)
    expect [handle.report(10), handle.report(20), handle.report(20)] == [100, 0, 400]
    expect scenarios.becomes_true(5s, () => since.was_logged("can't save the record"))

    set_disk_fault(:ok)
    wait(5s)
    expect recorded() == ["1.1", "1.2"]
  })
}

test "whatever fails, the record has nothing twice, and keeps what it has shown" {
  with_relay(() => {
    var handle = pushed_handle()
    _ = handle.report(10)
    wait(200ms)
    expect recorded() == ["1.1"]

    request = handle.request(20)
    simulate(() => {
      _ = send("handle", request)
      wait(300ms)
    })

    wait(10s)
    (status, saved) = (ask("status"), recorded())
    if status.has("run 1") {
      // The sample itself may have been lost, and then there was nothing to soften.
      expect saved.join(" ") == if status.has("interventions 2") { "1.1 1.2" } else { "1.1" }
    } else {
      expect saved == ["1.1", "1.2"] or saved == ["1.1"]
    }
  })
}

// ## Starting and stopping

test "a relay that can't have the data takes no run's number, but one that can't listen does" {
  scenarios.run(main, autostart: false, () => {
    first = start_relay()
    second = scenarios.start_command("--listen 127.0.0.1:9002 --console 127.0.0.1:8092")
    expect second.wait_for_exit(30s) == 3
    first.signal(:term)
    expect first.wait_for_exit(10s) == 0

    scenarios.udp_listen_at("squatter", 9002)
    third = scenarios.start_command("--listen 127.0.0.1:9002 --console 127.0.0.1:8092")
    expect third.wait_for_exit(10s) == 1

    _fourth = start_relay()
    expect_status(["run 3"])
  })
}

test "a shutdown is prompt" {
  with_relay(() => {
    since = checkpoint()
    send_sigterm()
    expect since.exit_codes() == [0] and checkpoint().at - since.at < 1000
  })
}

test "a shutdown saves the backlog" {
  with_relay(() => {
    var handle = pushed_handle()
    set_disk_fault(:slow(300ms))
    for x in [i32(10), 20, 30] { _ = handle.report(x) }

    since = checkpoint()
    send_sigterm()
    expect since.exit_codes() == [0]
    set_disk_fault(:ok)
    start([])
    expect recorded() == ["1.1", "1.2", "1.3"]
  })
}

test "a shutdown that can't save the backlog says so" {
  with_relay(() => {
    var handle = pushed_handle()
    set_disk_fault(:full)
    _ = handle.report(10)

    since = checkpoint()
    send_sigterm()
    expect since.exit_codes() == [1]
  })
}

// This starts the relay as a command, since a scene's own SIGHUP is for a server that reloads.
test "the relay carries on after a hangup, and loses no record" {
  options = "--stale-after 10s --allowance 0"
  scenarios.run(main, autostart: false, () => {
    process = start_relay(options)
    for role in Role.all { udp_connect_to(role.name, relay_port) }

    var arm = Device(:arm), handle = Device(:handle)
    _ = arm.report(0, 1000)
    for x in 1..=51 { _ = handle.report(i32(x)) }

    process.signal(:hup)
    expect handle.feel(52) == (0, :softened)
    process.signal(:term)
    expect process.wait_for_exit(10s) == 0

    _restarted = start_relay()
    expect recorded("records 1").size == 51
  })
}

// The relay's socket fails when it's sent this word.
const poison = "fail"

type FragileUdp {}

FragileUdp is Udp {
  fn receive(self, socket: net.Socket, edit into: List<u8>, max_bytes: Int) -> Udp.receive {
    received = Udp.receive(socket, edit into, max_bytes)
    if into == poison.bytes { :closed } else { received }
  }

  forward listen,
    connect,
    connect_public,
    write,
    write_all,
    send,
    send_public,
    receive_now,
    reply,
    reply_all,
    close
}

fn main_with_fragile_socket() -> u8 {
  with Udp = FragileUdp {} { main() }
}

test "a socket that fails doesn't take the backlog with it" {
  with_options(usual_options, program: main_with_fragile_socket, () => {
    var handle = pushed_handle()
    since = checkpoint()
    expect handle.report(10) == 100
    _ = write_bytes("stranger", poison, 100ms)
    wait(10s)
    expect since.exit_codes() == [1]

    start([])
    expect recorded() == ["1.1"]
  })
}
