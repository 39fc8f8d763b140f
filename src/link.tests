const handle_ticket: u64 = 11
const arm_ticket: u64 = 22
const plain = Settings { motion_percent: 100, stale_after: 1000 }

fn along_x(x: i32) -> Vector { Vector { x } }

// A link with both devices dialed in, and the arm at 0.
type Bench { link: Link, now: Micros = 0, sequence: u64 = 0 }

fn Bench.new(settings: Settings = plain) -> Bench {
  var bench = Bench { link: Link(settings) }
  bench.dial(:handle)
  bench.dial(:arm)
  _ = bench.target()
  bench
}

fn Bench.send(edit self, request: Request) -> Reply? { @link.receive(request, @now, 99) }

fn Bench.dial(edit self, role: Role) {
  ticket = if role is :handle { handle_ticket } else { arm_ticket }
  expect @link.receive(:hello(role, 1), @now, ticket) == :welcome(1, ticket, @now)
}

fn Bench.sample(edit self, ticket: u64, x: i32, force: i32 = 0) -> Sample {
  @sequence += 1
  Sample { ticket, sequence: @sequence, echo: @now, position: along_x(x), force: along_x(force) }
}

fn Bench.motion(edit self, x: i32, grip: Grip = 1) -> Request {
  :handle(@sample(handle_ticket, x), grip)
}

fn Bench.move_through(edit self, xs: [i32], grip: Grip = 1) {
  for x in xs { expect @send(@motion(x, grip)) is some(:force(_, _, _)) }
}

// Reports the arm's position, and returns where it's told to go.
fn Bench.target(edit self, x: i32 = 0) -> i32 {
  some(:target(_, goal)) = @send(:arm(@sample(arm_ticket, x))) else panic("no target")
  goal.x
}

test "the arm follows the handle's motion at its scale, and small steps aren't rounded away" {
  var bench = Bench(Settings { ..plain, motion_percent: 25 })
  bench.move_through([5000, 5400])
  expect bench.target() == 100

  bench.move_through([5401, 5402, 5403, 5404])
  expect bench.target() == 101
}

test "a duplicate, an overtaken sample and an old one get no reply, and don't move the arm" {
  var bench = Bench()
  (first, overtaken, latest) = (bench.motion(0), bench.motion(10), bench.motion(30))
  for request in [first, latest] { expect bench.send(request) is not none }
  for request in [latest, overtaken, first] { expect bench.send(request) is none }

  // Its seat is still held when this one arrives, and its number is the highest so far.
  delayed = bench.sample(handle_ticket, 500)
  bench.now = 1000
  bench.move_through([30])
  expect bench.target() == 30
  bench.now = 1001
  expect bench.send(:handle(Sample { ..delayed, sequence: 100 }, 1)) is none
  expect bench.send(:handle(Sample { ..delayed, sequence: 100, echo: 1002 }, 1)) is none
  expect bench.target() == 30
}

test "repositioning doesn't move the arm, even if every disengaged sample is lost" {
  var bench = Bench()
  bench.move_through([0, 100])
  if each(true, false) { bench.move_through([50, -700], disengaged) }
  bench.move_through([-900], 2)
  expect bench.target() == 100

  bench.move_through([-895], 2)
  expect bench.target() == 105
}

test "a handle that dials in again starts from where it is, and its old packets are void" {
  var bench = Bench()
  bench.move_through([0, 100])
  bench.now = 1000
  _ = bench.target()
  bench.now = 1001
  expect bench.send(bench.motion(200)) == :unseated(handle_ticket)

  expect bench.send(:hello(:handle, 1)) == :welcome(1, 99, 1001)
  expect bench.send(bench.motion(300)) == :unseated(handle_ticket)
  for x in [i32(9000), 9001] { _ = bench.send(:handle(bench.sample(99, x), 1)) }
  expect bench.target() == 101
}

test "an arm that dials in again stays where it is, whatever the handle did meanwhile" {
  var bench = Bench()
  bench.now = 1000
  bench.move_through([0, 100])
  bench.now = 1001
  expect bench.send(bench.motion(5000)) is some(:force(_, _, :no_arm))

  bench.dial(:arm)
  expect bench.target(77) == 77
  bench.move_through([5001])
  expect bench.target() == 78
}

test "one device's ticket doesn't work for the other" {
  var bench = Bench()
  expect bench.send(:handle(bench.sample(arm_ticket, 0), 1)) == :unseated(arm_ticket)
  expect bench.send(:arm(bench.sample(handle_ticket, 0))) == :unseated(handle_ticket)
}

test "a step that would take the target out of range leaves it where it is" {
  var bench = Bench()
  bench.move_through([-1, i32.max_value()])
  expect bench.target() == 0
}
