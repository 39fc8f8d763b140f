// A simulated test bench. A hand presses a handle 15 mm forward and holds it there, and the arm
// meets a wall after 5 mm. Each reaches the relay through a line that delays its packets.
import /src/protocol { Grip, Kind, Micros, Reply, Request, Role, Sample }
import /src/vector { Vector }
import ./spender { Spender }

// Both devices send a sample at each tick.
pub const tick = 1ms

const substeps = 10
const substep_seconds = 0.0001

// These are in meters, kilograms, newtons and seconds.
const reach = 0.015
const wall = 0.005
const hand_mass = 1.0
const hand_stiffness = 200.0
const hand_damping = 4.0
const max_motor_force = 40.0
const arm_mass = 0.2
const servo_stiffness = 1000.0
const servo_damping = 20.0
const wall_stiffness = 20_000.0

// Each way between a device and the relay, in ticks.
pub data Delays { handle: Size, arm: Size }

pub data NotSeated { role: Role }

type Body { position: F64 = 0.0, velocity: F64 = 0.0 }

fn Body.accelerate(edit self, acceleration: F64) {
  @velocity += acceleration * substep_seconds
  @position += @velocity * substep_seconds
}

// A device's end of the protocol, and its delay line.
type Client {
  role: Role,
  ticket: u64,
  time: Micros,
  sequence: u64 = 0,
  answered: u64 = 0,  // The highest sequence in a reply so far.
  grip: Grip,
  is_cut_out: Bool = false,
  spender: Spender? = none,
  delay: Size,
  outgoing: Deque<Request> = Deque(),
  incoming: Deque<Reply?> = Deque(),
}

fn Client.dial(kind: Kind, delay: Size, exchange: fn(Request) -> Reply?) -> Client {
  role = kind.role
  some(:welcome(_, ticket, time)) = exchange(:hello(kind, u64(Random.below(Int.max_value()))))
    else fail NotSeated { role }
  spender = if kind is :budgeting_handle { Spender(vector.zero) } else { none }

  // With the last run's grip number, this one would carry on that run's cut-out.
  grip = Grip(1 + Random.below(u32.max_value()))
  Client { role, ticket, time, grip, spender, delay }
}

// Sends a sample, and returns the force or the target that arrives in this tick. A budgeting handle
// has a force of its own at every tick.
fn Client.report(edit self, meters: F64, newtons: F64, exchange: fn(Request) -> Reply?) -> i32? {
  @sequence += 1
  sample = Sample {
    ticket: @ticket,
    sequence: @sequence,
    echo: @time,
    position: along_x(meters * 1e6),
    force: along_x(newtons * 1e3),
  }

  var made: protocol.Report? = none
  if edit @spender is some(own) { made = own.end_step(sample.position, sample.force) }
  @outgoing.push_back(if @role is :handle { :handle(sample, @grip, made) } else { :arm(sample) })
  arrived = @run_line(exchange)
  if edit @spender is some(own) { own.begin_step().x } else { arrived }
}

// Moves the packets along by one tick, and returns the force or the target that arrives.
fn Client.run_line(edit self, exchange: fn(Request) -> Reply?) -> i32? {
  if @outgoing.size > @delay and @outgoing.pop_front() is some(request) {
    @incoming.push_back(exchange(request))
  }

  if @incoming.size <= @delay { return none }
  reply = try try @incoming.pop_front()
  match reply {
    :force(stamp, value, _, _) | :target(stamp, value) => {
      if stamp.ticket != @ticket or stamp.sequence <= @answered { return none }
      (@answered, @time) = (stamp.sequence, stamp.time)
      @is_cut_out = reply is :force(_, _, :cut_out, _)
      if reply is :force(_, _, _, some(budget)) and edit @spender is some(own) {
        own.hear(value, budget)
      }

      value.x
    }
    :welcome(_, _, _) | :busy(_) | :unseated(_) => fail NotSeated { role: @role }
  }
}

fn along_x(x: F64) -> Vector {
  Vector { x: i32(x.round().to_int() else panic("the bench's motors are too weak for that")) }
}

pub type Rig {
  handle_client: Client,
  arm_client: Client,
  hand: Body = Body {},
  arm: Body = Body {},
  motor_force: F64 = 0.0,
  target: F64 = 0.0,
  seconds: F64 = 0.0,
}

pub fn Rig.new(handle: Kind, delays: Delays, exchange: fn(Request) -> Reply?) -> Rig {
  Rig {
    handle_client: Client.dial(handle, delays.handle, exchange),
    arm_client: Client.dial(:arm, delays.arm, exchange),
  }
}

// Where the hand is, and the force that it feels.
pub data Reading { millimeters: F64, newtons: F64 }

pub fn Rig.advance(edit self, exchange: fn(Request) -> Reply?) -> Reading {
  for _ in 0..substeps { @move_bodies() }

  if @handle_client.report(@hand.position, @motor_force, exchange) is some(millinewtons) {
    @motor_force = (F64(millinewtons) / 1e3).clamp(-max_motor_force, max_motor_force)
  }

  if @arm_client.report(@arm.position, @wall_force(), exchange) is some(micrometers) {
    @target = F64(micrometers) / 1e6
  }

  Reading { millimeters: @hand.position * 1e3, newtons: @motor_force }
}

// The hand never grips again, so a cut-out lasts to the end.
pub fn Rig.is_cut_out(self) -> Bool { @handle_client.is_cut_out }

fn Rig.wall_force(self) -> F64 { -wall_stiffness * max(@arm.position - wall, 0.0) }

fn Rig.move_bodies(edit self) {
  @seconds += substep_seconds
  aim = reach * min(2.0 * @seconds, 1.0)
  muscle = hand_stiffness * (aim - @hand.position) - hand_damping * @hand.velocity
  @hand.accelerate((muscle + @motor_force) / hand_mass)

  servo = servo_stiffness * (@target - @arm.position) - servo_damping * @arm.velocity
  @arm.accelerate((servo + @wall_force()) / arm_mass)
}

// How far apart the hand's furthest positions are, in millimeters.
pub fn shake(readings: [Reading]) -> F64 {
  positions = readings.map(reading => reading.millimeters).sorted_by(x => x)
  (positions.last() else 0.0) - (positions.first() else 0.0)
}

pub fn mean_force(readings: [Reading]) -> F64 {
  readings.sum(reading => reading.newtons) / F64(readings.size)
}
