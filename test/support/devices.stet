// Plays the handle and the arm for a script.
import net
import /src/bench/main { exchange }
import /src/protocol { Kind, Sample }
import /src/vector { Vector }
import ./driver { relay_port }

// The two ends of the range, on every axis.
pub const low_corner = corner(i32.min_value())
pub const high_corner = corner(i32.max_value())

fn corner(part: i32) -> Vector { Vector { x: part, y: part, z: part } }

pub fn open_socket() -> net.Socket {
  :ok(socket) = Udp.connect("127.0.0.1", relay_port()) else panic("can't open a socket")
  socket
}

// Dials in, and returns a sample at rest that hasn't been sent.
pub fn first_sample(socket: net.Socket, kind: Kind) -> Sample {
  some(:welcome(_, ticket, echo)) = exchange(socket, :hello(kind, 1)) else panic("no welcome")
  Sample { ticket, sequence: 1, echo, position: vector.zero, force: vector.zero }
}

// Has an arm join and report that force, which the handle feels from then on.
pub fn push_with_arm(socket: net.Socket, force: Vector) {
  _ = exchange(socket, :arm(Sample { ..first_sample(socket, :arm), force }))
}

// A plain handle whose every step costs more than the allowance, so there's always something to
// save.
pub type PushedHandle { socket: net.Socket, sample: Sample }

pub fn PushedHandle.new() -> PushedHandle {
  socket = open_socket()
  push_with_arm(socket, Vector { x: 10_000 })
  sample = first_sample(socket, :handle)
  _ = exchange(socket, :handle(sample, 1, none))
  PushedHandle { socket, sample }
}

// Returns whether a softened force came back within a second.
pub fn PushedHandle.step(edit self) -> Bool {
  @sample.sequence += 1
  @sample.position.x += 1000
  exchange(@socket, :handle(@sample, 1, none)) is some(:force(_, _, :softened, none))
}
