// Dials a simulated handle and arm in to a running relay, and shows how much the handle shakes.
import cli
import net
import settings
import tasks
import /src/protocol { Kind, Reply, Request }
import ./rig { Delays, Reading, Rig }

type Delay = Duration where 0ms <= it <= 1s, "must be from 0ms to 1s"

// Presses a simulated arm against a wall for five seconds, through a relay.
data Options is cli.Cli {
  relay: settings.Peer,       // the relay's UDP address
  handle_delay: Delay = 0ms,  // each way between the handle and the relay
  arm_delay: Delay = 20ms,    // each way between the arm and the relay
  budgeting: Bool = false,    // the handle softens its own forces, within a budget
}

pub data CantConnect {}

// Returns none if the reply doesn't come.
pub fn exchange(socket: net.Socket, request: Request) -> Reply? {
  if Udp.write(socket, request.encode()) is not :sent { return none }
  var datagram = List<u8>()
  _ = tasks.limit_waits(1s, () => Udp.receive(socket, edit datagram, protocol.max_datagram_size))
  protocol.decode_reply(datagram)
}

// Prints a line for each second and one at a cut-out, and returns the last second's shake.
pub fn press_wall(handle: Kind, delays: Delays, ask_relay: fn(Request) -> Reply?) -> F64 {
  var bench = Rig(handle, delays, ask_relay), shake = 0.0
  for second in 1..=5 {
    var readings = List<Reading>()
    for _ in 0..1000 {
      was_cut_out = bench.is_cut_out()
      readings.push(bench.advance(ask_relay))
      if bench.is_cut_out() and not was_cut_out {
        Console.print("cut out in second {second}: the handle's debt passed the relay's limit")
      }

      _ = tasks.sleep(rig.tick)
    }

    shake = rig.shake(readings)
    force = rig.mean_force(readings)
    Console.print("second {second}: moved {shake.to_fixed(2)} mm, felt {force.to_fixed(2)} N")
  }

  shake
}

fn main() {
  options = cli.read<Options>("bench")
  :ok(socket) = Udp.connect(options.relay.host, options.relay.port) else fail CantConnect {}
  delays = Delays { handle: Size(options.handle_delay.ms()), arm: Size(options.arm_delay.ms()) }
  handle: Kind = if options.budgeting { :budgeting_handle } else { :handle }
  _ = press_wall(handle, delays, request => exchange(socket, request))
}
