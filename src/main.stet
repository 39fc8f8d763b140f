// A UDP relay between a force-feedback handle and a simulated robot arm. README.md has the
// protocol.
import cli
import net
import serving
import tasks
import ./link
import ./protocol { Micros }
import ./relay
import ./vector { Percent }

type Timeout = Duration where 1ms <= it <= 1h, "must be from 1ms to 1h"

// Relays motions and forces between a handle and an arm.
data Options is cli.Cli {
  listen: net.Address,            // where the handle and the arm dial in, over UDP
  motion_percent: Percent = 100,  // how far the arm moves, for each 100 that the handle does
  force_percent: Percent = 100,   // the force on the handle, for each 100 on the arm
  allowance: u64 = 2_000_000,     // the energy to start with, in nanojoules
  stale_after: Timeout = 500ms,   // how old a packet may be, and how long a device may be silent
}

fn Options.settings(self) -> link.Settings {
  link.Settings {
    motion_percent: @motion_percent,
    force_percent: @force_percent,
    allowance: @allowance,
    stale_after: Micros(@stale_after.micros()),
  }
}

// The exit code is 2 for a bad option, and 1 for any other failure.
fn main() {
  options = cli.read<Options>("relay")
  _serving = serving.begin()
  socket = net.listen_udp(options.listen.host, options.listen.port)
  Console.line("relaying on {options.listen}")
  tasks.cancel_when(
    () => relay.serve(socket, options.settings()),
    () => { _ = Signal.wait_for_term() },
  )
}
