// A UDP relay between a force-feedback handle and a simulated robot arm. README.md has the
// protocol.
import cli
import net
import serving
import tasks
import server/saved_state
import server/saved_state_disk
import ./link
import ./protocol { Micros }
import ./recorder
import ./records { database }
import ./relay
import ./run { Current, Run }
import ./vector { Percent }

type Timeout = Duration where 1ms <= it <= 1h, "must be from 1ms to 1h"

// Relays motions and forces between a handle and an arm.
data Options is cli.Cli {
  listen: net.Address,            // where the handle and the arm dial in, over UDP
  data: cli.File?,                // the folder that holds the record (data by default)
  motion_percent: Percent = 100,  // how far the arm moves, for each 100 that the handle does
  force_percent: Percent = 100,   // the force on the handle, for each 100 on the arm
  allowance: u64 = 2_000_000,     // the energy to start with, in nanojoules
  stale_after: Timeout = 500ms,   // how old a packet may be, and how long a device may be silent
}

fn Options.settings(self) -> link.Settings {
  link.Settings {
    motion_percent: @motion_percent,
    force_percent: @force_percent,
    allowance: @allowance,
    stale_after: Micros(@stale_after.micros()),
  }
}

// The exit code is 2 for a bad option, 3 if the data is in use, 4 if it's damaged, and 1 for any
// other failure.
fn main() {
  options = cli.read<Options>("relay")
  data: Path = options.data?.path() else "data"
  with saved_state.Store = saved_state_disk.open_in(database, data) {
    database.upkeep().run(() => serve(options))
  }
}

fn serve(options: Options) {
  _serving = serving.begin()
  socket = net.listen_udp(options.listen.host, options.listen.port)
  with Current = Run(records.begin_run(), options.settings()) {
    Console.line("relaying on {options.listen}")
    tasks.cancel_when(
      () => relay.serve(socket, Clock.monotonic()),
      () => tasks.cancel_when(recorder.keep_saving, () => { _ = Signal.wait_for_term() }),
    )
    recorder.save_backlog()
  }
}
