// A UDP relay between a force-feedback handle and a simulated robot arm. README.md has the
// protocol.
import cli
import cores
import io
import net
import tasks
import server/listener
import server/saved_state
import server/saved_state_disk
import ./console
import ./link
import ./pacing { MaxStep }
import ./protocol { Micros }
import ./recorder
import ./records { database }
import ./relay
import ./run { Current, Run }
import ./vector { Percent }

type Timeout = Duration where 1ms <= it <= 1h, "must be from 1ms to 1h"

// Relays motions and forces between a handle and an arm.
data Options is cli.Cli {
  listen: net.Address,            // where the handle and the arm dial in, over UDP
  console: net.Address,           // where engineers read the accounts and the record, over TCP
  data: cli.File?,                // the folder that holds the record (data by default)
  motion_percent: Percent = 100,  // how far the arm moves, for each 100 that the handle does
  force_percent: Percent = 100,   // the force on the handle, for each 100 on the arm
  max_step: MaxStep?,             // how far one reply may move the arm's target, in micrometers
  allowance: u64 = 2_000_000,     // the energy to start with, in nanojoules
  reserve: u64 = 50_000_000,      // how much unspent budget a handle may hold, in nanojoules
  debt_limit: u64 = 250_000_000,  // how much the handle's debt may grow in a grip, in nanojoules
  stale_after: Timeout = 500ms,   // how old a packet may be, and how long a device may be silent
}

fn Options.settings(self) -> link.Settings {
  claim result.motion_percent == @motion_percent and result.force_percent == @force_percent
  claim result.allowance == @allowance and result.stale_after == @stale_after.micros()
  claim result.debt_limit == @debt_limit and result.reserve == @reserve
  claim result.max_step == (@max_step else pacing.no_limit)

  link.Settings {
    motion_percent: @motion_percent,
    force_percent: @force_percent,
    allowance: @allowance,
    reserve: @reserve,
    debt_limit: @debt_limit,
    stale_after: Micros(@stale_after.micros()),
    max_step: @max_step else pacing.no_limit,
  }
}

// Tells the console's core that the devices' socket is open.
locked port Opening = SocketState { mark_open, is_open }

const opened = tasks.Notify.new()

type SocketState { has_opened: Bool = false }

fn SocketState.mark_open(edit self) {
  @has_opened = true
  opened.wake_all()
}

fn SocketState.is_open(self) -> Bool { @has_opened }

// Only the functions that have claims about it may drive the link, reply or shorten the backlog.
claim never uses Current.receive except [relay.serve]
claim never uses Udp except [relay.serve, net.listen_udp]
claim never uses Current.mark_saved except [recorder.save_backlog]

// The exit code is 2 for a bad option, 3 if the data is in use, 4 if it's damaged, and 1 for any
// other failure.
fn main() {
  // This returns at once, and from then on a hangup doesn't end the process.
  _ = net.Reload.wait(-1)

  options = cli.read<Options>("relay")
  data: Path = options.data?.path() else "data"
  with saved_state.Store = saved_state_disk.open_in(database, data) {
    database.upkeep().run(() => serve(options))
  }
}

// The console's listener returns at a shutdown, which stops the relay too.
fn serve(options: Options) {
  // The run has a number of its own, the settings that were asked for, and the promised backlog.
  claim before Run.new(number, _, settings, max_backlog) {
    last records.begin_run() returned begun
      and number == begun
      and settings == options.settings()
      and max_backlog == 600_000
  }

  with Current = Run(records.begin_run(), Clock.monotonic(), options.settings()),
      Opening = SocketState {} {
    tasks.cancel_when(() => serve_devices(options.listen), () => serve_console(options)) catch e {
      recorder.save_backlog()
      fail e
    }

    recorder.save_backlog()
  }
}

// Most calls on a file hold up their whole core, and the store makes its calls on main's. So the
// devices get a core of their own.
fn serve_devices(address: net.Address) {
  claim never uses files

  cores.each(2, core => {
    if core == 0 { return }
    socket = net.listen_udp(address.host, address.port)
    Opening.mark_open()
    relay.serve(socket)
  })
}

fn serve_console(options: Options) {
  // Whoever sees "relaying on" may dial in at once.
  if not opened.wait_until(forever, () => Opening.is_open()) { return }

  has_listened = listener.serve(
    options.console.host,
    options.console.port,
    console.options,
    port => announce(options, port),
    connection => console.handle_connection(edit connection),
    console.send_goodbye,
    background: recorder.keep_saving,
  )
  if not has_listened { tasks.quit(1) }
}

// The terminal may have gone already. A line that Console lost would make the exit code 101.
fn announce(options: Options, console_port: Int) {
  line: LogLine =
    "relaying on {options.listen}, console on {options.console.line_with_port(console_port)}"
  io.write_stdout(concat([line.unquoted(), "\n"])) catch _ {}
}
