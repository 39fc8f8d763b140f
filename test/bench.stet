// Runs the simulated bench through the built relay, over real sockets, and then reads the record.
import /src/bench/main as bench
import /src/bench/rig { Delays }
import ./support/devices { open_socket }
import ./support/driver { count_rows, start_relay, status_has, stop_relay, wait_until_saved }

fn main() {
  relay = start_relay(stale_after: "30s")
  socket = open_socket()
  shake = bench.press_wall(
    :handle,
    Delays { handle: 0, arm: 20 },
    request => bench.exchange(socket, request),
  )
  if shake >= 1.0 { panic("the handle shakes") }

  wait_until_saved()
  rows = count_rows()
  if rows == 0 or not status_has("interventions {rows}") { panic("the record isn't complete") }

  stop_relay(relay, 10s)
}
