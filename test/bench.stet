// Runs the simulated bench through the built relay, over real sockets, and then reads the record.
import settings
import tasks
import /src/bench/main as bench
import /src/bench/rig { Delays }
import ./support/driver { ask, start_relay, stop_relay }

fn main() {
  port = settings.port("PORT") else panic("PORT isn't set")

  // A busy machine may pause the bench for longer than a real one would be allowed.
  relay = start_relay(port, "30s")

  :ok(socket) = Udp.connect("127.0.0.1", port) else panic("can't open a socket")
  shake = bench.press_wall(
    :handle,
    Delays { handle: 0, arm: 20 },
    request => bench.exchange(socket, request),
  )
  if shake >= 1.0 { panic("the handle shakes") }

  while not ask(port, "status").contains("\nunsaved 0\n") { _ = tasks.sleep(100ms) }
  rows = ask(port, "records").lines().size - 1
  if rows == 0 or not ask(port, "status").contains("\ninterventions {rows}\n") {
    panic("the record isn't complete")
  }

  stop_relay(relay, 10s)
}
