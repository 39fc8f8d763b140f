// Runs the simulated bench through the built relay, over real sockets, and then reads the record.
import exec
import net
import settings
import tasks
import /src/bench/main as bench
import /src/bench/rig { Delays }

fn ask(port: net.Port, command: Str) -> Text {
  console = net.connect("127.0.0.1", port)
  console.add("{command}\n".bytes)
  var answer = List<u8>()
  while console.next() is some(piece) { answer.extend(piece) }

  answer.utf8_lossy()
}

fn main() {
  program = Env.get("PROGRAM") else panic("PROGRAM isn't set")
  port = settings.port("PORT") else panic("PORT isn't set")

  // A busy machine may pause the bench for longer than a real one would be allowed.
  address: Text = "127.0.0.1:{port}"
  command =
    exec.any_program(program, ["--listen", address, "--console", address, "--stale-after", "30s"])
  :started(relay) = exec.start(command, exec.Start { output: :pipe, error: :inherit })
    else panic("the relay didn't start")
  if Exec.stream(relay, :output)?.next() is none { panic("the relay didn't start") }

  :ok(socket) = Udp.connect("127.0.0.1", port) else panic("can't open a socket")
  if bench.press_wall(socket, Delays { handle: 0, arm: 20 }) >= 1.0 { panic("the handle shakes") }

  while not ask(port, "status").contains("\nunsaved 0\n") { _ = tasks.sleep(100ms) }
  rows = ask(port, "records").lines().size - 1
  if rows == 0 or not ask(port, "status").contains("\ninterventions {rows}\n") {
    panic("the record isn't complete")
  }

  if exec.stop(relay, :term, 10s) is not :exited(0) { panic("the relay didn't stop cleanly") }
}
