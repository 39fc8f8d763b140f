// Takes the built relay's terminal away, and then hangs up on it at every step, through to the end
// of its shutdown. A scene can't show what a real terminal's loss does to the relay's output.
import exec
import net
import settings
import tasks
import unix
import /src/bench/main as bench
import /src/protocol { Sample }
import /src/vector { Vector }
import ./support/driver { ask, first_sample, relay_command, start_relay, stop_relay }

const steps = 50

// Returns once the relay is listening, and its terminal has been closed.
fn start_and_close_terminal(port: net.Port, waits_for_greeting: Bool) -> exec.Child {
  :ok(master, terminal) = Exec.open_terminal(24, 80) else panic("can't open a terminal")
  var window: net.Conn? = master
  if not waits_for_greeting { window = none }

  streams = exec.Start { output: :conn(terminal.into_id()), error: :same_as_output }
  :started(relay) =
    exec.start(relay_command(port, "1h"), streams) else panic("the relay didn't start")
  while (ask(port, "status") catch _ { "" }).is_empty() {
    if Exec.has_ended(relay) { panic("the relay ended before it listened") }
    _ = tasks.sleep(10ms)
  }

  if window.take() is some(open) { Net.close(open) }
  relay
}

fn hang_up(relay: exec.Child) { _ = Exec.signal(relay, :hup, false) }

// Each step costs more than the allowance. The later half are left for the shutdown to save.
fn soften_between_hangups(relay: exec.Child, port: net.Port) {
  :ok(socket) = Udp.connect("127.0.0.1", port) else panic("can't open a socket")
  pushed = Sample { ..first_sample(socket, :arm), force: Vector { x: 10_000 } }
  _ = bench.exchange(socket, :arm(pushed))
  var sample = first_sample(socket, :handle)
  _ = bench.exchange(socket, :handle(sample, 1, none))

  for step in 1..=steps {
    hang_up(relay)
    position = Vector { x: sample.position.x + 1000 }
    sample = Sample { ..sample, sequence: sample.sequence + 1, position }
    if bench.exchange(socket, :handle(sample, 1, none)) is not some(:force(_, _, :softened, none)) {
      panic("no force came after a hangup")
    }

    if step == steps / 2 { wait_until_saved(port) }
  }
}

fn wait_until_saved(port: net.Port) {
  for _ in 0..300 {
    if ask(port, "status").contains("\nunsaved 0\n") { return }
    _ = tasks.sleep(100ms)
  }

  panic("nothing is saved after a hangup")
}

fn main() {
  port = settings.port("PORT") else panic("PORT isn't set")
  var expected = 0
  for waits_for_greeting in [true, false] {
    for stop_signal in [unix.SignalKind.term, :int] {
      relay = start_and_close_terminal(port, waits_for_greeting)
      soften_between_hangups(relay, port)
      expected += steps

      ending = tasks.cancel_when(
        () => exec.stop(relay, stop_signal, 30s),
        () => {
          while tasks.sleep(1ms) is :woke { hang_up(relay) }
        },
      )
      if ending is not :exited(0) { panic("the relay didn't stop cleanly") }
    }
  }

  restarted = start_relay(port, "1h")
  if ask(port, "records").lines().size - 1 != expected { panic("the record isn't complete") }
  stop_relay(restarted, 30s)
}
