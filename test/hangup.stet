// Takes the built relay's terminal away, and then hangs up on it at every step, through to the end
// of its shutdown. A scene can't show what a real terminal's loss does to the relay's output.
import exec
import net
import tasks
import unix
import ./support/devices { PushedHandle }
import ./support/driver {
  ask, count_rows, relay_command, start_relay, stop_relay, wait_until_saved,
}

const steps = 50

// Returns once the relay is listening, and its terminal has been closed.
fn start_and_close_terminal(waits_for_greeting: Bool) -> exec.Child {
  :ok(master, terminal) = Exec.open_terminal(24, 80) else panic("can't open a terminal")
  var window: net.Conn? = master
  if not waits_for_greeting { window = none }

  streams = exec.Start { output: :conn(terminal.into_id()), error: :same_as_output }
  :started(relay) = exec.start(relay_command(), streams) else panic("the relay didn't start")
  while (ask("status") catch _ { "" }).is_empty() {
    if Exec.has_ended(relay) { panic("the relay ended before it listened") }
    _ = tasks.sleep(10ms)
  }

  if window.take() is some(open) { Net.close(open) }
  relay
}

fn hang_up(relay: exec.Child) { _ = Exec.signal(relay, :hup, false) }

// The later half of the steps are left for the shutdown to save.
fn soften_between_hangups(relay: exec.Child) {
  var handle = PushedHandle()
  for step in 1..=steps {
    hang_up(relay)
    if not handle.step() { panic("no force came after a hangup") }
    if step == steps / 2 { wait_until_saved() }
  }
}

fn main() {
  var expected = 0
  for waits_for_greeting in [true, false] {
    for stop_signal in [unix.SignalKind.term, :int] {
      relay = start_and_close_terminal(waits_for_greeting)
      soften_between_hangups(relay)
      expected += steps

      ending = tasks.cancel_when(
        () => exec.stop(relay, stop_signal, 30s),
        () => {
          while tasks.sleep(1ms) is :woke { hang_up(relay) }
        },
      )
      if ending is not :exited(0) { panic("the relay didn't stop cleanly") }
    }
  }

  restarted = start_relay()
  if count_rows() != expected { panic("the record isn't complete") }
  stop_relay(restarted, 30s)
}
