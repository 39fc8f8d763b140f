// Starts the built relay for a script, and talks to it.
import exec
import net
import /src/bench/main as bench
import /src/protocol { Kind, Sample }
import /src/vector

// The devices and the console use the same port number.
pub fn relay_command(port: net.Port, stale_after: Str, more_options: [Text] = []) -> exec.Command {
  program = Env.get("PROGRAM") else panic("PROGRAM isn't set")
  address: Text = "127.0.0.1:{port}"
  options: List<Text> = ["--listen", address, "--console", address, "--stale-after", stale_after]
  exec.any_program(program, options + more_options)
}

pub fn start_relay(port: net.Port, stale_after: Str, more_options: [Text] = []) -> exec.Child {
  command = relay_command(port, stale_after, more_options)
  :started(relay) = exec.start(command, exec.Start { output: :pipe, error: :inherit })
    else panic("the relay didn't start")
  if Exec.stream(relay, :output)?.next() is none { panic("the relay didn't start") }
  relay
}

pub fn stop_relay(relay: exec.Child, limit: Duration) {
  if exec.stop(relay, :term, limit) is not :exited(0) { panic("the relay didn't stop cleanly") }
}

pub fn ask(port: net.Port, command: Str) -> Text {
  console = net.connect("127.0.0.1", port)
  console.add("{command}\n".bytes)
  var answer = List<u8>()
  while console.next() is some(piece) { answer.extend(piece) }

  answer.utf8_lossy()
}

// Dials in, and returns a sample at rest that hasn't been sent.
pub fn first_sample(socket: net.Socket, kind: Kind) -> Sample {
  some(:welcome(_, ticket, echo)) = bench.exchange(socket, :hello(kind, 1)) else panic("no welcome")
  Sample { ticket, sequence: 1, echo, position: vector.zero, force: vector.zero }
}
