// Has the built relay soften a minute's worth of the largest forces over the longest steps, as fast
// as it can, and checks that the record is exact, and that a shutdown loses none of it.
import exec
import net
import settings
import /src/bench/main as bench
import /src/protocol { Role, Sample }
import /src/vector { Vector }

const interventions = 60_000

fn corner(part: i32) -> Vector { Vector { x: part, y: part, z: part } }

fn start_relay(port: net.Port) -> exec.Child {
  program = Env.get("PROGRAM") else panic("PROGRAM isn't set")
  address: Text = "127.0.0.1:{port}"
  command =
    exec.any_program(program, ["--listen", address, "--console", address, "--stale-after", "1h"])
  :started(relay) = exec.start(command, exec.Start { output: :pipe, error: :inherit })
    else panic("the relay didn't start")
  if Exec.stream(relay, :output)?.next() is none { panic("the relay didn't start") }
  relay
}

fn stop_relay(relay: exec.Child) {
  if exec.stop(relay, :term, 30s) is not :exited(0) { panic("the relay didn't stop cleanly") }
}

fn ask(port: net.Port, command: Str) -> Text {
  console = net.connect("127.0.0.1", port)
  console.add("{command}\n".bytes)
  var answer = List<u8>()
  while console.next() is some(piece) { answer.extend(piece) }

  answer.utf8_lossy()
}

fn first_sample(socket: net.Socket, role: Role) -> Sample {
  some(:welcome(_, ticket, echo)) = bench.exchange(socket, :hello(role, 1)) else panic("no welcome")
  Sample { ticket, sequence: 1, echo, position: vector.zero, force: vector.zero }
}

fn main() {
  port = settings.port("PORT") else panic("PORT isn't set")
  relay = start_relay(port)
  :ok(socket) = Udp.connect("127.0.0.1", port) else panic("can't open a socket")

  (low, high) = (corner(i32.min_value()), corner(i32.max_value()))
  _ = bench.exchange(socket, :arm(Sample { ..first_sample(socket, :arm), force: high }))
  var sample = first_sample(socket, :handle)
  for _ in 0..interventions {
    for position in [low, high] {
      sample = Sample { ..sample, sequence: sample.sequence + 1, position }
      if bench.exchange(socket, :handle(sample, 1)) is not some(:force(_, _, _)) {
        panic("no force")
      }
    }
  }

  if not ask(port, "status").contains("\ninterventions {interventions}\n") {
    panic("a wrong count")
  }

  stop_relay(relay)

  restarted = start_relay(port)
  csv = ask(port, "records 1")
  rows = csv.lines()[1..]
  if rows.size != interventions { panic("the record isn't complete") }
  for i, row in rows {
    if not row.starts_with("1,{i + 1},") or not row.ends_with(",100.00,27670116091236974595") {
      panic("a wrong record")
    }
  }

  stop_relay(restarted)
}
