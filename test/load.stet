// Has the built relay soften a minute's worth of the largest forces over the longest steps, as fast
// as it can, and checks that the record is exact, and that a shutdown loses none of it.
import net
import settings
import tasks
import /src/bench/main as bench
import /src/protocol { Sample }
import /src/vector { Vector }
import ./support/driver { ask, first_sample, start_relay, stop_relay }

const interventions = 60_000

fn corner(part: i32) -> Vector { Vector { x: part, y: part, z: part } }

// The console runs on another core, and mustn't take a sample that has just come for a lapsed one.
fn watch_status(port: net.Port) {
  while tasks.sleep(1ms) is :woke {
    status = ask(port, "status") catch _ {
      if tasks.is_canceled() { return }
      panic("the console didn't answer")
    }

    if status.contains("absent") { panic("a device that's talking is shown as absent") }
  }
}

fn main() {
  port = settings.port("PORT") else panic("PORT isn't set")
  relay = start_relay(port, "1h")
  :ok(socket) = Udp.connect("127.0.0.1", port) else panic("can't open a socket")

  (low, high) = (corner(i32.min_value()), corner(i32.max_value()))
  _ = bench.exchange(socket, :arm(Sample { ..first_sample(socket, :arm), force: high }))
  var sample = first_sample(socket, :handle)
  tasks.cancel_when(
    () => {
      for _ in 0..interventions {
        for position in [low, high] {
          sample = Sample { ..sample, sequence: sample.sequence + 1, position }
          if bench.exchange(socket, :handle(sample, 1, none)) is not some(:force(_, _, _, none)) {
            panic("no force")
          }
        }
      }
    },
    () => watch_status(port),
  )

  if not ask(port, "status").contains("\ninterventions {interventions}\n") {
    panic("a wrong count")
  }

  stop_relay(relay, 30s)

  restarted = start_relay(port, "1h")
  csv = ask(port, "records 1")
  rows = csv.lines()[1..]
  if rows.size != interventions { panic("the record isn't complete") }
  for i, row in rows {
    if not row.starts_with("1,{i + 1},")
        or not row.ends_with(",100.00,27670116091236974595,relay") {
      panic("a wrong record")
    }
  }

  stop_relay(restarted, 30s)
}
