// Checks that forces keep coming while the disk is slow. A scene can't show that, since its clients
// stand still while the store writes. So this has strace hold up the built relay's system calls.
import exec
import io
import net
import settings
import tasks
import /src/bench/main as bench
import /src/protocol { Sample }
import /src/vector { Vector }
import ./support/driver { ask, first_sample, start_relay, stop_relay }

// Each way to wait for a disk is tried by itself, so that one doesn't hide the next.
const disk_calls: List<Text> = [
  "/^pwrite",
  "/^pread",
  "/^f.*sync$",
  "/^open",
  "%%stat",
  "ftruncate,fallocate",
  "/^(rename|unlink|mkdir)",
]

const steps = 50

// Makes each of the calls take two seconds, until the result is stopped. Returns none if strace is
// missing or may not attach.
fn hold_up(relay: exec.Child, calls: Str) -> exec.Child? {
  command = exec.any_program("strace", [
    "-f",
    "-o",
    "/dev/null",
    "-p",
    "{Exec.pid(relay)}",
    "--trace={calls}",
    "--inject={calls}:delay_enter=2s",
  ])
  :started(strace) = exec.start(command, exec.Start { error: :pipe }) else return none
  messages = try Exec.stream(strace, :error)
  if (try messages.next()).contains("attached") { strace } else { none }
}

fn main() {
  port = settings.port("PORT") else panic("PORT isn't set")
  relay = start_relay(port, "1h")
  :ok(socket) = Udp.connect("127.0.0.1", port) else panic("can't open a socket")

  // Each step of the handle costs more than the allowance, so there's always something to save.
  pushed = Sample { ..first_sample(socket, :arm), force: Vector { x: 10_000 } }
  _ = bench.exchange(socket, :arm(pushed))
  var sample = first_sample(socket, :handle)
  _ = bench.exchange(socket, :handle(sample, 1, none))

  for calls in disk_calls {
    strace = hold_up(relay, calls) else {
      skip_file = Env.get("SKIP_FILE") else panic("SKIP_FILE isn't set")
      return io.save("{skip_file}", "strace is missing, or may not attach")
    }

    // That's time for several saves. An exchange gives up after a second.
    for _ in 0..steps {
      position = Vector { x: sample.position.x + 1000 }
      sample = Sample { ..sample, sequence: sample.sequence + 1, position }
      if bench.exchange(socket, :handle(sample, 1, none))
          is not some(:force(_, _, :softened, none)) {
        panic("a force waited for {calls}")
      }

      _ = tasks.sleep(10ms)
    }

    _ = exec.stop(strace, :term, 10s)
    while not ask(port, "status").contains("\nunsaved 0\n") { _ = tasks.sleep(100ms) }
  }

  if ask(port, "records").lines().size - 1 != steps * disk_calls.size {
    panic("the record isn't complete")
  }

  stop_relay(relay, 30s)
}
