// Checks that forces keep coming while the disk is slow. A scene can't show that, since its clients
// stand still while the store writes. So this has strace hold up the built relay's system calls.
import exec
import io
import tasks
import ./support/devices { PushedHandle }
import ./support/driver { count_rows, start_relay, stop_relay, wait_until_saved }

// Each way to wait for a disk is tried by itself, so that one doesn't hide the next.
const disk_calls: List<Text> = [
  "/^pwrite",
  "/^pread",
  "/^f.*sync$",
  "/^open",
  "%%stat",
  "ftruncate,fallocate",
  "/^(rename|unlink|mkdir)",
]

const steps = 50

// Makes each of the calls take two seconds, until the result is stopped. Returns none if strace is
// missing or may not attach.
fn hold_up(relay: exec.Child, calls: Str) -> exec.Child? {
  command = exec.any_program("strace", [
    "-f",
    "-o",
    "/dev/null",
    "-p",
    "{Exec.pid(relay)}",
    "--trace={calls}",
    "--inject={calls}:delay_enter=2s",
  ])
  :started(strace) = exec.start(command, exec.Start { error: :pipe }) else return none
  messages = try Exec.stream(strace, :error)
  if (try messages.next()).contains("attached") { strace } else { none }
}

fn main() {
  relay = start_relay()
  var handle = PushedHandle()
  for calls in disk_calls {
    strace = hold_up(relay, calls) else {
      skip_file = Env.get("SKIP_FILE") else panic("SKIP_FILE isn't set")
      return io.save("{skip_file}", "strace is missing, or may not attach")
    }

    // That's time for several saves.
    for _ in 0..steps {
      if not handle.step() { panic("a force waited for {calls}") }
      _ = tasks.sleep(10ms)
    }

    _ = exec.stop(strace, :term, 10s)
    wait_until_saved()
  }

  if count_rows() != steps * disk_calls.size { panic("the record isn't complete") }
  stop_relay(relay, 30s)
}
