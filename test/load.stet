// Has the built relay soften a minute's worth of the largest forces over the longest steps, as fast
// as it can, and checks that the record is exact, and that a shutdown loses none of it.
import tasks
import /src/bench/main as bench
import /src/protocol { Sample }
import ./support/devices { first_sample, high_corner, low_corner, open_socket, push_with_arm }
import ./support/driver { ask, check_first_run, start_relay, status_has, stop_relay }

const interventions = 60_000

// The console runs on another core, and mustn't take a sample that has just come for a lapsed one.
fn watch_status() {
  while tasks.sleep(1ms) is :woke {
    status = ask("status") catch _ {
      if tasks.is_canceled() { return }
      panic("the console didn't answer")
    }

    if status.contains("absent") { panic("a device that's talking is shown as absent") }
  }
}

fn main() {
  relay = start_relay()
  socket = open_socket()
  push_with_arm(socket, high_corner)
  var sample = first_sample(socket, :handle)
  tasks.cancel_when(
    () => {
      for _ in 0..interventions {
        for position in [low_corner, high_corner] {
          sample = Sample { ..sample, sequence: sample.sequence + 1, position }
          if bench.exchange(socket, :handle(sample, 1, none)) is not some(:force(_, _, _, none)) {
            panic("no force")
          }
        }
      }
    },
    () => watch_status(),
  )

  if not status_has("interventions {interventions}") { panic("a wrong count") }

  stop_relay(relay, 30s)
  check_first_run(interventions, [",100.00,27670116091236974595,relay"])
}
