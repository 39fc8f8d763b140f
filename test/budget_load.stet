// Has a budgeting handle report the largest forces over the longest steps to the built relay, with
// totals that end at their largest. Once it's cut out, each sample makes two rows of the record.
import /src/bench/main as bench
import /src/protocol { Report, Sample, Totals }
import /src/vector
import ./support/devices { first_sample, high_corner, low_corner, open_socket, push_with_arm }
import ./support/driver { check_first_run, start_relay, status_has, stop_relay }

const steps = 60_000

fn main() {
  relay = start_relay()
  socket = open_socket()
  push_with_arm(socket, high_corner)
  var sample = Sample { ..first_sample(socket, :budgeting_handle), position: low_corner }
  _ = bench.exchange(socket, :handle(sample, 1, Report { asked: vector.zero, totals: Totals {} }))

  most = u64.max_value()
  for step in 1..=steps {
    position = if step % 2 == 1 { high_corner } else { low_corner }
    sample = Sample { ..sample, sequence: sample.sequence + 1, position }
    total = most - u64(steps - step)
    report = Report {
      asked: high_corner,
      totals: Totals { given: total / 2, taken: total, softened: total },
    }

    reply = bench.exchange(socket, :handle(sample, 1, report))
    if not (reply is some(:force(_, _, :cut_out, some(budget))) and budget == total) {
      panic("a wrong reply")
    }
  }

  for line in [
    "from_handle_nj {most / 2}",
    "interventions {2 * steps}",
    "feel_lost_percent 100.00",
    "unreported {most - u64(steps)}",
  ] {
    if not status_has(line) { panic("a wrong total") }
  }

  stop_relay(relay, 30s)
  check_first_run(2 * steps, [
    ",100.00,27670116091236974595,handle",
    ",100.00,27670116091236974595,relay",
    ",100.00,0,handle",
    ",100.00,0,relay",
  ])
}
