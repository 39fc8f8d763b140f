// Has a budgeting handle report the largest forces over the longest steps to the built relay, with
// totals that end at their largest. Once it's cut out, each sample makes two rows of the record.
import settings
import /src/bench/main as bench
import /src/protocol { Report, Sample, Totals }
import /src/vector { Vector }
import ./support/driver { ask, first_sample, start_relay, stop_relay }

const steps = 60_000

fn corner(part: i32) -> Vector { Vector { x: part, y: part, z: part } }

fn main() {
  port = settings.port("PORT") else panic("PORT isn't set")
  relay = start_relay(port, "1h")
  :ok(socket) = Udp.connect("127.0.0.1", port) else panic("can't open a socket")

  (low, high) = (corner(i32.min_value()), corner(i32.max_value()))
  _ = bench.exchange(socket, :arm(Sample { ..first_sample(socket, :arm), force: high }))
  var sample = Sample { ..first_sample(socket, :budgeting_handle), position: low }
  _ = bench.exchange(socket, :handle(sample, 1, Report { asked: vector.zero, totals: Totals {} }))

  most = u64.max_value()
  for step in 1..=steps {
    position = if step % 2 == 1 { high } else { low }
    sample = Sample { ..sample, sequence: sample.sequence + 1, position }
    total = most - u64(steps - step)
    report = Report {
      asked: high,
      totals: Totals { given: total / 2, taken: total, softened: total },
    }

    reply = bench.exchange(socket, :handle(sample, 1, report))
    if not (reply is some(:force(_, _, :cut_out, some(budget))) and budget == total) {
      panic("a wrong reply")
    }
  }

  status = ask(port, "status").lines().map(line => copy line)
  for line in [
    "from_handle_nj {most / 2}",
    "interventions {2 * steps}",
    "feel_lost_percent 100.00",
    "unreported {most - u64(steps)}",
  ] {
    if not status.has(line) { panic("a wrong total") }
  }

  stop_relay(relay, 30s)

  restarted = start_relay(port, "1h")
  csv = ask(port, "records 1")
  rows = csv.lines()[1..]
  if rows.size != 2 * steps { panic("the record isn't complete") }
  endings = ["27670116091236974595,handle", "27670116091236974595,relay", "0,handle", "0,relay"]
  for i, row in rows {
    if not row.starts_with("1,{i + 1},") or not row.ends_with(",100.00,{endings[i % 4]}") {
      panic("a wrong record")
    }
  }

  stop_relay(restarted, 30s)
}
