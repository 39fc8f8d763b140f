// Has the handle leap across the whole range on every axis, and checks each reply in which the
// built relay makes that up.
import settings
import /src/bench/main as bench
import /src/protocol { Sample }
import /src/vector { Vector }
import ./support/driver { ask, first_sample, start_relay, stop_relay }

const span = 4_294_967_295

// That far along from one corner of the range to the opposite one.
fn along(distance: Int) -> Vector {
  (rising, falling) = (i32(distance + i32.min_value()), i32(-distance + i32.max_value()))
  Vector { x: rising, y: falling, z: rising }
}

fn main() {
  port = settings.port("PORT") else panic("PORT isn't set")
  for limit in [span, span - 1, 100_000] {
    relay = start_relay(port, "1h", ["--max-step", "{limit}"])
    :ok(socket) = Udp.connect("127.0.0.1", port) else panic("can't open a socket")

    var arm = Sample { ..first_sample(socket, :arm), position: along(0) }
    _ = bench.exchange(socket, :arm(arm))
    handle = Sample { ..first_sample(socket, :handle), position: along(0) }
    for sample in [handle, Sample { ..handle, sequence: u64.max_value(), position: along(span) }] {
      _ = bench.exchange(socket, :handle(sample, 1, none))
    }

    for step in 1..=span.ceil_div(limit) + 1 {
      arm.sequence += 1
      some(:target(_, target)) = bench.exchange(socket, :arm(arm)) else panic("no target")
      if target != along(min(step * limit, span)) { panic("a wrong target") }
      if step == 1 and not ask(port, "status").ends_with("\nheld_back_um {span - limit}\n") {
        panic("a wrong status")
      }
    }

    stop_relay(relay, 10s)
  }
}
