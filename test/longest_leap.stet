// Has the handle leap across the whole range on every axis, and checks each reply in which the
// built relay makes that up.
import /src/bench/main as bench
import /src/protocol { Sample }
import /src/vector { Vector }
import ./support/devices { first_sample, open_socket }
import ./support/driver { ask, start_relay, stop_relay }

const span = 4_294_967_295

// That far along from one corner of the range to the opposite one.
fn along(distance: Int) -> Vector {
  (rising, falling) = (i32(distance + i32.min_value()), i32(-distance + i32.max_value()))
  Vector { x: rising, y: falling, z: rising }
}

fn main() {
  for limit in [span, span - 1, 100_000] {
    relay = start_relay(more_options: ["--max-step", "{limit}"])
    socket = open_socket()

    var arm = Sample { ..first_sample(socket, :arm), position: along(0) }
    _ = bench.exchange(socket, :arm(arm))
    handle = Sample { ..first_sample(socket, :handle), position: along(0) }
    for sample in [handle, Sample { ..handle, sequence: u64.max_value(), position: along(span) }] {
      _ = bench.exchange(socket, :handle(sample, 1, none))
    }

    for step in 1..=span.ceil_div(limit) + 1 {
      arm.sequence += 1
      some(:target(_, target)) = bench.exchange(socket, :arm(arm)) else panic("no target")
      if target != along(min(step * limit, span)) { panic("a wrong target") }
      if step == 1 and not ask("status").ends_with("\nheld_back_um {span - limit}\n") {
        panic("a wrong status")
      }
    }

    stop_relay(relay, 10s)
  }
}
