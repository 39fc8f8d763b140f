import system { FakeStdout }
import /src/link { Link }
import ./helpers { defaults, home }

test "the bench says once that it's cut out, and only if it is" with Console = FakeStdout.new() {
  (kind, handle, expected) =
    each((Kind.handle, 30, 1), (Kind.handle, 10, 0), (Kind.budgeting_handle, 30, 0))
  var relay = Link(defaults)
  delays = Delays { handle, arm: 20 }
  _ = press_wall(kind, delays, request => relay.receive(request, home, 0, 1)?.reply)
  expect Console.print.calls.count(call => call.args.t.starts_with("cut out")) == expected
}

test "each run of the bench begins a new grip" with Console = FakeStdout.new() {
  var relay = Link(defaults)
  for (now, handle) in [(u64(0), 30), (1_000_000, 0)] {
    delays = Delays { handle, arm: 20 }
    _ = press_wall(:handle, delays, request => relay.receive(request, home, now, now)?.reply)
    expect Console.print.calls.count(call => call.args.t.starts_with("cut out")) == 1
  }
}
